# Reviews

## 2027-01-08, at 62292a6

### Bugs, worst first

**1. Someone who joins with an email address as their name can never be seated.**

- Input: Ann sets up a drill. Bo sends `POST /join` with
  `{"name": "bo@example.com", "password": "a long password"}`, and gets 200 and a token. Ann sends
  `PUT /drills/:id/players/bo@example.com` with `{"role": "dispatcher"}`.
- Right answer: 204, and Bo sees the drill. README and NOTES both say that a trainer may seat any
  member, and neither limits a member's name. If such a name can't play, `/join` shouldn't accept it.
- What it did: 404 `not_found`, "it wasn't found", as if Bo didn't exist, and Bo gets 404 for the
  drill. It's the same with `%40`, for a crew leader and after a restart, and for the names `bo@north`
  and `Bo @ Depot`. Bo can still log in, set up a drill and seat Ann in it.

**2. Upgrading a running drill can open its blown switches when no repair is under way.** This is
minor, since it only affects data from the first version.

- Input: on the first version (a1e43c4), set up Frostford with `random_breaks` 0 and 30-minute breaks
  on School Hill and Birch Heights. Tell Red to patrol School Hill and repair it. Skip to 25, run the
  clock at 1 second a minute, and change nothing more. At 58 the board shows the repair `done` at 53,
  and N5 and S3 `blown`. Stop the server, and start today's on that data.
- Right answer: N5 and S3 stay `blown`. README and NOTES have the drill played by the old rule up to
  the upgrade, and open its blown switches only so that a repair that's under way can go on. This one
  had ended.
- What it did: at 59, N5 and S3 are both `open`, though no crew opened either. Told then to patrol
  and repair Birch Heights, Blue finishes at 111 without touching a switch, where it should be refused
  as `not_isolated`. The same drill with its clock started at 54 keeps both `blown`, and refuses Blue.

### For the owner to decide

- **Should README promise less of `Idempotency-Key`?** It says that a repeated write gets the first
  reply, but one that was refused runs again. A rematch from minute 8 got 400 at minute 5, and its
  repeat got 201 at minute 10. A repeated `/join` gets 409 `taken` and no token, and a repeated `/login`
  gets a new token. The library's manual also says that a key lasts only a day, which I didn't try.
- **Is it all right that the usual four jobs show no `free_at` at first?** If patrol, open, repair and
  close are queued at once, the last two have no time until the patrol finds the break. NOTES chose this
  to keep the break hidden, but until then a player can't see when that crew will be free.
- **A clock that's set back takes the debrief back too.** You accepted this for the board. In a
  simulated run, a debrief went from minute 35 to 15 and lost its found break, and a rematch from 30
  got 400. The drill still ended with the right score.

### Tried, with nothing wrong

- 841 random towns on the built server, beside a separate minute-by-minute model written for this
  review. The whole board and debrief matched after each of 75,690 steps, through 4,038 rematches and 71
  kills. The towns had ties, tight capacities, sections without customers and odd names, and reached
  every refusal. 5,416 shown values of `ends_at` were borne out.
- Four readers and four writers on one running drill for 50 seconds: no job was lost, and no minute,
  total or report was taken back. Sixteen rematches at once with one key made one drill, and a race for
  the last places stopped at exactly 100 drills.
- Each route of a drill as a stranger, as a crew leader and with no token; bad bodies, ids and cursors;
  paging; deleting an account and taking its name again; and README's first drill.
- The largest town with 40-character names of four-byte characters, 2,000 jobs and 100 people. A skip or
  a rematch took about 0.12 s. With 100 such drills the server used 77 MB, restarted in 0.15 s, and
  finished deleting their trainer after a kill.
- 100 random drills saved by each earlier version. Their boards were unchanged, apart from the new
  times, and the switches of first-version drills with a repair under way.
- A second server on the same data is refused, and data behind a link opens. A journal that's cut
  short after a kill opens at its last whole change, and the log says so.
- A visit took the same time, within 1%, on three drills that differed only in hidden breaks.

## 2027-01-08, a second review, at 2c3282d

### Bugs

No new ones. The code hasn't changed since the review above, so its two still stand. I saw the first
again, and didn't retry the second.

### For the owner to decide

- **Should one player be able to use up a drill's 2,000 jobs?** A dispatcher ordered and canceled a
  patrol 2,000 times, as a faulty script might. Even after they were removed, the trainer's order got
  409 `too_many_jobs`, so the drill could never be won. A rematch from a later minute was just as stuck,
  and only one from before those orders could be played. NOTES gives the limit, but README doesn't.
- **A running drill can't be paused while the disk is full.** `DELETE /drills/:id/clock` gets 507, like
  an order, so the total goes on growing while nobody can play. Once there's room, the trainer has to
  go back by a rematch.
- **Visits to a very large running drill get slow if nobody changes it.** The town had 200 sections in
  a line and 198 breaks, with 1,990 closes queued, and was left running until they were all done. Each
  visit then took 0.3 s, and with 99 people asking once a second, up to 15 s. Every visit got 200, other
  drills were answered within 0.2 s, and after a pause a visit took 0.02 s. It takes a contrived drill.

### Tried, with nothing wrong

- 400 random towns on running clocks, 40 at a time, with a dispatcher and a crew leader giving random
  orders and cancellations. Every one could then be won from what the board showed. 6,908 boards seen
  along the way each matched a rematch from that minute, and so did the 400 final debriefs.
- 59 odd names for members, with slashes, dots, `%`, `?`, `#`, accents, other cases and other scripts.
  Each was either refused at `/join`, or could log in, be seated and leave.
- Towns with repeated or misspelled keys, nulls, odd numbers, bad encodings, control characters in
  names and a switch between two sources. Each got 400, or came back the same after a kill.
- 1,800 random storms over 12 restarts: the sections were hit evenly, every repair time from 30 to 90
  came up, and no start began with the same storm as another.
- 105 people racing for a drill's seats stopped at exactly 100. Then 99 of them read and ordered for 15
  seconds, and no request took over a second.
- A member in 10,600 drills, 100 of them their own with 100 people each: the list paged in order, and
  deleting the account took 0.3 s. In 60 races of a deletion with seating and rematches, no seat was
  left behind.
- About 50,000 requests whose callers hung up at once. No minute was taken back, and no drill stuck.
- Upgrading 300 running drills from the first version, with five kills or stops during startup, and also
  by way of the second version. Every board and seat was kept. Both old versions refuse today's data
  without harming it, and today's won't start on a folder that the first version is using.
- A disk that stopped taking writes and then recovered kept just the jobs that got 201. With memory
  held to 64 MB, more large drills got 500 or 503, and those that were made survived a kill.
- Each data file removed, halved or with a bit flipped, after a clean stop: the server kept every job
  or refused to start. With its folder replaced while in use, writes got 503.
- An `Idempotency-Key` used on two drills, by two people and after a kill; odd job and drill ids;
  `HOSTS`; and the log, which had no token or password.
