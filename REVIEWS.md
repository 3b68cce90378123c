# Reviews

## 2027-01-08, at 62292a6

### Bugs, worst first

**1. Someone who joins with an email address as their name can never be seated.**

- Input: Ann sets up a drill. Bo sends `POST /join` with
  `{"name": "bo@example.com", "password": "a long password"}`, and gets 200 and a token. Ann sends
  `PUT /drills/:id/players/bo@example.com` with `{"role": "dispatcher"}`.
- Right answer: 204, and Bo sees the drill. README and NOTES both say that a trainer may seat any
  member, and neither limits a member's name. If such a name can't play, `/join` shouldn't accept it.
- What it did: 404 `not_found`, "it wasn't found", as if Bo didn't exist, and Bo gets 404 for the
  drill. It's the same with `%40`, for a crew leader and after a restart, and for the names `bo@north`
  and `Bo @ Depot`. Bo can still log in, set up a drill and seat Ann in it.

**2. Upgrading a running drill can open its blown switches when no repair is under way.** This is
minor, since it only affects data from the first version.

- Input: on the first version (a1e43c4), set up Frostford with `random_breaks` 0 and 30-minute breaks
  on School Hill and Birch Heights. Tell Red to patrol School Hill and repair it. Skip to 25, run the
  clock at 1 second a minute, and change nothing more. At 58 the board shows the repair `done` at 53,
  and N5 and S3 `blown`. Stop the server, and start today's on that data.
- Right answer: N5 and S3 stay `blown`. README and NOTES have the drill played by the old rule up to
  the upgrade, and open its blown switches only so that a repair that's under way can go on. This one
  had ended.
- What it did: at 59, N5 and S3 are both `open`, though no crew opened either. Told then to patrol
  and repair Birch Heights, Blue finishes at 111 without touching a switch, where it should be refused
  as `not_isolated`. The same drill with its clock started at 54 keeps both `blown`, and refuses Blue.

### For the owner to decide

- **Should README promise less of `Idempotency-Key`?** It says that a repeated write gets the first
  reply, but one that was refused runs again. A rematch from minute 8 got 400 at minute 5, and its
  repeat got 201 at minute 10. A repeated `/join` gets 409 `taken` and no token, and a repeated `/login`
  gets a new token. The library's manual also says that a key lasts only a day, which I didn't try.
- **Is it all right that the usual four jobs show no `free_at` at first?** If patrol, open, repair and
  close are queued at once, the last two have no time until the patrol finds the break. NOTES chose this
  to keep the break hidden, but until then a player can't see when that crew will be free.
- **A clock that's set back takes the debrief back too.** You accepted this for the board. In a
  simulated run, a debrief went from minute 35 to 15 and lost its found break, and a rematch from 30
  got 400. The drill still ended with the right score.

### Tried, with nothing wrong

- 841 random towns on the built server, beside a separate minute-by-minute model written for this
  review. The whole board and debrief matched after each of 75,690 steps, through 4,038 rematches and 71
  kills. The towns had ties, tight capacities, sections without customers and odd names, and reached
  every refusal. 5,416 shown values of `ends_at` were borne out.
- Four readers and four writers on one running drill for 50 seconds: no job was lost, and no minute,
  total or report was taken back. Sixteen rematches at once with one key made one drill, and a race for
  the last places stopped at exactly 100 drills.
- Each route of a drill as a stranger, as a crew leader and with no token; bad bodies, ids and cursors;
  paging; deleting an account and taking its name again; and README's first drill.
- The largest town with 40-character names of four-byte characters, 2,000 jobs and 100 people. A skip or
  a rematch took about 0.12 s. With 100 such drills the server used 77 MB, restarted in 0.15 s, and
  finished deleting their trainer after a kill.
- 100 random drills saved by each earlier version. Their boards were unchanged, apart from the new
  times, and the switches of first-version drills with a repair under way.
- A second server on the same data is refused, and data behind a link opens. A journal that's cut
  short after a kill opens at its last whole change, and the log says so.
- A visit took the same time, within 1%, on three drills that differed only in hidden breaks.
