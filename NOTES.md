# Notes

## Open questions
None.

## Rules that must always hold
1. From the start of a repair to its end, an open switch stands between its section and every source,
   on every path, whatever anyone closes. A blown fuse is never enough.
2. A switch won't close if it would overload a line, so no line ever carries more than it can.
3. Each dark customer adds exactly one to the total per minute, however often anyone looks, and the
   debrief's sections add up to exactly that total.
4. Players aren't told where a break is until a patrol has found it by that drill's own minute. That
   goes for the board, a rematch's board, the debrief, a refusal and the time that's shown for a job.
5. Only the people in a drill can see or change it, and each can only do their own role's part. An
   upgrade is the one change that none of them makes.
6. A trainer can seat any member by the name that they joined with, and that seats nobody else.
7. A job ends at just the `ends_at` that was shown for it, unless the drill ends first, or it or a job
   ahead of it is canceled, refused or dropped.
8. A rematch that's given the original's orders and cancellations, in the same order and minutes,
   plays exactly as the original did.
9. Making, playing or deleting a rematch changes nothing in the original, and a seat in one gives no
   sight of the other.
10. A drill from when a blown switch counted as isolation keeps its minute and total, and is played by
    that old rule until the upgrade, downtime included. The upgrade changes no switch, unless a repair
    is under way behind only a blown one in that minute. Then all of the drill's blown switches become
    `open`, and the repair goes on. A repair that ends in that minute is no longer under way, and one
    that begins in it is.

## Other rules

### Jobs
- A job takes effect when its work ends. A close is checked then, and a repair when the crew arrives.
- A crew doesn't wait on site for a job to become safe. It reports a refusal, and its leader has to
  queue the job again.
- Crews that act in the same minute do so in the order in which the town lists them.
- A drill ends only once every crew that's due in that minute has acted. So if one restores the last
  customer and another cuts one off, it goes on.
- Canceling a job loses its progress. A crew that was on the road starts again from where it last
  stopped, and goes on with the rest of its queue.
- A player's jobs stay queued after they leave. Jobs that are left when the drill ends are never done.

### Switches
- Opening an open switch, or closing a closed one, takes the usual time and does nothing.
- A switch that has blown shows as `blown` until a crew opens or closes it.
- A close is refused for the load that it would pick up, even if a break would have blown a fuse.
- If a close would end the isolation of several held sections, its refusal names that of the crew that
  the town lists first.

### What's shown
- The board keeps only each section's latest call, which says what was true at that minute.
- Power that comes and goes within a minute brings no second call.
- In the jobs' times, a repair of a `broken` section counts in full, even if another repair of it will
  end first.
- A crew is `traveling` from the minute that it sets out, including the minute that this takes even
  when it's already on site. A repair that's refused on arrival adds no `working` time.

### The clock
- A running drill goes on while the server is down. Pausing it or changing its pace starts the
  current minute again.
- A visit waits for a change to its drill that's being saved, so that it shows nothing that the change
  would take back. A request that has waited 10 seconds for its turn gets 503 `busy`.

### Rematches
- A rematch is refused for the caller's seat first, then for `no_history`, and then for a
  `from_minute` that's out of range. A body that can't be read, is empty or has a null gets 400 before
  all of those.
- A rematch from the minute at which a drill ended is already over.

### People
- Two spellings name the same player just when `/join` and `/login` count them as one name. So case is
  ignored letter by letter, but "ß" isn't "SS", and "İ" isn't "i".
- A trainer can't leave or hand over their drill.

### Limits on a town
- A town has at most 20 sources, 200 sections, 400 switches and 20 crews, on a map from 0 to 100 each
  way. Its names are matched exactly, and have up to 40 characters. Its title has up to 100.
- A section has at most 10,000 customers and one break, which takes up to 1,440 minutes to repair. A
  demand or a capacity is at most 10,000,000 kW. A drill needs at least one break.
