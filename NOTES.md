# Notes

## Open questions
None.

## Rules that must always hold
1. A repair begins only when an open switch stands between its section and every source, on every
   path. A blown fuse is never enough.
2. That stays true for as long as my crew holds the section, whatever anyone closes.
3. A switch won't close if it would overload a line, so no line ever carries more than it can.
4. Each dark customer adds exactly one to the total per minute, however often anyone looks.
5. Players aren't told where a break is until a patrol has found it, even by a refusal or by the time
   that's shown for a job.
6. Only the people in a drill can see it, and each can only do their own role's part.
7. Only the people in a drill change it, with one exception. A drill that was left running while a
   blown switch counted as isolation is played by that old rule until the upgrade, downtime included.
8. A rematch that's given the original's orders and cancellations, in the same order and minutes,
   plays exactly as the original did.
9. Making, playing or deleting a rematch changes nothing in the original, and a seat in one gives no
   sight of the other.
10. The debrief's sections add up to exactly the drill's total.
11. Neither a debrief nor a rematch's board tells of a break that no patrol has found by that drill's
    own minute.
12. A job ends at just the `ends_at` that was shown for it, unless the drill ends first, or it or a job
    ahead of it is canceled, refused or dropped.
13. A trainer can seat any member by the name that they joined with, and that seats nobody else.
14. An upgrade changes no switch, unless a repair is then under way behind only a blown one.

## Other rules
- Only the trainer makes minutes pass. A drill starts paused, and can run or be skipped ahead.
- A job takes effect when its work ends. A close is checked then, and a repair when the crew arrives.
- A crew doesn't wait on site for a job to become safe. It reports a refusal, and its leader has to
  queue the job again.
- A repair's `not_isolated` and a close's `held` come before any other reason. If a close would end
  the isolation of several held sections, it names that of the crew that the town lists first.
- Crews that act in the same minute do so in the order in which the town lists them.
- A drill ends only once every crew that's due in that minute has acted. So if one restores the last
  customer and another cuts one off, it goes on.
- Opening an open switch, or closing a closed one, takes the usual time and does nothing.
- A break always blows a fuse, which shows as `blown` until a crew opens or closes it.
- A drill that was saved while a blown switch counted as isolation keeps its minute and total. If a
  repair is under way behind only a blown switch in the minute of the upgrade, downtime included, all
  of that drill's blown switches become `open`, and the repair goes on. A repair that ends in that
  minute is no longer under way, and one that begins in it is.
- An outage ends only if the power stays on for a minute, so a flicker brings no second call.
- A close is refused for the load that it would pick up, even if a break would have blown a fuse.
- Canceling a job loses its progress. A crew that was on the road starts again from where it last
  stopped, and goes on with the rest of its queue.
- A repair of a section that's still `unknown` has no `ends_at`, even for the trainer, and even if a
  patrol of it comes first. A time would give its break away (rule 5).
- A repair of a `broken` section counts in full, even if another repair of it will end first.
- A crew is `traveling` from the minute that it sets out, including the minute that this takes even
  when it's already on site. A repair that's refused on arrival adds no `working` time.
- A rematch is refused for the caller's seat first, then for `no_history`, and then for a
  `from_minute` that's out of range. A body that can't be read gets 400 before all of those, as on
  the other routes, and so does one that's empty or has a null.
- A rematch from the minute at which a drill ended is already over.
- A player's jobs stay queued after they leave. Jobs that are left when the drill ends are never done.
- The board keeps only each section's latest call, which says what was true at that minute.
- A running drill goes on while the server is down. Pausing it or changing its pace starts the
  current minute again.
- A visit waits for a change to its drill that's being saved, so that it shows nothing that the change
  would take back. A request that has waited 10 seconds for its turn gets 503 `busy`.
- If the machine's clock is set back, a running drill's board goes back with it, though never past
  the last change.
- Any member may be a trainer, and may seat any member without asking.
- Two spellings name the same player just when `/join` and `/login` count them as one name. So case is
  ignored letter by letter, but "ß" isn't "SS", and "İ" isn't "i".
- Someone who isn't in a drill gets 404 for it. A trainer can't leave or hand over their drill.
- A town has at most 20 sources, 200 sections, 400 switches and 20 crews, on a map from 0 to 100 each
  way. Its names are matched exactly, and have up to 40 characters. Its title has up to 100.
- A section has at most 10,000 customers and one break, which takes up to 1,440 minutes to repair. A
  demand or a capacity is at most 10,000,000 kW. A drill needs at least one break.
- A trainer has at most 100 drills, counting rematches. A drill has at most 100 people, and 2,000 jobs
  over its life, counting those that were canceled, and those from before a rematch's first minute.
