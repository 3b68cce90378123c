# Notes

## Open questions
- **How do minutes pass?** The spec doesn't say. Here the trainer decides: a drill starts paused,
  can run against the real clock at a chosen pace, and can be skipped ahead.
- **What does a break do to the power?** Here it blows a fuse between it and the source, so a whole
  branch goes dark and the outage alone doesn't say where the break is.
- **Does a blown fuse count as isolation?** Here it does, like any open switch, so a crew can repair
  without switching first. Real practice asks for an opened and tagged switch, and a trainer may
  want that.
- **Should a crew wait when a job is unsafe?** Here it doesn't. It reports a refusal, and its
  leader has to queue the job again.
- **Who may be a trainer?** Here anyone who signs up, and they can seat any member by name without
  asking. The member can leave, but can be seated again, so a stranger can fill their list of drills.
- **Should a board survive the machine's clock being set back?** Here it goes back with the clock,
  though never past the last change. The total then falls, and a break that was found can be unknown
  again. Preventing that would mean saving each running drill every minute.
- **Should canceled jobs count toward a drill's 2,000?** Here they do, which bounds its size. So one
  player can use them all up, and the drill can then never be won.
- **Does a drill end in the middle of a minute?** Here it doesn't. If one crew restores the last
  customer and another cuts one off in the same minute, the drill goes on.

## Rules that must always hold
1. A repair begins only on a section that's cut off from every source.
2. Nobody can switch on a section while my crew holds it.
3. A switch won't close if it would overload a line, so no line ever carries more than it can.
4. Each dark customer adds exactly one to the total per minute, however often anyone looks.
5. Players aren't told where a break is until a patrol has found it.
6. Only the people in a drill can see it, and each can only do their own role's part.

## Other rules
- A job takes effect when its work ends. A close is checked then, and a repair when the crew arrives.
- Crews that act in the same minute do so in the order in which the town lists them.
- Opening an open switch, or closing a closed one, takes the usual time and does nothing.
- A blown fuse shows as `blown` until a crew opens or closes it.
- An outage ends only if the power stays on for a minute, so a flicker brings no second call.
- A close is refused for the load that it would pick up, even if a break would have blown a fuse.
- Canceling a job loses its progress. A crew that was on the road starts again from where it last
  stopped, and goes on with the rest of its queue.
- A player's jobs stay queued after they leave. Jobs that are left when the drill ends are never done.
- The board keeps only each section's latest call, which says what was true at that minute.
- A running drill goes on while the server is down. Pausing it or changing its pace starts the
  current minute again.
- A visit waits for a change to its drill that's being saved, so that it shows nothing that the change
  would take back. A request that has waited 10 seconds for its turn gets 503 `busy`.
- Someone who isn't in a drill gets 404 for it. A trainer can't leave or hand over their drill.
- A town has at most 20 sources, 200 sections, 400 switches and 20 crews, on a map from 0 to 100 each
  way. Its names are matched exactly, and have up to 40 characters. Its title has up to 100.
- A section has at most 10,000 customers and one break, which takes up to 1,440 minutes to repair. A
  demand or a capacity is at most 10,000,000 kW. A drill needs at least one break.
- A trainer has at most 100 drills. A drill has at most 100 people, and 2,000 jobs over its life.
