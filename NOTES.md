# Notes

## Open questions
- **How do minutes pass?** The spec doesn't say. Here the trainer decides: a drill starts paused,
  can run against the real clock at a chosen pace, and can be skipped ahead.
- **What does a break do to the power?** Here it blows a fuse between it and the source, so a whole
  branch goes dark and the outage alone doesn't say where the break is.
- **Should a crew wait when a job is unsafe?** Here it doesn't. It reports a refusal, and its
  leader has to queue the job again.

## Rules that must always hold
1. A repair begins only on a section that's cut off from every source.
2. Nobody can switch on a section while my crew holds it.
3. A switch won't close if it would overload a line, so no line ever carries more than it can.
4. Each dark customer adds exactly one to the total per minute, however often anyone looks.
5. Players aren't told where a break is until a patrol has found it.
6. Only the people in a drill can see it, and each can only do their own role's part.
