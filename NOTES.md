# Notes

## Open questions about the spec
- **What do languages decide?** The spec records them, but its rules don't mention them, and actors
  don't report any. Here they never stop a casting, since whoever knows a part can speak it. They
  only rank the rescues, by the languages that would be new to the learner.
- **Is doubling allowed, or wanted?** "Giving an actor several roles where possible" is read as
  wanted, so the cast has as few actors as the search can find, even if some travelers sit out.
- **Whose is a costume change time?** It's read as a role's: the time to get into that role, from any
  other. A troupe that times each pair of roles should record the longest.

## What must always hold
1. Every role gets exactly one actor, who knows it and is traveling that day.
2. No actor plays two roles in the same scene.
3. The time between an actor's different roles is never shorter than the costume change.
4. The director is never told that a play can't go on when there's a way to cast it.
5. A rescue works: if that actor learns that one role, the play can be cast. None is left out
   without saying so.
6. Only the stage manager changes plays, stops and members, and nobody reports for someone else.
7. Editing a play never silently loses a part that an actor has reported.
