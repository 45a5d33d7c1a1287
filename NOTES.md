# Notes

## Open questions about the spec
- **What do languages decide?** The spec records them, but its rules don't mention them, and actors
  don't report any. Here they never stop a casting, since whoever knows a part can speak it. They
  only rank the rescues, by the languages that would be new to the learner.
- **Is doubling allowed, or wanted?** "Giving an actor several roles where possible" is read as
  wanted, so the cast has as few actors as the search can find, even if some travelers sit out.
- **Whose is a costume change time?** It's read as a role's: the time to get into that role, from any
  other. A troupe that times each pair of roles should record the longest.
- **How far is a stage manager trusted?** They can make a token for any member but the admin, keep it,
  and report as that member, even after they're removed themselves. The member only sees that their own
  token has stopped. So after removing one, replace the tokens that they made. The alternative is to
  end those tokens with their maker, which would sign out everyone that they had enrolled.
- **Is `undecided` acceptable?** A play of 22 roles or more sometimes gets it when there are barely
  enough travelers, even when it's asked for alone. The alternative is a longer search in the background.
- **Should a troupe's languages be limited?** With 20,000 different ones of 100 characters, and 200
  travelers who each know 1,000 parts, a stop's verdicts run out of memory and get 507. 500 are fine.
- **Should names that only look alike be the same?** "Ada Obi" with two spaces, a no-break space or an
  invisible character is a different name today. Merging them would mean checking the saved names again.

## What must always hold
1. Every role gets exactly one actor, who knows it and is traveling that day.
2. No actor plays two roles in the same scene.
3. The time between an actor's different roles is never shorter than the costume change.
4. The director is never told that a play can't go on when there's a way to cast it.
5. A rescue works: if that actor learns that one role, the play can be cast. None is left out
   without saying so.
6. Only the stage manager changes plays, stops and members, and a token only reports for its own member.
7. An edit loses an actor's report only for a role that it cuts and whose id it lists in `forget_parts`.
8. An actor can't find out what another has reported, and a token is only ever shown once.
9. A token that has ended does nothing more, even in a request that was still arriving.
10. An edit that carries a version never overwrites a change made since that version.
11. An edit that's refused changes nothing.

## Other rules
- Each play is cast by itself, so two plays at one stop may use the same actors, and two stops on one
  day have the same travelers.
- The director and the stage managers can report parts and dates too, and are cast like anyone else.
- An actor's first role needs no change time, and nor does coming back on in the same role.
- A rescue is only offered to someone who is already traveling that day, and only for a play that's
  known not to be castable. It may move other actors to other parts that they know.
- If the search for rescues runs out, those that are listed may not be the easiest that there are.
- A language that a role lists twice is kept as it was sent, but counts once in a rescue.
- The same records always give the same cast, but any change to them may give a different one.
- Names are the same if they differ only in case, or in how an accented letter was typed. Accents
  count, so "Ọba" isn't "Oba". Members' names, plays' titles, a play's roles and a day's places are
  each unique, so a POST that's repeated gets 409.
- Every role has to be in a scene, and a scene may only list the play's own roles, once each.
- Reporting a part or a date twice, or taking back one that isn't there, succeeds.
- Removing a member or a play removes the reports that go with it. The admin can't be removed, or
  given a second token.
- Past dates and stops are accepted, and stay until someone removes them.
