# Notes

## Open questions about the spec
None.

## What must always hold
1. Every role gets exactly one actor, who knows it and is traveling that day.
2. No actor plays two roles in the same scene.
3. The time between an actor's different roles is never shorter than the costume change. That's the time
   at the stop, once its limit has cut the intervals.
4. The director is never told that a play can't go on when there's a way to cast it.
5. A rescue works: if that actor learns that one role, the play can be cast. None is left out
   without saying so.
6. Only the stage manager changes plays, stops and members, and a token only reports for its own member.
7. An edit loses an actor's report only for a role that it cuts and whose id it lists in `forget_parts`.
8. An actor can't find out what another has reported, and a token is only ever shown once.
9. A token that has ended does nothing more, even in a request that was still arriving.
10. An edit that carries a version never overwrites a change made since that version.
11. An edit or a confirmation that's refused changes nothing.
12. When `has_fewest_changes` is true, no valid cast keeps more of the confirmed roles with their actors.
13. Every `cast` that a verdict shows keeps rules 1 to 3, whatever has changed since it was confirmed.
14. Only a director's or stage manager's confirming gives anyone a confirmed role.
15. `running_seconds` is how long the play takes at that stop, by the play and the limit as they are now.
16. One stop's limit changes no saved play, and nothing at any other stop.
17. A confirmation or a removal that has succeeded is never undone by one that arrived before it.
18. The travelers can never cover the blocked roles between them.
19. No proposal moves a role that could go straight back to its confirmed actor.

## Other rules
- Languages never stop a casting. They only rank the rescues, by those that would be new to the learner.
- Doubling is wanted, so a cast has as few actors as the search can find, even if some travelers sit out.
  Keeping confirmed roles with their actors comes before that.
- A change time belongs to the role being changed into, from any other. A troupe that times each pair of
  roles should record the longest.
- Stage managers are trusted with the tokens that they make, and those outlast them.
- `undecided` is an acceptable verdict, at the rates that README.md gives.
- There's no limit on how many different languages a troupe has. With 20,000 long ones and the largest
  troupe, a stop's verdicts run out of memory and get 507.
- Each play is cast by itself, so two plays at one stop may use the same actors, and two stops on one
  day have the same travelers.
- The director and the stage managers can report parts and dates too, and are cast like anyone else.
- An actor's first role needs no change time, and nor does coming back on in the same role.
- A rescue is only offered to someone who is already traveling that day, and only for a play that's
  known not to be castable. It may move other actors to other parts that they know.
- `blocked_roles` shows one thing that's in the way. If several roles are known by nobody, it lists just one.
- If the search for rescues runs out, those that are listed may not be the easiest that there are.
- A language that a role lists twice is kept as it was sent, but counts once in a rescue.
- The same records always give the same cast, but any change to them may give a different one.
- Names are the same if they differ only in case, or in how an accented letter was typed. Accents
  count, so "Ọba" isn't "Oba", and so do spaces and invisible characters. Members' names, plays' titles,
  a play's roles and a day's places are each unique, so a POST that's repeated gets 409.
- A name that was saved blank stays until it's changed. A `PUT` of its stop or its play has to replace it,
  even to change something else, and a blank role keeps its actors if it's sent with its `id`.
- `play_changed` comes before a slip in an edit's roles or scenes too. But a request that can't be read,
  as with `forget_parts=true`, gets 400 whatever its version.
- A `version` that's null, has an exponent or is 2^63 or more gets 400. So does an id in `forget_parts`
  that's 0 or that large, and a `forget_parts` that's empty or is sent twice.
- Every role has to be in a scene, and a scene may only list the play's own roles, once each.
- Reporting a part or a date twice, or taking back one that isn't there, succeeds.
- Removing a member or a play removes the reports that go with it. The admin can't be removed, or
  given a second token.
- Past dates and stops are accepted, and stay until someone removes them.
- Stops have no version. A `PUT` states both place and day, even to change only the limit, and the last
  one wins. One that leaves out the limit keeps it.
- A stop's `max_interval_seconds` cuts each scene with no roles separately, even a play's first or last.
- A limit of `300.0` is taken as 300, but one with an exponent gets 400.
- A cut interval leaves less time to change. So a limit can alter a stop's casts and rescues, stop a play
  from going on there, get a confirmation refused, or give a confirmed cast a `no_time_to_change` problem.
- A confirmed cast has no version either, so the last `PUT` or `DELETE` to arrive wins. A request arrives when
  its headers do, however slow its body is. One that's refused overtakes nothing, but a `DELETE` with nothing
  to remove does. An overtaken `PUT` that's also wrong in some other way gets that refusal.
- The search for the fewest changes shouldn't run out after a dropout or two from a play of 20 roles,
  each known by up to four travelers.
- Reports, edits, moves and limits are never refused because of a confirmed cast, and don't rewrite it.
- An unknown stop or play gets 404 whatever cast is sent, and from `DELETE` too.
- Problems are listed in the play's order, those of one role before those of a pair. A 409 has the first.
- Two roles that clash are a problem even while their actor isn't traveling, or doesn't know them.
- One day's confirmed roles are listed by the ids of their stop, then their play, then the role.
- The verdict that answers a confirmation is worked out just before it's saved, so it may miss a change
  that's made at the same moment, even in `running_seconds`. The cast is checked again as it's saved.
- Confirming doesn't change a play's `version`.
- A page of 20 plays that each have thousands of problems, under the longest names, can run out of memory
  and get 507. A smaller `limit` works.
