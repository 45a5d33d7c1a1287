# Notes

## Open questions about the spec
None.

## What must always hold
1. In every cast that a verdict shows, whatever has changed since it was confirmed, each role has exactly one
   actor, who knows it and is traveling that day. No actor plays two roles in the same scene, or has less time
   between different roles than the costume change.
2. What's said of a play at a stop, from its time to change to its `running_seconds`, goes by the play and that
   stop's limit as they are now. The limit changes no saved play, and nothing at any other stop.
3. The director is never told that a play can't go on when there's a way to cast it, or that roles are blocked
   when the travelers could cover them.
4. A rescue works: if that actor learns that one role, the play can be cast. None is left out without saying so.
5. No proposal moves a role that could go straight back to its confirmed actor. When `has_fewest_changes` is true,
   no valid cast keeps more of the confirmed roles with their actors.
6. Only the stage manager changes plays, stops and members, only staff's confirming gives anyone a confirmed role,
   and a token only reports for its own member.
7. An actor can't find out what another has reported.
8. A token is only ever shown once. Once it has ended it does nothing more, even in a request that was still arriving.
9. An edit loses an actor's report only for a role that it cuts and whose id it lists in `forget_parts`.
10. An edit that carries a version never overwrites a change made since that version.
11. A confirmation or a removal that has succeeded is never undone by one that arrived before it.
12. An edit or a confirmation that's refused changes nothing.

## Other rules
These are the ones that neither SPEC.md nor README.md gives.

### Casting
- Languages never stop a casting. One that a role lists twice is kept as it was sent, but counts once in a rescue.
  There's no limit on how many different ones a troupe has.
- An actor's first role needs no change time, and nor does coming back on in the same role. A troupe that times
  each pair of roles should record the longest change into each.
- Each play is cast by itself, so two plays at one stop may use the same actors, and so may two stops on one day.
- Staff are cast like anyone else, if they report parts and dates.
- A rescue is only offered to someone who is already traveling that day. It may move other actors to other parts
  that they know.
- The same records always give the same cast, but any change to them may give a different one.

### Records
- Names are the same if they differ only in case, or in how an accented letter was typed. Accents count, so "Ọba"
  isn't "Oba", and so do spaces and invisible characters. Members' names, plays' titles and a day's places are each
  unique, so a `POST` that's repeated gets 409.
- A name that was saved blank stays until it's changed. A `PUT` of its stop or its play has to replace it, even to
  change something else.
- Reporting a part or a date twice, or taking back one that isn't there, succeeds.
- Removing a member or a play removes the reports that go with it. The admin can't be removed, or given a second token.
- Past dates and stops are accepted, and stay until someone removes them.
- Stops have no version, so the last `PUT` wins.
- A stop's limit of `300.0` is taken as 300, but one with an exponent gets 400.
- A `version` that's null, has an exponent or is 2^63 or more gets 400. So does an id in `forget_parts` that's 0 or
  that large, and a `forget_parts` that's empty or is sent twice.
- `play_changed` comes before a slip in an edit's roles or scenes, a taken title and `role_is_known`. But a request
  that can't be read, as with `forget_parts=true`, gets 400 whatever its version.

### Confirmed casts
- A request arrives when its headers do, however slow its body is. One that's refused overtakes nothing, but a
  `DELETE` with nothing to remove does. An overtaken `PUT` that's also wrong in some other way gets that refusal.
- An unknown stop or play gets 404 whatever cast is sent, and from `DELETE` too.
- Problems are listed in the play's order, those of one role before those of a pair, and a 409 has the first. Two
  roles that clash are a problem even while their actor isn't traveling, or doesn't know them.
- One day's confirmed roles are listed by the ids of their stop, then their play, then the role.
- The verdict that answers a confirmation is worked out just before it's saved, so it may miss a change that's made
  at the same moment, even in `running_seconds`. The cast is checked again as it's saved.
