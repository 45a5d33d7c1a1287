# Reviews

## 2027-01-07, at 82c17d2
One bug, which is about time. I found no wrong verdict, lost data, panic or breach of access.

**Tried,** on the built server:
- Odd limits, dates, ids, names, languages and paging, and the routes as a stranger, an actor and a director.
- Up to 30 callers at once who report, edit, limit and confirm, and then a restart. A director who is
  removed, or an actor who drops out, during a slow confirmation.
- 6,000 verdicts on lifelike plays of 12 to 35 roles, through limits and dropouts. A separate model checked
  their casts and running times. None was `undecided`, and no search for rescues or changes ran out.
- 1,600 dropouts of one or two actors from plays of 20 roles, against an exact count of the fewest changes.
- A script of 1.85 MB, and 199 members with 1,000 parts each.

### Bug: a page of large confirmed casts takes twice as long as promised, and can get 504
**Input.** There's one stop, and 90 actors, numbered from 0, who all travel that day. Each of 20 plays has
80 roles, all in one scene. Role `i` is confirmed for actor `i`, and seven others know it too. For play `q`,
from 0, Python draws those for each role in turn:

    rng = random.Random(q)
    others = [rng.sample([a for a in range(90) if a != i], 7) for i in range(80)]

Actors 0 to 9 take back the date. Then `GET /stops/1/plays`.

**Right answer.** The page, in about 10 seconds. That's what README.md's "Limits" gives for 20 confirmed
casts that are hard to mend, at larger sizes than these.

**What it did.** It took 17.5 s, against 0.1 s before the dropouts. Other random pages of 60 to 100 roles took
up to 25 s. When all 20 plays were drawn with `q = 4`, it got 504 "the request took too long" after 30 s, so the
director saw no verdicts. `?limit=5` still worked. Pages of plays with up to 40 roles took under 6 s. The
machine wasn't slow: a page from the largest troupe, with nothing confirmed, took 2.2 s.

### For the owner to decide
README.md or NOTES.md names each of these, so I don't count them as bugs. I saw each one.

1. **A lower limit can break a confirmed cast, with no warning.** Ada is confirmed as the Drummer and as the
   King, who takes 120 s to change into, with intervals of 100 and 300 s between them. Setting a limit of 59 gets
   a plain 200, and her `GET /me/roles` still lists both. Only the stop's verdicts show that the play can't go on.
2. **An actor can be confirmed at two stops on one day.** Ada was, at Enugu and Kano. Neither shows a problem.
3. **A confirmation's reply can be out of date.** When a limit was set during a confirmation that took 2 s, the
   reply had `running_seconds` 30600, and the next verdict had 29700.
4. **The easiest rescues can be missing from a page.** One scene has 25 roles, and 24 of 60 travelers know them
   all. The page lists 506 of the 900 rescues, with `has_all_rescues` false. Asking for that one play gave them all.
5. **The search for the fewest changes can run out on 20 roles,** each known by up to four travelers, after two
   dropouts. NOTES.md says that it shouldn't, and README.md that it can. It took a computer search to build two
   such plays. Both got `has_fewest_changes` false, though their changes were in fact the fewest.
6. **A cast can have one more actor than it needs.** That was so for 2 of 50 plays with 12 or 15 roles and 30
   travelers, and for none of 75 with up to 20 travelers.
7. **Verdicts can get 507.** With 20,000 long languages and the largest troupe, even one play's verdict does. So
   does a page of 20 plays with 4,950 problems each, under names of 100 emoji, but not of 100 Yoruba letters.

## 2027-01-07, again, at 191fdc0
One new bug, which loses a confirmed cast. I found no invalid cast, panic or breach of access. The code
hasn't changed since the review above, so its bug is still open.

**Tried,** on the built server, where the review above didn't look:
- Two copies on one database, with up to 200 callers at once. Nobody was refused, and both gave the same verdicts.
- 20 kills of the server, and 20 cuts of its database connections, during edits and confirmations. No play
  or cast was half saved, and no edit that got 200 was lost.
- 500 plays of 100 roles, 10,000 stops and 1.1 million confirmed roles: paging through an actor's 110,000,
  and removing a member, a stop and a play. The slowest request took 2 s.
- 1,440 lifelike plays of 20 to 100 roles, confirmed and then moved to a day with other travelers and a limit
  of 0. Another 360 got a finale with everyone, reordered scenes or longer changes. Tight troupes lost an actor.
- Troupes where everyone knows nearly every part, and plays with men's and women's parts.
- Hostile JSON of 2 MB, languages that look like SQL arrays, Hausa and Igbo capitals, paging from the year 1
  to 9999, and a database with another date style and time zone.

### Bug: an earlier confirmation can overwrite a later one, even after its caller has hung up
**Input.** There's one stop, and 14 actors, numbered from 0, who all travel that day. A play has 40 roles with
no change time, and 30 scenes of 300 s. Python draws each scene's roles, and then who knows each role:

    rng = random.Random(5)
    scenes = [rng.sample(range(40), 8) for _ in range(30)]
    knows = [rng.sample(range(14), 8) for _ in range(40)]

1. `GET /stops/1/plays/1` proposes a cast.
2. `PUT /stops/1/plays/1/cast` with just actor 6 in role 0, and hang up after 0.1 s.
3. At 0.15 s, `PUT` the whole cast from step 1. That gets 200, with all 40 roles in `confirmed`.
4. Two seconds later, look at the confirmed cast.

**Right answer.** All 40 roles are confirmed. NOTES.md says that "the last `PUT` wins". Step 3 was sent last,
after step 2 had been given up, and it got 200.

**What it did.** Only role 0 was confirmed, in three tries of three. The other 39 were gone, with no warning.
It's the same if step 2 waits for its reply, and then both get 200, and the other actors' `GET /me/roles`
are empty. If step 3 is a `DELETE`, it gets 204, and then role 0 is confirmed anyway.

The second request has to come while the first is unanswered. That was 0.8 s here, and 1.8 s with eight other
verdicts being asked for. So it's likeliest with two staff at once, or a page that saves at each click. If "last"
was meant as "last to finish", this is a gap for NOTES.md to name, and not a bug.

### For the owner to decide
README.md or NOTES.md names each of these, so I don't count them as bugs. I saw each one.

1. **One dropout can get a proposal that recasts most of the play.** With 40 roles and 19 travelers left, it
   had 31 changes, where a cast with 10 was accepted when I confirmed it. With 60 roles, it had 47 where 13 would
   do. Both came from asking for the one play, and only `has_fewest_changes` false warns of it. In troupes with
   one spare actor, that flag was false for none of 107 castable plays of 20 roles, and 18 of 279 of 30 roles.
2. **Setting a limit can undo another manager's move.** One moves Enugu to March 13. The other then sets its
   limit, sending the day that they'd read before. That gets 200, and the stop is back on March 6.
3. **Removing a play erases the actors' reports of it, with a plain 204,** though cutting one known role needs
   `forget_parts`.
4. **A removed stage manager can keep their access, under a name that looks like the admin's.** One added a stage
   manager named "admin" plus a zero-width space, and kept its token. After their own removal, it removed a play.
   README.md says to check `GET /members`, where the two names look the same.
5. **`blocked_roles` can be nearly twice as long as it need be.** A play of 22 roles listed 17, though 9 of those
   already couldn't be covered. About 3 in 100 blocked plays of 6 to 22 roles listed more than they needed to.
6. **A page can show no rescues for a play that has some.** One of 30 roles, with 14 travelers, had none and
   `has_all_rescues` false. Asking for that one play gave five.
