# Reviews

## 2027-01-07, at 82c17d2
One bug, which is about time. I found no wrong verdict, lost data, panic or breach of access.

**Tried,** on the built server:
- Odd limits, dates, ids, names, languages and paging, and the routes as a stranger, an actor and a director.
- Up to 30 callers at once who report, edit, limit and confirm, and then a restart. A director who is
  removed, or an actor who drops out, during a slow confirmation.
- 6,000 verdicts on lifelike plays of 12 to 35 roles, through limits and dropouts. A separate model checked
  their casts and running times. None was `undecided`, and no search for rescues or changes ran out.
- 1,600 dropouts of one or two actors from plays of 20 roles, against an exact count of the fewest changes.
- A script of 1.85 MB, and 199 members with 1,000 parts each.

### Bug: a page of large confirmed casts takes twice as long as promised, and can get 504
**Input.** There's one stop, and 90 actors, numbered from 0, who all travel that day. Each of 20 plays has
80 roles, all in one scene. Role `i` is confirmed for actor `i`, and seven others know it too. For play `q`,
from 0, Python draws those for each role in turn:

    rng = random.Random(q)
    others = [rng.sample([a for a in range(90) if a != i], 7) for i in range(80)]

Actors 0 to 9 take back the date. Then `GET /stops/1/plays`.

**Right answer.** The page, in about 10 seconds. That's what README.md's "Limits" gives for 20 confirmed
casts that are hard to mend, at larger sizes than these.

**What it did.** It took 17.5 s, against 0.1 s before the dropouts. Other random pages of 60 to 100 roles took
up to 25 s. When all 20 plays were drawn with `q = 4`, it got 504 "the request took too long" after 30 s, so the
director saw no verdicts. `?limit=5` still worked. Pages of plays with up to 40 roles took under 6 s. The
machine wasn't slow: a page from the largest troupe, with nothing confirmed, took 2.2 s.

### For the owner to decide
README.md or NOTES.md names each of these, so I don't count them as bugs. I saw each one.

1. **A lower limit can break a confirmed cast, with no warning.** Ada is confirmed as the Drummer and as the
   King, who takes 120 s to change into, with intervals of 100 and 300 s between them. Setting a limit of 59 gets
   a plain 200, and her `GET /me/roles` still lists both. Only the stop's verdicts show that the play can't go on.
2. **An actor can be confirmed at two stops on one day.** Ada was, at Enugu and Kano. Neither shows a problem.
3. **A confirmation's reply can be out of date.** When a limit was set during a confirmation that took 2 s, the
   reply had `running_seconds` 30600, and the next verdict had 29700.
4. **The easiest rescues can be missing from a page.** One scene has 25 roles, and 24 of 60 travelers know them
   all. The page lists 506 of the 900 rescues, with `has_all_rescues` false. Asking for that one play gave them all.
5. **The search for the fewest changes can run out on 20 roles,** each known by up to four travelers, after two
   dropouts. NOTES.md says that it shouldn't, and README.md that it can. It took a computer search to build two
   such plays. Both got `has_fewest_changes` false, though their changes were in fact the fewest.
6. **A cast can have one more actor than it needs.** That was so for 2 of 50 plays with 12 or 15 roles and 30
   travelers, and for none of 75 with up to 20 travelers.
7. **Verdicts can get 507.** With 20,000 long languages and the largest troupe, even one play's verdict does. So
   does a page of 20 plays with 4,950 problems each, under names of 100 emoji, but not of 100 Yoruba letters.
