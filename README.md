# Casting the Touring Company

An HTTP service, on Postgres, that finds which plays a touring troupe can stage at each stop. The
stage manager records the plays and the stops, and actors report the parts they know and the dates
they can travel. The director then sees a cast for each play that can go on, with roles doubled
wherever scenes and costume changes allow. For a play that can't, they see which roles are in the
way, and each single role that a traveler could learn to rescue it. Once a cast is confirmed, actors
can see their roles, and a dropout is mended with the fewest changes.

## Running it
Postgres 14 or later has to be installed. This builds the server, and runs it on a development
database:

    export ADMIN_TOKEN=$(openssl rand -hex 16)
    stet run

For production, `stet release` builds it into out/. It reads `ADMIN_TOKEN`, `DATABASE_URL`, `HOST`
(127.0.0.1), `PORT` (8080) and `HOSTS` (the names that it answers to), and creates its own tables.
Stop any copy that was built before plays had versions, since its edits wouldn't add to them.
So too with one from before stops had limits, which would cast as if the intervals were whole,
and one from before `cast_changed`, whose confirmations could undo later ones.

In another shell that has the same `ADMIN_TOKEN`, on an empty database:

```sh
api() { token=$1 method=$2 route=$3; shift 3
  curl -s -X "$method" "127.0.0.1:8080$route" -H "Authorization: Bearer $token" "$@"; }

api $ADMIN_TOKEN POST /stops --json '{"place": "Enugu", "day": "2027-03-06"}'
api $ADMIN_TOKEN POST /plays --json '{"title": "The Drummer and the King",
  "roles": [{"name": "Drummer", "languages": ["Pidgin"], "change_seconds": 30},
            {"name": "King", "languages": ["Yoruba"], "change_seconds": 120}],
  "scenes": [{"name": "The market", "seconds": 600, "roles": ["Drummer"]},
             {"name": "Interval", "seconds": 120, "roles": []},
             {"name": "The palace", "seconds": 900, "roles": ["King"]}]}'
api $ADMIN_TOKEN POST /members --json '{"name": "Ada", "job": "actor"}'
ADA=$(api $ADMIN_TOKEN POST /members/2/token | cut -d'"' -f4)

api $ADA PUT /me/dates/2027-03-06
api $ADA PUT /me/parts/1
api $ADMIN_TOKEN GET /stops/1/plays   # cannot_go_on, but Ada could learn the King
api $ADA PUT /me/parts/2
api $ADMIN_TOKEN GET /stops/1/plays   # can_go_on, with Ada in both roles
api $ADMIN_TOKEN PUT /stops/1/plays/1/cast --json '{"cast": [{"role_id": 2, "actor_id": 2}]}'
api $ADA GET /me/roles                # the King, at Enugu
```

Scenes follow each other without a pause, so record an interval as a scene with no roles. A role's
`change_seconds` is the time that it takes to get into that role from another.

## Routes
Each takes a bearer token. A member's `job` is `actor`, `director` or `stage_manager`, and *staff*
are the last two. `ADMIN_TOKEN` signs in a stage manager.

| Route | Who | What |
|-|-|-|
| `GET /members` | Staff | Lists the members |
| `POST /members`, `DELETE /members/:id` | Stage manager | Adds `{name, job}`, or removes a member |
| `POST /members/:id/token` | Stage manager | Makes a token, and ends the member's last one |
| `GET /plays`, `GET /plays/:id` | Any member | Lists the plays, or shows one with its roles' ids |
| `POST /plays`, `PUT` or `DELETE /plays/:id` | Stage manager | Adds, replaces or removes a play |
| `GET /stops?from=2027-03-01` | Any member | Lists the stops by day. `from` is optional |
| `POST /stops`, `PUT` or `DELETE /stops/:id` | Stage manager | Adds, changes or removes `{place, day}`, with an optional `max_interval_seconds` |
| `GET /me/parts`, `PUT` or `DELETE /me/parts/:role_id` | Any member | The parts that they know |
| `GET /me/dates`, `PUT` or `DELETE /me/dates/:day` | Any member | The days that they can travel |
| `GET /me/roles?from=2027-03-01` | Any member | Their own confirmed roles by day, each with `stop_id`, `place`, `day`, `play_id`, `play`, `role_id` and `role`. `from` is optional |
| `GET /stops/:id/plays` | Staff | The stop's travelers, and a verdict on each play |
| `GET /stops/:id/plays/:play_id` | Staff | One verdict, searching up to 20 times as long |
| `PUT` or `DELETE /stops/:id/plays/:play_id/cast` | Staff | Confirms `{cast: [{role_id, actor_id}]}` and answers with the verdict, or removes it |

A stage manager can keep any token that they make, and it outlasts them. So after removing one who isn't
trusted, check `GET /members` for anyone who shouldn't be there, and replace the members' tokens.

Every name that's sent, even a title, a place or a language, needs a letter, number, punctuation mark or
symbol that shows, or it gets 400. Unicode's default ignorable characters and the braille blank don't count.

A list is `{items, next}`, and takes `?limit=` and `?after=NEXT`. Its last page has no `next`. An
error is `{error, code, field}`, with the last two where they apply. `GET /healthz` needs no token.

To edit a play, read it, change it and `PUT` it back. A whole play has a `version`, which starts at 1
and goes up by one with each `PUT` that succeeds. If the one that you send isn't the saved one, you get
409 `play_changed` and nothing changes, so read the play again and redo your edit. A `PUT` with no
`version` replaces whatever is there. A `version` that isn't a whole number from 1 up gets 400, and so
does any in a `POST`.

A role keeps its actors if it keeps its `id`, or has none and keeps its name. To cut a role that
someone knows, and lose their reports of it, list its id, as in `?forget_parts=3,4`. An edit that cuts
a known role that isn't listed gets 409 `role_is_known`, whose message has the ids of all the known
roles that it cuts, in that form. Order, repeats and ids that the edit doesn't cut make no difference,
but anything other than ids between commas gets 400.

| A verdict's `status` | Comes with |
|-|-|
| `can_go_on` | `cast`, which has each `role` and its `actor` |
| `cannot_go_on` | `blocked_roles`, which the travelers can't cover between them, but could with any one left out. Other roles may be short too. `rescues`, each a `role`, an `actor` and the `new_languages` that none of their parts has, fewest first. `has_all_rescues`, which is false if the search for them ran out |
| `undecided` | Nothing. The search ran out, and asking for that one play may settle it |

No method casts every play quickly, so the search has a limit. It may run out when there are barely
enough travelers. On random plays, most of them that tight, a page left none undecided with 16 roles,
1 in 450 with 22, 1 in 40 with 30 and 1 in 10 with 60. The search for rescues can run out at any of
those sizes.

So can the search that leaves blameless roles out of `blocked_roles`. The travelers still can't cover the list,
but it may be longer than it need be, and the verdict doesn't say so. On a page, that happened to none of 1,000
random blocked plays of 12 to 22 roles, 2 of 141 with 30, and 22 of 130 with 40 to 100. Asking for the one play
finished it for all but one, which had 60 roles.

### Intervals and running times
Every verdict has `running_seconds`, the time from the start of the play's first scene to the end of its
last, at that stop.

A stop may have a `max_interval_seconds` from 0 to 86,400. Each interval that's longer lasts just that long
there, even one that opens or ends the play, or follows another. Scenes with roles are never cut, and the
saved play doesn't change. A stop with no limit has no such field. In a `PUT`, which always needs the place
and the day, leaving it out keeps the limit and null removes it.

A shorter interval also leaves less time to change costume, and casts, rescues, problems and confirming all
go by what's left. So a play that can go on at one stop may not at another on the same day. A new limit is
never refused because of a confirmed cast, so look at the stop's verdicts for `no_time_to_change` afterward.

### Confirmed casts
A `PUT` replaces the play's confirmed cast at that stop, and may leave roles open. An empty list, a role
that's given twice or isn't the play's, or an unknown member gets 400. A cast with a problem gets 409,
with that problem's `reason` as its code. A problem has a `reason`, an `actor` and `roles`:

| Of | `reason` |
|-|-|
| One confirmed role | `not_traveling`, or else `does_not_know` |
| Two of one actor's confirmed roles | `same_scene`, or else `no_time_to_change` |

The verdict then also has `confirmed`, in the form of `cast`, and all of its current `problems`. If the
play can go on, `cast` keeps as many confirmed roles with their actors as any cast can, and then has as few
actors as the search can find. `changes` lists each `role` that differs, with `from` and `to`, and an open
role has no `from`. They're only a proposal, until somebody confirms them.

`has_fewest_changes` is false if that search ran out, which is after the same work on both routes. It never
ran out on 130,000 random plays of 20 roles, each known by up to four travelers, after one or two dropouts.
A play that's built to defeat it still can, and so can larger ones that have barely enough travelers.

The proposal is then the closest cast that was found, mostly by trial and error. Even so, no role in `changes`
could go back to its confirmed actor with the rest of `cast` left as it is. These are such proposals, for random
plays in tight troupes after one or two dropouts. "Best" is what 50 times the work found, which it showed to be
the fewest possible for 39 of the 127.

| Roles | Plays | Mean changes | Mean of the best | As few as the best | Furthest from it |
|-|-|-|-|-|-|
| 30 | 13 | 17.0 | 17.0 | 13 | |
| 40 | 34 | 16.4 | 16.3 | 32 | 21 for 20 |
| 60 | 33 | 19.1 | 18.7 | 28 | 35 for 30 |
| 100 | 47 | 21.0 | 20.0 | 33 | 58 for 48 |

Of two confirmations or removals of one cast, the one that arrived later wins, even if the other's caller has
hung up. The earlier one either takes effect first, or gets 409 `cast_changed` and changes nothing. Copies of
the server agree on the order by the database's clock.

An actor who drops out stays in a confirmed cast, as a problem. A renamed role keeps its actor, an added
role is open, and a role that's cut leaves it. A removed member's roles become open. A confirmed cast goes
when its last role, its play or its stop does.

### Limits
A troupe may have 200 members, 500 plays and 10,000 stops, and a member 1,000 parts and 5,000 dates.
A play may have 100 roles, 100 scenes, 10 languages to a role and 2 MB of JSON. A name has up to 100
characters, and a time up to a day. At those sizes a page of 20 verdicts takes up to about 6 seconds,
or 10 if each has a confirmed cast that's hard to mend, provided that the troupe's different languages
number hundreds and not many thousands.

## What's proved, and what's tested
The proofs are about calls that return. None sees what a SQL statement does, or the JSON that's sent.

### The play at a stop
These are **proved**, in src/plays.stet, src/director.stet and src/main.stet:
- Every verdict, and the check before a cast is saved, goes by the play with its intervals cut to the stop's
  limit. In the promises below, "the play" means that one.
- Each interval that's longer than the limit lasts just the limit. No role changes, and no other scene's
  length. With no limit, nothing is cut.
- A verdict's `running_seconds` is the total of that play's scenes. A limit never makes it longer, or takes
  any time from the scenes with roles.

Saving, keeping, removing and showing a limit, and refusing a bad one, are **only tested**. So is that it
changes no saved play and no other stop, and what happens when it races a move or a confirmation.

### Verdicts
These are **proved** of `verdict.of_play`, which makes every verdict, for any play and travelers that
it's given. src/promises.stet states them in the ids and names that the director reads.
- A cast gives every role exactly one of the travelers, who knows it.
- No actor in a cast has two roles in the same scene.
- The time between an actor's different roles is never shorter than the costume change.
- Each actor in a cast has a confirmed role, or a role that nobody else in that cast could add to their own.
- If it says that a play can't go on, then no cast keeps the first three rules in this list.
- The travelers can't cover the blocked roles between them, even with the other roles left out. Each
  is listed once, with just the travelers who know it.
- With any one blocked role left out, they could cover the rest, if the play has up to 8 roles and at most 2
  travelers know each, or up to 6 roles and at most 3 know each.
- Each rescue has a cast that would keep the rules, once that traveler has learned that one role.
- No rescue is listed twice, and if it says that it has them all, then none is missing.
- A rescue's `new_languages` are those of its role that the traveler doesn't have, once each, and the
  rescues with the fewest come first.
- A play is never `undecided` if it has up to 10 roles and at most 2 travelers know each, or up to 7
  roles and at most 3 know each. With up to 4 roles and 4 travelers, it has all its rescues too. Those
  sizes are small because they come from the search's worst case, in src/casting/effort.stet.
- When `has_fewest_changes` is true, no cast that keeps the three rules keeps more confirmed roles with
  their actors.
- Whether or not it's true, no role could go back to its confirmed actor with the rest of the cast left as it is.
- `changes` has just the roles whose actor isn't the confirmed one, each with the right `from` and `to`.
- `problems` has every problem of the confirmed cast and no others, each with the right reason.
- A confirmed cast with no open roles and no problems can go on with no changes, however large the play.

It's also **proved**, of the search behind a verdict, that confirming a cast can settle an `undecided` play but
changes no other status, and no blocked roles or rescues. So is that, in a play of any size, no blocked role is
blameless unless the search for those ran out.

Three things are **checked on every call**, and would fail the request if they were wrong: that no role
or traveler was read twice, the answer of a shortcut that finds a crowd with too few actors, and that a
cast that was found by trial and error keeps the rules.

These are **only tested**:
- That the search finishes, and that a larger play is decided and gets all its rescues.
- That the search for the fewest changes succeeds when a confirmed cast has an open role or a problem.
- What `confirmed` lists, that `changes` and `problems` are in order with no repeats, and that a verdict
  with no confirmed cast has none of those.
- That a cast has the fewest actors, among those with the fewest changes. Small plays are compared with
  trying every cast. A larger one gets the smallest cast that's found within a limit.
- That a proposal stays close to the confirmed cast when `has_fewest_changes` is false.
- That the search for blameless roles finishes on larger plays. The list that's left needn't be the shortest.
- How long a page takes. test/slow_pages.py times two, and slow/run.sh, which the gate doesn't run, eight more.
- Reading the play, its confirmed cast, the day's travelers and their parts and languages, and sending the
  reply, with no play left out of a page.

### Recording and editing a play
These are **proved**, in src/script.stet and src/plays.stet:
- The check of a play's roles and scenes refuses it just when two roles have one name, a role is in no
  scene, or a scene lists a role twice or one that the play lacks. Otherwise it finds exactly the roles
  that each scene lists.
- The check of its ids refuses it just when one isn't this play's, or two roles give the same.
- An edit's role is only matched with the saved role whose id it gives or, if it gives none, whose name it
  has. Every saved role that's named in one of those ways is matched, and just once, provided that no two
  saved roles, and no two new ones, have the same name.
- An edit only asks to delete a role that wasn't matched, and then only if `forget_parts` lists it or a query
  has found that nobody knows it.
- The check of its version refuses it just when it carries one that isn't the saved one. An edit that
  carries a version writes nothing unless that's the version that it has read from the database.

It's **only tested** that the routes run the first two checks, match against all of the saved roles, and then save
each role as it was matched. So it isn't proved that actors' reports stay with the right roles in an edit.

The statements that read, save, query and delete those rows are **only tested** too, including that each
edit adds one to the version. So are reading the ids in `forget_parts`, the list of roles in the 409, that
a refused edit changes nothing, and an edit that races another edit or a report, or meets a crash.

### Confirming a cast
These are **proved**, in src/confirmations.stet, src/director.stet and src/main.stet:
- A cast that passes the check has just the roles and actors that were sent.
- A cast is only saved if none of the play's roles has a problem in it, going by the play and the travelers
  that were just read for its stop.
- No other route can reach the statement that saves a confirmed role.
- A confirmation or a removal only changes a cast after passing the check, for that stop and play, that no
  later request has succeeded.

These are **only tested**:
- That the cast that's saved is the one that was sent, for the stop and the play that were asked for.
- That a role from another play is refused, that a good cast is accepted, and which refusal a bad one gets.
- That only staff can confirm.
- That check itself, and so that the later of two requests wins and isn't refused.
- The statements, what edits, moves and removals do to a confirmed cast, races and crashes, and `GET /me/roles`.

### The rest
Who may do what, that a token stops working when it ends, the quotas, and keeping reports and tokens secret
are **only tested**. So is which names are accepted, and which count as the same, which the proofs above take as given.

test/tour.py covers much of what lies between the proofs. It records, confirms, limits and edits a random
tour on the built server, and compares every verdict and every actor's parts and roles with test/model.py,
which tries every cast, and with its own records. To draw another tour, run
`SEED=1 stet test --scripts --only tour.py --script-env SEED`. Some tours fail just the last check, which is
that every kind of case came up.
