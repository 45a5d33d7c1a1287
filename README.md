# Casting the Touring Company

This HTTP service finds which plays a touring troupe can stage at each stop. The stage manager records
the plays and the stops, and actors report the parts they know and the dates they can travel. The director
then gets a *verdict* on each play. That's a cast, with roles doubled wherever possible, or else the roles
that are in the way and each single role that a traveler could learn to rescue the play. Once the director
confirms a cast, actors can see their roles, and a dropout is mended with as few changes as possible.

Every cast keeps three rules:
1. Every role gets exactly one actor, who knows it and is traveling that day.
2. No actor plays two roles in the same scene.
3. The time between an actor's different roles is never shorter than the costume change.

## Casting a play
You need Postgres 14 or later. This builds the server, and runs it on a development database:

```sh
export ADMIN_TOKEN=a-token-for-trying-it-out
stet run
```

In another shell, record a stop, a play and an actor. The ids below are those of an empty database.

```sh
ADMIN_TOKEN=a-token-for-trying-it-out
api() { token=$1 method=$2 route=$3; shift 3
  curl -s -w '\n' -X "$method" "127.0.0.1:8080$route" -H "Authorization: Bearer $token" "$@"; }

api $ADMIN_TOKEN POST /stops --json '{"place": "Enugu", "day": "2027-03-06"}'
api $ADMIN_TOKEN POST /plays --json '{"title": "The Drummer and the King",
  "roles": [{"name": "Drummer", "languages": ["Pidgin"], "change_seconds": 30},
            {"name": "King", "languages": ["Yoruba"], "change_seconds": 120}],
  "scenes": [{"name": "The market", "seconds": 600, "roles": ["Drummer"]},
             {"name": "Interval", "seconds": 120, "roles": []},
             {"name": "The palace", "seconds": 900, "roles": ["King"]}]}'
api $ADMIN_TOKEN POST /members --json '{"name": "Ada", "job": "actor"}'
ADA=$(api $ADMIN_TOKEN POST /members/2/token | cut -d'"' -f4)

# Ada can travel, and knows the Drummer. The play can't go on, but she could learn the King.
api $ADA PUT /me/dates/2027-03-06
api $ADA PUT /me/parts/1
api $ADMIN_TOKEN GET /stops/1/plays/1

# She learns it, and the interval gives her just enough time to change.
api $ADA PUT /me/parts/2
api $ADMIN_TOKEN GET /stops/1/plays/1
```

The last call prints this verdict, on one line:

```json
{"status":"can_go_on","play_id":1,"title":"The Drummer and the King","running_seconds":1620,
 "cast":[{"role":{"id":1,"name":"Drummer"},"actor":{"id":2,"name":"Ada"}},
         {"role":{"id":2,"name":"King"},"actor":{"id":2,"name":"Ada"}}]}
```

Once that cast is confirmed, Ada can see her roles:

```sh
api $ADMIN_TOKEN PUT /stops/1/plays/1/cast \
  --json '{"cast": [{"role_id": 1, "actor_id": 2}, {"role_id": 2, "actor_id": 2}]}'
api $ADA GET /me/roles
```

For production, `stet release` builds the server into out/. It reads `ADMIN_TOKEN` (a secret of at least 16
bytes), `DATABASE_URL`, `HOST` (127.0.0.1), `PORT` (8080) and `HOSTS` (the names that it answers to), and
creates its own tables. Several copies can share a database, but stop all the old ones when you upgrade,
since they may not keep the newer rules about versions, intervals and the order of confirmations.

## Routes
Every route but `GET /healthz` takes a bearer token. A member's `job` is `actor`, `director` or
`stage_manager`, and the last two are *staff*. `ADMIN_TOKEN` signs in a stage manager.

| Route | Who | What it does |
|-|-|-|
| `GET /members` | Staff | Lists the members |
| `POST /members`, `DELETE /members/:id` | Stage manager | Adds `{name, job}`, or removes a member |
| `POST /members/:id/token` | Stage manager | Makes a token, and ends the member's last one |
| `GET /plays`, `GET /plays/:id` | Any member | Lists the plays, or shows one with its roles' ids |
| `POST /plays`, `PUT` or `DELETE /plays/:id` | Stage manager | Adds, replaces or removes a play |
| `GET /stops` | Any member | Lists the stops by day |
| `POST /stops`, `PUT` or `DELETE /stops/:id` | Stage manager | Adds, changes or removes `{place, day}`, with an optional `max_interval_seconds` |
| `GET /me/parts`, `PUT` or `DELETE /me/parts/:role_id` | Any member | Lists, reports or takes back the parts that they know |
| `GET /me/dates`, `PUT` or `DELETE /me/dates/:day` | Any member | Does the same for the days that they can travel |
| `GET /me/roles` | Any member | Lists their confirmed roles by day, with `stop_id`, `place`, `day`, `play_id`, `play`, `role_id` and `role` |
| `GET /stops/:id/plays` | Staff | Gives the stop's travelers, and a verdict on each play |
| `GET /stops/:id/plays/:play_id` | Staff | Gives one verdict, searching up to 20 times as long |
| `PUT` or `DELETE /stops/:id/plays/:play_id/cast` | Staff | Confirms a cast and answers with the verdict, or removes it |

A list is `{items, next}`, and takes `?limit=` and `?after=NEXT`. Its last page has no `next`. The lists of stops
and of roles also take a first day, as in `?from=2027-03-01`. An error is `{error, code, field}`, with the last two
where they apply.

## Rules
### What may be recorded
A troupe may have 200 members, 500 plays and 10,000 stops, and a member 1,000 parts and 5,000 dates. A play may
have 100 roles, 100 scenes, 10 languages to a role and 2 MB of JSON. A time is from 0 to 86,400 seconds. Every
name, title, place and language has up to 100 characters, and needs a letter, number, punctuation mark or symbol
that shows, or it gets 400. Unicode's default ignorable characters and the braille blank don't count.

A stage manager can keep any token that they make, and it outlasts them. So after removing one who isn't trusted,
check `GET /members` for anyone who shouldn't be there, and replace the members' tokens.

### Plays and edits
Scenes follow each other without a pause, so an *interval* is a scene with no roles. A role's `change_seconds` is
the time that it takes to get into that role from any other. Each role needs a name of its own, and has to be in a
scene. A scene may only list the play's own roles, once each.

To edit a play, read it, change it and `PUT` it back. Its `version` starts at 1, and each `PUT` that succeeds adds
one. If you send a version that isn't the saved one, you get 409 `play_changed`, and should read the play again.
If you send none, you replace whatever is there. A version that isn't a whole number from 1 up gets 400, and so
does any in a `POST`.

A role keeps its actors if it keeps its `id`, or has none and keeps its name. To cut a role that someone knows,
and lose their reports of it, list its id, as in `?forget_parts=3,4`. Otherwise the edit gets 409 `role_is_known`,
whose message lists all the known roles that it cuts, in that form. Order, repeats and ids that aren't cut make no
difference, but anything other than ids between commas gets 400.

### Intervals at a stop
If a stop has a `max_interval_seconds`, each longer interval lasts just that long there, even one that opens or
ends the play, or follows another. That leaves less time to change costume, and everything that's said of the play
at that stop goes by what's left. A stop with no limit has no such field. A `PUT` always needs the place and the
day. It keeps the limit if it leaves that out, and removes it with a null.

### Verdicts
Every verdict has a `status`, and the play's `running_seconds` at that stop.
- `can_go_on` comes with a `cast`, which has each `role` and its `actor`. It has as few actors as the search can
  find, even if some travelers sit out.
- `cannot_go_on` comes with `blocked_roles`, which the travelers can't cover between them, but could with any one
  left out. Other roles may be short too, so of several that nobody knows, just one is listed. Each of its `rescues`
  has a `role`, an `actor`, and the `new_languages` that none of that actor's parts has. Those with the fewest
  come first.
- `undecided` means that the search ran out. Asking for that one play may settle it.

### Confirmed casts
A confirmation replaces the play's confirmed cast at that stop, and may leave roles open. It gets 400 for an empty
list, a role that's given twice or isn't the play's, or an unknown member. If the cast has a *problem*, it gets 409
with that problem's `reason` as the code. One role's problem is `not_traveling`, or else `does_not_know`. That of
two roles with one actor is `same_scene`, or else `no_time_to_change`.

Reports, edits, moves and limits are never refused because of a confirmed cast, so they can give it problems. An actor
who drops out stays in it, for instance. The verdict shows it as `confirmed`, in the form of `cast`, with its current
`problems`, each a `reason`, an `actor` and `roles`. If the play can go on, `cast` is then a *proposal*, which keeps as
many confirmed roles with their actors as it can, ahead of using few actors. `changes` lists each `role` that differs,
with `from` and `to`, and an open role has no `from`. A proposal changes nothing until somebody confirms it.

A renamed role keeps its confirmed actor, and one that's cut leaves the cast. An added role is open, and so are a
removed member's. A confirmed cast goes when its last role, its play or its stop does.

Of two confirmations or removals of one cast, the one that arrived later wins, even if the other's caller has hung
up. The earlier one either takes effect first, or gets 409 `cast_changed`. Copies of the server agree on the order by
the database's clock.

## Where the searches run out
No method casts every play quickly, so each search has a limit. It's likeliest to run out when there are barely enough
travelers. These figures were measured on random plays.

- **Deciding.** In troupes that were mostly that tight, a page left no play `undecided` with 16 roles, 1 in 450 with
  22, 1 in 40 with 30 and 1 in 10 with 60.
- **Rescues.** This search can run out at any of those sizes. `has_all_rescues` is then false, and the easiest may
  be among those that are missing.
- **Blocked roles.** The list may be longer than it need be, and the verdict doesn't say so. On a page, that search
  ran out for none of 1,000 blocked plays of 12 to 22 roles, 2 of 141 with 30, and 22 of 130 with 40 to 100. Asking
  for the one play finished it for all but one, which had 60 roles.
- **Fewest changes.** `has_fewest_changes` is false if this search ran out, which takes the same work on every route.
  It shouldn't after one or two dropouts from a play of 20 roles, each known by up to four travelers, and it never did
  on 130,000 of those. It can on larger plays, or on one that's built to defeat it.

When that last search runs out, the proposal is the closest cast that was found, mostly by trial and error. The table
has 127 such proposals, in tight troupes after one or two dropouts. "The best" is what 50 times the work found, which
for 39 of them was shown to be the fewest possible.

| Roles | Plays | Mean changes | Mean of the best | As few as the best | Furthest from it |
|-|-|-|-|-|-|
| 30 | 13 | 17.0 | 17.0 | 13 | |
| 40 | 34 | 16.4 | 16.3 | 32 | 21 for 20 |
| 60 | 33 | 19.1 | 18.7 | 28 | 35 for 30 |
| 100 | 47 | 21.0 | 20.0 | 33 | 58 for 48 |

At the largest sizes, a page of 20 verdicts takes up to about 6 seconds, or 10 if each has a confirmed cast that's
hard to mend. That assumes a troupe with at most hundreds of different languages. With 20,000 long ones, the largest
troupe's verdicts run out of memory and get 507. So can a page of 20 plays that each have thousands of problems under
the longest names, where a smaller `limit` works.

## What's proved, and what's only tested
`stet prove` checks the proofs, and `stet test --scripts` runs the tests. The proofs are about calls that return, and
none of them sees what a SQL statement does, or the JSON that's sent.

### Proved
src/promises.stet says what a verdict promises, for any play and travelers that it's given.
- Every verdict, and the check before a cast is saved, goes by the play with just its longer intervals cut to the
  stop's limit. `running_seconds` is the total of that play's scenes.
- A cast keeps the three rules. Each of its actors has a confirmed role, or one that nobody else in it could add to
  their own.
- If a play is said not to go on, no cast keeps the three rules. The travelers can't even cover its blocked roles,
  each of which is listed once, with just the travelers who know it.
- Each rescue works, is listed once, has the right `new_languages`, and comes before any that has more. If
  `has_all_rescues` is true, none is missing.
- `problems` has just the confirmed cast's problems, with the right reasons, and `changes` has just the roles whose
  actor differs, with the right `from` and `to`.
- No role in a proposal could go back to its confirmed actor with the rest left as it is. If `has_fewest_changes` is
  true, no valid cast keeps more confirmed roles.
- A confirmed cast with no open roles and no problems goes on unchanged, however large the play.
- Where at most 2 travelers know each role, a play of up to 10 roles is never `undecided`, and one of up to 8 has no
  needless blocked role. Where at most 3 do, those sizes are 7 and 6. A play of up to 4 roles and 4 travelers has all
  its rescues. These sizes are small because they come from the search's worst case.

Two more things are proved of the search behind a verdict. In a play of any size, no blocked role is needless unless
the search for those ran out. And confirming a cast can settle an `undecided` play, but changes no other status, and
no blocked roles or rescues.

These are proved of what gets saved.
- The check of a play's roles and scenes refuses it just when it breaks one of their rules under "Plays and edits".
  Otherwise it finds exactly the roles that each scene lists. The check of its ids refuses it just when one isn't
  this play's, or is given twice.
- An edit's role is only matched with the saved role whose id it gives or, if it gives none, whose name it has. Each
  saved role that's named in that way is matched just once, provided that no two saved roles, and no two new ones,
  share a name.
- An edit only asks to delete a role that wasn't matched, and then only if `forget_parts` lists it or a query has
  found that nobody knows it.
- The check of a version refuses just one that isn't the saved one, and an edit that carries a version writes nothing
  unless it has read that version.
- A cast that passes its check has just the roles and actors that were sent. A cast is only saved if it has no
  problem, by the play and the travelers that were just read, and no other route can save a confirmed role.
- A cast is only confirmed or removed after passing the check that no later request for it has succeeded.

### Checked on every call
A request fails if it has read a role or a traveler twice, if the shortcut that finds a crowd with too few actors is
wrong, or if a cast that was found by trial and error breaks the rules.

### Only tested
- It's only tested that the searches end, how they do on larger plays or on a confirmed cast with open roles or
  problems, and how long a page takes. So is that a cast has the fewest actors, which is compared with trying every
  cast of small plays.
- The contents of `confirmed` are only tested. So is that `changes` and `problems` are in order with no repeats, and
  that all three are left out when nothing is confirmed.
- It's only tested that the routes run the checks of a play's roles, scenes and ids, match against all its saved
  roles, and save each role as it was matched. So it isn't proved that reports stay with the right roles in an edit.
- It's only tested that a good cast is accepted and saved as it was sent, which refusal a bad one gets, and that the
  later of two requests wins.
- All the reading and saving of rows and requests is only tested, including paging, versions, stops' limits, races,
  crashes, and that a refusal changes nothing.
- Who may do what, ending tokens, keeping reports and tokens secret, and the quotas are only tested. So is which names
  are accepted and which count as the same, which the proofs take as given.

test/tour.py covers much of what lies between the proofs. It records, confirms and edits a random tour on the built
server, and compares every verdict with trying every cast. To draw another tour, run
`SEED=1 stet test --scripts --only tour.py --script-env SEED`.
