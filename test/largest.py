#!/usr/bin/env python3
"""Checks verdicts, limits, confirmed casts and edits at the largest sizes that are allowed.

It prints how long the slow requests take, but sets no limit on that. The checks share one troupe, and
run in the order that they're written."""
import json
import random
import re

from service import call, refusal, running, sql
from stopwatch import timed

rng = random.Random(2027)
NAMES = [f"{n:03}".ljust(100, "x") for n in range(100)]

# Everyone travels on the first day. The second has so few that the plays are on the edge of possible,
# which is the hardest to decide.
FULL_DAY, SHORT_DAY = "2027-03-06", "2027-03-13"


def largest_play(title, roles_a_scene):
    languages = NAMES[:10]
    roles = [{"name": name, "languages": languages, "change_seconds": rng.randint(0, 240)} for name in NAMES]
    scenes = [
        {"name": name, "seconds": rng.randint(60, 460), "roles": sorted({name, *rng.sample(NAMES, roles_a_scene)})}
        for name in NAMES
    ]
    return {"title": title, "roles": roles, "scenes": scenes}


def with_new_names(play):
    return json.loads(json.dumps(play).replace("x", "y"))


def record_troupe():
    """Records 20 plays, 200 members and a stop on each day. Returns play 1, which has everyone in every scene."""
    crowded = timed("POST", "/plays", largest_play("Everyone in every scene", 100))
    assert timed("PUT", "/plays/1", crowded) == {**crowded, "version": 2}
    for n in range(19):
        call("POST", "/plays", largest_play(f"Play {n}", 5))
    for day in [FULL_DAY, SHORT_DAY]:
        call("POST", "/stops", {"place": "Lagos", "day": day})

    # Each member knows about half of the 2,000 roles.
    sql(f"""
      insert into member (name, name_key, job) select n, n, 'actor' from generate_series(2, 200) n;
      insert into part select member.id, known.id from member, lateral (
        select id from role order by md5(member.id || '/' || role.id) limit 1000) known;
      insert into travel_date select id, '{FULL_DAY}' from member;
      insert into travel_date select id, '{SHORT_DAY}' from member where id <= 26;
      analyze member, play, role, scene, appearance, part, travel_date
    """)
    return crowded


def check_warning_names_every_role(crowded):
    """Returns the warning."""
    _, warning = refusal("PUT", "/plays/1", with_new_names(largest_play("Renamed", 1)))
    assert re.findall(r"\d+", warning["error"]) == [str(role["id"]) for role in crowded["roles"]], warning
    return warning


def check_full_day():
    """Returns its verdicts."""
    verdicts = timed("GET", "/stops/1/plays")["items"]
    assert [verdict["status"] for verdict in verdicts] == ["can_go_on"] * 20
    assert len({part["actor"]["id"] for part in verdicts[0]["cast"]}) == 100
    return verdicts


def check_short_day():
    """Returns its verdicts."""
    verdicts = timed("GET", "/stops/2/plays")["items"]
    print([verdict["status"] for verdict in verdicts])
    assert verdicts[0]["status"] == "cannot_go_on" and verdicts[0]["has_all_rescues"]

    undecided = next(verdict for verdict in verdicts if verdict["status"] == "undecided")
    print(timed("GET", f"/stops/2/plays/{undecided['play_id']}")["status"])
    return verdicts


def check_limit_with_no_intervals(short_day):
    """No scene here is an interval, so even a limit of 0 cuts nothing, whatever a play's status."""
    timed("PUT", "/stops/2", {"place": "Lagos", "day": SHORT_DAY, "max_interval_seconds": 0})
    assert timed("GET", "/stops/2/plays")["items"] == short_day
    for verdict in short_day:
        scenes = call("GET", f"/plays/{verdict['play_id']}")["scenes"]
        assert verdict["running_seconds"] == sum(scene["seconds"] for scene in scenes)


def check_confirmed_casts(full_day, short_day):
    """Every cast is confirmed at stop 3, which then moves to the short day."""
    call("POST", "/stops", {"place": "Abuja", "day": FULL_DAY})
    pairs = [(part["role"]["id"], part["actor"]["id"]) for verdict in full_day for part in verdict["cast"]]
    sql("insert into confirmed_role values " + ",".join(f"(3, {role}, {actor})" for role, actor in pairs))
    cast = [{"role_id": role, "actor_id": actor} for role, actor in pairs[:100]]
    assert timed("PUT", "/stops/3/plays/1/cast", {"cast": cast})["changes"] == []
    kept = timed("GET", "/stops/3/plays")["items"]
    assert [verdict["cast"] for verdict in kept] == [verdict["cast"] for verdict in full_day]

    # One actor drops out of the play that has 100 actors, and then most of the troupe does.
    sql(f"delete from travel_date where day = '{FULL_DAY}' and member_id = {kept[0]['cast'][0]['actor']['id']}")
    assert len(timed("GET", "/stops/3/plays")["items"][0]["changes"]) == 1
    call("PUT", "/stops/3", {"place": "Abuja", "day": SHORT_DAY})
    for mended, fresh in zip(timed("GET", "/stops/3/plays")["items"], short_day, strict=True):
        assert fresh["status"] in (mended["status"], "undecided") and mended.get("rescues") == fresh.get("rescues")


def check_most_problems():
    """One member has every role, at 100 stops. So each of the first play's 4,950 pairs is a problem."""
    sql(f"""
      insert into stop (place, place_key, day) select n, n, '{FULL_DAY}' from generate_series(4, 103) n;
      insert into confirmed_role select stop.id, role.id, 1 from stop, role where stop.id >= 4;
      analyze stop, confirmed_role
    """)
    assert len(timed("GET", "/me/roles")["items"]) == 500
    problems = timed("GET", "/stops/4/plays")["items"][0]["problems"]
    assert sum(problem["reason"] == "same_scene" for problem in problems) == 4950


def check_replacing_every_role(warning):
    """Some 10,000 reports and confirmed roles go with play 1's roles."""
    consent = re.search(r"\?forget_parts=[\d,]+", warning["error"])[0]
    replaced = with_new_names(largest_play("Renamed", 100))
    assert refusal("PUT", "/plays/1" + consent.rpartition(",")[0], replaced) == (409, warning)
    assert timed("PUT", "/plays/1" + consent, {**replaced, "version": 2})["version"] == 3


def check_longest_running_time():
    """The longest play has 100 scenes of a day each, and all but one are intervals."""
    scenes = [{"name": name, "seconds": 86_400, "roles": NAMES if name == NAMES[50] else []} for name in NAMES]
    longest = call("POST", "/plays", {**largest_play("The longest", 0), "scenes": scenes})["id"]
    for limit, seconds in [(None, 8_640_000), (86_400, 8_640_000), (86_399, 8_639_901), (0, 86_400)]:
        call("PUT", "/stops/1", {"place": "Lagos", "day": FULL_DAY, "max_interval_seconds": limit})
        assert timed("GET", f"/stops/1/plays/{longest}")["running_seconds"] == seconds


def main():
    crowded = record_troupe()
    warning = check_warning_names_every_role(crowded)
    full_day, short_day = check_full_day(), check_short_day()
    check_limit_with_no_intervals(short_day)
    check_confirmed_casts(full_day, short_day)
    check_most_problems()
    check_replacing_every_role(warning)
    check_longest_running_time()


with running():
    main()
