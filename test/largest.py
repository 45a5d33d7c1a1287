#!/usr/bin/env python3
"""Casts a full page of the largest plays from the largest troupe, and prints how long it takes."""
import json
import random
import re
import time

from service import call, refusal, running, sql

rng = random.Random(2027)
NAMES = [f"{n:03}".ljust(100, "x") for n in range(100)]


def largest_play(title, roles_a_scene):
    languages = NAMES[:10]
    roles = [{"name": name, "languages": languages, "change_seconds": rng.randint(0, 240)} for name in NAMES]
    scenes = [
        {"name": name, "seconds": rng.randint(60, 460), "roles": sorted({name, *rng.sample(NAMES, roles_a_scene)})}
        for name in NAMES
    ]
    return {"title": title, "roles": roles, "scenes": scenes}


def timed(method, path, body=None):
    start = time.monotonic()
    reply = call(method, path, body)
    print(f"{method} {path[:40]}: {time.monotonic() - start:.2f} s")
    return reply


with running():
    crowded = timed("POST", "/plays", largest_play("Everyone in every scene", 100))
    assert timed("PUT", "/plays/1", crowded) == {**crowded, "version": 2}
    for n in range(19):
        call("POST", "/plays", largest_play(f"Play {n}", 5))
    for day in ["2027-03-06", "2027-03-13"]:
        call("POST", "/stops", {"place": "Lagos", "day": day})

    # Each member knows about half of the 2,000 roles. Everyone goes to the first stop. The second
    # gets so few that the plays are on the edge of possible, which is the hardest to decide.
    fill = """
      insert into member (name, name_key, job) select n, n, 'actor' from generate_series(2, 200) n;
      insert into part select member.id, known.id from member, lateral (
        select id from role order by md5(member.id || '/' || role.id) limit 1000) known;
      insert into travel_date select id, '2027-03-06' from member;
      insert into travel_date select id, '2027-03-13' from member where id <= 26;
      analyze member, play, role, scene, appearance, part, travel_date
    """
    sql(fill)

    renamed = json.loads(json.dumps(largest_play("Renamed", 1)).replace("x", "y"))
    _, warning = refusal("PUT", "/plays/1", renamed)
    assert re.findall(r"\d+", warning["error"]) == [str(role["id"]) for role in crowded["roles"]], warning

    everyone = timed("GET", "/stops/1/plays")
    assert [verdict["status"] for verdict in everyone["items"]] == ["can_go_on"] * 20
    assert len({part["actor"]["id"] for part in everyone["items"][0]["cast"]}) == 100

    few = timed("GET", "/stops/2/plays")["items"]
    print([verdict["status"] for verdict in few])
    assert few[0]["status"] == "cannot_go_on" and few[0]["has_all_rescues"]

    # No scene here is an interval, so even a limit of 0 cuts nothing, whatever a play's status.
    timed("PUT", "/stops/2", {"place": "Lagos", "day": "2027-03-13", "max_interval_seconds": 0})
    assert timed("GET", "/stops/2/plays")["items"] == few
    for verdict in few:
        scenes = call("GET", f"/plays/{verdict['play_id']}")["scenes"]
        assert verdict["running_seconds"] == sum(scene["seconds"] for scene in scenes)

    undecided = next(verdict for verdict in few if verdict["status"] == "undecided")
    print(timed("GET", f"/stops/2/plays/{undecided['play_id']}")["status"])

    # Every cast is confirmed at a stop, which then moves to the day with few travelers.
    call("POST", "/stops", {"place": "Abuja", "day": "2027-03-06"})
    pairs = [(part["role"]["id"], part["actor"]["id"]) for verdict in everyone["items"] for part in verdict["cast"]]
    sql("insert into confirmed_role values " + ",".join(f"(3, {role}, {actor})" for role, actor in pairs))
    cast = [{"role_id": role, "actor_id": actor} for role, actor in pairs[:100]]
    assert timed("PUT", "/stops/3/plays/1/cast", {"cast": cast})["changes"] == []
    kept = timed("GET", "/stops/3/plays")["items"]
    assert [verdict["cast"] for verdict in kept] == [verdict["cast"] for verdict in everyone["items"]]

    # One actor drops out of the play that has 100 actors, and then most of the troupe does.
    sql(f"delete from travel_date where day = '2027-03-06' and member_id = {kept[0]['cast'][0]['actor']['id']}")
    assert len(timed("GET", "/stops/3/plays")["items"][0]["changes"]) == 1
    call("PUT", "/stops/3", {"place": "Abuja", "day": "2027-03-13"})
    for mended, fresh in zip(timed("GET", "/stops/3/plays")["items"], few, strict=True):
        assert fresh["status"] in (mended["status"], "undecided") and mended.get("rescues") == fresh.get("rescues")

    # One member has every role, at 100 stops. So each of the first play's 4,950 pairs is a problem.
    sql("""
      insert into stop (place, place_key, day) select n, n, '2027-03-06' from generate_series(4, 103) n;
      insert into confirmed_role select stop.id, role.id, 1 from stop, role where stop.id >= 4;
      analyze stop, confirmed_role
    """)
    assert len(timed("GET", "/me/roles")["items"]) == 500
    problems = timed("GET", "/stops/4/plays")["items"][0]["problems"]
    assert sum(problem["reason"] == "same_scene" for problem in problems) == 4950

    # Every role of the largest play is cut and replaced, with some 10,000 reports and confirmed roles.
    consent = re.search(r"\?forget_parts=[\d,]+", warning["error"])[0]
    replaced = json.loads(json.dumps(largest_play("Renamed", 100)).replace("x", "y"))
    assert refusal("PUT", "/plays/1" + consent.rpartition(",")[0], replaced) == (409, warning)
    assert timed("PUT", "/plays/1" + consent, {**replaced, "version": 2})["version"] == 3

    # The longest play has 100 scenes of a day each, and all but one are intervals.
    scenes = [{"name": name, "seconds": 86_400, "roles": NAMES if name == NAMES[50] else []} for name in NAMES]
    longest = call("POST", "/plays", {**largest_play("The longest", 0), "scenes": scenes})["id"]
    for limit, seconds in [(None, 8_640_000), (86_400, 8_640_000), (86_399, 8_639_901), (0, 86_400)]:
        call("PUT", "/stops/1", {"place": "Lagos", "day": "2027-03-06", "max_interval_seconds": limit})
        assert timed("GET", f"/stops/1/plays/{longest}")["running_seconds"] == seconds
