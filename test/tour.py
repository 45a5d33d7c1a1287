#!/usr/bin/env python3
"""Records a random tour, restarts the server, and compares each verdict with trying every cast."""
import itertools
import random
from concurrent.futures import ThreadPoolExecutor

from service import add_actor, call, running

rng = random.Random(2027)
DAYS = ["2027-03-06", "2027-03-07", "2027-03-13", "2027-03-20", "2027-03-27"]


def random_play(title):
    names = [f"Ọba {n}" for n in range(rng.randint(2, 5))]
    scenes = [{"name": f"Scene {n}", "seconds": 30 * rng.randint(0, 4), "roles": []} for n in range(6)]
    for name in names:
        for scene in rng.sample(scenes, rng.randint(1, 2)):
            scene["roles"].append(name)
    roles = [{"name": name, "languages": [], "change_seconds": 30 * rng.randint(0, 3)} for name in names]
    return {"title": title, "roles": roles, "scenes": scenes}


def can_be_played(play, cast):
    """Follows the actors through the evening. The cast has an actor for each of the roles."""
    actor_of = {role["name"]: actor for role, actor in zip(play["roles"], cast)}
    change = {role["name"]: role["change_seconds"] for role in play["roles"]}
    clock, last_exit = 0, {}
    for scene in play["scenes"]:
        if len({actor_of[role] for role in scene["roles"]}) < len(scene["roles"]):
            return False
        for role in scene["roles"]:
            worn, went_off = last_exit.get(actor_of[role], (role, 0))
            if worn != role and clock - went_off < change[role]:
                return False
            last_exit[actor_of[role]] = (role, clock + scene["seconds"])
        clock += scene["seconds"]
    return True


def valid_casts(play, travelers, parts):
    choices = [[actor for actor in travelers if (actor, role["id"]) in parts] for role in play["roles"]]
    return [cast for cast in itertools.product(*choices) if can_be_played(play, cast)]


def check(verdict, play, travelers, parts):
    """Returns which kind of verdict it was."""
    casts = valid_casts(play, travelers, parts)
    role_ids = [role["id"] for role in play["roles"]]
    assert verdict["status"] == ("can_go_on" if casts else "cannot_go_on"), verdict
    if casts:
        cast = tuple(part["actor"]["id"] for part in verdict["cast"])
        assert [part["role"]["id"] for part in verdict["cast"]] == role_ids, verdict
        assert cast in casts and len(set(cast)) == min(len(set(each)) for each in casts), verdict
        return "doubled" if len(set(cast)) < len(cast) else "cast"

    lessons = itertools.product(travelers, role_ids)
    rescues = [lesson for lesson in lessons if valid_casts(play, travelers, parts | {lesson})]
    listed = [(rescue["actor"]["id"], rescue["role"]["id"]) for rescue in verdict["rescues"]]
    assert verdict["has_all_rescues"] and sorted(listed) == sorted(rescues), verdict
    return "rescued" if rescues else "lost"


with running():
    plays = [call("POST", "/plays", random_play(f"Play {n}")) for n in range(30)]
    stops = [call("POST", "/stops", {"place": "Ibadan", "day": day}) for day in DAYS]
    tokens = dict(add_actor(f"Actor {n}") for n in range(7))
    parts = {(a, r["id"]) for a in tokens for play in plays for r in play["roles"] if rng.random() < 0.45}
    dates = {(actor, day) for actor in tokens for day in DAYS if rng.random() < 0.6}

    def report(actor):
        for kind, reports in [("parts", parts), ("dates", dates)]:
            for who, what in reports:
                if who == actor:
                    call("PUT", f"/me/{kind}/{what}", token=tokens[actor])

    with ThreadPoolExecutor(len(tokens)) as everyone:
        list(everyone.map(report, tokens))

with running():
    seen = set()
    for stop in stops:
        travelers = [actor for actor in tokens if (actor, stop["day"]) in dates]
        first = call("GET", f"/stops/{stop['id']}/plays")
        second = call("GET", f"/stops/{stop['id']}/plays?after={first['next']}")
        assert [traveler["id"] for traveler in first["travelers"]] == travelers
        for verdict, play in zip(first["items"] + second["items"], plays, strict=True):
            assert verdict["play_id"] == play["id"]
            seen.add(check(verdict, play, travelers, parts))
    assert seen == {"cast", "doubled", "rescued", "lost"}, seen
