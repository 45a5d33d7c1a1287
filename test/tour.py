#!/usr/bin/env python3
"""Records a random tour, restarts the server, and compares each verdict with trying every cast.

It keeps its own copy of all that it records, and takes only ids from the server's replies."""
import os
import random
import unicodedata
from concurrent.futures import ThreadPoolExecutor

import model
from model import key
from service import add_actor, call, running

rng = random.Random(int(os.environ.get("SEED", 2027)))
DAYS = ["2027-03-06", "2027-03-07", "2027-03-13", "2027-03-20", "2027-03-27"]


def respelled(name):
    """The same name, as someone else might type it."""
    return rng.choice([name, name.upper(), unicodedata.normalize("NFD", name)])


def random_role(name):
    # An actor has dozens of parts, so with fewer languages than this none would be new to them.
    languages = [respelled(f"Èdè {rng.randrange(120)}") for _ in range(rng.randint(0, 3))]
    if languages and rng.random() < 0.2:
        languages.append(respelled(languages[0]))
    return {"name": name, "languages": languages, "change_seconds": 30 * rng.randint(0, 3)}


def put_on_stage(role, scenes):
    for scene in rng.sample(scenes, rng.randint(1, 2)):
        scene["roles"].append(respelled(role["name"]))


def random_play(title):
    roles = [random_role(f"Ọba {n}") for n in range(rng.randint(2, 5))]
    scenes = [{"name": f"Scene {n}", "seconds": 30 * rng.randint(0, 4), "roles": []} for n in range(6)]
    for role in roles:
        put_on_stage(role, scenes)
    return {"title": title, "roles": roles, "scenes": scenes}


def as_saved(script, reply):
    """The script with the reply's ids, after checking that the reply has nothing else of its own."""
    roles = [{**role, "id": saved["id"]} for role, saved in zip(script["roles"], reply["roles"], strict=True)]
    scenes = [
        {**scene, "roles": [role["name"] for role in roles if key(role["name"]) in map(key, scene["roles"])]}
        for scene in script["scenes"]
    ]
    play = {"id": reply["id"], "title": script["title"], "roles": roles, "scenes": scenes}
    assert reply == play, (reply, play)
    return play


class Tour:
    def __init__(self):
        scripts = [random_play(f"Play {n}") for n in range(30)]
        self.plays = [as_saved(script, call("POST", "/plays", script)) for script in scripts]
        self.days = {call("POST", "/stops", {"place": "Ibadan", "day": day})["id"]: day for day in DAYS}
        self.names, self.tokens = {}, {}
        for n in range(7):
            actor, token = add_actor(f"Actor {n}")
            self.names[actor], self.tokens[actor] = f"Actor {n}", token

        self.parts = {(actor, role["id"]) for actor in self.names for role in self.roles() if rng.random() < 0.45}
        self.dates = {(actor, day) for actor in self.names for day in DAYS if rng.random() < 0.6}
        with ThreadPoolExecutor(len(self.names)) as everyone:
            list(everyone.map(self.report, self.names))

    def roles(self):
        return [role for play in self.plays for role in play["roles"]]

    def report(self, actor):
        for kind, reports in [("parts", self.parts), ("dates", self.dates)]:
            for who, what in reports:
                if who == actor:
                    call("PUT", f"/me/{kind}/{what}", token=self.tokens[actor])

    def languages_of(self, actor):
        return {key(each) for role in self.roles() if (actor, role["id"]) in self.parts for each in role["languages"]}

    def check(self, seen):
        """Returns every verdict, and adds the kinds of thing that they had to `seen`."""
        spoken = {actor: self.languages_of(actor) for actor in self.names}
        verdicts = []
        for stop, day in self.days.items():
            travelers = {actor: name for actor, name in self.names.items() if (actor, day) in self.dates}
            first = call("GET", f"/stops/{stop}/plays")
            last = call("GET", f"/stops/{stop}/plays?after={first['next']}")
            assert "next" not in last
            assert first["travelers"] == [model.named_actor(travelers, actor) for actor in travelers]
            for verdict, play in zip(first["items"] + last["items"], self.plays, strict=True):
                seen |= model.check(verdict, play, travelers, self.parts, spoken)
                assert call("GET", f"/stops/{stop}/plays/{play['id']}") == verdict
                verdicts.append(verdict)
        return verdicts


seen = set()
with running():
    tour = Tour()
    verdicts = tour.check(seen)

with running():
    assert tour.check(seen) == verdicts

expected = {"cast", "doubled", "an unknown role", "some roles clash", "lost", "rescued", "ranked by language"}
assert seen >= expected, expected - seen
