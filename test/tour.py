#!/usr/bin/env python3
"""Records a random tour, confirms casts, cuts intervals, edits it, restarts, and compares each verdict with
trying every cast.

It keeps its own copy of all that it records, and takes only ids from the server's replies."""
import copy
import itertools
import os
import random
import re
import unicodedata
from concurrent.futures import ThreadPoolExecutor

import model
from model import key
from service import add_actor, call, refusal, running

USUAL_SEED = 2027
SEED = int(os.environ.get("SEED", USUAL_SEED))
rng = random.Random(SEED)
DAYS = ["2027-03-06", "2027-03-07", "2027-03-13", "2027-03-20", "2027-03-27"]


def respelled(name):
    """The same name, as someone else might type it."""
    return rng.choice([name, name.upper(), unicodedata.normalize("NFD", name)])


def random_role(name):
    # An actor has dozens of parts, so with fewer languages than this none would be new to them.
    languages = [respelled(f"Èdè {rng.randrange(120)}") for _ in range(rng.randint(0, 3))]
    if languages and rng.random() < 0.2:
        languages.append(respelled(languages[0]))
    return {"name": name, "languages": languages, "change_seconds": 30 * rng.randint(0, 3)}


def put_on_stage(role, scenes):
    for scene in rng.sample(scenes, rng.randint(1, 2)):
        scene["roles"].append(respelled(role["name"]))


def random_play(title):
    roles = [random_role(f"Ọba {n}") for n in range(rng.randint(2, 5))]
    scenes = [{"name": f"Scene {n}", "seconds": 30 * rng.randint(0, 4), "roles": []} for n in range(6)]
    for role in roles:
        put_on_stage(role, scenes)
    return {"title": title, "roles": roles, "scenes": scenes}


def play_of_solos(title):
    """Any two of its roles can be doubled, but only thanks to the intervals."""
    roles = [{**random_role(f"Ọba {n}"), "change_seconds": rng.choice([30, 60])} for n in range(rng.randint(4, 5))]
    scenes = []
    for role in roles:
        scenes.append({"name": "Interval", "seconds": rng.choice([60, 90]), "roles": []})
        scenes.append({"name": "Solo", "seconds": 30 * rng.randint(0, 4), "roles": [role["name"]]})
    return {"title": title, "roles": roles, "scenes": scenes}


new_names = (f"Olòrì {n}" for n in itertools.count())


def rename(role, name, scenes):
    for scene in scenes:
        scene["roles"] = [name if key(each) == key(role["name"]) else each for each in scene["roles"]]
    role["name"] = name


def random_edit(play):
    """Returns an edited play, in which a role has an id just if it's meant to continue a saved one."""
    edited = copy.deepcopy(play)
    roles, scenes = edited["roles"], edited["scenes"]
    free_names = [next(new_names)]
    for _ in range(min(rng.choice([0, 0, 1, 2, 2, 3]), len(roles) - 2)):
        cut = roles.pop(rng.randrange(len(roles)))
        for scene in scenes:
            scene["roles"] = [each for each in scene["roles"] if each != cut["name"]]
        free_names.append(cut["name"])

    # A role takes a new name or the cut one's, and then two roles trade names.
    role = rng.choice(roles)
    left_behind = role["name"]
    rename(role, rng.choice(free_names), scenes)
    if rng.random() < 0.3:
        first, second = rng.sample(roles, 2)
        names = first["name"], second["name"]
        for each, name in [(first, "Nobody"), (second, names[0]), (first, names[1])]:
            rename(each, name, scenes)

    if len(roles) < 5 and rng.random() < 0.4:
        roles.append(random_role(rng.choice([next(new_names), left_behind])))
        put_on_stage(roles[-1], scenes)

    # A role is written into any scene, even an interval, and another into one that has roles.
    for choices in [scenes, [scene for scene in scenes if scene["roles"]]]:
        role, scene = rng.choice(roles), rng.choice(choices)
        if key(role["name"]) not in map(key, scene["roles"]):
            scene["roles"].append(role["name"])

    role = rng.choice(roles)
    role.update(random_role(respelled(role["name"])))
    rng.choice(scenes)["seconds"] = 30 * rng.randint(0, 4)
    rng.shuffle(roles)
    rng.shuffle(scenes)
    return edited


def with_some_ids(edited, play):
    """What to send for an edit. A role that has kept its name needn't give its id."""
    script = copy.deepcopy(edited)
    old_keys = {role["id"]: key(role["name"]) for role in play["roles"]}
    for role in script["roles"]:
        if old_keys.get(role.get("id")) == key(role["name"]) and rng.random() < 0.5:
            del role["id"]
    return script


def forgetting(role_ids):
    """The query that lists these ids, in any order."""
    return "?forget_parts=" + ",".join(map(str, rng.sample(role_ids, len(role_ids))))


def as_saved(script, reply):
    """The script with the reply's ids and the next version, after checking that the reply has nothing else."""
    roles = [{**role, "id": saved["id"]} for role, saved in zip(script["roles"], reply["roles"], strict=True)]
    scenes = [
        {**scene, "roles": [role["name"] for role in roles if key(role["name"]) in map(key, scene["roles"])]}
        for scene in script["scenes"]
    ]
    version = script.get("version", 0) + 1
    play = {"id": reply["id"], "version": version, "title": script["title"], "roles": roles, "scenes": scenes}
    assert reply == play, (reply, play)
    return play


class Tour:
    def __init__(self):
        scripts = [random_play(f"Play {n}") for n in range(30)] + [play_of_solos(f"Solos {n}") for n in range(9)]
        self.plays = [as_saved(script, call("POST", "/plays", script)) for script in scripts]
        self.old_copies = []
        self.confirmed = {}  # Each confirmed role's actor, by the ids of its stop and the role.
        self.days = {call("POST", "/stops", {"place": "Ibadan", "day": day})["id"]: day for day in DAYS}
        self.places = dict.fromkeys(self.days, "Ibadan")
        self.limits = dict.fromkeys(self.days)
        self.names, self.tokens = {}, {}
        for n in range(7):
            actor, token = add_actor(f"Actor {n}")
            self.names[actor], self.tokens[actor] = f"Actor {n}", token

        self.parts = {(actor, role["id"]) for actor in self.names for role in self.roles() if rng.random() < 0.45}
        self.dates = {(actor, day) for actor in self.names for day in DAYS if rng.random() < 0.6}
        with ThreadPoolExecutor(len(self.names)) as everyone:
            list(everyone.map(self.report, self.names))

    def roles(self):
        return [role for play in self.plays for role in play["roles"]]

    def report(self, actor):
        for kind, reports in [("parts", self.parts), ("dates", self.dates)]:
            for who, what in reports:
                if who == actor:
                    call("PUT", f"/me/{kind}/{what}", token=self.tokens[actor])

    def known_among(self, role_ids):
        return {role_id for _, role_id in self.parts} & role_ids

    def take_back(self, role_id):
        """Leaves nobody who knows this role."""
        for actor, token in self.tokens.items():
            if (actor, role_id) in self.parts:
                call("DELETE", f"/me/parts/{role_id}", token=token)
                self.parts.remove((actor, role_id))

    def edit(self, play, seen):
        """Returns the play as it's now saved."""
        edited, path = random_edit(play), f"/plays/{play['id']}"
        script = with_some_ids(edited, play)
        if rng.random() < 0.3:
            del script["version"]
        old_ids = {role["id"] for role in self.roles()}
        cut = {role["id"] for role in play["roles"]} - {role.get("id") for role in edited["roles"]}
        for role_id in sorted(cut):
            if rng.random() < 0.5:
                self.take_back(role_id)

        # No report is lost unless the manager has agreed to a warning that named its role.
        consent, agreed = "", set()
        while not (at_stake := self.known_among(cut)) <= agreed:
            refused = refusal("PUT", path + consent, script)
            assert refused, f"reports of roles {sorted(at_stake - agreed)} were lost with no warning"
            status, warning = refused
            assert (status, warning["code"]) == (409, "role_is_known")

            # Whoever agrees to the warning has been told of all that they'll lose, and no more.
            assert [int(each) for each in re.findall(r"\d+", warning["error"])] == sorted(at_stake), (warning, at_stake)
            if len(at_stake) > 1:
                seen.add("several known roles were at stake")
            if agreed:
                seen.add("a role was reported after the warning")
            assert call("GET", path) == play
            if rng.random() < 0.2:
                seen.add("an edit was refused")
                return play

            # The actors go on reporting while the manager reads it.
            consent, agreed = re.search(r"\?forget_parts=[\d,]+", warning["error"])[0], at_stake
            for role_id in sorted(cut):
                if rng.random() < 0.2:
                    self.take_back(role_id)
                elif rng.random() < 0.7:
                    actor = rng.choice([*self.names])
                    call("PUT", f"/me/parts/{role_id}", token=self.tokens[actor])
                    self.parts.add((actor, role_id))

        # Consent is only for the roles that are cut, so giving it for no reason has to be harmless.
        if rng.random() < 0.5:
            consent = forgetting([*agreed, *rng.choices(sorted(old_ids), k=3), rng.choice(play["roles"])["id"]])
        saved = as_saved(edited, call("PUT", path + consent, script))
        for meant, role in zip(edited["roles"], saved["roles"]):
            assert role["id"] == meant["id"] if "id" in meant else role["id"] not in old_ids, (edited, saved)
        if cut:
            seen.add("parts were forgotten" if at_stake else "an unknown role was cut")
        self.parts = {(actor, role_id) for actor, role_id in self.parts if role_id not in cut}
        self.confirmed = {at: actor for at, actor in self.confirmed.items() if at[1] not in cut}
        self.old_copies.append(play)
        return saved

    def race(self, play):
        """Several managers edit the same copy at once. Returns the play as it's now saved."""
        scripts = [{**play, "title": f"Play {play['id']}, {next(new_names)}"} for _ in range(rng.randint(2, 10))]
        path = f"/plays/{play['id']}"
        with ThreadPoolExecutor(len(scripts)) as managers:
            refusals = list(managers.map(lambda script: refusal("PUT", path, script), scripts))

        assert refusals.count(None) == 1, f"{refusals.count(None)} of {len(scripts)} edits of one copy succeeded"
        assert {(status, error["code"]) for status, error in filter(None, refusals)} == {(409, "play_changed")}
        self.old_copies.append(play)
        return as_saved(scripts[refusals.index(None)], call("GET", path))

    def send_old_copies(self):
        """No copy that was read before an edit can be saved after it, whatever else is wrong with it."""
        for old in self.old_copies:
            script = rng.choice([old, with_some_ids(random_edit(old), old)])
            if rng.random() < 0.3:
                script = {**script, "title": rng.choice(self.plays)["title"]}
            consent = rng.choice(["", forgetting([role["id"] for role in old["roles"]])])
            refused = refusal("PUT", f"/plays/{old['id']}" + consent, script)
            assert refused, "an old copy was saved"
            assert (refused[0], refused[1].get("code")) == (409, "play_changed"), refused

    def change(self, seen):
        """Edits every play, changes some reports, moves a stop and removes a member."""
        for at, play in enumerate(self.plays):
            self.plays[at] = self.edit(play, seen)
        self.send_old_copies()
        for at in rng.sample(range(len(self.plays)), 10):
            self.plays[at] = self.race(self.plays[at])

        role_ids = [role["id"] for role in self.roles()]
        for actor, token in self.tokens.items():
            for kind, reports, choices in [("parts", self.parts, role_ids), ("dates", self.dates, DAYS)]:
                for what in rng.sample(choices, len(choices) // 5):
                    call("DELETE" if (actor, what) in reports else "PUT", f"/me/{kind}/{what}", token=token)
                    reports ^= {(actor, what)}

        stop = rng.choice([*self.days])
        self.days[stop] = rng.choice(DAYS)
        self.places[stop] = f"Town {stop}"
        call("PUT", f"/stops/{stop}", {"place": self.places[stop], "day": self.days[stop]})

        actor = rng.choice([*self.names])
        call("DELETE", f"/members/{actor}")
        del self.names[actor], self.tokens[actor]
        self.parts = {(who, role_id) for who, role_id in self.parts if who != actor}
        self.confirmed = {at: who for at, who in self.confirmed.items() if who != actor}

    def limit_intervals(self):
        """Deals out these limits among the stops."""
        for stop, limit in zip(self.days, rng.sample([None, 0, 29, 30, 59], len(self.days))):
            self.limits[stop] = limit
            sent = {"place": self.places[stop], "day": self.days[stop], "max_interval_seconds": limit}
            assert call("PUT", f"/stops/{stop}", sent) == self.shown_stop(stop)

    def shown_stop(self, stop):
        limit = {} if self.limits[stop] is None else {"max_interval_seconds": self.limits[stop]}
        return {"id": stop, "place": self.places[stop], "day": self.days[stop]} | limit

    def effects_of_limit(self, verdict, stop, play):
        """How the verdict differs from one with whole intervals."""
        travelers, effects = self.travelers(stop), set()
        if verdict["status"] == "cannot_go_on" and model.valid_casts(play, play["roles"], travelers, self.parts):
            effects.add("a limit stopped a play")
        if verdict.get("problems", []) != model.problems(play, travelers, self.parts, self.confirmed_cast(stop, play)):
            effects.add("a limit rushed a confirmed actor")
        return effects

    def travelers(self, stop):
        return {actor: name for actor, name in self.names.items() if (actor, self.days[stop]) in self.dates}

    def confirmed_cast(self, stop, play):
        actors = {role["id"]: self.confirmed.get((stop, role["id"])) for role in play["roles"]}
        return {role_id: model.named_actor(self.names, actor) for role_id, actor in actors.items() if actor}

    def confirm(self, stop, play, seen):
        """Sends a valid cast, or part of one, or a guess. Now and then it removes the cast instead."""
        path, travelers = f"/stops/{stop}/plays/{play['id']}", self.travelers(stop)
        roles = rng.sample(play["roles"], rng.choice([len(play["roles"]), rng.randint(0, len(play["roles"]))]))
        casts = model.valid_casts(play, roles, travelers, self.parts)
        actors = rng.choice(casts) if casts and rng.random() < 0.8 else rng.choices([*self.names], k=len(roles))
        cast = {role["id"]: model.named_actor(self.names, actor) for role, actor in zip(roles, actors)}
        body = {"cast": [{"role_id": role_id, "actor_id": actor["id"]} for role_id, actor in cast.items()]}
        if problems := model.problems(model.at_stop(play, self.limits[stop]), travelers, self.parts, cast):
            status, error = refusal("PUT", path + "/cast", body)
            assert (status, error["code"]) == (409, problems[0]["reason"]), (error, problems)
            seen.add("a cast was refused")
            if not model.problems(play, travelers, self.parts, cast):
                seen.add("a limit got a cast refused")
            return

        if cast:
            assert call("PUT", path + "/cast", body) == call("GET", path)
        else:
            call("DELETE", path + "/cast")
        for role in play["roles"]:
            self.confirmed.pop((stop, role["id"]), None)
        self.confirmed |= {(stop, role_id): actor["id"] for role_id, actor in cast.items()}

    def confirm_some(self, seen):
        for stop, play in itertools.product(self.days, self.plays):
            if rng.random() < 0.6:
                self.confirm(stop, play, seen)

    def roles_of(self, actor):
        items = [
            {"stop_id": stop, "place": self.places[stop], "day": day}
            | {"play_id": play["id"], "play": play["title"], "role_id": role["id"], "role": role["name"]}
            for stop, day in self.days.items()
            for play in self.plays
            for role in play["roles"]
            if self.confirmed.get((stop, role["id"])) == actor
        ]
        return sorted(items, key=lambda item: (item["day"], item["stop_id"], item["play_id"], item["role_id"]))

    def languages_of(self, actor):
        return {key(each) for role in self.roles() if (actor, role["id"]) in self.parts for each in role["languages"]}

    def check(self, seen):
        """Returns every verdict, and adds the kinds of thing that they had to `seen`."""
        for play in self.plays:
            assert call("GET", f"/plays/{play['id']}") == play

        for actor, token in self.tokens.items():
            reported = [part["role_id"] for part in call("GET", "/me/parts?limit=500", token=token)["items"]]
            assert reported == sorted(role_id for who, role_id in self.parts if who == actor)

            pages = [call("GET", "/me/roles?limit=7", token=token)]
            while "next" in pages[-1]:
                pages.append(call("GET", f"/me/roles?limit=7&after={pages[-1]['next']}", token=token))
            assert [item for page in pages for item in page["items"]] == self.roles_of(actor)

        spoken = {actor: self.languages_of(actor) for actor in self.names}
        verdicts = []
        for stop in self.days:
            travelers = self.travelers(stop)
            first = call("GET", f"/stops/{stop}/plays")
            last = call("GET", f"/stops/{stop}/plays?after={first['next']}")
            assert "next" not in last and first["stop"] == self.shown_stop(stop)
            assert first["travelers"] == [model.named_actor(travelers, actor) for actor in travelers]
            for verdict, play in zip(first["items"] + last["items"], self.plays, strict=True):
                performed = model.at_stop(play, self.limits[stop])
                seen |= model.check(verdict, performed, travelers, self.parts, spoken, self.confirmed_cast(stop, play))
                seen |= self.effects_of_limit(verdict, stop, play)
                assert call("GET", f"/stops/{stop}/plays/{play['id']}") == verdict
                verdicts.append(verdict)
        return verdicts


seen = set()
with running():
    tour = Tour()
    verdicts = tour.check(seen)
    for _ in range(2):
        tour.confirm_some(seen)
        tour.check(seen)
        tour.limit_intervals()
        tour.check(seen)
        tour.change(seen)
        verdicts = tour.check(seen)

with running():
    assert tour.check(seen) == verdicts

expected = {"cast", "doubled", "an unknown role", "some roles clash", "lost", "rescued", "ranked by language"}
expected |= {"an edit was refused", "parts were forgotten", "an unknown role was cut"}
expected |= {"several known roles were at stake", "a role was reported after the warning"}
expected |= {"a cast was refused", "not_traveling", "does_not_know", "same_scene", "no_time_to_change"}
expected |= {"kept whole", "an open role was filled", "recast", "moved over"}
expected |= {"a limit stopped a play", "a limit rushed a confirmed actor", "a limit got a cast refused"}

# The gate's tour has to meet every kind of case. Any other may miss some by chance.
missed = sorted(expected - seen)
if missed:
    print("These kinds of case didn't come up:", ", ".join(missed))
assert not missed or SEED != USUAL_SEED, missed
