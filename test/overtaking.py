#!/usr/bin/env python3
"""Confirms or removes a cast while an earlier confirmation is still searching for its reply."""
import contextlib
import itertools
import time
from concurrent.futures import ThreadPoolExecutor

from draws import at_random
from service import call, refusal, running
from troupe import Play, actors_of, member_id, start_troupe


def confirm_one_role(waits):
    if waits:
        refused = refusal("PUT", play.path + "/cast", play.body([6]))
        assert refused is None or (refused[0], refused[1]["code"]) == (409, "cast_changed"), refused
    else:
        with contextlib.suppress(TimeoutError):
            call("PUT", play.path + "/cast", play.body([6]), timeout=0.1)


with running(), ThreadPoolExecutor() as director:
    start_troupe(14)
    play = Play(0, *at_random(5, roles=40, scenes=30, on_stage=8, actors=14, known_by=8))
    whole = actors_of(call("GET", play.path)["cast"])
    token = call("POST", f"/members/{member_id(6)}/token")["token"]
    for method, waits in itertools.product(["PUT", "DELETE"], [True, False]):
        earlier = director.submit(confirm_one_role, waits)
        time.sleep(0.15)
        call(method, play.path + "/cast", play.body(whole) if method == "PUT" else None)
        earlier.result()
        time.sleep(0 if waits else 5)

        expected = whole if method == "PUT" else []
        confirmed = actors_of(call("GET", play.path).get("confirmed", []))
        assert confirmed == expected, f"after the {method}, {len(confirmed)} roles are confirmed"
        assert len(call("GET", "/me/roles", token=token)["items"]) == expected.count(6)
