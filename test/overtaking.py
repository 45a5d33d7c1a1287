#!/usr/bin/env python3
"""Confirms or removes a cast while an earlier confirmation is still searching for its reply.

That search takes 0.1 to 0.4 seconds, depending on the machine. If it ever gets too quick to overtake,
this fails and says so."""
import contextlib
import http.client
import json
import os
import select
import time

from draws import forty_roles
from service import ADMIN, call, running
from troupe import Play, actors_of, drop_out, member_id, start_troupe

DROPOUT = 2

# The seconds between the two requests, for each try at making them overlap. A busy machine can hold up
# the later one until the search is over, and a very fast one may need a shorter gap.
HEAD_STARTS = [0.06, 0.06, 0.03]


def start_confirming(play, cast):
    """Sends a confirmation, and returns its connection without waiting for the reply."""
    connection = http.client.HTTPConnection("127.0.0.1", int(os.environ["PORT"]), timeout=60)
    headers = {"Authorization": f"Bearer {ADMIN}", "Content-Type": "application/json"}
    connection.request("PUT", play.path + "/cast", json.dumps(play.body(cast)).encode(), headers)
    return connection


def is_answered(connection):
    return bool(select.select([connection.sock], [], [], 0)[0])


def overtake(play, earlier_cast, later_cast, head_start, hangs_up):
    """Confirms the later cast, or removes the cast if that's empty. Returns whether the two requests overlapped."""
    with contextlib.closing(start_confirming(play, earlier_cast)) as earlier:
        time.sleep(head_start)
        overlapped = not is_answered(earlier)
        if hangs_up:
            earlier.close()

        if later_cast:
            call("PUT", play.path + "/cast", play.body(later_cast))
        else:
            call("DELETE", play.path + "/cast")

        if hangs_up:
            time.sleep(5)  # There's no reply to say when the server has finished with it.
            return overlapped

        reply = earlier.getresponse()
        outcome = reply.status, json.load(reply).get("code")
        assert outcome in [(409, "cast_changed"), (200, None)], outcome  # It gets 200 if it finished first.
        return reply.status == 409


def check_confirmed(play, cast, tokens):
    verdict = call("GET", play.path)
    confirmed = actors_of(verdict["confirmed"]) if "confirmed" in verdict else None
    assert confirmed == (cast or None), f"{confirmed} is confirmed, and not {cast}"
    for actor, token in tokens.items():
        assert len(call("GET", "/me/roles", token=token)["items"]) == cast.count(actor)


with running():
    start_troupe(16)
    scenes, knows, cast = forty_roles()
    play = Play(0, scenes, knows)
    tokens = {actor: call("POST", f"/members/{member_id(actor)}/token")["token"] for actor in range(16)}
    drop_out([DROPOUT])
    hard_to_complete = [None if actor == DROPOUT else actor for actor in cast]
    whole = actors_of(call("PUT", play.path + "/cast", play.body(hard_to_complete))["cast"])

    for later_cast in [[], whole]:
        for hangs_up in [False, True]:
            for head_start in HEAD_STARTS:
                call("DELETE", play.path + "/cast")
                overlapped = overtake(play, hard_to_complete, later_cast, head_start, hangs_up)
                check_confirmed(play, later_cast, tokens)
                if overlapped:
                    break
            assert overlapped, "the earlier confirmation was never overtaken, so this needs a harder play"
