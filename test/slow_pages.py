#!/usr/bin/env python3
"""Times pages of 20 plays whose confirmed casts are hard to mend.

It goes by the server's processor time, since other scripts run beside this one."""
import os
import random

from numbered import PAGE, Play, drop_out, near_a_cast, start_troupe
from service import call, running


def processor_seconds():
    with open(f"/proc/{server.pid}/stat") as stat:
        user, system = stat.read().rpartition(")")[2].split()[11:13]
    return (int(user) + int(system)) / os.sysconf("SC_CLK_TCK")


def statuses_in_time(what):
    start = processor_seconds()
    verdicts = call("GET", PAGE)["items"]
    seconds = processor_seconds() - start
    print(f"{what}: {seconds:.1f} s")
    assert seconds <= 10, f"{what} took {seconds:.1f} s"
    return [verdict["status"] for verdict in verdicts]


def one_crowd(seed, roles, actors, others):
    """Each role is known by the actor with its number, and by some others."""
    rng = random.Random(seed)
    return [range(roles)], [[i, *rng.sample([a for a in range(actors) if a != i], others)] for i in range(roles)]


with running() as server:
    # Each kind of play spends its steps in a different part of the search.
    for roles, actors, on_stage, known_by, distance in [(40, 14, 7, 6, 20), (60, 43, 11, 4, 50), (100, 64, 64, 3, 40)]:
        start_troupe(actors)
        for number in range(20):
            near_a_cast(number, roles, actors, on_stage, known_by, distance)
        assert "cannot_go_on" not in statuses_in_time(f"{distance} wrong actors in {roles} roles")

        drop_out([0])
        statuses_in_time(f"those {roles} roles after a dropout")

    for roles, actors, others in [(60, 75, 3), (100, 125, 4)]:
        start_troupe(actors)
        for number in range(20):
            Play(number, *one_crowd(number, roles, actors, others)).save_confirmed(range(roles))
        drop_out(range(roles // 5))
        assert "undecided" not in statuses_in_time(f"a fifth of {roles} roles dropped")

    for seeds in [range(20), [4] * 20]:
        start_troupe(90)
        for number, seed in enumerate(seeds):
            Play(number, *one_crowd(seed, roles=80, actors=90, others=7)).save_confirmed(range(80))
        drop_out(range(10))
        assert statuses_in_time("ten dropouts from 80 roles") == ["can_go_on"] * 20
