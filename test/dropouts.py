#!/usr/bin/env python3
"""Checks that a proposal stays close to the confirmed cast, in plays too hard to find the closest."""
from draws import forty_roles, near_a_cast
from service import call, running
from troupe import PAGE, Play, actors_of, drop_out, start_troupe


def count_changes(verdict, play, confirmed, dropouts):
    assert verdict["status"] == "can_go_on", verdict["status"]
    cast = actors_of(verdict["cast"])
    assert play.is_valid(cast, dropouts)

    moved = [role for role, actor in enumerate(cast) if actor != confirmed[role]]
    assert [int(change["role"]["name"]) for change in verdict["changes"]] == moved
    needless = [role for role in moved if play.is_valid([*cast[:role], confirmed[role], *cast[role + 1 :]], dropouts)]
    assert not needless, f"roles {needless} could go back to their confirmed actors"
    return len(moved)


def changes_to_forty_roles(dropout):
    scenes, knows, confirmed = forty_roles()
    start_troupe(16)
    play = Play(0, scenes, knows)
    call("PUT", play.path + "/cast", play.body(confirmed))
    drop_out([dropout])
    return count_changes(call("GET", play.path), play, confirmed, [dropout])


with running():
    for roles, actors, on_stage, known_by, distance in [(40, 14, 7, 6, 20), (60, 20, 9, 8, 25), (100, 30, 11, 12, 40)]:
        start_troupe(actors)
        plays = []
        for number in range(8):
            scenes, knows, confirmed = near_a_cast(number, roles, actors, on_stage, known_by, distance)
            play = Play(number, scenes, knows)
            play.save_confirmed(confirmed)
            plays.append((play, confirmed))

        verdicts = call("GET", PAGE)["items"]
        assert not all(verdict.get("has_fewest_changes") for verdict in verdicts), "these plays are too easy"
        for verdict, (play, confirmed) in zip(verdicts, plays, strict=True):
            changes = count_changes(verdict, play, confirmed, [])
            assert changes <= 1.1 * distance, f"{changes} changes to {roles} roles, where {distance} would do"

    changes_to_forty_roles(dropout=2)
    changes = changes_to_forty_roles(dropout=15)
    assert changes <= 14, f"{changes} changes, where 10 would do"
