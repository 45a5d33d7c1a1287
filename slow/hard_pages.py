"""Times pages of 20 plays whose confirmed casts are hard to mend. slow/run.sh runs it."""
from draws import near_a_cast, one_crowd
from service import running
from stopwatch import statuses_in_time
from troupe import Play, drop_out, start_troupe

with running() as server:
    # Each kind of play spends its steps in a different part of the search.
    for roles, actors, on_stage, known_by, distance in [(40, 14, 7, 6, 20), (60, 43, 11, 4, 50), (100, 64, 64, 3, 40)]:
        start_troupe(actors)
        for number in range(20):
            scenes, knows, confirmed = near_a_cast(number, roles, actors, on_stage, known_by, distance)
            Play(number, scenes, knows).save_confirmed(confirmed)
        assert "cannot_go_on" not in statuses_in_time(server, f"{distance} wrong actors in {roles} roles")

        drop_out([0])
        statuses_in_time(server, f"those {roles} roles after a dropout")

    for roles, actors, others in [(60, 75, 3), (100, 125, 4)]:
        start_troupe(actors)
        for number in range(20):
            Play(number, *one_crowd(number, roles, actors, others)).save_confirmed(range(roles))
        drop_out(range(roles // 5))
        assert "undecided" not in statuses_in_time(server, f"a fifth of {roles} roles dropped")
