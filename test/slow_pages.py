#!/usr/bin/env python3
"""Times pages of 20 large confirmed casts after ten dropouts. slow/hard_pages.py has other kinds."""
from draws import one_crowd
from service import running
from stopwatch import statuses_in_time
from troupe import Play, drop_out, start_troupe

with running() as server:
    for seeds in [range(20), [4] * 20]:
        start_troupe(90)
        for number, seed in enumerate(seeds):
            Play(number, *one_crowd(seed, roles=80, actors=90, others=7)).save_confirmed(range(80))
        drop_out(range(10))
        assert statuses_in_time(server, "ten dropouts from 80 roles") == ["can_go_on"] * 20
