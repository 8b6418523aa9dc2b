#!/usr/bin/env python3
"""Runs the built program on revisions whose forces are all in one member. With test/full_size.py it
takes over a minute, so the gate leaves it out. Run it from the project's top, after `stet build`."""
import sys

sys.path.insert(0, "test")
from drawn import draw_plan
from harness import compare, run_by_hand
from one_member import name_loads, try_one_member


def the_largest_members(analyst, checker):
    revisions = []
    for points, load_count in [(50_000, 4), (1_000, 200)]:
        loads = name_loads(load_count)
        revision, _, _ = try_one_member(analyst, checker, draw_plan(loads, 500, [loads[1:3]]), loads, points)
        revisions.append(revision)

    most_points, most_loads = revisions
    assert len(compare(checker, most_loads, most_points, "Deck")["changes"]) == 50_000


run_by_hand(the_largest_members)
