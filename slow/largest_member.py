#!/usr/bin/env python3
"""Runs the built program on revisions whose forces are all in one member. With test/full_size.py it
takes over a minute, so the gate leaves it out. Run it from the project's top, after `stet build`."""
import sys

sys.path.insert(0, "test")
from full_size import call, draw_plan, draw_points, revise, run_by_hand


def one_member(analyst, checker, number, points, load_count):
    loads = [f"L{load}" for load in range(load_count)]
    capacities, forces = draw_points([("Deck", position, "M") for position in range(points)], loads)
    revise(analyst, draw_plan(loads, 500, [loads[1:3]]), capacities, forces)
    deck = f"/bridges/1/revisions/{number}/members/Deck"
    assert len(call(checker, deck)["points"]) == points
    assert call(checker, f"/bridges/1/revisions/{number}?effect=M")["members"][0]["points"] == points
    high = call(checker, f"{deck}/M/7")["high"]
    assert sum(part["amount"] for part in high["contributions"]) == high["force"]


def the_largest_members(analyst, checker):
    one_member(analyst, checker, 1, points=50_000, load_count=4)
    one_member(analyst, checker, 2, points=1_000, load_count=200)
    assert len(call(checker, "/bridges/1/comparison/Deck?before=2&after=1")["points"]["changes"]) == 50_000
    for number, points in [(1, 50_000), (2, 1_000)]:
        between = f"?before={number}&after={number}"
        assert call(checker, f"/bridges/1/comparison{between}")["members"]["unchanged"] == 1
        assert call(checker, f"/bridges/1/comparison/Deck{between}")["points"]["unchanged"] == points


run_by_hand(the_largest_members)
