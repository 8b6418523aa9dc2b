#!/usr/bin/env python3
"""Runs the built program on the slowest comparison and the largest sign-off. With test/full_size.py
it takes over a minute, so the gate leaves it out. Run it from the project's top, after `stet build`."""
import sys

sys.path.insert(0, "test")
from drawn import draw_plan, draw_points
from harness import call, compare, revise, revise_from, run_by_hand


def the_slowest_comparison(analyst, checker):
    """Nothing differs, so every figure has to be worked out."""
    loads = ["weight", "truck", "left", "right"]
    capacities, forces = draw_points([(f"G{member}", 0, "M") for member in range(50_000)], loads)
    first = revise(analyst, draw_plan(loads, 500, [["left", "right"]]), capacities, forces)
    second = revise_from(analyst, first.uploads)
    assert compare(checker, first, second) == {"changes": [], "unchanged": 50_000}


def the_most_unused_loads(analyst, checker):
    """Their names fill nearly all of the 16 MiB that a sign-off may have."""
    unused, point = [f"{load:x>79}" for load in range(199_999)], ("G", 0, "M")
    revision = revise(analyst, draw_plan(["weight"], 1, []), {point: (9, 9)}, {point: dict.fromkeys(["weight"] + unused, 1)})
    sign = lambda loads, status: call(checker, f"{revision.path}/sign-off", {"accept_unused_loads": loads}, status)
    assert unused[-1] in sign(unused[:-1], 409)["error"]
    assert sign([""] * 4_000_000, 409)["code"] == "unused_loads"
    sign(unused[::-1], 201)
    assert call(checker, revision.path)["sign_off"]["accepted_unused_loads"] == sorted(unused)


run_by_hand(the_slowest_comparison, the_most_unused_loads)
