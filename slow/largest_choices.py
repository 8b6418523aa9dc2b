#!/usr/bin/env python3
"""Runs the built program on the largest revisions whose loads all have choices. With
test/full_size.py it takes over a minute, so the gate leaves it out. Run it from the project's top,
after `stet build`."""
import math
import sys
from decimal import Decimal

sys.path.insert(0, "test")
from drawn import draw_plan, rng
from harness import call, run_by_hand
from one_member import name_loads, try_one_member


def with_choices(actions):
    """Every load is reversible and in an action. Each combination moves the loads on by one action,
    so that no action has just one load."""
    return lambda number, at: {
        "factor": rng.randint(0, 10000) / 10000, "optional": True, "reversible": True,
        "leading_factor": rng.randint(10000, 20000) / 10000, "action": f"{(at + number) % actions:a>50}"}


def high_of(combination, forces):
    """Each load can be turned to worsen the high, so only the leader is left to choose."""
    def units(term, leader):
        factor = term["leading_factor" if term["action"] == leader else "factor"]
        return math.ceil(1000 * abs(forces[term["load"]]) * Decimal(str(factor)))

    terms = combination["loads"]
    return Decimal(max(sum(units(term, leader) for term in terms) for leader in {term["action"] for term in terms})) / 1000


def check_choices(analyst, checker, points, load_count, actions):
    """The combinations count as 500 in all. Their names are short, so that the largest upload fits."""
    loads = name_loads(load_count)
    plan = draw_plan(loads, 500 // actions, [], with_choices(actions), name="C{}")
    revision, forces, point = try_one_member(analyst, checker, plan, loads, points)
    saved = call(checker, f"/bridges/1/combinations/{revision.uploads['combinations']}")
    highs = [high_of(combination, forces) for combination in plan["combinations"]]
    assert highs == [high_of(combination, forces) for combination in saved["combinations"]]
    assert [(each["high"], each["low"]) for each in point["combinations"]] == [(high, -high) for high in highs]
    assert point["high"]["force"] == max(highs)


def the_most_choices(analyst, checker):
    check_choices(analyst, checker, points=50_000, load_count=4, actions=4)
    check_choices(analyst, checker, points=1_000, load_count=200, actions=100)
    check_choices(analyst, checker, points=1_000, load_count=200, actions=1)  # Its upload is nearly 16 MiB.


run_by_hand(the_most_choices)
