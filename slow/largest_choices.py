#!/usr/bin/env python3
"""Runs the built program on the largest revisions whose loads all have choices. With
test/full_size.py it takes over a minute, so the gate leaves it out. Run it from the project's top,
after `stet build`."""
import math
import sys
from decimal import Decimal

sys.path.insert(0, "test")
from full_size import call, draw_points, revise, rng, run_by_hand


def draw_plan(loads, actions):
    """Every load is reversible and in an action, and the combinations count as 500 in all.
    Each combination moves the loads on by one action, so that no action has just one load."""
    return {"combinations": [
        {"name": f"C{number}", "loads": [
            {"load": load, "factor": rng.randint(0, 10000) / 10000, "optional": True, "reversible": True,
             "leading_factor": rng.randint(10000, 20000) / 10000, "action": f"{(at + number) % actions:a>50}"}
            for at, load in enumerate(loads)]}
        for number in range(500 // actions)]}


def high_of(combination, forces):
    """Each load can be turned to worsen the high, so only the leader is left to choose."""
    def units(term, leader):
        factor = term["leading_factor" if term["action"] == leader else "factor"]
        return math.ceil(1000 * abs(forces[term["load"]]) * Decimal(str(factor)))

    terms = combination["loads"]
    return Decimal(max(sum(units(term, leader) for term in terms) for leader in {term["action"] for term in terms})) / 1000


def one_member(analyst, checker, number, points, load_count, actions):
    loads = [f"L{load}" for load in range(load_count)]
    plan = draw_plan(loads, actions)
    capacities, forces = draw_points([("Deck", position, "M") for position in range(points)], loads)
    uploads = revise(analyst, plan, capacities, forces)
    saved = call(checker, f"/bridges/1/combinations/{uploads['combinations']}")

    deck = f"/bridges/1/revisions/{number}/members/Deck"
    assert len(call(checker, deck)["points"]) == points
    assert call(checker, f"/bridges/1/revisions/{number}?effect=M")["members"][0]["points"] == points
    point = call(checker, f"{deck}/M/7")
    highs = [high_of(combination, forces["Deck", 7, "M"]) for combination in plan["combinations"]]
    assert highs == [high_of(combination, forces["Deck", 7, "M"]) for combination in saved["combinations"]]
    assert [(each["high"], each["low"]) for each in point["combinations"]] == [(high, -high) for high in highs]
    assert sum(part["amount"] for part in point["high"]["contributions"]) == max(highs)

    between = f"?before={number}&after={number}"
    assert call(checker, f"/bridges/1/comparison{between}")["members"]["unchanged"] == 1
    assert call(checker, f"/bridges/1/comparison/Deck{between}")["points"]["unchanged"] == points


def the_most_choices(analyst, checker):
    one_member(analyst, checker, 1, points=50_000, load_count=4, actions=4)
    one_member(analyst, checker, 2, points=1_000, load_count=200, actions=100)
    one_member(analyst, checker, 3, points=1_000, load_count=200, actions=1)  # Its upload is nearly 16 MiB.


run_by_hand(the_most_choices)
