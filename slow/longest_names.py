#!/usr/bin/env python3
"""Runs every route that holds a revision in memory on the largest ones, with names of as many bytes
as the limits allow. It takes minutes, so the gate leaves it out. Run it from the project's top,
after `stet build`."""
import sys
from urllib.parse import quote

sys.path.insert(0, "test")
from drawn import draw_plan, draw_points
from harness import call, compare, revise, revise_from, run_by_hand

POINTS = 50_000


def longest(number):
    return f"{number:🌉>80}"


def read_everything(analyst, checker, keys, complete):
    """Makes two revisions that differ at every point, and reads both. Only the first `complete`
    points have a capacity, since those have to fit in one file."""
    loads = [longest(load) for load in range(4)]
    capacities, forces = draw_points(keys, loads)
    first = revise(analyst, draw_plan(loads, 2, []), {key: capacities[key] for key in keys[:complete]}, forces)
    other = call(analyst, "/bridges/1/combinations", draw_plan(loads, 2, []))["id"]
    second = revise_from(analyst, {**first.uploads, "combinations": other})

    members = len({member for member, _, _ in keys})
    member, effect = quote(keys[0][0]), quote(keys[0][2])
    assert len(call(checker, second.path)["members"]) == members
    assert len(call(checker, f"{second.path}?effect={effect}")["members"]) == members
    assert len(call(checker, f"{second.path}/members/{member}")["points"]) == POINTS // members
    assert len(call(checker, f"{second.path}/members/{member}/{effect}/0")["forces"]) == 4
    assert len(compare(checker, first, second)["changes"]) == members
    assert len(compare(checker, first, second, member)["changes"]) == POINTS // members


def the_most_members(analyst, checker):
    read_everything(analyst, checker, [(longest(member), 0, longest(0)) for member in range(POINTS)], 24_000)


def the_most_effects(analyst, checker):
    read_everything(analyst, checker, [(longest(0), 0, longest(effect)) for effect in range(POINTS)], 24_000)


def the_most_complete_effects(analyst, checker):
    read_everything(analyst, checker, [("G", 0, longest(effect)) for effect in range(POINTS)], POINTS)


run_by_hand(the_most_members, the_most_effects, the_most_complete_effects)
