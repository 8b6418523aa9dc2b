#!/usr/bin/env python3
"""Sends the built program many of the largest uploads at once, and then many of the largest
revisions. It needs the machine to itself, so the gate leaves it out. Run it from the project's top,
after `stet build`."""
import sys
from concurrent.futures import ThreadPoolExecutor

sys.path.insert(0, "test")
from drawn import draw_plan, draw_points
from harness import FORCES, call, revise, revise_from, run_by_hand


def at_once(count, send):
    with ThreadPoolExecutor(count) as senders:
        return sorted(senders.map(lambda _: send(), range(count)))


def uploads(analyst, checker):
    """An id is drawn for each try, so a gap shows that a file was written and thrown away."""
    file = FORCES + "".join(f"G{member},0,M,weight,1\n" for member in range(200_000))
    last = call(analyst, "/bridges/1/forces", FORCES + "G,0,M,weight,1")["id"]
    ids = at_once(16, lambda: call(analyst, "/bridges/1/forces", file)["id"])
    assert ids == list(range(last + 1, last + 17)), ids


def revisions(analyst, checker):
    loads = ["weight", "truck", "left", "right"]
    capacities, forces = draw_points([(f"G{member}", 0, "M") for member in range(50_000)], loads)
    first = revise(analyst, draw_plan(loads, 2, []), capacities, forces)
    numbers = at_once(12, lambda: revise_from(analyst, first.uploads).number)
    assert numbers == list(range(first.number + 1, first.number + 13)), numbers


run_by_hand(uploads, revisions)
