#!/usr/bin/env python3
"""Runs the built program on the largest revisions that it takes, and checks its answers against a
model that tries every subset of a combination's loads. slow/ has the rest."""
import itertools
import math
import os
from decimal import Decimal

from drawn import draw_plan, draw_points
from harness import FORCES, call, compare, revise, revise_from, run


def model(plan, forces, sign):
    """The worst force in this direction, and the first combination that gives it."""
    found = []
    for combination in plan["combinations"]:
        options = [[None, term] if term["optional"] else [term] for term in combination["loads"]]
        for picked in itertools.product(*options):
            terms = [term for term in picked if term]
            if any(sum(term["load"] in group for term in terms) > 1 for group in plan["exclusive"]):
                continue
            units = sum(math.ceil(sign * 1000 * forces[term["load"]] * Decimal(str(term["factor"]))) for term in terms)
            found.append((Decimal(sign * units) / 1000, combination["name"]))
    return max(found, key=lambda each: sign * each[0])


def check_member(checker, revision, shown, plan, capacities, forces, fails_elsewhere=False):
    """Compares a member in the summary, and the breakdown of each of its points, with the model.
    For one effect's summary, `capacities` has just that effect's points."""
    shares, peaks = [], {}
    for key in [key for key in capacities if key[0] == shown["name"]]:
        name, position, effect = key
        point = call(checker, f"{revision.path}/members/{name}/{effect}/{position}")
        for extreme, sign, capacity in zip(["high", "low"], [1, -1], capacities[key]):
            force, combination = model(plan, forces[key], sign)
            figure = point[extreme]
            assert (figure["force"], figure["combination"]) == (force, combination), (key, figure)
            assert sum(part["amount"] for part in figure["contributions"]) == force
            shares.append(sign * force / capacity)
            peaks.setdefault((effect, extreme), []).append((force, combination))
    assert shown["governing"]["share"] * 1000 == math.ceil(max(shares) * 1000), shown
    assert shown["status"] == ("failing" if max(shares) > 1 or fails_elsewhere else "passing"), shown
    for each in shown["effects"]:
        for extreme, worst in [("high", max), ("low", min)]:
            peak = each["range"][extreme]
            assert (peak["force"], peak["combination"]) == worst(peaks[each["effect"], extreme], key=lambda p: p[0])


def a_usual_bridge(analyst, checker):
    loads = ["weight", "truck", "tandem", "left", "right", "heat"]
    plan = draw_plan(loads, 6, [["truck", "tandem"], ["left", "right"]])
    keys = [(f"G{member}", position, effect) for member in range(20) for position in range(4) for effect in "MV"]
    capacities, forces = draw_points(keys, loads)
    revision = revise(analyst, plan, capacities, forces)
    members = call(checker, revision.path)["members"]
    assert len(members) == 20 and {member["status"] for member in members} == {"failing", "passing"}
    for member in members:
        check_member(checker, revision, member, plan, capacities, forces)

    failing = {member["name"] for member in members if member["status"] == "failing"}
    in_shear = call(checker, f"{revision.path}?effect=V")["members"]
    shares = [member["governing"]["share"] for member in in_shear]
    assert len(in_shear) == 20 and shares == sorted(shares, reverse=True)
    shear = {key: capacities[key] for key in keys if key[2] == "V"}
    for member in in_shear:
        check_member(checker, revision, member, plan, shear, forces, fails_elsewhere=member["name"] in failing)


def the_most_members(analyst, checker):
    loads = ["weight", "truck", "left", "right"]
    plan = draw_plan(loads, 500, [["left", "right"]])
    capacities, forces = draw_points([(f"G{member}", 0, "M") for member in range(50_000)], loads)
    revision = revise(analyst, plan, capacities, forces)
    members = call(checker, revision.path)["members"]
    shares = [member["governing"]["share"] for member in members]
    assert len(members) == 50_000 and shares == sorted(shares, reverse=True)
    for member in members[::10_000]:
        check_member(checker, revision, member, plan, capacities, forces)
    call(checker, f"{revision.path}/sign-off", {})
    assert call(checker, f"{revision.path}?effect=M")["members"] == members

    uploads = revision.uploads
    fewer = call(analyst, "/bridges/1/combinations", draw_plan(loads, 2, []))["id"]
    other = revise_from(analyst, {**uploads, "combinations": fewer})
    assert len(compare(checker, revision, other)["changes"]) == 50_000

    # One more of anything is refused.
    extra = call(analyst, "/bridges/1/forces", FORCES + "X,0,M,weight,1")["id"]
    call(analyst, "/bridges/1/revisions", {"uploads": {**uploads, "forces": uploads["forces"] + [extra]}}, 413)
    call(analyst, "/bridges/1/revisions", {"uploads": {**uploads, "forces": [extra]}}, 413)
    call(analyst, "/bridges/1/forces", FORCES + "".join(f"X,{at},M,weight,1\n" for at in range(200_001)), 413)


def long_names(analyst, checker):
    loads = [f"{load:荷>50}" for load in range(4)]
    capacities, forces = draw_points([(f"{member:橋>50}", 0, "曲" * 50) for member in range(50_000)], loads)
    revision = revise(analyst, draw_plan(loads, 2, []), capacities, forces)
    assert len(call(checker, revision.path)["members"]) == 50_000


run([os.environ["PROGRAM"]], a_usual_bridge, the_most_members, long_names)
