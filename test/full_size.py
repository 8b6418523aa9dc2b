#!/usr/bin/env python3
"""Runs the built program on the largest revisions that it takes, and checks its answers against a
model that tries every subset of a combination's loads. slow/ has the rest."""
import itertools
import json
import math
import os
import random
import subprocess
import tempfile
import time
import urllib.error
import urllib.request
from decimal import Decimal

ADMIN = "the-admin-token-for-this-script"
FORCES = "member,position,effect,load,force\n"
CAPACITIES = "member,position,effect,positive,negative\n"
rng = random.Random(1)


def call(token, path, body=None, status=None):
    is_csv = isinstance(body, str)
    data = None if body is None else (body if is_csv else json.dumps(body)).encode()
    headers = {"Authorization": f"Bearer {token}", "Content-Type": "text/csv" if is_csv else "application/json"}
    started = time.monotonic()
    try:
        reply = urllib.request.urlopen(urllib.request.Request(os.environ["URL"] + path, data, headers), timeout=150)
    except urllib.error.HTTPError as refused:
        reply = refused
    text = reply.read()
    took = time.monotonic() - started
    if took > 0.3:
        print(f"{took:5.1f} s  {len(text):>9} bytes  {path}")
    assert reply.status == (status or (200 if body is None else 201)), (path, reply.status, text[:300])
    return json.loads(text, parse_float=Decimal)


def hire(role):
    account = call(ADMIN, "/accounts", {"name": role, "role": role})["id"]
    return call(ADMIN, f"/accounts/{account}/token", {})["token"]


def revise(analyst, plan, capacities, forces, status=201):
    """`capacities` and `forces` are keyed by (member, position, effect). Returns the uploads."""
    rows = [f"{m},{p},{e},{load},{force}\n" for (m, p, e), loads in forces.items() for load, force in loads.items()]
    files = len("".join(rows).encode()) // 16_000_000 + 1
    limits = "".join(f"{m},{p},{e},{up},{down}\n" for (m, p, e), (up, down) in capacities.items())
    uploads = {
        "combinations": call(analyst, "/bridges/1/combinations", plan)["id"],
        "capacities": call(analyst, "/bridges/1/capacities", CAPACITIES + limits)["id"],
        "forces": [call(analyst, "/bridges/1/forces", FORCES + "".join(rows[at::files]))["id"] for at in range(files)],
    }
    call(analyst, "/bridges/1/revisions", {"uploads": uploads}, status)
    return uploads


def amount(low, high):
    return Decimal(rng.randint(low * 1000, high * 1000)) / 1000


def model(plan, forces, sign):
    """The worst force in this direction, and the first combination that gives it."""
    found = []
    for combination in plan["combinations"]:
        options = [[None, term] if term["optional"] else [term] for term in combination["loads"]]
        for picked in itertools.product(*options):
            terms = [term for term in picked if term]
            if any(sum(term["load"] in group for term in terms) > 1 for group in plan["exclusive"]):
                continue
            units = sum(math.ceil(sign * 1000 * forces[term["load"]] * Decimal(str(term["factor"]))) for term in terms)
            found.append((Decimal(sign * units) / 1000, combination["name"]))
    return max(found, key=lambda each: sign * each[0])


def draw_plan(loads, combinations, exclusive):
    """The combinations have the longest names that are allowed, which makes the replies large."""
    return {"exclusive": exclusive, "combinations": [
        {"name": f"{number:🌉>80}", "loads": [
            {"load": load, "factor": rng.randint(-5000, 20000) / 10000, "optional": load != loads[0]} for load in loads]}
        for number in range(combinations)]}


def check_member(checker, number, shown, plan, capacities, forces, fails_elsewhere=False):
    """Compares a member in the summary, and the breakdown of each of its points, with the model.
    For one effect's summary, `capacities` has just that effect's points."""
    shares, peaks = [], {}
    for key in [key for key in capacities if key[0] == shown["name"]]:
        name, position, effect = key
        point = call(checker, f"/bridges/1/revisions/{number}/members/{name}/{effect}/{position}")
        for extreme, sign, capacity in zip(["high", "low"], [1, -1], capacities[key]):
            force, combination = model(plan, forces[key], sign)
            figure = point[extreme]
            assert (figure["force"], figure["combination"]) == (force, combination), (key, figure)
            assert sum(part["amount"] for part in figure["contributions"]) == force
            shares.append(sign * force / capacity)
            peaks.setdefault((effect, extreme), []).append((force, combination))
    assert shown["governing"]["share"] * 1000 == math.ceil(max(shares) * 1000), shown
    assert shown["status"] == ("failing" if max(shares) > 1 or fails_elsewhere else "passing"), shown
    for each in shown["effects"]:
        for extreme, worst in [("high", max), ("low", min)]:
            peak = each["range"][extreme]
            assert (peak["force"], peak["combination"]) == worst(peaks[each["effect"], extreme], key=lambda p: p[0])


def draw_points(keys, loads):
    capacities = {key: (amount(1000, 9000), amount(1000, 9000)) for key in keys}
    return capacities, {key: {load: amount(-1000, 1000) for load in loads} for key in keys}


def a_usual_bridge(analyst, checker):
    loads = ["weight", "truck", "tandem", "left", "right", "heat"]
    plan = draw_plan(loads, 6, [["truck", "tandem"], ["left", "right"]])
    keys = [(f"G{member}", position, effect) for member in range(20) for position in range(4) for effect in "MV"]
    capacities, forces = draw_points(keys, loads)
    revise(analyst, plan, capacities, forces)
    members = call(checker, "/bridges/1/revisions/1")["members"]
    assert len(members) == 20 and {member["status"] for member in members} == {"failing", "passing"}
    for member in members:
        check_member(checker, 1, member, plan, capacities, forces)

    failing = {member["name"] for member in members if member["status"] == "failing"}
    in_shear = call(checker, "/bridges/1/revisions/1?effect=V")["members"]
    shares = [member["governing"]["share"] for member in in_shear]
    assert len(in_shear) == 20 and shares == sorted(shares, reverse=True)
    shear = {key: capacities[key] for key in keys if key[2] == "V"}
    for member in in_shear:
        check_member(checker, 1, member, plan, shear, forces, fails_elsewhere=member["name"] in failing)


def the_most_members(analyst, checker):
    loads = ["weight", "truck", "left", "right"]
    plan = draw_plan(loads, 500, [["left", "right"]])
    capacities, forces = draw_points([(f"G{member}", 0, "M") for member in range(50_000)], loads)
    uploads = revise(analyst, plan, capacities, forces)
    members = call(checker, "/bridges/1/revisions/2")["members"]
    shares = [member["governing"]["share"] for member in members]
    assert len(members) == 50_000 and shares == sorted(shares, reverse=True)
    for member in members[::10_000]:
        check_member(checker, 2, member, plan, capacities, forces)
    call(checker, "/bridges/1/revisions/2/sign-off", {})
    assert call(checker, "/bridges/1/revisions/2?effect=M")["members"] == members

    fewer = call(analyst, "/bridges/1/combinations", draw_plan(loads, 2, []))["id"]
    call(analyst, "/bridges/1/revisions", {"uploads": {**uploads, "combinations": fewer}})
    assert len(call(checker, "/bridges/1/comparison?before=2&after=3")["members"]["changes"]) == 50_000

    # One more of anything is refused.
    extra = call(analyst, "/bridges/1/forces", FORCES + "X,0,M,weight,1")["id"]
    call(analyst, "/bridges/1/revisions", {"uploads": {**uploads, "forces": uploads["forces"] + [extra]}}, 413)
    call(analyst, "/bridges/1/revisions", {"uploads": {**uploads, "forces": [extra]}}, 413)
    call(analyst, "/bridges/1/forces", FORCES + "".join(f"X,{at},M,weight,1\n" for at in range(200_001)), 413)


def long_names(analyst, checker):
    loads = [f"{load:荷>50}" for load in range(4)]
    capacities, forces = draw_points([(f"{member:橋>50}", 0, "曲" * 50) for member in range(50_000)], loads)
    revise(analyst, draw_plan(loads, 2, []), capacities, forces)
    assert len(call(checker, "/bridges/1/revisions/4")["members"]) == 50_000


def run(command, *trials):
    server = subprocess.Popen(command, env={**os.environ, "ADMIN_TOKEN": ADMIN})
    try:
        for _ in range(300):
            try:
                urllib.request.urlopen(os.environ["URL"] + "/healthz")
                break
            except OSError:
                time.sleep(0.1)
        analyst, checker = hire("analyst"), hire("checker")
        call(analyst, "/bridges", {"name": "Mill Road", "units": "kN, m"})
        for trial in trials:
            trial(analyst, checker)
    finally:
        server.terminate()
        server.wait()


def run_by_hand(*trials):
    """For the scripts in slow/, which nothing gives a database or a port."""
    with tempfile.TemporaryDirectory(ignore_cleanup_errors=True) as data:
        port = os.environ.setdefault("PORT", "8080")
        os.environ.update(DATA=data, URL=f"http://127.0.0.1:{port}")
        run(["kit/bin/with-database", "tmp/main"], *trials)


if __name__ == "__main__":
    run([os.environ["PROGRAM"]], a_usual_bridge, the_most_members, long_names)
