"""Starts the built program and calls it, for the scripts here and in slow/. A trial is a function of
an analyst's token and a checker's. Bridge 1 is there, with whatever earlier trials left in it."""
import json
import os
import subprocess
import tempfile
import time
import urllib.error
import urllib.request
from decimal import Decimal
from typing import NamedTuple

ADMIN = "the-admin-token-for-this-script"
FORCES = "member,position,effect,load,force\n"
CAPACITIES = "member,position,effect,positive,negative\n"


def call(token, path, body=None, status=None):
    is_csv = isinstance(body, str)
    data = None if body is None else (body if is_csv else json.dumps(body)).encode()
    headers = {"Authorization": f"Bearer {token}", "Content-Type": "text/csv" if is_csv else "application/json"}
    started = time.monotonic()
    try:
        reply = urllib.request.urlopen(urllib.request.Request(os.environ["URL"] + path, data, headers), timeout=150)
    except urllib.error.HTTPError as refused:
        reply = refused
    text = reply.read()
    took = time.monotonic() - started
    if took > 0.3:
        print(f"{took:5.1f} s  {len(text):>9} bytes  {path}")
    assert reply.status == (status or (200 if body is None else 201)), (path, reply.status, text[:300])
    return json.loads(text, parse_float=Decimal)


def hire(role):
    account = call(ADMIN, "/accounts", {"name": role, "role": role})["id"]
    return call(ADMIN, f"/accounts/{account}/token", {})["token"]


class Revision(NamedTuple):
    number: int
    uploads: dict

    @property
    def path(self):
        return f"/bridges/1/revisions/{self.number}"


def revise(analyst, plan, capacities, forces):
    """Uploads these and makes a revision. `capacities` and `forces` are keyed by (member, position, effect)."""
    rows = [f"{m},{p},{e},{load},{force}\n" for (m, p, e), loads in forces.items() for load, force in loads.items()]
    files = len("".join(rows).encode()) // 16_000_000 + 1
    limits = "".join(f"{m},{p},{e},{up},{down}\n" for (m, p, e), (up, down) in capacities.items())
    return revise_from(analyst, {
        "combinations": call(analyst, "/bridges/1/combinations", plan)["id"],
        "capacities": call(analyst, "/bridges/1/capacities", CAPACITIES + limits)["id"],
        "forces": [call(analyst, "/bridges/1/forces", FORCES + "".join(rows[at::files]))["id"] for at in range(files)],
    })


def revise_from(analyst, uploads):
    return Revision(call(analyst, "/bridges/1/revisions", {"uploads": uploads})["number"], uploads)


def compare(checker, before, after, member=None):
    """Returns the changes in the members, or in this member's points."""
    between = f"?before={before.number}&after={after.number}"
    if member is None:
        return call(checker, f"/bridges/1/comparison{between}")["members"]
    return call(checker, f"/bridges/1/comparison/{member}{between}")["points"]


def run(command, *trials):
    server = subprocess.Popen(command, env={**os.environ, "ADMIN_TOKEN": ADMIN})
    try:
        for _ in range(300):
            try:
                urllib.request.urlopen(os.environ["URL"] + "/healthz")
                break
            except OSError:
                time.sleep(0.1)
        analyst, checker = hire("analyst"), hire("checker")
        call(analyst, "/bridges", {"name": "Mill Road", "units": "kN, m"})
        for trial in trials:
            trial(analyst, checker)
    finally:
        server.terminate()
        server.wait()


def run_by_hand(*trials):
    """For the scripts in slow/, which nothing gives a database or a port."""
    with tempfile.TemporaryDirectory(ignore_cleanup_errors=True) as data:
        port = os.environ.setdefault("PORT", "8080")
        os.environ.update(DATA=data, URL=f"http://127.0.0.1:{port}")
        run(["kit/bin/with-database", "tmp/main"], *trials)
