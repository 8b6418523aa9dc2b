#!/usr/bin/env python3
"""Runs the built program on files of 16 MiB, in one long line or in blank ones."""
import os

from harness import FORCES, call, run


def the_longest_files(analyst, _checker):
    start = FORCES.replace("\n", ",note\n") + "G,0,M,weight,1,"
    room = (16 << 20) - len(start)
    call(analyst, "/bridges/1/forces", start + '"' + "x" * (room - 2) + '"')
    call(analyst, "/bridges/1/forces", start + "\n" * room)
    refusal = call(analyst, "/bridges/1/forces", start + '"' + "\n" * (room - 2) + '"', 400)
    assert refusal["error"].endswith("on line 2"), refusal


run([os.environ["PROGRAM"]], the_longest_files)
