"""Draws combinations, capacities and forces for the scripts, the same ones on every run."""
import random
from decimal import Decimal

rng = random.Random(1)


def amount(low, high):
    return Decimal(rng.randint(low * 1000, high * 1000)) / 1000


def draw_points(keys, loads):
    capacities = {key: (amount(1000, 9000), amount(1000, 9000)) for key in keys}
    return capacities, {key: {load: amount(-1000, 1000) for load in loads} for key in keys}


def draw_factor(_number, at):
    return {"factor": rng.randint(-5000, 20000) / 10000, "optional": at > 0}


def draw_plan(loads, combinations, exclusive, draw_fields=draw_factor, name="{:🌉>80}"):
    """By default the combinations have the longest names that are allowed, which makes the replies
    large. `draw_fields` is given a combination's number and a load's position in it."""
    return {"exclusive": exclusive, "combinations": [
        {"name": name.format(number), "loads": [{"load": load, **draw_fields(number, at)} for at, load in enumerate(loads)]}
        for number in range(combinations)]}
