"""The steps that largest_member.py and largest_choices.py share."""
from drawn import draw_points
from harness import call, compare, revise


def name_loads(count):
    return [f"L{load}" for load in range(count)]


def try_one_member(analyst, checker, plan, loads, points):
    """Makes a revision whose points are all in the member Deck, and reads it by every route. Returns
    the revision, and one point's forces and drill-down."""
    capacities, forces = draw_points([("Deck", position, "M") for position in range(points)], loads)
    revision = revise(analyst, plan, capacities, forces)
    deck = f"{revision.path}/members/Deck"
    assert len(call(checker, deck)["points"]) == points
    assert call(checker, f"{revision.path}?effect=M")["members"][0]["points"] == points
    assert compare(checker, revision, revision)["unchanged"] == 1
    assert compare(checker, revision, revision, "Deck")["unchanged"] == points

    point = call(checker, f"{deck}/M/7")
    assert sum(part["amount"] for part in point["high"]["contributions"]) == point["high"]["force"]
    return revision, forces["Deck", 7, "M"], point
