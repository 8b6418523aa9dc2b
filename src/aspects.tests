import ./samples { basis, point }

fn changed(before: [Point], after: [Point]) -> List<Aspect> {
  Aspect.all.filter(aspect => aspect.members_differing(basis(before), basis(after)).has("G1"))
}

test "an input differs even if no figure shows it" {
  var weaker = point(0, 10, 0), crowded = point(0, 10, 0)
  weaker.capacities = points.Capacities { positive: 100, negative: 2 }
  crowded.forces.put("crowd", 0)
  expect changed([point(0, 10, 0)], [weaker]) == [:capacities]
  expect changed([point(0, 10, 0)], [crowded]) == [:forces]
  expect changed([point(0, 10, none)], [point(0, 11, none)]) == [:forces]
  expect changed([point(0, 10, none)], [point(0, 10, none, capacity: none)]) == [:capacities]
}

test "a point that comes or goes changes the figures, and just the inputs that it has" {
  kept = point(0, 10, 0)
  for (other, expected) in [
    (point(5, 1, 0), [true, true, true]),
    (point(5, 1, 0, capacity: none), [false, true, true]),
    (Point { ..point(5, 1, 0), forces: Map() }, [true, false, true]),
  ] {
    for found in [changed([kept], [kept, other]), changed([other, kept], [kept])] {
      expect Aspect.all.map(aspect => found.has(aspect)) == expected
    }
  }
}

test "the order of points and of forces doesn't matter" {
  reordered = Point { ..point(0, 10, 3), forces: Map.of_pairs([("wind", 3), ("weight", 10)]) }
  expect changed([point(0, 10, 3), point(5, 1, 0)], [point(5, 1, 0), reordered]) == []
}
