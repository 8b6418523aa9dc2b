import ./amounts { Force }

fn force_at(
  member: Name,
  effect: Name,
  position: Position,
  load: Name,
  force: Force,
) -> SavedForce {
  SavedForce { upload_id: 1, line: 2, row: ForceRow { member, position, effect, load, force } }
}

fn capacity_at(member: Name, effect: Name, position: Position) -> SavedCapacity {
  row = CapacityRow { member, position, effect, positive: 7, negative: 8 }
  SavedCapacity { upload_id: 2, line: 2, row }
}

test "rows in any order reach their own points, even if only one kind of row names them" {
  found = by_member(
    [capacity_at("G2", "shear", 10), capacity_at("G10", "shear", 10)],
    [
      force_at("G2", "shear", 10, "weight", 1),
      force_at("g2", "shear", 10, "weight", 2),
      force_at("G2", "shear", 9, "weight", 3),
      force_at("G2", "moment", 10, "weight", 4),
      force_at("G2", "shear", 10, "wind", 5),
    ],
  )

  expect found.map(member => member.name) == ["G10", "G2", "g2"]
  expect found[0].points[0].forces.is_empty() and found[2].points[0].capacities is none
  expect found[1].points.map(point => "{point.effect} {point.position} {point.forces.values()}")
    == ["moment 10.000 [4.000]", "shear 9.000 [3.000]", "shear 10.000 [1.000, 5.000]"]
  expect found[1].points[2].capacities == Capacities { positive: 7, negative: 8 }
}

test "a force that's given twice is refused, even with the same value" {
  twice = List.filled(2, force_at("G1", "shear", 0, "weight", 1))
  expect by_member([], twice) fails error.Error { status: 400, .. }
}
