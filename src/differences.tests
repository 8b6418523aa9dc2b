import ./samples { point }

fn checked(given: [Point]) -> MemberPoints {
  MemberPoints {
    checked: given.map(each => each.check(samples.plan())),
    uploaded: samples.basis(given).points,
  }
}

test "points are matched by effect and position, and one with a gap has no change of share" {
  before =
    checked([point(0, 10, 0, effect: "moment"), point(0, 20, 0), point(5, 30, 0), point(9, 40, 0)])

  after = checked([
    point(0, 10, 0, effect: "moment"),
    point(0, 25, 0),
    point(5, 30, none),
    point(9, 40, 0, effect: "torsion"),
  ])

  found = of_points("G1", before, after)
  (was, now) = (before.checked, after.checked)
  changed: List<Aspect> = [:forces, :figures]
  expect found.unchanged == 1
  expect found.changes == [
    Change { before: was[1], after: now[1], share_change: 0.05, changed },
    Change { before: was[2], after: now[2], share_change: none, changed },
    Change { before: none, after: now[3], share_change: none, changed: none },
    Change { before: was[3], after: none, share_change: none, changed: none },
  ]
}
