import ./points { Point }
import ./samples { point }

fn checked(given: [Point]) -> List<Checked> { given.map(each => each.check(samples.plan())) }

test "points are matched by effect and position, and one with a gap has no change of share" {
  before =
    checked([point(0, 10, 0, effect: "moment"), point(0, 20, 0), point(5, 30, 0), point(9, 40, 0)])

  after = checked([
    point(0, 10, 0, effect: "moment"),
    point(0, 25, 0),
    point(5, 30, none),
    point(9, 40, 0, effect: "torsion"),
  ])

  found = of_points(before, after)
  expect found.unchanged == 1
  expect found.changes == [
    Change { before: before[1], after: after[1], share_change: 0.05 },
    Change { before: before[2], after: after[2], share_change: none },
    Change { before: none, after: after[3], share_change: none },
    Change { before: before[3], after: none, share_change: none },
  ]
}
