import ./amounts { Force }
import ./samples { point }

fn member(given: [Point], name: Name = "G1") -> Member {
  assess(name, given, samples.plan()).member
}

test "the point that uses most of its capacity governs, and not the largest force" {
  girder = member([point(0, 500, 0, 1000), point(5, 40, 20), point(9, 10, 0)])
  expect girder.status == :passing
  expect girder.governing?.share == 0.6 and girder.governing?.worst.position == 5
}

test "of two points whose shares round alike, the worse governs" {
  expect member([point(0, 99.91, 0), point(5, 99.92, 0)]).governing?.worst.position == 5
}

test "a member that lacks a force or a capacity is incomplete, and has no share" {
  girder = member([point(0, 1, 1), each(point(5, 1, none), point(5, 1, 1, none))])
  expect girder.status == :incomplete and girder.governing is none and girder.incomplete_points == 1
}

test "a gap doesn't hide an overload" {
  girder = member([point(0, 1, none), point(5, 101, 0)])
  expect girder.status == :failing and girder.incomplete_points == 1
}

test "each effect has its own high and low, unless one of its forces is missing" {
  girder = member([
    point(0, 10, 5),
    point(0, 70, 0, effect: "moment"),
    point(5, -20, -5),
    point(5, 70, none, effect: "moment"),
  ])

  shear = Range {
    high: Worst { force: 15, position: 0, combination: "Windy" },
    low: Worst { force: -25, position: 5, combination: "Windy" },
  }

  expect girder.effects == [
    EffectRange { effect: "moment", range: none },
    EffectRange { effect: "shear", range: shear },
  ]
}

test "of two points with the same force, the first is named" {
  girder =
    member([point(0, 1, 0), point(2, 5, 0), point(4, -5, 0), point(6, 5, 0), point(8, -5, 0)])
  expect girder.effects[0].range?.high.position == 2 and girder.effects[0].range?.low.position == 4
  expect girder.governing?.worst.position == 2
}

test "failing members come first, then incomplete ones, and each kind goes by share" {
  all = [
    member([point(0, 10, 0)], "A"),
    member([point(0, 101, 0)], "B"),
    member([point(0, 1, none)], "C"),
    member([point(0, -90, 0)], "D"),
    member([point(0, 300, 0)], "E"),
    member([point(0, 10, 0)], "F"),
  ]

  expect ranked(all).map(each => each.name).join("") == "EBCDAF"
}

// ## One effect

fn in_shear(given: [Point], name: Name = "G1") -> Member {
  assess(name, given, samples.plan()).for_effect("shear") else panic("it has shear")
}

fn moment(weight: Force, wind: Force?) -> Point { point(0, weight, wind, effect: "moment") }

test "a line for one effect comes from just the points that have it" {
  shear = [point(0, 10, 5), each(point(5, -20, -5), point(5, 1, none), point(5, 101, 0))]
  expect in_shear([moment(90, 0), shear[0], shear[1]]) == member(shear)
  expect assess("G1", shear, samples.plan()).for_effect(each("moment", "Shear", "")) is none
}

test "a member doesn't pass in one effect while it's overloaded or has a gap in another" {
  (other, status) = each((moment(101, 0), Status.failing), (moment(1, none), Status.incomplete))
  line = in_shear([other, point(0, 10, 5)])
  expect line.status == status
  expect line.governing?.share == 0.15 and line.points == 1 and line.incomplete_points == 0
}

test "an effect's own gap or overload gives its status, whatever the other effects have" {
  gap = in_shear([moment(101, 0), point(0, 1, none), point(5, 1, 0)])
  expect gap.status == :incomplete and gap.governing is none and gap.incomplete_points == 1
  overload = in_shear([moment(1, none), point(0, 101, 0)])
  expect overload.status == :failing and overload.incomplete_points == 0
}

test "lines for one effect are ranked by that effect alone" {
  all = [
    in_shear([moment(300, 0), point(0, 10, 0)], "A"),
    in_shear([moment(1, none), point(0, 50, 0)], "B"),
    in_shear([moment(1, 0), point(0, 90, 0)], "C"),
    in_shear([moment(300, 0), point(0, 1, none)], "D"),
    in_shear([moment(1, 0), point(0, 101, 0)], "E"),
    in_shear([moment(300, 0), point(0, 50, 0)], "F"),
  ]

  expect ranked(all).map(each => each.name).join("") == "EDCBFA"
}
