import ./samples { point }

fn usage_of(given: Point) -> Usage {
  given.check(samples.plan()).usage else panic("it's complete")
}

test "each extreme names its combination" {
  expect point(2, 30, 20).range(samples.plan()) == Range {
    high: Worst { force: 50, position: 2, combination: "Windy" },
    low: Worst { force: 30, position: 2, combination: "Calm" },
  }
}

test "each direction is set against its own capacity" {
  var strut = point(0, 60, -70)
  strut.capacities = Capacities { positive: 100, negative: 8 }
  usage = usage_of(strut)
  expect usage.extreme == :low and usage.share == 1.25 and usage.is_over()
}

test "if the high and the low use the same share, the high is shown" {
  var strut = point(0, 60, -70)
  strut.capacities = Capacities { positive: 120, negative: 20 }
  usage = usage_of(strut)
  expect usage.extreme == :high and usage.share == 0.5 and usage.capacity == 120
}

test "the whole capacity may be used, and the least bit more shows" {
  full = usage_of(point(0, 100, 0))
  expect full.share == 1 and not full.is_over()

  over = usage_of(point(0, 100, 0.001))
  expect over.share == 1.001 and over.is_over()
}

test "a missing force isn't taken for zero, even if its load is optional" {
  checked = point(0, 1, none).check(samples.plan())
  expect checked.range is none and checked.usage is none
}

test "a point with no capacity has extremes, and no usage" {
  checked = point(0, 1, 1, none).check(samples.plan())
  expect checked.range is not none and checked.usage is none
}

test "the largest force on the smallest capacity fits" {
  worst = Worst { force: -2_000_000_000_000, position: 0, combination: "all" }
  expect Usage.new("axial", :low, worst, 0.001).share == 2_000_000_000_000_000
}
