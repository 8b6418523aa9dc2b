fn applied(load: Size, factor: Factor) -> Slot {
  Slot { terms: [Term { load, group: u8(load), factor }], is_optional: false }
}

fn one_of(loads: [Size], factor: Factor) -> Slot {
  Slot { terms: loads.map(load => Term { load, group: u8(loads[0]), factor }), is_optional: true }
}

fn Figure.loads(self) -> List<Size> { @contributions.map(each => each.term.load) }

// The loads are weight, traffic, wind from the left and wind from the right.
fn strength() -> Case {
  Case { slots: [applied(0, 1.25), one_of([1], 1.75), one_of([2, 3], 1)] }
}

test "an optional load is included only where it worsens the extreme" {
  high = strength().worst([100, 40, 10, -12], :high)
  expect high.force == 205 and high.loads() == [0, 1, 2]

  low = strength().worst([100, 40, 10, -12], :low)
  expect low.force == 113 and low.loads() == [0, 3]
}

test "of loads that exclude each other only the worst is included, or the first in a tie" {
  expect strength().worst([0, 0, 10, 11], :high).loads() == [0, 3]
  expect strength().worst([0, 0, 10, 10], :high).loads() == [0, 2]
}

test "a negative factor turns a load around" {
  reversed = Case { slots: [one_of([0], -1.5)] }
  expect reversed.worst([10], :low).force == -15
  expect reversed.worst([10], :high).contributions.is_empty()
}

test "each extreme has its own combination, and the first governs a tie" {
  uplift = Case { slots: [applied(0, 0.9), one_of([2, 3], 1.4)] }
  all = [strength(), uplift, strength()].map(case => Combination { name: "C", cases: [case] })
  expect governing(all, [100, 40, 10, -12], :high) == Peak { combination: 0, force: 205 }
  expect governing(all, [100, 40, 10, -12], :low) == Peak { combination: 1, force: 73.2 }
}

test "the largest total fits" {
  slots = List.filled_by(max_loads, load => applied(load, 100))
  forces = List.filled(max_loads, Force.units(-100_000_000_000))
  expect Case { slots }.worst(forces, :low).force == -2_000_000_000_000
}
