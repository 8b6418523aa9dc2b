import error
import ./amounts { Extreme, Factor, Force }

test "of rivals that are equally bad, the one that's first in the combination is applied" {
  loads = each(["left", "right"], ["right", "left"])
    .map(load => WrittenLoad { load: Name(load), factor: 1, optional: true })
  made = Plan.new(Written {
    combinations: [WrittenCombination { name: "A", loads }],
    exclusive: [["left", "right"]],
  })

  applied = made.combinations[0].cases[0].worst([5, 5], :high).contributions
  expect applied.map(each => made.loads[each.term.load]) == [loads[0].load]
}

test "there's a limit on loads and on combinations" {
  load = WrittenLoad { load: "weight", factor: 1 }
  many = List.filled_by(501, at => WrittenCombination { name: "C{at}", loads: [load] })
  expect Plan.new(Written { combinations: many[..500] }).combinations.size == 500
  expect Plan.new(Written { combinations: many }) fails error.Error { status: 400, .. }

  loads = List.filled_by(201, at => WrittenLoad { load: "L{at}", factor: 1 })
  most = WrittenCombination { name: "C", loads: loads[..200] }
  expect Plan.new(Written { combinations: [most] }).loads.size == 200
  expect Plan.new(Written {
    combinations: [WrittenCombination { name: "C", loads }],
  }) fails error.Error { status: 400, .. }
}

test "a load that names another as its action leads with it" {
  loads: List<WrittenLoad> = [
    WrittenLoad { load: "lane", factor: 1, optional: true, leading_factor: 2, action: "tandem" },
    WrittenLoad { load: "wind", factor: 1, optional: true, leading_factor: 2 },
    WrittenLoad { load: "tandem", factor: 1, optional: true, leading_factor: 2 },
  ]

  made = Plan.new(Written { combinations: [WrittenCombination { name: "A", loads }] })
  expect made.combinations[0].cases.filter_map(case => case.leading) == ["tandem", "wind"]
  expect made.combinations[0].worst([2, 3, 2], :high).force == 11
}

// ## Against a model that tries every subset of the loads, as they were written

type Club = alone | red | blue
data Use { factor: Factor, optional: Bool }
data DrawnLoad { force: Force, club: Club, use: Use? }

// Returns the worst severity of any subset that's allowed, or none if no subset is.
fn worst_of_subsets(loads: [DrawnLoad], extreme: Extreme) -> Int? {
  var worst: Int? = none
  for subset in 0..(1 << loads.size) {
    var total = 0, clubs = List<Club>(), is_allowed = true
    for at, load in loads {
      use = load.use else continue
      if ((subset >> at) & 1) == 0 {
        is_allowed = is_allowed and use.optional
        continue
      }

      if load.club != :alone and clubs.has(load.club) { is_allowed = false }
      clubs.push(load.club)
      sign = if extreme == :high { 1 } else { -1 }
      total += (sign * load.force.units * use.factor.units).ceil_div(10_000)
    }

    if is_allowed { worst = max(total, worst else total) }
  }

  worst
}

fn as_written(loads: [DrawnLoad]) -> Written {
  var all = List<WrittenLoad>(), used = List<WrittenLoad>(), clubs = Map<Club, List<Name>>()
  for at, load in loads {
    name: Name = "L{at}"
    all.push(WrittenLoad { load: name, factor: 1, optional: true })
    if load.club != :alone { clubs.get_or_insert(load.club, []).push(name) }
    if load.use is some(use) {
      used.insert(0, WrittenLoad { load: name, factor: use.factor, optional: use.optional })
    }
  }

  // The first combination numbers the loads in their order, and the second is the one on trial.
  Written {
    combinations: [
      WrittenCombination { name: "all", loads: all },
      WrittenCombination { name: "drawn", loads: used },
    ],
    exclusive: clubs.values().filter(names => names.size > 1),
  }
}

test "the search finds the worst of all subsets" (loads: [DrawnLoad; 6], extreme: Extreme) {
  used = loads.filter(load => load.use is not none)
  is_contradictory = used.any(load => {
    load.club != :alone
      and load.use?.optional == false
      and used.count(other => other.club == load.club) > 1
  })

  if used.is_empty() or is_contradictory {
    expect Plan.new(as_written(loads)) fails error.Error { status: 400, .. }
    return
  }

  figure = Plan.new(as_written(loads)).combinations[1].worst(loads.map(load => load.force), extreme)
  expect extreme.severity(figure.force) == worst_of_subsets(loads, extreme)
}
