import ./plan { Plan }
import ./written { Written }

fn of_winds(forces: [Force]) -> Breakdown {
  made = Plan.new(json.decode<Written>(`
    {"exclusive": [["left", "right", "calm"]],
     "combinations": [{"name": "Storm", "loads": [
       {"load": "left", "factor": 1.5, "optional": true},
       {"load": "weight", "factor": 0.9},
       {"load": "right", "factor": -1.5, "optional": true},
       {"load": "calm", "factor": 0, "optional": true}]}]}
    `))
  of(made.combinations[0], made.loads, forces, :high)
}

test "a rival that ties is excluded, and one that adds nothing doesn't worsen" {
  shown = of_winds([10, -100, -10, 7])
  expect shown.contributions == [
    Part { load: "left", force: 10, factor: 1.5, reversed: false, amount: 15 },
    Part { load: "weight", force: -100, factor: 0.9, reversed: false, amount: -90 },
  ]

  expect shown.left_out == [
    LeftOut { load: "right", reason: :excluded_by_another },
    LeftOut { load: "calm", reason: :does_not_worsen },
  ]
}

test "a load is reversed only if it acts against the sign of its written factor" {
  load = WrittenLoad { load: "wind", factor: -1.5, reversible: true }
  made = Plan.new(Written { combinations: [WrittenCombination { name: "A", loads: [load] }] })
  expect of(made.combinations[0], made.loads, [10], :high).contributions
    == [Part { load: "wind", force: 10, factor: 1.5, reversed: true, amount: 15 }]
  expect of(made.combinations[0], made.loads, [10], :low).contributions
    == [Part { load: "wind", force: 10, factor: -1.5, reversed: false, amount: -15 }]
}

// ## Against writing out each choice as its own combination

type Action = own | road | first_loads
type Role = permanent(Factor?) | variable | leads(Factor, Action)
data DrawnLoad { force: Force, factor: Factor, role: Role, is_reversible: Bool, is_rival: Bool }

// With `is_coarse`, each number is one of a few, so that ties are common.
fn drawn_factor(factor: Factor, is_coarse: Bool) -> Factor {
  if is_coarse { Factor.units(factor.units % 4 * 5_000) } else { factor }
}

fn DrawnLoad.written(self, name: Name, is_coarse: Bool) -> WrittenLoad {
  factor = drawn_factor(@factor, is_coarse)
  load = WrittenLoad {
    load: name,
    factor,
    optional: @role is not :permanent(_),
    reversible: @is_reversible,
  }

  match @role {
    :permanent(none) | :variable => load
    :permanent(some(other)) => {
      (a, b) = (factor.abs(), drawn_factor(other, is_coarse).abs())
      WrittenLoad { ..load, factor: max(a, b), min_factor: min(a, b) }
    }
    :leads(other, action) => {
      (a, b) = (factor.abs(), drawn_factor(other, is_coarse).abs())
      named: Name? = match action {
        :own => none
        :road => "road"
        :first_loads => "L0"
      }

      WrittenLoad { ..load, factor: min(a, b), leading_factor: max(a, b), action: named }
    }
  }
}

// Its loads have one factor each, and none of the other fields.
data Choice { leading: Name?, loads: List<WrittenLoad> = [], reversed: List<Name> = [] }

// Every choice that has this leader, with those that win ties first.
fn choices_under(leading: Name?, loads: [WrittenLoad]) -> List<Choice> {
  last = loads.last() else return [Choice { leading }]
  var factors: List<Factor> = [last.factor]
  if last.leading_factor is some(factor) and leading == (last.action else last.load) {
    factors = [factor]
  }

  if last.min_factor is some(factor) { factors.push(factor) }

  var all = List<Choice>()
  for start in choices_under(leading, loads[..loads.size - 1]) {
    for factor in factors {
      plain = WrittenLoad { load: last.load, factor, optional: last.optional }
      all.push(Choice { ..start, loads: start.loads + [plain] })
      if last.reversible != true { continue }
      turned = WrittenLoad { ..plain, factor: -factor }
      all.push(Choice {
        leading,
        loads: start.loads + [turned],
        reversed: start.reversed + [last.load],
      })
    }
  }

  all
}

fn break_down(
  loads: [WrittenLoad],
  rivals: [Name],
  forces: [Force],
  extreme: Extreme,
) -> Breakdown {
  made = Plan.new(Written {
    combinations: [WrittenCombination { name: "ULS", loads }],
    exclusive: if rivals.size > 1 { [rivals] } else { [] },
  })

  shown = of(made.combinations[0], made.loads, forces, extreme)
  expect shown.force == made.combinations[0].worst(forces, extreme).force
  shown
}

fn first_worst(totals: [Total], extreme: Extreme) -> Size {
  worst = if extreme == :high { totals.max() } else { totals.min() }
  totals.find_where(total => total == worst) else panic("there's a choice")
}

test "a combination gives just what the worst of its choices does, written out" (
  drawn: [DrawnLoad; 4],
  is_coarse: Bool,
  extreme: Extreme,
) {
  loads = List.filled_by(4, at => drawn[at].written("L{at}", is_coarse))
  forces: List<Force> =
    drawn.map(each => if is_coarse { Force.units(each.force.units % 4) } else { each.force })
  var rivals = List<Name>(), leaders = List<Name?>()
  for at, each in loads {
    if each.optional and drawn[at].is_rival { rivals.push(each.load) }
    if each.leading_factor is not none { leaders.push(each.action else each.load) }
  }

  if leaders.is_empty() { leaders.push(none) }
  choices = leaders.flat_map(leading => choices_under(leading, loads))
  totals = choices.map(choice => break_down(choice.loads, rivals, forces, extreme).force)
  first = first_worst(totals, extreme)
  shown = break_down(loads, rivals, forces, extreme)
  expect shown.force == totals[first] and shown.leading == choices[first].leading

  // Rivals are compared with each at its own worst, which is how it acts if nothing excludes it.
  led = choices_under(shown.leading, loads)
  choice =
    led[first_worst(led.map(each => break_down(each.loads, [], forces, extreme).force), extreme)]
  var expected = Breakdown {
    ..break_down(choice.loads, rivals, forces, extreme),
    leading: choice.leading,
  }

  for edit part in expected.contributions { part.reversed = choice.reversed.has(part.load) }
  expect shown == expected
}
