// Shows how a combination's figure is made up, so that a checker can redo it by hand.
part proofs/breakdown

import json { Json }
import ./amounts { Extreme, Factor, Factored, Force, Total, factored, is_rounded_toward, toward }
import ./arrangements { bounds_choices, exact_at }
import ./envelope { Case, Combination, Contribution, Figure, Slot, Term, reach }
import ./names { Name }
import ./plan { is_as_written, stands_for }
import ./points { Point, are_forces_of }
import ./written { WrittenCombination, WrittenLoad, are_rivals }

// `amount` is `force` times `factor`, which is negated if the load is reversed.
pub data Part { load: Name, force: Force, factor: Factor, reversed: Bool, amount: Factored }

pub type Reason = does_not_worsen | excluded_by_another
pub data LeftOut { load: Name, reason: Reason }

pub data Breakdown {
  combination: Text,
  leading: Name?,
  force: Total,
  contributions: List<Part>,
  left_out: List<LeftOut>,
}

pub Breakdown is Json { writes_null = true }

// ## What the claims mean

// The part is this load, with its force at the point, and a factor and a direction that it may have
// under this leader. If the load is optional, it makes the extreme worse.
spec fn Part.applies(
  self,
  written: WrittenLoad,
  leading: Name?,
  point: Point,
  extreme: Extreme,
) -> Bool {
  @load == written.load
    and written.allows(@factor, @reversed, leading)
    and point.forces.get(@load) == @force
    and is_rounded_toward(extreme, @amount.units, @force.units * @factor.units)
    and (not written.optional or toward(extreme, exact_at(point, @load, @factor)) > 0)
}

// Only an optional load is left out. Either it doesn't make the extreme worse, or it does and a
// rival that's at least as bad is listed. That goes by its factor under this leader, and by the
// worst direction that it may take.
spec fn LeftOut.is_justified(
  self,
  written: WrittenLoad,
  leading: Name?,
  parts: [Part],
  exclusive: [List<Name>],
  point: Point,
  extreme: Extreme,
) -> Bool {
  as_uploaded = toward(extreme, exact_at(point, written.load, written.full_factor(leading)))
  severity = if written.reversible == true { as_uploaded.abs() } else { as_uploaded }
  @load == written.load and written.optional and match @reason {
    :does_not_worsen => severity <= 0
    :excluded_by_another => severity > 0 and any part in parts {
      are_rivals(part.load, @load, exclusive)
        and severity <= toward(extreme, part.amount.units * 10_000)
    }
  }
}

// Each of the combination's loads is either listed or left out, once, and nothing else is.
spec fn Breakdown.accounts_for(self, written: WrittenCombination) -> Bool {
  @left_out.all_distinct(left => left.load) and every each in written.loads {
    (any part in @contributions { part.load == each.load })
      != (any left in @left_out { left.load == each.load })
  }
}

spec fn Breakdown.has_no_rivals(self, exclusive: [List<Name>]) -> Bool {
  every later in 0..@contributions.size {
    every earlier in 0..later {
      not are_rivals(@contributions[earlier].load, @contributions[later].load, exclusive)
    }
  }
}

// All that a checker would find true, on redoing it by hand from what the analyst wrote.
pub spec fn Breakdown.explains(
  self,
  written: WrittenCombination,
  exclusive: [List<Name>],
  point: Point,
  extreme: Extreme,
) -> Bool {
  @combination == written.name
    and written.may_lead(@leading)
    and bounds_choices(@force, point, written, exclusive, extreme)
    and @force.units == @contributions.sum(part => part.amount.units)
    and @has_no_rivals(exclusive)
    and @accounts_for(written)
    and (every part in @contributions {
      any each in written.loads { part.applies(each, @leading, point, extreme) }
    })
    and every left in @left_out {
      any each in written.loads {
        left.is_justified(each, @leading, @contributions, exclusive, point, extreme)
      }
    }
}

// ## Making one

// `loads` and `forces` are in the plan's order.
pub fn of(combination: Combination, loads: [Name], forces: [Force], extreme: Extreme) -> Breakdown {
  claim result.combination == combination.name
  claim result.force == combination.worst(forces, extreme).force
  claim result.force.units == result.contributions.sum(part => part.amount.units)
  claim combination.cases.get(combination.worst(forces, extreme).case) is some(worst)
    and result.leading == worst.leading
    and lists(result, worst, worst.worst(forces, extreme), loads, forces, extreme)

  case = combination.cases[combination.worst(forces, extreme).case]
  figure = case.worst(forces, extreme)
  contributions = figure.contributions.map(each => {
    Part {
      load: loads[each.term.load],
      force: forces[each.term.load],
      factor: each.factor,
      reversed: each.is_reversed,
      amount: each.amount,
    }
  })

  left_out = unapplied(case.slots, figure.contributions).map(term => {
    worsens = term.exact_severity(forces, extreme) > 0
    LeftOut {
      load: loads[term.load],
      reason: if worsens { :excluded_by_another } else { :does_not_worsen },
    }
  })

  Breakdown {
    combination: combination.name,
    leading: case.leading,
    force: figure.force,
    contributions,
    left_out,
  }
}

fn unapplied(slots: [Slot], contributions: [Contribution]) -> List<Term> {
  claim every term: Term {
    result.has(term)
      == (has_term(slots, term) and not any each in contributions { each.term == term })
  }

  claim if has_each_load_once(slots) { result.all_distinct(term => term.load) }

  var terms = List<Term>()
  for at, slot in slots {
    for place, term in slot.terms {
      invariant every other: Term {
        terms.has(other)
          == ((has_term(slots[..at], other) or slot.terms[..place].has(other))
            and not any each in contributions { each.term == other })
      }

      invariant if has_each_load_once(slots) { terms.all_distinct(other => other.load) }

      if not contributions.any(each => each.term == term) { terms.push(term) }
    }
  }

  terms
}

// The breakdown of a planned combination explains the one that the analyst wrote.
pub proof fn explains_what_was_written(
  combination: Combination,
  loads: [Name],
  forces: [Force],
  extreme: Extreme,
  written: WrittenCombination,
  exclusive: [List<Name>],
  point: Point,
) {
  require is_as_written(combination, written, exclusive, loads)
  require loads.all_distinct(load => load), are_forces_of(forces, point, loads)
  claim if of(combination, loads, forces, extreme) returns shown {
    shown.explains(written, exclusive, point, extreme)
  }

  if of(combination, loads, forces, extreme) returns shown {
    case = combination.cases[combination.worst(forces, extreme).case]
    figure = case.worst(forces, extreme)
    arrangements.covers_choices(
      shown.force, point, forces, combination, loads, written, exclusive, extreme,
    )
    loads_are_accounted_for(shown, case, figure, loads, forces, extreme, written)
    parts_apply(shown, case, figure, loads, forces, extreme, written, point)
    omissions_are_justified(shown, case, figure, loads, forces, extreme, written, exclusive, point)
  }
}
