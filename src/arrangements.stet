// Says what a high and a low are in the analyst's own terms, with no slots or numbered loads, and
// proves that the search finds them. Nothing here runs.
import ./amounts { Extreme, Factor, Force, Total, rounded, toward }
import ./envelope { Case, Combination, Slot, Term, covers, reach, reach_of_picks }
import ./names { Name }
import ./plan { Plan, has_groups_of, has_loads_of, is_as_written, stands_for }
import ./points { Point, are_forces_of, is_safe }
import ./written { Written, WrittenCombination, WrittenLoad, are_rivals }

// ## What the claims mean

// A load, with the factor that's chosen for it. That's negated if the load is reversed.
pub data Applied { written: WrittenLoad, factor: Factor, is_reversed: Bool }

// These loads may act together under this leader: they're the combination's, with factors and
// directions that it allows, they include each one that isn't optional, and no two are rivals.
pub spec fn is_allowed(
  applied: [Applied],
  leading: Name?,
  combination: WrittenCombination,
  exclusive: [List<Name>],
) -> Bool {
  combination.may_lead(leading)
    and are_from(applied, leading, combination.loads)
    and (every load in combination.loads {
      load.optional or any each in applied { each.written == load }
    })
    and has_no_rivals(applied, exclusive)
}

spec fn are_from(applied: [Applied], leading: Name?, written: [WrittenLoad]) -> Bool {
  every each in applied {
    written.has(each.written) and each.written.allows(each.factor, each.is_reversed, leading)
  }
}

spec fn has_no_rivals(applied: [Applied], exclusive: [List<Name>]) -> Bool {
  every later in 0..applied.size {
    every earlier in 0..later {
      not are_rivals(applied[earlier].written.load, applied[later].written.load, exclusive)
    }
  }
}

// The load's force at the point times a factor, with nothing rounded, in ten-millionths.
pub spec fn exact_at(point: Point, load: Name, factor: Factor) -> Int {
  if point.forces.get(load) is some(force) { force.units * factor.units } else { 0 }
}

// How bad the load is once it's rounded toward the extreme, which is never less than it is exactly.
spec fn Applied.severity(self, point: Point, extreme: Extreme) -> Int {
  claim result * 10_000 >= toward(extreme, exact_at(point, @written.load, @factor))

  rounded(toward(extreme, exact_at(point, @written.load, @factor)))
}

// None of the combination's choices is worse than `limit`.
pub spec fn bounds_choices(
  limit: Total,
  point: Point,
  combination: WrittenCombination,
  exclusive: [List<Name>],
  extreme: Extreme,
) -> Bool {
  every leading: Name? {
    every applied: List<Applied> {
      if is_allowed(applied, leading, combination, exclusive) {
        applied.sum(each => each.severity(point, extreme)) <= toward(extreme, limit.units)
      }
    }
  }
}

// The point has a force for every load, and none that may act together are worse than `limit`.
pub spec fn never_passes(limit: Total, point: Point, written: Written, extreme: Extreme) -> Bool {
  every combination in written.combinations {
    (every each in combination.loads { point.forces.has(each.load) })
      and bounds_choices(limit, point, combination, written.exclusive, extreme)
  }
}

pub spec fn is_within_capacity(point: Point, written: Written) -> Bool {
  point.capacities is some(capacities)
    and never_passes(capacities.positive, point, written, :high)
    and never_passes(-capacities.negative, point, written, :low)
}

// ## The rules

pub proof fn range_is_the_worst(point: Point, plan: Plan, written: Written) {
  require plan.follows(written)
  claim if point.range(plan) is some(range) {
    never_passes(range.high.force, point, written, :high)
      and never_passes(range.low.force, point, written, :low)
  }

  if point.range(plan) is some(range) and point.forces_for(plan) is some(forces) {
    plan_covers_written(range.high.force, point, forces, plan, written, :high)
    plan_covers_written(range.low.force, point, forces, plan, written, :low)
  }
}

pub proof fn safe_is_within_capacity(point: Point, plan: Plan, written: Written) {
  require plan.follows(written), is_safe(point, plan)
  claim is_within_capacity(point, written)

  if point.capacities is some(capacities) and point.forces_for(plan) is some(forces) {
    plan_covers_written(capacities.positive, point, forces, plan, written, :high)
    plan_covers_written(-capacities.negative, point, forces, plan, written, :low)
  }
}

// ## Why they hold
// Loads that may act together have at most one term in each slot. So they're one of the
// arrangements that the search covers, and none of them goes further than its term can reach.

proof fn plan_covers_written(
  limit: Total,
  point: Point,
  forces: [Force],
  plan: Plan,
  written: Written,
  extreme: Extreme,
) {
  require plan.follows(written), are_forces_of(forces, point, plan.loads)
  require every combination in plan.combinations { covers(limit, combination, forces, extreme) }
  claim never_passes(limit, point, written, extreme)

  prove every at, source in written.combinations {
    (every each in source.loads { point.forces.has(each.load) })
      and bounds_choices(limit, point, source, written.exclusive, extreme)
  } by {
    combination = plan.combinations[at]
    covers_choices(
      limit, point, forces, combination, plan.loads, source, written.exclusive, extreme,
    )
  }
}

pub proof fn covers_choices(
  limit: Total,
  point: Point,
  forces: [Force],
  combination: Combination,
  loads: [Name],
  written: WrittenCombination,
  exclusive: [List<Name>],
  extreme: Extreme,
) {
  require is_as_written(combination, written, exclusive, loads), are_forces_of(forces, point, loads)
  require covers(limit, combination, forces, extreme)
  claim bounds_choices(limit, point, written, exclusive, extreme)

  prove every leading: Name? {
    every applied: List<Applied> {
      if is_allowed(applied, leading, written, exclusive) {
        applied.sum(each => each.severity(point, extreme)) <= toward(extreme, limit.units)
      }
    }
  } by {
    if combination.cases.first_where(case => case.leading == leading) is some(case) {
      picks = case.slots.map(slot => pick(slot, applied, leading, loads))
      slots_add_up(
        case.slots, applied, leading, written.loads, exclusive, loads, forces, point, extreme,
      )
      picks_add_up(case.slots, picks, applied, leading, loads, forces, extreme)
    }
  }
}

// The position of the slot's term that's applied, or -1.
spec fn pick(slot: Slot, applied: [Applied], leading: Name?, loads: [Name]) -> Int {
  claim -1 <= result < slot.terms.size
  claim if result < 0 {
    every term in slot.terms {
      every each in applied { not stands_for(term, slot, each.written, leading, loads) }
    }
  } else {
    any each in applied {
      stands_for(slot.terms[result], slot, each.written, leading, loads)
    }
  }

  slot.terms.find_where(
    term => applied.any(each => stands_for(term, slot, each.written, leading, loads))
  ) else -1
}

spec fn applied_in(
  slot: Slot,
  applied: [Applied],
  leading: Name?,
  loads: [Name],
  forces: [Force],
  extreme: Extreme,
) -> Int {
  at = pick(slot, applied, leading, loads)
  if at < 0 { 0 } else { rounded(reach(slot.terms[at], forces, extreme)) }
}

proof fn picks_add_up(
  slots: [Slot],
  picks: [Int],
  applied: [Applied],
  leading: Name?,
  loads: [Name],
  forces: [Force],
  extreme: Extreme,
) {
  require slots.size <= picks.size
  require every at, slot in slots {
    picks[at] == pick(slot, applied, leading, loads) and (slot.is_optional or picks[at] == 0)
  }

  claim reach_of_picks(slots, picks, forces, extreme)
    == slots.sum(slot => applied_in(slot, applied, leading, loads, forces, extreme))

  if not slots.is_empty() {
    picks_add_up(slots[..slots.size - 1], picks, applied, leading, loads, forces, extreme)
  }
}

proof fn slots_add_up(
  slots: [Slot],
  applied: [Applied],
  leading: Name?,
  written: [WrittenLoad],
  exclusive: [List<Name>],
  loads: [Name],
  forces: [Force],
  point: Point,
  extreme: Extreme,
) {
  require has_loads_of(slots, written, leading, loads), has_groups_of(slots, exclusive, loads)
  require are_forces_of(forces, point, loads), has_no_rivals(applied, exclusive)
  require are_from(applied, leading, written)
  claim slots.sum(slot => applied_in(slot, applied, leading, loads, forces, extreme))
    >= applied.sum(each => each.severity(point, extreme))

  if applied.last() is some(last) {
    before = applied[..applied.size - 1]
    slots_add_up(slots, before, leading, written, exclusive, loads, forces, point, extreme)
    if slots.find_where(
      slot => slot.terms.any(term => stands_for(term, slot, last.written, leading, loads))
    ) is some(own) {
      prove pick(slots[own], before, leading, loads) == -1
      prove applied_in(slots[own], applied, leading, loads, forces, extreme)
        >= last.severity(point, extreme)

      prove every at, slot in slots {
        at == own or pick(slot, applied, leading, loads) == pick(slot, before, leading, loads)
      }
    }
  }
}
