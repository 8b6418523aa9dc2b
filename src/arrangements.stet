// Says what a high and a low are in the analyst's own terms, with no slots or numbered loads, and
// proves that the search finds them. Nothing here runs.
import ./amounts { Extreme, Force, Total, toward }
import ./envelope { Combination, Slot, covers, exact, exact_pick, exact_total }
import ./names { Name }
import ./plan {
  Plan, Written, WrittenCombination, WrittenLoad, are_rivals, has_groups_of, has_loads_of,
  stands_for,
}
import ./points { Point, are_forces_of, is_safe }

// ## What the claims mean

// These loads may act together: they're the combination's, they include each one that isn't
// optional, and no two are rivals.
pub spec fn is_allowed(
  applied: [WrittenLoad],
  combination: WrittenCombination,
  exclusive: [List<Name>],
) -> Bool {
  (every each in applied { combination.loads.has(each) })
    and (every each in combination.loads { each.optional or applied.has(each) })
    and has_no_rivals(applied, exclusive)
}

spec fn has_no_rivals(applied: [WrittenLoad], exclusive: [List<Name>]) -> Bool {
  every later in 0..applied.size {
    every earlier in 0..later {
      not are_rivals(applied[earlier].load, applied[later].load, exclusive)
    }
  }
}

// The load's force at the point times its factor, with nothing rounded, in ten-millionths.
pub spec fn exact_at(point: Point, each: WrittenLoad) -> Int {
  if point.forces.get(each.load) is some(force) { force.units * each.factor.units } else { 0 }
}

// The point has a force for every load, and none that may act together are worse than `limit`.
pub spec fn never_passes(limit: Total, point: Point, written: Written, extreme: Extreme) -> Bool {
  every combination in written.combinations {
    (every each in combination.loads { point.forces.has(each.load) })
      and every applied: List<WrittenLoad> {
        if is_allowed(applied, combination, written.exclusive) {
          toward(extreme, applied.sum(each => exact_at(point, each)))
            <= toward(extreme, limit.units * 10_000)
        }
      }
  }
}

pub spec fn is_within_capacity(point: Point, written: Written) -> Bool {
  point.capacities is some(capacities)
    and never_passes(capacities.positive, point, written, :high)
    and never_passes(-capacities.negative, point, written, :low)
}

// ## The rules

pub proof fn range_is_the_worst(point: Point, plan: Plan, written: Written) {
  require plan.follows(written)
  claim if point.range(plan) is some(range) {
    never_passes(range.high.force, point, written, :high)
      and never_passes(range.low.force, point, written, :low)
  }

  if point.range(plan) is some(range) and point.forces_for(plan) is some(forces) {
    plan_covers_written(range.high.force, point, forces, plan, written, :high)
    plan_covers_written(range.low.force, point, forces, plan, written, :low)
  }
}

pub proof fn safe_is_within_capacity(point: Point, plan: Plan, written: Written) {
  require plan.follows(written), is_safe(point, plan)
  claim is_within_capacity(point, written)

  if point.capacities is some(capacities) and point.forces_for(plan) is some(forces) {
    plan_covers_written(capacities.positive, point, forces, plan, written, :high)
    plan_covers_written(-capacities.negative, point, forces, plan, written, :low)
  }
}

// ## Why they hold
// Loads that may act together have at most one term in each slot. So they're one of the
// arrangements that the search covers, and they have the same total.

proof fn plan_covers_written(
  limit: Total,
  point: Point,
  forces: [Force],
  plan: Plan,
  written: Written,
  extreme: Extreme,
) {
  require plan.follows(written), are_forces_of(forces, point, plan.loads)
  require every combination in plan.combinations { covers(limit, combination, forces, extreme) }
  claim never_passes(limit, point, written, extreme)

  prove every at, source in written.combinations {
    every applied: List<WrittenLoad> {
      if is_allowed(applied, source, written.exclusive) {
        toward(extreme, applied.sum(each => exact_at(point, each)))
          <= toward(extreme, limit.units * 10_000)
      }
    }
  } by {
    slots = plan.combinations[at].cases[0].slots
    picks = slots.map(slot => pick(slot, applied, plan.loads))
    slots_add_up(slots, applied, source.loads, written.exclusive, plan.loads, forces, point)
    picks_add_up(slots, picks, applied, plan.loads, forces)
  }
}

// The position of the slot's term that's applied, or -1.
spec fn pick(slot: Slot, applied: [WrittenLoad], loads: [Name]) -> Int {
  claim -1 <= result < slot.terms.size
  claim if result < 0 {
    every term in slot.terms {
      every each in applied { not stands_for(term, slot, each, loads) }
    }
  } else {
    any each in applied { stands_for(slot.terms[result], slot, each, loads) }
  }

  slot.terms.find_where(term => applied.any(each => stands_for(term, slot, each, loads))) else -1
}

spec fn applied_in(slot: Slot, applied: [WrittenLoad], loads: [Name], forces: [Force]) -> Int {
  at = pick(slot, applied, loads)
  if at < 0 { 0 } else { exact(slot.terms[at], forces) }
}

proof fn picks_add_up(
  slots: [Slot],
  picks: [Int],
  applied: [WrittenLoad],
  loads: [Name],
  forces: [Force],
) {
  require slots.size <= picks.size
  require every at, slot in slots {
    picks[at] == pick(slot, applied, loads) and (slot.is_optional or picks[at] == 0)
  }

  claim exact_total(slots, picks, forces)
    == slots.sum(slot => applied_in(slot, applied, loads, forces))

  if not slots.is_empty() {
    picks_add_up(slots[..slots.size - 1], picks, applied, loads, forces)
  }
}

proof fn slots_add_up(
  slots: [Slot],
  applied: [WrittenLoad],
  written: [WrittenLoad],
  exclusive: [List<Name>],
  loads: [Name],
  forces: [Force],
  point: Point,
) {
  require has_loads_of(slots, written, loads), has_groups_of(slots, exclusive, loads)
  require are_forces_of(forces, point, loads), has_no_rivals(applied, exclusive)
  require every each in applied { written.has(each) }
  claim slots.sum(slot => applied_in(slot, applied, loads, forces))
    == applied.sum(each => exact_at(point, each))

  if applied.last() is some(last) {
    before = applied[..applied.size - 1]
    slots_add_up(slots, before, written, exclusive, loads, forces, point)
    if slots.find_where(slot => slot.terms.any(term => stands_for(term, slot, last, loads)))
        is some(own) {
      prove pick(slots[own], before, loads) == -1
      prove applied_in(slots[own], applied, loads, forces) == exact_at(point, last)

      prove every at, slot in slots {
        at == own or pick(slot, applied, loads) == pick(slot, before, loads)
      }
    }
  }
}
