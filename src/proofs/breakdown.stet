// Carries what's known of a figure's terms over to the loads that the analyst named.
part of breakdown

spec fn has_term(slots: [Slot], term: Term) -> Bool {
  any slot in slots { slot.terms.has(term) }
}

spec fn has_each_load_once(slots: [Slot]) -> Bool {
  every at, slot in slots {
    slot.terms.all_distinct(term => term.load) and every earlier in slots[..at] {
      every a in earlier.terms {
        every b in slot.terms { a.load != b.load }
      }
    }
  }
}

// The breakdown has a part for each of the figure's contributions, and leaves out the other terms.
spec fn lists(
  shown: Breakdown,
  case: Case,
  figure: Figure,
  loads: [Name],
  forces: [Force],
  extreme: Extreme,
) -> Bool {
  terms = unapplied(case.slots, figure.contributions)
  shown.contributions.size == figure.contributions.size
    and shown.left_out.size == terms.size
    and (every at, each in figure.contributions {
      part = shown.contributions[at]
      loads.get(each.term.load) == part.load
        and forces.get(each.term.load) == part.force
        and part.factor == each.factor
        and part.reversed == each.is_reversed
        and part.amount == each.amount
    })
    and every at, term in terms {
      left = shown.left_out[at]
      loads.get(term.load) == left.load
        and (left.reason == :does_not_worsen) == (reach(term, forces, extreme) <= 0)
    }
}

proof fn loads_are_accounted_for(
  shown: Breakdown,
  case: Case,
  figure: Figure,
  loads: [Name],
  forces: [Force],
  extreme: Extreme,
  written: WrittenCombination,
) {
  require unapplied(case.slots, figure.contributions) returns _
  require lists(shown, case, figure, loads, forces, extreme)
  require has_each_load_once(case.slots), loads.all_distinct(load => load)
  require plan.has_loads_of(case.slots, written.loads, case.leading, loads)
  require every each in figure.contributions { has_term(case.slots, each.term) }
  claim shown.accounts_for(written)

  terms = unapplied(case.slots, figure.contributions)
  prove every other in terms { has_term(case.slots, other) }
  prove every each in written.loads {
    (any part in shown.contributions { part.load == each.load })
      != (any left in shown.left_out { left.load == each.load })
  } by {
    if case.slots.first_where(
      slot => slot.terms.any(term => stands_for(term, slot, each, case.leading, loads))
    ) is some(slot)
        and slot.terms.first_where(term => stands_for(term, slot, each, case.leading, loads))
          is some(term) {
      prove every other: Term {
        if has_term(case.slots, other) and other.load == term.load { other == term }
      }

      prove (any part in shown.contributions { part.load == each.load })
        == any chosen in figure.contributions { chosen.term == term }
      prove (any left in shown.left_out { left.load == each.load }) == terms.has(term)
    }
  }
}

proof fn parts_apply(
  shown: Breakdown,
  case: Case,
  figure: Figure,
  loads: [Name],
  forces: [Force],
  extreme: Extreme,
  written: WrittenCombination,
  point: Point,
) {
  require unapplied(case.slots, figure.contributions) returns _
  require lists(shown, case, figure, loads, forces, extreme)
  require plan.has_loads_of(case.slots, written.loads, case.leading, loads),
    are_forces_of(forces, point, loads)
  require every each in figure.contributions {
    envelope.is_warranted(each, forces, extreme)
      and any slot in case.slots { envelope.is_from(each, slot) }
  }

  claim every part in shown.contributions {
    any each in written.loads { part.applies(each, case.leading, point, extreme) }
  }
}

proof fn omissions_are_justified(
  shown: Breakdown,
  case: Case,
  figure: Figure,
  loads: [Name],
  forces: [Force],
  extreme: Extreme,
  written: WrittenCombination,
  exclusive: [List<Name>],
  point: Point,
) {
  require unapplied(case.slots, figure.contributions) returns _
  require lists(shown, case, figure, loads, forces, extreme)
  require plan.has_loads_of(case.slots, written.loads, case.leading, loads)
  require plan.has_groups_of(case.slots, exclusive, loads), are_forces_of(forces, point, loads)
  require every slot in case.slots {
    envelope.is_served(slot, figure.contributions, forces, extreme)
      and (slot.is_optional or any each in figure.contributions { envelope.is_from(each, slot) })
  }

  claim every left in shown.left_out {
    any each in written.loads {
      left.is_justified(each, case.leading, shown.contributions, exclusive, point, extreme)
    }
  }

  terms = unapplied(case.slots, figure.contributions)
  prove every at, left in shown.left_out {
    any each in written.loads {
      left.is_justified(each, case.leading, shown.contributions, exclusive, point, extreme)
    }
  } by {
    term = terms[at]
    prove terms.has(term)
    if case.slots.first_where(slot => slot.terms.has(term)) is some(slot)
        and written.loads.first_where(each => stands_for(term, slot, each, case.leading, loads))
          is some(source) {
      prove slot.is_optional
      if left.reason == :excluded_by_another {
        if figure.contributions.find_where(
          each => envelope.is_from(each, slot)
            and reach(term, forces, extreme) <= toward(extreme, each.amount.units * 10_000)
        ) is some(rival) {
          part = shown.contributions[rival]
          prove are_rivals(part.load, left.load, exclusive)
          prove reach(term, forces, extreme) <= toward(extreme, part.amount.units * 10_000)
        }
      }
    }
  }
}
