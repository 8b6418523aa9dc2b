// Arranges the combinations that an analyst wrote for the search.
import ./envelope { Case, Combination, Slot, Term }
import ./names { Name }
import ./soundness {
  Numbering, has_too_many_loads, is_consistent, is_grouped, is_numbered, is_sound,
}
import ./written { Written, WrittenCombination, WrittenLoad, are_rivals, is_used }

// `loads` has every load that a combination uses. A term's `load` is a position in it.
pub type Plan { pub readonly loads: List<Name>, pub readonly combinations: List<Combination> }
  where not combinations.is_empty()

// ## What the claims mean

pub spec fn stands_for(
  term: Term,
  slot: Slot,
  written: WrittenLoad,
  leading: Name?,
  loads: [Name],
) -> Bool {
  loads.get(term.load) == written.load
    and term.factor == written.full_factor(leading)
    and term.min_factor == written.min_factor
    and term.is_reversible == (written.reversible == true)
    and slot.is_optional == written.optional
}

// The terms are the written loads, with their factors and optional flags, each once.
pub spec fn has_loads_of(
  slots: [Slot],
  written: [WrittenLoad],
  leading: Name?,
  loads: [Name],
) -> Bool {
  (every each in written {
    any slot in slots {
      any term in slot.terms { stands_for(term, slot, each, leading, loads) }
    }
  })
    and every slot in slots {
      slot.terms.all_distinct(term => term.load) and every term in slot.terms {
        any each in written { stands_for(term, slot, each, leading, loads) }
      }
    }
}

// Two terms have one group, and share a slot, just if they're rivals.
pub spec fn has_groups_of(slots: [Slot], exclusive: [List<Name>], loads: [Name]) -> Bool {
  every i, first in slots {
    every j, second in slots {
      every a in first.terms {
        every b in second.terms {
          loads.get(a.load) is some(one)
            and loads.get(b.load) is some(other)
            and (a.group == b.group) == are_rivals(one, other, exclusive)
            and (a.group == b.group) == (i == j)
        }
      }
    }
  }
}

// There's a case for each leader that the combination may have, and for no other.
spec fn are_cases_of(
  cases: [Case],
  written: WrittenCombination,
  exclusive: [List<Name>],
  loads: [Name],
) -> Bool {
  (every leading: Name? {
    if written.may_lead(leading) {
      any case in cases { case.leading == leading }
    }
  })
    and every case in cases {
      written.may_lead(case.leading)
        and has_loads_of(case.slots, written.loads, case.leading, loads)
        and has_groups_of(case.slots, exclusive, loads)
    }
}

pub spec fn is_as_written(
  combination: Combination,
  written: WrittenCombination,
  exclusive: [List<Name>],
  loads: [Name],
) -> Bool {
  combination.name == written.name and are_cases_of(combination.cases, written, exclusive, loads)
}

// The plan has the loads that the analyst used, and their combinations in the order written.
pub spec fn Plan.follows(self, written: Written) -> Bool {
  (every load: Name { @loads.has(load) == is_used(load, written.combinations) })
    and @loads.all_distinct(load => load)
    and @combinations.size == written.combinations.size
    and every at, combination in @combinations {
      is_as_written(combination, written.combinations[at], written.exclusive, @loads)
    }
}

// The loads have been checked, and each has its number and its group.
spec fn can_arrange(written: [WrittenLoad], numbering: Numbering, exclusive: [List<Name>]) -> Bool {
  is_consistent(written, exclusive)
    and is_numbered(numbering.loads)
    and is_grouped(numbering.groups, numbering.loads, exclusive)
    and every each in written { numbering.loads.has(each.load) }
}

// ## Making a plan

// Fails with 400 unless the combinations are sound.
pub fn Plan.new(written: Written) -> Plan {
  claim if succeeds { result.follows(written) }
  claim if succeeds { is_sound(written) and result.loads.size <= 200 }
  claim if fails {
    not is_sound(written) or has_too_many_loads(written.combinations)
  }

  numbering = soundness.check(written)
  exclusive: ProofOnly<List<List<Name>>> = proof_only(written.exclusive)
  combinations = written.combinations.map(each => Combination {
    name: each.name,
    cases: cases_of(each, numbering, exclusive),
  })

  Plan { loads: numbering.loads.keys(), combinations }
}

fn cases_of(
  written: WrittenCombination,
  numbering: Numbering,
  exclusive: ProofOnly<List<List<Name>>>,
) -> List<Case> {
  proved require can_arrange(written.loads, numbering, exclusive)
  claim are_cases_of(result, written, exclusive, numbering.loads.keys())

  written.leaders()
    .map(leading => Case(leading, slots_of(written.loads, leading, numbering, exclusive)))
}

fn slots_of(
  written: [WrittenLoad],
  leading: Name?,
  numbering: Numbering,
  exclusive: ProofOnly<List<List<Name>>>,
) -> List<Slot> {
  proved require can_arrange(written, numbering, exclusive)
  claim has_loads_of(result, written, leading, numbering.loads.keys())
  claim has_groups_of(result, exclusive, numbering.loads.keys())

  var slots = Map<Size, Slot>()
  for at, each in written {
    invariant has_loads_of(slots.values(), written[..at], leading, numbering.loads.keys())
    invariant every group, slot in slots {
      not slot.terms.is_empty() and every term in slot.terms {
        term.group == group and numbering.groups.get(term.load) == group
      }
    }

    load = numbering.loads.get(each.load) else panic("every load was numbered")
    term = Term {
      load,
      group: u8(numbering.groups[load]),
      factor: each.factor_under(leading),
      min_factor: each.min_factor,
      is_reversible: each.reversible else false,
    }

    if edit slots.get(term.group) is some(slot) {
      // The loads are consistent, so this one's rivals are other loads, and all are optional.
      prove slot.is_optional and each.optional and every rival in slot.terms { rival.load != load }
      slot.terms.push(term)
    } else {
      slots.put(term.group, Slot { terms: [term], is_optional: each.optional })
    }
  }

  slots.values()
}
