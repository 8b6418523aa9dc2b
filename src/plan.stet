// Checks the combinations that an analyst wrote, and arranges them for the search.
import ./amounts { max_loads }
import ./envelope { Case, Combination, Slot, Term }
import ./names { Name }
import ./written {
  Written, WrittenCombination, WrittenLoad, actions_in, are_rivals, is_used, refusal,
}

const max_combinations = 500

// `loads` has every load that a combination uses. A term's `load` is a position in it.
pub type Plan { pub readonly loads: List<Name>, pub readonly combinations: List<Combination> }
  where not combinations.is_empty()

// ## What the claims mean

pub spec fn stands_for(
  term: Term,
  slot: Slot,
  written: WrittenLoad,
  leading: Name?,
  loads: [Name],
) -> Bool {
  loads.get(term.load) == written.load
    and term.factor == written.full_factor(leading)
    and term.min_factor == written.min_factor
    and term.is_reversible == (written.reversible == true)
    and slot.is_optional == written.optional
}

// The terms are the written loads, with their factors and optional flags, each once.
pub spec fn has_loads_of(
  slots: [Slot],
  written: [WrittenLoad],
  leading: Name?,
  loads: [Name],
) -> Bool {
  (every each in written {
    any slot in slots {
      any term in slot.terms { stands_for(term, slot, each, leading, loads) }
    }
  })
    and every slot in slots {
      slot.terms.all_distinct(term => term.load) and every term in slot.terms {
        any each in written { stands_for(term, slot, each, leading, loads) }
      }
    }
}

// Two terms have one group, and share a slot, just if they're rivals.
pub spec fn has_groups_of(slots: [Slot], exclusive: [List<Name>], loads: [Name]) -> Bool {
  every i, first in slots {
    every j, second in slots {
      every a in first.terms {
        every b in second.terms {
          loads.get(a.load) is some(one)
            and loads.get(b.load) is some(other)
            and (a.group == b.group) == are_rivals(one, other, exclusive)
            and (a.group == b.group) == (i == j)
        }
      }
    }
  }
}

// There's a case for each leader that the combination may have, and for no other.
spec fn are_cases_of(
  cases: [Case],
  written: WrittenCombination,
  exclusive: [List<Name>],
  loads: [Name],
) -> Bool {
  (every leading: Name? {
    if written.may_lead(leading) {
      any case in cases { case.leading == leading }
    }
  })
    and every case in cases {
      written.may_lead(case.leading)
        and has_loads_of(case.slots, written.loads, case.leading, loads)
        and has_groups_of(case.slots, exclusive, loads)
    }
}

pub spec fn is_as_written(
  combination: Combination,
  written: WrittenCombination,
  exclusive: [List<Name>],
  loads: [Name],
) -> Bool {
  combination.name == written.name and are_cases_of(combination.cases, written, exclusive, loads)
}

// The plan has the loads that the analyst used, and their combinations in the order written.
pub spec fn Plan.follows(self, written: Written) -> Bool {
  (every load: Name { @loads.has(load) == is_used(load, written.combinations) })
    and @loads.all_distinct(load => load)
    and @combinations.size == written.combinations.size
    and every at, combination in @combinations {
      is_as_written(combination, written.combinations[at], written.exclusive, @loads)
    }
}

// Each load is sound and there once, and rivals are there together only if both are optional.
spec fn is_consistent(loads: [WrittenLoad], exclusive: [List<Name>]) -> Bool {
  (every each in loads { each.is_sound() }) and every later in 0..loads.size {
    every earlier in 0..later {
      (a, b) = (loads[earlier], loads[later])
      a.load != b.load
        and (not are_rivals(a.load, b.load, exclusive) or (a.optional and b.optional))
    }
  }
}

// Each group has two or more loads, and no load is named twice.
spec fn are_separate(exclusive: [List<Name>]) -> Bool {
  every at, group in exclusive {
    group.size >= 2 and every place, name in group {
      not group[..place].has(name) and every earlier in exclusive[..at] { not earlier.has(name) }
    }
  }
}

// All that's asked of an analyst, apart from the limit on loads.
spec fn is_sound(written: Written) -> Bool {
  1 <= written.combinations.size <= 500
    and written.combinations.sum(each => max(actions_in(each.loads).size, 1)) <= 500
    and (every at, each in written.combinations {
      not each.loads.is_empty()
        and is_consistent(each.loads, written.exclusive)
        and every earlier in written.combinations[..at] { earlier.name != each.name }
    })
    and are_separate(written.exclusive)
    and every group in written.exclusive {
      every load in group { is_used(load, written.combinations) }
    }
}

spec fn has_too_many_loads(combinations: [WrittenCombination]) -> Bool {
  any many: List<Name> {
    many.size > 200
      and many.all_distinct(load => load)
      and every load in many { is_used(load, combinations) }
  }
}

// Each load's number is its position.
spec fn is_numbered(loads: Map<Name, Size>) -> Bool {
  every at in 0..loads.size { loads.value_at(at) == at }
}

// Two loads have the same group just if they're rivals.
spec fn is_grouped(groups: [Size], loads: Map<Name, Size>, exclusive: [List<Name>]) -> Bool {
  groups.size == loads.size and every i in 0..loads.size {
    every j in 0..loads.size {
      (groups[i] == groups[j]) == are_rivals(loads.key_at(i), loads.key_at(j), exclusive)
    }
  }
}

// ## Making a plan

pub fn Plan.new(written: Written) -> Plan {
  claim if succeeds { result.follows(written) }
  claim if succeeds { is_sound(written) and result.loads.size <= 200 }
  claim if fails {
    not is_sound(written) or has_too_many_loads(written.combinations)
  }

  if not (1 <= written.combinations.size <= max_combinations) {
    fail refusal("combinations", "there must be 1 to {max_combinations} combinations")
  }

  if written.combinations.sum(each => each.leaders().size) > max_combinations {
    fail refusal(
      "combinations",
      "there may be {max_combinations} combinations at most, and one with actions counts once for each",
    )
  }

  loads = number_loads(written.combinations)
  groups = group_loads(loads, written.exclusive)
  var names = Set<Name>(), combinations = List<Combination>()
  for at, each in written.combinations {
    invariant combinations.size == at
    invariant every name: Name {
      names.has(name) == any done in written.combinations[..at] { done.name == name }
    }

    invariant every done, combination in combinations {
      is_as_written(combination, written.combinations[done], written.exclusive, loads.keys())
    }

    invariant every done, source in written.combinations[..at] {
      not source.loads.is_empty()
        and is_consistent(source.loads, written.exclusive)
        and every earlier in written.combinations[..done] { earlier.name != source.name }
    }

    field = "combinations[{at}]"
    if names.has(each.name) {
      fail refusal("{field}.name", "another combination has this name")
    }

    names.add(each.name)
    combinations.push(Combination {
      name: each.name,
      cases: cases_of(each, field, loads, groups, proof_only(written.exclusive)),
    })
  }

  Plan { loads: loads.keys(), combinations }
}

// Numbers the loads in the order that they're first used.
fn number_loads(combinations: [WrittenCombination]) -> Map<Name, Size> {
  claim if succeeds { is_numbered(result) and result.size <= 200 }
  claim every load: Name {
    if succeeds { result.has(load) == is_used(load, combinations) }
  }

  claim if fails { has_too_many_loads(combinations) }

  var loads = Map<Name, Size>()
  for at, combination in combinations {
    invariant is_numbered(loads)
    invariant every load: Name { loads.has(load) == is_used(load, combinations[..at]) }

    for place, each in combination.loads {
      invariant is_numbered(loads)
      invariant every load: Name {
        loads.has(load)
          == (is_used(load, combinations[..at])
            or any done in combination.loads[..place] { done.load == load })
      }

      if not loads.has(each.load) { loads.put(each.load, loads.size) }
    }
  }

  if loads.size > max_loads {
    prove loads.keys().all_distinct(load => load)
      and every load in loads.keys() { is_used(load, combinations) }
    fail refusal("combinations", "they may use at most {max_loads} different loads")
  }

  loads
}

// Returns each load's group, which has the number of the group's first load.
fn group_loads(loads: Map<Name, Size>, exclusive: [List<Name>]) -> List<Size> {
  proved require is_numbered(loads)
  claim if succeeds { is_grouped(result, loads, exclusive) }
  claim succeeds
    == (are_separate(exclusive) and every group in exclusive {
      every load in group { loads.has(load) }
    })

  var groups: List<Size> = loads.values(), grouped = Set<Size>()
  for at, names in exclusive {
    invariant are_separate(exclusive[..at])
    invariant every group in exclusive[..at] {
      every load in group { loads.has(load) }
    }

    invariant groups.size == loads.size
    invariant every i in 0..loads.size {
      grouped.has(i) == any group in exclusive[..at] { group.has(loads.key_at(i)) }
    }

    invariant every i in 0..loads.size {
      if not grouped.has(i) { groups[i] == i }
    }

    invariant every group in exclusive[..at] {
      every i in 0..loads.size {
        if group.has(loads.key_at(i)) { loads.get(group[0]) == groups[i] }
      }
    }

    if names.size < 2 {
      fail refusal("exclusive[{at}]", "a group needs at least two loads")
    }

    var first: Size? = none
    for place, name in names {
      invariant groups.size == loads.size
      invariant every done, load in names[..place] {
        loads.has(load)
          and not names[..done].has(load)
          and every group in exclusive[..at] { not group.has(load) }
      }

      invariant first == if place == 0 { none } else { loads.get(names[0]) }
      invariant every i in 0..loads.size {
        grouped.has(i)
          == (names[..place].has(loads.key_at(i))
            or any group in exclusive[..at] { group.has(loads.key_at(i)) })
      }

      invariant every i in 0..loads.size {
        if not grouped.has(i) { groups[i] == i }
      }

      invariant every i in 0..loads.size {
        if names[..place].has(loads.key_at(i)) { first == groups[i] }
      }

      invariant every group in exclusive[..at] {
        every i in 0..loads.size {
          if group.has(loads.key_at(i)) { loads.get(group[0]) == groups[i] }
        }
      }

      field = "exclusive[{at}][{place}]"

      // A misspelled name would leave the real load free to act with the others.
      load = loads.get(name) else fail refusal(field, "no combination uses this load")
      if grouped.has(load) { fail refusal(field, "this load is in a group already") }
      grouped.add(load)
      group = first else load
      first = group
      groups[load] = group
    }
  }

  groups
}

fn cases_of(
  written: WrittenCombination,
  field: Str,
  loads: Map<Name, Size>,
  groups: [Size],
  exclusive: ProofOnly<List<List<Name>>>,
) -> List<Case> {
  proved require is_numbered(loads) and is_grouped(groups, loads, exclusive)
  proved require every each in written.loads { loads.has(each.load) }
  claim if succeeds { are_cases_of(result, written, exclusive, loads.keys()) }
  claim succeeds == (not written.loads.is_empty() and is_consistent(written.loads, exclusive))

  leaders = written.leaders()
  var cases = List<Case>()
  for at, leading in leaders {
    invariant cases.size == at
    invariant at == 0 or (not written.loads.is_empty() and is_consistent(written.loads, exclusive))
    invariant every done, case in cases {
      case.leading == leaders[done]
        and has_loads_of(case.slots, written.loads, case.leading, loads.keys())
        and has_groups_of(case.slots, exclusive, loads.keys())
    }

    cases.push(Case { leading, slots: slots_of(written, leading, field, loads, groups, exclusive) })
  }

  cases
}

fn slots_of(
  written: WrittenCombination,
  leading: Name?,
  field: Str,
  loads: Map<Name, Size>,
  groups: [Size],
  exclusive: ProofOnly<List<List<Name>>>,
) -> List<Slot> {
  proved require is_numbered(loads) and is_grouped(groups, loads, exclusive)
  proved require every each in written.loads { loads.has(each.load) }
  claim if succeeds { has_loads_of(result, written.loads, leading, loads.keys()) }
  claim if succeeds { has_groups_of(result, exclusive, loads.keys()) }
  claim succeeds == (not written.loads.is_empty() and is_consistent(written.loads, exclusive))

  if written.loads.is_empty() { fail refusal("{field}.loads", "a combination needs a load") }

  var slots = Map<Size, Slot>()
  for at, each in written.loads {
    invariant has_loads_of(slots.values(), written.loads[..at], leading, loads.keys())
    invariant every group, slot in slots {
      not slot.terms.is_empty()
        and every term in slot.terms { term.group == group and groups.get(term.load) == group }
    }

    invariant is_consistent(written.loads[..at], exclusive)

    if each.flaw() is some((name, reason)) { fail refusal("{field}.loads[{at}].{name}", reason) }
    load = loads.get(each.load) else panic("every load was numbered")
    term = Term {
      load,
      group: u8(groups[load]),
      factor: each.factor_under(leading),
      min_factor: each.min_factor,
      is_reversible: each.reversible else false,
    }

    if not slots.has(term.group) {
      slots.put(term.group, Slot { terms: [term], is_optional: each.optional })
      continue
    }

    edit slot = slots.get(term.group) else panic("the group has a slot")
    if slot.terms.any(rival => rival.load == load) {
      fail refusal("{field}.loads[{at}]", "this load is in the combination already")
    }

    if not (slot.is_optional and each.optional) {
      fail refusal(
        "{field}.loads[{at}]",
        "this load excludes an earlier one in the combination, so both have to be optional",
      )
    }

    slot.terms.push(term)
  }

  slots.values()
}
