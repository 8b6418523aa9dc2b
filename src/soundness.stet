// Checks that combinations make sense and are within the limits. Saved uploads go through this too,
// each time that they're used, so a stricter rule belongs in new_combinations.stet.
import ./amounts { max_loads }
import ./names { Name }
import ./written {
  Written, WrittenCombination, WrittenLoad, actions_in, are_rivals, is_used, refusal,
}

const max_combinations = 500

// The loads that the combinations use. Each has a number, which is its position in `groups` too.
pub data Numbering { loads: Map<Name, Size>, groups: List<Size> }

// ## What the claims mean

// Each load is sound and there once, and rivals are there together only if both are optional.
pub spec fn is_consistent(loads: [WrittenLoad], exclusive: [List<Name>]) -> Bool {
  (every each in loads { each.is_sound() }) and every later in 0..loads.size {
    every earlier in 0..later {
      (a, b) = (loads[earlier], loads[later])
      a.load != b.load
        and (not are_rivals(a.load, b.load, exclusive) or (a.optional and b.optional))
    }
  }
}

// Each group has two or more loads, and no load is named twice.
spec fn are_separate(exclusive: [List<Name>]) -> Bool {
  every at, group in exclusive {
    group.size >= 2 and every place, name in group {
      not group[..place].has(name) and every earlier in exclusive[..at] { not earlier.has(name) }
    }
  }
}

// All that's asked of an analyst, apart from the limit on loads.
pub spec fn is_sound(written: Written) -> Bool {
  1 <= written.combinations.size <= 500
    and written.combinations.sum(each => max(actions_in(each.loads).size, 1)) <= 500
    and (every at, each in written.combinations {
      not each.loads.is_empty()
        and is_consistent(each.loads, written.exclusive)
        and every earlier in written.combinations[..at] { earlier.name != each.name }
    })
    and are_separate(written.exclusive)
    and every group in written.exclusive {
      every load in group { is_used(load, written.combinations) }
    }
}

pub spec fn has_too_many_loads(combinations: [WrittenCombination]) -> Bool {
  any many: List<Name> {
    many.size > 200
      and many.all_distinct(load => load)
      and every load in many { is_used(load, combinations) }
  }
}

// Each load's number is its position.
pub spec fn is_numbered(loads: Map<Name, Size>) -> Bool {
  every at in 0..loads.size { loads.value_at(at) == at }
}

// Two loads have the same group just if they're rivals.
pub spec fn is_grouped(groups: [Size], loads: Map<Name, Size>, exclusive: [List<Name>]) -> Bool {
  groups.size == loads.size and every i in 0..loads.size {
    every j in 0..loads.size {
      (groups[i] == groups[j]) == are_rivals(loads.key_at(i), loads.key_at(j), exclusive)
    }
  }
}

// It has just the loads that are used, in the analyst's groups.
pub spec fn Numbering.is_of(self, written: Written) -> Bool {
  is_numbered(@loads)
    and is_grouped(@groups, @loads, written.exclusive)
    and every load: Name { @loads.has(load) == is_used(load, written.combinations) }
}

// ## The checks

// Fails with 400, and names the first field that's at fault.
pub fn check(written: Written) -> Numbering {
  claim if succeeds { result.is_of(written) }
  claim if succeeds { is_sound(written) and result.loads.size <= 200 }
  claim if fails {
    not is_sound(written) or has_too_many_loads(written.combinations)
  }

  if not (1 <= written.combinations.size <= max_combinations) {
    fail refusal("combinations", "there must be 1 to {max_combinations} combinations")
  }

  if written.combinations.sum(each => each.leaders().size) > max_combinations {
    fail refusal(
      "combinations",
      "there may be {max_combinations} combinations at most, and one with actions counts once for each",
    )
  }

  loads = number_loads(written.combinations)
  groups = group_loads(loads, written.exclusive)
  var names = Set<Name>()
  for at, each in written.combinations {
    invariant every name: Name {
      names.has(name) == any done in written.combinations[..at] { done.name == name }
    }

    invariant every done, source in written.combinations[..at] {
      not source.loads.is_empty()
        and is_consistent(source.loads, written.exclusive)
        and every earlier in written.combinations[..done] { earlier.name != source.name }
    }

    field = "combinations[{at}]"
    if names.has(each.name) {
      fail refusal("{field}.name", "another combination has this name")
    }

    names.add(each.name)
    check_loads(each.loads, "{field}.loads", loads, groups, proof_only(written.exclusive))
  }

  Numbering { loads, groups }
}

// Numbers the loads in the order that they're first used.
fn number_loads(combinations: [WrittenCombination]) -> Map<Name, Size> {
  claim if succeeds { is_numbered(result) and result.size <= 200 }
  claim every load: Name {
    if succeeds { result.has(load) == is_used(load, combinations) }
  }

  claim if fails { has_too_many_loads(combinations) }

  var loads = Map<Name, Size>()
  for at, combination in combinations {
    for place, each in combination.loads {
      invariant every load: Name {
        loads.has(load)
          == (is_used(load, combinations[..at])
            or any done in combination.loads[..place] { done.load == load })
      }

      if not loads.has(each.load) { loads.put(each.load, loads.size) }
    }
  }

  if loads.size > max_loads {
    prove loads.keys().all_distinct(load => load)
      and every load in loads.keys() { is_used(load, combinations) }
    fail refusal("combinations", "they may use at most {max_loads} different loads")
  }

  loads
}

// Returns each load's group, which has the number of the group's first load.
fn group_loads(loads: Map<Name, Size>, exclusive: [List<Name>]) -> List<Size> {
  proved require is_numbered(loads)
  claim if succeeds { is_grouped(result, loads, exclusive) }
  claim succeeds
    == (are_separate(exclusive) and every group in exclusive {
      every load in group { loads.has(load) }
    })

  var groups: List<Size> = loads.values(), grouped = Set<Size>()
  for at, names in exclusive {
    invariant are_separate(exclusive[..at])

    invariant every i in 0..loads.size {
      grouped.has(i) == any group in exclusive[..at] { group.has(loads.key_at(i)) }
    }

    invariant every i in 0..loads.size {
      if not grouped.has(i) { groups[i] == i }
    }

    invariant every group in exclusive[..at] {
      every i in 0..loads.size {
        if group.has(loads.key_at(i)) { loads.get(group[0]) == groups[i] }
      }
    }

    if names.size < 2 {
      fail refusal("exclusive[{at}]", "a group needs at least two loads")
    }

    var first: Size? = none
    for place, name in names {
      invariant every done, load in names[..place] {
        loads.has(load)
          and not names[..done].has(load)
          and every group in exclusive[..at] { not group.has(load) }
      }

      invariant first == if place == 0 { none } else { loads.get(names[0]) }
      invariant every i in 0..loads.size {
        grouped.has(i)
          == (names[..place].has(loads.key_at(i))
            or any group in exclusive[..at] { group.has(loads.key_at(i)) })
      }

      invariant every i in 0..loads.size {
        if names[..place].has(loads.key_at(i)) { first == groups[i] }
      }

      invariant every group in exclusive[..at] {
        every i in 0..loads.size {
          if group.has(loads.key_at(i)) { loads.get(group[0]) == groups[i] }
        }
      }

      field = "exclusive[{at}][{place}]"

      // A misspelled name would leave the real load free to act with the others.
      load = loads.get(name) else fail refusal(field, "no combination uses this load")
      if grouped.has(load) { fail refusal(field, "this load is in a group already") }
      grouped.add(load)
      group = first else load
      first = group
      groups[load] = group
    }
  }

  groups
}

// Checks one combination's loads.
fn check_loads(
  written: [WrittenLoad],
  field: Str,
  loads: Map<Name, Size>,
  groups: [Size],
  exclusive: ProofOnly<List<List<Name>>>,
) {
  proved require is_numbered(loads) and is_grouped(groups, loads, exclusive)
  proved require every each in written { loads.has(each.load) }
  claim succeeds == (not written.is_empty() and is_consistent(written, exclusive))

  if written.is_empty() { fail refusal(field, "a combination needs a load") }

  // For each group so far, whether its loads are optional.
  var is_optional = Map<Size, Bool>(), is_listed = List.filled(loads.size, false)
  for at, each in written {
    invariant every load in 0..loads.size {
      is_listed[load] == any done in written[..at] { done.load == loads.key_at(load) }
    }

    invariant every done in written[..at] {
      loads.get(done.load) is some(load) and is_optional.get(groups[load]) == done.optional
    }

    invariant every group, _ in is_optional {
      any done in written[..at] { loads.get(done.load) is some(load) and groups[load] == group }
    }

    if each.conflicting_field() is some((name, reason)) {
      fail refusal("{field}[{at}].{name}", reason)
    }

    load = loads.get(each.load) else panic("every load was numbered")
    if is_listed[load] {
      fail refusal("{field}[{at}]", "this load is in the combination already")
    }

    if is_optional.get(groups[load]) is some(are_optional)
        and not (are_optional and each.optional) {
      fail refusal(
        "{field}[{at}]",
        "this load excludes an earlier one in the combination, so both have to be optional",
      )
    }

    is_listed[load] = true
    is_optional.put(groups[load], each.optional)
  }
}
