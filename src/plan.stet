// Checks the combinations that an analyst wrote, and arranges them for the search.
import error
import json { Json }
import ./amounts { Factor, max_loads }
import ./envelope { Combination, Slot, Term }
import ./names { Name }

const max_combinations = 500

pub data WrittenLoad { load: Name, factor: Factor, optional: Bool = false }
pub data WrittenCombination { name: Name, loads: List<WrittenLoad> }

// Each list in `exclusive` is a group of loads that never act together, in any combination.
pub data Written { combinations: List<WrittenCombination>, exclusive: List<List<Name>> = [] }
pub Written is Json { is_saved = true }

// `loads` has every load that a combination uses. A term's `load` is a position in it.
pub type Plan { pub readonly loads: List<Name>, pub readonly combinations: List<Combination> }
  where not combinations.is_empty()

fn refusal(field: Str, reason: error.Sentence) -> error.Error {
  error.with_field(error.bad_request(reason), field)
}

pub fn Plan.new(written: Written) -> Plan {
  if not (1 <= written.combinations.size <= max_combinations) {
    fail refusal("combinations", "there must be 1 to {max_combinations} combinations")
  }

  loads = number_loads(written.combinations)
  groups = group_loads(loads, written.exclusive)
  var names = Set<Name>(), combinations = List<Combination>()
  for at, each in written.combinations {
    field = "combinations[{at}]"
    if names.has(each.name) {
      fail refusal("{field}.name", "another combination has this name")
    }

    names.add(each.name)
    combinations.push(Combination { name: each.name, slots: slots_of(each, field, loads, groups) })
  }

  Plan { loads: loads.keys(), combinations }
}

// Numbers the loads in the order that they're first used.
fn number_loads(combinations: [WrittenCombination]) -> Map<Name, Size> {
  var loads = Map<Name, Size>()
  for combination in combinations {
    for each in combination.loads {
      if not loads.has(each.load) { loads.put(each.load, loads.size) }
    }
  }

  if loads.size > max_loads {
    fail refusal("combinations", "they may use at most {max_loads} different loads")
  }

  loads
}

// Returns each load's group, which has the number of the group's first load.
fn group_loads(loads: Map<Name, Size>, exclusive: [List<Name>]) -> List<Size> {
  var groups: List<Size> = loads.values(), grouped = Set<Size>()
  for at, names in exclusive {
    if names.size < 2 {
      fail refusal("exclusive[{at}]", "a group needs at least two loads")
    }

    var first: Size? = none
    for place, name in names {
      field = "exclusive[{at}][{place}]"

      // A misspelled name would leave the real load free to act with the others.
      load = loads.get(name) else fail refusal(field, "no combination uses this load")
      if grouped.has(load) { fail refusal(field, "this load is in a group already") }
      grouped.add(load)
      group = first else load
      first = group
      groups[load] = group
    }
  }

  groups
}

fn slots_of(
  written: WrittenCombination,
  field: Str,
  loads: Map<Name, Size>,
  groups: [Size],
) -> List<Slot> {
  if written.loads.is_empty() { fail refusal("{field}.loads", "a combination needs a load") }

  var slots = Map<Size, Slot>()
  for at, each in written.loads {
    load = loads.get(each.load) else panic("every load was numbered")
    term = Term { load, group: groups[load], factor: each.factor }
    if not slots.has(term.group) {
      slots.put(term.group, Slot { terms: [term], is_optional: each.optional })
      continue
    }

    edit slot = slots.get(term.group) else panic("the group has a slot")
    if slot.terms.any(rival => rival.load == load) {
      fail refusal("{field}.loads[{at}]", "this load is in the combination already")
    }

    if not (slot.is_optional and each.optional) {
      fail refusal(
        "{field}.loads[{at}]",
        "this load excludes an earlier one in the combination, so both have to be optional",
      )
    }

    slot.terms.push(term)
  }

  slots.values()
}
