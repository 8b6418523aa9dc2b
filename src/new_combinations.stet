// The rules for a new upload of combinations alone. A saved upload may break them, and still makes
// revisions.
import error
import ./bridges { Bridge }
import ./names { Name }
import ./soundness
import ./written { Written, WrittenCombination, WrittenLoad, refusal }

// ## What the claims mean

// The load names an action that isn't its own name, and that no other load is in.
spec fn has_lone_action(each: WrittenLoad, combinations: [WrittenCombination]) -> Bool {
  each.action is some(action) and action != each.load and every combination in combinations {
    every other in combination.loads { other.load == each.load or not other.is_in(action) }
  }
}

pub spec fn has_any_lone_action(written: Written) -> Bool {
  any combination in written.combinations {
    any each in combination.loads { has_lone_action(each, written.combinations) }
  }
}

spec fn leads_with(load: Name, action: Name, combinations: [WrittenCombination]) -> Bool {
  any combination in combinations {
    any each in combination.loads { each.load == load and each.is_in(action) }
  }
}

spec fn is_listed(load: Name, action: Name, by_action: Map<Name, Set<Name>>) -> Bool {
  by_action.get(action) is some(loads) and loads.has(load)
}

// ## The checks

// Makes every refusal of a new upload, in order, and returns the bridge that it's for. A lone
// action comes last, after even a bridge that isn't there.
pub fn check(written: Written, find_bridge: fn() -> Bridge fails error.Error) -> Bridge {
  claim if succeeds { not has_any_lone_action(written) }

  refuse_flawed_names(written)
  _ = soundness.check(written)
  bridge = find_bridge()
  refuse_lone_actions(written)
  bridge
}

// A name in `exclusive` has to be one of these loads, so it's covered too.
fn refuse_flawed_names(written: Written) {
  for at, combination in written.combinations {
    if names.flaw_in_new_name(combination.name) is some(flaw) {
      fail refusal("combinations[{at}].name", flaw)
    }

    for place, each in combination.loads {
      if names.flaw_in_new_name(each.load) is some(flaw) {
        fail refusal("combinations[{at}].loads[{place}].load", flaw)
      }

      if each.action is some(action) and names.flaw_in_new_name(action) is some(flaw) {
        fail refusal("combinations[{at}].loads[{place}].action", flaw)
      }
    }
  }
}

// A mistyped action would lead apart from the loads that it belongs with, and so understate the
// extremes. What gives it away is that no other load has it.
fn refuse_lone_actions(written: Written) {
  claim fails == has_any_lone_action(written)

  by_action = loads_by_action(written.combinations)
  for at, combination in written.combinations {
    for place, each in combination.loads {
      invariant every done in combination.loads[..place] {
        not has_lone_action(done, written.combinations)
      }

      action = each.action else continue
      if action == each.load { continue }
      if by_action.get(action) is some(loads) and loads.any(load => load != each.load) { continue }
      prove every load: Name {
        load == each.load or not leads_with(load, action, written.combinations)
      }

      prove has_lone_action(each, written.combinations)
      fail refusal(
        "combinations[{at}].loads[{place}].action",
        "no other load has this action, so correct it or leave it out",
      )
    }
  }
}

fn loads_by_action(combinations: [WrittenCombination]) -> Map<Name, Set<Name>> {
  claim every action: Name {
    every load: Name {
      is_listed(load, action, result) == leads_with(load, action, combinations)
    }
  }

  var found = Map<Name, Set<Name>>()
  for at, combination in combinations {
    invariant every action: Name {
      every load: Name {
        is_listed(load, action, found) == leads_with(load, action, combinations[..at])
      }
    }

    for place, each in combination.loads {
      invariant every action: Name {
        every load: Name {
          is_listed(load, action, found)
            == (leads_with(load, action, combinations[..at])
              or any done in combination.loads[..place] {
                done.load == load and done.is_in(action)
              })
        }
      }

      if each.own_action() is some(action) { found.get_or_insert(action, Set()).add(each.load) }
    }
  }

  found
}
