// The combinations as an analyst writes them, and what their fields mean. They're saved in this
// form.
import error
import json { Json }
import ./amounts { Factor }
import ./names { Name }

// A field that's none wasn't given, and is left out when the upload is read back.
pub data WrittenLoad {
  load: Name,
  factor: Factor,
  optional: Bool = false,
  min_factor: Factor? = none,
  reversible: Bool? = none,
  leading_factor: Factor? = none,
  action: Name? = none,
}

// A null may be a factor that the analyst's own tool lost, so it isn't taken for one left out.
pub WrittenLoad is Json { null_is_none = false }

pub data WrittenCombination { name: Name, loads: List<WrittenLoad> }

// Each list in `exclusive` is a group of loads that never act together, in any combination.
pub data Written { combinations: List<WrittenCombination>, exclusive: List<List<Name>> = [] }
pub Written is Json { is_saved = true }

// ## What the claims mean

pub spec fn is_used(load: Name, combinations: [WrittenCombination]) -> Bool {
  any combination in combinations {
    any each in combination.loads { each.load == load }
  }
}

// They can't both be applied: they're the same load, or the analyst put them in one group.
pub spec fn are_rivals(a: Name, b: Name, exclusive: [List<Name>]) -> Bool {
  a == b or any group in exclusive { group.has(a) and group.has(b) }
}

// The load leads just when this action does.
pub spec fn WrittenLoad.is_in(self, action: Name) -> Bool {
  @leading_factor is not none and (@action == action or (@action is none and @load == action))
}

pub spec fn WrittenLoad.full_factor(self, leading: Name?) -> Factor {
  if leading is some(action) and @is_in(action) and @leading_factor is some(factor) {
    factor
  } else {
    @factor
  }
}

// The analyst allowed this factor and direction under this leader. A reversed factor is negated.
pub spec fn WrittenLoad.allows(self, factor: Factor, is_reversed: Bool, leading: Name?) -> Bool {
  units = if is_reversed { -factor.units } else { factor.units }
  (units == @full_factor(leading).units or @min_factor?.units == units)
    and (@reversible == true or not is_reversed)
}

// One of the combination's actions leads, unless it has none.
pub spec fn WrittenCombination.may_lead(self, leading: Name?) -> Bool {
  match leading {
    some(action) => any each in @loads { each.is_in(action) }
    none => every each in @loads { each.leading_factor is none }
  }
}

// Each action once, in the order that they first appear.
pub spec fn actions_in(loads: [WrittenLoad]) -> [Name] {
  claim every action: Name {
    result.has(action) == any each in loads { each.is_in(action) }
  }

  claim result.is_empty() == every each in loads { each.leading_factor is none }

  last = loads.last() else return []
  before = actions_in(loads[..loads.size - 1])
  action = last.action else last.load
  if last.is_in(action) and not before.has(action) { before + [action] } else { before }
}

pub spec fn WrittenLoad.is_sound(self) -> Bool {
  (if @min_factor is some(least) { not @optional and 0 <= least <= @factor })
    and if @leading_factor is some(most) {
      @optional and 0 <= @factor <= most
    } else {
      @action is none
    }
}

// ## Leaders and factors

// The action that the load leads with, or none if it never leads.
pub fn WrittenLoad.own_action(self) -> Name? {
  if @leading_factor is none { none } else { @action else @load }
}

pub fn WrittenLoad.factor_under(self, leading: Name?) -> Factor {
  if @leading_factor is some(factor) and @own_action() == leading { factor } else { @factor }
}

// Returns the actions in the order that they first appear, or just a none if there aren't any.
pub fn WrittenCombination.leaders(self) -> List<Name?> {
  claim every leading: Name? { result.has(leading) == @may_lead(leading) }
  claim result.size == max(actions_in(@loads).size, 1)
  claim every at, action in actions_in(@loads) { result[at] == action }

  var actions = Set<Name>()
  for at, each in @loads {
    invariant actions.keys() == actions_in(@loads[..at])

    if each.own_action() is some(action) { actions.add(action) }
  }

  if actions.is_empty() { [none] } else { actions.keys().map(action => some(action)) }
}

// ## Refusing a field

pub fn refusal(field: Str, reason: error.Sentence) -> error.Error {
  error.with_field(error.bad_request(reason), field)
}

// Returns a field that doesn't fit with the load's others, and why.
pub fn WrittenLoad.conflicting_field(self) -> (Text, error.Sentence)? {
  claim (result is none) == @is_sound()

  if @min_factor is some(least) {
    if @optional {
      return ("min_factor", "is only for a load that isn't optional")
    }

    if not (0 <= least <= @factor) { return ("min_factor", "must be from 0 to the load's factor") }
  }

  if @leading_factor is some(most) {
    if not @optional { return ("leading_factor", "is only for an optional load") }
    if not (0 <= @factor <= most) {
      return ("leading_factor", "must be at least the load's factor, which can't be negative")
    }
  } else if @action is not none {
    return ("action", "is only for a load that has a leading_factor")
  }

  none
}
