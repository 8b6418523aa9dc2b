// Finds the worst high or low that a set of combinations gives at one point. A load is known by its
// position in `forces`, which has every load's unfactored force at that point.
import ./amounts {
  Amount, Extreme, Factor, Factored, Force, Total, factored, is_rounded_toward, max_loads,
  round_severity, rounded, toward,
}
import ./names { Name }

// Loads that exclude each other have the same `group`. Any other load has one to itself.
pub data Term {
  load: Size,
  group: u8,  // This keeps a term to 32 bytes, and a search may read 100,000 for each point.
  factor: Factor,
  min_factor: Factor? = none,
  is_reversible: Bool = false,
} where if min_factor is some(least) { 0 <= least <= factor } else { true }

// A combination's terms from one group, of which at most one is applied.
pub data Slot { terms: List<Term>, is_optional: Bool } where is_optional or terms.size == 1

// A combination's terms, with the factors that they have while one of its actions leads.
pub type Case { pub readonly leading: Name? = none, pub readonly slots: List<Slot> }
  where slots.size <= max_loads
  claim keeps_groups_apart(@slots)

pub fn Case.new(take leading: Name?, take slots: List<Slot>) -> Case {
  proved require keeps_groups_apart(slots)

  Case { leading, slots }
}

// It has a case for each of its actions, or else just one, in which nothing leads.
pub data Combination { name: Text, cases: List<Case> } where not cases.is_empty()

spec fn keeps_groups_apart(slots: [Slot]) -> Bool {
  every later in 0..slots.size {
    every earlier in 0..later {
      slots[earlier].terms.all(a => slots[later].terms.all(b => a.group != b.group))
    }
  }
}

// `factor` is the one that's applied, so it's negated if the load is reversed.
pub data Contribution {
  term: Term,
  is_optional: Bool,
  factor: Factor,
  is_reversed: Bool,
  amount: Factored,
}

// What one case gives for one extreme.
pub type Figure { pub readonly force: Total, pub readonly contributions: List<Contribution> }
  claim @force.units == @contributions.sum(each => each.amount.units)

// ## What the claims mean

// A load's force times a factor, with nothing rounded, in ten-millionths.
spec fn exact(term: Term, factor: Int, forces: [Force]) -> Int {
  if term.load < forces.size { forces[term.load].units * factor } else { 0 }
}

// How bad the term can be, with either of its factors and in any direction that it may take.
pub spec fn reach(term: Term, forces: [Force], extreme: Extreme) -> Int {
  full = toward(extreme, exact(term, term.factor.units, forces))
  least = toward(extreme, exact(term, (term.min_factor else term.factor).units, forces))
  if term.is_reversible { max(full.abs(), least.abs()) } else { max(full, least) }
}

// An arrangement says which term of each slot is applied. A number that isn't a term's position
// leaves an optional slot out.
pub spec fn reach_of_pick(slot: Slot, pick: Int, forces: [Force], extreme: Extreme) -> Int {
  if not slot.is_optional { return rounded(reach(slot.terms[0], forces, extreme)) }
  if 0 <= pick < slot.terms.size { rounded(reach(slot.terms[pick], forces, extreme)) } else { 0 }
}

pub spec fn reach_of_picks(slots: [Slot], picks: [Int], forces: [Force], extreme: Extreme) -> Int {
  last = slots.last() else return 0
  pick = picks.get(slots.size - 1) else -1
  reach_of_picks(slots[..slots.size - 1], picks, forces, extreme)
    + reach_of_pick(last, pick, forces, extreme)
}

// The furthest that any of the terms reaches, or 0 if none makes the extreme worse.
spec fn furthest(terms: [Term], forces: [Force], extreme: Extreme) -> Int {
  claim result >= 0 and every term in terms { reach(term, forces, extreme) <= result }

  last = terms.last() else return 0
  max(furthest(terms[..terms.size - 1], forces, extreme), reach(last, forces, extreme))
}

spec fn reach_of_slot(slot: Slot, forces: [Force], extreme: Extreme) -> Int {
  if not slot.is_optional { return rounded(reach(slot.terms[0], forces, extreme)) }
  rounded(furthest(slot.terms, forces, extreme))
}

spec fn reach_of_slots(slots: [Slot], forces: [Force], extreme: Extreme) -> Int {
  slots.sum(slot => reach_of_slot(slot, forces, extreme))
}

// No arrangement of the case's loads, with each one rounded, is worse than `force`.
spec fn covers_case(force: Total, case: Case, forces: [Force], extreme: Extreme) -> Bool {
  every picks: List<Int> {
    reach_of_picks(case.slots, picks, forces, extreme) <= toward(extreme, force.units)
  }
}

pub spec fn covers(
  force: Total,
  combination: Combination,
  forces: [Force],
  extreme: Extreme,
) -> Bool {
  every case in combination.cases { covers_case(force, case, forces, extreme) }
}

pub spec fn is_from(contribution: Contribution, slot: Slot) -> Bool {
  slot.terms.has(contribution.term) and slot.is_optional == contribution.is_optional
}

// It's the load's factored force, with a factor and a direction that its term allows.
spec fn is_allowed(each: Contribution, forces: [Force], extreme: Extreme) -> Bool {
  factor = if each.is_reversed { -each.factor.units } else { each.factor.units }
  (factor == each.term.factor.units or each.term.min_factor?.units == factor)
    and (each.term.is_reversible or not each.is_reversed)
    and is_rounded_toward(extreme, each.amount.units, exact(each.term, each.factor.units, forces))
}

// It's allowed, and if the load is optional then it makes the extreme worse.
pub spec fn is_warranted(contribution: Contribution, forces: [Force], extreme: Extreme) -> Bool {
  is_allowed(contribution, forces, extreme)
    and (not contribution.is_optional or toward(extreme, contribution.amount.units) > 0)
}

pub spec fn is_served(
  slot: Slot,
  contributions: [Contribution],
  forces: [Force],
  extreme: Extreme,
) -> Bool {
  every term in slot.terms {
    reach(term, forces, extreme) <= 0 or any each in contributions {
      is_from(each, slot)
        and reach(term, forces, extreme) <= toward(extreme, each.amount.units * 10_000)
    }
  }
}

// ## A case's contributions

// Applies the term in the worst way that it allows. Its full factor and its own direction win a
// tie.
fn Term.worst(self, forces: [Force], extreme: Extreme, is_optional: Bool) -> Contribution {
  claim result.term == self and result.is_optional == is_optional
  claim is_allowed(result, forces, extreme)
  claim toward(extreme, result.amount.units) == rounded(reach(self, forces, extreme))

  force = forces[@load]
  full = Contribution {
    term: self,
    is_optional,
    factor: @factor,
    is_reversed: false,
    amount: factored(force, @factor, extreme),
  }

  // A load that may be reversed never needs its minimum, since it's at least as bad in full.
  factor: Factor = if @is_reversible { -@factor } else { @min_factor else return full }
  amount = factored(force, factor, extreme)
  if extreme.severity(amount) <= extreme.severity(full.amount) { return full }
  Contribution { ..full, factor, is_reversed: @is_reversible, amount }
}

// Of two terms that are equally bad, the first is chosen.
fn Slot.worst(self, forces: [Force], extreme: Extreme) -> Contribution? {
  claim @is_optional or result is not none
  claim if result is some(chosen) {
    is_from(chosen, self) and is_warranted(chosen, forces, extreme)
  }

  claim toward(extreme, result?.amount.units else 0) == reach_of_slot(self, forces, extreme)

  if not @is_optional { return @terms[0].worst(forces, extreme, is_optional: false) }

  var worst: Contribution? = none, to_beat = 0
  for at, term in @terms {
    // `to_beat` is how bad the chosen term is, and no earlier term reaches further.
    invariant if worst is some(chosen) {
      is_from(chosen, self)
        and is_warranted(chosen, forces, extreme)
        and to_beat == toward(extreme, chosen.amount.units)
    } else {
      to_beat == 0
    }

    invariant to_beat == rounded(furthest(@terms[..at], forces, extreme))

    applied = term.worst(forces, extreme, is_optional: true)
    if extreme.severity(applied.amount) > to_beat {
      worst = applied
      to_beat = extreme.severity(applied.amount)
    }
  }

  worst
}

// The slots don't affect each other, so the worst of each makes the worst of the whole.
pub fn Case.worst(self, forces: [Force], extreme: Extreme) -> Figure {
  claim toward(extreme, result.force.units) == reach_of_slots(@slots, forces, extreme)
  claim every each in result.contributions { is_warranted(each, forces, extreme) }
  claim every each in result.contributions {
    any slot in @slots { is_from(each, slot) }
  }

  // Every load that isn't optional is there.
  claim every slot in @slots {
    slot.is_optional or any each in result.contributions { is_from(each, slot) }
  }

  // A load that would make it worse is there, or else one from its slot that's at least as bad.
  claim every slot in @slots { is_served(slot, result.contributions, forces, extreme) }

  // Loads that exclude each other never appear together, and no load appears twice.
  claim every later in 0..result.contributions.size {
    every earlier in 0..later {
      result.contributions[earlier].term.group != result.contributions[later].term.group
    }
  }

  var force: Amount = 0, contributions = List<Contribution>()
  contributions.reserve(@slots.size)
  for at, slot in @slots {
    invariant every each in contributions {
      any done in 0..at { is_from(each, @slots[done]) }
    }

    invariant every done in @slots[..at] { is_served(done, contributions, forces, extreme) }

    chosen = slot.worst(forces, extreme) else continue
    force += chosen.amount
    contributions.push(chosen)
  }

  Figure { force, contributions }
}

// ## The search
// It needs only each case's force, and finds that much faster without choosing the contributions.

// How bad the term is at its worst, with nothing rounded, in ten-millionths.
pub fn Term.exact_severity(self, forces: [Force], extreme: Extreme) -> Int {
  claim result == reach(self, forces, extreme)

  force = extreme.severity(forces[@load])
  full = force * @factor.units
  if @is_reversible { return max(full, -full) }
  least = @min_factor else return full
  max(full, force * least.units)
}

// Rounding never makes a lesser product the worse one, so only the worst is rounded.
fn Slot.severity(self, forces: [Force], extreme: Extreme) -> Int {
  claim result == reach_of_slot(self, forces, extreme)

  if not @is_optional {
    return round_severity(@terms[0].exact_severity(forces, extreme))
  }

  var worst = 0
  for term in @terms { worst = max(worst, term.exact_severity(forces, extreme)) }
  round_severity(worst)
}

fn Case.total(self, forces: [Force], extreme: Extreme) -> Total {
  claim toward(extreme, result.units) == reach_of_slots(@slots, forces, extreme)
  claim covers_case(result, self, forces, extreme)

  var severity = 0
  for slot in @slots { severity += slot.severity(forces, extreme) }
  Amount.units(if extreme == :high { severity } else { -severity })
}

// A combination's extreme, and the position of the case that gives it.
pub data Lead { case: Size, force: Total }

// Of two actions that are equally bad, the first leads.
pub fn Combination.worst(self, forces: [Force], extreme: Extreme) -> Lead {
  claim result.case < @cases.size
  claim toward(extreme, result.force.units)
    == reach_of_slots(@cases[result.case].slots, forces, extreme)
  claim covers(result.force, self, forces, extreme)
  claim every at, case in @cases {
    margin = toward(extreme, result.force.units) - reach_of_slots(case.slots, forces, extreme)
    if at < result.case { margin > 0 } else { margin >= 0 }
  }

  var lead = Lead { case: 0, force: @cases[0].total(forces, extreme) }
  for at in 1..@cases.size {
    force = @cases[at].total(forces, extreme)
    if extreme.severity(force) > extreme.severity(lead.force) { lead = Lead { case: at, force } }
  }

  lead
}

// An extreme, and the position of the combination that's responsible for it.
pub data Peak { combination: Size, force: Total }

// Of two combinations that are equally bad, the first governs.
pub fn governing(combinations: [Combination], forces: [Force], extreme: Extreme) -> Peak {
  require not combinations.is_empty()
  claim result.combination < combinations.size
  claim result.force == combinations[result.combination].worst(forces, extreme).force
  claim every combination in combinations { covers(result.force, combination, forces, extreme) }
  claim every at, combination in combinations {
    margin = toward(extreme, result.force.units - combination.worst(forces, extreme).force.units)
    if at < result.combination { margin > 0 } else { margin >= 0 }
  }

  var peak = Peak { combination: 0, force: combinations[0].worst(forces, extreme).force }
  for at in 1..combinations.size {
    force = combinations[at].worst(forces, extreme).force
    if extreme.severity(force) > extreme.severity(peak.force) {
      peak = Peak { combination: at, force }
    }
  }

  peak
}
