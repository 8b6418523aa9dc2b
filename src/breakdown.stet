// Shows how a combination's figure is made up, so that a checker can redo it by hand.
import json { Json }
import ./amounts { Extreme, Factor, Factored, Force, Total, factored }
import ./envelope { Combination }
import ./names { Name }

// `amount` is `force` times `factor`.
pub data Part { load: Name, force: Force, factor: Factor, amount: Factored }

pub type Reason = does_not_worsen | excluded_by_another
pub data LeftOut { load: Name, reason: Reason }

pub data Breakdown is Json {
  combination: Text,
  force: Total,
  contributions: List<Part>,
  left_out: List<LeftOut>,
}

// `loads` and `forces` are in the plan's order.
pub fn of(combination: Combination, loads: [Name], forces: [Force], extreme: Extreme) -> Breakdown {
  claim result.force == combination.worst(forces, extreme).force
  claim result.force.units == result.contributions.sum(part => part.amount.units)

  figure = combination.worst(forces, extreme)
  contributions = figure.contributions.map(each => {
    Part {
      load: loads[each.term.load],
      force: forces[each.term.load],
      factor: each.term.factor,
      amount: each.amount,
    }
  })

  var left_out = List<LeftOut>()
  for slot in combination.slots {
    for term in slot.terms {
      if figure.contributions.any(each => each.term == term) { continue }
      worsens = extreme.severity(factored(forces[term.load], term.factor, extreme)) > 0
      left_out.push(LeftOut {
        load: loads[term.load],
        reason: if worsens { :excluded_by_another } else { :does_not_worsen },
      })
    }
  }

  Breakdown { combination: combination.name, force: figure.force, contributions, left_out }
}
