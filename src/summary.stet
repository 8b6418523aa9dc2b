// Works out a revision's summary from what was uploaded. The claims here join the other modules',
// so they go from the analyst's rows and combinations to the verdicts.
import sql { Row }
import ./arrangements { is_within_capacity }
import ./gather { Gathered, Place, capacity_is_at, force_is_at, is_as_uploaded, is_named }
import ./members { Member }
import ./names { Name }
import ./plan { Plan, Written, is_used }
import ./points { Point, is_complete }
import ./sheets { SavedCapacity, SavedForce }

pub data Inputs { written: Written, capacities: List<SavedCapacity>, forces: List<SavedForce> }

// How many members have each status, and how many points lack a result.
pub data Counts is Row { failing: Int, incomplete: Int, passing: Int, incomplete_points: Int }

pub type Summary {
  pub readonly ranked: List<Member>,
  pub readonly counts: Counts,
  pub readonly unused_loads: List<Name>,
}
  claim every member in @ranked { member.own_status() == member.status }
  claim @counts.failing == @ranked.count(member => member.status == :failing)
  claim @counts.incomplete == @ranked.count(member => member.status == :incomplete)
  claim @counts.passing == @ranked.count(member => member.status == :passing)
  claim @counts.incomplete_points == @ranked.sum(member => member.incomplete_points)

// ## What the claims mean

spec fn Inputs.names(self, place: Place) -> Bool { is_named(place, @capacities, @forces) }

// There's a row of capacities for this place, and a force for each load that a combination uses.
spec fn Inputs.has_results_at(self, place: Place) -> Bool {
  (any saved in @capacities { capacity_is_at(saved, place) }) and every load: Name {
    if is_used(load, @written.combinations) {
      any saved in @forces { force_is_at(saved, place) and saved.row.load == load }
    }
  }
}

// No loads that may act together go past the capacity that was uploaded for this place.
spec fn Inputs.is_safe_at(self, place: Place) -> Bool {
  any point: Point {
    is_as_uploaded(point, place, @capacities, @forces) and is_within_capacity(point, @written)
  }
}

// ## Working it out

pub fn of(inputs: Inputs) -> Summary {
  // It lists just the members that the rows name, each once, in rank order.
  claim every name: Name {
    if succeeds {
      (any member in result.ranked { member.name == name })
        == any place: Place { place.0 == name and inputs.names(place) }
    }
  }

  claim if succeeds { result.ranked.all_distinct(member => member.name) }
  claim if succeeds {
    members.is_ranked(result.ranked) and members.ties_go_by_name(result.ranked)
  }

  // A member with missing results is never shown as passing, and nor is one that's over capacity.
  claim if succeeds {
    every member in result.ranked {
      every place: Place {
        if member.status == :passing and place.0 == member.name and inputs.names(place) {
          inputs.has_results_at(place) and inputs.is_safe_at(place)
        }
      }
    }
  }

  // A summary can be signed just if this count is 0.
  claim if succeeds {
    (result.counts.incomplete_points == 0) == every place: Place {
      if inputs.names(place) { inputs.has_results_at(place) }
    }
  }

  // It's refused only for its combinations or its rows, and each line comes from its own points.
  claim if Plan.new(inputs.written) returns plan
      and gather.by_member(inputs.capacities, inputs.forces) returns gathered {
    succeeds
      and result.unused_loads == gather.unused_loads(inputs.forces, plan)
      and every member in result.ranked {
        any each in gathered {
          member == members.assess(each.name, each.points, plan).member
        }
      }
  }

  plan = Plan.new(inputs.written)
  gathered = gather.by_member(inputs.capacities, inputs.forces)
  all = gathered.map(each => member_of(each, plan, inputs))
  ranked = members.ranked(all)
  prove every at, each in gathered { all[at].name == each.name }
  prove members.is_by_name(all)
  prove all.all_distinct(member => member.name)
  prove every member in ranked {
    any at in 0..gathered.size { all[at] == member }
  }

  prove every each in gathered {
    inputs.names((each.name, each.points[0].effect, each.points[0].position))
  }

  prove every member in ranked {
    any place: Place { place.0 == member.name and inputs.names(place) }
  }

  prove every member in all { ranked.has(member) }
  prove (ranked.sum(member => member.incomplete_points) == 0)
    == every member in ranked { member.incomplete_points == 0 }
  Summary {
    counts: Counts {
      failing: ranked.count(member => member.status == :failing),
      incomplete: ranked.count(member => member.status == :incomplete),
      passing: ranked.count(member => member.status == :passing),
      incomplete_points: ranked.sum(member => member.incomplete_points),
    },
    ranked,
    unused_loads: gather.unused_loads(inputs.forces, plan),
  }
}

fn member_of(found: Gathered, plan: Plan, inputs: Inputs) -> Member {
  proved require plan.follows(inputs.written)
  proved require every point in found.points {
    is_as_uploaded(
      point,
      (found.name, point.effect, point.position),
      inputs.capacities,
      inputs.forces,
    )
  }

  claim result == members.assess(found.name, found.points, plan).member
  claim result.name == found.name and result.incomplete_points >= 0
  claim (result.incomplete_points == 0) == every point in found.points {
    inputs.has_results_at((found.name, point.effect, point.position))
  }

  claim if result.status == :passing {
    every point in found.points {
      inputs.is_safe_at((found.name, point.effect, point.position))
    }
  }

  prove every point in found.points {
    is_complete(point, plan) == inputs.has_results_at((found.name, point.effect, point.position))
  }

  prove every point in found.points {
    if points.is_safe(point, plan) { is_within_capacity(point, inputs.written) }
  } by {
    arrangements.safe_is_within_capacity(point, plan, inputs.written)
  }

  members.assess(found.name, found.points, plan).member
}

// ## One effect

// Ranks the members that have this effect. A revision doesn't keep each effect's share, so each is
// worked out again, and has to give the line that's `saved` for it.
pub fn of_effect(inputs: Inputs, effect: Str, saved: [Member]) -> List<Member> {
  plan = Plan.new(inputs.written)
  gathered = gather.by_member(inputs.capacities, inputs.forces)
  var saved_at = Map<Name, Int>()
  for at, member in saved { saved_at.put(member.name, at) }

  var lines = List<Member>()
  for each in gathered {
    if not each.points.any(point => point.effect == effect) { continue }
    assessed = members.assess(each.name, each.points, plan)
    at = saved_at.get(each.name) else panic("each member has a saved result")
    if assessed.member != saved[at] { panic("a member's uploads no longer give its saved result") }
    lines.push(assessed.for_effect(effect) else panic("one of its points has the effect"))
  }

  members.ranked(lines)
}
