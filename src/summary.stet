// Works out a revision's summary from what was uploaded. The claims here join the other modules',
// so they go from the analyst's rows and combinations to the verdicts.
import sql { Row }
import ./arrangements { is_within_capacity }
import ./gather { Gathered, Place, capacity_is_at, force_is_at, is_as_uploaded, is_named, place_of }
import ./members { Assessed, Member }
import ./names { Name }
import ./plan { Plan }
import ./points { Point, is_complete }
import ./saved_lines { SavedLines }
import ./sheets { SavedCapacity, SavedForce }
import ./written { Written, is_used }

pub data Inputs { written: Written, capacities: List<SavedCapacity>, forces: List<SavedForce> }

// How many members have each status, and how many points lack a result.
pub data Counts is Row { failing: Int, incomplete: Int, passing: Int, incomplete_points: Int }

pub type Summary {
  pub readonly ranked: List<Member>,
  pub readonly counts: Counts,
  pub readonly unused_loads: List<Name>,
}
  claim every member in @ranked { member.own_status() == member.status }
  claim @counts.failing == @ranked.count(member => member.status == :failing)
  claim @counts.incomplete == @ranked.count(member => member.status == :incomplete)
  claim @counts.passing == @ranked.count(member => member.status == :passing)
  claim @counts.incomplete_points == @ranked.sum(member => member.incomplete_points)

// ## What the claims mean

spec fn Inputs.names(self, place: Place) -> Bool { is_named(place, @capacities, @forces) }

// There's a row of capacities for this place, and a force for each load that a combination uses.
spec fn Inputs.has_results_at(self, place: Place) -> Bool {
  (any saved in @capacities { capacity_is_at(saved, place) }) and every load: Name {
    if is_used(load, @written.combinations) {
      any saved in @forces { force_is_at(saved, place) and saved.row.load == load }
    }
  }
}

// No loads that may act together go past the capacity that was uploaded for this place.
spec fn Inputs.is_safe_at(self, place: Place) -> Bool {
  any point: Point {
    is_as_uploaded(point, place, @capacities, @forces) and is_within_capacity(point, @written)
  }
}

// Each of the member's points has just what the rows give for it.
spec fn Inputs.gave(self, found: Gathered) -> Bool {
  every point in found.points {
    is_as_uploaded(point, place_of(found.name, point), @capacities, @forces)
  }
}

// The line has no gaps just if the rows have none, and passes only if they're within capacity.
spec fn Inputs.bear_out(self, line: Member, found: Gathered) -> Bool {
  line.name == found.name
    and line.incomplete_points >= 0
    and (line.incomplete_points == 0)
      == (every point in found.points { @has_results_at(place_of(found.name, point)) })
    and if line.status == :passing {
      every point in found.points { @is_safe_at(place_of(found.name, point)) }
    }
}

// ## Working it out

pub fn of(inputs: Inputs) -> Summary {
  // It lists just the members that the rows name, each once, in rank order.
  claim every name: Name {
    if succeeds {
      (any member in result.ranked { member.name == name })
        == any place: Place { place.member == name and inputs.names(place) }
    }
  }

  claim if succeeds { result.ranked.all_distinct(member => member.name) }
  claim if succeeds {
    members.is_ranked(result.ranked) and members.ties_go_by_name(result.ranked)
  }

  // A member with missing results is never shown as passing, and nor is one that's over capacity.
  claim if succeeds {
    every member in result.ranked {
      every place: Place {
        if member.status == :passing and place.member == member.name and inputs.names(place) {
          inputs.has_results_at(place) and inputs.is_safe_at(place)
        }
      }
    }
  }

  // A summary can be signed just if this count is 0.
  claim if succeeds {
    (result.counts.incomplete_points == 0) == every place: Place {
      if inputs.names(place) { inputs.has_results_at(place) }
    }
  }

  // It's refused only for its combinations or its rows, and each line comes from its own points.
  claim if Plan.new(inputs.written) returns plan
      and gather.by_member(inputs.capacities, inputs.forces) returns gathered {
    succeeds
      and result.unused_loads == gather.unused_loads(inputs.forces, plan)
      and every member in result.ranked {
        any each in gathered {
          member == members.assess(each.name, each.points, plan).member
        }
      }
  }

  plan = Plan.new(inputs.written)
  gathered = gather.by_member(inputs.capacities, inputs.forces)
  all = gathered.map(each => members.assess(each.name, each.points, plan).member)
  prove every at, each in gathered { inputs.bear_out(all[at], each) } by {
    verdict_is_true_of_rows(each, plan, inputs)
  }

  ranked = members.ranked(all)
  prove every at, each in gathered { all[at].name == each.name }
  prove members.is_by_name(all)
  prove all.all_distinct(member => member.name)
  prove every member in ranked {
    any at in 0..gathered.size { all[at] == member }
  }

  prove every each in gathered { inputs.names(place_of(each.name, each.points[0])) }

  prove every member in ranked {
    any place: Place { place.member == member.name and inputs.names(place) }
  }

  prove every member in all { ranked.has(member) }
  prove (ranked.sum(member => member.incomplete_points) == 0)
    == every member in ranked { member.incomplete_points == 0 }
  Summary {
    counts: Counts {
      failing: ranked.count(member => member.status == :failing),
      incomplete: ranked.count(member => member.status == :incomplete),
      passing: ranked.count(member => member.status == :passing),
      incomplete_points: ranked.sum(member => member.incomplete_points),
    },
    ranked,
    unused_loads: gather.unused_loads(inputs.forces, plan),
  }
}

// What a member's verdict says about the rows that were uploaded for it.
proof fn verdict_is_true_of_rows(found: Gathered, plan: Plan, inputs: Inputs) {
  require plan.follows(inputs.written), inputs.gave(found), not found.points.is_empty()
  claim if members.assess(found.name, found.points, plan) returns assessed {
    inputs.bear_out(assessed.member, found)
  }

  prove every point in found.points {
    is_complete(point, plan) == inputs.has_results_at(place_of(found.name, point))
  }

  prove every point in found.points {
    if points.is_safe(point, plan) { is_within_capacity(point, inputs.written) }
  } by {
    arrangements.safe_is_within_capacity(point, plan, inputs.written)
  }
}

// ## One effect

spec fn has_effect(found: Gathered, effect: Str) -> Bool {
  any point in found.points { point.effect == effect }
}

// The member has all of its results, and is within capacity, in every effect.
spec fn Inputs.passes(self, member: Name) -> Bool {
  every place: Place {
    if place.member == member and @names(place) { @has_results_at(place) and @is_safe_at(place) }
  }
}

spec fn is_line_of(line: Member, effect: Str, found: Gathered, plan: Plan) -> Bool {
  assessed = members.assess(found.name, found.points, plan)
  line.name == found.name
    and members.is_line_for(line, effect, assessed.points)
    and members.has_status_in(line, assessed.member)
}

// Ranks the members that have this effect. A revision doesn't keep each effect's share, so each is
// worked out again, and has to give the line that's `saved` for it.
pub fn of_effect(inputs: Inputs, effect: Str, saved: [Member]) -> List<Member> {
  // Every member that has the effect is listed once, and no other is.
  claim every name: Name {
    if succeeds {
      (any line in result { line.name == name }) == any place: Place {
        place.member == name and place.effect == effect and inputs.names(place)
      }
    }
  }

  claim if succeeds { result.all_distinct(line => line.name) }
  claim if succeeds {
    members.is_ranked(result) and members.ties_go_by_name(result)
  }

  // A member with missing results in any effect is never shown as passing, and nor is one that's
  // over capacity in any.
  claim if succeeds {
    every line in result { line.status != :passing or inputs.passes(line.name) }
  }

  // It's refused only if the revision would be, and each line comes from its own list of points.
  claim if Plan.new(inputs.written) returns plan
      and gather.by_member(inputs.capacities, inputs.forces) returns gathered {
    succeeds and every line in result {
      any each in gathered { is_line_of(line, effect, each, plan) }
    }
  }

  plan = Plan.new(inputs.written)
  gathered = gather.by_member(inputs.capacities, inputs.forces)
  lines = lines_for(effect, gathered, plan, SavedLines(saved))
  ranked = members.ranked(lines)
  prove every each in gathered {
    if members.assess(each.name, each.points, plan) returns whole
        and whole.member.status == :passing {
      inputs.passes(each.name)
    }
  } by {
    pass_is_true_of_rows(each, gathered, plan, inputs)
  }

  prove every line in ranked { lines.has(line) }
  prove every line in ranked {
    any place: Place {
      place.member == line.name and place.effect == effect and inputs.names(place)
    }
  }

  ranked
}

// Returns a line for each member that has the effect.
fn lines_for(effect: Str, gathered: [Gathered], plan: Plan, saved: SavedLines) -> List<Member> {
  proved require gather.is_in_order(gathered)
  claim members.is_by_name(result)
  claim every line in result {
    any each in gathered {
      has_effect(each, effect)
        and members.assess(each.name, each.points, plan) returns _
        and is_line_of(line, effect, each, plan)
    }
  }

  claim every each in gathered {
    if has_effect(each, effect) {
      any line in result { line.name == each.name }
    }
  }

  var lines = List<Member>()
  for at, each in gathered {
    invariant members.is_by_name(lines)
    invariant every line in lines {
      every later in gathered[at..] { line.name < later.name }
    }

    if not each.points.any(point => point.effect == effect) { continue }
    whole = saved.get(each.name) else panic("each member has a saved result")
    assessed = saved_lines.reassess(each, plan, whole)
    lines.push(assessed.for_effect(effect) else panic("one of its points has the effect"))
  }

  lines
}

// A member that passes does so at every place that the rows name for it.
proof fn pass_is_true_of_rows(found: Gathered, gathered: [Gathered], plan: Plan, inputs: Inputs) {
  require plan.follows(inputs.written), gather.is_in_order(gathered)
  require gathered.has(found), inputs.gave(found)
  require every place: Place {
    if inputs.names(place) { gather.has_place(gathered, place) }
  }

  claim if members.assess(found.name, found.points, plan) returns whole
      and whole.member.status == :passing {
    inputs.passes(found.name)
  }

  verdict_is_true_of_rows(found, plan, inputs)
  prove every place: Place {
    if place.member == found.name and inputs.names(place) {
      any point in found.points { place_of(found.name, point) == place }
    }
  }
}
