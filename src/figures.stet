// Drills into a summary's figures: from a member to its points, and from a point to its loads.
import error
import json { Json }
import server/db
import server/http { SignedIn, WithSlashes }
import server/verbs { Verbs }
import ./amounts { Capacity, Extreme, Force, Position, Total }
import ./api
import ./breakdown { Breakdown }
import ./envelope
import ./gather { Place, is_as_uploaded, place_of }
import ./members { Assessed, Member }
import ./names { Name }
import ./plan { Plan }
import ./points { Checked, Point, Worst, are_forces_of }
import ./revisions
import ./saved_lines
import ./summary { Inputs }
import ./uploads
import ./written { Written }

pub fn add_routes(edit router: http.Router<Text>) {
  router.with(api.large_options, large => {
    large.read("GET /bridges/:bridge/revisions/:number/members/:member*", show_member)
    large.read(
      "GET /bridges/:bridge/revisions/:number/members/:member*/:effect*/:position",
      show_point,
    )
  })
}

// ## A member

// A member's line in a revision's summary, and its own rows of that revision's uploads.
pub data MemberInputs { saved_line: Member, inputs: Inputs }

pub fn load_member(bridge: Int, number: Int, name: Str) -> MemberInputs? {
  db.snapshot(tx => {
    sources = revisions.find(edit tx, bridge, number).uploads
    saved_line = revisions.find_saved_line(edit tx, bridge, number, name) else return none
    MemberInputs { saved_line, inputs: uploads.load(edit tx, bridge, sources, only: name) }
  })
}

pub data Reworked { plan: Plan, points: List<Point>, assessed: Assessed }

pub fn MemberInputs.rework(self) -> Reworked {
  claim if succeeds {
    result.assessed.member == @saved_line and result.plan.follows(@inputs.written)
  }

  claim if succeeds {
    not result.points.is_empty()
      and result.assessed == members.assess(@saved_line.name, result.points, result.plan)
  }

  claim if succeeds {
    gather.points_are_in_order(result.points) and every point in result.points {
      is_as_uploaded(point, place_of(@saved_line.name, point), @inputs.capacities, @inputs.forces)
    }
  }

  plan = Plan.new(@inputs.written)
  found = gather.by_member(@inputs.capacities, @inputs.forces)
  [only] = found else panic("a member has rows in its revision's uploads")
  assessed = saved_lines.reassess(only, plan, @saved_line)
  Reworked { plan, points: only.points, assessed }
}

fn show_member(
  _: SignedIn<Text>,
  request: http.Request,
  bridge: Int,
  number: Int,
  member: WithSlashes,
) -> Assessed {
  found = error.found(load_member(bridge, number, member.text))
  request.compute(() => found.rework().assessed)
}

// ## A point

data TracedCapacity { positive: Capacity, negative: Capacity, upload: Int, line: Int }
data TracedForce { load: Name, force: Force, upload: Int, line: Int }
data Candidate { combination: Text, high: Total, low: Total }

// If a force is missing, there's no high or low, and `combinations` is empty.
data PointDetail {
  point: Checked,
  capacity: TracedCapacity?,
  forces: List<TracedForce>,
  missing_loads: List<Name>,
  high: Breakdown? = none,
  low: Breakdown? = none,
  combinations: List<Candidate> = [],
}

PointDetail is Json { writes_null = true }

// Names a combination to break down, in place of those that govern.
data Choice is http.Query { combination: Text? = none }

fn show_point(
  _: SignedIn<Text>,
  request: http.Request,
  bridge: Int,
  number: Int,
  member: WithSlashes,
  effect: WithSlashes,
  position: Position,
  choice: Choice,
) -> PointDetail {
  found = error.found(load_member(bridge, number, member.text))
  request.compute(() => point_detail(found, effect.text, position, choice.combination))
}

// The breakdown for this extreme has that figure's force and combination.
spec fn PointDetail.shows(self, extreme: Extreme, worst: Worst) -> Bool {
  shown = if extreme is :high { @high } else { @low }
  shown?.force == worst.force and shown?.combination == worst.combination
}

// If the summary has a figure at this point, it's the one that's broken down.
spec fn PointDetail.agrees_with(self, member: Member) -> Bool {
  (if member.governing is some(usage)
      and usage.effect == @point.effect
      and usage.worst.position == @point.position {
    @shows(usage.extreme, usage.worst)
  })
    and every each in member.effects {
      if each.effect == @point.effect and each.range is some(range) {
        (range.high.position != @point.position or @shows(:high, range.high))
          and (range.low.position != @point.position or @shows(:low, range.low))
      }
    }
}

spec fn is_explained(shown: Breakdown, written: Written, point: Point, extreme: Extreme) -> Bool {
  any source in written.combinations { shown.explains(source, written.exclusive, point, extreme) }
}

fn point_detail(
  member: MemberInputs,
  effect: Str,
  position: Position,
  chosen: Str?,
) -> PointDetail {
  claim if succeeds {
    result.point.effect == effect and result.point.position == position
  }

  claim if succeeds and chosen is none { result.agrees_with(member.saved_line) }
  claim if succeeds {
    match (result.point.range, chosen) {
      (none, _) => result.high is none and result.low is none
      (some(range), none) => result.shows(:high, range.high) and result.shows(:low, range.low)
      (some(_), some(name)) => result.high?.combination == name and result.low?.combination == name
    }
  }

  // The breakdowns are of the forces that were uploaded for this point.
  claim if succeeds and result.high is some(high) and result.low is some(low) {
    any point: Point {
      is_as_uploaded(
        point,
        Place { member: member.saved_line.name, effect: result.point.effect, position },
        member.inputs.capacities,
        member.inputs.forces,
      )
        and is_explained(high, member.inputs.written, point, :high)
        and is_explained(low, member.inputs.written, point, :low)
    }
  }

  reworked = member.rework()
  at = error.found(
    reworked.points.find_where(point => point.effect == effect and point.position == position)
  )
  (plan, point) = (reworked.plan, reworked.points[at])
  var detail = PointDetail {
    point: reworked.assessed.points[at],
    capacity: member.inputs.capacities
      .first_where(each => each.row.effect == effect and each.row.position == position)
      .map(each => TracedCapacity {
        positive: each.row.positive,
        negative: each.row.negative,
        upload: each.upload_id,
        line: each.line,
      }),
    forces: member.inputs.forces
      .filter(each => each.row.effect == effect and each.row.position == position)
      .map(each => TracedForce {
        load: each.row.load,
        force: each.row.force,
        upload: each.upload_id,
        line: each.line,
      }),
    missing_loads: plan.loads.filter(load => not point.forces.has(load)),
  }

  prove detail.point == point.check(plan)
  prove every other in reworked.assessed.points {
    if other.effect == effect and other.position == position { other == detail.point }
  }

  prove members.has_figures_of(member.saved_line, reworked.assessed.points)
  forces = point.forces_for(plan) else return detail
  detail.high = break_down(plan, forces, :high, chosen)
  detail.low = break_down(plan, forces, :low, chosen)
  detail.combinations = plan.combinations.map(each => {
    Candidate {
      combination: each.name,
      high: each.worst(forces, :high).force,
      low: each.worst(forces, :low).force,
    }
  })

  detail
}

fn break_down(plan: Plan, forces: [Force], extreme: Extreme, chosen: Str?) -> Breakdown {
  claim every written: Written {
    every point: Point {
      if succeeds and plan.follows(written) and are_forces_of(forces, point, plan.loads) {
        is_explained(result, written, point, extreme)
      }
    }
  }

  claim if chosen is some(name) {
    if succeeds {
      result.combination == name
    } else {
      every each in plan.combinations { each.name != name }
    }
  } else {
    peak = envelope.governing(plan.combinations, forces, extreme)
    succeeds
      and result.force == peak.force
      and result.combination == plan.combinations[peak.combination].name
  }

  at = if chosen is some(name) {
    error.found(plan.combinations.find_where(each => each.name == name))
  } else {
    envelope.governing(plan.combinations, forces, extreme).combination
  }

  shown = breakdown.of(plan.combinations[at], plan.loads, forces, extreme)
  prove every written: Written {
    every point: Point {
      if plan.follows(written) and are_forces_of(forces, point, plan.loads) {
        shown.explains(written.combinations[at], written.exclusive, point, extreme)
      }
    }
  } by {
    breakdown.explains_what_was_written(
      plan.combinations[at],
      plan.loads,
      forces,
      extreme,
      written.combinations[at],
      written.exclusive,
      point,
    )
  }

  shown
}
