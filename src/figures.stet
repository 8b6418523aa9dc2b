// Drills into a summary's figures: from a member to its points, and from a point to its loads.
import error
import json { Json }
import server/db
import server/http { SignedIn, WithSlashes }
import server/verbs { Verbs }
import ./amounts { Capacity, Extreme, Force, Position, Total }
import ./breakdown { Breakdown }
import ./envelope
import ./gather
import ./members { Assessed, Member }
import ./names { Name }
import ./plan { Plan }
import ./points { Checked, Point }
import ./revisions
import ./summary { Inputs }
import ./uploads

pub fn add_routes(edit router: http.Router<Text>) {
  router.with(http.Options { time_limit: 2m, cpu: 2s }, large => {
    large.read("GET /bridges/:bridge/revisions/:number/members/:member*", show_member)
    large.read(
      "GET /bridges/:bridge/revisions/:number/members/:member*/:effect*/:position",
      show_point,
    )
  })
}

// ## A member

// A revision keeps only each member's result, so the detail is worked out again from its uploads.
pub data MemberInputs { result: Member, inputs: Inputs }

pub fn find_member(bridge: Int, number: Int, name: Str) -> MemberInputs? {
  db.snapshot(tx => {
    sources = revisions.find(edit tx, bridge, number).uploads
    saved = revisions.find_member(edit tx, bridge, number, name) else return none
    MemberInputs { result: saved, inputs: uploads.load(edit tx, bridge, sources, only: name) }
  })
}

pub data Reworked { plan: Plan, points: List<Point>, assessed: Assessed }

pub fn MemberInputs.rework(self) -> Reworked {
  plan = Plan.new(@inputs.written)
  found = gather.by_member(@inputs.capacities, @inputs.forces)
  [only] = found else panic("a member has rows in its revision's uploads")
  assessed = members.assess(only.name, only.points, plan)

  // It's better to show no detail than detail that disagrees with the summary.
  if assessed.member != @result { panic("a member's uploads no longer give its saved result") }
  Reworked { plan, points: only.points, assessed }
}

fn show_member(
  _: SignedIn<Text>,
  request: http.Request,
  bridge: Int,
  number: Int,
  member: WithSlashes,
) -> Assessed {
  saved = error.found(find_member(bridge, number, member.text))
  request.compute(() => saved.rework().assessed)
}

// ## A point

data TracedCapacity { positive: Capacity, negative: Capacity, upload: Int, line: Int }
data TracedForce { load: Name, force: Force, upload: Int, line: Int }
data Candidate { combination: Text, high: Total, low: Total }

// If a force is missing, there's no high or low, and `combinations` is empty.
data PointDetail {
  point: Checked,
  capacity: TracedCapacity?,
  forces: List<TracedForce>,
  missing_loads: List<Name>,
  high: Breakdown? = none,
  low: Breakdown? = none,
  combinations: List<Candidate> = [],
}

PointDetail is Json { writes_null = true }

// Names a combination to break down, in place of those that govern.
data Choice is http.Query { combination: Text? = none }

fn show_point(
  _: SignedIn<Text>,
  request: http.Request,
  bridge: Int,
  number: Int,
  member: WithSlashes,
  effect: WithSlashes,
  position: Position,
  choice: Choice,
) -> PointDetail {
  saved = error.found(find_member(bridge, number, member.text))
  request.compute(() => point_detail(saved, effect.text, position, choice.combination))
}

fn point_detail(saved: MemberInputs, effect: Str, position: Position, chosen: Str?) -> PointDetail {
  reworked = saved.rework()
  at = error.found(
    reworked.points.find_where(point => point.effect == effect and point.position == position)
  )
  (plan, point) = (reworked.plan, reworked.points[at])
  var detail = PointDetail {
    point: reworked.assessed.points[at],
    capacity: saved.inputs.capacities
      .first_where(each => each.row.effect == effect and each.row.position == position)
      .map(each => TracedCapacity {
        positive: each.row.positive,
        negative: each.row.negative,
        upload: each.upload_id,
        line: each.line,
      }),
    forces: saved.inputs.forces
      .filter(each => each.row.effect == effect and each.row.position == position)
      .map(each => TracedForce {
        load: each.row.load,
        force: each.row.force,
        upload: each.upload_id,
        line: each.line,
      }),
    missing_loads: plan.loads.filter(load => not point.forces.has(load)),
  }

  forces = point.forces_for(plan) else return detail
  detail.high = break_down(plan, forces, :high, chosen)
  detail.low = break_down(plan, forces, :low, chosen)
  detail.combinations = plan.combinations.map(each => {
    Candidate {
      combination: each.name,
      high: each.worst(forces, :high).force,
      low: each.worst(forces, :low).force,
    }
  })

  detail
}

fn break_down(plan: Plan, forces: [Force], extreme: Extreme, chosen: Str?) -> Breakdown {
  at = if chosen is some(name) {
    error.found(plan.combinations.find_where(each => each.name == name))
  } else {
    envelope.governing(plan.combinations, forces, extreme).combination
  }

  breakdown.of(plan.combinations[at], plan.loads, forces, extreme)
}
