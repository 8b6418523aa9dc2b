// Compares two revisions of a bridge, member by member or point by point.
import error
import json { Json }
import server/db
import server/http { SignedIn, WithSlashes }
import server/verbs { Verbs }
import ./api
import ./aspects { Basis }
import ./differences { AllMembers, Differences, MemberPoints }
import ./figures
import ./gather
import ./members { Member }
import ./plan { Plan }
import ./points { Checked }
import ./revisions { Revision }
import ./uploads

pub fn add_routes(edit router: http.Router<Text>) {
  router.with(api.large_options, large => {
    large.read("GET /bridges/:bridge/comparison", compare_revisions)
    large.read("GET /bridges/:bridge/comparison/:member*", compare_member)
  })
}

// The numbers of the two revisions.
data Between is http.Query { before: Int, after: Int }

data Comparison is Json { before: Revision, after: Revision, members: Differences<Member> }

fn compare_revisions(
  _: SignedIn<Text>,
  request: http.Request,
  bridge: Int,
  between: Between,
) -> Comparison {
  (before, after) = db.snapshot(tx => {
    (
      revisions.find(edit tx, bridge, between.before),
      revisions.find(edit tx, bridge, between.after),
    )
  })

  // Rows take more memory than the points that they give, so it holds one revision's at a time, and
  // reads the summaries last.
  (from, to) = (basis_of(request, bridge, before), basis_of(request, bridge, after))
  was = AllMembers { ranked: ranked_members(bridge, before), basis: from }
  now = AllMembers { ranked: ranked_members(bridge, after), basis: to }
  Comparison { before, after, members: request.compute(() => differences.of_members(was, now)) }
}

fn basis_of(request: http.Request, bridge: Int, revision: Revision) -> Basis {
  inputs = db.snapshot(tx => uploads.load(edit tx, bridge, revision.uploads))
  request.compute(() => Basis {
    plan: Plan.new(inputs.written),
    points: gather.by_place(inputs.capacities, inputs.forces),
  })
}

fn ranked_members(bridge: Int, revision: Revision) -> List<Member> {
  db.snapshot(tx => revisions.ranked_members(edit tx, bridge, revision.number))
}

data MemberComparison is Json { points: Differences<Checked> }

fn compare_member(
  _: SignedIn<Text>,
  request: http.Request,
  bridge: Int,
  member: WithSlashes,
  between: Between,
) -> MemberComparison {
  before = points_of(request, bridge, between.before, member.text)
  after = points_of(request, bridge, between.after, member.text)
  if before.checked.is_empty() and after.checked.is_empty() { fail error.not_found() }

  request.compute(() => MemberComparison {
    points: differences.of_points(member.text, before, after),
  })
}

// A member that isn't in the revision has none.
fn points_of(request: http.Request, bridge: Int, number: Int, member: Str) -> MemberPoints {
  found = figures.load_member(bridge, number, member) else return MemberPoints {}
  request.compute(() => MemberPoints {
    checked: found.rework().assessed.points,
    uploaded: gather.by_place(found.inputs.capacities, found.inputs.forces),
  })
}
