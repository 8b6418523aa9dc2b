// Compares two revisions of a bridge, member by member or point by point.
import error
import json { Json }
import server/db { Tx }
import server/http { SignedIn, WithSlashes }
import server/verbs { Verbs }
import ./differences { Differences }
import ./figures { MemberInputs }
import ./members { Member }
import ./points { Checked }
import ./revisions { Revision }

pub fn add_routes(edit router: http.Router<Text>) {
  router.with(revisions.large_options, large => {
    large.query("GET /bridges/:bridge/comparison", compare_revisions)
    large.read("GET /bridges/:bridge/comparison/:member*", compare_member)
  })
}

// The numbers of the two revisions.
data Between is http.Query { before: Int, after: Int }

data Comparison is Json { before: Revision, after: Revision, members: Differences<Member> }

fn compare_revisions(_: SignedIn<Text>, edit tx: Tx, bridge: Int, between: Between) -> Comparison {
  Comparison {
    before: revisions.find(edit tx, bridge, between.before),
    after: revisions.find(edit tx, bridge, between.after),
    members: differences.of_members(
      revisions.ranked_members(edit tx, bridge, between.before),
      revisions.ranked_members(edit tx, bridge, between.after),
    ),
  }
}

data MemberComparison is Json { points: Differences<Checked> }

fn compare_member(
  _: SignedIn<Text>,
  request: http.Request,
  bridge: Int,
  member: WithSlashes,
  between: Between,
) -> MemberComparison {
  before = figures.find_member(bridge, between.before, member.text)
  after = figures.find_member(bridge, between.after, member.text)
  if before is none and after is none { fail error.not_found() }

  request.compute(() => MemberComparison {
    points: differences.of_points(points_of(before), points_of(after)),
  })
}

fn points_of(member: MemberInputs?) -> List<Checked> {
  found = member else return []
  found.rework().assessed.points
}
