// Compares two revisions of a bridge, member by member or point by point.
import error
import json { Json }
import server/db { Tx }
import server/http { SignedIn, WithSlashes }
import server/verbs { Verbs }
import ./figures { MemberInputs }
import ./members { Member }
import ./points { Checked, Share }
import ./revisions { Revision }

pub fn add_routes(edit router: http.Router<Text>) {
  // Two of the largest revisions, with long names, don't fit in the usual 256 MiB.
  router.with(http.Options { time_limit: 2m, cpu: 2s, memory: 1 << 30 }, large => {
    large.query("GET /bridges/:bridge/comparison", compare_revisions)
    large.read("GET /bridges/:bridge/comparison/:member*", compare_member)
  })
}

// `before` is none for something that was added, and `after` for something that was removed.
data Change<T> { before: T?, after: T?, share_change: Share? }
Change<T: Json> is Json { writes_null = true }

data Differences<T> { changes: List<Change<T>>, unchanged: Int }

// Lists the changes in the order of `after`, and then whatever was removed.
fn differences<T: Equal + Copy + Owned, K: Key + Copy + Owned>(
  before: [T],
  after: [T],
  key_of: fn(T) -> K,
  share_of: fn(T) -> Share?,
) -> Differences<T> {
  var unmatched = Map.of(before, item => (key_of(item), item))
  var found = Differences<T> { changes: [], unchanged: 0 }
  for item in after {
    earlier = unmatched.swap_remove(key_of(item))
    if earlier == some(item) {
      found.unchanged += 1
      continue
    }

    var share_change: Share? = none
    if earlier is some(was) and share_of(was) is some(from) and share_of(item) is some(to) {
      share_change = to - from
    }

    found.changes.push(Change { before: earlier, after: item, share_change })
  }

  for item in before {
    if unmatched.has(key_of(item)) {
      found.changes.push(Change { before: item, after: none, share_change: none })
    }
  }

  found
}

// The numbers of the two revisions.
data Between is http.Query { before: Int, after: Int }

data Comparison is Json { before: Revision, after: Revision, members: Differences<Member> }

fn compare_revisions(_: SignedIn<Text>, edit tx: Tx, bridge: Int, between: Between) -> Comparison {
  Comparison {
    before: revisions.find(edit tx, bridge, between.before),
    after: revisions.find(edit tx, bridge, between.after),
    members: differences(
      revisions.ranked_members(edit tx, bridge, between.before),
      revisions.ranked_members(edit tx, bridge, between.after),
      member => member.name,
      member => member.governing?.share,
    ),
  }
}

data MemberComparison is Json { points: Differences<Checked> }

fn compare_member(
  _: SignedIn<Text>,
  request: http.Request,
  bridge: Int,
  member: WithSlashes,
  between: Between,
) -> MemberComparison {
  before = figures.find_member(bridge, between.before, member.text)
  after = figures.find_member(bridge, between.after, member.text)
  if before is none and after is none { fail error.not_found() }

  request.compute(() => MemberComparison {
    points: differences(
      points_of(before),
      points_of(after),
      point => (point.effect, point.position),
      point => point.usage?.share,
    ),
  })
}

fn points_of(member: MemberInputs?) -> List<Checked> {
  found = member else return []
  found.rework().assessed.points
}
