// Finds what changed between two lists of members, or two of a member's points.
import json { Json }
import ./aspects { Aspect, Basis, differs_at, differs_in, figures_at }
import ./gather { Place }
import ./members { Member }
import ./names { Name }
import ./points { Checked, Point, Share }

// `before` is none for something that was added, and `after` for something that was removed. Either
// way, `changed` is none too.
pub data Change<T> { before: T?, after: T?, share_change: Share?, changed: List<Aspect>? }
pub Change<T: Json> is Json { writes_null = true }

pub data Differences<T> { changes: List<Change<T>>, unchanged: Int }
pub Differences<T: Json> is Json

// A revision's summary, and what it was worked out from.
pub data AllMembers { ranked: List<Member>, basis: Basis }

pub fn of_members(before: AllMembers, after: AllMembers) -> Differences<Member> {
  claim compares(
    result,
    before.ranked,
    after.ranked,
    member => member.name,
    member => member.governing?.share,
    (aspect, _, member) => differs_in(member.name, aspect, before.basis, after.basis),
  )

  differing = Aspect.all.map(aspect => aspect.members_differing(before.basis, after.basis))
  differences(
    before.ranked,
    after.ranked,
    member => member.name,
    member => member.governing?.share,
    (aspect, _, member) => differing[Int(aspect)].has(member.name),
  )
}

// One member's list of points in a revision, and what was uploaded for them.
pub data MemberPoints { checked: List<Checked> = [], uploaded: Map<Place, Point> = Map() }

pub fn of_points(member: Name, before: MemberPoints, after: MemberPoints) -> Differences<Checked> {
  claim compares(
    result,
    before.checked,
    after.checked,
    point => (point.effect, point.position),
    point => point.usage?.share,
    (aspect, was, now) => point_differs(aspect, member, was, now, before, after),
  )

  differences(
    before.checked,
    after.checked,
    point => (point.effect, point.position),
    point => point.usage?.share,
    (aspect, was, now) => point_differs(aspect, member, was, now, before, after),
  )
}

fn point_differs(
  aspect: Aspect,
  member: Name,
  was: Checked,
  now: Checked,
  before: MemberPoints,
  after: MemberPoints,
) -> Bool {
  place = (member, now.effect, now.position)
  from = before.uploaded.get(place) else panic("a member's points come from its uploads")
  to = after.uploaded.get(place) else panic("a member's points come from its uploads")
  aspect.differs(from, to, () => was != now)
}

// ## What the claims mean

// If neither list has a key twice, the changes are each item of `after` that's new or differs,
// beside its old self if it had one, and then each item whose key has gone.
spec fn compares<T: Equal + Copy, K: Key>(
  found: Differences<T>,
  before: [T],
  after: [T],
  key_of: fn(T) -> K,
  share_of: fn(T) -> Share?,
  differs: fn(Aspect, T, T) -> Bool,
) -> Bool {
  if not (before.all_distinct(key_of) and after.all_distinct(key_of)) { return true }

  changed = after.filter(item => not is_unchanged(item, before, key_of, differs))
  removed = before.filter(item => not after.any(other => key_of(other) == key_of(item)))
  found.unchanged == after.size - changed.size
    and found.changes.size == changed.size + removed.size
    and (every at, item in changed {
      is_change_to(found.changes[at], item, before, key_of, share_of, differs)
    })
    and every at, item in removed { is_removal_of(found.changes[changed.size + at], item) }
}

spec fn is_unchanged<T: Equal + Copy, K: Key>(
  item: T,
  before: [T],
  key_of: fn(T) -> K,
  differs: fn(Aspect, T, T) -> Bool,
) -> Bool {
  any was in before {
    was == item
      and key_of(was) == key_of(item)
      and every aspect: Aspect { not differs(aspect, was, item) }
  }
}

spec fn is_change_to<T: Equal + Copy, K: Key>(
  change: Change<T>,
  item: T,
  before: [T],
  key_of: fn(T) -> K,
  share_of: fn(T) -> Share?,
  differs: fn(Aspect, T, T) -> Bool,
) -> Bool {
  if change.after != some(item) { return false }
  was = change.before
    else return change.share_change is none
      and change.changed is none
      and every other in before { key_of(other) != key_of(item) }

  before.has(was)
    and key_of(was) == key_of(item)
    and change.changed is some(named)
    and named == Aspect.all.filter(aspect => differs(aspect, was, item))
    and if share_of(was) is some(from) and share_of(item) is some(to) {
      change.share_change is some(step) and from.units + step.units == to.units
    } else {
      change.share_change is none
    }
}

spec fn is_removal_of<T: Equal + Copy>(change: Change<T>, item: T) -> Bool {
  change.before == some(item)
    and change.after is none
    and change.share_change is none
    and change.changed is none
}

// ## Finding them

fn differences<T: Equal + Copy + Owned, K: Key + Copy + Owned>(
  before: [T],
  after: [T],
  key_of: fn(T) -> K,
  share_of: fn(T) -> Share?,
  differs: fn(Aspect, T, T) -> Bool,
) -> Differences<T> {
  claim compares(result, before, after, key_of, share_of, differs)

  var unmatched = Map.of(before, item => (key_of(item), item))
  var found = Differences<T> { changes: [], unchanged: 0 }
  for at, item in after {
    invariant every key: K {
      if before.all_distinct(key_of) and after.all_distinct(key_of) {
        unmatched.has(key)
          == (before.any(each => key_of(each) == key)
            and not after[..at].any(each => key_of(each) == key))
      }
    }

    invariant every key, was in unmatched { key_of(was) == key and before.has(was) }
    invariant if before.all_distinct(key_of) and after.all_distinct(key_of) {
      listed = after[..at].filter(each => not is_unchanged(each, before, key_of, differs))
      found.unchanged == at - listed.size
        and found.changes.size == listed.size
        and every place, each in listed {
          is_change_to(found.changes[place], each, before, key_of, share_of, differs)
        }
    }

    earlier = unmatched.swap_remove(key_of(item))
    changed = earlier.map(was => Aspect.all.filter(aspect => differs(aspect, was, item)))
    if changed is some(named) and named.is_empty() {
      // A member's line is saved, and its points are worked out again, so those could disagree.
      if earlier != some(item) { panic("a member's uploads no longer give its saved result") }
      found.unchanged += 1
      continue
    }

    var share_change: Share? = none
    if earlier is some(was) and share_of(was) is some(from) and share_of(item) is some(to) {
      share_change = to - from
    }

    found.changes.push(Change { before: earlier, after: item, share_change, changed })
  }

  spec kept = found.changes
  for at, item in before {
    invariant if before.all_distinct(key_of) and after.all_distinct(key_of) {
      removed = before[..at].filter(each => not after.any(other => key_of(other) == key_of(each)))
      found.changes.size == kept.size + removed.size
        and (every place in 0..kept.size { identical(found.changes[place], kept[place]) })
        and every place, each in removed { is_removal_of(found.changes[kept.size + place], each) }
    }

    if unmatched.has(key_of(item)) {
      found.changes.push(Change { before: item, after: none, share_change: none, changed: none })
    }
  }

  found
}
