// Finds what changed between two lists of members, or two of a member's points.
import json { Json }
import ./members { Member }
import ./points { Checked, Share }

// `before` is none for something that was added, and `after` for something that was removed.
pub data Change<T> { before: T?, after: T?, share_change: Share? }
pub Change<T: Json> is Json { writes_null = true }

pub data Differences<T> { changes: List<Change<T>>, unchanged: Int }
pub Differences<T: Json> is Json

pub fn of_members(before: [Member], after: [Member]) -> Differences<Member> {
  claim compares(result, before, after, member => member.name, member => member.governing?.share)

  differences(before, after, member => member.name, member => member.governing?.share)
}

pub fn of_points(before: [Checked], after: [Checked]) -> Differences<Checked> {
  claim compares(
    result,
    before,
    after,
    point => (point.effect, point.position),
    point => point.usage?.share,
  )

  differences(before, after, point => (point.effect, point.position), point => point.usage?.share)
}

// ## What the claims mean

// If neither list has a key twice, the changes are each item of `after` that isn't in `before` as
// it stands, beside its old self if it had one, and then each item whose key has gone.
spec fn compares<T: Equal + Copy, K: Key>(
  found: Differences<T>,
  before: [T],
  after: [T],
  key_of: fn(T) -> K,
  share_of: fn(T) -> Share?,
) -> Bool {
  if not (before.all_distinct(key_of) and after.all_distinct(key_of)) { return true }

  changed = after.filter(item => not before.has(item))
  removed = before.filter(item => not after.any(other => key_of(other) == key_of(item)))
  found.unchanged == after.size - changed.size
    and found.changes.size == changed.size + removed.size
    and (every at, item in changed {
      is_change_to(found.changes[at], item, before, key_of, share_of)
    })
    and every at, item in removed { is_removal_of(found.changes[changed.size + at], item) }
}

spec fn is_change_to<T: Equal + Copy, K: Key>(
  change: Change<T>,
  item: T,
  before: [T],
  key_of: fn(T) -> K,
  share_of: fn(T) -> Share?,
) -> Bool {
  if change.after != some(item) { return false }
  was = change.before
    else return change.share_change is none
      and every other in before { key_of(other) != key_of(item) }

  before.has(was)
    and key_of(was) == key_of(item)
    and if share_of(was) is some(from) and share_of(item) is some(to) {
      change.share_change is some(step) and from.units + step.units == to.units
    } else {
      change.share_change is none
    }
}

spec fn is_removal_of<T: Equal + Copy>(change: Change<T>, item: T) -> Bool {
  change.before == some(item) and change.after is none and change.share_change is none
}

// ## Finding them

fn differences<T: Equal + Copy + Owned, K: Key + Copy + Owned>(
  before: [T],
  after: [T],
  key_of: fn(T) -> K,
  share_of: fn(T) -> Share?,
) -> Differences<T> {
  claim compares(result, before, after, key_of, share_of)

  var unmatched = Map.of(before, item => (key_of(item), item))
  var found = Differences<T> { changes: [], unchanged: 0 }
  for at, item in after {
    invariant every key: K {
      if before.all_distinct(key_of) and after.all_distinct(key_of) {
        unmatched.has(key)
          == (before.any(each => key_of(each) == key)
            and not after[..at].any(each => key_of(each) == key))
      }
    }

    invariant every key, was in unmatched { key_of(was) == key and before.has(was) }
    invariant if before.all_distinct(key_of) and after.all_distinct(key_of) {
      changed = after[..at].filter(each => not before.has(each))
      found.unchanged == at - changed.size
        and found.changes.size == changed.size
        and every place, each in changed {
          is_change_to(found.changes[place], each, before, key_of, share_of)
        }
    }

    earlier = unmatched.swap_remove(key_of(item))
    if earlier == some(item) {
      found.unchanged += 1
      continue
    }

    var share_change: Share? = none
    if earlier is some(was) and share_of(was) is some(from) and share_of(item) is some(to) {
      share_change = to - from
    }

    found.changes.push(Change { before: earlier, after: item, share_change })
  }

  spec kept = found.changes
  for at, item in before {
    invariant if before.all_distinct(key_of) and after.all_distinct(key_of) {
      removed = before[..at].filter(each => not after.any(other => key_of(other) == key_of(each)))
      found.changes.size == kept.size + removed.size
        and (every place in 0..kept.size { identical(found.changes[place], kept[place]) })
        and every place, each in removed { is_removal_of(found.changes[kept.size + place], each) }
    }

    if unmatched.has(key_of(item)) {
      found.changes.push(Change { before: item, after: none, share_change: none })
    }
  }

  found
}
