// Finds what changed between two lists of members, or two of a member's points.
import json { Json }
import ./aspects { Aspect, Basis, differs_at, differs_in, figures_at }
import ./gather { Place }
import ./members { Member }
import ./names { Name }
import ./points { Checked, Point, Share }
import ./saved_lines { SavedLines }

// `before` is none for something that was added, and `after` for something that was removed. Either
// way, `changed` is none too.
pub data Change<T> { before: T?, after: T?, share_change: Share?, changed: List<Aspect>? }
pub Change<T: Json> is Json { writes_null = true }

pub data Differences<T> { changes: List<Change<T>>, unchanged: Int }
pub Differences<T: Json> is Json

// A revision's summary, and what it was worked out from.
pub data AllMembers { ranked: List<Member>, basis: Basis }

pub fn of_members(before: AllMembers, after: AllMembers) -> Differences<Member> {
  claim compares(
    result,
    before.ranked,
    after.ranked,
    member => member.name,
    member => member.governing?.share,
    (aspect, _, member) => differs_in(member.name, aspect, before.basis, after.basis),
  )

  // A member that's in both is left out just if nothing differs at any of its points.
  claim if has_distinct_names(before.ranked) and has_distinct_names(after.ranked) {
    every now in after.ranked {
      if before.ranked.any(was => was.name == now.name) {
        lists(result, now) == not is_same_throughout(now.name, before.basis, after.basis)
      }
    }
  }

  differing = [
    Aspect.capacities.members_differing(before.basis, after.basis),
    Aspect.forces.members_differing(before.basis, after.basis),
    Aspect.figures.members_differing(before.basis, after.basis),
  ]

  prove every aspect: Aspect {
    every name: Name {
      differing[Int(aspect)].has(name) == differs_in(name, aspect, before.basis, after.basis)
    }
  }

  confirm_unchanged(before.ranked, after.ranked, differing)
  found = differences(
    before.ranked,
    after.ranked,
    member => member.name,
    member => member.governing?.share,
    (aspect, _, member) => differing[Int(aspect)].has(member.name),
  )
  proof compares_alike(
    found,
    before.ranked,
    after.ranked,
    member => member.name,
    member => member.governing?.share,
    (aspect, _, member) => differing[Int(aspect)].has(member.name),
    (aspect, _, member) => differs_in(member.name, aspect, before.basis, after.basis),
  )
  found
}

// A member's line is saved, and its points are worked out again, so those could disagree.
fn confirm_unchanged(before: [Member], after: [Member], differing: [Set<Name>; 3]) {
  claim unchanged_are_equal(
    before,
    after,
    member => member.name,
    (aspect, _, member) => differing[Int(aspect)].has(member.name),
  )

  earlier = SavedLines(before)
  for now in after {
    if differing.any(names => names.has(now.name)) { continue }
    if earlier.get(now.name) is some(was) { saved_lines.confirm(now, was) }
  }
}

// One member's list of points in a revision, and what was uploaded for them.
pub data MemberPoints { checked: List<Checked> = [], uploaded: Map<Place, Point> = Map() }

pub fn of_points(member: Name, before: MemberPoints, after: MemberPoints) -> Differences<Checked> {
  claim compares(
    result,
    before.checked,
    after.checked,
    point => (point.effect, point.position),
    point => point.usage?.share,
    (aspect, was, now) => point_differs(aspect, member, was, now, before, after),
  )

  // It lists nothing just if the bridge's comparison leaves the member out.
  claim every from: Basis {
    every to: Basis {
      if before.are_those_of(member, from) and after.are_those_of(member, to) {
        result.changes.is_empty() == is_same_throughout(member, from, to)
      }
    }
  }

  prove every from: Basis {
    every to: Basis {
      if before.are_those_of(member, from)
          and after.are_those_of(member, to)
          and is_same_throughout(member, from, to) {
        every now in after.checked {
          is_unchanged(
            now,
            before.checked,
            point => (point.effect, point.position),
            (aspect, was, each) => point_differs(aspect, member, was, each, before, after),
          )
        }
      }
    }
  } by {
    same_points_are_unchanged(member, before, after, from, to)
  }

  differences(
    before.checked,
    after.checked,
    point => (point.effect, point.position),
    point => point.usage?.share,
    (aspect, was, now) => point_differs(aspect, member, was, now, before, after),
  )
}

fn point_differs(
  aspect: Aspect,
  member: Name,
  was: Checked,
  now: Checked,
  before: MemberPoints,
  after: MemberPoints,
) -> Bool {
  place = Place { member, effect: now.effect, position: now.position }
  from = before.uploaded.get(place) else panic("a member's points come from its uploads")
  to = after.uploaded.get(place) else panic("a member's points come from its uploads")
  aspect.differs(from, to, () => was != now)
}

// ## What the claims mean

// If neither list has a key twice, the changes are each item of `after` that's new or differs,
// beside its old self if it had one, and then each item whose key has gone.
spec fn compares<T: Equal + Copy, K: Key>(
  found: Differences<T>,
  before: [T],
  after: [T],
  key_of: fn(T) -> K,
  share_of: fn(T) -> Share?,
  differs: fn(Aspect, T, T) -> Bool,
) -> Bool {
  if not (before.all_distinct(key_of) and after.all_distinct(key_of)) { return true }

  changed = after.filter(item => not is_unchanged(item, before, key_of, differs))
  removed = before.filter(item => not after.any(other => key_of(other) == key_of(item)))
  found.unchanged == after.size - changed.size
    and (every item in after {
      before.has(item) or not is_unchanged(item, before, key_of, differs)
    })
    and found.changes.size == changed.size + removed.size
    and (every at, item in changed {
      is_change_to(found.changes[at], item, before, key_of, share_of, differs)
    })
    and every at, item in removed { is_removal_of(found.changes[changed.size + at], item) }
}

spec fn is_unchanged<T: Equal + Copy, K: Key>(
  item: T,
  before: [T],
  key_of: fn(T) -> K,
  differs: fn(Aspect, T, T) -> Bool,
) -> Bool {
  any was in before {
    key_of(was) == key_of(item) and every aspect: Aspect { not differs(aspect, was, item) }
  }
}

// An item that differs in no way is the same as it was.
spec fn unchanged_are_equal<T: Equal + Copy, K: Key>(
  before: [T],
  after: [T],
  key_of: fn(T) -> K,
  differs: fn(Aspect, T, T) -> Bool,
) -> Bool {
  not before.all_distinct(key_of) or every was in before {
    every now in after {
      if key_of(was) == key_of(now)
          and every aspect: Aspect { differs(aspect, was, now) returns false } {
        was == now
      }
    }
  }
}

spec fn is_change_to<T: Equal + Copy, K: Key>(
  change: Change<T>,
  item: T,
  before: [T],
  key_of: fn(T) -> K,
  share_of: fn(T) -> Share?,
  differs: fn(Aspect, T, T) -> Bool,
) -> Bool {
  if change.after != some(item) { return false }
  was = change.before
    else return change.share_change is none
      and change.changed is none
      and every other in before { key_of(other) != key_of(item) }

  before.has(was)
    and key_of(was) == key_of(item)
    and change.changed is some(named)
    and named == Aspect.all.filter(aspect => differs(aspect, was, item))
    and if share_of(was) is some(from) and share_of(item) is some(to) {
      change.share_change is some(step) and from.units + step.units == to.units
    } else {
      change.share_change is none
    }
}

spec fn is_removal_of<T: Equal + Copy>(change: Change<T>, item: T) -> Bool {
  change.before == some(item)
    and change.after is none
    and change.share_change is none
    and change.changed is none
}

spec fn lists<T: Equal + Copy>(found: Differences<T>, item: T) -> Bool {
  any change in found.changes { change.after == some(item) }
}

spec fn has_distinct_names(ranked: [Member]) -> Bool { ranked.all_distinct(member => member.name) }

spec fn is_same_throughout(member: Name, before: Basis, after: Basis) -> Bool {
  every place: Place {
    every aspect: Aspect {
      place.member != member or not differs_at(place, aspect, before, after)
    }
  }
}

spec fn place_checked(member: Name, point: Checked) -> Place {
  Place { member, effect: point.effect, position: point.position }
}

// It has each of the member's points in that revision once, with its uploads and its figures.
spec fn MemberPoints.are_those_of(self, member: Name, basis: Basis) -> Bool {
  @checked.all_distinct(point => (point.effect, point.position))
    and (every point in @checked { figures_at(place_checked(member, point), basis) == point })
    and every place: Place {
      if place.member == member {
        identical(@uploaded.get(place), basis.points.get(place))
          and basis.points.has(place) == any point in @checked {
            point.effect == place.effect and point.position == place.position
          }
      }
    }
}

proof fn same_points_are_unchanged(
  member: Name,
  before: MemberPoints,
  after: MemberPoints,
  from: Basis,
  to: Basis,
) {
  require before.are_those_of(member, from),
    after.are_those_of(member, to),
    is_same_throughout(member, from, to)
  claim every now in after.checked {
    before.checked.has(now)
      and every aspect: Aspect { not point_differs(aspect, member, now, now, before, after) }
  }

  prove every now in after.checked {
    place = place_checked(member, now)
    not differs_at(place, :figures, from, to)
      and not differs_at(place, :forces, from, to)
      and not differs_at(place, :capacities, from, to)
  }

  prove every now in after.checked { figures_at(place_checked(member, now), from) == now }
}

// Two ways of telling what differs make the same comparison, if they always agree.
proof fn compares_alike<T: Equal + Copy, K: Key>(
  found: Differences<T>,
  before: [T],
  after: [T],
  key_of: fn(T) -> K,
  share_of: fn(T) -> Share?,
  one: fn(Aspect, T, T) -> Bool,
  other: fn(Aspect, T, T) -> Bool,
) {
  require compares(found, before, after, key_of, share_of, one)
  require every aspect: Aspect {
    every was: T {
      every now: T { one(aspect, was, now) == other(aspect, was, now) }
    }
  }

  claim compares(found, before, after, key_of, share_of, other)

  filter_same(
    after,
    item => not is_unchanged(item, before, key_of, one),
    item => not is_unchanged(item, before, key_of, other),
  )
}

// ## Finding them

fn differences<T: Equal + Copy + Owned, K: Key + Copy + Owned>(
  before: [T],
  after: [T],
  key_of: fn(T) -> K,
  share_of: fn(T) -> Share?,
  differs: fn(Aspect, T, T) -> Bool,
) -> Differences<T> {
  proved require unchanged_are_equal(before, after, key_of, differs)
  claim compares(result, before, after, key_of, share_of, differs)
  claim if before.all_distinct(key_of) and after.all_distinct(key_of) {
    every item in after {
      lists(result, item) == not is_unchanged(item, before, key_of, differs)
    }
  }

  claim if before.all_distinct(key_of) and after.all_distinct(key_of) {
    result.changes.is_empty()
      == ((every item in after { is_unchanged(item, before, key_of, differs) })
        and every was in before {
          any item in after { key_of(item) == key_of(was) }
        })
  }

  var unmatched = Map.of(before, item => (key_of(item), item))
  var found = Differences<T> { changes: [], unchanged: 0 }
  for at, item in after {
    invariant every key: K {
      if before.all_distinct(key_of) and after.all_distinct(key_of) {
        unmatched.has(key)
          == (before.any(each => key_of(each) == key)
            and not after[..at].any(each => key_of(each) == key))
      }
    }

    invariant every key, was in unmatched { key_of(was) == key and before.has(was) }
    invariant if before.all_distinct(key_of) and after.all_distinct(key_of) {
      listed = after[..at].filter(each => not is_unchanged(each, before, key_of, differs))
      found.unchanged == at - listed.size
        and (every each in after[..at] {
          before.has(each) or not is_unchanged(each, before, key_of, differs)
        })
        and found.changes.size == listed.size
        and every place, each in listed {
          is_change_to(found.changes[place], each, before, key_of, share_of, differs)
        }
    }

    earlier = unmatched.swap_remove(key_of(item))
    changed = earlier.map(was => Aspect.all.filter(aspect => differs(aspect, was, item)))
    if changed is some(named) and named.is_empty() {
      found.unchanged += 1
      continue
    }

    var share_change: Share? = none
    if earlier is some(was) and share_of(was) is some(from) and share_of(item) is some(to) {
      share_change = to - from
    }

    found.changes.push(Change { before: earlier, after: item, share_change, changed })
  }

  spec kept = found.changes
  for at, item in before {
    invariant if before.all_distinct(key_of) and after.all_distinct(key_of) {
      removed = before[..at].filter(each => not after.any(other => key_of(other) == key_of(each)))
      found.changes.size == kept.size + removed.size
        and (every place in 0..kept.size { identical(found.changes[place], kept[place]) })
        and every place, each in removed { is_removal_of(found.changes[kept.size + place], each) }
    }

    if unmatched.has(key_of(item)) {
      found.changes.push(Change { before: item, after: none, share_change: none, changed: none })
    }
  }

  found
}
