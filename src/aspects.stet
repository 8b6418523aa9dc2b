// Finds in which ways a point or a member differs between two revisions. It looks at values alone,
// and not at which upload or line holds them.
import json { Json }
import ./gather { Place }
import ./names { Name }
import ./plan { Plan }
import ./points { Checked, Point }

// In the order that a comparison names them.
pub type Aspect = capacities | forces | figures
pub Aspect is Json

// All that a revision's figures are worked out from.
pub data Basis { plan: Plan, points: Map<Place, Point> }

// ## What the claims mean

// A value that came or went differs too, and so do the figures of a point that came or went.
pub spec fn differs_at(place: Place, aspect: Aspect, before: Basis, after: Basis) -> Bool {
  (was, now) = (before.points.get(place), after.points.get(place))
  match aspect {
    :capacities => was?.capacities != now?.capacities
    :forces => any load: Name { force_of(was, load) != force_of(now, load) }
    :figures => figures_at(place, before) != figures_at(place, after)
  }
}

spec fn force_of(point: Point?, load: Name) -> Int? { (try (try point).forces.get(load)).units }

pub spec fn figures_at(place: Place, basis: Basis) -> Checked? {
  (try basis.points.get(place)).check(basis.plan)
}

pub spec fn differs_in(member: Name, aspect: Aspect, before: Basis, after: Basis) -> Bool {
  any place: Place {
    place.member == member and differs_at(place, aspect, before, after)
  }
}

// ## Finding them

// For a point that's in both revisions. Its figures are only asked about if they're needed, since
// working them out is most of a comparison's time.
pub fn Aspect.differs(self, was: Point, now: Point, figures_differ: fn() -> Bool) -> Bool {
  match self {
    :capacities => was.capacities != now.capacities
    :forces => was.forces != now.forces
    :figures => figures_differ()
  }
}

fn Aspect.differs_at(self, place: Place, before: Basis, after: Basis) -> Bool {
  claim result == differs_at(place, self, before, after)

  was = before.points.get(place) else return after.points.get(place) is some(now) and @is_in(now)
  now = after.points.get(place) else return @is_in(was)
  @differs(was, now, () => was.check(before.plan) != now.check(after.plan))
}

// Whether a point that came or went took any of this with it.
fn Aspect.is_in(self, point: Point) -> Bool {
  match self {
    :capacities => point.capacities is not none
    :forces => not point.forces.is_empty()
    :figures => true
  }
}

// Returns the members that differ in this way at any of their points.
pub fn Aspect.members_differing(self, before: Basis, after: Basis) -> Set<Name> {
  claim every member: Name {
    result.has(member) == differs_in(member, self, before, after)
  }

  var found = Set<Name>()
  for place, _ in after.points {
    invariant every member in found { differs_in(member, self, before, after) }
    invariant every done: Place {
      if after.points.has(done) and not _rest.has(done) and differs_at(done, self, before, after) {
        found.has(done.member)
      }
    }

    if not found.has(place.member) and @differs_at(place, before, after) { found.add(place.member) }
  }

  for place, _ in before.points {
    invariant every member in found { differs_in(member, self, before, after) }
    invariant every done: Place {
      if (after.points.has(done) or not _rest.has(done)) and differs_at(done, self, before, after) {
        found.has(done.member)
      }
    }

    if not after.points.has(place) and @differs_at(place, before, after) { found.add(place.member) }
  }

  found
}
