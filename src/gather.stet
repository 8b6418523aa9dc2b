// Sorts uploaded rows into members and their points. A point counts if any row names it, so one
// that's only in the capacities, or only in the forces, shows up as incomplete.
import error
import ./amounts { Position }
import ./names { Name }
import ./plan { Plan }
import ./points { Capacities, Point }
import ./sheets { CapacityRow, ForceRow, SavedCapacity, SavedForce }

const max_points = 50_000

pub data Gathered { name: Name, points: List<Point> }

// Which point a row is about. Places are ordered by these fields, in turn.
pub data Place { member: Name, effect: Name, position: Position }
pub Place is Ordered

// ## What the claims mean

pub spec fn place_of(member: Name, point: Point) -> Place {
  Place { member, effect: point.effect, position: point.position }
}

pub spec fn capacity_is_at(saved: SavedCapacity, place: Place) -> Bool {
  saved.row.member == place.member
    and saved.row.effect == place.effect
    and saved.row.position == place.position
}

pub spec fn force_is_at(saved: SavedForce, place: Place) -> Bool {
  saved.row.member == place.member
    and saved.row.effect == place.effect
    and saved.row.position == place.position
}

pub spec fn is_named(place: Place, capacities: [SavedCapacity], forces: [SavedForce]) -> Bool {
  (any saved in capacities { capacity_is_at(saved, place) })
    or any saved in forces { force_is_at(saved, place) }
}

// The point has the capacities that were uploaded for this place, or none if none were.
pub spec fn has_capacities_of(point: Point, place: Place, capacities: [SavedCapacity]) -> Bool {
  (every saved in capacities {
    if capacity_is_at(saved, place) {
      point.capacities?.positive == saved.row.positive
        and point.capacities?.negative == saved.row.negative
    }
  }) and (point.capacities is none or any saved in capacities { capacity_is_at(saved, place) })
}

// The point has each force that was uploaded for this place, under its own load, and no other.
pub spec fn has_forces_of(point: Point, place: Place, forces: [SavedForce]) -> Bool {
  (every saved in forces {
    if force_is_at(saved, place) { point.forces.get(saved.row.load) == saved.row.force }
  })
    and every load: Name {
      if point.forces.has(load) {
        any saved in forces { force_is_at(saved, place) and saved.row.load == load }
      }
    }
}

pub spec fn is_as_uploaded(
  point: Point,
  place: Place,
  capacities: [SavedCapacity],
  forces: [SavedForce],
) -> Bool {
  point.effect == place.effect
    and point.position == place.position
    and has_capacities_of(point, place, capacities)
    and has_forces_of(point, place, forces)
}

pub spec fn has_overlap(forces: [SavedForce]) -> Bool {
  any later in 0..forces.size {
    row = forces[later].row
    any earlier in forces[..later] {
      force_is_at(earlier, Place { member: row.member, effect: row.effect, position: row.position })
        and earlier.row.load == row.load
    }
  }
}

// ## Sorting the rows

fn Place.of_capacity(row: CapacityRow) -> Place {
  Place { member: row.member, effect: row.effect, position: row.position }
}

fn Place.of_force(row: ForceRow) -> Place {
  Place { member: row.member, effect: row.effect, position: row.position }
}

// Returns the members in order of name, with their points in order of effect and then of position.
pub fn by_member(capacities: [SavedCapacity], forces: [SavedForce]) -> List<Gathered> {
  // A member has just the points that the rows name, and each has just what they give for it.
  claim if succeeds {
    every member in result {
      every point in member.points {
        place = place_of(member.name, point)
        is_named(place, capacities, forces) and is_as_uploaded(point, place, capacities, forces)
      }
    }
  }

  claim every place: Place {
    if succeeds and is_named(place, capacities, forces) { has_place(result, place) }
  }

  claim if succeeds { is_in_order(result) }
  claim succeeds == (by_place(capacities, forces) returns points and points.size <= 50_000)

  found = by_place(capacities, forces)
  if found.size > max_points {
    fail error.new(413, "a revision may have at most {max_points} points")
  }

  into_members(found)
}

pub spec fn has_place(members: [Gathered], place: Place) -> Bool {
  any member in members {
    member.name == place.member and any point in member.points {
      point.effect == place.effect and point.position == place.position
    }
  }
}

// So no member or point is there twice.
pub spec fn is_in_order(members: [Gathered]) -> Bool {
  (every later in 0..members.size {
    every earlier in 0..later { members[earlier].name < members[later].name }
  })
    and every member in members {
      not member.points.is_empty() and points_are_in_order(member.points)
    }
}

pub spec fn points_are_in_order(points: [Point]) -> Bool {
  every later in 0..points.size {
    every earlier in 0..later {
      (a, b) = (points[earlier], points[later])
      a.effect < b.effect or (a.effect == b.effect and a.position < b.position)
    }
  }
}

pub fn by_place(capacities: [SavedCapacity], forces: [SavedForce]) -> Map<Place, Point> {
  claim fails == has_overlap(forces)
  claim every place: Place {
    if succeeds { result.has(place) == is_named(place, capacities, forces) }
  }

  claim every place: Place {
    if succeeds and result.get(place) is some(point) {
      is_as_uploaded(point, place, capacities, forces)
    }
  }

  var found = Map<Place, Point>()
  for at, saved in capacities {
    invariant every place: Place { found.has(place) == is_named(place, capacities[..at], []) }
    invariant every place: Place {
      if found.get(place) is some(point) { is_as_uploaded(point, place, capacities[..at], []) }
    }

    row = saved.row
    place = Place.of_capacity(row)
    if found.has(place) { panic("an upload has one row of capacities for each point") }
    found.put(place, Point {
      position: row.position,
      effect: row.effect,
      capacities: Capacities { positive: row.positive, negative: row.negative },
    })
  }

  for at, saved in forces {
    invariant not has_overlap(forces[..at])
    invariant every place: Place {
      found.has(place) == is_named(place, capacities, forces[..at])
    }

    invariant every place: Place {
      if found.get(place) is some(point) { is_as_uploaded(point, place, capacities, forces[..at]) }
    }

    row = saved.row
    edit point =
      found.get_or_insert(Place.of_force(row), Point { position: row.position, effect: row.effect })

    if point.forces.has(row.load) {
      fail error.bad_request(
        "line {saved.line} of upload {saved.upload_id} gives a force that another upload gives too"
      )
    }

    point.forces.put(row.load, row.force)
  }

  found
}

fn into_members(take found: Map<Place, Point>) -> List<Gathered> {
  proved require every place, point in found {
    point.effect == place.effect and point.position == place.position
  }

  claim every member in result {
    every point in member.points {
      identical((old found).get(place_of(member.name, point)), some(point))
    }
  }

  claim every place: Place {
    if (old found).has(place) { has_place(result, place) }
  }

  claim is_in_order(result)

  places = found.keys().sorted()
  var members = List<Gathered>()
  for at, place in places {
    invariant every later in places[at..] { identical(found.get(later), (old found).get(later)) }

    invariant every done in places[..at] { has_place(members, done) }
    invariant is_in_order(members)
    invariant every member in members {
      every point in member.points {
        every later in places[at..] { place_of(member.name, point) < later }
      }
    }

    prove every member in members { place_of(member.name, member.points[0]) < place }
    point = found.swap_remove(place) else panic("it's one of the keys")
    if edit members.last() is some(member) and member.name == place.member {
      member.points.push(point)
    } else {
      members.push(Gathered { name: place.member, points: [point] })
    }
  }

  members
}

// Loads that have forces and are in no combination, which may be an oversight.
pub fn unused_loads(forces: [SavedForce], plan: Plan) -> List<Name> {
  claim every load: Name {
    result.has(load)
      == (not plan.loads.has(load) and any saved in forces { saved.row.load == load })
  }

  var loads = Set<Name>()
  for at, saved in forces {
    invariant every load: Name {
      loads.has(load) == any done in forces[..at] { done.row.load == load }
    }

    loads.add(saved.row.load)
  }

  loads.difference(Set.of(plan.loads)).keys().sorted()
}
