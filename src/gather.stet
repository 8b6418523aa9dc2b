// Sorts uploaded rows into members and their points. A point counts if any row names it, so one
// that's only in the capacities, or only in the forces, shows up as incomplete.
import error
import ./amounts { Position }
import ./names { Name }
import ./plan { Plan }
import ./points { Capacities, Point }
import ./sheets { SavedCapacity, SavedForce }

const max_points = 50_000

// A member's points are in order of effect, and then of position.
pub data Gathered { name: Name, points: List<Point> }

// Returns the members in order of name.
pub fn by_member(capacities: [SavedCapacity], forces: [SavedForce]) -> List<Gathered> {
  var found = Map<(Name, Name, Position), Point>()
  for saved in capacities {
    row = saved.row
    edit point = found.get_or_insert((row.member, row.effect, row.position), Point {
      position: row.position,
      effect: row.effect,
    })

    point.capacities = Capacities { positive: row.positive, negative: row.negative }
  }

  for saved in forces {
    row = saved.row
    edit point = found.get_or_insert((row.member, row.effect, row.position), Point {
      position: row.position,
      effect: row.effect,
    })

    if point.forces.has(row.load) {
      fail error.bad_request(
        "line {saved.line} of upload {saved.upload_id} gives a force that another upload gives too"
      )
    }

    point.forces.put(row.load, row.force)
  }

  if found.size > max_points {
    fail error.new(413, "a revision may have at most {max_points} points")
  }

  var members = Map<Name, List<Point>>()
  for key in found.keys().sorted() {
    point = found.swap_remove(key) else panic("it's one of the keys")
    members.get_or_insert(key.0, []).push(point)
  }

  members.map((name, points) => Gathered { name, points })
}

// Loads that have forces and are in no combination, which may be an oversight.
pub fn unused_loads(forces: [SavedForce], plan: Plan) -> List<Name> {
  var loads = Set<Name>()
  for saved in forces { loads.add(saved.row.load) }
  loads.difference(Set.of(plan.loads)).keys().sorted()
}
