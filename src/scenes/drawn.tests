// Generated revisions of the example's combinations, for the scenes that compare replies with a
// model.
import json
import server/scenarios { TestClient }
import ../amounts { Capacity, Force }
import ../gather { Place }
import ../names { Name }
import ../sheets { CapacityRow, ForceRow, SavedCapacity, SavedForce }
import ../summary { Inputs }
import ../written { Written }
import ./helpers { example_combinations, revise }

pub type Gap = no_capacity | no_traffic | no_forces | nothing_uploaded

pub data DrawnPoint { forces: [Force; 4], positive: Capacity, negative: Capacity, gap: Gap? }

// Each of the others differs from the first in just one part.
const drawn_places: List<Place> = [
  Place { member: "G1", effect: "shear", position: 0 },
  Place { member: "G1", effect: "shear", position: 0.001 },
  Place { member: "G1", effect: "moment", position: 0 },
  Place { member: "g1", effect: "shear", position: 0 },
]

pub data Drawn { inputs: Inputs, capacities: Text, forces: List<Text> }

// The forces go in two files, and each point has some in both.
pub fn draw(points: [DrawnPoint; 4]) -> Drawn {
  loads: List<Name> = ["weight", "traffic", "wind left", "wind right"]
  var drawn = Drawn {
    inputs: Inputs {
      written: json.decode<Written>(example_combinations),
      capacities: [],
      forces: [],
    },
    capacities: "",
    forces: ["", ""],
  }

  for at, place in drawn_places {
    Place { member, effect, position } = place
    point = points[at]

    // No file may be empty, so the first point has no gap.
    gap = if at == 0 { none } else { point.gap }
    if gap == :nothing_uploaded { continue }
    if gap != :no_capacity {
      row = CapacityRow {
        member,
        position,
        effect,
        positive: point.positive,
        negative: point.negative,
      }

      drawn.capacities.add("{member},{position},{effect},{row.positive},{row.negative}\n")
      drawn.inputs.capacities.push(SavedCapacity { upload_id: 0, line: 0, row })
    }

    for number, load in loads {
      if gap == :no_forces or (gap == :no_traffic and load == "traffic") { continue }
      row = ForceRow { member, position, effect, load, force: point.forces[number] }
      drawn.forces[number % 2].add("{member},{position},{effect},{load},{row.force}\n")
      drawn.inputs.forces.push(SavedForce { upload_id: 0, line: 0, row })
    }
  }

  drawn
}

pub fn Drawn.revise(self, analyst: TestClient, written: Str = example_combinations) -> Int {
  revise(analyst, written, @capacities, @forces.map(rows => rows[..]))
}

pub type Slot = Int where 0 <= it < 4

pub type Tweak = positive(Capacity) | negative(Capacity) | force(Slot, Force) | gap(Gap?)

pub fn tweaked(take points: [DrawnPoint; 4], tweaks: [(Slot, Tweak)?]) -> [DrawnPoint; 4] {
  for each in tweaks {
    (at, tweak) = each else continue
    match tweak {
      :positive(size) => points[at].positive = size
      :negative(size) => points[at].negative = size
      :force(load, force) => points[at].forces[load] = force
      :gap(gap) => points[at].gap = gap
    }
  }

  points
}
