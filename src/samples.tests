// A small plan, points for it, and the start of each file, which several modules' tests share.
import json
import ./amounts { Capacity, Force, Position }
import ./aspects { Basis }
import ./gather { Place }
import ./names { Name }
import ./plan { Plan }
import ./points { Capacities, Point }
import ./written { Written }

// With a weight of w and a wind of v >= 0, the high is w + v in "Windy", and the low is w in
// "Calm".
pub fn written() -> Written {
  json.decode<Written>(`
    {"combinations": [
      {"name": "Calm", "loads": [{"load": "weight", "factor": 1}]},
      {"name": "Windy", "loads": [
        {"load": "weight", "factor": 1}, {"load": "wind", "factor": 1, "optional": true}]}]}
    `)
}

pub fn plan() -> Plan { Plan.new(written()) }

// Its capacity is the same in both directions.
pub fn point(
  position: Position,
  weight: Force,
  wind: Force?,
  capacity: Capacity? = 100,
  effect: Name = "shear",
) -> Point {
  var made = Point { position, effect }
  made.capacities = capacity.map(size => Capacities { positive: size, negative: size })
  made.forces.put("weight", weight)
  if wind is some(force) { made.forces.put("wind", force) }
  made
}

// A revision that has these points of one member, G1.
pub fn basis(given: [Point]) -> Basis {
  Basis {
    plan: plan(),
    points: Map.of(
      given,
      each => (Place { member: "G1", effect: each.effect, position: each.position }, each),
    ),
  }
}

pub const capacity_header: Str = "member,position,effect,positive,negative"
pub const force_header: Str = "member,position,effect,load,force"

pub fn capacity_file(rows: Str) -> Text { "{capacity_header}\n{rows}" }
pub fn force_file(rows: Str) -> Text { "{force_header}\n{rows}" }
