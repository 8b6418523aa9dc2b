import ./amounts { Force }
import ./sheets { CapacityRow, ForceRow }
import ./samples

fn rows_for(member: Name, weight: Force, wind: Force?) -> List<SavedForce> {
  var rows = List<SavedForce>()
  for (load, given) in [(Name("weight"), some(weight)), (Name("wind"), wind)] {
    row = ForceRow { member, position: 0, effect: "shear", load, force: given else continue }
    rows.push(SavedForce { upload_id: 1, line: 2, row })
  }

  rows
}

test "members that rank equally go by name, whatever order their rows came in" {
  names: List<Name> = ["F", "E", "D", "C", "B", "A"]
  made = of(Inputs {
    written: samples.written(),
    capacities: names.map(member => {
      row = CapacityRow { member, position: 0, effect: "shear", positive: 100, negative: 100 }
      SavedCapacity { upload_id: 2, line: 2, row }
    }),
    forces: rows_for("F", 101, 0)
      + rows_for("E", 1, none)
      + rows_for("C", 49.99, 0)
      + rows_for("B", 49.98, 0)
      + rows_for("A", 1, 1),
  })

  expect made.ranked.map(member => member.name).join("") == "FDEBCA"
  expect made.counts == Counts { failing: 1, incomplete: 2, passing: 3, incomplete_points: 2 }
}
