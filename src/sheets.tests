const header: Str = "member,position,effect,load,force\n"

fn refusal(file: Str) -> Text {
  _ = read_forces(file) catch error.Error(e) { return "{e.status} {e.public_message()}" }
  "accepted"
}

test "columns are found by name, in a file as a spreadsheet saves it" {
  lines = read_forces(
    "\u{feff}load,force,notes,member,effect,position\r\n\r\nwind, -150 ,x,\"G,1\",shear,2.5\r\n"
  )
  row = ForceRow { member: "G,1", position: 2.5, effect: "shear", load: "wind", force: -150 }
  expect lines == [Line { number: 3, row }]
}

test "a force that's blank, too precise, too large or not plain is refused, and never read as another" {
  cell = each("", "NaN", "1.0005", "100000000.001", "1 000", "1.5e2")
  expect refusal("{header}G1,0,shear,wind,1\nG1,0,shear,weight,{cell}\n").contains("line 3")
}

test "two values for one thing are refused, however the position is spelled" {
  expect refusal("{header}G1,5,shear,wind,1\nG1,5,moment,wind,1\nG1,5.00,shear,wind,1\n")
    == "400 line 4 gives a second value for line 2"
  expect read_capacities(
    "member,position,effect,positive,negative\nG1,0,shear,1,1\nG1,0,shear,2,2"
  ) fails error.Error { status: 400, .. }
}

test "an empty or damaged file is refused" {
  file = each("", copy header, "member,force\nG1,1", "{header}G1,0,shear", "{header}\"G1,0")
  expect refusal(file).starts_with("400 ")
  expect read_forces([0xff]) fails error.Error { status: 400, .. }
}

test "a capacity is above zero" {
  cells = each("0,1", "1,0", "1,-1", "1,")
  expect read_capacities(
    "member,position,effect,positive,negative\nG1,0,shear,{cells}"
  ) fails error.Error { status: 400, .. }
}
