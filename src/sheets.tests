import ./samples { capacity_file, capacity_header, force_file, force_header }

fn refusal(file: Str) -> Text {
  _ = read_forces(file) catch error.Error(e) { return "{e.status} {e.public_message()}" }
  "accepted"
}

test "columns are found by name, in a file as a spreadsheet saves it" {
  lines = read_forces(
    "\u{feff}load,force,notes,member,effect,position\r\n\r\nwind, -150 ,x,\"G,1\",shear,2.5\r\n"
  )
  row = ForceRow { member: "G,1", position: 2.5, effect: "shear", load: "wind", force: -150 }
  expect lines == [Line { number: 3, row }]
}

test "a force that's blank, too precise, too large or not plain is refused, and never read as another" {
  cell = each("", "NaN", "1.0005", "100000000.001", "1 000", "1.5e2")
  expect refusal(force_file("G1,0,shear,wind,1\nG1,0,shear,weight,{cell}\n")).contains("line 3")
}

test "two values for one thing are refused, however the position is spelled" {
  expect refusal(force_file("G1,5,shear,wind,1\nG1,5,moment,wind,1\nG1,5.00,shear,wind,1\n"))
    == "400 line 4 gives a second value for line 2"
  expect read_capacities(capacity_file("G1,0,shear,1,1\nG1,0,shear,2,2")) fails error.Error {
    status: 400,
    ..,
  }
}

test "an empty or damaged file is refused" {
  file =
    each("", force_file(""), "member,force\nG1,1", force_file("G1,0,shear"), force_file("\"G1,0"))
  expect refusal(file).starts_with("400 ")
  expect read_forces([0xff]) fails error.Error { status: 400, .. }
}

test "a file may have 100 columns, and no more" {
  (count, expected) = each((95, "accepted"), (96, "400 a row has too many cells, on line 1"))
  more = ",".repeat(count)
  expect refusal("{force_header}{more}\nG1,0,shear,wind,1{more}") == expected
}

test "a capacity is above zero" {
  cells = each("0,1", "1,0", "1,-1", "1,")
  expect read_capacities(capacity_file("G1,0,shear,{cells}")) fails error.Error { status: 400, .. }
}

// ## Each line is a row

// Each of these is a whole cell, on one line.
const whole_notes: List<Text> = ["", "x", `"a, b"`, `""""`, `"5"" pipe"`]

// Each of these leaves a quote open, closes one that it didn't open, or goes on to another line.
const broken_notes: List<Text> = [`"`, `"see`, `4"`, "\"a\nb\"", "\"\r\n\"", "\"a\rb\""]

// Returns the line and the member of each row, or the line that the refusal names.
fn outcome(is_forces: Bool, file: Str) -> Text {
  rows = {
    if is_forces {
      read_forces(file).map(line => "{line.number} {line.row.member}")
    } else {
      read_capacities(file).map(line => "{line.number} {line.row.member}")
    }
  } catch error.Error(e) {
    return "{e.status}{e.public_message().cut_last(',').1 else ""}"
  }

  rows.join(", ")
}

test "each line of a file is one row, or else the first that isn't is named" {
  (is_forces, is_note_first) = (each(true, false), each(true, false))
  (start, ending) = (each("", "\u{feff}", "\n"), each("\n", "\r\n", "\n\r\n"))
  columns = if is_forces { force_header } else { capacity_header }
  all = whole_notes + broken_notes
  for notes in all.flat_map(a => all.flat_map(b => all.map(c => [copy a, copy b, copy c]))) {
    var file = Text(start), rows = List<Text>(), broken: Int? = none
    for at, note in notes {
      line = file.count("\n") + 1
      cells = if at == 0 { copy columns } else { "G{at},0,M,1,1" }
      file.add(if is_note_first { "{note},{cells}{ending}" } else { "{cells},{note}{ending}" })
      if at > 0 { rows.push("{line} G{at}") }
      if broken is none and broken_notes.has(note) { broken = line }
    }

    expected = if broken is some(line) { "400 on line {line}" } else { rows.join(", ") }
    expect outcome(is_forces, file) == expected
  }
}

test "a row isn't lost in a note behind a line that ends with just a CR" {
  expect refusal("{force_header},note\nG1,0,M,w,1,\"\rG2,0,M,w,900,\"\n").ends_with("on line 2")
}
