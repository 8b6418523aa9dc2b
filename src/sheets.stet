// Reads the CSV files of forces and capacities. A file is taken whole or not at all.
import csv { Csv }
import error
import sql { Row }
import system
import ./amounts { Capacity, Force, Position }
import ./names { Name }

pub const max_rows = 200_000
const max_columns = 100

// A point is a position along a member and an effect there, such as moment or shear.
pub data ForceRow is Csv, Row {
  member: Name,
  position: Position,
  effect: Name,
  load: Name,
  force: Force,
}

// How much the point can bear in each direction. Both are sizes, so both are above zero.
pub data CapacityRow is Csv, Row {
  member: Name,
  position: Position,
  effect: Name,
  positive: Capacity,
  negative: Capacity,
}

pub data Line<T> { number: Int, row: T }

// Each row keeps its upload and line, so that a checker can trace a figure to its source.
pub data SavedCapacity is Row { upload_id: Int, line: Int, row: CapacityRow }
pub data SavedForce is Row { upload_id: Int, line: Int, row: ForceRow }

pub fn read_forces(file: [u8]) -> List<Line<ForceRow>> {
  lines = read_lines<ForceRow>(file)
  refuse_flaws(lines, "member", row => names.flaw_in_new_path_name(row.member))
  refuse_flaws(lines, "effect", row => names.flaw_in_new_path_name(row.effect))
  refuse_flaws(lines, "load", row => names.flaw_in_new_name(row.load))
  refuse_repeats(lines, row => (row.member, row.position, row.effect, row.load))
  lines
}

pub fn read_capacities(file: [u8]) -> List<Line<CapacityRow>> {
  lines = read_lines<CapacityRow>(file)
  refuse_flaws(lines, "member", row => names.flaw_in_new_path_name(row.member))
  refuse_flaws(lines, "effect", row => names.flaw_in_new_path_name(row.effect))
  refuse_repeats(lines, row => (row.member, row.position, row.effect))
  lines
}

// CSV lets a quoted cell go on to later lines, so two stray quotes would swallow the rows between
// them. This takes one line at a time, and each has to be whole.
fn read_lines<T: Csv + Owned>(file: [u8]) -> List<Line<T>> {
  var rest = file.utf8() else fail error.bad_request("the file isn't UTF-8")
  var reader = csv.named_line_reader(','), lines = List<Line<T>>()
  (reader.max_cells, reader.max_row_bytes) = (max_columns, system.no_limit)
  while not rest.is_empty() {
    line = rest[..min(rest.find_or_end('\n') + 1, rest.size)]
    rest = rest[line.size..]
    step = reader.add_line(line)
    if step is :invalid(kind) { fail csv.ParseError { line: reader.line, kind }.error() }

    // A spreadsheet takes a CR on its own for the end of a line, so one in quotes could hide a row
    // too.
    if reader.is_mid_row() or line.trim_suffix("\r\n").has('\r') {
      fail error.bad_request(
        "a cell has a line break, or a quote that isn't closed, on line {reader.line}"
      )
    }

    if step is :need_input { continue }  // It's the header, or blank.
    if lines.size == max_rows {
      fail error.new(413, "a file may have at most {max_rows} rows")
    }

    row = reader.decode<T>(csv.RecordOptions { trim_cells: true }) catch e { fail e.error() }
    lines.push(Line { number: reader.line, row })
  }

  if lines.is_empty() { fail error.bad_request("the file has no rows") }
  lines
}

fn refuse_flaws<T>(lines: [Line<T>], column: Str, flaw_of: fn(T) -> error.Sentence?) {
  for line in lines {
    if flaw_of(line.row) is some(message) {
      fail csv.RecordError { column, line: line.number, message }.error()
    }
  }
}

// Neither of two values for the same thing can be trusted.
fn refuse_repeats<T, K: Key + Copy + Owned>(lines: [Line<T>], key_of: fn(T) -> K) {
  var seen = Map<K, Int>()
  for line in lines {
    first = seen.get_or_insert(key_of(line.row), line.number)
    if first != line.number {
      fail error.bad_request("line {line.number} gives a second value for line {first}")
    }
  }
}
