// Reads a batch of readings, which is a comma-separated grid for each tray that was read.
//
// Every row and column has to be there, in order and with its label, since a reading that slipped
// by one cell would be attributed to the wrong sample.
import ./geometry { Format, Row, row_name }
import ./lines { InvalidLine }
import ./plan { Plan }
import ./reading { missing_lane }
import ./tray { Tray }

// One pass of the instrument over one tray.
pub data Scan {
  tray: read Tray,
  // Where its grid starts, which tells two scans of a tray apart.
  line_number: Int,
  // A lane for each well, row by row, for `reading.from_lane`.
  readings: List<Int>,
} where readings.size == tray.format.wells()

pub fn parse(described: Plan, text: Str) -> List<Scan> {
  all_lines = lines.split(text)
  if not text.is_empty() and not text.ends_with("\n") {
    fail invalid(all_lines.size, "the last line has no line ending, so it may have been cut short")
  }

  var scans = List<Scan>(), at: Size = 0
  while at < all_lines.size {
    if all_lines[at].is_blank() {
      at += 1
      continue
    }

    scanned = parse_heading(described, all_lines[at], at + 1)
    var readings = List<Int>()
    for row in 0..scanned.format.rows() {
      line = all_lines.get(at + 1 + row) else fail invalid(
        all_lines.size,
        "the file ends before row {row_name(row)} of {scanned.name}",
      )
      parse_row(scanned.format, row, line, at + 2 + row, edit readings)
    }

    scans.push(Scan { tray: scanned, line_number: at + 1, readings })
    at += 1 + scanned.format.rows()
  }

  if scans.is_empty() { fail invalid(1, "there are no readings") }
  scans
}

fn invalid(number: Int, take message: Text) -> InvalidLine { InvalidLine { number, message } }

// A grid starts with its tray's name, and then the numbers of its columns.
fn parse_heading(described: Plan, line: Str, line_number: Int) -> read Tray {
  (corner, rest) = line.cut(',')
  name = corner.trim()
  scanned = described.trays.get(name)
    else fail invalid(line_number, "expected the name of a tray in the plan, not '{name}'")
  columns = scanned.format.columns()
  numbers = (rest else "").split(',').map(cell => cell.trim().to_int())
  if numbers != List.filled_by(columns, column => some(column + 1)) {
    fail invalid(line_number, "expected the columns of {name}, from 1 to {columns}")
  }

  scanned
}

fn parse_row(format: Format, row: Row, line: Str, line_number: Int, edit readings: List<Int>) {
  (label, rest) = line.cut(',')
  name = row_name(row)
  if label.trim() != name {
    fail invalid(line_number, "expected row {name}, not '{label}'")
  }

  found = line.bytes.count(byte => byte == ',')
  if found != format.columns() {
    fail invalid(line_number, "expected {format.columns()} cells in row {name}, not {found}")
  }

  for cell in (rest else "").split(',') {
    written = cell.trim()
    if written.is_empty() {
      readings.push(missing_lane)
    } else {
      value = reading.parse(written)
        else fail invalid(line_number, "'{written}' isn't {reading.description}")
      readings.push(value.lane())
    }
  }
}
