// What a row of a grid says. These terms are for claims, and share nothing with the readers.
import ./geometry { row_label }
import ./numerals { is_written_reading, reading_lane_of }
import ./reading { missing_lane }

pub spec fn is_cell(cell: [u8], lane: Int) -> Bool {
  opaque
  written = cell.trim()
  if written.size == 0 {
    lane == missing_lane
  } else {
    is_written_reading(written) and lane == reading_lane_of(written)
  }
}

// The line has this row's name, and then a cell for each of the lanes, in order.
pub spec fn is_row(line: [u8], row: Int, lanes: [Int]) -> Bool {
  opaque
  cells = line.parts(',')
  cells.size == lanes.size + 1
    and cells[0].trim() == row_label(row)
    and every column, lane in lanes { is_cell(cells[column + 1], lane) }
}

// The same, of the lanes that a tray with this many columns has in that row.
pub spec fn is_row_of(line: [u8], row: Int, columns: Int, readings: [Int]) -> Bool {
  0 <= row * columns <= row * columns + columns <= readings.size
    and is_row(line, row, readings[row * columns..row * columns + columns])
}

// These lines are the rows from `first` on.
pub spec fn are_rows(text_lines: [[u8]], first: Int, columns: Int, readings: [Int]) -> Bool {
  every index, line in text_lines { is_row_of(line, first + index, columns, readings) }
}

pub proof fn rows_stay(
  text_lines: [[u8]],
  first: Int,
  columns: Int,
  readings: [Int],
  later: [Int],
) {
  require first >= 0, columns == 12 or columns == 24 or columns == 48
  require are_rows(text_lines, first, columns, readings)
  require (first + text_lines.size) * columns <= min(readings.size, later.size)
  require every well in 0..(first + text_lines.size) * columns { later[well] == readings[well] }
  claim are_rows(text_lines, first, columns, later)
}

// A cell with nothing but digits, a point, a sign and a mark, or with nothing at all.
pub spec fn is_bare(cell: [u8]) -> Bool {
  every byte in cell { byte > ',' }
}

pub proof fn no_cells(row: Int) {
  require 0 <= row < 32
  claim is_row(row_label(row), row, [])
}

pub proof fn one_more_cell(line: [u8], row: Int, lanes: [Int], cell: [u8], lane: Int) {
  require is_row(line, row, lanes), is_bare(cell), is_cell(cell, lane)
  claim is_row(line + [','] + cell, row, lanes + [lane])
}
