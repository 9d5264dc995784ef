// Reads a grid's rows as an instrument writes them, with no spaces, eight cells at a time.
//
// This never refuses anything. It stops at a row that it doesn't recognize, for batch.stet to read.
part cells_rules

import masks
import ./geometry { Format, Row, row_label, row_name }
import ./joining { are_digits, eight_digits }
import ./lines { lines_of, starts_with_lines }
import ./numerals { digits_in, is_number, lane_of }
import ./reading { digits_shift, missing_lane }
import ./rows { are_rows, is_bare, is_cell, is_row, is_row_of }

const vector_bytes = 64
const lanes = 8

// A cell and the comma before it have to fit in a lane.
const max_cell_size = 7

// Describes eight cells that are written alike, each with its comma before it. Byte k of them is
// from `lowest[k]` to `lowest[k] + span[k]`, and `picks` moves each one's digits to a lane's end.
data Template {
  lowest: [u8; vector_bytes] = [0; vector_bytes],
  span: [u8; vector_bytes] = [255; vector_bytes],
  picks: [u8; vector_bytes] = [no_pick; vector_bytes],
  stride: Int where 2 <= it <= max_cell_size + 1,
  places: Int where 0 <= it < max_cell_size,
}

const no_pick = 255

// These are indexed by a cell's size, and then its places.
const templates: Templates = List.filled_by(max_cell_size * max_cell_size, index => {
  (size, places) = (index / max_cell_size + 1, index % max_cell_size)

  // A point needs a digit before it, so no cell has more places than that.
  template(size, if places + 2 <= size { places } else { 0 })
})

fn template(size: Size, places: Size) -> Template {
  var made = Template { stride: size + 1, places }
  for cell in 0..lanes {
    var digit_at = (cell + 1) * 8
    for i in reverse 0..=size {
      at = cell * made.stride + i
      if i == 0 or (places > 0 and i == size - places) {
        (made.lowest[at], made.span[at]) = (if i == 0 { ',' } else { '.' }, 0)
      } else {
        digit_at -= 1
        (made.lowest[at], made.span[at], made.picks[digit_at]) = ('0', 9, u8(at))
      }
    }
  }

  made
}

// Reads rows from `first` on into a tray's readings. Returns how many it read, and their size.
pub simd fn read_rows(
  text: [u8],
  format: Format,
  first: Row,
  edit readings: [Int],
) -> (Size, Size) {
  require readings.size >= format.wells() + lanes, first < format.rows()
  claim first + result.0 <= format.rows() and result.0 <= lines_of(text).size
  claim starts_with_lines(text, lines_of(text)[..result.0], result.1)
  claim (result.0 == 0) == (result.1 == 0)

  // Each cell is put in its own well, and the rows before these are left alone.
  claim are_rows(lines_of(text)[..result.0], first, format.columns(), readings)
  claim every well in 0..first * format.columns() { readings[well] == (old readings)[well] }

  columns = format.columns()
  var start: Size = 0, kind: Size = 0
  spec var done: List<List<u8>> = []
  for row in first..format.rows() {
    invariant done.size == row - first
      and starts_with_lines(text, done, start)
      and (row == first) == (start == 0)
    invariant every well in 0..first * columns { readings[well] == (old readings)[well] }

    spec before = readings
    found = read_row(text, start, row, row * columns, columns, edit kind, edit readings)
    proof rows.rows_stay(done, first, columns, before, readings)
    (end, next) = found else return (row - first, start)

    spec done = done + [text[start..end]]
    start = next
  }

  (format.rows() - first, start)
}

// Returns where the row's line ends, and where the next one starts. `kind` is the template to try.
inline fn read_row(
  text: [u8],
  start: Size,
  row: Row,
  first_well: Size,
  columns: Size,
  edit kind: Size,
  edit readings: [Int],
) -> (Size, Size)? {
  require first_well + columns + lanes <= readings.size
  claim every well in 0..first_well { readings[well] == (old readings)[well] }
  claim if result is some((end, next)) {
    start <= end < next <= text.size
      and lines_of(text[start..]) == [text[start..end]] + lines_of(text[next..])
      and is_row(text[start..end], row, readings[first_well..first_well + columns])
  }

  proof rows.no_cells(row)

  var at = try lines.after(text, start, row_names[row])
  var well = first_well
  end = well + columns
  while well < end {
    invariant is_row_so_far(text[start..at], row, readings[first_well..well])

    spec (line, so_far) = (text[start..at], readings[first_well..well])
    count = read_alike(text[at..], templates[kind], end - well, edit readings[well..][..lanes])
    if count > 0 {
      size = count * templates[kind].stride
      proof cells_follow(
        line,
        row,
        so_far,
        text[at..],
        templates[kind].stride,
        readings[well..][..lanes],
        count,
      )
      (at, well) = (at + size, well + count)
      continue
    }

    (lane, size) = try read_one(text[at..])
    readings[well] = lane
    spec cell = text[at..][1..1 + size]
    proof rows.one_more_cell(line, row, so_far, cell, lane)
    (at, well) = (at + 1 + size, well + 1)

    // No template has a sign or a mark, and either makes this too large.
    places = lane & (reading.sign_bit | reading.places_mask)
    if size <= max_cell_size and places < max_cell_size {
      kind = (size - 1) * max_cell_size + places
    }
  }

  next = try lines.after_ending(text, at)
  proof lines.line_is_cut(text, start, at, next)
  (at, next)
}

// The room that `read_rows` needs for any tray, since it stores a vector whole.
pub const max_lanes: Size = Format.wells1536.wells() + lanes

const row_names: RowNames = List.filled_by(Format.wells1536.rows(), row => row_name(row))

// Reads up to `most` cells that fit the template, and returns how many there were.
inline fn read_alike(text: [u8], expected: Template, most: Size, edit found: [Int]) -> Size {
  require found.size == lanes
  proved require expected.is_sound()
  claim result <= min(most, lanes) and result * expected.stride <= text.size
  claim every cell in 0..result {
    has_cell(text, cell * expected.stride, expected.stride, found[cell])
  }

  if text.size <= vector_bytes { return 0 }
  var bytes = [u8(0); vector_bytes]
  for k in 0..vector_bytes { bytes[k] = text[k] -% expected.lowest[k] }
  wrong = masks.bitmask_x64(k => bytes[k] > expected.span[k])
  var count = min(most, lanes)
  size = count * expected.stride

  // The last cell may fit its template and then go on, so the byte after it is checked too.
  if wrong.trailing_zeros() < size or text[size] > ',' {
    count = max(min(wrong.trailing_zeros(), size) - 1, 0) / expected.stride
  }

  var digits = [u8(0); vector_bytes]
  for k in 0..vector_bytes {
    digits[k] = if expected.picks[k] == no_pick { 0 } else { bytes[Int(expected.picks[k] & 63)] }
  }

  numbers = joining.join_digits<lanes, vector_bytes>(digits)
  for k in 0..lanes { found[k] = Int(numbers[k] << digits_shift) + expected.places }
  prove every cell in 0..count {
    has_cell(text, cell * expected.stride, expected.stride, found[cell])
  } by {
    picks_are_the_digits(text, expected, bytes, digits, cell)
  }

  count
}

// Reads a comma and any cell, and returns the cell's lane and size.
fn read_one(text: [u8]) -> (Int, Size)? {
  claim if result is some((lane, size)) { has_cell(text, 0, 1 + size, lane) }

  if text.first() != ',' { return none }
  size = try text[1..].find_where(byte => byte <= ',')
  lane = if size == 0 { missing_lane } else { (try reading.parse(text[1..=size])).lane() }
  (lane, size)
}
