// Reads a grid's rows as an instrument writes them, with no spaces, eight cells at a time.
//
// This never refuses anything. It stops at a row that it doesn't recognize, for batch.stet to read.
import masks
import ./alike
import ./geometry { Format, Row, row_name }
import ./lines
import ./reading { digits_shift, missing_lane }

const vector_bytes = 64
const lanes = 8

// A cell and the comma before it have to fit in a lane.
const max_cell_size = 7

// Describes eight cells that are written alike, each with its comma before it. Byte k of them is
// from `lowest[k]` to `lowest[k] + span[k]`, and `picks` moves each one's digits to a lane's end.
data Template {
  lowest: [u8; vector_bytes] = [0; vector_bytes],
  span: [u8; vector_bytes] = [255; vector_bytes],
  picks: [u8; vector_bytes] = [no_pick; vector_bytes],
  stride: Int where 2 <= it <= max_cell_size + 1,
  places: Size,
}

const no_pick = 255

// These are indexed by a cell's size, and then its places.
const templates: List<Template> = List.filled_by(max_cell_size * max_cell_size, index => {
  template(index / max_cell_size + 1, index % max_cell_size)
})

fn template(size: Size, places: Size) -> Template {
  var made = Template { stride: size + 1, places }
  for cell in 0..lanes {
    var digit_at = (cell + 1) * 8
    for i in reverse 0..=size {
      at = cell * made.stride + i
      if i == 0 or (places > 0 and i == size - places) {
        (made.lowest[at], made.span[at]) = (if i == 0 { ',' } else { '.' }, 0)
      } else {
        digit_at -= 1
        (made.lowest[at], made.span[at], made.picks[digit_at]) = ('0', 9, u8(at))
      }
    }
  }

  made
}

// Reads rows from `first` on into a tray's readings. Returns how many it read, and their size.
pub simd fn read_rows(
  text: [u8],
  format: Format,
  first: Row,
  edit readings: [Int],
) -> (Size, Size) {
  require readings.size >= format.wells() + lanes

  columns = format.columns()
  var start: Size = 0, kind: Size = 0
  for row in first..format.rows() {
    var at = lines.after(text, start, row_names[row]) else return (row - first, start)
    var well = row * columns
    end = well + columns
    while well < end {
      count = read_alike(text[at..], templates[kind], end - well, edit readings[well..][..lanes])
      if count > 0 {
        (at, well) = (at + count * templates[kind].stride, well + count)
        continue
      }

      (lane, size) = read_one(text[at..]) else return (row - first, start)
      readings[well] = lane
      (at, well) = (at + 1 + size, well + 1)
      if size <= max_cell_size and lane & reading.sign_bit == 0 {
        kind = (size - 1) * max_cell_size + (lane & reading.places_mask)
      }
    }

    start = lines.after_ending(text, at) else return (row - first, start)
  }

  (format.rows() - first, start)
}

// The room that `read_rows` needs for any tray, since it stores a vector whole.
pub const max_lanes: Size = Format.wells1536.wells() + lanes

const row_names: List<Text> = List.filled_by(Format.wells1536.rows(), row => row_name(row))

// Reads up to `most` cells that fit the template, and returns how many there were.
inline fn read_alike(text: [u8], expected: Template, most: Size, edit found: [Int]) -> Size {
  require found.size == lanes

  if text.size <= vector_bytes { return 0 }
  var bytes = [u8(0); vector_bytes]
  for k in 0..vector_bytes { bytes[k] = text[k] -% expected.lowest[k] }
  wrong = masks.bitmask_x64(k => bytes[k] > expected.span[k])
  var count = min(most, lanes)
  size = count * expected.stride

  // The last cell may fit its template and then go on, so the byte after it is checked too.
  if wrong.trailing_zeros() < size or text[size] > ',' {
    count = max(min(wrong.trailing_zeros(), size) - 1, 0) / expected.stride
  }

  var digits = [u8(0); vector_bytes]
  for k in 0..vector_bytes {
    digits[k] = if expected.picks[k] == no_pick { 0 } else { bytes[Int(expected.picks[k] & 63)] }
  }

  numbers = alike.join_digits<lanes, vector_bytes>(digits)
  for k in 0..lanes { found[k] = Int(numbers[k] << digits_shift) | expected.places }

  count
}

// Reads a comma and any cell, and returns the cell's lane and size.
fn read_one(text: [u8]) -> (Int, Size)? {
  if text.first() != ',' { return none }
  size = try text[1..].find_where(byte => byte <= ',')
  if size == 0 { return (missing_lane, 0) }
  ((try reading.parse(text[1..=size])).lane(), size)
}
