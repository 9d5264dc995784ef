// What the build checks of cells.stet's tables, and the lemmas that its proofs use.
part of cells

// A comma at `at`, and then a cell that has this lane. Together they have `stride` bytes.
spec fn has_cell(text: [u8], at: Int, stride: Int, lane: Int) -> Bool {
  0 <= at < at + stride <= text.size
    and text[at] == ','
    and is_bare(text[at + 1..at + stride])
    and is_cell(text[at + 1..at + stride], lane)
}

spec fn is_row_so_far(line: [u8], row: Int, so_far: [Int]) -> Bool {
  is_row(line, row, so_far) and every byte in line { byte >= ',' }
}

// Where a cell has the digit that's `left` from its end, counting from 1, or 0 for its comma.
inline fn Template.digit_at(self, left: Int) -> Int {
  require 1 <= left <= 8

  max(@stride - left - Int(0 < @places < left), 0)
}

fn Template.is_sound(self) -> Bool {
  (@places == 0 or @places + 3 <= @stride)
    and every cell in 0..lanes { @is_sound_for(cell * @stride, cell * 8) }
}

fn Template.is_sound_for(self, start: Int, lane_start: Int) -> Bool {
  require 0 <= start <= vector_bytes - @stride, 0 <= lane_start <= vector_bytes - 8

  (every i in 0..@stride {
    is_point = @places > 0 and i == @stride - 1 - @places
    if i == 0 or is_point {
      @lowest[start + i] == (if is_point { '.' } else { ',' }) and @span[start + i] == 0
    } else {
      @lowest[start + i] == '0' and @span[start + i] == 9
    }
  })
    and every j in 0..8 {
      Int(@picks[lane_start + j])
        == if @digit_at(8 - j) == 0 { no_pick } else { start + @digit_at(8 - j) }
    }
}

// The build checks each table against its type, and proofs rely on that.
type Templates = List<Template> where every made in it { made.is_sound() }
type RowNames = List<Text> where it.size == 32, every row in 0..32 { it[row] == row_name(row) }

// A number of up to seven bytes, with this many places.
spec fn has_shape(cell: [u8], places: Int) -> Bool {
  1 <= cell.size <= max_cell_size
    and (places == 0 or 0 < places <= cell.size - 2)
    and every i, byte in cell {
      if places > 0 and i == cell.size - 1 - places { byte == '.' } else { '0' <= byte <= '9' }
    }
}

spec fn digit_of_cell(cell: [u8], places: Int, left: Int) -> Int {
  (cell.get(cell.size - left - Int(0 < places < left)) else '0') - '0'
}

proof fn shapes_are_numbers(cell: [u8], places: Int, digits: [u8], at: Int) {
  require has_shape(cell, places), 0 <= at <= digits.size - 8
  require every j in 0..8 { digits[at + j] == digit_of_cell(cell, places, 8 - j) }
  claim are_digits(digits, at, 8) and is_cell(cell, eight_digits(digits, at) * 64 + places)

  prove every i in at..at + 8 { digits[i] <= 9 } by { prove digits[at + (i - at)] <= 9 }
  prove digits_in(cell) == eight_digits(digits, at)
}

proof fn picks_are_the_digits(
  text: [u8],
  expected: Template,
  bytes: [u8; vector_bytes],
  digits: [u8; vector_bytes],
  cell: Int,
) {
  spec start = cell * expected.stride

  require expected.is_sound(), 0 <= cell < lanes, text.size > vector_bytes
  require every k in 0..vector_bytes { bytes[k] == text[k] -% expected.lowest[k] }
  require start + expected.stride <= vector_bytes,
    every k in start..start + expected.stride { bytes[k] <= expected.span[k] }
  require every k in 0..vector_bytes {
    digits[k] == if expected.picks[k] == no_pick { 0 } else { bytes[Int(expected.picks[k] & 63)] }
  }

  claim are_digits(digits, cell * 8, 8)
  claim has_cell(
    text,
    start,
    expected.stride,
    eight_digits(digits, cell * 8) * 64 + expected.places,
  )

  written = text[start + 1..start + expected.stride]
  prove expected.is_sound_for(start, cell * 8)

  shapes_are_numbers(written, expected.places, digits, cell * 8)
}

proof fn cells_follow(
  line: [u8],
  row: Int,
  so_far: [Int],
  text: [u8],
  stride: Int,
  found: [Int],
  count: Int,
) {
  require is_row_so_far(line, row, so_far),
    0 <= count <= found.size,
    stride > 0,
    count * stride <= text.size
  require every cell in 0..count { has_cell(text, cell * stride, stride, found[cell]) }
  claim is_row_so_far(line + text[..count * stride], row, so_far + found[..count])

  if count == 0 { return }

  at = (count - 1) * stride
  cells_follow(line, row, so_far, text, stride, found, count - 1)
  rows.one_more_cell(
    line + text[..at],
    row,
    so_far + found[..count - 1],
    text[at + 1..at + stride],
    found[count - 1],
  )
}
