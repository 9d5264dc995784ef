// Reads a run of `sample` lines that differ only in their wells and in their numbers' digits.
import masks
import ./fields { has_well }
import ./geometry { source_columns, source_rows }
import ./joining { are_digits, eight_digits }
import ./numerals { has_whole_number, is_digit }
import ./reading
import ./source { SampleNumber, WellIndex }
import ./stretch { Stretch }

const max_lead = 64
const tail_bytes = 16
const window = max_lead + 3 + tail_bytes

// The column that two bytes name, or 0. A column of one digit has a space or a tab after it.
const columns: Columns = column_table()

// The build checks the table against this type, and proofs rely on that.
type Columns = [u8; 1 << 14]
  where every key in 0..1 << 14 { it[key] == 0 or names_column(key % 256, key / 256, it[key]) }

fn names_column(first: Int, second: Int, column: Int) -> Bool {
  if not '0' <= first <= '9' { return false }
  if second <= ' ' {
    column == first - '0'
  } else {
    '0' <= second <= '9' and column == (first - '0') * 10 + (second - '0')
  }
}

fn column_table() -> [u8; 1 << 14] {
  var found = [u8(0); 1 << 14]
  for column in 1..=source_columns {
    for text in ["{column} ", "{column}\t", column.zero_pad(2)] {
      found[text.bytes.load_le16(0)] = u8(column)
    }
  }

  found
}

// Reads lines that start with the same `lead` bytes as the first, and have a well and then a tail
// like this one, which is a valid line's from the end of its well. Returns their size, or none
// if one of their wells is already filled.
pub simd fn read_samples(text: [u8], lead: Size, tail: [u8], edit into: Stretch) -> Size? {
  claim if result is some(size) { size <= text.size }

  digits = tail.size - 2 - Int(tail.ends_with("\r\n"))
  if lead >= max_lead or text.size < window or tail.size > tail_bytes or digits < 1 { return 0 }

  // Byte k of a tail is from `lowest[k]` to `lowest[k] + span[k]`.
  var lowest = [u8(0); tail_bytes], span = [u8(0); tail_bytes], picks = [u8(0); tail_bytes]
  (gap, last, end) = (tail[0], u8(digits), u8(tail.size - 1))
  for k in 0..tail_bytes {
    invariant every j in 0..k { describes_byte(j, lowest[j], span[j], picks[j], digits, gap) }

    at = u8(k)
    ending: u8 = if at == end { '\n' } else { '\r' }
    lowest[k] = if at == 0 {
      gap
    } else if at == 1 {
      '1'
    } else if at <= last {
      '0'
    } else {
      ending
    }

    span[k] = if at > end { 255 } else if (at == 0) | (at > last) { 0 } else { '9' -% lowest[k] }

    // This moves the digits to the end, and fills up with the gap's byte, which is 0 by then.
    picks[k] = (at +% last).saturating_sub(tail_bytes - 1)
  }

  prove describes_tail(lowest, span, picks, digits, gap)
  var expected = [u8(0); max_lead], at: Size = 0
  for k in 0..max_lead { expected[k] = text[k] }
  in_lead = (u64(1) << lead) - 1

  // The digits are counted from those of the lowest number of their size.
  least = u64(reading.powers_of_ten[digits - 1])
  while at + window <= text.size {
    line = text[at..at + window]
    if masks.bitmask_x64(k => line[k] == expected[k]) & in_lead != in_lead { break }
    row = line[lead] -% 'A'
    column = columns.get(line.load_le16(lead + 1)) else break
    if row >= source_rows or not 1 <= column <= source_columns { break }

    well_end = lead + 2 + Int(line[lead + 2] > ' ')
    var bytes = [u8(0); tail_bytes], moved = [u8(0); tail_bytes]
    for k in 0..tail_bytes { bytes[k] = line[well_end + k] -% lowest[k] }
    if masks.bitmask_x16(k => bytes[k] <= span[k]) != 0xffff { break }
    for k in 0..tail_bytes { moved[k] = bytes[Int(picks[k] & 15)] }
    halves = joining.join_digits<2, tail_bytes>(moved)
    number = Int(least + halves[0] * 100_000_000 + halves[1])
    well = Int(row) * source_columns + column - 1
    prove names_column(line[lead + 1], line[lead + 2], column)
    proof tails_are_numbers(line, well_end, lowest, span, picks, digits, gap, bytes, moved)
    if not add_line(
      edit into,
      proof_only(line),
      proof_only((lead, well_end, well_end + 1 + digits)),
      well,
      number,
    ) {
      return none
    }

    at += well_end + tail.size
  }

  at
}

// The positions are where the line's well starts and ends, and where its number ends.
inline fn add_line(
  edit into: Stretch,
  line: ProofOnly<List<u8>>,
  positions: ProofOnly<(Int, Int, Int)>,
  well: WellIndex,
  number: SampleNumber,
) -> Bool {
  proved require has_well(line, positions.0, positions.1, well)
  proved require has_whole_number(line, positions.1 + 1, positions.2, number)
  proved require line.get(positions.2) is some('\r' | '\n')

  into.add_sample(well, number)
}

spec fn describes_tail(
  lowest: [u8; tail_bytes],
  span: [u8; tail_bytes],
  picks: [u8; tail_bytes],
  digits: Int,
  gap: u8,
) -> Bool {
  1 <= digits <= tail_bytes - 2
    and every k in 0..tail_bytes { describes_byte(k, lowest[k], span[k], picks[k], digits, gap) }
}

spec fn describes_byte(k: Int, lowest: u8, span: u8, pick: u8, digits: Int, gap: u8) -> Bool {
  pick == max(k + digits - (tail_bytes - 1), 0)
    and (if k == 0 { lowest == gap and span == 0 })
    and (if 1 <= k <= digits { lowest == '0' + Int(k == 1) and lowest + span == '9' })
    and if k == digits + 1 { lowest is '\r' | '\n' and span == 0 }
}

proof fn tails_are_numbers(
  line: [u8],
  start: Size,
  lowest: [u8; tail_bytes],
  span: [u8; tail_bytes],
  picks: [u8; tail_bytes],
  digits: Int,
  gap: u8,
  bytes: [u8; tail_bytes],
  moved: [u8; tail_bytes],
) {
  require describes_tail(lowest, span, picks, digits, gap), start + tail_bytes <= line.size
  require every k in 0..tail_bytes {
    bytes[k] == line[start + k] -% lowest[k] and bytes[k] <= span[k]
  }

  require every k in 0..tail_bytes { moved[k] == bytes[Int(picks[k] & 15)] }
  claim are_digits(moved, 0, 8)
    and are_digits(moved, 8, 8)
    and line[start + digits + 1] is '\r' | '\n'
  claim has_whole_number(
    line,
    start + 1,
    start + 1 + digits,
    reading.powers_of_ten[digits - 1]
      + eight_digits(moved, 0) * 100_000_000
      + eight_digits(moved, 8),
  )

  prove every k in 0..tail_bytes { moved[k] == bytes[max(k + digits - 15, 0)] }
  prove every at in start + 1..start + 1 + digits {
    is_digit(line[at]) and line[at] - '0' == bytes[at - start] + Int(at == start + 1)
  }

  prove value_of_digits(line[start + 1..start + 1 + digits], 10)
      == reading.powers_of_ten[digits - 1]
        + eight_digits(moved, 0) * 100_000_000
        + eight_digits(moved, 8) by {
    unfold value_of_digits(line[start + 1..start + 1 + digits], 10) 15
  }
}
