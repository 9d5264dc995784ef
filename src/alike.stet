// Reads a run of `sample` lines that differ only in their wells and in their numbers' digits.
import masks
import ./geometry { source_columns, source_rows }
import ./reading
import ./stretch { Stretch }

const max_lead = 64
const tail_bytes = 16
const window = max_lead + 3 + tail_bytes

// The column that two bytes name, or 0. A column of one digit has a space or a tab after it.
const columns: [u8; 1 << 14] = column_table()

fn column_table() -> [u8; 1 << 14] {
  var found = [u8(0); 1 << 14]
  for column in 1..=source_columns {
    for text in ["{column} ", "{column}\t", column.zero_pad(2)] {
      found[text.bytes.load_le16(0)] = u8(column)
    }
  }

  found
}

// Reads lines that start with the same `lead` bytes as the first, and have a well and then a tail
// like this one, which is a valid line's from the end of its well. Returns their size, or none
// if one of their wells is already filled.
pub simd fn read_samples(text: [u8], lead: Size, tail: [u8], edit into: Stretch) -> Size? {
  digits = tail.size - 2 - Int(tail.ends_with("\r\n"))
  if lead >= max_lead or text.size < window or tail.size > tail_bytes or digits < 1 { return 0 }

  // Byte k of a tail is from `lowest[k]` to `lowest[k] + span[k]`.
  var lowest = [u8(0); tail_bytes], span = [u8(0); tail_bytes], picks = [u8(0); tail_bytes]
  (gap, last, end) = (tail[0], u8(digits), u8(tail.size - 1))
  for k in 0..tail_bytes {
    at = u8(k)
    ending: u8 = if at == end { '\n' } else { '\r' }
    lowest[k] = if at == 0 {
      gap
    } else if at == 1 {
      '1'
    } else if at <= last {
      '0'
    } else {
      ending
    }

    span[k] = if at > end { 255 } else if (at == 0) | (at > last) { 0 } else { '9' -% lowest[k] }

    // This moves the digits to the end, and fills up with the gap's byte, which is 0 by then.
    picks[k] = (at +% last).saturating_sub(tail_bytes - 1)
  }

  var expected = [u8(0); max_lead], at: Size = 0
  for k in 0..max_lead { expected[k] = text[k] }
  in_lead = (u64(1) << lead) - 1

  // The digits are counted from those of the lowest number of their size.
  least = u64(reading.powers_of_ten[digits - 1])
  while at + window <= text.size {
    line = text[at..at + window]
    if masks.bitmask_x64(k => line[k] != expected[k]) & in_lead != 0 { break }
    row = line[lead] -% 'A'
    column = columns.get(line.load_le16(lead + 1)) else break
    if row >= source_rows or not 1 <= column <= source_columns { break }

    well_end = lead + 2 + Int(line[lead + 2] > ' ')
    var bytes = [u8(0); tail_bytes], moved = [u8(0); tail_bytes]
    for k in 0..tail_bytes { bytes[k] = line[well_end + k] -% lowest[k] }
    if masks.bitmask_x16(k => bytes[k] > span[k]) != 0 { break }
    for k in 0..tail_bytes { moved[k] = bytes[Int(picks[k] & 15)] }
    halves = join_digits<2, tail_bytes>(moved)
    number = Int(least + halves[0] * 100_000_000 + halves[1])
    if not into.add_sample(Int(row) * source_columns + column - 1, number) { return none }
    at += well_end + tail.size
  }

  at
}

// Takes a byte for each digit, and returns the number that each eight of them make. Each step joins
// neighbors into numbers of twice as many digits.
pub inline fn join_digits<count, n>(digits: [u8; n]) -> [u64; count] {
  claim every number in result { number < 1 << 30 }

  var joined = copy digits, numbers = [u64(0); count]
  for k in 0..n / 2 {
    joined.store_le16(k * 2, (joined.load_le16(k * 2) *% (10 * 256 + 1)) >> 8)
  }

  for k in 0..n / 4 {
    joined.store_le32(k * 4, (joined.load_le32(k * 4) *% (100 * 65_536 + 1)) >> 16)
  }

  for k in 0..count {
    fours = joined.load_le64(k * 8)
    numbers[k] = (fours & 0xffff) * 10_000 + ((fours >> 32) & 0xffff)
  }

  numbers
}
