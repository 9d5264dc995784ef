// Reads a run of `sample` lines that differ only in their wells and in their numbers' digits.
import masks
import ./geometry { source_columns, source_rows }
import ./reading
import ./stretch { Stretch }

const max_lead = 64
const tail_bytes = 16
const window = max_lead + 3 + tail_bytes

// The column that two bytes name, or 0. A column of one digit has a space or a tab after it.
const columns: [u8; 1 << 14] = column_table()

fn column_table() -> [u8; 1 << 14] {
  var found = [u8(0); 1 << 14]
  for column in 1..=source_columns {
    for text in ["{column} ", "{column}\t", column.zero_pad(2)] {
      found[text.bytes.load_le16(0)] = u8(column)
    }
  }

  found
}

// Reads lines that start with the same `lead` bytes as the first, and have a well and then a tail
// like this one, which is a valid line's from the end of its well. Returns their size, or none
// if one of their wells is already filled.
pub simd fn read_samples(text: [u8], lead: Size, tail: [u8], edit into: Stretch) -> Size? {
  digits = tail.size - 2 - Int(tail.ends_with("\r\n"))
  if lead >= max_lead or text.size < window or tail.size > tail_bytes or digits < 1 { return 0 }

  // Byte k of a tail is from `lowest[k]` to `lowest[k] + span[k]`.
  var lowest = [u8(0); tail_bytes], span = [u8(0); tail_bytes], picks = [u8(0); tail_bytes]
  (gap, last, end) = (tail[0], u8(digits), u8(tail.size - 1))
  for k in 0..tail_bytes {
    at = u8(k)
    ending: u8 = if at == end { '\n' } else { '\r' }
    lowest[k] = if at == 0 {
      gap
    } else if at == 1 {
      '1'
    } else if at <= last {
      '0'
    } else {
      ending
    }

    span[k] = if at > end { 255 } else if (at == 0) | (at > last) { 0 } else { '9' -% lowest[k] }

    // This moves the digits to the end, and fills up with the gap's byte, which is 0 by then.
    picks[k] = (at +% last).saturating_sub(tail_bytes - 1)
  }

  var expected = [u8(0); max_lead], at: Size = 0
  for k in 0..max_lead { expected[k] = text[k] }
  in_lead = (u64(1) << lead) - 1

  // The digits are counted from those of the lowest number of their size.
  least = u64(reading.powers_of_ten[digits - 1])
  while at + window <= text.size {
    line = text[at..at + window]
    if masks.bitmask_x64(k => line[k] != expected[k]) & in_lead != 0 { break }
    row = line[lead] -% 'A'
    column = columns.get(line.load_le16(lead + 1)) else break
    if row >= source_rows or not 1 <= column <= source_columns { break }

    well_end = lead + 2 + Int(line[lead + 2] > ' ')
    var bytes = [u8(0); tail_bytes], moved = [u8(0); tail_bytes]
    for k in 0..tail_bytes { bytes[k] = line[well_end + k] -% lowest[k] }
    if masks.bitmask_x16(k => bytes[k] > span[k]) != 0 { break }
    for k in 0..tail_bytes { moved[k] = bytes[Int(picks[k] & 15)] }
    halves = join_digits<2, tail_bytes>(moved)
    number = Int(least + halves[0] * 100_000_000 + halves[1])
    if not into.add_sample(Int(row) * source_columns + column - 1, number) { return none }
    at += well_end + tail.size
  }

  at
}

// Takes a byte for each digit, and returns the number that each eight of them make. Each step joins
// neighbors into numbers of twice as many digits.
pub inline fn join_digits<count, n>(digits: [u8; n]) -> [u64; count] {
  require n == count * 8
  claim every number in result { number < 1 << 30 }
  claim every k in 0..count {
    if are_digits(digits, k * 8, 8) { result[k] == eight_digits(digits, k * 8) }
  }

  var joined = copy digits, numbers = [u64(0); count]
  for k in 0..n / 2 {
    invariant every i in k * 2..n { joined[i] == digits[i] }
    invariant every j in 0..k {
      if are_digits(digits, j * 2, 2) {
        joined[j * 2] == two_digits(digits, j * 2) and joined[j * 2 + 1] == 0
      }
    }

    joined.store_le16(k * 2, join_two(joined.load_le16(k * 2)))
  }

  spec twos = joined
  for k in 0..n / 4 {
    invariant every i in k * 4..n { joined[i] == twos[i] }
    invariant every j in 0..k {
      if are_digits(digits, j * 4, 4) {
        joined[j * 4] + joined[j * 4 + 1] * 256 == four_digits(digits, j * 4)
          and joined[j * 4 + 2] == 0
          and joined[j * 4 + 3] == 0
      }
    }

    prove if are_digits(digits, k * 4, 4) {
      are_digits(digits, k * 2 * 2, 2) and are_digits(digits, (k * 2 + 1) * 2, 2)
    }

    joined.store_le32(k * 4, join_four(joined.load_le32(k * 4)))
  }

  for k in 0..count {
    invariant every j in 0..k {
      if are_digits(digits, j * 8, 8) { numbers[j] == eight_digits(digits, j * 8) }
    }

    prove if are_digits(digits, k * 8, 8) {
      are_digits(digits, k * 2 * 4, 4) and are_digits(digits, (k * 2 + 1) * 4, 4)
    }

    fours = joined.load_le64(k * 8)
    numbers[k] = (fours & 0xffff) * 10_000 + ((fours >> 32) & 0xffff)
  }

  numbers
}

inline fn join_two(pair: u16) -> u16 {
  claim if pair % 256 <= 9 and pair / 256 <= 9 { result == pair % 256 * 10 + pair / 256 }

  (pair *% (10 * 256 + 1)) >> 8
}

inline fn join_four(pair: u32) -> u32 {
  claim if pair % 65_536 <= 99 and pair / 65_536 <= 99 {
    result == pair % 65_536 * 100 + pair / 65_536
  }

  (pair *% (100 * 65_536 + 1)) >> 16
}

pub spec fn are_digits(digits: [u8], at: Int, count: Int) -> Bool {
  0 <= at and at + count <= digits.size and every i in at..at + count { digits[i] <= 9 }
}

spec fn two_digits(digits: [u8], at: Int) -> Int {
  require 0 <= at <= digits.size - 2

  digits[at] * 10 + digits[at + 1]
}

spec fn four_digits(digits: [u8], at: Int) -> Int {
  require 0 <= at <= digits.size - 4

  two_digits(digits, at) * 100 + two_digits(digits, at + 2)
}

pub spec fn eight_digits(digits: [u8], at: Int) -> Int {
  require 0 <= at <= digits.size - 8

  four_digits(digits, at) * 10_000 + four_digits(digits, at + 4)
}
