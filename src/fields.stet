// Reads the words of a plan's statements in place. Each function takes a position in the text, and
// returns the position after what it read, or none if that isn't there.
import ./geometry { source_columns, source_rows }
import ./lines
import ./numerals { has_whole_number, is_digit, is_number, lane_of }
import ./reading { Number }
import ./source { SampleNumber, WellIndex }

// The end of the text is the end of a line.
pub inline fn byte_at(text: [u8], at: Size) -> u8 { text.get(at) else '\n' }

pub inline fn eight_at(text: [u8], at: Size) -> u64 {
  claim every k in 0..8 { u8.wrap(result >> (8 * k)) == (text.get(at + k) else 0) }

  if at + 8 <= text.size { text.load_le64(at) } else { last_bytes(text, at) }
}

fn last_bytes(text: [u8], at: Size) -> u64 { text[min(at, text.size)..].load_le64_padded() }

pub inline fn keyword(text: [u8], at: Size, word: [u8]) -> Size? {
  require 1 <= word.size <= 8

  if (eight_at(text, at) ^ word.load_le64_padded()) <<% (64 - 8 * word.size) != 0 { return none }
  at + word.size
}

pub inline fn blanks(text: [u8], at: Size) -> Size {
  if byte_at(text, at) > ' ' { at } else { skip_blanks(text, at) }
}

fn skip_blanks(text: [u8], start: Size) -> Size {
  var at = start
  while at < text.size and text[at] <= ' ' and text[at] is ' ' | '\t' | '\r' | '\u{c}' { at += 1 }
  at
}

// The space between two words.
pub inline fn gap(text: [u8], at: Size) -> Size? {
  if at + 1 < text.size and text[at] == ' ' and text[at + 1] > ' ' { return at + 1 }
  end = skip_blanks(text, at)
  if end > at { end } else { none }
}

// Any space and comment after a statement, and its line's ending.
pub inline fn line_end(text: [u8], at: Size) -> Size? {
  if byte_at(text, at) == '\n' { at + 1 } else { comment(text, at) }
}

fn comment(text: [u8], start: Size) -> Size? {
  at = blanks(text, start)
  if byte_at(text, at) == '\n' { return at + 1 }
  if text[at] != '#' { return none }
  remark = try text[at..].cut('\n').0.utf8()
  if lines.has_odd_break(remark) { none } else { at + remark.size + 1 }
}

// The text from `start` to `end` is a row's letter and a column's number.
pub spec fn has_well(text: [u8], start: Int, end: Int, index: Int) -> Bool {
  text.get(start) is some(letter)
    and letter == 'A' + index / source_columns
    and has_whole_number(text, start + 1, end, index % source_columns + 1)
}

pub inline fn well(text: [u8], at: Size) -> (WellIndex, Size)? {
  claim if result is some((index, end)) { has_well(text, at, end, index) }

  bytes = eight_at(text, at)
  row = Int(u8.wrap(bytes) -% 'A')
  (first, second, third) = (u8.wrap(bytes >> 8), u8.wrap(bytes >> 16), u8.wrap(bytes >> 24))
  if row < source_rows {
    if not second.is_digit() {
      if first is '1'..='9' { return (row * source_columns + (first - '1'), at + 2) }
    } else if not third.is_digit() {
      column = (Int(first) - '0') * 10 + (second - '0')
      if 1 <= column <= source_columns { return (row * source_columns + column - 1, at + 3) }
    }
  }

  any_well(text, at)
}

fn any_well(text: [u8], start: Size) -> (WellIndex, Size)? {
  claim if result is some((index, end)) { has_well(text, start, end, index) }

  var end = start + 1
  while end < text.size and text[end].is_digit() { end += 1 }
  row = (try text.get(start)) -% 'A'
  column = try text[start + 1..end].parse_digits(10)
  if row >= source_rows or not 1 <= column <= source_columns { return none }
  (Int(row) * source_columns + column - 1, end)
}

const each_byte: u64 = 0x0101_0101_0101_0101

pub inline fn sample_number(text: [u8], start: Size) -> (SampleNumber, Size)? {
  claim if result is some((number, end)) { has_whole_number(text, start, end, number) }

  digits = eight_at(text, start) ^ (each_byte * '0')
  if (digits | (digits +% each_byte * 6)) & (each_byte * 0xf0) != 0 or digits & 0xff == 0 {
    return any_sample_number(text, start)
  }

  var number: SampleNumber = join_eight(digits)
  proof eight_digits_are_read(text, start, eight_at(text, start), number)
  for size in 8..=18 {
    digit = byte_at(text, start + size) -% '0'
    if digit > 9 { return (number, start + size) }
    if size < 18 { number = number * 10 + Int(digit) }
  }

  any_sample_number(text, start)
}

spec fn byte_of(word: u64, k: Int) -> Int { u8.wrap(word >> (8 * (k & 7))) }

spec fn four_digits(word: u64, k: Int) -> Int {
  byte_of(word, k) * 1000
    + byte_of(word, k + 1) * 100
    + byte_of(word, k + 2) * 10
    + byte_of(word, k + 3)
}

// Each step joins neighbors into numbers of twice as many digits.
inline fn join_eight(digits: u64) -> SampleNumber {
  proved require every k in 0..8 { byte_of(digits, k) <= 9 }
  claim result == four_digits(digits, 0) * 10_000 + four_digits(digits, 4)

  twos = ((digits *% (10 * 256 + 1)) >> 8) & 0x00ff_00ff_00ff_00ff
  fours = ((twos *% (100 * 65_536 + 1)) >> 16) & 0x0000_ffff_0000_ffff
  Int((fours *% ((10_000 << 32) + 1)) >> 32)
}

proof fn eight_digits_are_read(text: [u8], start: Size, word: u64, number: Int) {
  spec digits = word ^ (each_byte * '0')

  require every k in 0..8 { byte_of(word, k) == (text.get(start + k) else 0) },
    every k in 0..8 { byte_of(digits, k) <= 9 }
  require number == four_digits(digits, 0) * 10_000 + four_digits(digits, 4)

  claim has_whole_number(text, start, start + 8, number)

  prove every k in 0..8 { byte_of(word, k) == byte_of(digits, k) + '0' }
}

fn any_sample_number(text: [u8], start: Size) -> (SampleNumber, Size)? {
  claim if result is some((number, end)) { has_whole_number(text, start, end, number) }

  var end = start
  while end < text.size and text[end].is_digit() { end += 1 }
  if end == start or (text[start] == '0' and end > start + 1) { return none }
  (try text[start..end].parse_digits(10), end)
}

pub fn limit(text: [u8], start: Size) -> (Number, Size)? {
  claim if result is some((got, end)) {
    start <= end <= text.size
      and is_number(text[start..end])
      and got.lane() == lane_of(text[start..end])
  }

  var end = start
  while end < text.size and text[end] >= '-' { end += 1 }
  (try reading.parse_number(text[start..end]), end)
}
