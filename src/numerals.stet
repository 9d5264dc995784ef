// What the text of a number means. These terms are for claims, and share nothing with the code.

pub spec fn is_digit(byte: u8) -> Bool { '0' <= byte <= '9' }

// The whole number that a text's digits make, so it's 750 for -7.50.
pub spec fn digits_in(text: [u8]) -> Int {
  claim result >= 0

  last = text.last() else return 0
  before = digits_in(text[..text.size - 1])
  if is_digit(last) { before * 10 + (last - '0') } else { before }
}

pub spec fn places_in(text: [u8]) -> Int {
  point = text.find_where(byte => byte == '.') else return 0
  text.size - point - 1
}

pub spec fn has_minus(text: [u8]) -> Bool { text.size > 0 and text[0] == '-' }

// A plain decimal number of at most 17 digits, with a digit on each side of any point.
pub spec fn is_number(text: [u8]) -> Bool {
  first = Int(has_minus(text))
  first < text.size
    and is_digit(text[first])
    and is_digit(text[text.size - 1])
    and (every at in first..text.size {
      is_digit(text[at]) or (text[at] == '.' and at == text.size - 1 - places_in(text))
    })
    and places_in(text) <= 17
    and digits_in(text) < 100_000_000_000_000_000
}

pub spec fn ten_to(power: Int) -> Int {
  claim result >= 1

  if power <= 0 { 1 } else { 10 * ten_to(power - 1) }
}

pub proof fn powers_multiply(one: Int, other: Int) {
  require one >= 0, other >= 0
  claim ten_to(one + other) == ten_to(one) * ten_to(other)

  if one > 0 { powers_multiply(one - 1, other) }
}

// A number's exact value, in units of the 17th decimal place.
pub spec fn amount(is_negative: Bool, digits: Int, places: Int) -> Int {
  size = digits * ten_to(17 - places)
  if is_negative { -size } else { size }
}

pub spec fn written_value(text: [u8]) -> Int {
  amount(has_minus(text), digits_in(text), places_in(text))
}

// The lane that keeps a number's digits, its sign and its places.
pub spec fn lane_of(text: [u8]) -> Int {
  digits_in(text) * 64 + Int(has_minus(text)) * 32 + places_in(text)
}

// The lane has a number, with no mark.
pub spec fn is_exact(lane: Int) -> Bool { lane >= 0 and lane % 32 <= 17 }

pub spec fn lane_value(lane: Int) -> Int { amount(lane / 32 % 2 == 1, lane / 64, lane % 32) }

pub proof fn digits_only_grow(text: [u8], size: Int) {
  require 0 <= size <= text.size
  claim digits_in(text[..size]) <= digits_in(text)

  if size < text.size { digits_only_grow(text[..text.size - 1], size) }
}

// The text has only digits from `start` to `end`, and they make this number.
pub spec fn has_whole_number(text: [u8], start: Int, end: Int, number: Int) -> Bool {
  0 <= start < end <= text.size
    and (every at in start..end { is_digit(text[at]) })
    and value_of_digits(text[start..end], 10) == number
}

// A number's digit as a character. Place 0 is its units.
pub spec fn digit_at(number: Int, place: Int) -> u8 {
  claim is_digit(result)

  if place <= 0 { u8('0' + max(number, 0) % 10) } else { digit_at(number / 10, place - 1) }
}

// A number's last digits, with zeros in front if it has too few.
pub spec fn last_digits(number: Int, count: Int) -> [u8] {
  opaque

  claim result.size == max(count, 0)
  claim every at, byte in result { byte == digit_at(number, count - 1 - at) }

  if count <= 0 { [] } else { last_digits(number / 10, count - 1) + [digit_at(number, 0)] }
}

pub spec fn count_digits(number: Int) -> Int {
  decreases max(number, 0)
  claim result >= 1

  if number < 10 { 1 } else { count_digits(number / 10) + 1 }
}

pub spec fn whole_text(number: Int) -> [u8] { last_digits(number, count_digits(number)) }

// How a lane's number is printed.
pub spec fn number_text(lane: Int) -> [u8] {
  opaque
  places = max(lane, 0) % 32
  count = max(count_digits(lane / 64), places + 1)
  all = last_digits(lane / 64, count)
  sign: [u8] = if lane / 32 % 2 == 1 { ['-'] } else { [] }
  if places == 0 {
    sign + all
  } else {
    sign + all[..count - places] + ['.'] + all[count - places..]
  }
}

pub spec fn has_mark(text: [u8]) -> Bool { text.size > 0 and (text[0] == '>' or text[0] == '<') }

// A number, or a mark and then a number of at most 12 digits.
pub spec fn is_written_reading(text: [u8]) -> Bool {
  if not has_mark(text) { return is_number(text) }
  is_number(text[1..]) and places_in(text[1..]) <= 12 and digits_in(text[1..]) < 1_000_000_000_000
}

pub spec fn reading_lane_of(text: [u8]) -> Int {
  if not has_mark(text) { return lane_of(text) }
  lane_of(text[1..]) * 32 + if text[0] == '>' { 18 } else { 19 }
}

// These two are off the scale, beyond the number whose lane is `lane / 32`.
pub spec fn is_above(lane: Int) -> Bool { lane % 32 == 18 and is_exact(lane / 32) }

pub spec fn is_below(lane: Int) -> Bool { lane % 32 == 19 and is_exact(lane / 32) }

pub spec fn is_reading(lane: Int) -> Bool { is_exact(lane) or is_above(lane) or is_below(lane) }

// A well whose true value is this could have given the lane's reading.
pub spec fn may_stand_for(lane: Int, value: Int) -> Bool {
  if is_above(lane) { return value > lane_value(lane / 32) }
  if is_below(lane) { return value < lane_value(lane / 32) }
  is_exact(lane) and value == lane_value(lane)
}

// How a lane's reading is printed.
pub spec fn reading_text(lane: Int) -> [u8] {
  opaque
  if is_above(lane) { return ['>'] + number_text(lane / 32) }
  if is_below(lane) { ['<'] + number_text(lane / 32) } else { number_text(lane) }
}

// A sample's number is printed just as the language would write it.
pub proof fn whole_numbers_are_decimal(number: Int) {
  require number >= 0
  decreases number
  claim whole_text(number) == signed_decimal(number)

  if number >= 10 { whole_numbers_are_decimal(number / 10) }
}

// A number is printed with the digits, the sign and the places that the instrument gave.
pub proof fn printed_readings_read_back(cell: [u8]) {
  require is_number(cell)

  spec printed = number_text(lane_of(cell))
  claim is_number(printed) and digits_in(printed) == digits_in(cell)
  claim places_in(printed) == places_in(cell) and has_minus(printed) == has_minus(cell)

  (lane, digits, places) = (lane_of(cell), digits_in(cell), places_in(cell))
  prove lane / 64 == digits and lane % 32 == places and (lane / 32 % 2 == 1) == has_minus(cell)
  count = max(count_digits(digits), places + 1)
  all = last_digits(digits, count)
  sign: [u8] = if has_minus(cell) { ['-'] } else { [] }
  unfold number_text(lane)
  last_digits_read_back(digits, count)
  prove all[..count - places] + all[count - places..] == all
  other_bytes_are_ignored([], sign, all)
  if places > 0 {
    other_bytes_are_ignored(sign + all[..count - places], ['.'], all[count - places..])
    prove sign + all[..count - places] + all[count - places..] == sign + all
    prove printed[sign.size + count - places] == '.'
  }
}

// A reading is printed with the mark that its cell has, or with none, and then the cell's number.
pub proof fn marks_are_printed_as_given(cell: [u8]) {
  require is_written_reading(cell)

  spec printed = reading_text(reading_lane_of(cell))
  spec start = Int(has_mark(cell))
  claim printed == cell[..start] + number_text(lane_of(cell[start..]))
  claim has_mark(printed) == has_mark(cell)

  printed_readings_read_back(cell[start..])
}

proof fn last_digits_read_back(number: Int, count: Int) {
  require number >= 0, count >= 0, number == 0 or count >= count_digits(number)
  decreases count
  claim digits_in(last_digits(number, count)) == number

  if count > 0 { last_digits_read_back(number / 10, count - 1) }
}

proof fn other_bytes_are_ignored(before: [u8], other: [u8], after: [u8]) {
  require other.size <= 1, every byte in other { not is_digit(byte) }
  claim digits_in(before + other + after) == digits_in(before + after)

  if after.size > 0 {
    other_bytes_are_ignored(before, other, after[..after.size - 1])
  }
}

pub proof fn counts_follow_powers(number: Int, power: Int) {
  require number >= 0, power >= 1
  decreases power
  claim (count_digits(number) <= power) == (number < ten_to(power))

  if power > 1 { counts_follow_powers(number / 10, power - 1) }
}

// What's left of a number without its last digits.
pub spec fn without_digits(number: Int, count: Int) -> Int {
  if count <= 0 { number } else { without_digits(number, count - 1) / 10 }
}

pub proof fn digits_move_down(number: Int, count: Int, place: Int) {
  require count >= 0, place >= 0
  claim digit_at(without_digits(number, count), place) == digit_at(number, count + place)

  if count > 0 { digits_move_down(number, count - 1, place + 1) }
}

// The byte that's `left` from the end of a cell, counting from 1, if a text is at its right.
pub spec fn right_aligned(text: [u8], left: Int) -> u8 { text.get(text.size - left) else ' ' }
