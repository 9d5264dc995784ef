// What the text of a number means. These terms are for claims, and share nothing with the code.

pub spec fn is_digit(byte: u8) -> Bool { '0' <= byte <= '9' }

// The whole number that a text's digits make, so it's 750 for -7.50.
pub spec fn digits_in(text: [u8]) -> Int {
  claim result >= 0

  last = text.last() else return 0
  before = digits_in(text[..text.size - 1])
  if is_digit(last) { before * 10 + (last - '0') } else { before }
}

pub spec fn places_in(text: [u8]) -> Int {
  point = text.find_where(byte => byte == '.') else return 0
  text.size - point - 1
}

pub spec fn has_minus(text: [u8]) -> Bool { text.size > 0 and text[0] == '-' }

// A plain decimal number of at most 17 digits, with a digit on each side of any point.
pub spec fn is_number(text: [u8]) -> Bool {
  first = Int(has_minus(text))
  first < text.size
    and is_digit(text[first])
    and is_digit(text[text.size - 1])
    and (every at in first..text.size {
      is_digit(text[at]) or (text[at] == '.' and at == text.size - 1 - places_in(text))
    })
    and places_in(text) <= 17
    and digits_in(text) < 100_000_000_000_000_000
}

pub spec fn ten_to(power: Int) -> Int {
  claim result >= 1

  if power <= 0 { 1 } else { 10 * ten_to(power - 1) }
}

// A number's exact value, in units of the 17th decimal place.
pub spec fn amount(is_negative: Bool, digits: Int, places: Int) -> Int {
  size = digits * ten_to(17 - places)
  if is_negative { -size } else { size }
}

pub spec fn written_value(text: [u8]) -> Int {
  amount(has_minus(text), digits_in(text), places_in(text))
}

// The lane that keeps a number's digits, its sign and its places.
pub spec fn lane_of(text: [u8]) -> Int {
  digits_in(text) * 64 + Int(has_minus(text)) * 32 + places_in(text)
}

pub spec fn is_reading(lane: Int) -> Bool { lane >= 0 and lane % 32 <= 17 }

pub spec fn lane_value(lane: Int) -> Int { amount(lane / 32 % 2 == 1, lane / 64, lane % 32) }

pub proof fn lanes_keep_values(text: [u8]) {
  require is_number(text)
  claim is_reading(lane_of(text)) and lane_value(lane_of(text)) == written_value(text)
}

pub proof fn digits_only_grow(text: [u8], size: Int) {
  require 0 <= size <= text.size
  claim digits_in(text[..size]) <= digits_in(text)

  if size < text.size { digits_only_grow(text[..text.size - 1], size) }
}
