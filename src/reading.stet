// Readings, and the numbers that they, limits and cutoffs are written with. A reading is a number,
// with a mark if it's off the scale. Either is packed into one lane, so that it can be shuffled.
//
// A number keeps its digits, its sign and its count of decimal places. Nothing is rounded, so 0.100
// is reported as 0.100, and a control that's exactly on its limit passes.
import ./numerals {
  count_digits, digit_at, digits_in, is_digit, last_digits, number_text, without_digits, is_number,
  is_exact, lane_of, lane_value, ten_to, is_reading, reading_text, is_written_reading,
  reading_lane_of,
}

pub const max_digits = 17
const digits_limit = 100_000_000_000_000_000
pub const powers_of_ten: List<Int> = List.filled_by(19, power => Int(10).pow(power))

// From its lowest bit up, a lane has the number of places, the sign and the digits.
pub const places_mask = 31
pub const sign_bit = 32
pub const digits_shift = 6

pub const number_description = "a decimal number of at most 17 digits, such as 0.125"

// A limit, a cutoff or the number in a reading.
pub type Number { packed: Int } where packed >= 0, packed & places_mask <= max_digits

// The lane of a well that has no reading.
pub const missing_lane = -1

pub fn Number.lane(self) -> Int { @packed }

pub fn number_in(lane: Int) -> Number? {
  claim if result is some(got) { is_exact(lane) and got.lane() == lane } else { not is_exact(lane) }

  if lane < 0 or lane & places_mask > max_digits { none } else { Number { packed: lane } }
}

// Accepts digits with an optional minus sign, and an optional point that has a digit on each side.
// Zeros before the first other digit don't count toward the limit, unless there are over 17 places.
pub fn parse_number(text: [u8]) -> Number? {
  claim if result is some(got) {
    is_number(text) and got.lane() == lane_of(text)
  } else {
    not is_number(text)
  }

  is_negative = text.first() == '-'
  unsigned = text[Int(is_negative)..]
  var digits = 0, point = unsigned.size
  for at, byte in unsigned {
    invariant digits == digits_in(text[..Int(is_negative) + at]) and digits < digits_limit
    invariant point == unsigned.size or (0 <= point < at and unsigned[point] == '.')
    invariant every i in 0..at { i == point or is_digit(unsigned[i]) }

    proof numerals.digits_only_grow(text, Int(is_negative) + at + 1)
    if byte.is_digit() {
      if digits >= digits_limit / 10 { return none }
      digits = digits * 10 + (byte - '0')
    } else if byte == '.' and point == unsigned.size {
      point = at
    } else {
      return none
    }
  }

  if point == 0 or point == unsigned.size - 1 { return none }
  places = max(unsigned.size - point - 1, 0)
  if places > max_digits { return none }
  Number { packed: (digits << digits_shift) + Int(is_negative) * sign_bit + places }
}

fn Number.digits(self) -> Int { @packed >> digits_shift }

fn Number.is_negative(self) -> Bool { @packed & sign_bit != 0 }

pub fn Number.places(self) -> Int { @packed & places_mask }

// The exact value, in units of the 17th decimal place.
pub fn Number.value(self) -> i128 {
  claim never panics
  claim result == lane_value(@lane())

  size = i128(@digits()) * powers_of_ten[max_digits - @places()]
  if @is_negative() { -size } else { size }
}

pub inline fn Number.is_at_most(self, other: Number) -> Bool {
  claim result == (lane_value(@lane()) <= lane_value(other.lane()))

  is_alike = @places() == other.places() and not @is_negative() and not other.is_negative()
  if is_alike { @packed <= other.packed } else { @value() <= other.value() }
}

// There's always a digit before the point.
pub fn Number.shown_digits(self) -> Size { max(digit_count(@digits()), @places() + 1) }

pub fn Number.size(self) -> Size {
  claim result == number_text(@lane()).size

  Int(@is_negative()) + @shown_digits() + Int(@places() > 0)
}

// Fills `out`, which has this number's size.
pub fn Number.write(self, edit out: [u8]) {
  claim if out.size == number_text(@lane()).size { out == number_text(@lane()) }

  proof unfold number_text(@lane())
  point = out.size - @places() - Int(@places() > 0)
  whole = write_digits(@digits(), edit out[out.size - @places()..])
  _ = write_digits(whole, edit out[..point])
  prove every at in 0..point { out[at] == digit_at(@digits(), @places() + (point - 1 - at)) } by {
    numerals.digits_move_down(@digits(), @places(), point - 1 - at)
  }

  if @places() > 0 { out[point] = '.' }
  if @is_negative() { out[0] = '-' }
}

pub fn Number.text(self) -> Text {
  claim result.bytes == number_text(@lane())

  var bytes = List.filled(@size(), u8(0))
  @write(edit bytes)
  bytes.into_text() else panic("a number is ASCII")
}

// Which side of its number a reading's value is on, if it's off the scale.
pub type Mark = above | below

fn Mark.symbol(self) -> u8 {
  if self is :above { '>' } else { '<' }
}

const max_marked_digits = 12
const marked_digits_limit = 1_000_000_000_000

// A reading with no mark has its number's lane. One with a mark has a count of places that no
// number has, and its number's lane above that. A mark in the high bits would make its scan pack
// badly.
const above_places = 18
const below_places = 19
const mark_shift = 5

// What the instrument gave for a well.
pub data Reading { mark: Mark?, number: Number }
  where mark is none or number.lane() <= Int.max_value() >> mark_shift

pub fn Reading.lane(self) -> Int {
  mark = @mark else return @number.lane()
  (@number.lane() << mark_shift) + if mark is :above { above_places } else { below_places }
}

pub inline fn from_lane(lane: Int) -> Reading? {
  claim if result is some(got) {
    is_reading(lane) and got.lane() == lane
  } else {
    not is_reading(lane)
  }

  if number_in(lane) is some(number) { return Reading { mark: none, number } }
  mark: Mark = match lane & places_mask {
    reading.above_places => :above
    reading.below_places => :below
    else => return none
  }

  Reading { mark, number: try number_in(lane >> mark_shift) }
}

// Accepts a number, or a mark that's followed directly by a number of at most 12 digits.
pub inline fn parse(text: [u8]) -> Reading? {
  claim if result is some(got) {
    is_written_reading(text) and got.lane() == reading_lane_of(text)
  } else {
    not is_written_reading(text)
  }

  mark = mark_of(text) else return Reading { mark: none, number: try parse_number(text) }
  number = try parse_number(text[1..])
  if number.digits() >= marked_digits_limit or number.places() > max_marked_digits { return none }
  Reading { mark, number }
}

fn mark_of(text: [u8]) -> Mark? {
  match try text.first() {
    '>' => :above
    '<' => :below
    else => none
  }
}

// What a cell that isn't a reading should have been.
pub fn description_for(cell: [u8]) -> Str {
  if mark_of(cell) is none { return number_description }
  "> or < followed directly by a decimal number of at most 12 digits, such as >4.000"
}

pub inline fn Reading.size(self) -> Size {
  claim result == reading_text(@lane()).size

  Int(@mark is not none) + @number.size()
}

// Fills `out`, which has this reading's size.
pub inline fn Reading.write(self, edit out: [u8]) {
  claim if out.size == reading_text(@lane()).size { out == reading_text(@lane()) }

  if @mark is some(mark) { out[0] = mark.symbol() }
  @number.write(edit out[Int(@mark is not none)..])
}

pub fn Reading.text(self) -> Text {
  claim result.bytes == reading_text(@lane())

  var bytes = List.filled(@size(), u8(0))
  @write(edit bytes)
  bytes.into_text() else panic("a reading is ASCII")
}

pub fn digit_count(number: Int) -> Size {
  require number >= 0
  claim result == count_digits(number)

  // 1233 / 4096 is just below the logarithm of 2, so this is the count or one less.
  about = (u64(number | 1).bit_width() * 1233) >> 12
  proof estimates_are_close(number, about)
  about + Int(number | 1 >= powers_of_ten[about])
}

proof fn estimates_are_close(number: Int, about: Int) {
  require 0 <= number <= Int.max_value(), about == (u64(number | 1).bit_width() * 1233) >> 12
  claim count_digits(number) == about + Int(number | 1 >= powers_of_ten[about])

  prove number | 1 == number + 1 - number % 2
  prove (about == 18 or number < powers_of_ten[about + 1])
    and (about <= 1 or number >= powers_of_ten[about - 1])

  prove about == 0 or (number | 1 >= powers_of_ten[about]) == (number >= powers_of_ten[about])

  powers_are_listed(about)
  if about > 0 { numerals.counts_follow_powers(number, about) }
  if about > 1 { numerals.counts_follow_powers(number, about - 1) }
}

// Fills `out` with a number's last digits, and returns the rest of the number.
pub inline fn write_digits(number: Int, edit out: [u8]) -> Int {
  require number >= 0
  claim out == last_digits(number, out.size) and result == without_digits(number, out.size)

  var rest = u64(number)
  for at in reverse 0..out.size {
    invariant rest == without_digits(number, out.size - at)

    proof numerals.digits_move_down(number, out.size - 1 - at, 0)
    out[at] = u8('0' + rest % 10)
    rest /= 10
  }

  Int(rest)
}

pub proof fn powers_are_listed(power: Int) {
  require 0 <= power <= 18
  claim powers_of_ten[power] == ten_to(power)
}
