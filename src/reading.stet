// A number as the instrument wrote it, packed into one lane so that it can be shuffled.
//
// It keeps the digits, the sign and the number of decimal places. Nothing is rounded, so 0.100 is
// reported as 0.100, and a control that's exactly on its limit passes.

const max_digits = 17
const digits_limit = 100_000_000_000_000_000
const place_choices = max_digits + 1

pub const description = "a decimal number of at most 17 digits, such as 0.125"

// With this packing, every lane that isn't negative is a reading.
pub type Reading { packed: Int } where packed >= 0

// The lane of a well that has no reading.
pub const missing_lane = -1

pub fn Reading.lane(self) -> Int { @packed }

pub fn from_lane(lane: Int) -> Reading? {
  if lane < 0 { none } else { Reading { packed: lane } }
}

// Accepts digits with an optional minus sign, and an optional point that has a digit on each side.
// Zeros before the first other digit don't count toward the limit, unless there are over 17 places.
pub fn parse(text: [u8]) -> Reading? {
  is_negative = text.first() == '-'
  unsigned = text[Int(is_negative)..]
  var digits = 0, point = unsigned.size
  for at, byte in unsigned {
    if byte.is_digit() {
      if digits >= digits_limit / 10 { return none }
      digits = digits * 10 + (byte - '0')
    } else if byte == '.' and point == unsigned.size {
      point = at
    } else {
      return none
    }
  }

  if point == 0 or point == unsigned.size - 1 { return none }
  places = max(unsigned.size - point - 1, 0)
  if places > max_digits { return none }
  Reading { packed: (digits * 2 + Int(is_negative)) * place_choices + places }
}

fn Reading.digits(self) -> Int { @packed / place_choices / 2 }

fn Reading.is_negative(self) -> Bool { @packed / place_choices % 2 == 1 }

fn Reading.places(self) -> Int { @packed % place_choices }

// The exact value, in units of the 17th decimal place.
pub fn Reading.value(self) -> i128 {
  claim never panics

  size = i128(@digits()) * Int(10).pow(max_digits - @places())
  if @is_negative() { -size } else { size }
}

pub fn Reading.text(self) -> Text {
  var text = @digits().zero_pad(@places() + 1)
  if @places() > 0 { text.insert(text.size - @places(), ".") }
  if @is_negative() { text.insert(0, "-") }
  text
}
