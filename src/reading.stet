// A number as the instrument wrote it, packed into one lane so that it can be shuffled.
//
// Bits 0 to 4 hold the number of decimal places, bit 5 the sign, and the rest the digits. Nothing
// is rounded, so 0.100 is reported as 0.100, and a control that's exactly on its limit passes.

const max_digits = 17
const digits_limit = 100_000_000_000_000_000

pub const description = "a decimal number of at most 17 digits, such as 0.125"

pub type Reading { packed: Int } where 0 <= packed < digits_limit * 64, packed % 32 <= max_digits

// The lane of a well that has no reading.
pub const missing_lane = -1

pub fn Reading.lane(self) -> Int { @packed }

pub fn from_lane(lane: Int) -> Reading? {
  if lane == missing_lane { none } else { Reading { packed: lane } }
}

// Accepts digits with an optional minus sign, and an optional point that has a digit on each side.
// Zeros before the first other digit don't count toward the limit, unless there are over 17 places.
pub fn parse(text: [u8]) -> Reading? {
  is_negative = text.first() == '-'
  unsigned = text[Int(is_negative)..]
  var digits = 0, point = unsigned.size
  for at, byte in unsigned {
    if byte.is_digit() {
      if digits >= digits_limit / 10 { return none }
      digits = digits * 10 + (byte - '0')
    } else if byte == '.' and point == unsigned.size {
      point = at
    } else {
      return none
    }
  }

  if point == 0 or point == unsigned.size - 1 { return none }
  places = max(unsigned.size - point - 1, 0)
  if places > max_digits { return none }
  Reading { packed: digits * 64 + Int(is_negative) * 32 + places }
}

fn Reading.digits(self) -> Int { @packed / 64 }

fn Reading.is_negative(self) -> Bool { @packed % 64 >= 32 }

fn Reading.places(self) -> Int { @packed % 32 }

// The exact value, in units of the 17th decimal place.
pub fn Reading.value(self) -> i128 {
  size = i128(@digits()) * Int(10).pow(max_digits - @places())
  if @is_negative() { -size } else { size }
}

pub fn Reading.text(self) -> Text {
  var text = @digits().zero_pad(@places() + 1)
  if @places() > 0 { text.insert(text.size - @places(), ".") }
  if @is_negative() { text.insert(0, "-") }
  text
}
