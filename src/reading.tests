import ./helpers { number, reading_of }

test "a reading keeps its digits" {
  text = each(
    "0",
    "7",
    "0.100",
    "-0.005",
    "-0.000",
    "65535",
    "0.04320000112056732",
    "99999999999999999",
    "-9.9999999999999999",
  )
  expect from_lane(number(text).lane())?.text() == text
}

test "any digits and places survive" (digits: u64, places: u8, is_negative: Bool) {
  fraction = Int(places) % 18
  all = Int(digits % 100_000_000_000_000_000).zero_pad(fraction + 1)
  unsigned = if fraction == 0 {
    all
  } else {
    "{all[..all.size - fraction]}.{all[all.size - fraction..]}"
  }

  text = if is_negative { "-{unsigned}" } else { unsigned }
  expect number(text).text() == text
}

test "what isn't a plain decimal number is refused" {
  text = each(
    "",
    "-",
    ".",
    "1.",
    ".5",
    "-.5",
    "1.2.3",
    "+1",
    "--1",
    "1e3",
    "1 2",
    "1,5",
    "NaN",
    "OVRFLW",
    "100000000000000000",
    "1.00000000000000000",
    "0.000000000000000001",
  )
  expect parse(text) is none
}

test "a reading that's off the scale keeps its mark and its digits" {
  text = each(">", "<")
    + each("4.000", "0", "-0.100", "999999999999", "-9.99999999999", "0.000000000001")
  expect from_lane(reading_of(text).lane())?.text() == text
  expect parse_number(text) is none and number_in(reading_of(text).lane()) is none
}

expect reading_of(each(">04.00", ">0000000000004.00")).text() == ">4.00"

test "a mark needs a number of at most 12 digits just after it" {
  mark = each(">", "<")
  rest = each(
    "",
    " 4",
    "=4",
    ">4",
    "<4",
    "+4",
    ".5",
    "4.",
    "1000000000000",
    "1.000000000000",
    "0.0000000000001",
  )
  expect parse("{mark}{rest}") is none
  expect parse("-{mark}4") is none and parse("4{mark}") is none
}

test "readings compare by value, whatever their places" {
  rising = ["-99999999999999999", "-2", "-1.99", "0", "0.00000000000000001", "0.3", "2.5", "10"]
  for i in 1..rising.size {
    expect number(rising[i - 1]).value() < number(rising[i]).value()
  }

  expect number("1.50").value() == number("1.5").value()
  expect number("-0.0").value() == number("0").value()
}

expect from_lane(missing_lane) is none
expect number("007.50").text() == "7.50"

test "digits are counted on both sides of every power of two and ten" {
  for edge in powers_of_ten + List.filled_by(63, power => 1 << power) + [Int.max_value()] {
    for n in [edge - 1, edge] { expect digit_count(n) == "{n}".size }
  }
}
