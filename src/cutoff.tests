import ./helpers { number, reading_of }

// The cutoff of a tray whose first wells are controls with these readings.
fn above(amount: Str, controls: [Str]) -> Cutoff {
  var readings = [number("9").lane(); 96]
  for well, control in controls { readings[well] = number(control).lane() }
  rule = CutoffRule { number: number(amount), above: WellSet.of(well => well < controls.size) }
  rule.applied_to(readings)
}

test "a reading that's just at a fixed cutoff reaches it" {
  fixed = above("1.000", [])
  expect fixed.is_reached_by(reading_of(each("1", "1.0000000000000000", "1.0000000000000001")))
  expect not fixed.is_reached_by(reading_of(each("0.99999999999999999", "-1")))
  expect above("0", []).is_reached_by(reading_of("-0.0"))
}

// Whether a cell reaches a cutoff of 1.000, and whether it misses it.
fn against_one(cell: Str) -> (Bool, Bool) {
  fixed = above("1.000", [])
  (fixed.is_reached_by(reading_of(cell)), fixed.is_missed_by(reading_of(cell)))
}

expect against_one(each(">4.000", ">1", "1")) == (true, false)
expect against_one(each("<0.010", "<1", "0.999")) == (false, true)
expect against_one(each(">0.99999999999", ">-2", "<1.00000000001", "<4")) == (false, false)

test "a mean is compared without rounding" {
  third = above("0.100", ["0.05", "0.051", "0.050"])
  expect third.is_reached_by(reading_of("0.15033333333333334"))
  expect not third.is_reached_by(reading_of("0.15033333333333333"))
}

test "a cutoff is rounded toward the greater number, to three places or the reading's" {
  third = above("0.100", ["0.05", "0.051", "0.050"])
  expect third.text_for(reading_of(each("2", "0.150"))) == "0.151"
  expect third.text_for(reading_of("0.15033")) == "0.15034"
  expect above("-1.2349", []).text_for(reading_of("1")) == "-1.234"
  expect above("0.9991", []).text_for(reading_of("1")) == "1.000"
  expect above("-0.0004", []).text_for(reading_of("-0.0004")) == "-0.0004"
}

test "a cutoff that's shown as zero has no sign" {
  expect above(each("-0.0004", "-0"), []).text_for(reading_of("-0.001")) == "0.000"
}

// Each control is its two limits, and the cutoff is above the first `named` of them.
fn has_positive(amount: Str, named: Int, limits: [(Str, Str)]) -> Bool {
  rule = CutoffRule { number: number(amount), above: WellSet.of(well => well < named) }
  rule.has_positive_control(List.filled_by(limits.size, well => {
    Control { well, low: number(limits[well].0), high: number(limits[well].1) }
  }))
}

test "a control that's in the mean may be the positive one" {
  expect has_positive("0.15", 2, [("0", "0.2"), ("1.5", "2.5")])
  expect not has_positive("0.15000000000000001", 2, [("0", "0.2"), ("1.5", "2.5")])
  expect has_positive("-1", 1, [("-2.5", "-1.5")])
    and not has_positive("-0.9", 1, [("-2.5", "-1.5")])
}

test "the largest limits are compared exactly, with a control in every well" {
  largest = "{each("", "-")}99999999999999999"
  limits = List.filled(96, (largest[..], largest[..]))
  expect has_positive("0", 96, limits) and not has_positive("0.00000000000000001", 96, limits)
}

test "the largest numbers fit, with a control in every well" {
  sign = each("", "-")
  (largest, finest) = ("{sign}99999999999999999", reading_of("0.00000000000000001"))
  extreme = above(largest, List.filled(96, largest[..]))
  expect extreme.text_for(finest) == "{sign}199999999999999998.00000000000000000"
  expect extreme.is_reached_by(reading_of(largest)) == (sign == "-")
}
