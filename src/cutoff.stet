// The reading at which a well becomes reactive.
import ./geometry { source_wells }
import ./numerals { is_above, is_below, is_exact, lane_value, may_stand_for, ten_to }
import ./reading { Number, Reading, max_digits, missing_lane, powers_of_ten }
import ./shuffle { Grid }
import ./source { Control }
import ./wells { WellSet }

// What a plan says of a tray's cutoff: a number, plus the mean reading of any controls in `above`.
pub data CutoffRule { number: Number, above: WellSet }

// The cutoff of one copy of a tray in one grid. A mean may have no last digit, so it's kept as the
// fraction `total / count`, in the units of `Number.value`.
pub data Cutoff { total: i128, count: Int } where count >= 1

// The wells before `end` that the rule names.
spec fn CutoffRule.named(self, end: Int) -> [Int] {
  range_list(0, end).filter(well => @above.includes(well))
}

proof fn none_is_named(rule: CutoffRule, start: Int, end: Int) {
  require 0 <= start <= end, every well in start..end { not rule.above.includes(well) }
  claim rule.named(end) == rule.named(start)

  if start < end { none_is_named(rule, start, end - 1) }
}

spec fn sum_of(readings: [Int], named: [Int]) -> Int {
  named.sum(well => lane_value(readings.get(well) else 0))
}

// It's the rule's number, plus the mean of these readings in any wells that the rule names.
pub spec fn Cutoff.follows(self, rule: CutoffRule, readings: [Int]) -> Bool {
  named = rule.named(source_wells)
  @count == max(named.size, 1)
    and @total == lane_value(rule.number.lane()) * @count + sum_of(readings, named)
}

// Takes a grid with a number in each control's well, such as the readings of a released tray.
pub fn CutoffRule.applied_to(self, readings: Grid) -> Cutoff {
  claim result.follows(self, readings)
  claim every well in @named(source_wells) { is_exact(readings[well]) }

  var sum: i128 = 0, count = 0, left = @above
  spec var next = 0
  loop {
    invariant 0 <= next <= source_wells
    invariant count == @named(next).size and sum == sum_of(readings, @named(next))
    invariant every well in @named(next) { is_exact(readings[well]) }
    invariant every well in 0..source_wells {
      left.includes(well) == (well >= next and @above.includes(well))
    }

    first = left.take_first()
    proof none_is_named(self, next, first else source_wells)
    well = first else break
    spec next = well + 1
    got = reading.number_in(readings[well]) else panic("a rule names only controls")
    sum += got.value()
    count += 1
  }

  count = max(count, 1)
  Cutoff { total: @number.value() * count + sum, count }
}

// Takes a tray's controls. A positive one has a lowest limit that's at or above the highest that
// the cutoff can be.
pub fn CutoffRule.has_positive_control(self, controls: [Control]) -> Bool {
  claim result == @is_sure_to_be_reached(controls)

  // The limits stand in for readings, since they're the worst that passing controls could give. The
  // cutoff is highest if each one reads its high limit, and a control is weakest at its low one.
  var highs = [missing_lane; source_wells]
  for done, control in controls {
    invariant every well in 0..source_wells { highs[well] == high_limit(controls[..done], well) }

    highs[control.well] = control.high.lane()
  }

  highest_cutoff = @applied_to(highs)
  controls.any(control => highest_cutoff.is_reached_by(Reading { mark: none, number: control.low }))
}

spec fn high_limit(controls: [Control], well: Int) -> Int {
  controls.last_where(control => control.well == well)?.high.lane() else missing_lane
}

pub spec fn CutoffRule.is_sure_to_be_reached(self, controls: [Control]) -> Bool {
  named = @named(source_wells)
  count = max(named.size, 1)
  highs = named.sum(well => lane_value(high_limit(controls, well)))
  (every well in named { is_exact(high_limit(controls, well)) }) and any control in controls {
    lane_value(control.low.lane()) * count >= lane_value(@number.lane()) * count + highs
  }
}

// Whatever the controls read, if they all pass then one of them has reached the cutoff.
pub proof fn a_control_reaches(
  exact: Cutoff,
  rule: CutoffRule,
  controls: [Control],
  readings: Grid,
) {
  require rule.is_sure_to_be_reached(controls), exact.follows(rule, readings)
  require every control in controls { control.is_met_by(readings[control.well]) }
  claim any control in controls { exact.is_at_most(readings[control.well]) }

  named = rule.named(source_wells)
  prove every well in named {
    lane_value(readings.get(well) else 0) <= lane_value(high_limit(controls, well))
  }

  prove sum_of(readings, named) <= named.sum(well => lane_value(high_limit(controls, well)))
}

// A reading that's off the scale reaches or misses it only if every value that it may stand for
// does, so it may do neither.
pub fn Cutoff.is_reached_by(self, got: Reading) -> Bool {
  claim result == @is_at_most(got.lane())

  got.mark is not some(:below) and got.number.value() * @count >= @total
}

pub fn Cutoff.is_missed_by(self, got: Reading) -> Bool {
  claim result == @exceeds(got.lane())

  match got.mark {
    none => got.number.value() * @count < @total
    some(:below) => got.number.value() * @count <= @total
    some(:above) => false
  }
}

pub spec fn Cutoff.is_at_most(self, lane: Int) -> Bool {
  (is_exact(lane) and @total <= lane_value(lane) * @count)
    or (is_above(lane) and @total <= lane_value(lane / 32) * @count)
}

pub spec fn Cutoff.exceeds(self, lane: Int) -> Bool {
  (is_exact(lane) and @total > lane_value(lane) * @count)
    or (is_below(lane) and @total >= lane_value(lane / 32) * @count)
}

// Whatever the well's true value is, it's never put on the wrong side of the cutoff. A reading with
// no mark is always put on one.
pub proof fn no_side_is_guessed(exact: Cutoff, got: Reading, value: i128) {
  require may_stand_for(got.lane(), value)
  claim if value * exact.count >= exact.total {
    not exact.is_missed_by(got)
  } else {
    not exact.is_reached_by(got)
  }

  claim if got.mark is none { exact.is_reached_by(got) or exact.is_missed_by(got) }
}

const min_places = 3

// How it's shown beside a reading.
pub fn Cutoff.text_for(self, got: Reading) -> Text {
  places = max(got.number.places(), min_places)
  digits = @rounded_up(places)
  (size, one) = (digits.abs(), powers_of_ten[places])
  "{if digits < 0 { "-" } else { "" }}{size / one}.{Int(size % one).zero_pad(places)}"
}

// Returns the digits of the least number with this many places that isn't below it.
fn Cutoff.rounded_up(self, places: Int) -> i128 {
  require 0 <= places <= max_digits
  claim (result - 1) * ten_to(17 - places) * @count
    < @total
    <= result * ten_to(17 - places) * @count

  proof reading.powers_are_listed(max_digits - places)
  unit = i128(@count) * powers_of_ten[max_digits - places]
  @total.div_round(unit, :ceiling) else panic("the unit is positive")
}

// Rounding never makes a row look wrong, as 0.150<0.150 would.
pub proof fn rounding_keeps_the_comparison(exact: Cutoff, got: Reading, places: Int) {
  require got.number.places() <= places <= max_digits

  spec shown = exact.rounded_up(places) * ten_to(17 - places)
  claim exact.is_reached_by(got) == (got.mark is not some(:below) and got.number.value() >= shown)
  claim if exact.is_missed_by(got) { got.number.value() <= shown }

  number = got.number
  numerals.powers_multiply(places - number.places(), 17 - places)
  size = number.lane() / 64 * ten_to(places - number.places())
  digits = if number.lane() / 32 % 2 == 1 { -size } else { size }
  prove lane_value(number.lane()) == digits * ten_to(17 - places)
}
