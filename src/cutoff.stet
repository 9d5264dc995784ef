// The reading at which a well becomes reactive.
import ./geometry { source_wells }
import ./numerals { is_above, is_below, is_exact, lane_value, may_stand_for, ten_to }
import ./reading { Number, Reading, max_digits, powers_of_ten }
import ./shuffle { Grid }
import ./wells { WellSet }

// What a plan says of a tray's cutoff: a number, plus the mean reading of any controls in `above`.
pub data CutoffRule { number: Number, above: WellSet }

// The cutoff of one copy of a tray in one grid. A mean may have no last digit, so it's kept as the
// fraction `total / count`, in the units of `Number.value`.
pub data Cutoff { total: i128, count: Int } where count >= 1

// The wells before `end` that the rule names.
spec fn CutoffRule.named(self, end: Int) -> [Int] {
  range_list(0, end).filter(well => @above.includes(well))
}

spec fn sum_of(readings: [Int], named: [Int]) -> Int {
  named.sum(well => lane_value(readings.get(well) else 0))
}

// It's the rule's number, plus the mean of these readings in any wells that the rule names.
pub spec fn Cutoff.follows(self, rule: CutoffRule, readings: [Int]) -> Bool {
  named = rule.named(source_wells)
  @count == max(named.size, 1)
    and @total == lane_value(rule.number.lane()) * @count + sum_of(readings, named)
}

// Takes the readings of a released tray.
pub fn CutoffRule.applied_to(self, readings: Grid) -> Cutoff {
  claim result.follows(self, readings)

  var sum: i128 = 0, count = 0
  for well in 0..source_wells {
    invariant count == @named(well).size and sum == sum_of(readings, @named(well))

    if not @above.has(well) { continue }
    got = reading.number_in(readings[well])
      else panic("a released tray's controls are on the scale")
    sum += got.value()
    count += 1
  }

  count = max(count, 1)
  Cutoff { total: @number.value() * count + sum, count }
}

// A reading that's off the scale reaches or misses it only if every value that it may stand for
// does, so it may do neither.
pub fn Cutoff.is_reached_by(self, got: Reading) -> Bool {
  claim result == @is_at_most(got.lane())

  got.mark is not some(:below) and got.number.value() * @count >= @total
}

pub fn Cutoff.is_missed_by(self, got: Reading) -> Bool {
  claim result == @exceeds(got.lane())

  match got.mark {
    none => got.number.value() * @count < @total
    some(:below) => got.number.value() * @count <= @total
    some(:above) => false
  }
}

pub spec fn Cutoff.is_at_most(self, lane: Int) -> Bool {
  (is_exact(lane) and @total <= lane_value(lane) * @count)
    or (is_above(lane) and @total <= lane_value(lane / 32) * @count)
}

pub spec fn Cutoff.exceeds(self, lane: Int) -> Bool {
  (is_exact(lane) and @total > lane_value(lane) * @count)
    or (is_below(lane) and @total >= lane_value(lane / 32) * @count)
}

// Whatever the well's true value is, it's never put on the wrong side of the cutoff. A reading with
// no mark is always put on one.
pub proof fn no_side_is_guessed(exact: Cutoff, got: Reading, value: i128) {
  require may_stand_for(got.lane(), value)
  claim if value * exact.count >= exact.total {
    not exact.is_missed_by(got)
  } else {
    not exact.is_reached_by(got)
  }

  claim if got.mark is none { exact.is_reached_by(got) or exact.is_missed_by(got) }
}

const min_places = 3

// How it's shown beside a reading.
pub fn Cutoff.text_for(self, got: Reading) -> Text {
  places = max(got.number.places(), min_places)
  digits = @rounded_up(places)
  (size, one) = (digits.abs(), powers_of_ten[places])
  "{if digits < 0 { "-" } else { "" }}{size / one}.{Int(size % one).zero_pad(places)}"
}

// Returns the digits of the least number with this many places that isn't below it.
fn Cutoff.rounded_up(self, places: Int) -> i128 {
  require 0 <= places <= max_digits
  claim (result - 1) * ten_to(17 - places) * @count
    < @total
    <= result * ten_to(17 - places) * @count

  proof reading.powers_are_listed(max_digits - places)
  unit = i128(@count) * powers_of_ten[max_digits - places]
  @total.div_round(unit, :ceiling) else panic("the unit is positive")
}

// Rounding never makes a row look wrong, as 0.150<0.150 would.
pub proof fn rounding_keeps_the_comparison(exact: Cutoff, got: Reading, places: Int) {
  require got.number.places() <= places <= max_digits

  spec shown = exact.rounded_up(places) * ten_to(17 - places)
  claim exact.is_reached_by(got) == (got.mark is not some(:below) and got.number.value() >= shown)
  claim if exact.is_missed_by(got) { got.number.value() <= shown }

  number = got.number
  numerals.powers_multiply(places - number.places(), 17 - places)
  size = number.lane() / 64 * ten_to(places - number.places())
  digits = if number.lane() / 32 % 2 == 1 { -size } else { size }
  prove lane_value(number.lane()) == digits * ten_to(17 - places)
}
