// The reading at which a well becomes reactive.
import ./reading { Reading, max_digits, powers_of_ten }
import ./shuffle { Grid }
import ./wells { WellSet }

// What a plan says of a tray's cutoff: a number, plus the mean reading of any controls in `above`.
pub data CutoffRule { number: Reading, above: WellSet }

// The cutoff of one copy of a tray in one grid. A mean may have no last digit, so it's kept as the
// fraction `total / count`, in the units of `Reading.value`.
pub data Cutoff { total: i128, count: Int } where count >= 1

// Takes the readings of a released tray.
pub fn CutoffRule.applied_to(self, readings: Grid) -> Cutoff {
  var total: i128 = 0, count = 0, left = @above
  while left.take_first() is some(well) {
    got = reading.from_lane(readings[well]) else panic("a released tray's controls have readings")
    total += @number.value() + got.value()
    count += 1
  }

  if count == 0 { Cutoff { total: @number.value(), count: 1 } } else { Cutoff { total, count } }
}

pub fn Cutoff.is_reached_by(self, got: Reading) -> Bool { got.value() * @count >= @total }

const min_places = 3

// How it's shown beside a reading.
pub fn Cutoff.text_for(self, got: Reading) -> Text {
  places = max(got.places(), min_places)
  digits = @rounded_up(places)
  (size, one) = (digits.abs(), powers_of_ten[places])
  "{if digits < 0 { "-" } else { "" }}{size / one}.{Int(size % one).zero_pad(places)}"
}

// Returns the digits of the least number with this many places that isn't below it.
fn Cutoff.rounded_up(self, places: Int) -> i128 {
  unit = i128(@count) * powers_of_ten[max_digits - places]
  @total.div_round(unit, :ceiling) else panic("the unit is positive")
}
