// A 96-well tray as it was first filled, with samples and controls.
import ./geometry { source_wells }
import ./names { Id }
import ./numerals { is_above, is_below, is_exact, lane_value, may_stand_for, written_value }
import ./reading { Number }
import ./shuffle { Grid }

pub type WellIndex = Int where 0 <= it < source_wells
pub type SampleNumber = Int where it >= 0
pub type Content = empty | control | sample(SampleNumber)

// A sample's lane is its number, and the other contents are negative.
pub const empty_lane = -1
pub const control_lane = -2

pub fn content_of(lane: Int) -> Content {
  match lane {
    source.empty_lane => :empty
    source.control_lane => :control
    else => :sample(lane)
  }
}

// A well with known contents, and the readings that it may give, including both limits.
pub data Control { well: WellIndex, low: Number, high: Number }

// A control with no reading fails. So does one that's off the scale, which may be beyond any limit.
pub fn Control.accepts(self, lane: Int) -> Bool {
  claim result == @is_met_by(lane)

  reading.number_in(lane) is some(got) and @low.is_at_most(got) and got.is_at_most(@high)
}

pub spec fn Control.is_met_by(self, lane: Int) -> Bool {
  opaque
  is_exact(lane) and lane_value(@low.lane()) <= lane_value(lane) <= lane_value(@high.lane())
}

// A control passes just when the number that was read is within the limits that were written.
pub proof fn limits_apply_as_written(control: Control, low: [u8], high: [u8], cell: [u8]) {
  require reading.parse_number(low) == control.low, reading.parse_number(high) == control.high
  claim if reading.parse_number(cell) is some(got) {
    control.accepts(got.lane())
      == (written_value(low) <= written_value(cell) <= written_value(high))
  }

  claim not control.accepts(reading.missing_lane)
}

// It passes, or its reading is off the scale and doesn't rule out a value within its limits.
pub inline fn Control.might_accept(self, lane: Int) -> Bool {
  claim result == @might_be_met_by(lane)

  got = reading.from_lane(lane) else return false
  match got.mark {
    none => @accepts(lane)
    some(:above) => not @high.is_at_most(got.number)
    some(:below) => not got.number.is_at_most(@low)
  }
}

pub spec fn Control.might_be_met_by(self, lane: Int) -> Bool {
  opaque

  claim result or not @is_met_by(lane)

  @is_met_by(lane)
    or (is_above(lane) and lane_value(lane / 32) < lane_value(@high.lane()))
    or (is_below(lane) and lane_value(lane / 32) > lane_value(@low.lane()))
}

// Whatever the well's true value is, a bad control never passes, and a sound one is never ruled
// out.
pub proof fn no_value_is_guessed(control: Control, lane: Int, value: i128) {
  require Int.min_value() <= lane <= Int.max_value(), may_stand_for(lane, value)
  claim if control.low.value() <= value <= control.high.value() {
    control.might_accept(lane)
  } else {
    not control.accepts(lane)
  }
}

pub data Source {
  id: Id,
  contents: Grid = [empty_lane; source_wells],
  controls: List<Control> = [],
}

// Turns this into another tray, with nothing in it yet.
pub inline fn Source.restart(edit self, id: Id) {
  @id = id
  for edit content in @contents { content = empty_lane }
  @controls.clear()
}
