// A 96-well tray as it was first filled, with samples and controls.
import ./geometry { source_wells }
import ./reading { Reading }
import ./shuffle { Grid }

pub type WellIndex = Int where 0 <= it < source_wells
pub type SampleNumber = Int where it >= 0
pub type Content = empty | control | sample(SampleNumber)

// A sample's lane is its number, and the other contents are negative.
pub const empty_lane = -1
pub const control_lane = -2

pub fn content_of(lane: Int) -> Content {
  match lane {
    source.empty_lane => :empty
    source.control_lane => :control
    else => :sample(lane)
  }
}

// A well with known contents, and the readings that it may give, including both limits.
pub data Control { well: WellIndex, low: Reading, high: Reading }

// A control with no reading fails.
pub fn Control.accepts(self, lane: Int) -> Bool {
  reading.from_lane(lane) is some(got) and @low.value() <= got.value() <= @high.value()
}

pub type Source {
  pub readonly name: Text,
  pub readonly contents: Grid,
  pub readonly controls: List<Control>,
}

pub data WellTaken { well: WellIndex }

pub fn Source.new(name: Str) -> Source {
  Source { name, contents: [empty_lane; source_wells], controls: [] }
}

pub fn Source.add_sample(edit self, well: WellIndex, number: SampleNumber) {
  claim fails == ((old @contents)[well] != empty_lane)
  claim every at in 0..source_wells {
    @contents[at] == if succeeds and at == well { number } else { (old @contents)[at] }
  }

  claim @controls == old @controls

  if @contents[well] != empty_lane { fail WellTaken { well } }
  @contents[well] = number
}

pub fn Source.add_control(edit self, control: Control) {
  claim fails == ((old @contents)[control.well] != empty_lane)
  claim every at in 0..source_wells {
    @contents[at]
      == if succeeds and at == control.well { control_lane } else { (old @contents)[at] }
  }

  claim @controls == if succeeds { old @controls + [control] } else { old @controls }

  if @contents[control.well] != empty_lane { fail WellTaken { well: control.well } }
  @contents[control.well] = control_lane
  @controls.push(control)
}

test "a well is filled only once" {
  zero = reading.parse("0") else panic("that's a number")
  control = Control { well: 5, low: zero, high: zero }
  var source = Source.new("P")
  if each(true, false) { source.add_sample(5, 0) } else { source.add_control(control) }
  before = source
  expect source.add_sample(5, 8) fails WellTaken { well: 5 }
  expect source.add_control(control) fails WellTaken { well: 5 }
  expect source == before and content_of(source.contents[5]) != :empty
}
