// Reads the plan, in which staff describe their trays and transfers. README.md gives its format.
//
// This reads one line at a time and says what's wrong with it. skim.stet is the fast reader.
import ./cutoff { CutoffRule }
import ./geometry { Format, Quadrant }
import ./lines { InvalidLine }
import ./names { Id, Name }
import ./plan { Draft, Plan }
import ./reading { Number }
import ./source { Control, SampleNumber, WellIndex }
import ./wells { Rectangle, WellSet }

type Parser { draft: Draft = Draft.new() }

data Mistake { message: Text }

fn mistake(take message: Text) -> Mistake { Mistake { message } }

table Statement | form: Str {
  tray          | "tray NAME WELLS"
  sample        | "sample TRAY WELL NUMBER"
  samples       | "samples TRAY WELL:WELL NUMBER:NUMBER"
  control       | "control TRAY WELL LOW HIGH"
  cutoff        | "cutoff TRAY NUMBER [above WELL...]"
  transfer      | "transfer TRAY into TRAY at QUADRANT"
}

pub fn parse(text: Str) -> Plan {
  var parser = Parser {}
  for index, line in lines.split(text) {
    parser.read_line(line) catch e { fail InvalidLine { number: index + 1, message: e.message } }
  }

  (take parser.draft).finish()
}

fn Parser.read_line(edit self, line: Str) {
  (statement, comment) = line.cut('#')

  // What follows the break would look like a statement, and be skipped.
  if lines.has_odd_break(comment else "") {
    fail mistake("the comment has a line break that isn't LF or CR LF")
  }

  @apply(statement.words().list())
}

fn Parser.apply(edit self, words: [Str]) {
  match words {
    [] => {}
    ["tray", name, wells] => @declare(name, wells)
    ["sample", name, well, number] => @add_samples(name, (well, well), (number, number))
    ["samples", name, wells, numbers] => @add_samples(name, range_ends(wells), range_ends(numbers))
    ["control", name, well, low, high] => @add_control(name, well, low, high)
    ["cutoff", name, number] => @set_cutoff(name, number, [])
    ["cutoff", name, number, "above", _, ..] => @set_cutoff(name, number, words[4..])
    ["transfer", from, "into", into, "at", quadrant] => @transfer(from, into, quadrant)
    [first, ..] => {
      statement = Statement.from_name(first) else fail mistake(
        "expected tray, sample, samples, control, cutoff or transfer, not '{first}'"
      )
      fail mistake("expected '{statement.form}'")
    }
  }
}

fn Parser.declare(edit self, name: Str, wells: Str) {
  if not names.is_name(name) {
    fail mistake("a tray's name is a letter or digit, and then letters, digits, '-', '_' or '.'")
  }

  if @draft.plan.names.find_text(name) is not none {
    fail mistake("there is already a tray {name}")
  }

  format = Format.all.first_where(format => "{format.wells()}" == wells)
    else fail mistake("a tray has 96, 384 or 1536 wells, not '{wells}'")
  var long = List<u8>()
  added = Name.new(name, edit long)
  _ = @draft.declare(added, long, format) catch _ { panic("the name is free") }
}

// Numbers a rectangle of wells along its rows.
fn Parser.add_samples(edit self, name: Str, corners: (Str, Str), numbers: (Str, Str)) {
  id = @open_source(name)
  area = Rectangle.between(parse_well(name, corners.0), parse_well(name, corners.1))
    else fail mistake("give the top left well first, and then the bottom right")
  (lowest, highest) = (parse_sample_number(numbers.0), parse_sample_number(numbers.1))
  count = area.size()
  if highest - lowest != count - 1 {
    fail mistake(
      "{lowest}:{highest} doesn't give one number to each of {count.with_noun("well", "wells")}"
    )
  }

  @check_empty(id, name, area)
  @draft.add_range(id, area, lowest) catch _ { panic("the tray is open, and the wells are empty") }
}

fn Parser.add_control(edit self, name: Str, well_name: Str, low_text: Str, high_text: Str) {
  id = @open_source(name)
  well = parse_well(name, well_name)
  (low, high) = (parse_limit(low_text), parse_limit(high_text))
  if low.value() > high.value() { fail mistake("the low limit is above the high one") }
  @check_empty(id, name, Rectangle { first: well, last: well })
  @draft.add_control(id, Control { well, low, high }) catch _ {
    panic("the tray is open, and the well is empty")
  }
}

fn Parser.check_empty(self, id: Id, name: Str, area: Rectangle) {
  filled = @draft.filled_wells(id)
  for well in area.first..=area.last {
    if filled.has(well) and area.wells().has(well) {
      fail mistake("well {Format.wells96.well_at(well).name()} of {name} is already filled")
    }
  }
}

fn Parser.set_cutoff(edit self, name: Str, number_text: Str, well_names: [Str]) {
  id = @open_tray(name)
  if @draft.plan.format(id) is not :wells96 {
    fail mistake("a cutoff is for a 96-well tray, and {name} isn't one")
  }

  if @draft.plan.cutoff(id) is not none { fail mistake("{name} already has a cutoff") }
  number = parse_limit(number_text)
  controls = @draft.control_wells(id)
  var above = WellSet {}
  for well_name in well_names {
    well = parse_well(name, well_name)
    if not controls.has(well) { fail mistake("well {well_name} of {name} isn't a control") }
    if not above.add_all(WellSet.only(well)) { fail mistake("well {well_name} is named twice") }
  }

  @draft.set_cutoff(id, CutoffRule { number, above }) catch _ {
    panic("the tray is open and has no cutoff, and the wells are its controls")
  }
}

fn Parser.transfer(edit self, from_name: Str, into_name: Str, label: Str) {
  from = @declared(from_name)
  quadrant = Quadrant.all.first_where(quadrant => quadrant.label == label)
    else fail mistake("a quadrant is A1, A2, B1 or B2, not '{label}'")
  into = @open_tray(into_name)
  @draft.transfer(from, into, quadrant) catch e {
    if e is :quadrant_taken and @draft.plan.part(into, quadrant) is some(earlier) {
      earlier_name = @draft.plan.names.shown(earlier)
      fail mistake("quadrant {label} of {into_name} already holds {earlier_name}")
    }

    fail mistake("a transfer goes from 96 wells into 384, or from 384 into 1536")
  }
}

fn Parser.declared(self, name: Str) -> Id {
  @draft.plan.names.find_text(name) else fail mistake("no tray '{name}' has been declared")
}

// Finds a tray that may still be added to.
fn Parser.open_tray(self, name: Str) -> Id {
  id = @declared(name)
  if not @draft.is_open(id) {
    fail mistake("{name} has already been transferred, so nothing more can be added to it")
  }

  id
}

fn Parser.open_source(self, name: Str) -> Id {
  id = @open_tray(name)
  if @draft.plan.format(id) is not :wells96 {
    fail mistake("samples and controls start in 96-well trays, and {name} isn't one")
  }

  id
}

fn range_ends(range: Str) -> (Str, Str) {
  (first, some(last)) = range.cut(':') else fail mistake("expected FIRST:LAST, not '{range}'")
  (first, last)
}

fn parse_well(tray_name: Str, name: Str) -> WellIndex {
  well = Format.wells96.parse_well(name) else fail mistake("{tray_name} has no well '{name}'")
  Format.wells96.index(well)
}

// Leading zeros are refused, since the report would show a number that isn't the one on the label.
fn parse_sample_number(text: Str) -> SampleNumber {
  if text.to_int() is some(number) and number >= 0 and "{number}" == text { return number }
  fail mistake("'{text}' isn't a sample number: a whole number below 2^63, with no leading zeros")
}

fn parse_limit(text: Str) -> Number {
  reading.parse_number(text) else fail mistake("'{text}' isn't {reading.number_description}")
}
