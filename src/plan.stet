// Reads the plan, in which staff describe their trays and transfers. README.md gives its format.
import ./geometry { Format, Quadrant, Well }
import ./lines { InvalidLine }
import ./names { Id, Name, Names }
import ./reading { Reading }
import ./source { Control, SampleNumber, WellTaken }
import ./tray { Tray }

pub type Plan {
  pub readonly names: Names = Names.new(),
  pub readonly trays: List<Tray> = [],
  // Trays that have been transferred. What's added to one later wouldn't be in the larger tray.
  transferred: Set<Id> = Set(),
}

pub fn Plan.tray(self, id: Id) -> read Tray { @trays[Int(id)] }

pub fn Plan.format(self, id: Id) -> Format { @trays[Int(id)].format }

data Mistake { message: Text }

fn mistake(take message: Text) -> Mistake { Mistake { message } }

table Statement | form: Str {
  tray          | "tray NAME WELLS"
  sample        | "sample TRAY WELL NUMBER"
  samples       | "samples TRAY WELL:WELL NUMBER:NUMBER"
  control       | "control TRAY WELL LOW HIGH"
  transfer      | "transfer TRAY into TRAY at QUADRANT"
}

pub fn parse(text: Str) -> Plan {
  var plan = Plan {}
  for index, line in lines.split(text) {
    (statement, _) = line.cut('#')
    plan.apply(statement.words().list()) catch e {
      fail InvalidLine { number: index + 1, message: e.message }
    }
  }

  plan
}

fn Plan.apply(edit self, words: [Str]) {
  match words {
    [] => {}
    ["tray", name, wells] => @declare(name, wells)
    ["sample", name, well, number] => @add_samples(name, (well, well), (number, number))
    ["samples", name, wells, numbers] => @add_samples(name, range_ends(wells), range_ends(numbers))
    ["control", name, well, low, high] => @add_control(name, well, low, high)
    ["transfer", from, "into", into, "at", quadrant] => @transfer(from, into, quadrant)
    [first, ..] => {
      statement = Statement.from_name(first)
        else fail mistake("expected tray, sample, samples, control or transfer, not '{first}'")
      fail mistake("expected '{statement.form}'")
    }
  }
}

fn Plan.declare(edit self, name: Str, wells: Str) {
  if not names.is_name(name) {
    fail mistake("a tray's name is a letter or digit, and then letters, digits, '-', '_' or '.'")
  }

  if @names.find_text(name) is not none { fail mistake("there is already a tray {name}") }
  format = Format.all.first_where(format => "{format.wells()}" == wells)
    else fail mistake("a tray has 96, 384 or 1536 wells, not '{wells}'")
  var long = List<u8>()
  added = Name.new(name, edit long)
  _ = @names.add(added, long)
  @trays.push(Tray.new(name, format))
}

// Numbers a rectangle of wells along its rows.
fn Plan.add_samples(edit self, name: Str, wells: (Str, Str), numbers: (Str, Str)) {
  edit target = @open_tray(name)
  (first, last) = (parse_well(target, wells.0), parse_well(target, wells.1))
  if first.row > last.row or first.column > last.column {
    fail mistake("give the top left well first, and then the bottom right")
  }

  (lowest, highest) = (parse_sample_number(numbers.0), parse_sample_number(numbers.1))
  width = last.column - first.column + 1
  count = (last.row - first.row + 1) * width
  if highest - lowest != count - 1 {
    fail mistake(
      "{lowest}:{highest} doesn't give one number to each of {count.with_noun("well", "wells")}"
    )
  }

  for i in 0..count {
    well = Well { row: first.row + i / width, column: first.column + i % width }
    target.add_sample(Format.wells96.index(well), lowest + i) catch WellTaken(_) {
      fail well_taken(name, well)
    }
  }
}

fn Plan.add_control(edit self, name: Str, well_name: Str, low_text: Str, high_text: Str) {
  edit target = @open_tray(name)
  well = parse_well(target, well_name)
  (low, high) = (parse_limit(low_text), parse_limit(high_text))
  if low.value() > high.value() { fail mistake("the low limit is above the high one") }
  target.add_control(Control { well: Format.wells96.index(well), low, high }) catch WellTaken(_) {
    fail well_taken(name, well)
  }
}

fn Plan.transfer(edit self, from_name: Str, into_name: Str, label: Str) {
  from_id = @names.find_text(from_name) else fail unknown_tray(from_name)
  from = @trays[Int(from_id)]
  quadrant = Quadrant.all.first_where(quadrant => quadrant.label == label)
    else fail mistake("a quadrant is A1, A2, B1 or B2, not '{label}'")
  edit target = @open_tray(into_name)
  target.receive(from, quadrant) catch e {
    fail mistake(match e {
      :wrong_formats => "a transfer goes from 96 wells into 384, or from 384 into 1536"
      :quadrant_taken(earlier) => "quadrant {label} of {into_name} already holds {earlier}"
    })
  }

  @transferred.add(from_id)
}

// Finds a tray that may still be added to.
fn Plan.open_tray(self, name: Str) -> edit Tray fails Mistake {
  id = @names.find_text(name) else fail unknown_tray(name)
  if @transferred.has(id) {
    fail mistake("{name} has already been transferred, so nothing more can be added to it")
  }

  @trays[Int(id)]
}

fn range_ends(range: Str) -> (Str, Str) {
  (first, some(last)) = range.cut(':') else fail mistake("expected FIRST:LAST, not '{range}'")
  (first, last)
}

fn parse_well(target: Tray, name: Str) -> Well {
  if target.format is not :wells96 {
    fail mistake("samples and controls start in 96-well trays, and {target.name} isn't one")
  }

  target.format.parse_well(name) else fail mistake("{target.name} has no well '{name}'")
}

// Leading zeros are refused, since the report would show a number that isn't the one on the label.
fn parse_sample_number(text: Str) -> SampleNumber {
  if text.to_int() is some(number) and number >= 0 and "{number}" == text { return number }
  fail mistake("'{text}' isn't a sample number: a whole number below 2^63, with no leading zeros")
}

fn parse_limit(text: Str) -> Reading {
  reading.parse(text) else fail mistake("'{text}' isn't {reading.description}")
}

fn unknown_tray(name: Str) -> Mistake { mistake("no tray '{name}' has been declared") }

fn well_taken(name: Str, well: Well) -> Mistake {
  mistake("well {well.name()} of {name} is already filled")
}
