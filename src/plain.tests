// The whole program, written plainly, for tests to compare it with. It keeps every well as text,
// pipettes one at a time, and shares only the names of wells with the program.
import csv
import ./geometry { Format, Well, row_name }

pub data Refused { message: Text }

fn refuse(take message: Text) -> Refused { Refused { message } }

// Only a reading has a mark, and then its text starts with it.
data Number { text: Text, value: i128, mark: Text = "" }

fn number(text: Str) -> Number {
  (whole, after) = text.trim_prefix("-").cut('.')
  fraction = after else ""
  digits = "{whole}{fraction}".parse_digits(10) else Int.max_value()
  if whole == "" or after == "" or fraction.size > 17 or digits >= Int(10).pow(17) {
    fail refuse("'{text}' isn't a decimal number of at most 17 digits, such as 0.125")
  }

  var shown = digits.zero_pad(fraction.size + 1)
  if fraction != "" { shown.insert(shown.size - fraction.size, ".") }
  size = i128(digits) * Int(10).pow(17 - fraction.size)
  if text.starts_with("-") { return Number { text: "-{shown}", value: -size } }
  Number { text: shown, value: size }
}

fn cell_reading(text: Str) -> Number {
  if text[0] is not '>' | '<' { return number(text) }
  wanted = "> or < followed directly by a decimal number of at most 12 digits, such as >4.000"
  bound = number(text[1..]) catch _ { fail refuse("'{text}' isn't {wanted}") }
  if bound.text.trim_prefix("-").trim_prefix("0").replace(".", "").size > 12 {
    fail refuse("'{text}' isn't {wanted}")
  }

  Number { text: "{text[..1]}{bound.text}", value: bound.value, mark: text[..1] }
}

// The least and the greatest value that it may stand for, in thousandths of `value`'s unit.
fn Number.range(self) -> (i128, i128) {
  (own, far) = (@value * 1000, i128(Int(10).pow(18)) * Int(10).pow(18) * 100)
  match @mark {
    ">" => (own + 1, far)
    "<" => (-far, own - 1)
    else => (own, own)
  }
}

data Control { well: Int, low: Number, high: Number }

data Cutoff { number: Number, above: List<Int> }

// A 96-well tray in another. `through` names each tray that it has been in, from the largest down
// to itself, and `wells` says where each of its own wells is now.
data Placed { through: List<Text>, wells: List<Well> }

data Tray {
  format: Format,
  labels: List<Text>,
  controls: List<Control> = [],
  cutoff: Cutoff? = none,
  placed: List<Placed> = [],
  parts: Map<Text, Text> = Map(),
  is_transferred: Bool = false,
}

type Trays = Map<Text, Tray>

fn parse_plan(text: Str) -> Trays {
  lines = text.trim_prefix("\u{feff}").lines()
  if not lines.is_empty() and not text.ends_with("\n") {
    fail refuse(
      "plan:{lines.size}: the last line has no line ending, so it may have been cut short"
    )
  }

  var trays = Map<Text, Tray>()
  for index, line in lines {
    (statement, comment) = line.trim_end().cut('#')
    if "\r\u{b}\u{c}\u{85}\u{2028}\u{2029}".chars.any(c => (comment else "").contains("{c}")) {
      fail refuse("plan:{index + 1}: the comment has a line break that isn't LF or CR LF")
    }

    apply(edit trays, statement.words().list()) catch e {
      fail refuse("plan:{index + 1}: {e.message}")
    }
  }

  trays
}

fn apply(edit trays: Trays, words: [Str]) {
  match words {
    [] => {}
    ["tray", name, wells] => declare(edit trays, name, wells)
    ["sample", name, well, sample] => add_samples(edit trays, name, (well, well), (sample, sample))
    ["samples", name, wells, samples] => add_samples(edit trays, name, ends(wells), ends(samples))
    ["control", name, well_name, low_text, high_text] => {
      well = Format.wells96.index(open_well(trays, name, well_name))
      (low, high) = (number(low_text), number(high_text))
      if low.value > high.value { fail refuse("the low limit is above the high one") }
      fill(edit trays, name, well, "ctrl")
      edit tray = trays.get(name) else panic("it was just filled")
      tray.controls.push(Control { well, low, high })
    }
    ["cutoff", name, amount] => set_cutoff(edit trays, name, amount, [])
    ["cutoff", name, amount, "above", _, ..] => set_cutoff(edit trays, name, amount, words[4..])
    ["transfer", from, "into", into, "at", quadrant] => transfer(edit trays, from, into, quadrant)
    ["tray", ..] => fail refuse("expected 'tray NAME WELLS'")
    ["sample", ..] => fail refuse("expected 'sample TRAY WELL NUMBER'")
    ["samples", ..] => fail refuse("expected 'samples TRAY WELL:WELL NUMBER:NUMBER'")
    ["control", ..] => fail refuse("expected 'control TRAY WELL LOW HIGH'")
    ["cutoff", ..] => fail refuse("expected 'cutoff TRAY NUMBER [above WELL...]'")
    ["transfer", ..] => fail refuse("expected 'transfer TRAY into TRAY at QUADRANT'")
    [first, ..] =>
      fail refuse("expected tray, sample, samples, control, cutoff or transfer, not '{first}'")
  }
}

fn declare(edit trays: Trays, name: Str, wells: Str) {
  for at, byte in name.bytes {
    if not (byte.is_letter() or byte.is_digit() or (at > 0 and byte is '-' | '_' | '.')) {
      fail refuse("a tray's name is a letter or digit, and then letters, digits, '-', '_' or '.'")
    }
  }

  if trays.has(name) { fail refuse("there is already a tray {name}") }
  format = Format.all.first_where(format => "{format.wells()}" == wells)
    else fail refuse("a tray has 96, 384 or 1536 wells, not '{wells}'")
  var tray = Tray { format, labels: List.filled(96, ".") }
  if format is :wells96 {
    tray.placed.push(Placed { through: [name], wells: List.filled_by(96, i => format.well_at(i)) })
  }

  trays[name] = tray
}

fn declared(trays: Trays, name: Str) -> read Tray {
  trays.get(name) else fail refuse("no tray '{name}' has been declared")
}

fn check_open(trays: Trays, name: Str) {
  if declared(trays, name).is_transferred {
    fail refuse("{name} has already been transferred, so nothing more can be added to it")
  }
}

fn open_well(trays: Trays, name: Str, well: Str) -> Well {
  check_open(trays, name)
  if declared(trays, name).format is not :wells96 {
    fail refuse("samples and controls start in 96-well trays, and {name} isn't one")
  }

  Format.wells96.parse_well(well) else fail refuse("{name} has no well '{well}'")
}

fn ends(range: Str) -> (Str, Str) {
  (first, some(last)) = range.cut(':') else fail refuse("expected FIRST:LAST, not '{range}'")
  (first, last)
}

fn sample_number(text: Str) -> Int {
  if text.to_int() is some(sample) and sample >= 0 and "{sample}" == text { return sample }
  fail refuse("'{text}' isn't a sample number: a whole number below 2^63, with no leading zeros")
}

fn add_samples(edit trays: Trays, name: Str, wells: (Str, Str), samples: (Str, Str)) {
  (first, last) = (open_well(trays, name, wells.0), open_well(trays, name, wells.1))
  if first.row > last.row or first.column > last.column {
    fail refuse("give the top left well first, and then the bottom right")
  }

  (lowest, highest) = (sample_number(samples.0), sample_number(samples.1))
  inside = List
    .filled_by(96, i => i)
    .filter(i => first.row <= i / 12 <= last.row and first.column <= i % 12 <= last.column)
  if highest - lowest != inside.size - 1 {
    count = inside.size.with_noun("well", "wells")
    fail refuse("{lowest}:{highest} doesn't give one number to each of {count}")
  }

  for i, well in inside { fill(edit trays, name, well, "{lowest + i}") }
}

fn fill(edit trays: Trays, name: Str, well: Int, label: Str) {
  edit tray = trays.get(name) else panic("its wells were found")
  if tray.labels[well] != "." {
    fail refuse("well {Format.wells96.well_at(well).name()} of {name} is already filled")
  }

  tray.labels[well] = label
}

fn set_cutoff(edit trays: Trays, name: Str, amount: Str, wells: [Str]) {
  check_open(trays, name)
  edit tray = trays.get(name) else panic("it's open")
  if tray.format is not :wells96 {
    fail refuse("a cutoff is for a 96-well tray, and {name} isn't one")
  }

  if tray.cutoff is not none { fail refuse("{name} already has a cutoff") }
  var cutoff = Cutoff { number: number(amount), above: [] }
  for well in wells {
    found = Format.wells96.parse_well(well) else fail refuse("{name} has no well '{well}'")
    index = Format.wells96.index(found)
    if tray.labels[index] != "ctrl" { fail refuse("well {well} of {name} isn't a control") }
    if cutoff.above.has(index) { fail refuse("well {well} is named twice") }
    cutoff.above.push(index)
  }

  tray.cutoff = cutoff
}

fn transfer(edit trays: Trays, from_name: Str, into_name: Str, label: Str) {
  var from = copy declared(trays, from_name)
  quadrant = ["A1", "A2", "B1", "B2"].find(label)
    else fail refuse("a quadrant is A1, A2, B1 or B2, not '{label}'")
  check_open(trays, into_name)
  edit into = trays.get(into_name) else panic("it's open")
  if into.format.wells() != from.format.wells() * 4 {
    fail refuse("a transfer goes from 96 wells into 384, or from 384 into 1536")
  }

  if into.parts.get(label) is some(earlier) {
    fail refuse("quadrant {label} of {into_name} already holds {earlier}")
  }

  into.parts[label] = from_name
  for placed in from.placed {
    wells = placed.wells.map(well => {
      Well { row: well.row * 2 + quadrant / 2, column: well.column * 2 + quadrant % 2 }
    })

    into.placed.push(Placed { through: ["{into_name}"] + placed.through, wells })
  }

  into.placed.sort_by(placed => (placed.wells[0].row, placed.wells[0].column))
  from.is_transferred = true
  trays[from_name] = from
}

data Scan { origin: Text, name: Text, format: Format, readings: List<Number?> }

fn parse_batch(trays: Trays, file: Str, text: Str) -> List<Scan> {
  lines = text.trim_prefix("\u{feff}").lines()
  if not lines.is_empty() and not text.ends_with("\n") {
    fail refuse(
      "{file}:{lines.size}: the last line has no line ending, so it may have been cut short"
    )
  }

  var scans = List<Scan>(), row = 0, rows = 0
  for index, line in lines {
    origin = "{file}:{index + 1}"
    cells = line.split(',').list()
    if row < rows {
      parse_row(cells, row_name(row), edit scans[scans.size - 1]) catch e {
        fail refuse("{origin}: {e.message}")
      }

      row += 1
    } else if not line.is_blank() {
      format = parse_heading(trays, cells) catch e { fail refuse("{origin}: {e.message}") }
      scans.push(Scan { origin, name: cells[0].trim(), format, readings: [] })
      (row, rows) = (0, format.rows())
    }
  }

  last = scans.last() else fail refuse("{file}:1: there are no readings")
  if row < rows {
    fail refuse("{file}:{lines.size}: the file ends before row {row_name(row)} of {last.name}")
  }

  scans
}

fn parse_heading(trays: Trays, cells: [Str]) -> Format {
  name = cells[0].trim()
  tray = trays.get(name) else fail refuse("expected the name of a tray in the plan, not '{name}'")
  columns = tray.format.columns()
  if cells[1..].map(cell => cell.trim().to_int()) != List.filled_by(columns, i => some(i + 1)) {
    fail refuse("expected the columns of {name}, from 1 to {columns}")
  }

  tray.format
}

fn parse_row(cells: [Str], name: Str, edit scan: Scan) {
  if cells[0].trim() != name { fail refuse("expected row {name}, not '{cells[0]}'") }
  if cells.size - 1 != scan.format.columns() {
    fail refuse("expected {scan.format.columns()} cells in row {name}, not {cells.size - 1}")
  }

  for cell in cells[1..] {
    scan.readings.push(if cell.trim() == "" { none } else { cell_reading(cell.trim()) })
  }
}

fn known(trays: Trays, name: Str) -> read Tray { trays.get(name) else panic("it was declared") }

fn Placed.name(self) -> Str { @through[@through.size - 1] }

fn Control.accepts(self, got: Number?) -> Bool {
  got?.range() is some((least, most)) and @low.value * 1000 <= least and most <= @high.value * 1000
}

fn Control.might_accept(self, got: Number?) -> Bool {
  got?.range() is some((least, most)) and @low.value * 1000 <= most and least <= @high.value * 1000
}

fn passes(trays: Trays, scan: Scan, placed: Placed) -> Bool {
  known(trays, placed.name()).controls.all(control => {
    control.accepts(scan.readings[scan.format.index(placed.wells[control.well])])
  })
}

// Whether a tray's controls might pass, as planned or with the tray at this depth turned.
fn might_pass(trays: Trays, scan: Scan, placed: Placed, turned: Int?) -> Bool {
  known(trays, placed.name()).controls.all(control => {
    var well = placed.wells[control.well]
    if turned is some(depth) {
      step = 1 << depth
      well = Well {
        row: scan.format.rows() - step - well.row + well.row % step * 2,
        column: scan.format.columns() - step - well.column + well.column % step * 2,
      }
    }

    control.might_accept(scan.readings[scan.format.index(well)])
  })
}

// Returns why a tray is withheld, or nothing if it isn't.
fn reason(trays: Trays, scan: Scan, placed: Placed) -> Text {
  var tied = ""
  for depth, name in placed.through {
    (own, step) = (placed.wells[0], 1 << depth)
    inside = known(trays, scan.name).placed.filter(other => {
      (other.wells[0].row - own.row) % step == 0
        and (other.wells[0].column - own.column) % step == 0
    })

    as_planned = inside.count(other => might_pass(trays, scan, other, none))
    backward = inside.count(other => might_pass(trays, scan, other, depth))
    if backward > as_planned {
      return "{name} seems to have been loaded backward: the controls fit better that way"
    }

    if backward >= inside.count(other => passes(trays, scan, other)) {
      tied = "{name} may have been loaded backward: the controls fit as well that way"
    }
  }

  controls = known(trays, placed.name()).controls
  if controls.is_empty() {
    return "it has no controls to show which way round it was loaded"
  }

  var failures = List<Text>()
  for control in controls {
    got = scan.readings[scan.format.index(placed.wells[control.well])]
    if control.accepts(got) { continue }
    failures.push(
      "control {Format.wells96.well_at(control.well).name()} " + match got {
        some(reading) if reading.mark != "" => "read {reading.text} but should be on the scale "
          + "and within {control.low.text} to {control.high.text}"
        some(reading) =>
          "read {reading.text} but should be {control.low.text} to {control.high.text}"
        none => "has no reading"
      }
    )
  }

  if failures.is_empty() { tied } else { failures.join("; ") }
}

fn grid(format: Format, layers: [List<Text>]) -> Text {
  width = max(2, layers.flatten().map(cell => cell.size).max() else 0) + 1
  var text = "  {List.filled_by(format.columns(), i => "{i + 1}".pad_start(width)).join("")}\n"
  for row in 0..format.rows() {
    for layer, cells in layers {
      text.add(if layer == 0 { row_name(row).pad_end(2) } else { "  " })
      for cell in cells.chunk(row, format.columns()) { text.add(cell.pad_start(width)) }
      text.push('\n')
    }
  }

  text
}

fn as_grid(scan: Scan, placed: Placed, labels: List<Text>, why: Str) -> Text {
  place = if scan.format is :wells96 { "" } else { " at {placed.wells[0].name()} of {scan.name}" }
  heading = "{placed.name()}{place} ({scan.origin})"
  if why != "" { return "{heading}: WITHHELD: {why}\n\n" }
  values = List.filled_by(96, i => {
    got = scan.readings[scan.format.index(placed.wells[i])]
    "{if labels[i] == "." { "." } else { got?.text else "none" }}"
  })

  "{heading}: released\n{grid(:wells96, [labels, values])}\n"
}

fn as_rows(scan: Scan, placed: Placed, labels: List<Text>, why: Str) -> Text {
  var writer = csv.Writer.for_programs(',', line_ending: :lf)
  for i, label in labels {
    if label == "." { continue }
    got = scan.readings[scan.format.index(placed.wells[i])]
    cells: List<Text> = [
      scan.origin,
      scan.name,
      placed.wells[i].name(),
      placed.name(),
      Format.wells96.well_at(i).name(),
      if label == "ctrl" { "control" } else { label },
      if why == "" { got?.text else "" } else { "" },
      if why != "" { "withheld" } else if got is none { "no reading" } else { "released" },
      why,
    ]
    for cell in cells { writer.write_cell(cell) }
    writer.end_row()
  }

  writer.take_text()
}

pub data Report {
  text: Text,
  total: Int = 0,
  withheld: Int = 0,
  missing: Int = 0,
  gaps: List<Text> = [],
}

// Each batch is a file's name and its text.
pub fn report(plan_text: Str, batches: [(Text, Text)], as_csv: Bool) -> Report {
  trays = parse_plan(plan_text)
  var made = Report { text: "" }
  if as_csv {
    made.text = "origin,read_tray,read_well,tray,well,sample,reading,status,reason\n"
  }

  var reported = Set<Text>()
  for scan in batches.flat_map(((file, text)) => parse_batch(trays, file, text)) {
    if known(trays, scan.name).placed.is_empty() {
      made.gaps.push("{scan.origin}: the plan puts nothing in {scan.name}")
    }

    for placed in known(trays, scan.name).placed {
      reported.add(placed.name())
      (labels, why) = (known(trays, placed.name()).labels, reason(trays, scan, placed))
      made.total += 1
      made.withheld += Int(why != "")
      made.missing += as_rows(scan, placed, labels, why).count(",no reading,\n")
      made.text.add(
        if as_csv { as_rows(scan, placed, labels, why) } else { as_grid(scan, placed, labels, why) }
      )
    }
  }

  for name, tray in trays {
    if not reported.has(name) and tray.labels.any(label => label != "." and label != "ctrl") {
      made.gaps.push("{name} was not read")
    }
  }

  made
}

type Side = reactive | undecided | nonreactive

// A released reading, and how it's shown with its cutoff.
data Judged { side: Side, text: Text }

fn judge(cutoff: Cutoff, scan: Scan, placed: Placed, got: Number) -> Judged {
  count = max(cutoff.above.size, 1)
  var controls: i128 = 0
  for well in cutoff.above {
    controls += scan.readings[scan.format.index(placed.wells[well])]?.value else panic("it passed")
  }

  // The cutoff that's shown is found by counting up from just below it.
  places = max(got.text.cut('.').1?.size else 0, 3)
  step = Int(10).pow(17 - places)
  var steps = (cutoff.number.value + controls / count) / step - 2
  while (steps * step - cutoff.number.value) * count < controls { steps += 1 }
  var shown = "{steps.abs()}".pad_start(places + 1, '0')
  shown.insert(shown.size - places, ".")
  if steps < 0 { shown.insert(0, "-") }

  // Thousandths are fine enough, since a mean is of at most 96 readings.
  fine = (cutoff.number.value + controls / count) * 1000 + controls % count * 1000 / count
  (least, most) = got.range()
  if least >= fine {
    return Judged { side: :reactive, text: "{got.text}>={shown}" }
  }

  if most < fine {
    return Judged { side: :nonreactive, text: "{got.text}<{shown}" }
  }

  Judged { side: :undecided, text: "{got.text}?{shown}" }
}

// One copy of a 96-well tray in a scan.
data Seen { scan: read Scan, placed: read Placed, is_released: Bool }

// Returns a well's side of its cutoff, or none if it has no released reading, and how it's shown.
fn test_well(tray: Tray, copies: [Seen], well: Int) -> (Side?, Text) {
  if copies.is_empty() { return (none, "not read") }
  if not copies.any(seen => seen.is_released) { return (none, "withheld") }
  var judged = List<Judged>()
  for seen in copies {
    got = seen.scan.readings[seen.scan.format.index(seen.placed.wells[well])] else continue
    cutoff = tray.cutoff else panic("the plan was checked")
    if seen.is_released { judged.push(judge(cutoff, seen.scan, seen.placed, got)) }
  }

  if judged.is_empty() { return (none, "no reading") }
  judged.sort_by(one => (one.side is not :reactive, one.side is not :undecided))
  shown = judged[0]
  (shown.side, shown.text)
}

fn decide(wells: [Side?]) -> Text {
  // Each undecided well is tried both ways.
  if wells.find(some(:undecided)) is some(at) {
    var high = copy wells, low = copy wells
    (high[at], low[at]) = (:reactive, :nonreactive)
    decided = decide(high)
    return if decided == decide(low) { decided } else { "incomplete" }
  }

  reactive = wells.count(well => well == :reactive)
  nonreactive = wells.count(well => well == :nonreactive)
  if reactive >= 2 { return "reactive" }
  if wells.has(none) { return "incomplete" }
  if reactive == 1 and nonreactive < 2 { "retest" } else { "nonreactive" }
}

fn has_positive_control(controls: [Control], cutoff: Cutoff) -> Bool {
  named = controls.filter(control => cutoff.above.has(control.well))
  controls.any(control => {
    margin = control.low.value - cutoff.number.value
    if named.is_empty() {
      margin >= 0
    } else {
      named.map(other => margin - other.high.value).sum() >= 0
    }
  })
}

pub data Results { rows: List<Text>, messages: List<Text>, exit_code: u8 }

pub fn results(plan_text: Str, batches: [(Text, Text)]) -> Results {
  trays = parse_plan(plan_text)
  for name, tray in trays {
    if tray.labels.all(label => label.to_int() is none) { continue }
    cutoff = tray.cutoff else fail refuse("{name} has no cutoff")
    if not tray.controls.is_empty() and not has_positive_control(tray.controls, cutoff) {
      fail refuse("{name} has no control that's sure to reach its cutoff")
    }
  }

  scans = batches.flat_map(((file, text)) => parse_batch(trays, file, text))
  var by_sample = Map<Int, List<(Side?, Text)>>()
  for name, tray in trays {
    var copies = List<Seen>()
    for scan in scans {
      for placed in known(trays, scan.name).placed {
        if placed.name() != name { continue }
        copies.push(Seen { scan, placed, is_released: reason(trays, scan, placed) == "" })
      }
    }

    for well, label in tray.labels {
      sample = label.to_int() else continue
      (side, text) = test_well(tray, copies, well)
      shown = "{name}:{Format.wells96.well_at(well).name()} {text}"
      by_sample.get_or_insert(sample, []).push((side, shown))
    }
  }

  var rows = List<Text>(), unsettled = 0
  for sample in by_sample.keys().sorted() {
    wells = by_sample.get(sample) else panic("it's a key")
    decided = decide(wells.map(well => well.0))
    rows.push("{sample},{decided},{wells.map(well => well.1).join("; ")}")
    unsettled += Int(decided is "incomplete" | "retest")
  }

  reported = report(plan_text, batches, false)
  var messages =
    reported.text.lines().filter(line => line.contains(": WITHHELD: ")).map(line => "{line}")
  messages.extend(reported.gaps)
  if unsettled > 0 {
    messages.push("{unsettled} of {rows.size} samples have no final result")
  }

  exit_code: u8 = if unsettled > 0 { 1 } else if reported.gaps.is_empty() { 0 } else { 4 }
  Results { rows, messages, exit_code }
}

pub fn layout(plan_text: Str) -> Text {
  trays = parse_plan(plan_text)
  var text = ""
  for name, tray in trays {
    var labels: List<Text> = List.filled(tray.format.wells(), ".")
    for placed in tray.placed {
      for i, label in known(trays, placed.name()).labels {
        labels[tray.format.index(placed.wells[i])] = label
      }
    }

    text.add("{name}, {tray.format.wells()} wells\n{grid(tray.format, [labels])}\n")
  }

  text
}
