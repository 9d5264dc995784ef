// Generates plans and batches, in every style that the formats allow.
import sim
import ./helpers { combined, combined_plan, grid_text }

pub data Run { plan: Text, batches: List<Text> }

fn one_in(n: Int) -> Bool { Sim.below(n) == n - 1 }

fn digits(count: Int) -> Text { List.filled_by(count, _ => "{Sim.below(10)}").join("") }

fn well_name(index: Int) -> Text { "{Char(u8('A' + index / 12))}{index % 12 + 1}" }

// The first of 96 sample numbers, which is often just below a change in their size.
fn first_sample() -> Int {
  match Sim.below(5) {
    0 | 1 => 100_000_000 + Sim.below(800_000_000)
    2 => max(Int(10).pow(Sim.below(19)) - Sim.below(96), 0)
    3 => max((1 << Sim.below(63)) - Sim.below(96), 0)
    else => sim.one_of([0, (1 << 32) - 50, 123_456_789_012_345, Int.max_value() - 95])
  }
}

fn decimal(whole: Int, places: Int) -> Text {
  if places == 0 { digits(whole) } else { "{digits(whole)}.{digits(places)}" }
}

pub fn any_reading() -> Text {
  size = 1 + Sim.below(sim.one_of([4, 8, 17]))
  places = Sim.below(size)
  "{sim.one_of(["", "-", "", "0"])}{decimal(size - places, places)}"
}

pub fn any_cell() -> Text {
  if not one_in(4) { return any_reading() }
  size = 1 + Sim.below(sim.one_of([4, 12]))
  places = Sim.below(size)
  "{sim.one_of([">", "<"])}{sim.one_of(["", "-", "", "0"])}{decimal(size - places, places)}"
}

// What a run has been given so far. Most of its readings have the same numbers of digits, and one
// in `odd_every` doesn't.
data Bench {
  whole: Int,
  places: Int,
  odd_every: Int,
  has_strong_controls: Bool,
  trays: Int = 0,
  lines: List<Text> = [],
}

fn Bench.reading(self) -> Text {
  if not one_in(@odd_every) { return decimal(@whole, @places) }
  if one_in(4) { "" } else { any_cell() }
}

// `cell` is what it reads, or none if it reads as a sample would.
data Control { well: Int, limits: Text, cell: Text? }

// No number is larger, so this control reaches just about any cutoff that doesn't name it.
const largest = "99999999999999999"
const strong_control = Control { well: 11, limits: "{largest} {largest}", cell: largest }

// Most of these read this whole number.
fn Bench.control(self, well: Int, limits: Str, whole: Int) -> Control {
  fraction = if @places == 0 { "" } else { ".{"0".repeat(@places)}" }
  Control { well, limits, cell: if one_in(12) { none } else { "{whole}{fraction}" } }
}

fn Bench.controls(self) -> List<Control> {
  var chosen = List<Control>()
  if not one_in(8) { chosen.push(@control(0, "1.500 2.5", 2)) }
  if not one_in(8) { chosen.push(@control(95, "-0.01 0.200", 0)) }
  if @has_strong_controls {
    // A tray with no controls needs no positive one, so it's left with none.
    if not chosen.is_empty() { chosen.push(strong_control) }
  } else if not one_in(2) {
    chosen.push(@control(11, "3 3", 3))
  }

  chosen
}

// Fills a 96-well tray, and returns what it reads.
fn Bench.fill(edit self, name: Str) -> List<Text> {
  var cells = List.filled_by(96, _ => @reading()), added = List<Text>()
  for control in @controls() {
    added.push("control {name} {well_name(control.well)} {control.limits}")
    if control.cell is some(cell) { cells[control.well] = cell }
  }

  first = first_sample()
  is_listed = one_in(3)
  for (low, high) in [(1, 10), (12, 84), (13, 94), (23, 83)] {
    if one_in(8) { continue }
    wells =
      List.filled_by(96, i => i).filter(i => low <= i <= high and low % 12 <= i % 12 <= high % 12)
    if is_listed or one_in(8) {
      for well in wells {
        added.push("sample {name} {well_name(well)} {first + Sim.below(96)}")
      }
    } else {
      numbers = "{first + low}:{first + low + (wells.size - 1)}"
      added.push("samples {name} {well_name(low)}:{well_name(high)} {numbers}")
    }
  }

  if one_in(3) { shuffle(edit added) }
  if not one_in(100) {
    at = Sim.below(added.size + 1)
    added.insert(at, cutoff_line(name, added[..at]))
  }

  @lines.append(added)
  cells
}

// A cutoff that may be above any of the controls in these lines, apart from a strong one.
fn cutoff_line(name: Str, earlier: [Text]) -> Text {
  var above = ""
  for line in earlier {
    if line.words().list() is ["control", _, well, low, ..] and low != largest and not one_in(3) {
      above.add(" {well}")
    }
  }

  number = if one_in(3) { any_reading() } else { decimal(1, Sim.below(4)) }
  "cutoff {name} {number}{if above == "" { "" } else { " above" }}{above}"
}

fn shuffle(edit lines: [Text]) {
  for i in 1..lines.size { lines.swap(i, Sim.below(i + 1)) }
}

// Describes a tray and all that goes into it, and returns its name and what it reads.
fn Bench.build(edit self, scale: Int) -> (Text, List<Text>) {
  @trays += 1
  name = "{"Lot-7_b.".repeat(16)[..sim.one_of([1, 0, 6, 7, 8, 15, 30, 125])]}x{@trays}"
  @lines.push("tray {name} {96 * scale * scale}")
  var cells = List<Text>()
  if scale == 1 {
    cells = @fill(name)
  } else {
    var parts = List.filled(4, List<Text>()), part = @build(scale / 2)
    for quadrant, label in ["A1", "A2", "B1", "B2"] {
      if one_in(8 / scale) { continue }
      if quadrant > 0 and not one_in(3) { part = @build(scale / 2) }
      @lines.push("transfer {part.0} into {name} at {label}")
      parts[quadrant] = part.1
    }

    cells = combined(scale * 6, parts)
  }

  if one_in(8) { cells.reverse() }
  (name, cells)
}

fn restyled(take text: Text) -> Text {
  ended = if one_in(4) { text.replace("\n", "\r\n") } else { text }
  if one_in(8) { "\u{feff}{ended}" } else { ended }
}

// Its cutoffs may be of any size, so without strong controls some are usually out of reach.
pub fn any_run(has_strong_controls: Bool = false) -> Run {
  (whole, places) = sim.one_of([(1, 3), (1, 3), (1, 1), (1, 0), (2, 2), (1, 5), (5, 0), (1, 6)])
  var bench = Bench { whole, places, odd_every: sim.one_of([100_000, 200, 2]), has_strong_controls }
  var batches: List<Text> = [""]
  for scan in 0..1 + Sim.below(3) {
    scale = sim.one_of([1, 2, 1, 2, 4])
    (name, cells) = bench.build(scale)
    if scan > 0 and one_in(2) { batches.push("") }
    edit batch = batches[batches.size - 1]
    is_all_read = one_in(2)
    shown = cells.map(cell => if cell == "" and is_all_read { bench.reading() } else { cell })
    batch.add(grid_text(name, 12 * scale, shown))
    batch.add(sim.one_of(["", "", "\n", " \t\n", "", "\u{a0}\n"]))
  }

  // Some plans declare every tray first, and then fill them a line at a time in no order.
  var lines = take bench.lines
  if one_in(5) {
    var fills = lines.filter(line => not line.starts_with("tra") and not line.contains(" above "))
    shuffle(edit fills)
    lines = lines.filter(line => line.starts_with("tray"))
      + fills
      + lines.filter(line => line.contains(" above "))
      + lines.filter(line => line.starts_with("transfer"))
  }

  if one_in(4) {
    for edit line in lines {
      spaced = line.replace(" ", sim.one_of([" ", "\t", "   "])).replace(" C", " C0")
      line = "{sim.one_of(["", " "])}{spaced}{sim.one_of(["", " ", "#", " # é", "\n"])}"
    }
  }

  Run {
    plan: restyled(lines.join("\n") + "\n"),
    batches: batches.map(text => restyled(if one_in(8) { text.replace(",", " , ") } else { text })),
  }
}

// A tray that may be transferred or read, and what it would read.
data Ready { name: Text, cells: List<Text> }

// A run whose controls mostly pass, but in which any sample, transfer or grid may be left out.
pub fn any_partial_run() -> Run {
  var plan = "", ready = List<Ready>()
  for n in 0..1 + Sim.below(4) {
    name = "{sim.one_of(["P", "B", "Lot-7_b.".repeat(9)])}{n}"
    plan.add("tray {name} 96\n")
    if not one_in(12) {
      plan.add("cutoff {name} {if one_in(8) { "0.9" } else { "1" }}\n")
    }

    if not one_in(12) {
      plan.add("control {name} A1 1.5 2.5\ncontrol {name} H12 0 0.2\n")
    }

    if not one_in(4) {
      plan.add("sample {name} {well_name(1 + Sim.below(94))} {first_sample()}\n")
    }

    var cells: List<Text> = List.filled(96, if one_in(5) { "" } else { "0.9" })
    (cells[0], cells[95]) = ("2.0", if one_in(12) { "0.4" } else { "0.1" })
    ready.push(Ready { name, cells })
  }

  for scale in [2, 4] {
    smaller = ready.filter(tray => tray.cells.size == 24 * scale * scale)
    for n in 0..1 + Sim.below(2) {
      name = "Q{scale}-{n}"
      parts = List.filled_by(4, _ => {
        if one_in(3) { sim.one_of(smaller) } else { Ready { name: "", cells: [] } }
      })

      plan.add(combined_plan(name, 96 * scale * scale, parts.map(part => part.name)))
      ready.push(Ready { name, cells: combined(scale * 6, parts.map(part => part.cells)) })
    }
  }

  batches = List.filled_by(1 + Sim.below(2), _ => {
    scanned = List.filled_by(1 + Sim.below(3), _ => sim.one_of(ready))
    scanned
      .map(tray => grid_text(tray.name, (tray.cells.size * 3 / 2).isqrt(), tray.cells))
      .join("")
  })

  Run { plan, batches }
}

// A run in which a few samples are replicated, and their trays are read again and again, with other
// readings each time. Each batch has one grid.
pub fn any_repeated_run() -> Run {
  var plan = ""
  sources: List<Text> = ["Z", "P", "B"]
  for name in sources {
    controls =
      ["A1 1.5 2.5", "F12 -1 1", "G12 -1 1", "H12 -1 1"].map(rest => "control {name} {rest}")
    above = sim.one_of(["", " above H12", " above H12 F12", " above F12 G12 H12"])
    plan.add("tray {name} 96\n{controls.join("\n")}\ncutoff {name} {near_zero()}{above}\n")
    for well in 1..Sim.below(6) {
      plan.add("sample {name} {well_name(well)} {8 + Sim.below(4)}\n")
    }
  }

  parts = List.filled_by(4, _ => sim.one_of(sources))
  plan.add(combined_plan("Q", 384, parts) + combined_plan("R", 1536, ["", "Q", "Q"]))
  batches = List.filled_by(1 + Sim.below(4), _ => match Sim.below(6) {
    4 => grid_text("Q", 24, four_repeats())
    5 => grid_text("R", 48, combined(24, [[], four_repeats(), four_repeats()]))
    else => grid_text(sim.one_of(sources), 12, repeat_cells())
  })

  Run { plan, batches }
}

// There are few of these, so a reading is often just at its cutoff.
fn near_zero() -> Text {
  sim.one_of(["0", "-0.0", "0.1", "-0.10", "0.200", "-0.0004", "0.03333", "0.1001"])
}

fn repeat_cells() -> List<Text> {
  var cells: List<Text> = List.filled(96, "")
  cells[0] = if one_in(6) { "3" } else { "2" }
  for well in [71, 83, 95] { cells[well] = near_zero() }
  for well in 1..5 {
    if not one_in(8) {
      cells[well] = if one_in(4) { "-1" } else { near_zero() }
    }
  }

  cells
}

// These put some of a repeated run's readings off the scale, with marks that are true of them.
pub fn Run.with_marked_samples(self) -> Run { @with_marks([1, 2, 3, 4], 2) }

pub fn Run.with_marked_controls(self) -> Run { @with_marks([0, 11], sim.one_of([20, 4])) }

// Marks about one in `n` of the cells that are in these columns of their 96-well trays.
fn Run.with_marks(self, columns: [Int], n: Int) -> Run {
  batches = @batches.map(grid => {
    lines = grid.lines()
    scale = lines.size / 8
    var cells = lines[1..].flat_map(line => line.split(',').list()[1..].map(cell => "{cell}"))
    for at, edit cell in cells {
      if columns.has(at / scale % 12) and one_in(n) { cell = marked(cell) }
    }

    grid_text(grid.cut(',').0, 12 * scale, cells)
  })

  Run { plan: @plan, batches }
}

fn marked(cell: Str) -> Text {
  bound = near_zero()
  (some(value), some(edge)) = (cell.to_float(), bound.to_float()) else return cell
  if value > edge { ">{bound}" } else if value < edge { "<{bound}" } else { cell }
}

fn four_repeats() -> List<Text> { combined(12, List.filled_by(4, _ => repeat_cells())) }

// Changes a byte, or drops, repeats or moves a line. The result may still be valid.
pub fn damaged(text: Str) -> Text {
  var lines = text.bytes.split_inclusive('\n').map(line => line.list())
  at = Sim.below(lines.size)
  byte = sim.one_of("0123456789ABHIx:#.,-+/<> \t\r\n\u{0}\u{b}\u{c}".bytes)
  match Sim.below(8) {
    0 => lines.remove(at)
    1 => lines.insert(Sim.below(lines.size), lines[at])
    2 => lines.swap(at, Sim.below(lines.size))
    3 => lines[at].remove(Sim.below(lines[at].size))
    4 => lines[at].insert(Sim.below(lines[at].size), byte)
    else => lines[at][Sim.below(lines[at].size)] = byte
  }

  lines.flatten().utf8_lossy()
}
