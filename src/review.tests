import ./helpers { combined, combined_plan, grid_text, source_cells, source_plan }
import ./names { Names }
import ./source { content_of }
import ./statements

// Says what became of each 96-well tray, and checks that a released sample has its own reading.
fn verdicts(plan_text: Str, name: Str, columns: Size, cells: [Text]) -> List<Text> {
  described = statements.parse(plan_text)
  parsed = batch.parse(described, "batch", grid_text(name, columns, cells))
  scan = batch.scans_of(described, parsed)[0]
  known = described.names
  outcomes(scan)
    .map(outcome => "{known.shown(outcome.source.id)} {summary(known, outcome)}")
    .sorted()
}

fn summary(known: Names, outcome: Outcome) -> Text {
  match outcome.verdict {
    :released(readings) => {
      for well, lane in outcome.source.contents {
        if content_of(lane) is :sample(number) {
          expect reading.from_lane(readings[well])?.text() == "{number}.5"
        }
      }

      "released"
    }
    :withheld(:backward(id)) => "backward {known.shown(id)}"
    :withheld(:either_way(id)) => "either way {known.shown(id)}"
    :withheld(:no_controls) => "no controls"
    :withheld(:failed(failures)) => "failed {failures.map(failure => failure.control.well)}"
  }
}

fn alone_with(first: Str, last: Str) -> Text {
  var cells = source_cells(1)
  (cells[0], cells[95]) = (first, last)
  verdicts(source_plan(1), "P1", 12, cells)[0]
}

expect alone_with(each("1.5", "2.50"), each("-0", "0.200")) == "P1 released"

expect alone_with(each("1.4999999999999999", "2.5000000000000001", "-2", ""), "0.1")
  == "P1 failed [0]"

expect alone_with(each(">4.000", ">2.5", ">2", ">1.5", "<2", "<1.5"), "0.1") == "P1 failed [0]"
expect alone_with("2", "<0.010") == "P1 failed [95]"
expect alone_with("1", "1") == "P1 failed [0, 95]"
expect alone_with("0.1", "2") == "P1 backward P1"
expect verdicts("tray P 96\nsample P A2 101", "P", 12, source_cells(1)) == ["P no controls"]

test "a sample that looks like the control opposite it leaves the orientation in doubt" {
  one_control = "tray P 96\ncontrol P A1 1.5 2.5\nsample P H12 1"
  var cells = source_cells(1)
  cells[95] = "1.5"
  expect verdicts(one_control, "P", 12, cells) == ["P either way P"]
}

test "a backward tray isn't released because its sound control is off the scale" {
  (limits, sample, control) = each(("3 5", "3.5", ">4.000"), ("0 0.2", "0.1", "<0.010"))
  var cells = source_cells(1)
  (cells[0], cells[95]) = (control, sample)
  expect verdicts("tray P 96\ncontrol P A1 {limits}\nsample P H12 1", "P", 12, cells.reversed())
    == ["P either way P"]
}

test "a reading that's off the scale and beyond the limits rules out a backward tray" {
  var cells = source_cells(1)
  cells[95] = each(">4.000", ">2.5", "<1.5", "<0.010")
  expect verdicts("tray P 96\ncontrol P A1 1.5 2.5", "P", 12, cells) == ["P released"]
}

expect alone_with("<0.010", "2") == "P1 backward P1"

test "a control that's off the scale both ways round fails, and doesn't suggest a turn" {
  var cells = source_cells(1)
  (cells[0], cells[95]) = (each("<0.010", "0.1"), "<0.010")
  expect verdicts("tray P 96\ncontrol P H12 0 0.2", "P", 12, cells) == ["P failed [95]"]
}

fn four_plan() -> Text {
  [1, 2, 3, 4].map(n => source_plan(n)).join("") + combined_plan("Q", 384, ["P1", "P2", "P3", "P4"])
}

test "a failed control withholds only its own tray" {
  var parts = [1, 2, 3, 4].map(n => source_cells(n))
  parts[2][95] = "0.9"
  expect verdicts(four_plan(), "Q", 24, combined(12, parts))
    == ["P1 released", "P2 released", "P3 failed [95]", "P4 released"]
}

test "trays that only might pass don't outvote one that passes both ways round" {
  var parts = [1, 2, 3, 4].map(n => source_cells(n))
  (parts[1][95], parts[2][95]) = ("<0.010", "<0.010")
  parts[3].reverse()
  expect verdicts(four_plan(), "Q", 24, combined(12, parts))
    == ["P1 either way Q", "P2 failed [95]", "P3 failed [95]", "P4 backward P4"]
}

test "a backward larger tray is found even if some of its controls are off the scale" {
  var parts = [1, 2, 3, 4].map(n => source_cells(n))
  for edit cells in parts[1..] { cells[95] = "<0.010" }
  parts[0].reverse()
  expect verdicts(four_plan(), "Q", 24, combined(12, parts).reversed())
    == [1, 2, 3, 4].map(n => "P{n} backward Q")
}

test "whichever trays fail, each names its own controls and the rest are released" {
  (bad_first, bad_last) = (each(0..16), each(0..16))
  var parts = [1, 2, 3, 4].map(n => source_cells(n)), expected = List<Text>()
  for i, edit cells in parts {
    var wells = List<Int>()
    if (bad_first >> i) & 1 == 1 { wells.push(0) }
    if (bad_last >> i) & 1 == 1 { wells.push(95) }
    for well in wells { cells[well] = "0.9" }
    expected.push(if wells.is_empty() { "P{i + 1} released" } else { "P{i + 1} failed {wells}" })
  }

  expect verdicts(four_plan(), "Q", 24, combined(12, parts)) == expected
}

test "a backward tray in a backward tray doesn't pass for the one opposite" {
  var parts = [1, 2, 3, 4].map(n => source_cells(n))
  parts[each(0..4)].reverse()
  expect verdicts(four_plan(), "Q", 24, combined(12, parts).reversed())
    == [1, 2, 3, 4].map(n => "P{n} backward Q")
}

test "trays whose controls mirror each other can't show which way round their tray was" {
  mirrored = "tray P2 96\ncontrol P2 A1 0 0.2\ncontrol P2 H12 1.5 2.5\n"
  text = source_plan(1) + mirrored + combined_plan("Q", 384, ["P1", "", "", "P2"])
  cells = combined(12, [source_cells(1), [], [], source_cells(2).reversed()])
  expect verdicts(text, "Q", 24, each(cells, cells.reversed()))
    == ["P1 either way Q", "P2 either way Q"]
}

// Puts P10 to P25 into Q0 to Q3, and those into R, leaving out each whose bit in `used` is clear.
// Returns the verdicts after the named tray was loaded backward.
fn sixteen(used: u16, backward: Str) -> List<Text> {
  var text = "", middles = List<List<Text>>()
  for q in 0..4 {
    var names: List<Text> = List.filled(4, ""), parts = List.filled(4, List<Text>())
    for i in 0..4 {
      if (used >> (q * 4 + i)) & 1 == 0 { continue }
      n = 10 + q * 4 + i
      text.add(source_plan(n))
      (names[i], parts[i]) = ("P{n}", source_cells(n))
      if backward == names[i] { parts[i].reverse() }
    }

    text.add(combined_plan("Q{q}", 384, names))
    middles.push(combined(12, parts))
    if backward == "Q{q}" { middles[q].reverse() }
  }

  text.add(combined_plan("R", 1536, ["Q0", "Q1", "Q2", "Q3"]))
  cells = combined(24, middles)
  verdicts(text, "R", 48, if backward == "R" { cells.reversed() } else { cells })
}

fn any_tray(n: Int) -> Text {
  if n < 16 { "P{10 + n}" } else if n < 20 { "Q{n - 16}" } else { "R" }
}

fn is_in(n: Int, name: Str) -> Bool { name == "P{n}" or name == "Q{(n - 10) / 4}" or name == "R" }

test "in a full tray, the backward one is named, and just what it held is withheld" {
  backward = any_tray(each(0..21))
  expect sixteen(0xffff, backward) == List.filled_by(16, i => {
    if is_in(10 + i, backward) { "P{10 + i} backward {backward}" } else { "P{10 + i} released" }
  })
}

test "however few slots are used, all is released unless a tray is backward" (used: u16, n: u8) {
  expect sixteen(used, "").count(line => line.ends_with("released")) == used.count_ones()
  backward = any_tray(n % 21)
  after = sixteen(used, backward)
  for i in 10..26 {
    expect not (is_in(i, backward) and after.has("P{i} released"))
  }
}
