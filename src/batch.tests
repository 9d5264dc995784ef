import ./helpers { grid_text, number }
import ./statements

const trays = "tray P 96\ntray Q 384\ntray R 1536"

fn counting(name: Str, format: Format) -> Text {
  grid_text(name, format.columns(), List.filled_by(format.wells(), index => "{index}.5"))
}

pub fn scans_of(described: Plan, parsed: Batch) -> List<Scan> {
  var loader = Loader.new()
  List.filled_by(parsed.scans.size, index => copy loader.load(described, parsed, index))
}

fn refusal(text: Str) -> Text {
  _ = parse(statements.parse(trays), "batch", text) catch InvalidLine(e) {
    return "{e.number}: {e.message}"
  }

  "accepted"
}

test "a batch has any number of grids, of any format" {
  described = statements.parse(trays)
  text = "{counting("Q", :wells384)}\n{counting("R", :wells1536)}{counting("Q", :wells384)}\n"
  styled = each(text, "\u{feff}{text.replace("\n", "\r\n").replace(",", " , ")}")
  scans = scans_of(described, parse(described, "batch", styled))
  expect scans.map(scan => "{described.names.shown(scan.tray.id)} {scan.line_number}")
    == ["Q 1", "R 19", "Q 52"]
  for scan in scans {
    expect scan.readings
      == List.filled_by(scan.tray.format.wells(), index => number("{index}.5").lane())
  }
}

test "an empty cell is a well with no reading" {
  described = statements.parse(trays)
  text = counting("P", :wells96).replace(",13.5,", ",,").replace(",95.5", ",")
  scans = scans_of(described, parse(described, "batch", text))
  expect scans[0].readings.count(lane => lane == missing_lane) == 2
  expect scans[0].readings[13] == missing_lane and scans[0].readings[95] == missing_lane
}

test "a grid that's out of shape is refused" {
  good = counting("P", :wells96)
  expect refusal(good.replace("P,", "X,")) == "1: expected the name of a tray in the plan, not 'X'"
  expect refusal(good.replace("P,", "Q,")) == "1: expected the columns of Q, from 1 to 24"
  expect refusal(good.replace(",1,2,", ",2,1,")) == "1: expected the columns of P, from 1 to 12"
  expect refusal(good.replace("B,", "C,")) == "3: expected row B, not 'C'"
  expect refusal(good.replace(",13.5", "")) == "3: expected 12 cells in row B, not 11"
  expect refusal(good.replace(",13.5", ",13,5")) == "3: expected 12 cells in row B, not 13"
  expect refusal(good.replace(",13.5", ",OVER")) == "3: 'OVER' isn't {reading.number_description}"
  expect refusal("{good}I,1\n") == "10: expected the name of a tray in the plan, not 'I'"
  expect refusal(good.lines()[..8].join("\n") + "\n") == "8: the file ends before row H of P"
  expect refusal(each("", "\n")) == "1: there are no readings"
}

test "a grid that's cut short anywhere is refused" {
  good = counting("P", :wells96)
  for size in 0..good.size { expect refusal(good[..size]) != "accepted" }
}

test "byte-order marks don't change the answer, wherever a batch stops" {
  marks = "\u{feff}".repeat(each(1, 2))
  text = "{each("", " \r\n")}{counting("P", :wells96)}"
  for size in 0..=text.size {
    expect refusal("{marks}{text[..size]}") == refusal(text[..size])
  }
}

test "damage to one byte is refused, or changes at most one reading" (position: u16, byte: u8) {
  described = statements.parse(trays)
  good = counting("P", :wells96)
  var damaged = copy good.bytes
  damaged[Int(position) % good.size] = byte & 0x7f
  text = damaged.utf8() else panic("it's still ASCII")
  scans = scans_of(described, parse(described, "batch", text)) catch _ { return }
  before = scans_of(described, parse(described, "batch", good))[0].readings
  expect scans.size == 1
  expect List.filled_by(96, i => scans[0].readings[i] != before[i]).count(differs => differs) <= 1
}
