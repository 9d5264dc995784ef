import sim
import ./generated
import ./lines
import ./plan { Draft, Plan }
import ./statements

// Reads a plan in stretches of this many lines.
fn quickly(text: Str, count: Int) -> Plan? {
  var draft = Draft.new()
  for some_lines in lines.without_marks(text).split_inclusive('\n').chunks(count) {
    if not (try parse(some_lines.flat_map(line => line.list()))).add_to(edit draft) { return none }
  }

  draft.finish()
}

// Checks that both readers refuse the plan, or give the same trays, and returns whether it's valid.
fn readers_agree(text: Str, count: Int) -> Bool {
  careful = statements.parse(text) catch _ {
    expect quickly(text, count) is none
    return false
  }

  quick = quickly(text, count) else panic("a valid plan was refused")
  expect quick.names.size() == careful.names.size()
  for id in 0..quick.names.size() {
    expect quick.tray(u32(id)) == careful.tray(u32(id))
    expect quick.cutoff(u32(id)) == careful.cutoff(u32(id))
  }

  true
}

test "a generated plan is read the same, wherever it's cut" (_seed: u64) {
  text = generated.any_run().plan
  count = sim.one_of([10_000, 1, 7, 60])
  expect readers_agree(text, count)
  _ = readers_agree(generated.damaged(text), count)
}

test "two lines of one group can't fill the same well, however far apart they are" {
  kinds = ["sample P H12 100000001\n", "samples P H11:H12 5:6\n", "control P H12 1 2\n"]
  others = List.filled_by(each(0, 3, 84), i => {
    "sample P {Format.wells96.well_at(i).name()} {200_000_000 + i}\n"
  })

  (first, padding) = ("tray P 96\n{each(kinds)}{others.join("")}", "\n".repeat(128))
  expect readers_agree("{first}{padding}", 1000)
  expect not readers_agree("{first}{each(kinds)}{padding}", 1000)
}

test "nothing is put in a tray that's too large or has been transferred, wherever the plan is cut" {
  nested = "tray P 96\ntray Q 384\ntray R 1536\ntray S 384\ntransfer P into Q at A1\ntransfer Q into R at A1\n"
  late = each("sample S A1 1", "control S A1 1 2", "sample P A1 1", "transfer P into Q at B2")
  count = each(1, 1000)
  expect readers_agree(nested, count) and not readers_agree(nested + late, count)
}

test "a cutoff has to fit the lines before it, wherever the plan is cut" {
  start = "tray P 96\ncontrol P A1 1 2\ntray Q 384\nsample P A2 1\ncontrol P A3 1 2\n"
  count = each(1, 2, 3, 1000)
  expect readers_agree("{start}cutoff P 1 above A3 A1\ncontrol P A4 1 2\n", count)
  late = each(
    "cutoff P 1 above A4\ncontrol P A4 1 2",
    "cutoff P 1 above A2",
    "cutoff P 1 above A1 A3 A01",
    "cutoff P 1 above # A1",
    "cutoff P 1\ncutoff P 1",
    "cutoff Q 1",
    "transfer P into Q at A1\ncutoff P 1",
    "tray S 96\ncutoff S 1 above A1",
  )
  expect not readers_agree("{start}{late}\n", count)
}

const every_statement = """
  tray P 96
  control P A1 1 2.5
  control P H12 1 2.5
  cutoff P 0.1 above H12 A1
  samples P B1:C2 123456788:123456791
  sample P A2 7
  sample P A3 123456789
  sample P A4 987654321
  sample P A10 100000000
  sample P A12 9223372036854775807
  tray Q 384
  transfer P into Q at B2
  tray S 96
  cutoff S -2
  """

test "a plan is read the same, whichever byte is changed, added or dropped" {
  text = "{every_statement}{"\n".repeat(each(0, 128))}"
  other =
    each("", "0", "1", "2", "8", "A", "I", ":", "/", "#", " ", "\n", "\r", "\u{0}", "\u{b}", "é")
  for at in 0..every_statement.size {
    _ = readers_agree("{text[..at]}{other}{text[at + 1..]}", 1000)
    _ = readers_agree("{text[..at]}{other}{text[at..]}", 1000)
  }
}

expect parse(concat(["tray P 96 # ", [0xff]])) is none
