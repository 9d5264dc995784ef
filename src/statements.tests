import ./source { content_of, Content }

fn holds(plan: Plan, name: Str, well_name: Str) -> Content {
  found = plan.tray(plan.names.find_text(name) else panic("the plan has that tray"))
  well = found.format.parse_well(well_name) else panic("the tray has that well")
  content_of(found.layout()[found.format.index(well)])
}

test "samples and controls are followed through two transfers" {
  plan = parse("""
    # A comment, and a blank line

    tray P 96
    control P A1 1.5 2.5  # positive
    samples P B2:C4 101:106
    sample  P H12 9223372036854775807
    tray Q 384
    transfer P into Q at A2
    tray R 1536
    transfer Q into R at B1
    """)
  expect holds(plan, "P", "B4") == :sample(103) and holds(plan, "P", "C2") == :sample(104)
  expect holds(plan, "Q", "A2") == :control and holds(plan, "Q", "A1") == :empty
  expect holds(plan, "Q", "C8") == :sample(103)
  expect holds(plan, "R", "B3") == :control and holds(plan, "R", "F15") == :sample(103)
  expect holds(plan, "R", "AD47") == :sample(Int.max_value())
}

fn tray_names(text: Str) -> List<Text> {
  known = parse(text).names
  List.filled_by(known.size(), id => known.text(u32(id)).utf8_lossy())
}

expect tray_names("\u{feff}tray P 96\r\ntray Q 384\r\n") == ["P", "Q"]
expect tray_names("").is_empty()

const start = """
  tray P 96
  tray Sent 96
  tray Q 384
  tray R 1536
  sample P A2 1
  control P B1 0 1
  transfer Sent into Q at A1
  """

fn refusal(line: Str) -> Text {
  _ = parse("{start}\n{line}") catch e {
    expect e.number == start.lines().size + line.lines().size
    return e.message
  }

  "accepted"
}

test "nothing goes into a well that's filled" {
  expect refusal("sample P A2 2") == "well A2 of P is already filled"
  expect refusal("samples P A1:A3 2:4") == "well A2 of P is already filled"
  expect refusal("sample P B1 2") == "well B1 of P is already filled"
  expect refusal("control P A2 0 1") == "well A2 of P is already filled"
  expect refusal("transfer P into Q at A1") == "quadrant A1 of Q already holds Sent"
}

test "a tray is complete before it's transferred" {
  expect refusal(each("sample Sent A1 1", "control Sent A1 0 1", "cutoff Sent 1"))
    == "Sent has already been transferred, so nothing more can be added to it"
  expect refusal("transfer Q into R at A1\ntransfer P into Q at A2")
    == "Q has already been transferred, so nothing more can be added to it"
}

expect refusal("transfer Sent into Q at B2") == "accepted"
expect refusal("mix P") == "expected tray, sample, samples, control, cutoff or transfer, not 'mix'"
expect refusal("transfer P Q A1") == "expected 'transfer TRAY into TRAY at QUADRANT'"
expect refusal("tray P 384") == "there is already a tray P"
expect refusal("tray S 100") == "a tray has 96, 384 or 1536 wells, not '100'"
expect refusal(each("tray =S 96", "tray -S 96", "tray S,T 96")).starts_with("a tray's name is")
expect refusal("sample S A1 1") == "no tray 'S' has been declared"
expect refusal("sample P I1 1") == "P has no well 'I1'"

expect refusal(each("sample Q P24 1", "control Q A1 0 1"))
  == "samples and controls start in 96-well trays, and Q isn't one"

expect refusal("sample P A1 {each("007", "-1", "+1", "x", "9223372036854775808")}")
  .contains("isn't a sample number")

expect refusal("samples P C1 1:2") == "expected FIRST:LAST, not 'C1'"
expect refusal("samples P C2:D1 1:4") == "give the top left well first, and then the bottom right"
expect refusal("samples P C1:D2 1:5") == "1:5 doesn't give one number to each of 4 wells"
expect refusal("samples P C1:D2 4:1") == "4:1 doesn't give one number to each of 4 wells"
expect refusal("control P C1 2 1.5") == "the low limit is above the high one"
expect refusal("control P C1 0 high") == "'high' isn't {reading.number_description}"
expect refusal("transfer P into Q at C1") == "a quadrant is A1, A2, B1 or B2, not 'C1'"

expect refusal("transfer {each("P into R", "Q into Q", "Q into P")} at B1")
  == "a transfer goes from 96 wells into 384, or from 384 into 1536"

test "a cutoff is fixed, or above some of its tray's controls" {
  plan = parse("""
    tray F 96
    tray N 96
    tray M 96
    tray L 96
    control M H12 0 1
    sample F A1 1
    control M A1 0 1
    control M A2 0 1
    cutoff M -0.10 above H12 A01  # the blanks
    cutoff F 1.000
    sample M B1 2
    """)
  blanks = WellSet.of(well => well == 0 or well == 95)
  expect plan.cutoff(0) == CutoffRule { number: parse_limit("1.000"), above: WellSet {} }
  expect plan.cutoff(2) == CutoffRule { number: parse_limit("-0.10"), above: blanks }
  expect plan.cutoff(1) is none and plan.cutoff(3) is none
}

test "a cutoff is refused unless it fits its tray" {
  expect refusal("cutoff S 1") == "no tray 'S' has been declared"
  expect refusal("cutoff Q 1") == "a cutoff is for a 96-well tray, and Q isn't one"
  expect refusal("cutoff P 1\ncutoff P 1") == "P already has a cutoff"
  expect refusal("cutoff P 1e3") == "'1e3' isn't {reading.number_description}"
  expect refusal("cutoff P 1 above B13") == "P has no well 'B13'"
  expect refusal("cutoff P 1 above B1 A2") == "well A2 of P isn't a control"
  expect refusal("cutoff P 1 above A1") == "well A1 of P isn't a control"
  expect refusal("cutoff P 1 above B1 B01") == "well B01 is named twice"
  expect refusal("cutoff P{each("", " 1 above", " 1 B1", " 1 below B1")}")
    == "expected 'cutoff TRAY NUMBER [above WELL...]'"
}

test "a damaged plan never loses or doubles up a well" (changes: List<(u16, u8)>) {
  var damaged = copy "{start}\nsamples P C2:D4 11:16\ntransfer P into Q at B2\n".bytes
  alphabet = "0123456789ABHPQR:#.- \n"
  for (position, byte) in changes.first_items(2) {
    damaged[Int(position) % damaged.size] = alphabet[Int(byte) % alphabet.size]
  }

  plan = parse(damaged.utf8() else panic("it's still ASCII")) catch InvalidLine(_) { return }
  for id in 0..plan.names.size() {
    found = plan.tray(u32(id))
    started =
      found.slots.sum(held => held?.contents.count(lane => lane != source.empty_lane) else 0)
    expect found.layout().count(lane => lane != source.empty_lane) == started
  }
}
