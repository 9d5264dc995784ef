import ./helpers { combined, combined_plan, grid_text }
import ./statements

// What tray P reads, with its sample in A2. The sample's cutoff is 0.1 above the negative control.
fn cells(sample: Str, negative: Str) -> List<Text> {
  var all: List<Text> = List.filled(96, "")
  (all[0], all[1], all[95]) = ("2", sample, negative)
  all
}

fn p_grid(sample: Str, negative: Str) -> Text { grid_text("P", 12, cells(sample, negative)) }

fn gathered(texts: [Text]) -> Evidence {
  described = statements.parse("""
    tray P 96
    control P A1 1.5 2.5
    control P H12 0 0.2
    cutoff P 0.1 above H12
    sample P A2 7
    {combined_plan("Q", 384, ["P", "P"])}
    """)
  batches = texts.map(text => batch.parse(described, text))
  gather(described, batches, List.filled_by(texts.size, i => "batch{i}"))
}

fn finding(texts: [Text]) -> Text {
  match gathered(texts).histories[0].finding(1) {
    :reactive(got, cutoff) => "{got.text()} reaches {cutoff.text_for(got)}"
    :undecided(got, cutoff) => "{got.text()} may reach {cutoff.text_for(got)}"
    :nonreactive(got, cutoff) => "{got.text()} is below {cutoff.text_for(got)}"
    :no_reading => "no reading"
    :withheld => "withheld"
    :not_read => "not read"
  }
}

test "a well has its first reactive reading, or else its first one" {
  low = [p_grid("", "0"), p_grid("0.12", "0.1"), p_grid("0.25", "0.2")]
  expect finding(low) == "0.12 is below 0.200"
  expect finding(low + [p_grid("0.11", "0") + p_grid("3", "0.1")]) == "0.11 reaches 0.100"
}

test "an undecided reading comes ahead of a nonreactive one, and after a reactive one" {
  low = p_grid("0.01", "0")
  mixed = [low, p_grid(">0.15", "0.1"), p_grid("<9", "0"), low]
  expect finding(mixed) == ">0.15 may reach 0.200"
  expect finding(mixed + [p_grid(">0.15", "0")]) == ">0.15 reaches 0.100"
}

test "a control that's off the scale never goes into a mean" {
  expect finding([p_grid("0.105", "<0.010")]) == "withheld"
}

test "each copy in a grid has its own cutoff" {
  both = combined(12, [cells("0.25", "0.2"), cells("0.15", "0.05")])
  expect finding([grid_text("Q", 24, both)]) == "0.15 reaches 0.150"
}

test "a withheld reading doesn't count" {
  failed = p_grid("3", "0.4")
  expect finding([]) == "not read"
  expect finding([failed]) == "withheld"
  expect finding([failed, p_grid("", "0.1"), failed]) == "no reading"
  expect finding([failed, p_grid("0.1", "0.1")]) == "0.1 is below 0.200"
}

test "each copy that's withheld has its line, even if another was released" {
  both = combined(12, [cells("1", "0.1"), cells("1", "")])
  expect gathered([
    p_grid("1", "0.1") + p_grid("1", "0.4"),
    grid_text("Q", 24, both),
  ]).withheld_lines
    == [
      "P (batch0:10): WITHHELD: control H12 read 0.4 but should be 0 to 0.2",
      "P at A2 of Q (batch1:1): WITHHELD: control H12 has no reading",
    ]
}
