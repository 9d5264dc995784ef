import ./helpers { cells_of, combined, combined_plan, grid_of, grid_text, plan_of }
import ./statements

fn gathered(texts: [Text]) -> Evidence {
  described = statements.parse(
    plan_of("P", "A2=7", cutoff: "0.1 above H12") + combined_plan("Q", 384, ["P", "P"])
  )
  batches = List.filled_by(texts.size, i => batch.parse(described, "batch{i}", texts[i]))
  gather(described, batches)
}

fn finding(texts: [Text]) -> Text {
  match gathered(texts).histories[0].finding(1) {
    :reactive(got, cutoff) => "{got.text()} reaches {cutoff.text_for(got)}"
    :undecided(got, cutoff) => "{got.text()} may reach {cutoff.text_for(got)}"
    :nonreactive(got, cutoff) => "{got.text()} is below {cutoff.text_for(got)}"
    :no_reading => "no reading"
    :withheld => "withheld"
    :not_read => "not read"
  }
}

test "a well has its first reactive reading, or else its first one" {
  low = [
    grid_of("P", "A2= H12=0"),
    grid_of("P", "A2=0.12 H12=0.1"),
    grid_of("P", "A2=0.25 H12=0.2"),
  ]
  expect finding(low) == "0.12 is below 0.200"
  high = grid_of("P", "A2=0.11 H12=0") + grid_of("P", "A2=3 H12=0.1")
  expect finding(low + [high]) == "0.11 reaches 0.100"
}

test "an undecided reading comes ahead of a nonreactive one, and after a reactive one" {
  low = grid_of("P", "A2=0.01 H12=0")
  mixed = [low, grid_of("P", "A2=>0.15 H12=0.1"), grid_of("P", "A2=<9 H12=0"), low]
  expect finding(mixed) == ">0.15 may reach 0.200"
  expect finding(mixed + [grid_of("P", "A2=>0.15 H12=0")]) == ">0.15 reaches 0.100"
}

test "a control that's off the scale never goes into a mean" {
  expect finding([grid_of("P", "A2=0.105 H12=<0.010")]) == "withheld"
}

test "each copy in a grid has its own cutoff" {
  both = combined(12, [cells_of("A2=0.25 H12=0.2"), cells_of("A2=0.15 H12=0.05")])
  expect finding([grid_text("Q", 24, both)]) == "0.15 reaches 0.150"
}

test "a withheld reading doesn't count" {
  failed = grid_of("P", "A2=3 H12=0.4")
  expect finding([]) == "not read"
  expect finding([failed]) == "withheld"
  expect finding([failed, grid_of("P", "A2= H12=0.1"), failed]) == "no reading"
  expect finding([failed, grid_of("P", "A2=0.1 H12=0.1")]) == "0.1 is below 0.200"
}

test "each copy that's withheld has its line, even if another was released" {
  both = combined(12, [cells_of("A2=1 H12=0.1"), cells_of("A2=1 H12=")])
  expect gathered([
    grid_of("P", "A2=1 H12=0.1") + grid_of("P", "A2=1 H12=0.4"),
    grid_text("Q", 24, both),
  ]).withheld_lines
    == [
      "P (batch0:10): WITHHELD: control H12 read 0.4 but should be 0.000 to 0.200",
      "P at A2 of Q (batch1:1): WITHHELD: control H12 has no reading",
    ]
}
