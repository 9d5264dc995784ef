// Tests of `plates results`.
import sim
import server/scenarios { CommandResult, run_command, start_command, write_file }
import ../generated
import ../helpers { cells_of, combined, combined_plan, grid_of, grid_text, plan_of }
import ../main { any_piece_bytes, batch_files, refused, results_of, with_run, with_tool }

fn no_positive_control(name: Str) -> CommandResult {
  refused("{name} has no control that's sure to reach its cutoff")
}

// The mean of these controls' highest limits is 0.2333 and so on.
fn above_three_blanks(name: Str, amount: Str) -> Text {
  blanks = "control {name} F12 0.000 0.300\ncontrol {name} G12 0.000 0.200\n"
  "{plan_of(name, "B1=77")}{blanks}cutoff {name} {amount} above F12 G12 H12\n"
}

// Each row's sample and result, without its wells.
fn decided_from(files: Str) -> List<Text> {
  ran = run_command("results plan {files}")
  expect ran.exit_code != 2
  ran.stdout.lines().map(row => "{row.cut_last(',').0}")
}

// The rows.

test "results gathers a sample's replicates from every tray" with scenarios {
  screen = plan_of("S", "A2:A5=8:11", cutoff: "1")
  repeats = "{plan_of("D", "B2=9 B1=9 C1=10 B3=10")}cutoff D 0.9\n"
  rows: List<Text> = [
    "8,nonreactive,S:A2 0.999<1.000",
    "9,reactive,S:A3 1.204>=1.000; D:B1 0.950>=0.900; D:B2 0.40<0.900",
    "10,nonreactive,S:A4 1.100>=1.000; D:B3 0.300<0.900; D:C1 0.8999<0.9000",
    "11,retest,S:A5 1.000>=1.000",
  ]
  with_tool(() => {
    write_file("plan", screen + repeats)
    write_file("a.csv", grid_of("S", "A2=0.999 A3=1.204 A4=1.100 A5=1.000"))
    write_file("b.csv", grid_of("D", "B1=0.950 B2=0.40 B3=0.300 C1=0.8999"))
    expect run_command("results plan a.csv b.csv")
      == results_of(1, rows, ["1 of 4 samples have no final result"])
  })
}

test "results compares with the exact cutoff, and shows it rounded" with scenarios {
  blanks = "control P F12 0 0.2\ncontrol P G12 0 0.2\ncutoff P 0.100 above F12 G12 H12\n"
  negative = plan_of("N", "A2:A3=5:6", cutoff: "-0.0004")
  mean_grid = grid_of("P", "A2=0.150 A3=0.15033 A4=0.15034 A5=002 F12=0.05 G12=0.051")
  rows: List<Text> = [
    "1,nonreactive,P:A2 0.150<0.151",
    "2,nonreactive,P:A3 0.15033<0.15034",
    "3,retest,P:A4 0.15034>=0.15034",
    "4,retest,P:A5 2>=0.151",
    "5,nonreactive,N:A2 -0.001<0.000",
    "6,retest,N:A3 -0.0004>=-0.0004",
  ]
  with_tool(() => {
    write_file("plan", "{plan_of("P")}{blanks}samples P A2:A5 1:4\n{negative}")
    write_file("a.csv", mean_grid + grid_of("N", "A2=-0.001 A3=-0.0004"))
    expect run_command("results plan a.csv")
      == results_of(1, rows, ["3 of 6 samples have no final result"])
  })
}

test "a well is one test, however often it's transferred or read" with scenarios {
  larger = "tray Q 384\ntransfer P into Q at A2\ntransfer P into Q at A1\n"
  copies = [
    cells_of("A2=0.100 A3=0.140 A4=0.900"),
    cells_of("A2=0.200 A3=0.280 A4=1.200 A5=0.270 H12=0.180"),
  ]
  rows: List<Text> = [
    "1,nonreactive,P:A2 0.100<0.150",
    "2,retest,P:A3 0.280>=0.280",
    "3,retest,P:A4 0.900>=0.150",
    "4,nonreactive,P:A5 0.270<0.280",
  ]
  with_tool(() => {
    write_file("plan", plan_of("P", "A2:A5=1:4", cutoff: "0.100 above H12") + larger)
    write_file("a.csv", grid_text("Q", 24, combined(12, copies)))
    expect run_command("results plan a.csv a.csv")
      == results_of(1, rows, ["2 of 4 samples have no final result"])
  })
}

test "a well with no released reading says why" with scenarios {
  trays = [
    plan_of("P1", "A2:A5=1:4 B1=4", cutoff: "1.000"),
    plan_of("P2", "A2=2 A3=4", cutoff: "1.000"),
    plan_of("P3", "A2=3", cutoff: "1.000"),
  ]
  rows: List<Text> = [
    "1,incomplete,P1:A2 no reading",
    "2,incomplete,P1:A3 0.200<1.000; P2:A2 withheld",
    "3,incomplete,P1:A4 1.300>=1.000; P3:A2 not read",
    "4,reactive,P1:A5 1.400>=1.000; P1:B1 1.500>=1.000; P2:A3 withheld",
  ]
  messages: List<Text> = [
    "P2 (a.csv:10): WITHHELD: control H12 read 0.412 but should be 0.000 to 0.200",
    "P3 was not read",
    "3 of 4 samples have no final result",
  ]
  with_tool(() => {
    write_file("plan", trays.join(""))
    failed = grid_of("P2", "A2=0.100 A3=0.100 H12=0.412")
    write_file("a.csv", grid_of("P1", "A3=0.200 A4=1.300 A5=1.400 B1=1.500") + failed)
    expect run_command("results plan a.csv") == results_of(1, rows, messages)
  })
}

test "no result changes if files or grids are reordered or given twice" (_seed: u64)
    with scenarios {
  exact = generated.any_repeated_run()
  given = sim.one_of([exact, exact.with_marked_samples()])
  in_order = batch_files(given)
  var mixed = in_order + List.filled_by(Sim.below(3), _ => sim.one_of(in_order))
  for i in 1..mixed.size { mixed.swap(i, Sim.below(i + 1)) }
  with_run(given, any_piece_bytes(), batches => {
    write_file("joined", mixed.map(file => file.1).join(""))
    expected = decided_from(batches)
    expect decided_from(mixed.map(file => file.0).join(" ")) == expected
    expect decided_from("joined") == expected
  })
}

// Readings that are off the scale.

test "results shows marks in rows of the usual form" with scenarios {
  rows: List<Text> = [
    "77,retest,P1:B1 >4.000>=1.000",
    "78,nonreactive,P1:B2 <0.010<1.000",
    "79,retest,P1:B3 4.000>=1.000",
  ]
  with_tool(() => {
    write_file("plan", plan_of("P1", "B1=77 B2=78 B3=79", cutoff: "1.000"))
    write_file("r.csv", grid_of("P1", "B1=>4.000 B2=<0.010 B3=4.000"))
    expect run_command("results plan r.csv")
      == results_of(1, rows, ["2 of 3 samples have no final result"])
  })
}

test "a reading that's off the scale is judged against its own grid's cutoff" with scenarios {
  rows: List<Text> = [
    "5,reactive,P1:B1 >4.000>=0.170; P1:B2 >3.5>=0.150",
    "6,nonreactive,P1:C1 <0.0005<0.1500",
  ]
  with_tool(() => {
    write_file("plan", plan_of("P1", "B1=5 B2=5 C1=6", cutoff: "0.100 above H12"))
    write_file("a.csv", grid_of("P1", "B1=0.120 B2=>3.5 C1=<0.0005"))
    write_file("b.csv", grid_of("P1", "B1=>4.000 B2=3.100 C1=0.020 H12=0.070"))
    expect run_command("results plan a.csv b.csv") == results_of(0, rows, [])
  })
}

test "a sample has no final result if its reading may be on either side of the cutoff"
    with scenarios {
  rows: List<Text> = [
    "77,incomplete,P1:B1 >4.000?5.000",
    "78,incomplete,P1:B2 <6?5.000",
    "79,nonreactive,P1:B3 <5.000<5.000",
  ]
  with_tool(() => {
    plan_text = plan_of("P1", "B1=77 B2=78 B3=79", cutoff: "5.000")
    write_file("plan", plan_text.replace("1.500 2.500", "5 7"))
    write_file("r.csv", grid_of("P1", "A1=6 B1=>4.000 B2=<6 B3=<5.000"))
    expect run_command("results plan r.csv")
      == results_of(1, rows, ["2 of 3 samples have no final result"])
  })
}

test "an undecided well holds up a sample only if it could change the result" with scenarios {
  pairs = "B1=>0.500 C1=<1.200 C2=0.200 C3=0.300 D1=1.100 D2=>0.999 D3=>1.000 E1=<1.000"
  rows: List<Text> = [
    "1,incomplete,P:B1 >0.500?1.000",
    "2,nonreactive,P:C1 <1.200?1.000; P:C2 0.200<1.000; P:C3 0.300<1.000",
    "3,reactive,P:D1 1.100>=1.000; P:D2 >0.999?1.000; P:D3 >1.000>=1.000",
    "4,nonreactive,P:E1 <1.000<1.000",
  ]
  with_tool(() => {
    write_file("plan", plan_of("P", "B1=1 C1=2 C2=2 C3=2 D1=3 D2=3 D3=3 E1=4", cutoff: "1.000"))
    write_file("r.csv", grid_of("P", pairs))
    expect run_command("results plan r.csv")
      == results_of(1, rows, ["1 of 4 samples have no final result"])
  })
}

// Both runs have the same controls, since a mark on one withholds its copy, which then doesn't
// count.
test "a final result is the one that the true values would give" (_seed: u64) with scenarios {
  exact = generated.any_repeated_run().with_marked_controls()
  with_run(exact, any_piece_bytes(), batches => {
    write_file("marked", exact.with_marked_samples().batches.join(""))
    expected = decided_from(batches)
    for at, row in decided_from("marked") {
      expect row == expected[at] or row.ends_with(",incomplete")
    }
  })
}

// Standard error and the exit code.

test "a withheld tray that was repeated is named, and doesn't hold up the run" with scenarios {
  why = "P seems to have been loaded backward: the controls fit better that way"
  with_tool(() => {
    larger = combined_plan("Q", 384, ["", "P"])
    write_file("plan", plan_of("P", "A2=1001", cutoff: "1.000") + larger)
    write_file("a.csv", grid_text("Q", 24, combined(12, [
      [],
      cells_of("A2=0.310 H11=3.000").reversed(),
    ])))
    write_file("b.csv", grid_of("P", "A2=0.300"))
    expect run_command("results plan a.csv b.csv") == results_of(
      0,
      ["1001,nonreactive,P:A2 0.300<1.000"],
      ["P at A2 of Q (a.csv:1): WITHHELD: {why}"],
    )
  })
}

test "results exits with 4 if they're all final, but a grid has nothing in it" with scenarios {
  with_tool(() => {
    write_file("plan", plan_of("P", "A2=7 A3=7", cutoff: "1.000") + "tray Q 384\n")
    write_file("a.csv", grid_of("P", "A2=1.800 A3=1.750") + grid_text("Q", 24, combined(12, [])))
    row = "7,reactive,P:A2 1.800>=1.000; P:A3 1.750>=1.000"
    expect run_command("results plan a.csv")
      == results_of(4, [row], ["a.csv:10: the plan puts nothing in Q"])
  })
}

test "with no samples, results still has its heading and the whole of a long reason"
    with scenarios {
  wells = List.filled_by(96, i => "{Char(u8('A' + i / 12))}{i % 12 + 1}")
  why = wells.map(well => "control {well} read 3 but should be 1 to 2").join("; ")
  with_tool(() => {
    write_file("plan", "tray P 96\n{wells.map(well => "control P {well} 1 2\n").join("")}")
    write_file("é.csv", grid_text("P", 12, List.filled(96, "3")))
    expect run_command("results plan é.csv") == results_of(0, [], ["P (é.csv:1): WITHHELD: {why}"])
  })
}

test "results that are refused or lost come with no other message" with scenarios {
  with_tool(() => {
    write_file("plan", plan_of("P", "A2=1", cutoff: "1") + "tray Q 384\n")
    unplanned = grid_text("Q", 24, combined(12, [cells_of("A2=0.7")]))
    write_file("a.csv", unplanned + grid_of("P", "H12=0.412"))
    expect run_command("results plan a.csv missing") == refused("missing: no such file or folder")
    expect run_command("results plan").exit_code == 2
    process = start_command("results plan a.csv")
    process.close_output()
    expect process.wait_for_exit(1m) == 3
    expect process.stderr().lines().size == 1
  })
}

// The cutoffs and positive controls that a plan needs.

test "the first tray with a sample and no cutoff is refused, ahead of any batch" with scenarios {
  with_tool(() => {
    sound = plan_of("C") + plan_of("P1", "A2=1", cutoff: "1.000")
    write_file("plan", sound + plan_of("Z", "A2=2") + plan_of("B", "A2=3"))
    write_file("a.csv", "not a grid\n")
    expect run_command("results plan a.csv") == refused("Z has no cutoff")
  })
}

test "only results refuses a cutoff that no control is sure to reach" with scenarios {
  written = each("1000", "0.100 above A1", "1.5000000000000001", "1.301 above H12")
  with_tool(() => {
    write_file("plan", plan_of("P", "B1=77", cutoff: written))
    write_file("r.csv", grid_of("P", "B1=3.900"))
    expect run_command("results plan r.csv") == no_positive_control("P")
    expect run_command("report plan r.csv").exit_code == 0
    expect run_command("layout plan").exit_code == 0
  })
}

test "a lone negative control clears no sample, even once its tray is turned" with scenarios {
  cells = cells_of("A1=0.100 B1=>4.000 G12=0.100 H12=0.412")
  with_tool(() => {
    write_file("plan", "tray P 96\ncontrol P H12 0.000 0.200\nsample P B1 77\ncutoff P 1.000\n")
    write_file("r.csv", grid_text("P", 12, cells) + grid_text("P", 12, cells.reversed()))
    expect run_command("results plan r.csv") == no_positive_control("P")
  })
}

test "only the first tray that lacks a cutoff or a positive control is named" with scenarios {
  (sound, too_high) = (above_three_blanks("P", "1.2666"), above_three_blanks("Z", "1.2667"))
  (bare, misnamed) = (plan_of("M", "B1=79"), plan_of("B", "B1=80", cutoff: "0.100 above A1"))
  with_tool(() => {
    write_file("r.csv", grid_of("P", "B1=OVRFLW"))
    write_file("plan", "{sound}{too_high}{bare}{misnamed}")
    expect run_command("results plan r.csv") == no_positive_control("Z")
    write_file("plan", "{sound}{bare}{too_high}")
    expect run_command("results plan r.csv") == refused("M has no cutoff")
    write_file("plan", "{too_high}tray Z 96\n")
    expect run_command("results plan r.csv") == refused("plan:8: there is already a tray Z")
  })
}

test "a positive control may be just at the cutoff, and some trays need none" with scenarios {
  trays = [
    plan_of("P", "B1=77", cutoff: "1.5"),
    plan_of("N", "B1=78", cutoff: "1.300 above H12"),
    "tray C 96\ncontrol C H12 0.000 0.200\ncutoff C 1000\n",
    "tray U 96\nsample U B1 79\ncutoff U 1.000\n",
  ]
  grids = [
    grid_of("P", "B1=1.500"),
    grid_of("N", ""),
    grid_of("N", "B1=1.399 H12=0.100"),
    grid_of("U", "B1=0.100"),
  ]
  rows: List<Text> = [
    "77,retest,P:B1 1.500>=1.500",
    "78,nonreactive,N:B1 1.399<1.400",
    "79,incomplete,U:B1 withheld",
  ]
  messages: List<Text> = [
    "U (r.csv:28): WITHHELD: it has no controls to show which way round it was loaded",
    "2 of 3 samples have no final result",
  ]
  with_tool(() => {
    write_file("plan", trays.join(""))
    write_file("r.csv", grids.join(""))
    expect run_command("results plan r.csv") == results_of(1, rows, messages)
  })
}

test "a tray's only control may be a positive one" with scenarios {
  messages: List<Text> = [
    "P (c.csv:3): WITHHELD: control A1 read 1.200 but should be 1.500 to 2.500",
    "b.csv:2: the plan puts nothing in Q",
  ]
  with_tool(() => {
    lone = "tray P 96\ncontrol P A1 1.500 2.500\ncutoff P 1.000\nsample P B1 77\n"
    write_file("plan", "{lone}tray Q 384\n")
    write_file("a.csv", grid_of("P", "B1=0.300"))
    write_file("b.csv", "\n" + grid_text("Q", 24, combined(12, [])))
    write_file("c.csv", "\n\n" + grid_of("P", "A1=1.200 B1=0.200"))
    expect run_command("results plan a.csv b.csv c.csv")
      == results_of(4, ["77,nonreactive,P:B1 0.300<1.000"], messages)
  })
}
