// Tests of `plates report`.
import sim
import server/scenarios { CommandResult, run_command, start_command, write_file }
import ../generated
import ../helpers {
  cells_of, combined, combined_plan, grid_of, grid_text, nested_grid, nested_plan, plan_of,
  position, source_cells, source_plan,
}
import ../main { any_piece_bytes, refused, results_of, with_run, with_tool }

const csv_heading = "origin,read_tray,read_well,tray,well,sample,reading,status,reason\n"

// The rows of tray P by itself, when its sample 100123 reads 0.7.
const p_rows = """
  a.csv:1,P,A1,P,A1,control,2.000,released,
  a.csv:1,P,A2,P,A2,100123,0.7,released,
  a.csv:1,P,H12,P,H12,control,0.050,released,

  """

// Tray Q, with P1 at A1 and P2 at A2, and the rows of P1.
fn q_grid() -> Text {
  parts = [cells_of("A2=0.7"), cells_of("A1=2.1 A2=0.9 H12=0.05")]
  grid_text("Q", 24, combined(12, parts))
}

const p1_rows = """
  a.csv:1,Q,A1,P1,A1,control,2.000,released,
  a.csv:1,Q,A3,P1,A2,11,0.7,released,
  a.csv:1,Q,O23,P1,H12,control,0.050,released,

  """

// Tray R, with Q at B1, and P2 at A2 of that.
fn r_grid() -> Text {
  middle = combined(12, [[], cells_of("A1=2.1 A2=0.9 H12=0.05")])
  grid_text("R", 48, combined(24, [[], [], middle]))
}

// The cells of each row. The first is left without its file's name, which may have commas.
fn csv_rows(text: Str) -> List<List<Str>> {
  text.lines()[1..].map(row => (row.cut(':').1 else panic("a row has an origin")).split(',').list())
}

// Each tray and well that a plan's lines put a sample in.
fn sample_wells(plan_text: Str) -> List<(Text, Int)> {
  var found = List<(Text, Int)>()
  for line in plan_text.lines() {
    ["sample" | "samples", name, area, ..] = line.words().list() else continue
    (from, to) = area.cut(':')
    (first, last) = (position(from, 12), position(to else from, 12))
    for well in first..=last {
      if first % 12 <= well % 12 <= last % 12 { found.push(("{name}", well)) }
    }
  }

  found
}

// Released readings.

test "report shows each reading below its sample" with scenarios {
  expected = """
    P at B1 of Q (batch:1): released
           1     2     3     4     5     6     7     8     9    10    11    12
    A   ctrl  1001  1002     .     .     .     .     .     .     .     .     .
         2.0 -0.50  none     .     .     .     .     .     .     .     .     .
    """
  with_tool(() => {
    write_file("plan", nested_plan())
    write_file("batch", nested_grid("A1=2.0 A2=-0.50 A3= A4=7 H12=0.1"))
    ran = run_command("report plan batch")
    expect ran.exit_code == 4 and ran.stderr == "plates: sample wells with no reading: 1\n"
    expect ran.stdout.starts_with(expected) and ran.stdout.lines().size == 19
    expect ran.stdout.ends_with("    .     .   0.1\n\n")
  })
}

test "a grid shows marks, and they count toward its width" with scenarios {
  expected = """
    P1 (r.csv:1): released
            1      2      3      4      5      6      7      8      9     10     11     12
    A    ctrl      .      .      .      .      .      .      .      .      .      .      .
        2.000      .      .      .      .      .      .      .      .      .      .      .
    B      77     78     79      .      .      .      .      .      .      .      .      .
       >4.000 <0.010  4.000      .      .      .      .      .      .      .      .      .
    """
  with_tool(() => {
    write_file("plan", plan_of("P1", "B1=77 B2=78 B3=79", cutoff: "1.000"))
    write_file("r.csv", grid_of("P1", "B1=>4.000 B2=<0.010 B3=4.000"))
    ran = run_command("report plan r.csv")
    expect ran.exit_code == 0 and ran.stderr == ""
    expect ran.stdout.starts_with(expected) and ran.stdout.ends_with("      .  0.050\n\n")
  })
}

test "--csv lists each filled well, with no reading if it's withheld" with scenarios {
  reason = "control A1 read 3 but should be 1.500 to 2.500"
  expected = """
    origin,read_tray,read_well,tray,well,sample,reading,status,reason
    good:1,Q,B1,P,A1,control,2.0,released,
    good:1,Q,B3,P,A2,1001,-0.50,released,
    good:1,Q,B5,P,A3,1002,,no reading,
    good:1,Q,P23,P,H12,control,0.1,released,
    "a,b:1",Q,B1,P,A1,control,,withheld,{reason}
    "a,b:1",Q,B3,P,A2,1001,,withheld,{reason}
    "a,b:1",Q,B5,P,A3,1002,,withheld,{reason}
    "a,b:1",Q,P23,P,H12,control,,withheld,{reason}
    """
  with_tool(() => {
    write_file("plan", nested_plan())
    write_file("good", nested_grid("A1=2.0 A2=-0.50 A3= A4=7 H12=0.1"))
    write_file("a,b", nested_grid("A1=3 A2=1 A3=1 H12=0.1"))
    ran = run_command("report plan good a,b --csv")
    expect ran.exit_code == 1 and ran.stdout == "{expected}\n"
  })
}

test "--csv gives each reading its own file and line, and no zeros in front" with scenarios {
  with_tool(() => {
    write_file("plan", plan_of("P", "B1=77"))
    write_file("a.csv", grid_of("P", "B1=007.50"))
    write_file("b,2.csv", "\n" + grid_of("P", "B1=-0.004"))
    ran = run_command("report plan a.csv b,2.csv --csv")
    expect ran.exit_code == 0
    expect ran.stdout.lines().filter(row => row.contains(",77,"))
      == ["a.csv:1,P,B1,P,B1,77,7.50,released,", `"b,2.csv:2",P,B1,P,B1,77,-0.004,released,`]
  })
}

test "--csv shows marks that came through two transfers" with scenarios {
  expected = """
    r.csv:1,R1,B3,P1,A1,control,2.000,released,
    r.csv:1,R1,F3,P1,B1,77,>4.00,released,
    r.csv:1,R1,F7,P1,B2,78,<-0.100,released,
    r.csv:1,R1,F11,P1,B3,79,>999999999999,released,
    r.csv:1,R1,AD47,P1,H12,control,0.050,released,
    """
  middle = combined(12, [[], cells_of("B1=>04.00 B2=<-0.100 B3=>999999999999")])
  var cells = combined(24, [[], [], middle])
  cells[position("K20", 48)] = ">4.000"
  with_tool(() => {
    larger = combined_plan("Q1", 384, ["", "P1"]) + combined_plan("R1", 1536, ["", "", "Q1"])
    write_file("plan", plan_of("P1", "B1=77 B2=78 B3=79", cutoff: "1.000") + larger)
    write_file("r.csv", grid_text("R1", 48, cells))
    expect run_command("report plan r.csv --csv")
      == CommandResult { stdout: "{csv_heading}{expected}\n" }
  })
}

test "every sample of a 1536-well tray gets the reading from its own well" with scenarios {
  var plan_text = "", middles = List<List<Text>>()
  for q in 0..4 {
    numbers = List.filled_by(4, i => 10 + q * 4 + i)
    for n in numbers { plan_text.add(source_plan(n)) }
    plan_text.add(combined_plan("Q{q}", 384, numbers.map(n => "P{n}")))
    middles.push(combined(12, numbers.map(n => source_cells(n))))
  }

  cells = combined(24, middles)
  with_tool(() => {
    write_file("full", plan_text + combined_plan("R", 1536, ["Q0", "Q1", "Q2", "Q3"]))
    write_file("batch", grid_text("R", 48, cells))
    ran = run_command("report full batch --csv")
    expect ran.exit_code == 0
    var seen = Set<Text>()
    for row in ran.stdout.lines()[1..] {
      [_, "R", read_well, name, well, sample, value, "released", ""] =
        row.split(',').list() else panic("not a released well: {row}")
      expect value == cells[position(read_well, 48)]
      expect value == source_cells(name[1..].to_int() else panic("it's Pn"))[position(well, 12)]
      expect sample == "control" or value == "{sample}.5"
      seen.add(read_well)
    }

    expect seen.size == 1536 and ran.stdout.lines().size == 1537
  })
}

// Withheld trays.

test "a withheld tray shows its reason and none of its readings" with scenarios {
  with_tool(() => {
    write_file("plan", nested_plan())
    write_file("failed", nested_grid("A1=2.6 H12="))
    write_file("turned", "\n" + nested_grid("A1=0.1 H12=2"))
    expect run_command("report plan failed turned") == CommandResult {
      exit_code: 1,
      stdout: "P at B1 of Q (failed:1): WITHHELD: "
        + "control A1 read 2.6 but should be 1.500 to 2.500; control H12 has no reading\n\n"
        + "P at B1 of Q (turned:2): WITHHELD: "
        + "P seems to have been loaded backward: the controls fit better that way\n\n",
      stderr: "plates: results were withheld for 2 of 2 trays\n",
    }
  })
}

test "a tray is withheld if its controls can't show its orientation" with scenarios {
  with_tool(() => {
    write_file("weak", "tray P 96\ntray S 96\ncontrol S D4 1 1\n")
    ones: List<Text> = List.filled(96, "1")
    write_file("batch", grid_text("P", 12, ones) + grid_text("S", 12, ones))
    expect run_command("report weak batch").stdout
      == "P (batch:1): WITHHELD: it has no controls to show which way round it was loaded\n\n"
        + "S (batch:10): WITHHELD: S may have been loaded backward: the controls fit as well that way\n\n"
  })
}

test "a larger tray that's backward is named for each tray in it" with scenarios {
  why = "WITHHELD: Q seems to have been loaded backward: the controls fit better that way"
  cells = combined(12, [cells_of("B1=0.300"), cells_of("B1=3.000")])
  with_tool(() => {
    sources = plan_of("P", "B1=77") + plan_of("N", "B1=78")
    write_file("plan", sources + combined_plan("Q", 384, ["P", "N"]))
    write_file("r.csv", grid_text("Q", 24, cells.reversed()))
    expect run_command("report plan r.csv") == CommandResult {
      exit_code: 1,
      stdout: "P at A1 of Q (r.csv:1): {why}\n\nN at A2 of Q (r.csv:1): {why}\n\n",
      stderr: "plates: results were withheld for 2 of 2 trays\n",
    }
  })
}

test "a lone control's reason depends on the opposite well" with scenarios {
  (pairs, why) = each(
    ("A1=<0.010 H12=0.100", "P may have been loaded backward: the controls fit as well that way"),
    (
      "A1=0.100 H12=<0.010",
      "control H12 read <0.010 but should be on the scale and within 0 to 0.2",
    ),
    (
      "A1=0.100 H12=0.412",
      "P seems to have been loaded backward: the controls fit better that way",
    ),
    ("A1=0.900 H12=", "control H12 has no reading"),
  )
  with_tool(() => {
    write_file("plan", "tray P 96\ncontrol P H12 0 0.2\nsample P A1 77\n")
    write_file("r.csv", grid_of("P", pairs))
    expect run_command("report plan r.csv").stdout == "P (r.csv:1): WITHHELD: {why}\n\n"
  })
}

test "a failed control is shown with its mark" with scenarios {
  with_tool(() => {
    write_file("plan", plan_of("P1", "B1=77 B2=78 B3=79", cutoff: "1.000"))
    write_file("r.csv", grid_of("P1", "A1=>4.000 B1=0.300 B2=0.400 B3=0.500"))
    expect run_command("report plan r.csv") == CommandResult {
      exit_code: 1,
      stdout: "P1 (r.csv:1): WITHHELD: "
        + "control A1 read >4.000 but should be on the scale and within 1.500 to 2.500\n\n",
      stderr: "plates: results were withheld for 1 of 1 trays\n",
    }
  })
}

test "wherever a reason is shown, it says which controls were off the scale" with scenarios {
  why = "control A1 read 2.600 but should be 1.500 to 2.500; "
    + "control H12 read <0.010 but should be on the scale and within 0.000 to 0.200"
  line = "P (r.csv:1): WITHHELD: {why}"
  with_tool(() => {
    write_file("plan", plan_of("P", "B1=77", cutoff: "1.000"))
    write_file("r.csv", grid_of("P", "A1=2.600 H12=<0.010"))
    expect run_command("report plan r.csv").stdout == "{line}\n\n"
    expect run_command("report plan r.csv --csv").stdout.contains(",77,,withheld,{why}\n")
    expect run_command("results plan r.csv") == results_of(
      1,
      ["77,incomplete,P:B1 withheld"],
      [line, "1 of 1 samples have no final result"],
    )
  })
}

// What's unaccounted for.

test "a tray whose transfer was left out is named as not read" with scenarios {
  with_tool(() => {
    sources = plan_of("P1", "A2=11") + plan_of("P2", "A2=22")
    write_file("plan", sources + combined_plan("Q", 384, ["P1"]))
    write_file("a.csv", q_grid())
    expect run_command("report plan a.csv --csv") == CommandResult {
      exit_code: 4,
      stdout: "{csv_heading}{p1_rows}",
      stderr: "plates: P2 was not read\n",
    }
  })
}

test "trays that weren't read come in the plan's order, before the withheld count" with scenarios {
  with_tool(() => {
    sources = [plan_of("Z", "A2=5"), plan_of("P", "A2=100123"), plan_of("B", "A2=6")]
    write_file("plan", sources.join(""))
    write_file("a.csv", grid_of("P", "A2=0.7 H12=0.4"))
    expect run_command("report plan a.csv") == CommandResult {
      exit_code: 1,
      stdout: "P (a.csv:1): WITHHELD: control H12 read 0.4 but should be 0.000 to 0.200\n\n",
      stderr: "plates: Z was not read\nplates: B was not read\n"
        + "plates: results were withheld for 1 of 1 trays\n",
    }
  })
}

test "a grid is named if its tray holds only an empty 384-well one" with scenarios {
  with_tool(() => {
    empty = "tray Q 384\n" + combined_plan("R", 1536, ["", "", "", "Q"])
    write_file("plan", plan_of("P", "A2=100123") + empty)
    write_file("a.csv", grid_of("P", "A2=0.7") + r_grid())
    expect run_command("report plan a.csv --csv") == CommandResult {
      exit_code: 4,
      stdout: "{csv_heading}{p_rows}",
      stderr: "plates: a.csv:10: the plan puts nothing in R\n",
    }
  })
}

test "a grid that has nothing in it comes before the trays that weren't read" with scenarios {
  with_tool(() => {
    middle = plan_of("P2", "A2=22") + combined_plan("Q", 384, ["", "P2"])
    write_file("plan", "{middle}tray R 1536\n")
    write_file("a.csv", r_grid())
    expect run_command("report plan a.csv") == CommandResult {
      exit_code: 4,
      stderr: "plates: a.csv:1: the plan puts nothing in R\nplates: P2 was not read\n",
    }
  })
}

test "a second copy, or a tray with no sample, needn't be read" with scenarios {
  with_tool(() => {
    sources = plan_of("P1", "A2=11") + plan_of("C") + "tray E 96\n"
    middles = combined_plan("Q", 384, ["P1"]) + combined_plan("Q2", 384, ["C", "", "", "P1"])
    write_file("plan", sources + middles)
    write_file("a.csv", q_grid())
    expect run_command("report plan a.csv --csv")
      == CommandResult { stdout: "{csv_heading}{p1_rows}" }
  })
}

test "a tray may be read in any file, and through two transfers" with scenarios {
  p2_rows = """
    b.csv:1,R,B3,P2,A1,control,2.1,released,
    b.csv:1,R,B7,P2,A2,22,0.9,released,
    b.csv:1,R,AD47,P2,H12,control,0.05,released,
    """
  with_tool(() => {
    sources = plan_of("P", "A2=100123") + plan_of("P2", "A2=22")
    larger = combined_plan("Q", 384, ["", "P2"]) + combined_plan("R", 1536, ["", "", "Q"])
    write_file("plan", sources + larger)
    write_file("a.csv", grid_of("P", "A2=0.7"))
    write_file("b.csv", r_grid())
    expect run_command("report plan a.csv b.csv --csv")
      == CommandResult { stdout: "{csv_heading}{p_rows}{p2_rows}\n" }
  })
}

test "a report that's refused or lost names nothing as missing" with scenarios {
  with_tool(() => {
    write_file("plan", plan_of("P", "A2=1") + plan_of("Z", "A2=2") + "tray Q 384\n")
    write_file("a.csv", q_grid() + grid_of("P", "A2=0.7"))
    expect run_command("report plan a.csv missing") == refused("missing: no such file or folder")
    process = start_command("report plan a.csv")
    process.close_output()
    expect process.wait_for_exit(1m) == 3
    expect process.stderr().lines().size == 1
  })
}

test "report doesn't look finished while a sample has no reading" with scenarios {
  rows = """
    r.csv:1,P,A1,P,A1,control,2.000,released,
    r.csv:1,P,B1,P,B1,77,,no reading,
    r.csv:1,P,H12,P,H12,control,0.050,released,
    """
  with_tool(() => {
    write_file("plan", plan_of("P", "B1=77", cutoff: "1000"))
    write_file("r.csv", grid_of("P", ""))
    expect run_command("report plan r.csv --csv") == CommandResult {
      exit_code: 4,
      stdout: "{csv_heading}{rows}\n",
      stderr: "plates: sample wells with no reading: 1\n",
    }
  })
}

test "a well with no reading counts in each released grid, and in no withheld one" with scenarios {
  messages = """
    plates: N was not read
    plates: sample wells with no reading: 2
    plates: results were withheld for 1 of 4 trays
    """
  style = each("", " --csv")
  with_tool(() => {
    write_file("plan", plan_of("P", "B1=77") + plan_of("N", "B1=78"))
    write_file("r.csv", ["", "", "H12=<0.010", "B1=0.1"].map(pairs => grid_of("P", pairs)).join(""))
    ran = run_command("report plan r.csv{style}")
    expect ran.exit_code == 1 and ran.stderr == "{messages}\n"
  })
}

// These two go by the plan's words and what's printed, and not by the plain version.
test "each sample is reported or named as not read, and never both" (_seed: u64) with scenarios {
  given = if Sim.below(4) == 3 { generated.any_run() } else { generated.any_partial_run() }
  statements = given.plan.lines().map(line => line.words().list())
  with_samples = Set.of(statements.filter_map(words => {
    if words is ["sample" | "samples", name, ..] { some("{name}") } else { none }
  }))

  with_run(given, any_piece_bytes(), batches => {
    ran = run_command("report plan {batches} --csv")
    rows = csv_rows(ran.stdout)
    for name in with_samples {
      is_reported = rows.any(row => row[3] == name)
      expect ran.stderr.lines().count(line => line == "plates: {name} was not read")
        == Int(not is_reported)
    }
  })
}

test "wells with no reading are counted, and 0 means that each sample's has one" (_seed: u64)
    with scenarios {
  given = if Sim.below(4) == 3 { generated.any_run() } else { generated.any_partial_run() }
  with_run(given, any_piece_bytes(), batches => {
    ran = run_command("report plan {batches} --csv")
    rows = csv_rows(ran.stdout)
    if ran.exit_code == 0 {
      released = rows.filter(row => row[6] != "" and row[7] == "released")
      shown = Set.of(released.map(row => ("{row[3]}", position(row[4], 12))))
      for well in sample_wells(given.plan) { expect shown.has(well) }
    }

    missing = rows.count(row => row[7] == "no reading")
    counts = ran.stderr.lines()
      .filter_map(line => line.strip_prefix("plates: sample wells with no reading: "))
    expect counts.join(" ") == if missing == 0 { "" } else { "{missing}" }
    as_grids = run_command("report plan {batches}")
    expect as_grids.exit_code == ran.exit_code and as_grids.stderr == ran.stderr
  })
}
