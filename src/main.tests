// These tests run the real main on a simulated machine.
import sim
import server/scenarios { CommandResult, run_command, start_command, write_file }
import ./generated { Run }
import ./plain
import ./helpers { combined, combined_plan, grid_text, source_cells, source_plan }

const small_plan = """
  tray P 96
  control P A1 1.5 2.5
  control P H12 0 0.2
  samples P A2:A3 1001:1002
  tray Q 384
  transfer P into Q at B1

  """

fn with_tool(scene: fn()) {
  scenarios.run(main, autostart: false, files: [("plan", small_plan)], scene)
}

fn refused(message: Str) -> CommandResult {
  CommandResult { exit_code: 2, stderr: "plates: {message}\n" }
}

test "layout shows one tray" with scenarios {
  expected = """
    P, 96 wells
          1    2    3    4    5    6    7    8    9   10   11   12
    A  ctrl 1001 1002    .    .    .    .    .    .    .    .    .
    B     .    .    .    .    .    .    .    .    .    .    .    .
    C     .    .    .    .    .    .    .    .    .    .    .    .
    D     .    .    .    .    .    .    .    .    .    .    .    .
    E     .    .    .    .    .    .    .    .    .    .    .    .
    F     .    .    .    .    .    .    .    .    .    .    .    .
    G     .    .    .    .    .    .    .    .    .    .    .    .
    H     .    .    .    .    .    .    .    .    .    .    . ctrl
    """
  with_tool(() => {
    expect run_command("layout plan --tray P") == CommandResult { stdout: "{expected}\n\n" }
  })
}

test "layout shows every tray" with scenarios {
  with_tool(() => {
    output = run_command("layout plan").stdout
    shown = output.lines()
    expect shown.size == 11 + 19 and shown[11] == "Q, 384 wells"
    expect shown[14].starts_with("B  ctrl    . 1001    . 1002    .    .")
  })
}

test "a plan that can't be used is refused" with scenarios {
  with_tool(() => {
    write_file("twice", "{small_plan}transfer P into Q at B1\n")
    expect run_command("layout twice") == refused("twice:7: quadrant B1 of Q already holds P")
    expect run_command("layout missing") == refused("missing: no such file or folder")
    expect run_command("layout plan --tray X") == refused("the plan has no tray 'X'")
  })
}

test "layout refuses a cutoff that's above a sample" with scenarios {
  with_tool(() => {
    write_file("plan", "{controls_plan("P")}sample P G12 1\ncutoff P 0.100 above H12 G12\n")
    expect run_command("layout plan") == refused("plan:5: well G12 of P isn't a control")
  })
}

test "output that's lost is reported" with scenarios {
  with_tool(() => {
    process = start_command("layout plan")
    process.close_output()
    expect process.wait_for_exit(1m) == 3
  })
}

// Tray Q of the small plan, after P read these in A1 to A4 and in H12.
fn small_batch(first: [Text], last: Str) -> Text {
  var cells: List<Text> = List.filled(96, "0.9")
  for well, cell in first { cells[well] = cell }
  cells[95] = last
  grid_text("Q", 24, combined(12, [[], [], cells, []]))
}

test "report shows each reading below its sample" with scenarios {
  expected = """
    P at B1 of Q (batch:1): released
           1     2     3     4     5     6     7     8     9    10    11    12
    A   ctrl  1001  1002     .     .     .     .     .     .     .     .     .
         2.0 -0.50  none     .     .     .     .     .     .     .     .     .
    """
  with_tool(() => {
    write_file("batch", small_batch(["2.0", "-0.50", "", "7"], "0.1"))
    ran = run_command("report plan batch")
    expect ran.exit_code == 0 and ran.stderr == ""
    expect ran.stdout.starts_with(expected) and ran.stdout.lines().size == 19
    expect ran.stdout.ends_with("    .     .   0.1\n\n")
  })
}

test "a withheld tray shows its reason and none of its results" with scenarios {
  with_tool(() => {
    write_file("failed", small_batch(["2.6"], ""))
    write_file("turned", "\n" + small_batch(["0.1"], "2"))
    expect run_command("report plan failed turned") == CommandResult {
      exit_code: 1,
      stdout: "P at B1 of Q (failed:1): WITHHELD: "
        + "control A1 read 2.6 but should be 1.5 to 2.5; control H12 has no reading\n\n"
        + "P at B1 of Q (turned:2): WITHHELD: "
        + "P seems to have been loaded backward: the controls fit better that way\n\n",
      stderr: "plates: results were withheld for 2 of 2 trays\n",
    }
  })
}

test "a tray is withheld if its controls can't show its orientation" with scenarios {
  with_tool(() => {
    write_file("weak", "tray P 96\ntray S 96\ncontrol S D4 1 1\n")
    ones: List<Text> = List.filled(96, "1")
    write_file("batch", grid_text("P", 12, ones) + grid_text("S", 12, ones))
    expect run_command("report weak batch").stdout
      == "P (batch:1): WITHHELD: it has no controls to show which way round it was loaded\n\n"
        + "S (batch:10): WITHHELD: S may have been loaded backward: the controls fit as well that way\n\n"
  })
}

test "a comment that ends in a lone CR doesn't hide the control after it" with scenarios {
  with_tool(() => {
    write_file("mixed", small_plan.replace("2.5\n", "2.5 # positive\r"))
    write_file("batch", small_batch(["2"], "0.412"))
    expect run_command("report mixed batch")
      == refused("mixed:2: the comment has a line break that isn't LF or CR LF")
  })
}

fn cut_short(file: Str, line_number: Int) -> CommandResult {
  refused("{file}:{line_number}: the last line has no line ending, so it may have been cut short")
}

// Describes a tray with two controls, and this sample in A2.
fn one_sample_plan(name: Str, sample: Int) -> Text {
  "{controls_plan(name)}sample {name} A2 {sample}\n"
}

fn controls_plan(name: Str) -> Text {
  "tray {name} 96\ncontrol {name} A1 1.5 2.5\ncontrol {name} H12 0 0.2\n"
}

// What such a tray reads in A1, A2 and H12.
fn one_sample_cells(positive: Str, sample: Str, negative: Str) -> List<Text> {
  var cells: List<Text> = List.filled(96, "")
  (cells[0], cells[1], cells[95]) = (positive, sample, negative)
  cells
}

test "a plan that stops inside a sample's number releases nothing" with scenarios {
  with_tool(() => {
    write_file("plan", one_sample_plan("P", 100123).trim_suffix("23\n"))
    write_file("a.csv", p_grid())
    expect run_command("report plan a.csv --csv") == cut_short("plan", 4)
  })
}

test "a plan's last line needs its ending, whatever it holds" with scenarios {
  with_tool(() => {
    for last in ["# second lo", " ", "\r", "tray Q 384\r", "sample P A2 8", "\u{feff}"] {
      write_file("plan", "tray P 96\r\nsample P A2 7\r\n{last}")
      expect run_command("layout plan") == cut_short("plan", 3)
    }

    write_file("plan", "tray P 96\nmix P\n# é".bytes[..19])
    expect run_command("layout plan") == cut_short("plan", 3)
  })
}

test "a plan with no lines is accepted" with scenarios {
  with_tool(() => {
    write_file("plan", each("", "\u{feff}"))
    expect run_command("layout plan") == CommandResult {}
  })
}

const csv_heading = "origin,read_tray,read_well,tray,well,sample,reading,status,reason\n"

// The readings of tray P by itself, and its rows when its sample is 100123.
fn p_grid() -> Text { grid_text("P", 12, one_sample_cells("2.0", "0.7", "0.1")) }

const p_rows = """
  a.csv:1,P,A1,P,A1,control,2.0,released,
  a.csv:1,P,A2,P,A2,100123,0.7,released,
  a.csv:1,P,H12,P,H12,control,0.1,released,

  """

// Tray Q, with P1 at A1 and P2 at A2, and the rows of P1.
fn q_grid() -> Text {
  parts = [one_sample_cells("2.0", "0.7", "0.1"), one_sample_cells("2.1", "0.9", "0.05")]
  grid_text("Q", 24, combined(12, parts))
}

const p1_rows = """
  a.csv:1,Q,A1,P1,A1,control,2.0,released,
  a.csv:1,Q,A3,P1,A2,11,0.7,released,
  a.csv:1,Q,O23,P1,H12,control,0.1,released,

  """

// Tray R, with Q at B1, and P2 at A2 of that.
fn r_grid() -> Text {
  middle = combined(12, [[], one_sample_cells("2.1", "0.9", "0.05")])
  grid_text("R", 48, combined(24, [[], [], middle]))
}

test "a tray whose transfer was left out is named as not read" with scenarios {
  with_tool(() => {
    sources = one_sample_plan("P1", 11) + one_sample_plan("P2", 22)
    write_file("plan", sources + combined_plan("Q", 384, ["P1"]))
    write_file("a.csv", q_grid())
    expect run_command("report plan a.csv --csv") == CommandResult {
      exit_code: 4,
      stdout: "{csv_heading}{p1_rows}",
      stderr: "plates: P2 was not read\n",
    }
  })
}

test "trays that weren't read come in the plan's order, before the withheld count" with scenarios {
  with_tool(() => {
    sources = [one_sample_plan("Z", 5), one_sample_plan("P", 100123), one_sample_plan("B", 6)]
    write_file("plan", sources.join(""))
    write_file("a.csv", grid_text("P", 12, one_sample_cells("2.0", "0.7", "0.4")))
    expect run_command("report plan a.csv") == CommandResult {
      exit_code: 1,
      stdout: "P (a.csv:1): WITHHELD: control H12 read 0.4 but should be 0 to 0.2\n\n",
      stderr: "plates: Z was not read\nplates: B was not read\n"
        + "plates: results were withheld for 1 of 1 trays\n",
    }
  })
}

test "a grid is named if its tray holds only an empty 384-well one" with scenarios {
  with_tool(() => {
    empty = "tray Q 384\n" + combined_plan("R", 1536, ["", "", "", "Q"])
    write_file("plan", one_sample_plan("P", 100123) + empty)
    write_file("a.csv", p_grid() + r_grid())
    expect run_command("report plan a.csv --csv") == CommandResult {
      exit_code: 4,
      stdout: "{csv_heading}{p_rows}",
      stderr: "plates: a.csv:10: the plan puts nothing in R\n",
    }
  })
}

test "a grid that has nothing in it comes before the trays that weren't read" with scenarios {
  with_tool(() => {
    middle = one_sample_plan("P2", 22) + combined_plan("Q", 384, ["", "P2"])
    write_file("plan", "{middle}tray R 1536\n")
    write_file("a.csv", r_grid())
    expect run_command("report plan a.csv") == CommandResult {
      exit_code: 4,
      stderr: "plates: a.csv:1: the plan puts nothing in R\nplates: P2 was not read\n",
    }
  })
}

test "a second copy, or a tray with no sample, needn't be read" with scenarios {
  with_tool(() => {
    sources = one_sample_plan("P1", 11) + controls_plan("C") + "tray E 96\n"
    middles = combined_plan("Q", 384, ["P1"]) + combined_plan("Q2", 384, ["C", "", "", "P1"])
    write_file("plan", sources + middles)
    write_file("a.csv", q_grid())
    expect run_command("report plan a.csv --csv")
      == CommandResult { stdout: "{csv_heading}{p1_rows}" }
  })
}

test "a tray may be read in any file, and through two transfers" with scenarios {
  p2_rows = """
    b.csv:1,R,B3,P2,A1,control,2.1,released,
    b.csv:1,R,B7,P2,A2,22,0.9,released,
    b.csv:1,R,AD47,P2,H12,control,0.05,released,
    """
  with_tool(() => {
    sources = one_sample_plan("P", 100123) + one_sample_plan("P2", 22)
    larger = combined_plan("Q", 384, ["", "P2"]) + combined_plan("R", 1536, ["", "", "Q"])
    write_file("plan", sources + larger)
    write_file("a.csv", p_grid())
    write_file("b.csv", r_grid())
    expect run_command("report plan a.csv b.csv --csv")
      == CommandResult { stdout: "{csv_heading}{p_rows}{p2_rows}\n" }
  })
}

test "a report that's refused or lost names nothing as missing" with scenarios {
  with_tool(() => {
    write_file("plan", one_sample_plan("P", 1) + one_sample_plan("Z", 2) + "tray Q 384\n")
    write_file("a.csv", q_grid() + p_grid())
    expect run_command("report plan a.csv missing") == refused("missing: no such file or folder")
    process = start_command("report plan a.csv")
    process.close_output()
    expect process.wait_for_exit(1m) == 3
    expect process.stderr().lines().size == 1
  })
}

test "a mistake in any batch leaves no results" with scenarios {
  with_tool(() => {
    write_file("good", small_batch(["2"], "0.1"))
    write_file("bad", "Q,1,2\n")
    write_file("binary", [0xff, '\n'])
    expect run_command("report plan good bad")
      == refused("bad:1: expected the columns of Q, from 1 to 24")
    expect run_command("report plan good missing") == refused("missing: no such file or folder")
    expect run_command("report plan good binary") == refused("binary:1: it isn't UTF-8 text")
    expect run_command("report plan").exit_code == 2
  })
}

test "a plan that was saved as Windows-1252 is refused with the line at fault" with scenarios {
  with_tool(() => {
    write_file("latin", concat(["{small_plan.trim_end()}  # 5 ", [0xb5], "l each\n"]))
    expect run_command("layout latin") == refused("latin:6: it isn't UTF-8 text")
  })
}

test "--csv lists each filled well, with no reading if it's withheld" with scenarios {
  reason = "control A1 read 3 but should be 1.5 to 2.5"
  expected = """
    origin,read_tray,read_well,tray,well,sample,reading,status,reason
    good:1,Q,B1,P,A1,control,2.0,released,
    good:1,Q,B3,P,A2,1001,-0.50,released,
    good:1,Q,B5,P,A3,1002,,no reading,
    good:1,Q,P23,P,H12,control,0.1,released,
    "a,b:1",Q,B1,P,A1,control,,withheld,{reason}
    "a,b:1",Q,B3,P,A2,1001,,withheld,{reason}
    "a,b:1",Q,B5,P,A3,1002,,withheld,{reason}
    "a,b:1",Q,P23,P,H12,control,,withheld,{reason}
    """
  with_tool(() => {
    write_file("good", small_batch(["2.0", "-0.50", "", "7"], "0.1"))
    write_file("a,b", small_batch(["3", "1", "1"], "0.1"))
    ran = run_command("report plan good a,b --csv")
    expect ran.exit_code == 1 and ran.stdout == "{expected}\n"
  })
}

test "every sample of a 1536-well tray gets the reading from its own well" with scenarios {
  var plan_text = "", middles = List<List<Text>>()
  for q in 0..4 {
    numbers = List.filled_by(4, i => 10 + q * 4 + i)
    for n in numbers { plan_text.add(source_plan(n)) }
    plan_text.add(combined_plan("Q{q}", 384, numbers.map(n => "P{n}")))
    middles.push(combined(12, numbers.map(n => source_cells(n))))
  }

  cells = combined(24, middles)
  with_tool(() => {
    write_file("full", plan_text + combined_plan("R", 1536, ["Q0", "Q1", "Q2", "Q3"]))
    write_file("batch", grid_text("R", 48, cells))
    ran = run_command("report full batch --csv")
    expect ran.exit_code == 0
    var seen = Set<Text>()
    for row in ran.stdout.lines()[1..] {
      [_, "R", read_well, name, well, sample, value, "released", ""] =
        row.split(',').list() else panic("not a released well: {row}")
      expect value == cells[position(read_well, 48)]
      expect value == source_cells(name[1..].to_int() else panic("it's Pn"))[position(well, 12)]
      expect sample == "control" or value == "{sample}.5"
      seen.add(read_well)
    }

    expect seen.size == 1536 and ran.stdout.lines().size == 1537
  })
}

fn position(well: Str, columns: Int) -> Int {
  (row, digits) = if well[1].is_letter() {
    (26 + Int(well[1] - 'A'), well[2..])
  } else {
    (Int(well[0] - 'A'), well[1..])
  }

  row * columns + (digits.to_int() else panic("a well ends in a number")) - 1
}

fn plain_report(given: Run, names: [Text], as_csv: Bool) -> CommandResult {
  batches = List.filled_by(names.size, i => (names[i], given.batches[i]))
  made = plain.report(given.plan, batches, as_csv) catch e { return plain_refusal(e) }
  named = made.gaps.map(gap => "plates: {gap}\n").join("")
  if made.withheld == 0 {
    return CommandResult {
      exit_code: if named == "" { 0 } else { 4 },
      stdout: made.text,
      stderr: named,
    }
  }

  CommandResult {
    exit_code: 1,
    stdout: made.text,
    stderr: "{named}plates: results were withheld for {made.withheld} of {made.total} trays\n",
  }
}

fn plain_refusal(reason: plain.Refused) -> CommandResult {
  refused("{system.unquoted_line(reason.message)}")
}

fn any_piece_bytes() -> PieceBytes { sim.one_of([1 << 18, 100, 700, 5000]) + Sim.below(30) }

fn expect_plain_answers(given: Run, piece_bytes: PieceBytes) {
  names = List.filled_by(given.batches.size, i => "batch{",".repeat(i)}")
  scenarios.run(() => run_in_pieces(piece_bytes), autostart: false, () => {
    write_file("plan", given.plan)
    for i, name in names { write_file("./{name}", given.batches[i]) }
    expect run_command("report plan {names.join(" ")}") == plain_report(given, names, false)
    expect run_command("report plan {names.join(" ")} --csv") == plain_report(given, names, true)
    layout = (CommandResult { stdout: plain.layout(given.plan) }) catch e { plain_refusal(e) }
    expect run_command("layout plan") == layout
  })
}

test "the example gets the plain version's answers" with scenarios {
  given = Run { plan: example_plan.utf8_lossy(), batches: [example_batch.utf8_lossy()] }
  expect_plain_answers(given, each(1, 200, 1 << 18))
}

const example_plan: [u8] = embed "../example/plan.txt"
const example_batch: [u8] = embed "../example/readings.csv"

test "a generated run gets the plain version's answers" (_seed: u64) with scenarios {
  expect_plain_answers(generated.any_run(), any_piece_bytes())
}

test "a partial run gets the plain version's answers" (_seed: u64) with scenarios {
  expect_plain_answers(generated.any_partial_run(), any_piece_bytes())
}

test "a damaged run gets the plain version's answers" (_seed: u64) with scenarios {
  var given = generated.any_run()
  at = Sim.below(given.batches.size * 2)
  edit text = if at < given.batches.size { given.batches[at] } else { given.plan }
  text = generated.damaged(text)
  expect_plain_answers(given, any_piece_bytes())
}

// This goes by the plan's words and what's printed, and not by the plain version.
test "each sample is reported or named as not read, and 0 means all were released" (_seed: u64)
    with scenarios {
  given = if Sim.below(4) == 3 { generated.any_run() } else { generated.any_partial_run() }
  statements = given.plan.lines().map(line => line.words().list())
  with_samples = Set.of(statements.filter_map(words => {
    if words is ["sample" | "samples", name, ..] { some("{name}") } else { none }
  }))

  with_tool(() => {
    write_file("plan", given.plan)
    names = List.filled_by(given.batches.size, i => "batch{i}")
    for i, name in names { write_file("./{name}", given.batches[i]) }
    ran = run_command("report plan {names.join(" ")} --csv")
    rows = ran.stdout.lines()[1..].map(row => row.split(',').list())
    for name in with_samples {
      own = rows.filter(row => row[3] == name)
      expect ran.stderr.lines().count(line => line == "plates: {name} was not read")
        == Int(own.is_empty())
      if ran.exit_code == 0 { expect own.any(row => row[7] != "withheld") }
    }
  })
}

// Unicode says that each of these ends a line, so an editor may show it that way.
const odd_endings: List<Text> = ["\r", "\u{b}", "\u{c}", "\u{85}", "\u{2028}", "\u{2029}"]

test "however a line ends, the next takes effect or the plan is refused" (_seed: u64)
    with scenarios {
  plan_lines = generated.any_run().plan.trim_end().lines() + ["tray last 96"]
  count = 1 + Sim.below(plan_lines.size - 1)
  before = plan_lines[..count].join("\n") + sim.one_of([" # é", "#", "", " # a # b "])
  after = plan_lines[count..].join("\n") + "\n"
  piece_bytes = any_piece_bytes()
  scenarios.run(() => run_in_pieces(piece_bytes), autostart: false, () => {
    expected = CommandResult { stdout: plain.layout("{before}\n{after}") }
    write_file("plan", "{before}{sim.one_of(["\n", "\r\n", "\r\r\n"])}{after}")
    expect run_command("layout plan") == expected
    for ending in odd_endings {
      write_file("plan", "{before}{ending}{after}")
      ran = run_command("layout plan")
      expect ran == expected or is_refused_at(ran, "plan", count)
    }
  })
}

test "a file that stops anywhere in a line is refused at that line" (_seed: u64) with scenarios {
  given = generated.any_run()
  (name, text) = if Sim.below(4) == 3 { ("batch", given.batches[0]) } else { ("plan", given.plan) }

  // A byte-order mark isn't part of a line, and a batch that ends inside a character isn't UTF-8.
  cuts = List.filled_by(text.size, at => at + 1).filter(size => {
    kept = text.bytes[..size]
    kept.last() != '\n' and kept != "\u{feff}".bytes and (name == "plan" or kept.utf8() is not none)
  })

  piece_bytes = any_piece_bytes()
  scenarios.run(() => run_in_pieces(piece_bytes), autostart: false, () => {
    write_file("plan", given.plan)
    write_file("batch", given.batches[0])
    for size in [sim.one_of(cuts), sim.one_of(cuts), sim.one_of(cuts.last_items(20))] {
      write_file("./{name}", text.bytes[..size])
      expected = cut_short(name, text.bytes[..size].split('\n').count())
      expect run_command("report plan batch") == expected
      if name == "plan" { expect run_command("layout plan") == expected }
    }
  })
}

test "a stray byte in any file is refused with the line that it's in" (_seed: u64) with scenarios {
  given = generated.any_run()
  (name, text) = if Sim.below(2) == 0 { ("plan", given.plan) } else { ("batch", given.batches[0]) }
  at = Sim.below(text.size)
  lines_before = text.bytes[..at].split('\n').list()

  // A comment may have any ASCII, but one more byte above that is never UTF-8.
  is_in_comment = lines_before[lines_before.size - 1].has('#')
  high = u8(128 + Sim.below(128))
  stray = if is_in_comment { high } else { sim.one_of([high, high, '!', 0]) }
  piece_bytes = any_piece_bytes()
  scenarios.run(() => run_in_pieces(piece_bytes), autostart: false, () => {
    write_file("plan", given.plan)
    write_file("batch", given.batches[0])
    write_file("./{name}", concat([text.bytes[..at], [stray], text.bytes[at..]]))
    expect is_refused_at(run_command("report plan batch"), name, lines_before.size)
  })
}

fn is_refused_at(ran: CommandResult, file: Str, line_number: Int) -> Bool {
  ran.exit_code == 2
    and ran.stdout == ""
    and ran.stderr.starts_with("plates: {file}:{line_number}: ")
}
