// These tests run the real main on a simulated machine.
import server/scenarios { CommandResult, run_command, start_command, write_file }
import ./helpers { combined, grid_text }

const small_plan = """
  tray P 96
  control P A1 1.5 2.5
  control P H12 0 0.2
  samples P A2:A3 1001:1002
  tray Q 384
  transfer P into Q at B1
  """

fn with_tool(scene: fn()) {
  scenarios.run(main, autostart: false, files: [("plan", small_plan)], scene)
}

fn refused(message: Str) -> CommandResult {
  CommandResult { exit_code: 2, stderr: "plates: {message}\n" }
}

test "layout shows one tray" with scenarios {
  expected = """
    P, 96 wells
          1    2    3    4    5    6    7    8    9   10   11   12
    A  ctrl 1001 1002    .    .    .    .    .    .    .    .    .
    B     .    .    .    .    .    .    .    .    .    .    .    .
    C     .    .    .    .    .    .    .    .    .    .    .    .
    D     .    .    .    .    .    .    .    .    .    .    .    .
    E     .    .    .    .    .    .    .    .    .    .    .    .
    F     .    .    .    .    .    .    .    .    .    .    .    .
    G     .    .    .    .    .    .    .    .    .    .    .    .
    H     .    .    .    .    .    .    .    .    .    .    . ctrl
    """
  with_tool(() => {
    expect run_command("layout plan --tray P") == CommandResult { stdout: "{expected}\n\n" }
  })
}

test "layout shows every tray" with scenarios {
  with_tool(() => {
    output = run_command("layout plan").stdout
    shown = output.lines()
    expect shown.size == 11 + 19 and shown[11] == "Q, 384 wells"
    expect shown[14].starts_with("B  ctrl    . 1001    . 1002    .    .")
  })
}

test "a plan that can't be used is refused" with scenarios {
  with_tool(() => {
    write_file("twice", "{small_plan}\ntransfer P into Q at B1\n")
    expect run_command("layout twice") == refused("twice:7: quadrant B1 of Q already holds P")
    expect run_command("layout missing") == refused("missing: no such file or folder")
    expect run_command("layout plan --tray X") == refused("the plan has no tray 'X'")
  })
}

test "output that's lost is reported" with scenarios {
  with_tool(() => {
    process = start_command("layout plan")
    process.close_output()
    expect process.wait_for_exit(1m) == 3
  })
}

// Tray Q of the small plan, after P read these in A1 to A4 and in H12.
fn small_batch(first: [Text], last: Str) -> Text {
  var cells: List<Text> = List.filled(96, "0.9")
  for well, cell in first { cells[well] = cell }
  cells[95] = last
  grid_text("Q", 24, combined(12, [[], [], cells, []]))
}

test "report shows each reading below its sample" with scenarios {
  expected = """
    P at B1 of Q (batch:1): released
           1     2     3     4     5     6     7     8     9    10    11    12
    A   ctrl  1001  1002     .     .     .     .     .     .     .     .     .
         2.0 -0.50  none     .     .     .     .     .     .     .     .     .
    """
  with_tool(() => {
    write_file("batch", small_batch(["2.0", "-0.50", "", "7"], "0.1"))
    ran = run_command("report plan batch")
    expect ran.exit_code == 0 and ran.stderr == ""
    expect ran.stdout.starts_with(expected) and ran.stdout.lines().size == 19
    expect ran.stdout.ends_with("    .     .   0.1\n\n")
  })
}

test "a withheld tray shows its reason and none of its results" with scenarios {
  with_tool(() => {
    write_file("failed", small_batch(["2.6"], ""))
    write_file("turned", "\n" + small_batch(["0.1"], "2"))
    expect run_command("report plan failed turned") == CommandResult {
      exit_code: 1,
      stdout: "P at B1 of Q (failed:1): WITHHELD: "
        + "control A1 read 2.6 but should be 1.5 to 2.5; control H12 has no reading\n\n"
        + "P at B1 of Q (turned:2): WITHHELD: "
        + "P seems to have been loaded backward: the controls fit better that way\n\n",
      stderr: "plates: results were withheld for 2 of 2 trays\n",
    }
  })
}

test "a tray is withheld if its controls can't show its orientation" with scenarios {
  with_tool(() => {
    write_file("weak", "tray P 96\ntray S 96\ncontrol S D4 1 1")
    ones: List<Text> = List.filled(96, "1")
    write_file("batch", grid_text("P", 12, ones) + grid_text("S", 12, ones))
    expect run_command("report weak batch").stdout
      == "P (batch:1): WITHHELD: it has no controls to show which way round it was loaded\n\n"
        + "S (batch:10): WITHHELD: S may have been loaded backward: the controls fit as well that way\n\n"
  })
}

test "a mistake in any batch leaves no results" with scenarios {
  with_tool(() => {
    write_file("good", small_batch(["2"], "0.1"))
    write_file("bad", "Q,1,2\n")
    write_file("binary", [0xff, '\n'])
    expect run_command("report plan good bad")
      == refused("bad:1: expected the columns of Q, from 1 to 24")
    expect run_command("report plan good missing") == refused("missing: no such file or folder")
    expect run_command("report plan good binary") == refused("binary: it isn't UTF-8 text")
    expect run_command("report plan").exit_code == 2
  })
}
