// These tests run the real main on a simulated machine.
import server/scenarios { CommandResult, run_command, start_command, write_file }

const small_plan = """
  tray P 96
  control P A1 1.5 2.5
  control P H12 0 0.2
  samples P A2:A3 1001:1002
  tray Q 384
  transfer P into Q at B1
  """

fn with_tool(scene: fn()) {
  scenarios.run(main, autostart: false, files: [("plan", small_plan)], scene)
}

fn refused(message: Str) -> CommandResult {
  CommandResult { exit_code: 2, stderr: "plates: {message}\n" }
}

test "layout shows one tray" with scenarios {
  expected = """
    P, 96 wells
          1    2    3    4    5    6    7    8    9   10   11   12
    A  ctrl 1001 1002    .    .    .    .    .    .    .    .    .
    B     .    .    .    .    .    .    .    .    .    .    .    .
    C     .    .    .    .    .    .    .    .    .    .    .    .
    D     .    .    .    .    .    .    .    .    .    .    .    .
    E     .    .    .    .    .    .    .    .    .    .    .    .
    F     .    .    .    .    .    .    .    .    .    .    .    .
    G     .    .    .    .    .    .    .    .    .    .    .    .
    H     .    .    .    .    .    .    .    .    .    .    . ctrl
    """
  with_tool(() => {
    expect run_command("layout plan --tray P") == CommandResult { stdout: "{expected}\n\n" }
  })
}

test "layout shows every tray" with scenarios {
  with_tool(() => {
    output = run_command("layout plan").stdout
    shown = output.lines()
    expect shown.size == 11 + 19 and shown[11] == "Q, 384 wells"
    expect shown[14].starts_with("B  ctrl    . 1001    . 1002    .    .")
  })
}

test "a plan that can't be used is refused" with scenarios {
  with_tool(() => {
    write_file("twice", "{small_plan}\ntransfer P into Q at B1\n")
    expect run_command("layout twice") == refused("twice:7: quadrant B1 of Q already holds P")
    expect run_command("layout missing") == refused("missing: no such file or folder")
    expect run_command("layout plan --tray X") == refused("the plan has no tray 'X'")
  })
}

test "output that's lost is reported" with scenarios {
  with_tool(() => {
    process = start_command("layout plan")
    process.close_output()
    expect process.wait_for_exit(1m) == 3
  })
}
