// Tests of `plates layout`.
import server/scenarios { CommandResult, run_command, start_command, write_file }
import ../helpers { combined_plan, nested_plan, plan_of }
import ../main { refused, with_tool }

test "layout shows one tray" with scenarios {
  expected = """
    P, 96 wells
          1    2    3    4    5    6    7    8    9   10   11   12
    A  ctrl 1001 1002    .    .    .    .    .    .    .    .    .
    B     .    .    .    .    .    .    .    .    .    .    .    .
    C     .    .    .    .    .    .    .    .    .    .    .    .
    D     .    .    .    .    .    .    .    .    .    .    .    .
    E     .    .    .    .    .    .    .    .    .    .    .    .
    F     .    .    .    .    .    .    .    .    .    .    .    .
    G     .    .    .    .    .    .    .    .    .    .    .    .
    H     .    .    .    .    .    .    .    .    .    .    . ctrl
    """
  with_tool(() => {
    write_file("plan", nested_plan())
    expect run_command("layout plan --tray P") == CommandResult { stdout: "{expected}\n\n" }
  })
}

test "layout shows every tray" with scenarios {
  with_tool(() => {
    write_file("plan", nested_plan())
    output = run_command("layout plan").stdout
    shown = output.lines()
    expect shown.size == 11 + 19 and shown[11] == "Q, 384 wells"
    expect shown[14].starts_with("B  ctrl    . 1001    . 1002    .    .")
  })
}

test "layout weaves each tray into its own quadrant" with scenarios {
  sources = plan_of("P", "B2:C3=98:101") + "tray N 96\nsample N A12 7\n"
  with_tool(() => {
    write_file("plan", sources + combined_plan("Q", 384, ["N", "", "", "P"]))
    var filled = List<Text>()
    for line in run_command("layout plan --tray Q").stdout.lines()[2..18] {
      words = line.words().list()
      for column in 1..=24 {
        if words[column] != "." { filled.push("{words[0]}{column}={words[column]}") }
      }
    }

    expect filled.join(" ") == "A23=7 B2=ctrl D4=98 D6=99 F4=100 F6=101 P24=ctrl"
  })
}

test "neither a well nor a quadrant is filled twice" with scenarios {
  with_tool(() => {
    write_file("plan", plan_of("P", "C03=5 B2:C3=98:101"))
    expect run_command("layout plan") == refused("plan:5: well C3 of P is already filled")
    write_file("plan", "{nested_plan()}tray N 96\nsample N H11 2\ntransfer N into Q at B1\n")
    expect run_command("layout plan") == refused("plan:9: quadrant B1 of Q already holds P")
  })
}

test "a plan that can't be used is refused" with scenarios {
  with_tool(() => {
    write_file("plan", nested_plan())
    write_file("twice", "{nested_plan()}transfer P into Q at B1\n")
    expect run_command("layout twice") == refused("twice:7: quadrant B1 of Q already holds P")
    expect run_command("layout missing") == refused("missing: no such file or folder")
    expect run_command("layout plan --tray X") == refused("the plan has no tray 'X'")
  })
}

test "layout refuses a cutoff that's above a sample" with scenarios {
  with_tool(() => {
    write_file("plan", "{plan_of("P", "G12=1")}cutoff P 0.100 above H12 G12\n")
    expect run_command("layout plan") == refused("plan:5: well G12 of P isn't a control")
  })
}

test "output that's lost is reported" with scenarios {
  with_tool(() => {
    write_file("plan", nested_plan())
    process = start_command("layout plan")
    process.close_output()
    expect process.wait_for_exit(1m) == 3
  })
}
