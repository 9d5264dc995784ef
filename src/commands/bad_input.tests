// Tests of the mistakes in a plan or a batch, which every command refuses alike.
import sim
import server/scenarios { CommandResult, run_command, write_file }
import ../generated { Run }
import ../helpers { cells_of, grid_of, grid_text, nested_grid, nested_plan, plan_of, position }
import ../main { any_piece_bytes, refused, with_run, with_tool }
import ../plain

fn cut_short(file: Str, line_number: Int) -> CommandResult {
  refused("{file}:{line_number}: the last line has no line ending, so it may have been cut short")
}

fn is_refused_at(ran: CommandResult, file: Str, line_number: Int) -> Bool {
  ran.exit_code == 2
    and ran.stdout == ""
    and ran.stderr.starts_with("plates: {file}:{line_number}: ")
}

// Unicode says that each of these ends a line, so an editor may show it that way.
const odd_endings: List<Text> = ["\r", "\u{b}", "\u{c}", "\u{85}", "\u{2028}", "\u{2029}"]

// Mistakes in the plan.

test "a plan with no lines is accepted" with scenarios {
  with_tool(() => {
    write_file("plan", each("", "\u{feff}"))
    expect run_command("layout plan") == CommandResult {}
  })
}

test "a plan that stops inside a sample's number releases nothing" with scenarios {
  with_tool(() => {
    write_file("plan", plan_of("P", "A2=100123").trim_suffix("23\n"))
    write_file("a.csv", grid_of("P", "A2=0.7"))
    expect run_command("report plan a.csv --csv") == cut_short("plan", 4)
  })
}

test "a plan's last line needs its ending, whatever it holds" with scenarios {
  with_tool(() => {
    for last in ["# second lo", " ", "\r", "tray Q 384\r", "sample P A2 8", "\u{feff}"] {
      write_file("plan", "tray P 96\r\nsample P A2 7\r\n{last}")
      expect run_command("layout plan") == cut_short("plan", 3)
    }

    write_file("plan", "tray P 96\nmix P\n# é".bytes[..19])
    expect run_command("layout plan") == cut_short("plan", 3)
  })
}

test "a comment that ends in a lone CR doesn't hide the control after it" with scenarios {
  with_tool(() => {
    write_file("mixed", nested_plan().replace("2.500\n", "2.500 # positive\r"))
    write_file("batch", nested_grid("A1=2 H12=0.412"))
    expect run_command("report mixed batch")
      == refused("mixed:2: the comment has a line break that isn't LF or CR LF")
  })
}

test "however a line ends, the next takes effect or the plan is refused" (_seed: u64)
    with scenarios {
  plan_lines = generated.any_run().plan.trim_end().lines() + ["tray last 96"]
  count = 1 + Sim.below(plan_lines.size - 1)
  before = plan_lines[..count].join("\n") + sim.one_of([" # é", "#", "", " # a # b "])
  after = plan_lines[count..].join("\n") + "\n"
  usual = "{before}{sim.one_of(["\n", "\r\n", "\r\r\n"])}{after}"
  with_run(Run { plan: usual, batches: [] }, any_piece_bytes(), _ => {
    expected = CommandResult { stdout: plain.layout("{before}\n{after}") }
    expect run_command("layout plan") == expected
    for ending in odd_endings {
      write_file("plan", "{before}{ending}{after}")
      ran = run_command("layout plan")
      expect ran == expected or is_refused_at(ran, "plan", count)
    }
  })
}

test "a plan that was saved as Windows-1252 is refused with the line at fault" with scenarios {
  with_tool(() => {
    write_file("latin", concat(["{nested_plan().trim_end()}  # 5 ", [0xb5], "l each\n"]))
    expect run_command("layout latin") == refused("latin:6: it isn't UTF-8 text")
  })
}

test "a limit or a cutoff takes no mark" with scenarios {
  (line_number, marked) = each((2, ">1.500"), (3, "<0.200"), (4, ">1.000"))
  wanted = "a decimal number of at most 17 digits, such as 0.125"
  with_tool(() => {
    plan_text = plan_of("P1", "B1=77 B2=78 B3=79", cutoff: "1.000")
    write_file("plan", plan_text.replace(marked[1..], marked))
    write_file("r.csv", grid_of("P1", "B1=>4.000"))
    expect run_command("results plan r.csv")
      == refused("plan:{line_number}: '{marked}' isn't {wanted}")
  })
}

// Mistakes in a batch.

test "a batch that's only a byte-order mark is refused as an empty one is" with scenarios {
  with_tool(() => {
    write_file("plan", nested_plan())
    write_file("r.csv", each("", "\u{feff}"))
    expect run_command("report plan r.csv") == refused("r.csv:1: there are no readings")
  })
}

test "a mistake in any batch leaves no report" with scenarios {
  with_tool(() => {
    write_file("plan", nested_plan())
    write_file("good", nested_grid("A1=2 H12=0.1"))
    write_file("bad", "Q,1,2\n")
    write_file("binary", [0xff, '\n'])
    expect run_command("report plan good bad")
      == refused("bad:1: expected the columns of Q, from 1 to 24")
    expect run_command("report plan good missing") == refused("missing: no such file or folder")
    expect run_command("report plan good binary") == refused("binary:1: it isn't UTF-8 text")
    expect run_command("report plan").exit_code == 2
  })
}

test "any other cell with a mark refuses the batch" with scenarios {
  cell = each(">=4.000", ">", "> 4.000", "<1234567890123")
  wanted = "> or < followed directly by a decimal number of at most 12 digits, such as >4.000"
  var cells = cells_of("B1=>4.000")
  cells[position("D5", 12)] = cell
  with_tool(() => {
    write_file("plan", plan_of("P1", "B1=77 B2=78 B3=79", cutoff: "1.000"))
    write_file("r.csv", grid_text("P1", 12, cells))
    expect run_command("report plan r.csv") == refused("r.csv:5: '{cell}' isn't {wanted}")
  })
}

// Mistakes in either.

test "a file that stops anywhere in a line is refused at that line" (_seed: u64) with scenarios {
  given = generated.any_run()
  (name, text) = if Sim.below(4) == 3 { ("batch", given.batches[0]) } else { ("plan", given.plan) }

  // A byte-order mark isn't part of a line, and a batch that ends inside a character isn't UTF-8.
  cuts = List.filled_by(text.size, at => at + 1).filter(size => {
    kept = text.bytes[..size]
    kept.last() != '\n' and kept != "\u{feff}".bytes and (name == "plan" or kept.utf8() is not none)
  })

  with_run(given, any_piece_bytes(), _ => {
    for size in [sim.one_of(cuts), sim.one_of(cuts), sim.one_of(cuts.last_items(20))] {
      write_file("./{name}", text.bytes[..size])
      expected = cut_short(name, text.bytes[..size].split('\n').count())
      expect run_command("report plan batch") == expected
      if name == "plan" { expect run_command("layout plan") == expected }
    }
  })
}

test "a stray byte in any file is refused with the line that it's in" (_seed: u64) with scenarios {
  given = generated.any_run()
  (name, text) = if Sim.below(2) == 0 { ("plan", given.plan) } else { ("batch", given.batches[0]) }
  at = Sim.below(text.size)
  lines_before = text.bytes[..at].split('\n').list()

  // A comment may have any ASCII, but one more byte above that is never UTF-8.
  is_in_comment = lines_before[lines_before.size - 1].has('#')
  high = u8(128 + Sim.below(128))
  stray = if is_in_comment { high } else { sim.one_of([high, high, '!', 0]) }
  with_run(given, any_piece_bytes(), _ => {
    write_file("./{name}", concat([text.bytes[..at], [stray], text.bytes[at..]]))
    expect is_refused_at(run_command("report plan batch"), name, lines_before.size)
  })
}
