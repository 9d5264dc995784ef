// These tests run the real main on a simulated machine.
import sim
import server/scenarios { CommandResult, run_command, write_file }
import ./generated { Run }
import ./plain

pub fn with_tool(scene: fn()) { scenarios.run(main, autostart: false, scene) }

pub fn refused(message: Str) -> CommandResult {
  CommandResult { exit_code: 2, stderr: "plates: {message}\n" }
}

pub fn results_of(exit_code: u8, rows: [Text], messages: [Text]) -> CommandResult {
  CommandResult {
    exit_code,
    stdout: "sample,result,wells\n{rows.map(row => "{row}\n").join("")}",
    stderr: messages.map(message => "plates: {message}\n").join(""),
  }
}

fn plain_report(given: Run, as_csv: Bool) -> CommandResult {
  made = plain.report(given.plan, batch_files(given), as_csv) catch e { return plain_refusal(e) }
  var named = made.gaps.map(gap => "plates: {gap}\n").join("")
  if made.missing > 0 {
    named.add("plates: sample wells with no reading: {made.missing}\n")
  }

  if made.withheld == 0 {
    return CommandResult {
      exit_code: if named == "" { 0 } else { 4 },
      stdout: made.text,
      stderr: named,
    }
  }

  CommandResult {
    exit_code: 1,
    stdout: made.text,
    stderr: "{named}plates: results were withheld for {made.withheld} of {made.total} trays\n",
  }
}

fn plain_results(given: Run) -> CommandResult {
  made = plain.results(given.plan, batch_files(given)) catch e { return plain_refusal(e) }
  results_of(made.exit_code, made.rows, made.messages)
}

fn plain_refusal(reason: plain.Refused) -> CommandResult {
  refused("{system.unquoted_line(reason.message)}")
}

pub fn any_piece_bytes() -> PieceBytes { sim.one_of([1 << 18, 100, 700, 5000]) + Sim.below(30) }

// A run's batches, each with its file's name. All but the first of those need quoting in CSV.
pub fn batch_files(given: Run) -> List<(Text, Text)> {
  List.filled_by(given.batches.size, i => ("batch{",".repeat(i)}", given.batches[i]))
}

// The scene gets the names of the run's batches, as they go on a command line.
pub fn with_run(given: Run, piece_bytes: PieceBytes, scene: fn(Str)) {
  batches = batch_files(given)
  scenarios.run(() => run_in_pieces(piece_bytes), autostart: false, () => {
    write_file("plan", given.plan)
    for (name, text) in batches { write_file("./{name}", text) }
    scene(batches.map(file => file.0).join(" "))
  })
}

fn expect_plain_answers(given: Run, piece_bytes: PieceBytes) {
  with_run(given, piece_bytes, batches => {
    expect run_command("report plan {batches}") == plain_report(given, false)
    expect run_command("report plan {batches} --csv") == plain_report(given, true)
    expect run_command("results plan {batches}") == plain_results(given)
    layout = (CommandResult { stdout: plain.layout(given.plan) }) catch e { plain_refusal(e) }
    expect run_command("layout plan") == layout
  })
}

test "the example gets the plain version's answers" with scenarios {
  given = Run { plan: example_plan.utf8_lossy(), batches: [example_batch.utf8_lossy()] }
  expect_plain_answers(given, each(1, 200, 1 << 18))
}

const example_plan: [u8] = embed "../example/plan.txt"

const example_batch: [u8] = embed "../example/readings.csv"

test "a generated run gets the plain version's answers" (_seed: u64) with scenarios {
  expect_plain_answers(generated.any_run(), any_piece_bytes())
}

test "a run with strong controls gets the plain version's answers" (_seed: u64) with scenarios {
  expect_plain_answers(generated.any_run(has_strong_controls: true), any_piece_bytes())
}

test "a partial run gets the plain version's answers" (_seed: u64) with scenarios {
  expect_plain_answers(generated.any_partial_run(), any_piece_bytes())
}

test "a repeated run gets the plain version's answers" (_seed: u64) with scenarios {
  expect_plain_answers(generated.any_repeated_run(), any_piece_bytes())
}

test "a repeated run with marks gets the plain version's answers" (_seed: u64) with scenarios {
  given = generated.any_repeated_run().with_marked_controls().with_marked_samples()
  expect_plain_answers(given, any_piece_bytes())
}

test "a damaged run gets the plain version's answers" (_seed: u64) with scenarios {
  var given = generated.any_run(has_strong_controls: Sim.below(2) == 1)
  at = Sim.below(given.batches.size * 2)
  edit text = if at < given.batches.size { given.batches[at] } else { given.plan }
  text = generated.damaged(text)
  expect_plain_answers(given, any_piece_bytes())
}
