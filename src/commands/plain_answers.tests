// Compares all three commands with the plain version of the program.
import sim
import system
import server/scenarios { CommandResult, run_command }
import ../files { PieceBytes }
import ../generated { Run }
import ../main { any_piece_bytes, batch_files, refused, results_of, with_run }
import ../plain

const example_plan: [u8] = embed "../../example/plan.txt"
const example_batch: [u8] = embed "../../example/readings.csv"

fn expect_plain_answers(given: Run, piece_bytes: PieceBytes) {
  with_run(given, piece_bytes, batches => {
    expect run_command("report plan {batches}") == plain_report(given, false)
    expect run_command("report plan {batches} --csv") == plain_report(given, true)
    expect run_command("results plan {batches}") == plain_results(given)
    layout = (CommandResult { stdout: plain.layout(given.plan) }) catch e { plain_refusal(e) }
    expect run_command("layout plan") == layout
  })
}

fn plain_report(given: Run, as_csv: Bool) -> CommandResult {
  made = plain.report(given.plan, batch_files(given), as_csv) catch e { return plain_refusal(e) }
  var named = made.gaps.map(gap => "plates: {gap}\n").join("")
  if made.missing > 0 {
    named.add("plates: sample wells with no reading: {made.missing}\n")
  }

  if made.withheld == 0 {
    return CommandResult {
      exit_code: if named == "" { 0 } else { 4 },
      stdout: made.text,
      stderr: named,
    }
  }

  CommandResult {
    exit_code: 1,
    stdout: made.text,
    stderr: "{named}plates: results were withheld for {made.withheld} of {made.total} trays\n",
  }
}

fn plain_results(given: Run) -> CommandResult {
  made = plain.results(given.plan, batch_files(given)) catch e { return plain_refusal(e) }
  results_of(made.exit_code, made.rows, made.messages)
}

fn plain_refusal(reason: plain.Refused) -> CommandResult {
  refused("{system.unquoted_line(reason.message)}")
}

test "the example gets the plain version's answers" with scenarios {
  given = Run { plan: example_plan.utf8_lossy(), batches: [example_batch.utf8_lossy()] }
  expect_plain_answers(given, each(1, 200, 1 << 18))
}

test "a generated run gets the plain version's answers" (_seed: u64) with scenarios {
  expect_plain_answers(generated.any_run(), any_piece_bytes())
}

test "a run with strong controls gets the plain version's answers" (_seed: u64) with scenarios {
  expect_plain_answers(generated.any_run(has_strong_controls: true), any_piece_bytes())
}

test "a partial run gets the plain version's answers" (_seed: u64) with scenarios {
  expect_plain_answers(generated.any_partial_run(), any_piece_bytes())
}

test "a repeated run gets the plain version's answers" (_seed: u64) with scenarios {
  expect_plain_answers(generated.any_repeated_run(), any_piece_bytes())
}

test "a repeated run with marks gets the plain version's answers" (_seed: u64) with scenarios {
  given = generated.any_repeated_run().with_marked_controls().with_marked_samples()
  expect_plain_answers(given, any_piece_bytes())
}

test "a damaged run gets the plain version's answers" (_seed: u64) with scenarios {
  var given = generated.any_run(has_strong_controls: Sim.below(2) == 1)
  at = Sim.below(given.batches.size * 2)
  edit text = if at < given.batches.size { given.batches[at] } else { given.plan }
  text = generated.damaged(text)
  expect_plain_answers(given, any_piece_bytes())
}
