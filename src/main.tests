// Runs the real main on a simulated machine, for the tests in commands/.
import sim
import server/scenarios { CommandResult, write_file }
import ./generated { Run }

pub fn with_tool(scene: fn()) { scenarios.run(main, autostart: false, scene) }

pub fn any_piece_bytes() -> PieceBytes { sim.one_of([1 << 18, 100, 700, 5000]) + Sim.below(30) }

// A run's batches, each with its file's name. All but the first of those need quoting in CSV.
pub fn batch_files(given: Run) -> List<(Text, Text)> {
  List.filled_by(given.batches.size, i => ("batch{",".repeat(i)}", given.batches[i]))
}

// The scene gets the names of the run's batches, as they go on a command line.
pub fn with_run(given: Run, piece_bytes: PieceBytes, scene: fn(Str)) {
  batches = batch_files(given)
  scenarios.run(() => run_in_pieces(piece_bytes), autostart: false, () => {
    write_file("plan", given.plan)
    for (name, text) in batches { write_file("./{name}", text) }
    scene(batches.map(file => file.0).join(" "))
  })
}

pub fn refused(message: Str) -> CommandResult {
  CommandResult { exit_code: 2, stderr: "plates: {message}\n" }
}

pub fn results_of(exit_code: u8, rows: [Text], messages: [Text]) -> CommandResult {
  CommandResult {
    exit_code,
    stdout: "sample,result,wells\n{rows.map(row => "{row}\n").join("")}",
    stderr: messages.map(message => "plates: {message}\n").join(""),
  }
}
