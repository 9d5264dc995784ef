// The command line.
import cli
import io
import system
import ./batch { Batch }
import ./display
import ./evidence
import ./files { BadInput, PieceBytes }
import ./gaps
import ./names { Id }
import ./plan { Plan }
import ./readiness
import ./report { Style }
import ./results
import ./samples

// Follows samples as 96-well trays are interleaved into 384-well and 1536-well ones, and
// returns the instrument's readings to their original positions.
data Options { command: Command }

type Command =
  | layout(plan: cli.File, Layout)  // show the sample in each well of the plan's trays
  | report(plan: cli.File, readings: Batches, Report)  // check the controls, and show the readings
  | results(plan: cli.File, readings: Batches)  // give each sample one final result, as CSV

type Batches = List<cli.File> where it.size > 0

data Layout {
  tray: Text?,  // show only this tray
}

data Report {
  csv: Bool,  // list the wells as CSV, in place of grids
}

Options is cli.Cli { command as "COMMAND" }
Layout is cli.Cli { tray as "--tray NAME" }
Report is cli.Cli

const exit_withheld = 1
const exit_unsettled = 1
const exit_bad_input = 2
const exit_output_lost = 3
const exit_gaps = 4

fn show_layout(described: Plan, id: Id) {
  io.write_stdout("{display.layout(described.names, described.tray(id))}\n")
}

fn show_layouts(described: Plan, only: Text?) -> u8 {
  if only is some(name) {
    id = described.names.find_text(name)
      else fail BadInput { message: "the plan has no tray '{name}'" }
    show_layout(described, id)
  } else {
    for id in 0..described.names.size() { show_layout(described, u32(id)) }
  }

  0
}

fn show_report(described: Plan, paths: [cli.File], style: Style, piece_bytes: PieceBytes) -> u8 {
  // The exit code is 0 only if each tray that holds a sample was read, nothing was withheld and no
  // sample's well lacks a reading.
  claim if succeeds and result == 0 {
    (any report.print(_, _, _, _) returned counts { counts.withheld == 0 and counts.missing == 0 })
      and any files.read_batches(_, _, _) returned batches {
        every id: Id {
          if described.has_a_sample(id) { batch.is_read(described, batches, id) }
        }
      }
  }

  // Every batch is read first, so that a mistake in one doesn't leave half a report.
  batches = files.read_batches(described, paths, piece_bytes)
  report.Counts { total, withheld, missing } = report.print(described, batches, style, piece_bytes)
  has_gaps = show_gaps(described, batches)
  if missing != 0 { warn("sample wells with no reading: {missing}") }
  if withheld == 0 {
    return if has_gaps or missing != 0 { exit_gaps } else { 0 }
  }

  io.report(exit_withheld, "plates: results were withheld for {withheld} of {total} trays")
}

fn show_results(described: Plan, paths: [cli.File], piece_bytes: PieceBytes) -> u8 {
  claim before files.read_batches(_, _, _) {
    every id: Id { readiness.is_ready(described, id) }
  }

  // No sample is judged against a cutoff unless a control in that same copy and grid reached it.
  claim before results.print(_, histories, _, _) {
    evidence.controls_reach_cutoffs(described, histories)
  }

  if readiness.first_unready_tray(described) is some(unready) {
    fail BadInput { message: "{described.names.shown(unready.tray)} {unready.reason.message}" }
  }

  batches = files.read_batches(described, paths, piece_bytes)
  places = samples.places(described)
  found = evidence.gather(described, batches)
  results.Counts { total, unsettled } =
    results.print(described.names, found.histories, places, piece_bytes)
  for line in found.withheld_lines { warn(line) }
  has_gaps = show_gaps(described, batches)
  if unsettled == 0 {
    return if has_gaps { exit_gaps } else { 0 }
  }

  io.report(exit_unsettled, "plates: {unsettled} of {total} samples have no final result")
}

// Names what the report couldn't account for, and returns whether there was anything.
fn show_gaps(described: Plan, batches: [Batch]) -> Bool {
  claim result
    == ((any parsed in batches { not gaps.empty_grids(described, parsed).is_empty() })
      or not gaps.unread_trays(described, batches).is_empty())

  var has_gaps = false
  for parsed in batches {
    for grid in gaps.empty_grids(described, parsed) {
      name = described.names.shown(grid.tray)
      warn("{parsed.origin(grid.line_number)}: the plan puts nothing in {name}")
      has_gaps = true
    }
  }

  unread = gaps.unread_trays(described, batches)
  for id in unread { warn("{described.names.shown(id)} was not read") }
  has_gaps or not unread.is_empty()
}

fn warn(message: Str) { Log.line("plates: {system.unquoted_line(message)}") }

fn run(command: Command, piece_bytes: PieceBytes) -> u8 {
  match command {
    :layout(file, options) => show_layouts(files.read_plan(file, piece_bytes), options.tray)
    :report(file, batches, options) => {
      style: Style = if options.csv { :csv } else { :grids }
      show_report(files.read_plan(file, piece_bytes), batches, style, piece_bytes)
    }
    :results(file, batches) =>
      show_results(files.read_plan(file, piece_bytes), batches, piece_bytes)
  }
}

// A piece of this size stays in one core's cache while it's read or made.
fn main() -> u8 { run_in_pieces(256 * 1024) }

fn run_in_pieces(piece_bytes: PieceBytes) -> u8 {
  options = cli.read<Options>("plates") catch e { return cli.report(e) }
  run(options.command, piece_bytes) catch e {
    match e {
      BadInput(bad) => io.report(exit_bad_input, "plates: {system.unquoted_line(bad.message)}")
      io.Error(lost) => io.report(exit_output_lost, "plates: the output is incomplete: {lost}")
    }
  }
}
