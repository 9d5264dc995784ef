// The command line. Only this module prints.
import cli
import io
import printf
import system
import ./batch { Batch }
import ./display
import ./export
import ./files { BadInput, read_batch, read_plan }
import ./names { Id }
import ./output { Output }
import ./plan { Plan }
import ./review

// Follows samples as 96-well trays are interleaved into 384-well and 1536-well ones, and
// returns the instrument's readings to their original positions.
data Options { command: Command }

type Command =
  | layout(plan: cli.File, Layout)  // show the sample in each well of the plan's trays
  | report(plan: cli.File, readings: Batches, Report)  // check the controls, and show the results

type Batches = List<cli.File> where it.size > 0

data Layout {
  tray: Text?,  // show only this tray
}

data Report {
  csv: Bool,  // list the wells as CSV, in place of grids
}

Options is cli.Cli { command as "COMMAND" }
Layout is cli.Cli { tray as "--tray NAME" }
Report is cli.Cli

const exit_withheld = 1
const exit_bad_input = 2
const exit_output_lost = 3

fn show_layout(described: Plan, id: Id) {
  io.write_stdout("{display.layout(described.tray(id))}\n")
}

fn show_layouts(described: Plan, only: Text?) -> u8 {
  if only is some(name) {
    id = described.names.find_text(name)
      else fail BadInput { message: "the plan has no tray '{name}'" }
    show_layout(described, id)
  } else {
    for id in 0..described.names.size() { show_layout(described, u32(id)) }
  }

  0
}

fn show_results(described: Plan, paths: [cli.File], as_csv: Bool) -> u8 {
  // Every batch is read first, so that a mistake in one doesn't leave half a report.
  var batches = List<Batch>()
  for file in paths { batches.push(read_batch(described, file)) }

  if as_csv { io.write_stdout(export.heading) }
  var total = 0, withheld = 0
  for index, parsed in batches {
    file_name = printf.replace_control_chars(paths[index].text())
    csv_origin = export.Origin.new(file_name)
    for stored in parsed.scans {
      scan = parsed.scan(stored, described.tray(stored.tray))
      origin = "{file_name}:{scan.line_number}"
      var text = Output.new()
      outcomes = review.outcomes(scan)
      total += outcomes.size
      withheld += outcomes.count(outcome => outcome.verdict is :withheld(_))
      if as_csv {
        export.rows(scan.tray, csv_origin, scan.line_number, outcomes, edit text)
      } else {
        display.results(scan.tray, origin, outcomes, edit text)
      }

      io.write_stdout(text.written())
    }
  }

  if withheld == 0 { return 0 }
  io.report(exit_withheld, "plates: results were withheld for {withheld} of {total} trays")
}

fn run(command: Command) -> u8 {
  match command {
    :layout(file, options) => show_layouts(read_plan(file), options.tray)
    :report(file, batches, options) => show_results(read_plan(file), batches, options.csv)
  }
}

fn main() -> u8 {
  options = cli.read<Options>("plates") catch e { return cli.report(e) }
  run(options.command) catch e {
    match e {
      BadInput(bad) => io.report(exit_bad_input, "plates: {system.unquoted_line(bad.message)}")
      io.Error(lost) => io.report(exit_output_lost, "plates: the output is incomplete: {lost}")
    }
  }
}
