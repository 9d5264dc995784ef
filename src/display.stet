// Draws trays as text, for people to read.
part display_rules

import ./drawing { control_label, empty_label, min_width, row_name_width }
import ./geometry { Format, Well, row_name, well_label }
import ./names { Names }
import ./numerals { is_exact, reading_text }
import ./output { Output }
import ./review { FailedControl, Outcome, Reason }
import ./source { content_of }
import ./spelling { Spelling }
import ./tray { Tray }

// Shows what each of a tray's wells holds.
pub fn layout(known: Names, shown: Tray) -> Text {
  (labels, columns) = (shown.layout().map(label), shown.format.columns())
  var width = min_width
  for cell in labels { width = max(width, cell.size) }

  var text = "{known.shown(shown.id)}, {shown.format.wells()} wells\n"
  add_line(edit text, "", List.filled_by(columns, column => "{column + 1}"), width)
  for row in 0..shown.format.rows() {
    add_line(edit text, row_name(row), labels.chunk(row, columns), width)
  }

  text
}

// Shows each 96-well tray with its readings below its samples, or why they're withheld.
pub fn grids(
  known: Names,
  scanned: Tray,
  origin: Str,
  outcomes: [Outcome],
  edit spelled: Spelling,
  edit out: Output,
) {
  claim out.written() == (old out).written() + grids_text(known, scanned, origin, outcomes)

  for done, outcome in outcomes {
    invariant out.written()
      == (old out).written() + grids_text(known, scanned, origin, outcomes[..done])

    add_heading(known, scanned, origin, outcome, edit out)
    add_body(outcome, edit spelled, edit out)
  }
}

// A tray's first line in the report, without its ending.
pub fn heading(known: Names, scanned: Tray, origin: Str, outcome: Outcome) -> Text {
  claim result.bytes == heading_text(known, scanned, origin, outcome)

  var out = Output.new()
  add_heading(known, scanned, origin, outcome, edit out)
  out.written().utf8() else panic("it's made of text")
}

inline fn add_heading(
  known: Names,
  scanned: Tray,
  origin: Str,
  outcome: Outcome,
  edit out: Output,
) {
  claim out.written() == (old out).written() + heading_text(known, scanned, origin, outcome)

  add_title(known, scanned, origin, outcome, edit out)
  match outcome.verdict {
    :withheld(reason) => out.add(": WITHHELD: {explain(known, reason)}")
    :released(_) => out.add(": released")
  }
}

inline fn add_title(known: Names, scanned: Tray, origin: Str, outcome: Outcome, edit out: Output) {
  claim out.written() == (old out).written() + title_text(known, scanned, origin, outcome)

  out.add(known.text(outcome.source.id))
  if scanned.format is not :wells96 {
    corner = outcome.pattern.place(Well { row: 0, column: 0 })
    out.add([' ', 'a', 't', ' ', u8('A' + corner.row), u8('1' + corner.column)])
    out.add(" of ")
    out.add(known.text(scanned.id))
  }

  out.add(" (")
  out.add(origin)
  out.add(")")
}

// Ends the heading's line, and adds any grid and then a blank line.
inline fn add_body(outcome: Outcome, edit spelled: Spelling, edit out: Output) {
  claim out.written() == (old out).written() + body_text(outcome)

  out.add("\n")
  if outcome.verdict is :released(readings) {
    spelled.spell(outcome.source.contents, readings)
    drawing.add_grid(outcome.source.contents, readings, spelled, edit out)
  }

  out.add("\n")
}

pub fn explain(known: Names, reason: Reason) -> Text {
  claim result.bytes == reason_text(known, reason)

  match reason {
    :backward(id) =>
      "{known.shown(id)} seems to have been loaded backward: the controls fit better that way"
    :either_way(id) =>
      "{known.shown(id)} may have been loaded backward: the controls fit as well that way"
    :no_controls => "it has no controls to show which way round it was loaded"
    :failed(failures) => explain_failures(failures)
  }
}

fn explain_failures(failures: [FailedControl]) -> Text {
  claim result.bytes == failures_text(failures)

  var text = ""
  for done, failure in failures {
    if done > 0 { text.add("; ") }
    text.add(explain_failure(failure))
  }

  text
}

fn explain_failure(failure: FailedControl) -> Text {
  claim result.bytes == failure_text(failure)

  control = failure.control
  name = Format.wells96.well_at(control.well).name()
  got = failure.got else return "control {name} has no reading"
  limits = "{control.low.text()} to {control.high.text()}"
  wanted = if got.mark is none { limits } else { "on the scale and within {limits}" }
  "control {name} read {got.text()} but should be {wanted}"
}

fn label(lane: Int) -> Text {
  match content_of(lane) {
    :empty => empty_label
    :control => control_label
    :sample(number) => "{number}"
  }
}

fn add_line(edit text: Text, heading: Str, cells: [Text], width: Int) {
  text.add(heading.pad_end(row_name_width))
  for cell in cells {
    for _ in cell.size..=width { text.push(' ') }
    text.add(cell)
  }

  text.push('\n')
}
