// Draws trays as text, for people to read.
import ./geometry { Format, Well, row_name }
import ./reading
import ./review { FailedControl, Outcome, Reason }
import ./source { content_of }
import ./tray { Tray }

// Shows what each of a tray's wells holds.
pub fn layout(shown: Tray) -> Text {
  "{shown.name}, {shown.format.wells()} wells\n" + grid(shown.format, [shown.layout().map(label)])
}

// Shows a 96-well tray with each reading below its sample, or why its readings are withheld.
pub fn results(scanned: Tray, origin: Str, outcome: Outcome) -> Text {
  corner = outcome.pattern.place(Well { row: 0, column: 0 })
  place = if scanned.format is :wells96 { "" } else { " at {corner.name()} of {scanned.name}" }
  heading = "{outcome.source.name}{place} ({origin})"
  match outcome.verdict {
    :withheld(reason) => "{heading}: WITHHELD: {explain(reason)}\n"
    :released(readings) => {
      contents = outcome.source.contents
      values = List.filled_by(readings.size, well => result_label(contents[well], readings[well]))
      "{heading}: released\n" + grid(:wells96, [contents.map(label), values])
    }
  }
}

pub fn explain(reason: Reason) -> Text {
  match reason {
    :backward(name) => "{name} seems to have been loaded backward: the controls fit better that way"
    :either_way(name) => "{name} may have been loaded backward: the controls fit as well that way"
    :no_controls => "it has no controls to show which way round it was loaded"
    :failed(failures) => failures.map(explain_failure).join("; ")
  }
}

fn explain_failure(failure: FailedControl) -> Text {
  control = failure.control
  name = Format.wells96.well_at(control.well).name()
  got = failure.got else return "control {name} has no reading"
  "control {name} read {got.text()} but should be {control.low.text()} to {control.high.text()}"
}

// What the instrument reads in an empty well is nobody's result.
fn result_label(content_lane: Int, reading_lane: Int) -> Text {
  if content_of(content_lane) is :empty { return "." }
  reading.from_lane(reading_lane)?.text() else "none"
}

fn label(lane: Int) -> Text {
  match content_of(lane) {
    :empty => "."
    :control => "ctrl"
    :sample(number) => "{number}"
  }
}

// Each layer has a cell for every well, and each row of wells gets a line from every layer.
fn grid(format: Format, layers: [List<Text>]) -> Text {
  var width = 2
  for cells in layers {
    for cell in cells { width = max(width, cell.size) }
  }

  var text = ""
  add_line(edit text, "", List.filled_by(format.columns(), column => "{column + 1}"), width)
  for row in 0..format.rows() {
    for layer, cells in layers {
      heading = if layer == 0 { row_name(row) } else { "" }
      add_line(edit text, heading, cells[row * format.columns()..][..format.columns()], width)
    }
  }

  text
}

fn add_line(edit text: Text, heading: Str, cells: [Text], width: Int) {
  text.add(heading.pad_end(2))
  for cell in cells {
    for _ in cell.size..=width { text.push(' ') }
    text.add(cell)
  }

  text.push('\n')
}
