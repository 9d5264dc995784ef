// Draws trays as text, for people to read.
import ./geometry { Format, row_name }
import ./source { content_of }
import ./tray { Tray }

// Shows what each of a tray's wells holds.
pub fn layout(shown: Tray) -> Text {
  "{shown.name}, {shown.format.wells()} wells\n" + grid(shown.format, [shown.layout().map(label)])
}

fn label(lane: Int) -> Text {
  match content_of(lane) {
    :empty => "."
    :control => "ctrl"
    :sample(number) => "{number}"
  }
}

// Each layer has a cell for every well, and each row of wells gets a line from every layer.
fn grid(format: Format, layers: [List<Text>]) -> Text {
  var width = 2
  for cells in layers {
    for cell in cells { width = max(width, cell.size) }
  }

  var text = ""
  add_line(edit text, "", List.filled_by(format.columns(), column => "{column + 1}"), width)
  for row in 0..format.rows() {
    for layer, cells in layers {
      heading = if layer == 0 { row_name(row) } else { "" }
      add_line(edit text, heading, cells[row * format.columns()..][..format.columns()], width)
    }
  }

  text
}

fn add_line(edit text: Text, heading: Str, cells: [Text], width: Int) {
  text.add(heading.pad_end(2))
  for cell in cells {
    for _ in cell.size..=width { text.push(' ') }
    text.add(cell)
  }

  text.push('\n')
}
