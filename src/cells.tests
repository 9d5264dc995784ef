import ./generated
import ./helpers { grid_text, reading_of }

// Returns the rows of a 96-well tray with these cells, and some blank lines.
fn rows_of(cells: [Text]) -> Text {
  "{grid_text("P", 12, cells).cut('\n').1 else ""}{"\n".repeat(vector_bytes)}"
}

fn expect_read(cells: [Text]) {
  text = rows_of(cells)
  var readings = List.filled(max_lanes, 0)
  expect read_rows(text, :wells96, 0, edit readings) == (8, text.size - vector_bytes)
  expect readings[..96]
    == cells.map(cell => if cell == "" { missing_lane } else { reading_of(cell).lane() })
}

test "a cell that's unlike the rest is read, wherever it is in its row" {
  usual = each("7", "0.412", "65535", "1234567", "9.87654", "12345.6")
  for unlike in [
    "",
    "{usual}1",
    "1{usual}",
    "-{usual}",
    ">{usual}",
    "<-{usual}",
    ">4.00",
    "<0.0100",
    "{usual[..1]}",
    "41.25",
    "7.5",
    "12345678",
  ] {
    for well in 12..24 {
      var cells: List<Text> = List.filled(96, usual)
      cells[well] = unlike
      expect_read(cells)
    }
  }
}

test "cells of any size are read" (_seed: u64) {
  expect_read(List.filled_by(96, _ => generated.any_cell()))
}

test "it stops before a row that has a wrong byte anywhere" {
  good = rows_of(List.filled(96, "0.412"))
  row_size = good.lines()[0].size + 1
  byte: u8 = each(' ', '+', '/', ':', 'x', 0, 0xb0)
  var readings = List.filled(max_lanes, 0)
  for at in row_size..2 * row_size {
    var damaged = copy good.bytes
    damaged[at] = byte
    expect read_rows(damaged, :wells96, 0, edit readings) == (1, row_size)
  }
}
