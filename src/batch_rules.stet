// The terms in which batch.stet's claims are stated, and the lemmas that prove them.
part of batch

spec fn first_cell(line: [u8]) -> [u8] { line[..line.find_or_end(',')].trim() }

spec fn is_heading(described: Plan, line: [u8], scanned: Id, format: Format) -> Bool {
  opaque
  described.names.name(scanned) == first_cell(line) and described.has_format(scanned, format)
}

// A scan's line names its tray, and the lines after it are its rows, with a cell for each reading.
spec fn is_grid(described: Plan, text_lines: [[u8]], stored: StoredScan, readings: [Int]) -> Bool {
  opaque
  1 <= stored.line_number <= text_lines.size - stored.format.rows()
    and is_heading(described, text_lines[stored.line_number - 1], stored.tray, stored.format)
    and are_rows(
      text_lines[stored.line_number..stored.line_number + stored.format.rows()],
      0,
      stored.format.columns(),
      readings,
    )
}

spec fn StoredScan.covers(self, index: Int) -> Bool {
  @line_number - 1 <= index < @line_number + @format.rows()
}

// Each scan is a grid in these lines, and no line that has cells is left out.
pub spec fn Batch.says(self, described: Plan, text_lines: [[u8]]) -> Bool {
  @readings.size == @scans.size
    and (every index, stored in @scans { is_grid(described, text_lines, stored, @readings[index]) })
    and every index, line in text_lines {
      not line.has(',') or any stored in @scans { stored.covers(index) }
    }
}

// Some grid has this 96-well tray, by itself or through transfers.
pub spec fn is_read(described: Plan, batches: [Batch], id: Id) -> Bool {
  any parsed in batches {
    any stored in parsed.scans { described.contains(stored.tray, id) }
  }
}

pub spec fn Scan.is_loaded(self, described: Plan, parsed: Batch, index: Int) -> Bool {
  stored = parsed.scans.get(index) else return false
  described.is_loaded(stored.tray, @tray)
    and @tray.format == stored.format
    and @line_number == stored.line_number
    and parsed.readings.get(index) == @readings
}

// The text of a well's cell, in the grid whose heading is at this line.
pub spec fn cell_in(text_lines: [[u8]], line_number: Int, row: Int, column: Int) -> [u8] {
  line = text_lines.get(line_number + row) else return []
  line.parts(',').get(column + 1) else []
}

// Each well of a loaded scan has what the plan put there, and the reading from its own cell.
pub proof fn wells_are_as_given(
  scan: Scan,
  described: Plan,
  parsed: Batch,
  text_lines: [[u8]],
  index: Int,
  row: Int,
  column: Int,
) {
  require parsed.says(described, text_lines), scan.is_loaded(described, parsed, index)
  require 0 <= row < scan.tray.format.rows(), 0 <= column < scan.tray.format.columns()
  claim scan.tray.holds(row, column) == described.holds(scan.tray.id, row, column)
  claim scan.readings.get(row * scan.tray.format.columns() + column) is some(lane)
    and is_cell(cell_in(text_lines, scan.line_number, row, column), lane)

  plan.wells_follow_slots(described, scan.tray.id, scan.tray, row, column)
}

fn is_comma_first(text: [u8]) -> Bool {
  text.size > 0 and text[0] == ',' and text.all(byte => byte >= ',')
}

// The build checks the table against this type, and proofs rely on that.
type ColumnNumbers = List<Text> where every text in it { is_comma_first(text) }

// `end` and `next` count from the end of the name.
proof fn usual_headings_name_their_tray(text: [u8], name_size: Size, end: Size, next: Size) {
  require end < next, name_size + next <= text.size, every at in 0..name_size { text[at] > ',' }
  require is_comma_first(text[name_size..][..end]), lines.is_ending(text[name_size..][end..next])
  claim lines_of(text) == [text[..name_size + end]] + lines_of(text[name_size + next..])
  claim first_cell(text[..name_size + end]) == text[..name_size]
}
