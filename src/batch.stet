// Reads a batch of readings, which is a comma-separated grid for each tray that was read.
//
// Every row and column has to be there, in order and with its label, since a reading that slipped
// by one cell would be attributed to the wrong sample.
import ./cells
import ./geometry { Format, Row, row_name, source_wells }
import ./lines { InvalidLine }
import ./names { Id }
import ./packing
import ./plan { Plan }
import ./reading { missing_lane }
import ./shuffle { Grid, is_woven }
import ./tray { Tray }

// One pass of the instrument over one tray.
pub type Scan {
  pub readonly tray: Tray,
  // Where its grid starts, which tells two scans of a tray apart.
  pub readonly line_number: Int,
  // A lane for each well, row by row, for `reading.from_lane`.
  pub readonly readings: List<Int>,
  // The same lanes, separated into the tray's slots.
  pub readonly grids: List<Grid>,
} where readings.size == tray.format.wells()
  claim is_woven(@tray.format.scale, @grids, @readings)

// A scan as it waits to be reported. Its readings are packed, from `start` in the batch's words.
pub data Stored { tray: Id, format: Format, line_number: Int, start: Size }

pub type Batch {
  pub readonly scans: List<Stored> = [],
  words: List<u64> = [],
  // What each scan's readings were before they were packed.
  pub readonly readings: ProofOnly<List<List<Int>>> = proof_only([]),
}
  claim @readings.size == @scans.size
  claim every index, stored in @scans {
    @readings[index].size == stored.format.wells()
      and packing.is_packed(@words, stored.start, @readings[index])
  }

fn Batch.add(edit self, scanned: Id, format: Format, line_number: Int, lanes: [Int]) {
  require lanes.size == format.wells()
  claim @readings == old @readings + [lanes]
  claim @scans
    == old @scans + [Stored { tray: scanned, format, line_number, start: old @words.size }]

  start = @words.size
  packing.pack(lanes, edit @words)
  prove every index, stored in @scans {
    packing.is_packed(@words, stored.start, @readings[index])
  } by {
    packing.stays_packed(old @words, @words, stored.start, @readings[index])
  }

  @scans.push(Stored { tray: scanned, format, line_number, start })
  @readings = proof_only(@readings + [lanes])
}

pub fn Scan.new(format: Format) -> Scan {
  readings = List.filled(format.wells(), missing_lane)
  var grids = List.filled(format.slots(), [0; source_wells])
  shuffle.separate(format, readings, edit grids)
  Scan { tray: Tray.new(format), line_number: 0, readings, grids }
}

// Replaces this with a stored scan of the same format.
pub fn Scan.load(edit self, described: Plan, parsed: Batch, index: Size) {
  require index < parsed.scans.size, parsed.scans[index].format == @tray.format
  claim described.is_loaded(parsed.scans[index].tray, @tray)
  claim @readings == parsed.readings[index] and @line_number == parsed.scans[index].line_number

  stored = parsed.scans[index]
  described.load(stored.tray, edit @tray)
  @line_number = stored.line_number
  packing.unpack(parsed.words, stored.start, proof_only(parsed.readings[index]), edit @readings)
  shuffle.separate(@tray.format, @readings, edit @grids)
}

pub fn parse(described: Plan, text: Str) -> Batch {
  if not text.is_empty() and not text.ends_with("\n") {
    fail invalid(
      lines.split(text).size,
      "the last line has no line ending, so it may have been cut short",
    )
  }

  var reader = Reader.new(text.size)
  reader.add(described, text)
  reader.finish(described)
}

// Reads a batch a piece at a time.
pub type Reader {
  batch: Batch = Batch {},
  lines_read: Size = 0,
  // The latest grid, and how many of its rows are still to come.
  scanned: Id = 0,
  format: Format = :wells96,
  readings: List<Int> = List.filled(cells.max_lanes, 0),
  rows_left: Size = 0,
}

pub fn Reader.new(file_size: Size) -> Reader {
  var reader = Reader {}

  // Packed readings usually take under a third of the room of their text.
  reader.batch.words.reserve_exact(file_size / 3 / 8)
  reader
}

// Takes the next lines, each with its line ending.
pub fn Reader.add(edit self, described: Plan, piece: [u8]) {
  var rest = if @lines_read == 0 { lines.without_marks(piece) } else { piece }
  while not rest.is_empty() {
    size = if @rows_left > 0 {
      @add_usual_rows(rest)
    } else {
      @add_usual_grid(described, rest) else 0
    }

    if size > 0 {
      rest = rest[size..]
    } else {
      (line, after) = lines.cut_first(rest)
      @add_line(described, line.utf8() else fail invalid(@lines_read + 1, "it isn't UTF-8 text"))
      rest = after
    }
  }
}

// These two read lines that are just as an instrument writes them, and return their size.
fn Reader.add_usual_rows(edit self, text: [u8]) -> Size {
  (count, size) = cells.read_rows(text, @format, @next_row(), edit @readings)
  @end_rows(count)
  size
}

fn Reader.add_usual_grid(edit self, described: Plan, text: [u8]) -> Size? {
  name = text[..names.size_at_start(text)]
  (format, size) = try usual_columns(text[name.size..])

  // Finding the name waits for memory, so the rows are read meanwhile.
  described.names.prefetch_text(name)
  (count, rows_size) = cells.read_rows(text[name.size + size..], format, 0, edit @readings)
  scanned = try described.names.find_text(name)
  if described.format(scanned) != format { return none }
  @start_grid(described, scanned)
  @end_rows(count)
  name.size + size + rows_size
}

// Reads the rest of a heading, and returns the format that has its columns, and its size.
fn usual_columns(text: [u8]) -> (Format, Size)? {
  for index, numbers in column_numbers {
    if lines.after_ending(text, numbers.size) is some(size) and text.starts_with(numbers) {
      return (Format.all[index], size)
    }
  }

  none
}

const column_numbers: List<Text> =
  Format.all.map(format => List.filled_by(format.columns(), column => ",{column + 1}").join(""))

fn Reader.add_line(edit self, described: Plan, line: Str) {
  if @rows_left > 0 {
    (row, format) = (@next_row(), @format)
    parse_row(row, line, @lines_read + 1, edit @readings.chunk(row, format.columns()))
    @end_rows(1)
  } else if line.is_blank() {
    @lines_read += 1
  } else {
    @start_grid(described, parse_heading(described, line, @lines_read + 1))
  }
}

fn Reader.start_grid(edit self, described: Plan, scanned: Id) {
  @lines_read += 1
  (@scanned, @format) = (scanned, described.format(scanned))
  @rows_left = @format.rows()
}

fn Reader.next_row(self) -> Row { @format.rows() - @rows_left }

fn Reader.end_rows(edit self, count: Size) {
  @lines_read += count
  @rows_left -= count
  if @rows_left == 0 {
    @batch.add(@scanned, @format, @lines_read - @format.rows(), @readings[..@format.wells()])
  }
}

pub fn Reader.finish(take self, described: Plan) -> Batch {
  if @rows_left > 0 {
    name = described.names.shown(@scanned)
    fail invalid(@lines_read, "the file ends before row {row_name(@next_row())} of {name}")
  }

  if @batch.scans.is_empty() { fail invalid(1, "there are no readings") }
  @batch.words.shrink_to_fit()
  take @batch
}

fn invalid(number: Int, take message: Text) -> InvalidLine { InvalidLine { number, message } }

// A grid starts with its tray's name, and then the numbers of its columns.
fn parse_heading(described: Plan, line: Str, line_number: Int) -> Id {
  (corner, rest) = line.cut(',')
  name = corner.trim()
  scanned = described.names.find_text(name)
    else fail invalid(line_number, "expected the name of a tray in the plan, not '{name}'")
  columns = described.format(scanned).columns()
  numbers = (rest else "").split(',').map(cell => cell.trim().to_int())
  if numbers != List.filled_by(columns, column => some(column + 1)) {
    fail invalid(line_number, "expected the columns of {name}, from 1 to {columns}")
  }

  scanned
}

fn parse_row(row: Row, line: Str, line_number: Int, edit readings: [Int]) {
  (label, rest) = line.cut(',')
  name = row_name(row)
  if label.trim() != name {
    fail invalid(line_number, "expected row {name}, not '{label}'")
  }

  found = line.bytes.count(byte => byte == ',')
  if found != readings.size {
    fail invalid(line_number, "expected {readings.size} cells in row {name}, not {found}")
  }

  for column, cell in (rest else "").split(',').list() {
    written = cell.trim()
    if written.is_empty() {
      readings[column] = missing_lane
    } else {
      value = reading.parse(written)
        else fail invalid(line_number, "'{written}' isn't {reading.description}")
      readings[column] = value.lane()
    }
  }
}
