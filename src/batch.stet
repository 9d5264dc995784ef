// Reads a batch of readings, which is a comma-separated grid for each tray that was read.
//
// Every row and column has to be there, in order and with its label, since a reading that slipped
// by one cell would be attributed to the wrong sample.
part batch_rules

import ./cells
import ./geometry { Format, Row, row_name, source_wells }
import ./lines { InvalidLine, lines_of }
import ./names { Id }
import ./packing
import ./plan { Plan }
import ./reading { missing_lane }
import ./rows { are_rows, is_cell, is_row }
import ./shuffle { Grid, is_woven }
import ./tray { Tray }

// One pass of the instrument over one tray.
pub type Scan {
  pub readonly tray: Tray,
  // Where its grid starts, which tells two scans of a tray apart.
  pub readonly line_number: Int,
  // A lane for each well, row by row, for `reading.from_lane`.
  pub readonly readings: List<Int>,
  // The same lanes, separated into the tray's slots.
  pub readonly grids: List<Grid>,
} where readings.size == tray.format.wells()
  claim is_woven(@tray.format.scale, @grids, @readings)

// A scan as it waits to be reported. Its readings are packed, from `start` in the batch's words.
pub data StoredScan { tray: Id, format: Format, line_number: Int, start: Size }

pub type Batch {
  pub readonly file_name: Text,
  pub readonly scans: List<StoredScan> = [],
  words: List<u64> = [],
  // What each scan's readings were before they were packed.
  pub readonly readings: ProofOnly<List<List<Int>>> = proof_only([]),
}
  claim @readings.size == @scans.size
  claim every index, stored in @scans {
    @readings[index].size == stored.format.wells()
      and packing.is_packed(@words, stored.start, @readings[index])
  }

// Says where a grid is, from the line that it starts at.
pub fn Batch.origin(self, line_number: Int) -> Text { "{@file_name}:{line_number}" }

fn Batch.add(edit self, scanned: Id, format: Format, line_number: Int, lanes: [Int]) {
  require lanes.size == format.wells()
  claim @readings == old @readings + [lanes]
  claim @scans
    == old @scans + [StoredScan { tray: scanned, format, line_number, start: old @words.size }]

  start = @words.size
  packing.pack(lanes, edit @words)

  @scans.push(StoredScan { tray: scanned, format, line_number, start })
  @readings = proof_only(@readings + [lanes])
}

fn Scan.new(format: Format) -> Scan {
  readings = List.filled(format.wells(), missing_lane)
  var grids = List.filled(format.slots(), [0; source_wells])
  shuffle.separate(format, readings, edit grids)
  Scan { tray: Tray.new(format), line_number: 0, readings, grids }
}

// Replaces this with a stored scan of the same format.
fn Scan.load(edit self, described: Plan, parsed: Batch, index: Size) {
  require index < parsed.scans.size, parsed.scans[index].format == @tray.format
  claim @is_loaded(described, parsed, index)

  stored = parsed.scans[index]
  described.load(stored.tray, edit @tray)
  @line_number = stored.line_number
  packing.unpack(parsed.words, stored.start, proof_only(parsed.readings[index]), edit @readings)
  shuffle.separate(@tray.format, @readings, edit @grids)
}

// Unpacks scans one at a time. It keeps one of each format, so as to use its memory again.
pub type Loader { by_format: List<Scan> }

pub fn Loader.new() -> Loader {
  Loader { by_format: Format.all.map(format => Scan.new(format)) }
}

pub fn Loader.load(edit self, described: Plan, parsed: Batch, index: Size) -> edit Scan {
  edit scan = @by_format[Int(parsed.scans[index].format)]
  scan.load(described, parsed, index)
  scan
}

pub fn parse(described: Plan, file_name: Str, text: Str) -> Batch {
  claim if succeeds { result.says(described, lines_of(lines.unmarked(text))) }

  lines.check_ending(text)
  var reader = Reader.new(described, file_name, text.size)
  reader.add(text)
  reader.finish()
}

// Reads a batch a piece at a time.
pub type Reader {
  pub readonly described: read Plan,
  batch: Batch,
  lines_read: Size = 0,
  // The latest grid, and how many of its rows are still to come.
  scanned: Id = 0,
  format: Format = :wells96,
  readings: List<Int> = List.filled(cells.max_lanes, 0),
  rows_left: Size = 0,
  pub readonly seen: ProofOnly<List<List<u8>>> = proof_only([]),
}
  claim @seen.size == @lines_read
    and @readings.size == cells.max_lanes
    and @rows_left <= @format.rows()
  claim if @rows_left == 0 {
    @batch.says(@described, @seen)
  } else {
    heading = @lines_read - (@format.rows() - @rows_left) - 1
    heading >= 0
      and @batch.says(@described, @seen[..heading])
      and is_heading(@described, @seen[heading], @scanned, @format)
      and are_rows(@seen[heading + 1..], 0, @format.columns(), @readings)
  }

  claim every method { identical(@described, old @described) }

pub fn Reader.new(described: Plan, file_name: Str, file_size: Size) -> Reader {
  claim identical(result.described, described) and result.seen.is_empty()

  var parsed = Batch { file_name }

  // Packed readings usually take under a third of the room of their text.
  parsed.words.reserve_exact(file_size / 3 / 8)
  Reader { described, batch: parsed }
}

// Takes the next lines, each with its line ending.
pub fn Reader.add(edit self, piece: [u8]) {
  claim if succeeds {
    @seen == old @seen + lines_of(if old @seen.is_empty() { lines.unmarked(piece) } else { piece })
  }

  var rest = if @lines_read == 0 { lines.without_marks(piece) } else { piece }
  spec all = @seen + lines_of(rest)
  while not rest.is_empty() {
    invariant @seen + lines_of(rest) == all and identical(@described, old @described)

    size = if @rows_left > 0 { @add_usual_rows(rest) } else { @add_usual_grid(rest) }
    if size > 0 {
      rest = rest[size..]
    } else {
      (line, after) = lines.cut_first(rest)
      @add_line(line.utf8() else fail invalid(@lines_read + 1, "it isn't UTF-8 text"))
      rest = after
    }
  }
}

// These two read lines that are just as an instrument writes them, and return their size.
fn Reader.add_usual_rows(edit self, text: [u8]) -> Size {
  require @rows_left > 0
  claim result <= text.size and @seen + lines_of(text[result..]) == old @seen + lines_of(text)

  row = @next_row()
  (count, size) = cells.read_rows(text, @format, row, edit @readings)
  @end_rows(count, proof_only(lines_of(text)[..count]))
  size
}

fn Reader.add_usual_grid(edit self, text: [u8]) -> Size {
  require @rows_left == 0
  claim result <= text.size and @seen + lines_of(text[result..]) == old @seen + lines_of(text)

  name = text[..names.size_at_start(text)]
  (format, end, size) = usual_columns(text[name.size..]) else return 0
  body = text[name.size + size..]

  // Finding the name waits for memory, so the rows are read meanwhile.
  @described.names.prefetch_text(name)
  (count, rows_size) = cells.read_rows(body, format, 0, edit @readings)
  scanned = @described.names.find_text(name) else return 0
  if @described.format(scanned) != format { return 0 }

  proof usual_headings_name_their_tray(text, name.size, end, size)
  @start_grid(scanned, proof_only(text[..name.size + end]))
  @end_rows(count, proof_only(lines_of(body)[..count]))
  name.size + size + rows_size
}

// Reads the rest of a heading. Returns the format that has its columns, and its size without and
// with its line ending.
fn usual_columns(text: [u8]) -> (Format, Size, Size)? {
  claim if result is some((_, end, size)) {
    end < size <= text.size and is_comma_first(text[..end]) and lines.is_ending(text[end..size])
  }

  for index, numbers in column_numbers {
    if lines.after_ending(text, numbers.size) is some(size) and text.starts_with(numbers) {
      return (Format.all[index], numbers.size, size)
    }
  }

  none
}

const column_numbers: ColumnNumbers =
  Format.all.map(format => List.filled_by(format.columns(), column => ",{column + 1}").join(""))

fn Reader.add_line(edit self, line: Str) {
  claim if succeeds { @seen == old @seen + [line.bytes] }

  if @rows_left > 0 {
    (row, columns) = (@next_row(), @format.columns())
    var lanes = [0; 48]
    parse_row(row, line, @lines_read + 1, edit lanes[..columns])
    @readings[row * columns..row * columns + columns].copy_from(lanes[..columns])
    @end_rows(1, proof_only([line.bytes]))
  } else if line.is_blank() {
    @lines_read += 1
    @seen = proof_only(@seen + [line.bytes])
  } else {
    @start_grid(parse_heading(@described, line, @lines_read + 1), proof_only(line.bytes))
  }
}

fn Reader.start_grid(edit self, scanned: Id, heading: ProofOnly<List<u8>>) {
  proved require @rows_left == 0 and @described.names.name(scanned) == first_cell(heading)
  claim @seen == old @seen + [heading] and @readings == old @readings
  claim @format == @described.format(scanned) and @rows_left == @format.rows()

  format = @described.format(scanned)
  @lines_read += 1
  @seen = proof_only(@seen + [heading])
  (@scanned, @format, @rows_left) = (scanned, format, format.rows())
}

fn Reader.next_row(self) -> Row { @format.rows() - @rows_left }

// Counts the rows that have just been put in `readings`, from these lines.
fn Reader.end_rows(edit self, count: Size, added: ProofOnly<List<List<u8>>>) {
  proved require added.size == count and count <= @rows_left and @rows_left > 0
  proved require are_rows(added, @format.rows() - @rows_left, @format.columns(), @readings)
  claim @seen == old @seen + added

  @lines_read += count
  @rows_left -= count
  @seen = proof_only(@seen + added)
  if @rows_left == 0 {
    lanes = @readings[..@format.wells()]
    @batch.add(@scanned, @format, @lines_read - @format.rows(), lanes)
  }
}

pub fn Reader.finish(take self) -> Batch {
  claim if succeeds { result.says(@described, @seen) }

  if @rows_left > 0 {
    name = @described.names.shown(@scanned)
    fail invalid(@lines_read, "the file ends before row {row_name(@next_row())} of {name}")
  }

  if @batch.scans.is_empty() { fail invalid(1, "there are no readings") }
  var parsed = take @batch
  parsed.words.shrink_to_fit()
  parsed
}

fn invalid(number: Int, take message: Text) -> InvalidLine { InvalidLine { number, message } }

// A grid starts with its tray's name, and then the numbers of its columns.
fn parse_heading(described: Plan, line: Str, line_number: Int) -> Id {
  claim if succeeds { described.names.name(result) == first_cell(line.bytes) }

  (corner, rest) = line.cut(',')
  name = corner.trim()
  scanned = described.names.find_text(name)
    else fail invalid(line_number, "expected the name of a tray in the plan, not '{name}'")
  columns = described.format(scanned).columns()
  numbers = (rest else "").split(',').map(cell => cell.trim().to_int())
  if numbers != List.filled_by(columns, column => some(column + 1)) {
    fail invalid(line_number, "expected the columns of {name}, from 1 to {columns}")
  }

  scanned
}

fn parse_row(row: Row, line: Str, line_number: Int, edit readings: [Int]) {
  claim if succeeds { is_row(line.bytes, row, readings) }

  written = line.split(',').list()
  label = written[0]
  name = row_name(row)
  if label.trim() != name {
    fail invalid(line_number, "expected row {name}, not '{label}'")
  }

  found = written.size - 1
  if found != readings.size {
    fail invalid(line_number, "expected {readings.size} cells in row {name}, not {found}")
  }

  for column in 0..found {
    readings[column] = parse_cell(written[column + 1], line_number)
  }
}

fn parse_cell(cell: Str, line_number: Int) -> Int {
  claim if succeeds { is_cell(cell.bytes, result) }

  written = cell.trim()
  if written.is_empty() { return missing_lane }
  value = reading.parse(written)
    else fail invalid(line_number, "'{written}' isn't {reading.description_for(written)}")
  value.lane()
}
