// The rows that export.stet is claimed to write, and the lemmas that prove it.
part of export

pub spec fn rows_text(known: Names, scan: Scan, origin: Origin, outcomes: [Outcome]) -> [u8] {
  lead = origin.before.bytes
    + signed_decimal(scan.line_number)
    + origin.after
    + ","
    + known.name(scan.tray.id)
  outcomes.flat_map(outcome => tray_text(known, lead, known.name(outcome.source.id), outcome))
}

spec fn tray_text(known: Names, lead: [u8], name: [u8], outcome: Outcome) -> [u8] {
  (pattern, contents) = (outcome.pattern, outcome.source.contents)
  match outcome.verdict {
    :released(readings) => released_rows(lead, name, pattern, contents, readings, source_wells)
    :withheld(reason) => {
      cell = reason_cell(known, reason) else return []
      withheld_rows(lead, name, pattern, contents, ",,withheld,".bytes + cell + "\n", source_wells)
    }
  }
}

// These two give a row for each of the first `count` wells that's filled.
spec fn released_rows(
  lead: [u8],
  name: [u8],
  pattern: Pattern,
  contents: Grid,
  readings: Grid,
  count: Int,
) -> [u8] {
  if not 0 < count <= source_wells { return [] }
  (well, before) = (count - 1, released_rows(lead, name, pattern, contents, readings, count - 1))
  if contents[well] == empty_lane { return before }
  before
    + head_text(lead, name, pattern, well)
    + sample_text(contents[well])
    + reading_and_status_text(readings[well])
}

spec fn withheld_rows(
  lead: [u8],
  name: [u8],
  pattern: Pattern,
  contents: Grid,
  ending: [u8],
  count: Int,
) -> [u8] {
  if not 0 < count <= source_wells { return [] }
  (well, before) = (count - 1, withheld_rows(lead, name, pattern, contents, ending, count - 1))
  if contents[well] == empty_lane { return before }
  before + head_text(lead, name, pattern, well) + sample_text(contents[well]) + ending
}

spec fn head_text(lead: [u8], name: [u8], pattern: Pattern, well: Int) -> [u8] {
  opaque
  lead
    + placed_text(pattern, well)
    + name
    + placed_text(Pattern { stride: 1, row: 0, column: 0 }, well)
}

// The name of the well that a 96-well tray's well ends up in, between commas.
spec fn placed_text(pattern: Pattern, well: Int) -> [u8] {
  [',']
    + well_label(
      well / 12 * pattern.stride + pattern.row,
      well % 12 * pattern.stride + pattern.column,
    )
    + [',']
}

spec fn sample_text(content: Int) -> [u8] {
  if content == control_lane { "control" } else { whole_text(content) }
}

spec fn reading_and_status_text(lane: Int) -> [u8] {
  if is_reading(lane) { [','] + reading_text(lane) + ",released,\n" } else { ",,no reading,\n" }
}

// The rest is only for the proofs.

// The vectors start with the head's lead and name.
spec fn Head.fits(self, lead: [u8], name: [u8]) -> Bool {
  (lead.size == long_lead or (@lead.size <= lead.size and @name.size <= name.size))
    and (every k in 0..min(lead.size, @lead.size) { lead[k] == @lead[k] })
    and every k in 0..min(name.size, @name.size) { name[k] == @name[k] }
}

inline fn byte_of(cell: WellCell, k: Int) -> u8 {
  require 0 <= k < 8

  u8.wrap(cell >> (k * 8))
}

spec fn cell_text(cell: WellCell) -> [u8] {
  range_list(0, cell >> 61).map(k => byte_of(cell, k & 7))
}

spec fn are_cells_of(cells: [WellCell], pattern: Pattern) -> Bool {
  every well, cell in cells { cell_text(cell) == placed_text(pattern, well) }
}

fn is_cell_of(cell: WellCell, named: Well) -> Bool {
  claim if result {
    cell_text(cell) == [','] + well_label(named.row, named.column) + [',']
  }

  text = ",{named.name()},"
  text.size == cell >> 61 and every k in 0..text.size { text[k] == byte_of(cell, k) }
}

fn names_wells(cells: [WellCell; source_wells], pattern: Pattern) -> Bool {
  claim if result { are_cells_of(cells, pattern) }

  for well, cell in cells {
    if not is_cell_of(cell, pattern.place(Format.wells96.well_at(well))) { return false }
  }

  true
}

fn are_placed(made: [List<[WellCell; source_wells]>]) -> Bool {
  every index, format in Format.all {
    every slot in 0..format.slots() { names_wells(made[index][slot], format.pattern(slot)) }
  }
}

fn tail_pick(size: spelling.SampleSize, shape: Shape, at: Size) -> Int {
  end = size + 1 + shape.size()
  if at < size { return sample_pick(0, size, size - at) }
  if at == size { return ',' }
  if at < end { reading_pick(0, shape, end - at) } else { released_status.get(at - end) else ' ' }
}

fn has_tail_picks(template: [u8; tail_bytes], size: spelling.SampleSize, shape: Shape) -> Bool {
  every at in 0..tail_bytes { template[at] == tail_pick(size, shape, at) }
}

fn are_tails(made: [[u8; tail_bytes]]) -> Bool {
  every size in 1..max_sample_digits + 1, index in 0..shape_count {
    has_tail_picks(made[(size - 1) * shape_count + index], size, Shape.at(index))
  }
}

// The build checks each table against its type, and proofs rely on that.
type PlacedWells = List<List<[WellCell; source_wells]>> where are_placed(it)
type OwnWells = [WellCell; source_wells] where names_wells(it, Format.wells96.pattern(0))
type TailTemplates = List<[u8; tail_bytes]> where are_tails(it)

proof fn wells_are_placed(format: Format, pattern: Pattern) {
  require pattern.stride == format.scale
  claim are_cells_of(placed_wells[Int(format)][pattern.slot()], pattern)
}

proof fn tail_is_as_spelled(
  spelled: Spelling,
  contents: Grid,
  readings: Grid,
  well: WellIndex,
  template: [u8; tail_bytes],
  tail: [u8],
  size: Int,
) {
  require spelled.spells(contents, readings),
    not spelled.odd_samples.includes(well),
    not spelled.odd_readings.includes(well)
  require has_tail_picks(template, spelled.sample_size, spelled.shape), tail.size >= tail_bytes
  require size == spelled.sample_size + 1 + spelled.shape.size() + released_status.size
  require every k in 0..tail_bytes {
    if template[k] < 128 + well_bytes {
      tail[k] == picked(template[k], spelled.digits[well * well_bytes..], 0)
    }
  }

  claim contents[well] != empty_lane
    and tail[..size] == sample_text(contents[well]) + reading_and_status_text(readings[well])

  spelled.gives_reading(contents, readings, well, well)
}
