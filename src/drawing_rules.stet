// The grid that drawing.stet is claimed to draw, and the lemmas that prove it.
part of drawing

spec fn sample_label(content: Int) -> [u8] {
  if content == empty_lane {
    "."
  } else if content == control_lane {
    "ctrl"
  } else {
    whole_text(content)
  }
}

spec fn reading_label(content: Int, lane: Int) -> [u8] {
  if content == empty_lane { "." } else if is_reading(lane) { reading_text(lane) } else { "none" }
}

const cell_count = 2 * source_wells

// The cells, line by line. Each row's samples are followed by the readings of the same wells.
spec fn labels_of(contents: Grid, readings: Grid) -> List<List<u8>> {
  opaque

  claim result.size == cell_count

  range_list(0, cell_count).map(cell => {
    well = cell / 24 * 12 + cell % 12
    if cell / 12 % 2 == 0 {
      sample_label(contents[well])
    } else {
      reading_label(contents[well], readings[well])
    }
  })
}

spec fn width_of(labels: [[u8]]) -> Int {
  claim is_width(labels, result)

  last = labels.last() else return min_width
  max(width_of(labels[..labels.size - 1]), last.size)
}

spec fn is_width(labels: [[u8]], widest: Int) -> Bool {
  widest >= min_width
    and (every label in labels { label.size <= widest })
    and (widest == min_width or any label in labels { label.size == widest })
}

spec fn cells_text(labels: [[u8]], stride: Int) -> [u8] {
  labels.flat_map(label => repeated_byte(' ', stride - label.size) + label)
}

spec fn heading_text(stride: Int) -> [u8] {
  "  ".bytes + cells_text(range_list(1, 13).map(column => whole_text(column)), stride) + ['\n']
}

spec fn line_text(labels: [[u8]], stride: Int, line: Int) -> [u8] {
  if not 0 <= line < 16 or labels.size != cell_count { return [] }
  [margin_of(line), ' '] + cells_text(labels[line * 12..line * 12 + 12], stride) + ['\n']
}

spec fn margin_of(line: Int) -> u8 {
  if 0 <= line < 16 and line % 2 == 0 { u8('A' + line / 2) } else { ' ' }
}

pub spec fn grid_text(contents: Grid, readings: Grid) -> [u8] {
  opaque
  labels = labels_of(contents, readings)
  stride = width_of(labels) + 1
  heading_text(stride) + range_list(0, 16).flat_map(line => line_text(labels, stride, line))
}

// The rest is only for the proofs. Positions count from the end of the heading.

spec fn cell_of(well: Int, layer: Int) -> Int { (well / 12 * 2 + layer) * 12 + well % 12 }

spec fn line_at(line: Int, stride: Int) -> Int {
  opaque
  line * (12 * stride + 3)
}

spec fn cell_at(cell: Int, stride: Int) -> Int {
  opaque
  line_at(cell / 12, stride) + 2 + cell % 12 * stride
}

proof fn cells_are_in_order(stride: Stride) {
  claim every later in 0..cell_count, cell in 0..later {
    cell_at(cell, stride) + stride <= cell_at(later, stride)
  } by {
    cases stride
  }

  claim every later in 0..17, line in 0..later {
    line_at(line, stride) + 12 * stride + 3 <= line_at(later, stride)
  }

  claim every cell in 0..cell_count, line in 0..17 {
    if cell / 12 < line {
      cell_at(cell, stride) + stride < line_at(line, stride)
    } else {
      line_at(line, stride) + 2 <= cell_at(cell, stride)
    }
  }

  claim line_at(0, stride) == 0 and line_at(16, stride) == 16 * (12 * stride + 3)
}

spec fn shows(rows: [u8], start: Int, stride: Int, label: [u8]) -> Bool {
  0 <= start <= rows.size - stride
    and every at in start..start + stride { rows[at] == right_aligned(label, start + stride - at) }
}

// Every cell has been drawn, apart from these.
spec fn has_cells(
  rows: [u8],
  stride: Int,
  labels: [[u8]],
  samples_left: WellSet,
  readings_left: WellSet,
) -> Bool {
  every cell, label in labels {
    left = if cell / 12 % 2 == 0 { samples_left } else { readings_left }
    left.includes(cell / 24 * 12 + cell % 12) or shows(rows, cell_at(cell, stride), stride, label)
  }
}

spec fn has_margins(rows: [u8], stride: Int, row_count: Int) -> Bool {
  every line in 0..row_count * 2 {
    rows.get(line_at(line, stride)) == margin_of(line)
      and rows.get(line_at(line, stride) + 1) == ' '
      and rows.get(line_at(line + 1, stride) - 1) == '\n'
  }
}

spec fn has_same_cells(before: [u8], rows: [u8], stride: Int) -> Bool {
  rows.size == before.size
    and every cell in 0..cell_count, at in cell_at(cell, stride)..cell_at(cell, stride) + stride {
      rows.get(at) == before.get(at)
    }
}

spec fn is_same_outside(before: [u8], rows: [u8], start: Int, end: Int) -> Bool {
  rows.size == before.size
    and every at in 0..rows.size { start <= at < end or rows[at] == before[at] }
}

proof fn labels_are_the_wells(contents: Grid, readings: Grid, well: WellIndex) {
  claim labels_of(contents, readings)[cell_of(well, 0)] == sample_label(contents[well])
  claim labels_of(contents, readings)[cell_of(well, 1)]
    == reading_label(contents[well], readings[well])
}

proof fn widths_are_of_labels(contents: Grid, readings: Grid, widest: Int) {
  require widest >= min_width
  require every well in 0..source_wells {
    sample_label(contents[well]).size <= widest
      and reading_label(contents[well], readings[well]).size <= widest
  }

  require widest == min_width or any well in 0..source_wells {
    sample_label(contents[well]).size == widest
      or reading_label(contents[well], readings[well]).size == widest
  }

  claim is_width(labels_of(contents, readings), widest)

  labels = labels_of(contents, readings)

  prove every well in 0..source_wells {
    if sample_label(contents[well]).size == widest
        or reading_label(contents[well], readings[well]).size == widest {
      any label in labels { label.size == widest }
    }
  } by {
    labels_are_the_wells(contents, readings, well)
  }
}

proof fn one_cell_is_drawn(
  before: [u8],
  rows: [u8],
  stride: Stride,
  labels: [[u8]],
  well: WellIndex,
  layer: Layer,
) {
  spec drawn = cell_of(well, layer)
  spec start = cell_at(drawn, stride)

  require labels.size == cell_count,
    is_same_outside(before, rows, start, start + stride),
    has_margins(before, stride, source_rows)
  require 0 <= start <= rows.size - stride, shows(rows[start..][..stride], 0, stride, labels[drawn])

  claim has_margins(rows, stride, source_rows)
  claim every cell, label in labels {
    if cell == drawn or shows(before, cell_at(cell, stride), stride, label) {
      shows(rows, cell_at(cell, stride), stride, label)
    }
  }

  cells_are_in_order(stride)
}

proof fn two_margins_are_drawn(before: [u8], rows: [u8], stride: Stride, row: Int) {
  spec (start, size) = (row * 2 * (12 * stride + 3), 12 * stride + 3)

  require 0 <= row < source_rows,
    has_margins(before, stride, row),
    rows.size == before.size,
    0 <= start <= rows.size - 2 * size
  require rows[start] == 'A' + row, rows[start + 1] == ' ', rows[start + size - 1] == '\n'
  require rows[start + size] == ' ',
    rows[start + size + 1] == ' ',
    rows[start + 2 * size - 1] == '\n'
  require every at in 0..rows.size {
    start <= at < start + 2
      or start + size - 1 <= at < start + size + 2
      or at == start + 2 * size - 1
      or rows[at] == before[at]
  }

  claim has_margins(rows, stride, row + 1) and has_same_cells(before, rows, stride)
}

// What a template has in one of its four cells.
spec fn pick_of(spelled: Spelling, layer: Int, cell: Int, left: Int) -> Int {
  if not (0 <= cell < cells_at_once and 1 <= left <= max_stride) { return 0 }
  if layer == 0 {
    sample_pick(cell, spelled.sample_size, left)
  } else {
    reading_pick(cell, spelled.shape, left)
  }
}

spec fn fits(spelled: Spelling, layer: Int, stride: Int) -> Bool {
  stride
    > if layer == 0 {
      spelled.sample_size
    } else {
      spelled.shape.digits + Int(spelled.shape.places > 0)
    }
}

spec fn is_template(template: [u8], spelled: Spelling, layer: Int, stride: Int) -> Bool {
  opaque
  if fits(spelled, layer, stride) {
    every cell in 0..cells_at_once, left in 1..stride + 1 {
      template.get((cell + 1) * stride - left) is some(byte)
        and byte == pick_of(spelled, layer, cell, left)
    }
  }
}

// A cell has what its template picks from the digits of its own well.
spec fn is_picked(rows: [u8], spelled: Spelling, stride: Int, cell: Int) -> Bool {
  (start, layer) = (cell_at(cell, stride), cell / 12 % 2)
  first_well = cell / 24 * 12 + cell % 12 - cell % 4
  if fits(spelled, layer, stride) {
    0 <= start <= rows.size - stride and every at in start..start + stride {
      rows[at] == picked(
        pick_of(spelled, layer, cell % 4, start + stride - at),
        spelled.digits,
        first_well * well_bytes,
      )
    }
  }
}

fn has_sample_picks(template: [u8; vector_bytes], stride: Size, size: spelling.SampleSize) -> Bool {
  size >= stride or every cell in 0..cells_at_once, left in 1..stride + 1 {
    template[(cell + 1) * stride - left] == sample_pick(cell, size, left)
  }
}

fn has_reading_picks(template: [u8; vector_bytes], stride: Size, shape: Shape) -> Bool {
  shape.places >= shape.digits
    or shape.size() >= stride
    or every cell in 0..cells_at_once, left in 1..stride + 1 {
      template[(cell + 1) * stride - left] == reading_pick(cell, shape, left)
    }
}

fn are_sample_templates(made: [[u8; vector_bytes]]) -> Bool {
  every stride in 0..max_vector_stride + 1, size in 1..max_sample_digits + 1 {
    has_sample_picks(made[stride * max_sample_digits + size - 1], stride, size)
  }
}

fn are_reading_templates(made: [[u8; vector_bytes]]) -> Bool {
  every stride in 0..max_vector_stride + 1, index in 0..shape_count {
    has_reading_picks(made[stride * shape_count + index], stride, Shape.at(index))
  }
}

fn is_heading(text: [u8; 256], stride: Size) -> Bool {
  text[0] == ' '
    and text[1] == ' '
    and text[2 + 12 * stride] == '\n'
    and every column in 0..12, at in 2 + column * stride..2 + column * stride + stride {
      left = 2 + column * stride + stride - at
      Int(text[at])
        == if left == 1 {
          '0' + (column + 1) % 10
        } else if left == 2 and column >= 9 {
          '1'
        } else {
          ' '
        }
    }
}

fn are_headings(made: [[u8; 256]]) -> Bool {
  every stride in min_width + 1..max_stride + 1 { is_heading(made[stride], stride) }
}

// The build checks each table against its type, and proofs rely on that.
type SampleTemplates = List<[u8; vector_bytes]> where are_sample_templates(it)
type ReadingTemplates = List<[u8; vector_bytes]> where are_reading_templates(it)
type Headings = List<[u8; 256]> where are_headings(it)

proof fn templates_are_picks(spelled: Spelling, stride: Stride) {
  require stride <= max_vector_stride

  spec samples = sample_templates[stride * max_sample_digits + spelled.sample_size - 1]
  spec values = reading_templates[stride * shape_count + spelled.shape.index()]
  claim is_template(samples, spelled, 0, stride) and is_template(values, spelled, 1, stride)
}

proof fn four_cells_are_picked(
  before: [u8],
  rows: [u8],
  spelled: Spelling,
  stride: Stride,
  template: [u8; vector_bytes],
  row: Int,
  layer: Layer,
  block: Int,
  start: Int,
) {
  spec (first, first_well) = ((row * 2 + layer) * 12 + block * 4, row * 12 + block * 4)

  require 0 <= row < source_rows,
    0 <= block < 3,
    stride <= max_vector_stride,
    is_template(template, spelled, layer, stride)
  require start == (row * 2 + layer) * (12 * stride + 3) + 2 + block * 4 * stride,
    0 <= start <= rows.size - vector_bytes
  require is_same_outside(before, rows, start, rows.size),
    every cell in 0..first { is_picked(before, spelled, stride, cell) }
  require every k in 0..vector_bytes {
    if template[k] < 128 + vector_bytes {
      rows[start..][k] == picked(template[k], spelled.digits[first_well * well_bytes..], 0)
    }
  }

  claim every cell in 0..first + 4 { is_picked(rows, spelled, stride, cell) }

  prove every cell in first..first + 4 { cell_at(cell, stride) == start + cell % 4 * stride } by {
    cases stride
  }
}

proof fn usual_cells_are_drawn(
  rows: [u8],
  contents: Grid,
  readings: Grid,
  spelled: Spelling,
  stride: Stride,
) {
  spec labels = labels_of(contents, readings)

  require spelled.spells(contents, readings), every label in labels { label.size < stride }
  require every cell in 0..cell_count { is_picked(rows, spelled, stride, cell) }

  claim has_cells(rows, stride, labels, spelled.odd_samples, spelled.odd_readings) by {
    prove every cell, label in labels {
      left = if cell / 12 % 2 == 0 { spelled.odd_samples } else { spelled.odd_readings }
      left.includes(cell / 24 * 12 + cell % 12) or shows(rows, cell_at(cell, stride), stride, label)
    } by {
      well = cell / 24 * 12 + cell % 12
      labels_are_the_wells(contents, readings, well)

      // Each vector draws four cells, from the digits of the first one's well on.
      if cell / 12 % 2 == 0 {
        spelled.gives_sample(contents, readings, well - cell % 4, well)
      } else {
        spelled.gives_reading(contents, readings, well - cell % 4, well)
      }
    }
  }
}

proof fn cells_join(rows: [u8], start: Int, stride: Stride, labels: [[u8]]) {
  require 0 <= start <= rows.size,
    every column, label in labels {
      label.size <= stride and shows(rows, start + column * stride, stride, label)
    }

  claim start + labels.size * stride <= rows.size
    and rows[start..start + labels.size * stride] == cells_text(labels, stride)

  if labels.last() is some(last) { cells_join(rows, start, stride, labels[..labels.size - 1]) }
}

proof fn headings_are_lines(stride: Stride) {
  claim headings[stride][..12 * stride + 3] == heading_text(stride)

  (text, labels) = (headings[stride], range_list(1, 13).map(column => whole_text(column)))
  prove is_heading(text, stride)
  prove every column, label in labels {
    label.size <= stride and shows(text, 2 + column * stride, stride, label)
  } by {
    prove label.size == 1 + Int(column >= 9) and right_aligned(label, 1) == '0' + (column + 1) % 10
    prove column < 9 or right_aligned(label, 2) == '1'
  }

  cells_join(text, 2, stride, labels)
}

proof fn lines_join(rows: [u8], stride: Stride, labels: [[u8]], count: Int) {
  require 0 <= count <= 16, labels.size == cell_count, has_margins(rows, stride, source_rows)
  require every cell, label in labels {
    label.size <= stride and shows(rows, cell_at(cell, stride), stride, label)
  }

  claim 0 <= line_at(count, stride) <= rows.size
    and rows[..line_at(count, stride)]
      == range_list(0, count).flat_map(line => line_text(labels, stride, line))

  if count == 0 { return }

  (line, start) = (count - 1, line_at(count - 1, stride))
  own = labels[line * 12..line * 12 + 12]
  lines_join(rows, stride, labels, line)

  cells_join(rows, start + 2, stride, own)
}

proof fn grid_is_drawn(room: [u8], contents: Grid, readings: Grid, stride: Stride) {
  spec (labels, size) = (labels_of(contents, readings), 12 * stride + 3)

  require is_width(labels, stride - 1), room.size >= 17 * size, room[..size] == heading_text(stride)
  require has_margins(room[size..], stride, source_rows),
    has_cells(room[size..], stride, labels, WellSet {}, WellSet {})

  claim room[..17 * size] == grid_text(contents, readings)

  lines_join(room[size..], stride, labels, 16)
}
