// Draws a released 96-well tray, with each reading below its sample.
part drawing_rules

import ./geometry { source_columns, source_rows, source_wells }
import ./numerals { is_reading, reading_text, right_aligned, whole_text }
import ./output { Output, put }
import ./reading
import ./shuffle { Grid }
import ./source { WellIndex, content_of, control_lane, empty_lane }
import ./spelling {
  Shape, Spelling, max_sample_digits, picked, reading_pick, sample_pick, shape_count, well_bytes,
}
import ./wells { WellSet }

pub const min_width = 2
pub const row_name_width = 2
pub const empty_label = "."
pub const control_label = "ctrl"
const missing_label = "none"

// A cell's size, with the space before it. The longest reading has "-0." and 17 places.
const max_stride = 21
type Stride = Int where min_width < it <= max_stride

fn line_size(stride: Stride) -> Size { row_name_width + source_columns * stride + 1 }

// One vector draws four cells.
const vector_bytes = 64
const cells_at_once = 4
const max_vector_stride = vector_bytes / cells_at_once

// These are indexed by the stride, and then by the sample number's size or the reading's shape.
const sample_templates: SampleTemplates =
  templates(max_sample_digits, (well, kind) => spelling.sample_template(well, kind + 1))

const reading_templates: ReadingTemplates =
  templates(shape_count, (well, kind) => spelling.reading_template(well, Shape.at(kind)))

fn templates(kinds: Size, cell: fn(Size, Size) -> List<u8>) -> List<[u8; vector_bytes]> {
  List.filled_by((max_vector_stride + 1) * kinds, index => {
    stride = index / kinds
    var template = [u8(' '); vector_bytes]
    for well in 0..cells_at_once {
      text = cell(well, index % kinds)
      if text.size < stride { end_with(text, edit template[..(well + 1) * stride]) }
    }

    template
  })
}

// The line of column numbers for each stride.
const headings: Headings = List.filled_by(max_stride + 1, stride => {
  numbers = List.filled_by(source_columns, column => "{column + 1}".pad_start(stride))
  spelling.padded<256>("{" ".repeat(row_name_width)}{numbers.join("")}\n")
})

pub simd fn add_grid(contents: Grid, readings: Grid, spelled: Spelling, edit out: Output) {
  proved require spelled.spells(contents, readings)
  claim out.written() == (old out).written() + grid_text(contents, readings)

  stride: Stride = width(contents, readings, spelled) + 1
  size = (1 + 2 * source_rows) * line_size(stride)
  out.add_with(size + vector_bytes, (edit room) => {
    draw_grid(contents, readings, spelled, stride, edit room)
    size
  })
}

inline fn draw_grid(
  contents: Grid,
  readings: Grid,
  spelled: Spelling,
  stride: Stride,
  edit room: [u8],
) {
  require room.size >= (1 + 2 * source_rows) * line_size(stride) + vector_bytes
  proved require spelled.spells(contents, readings)
    and is_width(labels_of(contents, readings), stride - 1)
  claim room[..(1 + 2 * source_rows) * line_size(stride)] == grid_text(contents, readings)

  _ = put(edit room, 0, headings[stride])
  proof headings_are_lines(stride)
  draw_rows(contents, readings, spelled, stride, edit room[line_size(stride)..])
  proof grid_is_drawn(room, contents, readings, stride)
}

inline fn draw_rows(
  contents: Grid,
  readings: Grid,
  spelled: Spelling,
  stride: Stride,
  edit rows: [u8],
) {
  require rows.size >= 2 * source_rows * line_size(stride) + vector_bytes

  spec labels = labels_of(contents, readings)
  proved require spelled.spells(contents, readings) and is_width(labels, stride - 1)
  claim has_margins(rows, stride, source_rows)
    and has_cells(rows, stride, labels, WellSet {}, WellSet {})

  var odd_samples = wells.all, odd_readings = wells.all
  proof wells.all_are_included()

  if stride <= max_vector_stride {
    draw_cells(spelled, stride, edit rows)
    (odd_samples, odd_readings) = (spelled.odd_samples, spelled.odd_readings)
    proof usual_cells_are_drawn(rows, contents, readings, spelled, stride)
  }

  draw_margins(stride, edit rows)
  loop {
    invariant has_margins(rows, stride, source_rows)
      and has_cells(rows, stride, labels, odd_samples, odd_readings)

    spec before = rows
    well = odd_samples.take_first() else break
    proof labels_are_the_wells(contents, readings, well)
    draw_sample(contents[well], edit rows[cell_start(well, 0, stride)..][..stride])
    proof one_cell_is_drawn(before, rows, stride, labels, well, 0)
  }

  loop {
    invariant has_margins(rows, stride, source_rows)
      and has_cells(rows, stride, labels, WellSet {}, odd_readings)

    spec before = rows
    well = odd_readings.take_first() else break
    proof labels_are_the_wells(contents, readings, well)
    draw_reading(contents[well], readings[well], edit rows[cell_start(well, 1, stride)..][..stride])
    proof one_cell_is_drawn(before, rows, stride, labels, well, 1)
  }
}

inline fn width(contents: Grid, readings: Grid, spelled: Spelling) -> Size {
  proved require spelled.spells(contents, readings)
  claim is_width(labels_of(contents, readings), result)

  widest = max(
    widest_sample(contents, proof_only(readings), spelled),
    widest_reading(contents, readings, spelled),
  )
  proof widths_are_of_labels(contents, readings, widest)
  widest
}

inline fn widest_sample(contents: Grid, readings: ProofOnly<Grid>, spelled: Spelling) -> Size {
  proved require spelled.spells(contents, readings)
  claim result >= min_width
    and every well in 0..source_wells { sample_label(contents[well]).size <= result }
  claim result == min_width
    or any well in 0..source_wells { sample_label(contents[well]).size == result }

  var widest = min_width, odd = spelled.odd_samples
  if not odd.is_all() { widest = max(widest, spelled.sample_size) }

  loop {
    invariant widest >= min_width and every well in 0..source_wells {
      odd.includes(well) or sample_label(contents[well]).size <= widest
    }

    next = odd.take_first() else return widest
    widest = max(widest, sample_size(contents[next]))
  }
}

inline fn widest_reading(contents: Grid, readings: Grid, spelled: Spelling) -> Size {
  proved require spelled.spells(contents, readings)
  claim result >= min_width and every well in 0..source_wells {
    reading_label(contents[well], readings[well]).size <= result
  }

  claim result == min_width
    or any well in 0..source_wells { reading_label(contents[well], readings[well]).size == result }

  var widest = min_width, odd = spelled.odd_readings
  if not odd.is_all() { widest = max(widest, spelled.shape.size()) }
  prove every well in 0..source_wells {
    odd.includes(well) or reading_label(contents[well], readings[well]).size == spelled.shape.size()
  }

  loop {
    invariant widest >= min_width and every well in 0..source_wells {
      odd.includes(well) or reading_label(contents[well], readings[well]).size <= widest
    }

    next = odd.take_first() else return widest
    widest = max(widest, reading_size(contents[next], readings[next]))
  }
}

// Each row of wells has a line of samples, which is layer 0, and a line of readings.
fn cell_start(well: WellIndex, layer: Layer, stride: Stride) -> Size {
  claim result == cell_at(cell_of(well, layer), stride)

  line = well / source_columns * 2 + layer
  line * line_size(stride) + row_name_width + well % source_columns * stride
}

type Layer = Int where 0 <= it < 2

// Each store runs on into the cells after it, so they're drawn in order.
inline fn draw_cells(spelled: Spelling, stride: Stride, edit rows: [u8]) {
  require stride <= max_vector_stride,
    rows.size >= 2 * source_rows * line_size(stride) + vector_bytes
  claim every cell in 0..cell_count { is_picked(rows, spelled, stride, cell) }

  var layers = [[u8(0); vector_bytes]; 2]
  layers[0] = sample_templates[stride * max_sample_digits + spelled.sample_size - 1]
  layers[1] = reading_templates[stride * shape_count + spelled.shape.index()]
  proof templates_are_picks(spelled, stride)
  for row in 0..source_rows {
    for layer in 0..2 {
      for block in 0..source_columns / cells_at_once {
        spec before = rows
        well = row * source_columns + block * cells_at_once
        at = (row * 2 + layer) * line_size(stride) + row_name_width + block * cells_at_once * stride
        spelling.fill_in<vector_bytes, vector_bytes>(
          layers[layer],
          spelled.digits[well * well_bytes..],
          edit rows[at..],
        )
        proof four_cells_are_picked(
          before,
          rows,
          spelled,
          stride,
          layers[layer],
          row,
          layer,
          block,
          at,
        )
      }
    }
  }
}

inline fn draw_margins(stride: Stride, edit rows: [u8]) {
  require rows.size >= 2 * source_rows * line_size(stride)
  claim has_margins(rows, stride, source_rows) and has_same_cells(old rows, rows, stride)

  line = line_size(stride)
  for row in 0..source_rows {
    spec before = rows
    edit lines = rows[row * 2 * line..][..2 * line]
    _ = put(edit lines, 0, [u8('A' + row), ' '])
    _ = put(edit lines, line - 1, "\n  ")
    lines[2 * line - 1] = '\n'
    proof two_margins_are_drawn(before, rows, stride, row)
  }
}

fn sample_size(content: Int) -> Size {
  claim result == sample_label(content).size

  match content_of(content) {
    :empty => empty_label.size
    :control => control_label.size
    :sample(number) => reading.digit_count(number)
  }
}

inline fn reading_size(content: Int, lane: Int) -> Size {
  claim result == reading_label(content, lane).size

  if content == empty_lane { return empty_label.size }
  reading.from_lane(lane)?.size() else missing_label.size
}

inline fn draw_sample(content: Int, edit cell: [u8]) {
  proved require sample_label(content).size <= cell.size
  claim shows(cell, 0, cell.size, sample_label(content))

  cell.fill(' ')
  match content_of(content) {
    :empty => end_with(empty_label, edit cell)
    :control => end_with(control_label, edit cell)
    :sample(number) => _ = reading.write_digits(number, edit cell.last_items(sample_size(content)))
  }
}

// What the instrument reads in an empty well belongs to no sample.
fn draw_reading(content: Int, lane: Int, edit cell: [u8]) {
  proved require reading_label(content, lane).size <= cell.size
  claim shows(cell, 0, cell.size, reading_label(content, lane))

  cell.fill(' ')
  if content == empty_lane {
    end_with(empty_label, edit cell)
  } else if reading.from_lane(lane) is some(got) {
    got.write(edit cell.last_items(got.size()))
  } else {
    end_with(missing_label, edit cell)
  }
}

inline fn end_with(text: [u8], edit cell: [u8]) { cell[cell.size - text.size..].copy_from(text) }
