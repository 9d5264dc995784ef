// Draws a released 96-well tray, with each reading below its sample.
import ./geometry { source_columns, source_rows }
import ./output { Output, put }
import ./reading
import ./shuffle { Grid }
import ./source { WellIndex, content_of, empty_lane }
import ./spelling { Shape, Spelling, max_sample_digits, shape_count, well_bytes }
import ./wells

pub const min_width = 2
pub const row_name_width = 2
pub const empty_label = "."
pub const control_label = "ctrl"
const missing_label = "none"

// A cell's size, with the space before it. The longest reading has "-0." and 17 places.
const max_stride = 21
type Stride = Int where min_width < it <= max_stride

fn line_size(stride: Stride) -> Size { row_name_width + source_columns * stride + 1 }

// One vector draws four cells.
const vector_bytes = 64
const cells_at_once = 4
const max_vector_stride = vector_bytes / cells_at_once

// These are indexed by the stride, and then by the sample number's size or the reading's shape.
const sample_templates: List<[u8; vector_bytes]> =
  templates(max_sample_digits, (well, kind) => spelling.sample_template(well, kind + 1))

const reading_templates: List<[u8; vector_bytes]> =
  templates(shape_count, (well, kind) => spelling.reading_template(well, Shape.at(kind)))

fn templates(kinds: Size, cell: fn(Size, Size) -> List<u8>) -> List<[u8; vector_bytes]> {
  List.filled_by((max_vector_stride + 1) * kinds, index => {
    stride = index / kinds
    var template = [u8(' '); vector_bytes]
    for well in 0..cells_at_once {
      text = cell(well, index % kinds)
      if text.size < stride { end_with(text, edit template[..(well + 1) * stride]) }
    }

    template
  })
}

// The line of column numbers for each stride.
const headings: List<[u8; 256]> = List.filled_by(max_stride + 1, stride => {
  numbers = List.filled_by(source_columns, column => "{column + 1}".pad_start(stride))
  spelling.padded<256>("{" ".repeat(row_name_width)}{numbers.join("")}\n")
})

pub simd fn add_grid(contents: Grid, readings: Grid, spelled: Spelling, edit out: Output) {
  stride: Stride = width(contents, readings, spelled) + 1
  size = (1 + 2 * source_rows) * line_size(stride)
  out.add_with(size + vector_bytes, (edit room) => {
    _ = put(edit room, 0, headings[stride])
    edit rows = room[line_size(stride)..]
    var odd_samples = spelled.odd_samples, odd_readings = spelled.odd_readings
    if stride <= max_vector_stride {
      draw_cells(spelled, stride, edit rows)
    } else {
      (odd_samples, odd_readings) = (wells.all, wells.all)
    }

    draw_margins(stride, edit rows)
    odd_samples.each(well => {
      draw_sample(contents[well], edit rows[cell_start(well, 0, stride)..][..stride])
    })

    odd_readings.each(well => {
      edit cell = rows[cell_start(well, 1, stride)..][..stride]
      draw_reading(contents[well], readings[well], edit cell)
    })

    size
  })
}

inline fn width(contents: Grid, readings: Grid, spelled: Spelling) -> Size {
  var widest = min_width
  if spelled.odd_samples != wells.all { widest = max(widest, spelled.sample_size) }
  if spelled.odd_readings != wells.all { widest = max(widest, spelled.shape.size()) }
  spelled.odd_samples.each(well => { widest = max(widest, sample_size(contents[well])) })
  spelled.odd_readings.each(well => {
    if contents[well] == empty_lane { return }
    widest = max(widest, reading.from_lane(readings[well])?.size() else missing_label.size)
  })

  widest
}

// Each row of wells has a line of samples, which is layer 0, and a line of readings.
fn cell_start(well: WellIndex, layer: Size, stride: Stride) -> Size {
  line = well / source_columns * 2 + layer
  line * line_size(stride) + row_name_width + well % source_columns * stride
}

// Each store runs on into the cells after it, so they're drawn in order.
inline fn draw_cells(spelled: Spelling, stride: Stride, edit rows: [u8]) {
  require rows.size >= 2 * source_rows * line_size(stride) + vector_bytes

  var layers = [[u8(0); vector_bytes]; 2]
  layers[0] = sample_templates[stride * max_sample_digits + spelled.sample_size - 1]
  layers[1] = reading_templates[stride * shape_count + spelled.shape.index()]
  for row in 0..source_rows {
    for layer in 0..2 {
      for block in 0..source_columns / cells_at_once {
        well = row * source_columns + block * cells_at_once
        at = (row * 2 + layer) * line_size(stride) + row_name_width + block * cells_at_once * stride
        spelling.fill_in<vector_bytes, vector_bytes>(
          layers[layer],
          spelled.digits[well * well_bytes..],
          edit rows[at..],
        )
      }
    }
  }
}

inline fn draw_margins(stride: Stride, edit rows: [u8]) {
  line = line_size(stride)
  for row in 0..source_rows {
    edit lines = rows.chunk(row, 2 * line)
    _ = put(edit lines, 0, [u8('A' + row), ' '])
    _ = put(edit lines, line - 1, "\n  ")
    lines[2 * line - 1] = '\n'
  }
}

fn sample_size(content: Int) -> Size {
  match content_of(content) {
    :empty => empty_label.size
    :control => control_label.size
    :sample(number) => reading.digit_count(number)
  }
}

inline fn draw_sample(content: Int, edit cell: [u8]) {
  cell.fill(' ')
  match content_of(content) {
    :empty => end_with(empty_label, edit cell)
    :control => end_with(control_label, edit cell)
    :sample(number) => _ = reading.write_digits(number, edit cell.last_items(sample_size(content)))
  }
}

// What the instrument reads in an empty well is nobody's result.
fn draw_reading(content: Int, lane: Int, edit cell: [u8]) {
  cell.fill(' ')
  if content == empty_lane {
    end_with(empty_label, edit cell)
  } else if reading.from_lane(lane) is some(got) {
    got.write(edit cell.last_items(got.size()))
  } else {
    end_with(missing_label, edit cell)
  }
}

inline fn end_with(text: [u8], edit cell: [u8]) { cell[cell.size - text.size..].copy_from(text) }
