// Lists the report as CSV, with a row for each filled well, for another program to import.
//
// A row's head says where the well is, and its tail has the sample, reading, status and reason.
part export_rules

import csv
import ./batch { Scan }
import ./display
import ./geometry { Format, Pattern, Well, source_wells, well_label }
import ./names { Names }
import ./numerals { is_reading, reading_text, right_aligned, whole_text }
import ./output { Output, put }
import ./reading
import ./review { Outcome, Reason }
import ./shuffle { Grid }
import ./source { WellIndex, control_lane, empty_lane }
import ./spelling {
  Shape, Spelling, max_sample_digits, padded, picked, reading_pick, sample_pick, shape_count,
  well_bytes,
}

pub const heading = "origin,read_tray,read_well,tray,well,sample,reading,status,reason\n"

// A batch's name as it starts a row. A line number goes between the two parts.
pub type Origin { before: Text, after: Text }

pub fn Origin.new(file_name: Str) -> Origin {
  match quoted("{file_name}:").strip_suffix("\"") {
    some(open) => Origin { before: open, after: "\"" }
    none => Origin { before: "{file_name}:", after: "" }
  }
}

fn quoted(cell: Str) -> Text {
  var writer = csv.Writer.for_programs(',', line_ending: :lf)
  writer.write_cell(cell)
  writer.end_row()
  writer.take_text().trim_suffix("\n")
}

// A well's name between commas, as it would be loaded from memory, with its size in the top bits.
type WellCell = u64

fn well_cells(pattern: Pattern) -> [WellCell; source_wells] {
  var cells = [u64(0); source_wells]
  for well in 0..source_wells {
    text = ",{pattern.place(Format.wells96.well_at(well)).name()},"
    cells[well] = text.bytes.load_le64_padded() | (u64(text.size) << 61)
  }

  cells
}

// Where each well of a 96-well tray ends up, by the format and the slot that it's in.
const placed_wells: PlacedWells =
  Format.all.map(format => List.filled_by(format.slots(), slot => well_cells(format.pattern(slot))))

const own_wells: OwnWells = well_cells(Format.wells96.pattern(0))

// The tail of a released sample, by its number's size and then its reading's shape.
const tail_bytes = 32
const released_status = ",released,\n"

const tail_templates: TailTemplates = List.filled_by(max_sample_digits * shape_count, index => {
  sample = spelling.sample_template(0, index / shape_count + 1)
  value = spelling.reading_template(0, Shape.at(index % shape_count))
  padded<tail_bytes>(concat([sample, ",", value, released_status]))
})

// The room for a row, apart from its names and its reason, and for the vectors that reach past it.
const row_bytes = 64
const spare_bytes = 512

// What the heads of one tray's rows share. `lead` has the origin and the tray that was read.
type Head { lead: [u8], name: [u8], read_wells: [WellCell], pattern: ProofOnly<Pattern> }
  where read_wells.size == source_wells
  claim are_cells_of(@read_wells, @pattern)

pub fn rows(
  known: Names,
  scan: Scan,
  origin: Origin,
  outcomes: [Outcome],
  edit spelled: Spelling,
  edit out: Output,
) {
  proved require every outcome in outcomes { outcome.pattern.stride == scan.tray.format.scale }
  claim out.written() == (old out).written() + rows_text(known, scan, origin, outcomes)

  lead = concat([origin.before, "{scan.line_number}", origin.after, ",", known.text(scan.tray.id)])
  for done, outcome in outcomes {
    invariant out.written()
      == (old out).written() + rows_text(known, scan, origin, outcomes[..done])

    read_wells = placed_wells[Int(scan.tray.format)][outcome.pattern.slot()]
    proof wells_are_placed(scan.tray.format, outcome.pattern)
    head = Head {
      lead,
      name: known.text(outcome.source.id),
      read_wells,
      pattern: proof_only(outcome.pattern),
    }

    if lead.size <= 32 and head.name.size <= 8 {
      add_tray<32, 8>(known, head, outcome, edit spelled, edit out)
    } else if lead.size <= 64 and head.name.size <= 16 {
      add_tray<64, 16>(known, head, outcome, edit spelled, edit out)
    } else {
      add_tray<long_lead, 32>(known, head, outcome, edit spelled, edit out)
    }
  }
}

// The lead and the name are stored as vectors of `n` and `m` bytes. Only with this `n` may they be
// longer than that.
const long_lead = 128

simd fn add_tray<n, m>(
  known: Names,
  head: Head,
  outcome: Outcome,
  edit spelled: Spelling,
  edit out: Output,
) {
  require n == long_lead or (head.lead.size <= n and head.name.size <= m)
  proved require head.pattern == outcome.pattern
  claim out.written() == (old out).written() + tray_text(known, head.lead, head.name, outcome)

  contents = outcome.source.contents
  (lead, name) = (padded<n>(head.lead.first_items(n)), padded<m>(head.name.first_items(m)))
  most = source_wells * (head.lead.size + head.name.size + row_bytes) + spare_bytes
  match outcome.verdict {
    :withheld(reason) => {
      ending = ",,withheld,{reason_cell(known, reason) else panic("every reason has words")}\n"
      out.add_with(most + source_wells * ending.size, (edit room) => {
        put_withheld(head, lead, name, contents, ending, edit room)
      })
    }
    :released(readings) => {
      spelled.spell(contents, readings)
      out.add_with(
        most,
        (edit room) => put_released(head, lead, name, spelled, contents, readings, edit room),
      )
    }
  }
}

// It's optional so that a spec function may call it.
fn reason_cell(known: Names, reason: Reason) -> Text? { quoted(display.explain(known, reason)) }

// This and the functions below it return where what they wrote ends.
inline fn put_withheld<n, m>(
  head: Head,
  lead: [u8; n],
  name: [u8; m],
  contents: Grid,
  ending: [u8],
  edit room: [u8],
) -> Size {
  proved require head.fits(lead, name)
  claim result <= room.size
    and room[..result]
      == withheld_rows(head.lead, head.name, head.pattern, contents, ending, source_wells)

  var at: Size = 0
  for well, content in contents {
    if content == empty_lane { continue }
    at = put_sample(head, lead, name, well, content, edit room, at)
    at = put(edit room, at, ending)
  }

  at
}

inline fn put_released<n, m>(
  head: Head,
  lead: [u8; n],
  name: [u8; m],
  spelled: Spelling,
  contents: Grid,
  readings: Grid,
  edit room: [u8],
) -> Size {
  proved require head.fits(lead, name) and spelled.spells(contents, readings)
  claim result <= room.size
    and room[..result]
      == released_rows(head.lead, head.name, head.pattern, contents, readings, source_wells)

  var at: Size = 0, next: Size = 0, odd = spelled.odd_samples.union(spelled.odd_readings)
  loop {
    invariant next <= source_wells and at <= room.size
    invariant every well in 0..source_wells {
      odd.includes(well)
        == (well >= next
          and (spelled.odd_samples.includes(well) or spelled.odd_readings.includes(well)))
    }

    first_odd = odd.take_first()
    end = first_odd else source_wells
    if next < end {
      at = put_regular(
        head,
        lead,
        name,
        spelled,
        proof_only(contents),
        proof_only(readings),
        next,
        end,
        edit room,
        at,
      )
    }

    well = first_odd else return at
    next = well + 1
    if contents[well] == empty_lane { continue }
    at = put_sample(head, lead, name, well, contents[well], edit room, at)
    at = put_reading_and_status(edit room, at, readings[well])
  }
}

// Writes the rows of a run of released wells, none of which is odd.
simd fn put_regular<n, m>(
  head: Head,
  lead: [u8; n],
  name: [u8; m],
  spelled: Spelling,
  contents: ProofOnly<Grid>,
  readings: ProofOnly<Grid>,
  first: Size,
  end: Size,
  edit room: [u8],
  start: Size,
) -> Size {
  require first <= end <= source_wells, start <= room.size
  require n == long_lead or (head.lead.size <= n and head.name.size <= m)
  proved require head.fits(lead, name) and spelled.spells(contents, readings)
  proved require every well in first..end {
    not spelled.odd_samples.includes(well) and not spelled.odd_readings.includes(well)
  }

  proved require room[..start]
    == released_rows(head.lead, head.name, head.pattern, contents, readings, first)
  claim result <= room.size
    and room[..result] == released_rows(head.lead, head.name, head.pattern, contents, readings, end)

  template = tail_templates[(spelled.sample_size - 1) * shape_count + spelled.shape.index()]
  tail_size = spelled.sample_size + 1 + spelled.shape.size() + released_status.size
  var at = start
  for well in first..end {
    edit row = room[at..][..if n == long_lead { room.size - at } else { spare_bytes }]
    tail = put_head(head, lead, name, well, edit row)
    digits = spelled.digits[well * well_bytes..]
    spelling.fill_in<tail_bytes, well_bytes>(template, digits, edit row[tail..])
    proof tail_is_as_spelled(spelled, contents, readings, well, template, row[tail..], tail_size)
    at += tail + tail_size
  }

  at
}

inline fn put_head<n, m>(
  head: Head,
  lead: [u8; n],
  name: [u8; m],
  well: WellIndex,
  edit row: [u8],
) -> Size {
  proved require head.fits(lead, name)
  claim result <= row.size and row[..result] == head_text(head.lead, head.name, head.pattern, well)

  for k in 0..n { row[k] = lead[k] }
  if n == long_lead and head.lead.size > n { _ = put(edit row, 0, head.lead) }
  prove head.lead.size <= row.size and row[..head.lead.size] == head.lead
  name_at = put_well(edit row, head.lead.size, head.read_wells[well])
  _ = put(edit row, name_at, name)
  if n == long_lead and head.name.size > m { _ = put(edit row, name_at, head.name) }
  put_well(edit row, name_at + head.name.size, own_wells[well])
}

inline fn put_well(edit row: [u8], at: Size, cell: WellCell) -> Size {
  claim result <= row.size and row[..result] == (old row)[..at] + cell_text(cell)

  row.store_le64(at, cell)
  at + Int(cell >> 61)
}

// Writes a row as far as the end of its sample.
inline fn put_sample<n, m>(
  head: Head,
  lead: [u8; n],
  name: [u8; m],
  well: WellIndex,
  content: Int,
  edit room: [u8],
  start: Size,
) -> Size {
  proved require head.fits(lead, name)
  claim result <= room.size
    and room[..result]
      == (old room)[..start]
        + head_text(head.lead, head.name, head.pattern, well)
        + sample_text(content)

  at = start + put_head(head, lead, name, well, edit room[start..])
  if content == control_lane { return put(edit room, at, "control") }
  end = at + reading.digit_count(content)
  _ = reading.write_digits(content, edit room[at..end])
  end
}

inline fn put_reading_and_status(edit room: [u8], at: Size, lane: Int) -> Size {
  claim result <= room.size and room[..result] == (old room)[..at] + reading_and_status_text(lane)

  got = reading.from_lane(lane) else return put(edit room, at, ",,no reading,\n")
  start = put(edit room, at, ",")
  got.write(edit room[start..start + got.size()])
  put(edit room, start + got.size(), released_status)
}
