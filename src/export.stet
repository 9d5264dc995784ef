// Lists results as CSV, with a row for each filled well, for another program to import.
//
// A row's head says where the well is, and its tail has the sample, reading, status and reason.
import csv
import ./batch { Scan }
import ./display
import ./geometry { Format, Pattern, source_wells }
import ./names { Names }
import ./output { Output, put }
import ./reading
import ./review { Outcome }
import ./source { WellIndex, control_lane, empty_lane }
import ./spelling { Shape, Spelling, max_sample_digits, padded, shape_count, well_bytes }

pub const heading = "origin,read_tray,read_well,tray,well,sample,reading,status,reason\n"

// A batch's name as it starts a row. A line number goes between the two parts.
pub type Origin { before: Text, after: Text }

pub fn Origin.new(file_name: Str) -> Origin {
  match quoted("{file_name}:").strip_suffix("\"") {
    some(open) => Origin { before: open, after: "\"" }
    none => Origin { before: "{file_name}:", after: "" }
  }
}

fn quoted(cell: Str) -> Text {
  var writer = csv.Writer.for_programs(',', line_ending: :lf)
  writer.write_cell(cell)
  writer.end_row()
  writer.take_text().trim_suffix("\n")
}

// A well's name between commas, as it would be loaded from memory, with its size in the top bits.
type WellCell = u64

fn well_cells(pattern: Pattern) -> [WellCell; source_wells] {
  var cells = [u64(0); source_wells]
  for well in 0..source_wells {
    text = ",{pattern.place(Format.wells96.well_at(well)).name()},"
    cells[well] = text.bytes.load_le64_padded() | (u64(text.size) << 61)
  }

  cells
}

// Where each well of a 96-well tray ends up, by the format and the slot that it's in.
const placed_wells: List<List<[WellCell; source_wells]>> =
  Format.all.map(format => List.filled_by(format.slots(), slot => well_cells(format.pattern(slot))))

const own_wells: [WellCell; source_wells] = well_cells(Format.wells96.pattern(0))

// The tail of a released sample, by its number's size and then its reading's shape.
const tail_bytes = 32
const released_status = ",released,\n"

const tail_templates: List<[u8; tail_bytes]> = List.filled_by(
  max_sample_digits * shape_count,
  index => {
    sample = spelling.sample_template(0, index / shape_count + 1)
    value = spelling.reading_template(0, Shape.at(index % shape_count))
    padded<tail_bytes>(concat([sample, ",", value, released_status]))
  },
)

// The room for a row, apart from its names and its reason, and for the vectors that reach past it.
const row_bytes = 64
const spare_bytes = 512

// What the heads of one tray's rows share. `lead` has the origin and the tray that was read.
data Head { lead: [u8], name: [u8], read_wells: [WellCell] } where read_wells.size == source_wells

pub fn rows(
  known: Names,
  scan: Scan,
  origin: Origin,
  outcomes: [Outcome],
  edit spelled: Spelling,
  edit out: Output,
) {
  lead = concat([origin.before, "{scan.line_number}", origin.after, ",", known.text(scan.tray.id)])
  for outcome in outcomes {
    read_wells = placed_wells[Int(scan.tray.format)][outcome.pattern.slot()]
    head = Head { lead, name: known.text(outcome.source.id), read_wells }
    if lead.size <= 32 and head.name.size <= 8 {
      add_tray<32, 8>(known, head, outcome, edit spelled, edit out)
    } else if lead.size <= 64 and head.name.size <= 16 {
      add_tray<64, 16>(known, head, outcome, edit spelled, edit out)
    } else {
      add_tray<long_lead, 32>(known, head, outcome, edit spelled, edit out)
    }
  }
}

// The lead and the name are stored as vectors of `n` and `m` bytes. Only with this `n` may they be
// longer than that.
const long_lead = 128

simd fn add_tray<n, m>(
  known: Names,
  head: Head,
  outcome: Outcome,
  edit spelled: Spelling,
  edit out: Output,
) {
  contents = outcome.source.contents
  (lead, name) = (padded<n>(head.lead.first_items(n)), padded<m>(head.name.first_items(m)))
  most = source_wells * (head.lead.size + head.name.size + row_bytes) + spare_bytes
  match outcome.verdict {
    :withheld(reason) => {
      ending = ",,withheld,{quoted(display.explain(known, reason))}\n"
      out.add_with(most + source_wells * ending.size, (edit room) => {
        var at: Size = 0
        for well, content in contents {
          if content == empty_lane { continue }
          at += put_head(head, lead, name, well, edit room[at..])
          at = put(edit room, put_sample(edit room, at, content), ending)
        }

        at
      })
    }
    :released(readings) => {
      spelled.spell(contents, readings)
      out.add_with(most, (edit room) => {
        var at: Size = 0, next: Size = 0
        spelled.odd_samples.union(spelled.odd_readings).each(well => {
          if next < well {
            at += put_regular(head, lead, name, spelled, next, well, edit room[at..])
          }

          next = well + 1
          if contents[well] == empty_lane { return }
          at += put_head(head, lead, name, well, edit room[at..])
          at = put_result(edit room, put_sample(edit room, at, contents[well]), readings[well])
        })

        at + put_regular(head, lead, name, spelled, next, source_wells, edit room[at..])
      })
    }
  }
}

// Writes the rows of a run of released wells, none of which is odd, and returns their size.
simd fn put_regular<n, m>(
  head: Head,
  lead: [u8; n],
  name: [u8; m],
  spelled: Spelling,
  first: Size,
  end: Size,
  edit room: [u8],
) -> Size {
  require end <= source_wells
  require n == long_lead or (head.lead.size <= n and head.name.size <= m)

  template = tail_templates[(spelled.sample_size - 1) * shape_count + spelled.shape.index()]
  tail_size = spelled.sample_size + 1 + spelled.shape.size() + released_status.size
  var at: Size = 0
  for well in first..end {
    edit row = room[at..][..if n == long_lead { room.size - at } else { spare_bytes }]
    tail = put_head(head, lead, name, well, edit row)
    digits = spelled.digits[well * well_bytes..]
    spelling.fill_in<tail_bytes, well_bytes>(template, digits, edit row[tail..])
    at += tail + tail_size
  }

  at
}

inline fn put_head<n, m>(
  head: Head,
  lead: [u8; n],
  name: [u8; m],
  well: WellIndex,
  edit row: [u8],
) -> Size {
  for k in 0..n { row[k] = lead[k] }
  if n == long_lead and head.lead.size > n { _ = put(edit row, 0, head.lead) }
  name_at = put_well(edit row, head.lead.size, head.read_wells[well])
  _ = put(edit row, name_at, name)
  if n == long_lead and head.name.size > m { _ = put(edit row, name_at, head.name) }
  put_well(edit row, name_at + head.name.size, own_wells[well])
}

inline fn put_well(edit row: [u8], at: Size, cell: WellCell) -> Size {
  row.store_le64(at, cell)
  at + Int(cell >> 61)
}

inline fn put_sample(edit room: [u8], at: Size, content: Int) -> Size {
  if content == control_lane { return put(edit room, at, "control") }
  end = at + reading.digit_count(content)
  _ = reading.write_digits(content, edit room[at..end])
  end
}

inline fn put_result(edit room: [u8], at: Size, lane: Int) -> Size {
  got = reading.from_lane(lane) else return put(edit room, at, ",,no reading,\n")
  start = put(edit room, at, ",")
  got.write(edit room[start..start + got.size()])
  put(edit room, start + got.size(), released_status)
}
