// Lists results as CSV, with a row for each filled well, for another program to import.
import csv
import ./display
import ./geometry { Format }
import ./reading
import ./review { Outcome }
import ./source { content_of }
import ./tray { Tray }

pub const heading = "origin,read_tray,read_well,tray,well,sample,reading,status,reason\n"

pub fn rows(scanned: Tray, origin: Str, outcome: Outcome) -> Text {
  reason = if outcome.verdict is :withheld(why) { display.explain(why) } else { "" }
  var writer = csv.Writer.for_programs(',', line_ending: :lf)
  for index, lane in outcome.source.contents {
    sample: Text = match content_of(lane) {
      :empty => continue
      :control => "control"
      :sample(number) => "{number}"
    }

    (value, status): (Text, Str) = match outcome.verdict {
      :withheld(_) => ("", "withheld")
      :released(readings) => match reading.from_lane(readings[index]) {
        some(got) => (got.text(), "released")
        none => ("", "no reading")
      }
    }

    well = Format.wells96.well_at(index)
    writer.write_cell(origin)
    writer.write_cell(scanned.name)
    writer.write_cell(outcome.pattern.place(well).name())
    writer.write_cell(outcome.source.name)
    writer.write_cell(well.name())
    writer.write_cell(sample)
    writer.write_cell(value)
    writer.write_cell(status)
    writer.write_cell(reason)
    writer.end_row()
  }

  writer.take_text()
}
