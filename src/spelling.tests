import ./generated
import ./helpers { number, reading_of }

fn filled_in(spelled: Spelling, well: Int, template: [u8]) -> Text {
  var text = [u8(0); 16]
  fill_in<16, 16>(padded<16>(template), spelled.digits[well * well_bytes..], edit text)
  text[..template.size].utf8_lossy()
}

fn listed(set: WellSet) -> List<Int> {
  List.filled_by(source_wells, well => well).filter(well => set.has(well))
}

// Checks every well that isn't odd, and returns how many samples and readings are.
fn odd_counts(contents: Grid, readings: Grid) -> (Int, Int) {
  var spelled = Spelling.new()
  spelled.spell(contents, readings)
  (odd_samples, odd_readings) = (listed(spelled.odd_samples), listed(spelled.odd_readings))
  for well in 0..source_wells {
    sample = filled_in(spelled, well, sample_template(0, spelled.sample_size))
    expect odd_samples.has(well) or sample == "{contents[well]}"
    value = filled_in(spelled, well, reading_template(0, spelled.shape))
    expect odd_readings.has(well) or reading.from_lane(readings[well])?.text() == value
  }

  (odd_samples.size, odd_readings.size)
}

test "every group of four digits is spelled" {
  var contents = [0; source_wells], readings = [0; source_wells]
  for first in 0..10_000 by source_wells {
    for well in 0..source_wells {
      group = (first + well) % 10_000
      contents[well] = (10 + group % 32) * 100_000_000 + group * 10_000 + 9999 - group
      readings[well] = number("{group / 1000}.{(group % 1000).zero_pad(3)}").lane()
    }

    expect odd_counts(contents, readings) == (0, 0)
  }
}

test "sample numbers are odd from where their size changes" {
  change = each(powers_of_ten[2..10].list() + [1 << 32])
  var contents = [0; source_wells]
  for well in 0..source_wells { contents[well] = change - 90 + well }
  expect odd_counts(contents, [0; source_wells]) == (6, 0)
  contents.reverse()
  expect odd_counts(contents, [0; source_wells]) == (if change == 1 << 32 { 6 } else { 90 }, 0)
}

test "any well is spelled rightly or is odd" (bits: u64) {
  var contents = [0; source_wells], readings = [0; source_wells]
  for well in 0..source_wells {
    contents[well] = Int(bits >> (1 + (Int(bits % 63) + well) % 63)) - 2
    readings[well] = reading_of(generated.any_cell()).lane()
  }

  readings[Int(bits % 96)] = reading.missing_lane
  expect odd_counts(contents, readings).1 > 0
}
