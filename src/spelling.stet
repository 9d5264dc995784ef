// Works out the digits of a whole 96-well tray at once, in vectors.
//
// Most of a tray's sample numbers have the same size, and so do most of its readings, so one
// shuffle can put any of their digits in place. The wells that differ are called odd, and are left
// to be written one at a time.
import ./geometry { source_wells }
import ./reading { digits_shift, powers_of_ten }
import ./shuffle { Grid }
import ./source { empty_lane }
import ./wells { WellSet }

// Each well gets twelve digits for its sample number, and then four for its reading.
pub const well_bytes = 16
const sample_end = 12

// Vectors multiply 32 bits at a time, so a sample number is odd if it has more.
pub const max_sample_digits = 10
const max_reading_digits = 4

pub type SampleSize = Int where 1 <= it <= max_sample_digits

// How a reading with no sign is written.
pub data Shape {
  digits: Int where 1 <= it <= max_reading_digits,
  places: Int where 0 <= it < max_reading_digits,
}

pub const shape_count = max_reading_digits * max_reading_digits

pub fn Shape.index(self) -> Size { (@digits - 1) * max_reading_digits + @places }

pub fn Shape.at(index: Size) -> Shape {
  Shape { digits: index / max_reading_digits + 1, places: index % max_reading_digits }
}

pub fn Shape.size(self) -> Size { @digits + Int(@places > 0) }

// A template is ASCII text in which a byte of `pick + n` stands for byte n of some wells' digits.
const pick = 128

// The template of a sample number. `well` counts from the first well whose digits are picked from.
pub fn sample_template(well: Size, size: SampleSize) -> List<u8> {
  List.filled_by(size, i => u8(pick + well * well_bytes + sample_end - size + i))
}

pub fn reading_template(well: Size, shape: Shape) -> List<u8> {
  var template = List<u8>()
  for left in reverse 1..=shape.digits {
    if left == shape.places { template.push('.') }
    template.push(u8(pick + (well + 1) * well_bytes - left))
  }

  template
}

pub fn padded<n>(template: [u8]) -> [u8; n] {
  var row = [u8(' '); n]
  row[..template.size].copy_from(template)
  row
}

// Writes a template that picks from the first `span` digits, with one shuffle.
pub inline fn fill_in<n, span>(template: [u8; n], digits: [u8], edit out: [u8]) {
  require digits.size >= span, out.size >= n

  var from = [u8(0); span], text = [u8(0); n]
  for k in 0..span { from[k] = digits[k] }
  for k in 0..n {
    text[k] = if template[k] >= pick { from[Int(template[k] & u8(span - 1))] } else { template[k] }
  }

  for k in 0..n { out[k] = text[k] }
}

pub type Spelling {
  pub readonly digits: [u8; source_wells * well_bytes] = [0; source_wells * well_bytes],
  pub readonly sample_size: SampleSize = 1,
  pub readonly shape: Shape = Shape { digits: 1, places: 0 },
  // The wells that don't hold a sample whose number has that size.
  pub readonly odd_samples: WellSet = WellSet {},
  // The wells that are empty, or don't have a reading of that shape.
  pub readonly odd_readings: WellSet = WellSet {},
}

pub fn Spelling.new() -> Spelling { Spelling {} }

const lanes = 8

pub simd fn Spelling.spell(edit self, contents: Grid, readings: Grid) {
  @choose_sizes(contents, readings)
  (shown, places) = (@shape.digits, @shape.places)
  least_sample = if @sample_size == 1 { 0 } else { powers_of_ten[@sample_size - 1] }
  sample_span = u64(min(powers_of_ten[@sample_size], 1 << 32) - least_sample)
  least_digits = if shown == places + 1 { 0 } else { powers_of_ten[shown - 1] }
  least_reading = (least_digits << digits_shift) + places
  reading_span = u64(powers_of_ten[shown] - least_digits)

  @odd_samples = WellSet.of(well => u64.wrap(contents[well] -% least_sample) >= sample_span)

  // The rotation makes a lane huge if it has a sign, or other places.
  @odd_readings = WellSet.of(well => {
    (u64.wrap(readings[well] -% least_reading).rotate_right(digits_shift) >= reading_span)
      | (contents[well] == empty_lane)
  })

  // The groups of eight wells wait in the first half of the room for their digits.
  for block in 0..source_wells / lanes {
    var groups = [u64(0); lanes]
    for k in 0..lanes {
      groups[k] = digit_groups(contents[block * lanes + k], readings[block * lanes + k])
    }

    for k in 0..lanes {
      @digits.store_le64(block * lanes * well_bytes + k * 8, groups[k])
    }
  }

  spell_groups(edit @digits)
}

// The first sample stands for the rest. Any choice gives the same text in the end.
inline fn Spelling.choose_sizes(edit self, contents: Grid, readings: Grid) {
  var well = 0
  while well < source_wells - 1 and (contents[well] | readings[well]) < 0 { well += 1 }
  @sample_size = min(reading.digit_count(max(contents[well], 0)), max_sample_digits)
  if reading.from_lane(readings[well]) is some(got) and got.shown_digits() <= max_reading_digits {
    @shape = Shape { digits: got.shown_digits(), places: got.places() }
  }
}

// Returns four 16-bit numbers, each for four of a well's digits. An odd well's mean nothing.
inline fn digit_groups(content: Int, lane: Int) -> u64 {
  number = u64.wrap(content) & 0xffff_ffff
  over_four = (number * 3_518_437_209) >> 45   // number / 10^4
  over_eight = (number * 1_441_151_881) >> 57  // number / 10^8
  last_eight = ((number -% over_four * 10_000) <<% 16) +% (over_four -% over_eight * 10_000)
  over_eight | last_eight.rotate_left(16) | ((u64.wrap(lane) >> digits_shift) <<% 48)
}

simd fn spell_groups(edit digits: [u8; source_wells * well_bytes]) {
  for block in 0..source_wells / lanes {
    at = block * lanes * well_bytes
    var high = [u16(0); 32], low = [u16(0); 32]
    for k in 0..32 {
      group = digits.load_le16(at + k * 2)
      hundreds = u16((u32(group) * 5243) >> 16) >> 3
      high[k] = two_digits(hundreds)
      low[k] = two_digits(group -% hundreds *% 100)
    }

    for half in 0..2 {
      var mixed = [u16(0); 32]
      for k in 0..32 {
        mixed[k] = if k % 2 == 0 { high[half * 16 + k / 2] } else { low[half * 16 + k / 2] }
      }

      for k in 0..32 { digits.store_le16(at + half * 64 + k * 2, mixed[k]) }
    }
  }
}

// Returns the characters of a number below 100, with the tens in the low byte.
inline fn two_digits(number: u16) -> u16 {
  tens = u16((u32(number) * 6554) >> 16)
  ((number <<% 8) -% tens *% (10 * 256 - 1)) | 0x3030
}
