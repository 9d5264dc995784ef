// Works out the digits of a whole 96-well tray at once, in vectors.
//
// Most of a tray's sample numbers have the same size, and so do most of its readings, so one
// shuffle can put any of their digits in place. The wells that differ are called odd, and are left
// to be written one at a time.
part spelling_rules

import ./geometry { source_wells }
import ./numerals { count_digits, digit_at, is_reading, reading_text, right_aligned, whole_text }
import ./reading { digits_shift, powers_of_ten }
import ./shuffle { Grid }
import ./source { empty_lane }
import ./wells { WellSet }

// Each well gets twelve digits for its sample number, and then four for its reading.
pub const well_bytes = 16
const sample_end = 12

// Vectors multiply 32 bits at a time, so a sample number is odd if it has more.
pub const max_sample_digits = 10
const max_reading_digits = 4

pub type SampleSize = Int where 1 <= it <= max_sample_digits

// How a reading with no sign is written.
pub data Shape {
  digits: Int where 1 <= it <= max_reading_digits,
  places: Int where 0 <= it < max_reading_digits,
}

pub const shape_count = max_reading_digits * max_reading_digits

pub fn Shape.index(self) -> Size { (@digits - 1) * max_reading_digits + @places }

pub fn Shape.at(index: Size) -> Shape {
  Shape { digits: index / max_reading_digits + 1, places: index % max_reading_digits }
}

pub fn Shape.size(self) -> Size { @digits + Int(@places > 0) }

// A template is ASCII text in which a byte of `pick + n` stands for byte n of some wells' digits.
const pick = 128

// The template of a sample number. `well` counts from the first well whose digits are picked from.
pub fn sample_template(well: Size, size: SampleSize) -> List<u8> {
  List.filled_by(size, i => u8(sample_pick(well, size, size - i)))
}

pub fn reading_template(well: Size, shape: Shape) -> List<u8> {
  List.filled_by(shape.size(), i => u8(reading_pick(well, shape, shape.size() - i)))
}

// These give a template's byte that's `left` from its end, counting from 1. A space comes first.
pub inline fn sample_pick(well: Size, size: SampleSize, left: Size) -> Int {
  if left > size { ' ' } else { pick + well * well_bytes + sample_end - left }
}

pub inline fn reading_pick(well: Size, shape: Shape, left: Size) -> Int {
  if left > shape.size() { return ' ' }
  if shape.places > 0 and left == shape.places + 1 { return '.' }
  pick + (well + 1) * well_bytes - left + Int(0 < shape.places < left)
}

// What a template's byte stands for, if its first well's digits are at `start`.
pub spec fn picked(byte: Int, digits: [u8], start: Int) -> Int {
  if byte < pick { byte } else { digits.get(start + byte - pick) else 0 }
}

pub fn padded<n>(template: [u8]) -> [u8; n] {
  var row = [u8(' '); n]
  row[..template.size].copy_from(template)
  row
}

// Writes a template that picks from the first `span` digits, with one shuffle.
pub inline fn fill_in<n, span>(template: [u8; n], digits: [u8], edit out: [u8]) {
  require digits.size >= span, out.size >= n
  claim every k in 0..n {
    if template[k] < pick + span { out[k] == picked(template[k], digits, 0) }
  }

  claim every k in n..out.size { out[k] == (old out)[k] }

  var from = [u8(0); span], text = [u8(0); n]
  for k in 0..span { from[k] = digits[k] }
  for k in 0..n {
    text[k] = if template[k] >= pick { from[Int(template[k] & u8(span - 1))] } else { template[k] }
  }

  for k in 0..n { out[k] = text[k] }
}

pub type Spelling {
  pub readonly digits: [u8; source_wells * well_bytes] = [0; source_wells * well_bytes],
  pub readonly sample_size: SampleSize = 1,
  pub readonly shape: Shape = Shape { digits: 1, places: 0 },
  // The wells that don't hold a sample whose number has that size.
  pub readonly odd_samples: WellSet = WellSet {},
  // The wells that are empty, or don't have a reading of that shape.
  pub readonly odd_readings: WellSet = WellSet {},
}
  claim @shape.places < @shape.digits

pub fn Spelling.new() -> Spelling { Spelling {} }

const lanes = 8

pub simd fn Spelling.spell(edit self, contents: Grid, readings: Grid) {
  claim @spells(contents, readings)

  @choose_sizes(contents, readings)
  @odd_samples = find_odd_samples(contents, @sample_size)
  @odd_readings = find_odd_readings(contents, readings, @shape)
  spell_wells(contents, readings, edit @digits)
}

inline fn find_odd_samples(contents: Grid, size: SampleSize) -> WellSet {
  claim every well in 0..source_wells {
    result.includes(well) or is_usual_sample(contents[well], size)
  }

  least = if size == 1 { 0 } else { powers_of_ten[size - 1] }
  span = u64(min(powers_of_ten[size], 1 << 32) - least)
  odd = WellSet.of(well => u64.wrap(contents[well] -% least) >= span)
  prove every well in 0..source_wells {
    odd.includes(well) or is_usual_sample(contents[well], size)
  } by {
    sizes_follow_powers(contents[well], size)
  }

  odd
}

inline fn find_odd_readings(contents: Grid, readings: Grid, shape: Shape) -> WellSet {
  proved require shape.places < shape.digits
  claim every well in 0..source_wells {
    result.includes(well) or (contents[well] != empty_lane and has_shape(readings[well], shape))
  }

  least_digits = if shape.digits == shape.places + 1 { 0 } else { powers_of_ten[shape.digits - 1] }
  least = (least_digits << digits_shift) + shape.places
  span = u64(powers_of_ten[shape.digits] - least_digits)
  odd = WellSet.of(
    well => (distance(readings[well], least) >= span) | (contents[well] == empty_lane)
  )
  prove every well in 0..source_wells {
    odd.includes(well) or (contents[well] != empty_lane and has_shape(readings[well], shape))
  } by {
    near_lanes_are_alike(readings[well], least_digits, shape.places, span)
  }

  odd
}

// The rotation makes this huge if a lane has a sign, or other places.
inline fn distance(lane: Int, least: Int) -> u64 {
  u64.wrap(lane -% least).rotate_right(digits_shift)
}

inline fn spell_wells(
  contents: Grid,
  readings: Grid,
  edit digits: [u8; source_wells * well_bytes],
) {
  claim every well in 0..source_wells { has_digits(digits, well, contents[well], readings[well]) }

  // The groups of eight wells wait in the first half of the room for their digits.
  for block in 0..source_wells / lanes {
    invariant every well in 0..block * lanes {
      digits.load_le64(waiting_at(well)) == digit_groups(contents[well], readings[well])
    }

    var groups = [u64(0); lanes]
    for k in 0..lanes {
      groups[k] = digit_groups(contents[block * lanes + k], readings[block * lanes + k])
    }

    for k in 0..lanes {
      invariant every well in 0..block * lanes + k {
        digits.load_le64(waiting_at(well)) == digit_groups(contents[well], readings[well])
      }

      digits.store_le64(block * lanes * well_bytes + k * 8, groups[k])
    }
  }

  spec waiting = digits
  spell_groups(edit digits)
  prove every well in 0..source_wells {
    has_digits(digits, well, contents[well], readings[well])
  } by {
    groups_give_digits(waiting, digits, well, contents[well], readings[well])
  }
}

// The first sample stands for the rest. Any choice gives the same text in the end.
inline fn Spelling.choose_sizes(edit self, contents: Grid, readings: Grid) {
  var well = 0
  while well < source_wells - 1 and (contents[well] | readings[well]) < 0 { well += 1 }
  @sample_size = min(reading.digit_count(max(contents[well], 0)), max_sample_digits)
  if reading.from_lane(readings[well])?.number is some(got)
      and got.shown_digits() <= max_reading_digits {
    @shape = Shape { digits: got.shown_digits(), places: got.places() }
  }
}

// Returns four 16-bit numbers, each for four of a well's digits. An odd well's mean nothing.
inline fn digit_groups(content: Int, lane: Int) -> u64 {
  claim if 0 <= content < 1 << 32 {
    group_of(result, 0) == content / 100_000_000
      and group_of(result, 1) == content / 10_000 % 10_000
      and group_of(result, 2) == content % 10_000
  }

  claim if 0 <= lane < 640_000 { group_of(result, 3) == lane / 64 }

  number = u64.wrap(content) & 0xffff_ffff
  over_four = (number * 3_518_437_209) >> 45   // number / 10^4
  over_eight = (number * 1_441_151_881) >> 57  // number / 10^8
  last_eight = ((number -% over_four * 10_000) <<% 16) +% (over_four -% over_eight * 10_000)
  prove over_four == number / 10_000 and over_eight == number / 100_000_000
  proof groups_are_joined(over_eight, last_eight, u64.wrap(lane) >> digits_shift)
  over_eight | last_eight.rotate_left(16) | ((u64.wrap(lane) >> digits_shift) <<% 48)
}

simd fn spell_groups(edit digits: [u8; source_wells * well_bytes]) {
  claim every group in 0..source_wells * 4 { is_spelled(old digits, digits, group) }

  for block in 0..source_wells / lanes {
    invariant every i in block * 128..digits.size { digits[i] == (old digits)[i] }

    at = block * lanes * well_bytes
    spell_block(at, edit digits)
  }
}

inline fn spell_block(at: Size, edit digits: [u8; source_wells * well_bytes]) {
  require at + 128 <= digits.size
  claim every k in 0..32 {
    spells_group((old digits).load_le16(at + k * 2), digits, at + k * 4)
  }

  claim every i in 0..digits.size { at <= i < at + 128 or digits[i] == (old digits)[i] }

  var high = [u16(0); 32], low = [u16(0); 32]
  for k in 0..32 {
    (high[k], low[k]) = four_digits(digits.load_le16(at + k * 2))
  }

  for half in 0..2 {
    invariant every j in 0..half * 32 {
      digits.load_le16(at + j * 2) == if j % 2 == 0 { high[j / 2] } else { low[j / 2] }
    }

    var mixed = [u16(0); 32]
    for k in 0..32 {
      mixed[k] = if k % 2 == 0 { high[half * 16 + k / 2] } else { low[half * 16 + k / 2] }
    }

    for k in 0..32 {
      invariant every j in 0..half * 32 + k {
        digits.load_le16(at + j * 2) == if j % 2 == 0 { high[j / 2] } else { low[j / 2] }
      }

      digits.store_le16(at + half * 64 + k * 2, mixed[k])
    }
  }
}

// Returns the characters of a group's first two digits, and of its last two.
inline fn four_digits(group: u16) -> (u16, u16) {
  claim are_halves(group, result.0, result.1)

  hundreds = u16((u32(group) * 5243) >> 16) >> 3
  (two_digits(hundreds), two_digits(group -% hundreds *% 100))
}

// Returns the characters of a number below 100, with the tens in the low byte.
inline fn two_digits(number: u16) -> u16 {
  claim if number < 100 { result == '0' + number / 10 + ('0' + number % 10) * 256 }

  tens = u16((u32(number) * 6554) >> 16)
  ((number <<% 8) -% tens *% (10 * 256 - 1)) | 0x3030
}
