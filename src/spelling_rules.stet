// The terms in which spelling.stet's claims are stated, and the lemmas that prove them.
part of spelling

spec fn is_usual_sample(content: Int, size: Int) -> Bool {
  0 <= content < 1 << 32 and count_digits(content) == size
}

spec fn has_shape(lane: Int, shape: Shape) -> Bool {
  0 <= lane < 640_000
    and lane % 64 == shape.places
    and max(count_digits(lane / 64), shape.places + 1) == shape.digits
}

spec fn has_digits(digits: [u8], well: Int, content: Int, lane: Int) -> Bool {
  opaque
  start = well * well_bytes
  0 <= start <= digits.size - well_bytes
    and (if 0 <= content < 1 << 32 {
      every at in start..start + sample_end {
        digits[at] == digit_at(content, start + sample_end - 1 - at)
      }
    })
    and if 0 <= lane < 640_000 {
      every at in start + sample_end..start + well_bytes {
        digits[at] == digit_at(lane / 64, start + well_bytes - 1 - at)
      }
    }
}

// Each well has its own digits, and is odd unless they fit the templates.
pub spec fn Spelling.spells(self, contents: Grid, readings: Grid) -> Bool {
  every well in 0..source_wells {
    has_digits(@digits, well, contents[well], readings[well])
      and (@odd_samples.includes(well) or is_usual_sample(contents[well], @sample_size))
      and (@odd_readings.includes(well)
        or (contents[well] != empty_lane and has_shape(readings[well], @shape)))
  }
}

// A template gives the number of a sample that isn't odd. It picks from the well `first` on.
pub proof fn Spelling.gives_sample(self, contents: Grid, readings: Grid, first: Int, well: Int) {
  require @spells(contents, readings),
    0 <= first <= well < source_wells,
    not @odd_samples.includes(well)
  claim contents[well] >= 0 and whole_text(contents[well]).size == @sample_size
  claim every left in 1..32 {
    picked(sample_pick(well - first, @sample_size, left), @digits, first * well_bytes)
      == right_aligned(whole_text(contents[well]), left)
  }
}

pub proof fn Spelling.gives_reading(self, contents: Grid, readings: Grid, first: Int, well: Int) {
  require @spells(contents, readings),
    0 <= first <= well < source_wells,
    not @odd_readings.includes(well)
  claim contents[well] != empty_lane
    and is_reading(readings[well])
    and reading_text(readings[well]).size == @shape.size()
  claim every left in 1..32 {
    picked(reading_pick(well - first, @shape, left), @digits, first * well_bytes)
      == right_aligned(reading_text(readings[well]), left)
  }
}

proof fn sizes_follow_powers(number: Int, size: SampleSize) {
  require number >= 0
  claim (count_digits(number) <= size) == (number < powers_of_ten[size])
  claim size == 1 or (count_digits(number) >= size) == (number >= powers_of_ten[size - 1])
}

proof fn near_lanes_are_alike(lane: Int, least_digits: Int, places: Int, span: Int) {
  require Int.min_value() <= lane <= Int.max_value(),
    0 <= least_digits <= 1000,
    0 <= places < 4,
    0 <= span <= 10_000
  require distance(lane, least_digits * 64 + places) < span
  claim lane >= 0 and lane % 64 == places and least_digits <= lane / 64 < least_digits + span

  apart = u64.wrap(lane -% (least_digits * 64 + places))
  prove if apart.rotate_right(6) < 10_000 { apart == apart.rotate_right(6) * 64 } by bits
}

spec fn group_of(groups: u64, index: Int) -> Int {
  match index {
    0 => groups % 0x1_0000
    1 => groups / 0x1_0000 % 0x1_0000
    2 => groups / 0x1_0000_0000 % 0x1_0000
    else => groups / 0x1_0000_0000_0000
  }
}

proof fn groups_are_joined(first: u64, middle: u64, last: u64) {
  require first < 1 << 16, middle < 1 << 32

  spec joined = first | middle.rotate_left(16) | (last <<% 48)
  claim group_of(joined, 0) == first and group_of(joined, 3) == last % 0x1_0000
  claim group_of(joined, 1) == middle % 0x1_0000 and group_of(joined, 2) == middle / 0x1_0000
}

spec fn waiting_at(well: Int) -> Int { well / lanes * lanes * well_bytes + well % lanes * 8 }

spec fn are_halves(group: Int, high: Int, low: Int) -> Bool {
  opaque
  if group < 10_000 {
    high == '0' + group / 1000 + ('0' + group / 100 % 10) * 256
      and low == '0' + group / 10 % 10 + ('0' + group % 10) * 256
  }
}

spec fn spells_group(group: Int, digits: [u8], at: Int) -> Bool {
  0 <= at <= digits.size - 4
    and if group < 10_000 {
      digits[at] == '0' + group / 1000
        and digits[at + 1] == '0' + group / 100 % 10
        and digits[at + 2] == '0' + group / 10 % 10
        and digits[at + 3] == '0' + group % 10
    }
}

spec fn is_spelled(waiting: [u8], digits: [u8], group: Int) -> Bool {
  at = group / 32 * 128 + group % 32 * 2
  0 <= at <= waiting.size - 2 and spells_group(waiting.load_le16(at), digits, group * 4)
}

// A group is four digits of a number, from the place `place` up.
proof fn group_gives_digits(number: Int, place: Int, rest: Int, digits: [u8], at: Int) {
  require number >= 0, place >= 0, rest == numerals.without_digits(number, place), rest >= 0
  require spells_group(rest % 10_000, digits, at)
  claim every i in at..at + 4 { digits[i] == digit_at(number, place + (at + 3 - i)) }

  prove every i in at..at + 4 { digits[i] == digit_at(number, place + (at + 3 - i)) } by {
    numerals.digits_move_down(number, place, at + 3 - i)
    prove digits[i] == digit_at(rest, at + 3 - i)
  }
}

proof fn groups_give_digits(
  waiting: [u8; source_wells * well_bytes],
  digits: [u8; source_wells * well_bytes],
  well: Int,
  content: Int,
  lane: Int,
) {
  require 0 <= well < source_wells,
    waiting.load_le64(waiting_at(well)) == digit_groups(content, lane)
  require every group in 0..source_wells * 4 { is_spelled(waiting, digits, group) }
  claim has_digits(digits, well, content, lane)

  (groups, start) = (digit_groups(content, lane), well * well_bytes)
  prove every k in 0..4 { spells_group(group_of(groups, k), digits, start + k * 4) } by {
    prove waiting.load_le16(waiting_at(well) + k * 2) == group_of(groups, k)
  }

  if 0 <= content < 1 << 32 {
    prove numerals.without_digits(content, 4) == content / 10_000

    group_gives_digits(content, 8, content / 100_000_000, digits, start)
    group_gives_digits(content, 4, content / 10_000, digits, start + 4)
    group_gives_digits(content, 0, content, digits, start + 8)
  }

  if 0 <= lane < 640_000 {
    group_gives_digits(lane / 64, 0, lane / 64, digits, start + 12)
  }
}
