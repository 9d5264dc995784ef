// Sets and rectangles of a 96-well tray's wells.
import masks
import ./geometry { source_columns, source_wells }
import ./source { WellIndex }

pub data WellSet { low: u64 = 0, high: u32 = 0 }

pub inline fn WellSet.of(is_in: fn(WellIndex) -> Bool) -> WellSet {
  // Eight wells' lanes are one vector, which one comparison turns into eight bits.
  var halves = [u64(0); 2]
  for block in 0..source_wells / 8 {
    var bits: u8 = 0
    for k in 0..8 {
      bits |= if is_in(block * 8 + k) { u8(1) << k } else { 0 }
    }

    halves[block / 8] |= u64(bits) << (block % 8 * 8)
  }

  WellSet { low: halves[0], high: u32(halves[1]) }
}

pub const all: WellSet = WellSet { low: u64.max_value(), high: u32.max_value() }

pub fn WellSet.has(self, well: WellIndex) -> Bool {
  if well < 64 { (@low >> well) & 1 == 1 } else { (@high >> (well - 64)) & 1 == 1 }
}

pub fn WellSet.size(self) -> Size { @low.count_ones() + @high.count_ones() }

pub fn WellSet.overlaps(self, other: WellSet) -> Bool {
  @low & other.low != 0 or @high & other.high != 0
}

pub fn WellSet.union(self, other: WellSet) -> WellSet {
  WellSet { low: @low | other.low, high: @high | other.high }
}

// Visits the wells in order.
pub inline fn WellSet.each(self, visit: fn(WellIndex)) {
  for half in 0..2 {
    var bits = if half == 0 { @low } else { u64(@high) }
    while bits != 0 {
      visit(half * 64 + bits.trailing_zeros())
      bits = masks.clear_first_set_bit(bits)
    }
  }
}

// Its top left and bottom right wells.
pub data Rectangle { first: WellIndex, last: WellIndex }
  where first <= last, first % source_columns <= last % source_columns

pub fn Rectangle.between(first: WellIndex, last: WellIndex) -> Rectangle? {
  if first > last or first % source_columns > last % source_columns { return none }
  Rectangle { first, last }
}

pub fn Rectangle.width(self) -> Size { @last % source_columns - @first % source_columns + 1 }

pub fn Rectangle.height(self) -> Size { @last / source_columns - @first / source_columns + 1 }

pub fn Rectangle.size(self) -> Size { @width() * @height() }

pub fn Rectangle.wells(self) -> WellSet {
  (from, up_to) = (from_corner[@first], up_to_corner[@last])
  WellSet { low: from.low & up_to.low, high: from.high & up_to.high }
}

const from_corner: List<WellSet> = List.filled_by(
  source_wells,
  first => WellSet.of(well => Rectangle.between(first, well) is not none),
)

const up_to_corner: List<WellSet> = List.filled_by(
  source_wells,
  last => WellSet.of(well => Rectangle.between(well, last) is not none),
)

test "a set gives back its wells in order" (chosen: List<WellIndex>) {
  var visited = List<WellIndex>()
  WellSet.of(well => chosen.has(well)).each(well => visited.push(well))
  expect visited == Set.of(chosen).keys().sorted()
}
