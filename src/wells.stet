// Sets and rectangles of a 96-well tray's wells.
import masks
import ./geometry { source_columns, source_wells }
import ./source { WellIndex }

pub data WellSet { low: u64 = 0, high: u32 = 0 }

pub inline fn WellSet.of(is_in: fn(WellIndex) -> Bool) -> WellSet {
  claim every well in 0..source_wells { result.includes(well) == is_in(well) }

  // Eight wells' lanes are one vector, which one comparison turns into eight bits.
  var halves = [u64(0); 2]
  for block in 0..source_wells / 8 {
    invariant every well in 0..source_wells {
      joined(halves).includes(well) == (well < block * 8 and is_in(well))
    }

    var bits: u8 = 0
    for k in 0..8 {
      invariant every well in block * 8..block * 8 + 8 {
        is_set(bits, well % 8) == (well < block * 8 + k and is_in(well))
      }

      bits = with_bit(bits, k, is_in(block * 8 + k))
    }

    add_block(edit halves, block, bits)
  }

  joined(halves)
}

inline fn joined(halves: [u64; 2]) -> WellSet {
  WellSet { low: halves[0], high: u32.wrap(halves[1]) }
}

pub proof fn none_is_included() {
  claim every well in 0..source_wells { not WellSet {}.includes(well) }
}

spec fn is_set(bits: u8, k: Int) -> Bool {
  opaque
  has_bit(bits, k)
}

inline fn with_bit(bits: u8, k: Size, is_added: Bool) -> u8 {
  require k < 8
  claim every j in 0..8 {
    is_set(result, j) == (is_set(bits, j) or (is_added and j == k))
  }

  bits | if is_added { u8(1) << k } else { 0 }
}

inline fn add_block(edit halves: [u64; 2], block: Size, bits: u8) {
  require block < source_wells / 8
  claim every well in 0..source_wells {
    joined(halves).includes(well)
      == (joined(old halves).includes(well) or (well / 8 == block and is_set(bits, well % 8)))
  }

  halves[block / 8] |= u64(bits) << (block % 8 * 8)
}

pub const all: WellSet = WellSet { low: u64.max_value(), high: u32.max_value() }

pub proof fn all_are_included() {
  claim every well in 0..source_wells { all.includes(well) }
}

pub fn WellSet.is_all(self) -> Bool {
  claim result == every well in 0..source_wells { @includes(well) }

  not WellSet { low: ~@low, high: ~@high }.overlaps(all)
}

// The same as `has`, for claims. It keeps the bits out of their proofs.
pub spec fn WellSet.includes(self, well: Int) -> Bool {
  opaque
  if well < 64 { has_bit(@low, well) } else { has_bit(@high, well - 64) }
}

pub fn WellSet.has(self, well: WellIndex) -> Bool {
  claim result == @includes(well)

  if well < 64 { (@low >> well) & 1 == 1 } else { (@high >> (well - 64)) & 1 == 1 }
}

pub fn WellSet.size(self) -> Size { @low.count_ones() + @high.count_ones() }

pub fn WellSet.overlaps(self, other: WellSet) -> Bool {
  claim result == any well in 0..source_wells { @includes(well) and other.includes(well) }

  @low & other.low != 0 or @high & other.high != 0
}

pub fn WellSet.has_all(self, other: WellSet) -> Bool {
  claim result == every well in 0..source_wells {
    if other.includes(well) { @includes(well) }
  }

  not other.overlaps(WellSet { low: ~@low, high: ~@high })
}

pub fn WellSet.union(self, other: WellSet) -> WellSet {
  claim every well in 0..source_wells {
    result.includes(well) == (@includes(well) or other.includes(well))
  }

  WellSet { low: @low | other.low, high: @high | other.high }
}

fn WellSet.intersection(self, other: WellSet) -> WellSet {
  claim every well in 0..source_wells {
    result.includes(well) == (@includes(well) and other.includes(well))
  }

  WellSet { low: @low & other.low, high: @high & other.high }
}

// Returns false, and adds none of them, if it already has one of these wells.
pub inline fn WellSet.add_all(edit self, added: WellSet) -> Bool {
  claim result
    == every well in 0..source_wells { not ((old self).includes(well) and added.includes(well)) }
  claim every well in 0..source_wells {
    @includes(well) == ((old self).includes(well) or (result and added.includes(well)))
  }

  if @overlaps(added) { return false }
  self = @union(added)
  true
}

pub inline fn WellSet.only(well: WellIndex) -> WellSet {
  claim every other in 0..source_wells { result.includes(other) == (other == well) }

  singles[well]
}

const singles: Singles = single_wells()

fn single_wells() -> [WellSet; source_wells] {
  var sets = [WellSet {}; source_wells]
  for well, edit set in sets { set = WellSet.of(other => other == well) }
  sets
}

// The build checks the table against this type, and proofs rely on that.
type Singles = [WellSet; source_wells] where are_singles(it)

fn are_singles(sets: [WellSet]) -> Bool {
  every well in 0..source_wells, other in 0..source_wells {
    sets[well].has(other) == (other == well)
  }
}

pub inline fn WellSet.take_first(edit self) -> WellIndex? {
  claim if result is some(first) { (old self).includes(first) }
  claim every well in 0..(result else source_wells) { not (old self).includes(well) }
  claim every well in 0..source_wells {
    @includes(well) == ((old self).includes(well) and result != well)
  }

  if @low != 0 {
    first = masks.first_set_bit(@low)
    @low = masks.clear_first_set_bit(@low)
    return first
  }

  if @high == 0 { return none }
  first = masks.first_set_bit(@high)
  @high = u32(masks.clear_first_set_bit(@high))
  64 + first
}

// Its top left and bottom right wells.
pub data Rectangle { first: WellIndex, last: WellIndex }
  where first <= last, first % source_columns <= last % source_columns

pub fn Rectangle.between(first: WellIndex, last: WellIndex) -> Rectangle? {
  if first > last or first % source_columns > last % source_columns { return none }
  Rectangle { first, last }
}

pub fn Rectangle.width(self) -> Size { @last % source_columns - @first % source_columns + 1 }

pub fn Rectangle.height(self) -> Size { @last / source_columns - @first / source_columns + 1 }

pub fn Rectangle.size(self) -> Size { @width() * @height() }

pub spec fn Rectangle.has(self, well: Int) -> Bool {
  @first / 12 <= well / 12 <= @last / 12 and @first % 12 <= well % 12 <= @last % 12
}

// How many of its wells come before this one, along its rows.
pub spec fn Rectangle.rank(self, well: Int) -> Int {
  (well / 12 - @first / 12) * (@last % 12 - @first % 12 + 1) + well % 12 - @first % 12
}

pub fn Rectangle.wells(self) -> WellSet {
  claim every well in 0..source_wells { result.includes(well) == @has(well) }

  (from, up_to) = (from_corner[@first], up_to_corner[@last])

  from.intersection(up_to)
}

// Whether a well is neither below another nor to its right.
fn is_before(well: WellIndex, other: WellIndex) -> Bool {
  well / source_columns <= other / source_columns
    and well % source_columns <= other % source_columns
}

const from_corner: FromCorner =
  List.filled_by(source_wells, first => WellSet.of(well => is_before(first, well)))

const up_to_corner: UpToCorner =
  List.filled_by(source_wells, last => WellSet.of(well => is_before(well, last)))

// The build checks each table against its type, and proofs rely on that.
type FromCorner = List<WellSet> where are_corners(it, true)
type UpToCorner = List<WellSet> where are_corners(it, false)

fn are_corners(sets: [WellSet], is_top_left: Bool) -> Bool {
  every corner in 0..source_wells, well in 0..source_wells {
    sets[corner].has(well)
      == if is_top_left { is_before(corner, well) } else { is_before(well, corner) }
  }
}

test "a set gives back its wells in order" (chosen: List<WellIndex>) {
  var visited = List<WellIndex>(), left = WellSet.of(well => chosen.has(well))
  while left.take_first() is some(well) { visited.push(well) }
  expect visited == Set.of(chosen).keys().sorted()
}
