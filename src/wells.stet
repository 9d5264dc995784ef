// A set of a 96-well tray's wells, with a bit for each.
import masks
import ./source { WellIndex }

pub data WellSet { low: u64 = 0, high: u32 = 0 }

pub inline fn WellSet.of(is_in: fn(WellIndex) -> Bool) -> WellSet {
  WellSet { low: masks.bitmask_x64(k => is_in(k)), high: masks.bitmask_x32(k => is_in(64 + k)) }
}

pub const all: WellSet = WellSet { low: u64.max_value(), high: u32.max_value() }

pub fn WellSet.union(self, other: WellSet) -> WellSet {
  WellSet { low: @low | other.low, high: @high | other.high }
}

// Visits the wells in order.
pub inline fn WellSet.each(self, visit: fn(WellIndex)) {
  for half in 0..2 {
    var bits = if half == 0 { @low } else { u64(@high) }
    while bits != 0 {
      visit(half * 64 + bits.trailing_zeros())
      bits = masks.clear_first_set_bit(bits)
    }
  }
}

test "a set gives back its wells in order" (chosen: List<WellIndex>) {
  var visited = List<WellIndex>()
  WellSet.of(well => chosen.has(well)).each(well => visited.push(well))
  expect visited == Set.of(chosen).keys().sorted()
}
