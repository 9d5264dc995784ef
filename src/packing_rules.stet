// What it means for words to hold packed lanes, and the lemmas that packing.stet's proofs use.
part of packing

// The second word of a header says which of a lane's bits are kept.
spec data Window { shift: Int, width: Int } where 0 <= shift < 64, 1 <= width <= 64

spec fn Window.bits_of(self, lane: Int) -> u64 {
  ((u64.wrap(lane) +% bias) >> @shift) & (u64.max_value() >> (64 - @width))
}

// The bits that aren't kept are the ones in the first word of the header.
spec fn Window.restores(self, in_all: u64, lane: Int) -> Bool {
  opaque
  Int.wrap(((@bits_of(lane) <<% @shift) | in_all) -% bias) == lane
}

// Stream k has the kept bits of every eighth lane from k on, and then zeros.
spec fn Window.stream_bit(self, lanes: [Int], k: Int, position: Int) -> Bool {
  opaque
  lane = lanes.get(position / @width * streams + k) else return false
  has_bit(@bits_of(lane), position % @width)
}

// A word has just `count` bits of a stream.
spec fn Window.has_bits(self, word: u64, lanes: [Int], k: Int, from: Int, count: Int) -> Bool {
  opaque
  every j in 0..64 {
    has_bit(word, j) == (j < count and @stream_bit(lanes, k, from + j))
  }
}

// The words from `first` to `end` have the streams' first bits.
spec fn Window.has_streams(self, words: [u64], first: Int, end: Int, lanes: [Int]) -> Bool {
  0 <= first and end <= words.size and every at in first..end {
    @has_bits(words[at], lanes, (at - first) % streams, (at - first) / streams * 64, 64)
  }
}

pub spec fn is_packed(words: [u64], start: Int, lanes: [Int]) -> Bool {
  opaque
  if not (0 <= start <= words.size - 2 and 1 <= words[start + 1] / 64 <= 64) { return false }
  window = Window { shift: words[start + 1] % 64, width: words[start + 1] / 64 }
  end = start + 2 + (lanes.size / streams * window.width + 63) / 64 * streams
  window.has_streams(words, start + 2, end, lanes)
    and every lane in lanes { window.restores(words[start], lane) }
}

// The bits of `part` are among those of `whole`.
spec fn is_within(part: u64, whole: u64) -> Bool { part & whole == part }

spec fn is_between(in_all: u64, lane: Int, in_any: u64) -> Bool {
  opaque
  is_within(in_all, u64.wrap(lane) +% bias) and is_within(u64.wrap(lane) +% bias, in_any)
}

proof fn bounds_widen(lane: Int, in_all: u64, in_any: u64, more_all: u64, more_any: u64) {
  claim if is_between(in_all, lane, in_any) or is_between(more_all, lane, more_any) {
    is_between(in_all & more_all, lane, in_any | more_any)
  }

  claim is_between(u64.wrap(lane) +% bias, lane, u64.wrap(lane) +% bias)
}

proof fn lanes_are_in_streams(window: Window, lanes: [Int], block: Int, k: Int) {
  require 0 <= k < streams, 0 <= block, block * streams + k < lanes.size
  claim window.has_bits(
    window.bits_of(lanes[block * streams + k]),
    lanes,
    k,
    block * window.width,
    window.width,
  )
}

// Puts some bits of a stream above the ones before them.
proof fn join_bits(
  window: Window,
  lanes: [Int],
  k: Int,
  from: Int,
  low: u64,
  used: Int,
  high: u64,
  count: Int,
) {
  require 0 <= used < 64, 0 <= count
  require window.has_bits(low, lanes, k, from, used)
  require window.has_bits(high, lanes, k, from + used, count)
  claim window.has_bits(low | (high <<% used), lanes, k, from, min(used + count, 64))
}

proof fn drop_bits(
  window: Window,
  lanes: [Int],
  k: Int,
  from: Int,
  word: u64,
  count: Int,
  dropped: Int,
) {
  require 1 <= dropped <= count <= 64, window.has_bits(word, lanes, k, from, count)
  claim window.has_bits((word >> 1) >> (dropped - 1), lanes, k, from + dropped, count - dropped)
  claim if dropped < 64 {
    window.has_bits(word >> dropped, lanes, k, from + dropped, count - dropped)
  }
}

proof fn streams_end_in_zeros(
  window: Window,
  lanes: [Int],
  k: Int,
  from: Int,
  word: u64,
  count: Int,
) {
  require 0 <= k < streams, lanes.size % streams == 0, 0 <= count
  require from + count == lanes.size / streams * window.width
  require window.has_bits(word, lanes, k, from, count)
  claim window.has_bits(word, lanes, k, from, 64)
}

proof fn low_bits_are_the_lane(
  window: Window,
  lanes: [Int],
  block: Int,
  k: Int,
  word: u64,
  count: Int,
) {
  require 0 <= k < streams, 0 <= block, block * streams + k < lanes.size, count >= window.width
  require window.has_bits(word, lanes, k, block * window.width, count)
  claim word & (u64.max_value() >> (64 - window.width))
    == window.bits_of(lanes[block * streams + k])

  lanes_are_in_streams(window, lanes, block, k)
}

proof fn differing_bits_are_enough(window: Window, in_all: u64, in_any: u64, lane: Int) {
  require Int.min_value() <= lane <= Int.max_value(), is_between(in_all, lane, in_any)
  require is_within(in_any ^ in_all, (u64.max_value() >> (64 - window.width)) <<% window.shift)
  claim window.restores(in_all, lane)

  biased = u64.wrap(lane) +% bias
  kept = (u64.max_value() >> (64 - window.width)) <<% window.shift
  prove window.bits_of(lane) <<% window.shift == biased & kept by bits
  prove is_within(in_all, biased) and is_within(biased, in_any)
  prove (biased & kept) | in_all == biased by bits
}
