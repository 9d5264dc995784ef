// Stores lanes with only the bits that differ among them, so a reading such as 0.412 takes about
// 12 bits and a nine-digit sample number 30.
//
// Packed lanes are two words of header, and then eight interleaved streams of bits, which vectors
// write and read side by side.
part packing_rules

const streams = 8

// Adding this makes the negative lanes small, so that they don't differ in all of their high bits.
// Any other lane still comes back as it was, since the sums wrap both ways.
const bias: u64 = 2

// Adds the lanes to the end of `words`.
pub simd fn pack(lanes: [Int], edit words: List<u64>) {
  require lanes.size % streams == 0
  claim (old words).is_prefix_of(words) and is_packed(words, old words.size, lanes)

  (in_any, in_all) = shared_bits(lanes)
  (shift, width) = bits_to_keep(in_any ^ in_all)
  spec window = Window { shift, width }
  prove every lane in lanes { window.restores(in_all, lane) } by {
    differing_bits_are_enough(window, in_all, in_any, lane)
  }

  words.push(in_all)
  words.push(u64(width * 64 + shift))

  spec header = words
  var at = words.size, pending = [u64(0); streams], used: Size = 0
  words.grow_by((lanes.size / streams * width).ceil_div(64) * streams, 0)
  mask = u64.max_value() >> (64 - width)

  for block in 0..lanes.size / streams {
    spec from = (at - header.size) / streams * 64

    invariant header.is_prefix_of(words)
      and words.size == header.size + (lanes.size / streams * width + 63) / 64 * streams
    invariant at >= header.size and (at - header.size) % streams == 0 and used < 64
    invariant from + used == block * width
    invariant window.has_streams(words, header.size, at, lanes)
    invariant every k in 0..streams { window.has_bits(pending[k], lanes, k, from, used) }

    var bits = [u64(0); streams]
    for k in 0..streams {
      bits[k] = ((u64.wrap(lanes[block * streams + k]) +% bias) >> shift) & mask
    }

    prove every k in 0..streams { window.has_bits(bits[k], lanes, k, block * width, width) } by {
      lanes_are_in_streams(window, lanes, block, k)
    }

    spec (before, word_start) = (pending, block * width - used)
    for k in 0..streams { pending[k] |= bits[k] <<% used }
    prove every k in 0..streams {
      window.has_bits(pending[k], lanes, k, word_start, min(used + width, 64))
    } by {
      join_bits(window, lanes, k, word_start, before[k], used, bits[k], width)
    }

    if used + width < 64 {
      used += width
    } else {
      edit full = words[at..at + streams]
      for k in 0..streams { full[k] = pending[k] }
      for k in 0..streams { pending[k] = (bits[k] >> 1) >> (63 - used) }
      prove every k in 0..streams {
        window.has_bits(pending[k], lanes, k, word_start + 64, used + width - 64)
      }

      (at, used) = (at + streams, used + width - 64)
    }
  }

  spec last = (at - header.size) / streams * 64
  prove every k in 0..streams { window.has_bits(pending[k], lanes, k, last, 64) } by {
    streams_end_in_zeros(window, lanes, k, last, pending[k], used)
  }

  if used > 0 { words[at..].copy_from(pending) }
}

// Returns the bits that any lane has, and those that all of them have.
inline fn shared_bits(lanes: [Int]) -> (u64, u64) {
  require lanes.size % streams == 0
  claim every lane in lanes { is_between(result.1, lane, result.0) }

  var any_bits = [u64(0); streams], all_bits = [u64.max_value(); streams]
  for block in 0..lanes.size / streams {
    invariant every i in 0..block * streams {
      is_between(all_bits[i % streams], lanes[i], any_bits[i % streams])
    }

    spec (any_before, all_before) = (any_bits, all_bits)
    for k in 0..streams {
      any_bits[k] |= u64.wrap(lanes[block * streams + k]) +% bias
      all_bits[k] &= u64.wrap(lanes[block * streams + k]) +% bias
    }

    prove every i in 0..(block + 1) * streams {
      is_between(all_bits[i % streams], lanes[i], any_bits[i % streams])
    } by {
      added = u64.wrap(lanes[block * streams + i % streams]) +% bias
      bounds_widen(lanes[i], all_before[i % streams], any_before[i % streams], added, added)
    }
  }

  var in_any: u64 = 0, in_all = u64.max_value()
  for k in 0..streams {
    invariant every i, lane in lanes {
      if i % streams < k { is_between(in_all, lane, in_any) }
    }

    (in_any, in_all) = (in_any | any_bits[k], in_all & all_bits[k])
  }

  (in_any, in_all)
}

// Returns the shift and the width of a run of bits that has all of these.
inline fn bits_to_keep(differing: u64) -> (Int, Int) {
  claim 0 <= result.0 < 64 and 1 <= result.1 <= 64
  claim is_within(differing, (u64.max_value() >> (64 - result.1)) <<% result.0)

  at_least_one = max(differing, 1)
  shift = at_least_one.trailing_zeros()
  (shift, (at_least_one >> shift).bit_width())
}

// Reads back the lanes that were packed at `start`. Only the proof is told what they were.
pub simd fn unpack(all_words: [u64], start: Size, packed: ProofOnly<List<Int>>, edit lanes: [Int]) {
  require lanes.size % streams == 0,
    start + 2 <= all_words.size,
    1 <= all_words[start + 1] / 64 <= 64
  proved require is_packed(all_words, start, packed) and packed.size == lanes.size
  claim lanes == packed

  words = all_words[start..]
  (in_all, width, shift) = (words[0], Int(words[1] / 64), Int(words[1] % 64))
  spec window = Window { shift, width }
  prove every lane in packed { window.restores(in_all, lane) }

  mask = u64.max_value() >> (64 - width)
  var at: Size = 2, pending = [u64(0); streams], left: Size = 0
  for block in 0..lanes.size / streams {
    invariant at >= 2 and (at - 2) % streams == 0 and left < 64
    invariant (at - 2) / streams * 64 == block * width + left
    invariant every k in 0..streams { window.has_bits(pending[k], packed, k, block * width, left) }

    spec (before, had) = (pending, left)
    var bits = copy pending
    if left >= width {
      for k in 0..streams { pending[k] >>= width }
      left -= width
      prove every k in 0..streams {
        window.has_bits(pending[k], packed, k, block * width + width, left)
          and bits[k] & mask == window.bits_of(packed[block * streams + k])
      } by {
        low_bits_are_the_lane(window, packed, block, k, bits[k], had)
      }
    } else {
      next = words[at..at + streams]
      prove block * width + width <= lanes.size / streams * width

      words.prefetch(at + 128)  // What was packed next is usually unpacked next.
      for k in 0..streams { bits[k] |= next[k] <<% left }
      for k in 0..streams { pending[k] = (next[k] >> 1) >> (width - left - 1) }
      (at, left) = (at + streams, left + 64 - width)
      prove every k in 0..streams {
        window.has_bits(pending[k], packed, k, block * width + width, left)
          and bits[k] & mask == window.bits_of(packed[block * streams + k])
      } by {
        join_bits(window, packed, k, block * width, before[k], had, next[k], 64)
        drop_bits(window, packed, k, block * width + had, next[k], 64, width - had)
        low_bits_are_the_lane(window, packed, block, k, bits[k], 64)
      }
    }

    prove every k in 0..streams {
      Int.wrap((((bits[k] & mask) <<% shift) | in_all) -% bias) == packed[block * streams + k]
    } by {
      unfold window.restores(in_all, packed[block * streams + k])
    }

    for k in 0..streams {
      lanes[block * streams + k] = Int.wrap((((bits[k] & mask) <<% shift) | in_all) -% bias)
    }
  }
}
