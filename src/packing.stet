// Stores lanes with only the bits that differ among them, so a reading such as 0.412 takes about
// 12 bits and a nine-digit sample number 30.
//
// Packed lanes are two words of header, and then eight interleaved streams of bits, which vectors
// write and read side by side.

const streams = 8

// Adding this makes the negative lanes small, so that they don't differ in all of their high bits.
// Any other lane still comes back as it was, since the sums wrap both ways.
const bias: u64 = 2

// Adds the lanes to the end of `words`.
pub simd fn pack(lanes: [Int], edit words: List<u64>) {
  require lanes.size % streams == 0

  var any_bits = [u64(0); streams], all_bits = [u64.max_value(); streams]
  for block in 0..lanes.size / streams {
    for k in 0..streams {
      any_bits[k] |= u64.wrap(lanes[block * streams + k]) +% bias
      all_bits[k] &= u64.wrap(lanes[block * streams + k]) +% bias
    }
  }

  var in_any: u64 = 0, in_all = u64.max_value()
  for k in 0..streams {
    (in_any, in_all) = (in_any | any_bits[k], in_all & all_bits[k])
  }

  differing = max(in_any ^ in_all, 1)
  shift = differing.trailing_zeros()
  width = (differing >> shift).bit_width()
  words.push(in_all)
  words.push(u64(width * 64 + shift))

  var at = words.size, pending = [u64(0); streams], used: Size = 0
  words.grow_by((lanes.size / streams * width).ceil_div(64) * streams, 0)
  mask = u64.max_value() >> (64 - width)
  for block in 0..lanes.size / streams {
    var bits = [u64(0); streams]
    for k in 0..streams {
      bits[k] = ((u64.wrap(lanes[block * streams + k]) +% bias) >> shift) & mask
    }

    for k in 0..streams { pending[k] |= bits[k] <<% used }
    if used + width < 64 {
      used += width
    } else {
      edit full = words[at..at + streams]
      for k in 0..streams { full[k] = pending[k] }
      for k in 0..streams { pending[k] = (bits[k] >> 1) >> (63 - used) }
      (at, used) = (at + streams, used + width - 64)
    }
  }

  if used > 0 { words[at..].copy_from(pending) }
}

// Reads the lanes that `words` starts with. There have to be as many as were packed.
pub simd fn unpack(words: [u64], edit lanes: [Int]) {
  require lanes.size % streams == 0, words.size >= 2, 1 <= words[1] / 64 <= 64

  (in_all, width, shift) = (words[0], Int(words[1] / 64), Int(words[1] % 64))
  mask = u64.max_value() >> (64 - width)
  var at: Size = 2, pending = [u64(0); streams], left: Size = 0
  for block in 0..lanes.size / streams {
    var bits = copy pending
    if left >= width {
      for k in 0..streams { pending[k] >>= width }
      left -= width
    } else {
      next = words[at..at + streams]
      words.prefetch(at + 128)  // What was packed next is usually unpacked next.
      for k in 0..streams { bits[k] |= next[k] <<% left }
      for k in 0..streams { pending[k] = (next[k] >> 1) >> (width - left - 1) }
      (at, left) = (at + streams, left + 64 - width)
    }

    for k in 0..streams {
      lanes[block * streams + k] = Int.wrap((((bits[k] & mask) <<% shift) | in_all) -% bias)
    }
  }
}
