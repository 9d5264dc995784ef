// Checks that the lanes come back, and returns how many words they took.
fn packed_size(lanes: [Int]) -> Size {
  var words: List<u64> = [7], found = List.filled(lanes.size, 9)
  pack(lanes, edit words)
  unpack(words, 1, proof_only(lanes), edit found)
  expect found == lanes and words[0] == 7
  words.size - 1
}

test "any lanes come back" (lanes: List<Int>) { _ = packed_size(lanes[lanes.size % streams..]) }

test "lanes of every width come back" (seed: u64, shift: u8) {
  for width in 1..=64 {
    _ = packed_size(List.filled_by(96, i => {
      bits = ((seed +% u64(i)) *% 0x9e37_79b9_7f4a_7c15) >> (64 - width)
      Int.wrap((bits <<% (Int(shift) % (65 - width))) -% bias)
    }))
  }
}

// Readings up to 3.447 take 12 bits each, and so do sample numbers beside controls and empty wells.
expect packed_size(List.filled_by(384, i => i * 9 * 64 + 3)) == 2 + 384 * 12 / 64
expect packed_size(List.filled_by(4096, i => i - 2)) == 2 + 4096 * 12 / 64
expect packed_size(List.filled(96, each(-1, 0, Int.max_value(), Int.min_value()))) == 2 + streams
