// Joins a vector of digits into numbers, for the fast readers of both plans and batches.

// Takes a byte for each digit, and returns the number that each eight of them make. Each step joins
// neighbors into numbers of twice as many digits.
pub inline fn join_digits<count, n>(digits: [u8; n]) -> [u64; count] {
  require n == count * 8
  claim every number in result { number < 1 << 30 }
  claim every k in 0..count {
    if are_digits(digits, k * 8, 8) { result[k] == eight_digits(digits, k * 8) }
  }

  var joined = copy digits, numbers = [u64(0); count]
  for k in 0..n / 2 {
    invariant every j in 0..k {
      if are_digits(digits, j * 2, 2) {
        joined[j * 2] == two_digits(digits, j * 2) and joined[j * 2 + 1] == 0
      }
    }

    joined.store_le16(k * 2, join_two(joined.load_le16(k * 2)))
  }

  spec twos = joined
  for k in 0..n / 4 {
    invariant every i in k * 4..n { joined[i] == twos[i] }
    invariant every j in 0..k {
      if are_digits(digits, j * 4, 4) {
        joined[j * 4] + joined[j * 4 + 1] * 256 == four_digits(digits, j * 4)
          and joined[j * 4 + 2] == 0
          and joined[j * 4 + 3] == 0
      }
    }

    joined.store_le32(k * 4, join_four(joined.load_le32(k * 4)))
  }

  for k in 0..count {
    fours = joined.load_le64(k * 8)
    numbers[k] = (fours & 0xffff) * 10_000 + ((fours >> 32) & 0xffff)
  }

  numbers
}

inline fn join_two(pair: u16) -> u16 {
  claim if pair % 256 <= 9 and pair / 256 <= 9 { result == pair % 256 * 10 + pair / 256 }

  (pair *% (10 * 256 + 1)) >> 8
}

inline fn join_four(pair: u32) -> u32 {
  claim if pair % 65_536 <= 99 and pair / 65_536 <= 99 {
    result == pair % 65_536 * 100 + pair / 65_536
  }

  (pair *% (100 * 65_536 + 1)) >> 16
}

pub spec fn are_digits(digits: [u8], at: Int, count: Int) -> Bool {
  0 <= at and at + count <= digits.size and every i in at..at + count { digits[i] <= 9 }
}

spec fn two_digits(digits: [u8], at: Int) -> Int {
  require 0 <= at <= digits.size - 2

  digits[at] * 10 + digits[at + 1]
}

spec fn four_digits(digits: [u8], at: Int) -> Int {
  require 0 <= at <= digits.size - 4

  two_digits(digits, at) * 100 + two_digits(digits, at + 2)
}

pub spec fn eight_digits(digits: [u8], at: Int) -> Int {
  require 0 <= at <= digits.size - 8

  four_digits(digits, at) * 10_000 + four_digits(digits, at + 4)
}
