// Words for claims about masks, and the facts about them that proofs share.

import masks

// The number of set bits among the lowest `n`.
pub spec fn rank(word: u64, n: Int) -> Int {
  decreases n
  claim 0 <= result <= max(n, 0)

  if n <= 0 { 0 } else { rank(word, n - 1) + Int(has_bit(word, n - 1)) }
}

pub spec fn byte_at(bytes: [u8], at: Int) -> u8 {
  if 0 <= at < bytes.size { bytes[at] } else { 0 }
}

// Masks start at the lowest bit of their first byte.
pub spec fn bit_at(bytes: [u8], at: Int) -> Bool {
  0 <= at < 8 * bytes.size and has_bit(bytes[at / 8], at % 8)
}

pub spec fn byte_of(word: u64, k: Int) -> u8 {
  opaque

  claim word != 0 or result == 0

  if 0 <= k < 8 { u8.wrap(word >> (8 * k)) } else { 0 }
}

pub proof fn rank_grows(word: u64, a: Int, b: Int) {
  require 0 <= a <= b
  decreases b
  claim rank(word, a) + Int(a < b and has_bit(word, a)) <= rank(word, b)
  claim if every k in a..b { not has_bit(word, k) } { rank(word, a) == rank(word, b) }

  if a < b { rank_grows(word, a, b - 1) }
}

pub proof fn rank_counts_ones(word: u64, n: Int) {
  require 0 <= n <= 64
  decreases n
  claim rank(word, n) == (word & u64((1 << n) - 1)).count_ones()

  if n > 0 {
    rank_counts_ones(word, n - 1)
    one_more_bit(word, n - 1)
  }
}

proof fn one_more_bit(word: u64, n: Int) {
  require 0 <= n < 64
  claim (word & u64((1 << (n + 1)) - 1)).count_ones()
    == (word & u64((1 << n) - 1)).count_ones() + Int(has_bit(word, n))
}

pub proof fn ranks_64(word: u64) {
  claim rank(word, 64) == word.count_ones()
  claim every k in 0..64 { rank(word, k) + Int(has_bit(word, k)) <= word.count_ones() }

  rank_counts_ones(word, 64)
  prove every k in 0..64 { rank(word, k) + Int(has_bit(word, k)) <= rank(word, 64) } by {
    rank_grows(word, k, 64)
  }
}

pub proof fn ranks_16(mask: u16) {
  claim rank(mask, 16) == mask.count_ones()
  claim every k in 0..16 { rank(mask, k) + Int(has_bit(mask, k)) <= mask.count_ones() }

  rank_counts_ones(mask, 16)
  prove every k in 0..16 { rank(mask, k) + Int(has_bit(mask, k)) <= rank(mask, 16) } by {
    rank_grows(mask, k, 16)
  }
}

// What's left of a mask once a loop has visited its bits below `from`.
pub spec fn bits_from(word: u64, from: Int) -> u64 {
  opaque
  if 0 <= from < 64 { word & (u64.max_value() <<% from) } else { 0 }
}

pub proof fn no_bits_visited(word: u64) {
  claim bits_from(word, 0) == word

  unfold bits_from(word, 0)
}

// One turn of such a loop.
pub proof fn next_bit(word: u64, from: Int) {
  spec left = bits_from(word, from)
  spec next = masks.first_set_bit(left)

  require 0 <= from <= 64

  claim every k in from..next { not has_bit(word, k) }
  claim rank(word, next) == rank(word, from)
  claim (left == 0) == (rank(word, from) == word.count_ones())
  claim if left != 0 {
    from <= next < 64
      and has_bit(word, next)
      and masks.clear_first_set_bit(left) == bits_from(word, next + 1)
      and rank(word, next + 1) == rank(word, from) + 1
      and rank(word, from) < word.count_ones()
  }

  unfold bits_from(word, from)
  unfold bits_from(word, next + 1)
  prove from <= next
  prove every k in from..next { not has_bit(word, k) }
  rank_grows(word, from, next)
  ranks_64(word)
  if left != 0 {
    prove left & (left -% 1)
      == word & (if next < 63 { u64.max_value() <<% (next + 1) } else { 0 }) by bits
  }
}

pub proof fn bits_of_le16(bytes: [u8], at: Int) {
  require 0 <= at, at + 2 <= bytes.size
  claim every k in 0..16 { has_bit(bytes.load_le16(at), k) == bit_at(bytes, 8 * at + k) }
}

pub proof fn bits_of_le64(bytes: [u8], at: Int) {
  require 0 <= at, at + 8 <= bytes.size
  claim every k in 0..64 { has_bit(bytes.load_le64(at), k) == bit_at(bytes, 8 * at + k) }
}

pub proof fn bytes_of_le64(bytes: [u8], at: Int) {
  require 0 <= at, at + 8 <= bytes.size
  claim every i in at..at + 8 { bytes[i] == byte_of(bytes.load_le64(at), i - at) }
}

pub proof fn sets_byte(word: u64, at: Int, byte: u64) {
  require 0 <= at < 8, byte < 256, byte_of(word, at) == 0
  claim every i in 0..8 {
    byte_of(word | (byte <<% (8 * at)), i) == if i == at { u8(byte) } else { byte_of(word, i) }
  }
}

pub proof fn bit_of_byte(word: u64, k: Int) {
  require 0 <= k < 64
  claim has_bit(word, k) == has_bit(byte_of(word, k / 8), k % 8)

  unfold byte_of(word, k / 8)
}
