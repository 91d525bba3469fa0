// Words for claims about masks, and the facts about them that proofs share.

import masks

// The number of set bits among the lowest `n`.
pub spec fn rank(word: u64, n: Int) -> Int {
  decreases n
  claim 0 <= result <= max(n, 0)

  if n <= 0 { 0 } else { rank(word, n - 1) + Int(has_bit(word, n - 1)) }
}

pub spec fn byte_at(bytes: [u8], at: Int) -> u8 {
  if 0 <= at < bytes.size { bytes[at] } else { 0 }
}

// Masks start at the lowest bit of their first byte.
pub spec fn bit_at(bytes: [u8], at: Int) -> Bool {
  0 <= at < 8 * bytes.size and has_bit(bytes[at / 8], at % 8)
}

// The number of set bits among the `n` that start at byte `at`.
pub spec fn ones(bytes: [u8], at: Int, n: Int) -> Int {
  decreases n
  claim 0 <= result <= max(n, 0)

  if n <= 0 { 0 } else { ones(bytes, at, n - 1) + Int(bit_at(bytes, 8 * at + n - 1)) }
}

pub spec fn mask_at(bytes: [u8], at: Int) -> u16 {
  opaque

  claim result == byte_at(bytes, at) + 256 * byte_at(bytes, at + 1)

  u16(byte_at(bytes, at) + 256 * byte_at(bytes, at + 1))
}

pub spec fn byte_of(word: u64, k: Int) -> u8 {
  opaque

  claim word != 0 or result == 0

  if 0 <= k < 8 { u8.wrap(word >> (8 * k)) } else { 0 }
}

// `rank`, in a form that proofs by bits can follow.
pub spec fn ones_below(mask: u8, k: Int) -> Int {
  opaque

  claim 0 <= result < 8

  if 0 <= k < 8 { (mask & u8((1 << k) - 1)).count_ones() } else { 0 }
}

pub proof fn rank_grows(word: u64, a: Int, b: Int) {
  require 0 <= a <= b
  decreases b
  claim rank(word, a) + Int(a < b and has_bit(word, a)) <= rank(word, b)
  claim if every k in a..b { not has_bit(word, k) } { rank(word, a) == rank(word, b) }

  if a < b { rank_grows(word, a, b - 1) }
}

pub proof fn rank_counts_ones(word: u64, n: Int) {
  require 0 <= n <= 64
  decreases n
  claim rank(word, n) == (word & u64((1 << n) - 1)).count_ones()

  if n > 0 {
    rank_counts_ones(word, n - 1)
    one_more_bit(word, n - 1)
  }
}

proof fn one_more_bit(word: u64, n: Int) {
  require 0 <= n < 64
  claim (word & u64((1 << (n + 1)) - 1)).count_ones()
    == (word & u64((1 << n) - 1)).count_ones() + Int(has_bit(word, n))
}

pub proof fn ranks_64(word: u64) {
  claim rank(word, 64) == word.count_ones()
  claim every k in 0..64 { rank(word, k) + Int(has_bit(word, k)) <= word.count_ones() }
}

pub proof fn ranks_16(mask: u16) {
  claim rank(mask, 16) == mask.count_ones()
  claim every k in 0..16 { rank(mask, k) + Int(has_bit(mask, k)) <= mask.count_ones() }
}

// What's left of a mask once a loop has visited its bits below `from`.
pub spec fn bits_from(word: u64, from: Int) -> u64 {
  opaque
  if 0 <= from < 64 { word & (u64.max_value() <<% from) } else { 0 }
}

pub proof fn no_bits_visited(word: u64) { claim bits_from(word, 0) == word }

// One turn of such a loop.
pub proof fn next_bit(word: u64, from: Int) {
  spec left = bits_from(word, from)
  spec next = masks.first_set_bit(left)

  require 0 <= from <= 64

  claim every k in from..next { not has_bit(word, k) }
  claim rank(word, next) == rank(word, from)
  claim (left == 0) == (rank(word, from) == word.count_ones())
  claim if left != 0 {
    from <= next < 64
      and has_bit(word, next)
      and masks.clear_first_set_bit(left) == bits_from(word, next + 1)
      and rank(word, next + 1) == rank(word, from) + 1
      and rank(word, from) < word.count_ones()
  }

  rank_grows(word, from, next)
  ranks_64(word)
  if left != 0 {
    prove left & (left -% 1)
      == word & (if next < 63 { u64.max_value() <<% (next + 1) } else { 0 }) by bits
  }
}

pub proof fn bits_of_le16(bytes: [u8], at: Int) {
  require 0 <= at, at + 2 <= bytes.size
  claim every k in 0..16 { has_bit(bytes.load_le16(at), k) == bit_at(bytes, 8 * at + k) }
}

pub proof fn bits_of_le64(bytes: [u8], at: Int) {
  require 0 <= at, at + 8 <= bytes.size
  claim every k in 0..64 { has_bit(bytes.load_le64(at), k) == bit_at(bytes, 8 * at + k) }
}

pub proof fn bytes_of_le64(bytes: [u8], at: Int) {
  require 0 <= at, at + 8 <= bytes.size
  claim every i in at..at + 8 { bytes[i] == byte_of(bytes.load_le64(at), i - at) }
}

pub proof fn sets_byte(word: u64, at: Int, byte: u64) {
  require 0 <= at < 8, byte < 256, byte_of(word, at) == 0
  claim every i in 0..8 {
    byte_of(word | (byte <<% (8 * at)), i) == if i == at { u8(byte) } else { byte_of(word, i) }
  }

  // Without these cases, the search is a long one.
  prove every i in 0..8 {
    byte_of(word | (byte <<% (8 * at)), i) == if i == at { u8(byte) } else { byte_of(word, i) }
  } by {
    unfold byte_of(word, at)
    unfold byte_of(word, i)
    unfold byte_of(word | (byte <<% (8 * at)), i)
    cases at, i
  }
}

pub proof fn bit_of_byte(word: u64, k: Int) {
  require 0 <= k < 64
  claim has_bit(word, k) == has_bit(byte_of(word, k / 8), k % 8)
}

pub proof fn ones_grow(bytes: [u8], at: Int, a: Int, b: Int) {
  require 0 <= a <= b
  decreases b
  claim ones(bytes, at, a) <= ones(bytes, at, b) <= ones(bytes, at, a) + b - a
  claim if every i in 8 * at + a..8 * at + b { not bit_at(bytes, i) } {
    ones(bytes, at, a) == ones(bytes, at, b)
  }

  if a < b { ones_grow(bytes, at, a, b - 1) }
}

// The `n` bits after the first `skipped` bytes are those of a word.
pub proof fn ones_of_word(bytes: [u8], at: Int, skipped: Int, word: u64, n: Int) {
  require skipped >= 0, n >= 0
  require every k in 0..n { has_bit(word, k) == bit_at(bytes, 8 * (at + skipped) + k) }
  decreases n
  claim ones(bytes, at, 8 * skipped + n) == ones(bytes, at, 8 * skipped) + rank(word, n)

  if n > 0 { ones_of_word(bytes, at, skipped, word, n - 1) }
}

pub proof fn bits_of_mask(bytes: [u8], at: Int) {
  require at >= 0
  claim every k in 0..16 { has_bit(mask_at(bytes, at), k) == bit_at(bytes, 8 * at + k) }
  claim if at + 2 <= bytes.size { mask_at(bytes, at) == bytes.load_le16(at) }
}

// The mask that comes after `n` others.
pub proof fn ones_of_mask(bytes: [u8], at: Int, n: Int) {
  spec mask = mask_at(bytes, at + 2 * n)

  require n >= 0, at >= 0

  claim every k in 0..16 {
    ones(bytes, at, 16 * n + k) == ones(bytes, at, 16 * n) + rank(mask, k)
      and has_bit(mask, k) == bit_at(bytes, 8 * at + 16 * n + k)
  }

  claim ones(bytes, at, 16 * n + 16) == ones(bytes, at, 16 * n) + mask.count_ones()

  ones_of_word(bytes, at, 2 * n, mask, 16)
  ranks_16(mask)
}

pub proof fn highest_bit(mask: u16) {
  claim 0 <= mask.bit_width() <= 16 and (mask.bit_width() == 0) == (mask == 0)
  claim mask == 0 or has_bit(mask, mask.bit_width() - 1)
  claim every k in mask.bit_width()..16 { not has_bit(mask, k) }
}

// A mask of 16 bits, as two of 8.
pub proof fn rank_of_halves(mask: u16, k: Int) {
  spec (low, high) = (u8.wrap(mask), u8(mask >> 8))

  require 0 <= k < 16

  claim has_bit(mask, k) == if k < 8 { has_bit(low, k) } else { has_bit(high, k - 8) }
  claim rank(mask, k)
    == if k < 8 { ones_below(low, k) } else { low.count_ones() + ones_below(high, k - 8) }
  claim if has_bit(mask, k) {
    if k < 8 { ones_below(low, k) < low.count_ones() } else { ones_below(high, k - 8) < 8 }
  }

  rank_counts_ones(mask, k)
}

pub proof fn same_word(a: u64, b: u64) {
  require every k in 0..64 { has_bit(a, k) == has_bit(b, k) }
  claim a == b
}

pub proof fn same_bits(a: [u8], b: [u8]) {
  require a.size == b.size, every at in 0..8 * a.size { bit_at(a, at) == bit_at(b, at) }
  claim a == b

  prove every i in 0..a.size { a[i] == b[i] } by {
    prove every k in 0..8 { has_bit(a[i], k) == has_bit(b[i], k) }
  }
}

// The `n` bits after the first `skipped` bytes are a copy of others.
pub proof fn ones_of_copy(bytes: [u8], skipped: Int, original: [u8], at: Int, n: Int) {
  require skipped >= 0, at >= 0, n >= 0
  require every i in 0..n.ceil_div(8) { byte_at(bytes, skipped + i) == byte_at(original, at + i) }
  decreases n
  claim ones(bytes, 0, 8 * skipped + n) == ones(bytes, 0, 8 * skipped) + ones(original, at, n)

  if n > 0 { ones_of_copy(bytes, skipped, original, at, n - 1) }
}

// The word that comes after `n` others.
pub proof fn ones_of_le64(bytes: [u8], n: Int, k: Int) {
  spec word = bytes.load_le64(8 * n)

  require 0 <= n, 8 * n + 8 <= bytes.size, 0 <= k <= 64

  claim ones(bytes, 0, 64 * n + k) == ones(bytes, 0, 64 * n) + rank(word, k)
  claim rank(word, k) == (word & u64((1 << k) - 1)).count_ones()

  bits_of_le64(bytes, 8 * n)
  rank_counts_ones(word, k)
}
