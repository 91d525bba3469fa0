// What the changes that delta.stet describes mean, a bit at a time. None of this is built. The
// vector code is proved to agree with it, and shares nothing with it.

import ./bits { bit_at, byte_at, ones }

// The size of a page's group mask.
pub spec fn mask_size(size: Int, page: Int) -> Int {
  min(max(size - 1024 * page, 1), 1024).ceil_div(128)
}

// For a page that starts at `at`, with a group mask of `width` bytes.
pub spec fn values_at(changes: [u8], at: Int, width: Int) -> Int {
  at + width + 2 * ones(changes, at, 8 * width)
}

pub spec fn page_end(changes: [u8], at: Int, width: Int) -> Int {
  values_at(changes, at, width) + ones(changes, at + width, 16 * ones(changes, at, 8 * width))
}

pub spec fn names_group(changes: [u8], at: Int, width: Int, group: Int) -> Bool {
  0 <= group < 8 * width and bit_at(changes, 8 * at + group)
}

// The new value of the page's byte `i`, if it has one.
pub spec fn page_byte(changes: [u8], at: Int, width: Int, i: Int) -> u8? {
  opaque

  lane = 16 * ones(changes, at, i / 16) + i % 16
  if not (names_group(changes, at, width, i / 16) and bit_at(changes, 8 * (at + width) + lane)) {
    return none
  }

  byte_at(changes, values_at(changes, at, width) + ones(changes, at + width, lane))
}

// The page names no group and no byte that's past the `used` bytes that it holds.
pub spec fn page_fits(changes: [u8], at: Int, width: Int, used: Int) -> Bool {
  (every group in 0..64 {
    16 * group <= used or not names_group(changes, at, width, group)
  }) and every i in used..1024 { page_byte(changes, at, width, i) is none }
}

pub spec fn page_start(changes: [u8], size: Int, page: Int) -> Int {
  opaque

  decreases page
  claim result >= 0

  if page <= 0 { return 0 }
  page_end(changes, page_start(changes, size, page - 1), mask_size(size, page - 1))
}

// The changes aren't cut short, have no bytes left over, and don't reach past the end.
pub spec fn are_valid(changes: [u8], size: Int) -> Bool {
  last = size / 1024
  page_start(changes, size, size.ceil_div(1024)) == changes.size
    and (size % 1024 == 0
      or page_fits(changes, page_start(changes, size, last), mask_size(size, last), size % 1024))
}

pub spec fn new_byte(changes: [u8], size: Int, at: Int) -> u8? {
  page_byte(changes, page_start(changes, size, at / 1024), mask_size(size, at / 1024), at % 1024)
}

pub spec fn applied(base: [u8], changes: [u8]) -> [u8] {
  opaque

  claim result.size == base.size
  claim every at in 0..base.size {
    result[at] == (new_byte(changes, base.size, at) else base[at])
  }

  range_list(0, base.size).map(at => new_byte(changes, base.size, at) else base[at])
}

pub proof fn pages_are_in_order(changes: [u8], size: Int, a: Int, b: Int) {
  require 0 <= a <= b
  decreases b
  claim page_start(changes, size, a) <= page_start(changes, size, b)

  if a < b { pages_are_in_order(changes, size, a, b - 1) }
}

// A page's group mask, as a word.
pub spec fn is_group_mask(word: u64, changes: [u8], at: Int, width: Int) -> Bool {
  at >= 0 and 1 <= width <= 8 and every group in 0..64 {
    has_bit(word, group) == names_group(changes, at, width, group)
  }
}

pub proof fn counts_groups(word: u64, changes: [u8], at: Int, width: Int) {
  require is_group_mask(word, changes, at, width)
  claim ones(changes, at, 8 * width) == word.count_ones()

  bits.ones_of_word(changes, at, 0, word, 8 * width)
  bits.rank_grows(word, 8 * width, 64)
  bits.ranks_64(word)
}

// The byte mask of a group that the page names.
pub spec fn byte_mask(word: u64, changes: [u8], at: Int, width: Int, group: Int) -> u16 {
  bits.mask_at(changes, at + width + 2 * bits.rank(word, group))
}

// A group's new bytes, in the words that code uses.
pub proof fn reads_group(word: u64, changes: [u8], at: Int, width: Int, group: Int) {
  spec mask = byte_mask(word, changes, at, width, group)
  spec before = ones(changes, at + width, 16 * bits.rank(word, group))

  require is_group_mask(word, changes, at, width), 0 <= group < 64

  claim every i in 16 * group..16 * group + 16 {
    page_byte(changes, at, width, i)
      == if has_bit(word, group) and has_bit(mask, i % 16) {
        byte_at(changes, values_at(changes, at, width) + before + bits.rank(mask, i % 16))
      } else {
        none
      }
  }

  claim if has_bit(word, group) {
    ones(changes, at + width, 16 * bits.rank(word, group) + 16) == before + mask.count_ones()
      and values_at(changes, at, width) + before + mask.count_ones() <= page_end(changes, at, width)
  }

  counts_groups(word, changes, at, width)
  bits.ranks_64(word)
  bits.ones_of_mask(changes, at + width, bits.rank(word, group))
  if has_bit(word, group) {
    bits.ones_of_word(changes, at, 0, word, group)
    bits.ones_grow(changes, at + width, 16 * bits.rank(word, group) + 16, 16 * word.count_ones())
  }
}

// The test that code makes of a group, to see that it doesn't reach past the end.
pub proof fn group_fits(word: u64, changes: [u8], at: Int, width: Int, group: Int, used: Int) {
  spec mask = byte_mask(word, changes, at, width, group)

  require is_group_mask(word, changes, at, width), has_bit(word, group), used >= 0

  claim if 16 * group + mask.bit_width() > used { not page_fits(changes, at, width, used) }
  claim every i in 16 * group + mask.bit_width()..16 * group + 16 {
    page_byte(changes, at, width, i) is none
  }

  reads_group(word, changes, at, width, group)
  bits.highest_bit(mask)
  if mask != 0 {
    prove page_byte(changes, at, width, 16 * group + mask.bit_width() - 1) is not none
  }
}

pub proof fn skips_groups(word: u64, changes: [u8], at: Int, width: Int) {
  require is_group_mask(word, changes, at, width)
  claim every i in 0..1024 {
    has_bit(word, i / 16) or page_byte(changes, at, width, i) is none
  }
}
