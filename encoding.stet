// The changes between two states, a bit at a time, and the proof that reading them as format.stet
// says gives the new state back. None of this is built.

import ./bits { bit_at, byte_at, byte_of, mask_at, ones, rank }
import ./format

pub spec fn changes_between(base: [u8], state: [u8]) -> [u8] {
  pages_of(changed_bytes(base, state), state, state.size.ceil_div(1024))
}

// A bit for each byte that differs, and then zeros up to a whole number of pages.
pub spec fn changed_bytes(base: [u8], state: [u8]) -> [u8] {
  opaque

  claim result.size == 128 * state.size.ceil_div(1024)

  range_list(0, 128 * state.size.ceil_div(1024)).map(at => changed_eight(base, state, 8 * at, 8))
}

spec fn changed_eight(base: [u8], state: [u8], from: Int, n: Int) -> u8 {
  decreases n

  if not (1 <= n <= 8) { return 0 }
  is_changed = byte_at(base, from + n - 1) != byte_at(state, from + n - 1)
  changed_eight(base, state, from, n - 1) | (if is_changed { u8(1) <<% (n - 1) } else { 0 })
}

// The first `n` pages, where `changed` has a bit for each byte to send.
pub spec fn pages_of(changed: [u8], state: [u8], n: Int) -> [u8] {
  opaque

  decreases n

  if n <= 0 { return [] }
  (from, width) = (1024 * (n - 1), format.mask_size(state.size, n - 1))
  pages_of(changed, state, n - 1)
    + page_of(window(changed, from / 8, 128), window(state, from, 1024), width)
}

// Some of the bytes, with zeros for any that are past the end.
pub spec fn window(bytes: [u8], from: Int, n: Int) -> [u8] {
  opaque

  claim result.size == max(n, 0) and every i in 0..n { result[i] == byte_at(bytes, from + i) }

  range_list(0, n).map(i => byte_at(bytes, from + i))
}

pub spec fn page_of(changed: [u8], page: [u8], width: Int) -> [u8] {
  opaque

  range_list(0, width).map(k => byte_of(group_mask(changed, 64), k))
    + masks_of(changed, 64)
    + values_of(changed, page, 1024)
}

// A bit for each of the first `n` groups that has a change.
pub spec fn group_mask(changed: [u8], n: Int) -> u64 {
  opaque

  decreases n

  if not (1 <= n <= 64) { return 0 }
  group_mask(changed, n - 1)
    | (if mask_at(changed, 2 * (n - 1)) != 0 { u64(1) <<% (n - 1) } else { 0 })
}

// The byte masks of those groups.
pub spec fn masks_of(changed: [u8], n: Int) -> [u8] {
  opaque

  decreases n

  if n <= 0 { return [] }
  if mask_at(changed, 2 * (n - 1)) == 0 { return masks_of(changed, n - 1) }
  masks_of(changed, n - 1) + [byte_at(changed, 2 * n - 2), byte_at(changed, 2 * n - 1)]
}

// Those of the page's first `n` bytes that changed.
pub spec fn values_of(changed: [u8], page: [u8], n: Int) -> [u8] {
  opaque

  decreases n
  claim result.size == ones(changed, 0, n)

  if n <= 0 { return [] }
  if not bit_at(changed, n - 1) { return values_of(changed, page, n - 1) }
  values_of(changed, page, n - 1) + [byte_at(page, n - 1)]
}

// The package's main promise.
pub proof fn changes_rebuild_state(base: [u8], state: [u8]) {
  spec changes = changes_between(base, state)

  require base.size == state.size

  claim format.are_valid(changes, base.size) and format.applied(base, changes) == state

  (changed, size) = (changed_bytes(base, state), state.size)
  shows_changes(base, state)
  pages_read_back(changed, state, changes, size.ceil_div(1024))
}

pub proof fn shows_changes(base: [u8], state: [u8]) {
  spec changed = changed_bytes(base, state)

  claim every at in 0..8 * changed.size {
    bit_at(changed, at) == (byte_at(base, at) != byte_at(state, at))
  }

  prove every at in 0..8 * changed.size {
    bit_at(changed, at) == (byte_at(base, at) != byte_at(state, at))
  } by {
    shows_eight(base, state, 8 * (at / 8), 8, at % 8)
  }
}

proof fn shows_eight(base: [u8], state: [u8], from: Int, n: Int, k: Int) {
  require 0 <= n <= 8, 0 <= k < 8
  decreases n
  claim has_bit(changed_eight(base, state, from, n), k)
    == (k < n and byte_at(base, from + k) != byte_at(state, from + k))

  if n > 0 { shows_eight(base, state, from, n - 1, k) }
}

pub proof fn shows_groups(changed: [u8], n: Int) {
  require 0 <= n <= 64
  decreases n
  claim every group in 0..64 {
    has_bit(group_mask(changed, n), group) == (group < n and mask_at(changed, 2 * group) != 0)
  }

  if n > 0 { shows_groups(changed, n - 1) }
}

// What one more group adds to a page's values.
pub proof fn more_values(changed: [u8], page: [u8], group: Int, n: Int) {
  spec mask = mask_at(changed, 2 * group)
  spec (before, after) =
    (values_of(changed, page, 16 * group), values_of(changed, page, 16 * group + n))

  require group >= 0, 0 <= n <= 16
  decreases n

  claim after.size == before.size + rank(mask, n)
  claim every i in 0..before.size { after[i] == before[i] }
  claim every i in before.size..after.size {
    any k in 0..n {
      has_bit(mask, k)
        and i == before.size + rank(mask, k)
        and after[i] == byte_at(page, 16 * group + k)
    }
  }

  if n > 0 {
    more_values(changed, page, group, n - 1)
    bits.bits_of_mask(changed, 2 * group)
  }
}

// Groups with no changes add nothing.
pub proof fn skips_groups(changed: [u8], page: [u8], from: Int, to: Int) {
  require 0 <= from <= to, every group in from..to { mask_at(changed, 2 * group) == 0 }
  decreases to
  claim masks_of(changed, to) == masks_of(changed, from)
  claim values_of(changed, page, 16 * to) == values_of(changed, page, 16 * from)

  if from < to {
    skips_groups(changed, page, from, to - 1)
    more_values(changed, page, to - 1, 16)
  }
}

pub proof fn pages_grow(changed: [u8], state: [u8], a: Int, b: Int) {
  require 0 <= a <= b
  decreases b
  claim pages_of(changed, state, a).size <= pages_of(changed, state, b).size

  if a < b { pages_grow(changed, state, a, b - 1) }
}

proof fn values_read_back(changed: [u8], page: [u8], i: Int, n: Int) {
  require 0 <= i < n, bit_at(changed, i)
  decreases n
  claim ones(changed, 0, i) < ones(changed, 0, n)
  claim byte_at(values_of(changed, page, n), ones(changed, 0, i)) == byte_at(page, i)

  if i < n - 1 { values_read_back(changed, page, i, n - 1) }
}

proof fn masks_read_back(changed: [u8], changes: [u8], at: Int, n: Int) {
  spec word = group_mask(changed, 64)

  require 0 <= n <= 64, appears_at(changes, masks_of(changed, n), at)
  decreases n

  claim masks_of(changed, n).size == 2 * rank(word, n)
  claim ones(changes, at, 16 * rank(word, n)) == ones(changed, 0, 16 * n)
  claim every group in 0..n {
    if has_bit(word, group) {
      mask_at(changes, at + 2 * rank(word, group)) == mask_at(changed, 2 * group)
        and ones(changes, at, 16 * rank(word, group)) == ones(changed, 0, 16 * group)
    }
  }

  if n > 0 {
    earlier = masks_of(changed, n - 1)
    masks_read_back(changed, changes, at, n - 1)
    shows_groups(changed, 64)
    bits.ones_of_mask(changed, 0, n - 1)
    bits.ones_of_mask(changes, at, rank(word, n - 1))
    if has_bit(word, n - 1) {
      prove changes[at + earlier.size] == masks_of(changed, n)[earlier.size]
      prove changes[at + earlier.size + 1] == masks_of(changed, n)[earlier.size + 1]
    }
  }
}

proof fn appears_in_parts(bytes: [u8], a: [u8], b: [u8], at: Int) {
  require appears_at(bytes, a + b, at)
  claim appears_at(bytes, a, at) and appears_at(bytes, b, at + a.size)
}

proof fn page_reads_back(changed: [u8], page: [u8], used: Int, changes: [u8], at: Int) {
  spec width = used.ceil_div(128)

  require 1 <= used <= 1024, every i in used..1024 { not bit_at(changed, i) }
  require appears_at(changes, page_of(changed, page, width), at)

  claim format.page_end(changes, at, width) == at + page_of(changed, page, width).size
  claim format.page_fits(changes, at, width, used)
  claim every i in 0..1024 {
    format.page_byte(changes, at, width, i)
      == if bit_at(changed, i) { byte_at(page, i) } else { none }
  }

  word = group_mask(changed, 64)
  head = range_list(0, width).map(k => byte_of(word, k))
  (byte_masks, values) = (masks_of(changed, 64), values_of(changed, page, 1024))
  appears_in_parts(changes, head + byte_masks, values, at)
  shows_groups(changed, 64)
  prove every group in 0..64 { 16 * group < used or not has_bit(word, group) } by {
    bits.bits_of_mask(changed, 2 * group)
    bits.highest_bit(mask_at(changed, 2 * group))
  }

  prove every group in 0..64 {
    has_bit(word, group) == format.names_group(changes, at, width, group)
  } by {
    bits.bit_of_byte(word, group)
    if group < 8 * width { prove changes[at + group / 8] == head[group / 8] }
  }

  format.counts_groups(word, changes, at, width)
  bits.ranks_64(word)
  masks_read_back(changed, changes, at + width, 64)
  prove every i in 0..1024 {
    format.page_byte(changes, at, width, i)
      == if bit_at(changed, i) { byte_at(page, i) } else { none }
  } by {
    mask = mask_at(changed, 2 * (i / 16))
    format.reads_group(word, changes, at, width, i / 16)
    bits.ones_of_mask(changed, 0, i / 16)
    prove has_bit(mask, i % 16) == bit_at(changed, i)
    prove ones(changed, 0, i) == ones(changed, 0, 16 * (i / 16)) + rank(mask, i % 16)
    if bit_at(changed, i) {
      values_read_back(changed, page, i, 1024)
      prove has_bit(word, i / 16)
      prove byte_at(changes, format.values_at(changes, at, width) + ones(changed, 0, i))
        == values[ones(changed, 0, i)]
    }
  }
}

proof fn pages_read_back(changed: [u8], state: [u8], changes: [u8], n: Int) {
  spec size = state.size

  require 0 <= n <= size.ceil_div(1024), appears_at(changes, pages_of(changed, state, n), 0)
  require every at in size..1024 * n { not bit_at(changed, at) }
  decreases n

  claim format.page_start(changes, size, n) == pages_of(changed, state, n).size
  claim every at in 0..1024 * n {
    format.new_byte(changes, size, at)
      == if bit_at(changed, at) { byte_at(state, at) } else { none }
  }

  claim if 1024 * n > size {
    format.page_fits(
      changes,
      format.page_start(changes, size, n - 1),
      format.mask_size(size, n - 1),
      size % 1024,
    )
  }

  if n > 0 {
    (from, width) = (1024 * (n - 1), format.mask_size(size, n - 1))
    (page_changed, page) = (window(changed, from / 8, 128), window(state, from, 1024))
    earlier = pages_of(changed, state, n - 1)
    pages_read_back(changed, state, changes, n - 1)
    prove every i in 0..1024 { bit_at(page_changed, i) == bit_at(changed, from + i) }
    page_reads_back(page_changed, page, min(size - from, 1024), changes, earlier.size)
  }
}
