// States are compared, saved and sent in groups of 16 bytes, which is the width of a shuffle.

import masks

pub const group_size = 16
pub const groups_per_page = 64
pub const page_size = group_size * groups_per_page

pub type Group = [u8; group_size]

// A group's number, counting from the start of its state, and the bytes that it once had.
pub data Saved { number: u32, bytes: Group }

pub inline fn group_at(state: [u8], at: Int) -> Group {
  require 0 <= at, at + group_size <= state.size

  var bytes = [u8(0); group_size]
  for k in 0..group_size { bytes[k] = state[at + k] }
  bytes
}

pub inline fn set_group(edit state: [u8], at: Int, bytes: Group) {
  require 0 <= at, at + group_size <= state.size

  for k in 0..group_size { state[at + k] = bytes[k] }
}

// The bits that differ.
pub inline fn flipped(a: Group, b: Group) -> Group {
  var bits = a
  for k in 0..group_size { bits[k] ^= b[k] }
  bits
}

pub inline fn padded<n>(bytes: [u8]) -> [u8; n] {
  require bytes.size <= n

  var whole = [u8(0); n]
  whole[..bytes.size].copy_from(bytes)
  whole
}

// Three saved groups take less than a line of the cache.
pub fn prefetch_saved(saved: [Saved], count: Size) {
  for i in 0..count by 3 { saved.prefetch(i) }
}

// Puts the saved bytes back. If a group was saved twice, the one that's earlier in the list wins.
pub simd fn restore(edit state: [u8], saved: [Saved]) {
  for group in reverse saved {
    set_group(edit state, Int(group.number) * group_size, group.bytes)
  }
}

// Sets a bit for each byte of a page that differs, and clears the rest.
pub inline fn compare_page(base: [u8], state: [u8], edit byte_masks: [u8]) {
  require base.size == page_size, state.size == page_size, byte_masks.size == page_size / 8

  for i in 0..page_size / 64 {
    byte_masks.store_le64(8 * i, masks.bitmask_x64(k => base[64 * i + k] != state[64 * i + k]))
  }
}

pub simd fn compare_pages(base: [u8], state: [u8], edit byte_masks: [u8]) {
  require base.size == state.size, state.size % page_size == 0, byte_masks.size == state.size / 8

  for page in 0..state.size / page_size {
    compare_page(
      base.chunk(page, page_size),
      state.chunk(page, page_size),
      edit byte_masks.chunk(page, page_size / 8),
    )
  }
}

// Compares saved groups with a state. If one was saved twice, the earlier in the list wins.
pub simd fn compare_saved(saved: [Saved], state: [u8], edit byte_masks: [u8]) {
  require byte_masks.size * 8 == state.size

  for group in reverse saved {
    now = group_at(state, Int(group.number) * group_size)
    byte_masks.store_le16(2 * Int(group.number), masks.bitmask_x16(k => now[k] != group.bytes[k]))
  }
}

// Returns the group mask of a page.
pub inline fn differing_groups(base: [u8], state: [u8]) -> u64 {
  require base.size == page_size, state.size == page_size

  var byte_masks = [u8(0); page_size / 8]
  compare_page(base, state, edit byte_masks)
  changed_groups(byte_masks)
}

pub inline fn changed_groups(bits: [u8]) -> u64 {
  require bits.size == 2 * groups_per_page

  masks.bitmask_x64(group => bits.load_le16(2 * group) != 0)
}
