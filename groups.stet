// States are compared, saved and sent in groups of 16 bytes, which is the width of a shuffle.

part proofs/groups

import masks
import ./bits { bit_at, byte_at }

pub const group_size = 16
pub const groups_per_page = 64
pub const page_size = group_size * groups_per_page

pub type Group = [u8; group_size]

// A group's number, counting from the start of its state, and the bytes that it once had.
pub data Saved { number: u32, bytes: Group }

// What a list has for one byte of the state. If its group was saved twice, the earlier one wins.
pub spec fn saved_byte(saved: [Saved], at: Int) -> u8? {
  decreases saved.size

  if saved.size == 0 or at < 0 { return none }
  if saved[0].number == at / group_size { return saved[0].bytes[at % group_size] }
  saved_byte(saved[1..], at)
}

pub spec fn restored(state: [u8], saved: [Saved]) -> [u8] {
  opaque

  claim result.size == state.size
  claim every at in 0..state.size { result[at] == (saved_byte(saved, at) else state[at]) }

  range_list(0, state.size).map(at => saved_byte(saved, at) else state[at])
}

// Each group starts within a state of this size.
pub spec fn are_within(saved: [Saved], size: Int) -> Bool {
  every i in 0..saved.size { saved[i].number * group_size < size }
}

pub spec fn differs(base: [u8], state: [u8], number: Int) -> Bool {
  any at in number * group_size..(number + 1) * group_size {
    byte_at(base, at) != byte_at(state, at)
  }
}

// There's a bit for each byte, which is set if the two states differ there.
pub spec fn marks_changes(byte_masks: [u8], base: [u8], state: [u8]) -> Bool {
  base.size == state.size
    and byte_masks.size * 8 == state.size
    and every at in 0..state.size { bit_at(byte_masks, at) == (base[at] != state[at]) }
}

// `whole` is `state`, and then zeros.
pub spec fn pads(whole: [u8], state: [u8]) -> Bool {
  whole.size >= state.size and every at in 0..whole.size { whole[at] == byte_at(state, at) }
}

pub inline fn group_at(state: [u8], at: Int) -> Group {
  require 0 <= at, at + group_size <= state.size

  claim every k in 0..group_size { result[k] == state[at + k] }

  var bytes = [u8(0); group_size]
  for k in 0..group_size { bytes[k] = state[at + k] }
  bytes
}

pub inline fn set_group(edit state: [u8], at: Int, bytes: Group) {
  require 0 <= at, at + group_size <= state.size

  claim every i in 0..state.size {
    state[i] == if at <= i < at + group_size { bytes[i - at] } else { (old state)[i] }
  }

  for k in 0..group_size { state[at + k] = bytes[k] }
}

// The bits that differ.
pub inline fn flipped(a: Group, b: Group) -> Group {
  claim every k in 0..group_size { result[k] == a[k] ^ b[k] }

  var bits = a
  for k in 0..group_size { bits[k] ^= b[k] }
  bits
}

pub inline fn padded<n>(bytes: [u8]) -> [u8; n] {
  require bytes.size <= n

  claim pads(result, bytes)

  var whole = [u8(0); n]
  whole[..bytes.size].copy_from(bytes)
  whole
}

// Three saved groups take less than a line of the cache.
pub fn prefetch_saved(saved: [Saved], count: Size) {
  for i in 0..count by 3 { saved.prefetch(i) }
}

// Puts the saved bytes back. If a group was saved twice, the one that's earlier in the list wins.
internal simd fn restore(edit state: [u8], saved: [Saved]) {
  proved require are_within(saved, state.size), state.size % group_size == 0
  claim never panics
  claim state == restored(old state, saved)

  for group in reverse saved {
    set_group(edit state, Int(group.number) * group_size, group.bytes)
  }
}

// Sets a bit for each byte of a page that differs, and clears the rest.
pub inline fn compare_page(base: [u8], state: [u8], edit byte_masks: [u8]) {
  require base.size == page_size, state.size == page_size, byte_masks.size == page_size / 8

  claim marks_changes(byte_masks, base, state)

  for i in 0..page_size / 64 {
    invariant every at in 0..64 * i { bit_at(byte_masks, at) == (base[at] != state[at]) }

    byte_masks.store_le64(8 * i, masks.bitmask_x64(k => base[64 * i + k] != state[64 * i + k]))
  }
}

pub simd fn compare_pages(base: [u8], state: [u8], edit byte_masks: [u8]) {
  require base.size == state.size, state.size % page_size == 0, byte_masks.size == state.size / 8

  claim never panics
  claim marks_changes(byte_masks, base, state)

  for page in 0..state.size / page_size {
    compare_page(
      base.chunk(page, page_size),
      state.chunk(page, page_size),
      edit byte_masks.chunk(page, page_size / 8),
    )
  }
}

// Compares saved groups with a state. If one was saved twice, the earlier in the list wins.
internal simd fn compare_saved(saved: [Saved], state: [u8], edit byte_masks: [u8]) {
  require byte_masks.size * 8 == state.size

  proved require are_within(saved, state.size), state.size % group_size == 0
  claim never panics
  claim every at in 0..state.size {
    bit_at(byte_masks, at)
      == if saved_byte(saved, at) is some(byte) {
        byte != state[at]
      } else {
        bit_at(old byte_masks, at)
      }
  }

  for group in reverse saved {
    now = group_at(state, Int(group.number) * group_size)
    byte_masks.store_le16(2 * Int(group.number), masks.bitmask_x16(k => now[k] != group.bytes[k]))
  }
}

// Returns the group mask of a page.
pub inline fn differing_groups(base: [u8], state: [u8]) -> u64 {
  require base.size == page_size, state.size == page_size

  claim every number in 0..groups_per_page {
    has_bit(result, number) == differs(base, state, number)
  }

  var byte_masks = [u8(0); page_size / 8]
  compare_page(base, state, edit byte_masks)
  prove every number in 0..groups_per_page {
    (byte_masks.load_le16(2 * number) != 0) == differs(base, state, number)
  } by {
    mask_shows_change(byte_masks, base, state, number)
  }

  changed_groups(byte_masks)
}

pub inline fn changed_groups(byte_masks: [u8]) -> u64 {
  require byte_masks.size == 2 * groups_per_page

  claim every group in 0..groups_per_page {
    has_bit(result, group) == (byte_masks.load_le16(2 * group) != 0)
  }

  masks.bitmask_x64(group => byte_masks.load_le16(2 * group) != 0)
}
