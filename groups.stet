// States are compared, saved and sent in groups of 16 bytes, which is the width of a shuffle.

import masks

pub const group_size = 16
pub const groups_per_page = 64
pub const page_size = group_size * groups_per_page

pub type Group = [u8; group_size]

// Where a group starts in a state, and the bytes that it once had.
pub data Saved { at: u32, bytes: Group }

pub inline fn group_at(state: [u8], at: Int) -> Group {
  require 0 <= at, at + group_size <= state.size

  var bytes = [u8(0); group_size]
  for k in 0..group_size { bytes[k] = state[at + k] }
  bytes
}

pub inline fn set_group(edit state: [u8], at: Int, bytes: Group) {
  require 0 <= at, at + group_size <= state.size

  for k in 0..group_size { state[at + k] = bytes[k] }
}

// The bits that differ.
pub inline fn flipped(a: Group, b: Group) -> Group {
  var bits = a
  for k in 0..group_size { bits[k] ^= b[k] }
  bits
}

pub inline fn padded<n>(bytes: [u8]) -> [u8; n] {
  require bytes.size <= n

  var whole = [u8(0); n]
  whole[..bytes.size].copy_from(bytes)
  whole
}

// Puts the saved bytes back. If a group was saved twice, the one that's earlier in the list wins.
pub simd fn restore(edit state: [u8], saved: [Saved]) {
  for group in reverse saved { set_group(edit state, group.at, group.bytes) }
}

// Returns the groups of `base` that differ in `state`, or none if there are more than `limit`. A
// short last group is padded with zeros.
pub simd fn differing_groups(base: [u8], state: [u8], limit: Int) -> List<Saved>? {
  require base.size == state.size, state.size <= u32.max_value()

  var saved = List<Saved>()
  whole_size = state.size - state.size % page_size
  for from in 0..whole_size by page_size {
    save_page(base[from..from + page_size], state[from..from + page_size], from, edit saved)
    if saved.size > limit { return none }
  }

  if whole_size < state.size {
    last_base = padded<page_size>(base[whole_size..])
    save_page(last_base, padded<page_size>(state[whole_size..]), whole_size, edit saved)
  }

  if saved.size > limit { none } else { saved }
}

inline fn save_page(base: [u8], state: [u8], from: Int, edit saved: List<Saved>) {
  require base.size == page_size, state.size == page_size

  var groups = changed_groups(byte_masks(base, state))
  while groups != 0 {
    at = masks.first_set_bit(groups) * group_size
    groups = masks.clear_first_set_bit(groups)
    saved.push(Saved { at: u32(from + at), bytes: group_at(base, at) })
  }
}

// Returns a bit for each byte of a page, which is set if the byte differs.
pub inline fn byte_masks(base: [u8], state: [u8]) -> [u8; 2 * groups_per_page] {
  require base.size == page_size, state.size == page_size

  // One comparison covers two groups.
  var bits = [u8(0); 2 * groups_per_page]
  for pair in 0..groups_per_page / 2 {
    differing = masks.bitmask_x32(k => base[32 * pair + k] != state[32 * pair + k])
    bits.store_le32(4 * pair, differing)
  }

  bits
}

pub inline fn changed_groups(bits: [u8]) -> u64 {
  require bits.size == 2 * groups_per_page

  masks.bitmask_x64(group => bits.load_le16(2 * group) != 0)
}
