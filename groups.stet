// States are compared, saved and sent in groups of 16 bytes, which is the width of a shuffle.

import masks

pub const group_size = 16
pub const groups_per_page = 64
pub const page_size = group_size * groups_per_page

pub type Group = [u8; group_size]

// A group's number, counting from the start of its state, and the bytes that it once had.
pub data Saved { number: u32, bytes: Group }

pub inline fn group_at(state: [u8], at: Int) -> Group {
  require 0 <= at, at + group_size <= state.size

  var bytes = [u8(0); group_size]
  for k in 0..group_size { bytes[k] = state[at + k] }
  bytes
}

pub inline fn set_group(edit state: [u8], at: Int, bytes: Group) {
  require 0 <= at, at + group_size <= state.size

  for k in 0..group_size { state[at + k] = bytes[k] }
}

// The bits that differ.
pub inline fn flipped(a: Group, b: Group) -> Group {
  var bits = a
  for k in 0..group_size { bits[k] ^= b[k] }
  bits
}

pub inline fn padded<n>(bytes: [u8]) -> [u8; n] {
  require bytes.size <= n

  var whole = [u8(0); n]
  whole[..bytes.size].copy_from(bytes)
  whole
}

// Puts the saved bytes back. If a group was saved twice, the one that's earlier in the list wins.
pub simd fn restore(edit state: [u8], saved: [Saved]) {
  for group in reverse saved {
    set_group(edit state, Int(group.number) * group_size, group.bytes)
  }
}

// Returns a bit for each byte of a page, which is set if the byte differs.
pub inline fn byte_masks(base: [u8], state: [u8]) -> [u8; 2 * groups_per_page] {
  require base.size == page_size, state.size == page_size

  // One comparison covers two groups.
  var bits = [u8(0); 2 * groups_per_page]
  for pair in 0..groups_per_page / 2 {
    differing = masks.bitmask_x32(k => base[32 * pair + k] != state[32 * pair + k])
    bits.store_le32(4 * pair, differing)
  }

  bits
}

pub inline fn changed_groups(bits: [u8]) -> u64 {
  require bits.size == 2 * groups_per_page

  masks.bitmask_x64(group => bits.load_le16(2 * group) != 0)
}
