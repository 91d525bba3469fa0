// The difference between two blocks of one size, as a two-level mask and the bytes that changed.
//
// A block is cut into pages of 1,024 bytes, and a page into groups of 16. Each page is written as:
// - its group mask, with a bit for each group that changed. That's 8 bytes, or for a short last
//   page just as many as its groups need.
// - a byte mask of 2 bytes for each of those groups, with a bit for each byte that changed.
// - the new values of those bytes.
// Masks start at the lowest bit of their first byte.

import masks

const group_size = 16
const groups_per_page = 64
const page_size = group_size * groups_per_page

// The most that a page's masks and bytes can take.
const page_room = 8 + 2 * groups_per_page + page_size

type GroupMaskSize = Int where 1 <= it <= 8

fn group_mask_size(bytes_in_page: Int) -> GroupMaskSize {
  require 1 <= bytes_in_page <= page_size

  bytes_in_page.ceil_div(8 * group_size)
}

// A shuffle for each mask of 8 lanes, with one lane's number in each byte. A table for 16 lanes
// would take a megabyte, so a group's shuffle is made of two halves.
fn shuffle_table(shuffle_for: fn(u8) -> u64) -> [u64; 256] {
  var shuffles = [u64(0); 256]
  for mask in 0..256 { shuffles[mask] = shuffle_for(u8(mask)) }
  shuffles
}

// Lists the lanes that the mask selects, which moves them to the front.
fn gather_shuffle(mask: u8) -> u64 {
  var shuffle: u64 = 0
  for lane in reverse 0..8 {
    if (mask >> lane) & 1 == 1 { shuffle = (shuffle <<% 8) | u64(lane) }
  }

  shuffle
}

const gather_shuffles = shuffle_table(gather_shuffle)
const one_in_each_lane: u64 = 0x0101_0101_0101_0101

// Appends the changes that turn `base` into `state`, and returns true, if that leaves `out` shorter
// than `limit`. Otherwise it leaves `out` as it was.
pub simd fn pack(base: [u8], state: [u8], limit: Int, edit out: List<u8>) -> Bool {
  require base.size == state.size

  start = out.size
  whole_size = state.size - state.size % page_size
  var at = start, from = 0
  while from < whole_size and at < limit {
    to = from + page_size
    out.grow_to(at + page_room, 0)
    at += pack_page(base[from..to], state[from..to], 8, edit out[at..at + page_room])
    from = to
  }

  if from < state.size and at < limit {
    out.grow_to(at + page_room, 0)
    mask_size = group_mask_size(state.size - from)
    at += pack_page(
      padded_page(base[from..]),
      padded_page(state[from..]),
      mask_size,
      edit out[at..at + page_room],
    )
  }

  out.truncate(if at < limit { at } else { start })
  at < limit
}

inline fn padded_page(bytes: [u8]) -> [u8; page_size] {
  require bytes.size <= page_size

  var page = [u8(0); page_size]
  page[..bytes.size].copy_from(bytes)
  page
}

// Returns the size of what it wrote. The bytes of `out` after that are left with junk.
inline fn pack_page(base: [u8], state: [u8], mask_size: GroupMaskSize, edit out: [u8]) -> Int {
  require base.size == page_size, state.size == page_size, out.size == page_room

  // One comparison covers two groups.
  var byte_masks = [u8(0); 2 * groups_per_page]
  for pair in 0..groups_per_page / 2 {
    differing = masks.bitmask_x32(k => base[32 * pair + k] != state[32 * pair + k])
    byte_masks.store_le32(4 * pair, differing)
  }

  var groups = masks.bitmask_x64(group => byte_masks.load_le16(2 * group) != 0)
  out.store_le64(0, groups)

  var mask_at: Int = mask_size, at = mask_size + 2 * groups.count_ones()
  while groups != 0 {
    group = masks.first_set_bit(groups)
    groups = masks.clear_first_set_bit(groups)
    mask = byte_masks.load_le16(2 * group)
    out.store_le16(mask_at, mask)
    mask_at += 2

    from = group * group_size
    gather_group(state[from..from + group_size], mask, edit out[at..at + group_size])
    at += mask.count_ones()
  }

  at
}

// Writes the bytes that the mask selects at the start of `out`, and may leave junk after them.
inline fn gather_group(group: [u8], mask: u16, edit out: [u8]) {
  require group.size == group_size, out.size == group_size

  low = u8.wrap(mask)
  var shuffle = [u8(0); 16], row = [u8(0); 16], gathered = [u8(0); 16]
  shuffle.store_le64(0, gather_shuffles[low])
  shuffle.store_le64(8, gather_shuffles[mask >> 8] | (8 * one_in_each_lane))
  for k in 0..16 { row[k] = group[k] }
  for k in 0..16 { gathered[k] = row[shuffle[k] & 15] }

  // The second half goes over the junk at the end of the first.
  out.store_le64(0, gathered.load_le64(0))
  out.store_le64(low.count_ones(), gathered.load_le64(8))
}
