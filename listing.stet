// Turns the group masks of a state's pages into one list of groups.
//
// A page usually has a few changed groups, and a loop over them would mispredict its end every
// time. So each page is given a fixed amount of work, and later passes are long loops over the
// list.

import masks
import ./groups { group_at, group_size, groups_per_page, set_group }

// This many of a page's groups are handled whether or not it has them. Any more take a loop.
pub const batch = 12

pub const vector_size = 64
pub const groups_per_vector = vector_size / group_size

// A copy of some groups has room for this many more, so that adding a few doesn't move it.
const spare_groups = 16

// The number of masks to make for a state, since they're read eight at a time.
pub fn mask_count(size: Size) -> Int { size.ceil_div(groups.page_size).round_up(8) }

pub data Listing {
  // The groups' numbers in order, and then zeros up to a whole vector.
  numbers: List<u32>,
  // For each page, the position in that list of its first group.
  firsts: List<u32>,
}

// `count` is the number of bits that are set in the masks.
pub simd fn Listing.of(pages: [u64], count: Size) -> Listing {
  require pages.size % 8 == 0, pages.size <= 1 << 24, count <= 1 << 30

  var numbers = List.filled(count + groups_per_page, u32(0))
  var firsts = List.filled(pages.size, u32(0)), end: Size = 0
  for from in 0..pages.size by 8 {
    found = lowest_bits(pages[from..from + 8])
    for k in 0..8 {
      var bits = pages[from + k]
      start = u32((from + k) * groups_per_page)
      firsts[from + k] = u32(end)
      edit out = numbers[end..end + groups_per_page]
      end += bits.count_ones()
      for i in 0..16 { out[i] = start | u32(found[16 * k + i]) }
      if bits.count_ones() > batch {
        for i in 0..bits.count_ones() {
          out[i] = start | u32(masks.first_set_bit(bits))
          bits = masks.clear_first_set_bit(bits)
        }
      }
    }
  }

  numbers.truncate(count.round_up(groups_per_vector))
  numbers[count..].fill(0)
  Listing { numbers, firsts }
}

// Returns 16 bytes for each of eight masks, which start with the positions of a batch of its bits.
inline fn lowest_bits(pages: [u64]) -> [u8; 8 * 16] {
  require pages.size == 8

  // The masks are side by side in a vector, and each gives up its lowest bit in every turn.
  var left = [u64(0); 8], found = [[u64(0); 8]; 2]
  for k in 0..8 { left[k] = pages[k] }
  for turn in 0..batch {
    for k in 0..8 {
      found[turn / 8][k] |= u64(left[k].trailing_zeros()) <<% (8 * (turn % 8))
    }

    for k in 0..8 { left[k] &= left[k] -% 1 }
  }

  var paired = [u64(0); 16], bytes = [u8(0); 8 * 16]
  for k in 0..16 { paired[k] = found[k % 2][k / 2] }
  for k in 0..16 { bytes.store_le64(8 * k, paired[k]) }
  bytes
}

// Copies out the listed groups of a state. A short last group is padded with zeros.
pub simd fn Listing.bytes_in(self, state: [u8]) -> List<u8> {
  var bytes = List<u8>()
  bytes.reserve_exact((@numbers.size + spare_groups) * group_size)
  for i in 0..@numbers.size / groups_per_vector {
    var row = [u8(0); vector_size]
    for k in 0..groups_per_vector {
      from = Int(@numbers[groups_per_vector * i + k]) * group_size
      group = if from + group_size <= state.size {
        group_at(state, from)
      } else {
        groups.padded<group_size>(state[from..])
      }

      set_group(edit row, k * group_size, group)
    }

    bytes.extend(row)
  }

  bytes
}
