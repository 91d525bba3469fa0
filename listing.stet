// Turns the group masks of a state's pages into one list of groups.
//
// A page usually has a few changed groups, and a loop over them would mispredict its end every
// time. So each page is given a fixed amount of work, and later passes are long loops over the
// list.

part proofs/listing

import masks
import ./bits { bits_from, byte_at, byte_of, rank }
import ./groups { group_at, group_size, groups_per_page, set_group }

// This many of a page's groups are handled whether or not it has them. Any more take a loop.
pub const batch = 12

pub const vector_size = 64
pub const groups_per_vector = vector_size / group_size

// A copy of some groups has room for this many more, so that adding a few doesn't move it.
const spare_groups = 16

// The number of masks to make for a state, since they're read eight at a time.
pub fn mask_count(size: Size) -> Int { size.ceil_div(groups.page_size).round_up(8) }

pub data Listing {
  // The groups' numbers in order, and then zeros up to a whole vector.
  numbers: List<u32>,
  // For each page, the position in that list of its first group.
  firsts: List<u32>,
}

pub spec fn is_listed(pages: [u64], number: Int) -> Bool {
  0 <= number < groups_per_page * pages.size
    and has_bit(pages[number / groups_per_page], number % groups_per_page)
}

// How many of the groups before this one are listed.
pub spec fn position(pages: [u64], number: Int) -> Int {
  decreases number
  claim 0 <= result <= max(number, 0)

  if number <= 0 {
    0
  } else {
    position(pages, number - 1) + Int(is_listed(pages, number - 1))
  }
}

pub spec fn listed_count(pages: [u64]) -> Int { position(pages, groups_per_page * pages.size) }

// The first `count` numbers are those of the first `count` listed groups.
pub spec fn starts_list(numbers: [u32], pages: [u64], count: Int) -> Bool {
  count <= numbers.size and every i in 0..count {
    is_listed(pages, numbers[i]) and position(pages, numbers[i]) == i
  }
}

pub spec fn has_firsts(firsts: [u32], pages: [u64]) -> Bool {
  firsts.size == pages.size
    and every page in 0..pages.size { firsts[page] == position(pages, groups_per_page * page) }
}

pub spec fn Listing.lists(self, pages: [u64]) -> Bool {
  count = listed_count(pages)
  @numbers.size == count.round_up(groups_per_vector)
    and starts_list(@numbers, pages, count)
    and has_firsts(@firsts, pages)
    and every i in count..@numbers.size { @numbers[i] == 0 }
}

// `count` is the number of bits that are set in the masks.
internal simd fn Listing.of(pages: [u64], count: Size) -> Listing {
  require pages.size % 8 == 0, pages.size <= 1 << 24, count <= 1 << 30

  proved require count == listed_count(pages)
  claim never panics
  claim result.lists(pages)

  var numbers = List.filled(count + groups_per_page, u32(0))
  var firsts = List.filled(pages.size, u32(0)), end: Size = 0
  for from in 0..pages.size by 8 {
    invariant end == position(pages, groups_per_page * from) and starts_list(numbers, pages, end)
    invariant every page in 0..from { firsts[page] == position(pages, groups_per_page * page) }

    found = lowest_bits(pages[from..from + 8])
    for k in 0..8 {
      invariant end == position(pages, groups_per_page * (from + k))
      invariant starts_list(numbers, pages, end)
      invariant every page in 0..from + k {
        firsts[page] == position(pages, groups_per_page * page)
      }

      proof page_positions(pages, from + k)
      mask = pages[from + k]
      firsts[from + k] = u32(end)
      list_page(
        from + k,
        mask,
        found[16 * k..16 * k + 16],
        edit numbers[end..end + groups_per_page],
      )
      prove every i in end..end + mask.count_ones() {
        is_listed(pages, numbers[i]) and position(pages, numbers[i]) == i
      } by {
        nth_bit_has_rank(mask, i - end)
      }

      end += mask.count_ones()
    }
  }

  numbers.truncate(count.round_up(groups_per_vector))
  numbers[count..].fill(0)
  Listing { numbers, firsts }
}

// Writes the numbers of a page's groups, and junk after them.
inline fn list_page(page: Size, mask: u64, found: [u8], edit out: [u32]) {
  require page < 1 << 24, found.size == 16, out.size == groups_per_page

  proved require every i in 0..batch { found[i] == nth_bit(mask, i) }
  claim every i in 0..mask.count_ones() { out[i] == page * groups_per_page + nth_bit(mask, i) }

  start = u32(page * groups_per_page)
  prove every i in 0..mask.count_ones() { nth_bit(mask, i) < 64 } by { nth_bit_has_rank(mask, i) }
  for i in 0..16 { out[i] = start | u32(found[i]) }
  if mask.count_ones() > batch {
    var left = mask
    for i in 0..mask.count_ones() {
      invariant left == cleared(mask, i)
      invariant every j in 0..i { out[j] == start + nth_bit(mask, j) }

      prove nth_bit(mask, i) < 64
      out[i] = start | u32(masks.first_set_bit(left))
      left = masks.clear_first_set_bit(left)
    }
  }
}

// Returns 16 bytes for each of eight masks, which start with the positions of a batch of its bits.
inline fn lowest_bits(pages: [u64]) -> [u8; 8 * 16] {
  require pages.size == 8

  claim every k in 0..8 {
    every i in 0..batch { result[16 * k + i] == nth_bit(pages[k], i) }
  }

  // The masks are side by side in a vector, and each gives up its lowest bit in every turn.
  var left = [u64(0); 8], found = [[u64(0); 8]; 2]
  for k in 0..8 { left[k] = pages[k] }
  for turn in 0..batch {
    invariant every k in 0..8 { left[k] == cleared(pages[k], turn) }
    invariant every k in 0..8 {
      every i in 0..16 {
        byte_of(found[i / 8][k], i % 8) == if i < turn { nth_bit(pages[k], i) } else { 0 }
      }
    }

    note_lowest_bits(left, turn % 8, edit found[turn / 8])
    clear_lowest_bits(edit left)
  }

  var paired = [u64(0); 16], bytes = [u8(0); 8 * 16]
  for k in 0..16 { paired[k] = found[k % 2][k / 2] }
  for k in 0..16 {
    invariant every at in 0..8 * k { bytes[at] == byte_of(paired[at / 8], at % 8) }

    bytes.store_le64(8 * k, paired[k])
  }

  bytes
}

// Puts the position of each mask's lowest bit in one byte of its word.
inline fn note_lowest_bits(left: [u64; 8], at: Int, edit found: [u64; 8]) {
  require 0 <= at < 8

  proved require every k in 0..8 { byte_of(found[k], at) == 0 }
  claim every k in 0..8 {
    every i in 0..8 {
      byte_of(found[k], i)
        == if i == at { masks.first_set_bit(left[k]) } else { Int(byte_of((old found)[k], i)) }
    }
  }

  for k in 0..8 {
    proof bits.sets_byte(found[k], at, u64(left[k].trailing_zeros()))
    found[k] |= u64(left[k].trailing_zeros()) <<% (8 * at)
  }
}

inline fn clear_lowest_bits(edit left: [u64; 8]) {
  claim every k in 0..8 { left[k] == masks.clear_first_set_bit((old left)[k]) }

  for k in 0..8 { left[k] &= left[k] -% 1 }
}

// Copies out the listed groups of a state. A short last group is padded with zeros.
internal simd fn Listing.bytes_in(self, state: [u8]) -> List<u8> {
  proved require @numbers.size % groups_per_vector == 0
  proved require every i in 0..@numbers.size { @numbers[i] * group_size <= state.size }
  claim never panics
  claim result.size == @numbers.size * group_size
  claim every at in 0..result.size {
    result[at] == byte_at(state, @numbers[at / group_size] * group_size + at % group_size)
  }

  var bytes = List<u8>()
  bytes.reserve_exact((@numbers.size + spare_groups) * group_size)
  for i in 0..@numbers.size / groups_per_vector {
    var row = [u8(0); vector_size]
    for k in 0..groups_per_vector {
      invariant every at in 0..k * group_size {
        row[at] == byte_at(
          state,
          @numbers[groups_per_vector * i + at / group_size] * group_size + at % group_size,
        )
      }

      from = Int(@numbers[groups_per_vector * i + k]) * group_size
      group = if from + group_size <= state.size {
        group_at(state, from)
      } else {
        groups.padded<group_size>(state[from..])
      }

      set_group(edit row, k * group_size, group)
    }

    bytes.extend(row)
  }

  bytes
}
