// The difference between two blocks of one size, as a two-level mask and the bytes that changed.
//
// A block is cut into pages of 1,024 bytes, and a page into groups of 16. Each page is written as:
// - its group mask, with a bit for each group that changed. That's 8 bytes, or for a short last
//   page just as many as its groups need.
// - a byte mask of 2 bytes for each of those groups, with a bit for each byte that changed.
// - the new values of those bytes.
// Masks start at the lowest bit of their first byte. encoding.stet and format.stet say the same for
// proofs.

part proofs/delta

import masks
import ./bits { bit_at, bits_from, byte_at, byte_of, ones, rank }
import ./encoding { masks_of, pages_of, values_of, window }
import ./format
import ./groups { group_size, groups_per_page, padded, page_size }

// The most that a page's masks and bytes can take.
const page_room = 8 + 2 * groups_per_page + page_size

type GroupMaskSize = Int where 1 <= it <= 8

fn group_mask_size(bytes_in_page: Int) -> GroupMaskSize {
  require 1 <= bytes_in_page <= page_size

  bytes_in_page.ceil_div(8 * group_size)
}

// A shuffle for each mask of 8 lanes, with one lane's number in each byte. A table for 16 lanes
// would take a megabyte, so a group's shuffle is made of two halves.
fn shuffle_table(shuffle_for: fn(u8) -> u64) -> [u64; 256] {
  var shuffles = [u64(0); 256]
  for mask in 0..256 { shuffles[mask] = shuffle_for(u8(mask)) }
  shuffles
}

// Lists the lanes that the mask selects, which moves them to the front.
fn gather_shuffle(mask: u8) -> u64 {
  var shuffle: u64 = 0
  for lane in reverse 0..8 {
    if (mask >> lane) & 1 == 1 { shuffle = (shuffle <<% 8) | u64(lane) }
  }

  shuffle
}

// Gives each lane the count of selected lanes before it, which is where its byte was gathered to.
fn spread_shuffle(mask: u8) -> u64 {
  var shuffle: u64 = 0
  for lane in 0..8 {
    selected_before = (Int(mask) & ((1 << lane) - 1)).count_ones()
    shuffle |= u64(selected_before) << (8 * lane)
  }

  shuffle
}

const gather_shuffles = shuffle_table(gather_shuffle)
const high_gather_shuffles = shuffle_table(mask => gather_shuffle(mask) | (8 * one_in_each_lane))
const spread_shuffles = shuffle_table(spread_shuffle)
const one_in_each_lane: u64 = 0x0101_0101_0101_0101

// Pages are packed in a buffer, which is emptied once it holds more than this.
const buffer_size = 4096

// Appends the changes that turn `base` into `state`, and returns true, if that leaves `out` shorter
// than `limit`. Otherwise it leaves `out` as it was.
pub simd fn pack(base: [u8], state: [u8], limit: Int, edit out: List<u8>) -> Bool {
  require base.size == state.size

  claim never panics
  claim is_appended(old out, encoding.changes_between(base, state), limit, out, result)

  pack_pages(:compared_with(base), state, limit, edit out)
}

// As `pack`, for a caller that already knows which bytes changed. It has the byte masks of every
// group, for a whole number of pages.
pub simd fn pack_masked(all_masks: [u8], state: [u8], limit: Int, edit out: List<u8>) -> Bool {
  require all_masks.size == state.size.round_up(page_size) / 8

  claim never panics
  claim is_appended(
    old out,
    pages_of(all_masks, state, state.size.ceil_div(page_size)),
    limit,
    out,
    result,
  )

  pack_pages(:known(all_masks), state, limit, edit out)
}

pub spec fn is_appended(before: [u8], changes: [u8], limit: Int, after: [u8], fits: Bool) -> Bool {
  fits == (before.size + changes.size < limit)
    and after == if fits { before + changes } else { before }
}

// Where the byte masks come from.
type Source = compared_with([u8]) | known([u8])

inline fn Source.find_masks(
  self,
  from: Size,
  page: [u8],
  state: ProofOnly<List<u8>>,
  edit byte_masks: [u8; page_size / 8],
) {
  proved require @suits(state), from % page_size == 0, from < state.size
  proved require page == window(state, from, page_size)
  claim byte_masks == window(@all_masks(state), from / 8, page_size / 8)

  match self {
    :compared_with(base) => {
      if from + page_size <= base.size {
        groups.compare_page(base[from..from + page_size], page, edit byte_masks)
      } else {
        groups.compare_page(padded<page_size>(base[from..]), page, edit byte_masks)
      }

      proof {
        encoding.shows_changes(base, state)
        prove every i in 0..page_size {
          bit_at(byte_masks, i) == bit_at(@all_masks(state), from + i)
        }

        bits.same_bits(byte_masks, window(@all_masks(state), from / 8, page_size / 8))
      }
    }
    :known(all_masks) => byte_masks.copy_from(all_masks[from / 8..from / 8 + page_size / 8])
  }
}

inline fn pack_pages(source: Source, state: [u8], limit: Int, edit out: List<u8>) -> Bool {
  spec changed = source.all_masks(state)

  proved require source.suits(state)
  claim is_appended(
    old out,
    pages_of(changed, state, state.size.ceil_div(page_size)),
    limit,
    out,
    result,
  )

  start = out.size
  var buffer = [u8(0); buffer_size + page_room], byte_masks = [u8(0); page_size / 8]
  var at: Size = 0, from = 0
  while from < state.size and out.size + at < limit {
    invariant from % page_size == 0 and at <= buffer_size + page_room
    invariant out + buffer[..at] == old out + pages_of(changed, state, from / page_size)

    if at > buffer_size {
      out.extend(buffer[..at])
      at = 0
    }

    if from + page_size <= state.size {
      page = state[from..from + page_size]
      source.find_masks(from, page, proof_only(state), edit byte_masks)
      at += pack_page(byte_masks, page, 8, edit buffer[at..at + page_room])
    } else {
      page = padded<page_size>(state[from..])
      source.find_masks(from, page, proof_only(state), edit byte_masks)
      at += pack_page(
        byte_masks,
        page,
        group_mask_size(state.size - from),
        edit buffer[at..at + page_room],
      )
    }

    from += page_size
  }

  proof encoding.pages_grow(changed, state, from / page_size, state.size.ceil_div(page_size))
  fits = out.size + at < limit
  if fits { out.extend(buffer[..at]) } else { out.truncate(start) }
  fits
}

// Returns the size of what it wrote. The bytes of `out` after that are left with junk.
inline fn pack_page(
  byte_masks: [u8],
  state: [u8],
  mask_size: GroupMaskSize,
  edit out: [u8],
) -> Int {
  require byte_masks.size == page_size / 8, state.size == page_size, out.size == page_room

  claim 0 <= result <= page_room
  claim out[..result] == encoding.page_of(byte_masks, state, mask_size)

  var left = groups.changed_groups(byte_masks)
  out.store_le64(0, left)

  var mask_at: Int = mask_size, at = mask_size + 2 * left.count_ones()
  spec (word, values_at) = (left, at)
  spec var done = 0
  proof {
    is_group_mask(word, byte_masks)
    bits.bytes_of_le64(out, 0)
    bits.no_bits_visited(word)
    unfold masks_of(byte_masks, 0)
  }

  while left != 0 {
    invariant 0 <= mask_at and mask_at + 2 * left.count_ones() <= 8 + 2 * groups_per_page
    invariant 0 <= at and at + group_size * left.count_ones() <= page_room
    invariant 0 <= done <= 64 and left == bits_from(word, done)
    invariant every k in 0..mask_size { out[k] == byte_of(word, k) }
    invariant mask_at == mask_size + 2 * rank(word, done) and mask_at <= values_at <= at
    invariant holds(out, mask_size, mask_at, masks_of(byte_masks, done))
    invariant holds(out, values_at, at, values_of(byte_masks, state, 16 * done))

    proof bits.next_bit(word, done)
    group = masks.first_set_bit(left)
    left = masks.clear_first_set_bit(left)
    mask = byte_masks.load_le16(2 * group)
    proof {
      encoding.skips_groups(byte_masks, state, done, group)
      bits.bits_of_mask(byte_masks, 2 * group)
      bits.ranks_16(mask)
      encoding.more_values(byte_masks, state, group, 16)
      unfold masks_of(byte_masks, group + 1)
    }

    out.store_le16(mask_at, mask)
    prove out[mask_at] == byte_masks[2 * group] and out[mask_at + 1] == byte_masks[2 * group + 1]
    mask_at += 2
    prove holds(out, mask_size, mask_at, masks_of(byte_masks, group + 1))

    from = group * group_size
    gather_group(state[from..from + group_size], mask, edit out[at..at + group_size])
    at += mask.count_ones()
    spec done = group + 1
  }

  proof {
    bits.next_bit(word, done)
    encoding.skips_groups(byte_masks, state, done, 64)
    unfold encoding.page_of(byte_masks, state, mask_size)
  }

  at
}

// Writes the bytes that the mask selects at the start of `out`, and may leave junk after them.
inline fn gather_group(group: [u8], mask: u16, edit out: [u8]) {
  require group.size == group_size, out.size == group_size

  claim every k in 0..group_size { not has_bit(mask, k) or out[rank(mask, k)] == group[k] }

  low = u8.wrap(mask)
  var shuffle = [u8(0); 16], row = [u8(0); 16], gathered = [u8(0); 16]
  shuffle.store_le64(0, gather_shuffles[low])
  shuffle.store_le64(8, high_gather_shuffles[mask >> 8])
  proof {
    bits.bytes_of_le64(shuffle, 0)
    bits.bytes_of_le64(shuffle, 8)
  }

  for k in 0..16 { row[k] = group[k] }
  for k in 0..16 { gathered[k] = row[shuffle[k] & 15] }

  prove every k in 0..8 {
    not has_bit(low, k) or gathered[bits.ones_below(low, k)] == group[k]
  } by {
    gathers_half(low, k)
    prove shuffle[bits.ones_below(low, k)] & 15 == k
  }

  prove every k in 0..8 {
    not has_bit(u8(mask >> 8), k) or gathered[8 + bits.ones_below(u8(mask >> 8), k)] == group[8 + k]
  } by {
    prove shuffle[8 + bits.ones_below(u8(mask >> 8), k)] & 15 == 8 + k
  }

  // The second half goes over the junk at the end of the first.
  out.store_le64(0, gathered.load_le64(0))
  out.store_le64(low.count_ones(), gathered.load_le64(8))
  prove every k in 0..group_size { not has_bit(mask, k) or out[rank(mask, k)] == group[k] } by {
    bits.rank_of_halves(mask, k)
  }
}

// Writes `base` with the changes applied to `state`. Returns false, and leaves junk there, if the
// changes are cut short, have bytes left over, or reach past the end of the block.
pub simd fn unpack(base: [u8], changes: [u8], edit state: [u8]) -> Bool {
  require base.size == state.size

  claim never panics
  claim result == format.are_valid(changes, base.size)
  claim if result { state == format.applied(base, changes) }

  whole_size = state.size - state.size % page_size
  var at: Size = 0
  for number in 0..whole_size / page_size {
    invariant at == format.page_start(changes, base.size, number) and at <= changes.size
    invariant every i in 0..number * page_size {
      state[i] == (format.new_byte(changes, base.size, i) else base[i])
    }

    proof format.pages_are_in_order(changes, base.size, number + 1, base.size.ceil_div(page_size))

    // Copying a page at a time means that it's still in the cache when it's patched.
    from = number * page_size
    edit page = state[from..from + page_size]
    page.copy_from(base[from..from + page_size])
    at = unpack_page(changes, at, page_size, edit page) else return false
  }

  if whole_size < state.size {
    rest = base[whole_size..]
    var page = padded<page_size>(rest)
    at = unpack_page(changes, at, rest.size, edit page) else return false
    state[whole_size..].copy_from(page[..rest.size])
  }

  at == changes.size
}

// Patches a page that holds `used` bytes of the block, from the changes at `start`. Returns where
// they end.
inline fn unpack_page(changes: [u8], start: Size, used: Int, edit page: [u8]) -> Size? {
  require 1 <= used <= page_size, page.size == page_size

  spec width = used.ceil_div(128)
  spec end = format.page_end(changes, start, width)

  claim result
    == if end <= changes.size and format.page_fits(changes, start, width, used) {
      Size(end)
    } else {
      none
    }

  claim if result is not none {
    every i in 0..page_size {
      page[i] == (format.page_byte(changes, start, width, i) else (old page)[i])
    }
  }

  mask_size = group_mask_size(used)
  var left = (try changes.slice(start, start + mask_size)).load_le64_padded()
  var mask_at: Int = start + mask_size, at = start + mask_size + 2 * left.count_ones()

  spec word = left
  spec var done = 0
  proof {
    loads_group_mask(changes, start, width)
    format.counts_groups(word, changes, start, width)
    format.skips_groups(word, changes, start, width)
  }

  while left != 0 {
    invariant 0 <= done <= 64 and left == bits_from(word, done)
    invariant mask_at == start + width + 2 * rank(word, done)
    invariant at
      == format.values_at(changes, start, width)
        + ones(changes, start + width, 16 * rank(word, done))
    invariant every i in 0..16 * done {
      page[i] == (format.page_byte(changes, start, width, i) else (old page)[i])
    }

    invariant every i in 16 * done..page_size { page[i] == (old page)[i] }
    invariant every group in 0..done { 16 * group <= used or not has_bit(word, group) }
    invariant every i in used..16 * done { format.page_byte(changes, start, width, i) is none }
    decreases 64 - done

    proof bits.next_bit(word, done)
    spec next = masks.first_set_bit(left)
    proof {
      format.reads_group(word, changes, start, width, next)
      format.group_fits(word, changes, start, width, next, used)
    }

    from = masks.first_set_bit(left) * group_size
    left = masks.clear_first_set_bit(left)
    mask = try changes.le16(mask_at)
    prove mask == format.byte_mask(word, changes, start, width, next)
    mask_at += 2
    if used < page_size and from + mask.bit_width() > used { return none }
    if at > changes.size { return none }

    spec before = page
    spread_from(changes, at, mask, edit page[from..from + group_size])
    prove every i in from..from + group_size {
      page[i] == (format.page_byte(changes, start, width, i) else before[i])
    }

    at += mask.count_ones()
    spec done = next + 1
  }

  proof bits.next_bit(word, done)
  if at <= changes.size { at } else { none }
}

inline fn spread_from(changes: [u8], at: Size, mask: u16, edit group: [u8]) {
  require at <= changes.size, group.size == group_size

  claim every k in 0..group_size {
    group[k] == if has_bit(mask, k) { byte_at(changes, at + rank(mask, k)) } else { (old group)[k] }
  }

  if at + group_size <= changes.size {
    spread_group(changes[at..at + group_size], mask, edit group)
  } else {
    // A whole vector would reach past the end of the packet.
    spread_group(padded<group_size>(changes[at..]), mask, edit group)
  }
}

// Moves bytes from the start of `gathered` into the lanes of `group` that the mask selects.
inline fn spread_group(gathered: [u8], mask: u16, edit group: [u8]) {
  require gathered.size == group_size, group.size == group_size

  claim every k in 0..group_size {
    group[k] == if has_bit(mask, k) { gathered[rank(mask, k)] } else { (old group)[k] }
  }

  low = u8.wrap(mask)
  var shuffle = [u8(0); 16], row = [u8(0); 16], spread = [u8(0); 16]
  shuffle.store_le64(0, spread_shuffles[low])
  shuffle.store_le64(8, spread_shuffles[mask >> 8] + u64(low.count_ones()) * one_in_each_lane)
  prove every k in 0..16 { shuffle[k] == rank(mask, k) }

  for k in 0..16 { row[k] = gathered[k] }
  for k in 0..16 { spread[k] = row[shuffle[k] & 15] }
  for k in 0..16 {
    group[k] = if (mask >> k) & 1 == 1 { spread[k] } else { group[k] }
  }
}
