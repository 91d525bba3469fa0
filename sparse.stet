// Turns the changes that delta.stet describes into a patch, without visiting the rest of the state.
// As in listing.stet, each page is given a fixed amount of work. Bytes are then spread over four
// groups at a time.

import ./groups { Saved, group_at, group_size, groups_per_page, page_size, set_group }
import ./listing { Listing, batch, groups_per_vector, vector_size }
import ./patch { Patch }

// A page's masks and bytes, and a vector more.
const page_room = 8 + 2 * groups_per_page + page_size + vector_size

// Bytes are copied this many at a time, which is usually enough for a page.
const stride = 32

// A patch that's being made, as the groups that the changes name.
pub type Draft {
  // Each page's group mask, and their groups in one list.
  pages: List<u64>,
  listed: Listing,
  // The bytes of those groups, now and in the base.
  current: List<u8>,
  base: List<u8>,
  // The byte masks of all the pages, and all their new bytes, with junk after them.
  byte_masks: List<u8>,
  values: List<u8>,
  // Groups that have changed since the base, but that the changes leave as they were in it.
  reverted: List<Saved> = [],
}

// Starts a patch to `state`, which has `size` bytes and is padded to whole pages. Returns none if
// the changes are cut short, have bytes left over, or reach past the end.
pub fn Draft.of(changes: [u8], state: [u8], size: Size) -> Draft? {
  require state.size == size.round_up(page_size)

  var pages = List.filled(listing.mask_count(size), u64(0))
  var byte_masks = List.filled(changes.size + page_room, u8(0))
  var values = List<u8>()
  values.reserve_exact(stride + changes.size + page_room)
  values.grow_to(stride, 0)
  values.extend(changes)
  values.grow_by(page_room, 0)
  count = try split_pages(size, edit values, edit pages, edit byte_masks)

  listed = Listing.of(pages, count)

  // If any group reaches past the end, the last one does.
  if count > 0 {
    last_mask = byte_masks.load_le16(2 * (count - 1))
    if Int(listed.numbers[count - 1]) * group_size + last_mask.bit_width() > size { return none }
  }

  // The last vector is filled up with a group in which nothing changes.
  byte_masks.truncate(2 * listed.numbers.size)
  byte_masks[2 * count..].fill(0)

  // Groups that haven't changed for a while come from main memory. A prefetch doesn't wait for its
  // answer, so asking for all of them first has many more on their way at once.
  for number in listed.numbers { state.prefetch(Int(number) * group_size) }
  current = listed.bytes_in(state)
  Draft { pages, listed, base: copy current, current, byte_masks, values }
}

fn make_batch_bits() -> [[u64; 4]; groups_per_page + 1] {
  var bits = [[u64(0); 4]; groups_per_page + 1]
  for count in 0..=groups_per_page {
    for k in 0..min(count, batch) { bits[count][k / 4] |= u64(0xffff) << (16 * (k % 4)) }
  }

  bits
}

// For each number of groups, the bits in a batch of byte masks that belong to them.
const batch_bits = make_batch_bits()

// `bytes` has the changes, with a stride before them and a page's room after. This copies out their
// masks, moves their new bytes to its front, and returns the number of groups.
simd fn split_pages(
  size: Size,
  edit bytes: [u8],
  edit pages: [u64],
  edit byte_masks: [u8],
) -> Size? {
  require bytes.size == stride + byte_masks.size, byte_masks.size >= page_room

  end = bytes.size - page_room
  var at: Size = stride, masks_end: Size = 0, values_end: Size = 0
  for page in 0..size.ceil_div(page_size) {
    invariant masks_end + values_end + stride <= at

    if at > end { return none }
    var bits = bytes.load_le64(at)
    if page < size / page_size {
      at += 8
    } else {
      mask_size = (size % page_size).ceil_div(8 * group_size)
      bits &= u64.max_value() >> (64 - 8 * mask_size)
      at += mask_size
    }

    pages[page] = bits
    count = bits.count_ones()
    byte_masks[masks_end..masks_end + stride].copy_from(bytes[at..at + stride])
    var total = 0
    for k in 0..batch / 4 {
      total += (bytes.load_le64(at + 8 * k) & batch_bits[count][k]).count_ones()
    }

    for k in batch..count {
      invariant 0 <= total <= group_size * k

      mask = bytes.load_le16(at + 2 * k)
      byte_masks.store_le16(masks_end + 2 * k, mask)
      total += mask.count_ones()
    }

    at += 2 * count
    bytes.copy32(at, values_end)
    if total > stride {
      bytes.copy_items(at + stride, values_end + stride, total - stride)
    }

    at += total
    masks_end += 2 * count
    values_end += total
  }

  if at == end { masks_end / 2 } else { none }
}

// Takes the base back by a step, as `groups.restore` would.
pub fn Draft.undo(edit self, saved: [Saved]) {
  var rest = saved
  loop {
    decreases rest.size

    left = restore_listed(@pages, @listed.firsts, rest, edit @base)
    if left == 0 { return }
    @reverted.push(rest[left - 1])
    rest = rest[..left - 1]
  }
}

// Works back from the last saved group until one isn't listed, and returns how many are left.
simd fn restore_listed(pages: [u64], firsts: [u32], saved: [Saved], edit bytes: [u8]) -> Size {
  require pages.size == firsts.size

  for i in reverse 0..saved.size {
    number = saved[i].number
    page = number / groups_per_page
    bits = pages[page]
    if (bits >> (number % groups_per_page)) & 1 == 0 { return i + 1 }
    position =
      Int(firsts[page]) + (bits & ((u64(1) << (number % groups_per_page)) - 1)).count_ones()
    set_group(edit bytes, position * group_size, saved[i].bytes)
  }

  0
}

// Returns the patch, once every step since the base has been undone.
pub fn Draft.finish(take self, state: [u8]) -> Patch {
  var patch = Patch { numbers: take @listed.numbers, flips: take @current }
  count = spread(@byte_masks, @values, @base, edit patch.numbers, edit patch.flips)
  patch.numbers.truncate(count)
  patch.flips.truncate(count * group_size)

  // The checksum is quickest on groups that are in order. The sort is stable, and if a group was
  // undone more than once, the last time gave its bytes in the base.
  @reverted.sort_by_int(group => Int(group.number))
  for i, group in @reverted {
    if @reverted.get(i + 1)?.number == group.number { continue }
    now = group_at(state, Int(group.number) * group_size)
    if now != group.bytes { patch.add(group.number, groups.flipped(now, group.bytes)) }
  }

  patch
}

// A bit for each group of a vector.
type GroupSet = u8 where it < 16

// For each set, a shuffle of `n` bytes that moves those of their four quarters to the front.
fn make_selections<n>() -> [[u8; n]; 16] {
  var shuffles = [[u8(0); n]; 16]
  for set in 0..16 {
    var to = 0
    for from in 0..n {
      if (set >> (4 * from / n)) & 1 == 1 {
        shuffles[set][to] = u8(from)
        to += 1
      }
    }
  }

  shuffles
}

fn make_group_sets() -> [GroupSet; 256] {
  var sets: [GroupSet; 256] = [0; 256]
  for halves in 0..256 {
    for k in 0..8 { sets[halves] |= u8((halves >> k) & 1) << (k / 2) }
  }

  sets
}

const group_selections = make_selections<vector_size>()
const number_selections = make_selections<16>()

// Given a bit for each half of a group, this has the groups with either bit.
const group_sets = make_group_sets()

// Spreads the values over the base. `bytes` starts with the current bytes of each numbered group.
// The groups that change are moved to the front of both lists, as their flipped bits, and counted.
simd fn spread(
  byte_masks: [u8],
  values: [u8],
  base: [u8],
  edit numbers: [u32],
  edit bytes: [u8],
) -> Size {
  require byte_masks.size == 2 * numbers.size, bytes.size == group_size * numbers.size
  require base.size == bytes.size

  var at: Size = 0, count: Size = 0
  for i in 0..numbers.size / groups_per_vector {
    invariant count <= groups_per_vector * i

    mask = byte_masks.load_le64(8 * i)
    from = i * vector_size
    moved = spread_groups(values[at..at + vector_size], mask)
    at += mask.count_ones()

    var flips = [u8(0); vector_size], halves: u8 = 0
    for k in 0..vector_size { flips[k] = base[from + k] }
    for k in 0..vector_size {
      flips[k] = if (mask >> k) & 1 == 1 { moved[k] } else { flips[k] }
    }

    for k in 0..vector_size { flips[k] ^= bytes[from + k] }
    for k in 0..8 {
      halves |= if flips.load_le64(8 * k) != 0 { u8(1) << k } else { 0 }
    }

    changed = group_sets[halves]

    var four = [u8(0); 16]
    for k in 0..4 { four.store_le32(4 * k, numbers[4 * i + k]) }
    kept_numbers = shuffled(four, number_selections[changed])
    for k in 0..4 { numbers[count + k] = kept_numbers.load_le32(4 * k) }
    kept_flips = shuffled(flips, group_selections[changed])
    for k in 0..vector_size { bytes[count * group_size + k] = kept_flips[k] }
    count += changed.count_ones()
  }

  count
}

inline fn shuffled<n>(bytes: [u8], shuffle: [u8; n]) -> [u8; n] {
  require bytes.size == n

  var row = [u8(0); n], order = [u8(0); n], moved = [u8(0); n]
  for k in 0..n { row[k] = bytes[k] }
  for k in 0..n { order[k] = shuffle[k] }
  for k in 0..n { moved[k] = row[order[k] & u8(n - 1)] }
  moved
}

// Moves bytes from the start of `gathered` into the lanes that the mask selects, and leaves junk in
// the rest. Each group is shuffled within its own 16 bytes, which is all that AVX2 does quickly.
inline fn spread_groups(gathered: [u8], mask: u64) -> [u8; vector_size] {
  require gathered.size == vector_size

  var rows = [u8(0); vector_size], counts = [u8(0); vector_size], moved = [u8(0); vector_size]
  for k in 0..groups_per_vector {
    earlier = (mask & ((u64(1) << (group_size * k)) - 1)).count_ones()
    set_group(edit rows, k * group_size, group_at(gathered, earlier))
  }

  // A lane's byte comes after one for each selected lane before it in its group.
  after_selected = (mask <<% 1) & 0xfffe_fffe_fffe_fffe
  for k in 0..vector_size {
    counts[k] = if (after_selected >> k) & 1 == 1 { 1 } else { 0 }
  }

  for step in 0..4 {
    var earlier = [u8(0); vector_size]
    for k in 0..vector_size {
      earlier[k] = if k % 16 >= 1 << step { counts[k - (1 << step)] } else { 0 }
    }

    // No count is over 15, so this never wraps.
    for k in 0..vector_size { counts[k] +%= earlier[k] }
  }

  for k in 0..vector_size { moved[k] = rows[k / 16 * 16 + (counts[k] & 15)] }
  moved
}
