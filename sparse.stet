// Turns the changes that delta.stet describes into a patch, without visiting the rest of the state.
// As in listing.stet, each page is given a fixed amount of work. Bytes are then spread over four
// groups at a time.

part proofs/sparse

import ./bits { bit_at, byte_at, ones, rank }
import ./encoding { window }
import ./format
import ./groups {
  Saved, differs, group_at, group_size, groups_per_page, page_size, saved_byte, set_group,
}
import ./listing { Listing, batch, groups_per_vector, is_listed, position, vector_size }
import ./patch { Patch, are_distinct, makes_state }

// A page's masks and bytes, and a vector more.
const page_room = 8 + 2 * groups_per_page + page_size + vector_size

const masks_room = 2 * groups_per_page

// Bytes are copied this many at a time, which is usually enough for a page.
const stride = 32

// A patch that's being made, as the groups that the changes name.
pub type Draft {
  // Each page's group mask, and their groups in one list.
  pages: List<u64>,
  listed: Listing,
  // The bytes of those groups, now and in the base.
  current: List<u8>,
  base: List<u8>,
  // The byte masks of all the pages, and all their new bytes, with junk after them.
  byte_masks: List<u8>,
  values: List<u8>,
  // Groups that have changed since the base, but that the changes leave as they were in it.
  reverted: List<Saved> = [],
  // What it was made from.
  pub readonly changes: ProofOnly<List<u8>>,
  pub readonly state: ProofOnly<List<u8>>,
  pub readonly size: Size,
}
  claim @state.size == @size.round_up(page_size) and @pages.size * page_size >= @state.size
  claim @listed.lists(@pages) and groups.are_within(@reverted, @state.size)
  claim every i in 0..@reverted.size { not is_listed(@pages, @reverted[i].number) }
  claim are_copied(@listed.numbers, @current, @state) and @base.size == @current.size
  claim every lane in group_size * listing.listed_count(@pages)..@base.size {
    @base[lane] == @current[lane]
  }
  claim are_split(@pages, @byte_masks, @values, @changes, @size)

// One byte of the state, as it is after the steps that have been undone.
pub spec fn Draft.base_byte(self, at: Int) -> u8 {
  opaque

  if is_listed(@pages, at / group_size) { return byte_at(@base, lane_of(@pages, at)) }
  last_saved(@reverted, at, @reverted.size) else byte_at(@state, at)
}

pub spec fn Draft.base_state(self) -> [u8] {
  opaque

  claim result.size == @state.size and every at in 0..result.size { result[at] == @base_byte(at) }

  range_list(0, @state.size).map(at => @base_byte(at))
}

pub spec fn Draft.new_state(self) -> [u8] { format.applied(@base_state()[..@size], @changes) }

// Starts a patch to `state`, which has `size` bytes and is padded to whole pages. Returns none if
// the changes are cut short, have bytes left over, or reach past the end.
internal fn Draft.of(changes: [u8], state: [u8], size: Size) -> Draft? {
  require state.size == size.round_up(page_size)

  proved require size <= 1 << 31
  claim never panics
  claim (result is not none) == format.are_valid(changes, size)
  claim if result is some(draft) {
    draft.changes == changes
      and draft.state == state
      and draft.size == size
      and draft.base_state() == state
  }

  var pages = List.filled(listing.mask_count(size), u64(0))
  var byte_masks = List.filled(changes.size + page_room, u8(0))
  var values = List<u8>()
  values.reserve_exact(stride + changes.size + page_room)
  values.grow_to(stride, 0)
  values.extend(changes)
  values.grow_by(page_room, 0)
  count = try split_pages(size, proof_only(changes), edit values, edit pages, edit byte_masks)

  proof counts_masks(pages, changes, size, pages.size)
  listed = Listing.of(pages, count)
  proof last_group_decides(listed.numbers, pages, byte_masks, values, changes, size)

  // If any group reaches past the end, the last one does.
  if count > 0 {
    last_mask = byte_masks.load_le16(2 * (count - 1))
    if Int(listed.numbers[count - 1]) * group_size + last_mask.bit_width() > size { return none }
  }

  // The last vector is filled up with a group in which nothing changes.
  byte_masks.truncate(2 * listed.numbers.size)
  byte_masks[2 * count..].fill(0)

  proof {
    lists_changes(pages, byte_masks, values, changes, size, size.ceil_div(page_size))
    counts_masks(pages, changes, size, size.ceil_div(page_size))
    bits.ones_grow(byte_masks, 0, 16 * count, 8 * byte_masks.size)
    prove are_split(pages, byte_masks, values, changes, size)

    prove every i in 0..listed.numbers.size { (listed.numbers[i] + 1) * group_size <= state.size }
  }

  // Groups that haven't changed for a while come from main memory. A prefetch doesn't wait for its
  // answer, so asking for all of them first has many more on their way at once.
  for number in listed.numbers { state.prefetch(Int(number) * group_size) }
  current = listed.bytes_in(state)
  draft = Draft {
    pages,
    listed,
    base: copy current,
    current,
    byte_masks,
    values,
    changes: proof_only(changes),
    state: proof_only(state),
    size,
  }

  prove every at in 0..state.size { draft.base_byte(at) == state[at] } by {
    if is_listed(draft.pages, at / group_size) {
      listing.finds_listed(draft.listed.numbers, draft.pages, at / group_size)
    }
  }

  draft
}

fn make_batch_bits() -> [[u64; 4]; groups_per_page + 1] {
  var bits = [[u64(0); 4]; groups_per_page + 1]
  for count in 0..=groups_per_page {
    for k in 0..min(count, batch) { bits[count][k / 4] |= u64(0xffff) << (16 * (k % 4)) }
  }

  bits
}

// For each number of groups, the bits in a batch of byte masks that belong to them.
const batch_bits = make_batch_bits()

// `bytes` has the changes, with a stride before them and a page's room after. This copies out their
// masks, moves their new bytes to its front, and returns the number of groups.
simd fn split_pages(
  size: Size,
  changes: ProofOnly<List<u8>>,
  edit bytes: [u8],
  edit pages: [u64],
  edit byte_masks: [u8],
) -> Size? {
  require bytes.size == stride + byte_masks.size, byte_masks.size >= page_room

  spec page_count = size.ceil_div(page_size)

  proved require byte_masks.size == changes.size + page_room,
    has_group_masks(pages, changes, size, 0)
  proved require pages.size >= page_count,
    every i in stride..bytes.size { bytes[i] == byte_at(changes, i - stride) }
  claim never panics
  claim (result is not none) == (format.page_start(changes, size, page_count) == changes.size)
  claim if result is some(count) {
    has_group_masks(pages, changes, size, page_count)
      and count == all_masks(changes, size, page_count).size / 2
      and all_masks(changes, size, page_count).size + all_values(changes, size, page_count).size
        <= changes.size
      and begins(byte_masks, all_masks(changes, size, page_count))
      and begins(bytes, all_values(changes, size, page_count))
  }

  end = bytes.size - page_room
  var at: Size = stride, masks_end: Size = 0, values_end: Size = 0
  proof {
    unfold format.page_start(changes, size, 0)
    unfold all_masks(changes, size, 0)
    unfold all_values(changes, size, 0)
  }

  for page in 0..size.ceil_div(page_size) {
    invariant masks_end + values_end + stride <= at
    invariant at == stride + format.page_start(changes, size, page)
    invariant every i in at..bytes.size { bytes[i] == byte_at(changes, i - stride) }
    invariant has_group_masks(pages, changes, size, page)
    invariant masks_end == all_masks(changes, size, page).size
      and begins(byte_masks, all_masks(changes, size, page))
    invariant values_end == all_values(changes, size, page).size
      and begins(bytes, all_values(changes, size, page))

    spec (start, width) = (at - stride, format.mask_size(size, page))
    proof format.pages_are_in_order(changes, size, page, page_count)
    if at > end { return none }
    proof reads_group_mask(bytes, changes, start, width)
    var mask = bytes.load_le64(at)
    if page < size / page_size {
      at += 8
    } else {
      mask_size = (size % page_size).ceil_div(8 * group_size)
      mask &= u64.max_value() >> (64 - 8 * mask_size)
      at += mask_size
    }

    prove is_mask_of(mask, changes, size, page) by { unfold is_mask_of(mask, changes, size, page) }
    proof format.counts_groups(mask, changes, start, width)
    pages[page] = mask
    count = mask.count_ones()

    spec (found, earlier_masks) = (bytes[at..at + masks_room], byte_masks)
    total = copy_masks(
      bytes[at..at + masks_room],
      count,
      edit byte_masks[masks_end..masks_end + masks_room],
    )
    proof bits.ones_of_copy(found, 0, changes, start + width, 16 * count)
    prove begins(byte_masks, all_masks(changes, size, page + 1)) by {
      unfold all_masks(changes, size, page + 1)
    }

    at += 2 * count

    move_values(edit bytes, at, values_end, total)
    proof {
      unfold format.page_start(changes, size, page + 1)
      unfold all_masks(changes, size, page + 1)
      unfold all_values(changes, size, page + 1)
    }

    at += total
    masks_end += 2 * count
    values_end += total
  }

  if at == end { masks_end / 2 } else { none }
}

// Copies a page's byte masks, and junk after them, and returns how many bits they have set.
inline fn copy_masks(found: [u8], count: Int, edit out: [u8]) -> Size {
  require found.size == masks_room, out.size == masks_room, 0 <= count <= groups_per_page

  claim result == ones(found, 0, 16 * count) and every i in 0..2 * count { out[i] == found[i] }

  out[..stride].copy_from(found[..stride])
  var total = 0
  for k in 0..batch / 4 {
    invariant total == ones(found, 0, 16 * min(count, 4 * k))

    proof {
      batch_has_bits(count, k)
      bits.ones_of_le64(found, k, 16 * min(max(count - 4 * k, 0), 4))
    }

    total += (found.load_le64(8 * k) & batch_bits[count][k]).count_ones()
  }

  for k in batch..count {
    invariant total == ones(found, 0, 16 * min(count, k))
      and every i in 0..2 * k { out[i] == found[i] }

    proof { bits.ones_of_mask(found, 0, k) }

    mask = found.load_le16(2 * k)
    out.store_le16(2 * k, mask)
    total += mask.count_ones()
  }

  total
}

// Moves `total` bytes toward the front, and may leave junk between them and where they came from.
inline fn move_values(edit bytes: [u8], from: Size, to: Size, total: Size) {
  proved require to + stride <= from, from + max(total, stride) <= bytes.size
  claim every i in 0..bytes.size { to <= i < from + total or bytes[i] == (old bytes)[i] }
  claim every i in to..to + total { bytes[i] == (old bytes)[i - to + from] }

  bytes.copy32(from, to)
  if total > stride { bytes.copy_items(from + stride, to + stride, total - stride) }
}

// Takes the base back by a step, as `groups.restore` would.
internal fn Draft.undo(edit self, saved: [Saved]) {
  proved require groups.are_within(saved, @state.size)
  claim never panics
  claim @changes == old @changes and @state == old @state and @size == old @size
  claim @base_state() == groups.restored((old self).base_state(), saved)

  var end = saved.size
  loop {
    invariant every at in 0..@state.size {
      @base_byte(at) == (saved_byte(saved[end..], at) else (old self).base_byte(at))
    }

    decreases end

    spec before = self
    left = restore_listed(@pages, @listed.firsts, saved[..end], edit @base)
    prove every at in 0..@state.size {
      @base_byte(at) == (saved_byte(saved[left..], at) else (old self).base_byte(at))
    } by {
      unfold before.base_byte(at)
      groups.saved_join(saved[..end][left..], saved[end..], at)
      groups.saved_is_listed(saved[..end][left..], at)
    }

    if left == 0 { return }
    end = left - 1
    spec during = self
    @reverted.push(saved[end])
    prove every at in 0..@state.size {
      @base_byte(at) == (saved_byte(saved[end..], at) else (old self).base_byte(at))
    } by {
      unfold @base_byte(at)
      unfold during.base_byte(at)
      last_saved_stays(during.reverted, saved[end], at, during.reverted.size)
    }
  }
}

// Works back from the last saved group until one isn't listed, and returns how many are left.
simd fn restore_listed(pages: [u64], firsts: [u32], saved: [Saved], edit bytes: [u8]) -> Size {
  require pages.size == firsts.size

  proved require listing.has_firsts(firsts, pages), groups.are_within(saved, page_size * pages.size)
  proved require bytes.size >= group_size * listing.listed_count(pages)
  claim never panics
  claim result <= saved.size and (result == 0 or not is_listed(pages, saved[result - 1].number))
  claim are_restored(pages, saved[result..], old bytes, bytes)

  for i in reverse 0..saved.size {
    invariant are_restored(pages, saved[i..], old bytes, bytes)

    number = saved[i].number
    page = number / groups_per_page
    mask = pages[page]
    if (mask >> (number % groups_per_page)) & 1 == 0 { return i + 1 }
    place = Int(firsts[page]) + (mask & ((u64(1) << (number % groups_per_page)) - 1)).count_ones()
    proof {
      listing.position_in_page(pages, page, number % groups_per_page)
      bits.rank_counts_ones(mask, number % groups_per_page)
      listing.position_grows(pages, number, groups_per_page * pages.size)
    }

    spec before = bytes
    set_group(edit bytes, place * group_size, saved[i].bytes)
    proof restores_one_more(pages, saved[i..], old bytes, before, bytes)
  }

  0
}

// Returns the patch, once every step since the base has been undone.
internal fn Draft.finish(take self, state: [u8]) -> Patch {
  proved require state == @state,
    every at in @size..state.size { state[at] == 0 and @base_state()[at] == 0 }
  claim never panics
  claim result.fits(@size) and groups.pads(result.applied(state), @new_state())

  spec (draft, target) = (self, @new_state())
  var patch = Patch { numbers: take @listed.numbers, flips: take @current }
  count = spread(@byte_masks, @values, @base, edit patch.numbers, edit patch.flips)
  patch.numbers.truncate(count)
  patch.flips.truncate(count * group_size)
  proof has_listed_changes(patch, draft, target)
  prove every at in 0..state.size {
    is_listed(draft.pages, at / group_size)
      or byte_at(target, at) == (last_saved(draft.reverted, at, draft.reverted.size) else state[at])
  } by {
    unfold draft.base_byte(at)
    unfold listed_byte(draft.pages, draft.byte_masks, draft.values, at)
  }

  add_reverted(take @reverted, state, proof_only(draft.pages), proof_only(target), edit patch)
  proof makes_state(patch, state, target)
  patch
}

// Adds the groups that aren't listed, and that differ in the base.
fn add_reverted(
  take undone: List<Saved>,
  state: [u8],
  pages: ProofOnly<List<u64>>,
  target: ProofOnly<List<u8>>,
  edit patch: Patch,
) {
  proved require state.size % group_size == 0, groups.are_within(undone, state.size)
  proved require every i in 0..undone.size { not is_listed(pages, undone[i].number) }
  proved require every at in 0..state.size {
    is_listed(pages, at / group_size)
      or byte_at(target, at) == (last_saved(undone, at, undone.size) else state[at])
  }

  proved require has_changes(patch, state, target, pages, 0)
  claim never panics
  claim has_changes(patch, state, target, pages, state.size / group_size)

  // The checksum is quickest on groups that are in order. If a group was undone more than once, the
  // last time gave its bytes in the base.
  var reverted = undone
  sort_stably(edit reverted)
  prove every i in 0..reverted.size {
    not is_listed(pages, reverted[i].number) and reverted[i].number * group_size < state.size
  }

  proof skips_unsaved(patch, state, target, pages, reverted, 0)
  for i, group in reverted {
    invariant has_changes(
      patch,
      state,
      target,
      pages,
      next_number(reverted, i, state.size / group_size),
    )

    if reverted.get(i + 1)?.number == group.number { continue }
    now = group_at(state, Int(group.number) * group_size)
    prove every at in group.number * group_size..(group.number + 1) * group_size {
      byte_at(target, at) == group.bytes[at % group_size]
    } by {
      last_saved_is_listed(reverted, at, reverted.size)
    }

    prove (now != group.bytes) == differs(state, target, group.number) by {
      prove every k in 0..group_size {
        now[k] == byte_at(state, group.number * group_size + k)
          and group.bytes[k] == byte_at(target, group.number * group_size + k)
      }
    }

    if now != group.bytes { patch.add(group.number, groups.flipped(now, group.bytes)) }
  }
}

fn sort_stably(edit saved: [Saved]) {
  claim never panics
  claim is_in_order(saved) and every i in 0..saved.size { (old saved).has(saved[i]) }
  claim every at: Size {
    last_saved(saved, at, saved.size) == last_saved(old saved, at, saved.size)
  }

  spec before = saved
  saved.sort_by_int(group => Int(group.number))

  prove every at: Size {
    last_saved(saved, at, saved.size) == last_saved(before, at, saved.size)
  } by {
    last_saved_is_listed(saved, at, saved.size)
    last_saved_is_listed(before, at, saved.size)
  }
}

// A bit for each group of a vector.
type GroupSet = u8 where it < 16

// For each set, a shuffle of `n` bytes that moves those of their four quarters to the front.
fn make_selections<n>() -> [[u8; n]; 16] {
  var shuffles = [[u8(0); n]; 16]
  for set in 0..16 {
    var to = 0
    for from in 0..n {
      if (set >> (4 * from / n)) & 1 == 1 {
        shuffles[set][to] = u8(from)
        to += 1
      }
    }
  }

  shuffles
}

fn make_group_sets() -> [GroupSet; 256] {
  var sets: [GroupSet; 256] = [0; 256]
  for halves in 0..256 {
    for k in 0..8 { sets[halves] |= u8((halves >> k) & 1) << (k / 2) }
  }

  sets
}

const group_selections = make_selections<vector_size>()
const number_selections = make_selections<16>()

// Given a bit for each half of a group, this has the groups with either bit.
const group_sets = make_group_sets()

// Spreads the values over the base. `bytes` starts with the current bytes of each numbered group.
// The groups that change are moved to the front of both lists, as their flipped bits, and counted.
simd fn spread(
  byte_masks: [u8],
  values: [u8],
  base: [u8],
  edit numbers: [u32],
  edit bytes: [u8],
) -> Size {
  require byte_masks.size == 2 * numbers.size, bytes.size == group_size * numbers.size
  require base.size == bytes.size

  spec flips = all_flips(byte_masks, values, base, old bytes)

  proved require numbers.size % groups_per_vector == 0
  proved require ones(byte_masks, 0, 8 * byte_masks.size) + vector_size <= values.size
  claim never panics
  claim result == kept(flips, numbers.size).size
  claim has_kept(numbers, bytes, kept(flips, numbers.size), old numbers, flips)

  var at: Size = 0, count: Size = 0
  for i in 0..numbers.size / groups_per_vector {
    invariant count <= groups_per_vector * i
    invariant at == ones(byte_masks, 0, vector_size * i)
      and count == kept(flips, groups_per_vector * i).size
    invariant every j in groups_per_vector * i..numbers.size { numbers[j] == (old numbers)[j] }
    invariant every lane in vector_size * i..bytes.size { bytes[lane] == (old bytes)[lane] }
    invariant has_kept(numbers, bytes, kept(flips, groups_per_vector * i), old numbers, flips)

    mask = byte_masks.load_le64(8 * i)
    from = i * vector_size
    proof {
      bits.ones_grow(byte_masks, 0, from, 8 * byte_masks.size)
      bits.ones_of_le64(byte_masks, i, 64)
      bits.bits_of_le64(byte_masks, 8 * i)
    }

    row = flips_in(
      values[at..at + vector_size],
      mask,
      base[from..from + vector_size],
      bytes[from..from + vector_size],
    )
    prove every lane in from..from + vector_size { flips[lane] == row[lane - from] } by {
      bits.ones_of_le64(byte_masks, i, lane - from)
      prove has_bit(mask, lane - from) == bit_at(byte_masks, lane)
    }

    at += mask.count_ones()
    changed = groups_with_flips(row)
    proof flips_of_vector(flips, row, i)
    proof keeps_four_more(flips, groups_per_vector * i, changed)

    spec (earlier_numbers, earlier_bytes) = (numbers, bytes)
    var four = [u32(0); groups_per_vector]
    for k in 0..groups_per_vector { four[k] = numbers[groups_per_vector * i + k] }
    keep_numbers(four, changed, edit numbers[count..count + groups_per_vector])
    keep_groups(row, changed, edit bytes[count * group_size..count * group_size + vector_size])
    spec places = kept(flips, groups_per_vector * i + groups_per_vector)
    prove every t in 0..places.size { numbers[t] == (old numbers)[places[t]] } by {
      cases t < count
    }

    prove every lane in 0..group_size * places.size {
      bytes[lane] == byte_at(flips, group_size * places[lane / group_size] + lane % group_size)
    } by {
      cases lane < group_size * count
    }

    count += changed.count_ones()
  }

  count
}

// The bits that change in four groups.
inline fn flips_in(values: [u8], mask: u64, base: [u8], current: [u8]) -> [u8; vector_size] {
  require values.size == vector_size, base.size == vector_size, current.size == vector_size

  claim every k in 0..vector_size {
    result[k] == (if has_bit(mask, k) { values[rank(mask, k)] } else { base[k] }) ^ current[k]
  }

  moved = spread_groups(values, mask)
  var flips = [u8(0); vector_size]
  for k in 0..vector_size { flips[k] = base[k] }
  for k in 0..vector_size {
    flips[k] = if (mask >> k) & 1 == 1 { moved[k] } else { flips[k] }
  }

  for k in 0..vector_size { flips[k] ^= current[k] }
  flips
}

inline fn groups_with_flips(flips: [u8; vector_size]) -> GroupSet {
  claim every k in 0..groups_per_vector { has_bit(result, k) == has_flip(flips, k) }

  var halves: u8 = 0
  for k in 0..8 {
    invariant every j in 0..8 {
      has_bit(halves, j) == (j < k and flips.load_le64(8 * j) != 0)
    }

    halves |= if flips.load_le64(8 * k) != 0 { u8(1) << k } else { 0 }
  }

  proof joins_halves(halves)

  group_sets[halves]
}

// Writes the numbers of the groups in the set, and junk after them.
inline fn keep_numbers(numbers: [u32; groups_per_vector], set: GroupSet, edit out: [u32]) {
  require out.size == groups_per_vector

  claim every t in 0..set.count_ones() { out[t] == numbers[pick(set, t)] }

  var four = [u8(0); 16]
  for k in 0..4 {
    invariant every j in 0..k { four.load_le32(4 * j) == numbers[j] }

    four.store_le32(4 * k, numbers[k])
  }

  moved = shuffled(four, number_selections[set])
  prove every t in 0..set.count_ones() {
    moved.load_le32(4 * t) == four.load_le32(4 * pick(set, t))
  } by {
    selects_numbers(set, 4 * t)
    selects_numbers(set, 4 * t + 1)
    selects_numbers(set, 4 * t + 2)
    selects_numbers(set, 4 * t + 3)
  }

  for k in 0..4 { out[k] = moved.load_le32(4 * k) }
}

// The same for their bytes.
inline fn keep_groups(bytes: [u8; vector_size], set: GroupSet, edit out: [u8]) {
  require out.size == vector_size

  claim every at in 0..group_size * set.count_ones() {
    out[at] == bytes[group_size * pick(set, at / group_size) + at % group_size]
  }

  moved = shuffled(bytes, group_selections[set])
  prove every at in 0..group_size * set.count_ones() {
    moved[at] == bytes[group_size * pick(set, at / group_size) + at % group_size]
  }

  for k in 0..vector_size { out[k] = moved[k] }
}

inline fn shuffled<n>(bytes: [u8], shuffle: [u8; n]) -> [u8; n] {
  require bytes.size == n

  claim every k in 0..n { result[k] == bytes[shuffle[k] & u8(n - 1)] }

  var row = [u8(0); n], order = [u8(0); n], moved = [u8(0); n]
  for k in 0..n { row[k] = bytes[k] }
  for k in 0..n { order[k] = shuffle[k] }
  for k in 0..n { moved[k] = row[order[k] & u8(n - 1)] }
  moved
}

// Moves bytes from the start of `gathered` into the lanes that the mask selects, and leaves junk in
// the rest. Each group is shuffled within its own 16 bytes, which is all that AVX2 does quickly.
inline fn spread_groups(gathered: [u8], mask: u64) -> [u8; vector_size] {
  require gathered.size == vector_size

  claim every k in 0..vector_size { result[k] == gathered[rank(mask, k)] }

  var rows = [u8(0); vector_size], moved = [u8(0); vector_size]
  for k in 0..groups_per_vector {
    invariant every at in 0..k * group_size {
      rows[at] == gathered[rank(mask, at / 16 * 16) + at % 16]
    }

    proof bits.rank_counts_ones(mask, group_size * k)
    earlier = (mask & ((u64(1) << (group_size * k)) - 1)).count_ones()
    set_group(edit rows, k * group_size, group_at(gathered, earlier))
  }

  counts = ranks_in_groups(mask)
  for k in 0..vector_size { moved[k] = rows[k / 16 * 16 + (counts[k] & 15)] }
  moved
}

// A lane's byte comes after one for each selected lane before it in its group.
inline fn ranks_in_groups(mask: u64) -> [u8; vector_size] {
  claim every k in 0..vector_size {
    result[k] == rank(mask, k) - rank(mask, k / 16 * 16) and result[k] < 16
  }

  after_selected = (mask <<% 1) & 0xfffe_fffe_fffe_fffe
  prove every k in 0..vector_size {
    ((after_selected >> k) & 1 == 1) == (k % 16 > 0 and has_bit(mask, k - 1))
  }

  var counts = [u8(0); vector_size]
  for k in 0..vector_size {
    counts[k] = if (after_selected >> k) & 1 == 1 { 1 } else { 0 }
  }

  for step in 0..4 {
    var earlier = [u8(0); vector_size]
    for k in 0..vector_size {
      earlier[k] = if k % 16 >= 1 << step { counts[k - (1 << step)] } else { 0 }
    }

    // No count is over 15, so this never wraps.
    spec before = counts
    for k in 0..vector_size { counts[k] +%= earlier[k] }
    proof doubles_reach(before, counts, mask, 1 << step)
  }

  counts
}
