// The groups in which a new state differs from the current one. A patch can be checked before it's
// applied, and applying it touches nothing else in the state.

part proofs/patch

import ./bits { byte_at }
import ./groups {
  Group, Saved, differs, group_at, group_size, groups_per_page, padded, pads, page_size, saved_byte,
  set_group,
}
import ./listing { Listing, is_listed }

// No number is there twice. `flips` has 16 bytes for each, with the bits that change.
pub data Patch { numbers: List<u32> = [], flips: List<u8> = [] }

// What undoes a patch. The first `repeats` of the groups were also changed by the patch before it.
pub data Undo { saved: List<Saved> = [], repeats: Size = 0 }

// It only names groups of a state of this size, and each of them once.
pub spec fn Patch.fits(self, size: Int) -> Bool {
  @flips.size == @numbers.size * group_size
    and are_distinct(@numbers)
    and every i in 0..@numbers.size { @numbers[i] * group_size < size }
}

pub spec fn are_distinct(numbers: [u32]) -> Bool {
  every j in 0..numbers.size {
    every i in 0..j { numbers[i] != numbers[j] }
  }
}

// The bits of one byte that the first `n` groups flip.
pub spec fn Patch.flip_at(self, at: Int, n: Int) -> u8 {
  decreases n

  if n <= 0 { return 0 }
  if @numbers.get(n - 1) is some(number) and at >= 0 and number == at / group_size {
    return @flip_at(at, n - 1) ^ byte_at(@flips, (n - 1) * group_size + at % group_size)
  }

  @flip_at(at, n - 1)
}

pub spec fn Patch.applied(self, state: [u8]) -> [u8] {
  opaque

  claim result.size == state.size
  claim every at in 0..state.size { result[at] == state[at] ^ @flip_at(at, @numbers.size) }

  range_list(0, state.size).map(at => state[at] ^ @flip_at(at, @numbers.size))
}

// Each of its groups differs between two states, by the bits that it flips.
pub spec fn Patch.has_flips(self, base: [u8], state: [u8]) -> Bool {
  @flips.size == @numbers.size * group_size
    and (every i in 0..@numbers.size { differs(base, state, @numbers[i]) })
    and every at in 0..@flips.size {
      from = @numbers[at / group_size] * group_size + at % group_size
      @flips[at] == byte_at(base, from) ^ byte_at(state, from)
    }
}

// The masks have a bit for just the groups that differ.
pub spec fn lists_changes(pages: [u64], base: [u8], state: [u8]) -> Bool {
  every number in 0..groups_per_page * pages.size {
    is_listed(pages, number) == differs(base, state, number)
  }
}

pub fn Patch.add(edit self, number: u32, flips: Group) {
  claim @numbers == old @numbers + [number] and @flips == old @flips + flips

  @numbers.push(number)
  @flips.extend(flips)
}

// Returns each page's group mask, or none if more than `limit` groups differ. `base` is padded with
// zeros to whole pages, and `state` isn't.
pub fn group_masks(base: [u8], state: [u8], limit: Int) -> List<u64>? {
  require base.size == state.size.round_up(page_size)

  claim never panics
  claim if result is some(pages) {
    pages.size == listing.mask_count(state.size) and lists_changes(pages, base, state)
  }

  var pages = List.filled(listing.mask_count(state.size), u64(0))
  if find_changed_groups(base, state, limit, edit pages) { pages } else { none }
}

// Makes the patch between two states, from what `group_masks` returned for them.
internal fn Patch.between(base: [u8], state: [u8], pages: [u64]) -> Patch {
  proved require base.size == state.size.round_up(page_size), state.size <= 1 << 31
  proved require pages.size == listing.mask_count(state.size), lists_changes(pages, base, state)
  proved require every at in state.size..base.size { base[at] == 0 }
  claim never panics
  claim result.fits(state.size) and pads(result.applied(base), state)

  var count = 0
  for page, mask in pages {
    invariant count == listing.position(pages, groups_per_page * page)

    proof listing.page_positions(pages, page)
    count += mask.count_ones()
  }

  listed = Listing.of(pages, count)
  prove every i in 0..count { differs(base, state, listed.numbers[i]) }
  var flips = listed.bytes_in(base)
  after = listed.bytes_in(state)
  for i, byte in after { flips[i] ^= byte }

  var numbers = take listed.numbers
  numbers.truncate(count)
  flips.truncate(count * group_size)
  patch = Patch { numbers, flips }
  prove every number in 0..base.size / group_size {
    if differs(base, state, number) {
      any i in 0..count { patch.numbers[i] == number }
    }
  } by {
    listing.finds_listed(patch.numbers, pages, number)
  }

  proof makes_state(patch, base, state)
  patch
}

simd fn find_changed_groups(base: [u8], state: [u8], limit: Int, edit pages: [u64]) -> Bool {
  require base.size == state.size.round_up(page_size), pages.size * page_size >= base.size

  proved require every page in 0..pages.size { pages[page] == 0 }
  claim never panics
  claim if result { lists_changes(pages, base, state) }

  var count: Size = 0
  for page in 0..base.size / page_size {
    invariant every number in 0..groups_per_page * page {
      is_listed(pages, number) == differs(base, state, number)
    }

    (from, to) = (page * page_size, (page + 1) * page_size)
    pages[page] = if to <= state.size {
      proof differs_in_page(base, state, page, base[from..to], state[from..to])
      groups.differing_groups(base[from..to], state[from..to])
    } else {
      proof differs_in_page(base, state, page, base[from..to], padded<page_size>(state[from..]))
      groups.differing_groups(base[from..to], padded<page_size>(state[from..]))
    }

    count += pages[page].count_ones()
    if count > limit { return false }
  }

  true
}

// Returns an empty list for `apply` to fill. Its memory has seldom been used lately, so it's
// fetched while the caller works out the checksum.
pub fn Patch.room_to_undo(self) -> List<Saved> {
  claim never panics
  claim result.size == 0

  var room = List<Saved>()
  room.reserve_exact(@numbers.size)
  groups.prefetch_saved(room, @numbers.size)
  room
}

// `just_changed` has a bit for each group that the last patch changed, and is left with this one's.
internal simd fn Patch.apply(
  take self,
  edit state: [u8],
  edit just_changed: List<u64>,
  take room: List<Saved> = [],
) -> Undo {
  require @flips.size == @numbers.size * group_size, state.size <= just_changed.size * page_size
  require @numbers.size <= u32.max_value()

  proved require @fits(state.size), state.size % group_size == 0, room.size == 0
  claim never panics
  claim state == @applied(old state) and groups.restored(state, result.saved) == old state
  claim groups.are_within(result.saved, state.size) and result.repeats <= result.saved.size
  claim result.saved.size == @numbers.size and just_changed.size == (old just_changed).size
  claim every at in 0..state.size {
    if is_listed(just_changed, at / group_size) { saved_byte(result.saved, at) is not none }
  }

  claim every at in 0..state.size {
    if saved_byte(result.saved[..result.repeats], at) is not none {
      is_listed(old just_changed, at / group_size)
    }
  }

  spec patch = self
  var now_changed = List.filled(just_changed.size, u64(0))
  var saved = room, new_count: Size = 0
  for i in 0..@numbers.size {
    invariant saved.size == i and new_count <= i and @numbers.size == patch.numbers.size
    invariant every j in i..@numbers.size { @numbers[j] == patch.numbers[j] }
    invariant every at in 0..state.size { state[at] == (old state)[at] ^ patch.flip_at(at, i) }
    invariant every j in 0..i {
      saved[j].number == patch.numbers[j] and is_from(saved[j], old state)
    }

    invariant every g in 0..state.size / group_size {
      if is_listed(now_changed, g) {
        any j in 0..i { saved[j].number == g }
      }
    }

    number = @numbers[i]
    (page, bit) = (number / groups_per_page, u64(1) << (number % groups_per_page))
    prove every at in number * group_size..(number + 1) * group_size {
      patch.flip_at(at, i) == 0
    } by {
      flips_once(patch, at, i)
    }

    now_changed[page] |= bit
    bytes = group_at(state, Int(number) * group_size)
    set_group(
      edit state,
      Int(number) * group_size,
      groups.flipped(bytes, group_at(@flips, i * group_size)),
    )
    saved.push(Saved { number, bytes })

    // The part of the list that's been read is reused, to note the groups that aren't repeats.
    @numbers[new_count] = u32(i)
    new_count += Int(just_changed[page] & bit == 0)
  }

  repeats = put_repeats_first(edit saved, @numbers[..new_count], proof_only(just_changed))
  prove every at in 0..state.size {
    (saved_byte(saved, at) else state[at]) == (old state)[at]
      and (if is_listed(now_changed, at / group_size) { saved_byte(saved, at) is not none })
  } by {
    groups.saved_is_listed(saved, at)
    flips_once(patch, at, patch.numbers.size)
  }

  just_changed = now_changed
  Undo { saved, repeats }
}

// Moves the groups at these places to the end of the list, and returns how many come before them.
inline fn put_repeats_first(
  edit saved: [Saved],
  places: [u32],
  just_changed: ProofOnly<List<u64>>,
) -> Size {
  proved require has_new_groups(places, places.size, saved, saved.size, just_changed)
  claim is_permutation(saved, old saved) and result <= saved.size
  claim every i in 0..result { is_listed(just_changed, saved[i].number) }

  var repeats = saved.size
  for left, i in reverse places {
    invariant has_new_groups(places, left, saved, repeats, just_changed)

    repeats -= 1
    saved.swap(i, repeats)
  }

  repeats
}
