// The groups in which a new state differs from the current one. A patch can be checked before it's
// applied, and applying it touches nothing else in the state.

import ./groups {
  Group, Saved, group_at, group_size, groups_per_page, padded, page_size, set_group,
}
import ./listing { Listing }

// No number is there twice. `flips` has 16 bytes for each, with the bits that change.
pub data Patch { numbers: List<u32> = [], flips: List<u8> = [] }

// What undoes a patch. The first `repeats` of the groups were also changed by the patch before it.
pub data Undo { saved: List<Saved> = [], repeats: Size = 0 }

pub fn Patch.add(edit self, number: u32, flips: Group) {
  @numbers.push(number)
  @flips.extend(flips)
}

// Returns each page's group mask, or none if more than `limit` groups differ. `base` is padded with
// zeros to whole pages, and `state` isn't.
pub fn group_masks(base: [u8], state: [u8], limit: Int) -> List<u64>? {
  require base.size == state.size.round_up(page_size)

  var pages = List.filled(listing.mask_count(state.size), u64(0))
  if find_changed_groups(base, state, limit, edit pages) { pages } else { none }
}

// Makes the patch between two states, from what `group_masks` returned for them.
pub fn Patch.between(base: [u8], state: [u8], pages: [u64]) -> Patch {
  count = pages.sum(bits => bits.count_ones())
  listed = Listing.of(pages, count)
  var flips = listed.bytes_in(base)
  for i, byte in listed.bytes_in(state) { flips[i] ^= byte }

  var numbers = take listed.numbers
  numbers.truncate(count)
  flips.truncate(count * group_size)
  Patch { numbers, flips }
}

simd fn find_changed_groups(base: [u8], state: [u8], limit: Int, edit pages: [u64]) -> Bool {
  require base.size == state.size.round_up(page_size), pages.size * page_size >= base.size

  var count: Size = 0
  for page in 0..base.size / page_size {
    (from, to) = (page * page_size, (page + 1) * page_size)
    pages[page] = if to <= state.size {
      groups.differing_groups(base[from..to], state[from..to])
    } else {
      groups.differing_groups(base[from..to], padded<page_size>(state[from..]))
    }

    count += pages[page].count_ones()
    if count > limit { return false }
  }

  true
}

// Returns an empty list for `apply` to fill. Its memory has seldom been used lately, so it's
// fetched while the caller works out the checksum.
pub fn Patch.room_to_undo(self) -> List<Saved> {
  var room = List<Saved>()
  room.reserve_exact(@numbers.size)
  groups.prefetch_saved(room, @numbers.size)
  room
}

// `just_changed` has a bit for each group that the last patch changed, and is left with this one's.
pub simd fn Patch.apply(
  take self,
  edit state: [u8],
  edit just_changed: List<u64>,
  take room: List<Saved> = [],
) -> Undo {
  require @flips.size == @numbers.size * group_size, state.size <= just_changed.size * page_size
  require @numbers.size <= u32.max_value()

  var now_changed = List.filled(just_changed.size, u64(0))
  var saved = room, new_count: Size = 0
  for i in 0..@numbers.size {
    number = @numbers[i]
    (page, bit) = (number / groups_per_page, u64(1) << (number % groups_per_page))
    now_changed[page] |= bit
    bytes = group_at(state, Int(number) * group_size)
    set_group(
      edit state,
      Int(number) * group_size,
      groups.flipped(bytes, group_at(@flips, i * group_size)),
    )
    saved.push(Saved { number, bytes })

    // The part of the list that's been read is reused, to note the groups that aren't repeats.
    @numbers[new_count] = u32(i)
    new_count += Int(just_changed[page] & bit == 0)
  }

  var repeats = saved.size
  for i in reverse @numbers[..new_count] {
    repeats -= 1
    saved.swap(i, repeats)
  }

  just_changed = now_changed
  Undo { saved, repeats }
}
