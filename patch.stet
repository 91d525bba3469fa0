// The groups in which a new state may differ from the current one, copied out side by side. A patch
// can be checked before it's applied, and applying it touches nothing else in the state.

import masks
import ./groups { Saved, group_at, group_size, groups_per_page, padded, page_size, set_group }

pub data Patch {
  numbers: List<u32> = [],
  // The bytes of those groups.
  before: List<u8> = [],
  after: List<u8> = [],
  // The positions in those lists of the groups that do differ. No two have the same number.
  changed: List<u32> = [],
}

// What undoes a patch. The first `repeats` of the groups were also changed by the patch before it.
pub data Undo { saved: List<Saved> = [], repeats: Size = 0 }

pub inline fn Patch.add(edit self, number: u32, before: [u8], after: [u8]) {
  @changed.push(u32(@numbers.size))
  @numbers.push(number)
  @before.extend(before)
  @after.extend(after)
}

// Returns none if more than `limit` groups differ. A short last group is padded with zeros.
pub simd fn between(base: [u8], state: [u8], limit: Int) -> Patch? {
  require base.size == state.size

  var patch = Patch {}
  whole_size = state.size - state.size % page_size
  for from in 0..whole_size by page_size {
    patch.add_page(base[from..from + page_size], state[from..from + page_size], from)
    if patch.changed.size > limit { return none }
  }

  if whole_size < state.size {
    last_base = padded<page_size>(base[whole_size..])
    patch.add_page(last_base, padded<page_size>(state[whole_size..]), whole_size)
  }

  if patch.changed.size > limit { none } else { patch }
}

inline fn Patch.add_page(edit self, base: [u8], state: [u8], from: Int) {
  require base.size == page_size, state.size == page_size

  var byte_masks = [u8(0); page_size / 8]
  groups.compare_page(base, state, edit byte_masks)
  var left = groups.changed_groups(byte_masks)
  while left != 0 {
    at = masks.first_set_bit(left) * group_size
    left = masks.clear_first_set_bit(left)
    @add(u32((from + at) / group_size), group_at(base, at), group_at(state, at))
  }
}

// `just_changed` has a bit for each group that the last patch changed, and is left with this one's.
pub simd fn Patch.apply(take self, edit state: [u8], edit just_changed: List<u64>) -> Undo {
  require @before.size == @numbers.size * group_size, @after.size == @before.size
  require state.size == just_changed.size * page_size

  var now_changed = List.filled(just_changed.size, u64(0))
  var saved = List<Saved>(), new_count: Size = 0
  saved.reserve_exact(@changed.size)
  for j in 0..@changed.size {
    invariant new_count <= j

    i = Int(@changed[j])
    number = @numbers[i]
    (page, bit) = (number / groups_per_page, u64(1) << (number % groups_per_page))
    now_changed[page] |= bit
    set_group(edit state, Int(number) * group_size, group_at(@after, i * group_size))
    saved.push(Saved { number, bytes: group_at(@before, i * group_size) })

    // The part of the list that's been read is reused, to note the groups that aren't repeats.
    @changed[new_count] = u32.wrap(j)
    new_count += Int(just_changed[page] & bit == 0)
  }

  var repeats = saved.size
  for j in reverse @changed[..new_count] {
    repeats -= 1
    saved.swap(j, repeats)
  }

  just_changed = now_changed
  Undo { saved, repeats }
}
