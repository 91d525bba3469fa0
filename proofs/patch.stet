// Facts about what a patch flips.

part of patch

// The first `count` places are in order, and have each group before `end` that isn't a repeat.
spec fn has_new_groups(
  places: [u32],
  count: Int,
  saved: [Saved],
  end: Int,
  just_changed: [u64],
) -> Bool {
  0 <= count <= places.size
    and 0 <= end <= saved.size
    and (every j in 0..count {
      places[j] < end and every i in 0..j { places[i] < places[j] }
    })
    and every at in 0..end {
      is_listed(just_changed, saved[at].number) or any j in 0..count { places[j] == at }
    }
}

spec fn is_from(group: Saved, state: [u8]) -> Bool {
  (group.number + 1) * group_size <= state.size
    and every k in 0..group_size { group.bytes[k] == state[group.number * group_size + k] }
}

proof fn differs_in_page(base: [u8], state: [u8], page: Int, base_page: [u8], state_page: [u8]) {
  require 0 <= page, base_page.size == page_size, state_page.size == page_size
  require every at in 0..page_size {
    base_page[at] == byte_at(base, page * page_size + at)
      and state_page[at] == byte_at(state, page * page_size + at)
  }

  claim every number in page * groups_per_page..(page + 1) * groups_per_page {
    differs(base, state, number) == differs(base_page, state_page, number % groups_per_page)
  }
}

pub proof fn flips_once(patch: Patch, at: Int, n: Int) {
  require 0 <= at, 0 <= n <= patch.numbers.size, are_distinct(patch.numbers)
  require patch.flips.size == patch.numbers.size * group_size
  decreases n
  claim patch.flip_at(at, n) == 0 or any i in 0..n { patch.numbers[i] == at / group_size }
  claim every i in 0..n {
    if patch.numbers[i] == at / group_size {
      patch.flip_at(at, n) == patch.flips[i * group_size + at % group_size]
    }
  }

  if n > 0 { flips_once(patch, at, n - 1) }
}

// A patch that has every group that differs turns one state into the other.
pub proof fn makes_state(patch: Patch, base: [u8], state: [u8]) {
  require base.size >= state.size, base.size % group_size == 0
  require every at in state.size..base.size { base[at] == 0 }
  require are_distinct(patch.numbers), patch.has_flips(base, state)
  require every number in 0..base.size / group_size {
    if differs(base, state, number) {
      any i in 0..patch.numbers.size { patch.numbers[i] == number }
    }
  }

  claim patch.fits(state.size) and pads(patch.applied(base), state)

  prove every at in 0..base.size { patch.applied(base)[at] == byte_at(state, at) } by {
    flips_once(patch, at, patch.numbers.size)
    prove differs(base, state, at / group_size) or base[at] == byte_at(state, at)
  }
}

pub proof fn has_few_groups(patch: Patch, size: Int) {
  require 0 <= size, patch.fits(size)
  claim patch.numbers.size <= size.ceil_div(group_size)

  pigeonhole_in_range(patch.numbers, number => Int(number), 0, size.ceil_div(group_size))
}
