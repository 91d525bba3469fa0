// What the lists of a Draft stand for, and why they give the state that format.stet describes.

part of sparse

// The masks are those of the first `n` pages of the changes, and then zeros.
spec fn has_group_masks(pages: [u64], changes: [u8], size: Int, n: Int) -> Bool {
  0 <= n <= pages.size
    and (every page in n..pages.size { pages[page] == 0 })
    and every page in 0..n { is_mask_of(pages[page], changes, size, page) }
}

spec fn is_mask_of(word: u64, changes: [u8], size: Int, page: Int) -> Bool {
  opaque

  format.is_group_mask(
    word,
    changes,
    format.page_start(changes, size, page),
    format.mask_size(size, page),
  )
}

// The byte masks of the first `n` pages, in one list.
spec fn all_masks(changes: [u8], size: Int, n: Int) -> [u8] {
  opaque

  decreases n

  if n <= 0 { return [] }
  (at, width) = (format.page_start(changes, size, n - 1), format.mask_size(size, n - 1))
  all_masks(changes, size, n - 1) + window(changes, at + width, 2 * ones(changes, at, 8 * width))
}

spec fn all_values(changes: [u8], size: Int, n: Int) -> [u8] {
  opaque

  decreases n

  if n <= 0 { return [] }
  (at, width) = (format.page_start(changes, size, n - 1), format.mask_size(size, n - 1))
  from = format.values_at(changes, at, width)
  all_values(changes, size, n - 1)
    + window(changes, from, format.page_end(changes, at, width) - from)
}

spec fn begins(bytes: [u8], part: [u8]) -> Bool {
  part.size <= bytes.size and every i in 0..part.size { bytes[i] == part[i] }
}

// Where a byte of a listed group is, in lists that have 16 items for each.
spec fn lane_of(pages: [u64], at: Int) -> Int {
  group_size * position(pages, at / group_size) + at % group_size
}

// The new value that the lists give a byte.
spec fn listed_byte(pages: [u64], byte_masks: [u8], values: [u8], at: Int) -> u8? {
  opaque

  lane = lane_of(pages, at)
  if is_listed(pages, at / group_size) and bit_at(byte_masks, lane) {
    byte_at(values, ones(byte_masks, 0, lane))
  } else {
    none
  }
}

// The lists mean what the changes do, and have room for whole vectors.
spec fn are_split(pages: [u64], byte_masks: [u8], values: [u8], changes: [u8], size: Int) -> Bool {
  opaque

  count = listing.listed_count(pages)
  byte_masks.size == 2 * count.round_up(groups_per_vector)
    and (every i in 2 * count..byte_masks.size { byte_masks[i] == 0 })
    and ones(byte_masks, 0, 8 * byte_masks.size) + vector_size <= values.size
    and every at in 0..size.round_up(page_size) {
      listed_byte(pages, byte_masks, values, at)
        == if at < size { format.new_byte(changes, size, at) } else { none }
    }
}

spec fn are_copied(numbers: [u32], bytes: [u8], state: [u8]) -> Bool {
  bytes.size == group_size * numbers.size
    and (every i in 0..numbers.size { (numbers[i] + 1) * group_size <= state.size })
    and every lane in 0..bytes.size {
      bytes[lane] == byte_at(state, numbers[lane / group_size] * group_size + lane % group_size)
    }
}

// The saved groups are all listed, and `after` is `before` with them put back.
spec fn are_restored(pages: [u64], saved: [Saved], before: [u8], after: [u8]) -> Bool {
  after.size == before.size
    and (every i in 0..saved.size { is_listed(pages, saved[i].number) })
    and (every lane in group_size * listing.listed_count(pages)..after.size {
      after[lane] == before[lane]
    })
    and every at in 0..page_size * pages.size {
      not is_listed(pages, at / group_size)
        or byte_at(after, lane_of(pages, at))
          == (saved_byte(saved, at) else byte_at(before, lane_of(pages, at)))
    }
}

// What a list has for a byte, if the later of two groups wins.
spec fn last_saved(saved: [Saved], at: Int, n: Int) -> u8? {
  decreases n

  if not (1 <= n <= saved.size) or at < 0 { return none }
  if saved[n - 1].number == at / group_size { return saved[n - 1].bytes[at % group_size] }
  last_saved(saved, at, n - 1)
}

// The bits that flip in each listed group.
spec fn all_flips(byte_masks: [u8], values: [u8], base: [u8], current: [u8]) -> [u8] {
  opaque

  claim result.size == base.size
  claim every lane in 0..base.size {
    result[lane] == new_lane(byte_masks, values, base, lane) ^ byte_at(current, lane)
  }

  range_list(0, base.size)
    .map(lane => new_lane(byte_masks, values, base, lane) ^ byte_at(current, lane))
}

spec fn new_lane(byte_masks: [u8], values: [u8], base: [u8], lane: Int) -> u8 {
  if bit_at(byte_masks, lane) {
    byte_at(values, ones(byte_masks, 0, lane))
  } else {
    byte_at(base, lane)
  }
}

spec fn has_flip(flips: [u8], group: Int) -> Bool {
  any lane in group_size * group..group_size * (group + 1) { byte_at(flips, lane) != 0 }
}

// Those of the first `n` groups that have a flip.
spec fn kept(flips: [u8], n: Int) -> [Int] {
  opaque

  decreases n
  claim result.size <= max(n, 0) and every t in 0..result.size { 0 <= result[t] < n }

  if n <= 0 { return [] }
  if has_flip(flips, n - 1) { kept(flips, n - 1) + [n - 1] } else { kept(flips, n - 1) }
}

// The lists start with the groups at these places in two others.
spec fn has_kept(
  numbers: [u32],
  bytes: [u8],
  places: [Int],
  all_numbers: [u32],
  flips: [u8],
) -> Bool {
  places.size <= numbers.size
    and group_size * places.size <= bytes.size
    and (every t in 0..places.size {
      0 <= places[t] < all_numbers.size and numbers[t] == all_numbers[places[t]]
    })
    and every at in 0..group_size * places.size {
      bytes[at] == byte_at(flips, group_size * places[at / group_size] + at % group_size)
    }
}

// The group of a set that has `t` others before it.
spec fn pick(set: u8, t: Int) -> Int {
  opaque

  claim 0 <= result < 4

  if t < (set & 1).count_ones() { return 0 }
  if t < (set & 3).count_ones() { return 1 }
  if t < (set & 7).count_ones() { 2 } else { 3 }
}

proof fn selects_numbers(set: GroupSet, at: Int) {
  require 0 <= at < 4 * set.count_ones()
  claim number_selections[set][at] & 15 == 4 * pick(set, at / 4) + at % 4
}

proof fn joins_halves(halves: u8) {
  claim every k in 0..4 {
    has_bit(group_sets[halves], k) == (has_bit(halves, 2 * k) or has_bit(halves, 2 * k + 1))
  }
}

proof fn batch_has_bits(count: Int, k: Int) {
  require 0 <= count <= groups_per_page, 0 <= k < 3
  claim batch_bits[count][k] == u64((1 << (16 * min(max(count - 4 * k, 0), 4))) - 1)
}

proof fn keeps_four_more(flips: [u8], from: Int, set: GroupSet) {
  spec (before, after) = (kept(flips, from), kept(flips, from + 4))

  require from >= 0, every k in 0..4 { has_bit(set, k) == has_flip(flips, from + k) }

  claim after.size == before.size + set.count_ones()
  claim every t in 0..after.size {
    after[t] == if t < before.size { before[t] } else { from + pick(set, t - before.size) }
  }
}

proof fn keeps_flipped(flips: [u8], n: Int) {
  spec places = kept(flips, n)

  decreases n

  claim every t in 0..places.size {
    has_flip(flips, places[t]) and every s in 0..t { places[s] < places[t] }
  }

  claim every group in 0..n {
    not has_flip(flips, group) or any t in 0..places.size { places[t] == group }
  }

  if n > 0 { keeps_flipped(flips, n - 1) }
}

proof fn counts_masks(pages: [u64], changes: [u8], size: Int, n: Int) {
  require has_group_masks(pages, changes, size, size.ceil_div(page_size)), 0 <= n <= pages.size
  decreases n
  claim all_masks(changes, size, min(n, size.ceil_div(page_size))).size
    == 2 * position(pages, groups_per_page * n)

  if n > 0 {
    counts_masks(pages, changes, size, n - 1)
    listing.page_positions(pages, n - 1)
    if n <= size.ceil_div(page_size) {
      format.counts_groups(
        pages[n - 1],
        changes,
        format.page_start(changes, size, n - 1),
        format.mask_size(size, n - 1),
      )
    }
  }
}

// One byte of a page, whose masks and values were copied to the lists.
proof fn lists_byte(
  pages: [u64],
  byte_masks: [u8],
  values: [u8],
  changes: [u8],
  start: Int,
  width: Int,
  at: Int,
) {
  spec (page, word) = (at / page_size, pages[at / page_size])
  spec first = position(pages, groups_per_page * page)
  spec from = format.values_at(changes, start, width)

  require 0 <= at < page_size * pages.size
  require format.is_group_mask(word, changes, start, width)
  require every i in 0..2 * word.count_ones() {
    byte_at(byte_masks, 2 * first + i) == byte_at(changes, start + width + i)
  }

  require every i in 0..format.page_end(changes, start, width) - from {
    byte_at(values, ones(byte_masks, 0, 16 * first) + i) == byte_at(changes, from + i)
  }

  claim listed_byte(pages, byte_masks, values, at)
    == format.page_byte(changes, start, width, at % page_size)

  group = at % page_size / group_size
  lane = 16 * rank(word, group) + at % 16
  prove is_listed(pages, at / group_size) == has_bit(word, group)
  if has_bit(word, group) {
    listing.position_in_page(pages, page, group)
    format.counts_groups(word, changes, start, width)
    bits.ranks_64(word)
    bits.ones_of_word(changes, start, 0, word, group)
    prove lane_of(pages, at) == 16 * first + lane and lane < 16 * word.count_ones()
    bits.ones_of_copy(byte_masks, 2 * first, changes, start + width, lane)
    bits.ones_of_copy(byte_masks, 2 * first, changes, start + width, lane + 1)
    bits.ones_grow(changes, start + width, lane + 1, 16 * word.count_ones())
    prove bit_at(byte_masks, 16 * first + lane) == bit_at(changes, 8 * (start + width) + lane)
  }
}

proof fn lists_changes(
  pages: [u64],
  byte_masks: [u8],
  values: [u8],
  changes: [u8],
  size: Int,
  n: Int,
) {
  require has_group_masks(pages, changes, size, size.ceil_div(page_size)),
    0 <= n <= size.ceil_div(page_size)
  require begins(byte_masks, all_masks(changes, size, n)),
    begins(values, all_values(changes, size, n))
  decreases n
  claim all_values(changes, size, n).size
    == ones(byte_masks, 0, 16 * position(pages, groups_per_page * n))
  claim every at in 0..page_size * n {
    listed_byte(pages, byte_masks, values, at) == format.new_byte(changes, size, at)
  }

  if n > 0 {
    (start, width, word) =
      (format.page_start(changes, size, n - 1), format.mask_size(size, n - 1), pages[n - 1])
    (from, first) =
      (format.values_at(changes, start, width), position(pages, groups_per_page * (n - 1)))
    format.counts_groups(word, changes, start, width)
    lists_changes(pages, byte_masks, values, changes, size, n - 1)
    counts_masks(pages, changes, size, n - 1)
    listing.page_positions(pages, n - 1)

    bits.ones_of_copy(byte_masks, 2 * first, changes, start + width, 16 * word.count_ones())
    prove every at in page_size * (n - 1)..page_size * n {
      listed_byte(pages, byte_masks, values, at) == format.new_byte(changes, size, at)
    } by {
      lists_byte(pages, byte_masks, values, changes, start, width, at)
    }
  }
}

// The changes fit the state if their last group does.
proof fn last_group_decides(
  numbers: [u32],
  pages: [u64],
  byte_masks: [u8],
  values: [u8],
  changes: [u8],
  size: Int,
) {
  spec (count, page_count) = (listing.listed_count(pages), size.ceil_div(page_size))
  spec fits = count == 0
    or numbers[count - 1] * group_size + bits.mask_at(byte_masks, 2 * (count - 1)).bit_width()
      <= size

  require size >= 0,
    has_group_masks(pages, changes, size, page_count),
    listing.starts_list(numbers, pages, count)
  require begins(byte_masks, all_masks(changes, size, page_count)),
    begins(values, all_values(changes, size, page_count))
  require format.page_start(changes, size, page_count) == changes.size

  claim fits == format.are_valid(changes, size)
  claim if fits {
    every at in size..page_size * page_count { format.new_byte(changes, size, at) is none }
  }

  (page, used) = (size / page_size, size % page_size)
  (start, width) = (format.page_start(changes, size, page), format.mask_size(size, page))
  lists_changes(pages, byte_masks, values, changes, size, page_count)
  (last, mask) = (
    if count > 0 { Int(numbers[count - 1]) } else { -1 },
    bits.mask_at(byte_masks, 2 * (count - 1)),
  )
  prove every number in 0..groups_per_page * pages.size {
    not is_listed(pages, number) or number <= last
  } by {
    listing.position_grows(pages, number, groups_per_page * pages.size)
  }

  prove last < groups_per_page * page_count
  bits.highest_bit(mask)
  if count > 0 { bits.bits_of_mask(byte_masks, 2 * (count - 1)) }
  if used != 0 {
    prove every group in 0..64 {
      format.names_group(changes, start, width, group) == is_listed(pages, 64 * page + group)
    }

    if fits {
      prove every at in size..page_size * page_count { format.new_byte(changes, size, at) is none }

      prove every i in used..page_size { format.page_byte(changes, start, width, i) is none } by {
        prove format.new_byte(changes, size, page_size * page + i) is none
      }
    } else if mask != 0 {
      at = 16 * last + mask.bit_width() - 1
      unfold listed_byte(pages, byte_masks, values, at)
    }
  }
}

proof fn last_saved_stays(saved: [Saved], group: Saved, at: Int, n: Int) {
  require n <= saved.size
  decreases n
  claim last_saved(saved + [group], at, n) == last_saved(saved, at, n)

  if n > 0 { last_saved_stays(saved, group, at, n - 1) }
}

proof fn last_saved_is_listed(saved: [Saved], at: Int, n: Int) {
  require 0 <= at, 0 <= n <= saved.size
  decreases n
  claim if last_saved(saved, at, n) is some(byte) {
    any i in 0..n {
      saved[i].number == at / group_size
        and saved[i].bytes[at % group_size] == byte
        and every j in i + 1..n { saved[j].number != at / group_size }
    }
  } else {
    every i in 0..n { saved[i].number != at / group_size }
  }

  if n > 0 { last_saved_is_listed(saved, at, n - 1) }
}

proof fn reads_group_mask(bytes: [u8], changes: [u8], start: Int, width: Int) {
  spec word = bytes.load_le64(stride + start)

  require 0 <= start, stride + start + 8 <= bytes.size, 1 <= width <= 8
  require every i in stride + start..bytes.size { bytes[i] == byte_at(changes, i - stride) }

  claim format.is_group_mask(word & (u64.max_value() >> (64 - 8 * width)), changes, start, width)
  claim width < 8 or format.is_group_mask(word, changes, start, width)

  bits.bits_of_le64(bytes, stride + start)
}

proof fn restores_one_more(pages: [u64], saved: [Saved], before: [u8], during: [u8], after: [u8]) {
  spec from = group_size * position(pages, saved[0].number)

  require saved.size > 0,
    is_listed(pages, saved[0].number),
    are_restored(pages, saved[1..], before, during)
  require after.size == during.size, from + group_size <= after.size
  require every i in 0..after.size {
    after[i] == if from <= i < from + group_size { saved[0].bytes[i - from] } else { during[i] }
  }

  claim are_restored(pages, saved, before, after)

  number = Int(saved[0].number)
  listing.position_grows(pages, number, groups_per_page * pages.size)
}

// Each lane has the count of selected ones among the `reach` before it in its group.
spec fn are_counts(counts: [u8], mask: u64, reach: Int) -> Bool {
  counts.size == vector_size and every k in 0..vector_size {
    counts[k] == rank(mask, k) - rank(mask, k - min(reach, k % 16))
      and counts[k] <= min(reach, k % 16)
  }
}

proof fn doubles_reach(before: [u8], after: [u8], mask: u64, reach: Int) {
  require 1 <= reach <= 8, are_counts(before, mask, reach), after.size == vector_size
  require every k in 0..vector_size {
    after[k] == before[k] +% (if k % 16 >= reach { before[k - reach] } else { 0 })
  }

  claim are_counts(after, mask, 2 * reach)
}

proof fn flips_of_vector(flips: [u8], row: [u8], i: Int) {
  require 0 <= i, vector_size * (i + 1) <= flips.size, row.size == vector_size
  require every lane in vector_size * i..vector_size * (i + 1) {
    flips[lane] == row[lane - vector_size * i]
  }

  claim every k in 0..groups_per_vector {
    has_flip(row, k) == has_flip(flips, groups_per_vector * i + k)
  }
}

// The patch has just the groups that differ, among those that are listed or come before `end`.
spec fn has_changes(patch: Patch, state: [u8], target: [u8], pages: [u64], end: Int) -> Bool {
  are_distinct(patch.numbers)
    and patch.has_flips(state, target)
    and (every i in 0..patch.numbers.size {
      is_listed(pages, patch.numbers[i]) or patch.numbers[i] < end
    })
    and every number in 0..state.size / group_size {
      if (is_listed(pages, number) or number < end) and differs(state, target, number) {
        any i in 0..patch.numbers.size { patch.numbers[i] == number }
      }
    }
}

// The flips of a listed group are those that make the new state.
proof fn flips_listed_group(draft: Draft, target: [u8], place: Int) {
  spec flips = all_flips(draft.byte_masks, draft.values, draft.base, draft.current)
  spec number = Int(draft.listed.numbers[place])

  require 0 <= place < draft.listed.numbers.size, is_target(draft, target)

  claim has_flip(flips, place)
    == (place < listing.listed_count(draft.pages) and differs(draft.state, target, number))
  claim if place < listing.listed_count(draft.pages) {
    every lane in group_size * place..group_size * (place + 1) {
      at = number * group_size + lane % group_size
      flips[lane] == byte_at(draft.state, at) ^ byte_at(target, at)
    }
  }

  unfold are_split(draft.pages, draft.byte_masks, draft.values, draft.changes, draft.size)
  if place < listing.listed_count(draft.pages) {
    prove every lane in group_size * place..group_size * (place + 1) {
      at = number * group_size + lane % group_size
      flips[lane] == byte_at(target, at) ^ byte_at(draft.state, at)
    } by {
      at = number * group_size + lane % group_size
      prove lane_of(draft.pages, at) == lane and at < draft.state.size
      unfold listed_byte(draft.pages, draft.byte_masks, draft.values, at)
      unfold draft.base_byte(at)
    }

    prove every at in group_size * number..group_size * (number + 1) {
      (flips[group_size * place + at % group_size] != 0)
        == (byte_at(draft.state, at) != byte_at(target, at))
    }
  }
}

spec fn is_target(draft: Draft, target: [u8]) -> Bool {
  target == draft.new_state()
    and every at in draft.size..draft.state.size { draft.base_state()[at] == 0 }
}

proof fn has_listed_changes(patch: Patch, draft: Draft, target: [u8]) {
  spec flips = all_flips(draft.byte_masks, draft.values, draft.base, draft.current)
  spec places = kept(flips, draft.listed.numbers.size)

  require is_target(draft, target),
    patch.numbers.size == places.size,
    patch.flips.size == group_size * places.size
  require has_kept(patch.numbers, patch.flips, places, draft.listed.numbers, flips)

  claim has_changes(patch, draft.state, target, draft.pages, 0)

  keeps_flipped(flips, draft.listed.numbers.size)
  prove every t in 0..places.size {
    places[t] < listing.listed_count(draft.pages)
      and is_listed(draft.pages, patch.numbers[t])
      and position(draft.pages, patch.numbers[t]) == places[t]
      and differs(draft.state, target, patch.numbers[t])
  } by {
    flips_listed_group(draft, target, places[t])
  }

  prove every lane in 0..patch.flips.size {
    at = patch.numbers[lane / group_size] * group_size + lane % group_size
    patch.flips[lane] == byte_at(draft.state, at) ^ byte_at(target, at)
  } by {
    flips_listed_group(draft, target, places[lane / group_size])
  }

  prove every number in 0..draft.state.size / group_size {
    if is_listed(draft.pages, number) and differs(draft.state, target, number) {
      any i in 0..patch.numbers.size { patch.numbers[i] == number }
    }
  } by {
    listing.finds_listed(draft.listed.numbers, draft.pages, number)
    flips_listed_group(draft, target, position(draft.pages, number))
  }
}

spec fn is_in_order(saved: [Saved]) -> Bool {
  every j in 0..saved.size {
    every i in 0..j { saved[i].number <= saved[j].number }
  }
}

spec fn next_number(saved: [Saved], i: Int, end: Int) -> Int {
  if 0 <= i < saved.size { Int(saved[i].number) } else { end }
}

// Between two saved groups, only listed ones differ.
proof fn skips_unsaved(
  patch: Patch,
  state: [u8],
  target: [u8],
  pages: [u64],
  saved: [Saved],
  i: Int,
) {
  spec from = if i > 0 { saved[i - 1].number + 1 } else { 0 }
  spec to = next_number(saved, i, state.size / group_size)

  require 0 <= i <= saved.size, from <= to, is_in_order(saved), state.size % group_size == 0
  require every at in 0..state.size {
    is_listed(pages, at / group_size)
      or byte_at(target, at) == (last_saved(saved, at, saved.size) else state[at])
  }

  require has_changes(patch, state, target, pages, from)

  claim has_changes(patch, state, target, pages, to)
}
