import random
import ./tests/plain { noise }

// Changes these groups, and compares the CRC with one that reads the whole state.
fn expect_right_difference(size: Int, numbers: [Int]) {
  var state = noise(size, 1), changes = Patch {}
  before = crc.crc32c(0, state)
  state.grow_to(size.round_up(group_size), 0)
  for number in numbers {
    (at, end) = (number * group_size, min((number + 1) * group_size, size))
    saved = group_at(state, at)
    state[at..end].copy_from(noise(end - at, at + 2))
    changes.add(u32(number), groups.flipped(saved, group_at(state, at)))
  }

  expect before ^ difference(changes, size) == crc.crc32c(0, state[..size])
}

test "any groups of a small state, in any order" (size: u16, count: u8, seed: u16) {
  var numbers = List.filled_by((size % 3000).ceil_div(16), i => i), rng = random.new(seed)
  rng.shuffle(edit numbers)
  expect_right_difference(size % 3000, numbers.first_items(count))
}

test "every weight is right" {
  expect_right_difference(16 * groups_per_span, List.filled_by(groups_per_span, i => i))
}

test "groups at the edges of spans" {
  size = 3 * 16 * groups_per_span + each(16, 33)
  end = size.ceil_div(16)
  edge = end - groups_per_span
  expect_right_difference(size, [0, edge - 1, edge, end - 1, edge - groups_per_span, edge + 1])
}
