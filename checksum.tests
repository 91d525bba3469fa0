import random
import ./tests/plain { noise }

// Changes the groups at these places, and compares the CRC with one that reads the whole state.
fn expect_right_difference(size: Int, places: [Int]) {
  var state = noise(size, 1), saved = List<Saved>()
  before = crc.crc32c(0, state)
  state.grow_to(size.round_up(group_size), 0)
  for at in places {
    saved.push(Saved { at: u32(at), bytes: group_at(state, at) })
    end = min(at + group_size, size)
    state[at..end].copy_from(noise(end - at, at))
  }

  after = crc.crc32c(0, state[..size])
  expect before ^ difference(state, size, saved) == after
  expect updated(before, state, size, saved) == after
}

test "any groups of a small state, in any order" (size: u16, count: u8, seed: u16) {
  var places = List.filled_by((size % 3000).ceil_div(16), i => 16 * i), rng = random.new(seed)
  rng.shuffle(edit places)
  expect_right_difference(size % 3000, places.first_items(count))
}

test "every weight is right" {
  expect_right_difference(span_size, List.filled_by(span_size / 16, i => 16 * i))
}

test "groups at the edges of spans" {
  size = 3 * span_size + each(16, 33)
  end = size.round_up(16)
  edge = end - span_size
  expect_right_difference(size, [0, edge - 16, edge, end - 16, edge - span_size, edge + 16])
}
