test "a snapshot is kept until one that's a whole history newer takes its slot" {
  var history = History(3)
  for sequence in [1, 2, 4, 6] {
    var buffer: List<u8> = [u8(sequence)]
    history.swap_in(sequence, edit buffer, crc.crc32c(0, [u8(sequence)]))
  }

  kept = [1, 2, 3, 4, 5, 6, 7].filter(sequence => history.get(sequence) is not none)
  expect kept == [2, 4, 6]
  for sequence in kept {
    expect history.get(sequence) is some(state) and state == [u8(sequence)]
  }
}

// Each state differs from the last in a byte that always changes, and some that seldom do.
fn state_number(n: Int) -> List<u8> {
  var state = List.filled(8203, u8(0))
  state[0] = u8.wrap(n)
  for k in 1..=10 * n { state[k * 37 % 8203] ^= u8.wrap(k) }
  state
}

fn History.add(edit self, n: Int, is_whole: Bool) {
  var state = state_number(n)
  if is_whole or not @patch_in(n, state) { @swap_in(n, edit state, crc.crc32c(0, state_number(n))) }
}

test "a snapshot that's never replaced outlives the steps after it, and stays small" {
  var history = History(4)
  whole_at = each(0, 2, 4, 6)
  for n in [1, 3] { history.add(n, is_whole: false) }
  for n in 4..60 by 2 {
    history.add(n, is_whole: n == whole_at)
    for kept in [1, 3, n] { expect history.get(kept) == state_number(kept) }
    expect history.slots.all(slot => slot.content is not :undo(undo) or undo.saved.size <= 256)
  }
}
