import random

// Returns a copy of a snapshot.
fn History.get(self, sequence: Sequence) -> List<u8>? {
  size = try @size_of(sequence)
  var state = @rebuilt(sequence)
  state.truncate(size)
  state
}

test "a snapshot is kept until one that's a whole history newer takes its slot" {
  var history = History(3)
  for sequence in [1, 2, 4, 6] {
    var buffer: List<u8> = [u8(sequence)]
    history.swap_in(sequence, edit buffer, crc.crc32c(0, [u8(sequence)]))
  }

  kept = [1, 2, 3, 4, 5, 6, 7].filter(sequence => history.get(sequence) is not none)
  expect kept == [2, 4, 6]
  for sequence in kept {
    expect history.get(sequence) is some(state) and state == [u8(sequence)]
  }
}

// Each state differs from the last in a byte that always changes, and some that seldom do.
fn state_number(n: Int) -> List<u8> {
  var state = List.filled(16_403, u8(0))
  state[0] = u8.wrap(n)
  for k in 1..=20 * n { state[k * 37 % 16_403] ^= u8.wrap(k) }
  state
}

fn History.add(edit self, n: Int, is_whole: Bool) {
  var state = state_number(n)
  if is_whole or not @patch_in(n, state) { @swap_in(n, edit state, crc.crc32c(0, state_number(n))) }
}

test "a snapshot that's never replaced outlives the steps after it, and stays small" {
  var history = History(4)
  whole_at = each(0, 2, 4, 6)
  for n in [1, 3] { history.add(n, is_whole: false) }
  for n in 4..60 by 2 {
    history.add(n, is_whole: n == whole_at)
    for kept in [1, 3, n] { expect history.get(kept) == state_number(kept) }
    expect history.slots.all(slot => slot.content is not :undo(undo) or undo.saved.size <= 512)
  }
}

test "a state is kept whole when scattered changes have added up to three times its groups" {
  var history = History(64), state = List.filled(16 << 10, u8(0)), published = List<List<u8>>()
  var patched = List<Bool>()
  for n in 1..=120 {
    for k in 0..100 {
      state[((if n <= 60 { 100 * n } else { 0 }) + k) * 16 % state.size] ^= u8(n)
    }

    published.push(state)
    patched.push(history.patch_in(n, state))
    var buffer = copy state
    if not patched[n - 1] { history.swap_in(n, edit buffer, crc.crc32c(0, state)) }
  }

  for n in 1..=120 { expect patched[n - 1] == (n is not 1 | 33) }
  for n in 57..=120 { expect history.get(n) == published[n - 1] }
}

// Adds a state as a receiver would if it can, and otherwise as a sender does.
fn History.take_in(edit self, state: [u8], is_received: Bool) {
  (sequence, state_crc) = (@newest + 1, crc.crc32c(0, state))
  if is_received and Sequence.of(@newest) is some(base) {
    header = wire.Header { stream: 1, sequence, base }
    var packet = wire.write_header(header, wire.state_checksum(state_crc, state.size))
    expect delta.pack(@newest_state(), state, state.size, edit packet)
    update = wire.read_update(packet)
    if @can_patch(base, update.body) { return @receive_patch(base, update) }
  }

  var spare = List<u8>()
  if not @patch_in(sequence, state) { @copy_in(sequence, state, state_crc, edit spare) }
}

fn Slot.bytes_held(self) -> Int {
  match @content {
    :whole(state) => state.size
    :undo(undo) => 20 * undo.saved.size
  }
}

// The most groups that lie between any snapshot and a whole one, not counting repeats.
fn History.longest_walk(self) -> Int {
  var at = @newest, walk = 0, longest = 0
  while at != 0 {
    walk = if @slot(at).content is :undo(undo) { walk + undo.saved.size - undo.repeats } else { 0 }
    longest = max(longest, walk)
    at = @slot(at).older
  }

  longest
}

// Some groups in a row, which change at their own rate, and may move on each time.
data Part { first: Int, count: Int, period: Int, drift: Int }

test "whatever changes when, memory follows the changes, and no snapshot is slow to rebuild" {
  var rng = random.new(each(0..40))
  is_received = each(false, true)
  parts = List.filled_by(4, _ => Part {
    first: rng.below(1024),
    count: 1 + rng.below(32),
    period: 1 + rng.below(1 + rng.below(10)),
    drift: if rng.below(3) == 0 { rng.below(100) } else { 0 },
  })

  capacity = 1 + rng.below(256)
  var history = History(capacity), state = List.filled(16 << 10, u8(0)), counts = List<Int>()
  for tick in 1..=600 {
    var changed = Set<Int>()
    for part in parts.filter(part => tick % part.period == 0) {
      for k in 0..part.count { changed.add((part.first + part.drift * tick + k) % 1024) }
    }

    for group in changed { state[16 * group] +%= 1 }
    counts.push(changed.size)
    history.take_in(state, is_received)
    as_steps = 20 * counts.last_items(capacity).sum()
    expect history.slots.sum(slot => slot.bytes_held()) <= as_steps * 13 / 10 + state.size
    expect history.longest_walk() <= 6 * 1024
  }
}
