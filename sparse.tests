import ./tests/plain { disturbed, noise, plain_applied, plain_changes }

fn in_pages(state: [u8]) -> List<u8> { state + List.filled(-state.size & (page_size - 1), u8(0)) }

// Patches `current`, which is first taken back to `base`.
fn patched(base: [u8], current: [u8], changes: [u8]) -> List<u8>? {
  var state = in_pages(current), just_changed = List.filled(base.size.ceil_div(page_size), u64(0))
  var draft = try Draft.of(changes, state, base.size)
  (base_pages, current_pages) = (in_pages(base), in_pages(current))
  for number in 0..base.size.ceil_div(group_size) {
    bytes = group_at(base_pages, number * group_size)
    if bytes != group_at(state, number * group_size) {
      draft.undo([
        Saved { number: u32(number), bytes },
        Saved { number: u32(number), bytes: [7; 16] },
      ])
    }
  }

  undo = draft.finish(state).apply(edit state, edit just_changed)
  var restored = copy state
  groups.restore(edit restored, undo.saved)
  expect restored == current_pages
  expect undo.saved.all(saved => saved.bytes != group_at(state, Int(saved.number) * group_size))
  expect state[base.size..].all(byte => byte == 0)
  copy state[..base.size]
}

test "generated changes agree with the plain version" (size: u16, percent: u8, seed: u16) {
  base = noise(size % 10_000, seed)
  state = disturbed(base, percent % 101, Int(seed) + 1)
  current = disturbed(base, seed % 3, Int(seed) + 2)
  expect patched(base, current, plain_changes(base, state)) == state
}

test "a page may have any number of changed groups" {
  base = noise(3 * page_size, 1)
  var state = copy base
  for number in 0..each(0..=64) { state[page_size + (number * 5 % 64) * group_size + 3] ^= 1 }
  state[2 * page_size] ^= 1
  expect patched(base, base, plain_changes(base, state)) == state
}

test "every byte mask is spread" {
  high = each(0..256)
  state = List.filled_by(256 * 16, i => {
    mask = high * 256 + i / 16
    if (mask >> (i % 16)) & 1 == 1 { u8(1 + i % 255) } else { u8(0) }
  })

  base = List.filled(state.size, u8(0))
  expect patched(base, base, plain_changes(base, state)) == state
}

test "damaged changes are refused just when the plain version refuses them" {
  base = noise(each(32, 40, 1024, 1100), 1)
  changes = plain_changes(base, disturbed(base, 2, 2))
  var damaged = List.filled_by(changes.size + 2, size => copy (changes + [0]).first_items(size))
  for bit in 0..8 * changes.size {
    var flipped = copy changes
    flipped[bit / 8] ^= u8(1) << (bit % 8)
    for extra in 0..3 { damaged.push(flipped + List.filled(extra, u8(0))) }
  }

  for bad in damaged { expect patched(base, base, bad) == plain_applied(base, bad) }
}

test "a change past the end is refused, even if an empty group follows it" {
  base = List.filled(each(20, 32), u8(0))
  for changes in [[u8(0b110), 0, 0x80, 0, 0, 7], [0b1100, 1, 0, 0, 0, 7], [0b110, 1, 0, 0, 0, 7]] {
    expect patched(base, base, changes) == plain_applied(base, changes)
  }
}

test "the last byte may change, and no byte after it" {
  size = each(1, 15, 16, 17, 40, 127, 1000, 1025, 2047)
  (base, longer) = (List.filled(size, u8(0)), List.filled(size.round_up(128), u8(0)))
  for at in size - 1..longer.size {
    state = List.filled_by(longer.size, i => u8(Int(i == at)))
    expected = if at < size { copy state[..size] } else { none }
    expect patched(base, base, plain_changes(longer, state)) == expected
  }
}
