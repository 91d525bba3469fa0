import ./tests/plain { disturbed, noise, plain_changes }

fn packed(base: [u8], state: [u8]) -> List<u8> {
  var out = List<u8>()
  expect pack(base, state, Int.max_value(), edit out)
  out
}

fn unpacked(base: [u8], changes: [u8]) -> List<u8>? {
  var state = List.filled(base.size, u8(0xee))
  if unpack(base, changes, edit state) { state } else { none }
}

fn expect_plain_result(base: [u8], state: [u8]) {
  changes = plain_changes(base, state)
  expect packed(base, state) == changes
  expect unpacked(base, changes) == copy state
}

test "changes are a group mask, the byte masks, and the new bytes" {
  base = List.filled(40, u8(0))
  var state = copy base
  (state[1], state[9], state[39]) = (0xaa, 0xbb, 0xcc)
  expect packed(base, state) == [0b101, 0b10, 0b10, 0x80, 0, 0xaa, 0xbb, 0xcc]
}

test "sizes at the edges of groups, mask bytes and pages agree with the plain version" {
  size = each(0, 1, 15, 16, 17, 127, 128, 129, 1008, 1023, 1024, 1025, 2048, 2049, 3071)
  base = noise(size, 1)
  expect_plain_result(base, disturbed(base, each(0, 1, 30, 90, 100), 2))
}

test "every byte mask agrees with the plain version" {
  high = each(0..256)
  state = List.filled_by(256 * 16, i => {
    mask = high * 256 + i / 16
    if (mask >> (i % 16)) & 1 == 1 { u8(1 + i % 255) } else { u8(0) }
  })

  expect_plain_result(List.filled(state.size, u8(0)), state)
}

test "generated blocks agree with the plain version" (size: u16, percent: u8, seed: u16) {
  base = noise(size % 4200, seed)
  expect_plain_result(base, disturbed(base, percent % 101, Int(seed) + 1))
}

test "changes are appended only if they stay under the limit" {
  base = noise(each(0, 100, 1024, 2500), 1)
  state = disturbed(base, 20, 2)
  expected = concat(["head", plain_changes(base, state)])
  limit = each(0, expected.size / 2, expected.size, expected.size + 1)

  var out = copy "head".bytes
  expect pack(base, state, limit, edit out) == (expected.size < limit)
  expect out == if expected.size < limit { expected } else { copy "head".bytes }
}

test "changes that are cut short or run on are refused" {
  base = noise(each(40, 1024, 1100), 1)
  changes = packed(base, disturbed(base, 10, 2))
  for size in 0..changes.size { expect unpacked(base, changes[..size]) is none }
  expect unpacked(base, changes + [0]) is none
}

test "a change past the end of the block is refused" {
  base = List.filled(20, u8(0))
  expect unpacked(base, [0b10, 0b1000, 0, 7]) == List.filled(19, u8(0)) + [7]
  expect unpacked(base, [0b10, 0b1_0000, 0, 7]) is none
  expect unpacked(base, [0b100, 1, 0, 7]) is none
}
