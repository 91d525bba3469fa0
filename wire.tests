// These checksums come from a separate, bit-at-a-time CRC-32C.
test "packets have the documented layout" {
  sum = state_checksum(crc.crc32c(0, "abc"), 3)
  expect write_header(Header { stream: 7, sequence: 300, base: none }, sum)
    == [0xf0, 0x45, 0x9c, 0xb1, 1, 7, 0, 0, 0, 0xac, 2]
  expect write_header(Header { stream: 7, sequence: 300, base: 295 }, sum)
    == [0x14, 0x33, 0x17, 0x4f, 2, 7, 0, 0, 0, 0xac, 2, 5]
  expect write_acknowledgment(Acknowledgment { stream: 7, sequence: 300 })
    == [0xf0, 0x28, 0x9f, 0x33, 3, 7, 0, 0, 0, 0xac, 2]
}

test "an update reads back" (header: Header, state: List<u8>, body: List<u8>) {
  packet = write_header(header, state_checksum(crc.crc32c(0, state), state.size)) + body
  update = read_update(packet)
  expect update.header == header and update.body == body
  expect update.matches(state) and not update.matches(state + [0])
  expect read_acknowledgment(packet) fails :malformed
}

test "an acknowledgment reads back" (acknowledgment: Acknowledgment) {
  packet = write_acknowledgment(acknowledgment)
  expect read_acknowledgment(packet) == acknowledgment
  expect read_update(packet) fails :malformed
  expect read_acknowledgment(packet + [0]) fails :malformed
}

test "an acknowledgment with a flipped bit is refused" {
  var packet = write_acknowledgment(Acknowledgment { stream: 7, sequence: 300 })
  packet[each(0..11)] ^= u8(1) << each(0..8)
  expect read_acknowledgment(packet) fails _
}

test "numbers that no sender could write are refused" {
  start: List<u8> = [0, 0, 0, 0, changes_kind, 7, 0, 0, 0]
  expect read_update(start + [5, 4]).header.base == 1
  expect read_update(start + [0, 1]) fails :malformed
  expect read_update(start + [5, 0]) fails :malformed
  expect read_update(start + [5, 5]) fails :malformed
  expect read_update(start + [5]) fails :malformed
  expect read_update(start + List.filled(9, u8(0xff)) + [1, 1]) fails :malformed
}
