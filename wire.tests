// These checksums come from a separate, bit-at-a-time CRC-32C.
test "packets have the documented layout" {
  sum = state_checksum(crc.crc32c(0, "abc"), 3)
  expect write_header(Header { stream: 7, sequence: 300, base: none }, sum)
    == [0xf0, 0x45, 0x9c, 0xb1, 1, 7, 0, 0, 0, 0xac, 2]
  expect write_header(Header { stream: 7, sequence: 300, base: 295 }, sum)
    == [0x14, 0x33, 0x17, 0x4f, 2, 7, 0, 0, 0, 0xac, 2, 5]
  expect write_acknowledgment(Acknowledgment { stream: 7, sequence: 300 })
    == [0xf0, 0x28, 0x9f, 0x33, 3, 7, 0, 0, 0, 0xac, 2]
}

fn Update.matches(self, state: [u8]) -> Bool { @matches_crc(crc.crc32c(0, state), state.size) }

test "an update reads back" (header: Header, state: List<u8>, body: List<u8>) {
  packet = write_header(header, state_checksum(crc.crc32c(0, state), state.size)) + body
  update = read_update(packet)
  expect update.header == header and update.body == body
  expect update.matches(state) and not update.matches(state + [0])
  expect read_acknowledgment(packet) fails :malformed
}

test "an acknowledgment reads back" (acknowledgment: Acknowledgment) {
  packet = write_acknowledgment(acknowledgment)
  expect read_acknowledgment(packet) == acknowledgment
  expect read_update(packet) fails :malformed
  expect read_acknowledgment(packet + [0]) fails :malformed
}

test "an acknowledgment with a flipped bit is refused" {
  var packet = write_acknowledgment(Acknowledgment { stream: 7, sequence: 300 })
  packet[each(0..11)] ^= u8(1) << each(0..8)
  expect read_acknowledgment(packet) fails _
}

test "numbers that no sender could write are refused" {
  start: List<u8> = [0, 0, 0, 0, changes_kind, 7, 0, 0, 0]
  expect read_update(start + [5, 4]).header.base == 1
  expect read_update(start + [0, 1]) fails :malformed
  expect read_update(start + [5, 0]) fails :malformed
  expect read_update(start + [5, 5]) fails :malformed
  expect read_update(start + [5]) fails :malformed
  expect read_update(start + List.filled(9, u8(0xff)) + [1, 1]) fails :malformed
}

const header_300 = Header { stream: 7, sequence: 300, base: 295 }

test "a piece has the documented layout" {
  piece = write_piece(Cut(header_300, 67, 64), List.filled_by(67, i => u8(i)), 2, is_repair: true)
  expect piece == [0x27, 0x22, 0x0f, 0x84, 4, 7, 0, 0, 0, 0xac, 2, 5, 67, 32, 2, 1, 64, 65, 66]
}

test "an update's pieces fit the limit, and read back" (
  header: Header,
  size: u16,
  limit: PacketLimit,
  is_repair: Bool,
) {
  update = List.filled_by(1 + Int(size) / 16, i => u8.wrap(i * i))
  cut = Cut(header, update.size, limit)
  var joined = List<u8>()
  for index in 0..cut.count() {
    packet = write_piece(cut, update, index, is_repair)
    piece = read_piece(packet)
    expect packet.size <= limit
    expect piece.cut == cut and piece.index == index and piece.is_repair == is_repair
    expect read_update(packet) fails :malformed
    joined.extend(piece.body)
  }

  expect joined == update
}

test "a piece's header takes 32 bytes of the limit, or 48 past four billion states or bytes" {
  limit = each(64, 1200, 65_507)
  last = (1 << 32) - 1
  expect Cut(Header { ..header_300, sequence: last }, last, limit).stride == limit - 32
  expect Cut(Header { ..header_300, sequence: last + 1 }, last, limit).stride == limit - 48
  expect Cut(header_300, last + 1, limit).stride == limit - 48
}

fn sealed(kind: u8, rest: [u8]) -> List<u8> {
  fields = concat([[kind, 7, 0, 0, 0], rest])
  concat([crc.crc32c(0, fields).le_bytes(), fields])
}

test "a piece that no sender could write is refused, even with the right checksum" {
  expect read_piece(sealed(4, [5, 4, 3, 2, 1, 0, 99])).body == [99]
  rest: List<u8> = each(
    [0, 0, 3, 2, 1, 0, 99],     // State 0
    [5, 5, 3, 2, 1, 0, 99],     // Base 0
    [5, 4, 0, 2, 0, 0],         // An empty update
    [5, 4, 3, 0, 1, 0, 99],     // No stride
    [5, 4, 3, 2, 2, 0],         // Past the last piece
    [5, 4, 3, 2, 1, 2, 99],     // An unknown flag
    [5, 4, 3, 2, 1, 0, 99, 0],  // Too long
    [5, 4, 3, 2, 0, 0, 99],     // Too short
    [5, 4, 3, 2, 1],
  )

  expect read_piece(sealed(4, rest)) fails :malformed
}

const held_9 = Acknowledgment { stream: 7, sequence: 9 }

test "a report has the documented layout" {
  report = Report { ..Report.empty(Cut(header_300, 1000, 64)), first_missing: 3, arrived: [6, 1] }
  packet = write_report(held_9, report, 64)
  expect packet == [0xd9, 0x43, 0x24, 0x62, 5, 7, 0, 0, 0, 9, 0xac, 2, 5, 0xe8, 7, 32, 3, 0, 6, 1]
  expect read_reply(packet) == (held_9, report)
  expect List.filled_by(32, i => i).filter(i => report.has(i)) == [0, 1, 2, 4, 5, 11]

  var flipped = copy packet
  flipped[each(0..20)] ^= u8(1) << each(0..8)
  expect read_reply(flipped) fails _
  expect read_reply(packet[..each(0, 9, 10, 18, 19)]) fails _
}

test "a report is cut short to fit, even with the largest numbers" {
  last = Int.max_value()
  cut = Cut(Header { stream: 7, sequence: last, base: 1 }, 1 << 56, 64)
  acknowledgment = Acknowledgment { stream: 7, sequence: last - 1 }
  report = Report {
    cut,
    first_missing: 1 << 51,
    arrived: List.filled(each(9, 10), 0xfe),
    has_more: false,
    was_turned_down: each(false, true),
  }

  packet = write_report(acknowledgment, report, 64)
  fitted = Report { ..report, arrived: List.filled(9, 0xfe), has_more: report.arrived.size > 9 }
  expect packet.size == 64 and read_reply(packet) == (acknowledgment, fitted)
  expect fitted.end() == if fitted.has_more { (1 << 51) + 72 } else { 1 << 52 }
}

test "a report that no receiver could write is refused, even with the right checksum" {
  expect read_reply(sealed(5, [0, 5, 4, 3, 2, 1, 3])).1 is not none
  rest: List<u8> = each([0, 5, 4, 3, 2, 2, 3], [0, 5, 4, 3, 2, 1, 4], [0, 5, 4, 3, 2, 1], [0])
  expect read_reply(sealed(5, rest)) fails :malformed
}
