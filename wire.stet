// The packets that a sender and a receiver exchange. Each has these fields, in this order:
//
//     checksum   4 bytes, little-endian
//     kind       1 byte: 1 for a full snapshot, 2 for changes, 3 for an acknowledgment
//     stream     4 bytes, little-endian
//     sequence   LEB128. In an acknowledgment, 0 asks for a full snapshot.
//     age        LEB128, only in changes: the sequence number minus that of the base snapshot
//     body       the state, or its changes as delta.stet describes them, or nothing
//
// An update's checksum is the CRC-32C of the whole state, then its size as 8 little-endian bytes,
// then the fields from kind to age. It covers the state and not the body, so it also catches
// changes that were applied to the wrong base. An acknowledgment's is of its fields alone.
//
// pieces.stet has the packets that are only sent on a connection with a limit.

part pieces, proofs/wire

import crc
import leb128

const snapshot_kind: u8 = 1
const changes_kind: u8 = 2
const acknowledgment_kind: u8 = 3

const kind_at = 4
const stream_at = 5
const sequence_at = 9

// A stream's states are numbered from 1.
pub type Sequence = Int where it >= 1

pub type Refusal = malformed | bad_checksum | other_stream | never_published

Refusal is Shown {
  fn text(self) -> Text {
    match self {
      :malformed => "the packet is malformed, or of the wrong kind"
      :bad_checksum => "the packet's checksum doesn't match"
      :other_stream => "the packet belongs to another stream"
      :never_published => "the acknowledgment is for a state that was never published"
    }
  }
}

// A full snapshot has no base.
pub data Header { stream: u32, sequence: Sequence, base: Sequence? } where (base else 0) < sequence

pub data Update { header: Header, checksum: u32, checked_fields: [u8], body: [u8] }

// With no sequence number, it asks for a full snapshot.
pub data Acknowledgment { stream: u32, sequence: Sequence? }

// Without the size, some states would keep their checksum when zeros are cut off their end.
pub fn state_checksum(state_crc: u32, size: Size) -> u32 {
  crc.crc32c(state_crc, u64(size).le_bytes())
}

// Returns the start of an update, for the caller to append its body to.
pub fn write_header(header: Header, state_sum: u32) -> List<u8> {
  claim result[4..] == header_fields(header)
  claim result.load_le32(0) == crc.crc32c_of(state_sum, result[4..])
  claim result.size
    == sequence_at
      + leb128.encoding(header.sequence).size
      + if header.base is some(base) { leb128.encoding(header.sequence - base).size } else { 0 }

  kind = if header.base is none { snapshot_kind } else { changes_kind }
  var packet = start_packet(kind, header.stream, u64(header.sequence))
  if header.base is some(base) { leb128.put(edit packet, u64(header.sequence - base)) }
  packet.store_le32(0, crc.crc32c(state_sum, packet[kind_at..]))
  packet
}

pub fn snapshot_size(sequence: Sequence, state_size: Size) -> Int {
  claim result == sequence_at + leb128.encoding(sequence).size + state_size

  sequence_at + sequence.bit_width().ceil_div(7) + state_size
}

// The checksum can't be tested until the state has been rebuilt, so the caller has to ask
// `matches_crc`.
pub fn read_update(packet: [u8]) -> Update fails Refusal {
  claim if succeeds {
    result.checksum == packet.load_le32(0)
      and packet[4..] == result.checked_fields + result.body
      and result.header.stream == packet.load_le32(5)
      and has_number(packet, 9, result.header.sequence)
      and if result.header.base is some(base) {
        packet[4] == 2
          and has_number(packet, after_number(packet, 9), result.header.sequence - base)
          and result.body == packet[after_number(packet, after_number(packet, 9))..]
      } else {
        packet[4] == 1 and result.body == packet[after_number(packet, 9)..]
      }
  }

  if packet.size < sequence_at { fail :malformed }
  kind = packet[kind_at]
  if kind != snapshot_kind and kind != changes_kind { fail :malformed }

  var at = sequence_at, base: Sequence? = none
  sequence = Sequence.of(read_number(packet, edit at)) else fail :malformed
  if kind == changes_kind {
    age = read_number(packet, edit at)
    if not (1 <= age < sequence) { fail :malformed }
    base = sequence - age
  }

  Update {
    header: Header { stream: packet.load_le32(stream_at), sequence, base },
    checksum: packet.load_le32(0),
    checked_fields: packet[kind_at..at],
    body: packet[at..],
  }
}

pub spec fn try_read_update(packet: [u8]) -> Update? {
  read_update(packet) catch _ { return none }
}

// Whether the state with this CRC-32C and size is the one that the update was made from.
pub fn Update.matches_crc(self, state_crc: u32, size: Size) -> Bool {
  crc.crc32c(state_checksum(state_crc, size), @checked_fields) == @checksum
}

// The same for any state that a claim can name.
pub spec fn Update.is_of(self, state: [u8]) -> Bool {
  state.size <= 1 << 56 and @matches_crc(crc.crc32c_of(0, state), state.size)
}

// What the checksum covers, however it was worked out.
internal proof fn covers_state(update: Update, state: [u8]) {
  require state.size <= 1 << 56
  claim update.is_of(state)
    == (update.checksum
      == crc.crc32c_of(0, state + u64(state.size).le_bytes() + update.checked_fields))

  // The code adds the size, and then the fields, to the state's CRC.
  continues_crc(state, u64(state.size).le_bytes())
  continues_crc(state + u64(state.size).le_bytes(), update.checked_fields)
}

pub fn write_acknowledgment(acknowledgment: Acknowledgment) -> List<u8> {
  claim result[4..] == fields_of(3, acknowledgment.stream, acknowledgment.sequence else 0)
  claim result.load_le32(0) == crc.crc32c_of(0, result[4..])

  number = u64(acknowledgment.sequence else 0)
  var packet = start_packet(acknowledgment_kind, acknowledgment.stream, number)
  packet.store_le32(0, crc.crc32c(0, packet[kind_at..]))
  packet
}

pub fn read_acknowledgment(packet: [u8]) -> Acknowledgment fails Refusal {
  claim if succeeds {
    packet.load_le32(0) == crc.crc32c_of(0, packet[4..])
      and packet[4] == 3
      and result.stream == packet.load_le32(5)
      and has_number(packet, 9, result.sequence else 0)
      and after_number(packet, 9) == packet.size
  }

  if packet.size < sequence_at or packet[kind_at] != acknowledgment_kind { fail :malformed }
  var at = sequence_at
  number = read_number(packet, edit at)
  if at != packet.size { fail :malformed }
  if crc.crc32c(0, packet[kind_at..]) != packet.load_le32(0) { fail :bad_checksum }
  Acknowledgment { stream: packet.load_le32(stream_at), sequence: Sequence.of(number) }
}

pub spec fn try_read_acknowledgment(packet: [u8]) -> Acknowledgment? {
  (read_reply(packet) catch _ { return none }).0
}

fn start_packet(kind: u8, stream: u32, number: u64) -> List<u8> {
  var packet = start_fields(kind, stream)
  leb128.put(edit packet, number)
  packet
}

// The checksum is left as 0.
inline fn start_fields(kind: u8, stream: u32) -> List<u8> {
  var packet = List.filled(sequence_at, u8(0))
  packet[kind_at] = kind
  packet.store_le32(stream_at, stream)
  packet
}

fn read_number(packet: [u8], edit at: Int) -> Int fails Refusal {
  number = leb128.read(packet, edit at) else fail :malformed
  Int.of(number) else fail :malformed
}

// These terms spell out the table at the top for claims, and share none of the code's constants.

// The fields from kind to sequence.
spec fn fields_of(kind: u8, stream: u32, number: Int) -> [u8] {
  [kind] + stream.le_bytes() + leb128.encoding(max(number, 0))
}

pub spec fn header_fields(header: Header) -> [u8] {
  base = header.base else return fields_of(1, header.stream, header.sequence)
  fields_of(2, header.stream, header.sequence) + leb128.encoding(header.sequence - base)
}

// A reader also takes a number that's padded with zero bits.
spec fn has_number(packet: [u8], at: Int, number: Int) -> Bool {
  after_number(packet, at) > at and leb128.first(packet[at..]) == number
}

spec fn after_number(packet: [u8], at: Int) -> Int {
  if 0 <= at <= packet.size { at + leb128.end(packet[at..], 0) } else { at }
}
