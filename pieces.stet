// The packets of a connection that has a limit. An update that doesn't fit is cut into pieces,
// whose fields are:
//
//     checksum   4 bytes, little-endian: the CRC-32C of the rest of the piece
//     kind       1 byte: 4, which no single flipped bit turns into an update's kind
//     stream     4 bytes, little-endian
//     sequence   LEB128
//     age        LEB128, and 0 for a full snapshot
//     size       LEB128: the number of bytes in the whole update
//     stride     LEB128: the number of those in each piece but the last
//     index      LEB128, counting from 0
//     kept       1 byte: 1 if the sender keeps this update to repair it, and otherwise 0
//     body       the update's bytes from `index * stride` on

part of wire

const piece_kind: u8 = 4

// The largest is what a UDP datagram can carry.
pub type PacketLimit = Int where 64 <= it <= 65_507

type Stride = Int where 1 <= it <= 65_507

// Which update a piece belongs to, and how that was cut up. A stream has only one update with each
// header, so this tells them apart for certain, which no checksum could.
pub data Cut { header: Header, size: Size, stride: Stride } where size >= 1

pub data Piece { cut: Cut, index: Size, is_kept: Bool, body: [u8] }

pub fn Cut.new(header: Header, size: Size, limit: PacketLimit) -> Cut {
  require size >= 1

  header_room = if header.sequence < 1 << 32 and size < 1 << 32 { 32 } else { 48 }
  Cut { header, size, stride: limit - header_room }
}

pub fn Cut.count(self) -> Size { @size.ceil_div(@stride) }

// Where a piece starts in the update. The one after the last starts at its end.
pub fn Cut.offset(self, index: Size) -> Size {
  if index < @count() { index * @stride } else { @size }
}

pub fn write_piece(cut: Cut, update: [u8], index: Size, is_kept: Bool) -> List<u8> {
  require update.size == cut.size and index < cut.count()

  var packet = start_fields(piece_kind, cut.header.stream)
  put_cut(edit packet, cut)
  leb128.put(edit packet, u64(index))
  packet.push(u8(is_kept))
  packet.extend(update[cut.offset(index)..cut.offset(index + 1)])
  packet.store_le32(0, crc.crc32c(0, packet[kind_at..]))
  packet
}

pub fn is_piece(packet: [u8]) -> Bool { packet.get(kind_at) == piece_kind }

pub fn read_piece(packet: [u8]) -> Piece fails Refusal {
  if packet.size < sequence_at or not is_piece(packet) { fail :malformed }
  if crc.crc32c(0, packet[kind_at..]) != packet.load_le32(0) { fail :bad_checksum }

  var at = sequence_at
  cut = read_cut(packet, edit at)
  index = read_number(packet, edit at)
  if index >= cut.count() { fail :malformed }
  kept = packet.get(at) else fail :malformed
  body = packet[at + 1..]
  if kept > 1 or body.size != cut.offset(index + 1) - cut.offset(index) { fail :malformed }
  Piece { cut, index, is_kept: kept == 1, body }
}

// The fields from sequence to stride.
fn put_cut(edit packet: List<u8>, cut: Cut) {
  leb128.put(edit packet, u64(cut.header.sequence))
  leb128.put(edit packet, u64(cut.header.sequence - (cut.header.base else cut.header.sequence)))
  leb128.put(edit packet, u64(cut.size))
  leb128.put(edit packet, u64(cut.stride))
}

fn read_cut(packet: [u8], edit at: Int) -> Cut fails Refusal {
  require packet.size >= sequence_at

  sequence = read_number(packet, edit at)
  age = read_number(packet, edit at)
  size = Size.of(read_number(packet, edit at)) else fail :malformed
  stride = Stride.of(read_number(packet, edit at)) else fail :malformed
  if age >= sequence or size == 0 { fail :malformed }

  base: Sequence? = if age == 0 { none } else { sequence - age }
  Cut { header: Header { stream: packet.load_le32(stream_at), sequence, base }, size, stride }
}
