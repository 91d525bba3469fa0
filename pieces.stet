// The packets of a connection that has a limit. An update that doesn't fit is cut into pieces,
// whose fields are:
//
//     checksum   4 bytes, little-endian: the CRC-32C of the rest of the piece
//     kind       1 byte: 4, which no single flipped bit turns into an update's kind
//     stream     4 bytes, little-endian
//     sequence   LEB128
//     age        LEB128, and 0 for a full snapshot
//     size       LEB128: the number of bytes in the whole update
//     stride     LEB128: the number of those in each piece but the last
//     index      LEB128, counting from 0
//     repair     1 byte: 1 if this update is the one that the sender is repairing, and otherwise 0
//     body       the update's bytes from `index * stride` on
//
// A receiver that has an unfinished update acknowledges with a report, whose fields are:
//
//     checksum   4 bytes, little-endian: the CRC-32C of the rest of the report
//     kind       1 byte: 5
//     stream     4 bytes, little-endian
//     held       LEB128: an acknowledgment's sequence field
//     update     the four fields from sequence to stride, as in that update's pieces
//     missing    LEB128: the index of the first piece that hasn't arrived
//     flags      1 byte: 1 if it had no room for later pieces, plus 2 if the update was turned down
//     arrived    a bit for each piece from the missing one on, lowest first

part of wire

const piece_kind: u8 = 4
const report_kind: u8 = 5

// The largest is what a UDP datagram can carry.
pub type PacketLimit = Int where 64 <= it <= 65_507

type Stride = Int where 1 <= it <= 65_507

// Which update a piece belongs to, and how that was cut up. A stream has only one update with each
// header, so this tells them apart for certain, which no checksum could.
pub data Cut { header: Header, size: Size, stride: Stride } where size >= 1

pub data Piece { cut: Cut, index: Size, is_repair: Bool, body: [u8] } where index < cut.count()

// The pieces that a receiver has of one update.
pub data Report {
  cut: Cut,
  first_missing: Size,
  arrived: List<u8>,
  // Pieces past the end of `arrived` may have arrived too.
  has_more: Bool,
  // The update was once whole, but wasn't applied.
  was_turned_down: Bool,
} where first_missing < cut.count()

pub fn Cut.new(header: Header, size: Size, limit: PacketLimit) -> Cut {
  require size >= 1
  claim result.header == header and result.size == size and result.fits(limit)

  // Each piece but the last carries this many bytes.
  claim result.stride >= limit - if header.sequence < 1 << 32 and size < 1 << 32 { 32 } else { 48 }

  header_room = if header.sequence < 1 << 32 and size < 1 << 32 { 32 } else { 48 }
  Cut { header, size, stride: limit - header_room }
}

pub spec fn Cut.fits(self, limit: Int) -> Bool {
  (@stride >= 16 and @stride + 48 <= limit)
    or (@stride >= 32 and @stride + 32 <= limit and @header.sequence < 1 << 32 and @size < 1 << 32)
}

pub fn Cut.count(self) -> Size {
  claim result >= 1 and (result - 1) * @stride < @size <= result * @stride

  @size.ceil_div(@stride)
}

// Where a piece starts in the update. The one after the last starts at its end.
pub fn Cut.offset(self, index: Size) -> Size {
  if index < @count() { index * @stride } else { @size }
}

// The piece has the bytes that this update has in its place.
pub spec fn Piece.is_of(self, update: [u8]) -> Bool {
  update.size == @cut.size and @body == @cut.part(update, @index)
}

pub spec fn Cut.part(self, update: [u8], index: Int) -> [u8] {
  start = min(max(index, 0) * @stride, update.size)
  update[start..min(start + @stride, update.size)]
}

pub fn write_piece(cut: Cut, update: [u8], index: Size, is_repair: Bool) -> List<u8> {
  require update.size == cut.size and index < cut.count()
  claim never panics
  claim every limit: PacketLimit { not cut.fits(limit) or result.size <= limit }
  claim result[4..] == piece_fields(cut, index, is_repair) + cut.part(update, index)
  claim try_read_piece(result) is some(piece)
    and piece.cut == cut
    and piece.index == index
    and piece.is_repair == is_repair
    and piece.is_of(update)

  var packet = start_fields(piece_kind, cut.header.stream)
  put_cut(edit packet, cut)
  leb128.put(edit packet, u64(index))
  packet.push(u8(is_repair))
  packet.extend(update[cut.offset(index)..cut.offset(index + 1)])
  packet.store_le32(0, crc.crc32c(0, packet[kind_at..]))
  proof {
    cut_is_short(cut)
    index_is_short(cut, index)
    piece_reads_back(packet, cut, index, is_repair, cut.part(update, index))
  }

  packet
}

pub fn is_piece(packet: [u8]) -> Bool { packet.get(kind_at) == piece_kind }

pub fn read_piece(packet: [u8]) -> Piece fails Refusal {
  claim never panics
  claim if succeeds {
    packet.load_le32(0) == crc.crc32c_of(0, packet[4..])
      and packet[4] == 4
      and result.cut.header.stream == packet.load_le32(5)
  }

  if packet.size < sequence_at or not is_piece(packet) { fail :malformed }
  if crc.crc32c(0, packet[kind_at..]) != packet.load_le32(0) { fail :bad_checksum }

  var at = sequence_at
  cut = read_cut(packet, edit at)
  index = read_number(packet, edit at)
  if index >= cut.count() { fail :malformed }
  repair = packet.get(at) else fail :malformed
  body = packet[at + 1..]
  if repair > 1 or body.size != cut.offset(index + 1) - cut.offset(index) { fail :malformed }
  Piece { cut, index, is_repair: repair == 1, body }
}

pub spec fn try_read_piece(packet: [u8]) -> Piece? {
  read_piece(packet) catch _ { return none }
}

pub fn Report.empty(cut: Cut) -> Report {
  Report { cut, first_missing: 0, arrived: [], has_more: false, was_turned_down: false }
}

pub fn Report.has(self, index: Size) -> Bool {
  bit = index - @first_missing
  bit < 0 or (bit / 8 < @arrived.size and (@arrived[bit / 8] >> (bit % 8)) & 1 == 1)
}

// A piece before this one is either reported, or known to have been missing.
pub fn Report.end(self) -> Size {
  if @has_more { min(@first_missing + 8 * @arrived.size, @cut.count()) } else { @cut.count() }
}

// Leaves out the end of the report, if there's no room for it.
pub fn write_report(
  acknowledgment: Acknowledgment,
  report: Report,
  limit: PacketLimit,
) -> List<u8> {
  claim never panics
  claim result.size <= limit
  claim try_read_acknowledgment(result) == acknowledgment
  claim try_read_report(result) is some(sent)
    and (sent.cut == report.cut or report.cut.header.stream != acknowledgment.stream)
    and sent.first_missing == report.first_missing
    and sent.arrived.is_prefix_of(report.arrived)
    and sent.has_more == (report.has_more or sent.arrived.size < report.arrived.size)
    and (sent.arrived.size == report.arrived.size or result.size == limit)

  var packet = start_packet(report_kind, acknowledgment.stream, u64(acknowledgment.sequence else 0))
  put_cut(edit packet, report.cut)
  leb128.put(edit packet, u64(report.first_missing))

  proof { cut_is_short(report.cut) }

  room = limit - packet.size - 1
  has_more = report.has_more or report.arrived.size > room
  packet.push(u8(has_more) + 2 * u8(report.was_turned_down))
  packet.extend(report.arrived.first_items(room))
  packet.store_le32(0, crc.crc32c(0, packet[kind_at..]))
  proof report_reads_back(
    packet,
    acknowledgment,
    report.cut,
    report.first_missing,
    u8(has_more) + 2 * u8(report.was_turned_down),
    report.arrived.first_items(room),
  )
  packet
}

// Reads an acknowledgment, with or without a report.
pub fn read_reply(packet: [u8]) -> (Acknowledgment, Report?) fails Refusal {
  claim never panics
  claim if succeeds {
    packet.load_le32(0) == crc.crc32c_of(0, packet[4..])
      and packet[4] == (if result.1 is none { 3 } else { 5 })
      and result.0.stream == packet.load_le32(5)
      and has_number(packet, 9, result.0.sequence else 0)
  }

  if packet.size < sequence_at or packet[kind_at] != report_kind {
    return (read_acknowledgment(packet), none)
  }

  if crc.crc32c(0, packet[kind_at..]) != packet.load_le32(0) { fail :bad_checksum }
  var at = sequence_at
  sequence = Sequence.of(read_number(packet, edit at))
  cut = read_cut(packet, edit at)
  first_missing = read_number(packet, edit at)
  flags = packet.get(at) else fail :malformed
  if first_missing >= cut.count() or flags > 3 { fail :malformed }

  report = Report {
    cut,
    first_missing,
    arrived: copy packet[at + 1..],
    has_more: flags % 2 == 1,
    was_turned_down: flags >= 2,
  }

  (Acknowledgment { stream: packet.load_le32(stream_at), sequence }, report)
}

pub spec fn try_read_report(packet: [u8]) -> Report? {
  (read_reply(packet) catch _ { return none }).1
}

// The fields from sequence to stride.
fn put_cut(edit packet: List<u8>, cut: Cut) {
  claim packet == old packet + cut_fields(cut)

  leb128.put(edit packet, u64(cut.header.sequence))
  leb128.put(edit packet, u64(cut.header.sequence - (cut.header.base else cut.header.sequence)))
  leb128.put(edit packet, u64(cut.size))
  leb128.put(edit packet, u64(cut.stride))
}

fn read_cut(packet: [u8], edit at: Int) -> Cut fails Refusal {
  require packet.size >= sequence_at
  claim never panics
  claim if succeeds {
    result.header.stream == packet.load_le32(5) and 0 <= at <= packet.size
  }

  sequence = read_number(packet, edit at)
  age = read_number(packet, edit at)
  size = Size.of(read_number(packet, edit at)) else fail :malformed
  stride = Stride.of(read_number(packet, edit at)) else fail :malformed
  if age >= sequence or size == 0 { fail :malformed }

  base: Sequence? = if age == 0 { none } else { sequence - age }
  Cut { header: Header { stream: packet.load_le32(stream_at), sequence, base }, size, stride }
}

// These terms spell out the tables at the top for claims.

spec fn age_of(cut: Cut) -> Int {
  cut.header.sequence - (cut.header.base else cut.header.sequence)
}

spec fn cut_fields(cut: Cut) -> [u8] {
  opaque

  leb128.encoding(cut.header.sequence)
    + leb128.encoding(age_of(cut))
    + leb128.encoding(cut.size)
    + leb128.encoding(cut.stride)
}

spec fn piece_fields(cut: Cut, index: Size, is_repair: Bool) -> [u8] {
  [4] + cut.header.stream.le_bytes() + cut_fields(cut) + leb128.encoding(index) + [u8(is_repair)]
}
