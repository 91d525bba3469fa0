// A checksum can be worked out a part at a time, and pieces and reports are short and read back.

part of wire

proof fn continues_crc(first: [u8], second: [u8]) {
  claim crc.crc32c_of(crc.crc32c_of(0, first), second) == crc.crc32c_of(0, first + second)
}

proof fn number_is_short(n: Int) {
  require 0 <= n < 1 << 63
  claim leb128.encoding(n).size <= 9
  claim if n < 1 << 56 { leb128.encoding(n).size <= 8 }
  claim if n < 1 << 35 { leb128.encoding(n).size <= 5 }
  claim if n < 1 << 28 { leb128.encoding(n).size <= 4 }
  claim if n < 1 << 21 { leb128.encoding(n).size <= 3 }
}

proof fn cut_is_short(cut: Cut) {
  claim cut_fields(cut).size <= 30
  claim if cut.header.sequence < 1 << 32 and cut.size < 1 << 32 { cut_fields(cut).size <= 18 }

  // The limits are the sums of those for its four numbers.
  number_is_short(cut.header.sequence)
  number_is_short(age_of(cut))
  number_is_short(cut.size)
  number_is_short(cut.stride)
}

proof fn index_is_short(cut: Cut, index: Size) {
  require index < cut.count()
  claim leb128.encoding(index).size <= 8
  claim if cut.stride >= 32 and cut.size < 1 << 32 { leb128.encoding(index).size <= 4 }
}

proof fn reads_number(packet: [u8], at: Int, n: Int) {
  require 0 <= n < 1 << 63, appears_at(packet, leb128.encoding(n), at)
  claim leb128.end(packet[at..], 0) == leb128.encoding(n).size and leb128.first(packet[at..]) == n
}

proof fn reads_cut(packet: [u8], at: Int, cut: Cut) {
  spec age_at = at + leb128.encoding(cut.header.sequence).size
  spec size_at = age_at + leb128.encoding(age_of(cut)).size
  spec stride_at = size_at + leb128.encoding(cut.size).size

  require appears_at(packet, cut_fields(cut), at)

  claim has_number(packet, at, cut.header.sequence) and after_number(packet, at) == age_at
  claim has_number(packet, age_at, age_of(cut)) and after_number(packet, age_at) == size_at
  claim has_number(packet, size_at, cut.size) and after_number(packet, size_at) == stride_at
  claim has_number(packet, stride_at, cut.stride)
    and after_number(packet, stride_at) == at + cut_fields(cut).size
}

proof fn piece_reads_back(packet: [u8], cut: Cut, index: Size, is_repair: Bool, body: [u8]) {
  require packet.size >= 4, packet[4..] == piece_fields(cut, index, is_repair) + body
  require packet.load_le32(0) == crc.crc32c_of(0, packet[4..])
  require index < cut.count(), body.size == cut.offset(index + 1) - cut.offset(index)
  claim try_read_piece(packet) is some(piece)
    and piece.cut == cut
    and piece.index == index
    and piece.is_repair == is_repair
    and piece.body == body

  reads_cut(packet, 9, cut)
  reads_number(packet, 9 + cut_fields(cut).size, index)
  prove packet.load_le32(5) == cut.header.stream
}

proof fn report_reads_back(
  packet: [u8],
  acknowledgment: Acknowledgment,
  cut: Cut,
  first_missing: Size,
  flags: u8,
  arrived: [u8],
) {
  spec start = fields_of(5, acknowledgment.stream, acknowledgment.sequence else 0)

  require packet.size >= 4,
    packet[4..] == start + cut_fields(cut) + leb128.encoding(first_missing) + [flags] + arrived
  require packet.load_le32(0) == crc.crc32c_of(0, packet[4..])
  require first_missing < cut.count(), flags <= 3

  claim try_read_acknowledgment(packet) == acknowledgment
  claim try_read_report(packet) is some(sent)
    and (sent.cut == cut or cut.header.stream != acknowledgment.stream)
    and sent.first_missing == first_missing
    and sent.arrived == arrived
    and sent.has_more == (flags % 2 == 1)
    and sent.was_turned_down == (flags >= 2)

  reads_number(packet, 9, acknowledgment.sequence else 0)
  reads_cut(packet, 4 + start.size, cut)
  reads_number(packet, 4 + start.size + cut_fields(cut).size, first_missing)
  prove packet.load_le32(5) == acknowledgment.stream
}
