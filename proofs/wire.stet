// A checksum can be worked out a piece at a time.

part of wire

proof fn continues_crc(first: [u8], second: [u8]) {
  claim crc.crc32c_of(crc.crc32c_of(0, first), second) == crc.crc32c_of(0, first + second)
}
