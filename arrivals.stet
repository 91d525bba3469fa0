// A bit for each piece that has arrived, so that a report can copy them many at a time.

import ./bits { bit_at }

const block_size = 64
const pieces_per_block = 8 * block_size

type Block = [u8; block_size]

const empty_block: Block = [0; block_size]

// A piece may announce any index, so only the blocks that have a bit set are kept.
pub type Arrivals { blocks: Map<Int, Block> }

pub spec fn Arrivals.has(self, index: Int) -> Bool {
  opaque

  index >= 0 and bit_at(@block(index / pieces_per_block), index % pieces_per_block)
}

pub fn Arrivals.new() -> Arrivals {
  claim every index: Int { not result.has(index) }

  Arrivals { blocks: Map() }
}

pub fn Arrivals.add(edit self, index: Size) {
  claim never panics
  claim every other: Int { @has(other) == (other == index or (old self).has(other)) }

  var block = @block(index / pieces_per_block)
  block[index % pieces_per_block / 8] |= u8(1) << (index % 8)
  @blocks[index / pieces_per_block] = block
}

// Returns `size` bytes, with a bit for each piece from `first` on.
pub fn Arrivals.masks(self, first: Size, size: u16) -> List<u8> {
  claim never panics
  claim result.size == size
  claim every bit in 0..8 * size { bit_at(result, bit) == @has(first + bit) }

  skipped = first % pieces_per_block
  bytes = @joined(first / pieces_per_block, (skipped / 8 + size) / block_size + 1)
  shifted(bytes[skipped / 8..skipped / 8 + size + 1], skipped % 8)
}

fn Arrivals.block(self, number: Int) -> Block { @blocks.get(number) else empty_block }

// Returns `count` blocks, end to end.
fn Arrivals.joined(self, first: Size, count: Size) -> List<u8> {
  claim result.size == count * block_size
  claim every at in 0..result.size {
    result[at] == @block(first + at / block_size)[at % block_size]
  }

  var bytes = List.filled(count * block_size, u8(0))
  for i in 0..count { bytes.chunk(i, block_size).copy_from(@block(first + i)) }

  bytes
}

// Leaves out the first few bits, and the byte that's then incomplete.
fn shifted(bytes: [u8], shift: Int) -> List<u8> {
  require bytes.size >= 1, 0 <= shift < 8

  claim result.size == bytes.size - 1
  claim every bit in 0..8 * result.size { bit_at(result, bit) == bit_at(bytes, bit + shift) }

  var masks = List.filled(bytes.size - 1, u8(0))
  for i in 0..masks.size { masks[i] = byte_between(bytes[i], bytes[i + 1], shift) }

  masks
}

inline fn byte_between(low: u8, high: u8, shift: Int) -> u8 {
  require 0 <= shift < 8

  claim every k in 0..8 {
    has_bit(result, k)
      == if k + shift < 8 { has_bit(low, k + shift) } else { has_bit(high, k + shift - 8) }
  }

  u8.wrap(((u16(high) << 8) | u16(low)) >> shift)
}
