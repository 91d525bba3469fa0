// Facts about the masks and shuffles that delta.stet uses.

part of delta

spec fn Source.all_masks(self, state: [u8]) -> [u8] {
  match self {
    :compared_with(base) => encoding.changed_bytes(base, state)
    :known(all_masks) => all_masks
  }
}

spec fn Source.suits(self, state: [u8]) -> Bool {
  match self {
    :compared_with(base) => base.size == state.size
    :known(all_masks) => all_masks.size == state.size.round_up(page_size) / 8
  }
}

spec fn holds(out: [u8], from: Int, to: Int, part: [u8]) -> Bool {
  0 <= from
    and to == from + part.size
    and to <= out.size
    and every i in from..to { out[i] == part[i - from] }
}

proof fn is_group_mask(word: u64, byte_masks: [u8]) {
  require byte_masks.size == page_size / 8
  require every group in 0..64 {
    has_bit(word, group) == (byte_masks.load_le16(2 * group) != 0)
  }

  claim every group in 0..64 {
    has_bit(word, group) == (bits.mask_at(byte_masks, 2 * group) != 0)
  }

  claim word == encoding.group_mask(byte_masks, 64)

  prove every group in 0..64 {
    has_bit(word, group) == (bits.mask_at(byte_masks, 2 * group) != 0)
  }

  encoding.shows_groups(byte_masks, 64)
  bits.same_word(word, encoding.group_mask(byte_masks, 64))
}

proof fn gathers_half(mask: u8, k: Int) {
  require 0 <= k < 8
  claim if has_bit(mask, k) {
    byte_of(gather_shuffles[mask], bits.ones_below(mask, k)) == k
      and byte_of(high_gather_shuffles[mask], bits.ones_below(mask, k)) == 8 + k
  }

  unfold byte_of(gather_shuffles[mask], bits.ones_below(mask, k))
}

proof fn loads_group_mask(changes: [u8], at: Int, width: Int) {
  spec word = changes[at..at + width].load_le64_padded()

  require 0 <= at, 1 <= width <= 8, at + width <= changes.size

  claim format.is_group_mask(word, changes, at, width)

  prove every k in 0..64 {
    has_bit(word, k) == format.names_group(changes, at, width, k)
  }
}
