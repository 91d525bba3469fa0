// Facts about saved groups and byte masks.

part of groups

pub proof fn saved_join(a: [Saved], b: [Saved], at: Int) {
  decreases a.size
  claim saved_byte(a + b, at) == (saved_byte(a, at) else saved_byte(b, at))

  if a.size > 0 { saved_join(a[1..], b, at) }
}

pub proof fn saved_is_listed(saved: [Saved], at: Int) {
  require 0 <= at
  decreases saved.size
  claim if saved_byte(saved, at) is some(byte) {
    any i in 0..saved.size {
      saved[i].number == at / group_size and saved[i].bytes[at % group_size] == byte
    }
  } else {
    every i in 0..saved.size { saved[i].number != at / group_size }
  }

  if saved.size > 0 { saved_is_listed(saved[1..], at) }
}

pub proof fn mask_shows_change(byte_masks: [u8], base: [u8], state: [u8], number: Int) {
  require marks_changes(byte_masks, base, state), 0 <= number < state.size / group_size
  claim (byte_masks.load_le16(2 * number) != 0) == differs(base, state, number)

  bits.bits_of_le16(byte_masks, 2 * number)
}
