// The format of changes, a byte at a time. It shares nothing with the vector code that it checks.

import random

pub fn plain_changes(base: [u8], state: [u8]) -> List<u8> {
  var out = List<u8>()
  for page in 0..state.size by 1024 {
    var group_bits = List<Bool>(), byte_bits = List<Bool>(), values = List<u8>()
    for group in page..min(page + 1024, state.size) by 16 {
      changed = List.filled_by(16, k => base.get(group + k) != state.get(group + k))
      group_bits.push(changed.has(true))
      if changed.has(true) { byte_bits.extend(changed) }
      for k in 0..16 {
        if changed[k] { values.push(state[group + k]) }
      }
    }

    out.append(bits_as_bytes(group_bits) + bits_as_bytes(byte_bits) + values)
  }

  out
}

fn bits_as_bytes(bits: [Bool]) -> List<u8> {
  var bytes = List.filled((bits.size + 7) / 8, u8(0))
  for i, is_set in bits {
    if is_set { bytes[i / 8] |= u8(1) << (i % 8) }
  }

  bytes
}

pub fn noise(size: Int, seed: Int) -> List<u8> {
  var rng = random.new(seed)
  List.filled_by(size, _ => u8(rng.below(256)))
}

// Returns a copy in which about `percent` of the bytes differ.
pub fn disturbed(state: [u8], percent: Int, seed: Int) -> List<u8> {
  var rng = random.new(seed)
  state.map(byte => if rng.below(100) < percent { byte ^ u8(1 + rng.below(255)) } else { byte })
}
