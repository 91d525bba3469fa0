// Why the buckets of checksum.stet give the CRC that reading the whole state would.

part of checksum

// A remainder times x^n.
spec fn shift(a: u32, n: Int) -> u32 {
  opaque

  crc.Crc.shift_bits(a, polynomial, n)
}

// A remainder over x^n.
spec fn unshift(a: u32, n: Int) -> u32 {
  decreases n

  if n <= 0 { a } else { over_x(unshift(a, n - 1)) }
}

// The remainder of `n` bytes, from a register of 0.
spec fn remainder(bytes: [u8], from: Int, n: Int) -> u32 {
  opaque

  decreases n

  if n <= 0 { return 0 }
  shift(remainder(bytes, from, n - 1) ^ u32(byte_at(bytes, from + n - 1)), 8)
}

// What the groups in `from..to` of a patch add to the remainder of a state that ends with `last`.
spec fn effect(numbers: [u32], flips: [u8], from: Int, to: Int, last: Int) -> u32 {
  opaque

  decreases to - from

  if to <= from { return 0 }
  distance = last - (numbers.get(to - 1) else 0)
  effect(numbers, flips, from, to - 1, last)
    ^ shift(remainder(flips, group_size * (to - 1), group_size), 128 * distance)
}

// The first `n` bits of `weight`, as a polynomial in x^step, times `a`.
spec fn weighted(weight: u32, a: u32, step: Int, n: Int) -> u32 {
  opaque

  decreases n

  if n <= 0 { return 0 }
  shift(weighted(weight, a, step, n - 1), step) ^ (if has_bit(weight, n - 1) { a } else { 0 })
}

// One byte of the first `rows` rows, added up over those whose number has this bit.
spec fn bit_sum(buckets: [u8], column: Int, bit: Int, rows: Int) -> u8 {
  opaque

  decreases rows

  if rows <= 0 or rows > 256 { return 0 }
  byte = byte_at(buckets, (rows - 1) * row_size + column)
  bit_sum(buckets, column, bit, rows - 1) ^ (if has_bit(u64(rows - 1), bit) { byte } else { 0 })
}

// The short message that the buckets stand for, with a group for each bit of a weight.
spec fn message(buckets: [u8]) -> [u8] {
  opaque

  claim result.size == 512
  claim every at in 0..512 {
    result[at] == bit_sum(buckets, at / 128 * group_size + at % group_size, at / 16 % 8, 256)
  }

  range_list(0, 512)
    .map(at => bit_sum(buckets, at / 128 * group_size + at % group_size, at / 16 % 8, 256))
}

spec fn bucket_at(weight: u32, part: Int) -> Int {
  bits.byte_of(weight, part) * row_size + part * group_size
}

spec fn are_buckets_of(buckets: [u16], weight: u32) -> Bool {
  buckets.size == 4 and every part in 0..4 { buckets[part] == bucket_at(weight, part) }
}

proof fn regroup(a: u32, b: u32, x: u8, y: u8) {
  claim (a ^ b) ^ u32(x) == a ^ (b ^ u32(x))
  claim (a ^ b) ^ u32(x ^ y) == (a ^ u32(x)) ^ (b ^ u32(y))
}

proof fn regroup_words(a: u32, b: u32, c: u32) { claim (a ^ b) ^ c == a ^ (b ^ c) }

proof fn regroup_bytes(a: u8, b: u8, c: u8) { claim (a ^ b) ^ c == a ^ (b ^ c) }

proof fn shift_once(a: u32, n: Int) {
  require n >= 0
  claim shift(a, 0) == a and shift(a, n + 1) == times_x(shift(a, n))
}

proof fn shift_xor(a: u32, b: u32, n: Int) {
  claim shift(a ^ b, n) == shift(a, n) ^ shift(b, n) and shift(0, n) == 0

  crc.shift_bits_xor(a, b, polynomial, n)
  crc.shift_bits_zero(polynomial, n)
}

proof fn shift_add(a: u32, m: Int, n: Int) {
  require m >= 0, n >= 0
  claim shift(shift(a, m), n) == shift(a, m + n)
}

proof fn unshift_undoes(a: u32, m: Int, n: Int) {
  require 0 <= n <= m
  decreases n
  claim unshift(shift(a, m), n) == shift(a, m - n)

  if n > 0 {
    unshift_undoes(a, m, n - 1)
    over_undoes_times(shift(a, m - n))
  }
}

proof fn over_undoes_times(a: u32) { claim over_x(times_x(a)) == a }

proof fn register_is_remainder(start: u32, bytes: [u8], n: Int) {
  require 0 <= n <= bytes.size
  decreases n
  claim crc.Crc.register_after(start, polynomial, bytes, n)
    == shift(start, 8 * n) ^ remainder(bytes, 0, n)

  if n > 0 {
    register_is_remainder(start, bytes, n - 1)
    (a, b) = (shift(start, 8 * (n - 1)), remainder(bytes, 0, n - 1))
    regroup(a, b, bytes[n - 1], 0)
    shift_xor(a, b ^ u32(bytes[n - 1]), 8)
    shift_add(start, 8 * (n - 1), 8)
  }
}

proof fn remainder_splits(bytes: [u8], from: Int, m: Int, n: Int) {
  require m >= 0, n >= 0
  decreases n
  claim remainder(bytes, from, m + n)
    == shift(remainder(bytes, from, m), 8 * n) ^ remainder(bytes, from + m, n)

  if n > 0 {
    remainder_splits(bytes, from, m, n - 1)
    (a, b) = (shift(remainder(bytes, from, m), 8 * (n - 1)), remainder(bytes, from + m, n - 1))
    byte = u32(byte_at(bytes, from + m + n - 1))
    regroup(a, b, byte_at(bytes, from + m + n - 1), 0)
    shift_xor(a, b ^ byte, 8)
    shift_add(remainder(bytes, from, m), 8 * (n - 1), 8)
  }
}

// `after` is `before`, with some bytes of `flips` added if `is_flipped`.
proof fn remainder_adds(
  before: [u8],
  after: [u8],
  from: Int,
  flips: [u8],
  at: Int,
  is_flipped: Bool,
  n: Int,
) {
  require every i in from..from + n {
    byte_at(after, i)
      == byte_at(before, i) ^ (if is_flipped { byte_at(flips, at + i - from) } else { 0 })
  }

  decreases n
  claim remainder(after, from, n)
    == remainder(before, from, n) ^ (if is_flipped { remainder(flips, at, n) } else { 0 })

  if n > 0 {
    remainder_adds(before, after, from, flips, at, is_flipped, n - 1)
    a = remainder(before, from, n - 1) ^ u32(byte_at(before, from + n - 1))
    b = remainder(flips, at, n - 1) ^ u32(byte_at(flips, at + n - 1))
    regroup(
      remainder(before, from, n - 1),
      remainder(flips, at, n - 1),
      byte_at(before, from + n - 1),
      byte_at(flips, at + n - 1),
    )
    prove byte_at(after, from + n - 1)
      == byte_at(before, from + n - 1) ^ (if is_flipped { byte_at(flips, at + n - 1) } else { 0 })
    shift_xor(a, b, 8)
  }
}

proof fn remainder_is_same(a: [u8], from: Int, b: [u8], at: Int, n: Int) {
  require every i in from..from + n { byte_at(a, i) == byte_at(b, at + i - from) }
  decreases n
  claim remainder(a, from, n) == remainder(b, at, n)

  if n > 0 { remainder_is_same(a, from, b, at, n - 1) }
}

proof fn remainder_of_zeros(bytes: [u8], from: Int, n: Int) {
  require every i in from..from + n { byte_at(bytes, i) == 0 }
  decreases n
  claim remainder(bytes, from, n) == 0

  if n > 0 { remainder_of_zeros(bytes, from, n - 1) }
}

// One more group, to which `flips` may have been added.
proof fn next_group(
  before: [u8],
  after: [u8],
  n: Int,
  flips: [u8],
  at: Int,
  is_flipped: Bool,
  so_far: u32,
) {
  require n >= 0, remainder(after, 0, 16 * n) == remainder(before, 0, 16 * n) ^ so_far
  require every i in 16 * n..16 * n + 16 {
    byte_at(after, i)
      == byte_at(before, i) ^ (if is_flipped { byte_at(flips, at + i % 16) } else { 0 })
  }

  claim remainder(after, 0, 16 * n + 16)
    == remainder(before, 0, 16 * n + 16)
      ^ (shift(so_far, 128) ^ (if is_flipped { remainder(flips, at, 16) } else { 0 }))

  remainder_splits(before, 0, 16 * n, 16)
  remainder_splits(after, 0, 16 * n, 16)
  remainder_adds(before, after, 16 * n, flips, at, is_flipped, 16)
  shift_xor(remainder(before, 0, 16 * n), so_far, 128)
}

proof fn flips_one_group(before: [u8], after: [u8], number: Int, flips: [u8], at: Int, n: Int) {
  require number >= 0, n >= 0
  require every i in 0..16 * n {
    byte_at(after, i)
      == byte_at(before, i) ^ (if i / 16 == number { byte_at(flips, at + i % 16) } else { 0 })
  }

  decreases n
  claim remainder(after, 0, 16 * n)
    == remainder(before, 0, 16 * n)
      ^ (if number < n { shift(remainder(flips, at, 16), 128 * (n - 1 - number)) } else { 0 })

  group = remainder(flips, at, 16)
  if n != 0 {
    flips_one_group(before, after, number, flips, at, n - 1)
    so_far = if number < n - 1 { shift(group, 128 * (n - 2 - number)) } else { u32(0) }
    next_group(before, after, n - 1, flips, at, number == n - 1, so_far)
    shift_xor(0, 0, 128)
    shift_once(group, 0)
    if number < n - 1 { shift_add(group, 128 * (n - 2 - number), 128) }
  }
}

spec fn partly_applied(patch: Patch, state: [u8], n: Int) -> [u8] {
  opaque

  claim result.size == state.size
  claim every at in 0..state.size { result[at] == state[at] ^ patch.flip_at(at, n) }

  range_list(0, state.size).map(at => state[at] ^ patch.flip_at(at, n))
}

proof fn patch_has_effect(patch: Patch, state: [u8], count: Int, n: Int) {
  require 0 <= 16 * count <= state.size, 0 <= n <= patch.numbers.size
  require every i in 0..n { patch.numbers[i] < count }
  decreases n
  claim remainder(partly_applied(patch, state, n), 0, 16 * count)
    == remainder(state, 0, 16 * count) ^ effect(patch.numbers, patch.flips, 0, n, count - 1)

  after = partly_applied(patch, state, n)
  if n == 0 {
    prove after == state
  } else {
    patch_has_effect(patch, state, count, n - 1)
    before = partly_applied(patch, state, n - 1)
    prove every at in 0..16 * count {
      is_hit = at / 16 == patch.numbers[n - 1]
      after[at]
        == before[at] ^ (if is_hit { byte_at(patch.flips, 16 * (n - 1) + at % 16) } else { 0 })
    } by {
      regroup_bytes(
        state[at],
        patch.flip_at(at, n - 1),
        byte_at(patch.flips, 16 * (n - 1) + at % 16),
      )
    }

    flips_one_group(before, after, patch.numbers[n - 1], patch.flips, 16 * (n - 1), count)
    regroup_words(
      remainder(state, 0, 16 * count),
      effect(patch.numbers, patch.flips, 0, n - 1, count - 1),
      shift(remainder(patch.flips, 16 * (n - 1), 16), 128 * (count - 1 - patch.numbers[n - 1])),
    )
  }
}

// The CRC of a state, by way of the whole groups that hold it.
proof fn padded_crc(state: [u8], size: Int, count: Int) {
  require 0 <= size <= 16 * count <= state.size, every at in size..state.size { state[at] == 0 }
  claim crc.crc32c_of(0, state[..size]) == ~(shift(~u32(0), 8 * size) ^ remainder(state, 0, size))
  claim remainder(state, 0, 16 * count) == shift(remainder(state, 0, size), 8 * (16 * count - size))

  register_is_remainder(~u32(0), state[..size], size)
  remainder_is_same(state[..size], 0, state, 0, size)
  remainder_splits(state, 0, size, 16 * count - size)
  remainder_of_zeros(state, size, 16 * count - size)
}

// A run of groups within one span adds what it would at the state's end, moved past later spans.
proof fn effect_moves(numbers: [u32], flips: [u8], from: Int, n: Int, last: Int, later: Int) {
  require 0 <= from, 0 <= n, from + n <= numbers.size, flips.size == 16 * numbers.size, later >= 0
  require every i in from..from + n { numbers[i] <= last }
  decreases n
  claim effect(numbers, flips, 0, from + n, last + later)
    == effect(numbers, flips, 0, from, last + later)
      ^ shift(effect(numbers[from..], flips[16 * from..], 0, n, last), 128 * later)

  unfold effect(numbers[from..], flips[16 * from..], 0, n, last)
  shift_xor(0, 0, 128 * later)
  if n > 0 {
    unfold effect(numbers, flips, 0, from + n, last + later)
    effect_moves(numbers, flips, from, n - 1, last, later)
    remainder_is_same(flips[16 * from..], 16 * (n - 1), flips, 16 * (from + n - 1), 16)
    group = remainder(flips, 16 * (from + n - 1), 16)
    distance = last - numbers[from + n - 1]
    earlier = effect(numbers[from..], flips[16 * from..], 0, n - 1, last)
    shift_xor(earlier, shift(group, 128 * distance), 128 * later)
    shift_add(group, 128 * distance, 128 * later)
  }
}

proof fn weighted_xor(weight: u32, a: u32, b: u32, step: Int, n: Int) {
  decreases n
  claim weighted(weight, a ^ b, step, n)
    == weighted(weight, a, step, n) ^ weighted(weight, b, step, n)

  if n > 0 {
    weighted_xor(weight, a, b, step, n - 1)
    shift_xor(weighted(weight, a, step, n - 1), weighted(weight, b, step, n - 1), step)
  }
}

proof fn weights_xor(v: u32, w: u32, a: u32, step: Int, n: Int) {
  require n <= 32
  decreases n
  claim weighted(v ^ w, a, step, n) == weighted(v, a, step, n) ^ weighted(w, a, step, n)

  if n > 0 {
    weights_xor(v, w, a, step, n - 1)
    shift_xor(weighted(v, a, step, n - 1), weighted(w, a, step, n - 1), step)
    prove has_bit(v ^ w, n - 1) == (has_bit(v, n - 1) != has_bit(w, n - 1))
  }
}

proof fn weighted_shifts(weight: u32, a: u32, amount: Int, step: Int, n: Int) {
  require amount >= 0, step >= 0
  decreases n
  claim weighted(weight, shift(a, amount), step, n) == shift(weighted(weight, a, step, n), amount)

  shift_xor(0, 0, amount)
  if n > 0 {
    weighted_shifts(weight, a, amount, step, n - 1)
    earlier = weighted(weight, a, step, n - 1)
    shift_add(earlier, amount, step)
    shift_add(earlier, step, amount)
    shift_xor(shift(earlier, step), a, amount)
  }
}

// Squaring a polynomial of bits doubles its exponents.
proof fn weighted_twice(weight: u32, a: u32, step: Int, n: Int) {
  require step >= 0
  decreases n
  claim weighted(weight, weighted(weight, a, step, n), step, n) == weighted(weight, a, 2 * step, n)

  unfold weighted(weight, a, step, n)
  if n > 0 {
    earlier = weighted(weight, a, step, n - 1)
    twice = weighted(weight, earlier, step, n - 1)
    weighted_twice(weight, a, step, n - 1)
    weighted_shifts(weight, earlier, step, step, n - 1)
    weighted_xor(weight, shift(earlier, step), a, step, n - 1)
    shift_xor(shift(twice, step), earlier, step)
    shift_add(twice, step, step)
  }
}

proof fn weighted_one(weight: u32, n: Int) {
  require 1 <= n <= 32
  decreases n
  claim weighted(weight, one, 1, n) == weight <<% (32 - n) and shift(one, n - 1) == one >> (n - 1)

  if n > 1 { weighted_one(weight, n - 1) }
}

// The CRC's polynomial is x^32, as a remainder. Only the top `n` bits of `a` may be set.
proof fn polynomial_at_x(a: u32, n: Int) {
  require 0 <= n <= 32, u32.wrap(u64(a) << n) == 0
  decreases n
  claim weighted(polynomial, a, 1, 32) == shift(a, 32)

  if n > 0 {
    (top, rest) = (a & one, a <<% 1)
    polynomial_at_x(rest, n - 1)
    crc.top_bit_splits(a, polynomial)
    weighted_one(polynomial, 32)
    weighted_xor(polynomial, top, shift(rest, 1), 1, 32)
    weighted_shifts(polynomial, rest, 1, 1, 32)
    shift_xor(top, shift(rest, 1), 32)
    shift_add(rest, 1, 32)
    shift_add(rest, 32, 1)
  }
}

spec fn is_step(step: Int) -> Bool { step is 1 | 2 | 4 | 8 | 16 | 32 | 64 | 128 }

proof fn polynomial_at_step(a: u32, step: Int) {
  require is_step(step)
  decreases step
  claim weighted(polynomial, a, step, 32) == shift(a, 32 * step)

  if step == 1 {
    polynomial_at_x(a, 32)
  } else {
    half = step / 2
    polynomial_at_step(a, half)
    polynomial_at_step(shift(a, 32 * half), half)
    weighted_twice(polynomial, a, half, 32)
    shift_add(a, 32 * half, 32 * half)
  }
}

proof fn reorder(a: u32, b: u32, c: u32) { claim (a ^ b) ^ c == (a ^ c) ^ b }

proof fn weighted_drops_bit(weight: u32, a: u32, step: Int, n: Int) {
  require step >= 0, 0 <= n <= 32
  decreases n
  claim weighted(weight, a, step, n + 1)
    == weighted(weight >> 1, a, step, n) ^ (if has_bit(weight, 0) { shift(a, step * n) } else { 0 })

  shift_xor(0, 0, step)
  shift_once(a, 0)

  // The last bit of each side is the same, and only has to change places in the sum.
  unfold weighted(weight, a, step, n + 1)
  unfold weighted(weight >> 1, a, step, n)
  if n > 0 {
    weighted_drops_bit(weight, a, step, n - 1)
    prove step * (n - 1) >= 0 and step * (n - 1) + step == step * n
    reorder(shift(weighted(weight >> 1, a, step, n - 1), step), shift(a, step * n), a)
    cases has_bit(weight, 0), has_bit(weight, n)
    prove has_bit(weight >> 1, n - 1) == has_bit(weight, n)
    shift_xor(weighted(weight >> 1, a, step, n - 1), shift(a, step * (n - 1)), step)
    shift_add(a, step * (n - 1), step)
  }
}

proof fn weighted_by_one(a: u32, step: Int, n: Int) {
  require n <= 32
  decreases n
  claim weighted(one, a, step, n) == if n == 32 { a } else { 0 }

  shift_xor(0, 0, step)
  if n > 0 { weighted_by_one(a, step, n - 1) }
}

// The weight x^n moves a remainder by `n` steps.
proof fn weighted_by_power(a: u32, step: Int, n: Int) {
  require is_step(step), n >= 0
  decreases n
  claim weighted(shift(one, n), a, step, 32) == shift(a, step * n)

  if n == 0 {
    weighted_by_one(a, step, 32)
  } else {
    weight = shift(one, n - 1)
    weighted_by_power(a, step, n - 1)
    shift_once(one, n - 1)
    prove times_x(weight)
      == if has_bit(weight, 0) { (weight >> 1) ^ polynomial } else { weight >> 1 }
    weights_xor(weight >> 1, polynomial, a, step, 32)
    polynomial_at_step(a, step)
    weighted_drops_bit(weight, a, step, 32)
    shift_add(a, step * (n - 1), step)
  }
}

// One bit of a number of spans.
proof fn past_more_spans(sum: u32, spans: Int, n: Int) {
  spec done = 128 * groups_per_span * (spans & ((1 << n) - 1))
  spec more = 128 * groups_per_span * (1 << n)

  require 0 <= spans < 1 << 16, 0 <= n < 16

  claim shift(sum, 128 * groups_per_span * (spans & ((1 << (n + 1)) - 1)))
    == if (spans >> n) & 1 == 1 {
      weighted(shift(one, more), shift(sum, done), 1, 32)
    } else {
      shift(sum, done)
    }

  prove spans & ((1 << (n + 1)) - 1)
    == (spans & ((1 << n) - 1)) + (if (spans >> n) & 1 == 1 { 1 << n } else { 0 })

  weighted_by_power(shift(sum, done), 1, more)
  shift_add(sum, done, more)
}

proof fn squares_power(n: Int) {
  require n >= 0
  claim weighted(shift(one, n), shift(one, n), 1, 32) == shift(one, 2 * n)

  weighted_by_power(shift(one, n), 1, n)
  shift_add(one, n, n)
}

proof fn bit_sum_changes(
  before: [u8],
  after: [u8],
  column: Int,
  bit: Int,
  row: u8,
  flip: u8,
  rows: Int,
) {
  require before.size == 256 * row_size, after.size == before.size
  require 0 <= column < row_size, 0 <= rows <= 256
  require every r in 0..rows {
    after[r * row_size + column]
      == before[r * row_size + column] ^ (if r == row { flip } else { 0 })
  }

  decreases rows
  claim bit_sum(after, column, bit, rows)
    == bit_sum(before, column, bit, rows)
      ^ (if row < rows and has_bit(row, bit) { flip } else { 0 })

  unfold bit_sum(after, column, bit, rows)
  unfold bit_sum(before, column, bit, rows)
  if rows > 0 {
    bit_sum_changes(before, after, column, bit, row, flip, rows - 1)
  }
}

proof fn empty_bit_sum(buckets: [u8], column: Int, bit: Int, rows: Int) {
  require every at in 0..buckets.size { buckets[at] == 0 }
  decreases rows
  claim bit_sum(buckets, column, bit, rows) == 0

  if rows > 0 { empty_bit_sum(buckets, column, bit, rows - 1) }
}

proof fn empty_message(buckets: [u8]) {
  require every at in 0..buckets.size { buckets[at] == 0 }
  claim remainder(message(buckets), 0, 512) == 0

  prove every at in 0..512 { message(buckets)[at] == 0 } by {
    empty_bit_sum(buckets, at / 128 * group_size + at % group_size, at / 16 % 8, 256)
  }

  remainder_of_zeros(message(buckets), 0, 512)
}

proof fn flips_by_weight(before: [u8], after: [u8], weight: u32, flips: [u8], at: Int, n: Int) {
  require n >= 0
  require every i in 0..16 * n {
    byte_at(after, i)
      == byte_at(before, i)
        ^ (if has_bit(weight, i / 16) { byte_at(flips, at + i % 16) } else { 0 })
  }

  decreases n
  claim remainder(after, 0, 16 * n)
    == remainder(before, 0, 16 * n) ^ weighted(weight, remainder(flips, at, 16), 128, n)

  if n != 0 {
    flips_by_weight(before, after, weight, flips, at, n - 1)
    so_far = weighted(weight, remainder(flips, at, 16), 128, n - 1)
    next_group(before, after, n - 1, flips, at, has_bit(weight, n - 1), so_far)
  }
}

// `after` has a group added to the buckets of a weight's first `parts` bytes.
spec fn is_added(before: [u8], after: [u8], weight: u32, group: [u8], parts: Int) -> Bool {
  before.size == 256 * row_size
    and after.size == before.size
    and group.size == group_size
    and every i in 0..before.size {
      part = i % row_size / group_size
      is_hit = part < parts and i / row_size == bits.byte_of(weight, part)
      after[i] == before[i] ^ (if is_hit { group[i % group_size] } else { 0 })
    }
}

proof fn adds_part(before: [u8], during: [u8], after: [u8], weight: u32, group: [u8], part: Int) {
  spec at = bucket_at(weight, part)

  require 0 <= part < 4, is_added(before, during, weight, group, part), after.size == during.size
  require every i in 0..after.size {
    after[i] == during[i] ^ (if at <= i < at + group_size { group[i - at] } else { 0 })
  }

  claim is_added(before, after, weight, group, part + 1)
}

proof fn adds_to_message(
  before: [u8],
  after: [u8],
  distance: Int,
  group: [u8],
  flips: [u8],
  at: Int,
) {
  require distance >= 0, is_added(before, after, shift(one, distance), group, 4)
  require 0 <= at, at + 16 <= flips.size, every k in 0..16 { group[k] == flips[at + k] }
  claim remainder(message(after), 0, 512)
    == remainder(message(before), 0, 512) ^ shift(remainder(flips, at, 16), 128 * distance)

  weight = shift(one, distance)
  prove every i in 0..512 {
    message(after)[i]
      == message(before)[i] ^ (if has_bit(weight, i / 16) { flips[at + i % 16] } else { 0 })
  } by {
    row = bits.byte_of(weight, i / 128)
    bit_sum_changes(
      before,
      after,
      i / 128 * group_size + i % group_size,
      i / 16 % 8,
      row,
      group[i % 16],
      256,
    )
    bits.bit_of_byte(weight, i / 16)
  }

  flips_by_weight(message(before), message(after), weight, flips, at, 32)
  weighted_by_power(remainder(flips, at, 16), 128, distance)
}

spec fn sum_of_four(buckets: [u8], row: Int, column: Int) -> u8 {
  at = 4 * row * row_size + column
  byte_at(buckets, at)
    ^ byte_at(buckets, at + row_size)
    ^ (byte_at(buckets, at + 2 * row_size) ^ byte_at(buckets, at + 3 * row_size))
}

proof fn four_more_rows(buckets: [u8], row: Int, column: Int, bit: Int) {
  spec at = 4 * row * row_size + column

  require buckets.size == 256 * row_size, 0 <= row < 64, 0 <= column < row_size, 0 <= bit < 8

  claim bit_sum(buckets, column, bit, 4 * row + 4)
    == bit_sum(buckets, column, bit, 4 * row) ^ match bit {
      0 => buckets[at + row_size] ^ buckets[at + 3 * row_size]
      1 => buckets[at + 2 * row_size] ^ buckets[at + 3 * row_size]
      else => if has_bit(u64(row), bit - 2) { sum_of_four(buckets, row, column) } else { 0 }
    }

  unfold bit_sum(buckets, column, bit, 4 * row + 4)
  unfold bit_sum(buckets, column, bit, 4 * row + 1)
  bits_of_row(u8(row), 3, bit)
}

proof fn bits_of_row(row: u8, k: u8, bit: Int) {
  require row < 64, k < 4, 0 <= bit < 8
  claim has_bit(u64(4 * row + k), bit) == match bit {
    0 => k == 1 or k == 3
    1 => k >= 2
    else => has_bit(row, bit - 2)
  }
}

proof fn folded_bit_sum(before: [u8], after: [u8], column: Int, bit: Int, rows: Int) {
  require before.size == 256 * row_size, after.size == before.size
  require 0 <= column < row_size, 0 <= bit < 6, 0 <= rows <= 64
  require every at in 0..rows * row_size {
    after[at] == sum_of_four(before, at / row_size, at % row_size)
  }

  decreases rows
  claim bit_sum(after, column, bit, rows) == bit_sum(before, column, bit + 2, 4 * rows)

  unfold bit_sum(after, column, bit, rows)
  if rows != 0 {
    folded_bit_sum(before, after, column, bit, rows - 1)
    four_more_rows(before, rows - 1, column, bit + 2)
  }
}

// That is the difference between the CRCs of the two states, if the patch leaves the padding alone.
pub proof fn difference_is_right(patch: Patch, state: [u8], size: Int) {
  spec after = patch.applied(state)

  require 0 <= size <= state.size, state.size % group_size == 0, patch.fits(size)
  require every at in size..state.size { state[at] == 0 and after[at] == 0 }

  claim crc.crc32c_of(0, after[..size])
    == crc.crc32c_of(0, state[..size]) ^ difference_of(patch, size)

  count = size.ceil_div(group_size)
  padding = 8 * (count * group_size - size)
  unfold difference_of(patch, size)
  patch_has_effect(patch, state, count, patch.numbers.size)
  prove partly_applied(patch, state, patch.numbers.size) == after
  padded_crc(state, size, count)
  padded_crc(after, size, count)
  change = remainder(state, 0, size) ^ remainder(after, 0, size)
  shift_xor(remainder(state, 0, size), remainder(after, 0, size), padding)
  unshift_undoes(change, padding, padding)
  shift_once(change, 0)
}
