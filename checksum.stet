// Updates the CRC-32C of a state from just the groups that changed.
//
// A CRC is the remainder of a polynomial whose coefficients are bits, so changing a group adds the
// flipped bits, times a weight that depends on the group's distance from the end. A weight has four
// bytes, and each picks one of 256 buckets for the flipped bits to be added to. The buckets are
// then multiplied out just once, however many groups there were.
//
// As in the CRC's register, a u32 holds a polynomial with x^0 in its top bit.

part proofs/checksum

import crc
import ./bits { byte_at }
import ./groups { group_at, group_size, set_group }
import ./patch { Patch }

const polynomial: u32 = 0x82f6_3b78
const one: u32 = 0x8000_0000

// There are weights for a span of this many groups, and a longer state is taken a span at a time.
const groups_per_span = 8192

fn times_x(a: u32) -> u32 { (a >> 1) ^ ((a & 1) * polynomial) }

fn over_x(a: u32) -> u32 { ((a ^ ((a >> 31) * polynomial)) <<% 1) | (a >> 31) }

fn product(a: u32, b: u32) -> u32 {
  claim never panics
  claim result == weighted(b, a, 1, 32)

  var sum: u32 = 0
  for bit in 0..32 {
    invariant sum == weighted(b, a, 1, bit)

    proof { shift_once(sum, 0) }

    sum = times_x(sum) ^ (((b >> bit) & 1) * a)
  }

  sum
}

type Weights { buckets: [[BucketAt; 4]; groups_per_span] }
  claim every distance in 0..groups_per_span {
    are_buckets_of(@buckets[distance], shift(one, distance))
  }

// The buckets hold whole groups, so a weight here is a polynomial in x^128, and not in x. That
// has the same remainders, because squaring a polynomial of bits just doubles its exponents.
fn make_weights() -> Weights {
  var buckets: [[BucketAt; 4]; groups_per_span] = [[0; 4]; groups_per_span], weight = one
  for distance in 0..groups_per_span {
    invariant weight == shift(one, distance)

    for part in 0..4 {
      invariant every p in 0..part { buckets[distance][p] == bucket_at(weight, p) }

      buckets[distance][part] =
        u16(Int(u8.wrap(weight >> (8 * part))) * row_size + part * group_size)
    }

    weight = times_x(weight)
  }

  Weights { buckets }
}

// Item n moves a remainder past 2^n spans of zeros.
type SpanPowers { powers: [u32; 32] }
  claim every n in 0..32 { @powers[n] == shift(one, 128 * groups_per_span * (1 << n)) }

fn make_span_powers() -> SpanPowers {
  var power = times_x(one)
  for n in 0..(8 * group_size * groups_per_span).trailing_zeros() {
    invariant power == shift(one, 1 << n)

    proof squares_power(1 << n)
    power = product(power, power)
  }

  var powers = [power; 32]
  for n in 1..powers.size {
    invariant every k in 0..n { powers[k] == shift(one, 128 * groups_per_span * (1 << k)) }

    powers[n] = product(powers[n - 1], powers[n - 1])
  }

  SpanPowers { powers }
}

const weights = make_weights()
const span_powers = make_span_powers()

// Returns the bits that this patch flips in the CRC-32C of a state of this size.
internal fn difference(patch: Patch, size: Size) -> u32 {
  proved require patch.fits(size), size <= 1 << 31
  claim never panics
  claim result == difference_of(patch, size)

  group_count = size.ceil_div(group_size)
  var total: u32 = 0, done: Size = 0
  while done < patch.numbers.size {
    invariant total == effect(patch.numbers, patch.flips, 0, done, group_count - 1)
    decreases patch.numbers.size - done

    spans_after = (group_count - 1 - patch.numbers[done]) / groups_per_span
    last = group_count - 1 - spans_after * groups_per_span
    (sum, count) = span_difference(patch.numbers[done..], patch.flips[done * group_size..], last)
    proof effect_moves(patch.numbers, patch.flips, done, count, last, spans_after * groups_per_span)
    total ^= past_spans(sum, spans_after)
    done += count
  }

  // The weights counted the zeros that pad the last group.
  spec padded_total = total
  for n in 0..8 * (group_count * group_size - size) {
    invariant total == unshift(padded_total, n)

    total = over_x(total)
  }

  total
}

pub spec fn difference_of(patch: Patch, size: Int) -> u32 {
  opaque

  count = size.ceil_div(group_size)
  unshift(
    effect(patch.numbers, patch.flips, 0, patch.numbers.size, count - 1),
    8 * (count * group_size - size),
  )
}

fn past_spans(sum: u32, spans: Int) -> u32 {
  proved require 0 <= spans < 1 << 16
  claim never panics
  claim result == shift(sum, 128 * groups_per_span * spans)

  var moved = sum
  prove spans.bit_width() <= 16 and spans & ((1 << spans.bit_width()) - 1) == spans
  for n in 0..spans.bit_width() {
    invariant moved == shift(sum, 128 * groups_per_span * (spans & ((1 << n) - 1)))

    proof past_more_spans(sum, spans, n)
    prove span_powers.powers[n] == shift(one, 128 * groups_per_span * (1 << n))
    if (spans >> n) & 1 == 1 { moved = product(moved, span_powers.powers[n]) }
  }

  moved
}

// The buckets for one value of each of a weight's four bytes, side by side.
const row_size = 4 * group_size

type Buckets = [u8; 256 * row_size]
type BucketAt = u16 where it <= 256 * row_size - group_size

// Adds up the changed groups until one is outside the span that ends with `last`, and counts them.
simd fn span_difference(numbers: [u32], flips: [u8], last: Size) -> (u32, Size) {
  require flips.size == numbers.size * group_size
  require numbers.size > 0 and 0 <= last - numbers[0] < groups_per_span

  claim never panics
  claim 1 <= result.1 <= numbers.size
  claim every i in 0..result.1 { numbers[i] <= last }
  claim result.0 == effect(numbers, flips, 0, result.1, last)

  var buckets: Buckets = [0; 256 * row_size], count = numbers.size
  proof {
    empty_message(buckets)
    unfold effect(numbers, flips, 0, 0, last)
  }

  for i, number in numbers {
    invariant count == numbers.size and every j in 0..i { numbers[j] <= last }
    invariant remainder(message(buckets), 0, 512) == effect(numbers, flips, 0, i, last)

    distance = last - number
    if not (0 <= distance < groups_per_span) {
      count = i
      break
    }

    group = group_at(flips, i * group_size)
    spec before = buckets
    for part, at in weights.buckets[distance] {
      spec during = buckets
      add_group(group, at, edit buckets)
      proof adds_part(before, during, buckets, shift(one, distance), group, part)
    }

    proof adds_to_message(before, buckets, distance, group, flips, i * group_size)
  }

  sums = sums_by_bit(edit buckets)
  proof {
    register_is_remainder(0, sums, 512)
    shift_xor(0, 0, 8 * 512)
  }

  (~crc.crc32c(~u32(0), sums), count)
}

inline fn add_group(group: groups.Group, at: BucketAt, edit buckets: Buckets) {
  claim every i in 0..buckets.size {
    buckets[i] == (old buckets)[i] ^ (if at <= i < at + group_size { group[i - at] } else { 0 })
  }

  for k in 0..group_size { buckets[at + k] ^= group[k] }
}

// For each bit of a weight, adds up the buckets that have it. A bit stands for a power of x^128, so
// the sums are the groups of a short message with the same remainder. It leaves junk in `buckets`.
inline fn sums_by_bit(edit buckets: Buckets) -> [u8; 32 * group_size] {
  claim result == message(old buckets)

  var sums = [u8(0); 32 * group_size]

  // Each pass settles two bits of every byte, and leaves a quarter as many rows.
  for pass in 0..4 {
    invariant every column in 0..row_size {
      every bit in 2 * pass..8 {
        bit_sum(old buckets, column, bit, 256)
          == bit_sum(buckets, column, bit - 2 * pass, 256 >> (2 * pass))
      }
    }

    spec before = buckets
    var odd = [u8(0); row_size], upper = [u8(0); row_size]
    fold_rows(64 >> (2 * pass), edit buckets, edit odd, edit upper)

    for part in 0..4 {
      invariant every at in 0..512 {
        at / 16 % 8 >= 2 * pass + (if at / 128 < part { 2 } else { 0 })
          or sums[at] == message(old buckets)[at]
      }

      to = (8 * part + 2 * pass) * group_size
      set_group(edit sums, to, group_at(odd, part * group_size))
      set_group(edit sums, to + group_size, group_at(upper, part * group_size))
    }
  }

  sums
}

// Adds each four rows into one, and sums those whose numbers have the lowest and the next bit.
inline fn fold_rows(
  rows: Int,
  edit buckets: Buckets,
  edit odd: [u8; row_size],
  edit upper: [u8; row_size],
) {
  require 1 <= rows <= 64

  proved require every k in 0..row_size { odd[k] == 0 and upper[k] == 0 }
  claim every k in 0..row_size {
    odd[k] == bit_sum(old buckets, k, 0, 4 * rows)
      and upper[k] == bit_sum(old buckets, k, 1, 4 * rows)
  }

  claim every k in 0..row_size {
    every bit in 2..8 {
      bit_sum(old buckets, k, bit, 4 * rows) == bit_sum(buckets, k, bit - 2, rows)
    }
  }

  var at = 0
  while at < rows * row_size {
    invariant at % row_size == 0 and 0 <= at <= rows * row_size
    invariant every i in at..buckets.size { buckets[i] == (old buckets)[i] }

    var total = [u8(0); row_size]
    for k in 0..row_size {
      invariant every j in 0..row_size {
        odd[j] == bit_sum(old buckets, j, 0, at / 16 + (if j < k { 4 } else { 0 }))
          and upper[j] == bit_sum(old buckets, j, 1, at / 16 + (if j < k { 4 } else { 0 }))
      }

      proof four_more_rows(old buckets, at / row_size, k, 0)
      proof four_more_rows(old buckets, at / row_size, k, 1)
      from = 4 * at + k
      (second, fourth) = (buckets[from + row_size], buckets[from + 3 * row_size])
      last_two = buckets[from + 2 * row_size] ^ fourth
      odd[k] ^= second ^ fourth
      upper[k] ^= last_two
      total[k] = buckets[from] ^ second ^ last_two
    }

    for k in 0..row_size { buckets[at + k] = total[k] }
    at += row_size
  }

  prove every k in 0..row_size {
    every bit in 2..8 {
      bit_sum(old buckets, k, bit, 4 * rows) == bit_sum(buckets, k, bit - 2, rows)
    }
  } by {
    folded_bit_sum(old buckets, buckets, k, bit - 2, rows)
  }
}
