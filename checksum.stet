// Updates the CRC-32C of a state from just the groups that changed.
//
// A CRC is the remainder of a polynomial whose coefficients are bits, so changing a group adds the
// flipped bits, times a weight that depends on the group's distance from the end. A weight has four
// bytes, and each picks one of 256 buckets for the flipped bits to be added to. The buckets are
// then multiplied out just once, however many groups there were.
//
// As in the CRC's register, a u32 holds a polynomial with x^0 in its top bit.

import crc
import ./groups { group_at, group_size, set_group }
import ./patch { Patch }

const polynomial: u32 = 0x82f6_3b78
const one: u32 = 0x8000_0000

// There are weights for a span of this many groups, and a longer state is taken a span at a time.
const groups_per_span = 8192

fn times_x(a: u32) -> u32 { (a >> 1) ^ ((a & 1) * polynomial) }

fn over_x(a: u32) -> u32 { ((a ^ ((a >> 31) * polynomial)) <<% 1) | (a >> 31) }

fn product(a: u32, b: u32) -> u32 {
  var sum: u32 = 0
  for bit in 0..32 { sum = times_x(sum) ^ (((b >> bit) & 1) * a) }
  sum
}

// The buckets hold whole groups, so a weight here is a polynomial in x^128, and not in x. That
// has the same remainders, because squaring a polynomial of bits just doubles its exponents.
fn make_weights() -> [[BucketAt; 4]; groups_per_span] {
  var buckets: [[BucketAt; 4]; groups_per_span] = [[0; 4]; groups_per_span], weight = one
  for distance in 0..groups_per_span {
    for part in 0..4 {
      buckets[distance][part] =
        u16(Int(u8.wrap(weight >> (8 * part))) * row_size + part * group_size)
    }

    weight = times_x(weight)
  }

  buckets
}

// Item n moves a remainder past 2^n spans of zeros.
fn make_span_powers() -> [u32; 32] {
  var power = times_x(one)
  for _ in 0..(8 * group_size * groups_per_span).trailing_zeros() { power = product(power, power) }

  var powers = [power; 32]
  for n in 1..powers.size { powers[n] = product(powers[n - 1], powers[n - 1]) }
  powers
}

const weights = make_weights()
const span_powers = make_span_powers()

// Returns the bits that this patch flips in the CRC-32C of a state of this size.
pub fn difference(patch: Patch, size: Size) -> u32 {
  group_count = size.ceil_div(group_size)
  var total: u32 = 0, done: Size = 0
  while done < patch.numbers.size {
    decreases patch.numbers.size - done

    spans_after = (group_count - 1 - patch.numbers[done]) / groups_per_span
    last = group_count - 1 - spans_after * groups_per_span
    (sum, count) = span_difference(patch.numbers[done..], patch.flips[done * group_size..], last)
    total ^= past_spans(sum, spans_after)
    done += count
  }

  // The weights counted the zeros that pad the last group.
  for _ in 0..8 * (group_count * group_size - size) { total = over_x(total) }
  total
}

fn past_spans(sum: u32, spans: Int) -> u32 {
  var moved = sum
  for n in 0..spans.bit_width() {
    if (spans >> n) & 1 == 1 { moved = product(moved, span_powers[n]) }
  }

  moved
}

// The buckets for one value of each of a weight's four bytes, side by side.
const row_size = 4 * group_size

type Buckets = [u8; 256 * row_size]
type BucketAt = u16 where it <= 256 * row_size - group_size

// Adds up the changed groups until one is outside the span that ends with `last`, and counts them.
simd fn span_difference(numbers: [u32], flips: [u8], last: Size) -> (u32, Size) {
  require flips.size == numbers.size * group_size
  require numbers.size > 0 and 0 <= last - numbers[0] < groups_per_span

  claim 1 <= result.1 <= numbers.size

  var buckets: Buckets = [0; 256 * row_size], count = numbers.size
  for i, number in numbers {
    distance = last - number
    if not (0 <= distance < groups_per_span) {
      count = i
      break
    }

    bits = group_at(flips, i * group_size)
    for at in weights[distance] {
      for k in 0..group_size { buckets[at + k] ^= bits[k] }
    }
  }

  (~crc.crc32c(~u32(0), sums_by_bit(edit buckets)), count)
}

// For each bit of a weight, adds up the buckets that have it. A bit stands for a power of x^128, so
// the sums are the groups of a short message with the same remainder. It leaves junk in `buckets`.
inline fn sums_by_bit(edit buckets: Buckets) -> [u8; 32 * group_size] {
  var sums = [u8(0); 32 * group_size]

  // Each pass settles two bits of every byte, and leaves a quarter as many rows.
  for pass in 0..4 {
    var odd = [u8(0); row_size], upper = [u8(0); row_size], at = 0
    while at < (64 >> (2 * pass)) * row_size {
      var total = [u8(0); row_size]
      for k in 0..row_size {
        from = 4 * at + k
        (second, fourth) = (buckets[from + row_size], buckets[from + 3 * row_size])
        last_two = buckets[from + 2 * row_size] ^ fourth
        odd[k] ^= second ^ fourth
        upper[k] ^= last_two
        total[k] = buckets[from] ^ second ^ last_two
      }

      for k in 0..row_size { buckets[at + k] = total[k] }
      at += row_size
    }

    for part in 0..4 {
      to = (8 * part + 2 * pass) * group_size
      set_group(edit sums, to, group_at(odd, part * group_size))
      set_group(edit sums, to + group_size, group_at(upper, part * group_size))
    }
  }

  sums
}
