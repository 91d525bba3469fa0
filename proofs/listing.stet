// Facts about where a group is in a listing.

part of listing

// A mask without its `n` lowest set bits.
spec fn cleared(word: u64, n: Int) -> u64 {
  decreases n

  if n <= 0 { word } else { masks.clear_first_set_bit(cleared(word, n - 1)) }
}

spec fn nth_bit(word: u64, n: Int) -> Int {
  opaque

  claim 0 <= result <= 64 and result == masks.first_set_bit(cleared(word, n))

  masks.first_set_bit(cleared(word, n))
}

proof fn nth_bit_has_rank(word: u64, n: Int) {
  require 0 <= n < word.count_ones()
  decreases n
  claim has_bit(word, nth_bit(word, n)) and rank(word, nth_bit(word, n)) == n
  claim cleared(word, n + 1) == bits_from(word, nth_bit(word, n) + 1)

  if n == 0 {
    bits.no_bits_visited(word)
    bits.next_bit(word, 0)
  } else {
    nth_bit_has_rank(word, n - 1)
    bits.next_bit(word, nth_bit(word, n - 1) + 1)
  }
}

pub proof fn position_grows(pages: [u64], a: Int, b: Int) {
  require 0 <= a <= b
  decreases b
  claim position(pages, a) + Int(a < b and is_listed(pages, a)) <= position(pages, b)

  if a < b { position_grows(pages, a, b - 1) }
}

pub proof fn position_in_page(pages: [u64], page: Int, k: Int) {
  require 0 <= page < pages.size, 0 <= k <= groups_per_page
  decreases k
  claim position(pages, groups_per_page * page + k)
    == position(pages, groups_per_page * page) + rank(pages[page], k)

  if k > 0 { position_in_page(pages, page, k - 1) }
}

pub proof fn page_positions(pages: [u64], page: Int) {
  spec first = groups_per_page * page

  require 0 <= page < pages.size

  claim every number in first..first + groups_per_page {
    position(pages, number) == position(pages, first) + rank(pages[page], number - first)
  }

  claim position(pages, first + groups_per_page)
    == position(pages, first) + pages[page].count_ones()
  claim position(pages, first + groups_per_page) <= listed_count(pages)

  position_in_page(pages, page, groups_per_page)
  position_grows(pages, first + groups_per_page, groups_per_page * pages.size)
}

// A listed group is at its position, and nowhere else.
pub proof fn finds_listed(numbers: [u32], pages: [u64], number: Int) {
  require starts_list(numbers, pages, listed_count(pages)), is_listed(pages, number)
  claim position(pages, number) < listed_count(pages) and numbers[position(pages, number)] == number

  position_grows(pages, number, groups_per_page * pages.size)
}
