type History = Int where 1 <= it <= 9

// States of 16 KiB and more are patched, and smaller ones are copied.
test "generated runs agree with the plain version" (seed: u16, size: u16, history: History) {
  compare_with_plain(seed, size % 2200 + (seed % 2) * 16_383, history, ticks: 25)
}

test "a run with a state of many pages agrees with the plain version" {
  compare_with_plain(each(0..3), size: 20_003, history: 5, ticks: 30)
}
