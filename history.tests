test "a snapshot is kept until one that's a whole history newer takes its slot" {
  var history = History(3)
  for sequence in [1, 2, 4, 6] {
    var buffer: List<u8> = [u8(sequence)]
    history.swap_in(sequence, edit buffer)
  }

  kept = [1, 2, 3, 4, 5, 6, 7].filter(sequence => history.get(sequence) is not none)
  expect kept == [2, 4, 6]
  for sequence in kept {
    expect history.get(sequence) is some(state) and state == [u8(sequence)]
  }
}
