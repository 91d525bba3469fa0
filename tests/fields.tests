// Reads the fields of packets for other tests, and shares nothing with the code that writes them.

import leb128

// Which piece it is, of which update.
pub data Name { sequence: Int, age: Int, stride: Int, index: Int }

// The first `count` numbers after a packet's stream, and the bytes after those.
pub fn numbers_in(packet: [u8], count: Int) -> (List<Int>, [u8]) {
  var at = 9, numbers = List<Int>()
  for _ in 0..count { numbers.push(Int(leb128.read(packet, edit at) else never)) }
  (numbers, packet[at..])
}

pub fn name_of(piece: [u8]) -> Name {
  [sequence, age, _, stride, index] = numbers_in(piece, 5).0 else never
  Name { sequence, age, stride, index }
}

// A piece's state, its index, and how many of the update's bytes it carries.
pub fn outline_of(piece: [u8]) -> (Int, Int, Int) {
  (numbers, rest) = numbers_in(piece, 5)
  (numbers[0], numbers[4], rest.size - 1)
}

pub fn is_repair(piece: [u8]) -> Bool { numbers_in(piece, 5).1[0] == 1 }

pub fn reported_in(acknowledgment: [u8]) -> List<Name> {
  if acknowledgment[4] == 3 { return [] }
  (numbers, rest) = numbers_in(acknowledgment, 6)
  [_, sequence, age, _, stride, missing] = numbers else never
  List
    .filled_by(missing + 8 * (rest.size - 1), index => Name { sequence, age, stride, index })
    .filter(name => {
      bit = name.index - missing
      bit < 0 or (rest[1 + bit / 8] >> (bit % 8)) & 1 == 1
    })
}
