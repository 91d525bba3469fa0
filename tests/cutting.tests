// An update that's over the limit goes in pieces, and only its own pieces make it whole again.

import changedbytes { Peer }
import crc
import ./ends { Ends, world, zeros }
import ./plain { noise, plain_acknowledgment, plain_pieces, plain_update }

test "a snapshot goes in pieces, and small changes go as they would with no limit" {
  var ends = Ends(), state = zeros(4096)
  expect ends.packets().is_empty()
  pieces = ends.publish(state)
  expect pieces.size == 4 and pieces == plain_pieces(plain_update(7, 1, 0, state, state), 1200)
  for index in [3, 1, 1, 0] {
    expect ends.receiver.receive(pieces[index]) == :incomplete
    expect ends.receiver.state() is none and ends.receiver.sequence is none
  }

  expect ends.receiver.receive(pieces[2]) == :applied and ends.holds(state)
  for piece in pieces { expect ends.receiver.receive(piece) == :stale }

  ends.acknowledge()
  state[100] = 1
  packets = ends.publish(state)
  var unlimited = Peer()
  ends.sender.acknowledge(edit unlimited, plain_acknowledgment(7, 1))
  expect packets.size == 1 and packets[0].size == 46
  expect ends.sender.update_for(unlimited) == packets[0]
  expect ends.sender.packets_for(edit unlimited, 1) == packets

  ends.deliver(packets)
  ends.acknowledge()
  expect ends.holds(state) and ends.packets().is_empty()
}

test "an update is only cut up if it's over the limit" {
  var exact = Ends(), over = Ends()
  expect exact.publish(zeros(1190)) == [plain_update(7, 1, 0, zeros(1190), zeros(1190))]
  expect exact.packets().map(packet => packet.size) == [1200]
  expect over.publish(zeros(1191)).size == 2
}

test "changes to one state from two bases aren't joined" {
  var ends = Ends()
  ends.deliver(ends.publish(world(1), allowance: 200))
  ends.acknowledge()
  var behind = copy ends.peer
  ends.deliver(ends.publish(world(2)))
  ends.acknowledge()

  from_2 = ends.publish(world(3))
  from_1 = ends.sender.packets_for(edit behind, 16)
  expect from_1.size == 3 and from_2.size == 3
  for piece in [from_1[0], from_2[1], from_2[2]] {
    expect ends.receiver.receive(piece) == :incomplete
  }

  expect ends.receiver.receive(from_2[0]) == :applied
  expect ends.receiver.sequence == 3 and ends.holds(world(3))
}

test "states that end with their own checksum aren't joined" {
  var ends = Ends(), body = noise(3996, 1)
  first = concat([body, crc.crc32c(0, body).le_bytes()])
  body[3000] ^= 1
  second = concat([body, crc.crc32c(0, body).le_bytes()])

  (of_first, of_second) = (ends.publish(first), ends.publish(second))
  expect of_first.size == 4 and of_second.size == 4
  for piece in of_first[..1] + of_second[1..] { expect ends.receiver.receive(piece) == :incomplete }
  expect ends.receiver.receive(of_second[0]) == :applied
  expect ends.receiver.sequence == 2 and ends.holds(second)
}

test "a damaged or stray piece is refused, and costs none of the others" {
  var ends = Ends(), other = Ends(id: 8)
  pieces = ends.publish(zeros(4096))
  last = each(0..4)
  for index, piece in pieces {
    if index != last { expect ends.receiver.receive(piece) == :incomplete }
  }

  piece = pieces[last]
  for size in 0..piece.size { expect ends.receiver.receive(piece[..size]) fails _ }
  for bit in 0..8 * piece.size {
    var flipped = copy piece
    flipped[bit / 8] ^= u8(1) << (bit % 8)
    expect ends.receiver.receive(flipped) fails _
  }

  expect ends.receiver.receive(other.publish(zeros(4096))[last]) fails :other_stream
  expect ends.receiver.receive(piece) == :applied and ends.holds(zeros(4096))
}
