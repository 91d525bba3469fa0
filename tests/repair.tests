// A sender repeats the missing pieces of one update, until that's finished or is of no use.

import changedbytes { Peer, Receiver }
import ./ends { Ends, world, zeros }
import ./plain { noise, plain_pieces, plain_update }

test "pieces take turns, and none is given twice in a call" {
  var ends = Ends(), state = noise(5000, 1)
  pieces = plain_pieces(plain_update(7, 1, 0, state, state), 1200)
  ends.sender.publish(state)
  for turn in [[0, 1, 2], [3, 4, 0], [1, 2, 3], [4, 0, 1]] {
    expect ends.packets(3) == turn.map(index => pieces[index])
  }

  expect ends.packets(16).sorted() == pieces.sorted()
}

test "only the lost pieces are sent again" {
  var ends = Ends()
  lost = ends.send_world_but_two()
  expect ends.packets(200) == lost
  ends.deliver(lost)
  expect ends.holds(world(1))
}

test "the last acknowledgment to arrive counts, even if it's late" {
  var ends = Ends()
  pieces = ends.publish(noise(4096, 1))
  ends.deliver(pieces[..1])
  late = ends.receiver.acknowledgment()
  ends.deliver(pieces[2..])
  ends.acknowledge()
  expect ends.packets() == [pieces[1]]
  ends.sender.acknowledge(edit ends.peer, late)
  expect ends.packets().sorted() == pieces[1..].sorted()
}

test "pieces that a report has no room for wait for a later one" {
  var ends = Ends(limit: 64)
  pieces = ends.publish(noise(65_536, 1), allowance: 3000)
  for index, piece in pieces {
    if index is not 10 | 300 | 2000 { ends.receiver.receive(piece) }
  }

  for lost in [[pieces[10], pieces[300]][..], [pieces[2000]][..]] {
    ends.acknowledge()
    expect ends.packets(3000) == lost
    ends.deliver(lost)
  }

  expect ends.holds(noise(65_536, 1))
}

test "a 64 KiB state arrives in 64-byte packets, with every third lost each way" {
  var ends = Ends(limit: 64), sent = each(0..3), state = noise(65_536, 1)
  ends.sender.publish(state)
  for tick in 0..100 {
    for packet in ends.packets(50) {
      sent += 1
      if sent % 3 != 0 { ends.receiver.receive(packet) }
    }

    expect ends.receiver.acknowledgment().size <= 64
    if tick % 3 != 2 { ends.acknowledge() }
  }

  expect ends.holds(state) and ends.packets().is_empty()
}

test "an update is finished after its state has left the history" {
  var ends = Ends(history: 1)
  for tick in 1..=4 {
    ends.sender.publish(noise(4096, tick))
    ends.round_trip(allowance: 1)
  }

  expect ends.receiver.sequence == 1 and ends.holds(noise(4096, 1))
  for _ in 0..4 { ends.round_trip(allowance: 1) }
  expect ends.holds(noise(4096, 4)) and ends.packets().is_empty()
}

test "an update that a bad piece spoiled is sent again, with nothing new published" {
  var ends = Ends(), state = noise(4096, 1)
  pieces = ends.publish(state)
  ends.deliver([plain_pieces(plain_update(7, 1, 0, state, zeros(4096)), 1200)[1]])
  ends.deliver(pieces[..3])
  expect ends.receiver.receive(pieces[3]) fails :bad_checksum
  ends.acknowledge()
  ends.round_trip()
  expect ends.holds(state) and ends.packets().is_empty()
}

test "a receiver that restarts partway catches up" {
  var ends = Ends()
  _ = ends.send_world_but_two()
  ends.receiver = Receiver.with_limit(ends.sender.stream, 1200)
  for _ in 0..2 { ends.round_trip(allowance: 200) }
  expect ends.holds(world(1)) and ends.packets().is_empty()
}

test "changes are given up when their receiver restarts" {
  var ends = Ends()
  ends.deliver(ends.publish(world(1), allowance: 200))
  ends.acknowledge()
  ends.deliver(ends.publish(world(2), allowance: 1))
  ends.receiver = Receiver.with_limit(ends.sender.stream, 1200)
  ends.acknowledge()
  ends.round_trip(allowance: 200)
  expect ends.holds(world(2)) and ends.packets().is_empty()
}

test "a receiver whose base is wrong catches up once that has left the history" {
  var ends = Ends(history: 4), impostor = Ends(history: 4)
  ends.deliver(impostor.publish(noise(131_072, 1), allowance: 200))
  ends.sender.publish(world(1))
  ends.acknowledge()

  var refusals = 0
  for tick in 2..=130 {
    for packet in ends.publish(world(tick), allowance: 1) {
      _ = ends.receiver.receive(packet) catch _ { refusals += 1 }
    }

    ends.acknowledge()
  }

  expect refusals == 1 and ends.receiver.sequence == 5 and ends.holds(world(5))
}

test "an unfinished update from one sender isn't continued by the next" {
  var first = Ends(), second = Ends(id: 8)
  _ = first.publish(noise(4096, 1), allowance: 1)
  second.peer = first.peer
  second.deliver(second.publish(noise(4096, 2)))
  expect second.holds(noise(4096, 2))
}

test "a late piece of the old size doesn't let a new update push out the one being repaired" {
  var ends = Ends()
  large = ends.publish(List.filled(3000, u8(1)))
  ends.deliver(large[..1])
  ends.acknowledge()
  ends.peer.set_limit(500)
  small = ends.packets()
  expect large.size == 3 and small.size == 7
  ends.deliver(small[..6])
  ends.acknowledge()

  for n in 2..=8 {
    state = List.filled(3000, u8(n))
    first = plain_pieces(plain_update(7, n, 0, state, state), 500, is_repair: false)[0]
    expect ends.publish(state).has(first)
    if n == 8 { ends.deliver([large[1]]) }
    ends.deliver([first])
    ends.acknowledge()
  }

  expect ends.receiver.receive(small[6]) == :applied
  expect ends.receiver.sequence == 1 and ends.holds(List.filled(3000, u8(1)))
}

test "a late piece from an earlier Peer doesn't keep the next one's update from being repaired" {
  var ends = Ends(limit: 64)
  late = ends.publish(noise(3000, 1), allowance: 1)
  ends.peer = Peer.with_limit(1200)
  pieces = ends.packets()
  ends.deliver([pieces[0], late[0], pieces[1]])
  for n in 2..=20 {
    state = noise(3000, n)
    ends.deliver(plain_pieces(plain_update(7, n, 0, state, state), 1200, is_repair: false)[..1])
  }

  ends.acknowledge()
  expect ends.packets() == [pieces[2]]
  expect ends.receiver.receive(pieces[2]) == :applied
}
