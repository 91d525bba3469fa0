// Examples of connections that have a packet limit.

import changedbytes { Allowance, LimitOutOfRange, PacketLimit, Peer, Receiver }
import crc
import sim
import ./ends { Ends, world, zeros }
import ./plain { noise, plain_acknowledgment, plain_changes, plain_pieces, plain_update }

test "a snapshot goes in pieces, and small changes go as they would with no limit" {
  var ends = Ends(), state = zeros(4096)
  expect ends.packets().is_empty()
  pieces = ends.publish(state)
  expect pieces.size == 4 and pieces == plain_pieces(plain_update(7, 1, 0, state, state), 1200)
  for index in [3, 1, 1, 0] {
    expect ends.receiver.receive(pieces[index]) == :incomplete
    expect ends.receiver.state() is none and ends.receiver.sequence is none
  }

  expect ends.receiver.receive(pieces[2]) == :applied and ends.holds(state)
  for piece in pieces { expect ends.receiver.receive(piece) == :stale }

  ends.acknowledge()
  state[100] = 1
  packets = ends.publish(state)
  var unlimited = Peer()
  ends.sender.acknowledge(edit unlimited, plain_acknowledgment(7, 1))
  expect packets.size == 1 and packets[0].size == 46
  expect ends.sender.update_for(unlimited) == packets[0]
  expect ends.sender.packets_for(edit unlimited, 1) == packets

  ends.deliver(packets)
  ends.acknowledge()
  expect ends.holds(state) and ends.packets().is_empty()
}

test "an update is only cut up if it's over the limit" {
  var exact = Ends(), over = Ends()
  expect exact.publish(zeros(1190)) == [plain_update(7, 1, 0, zeros(1190), zeros(1190))]
  expect exact.packets().map(packet => packet.size) == [1200]
  expect over.publish(zeros(1191)).size == 2
}

test "limits run from 64 to 65,507, and allowances from 1" {
  expect PacketLimit.of(63) is none and PacketLimit.of(65_508) is none
  expect PacketLimit.of(64) == 64 and PacketLimit.of(65_507) == 65_507
  expect Allowance.of(0) is none
  var ends = Ends(limit: 65_507)
  expect ends.publish(world(1), allowance: Int.max_value()).size == 3
}

test "pieces take turns, and none is given twice in a call" {
  var ends = Ends(), state = noise(5000, 1)
  pieces = plain_pieces(plain_update(7, 1, 0, state, state), 1200)
  ends.sender.publish(state)
  for turn in [[0, 1, 2], [3, 4, 0], [1, 2, 3], [4, 0, 1]] {
    expect ends.packets(3) == turn.map(index => pieces[index])
  }

  expect ends.packets(16).sorted() == pieces.sorted()
}

test "an update is finished after its state has left the history" {
  var ends = Ends(history: 1)
  for tick in 1..=4 {
    ends.sender.publish(noise(4096, tick))
    ends.round_trip(allowance: 1)
  }

  expect ends.receiver.sequence == 1 and ends.holds(noise(4096, 1))
  for _ in 0..4 { ends.round_trip(allowance: 1) }
  expect ends.holds(noise(4096, 4)) and ends.packets().is_empty()
}

test "changes are given up when their receiver restarts" {
  var ends = Ends()
  ends.deliver(ends.publish(world(1), allowance: 200))
  ends.acknowledge()
  ends.deliver(ends.publish(world(2), allowance: 1))
  ends.receiver = Receiver.with_limit(ends.sender.stream, 1200)
  ends.acknowledge()
  ends.round_trip(allowance: 200)
  expect ends.holds(world(2)) and ends.packets().is_empty()
}

test "an unfinished update from one sender isn't continued by the next" {
  var first = Ends(), second = Ends(id: 8)
  _ = first.publish(noise(4096, 1), allowance: 1)
  second.peer = first.peer
  second.deliver(second.publish(noise(4096, 2)))
  expect second.holds(noise(4096, 2))
}

test "changes to one state from two bases aren't joined" {
  var ends = Ends()
  ends.deliver(ends.publish(world(1), allowance: 200))
  ends.acknowledge()
  var behind = copy ends.peer
  ends.deliver(ends.publish(world(2)))
  ends.acknowledge()

  from_2 = ends.publish(world(3))
  from_1 = ends.sender.packets_for(edit behind, 16)
  expect from_1.size == 3 and from_2.size == 3
  for piece in [from_1[0], from_2[1], from_2[2]] {
    expect ends.receiver.receive(piece) == :incomplete
  }

  expect ends.receiver.receive(from_2[0]) == :applied
  expect ends.receiver.sequence == 3 and ends.holds(world(3))
}

test "a damaged or stray piece is refused, and costs none of the others" {
  var ends = Ends(), other = Ends(id: 8)
  pieces = ends.publish(zeros(4096))
  last = each(0..4)
  for index, piece in pieces {
    if index != last { expect ends.receiver.receive(piece) == :incomplete }
  }

  piece = pieces[last]
  for size in 0..piece.size { expect ends.receiver.receive(piece[..size]) fails _ }
  for bit in 0..8 * piece.size {
    var flipped = copy piece
    flipped[bit / 8] ^= u8(1) << (bit % 8)
    expect ends.receiver.receive(flipped) fails _
  }

  expect ends.receiver.receive(other.publish(zeros(4096))[last]) fails :other_stream
  expect ends.receiver.receive(piece) == :applied and ends.holds(zeros(4096))
}

// Loses two of the world's pieces, and acknowledges the rest. Returns the two.
fn Ends.send_world_but_two(edit self) -> List<List<u8>> {
  pieces = @publish(world(1), allowance: 200)
  expect pieces.size == 113 and Set.of(pieces).size == 113
  for index, piece in pieces {
    if index is not 4 | 76 { expect @receiver.receive(piece) == :incomplete }
  }

  @acknowledge()
  [pieces[4], pieces[76]]
}

test "only the lost pieces are sent again" {
  var ends = Ends()
  lost = ends.send_world_but_two()
  expect ends.packets(200) == lost
  ends.deliver(lost)
  expect ends.holds(world(1))
}

test "a receiver that restarts partway catches up" {
  var ends = Ends()
  _ = ends.send_world_but_two()
  ends.receiver = Receiver.with_limit(ends.sender.stream, 1200)
  for _ in 0..2 { ends.round_trip(allowance: 200) }
  expect ends.holds(world(1)) and ends.packets().is_empty()
}

test "the last acknowledgment to arrive counts, even if it's late" {
  var ends = Ends()
  pieces = ends.publish(noise(4096, 1))
  ends.deliver(pieces[..1])
  late = ends.receiver.acknowledgment()
  ends.deliver(pieces[2..])
  ends.acknowledge()
  expect ends.packets() == [pieces[1]]
  ends.sender.acknowledge(edit ends.peer, late)
  expect ends.packets().sorted() == pieces[1..].sorted()
}

test "pieces that a report has no room for wait for a later one" {
  var ends = Ends(limit: 64)
  pieces = ends.publish(noise(65_536, 1), allowance: 3000)
  for index, piece in pieces {
    if index is not 10 | 300 | 2000 { ends.receiver.receive(piece) }
  }

  for lost in [[pieces[10], pieces[300]][..], [pieces[2000]][..]] {
    ends.acknowledge()
    expect ends.packets(3000) == lost
    ends.deliver(lost)
  }

  expect ends.holds(noise(65_536, 1))
}

test "a 64 KiB state arrives in 64-byte packets, with every third lost each way" {
  var ends = Ends(limit: 64), sent = each(0..3), state = noise(65_536, 1)
  ends.sender.publish(state)
  for tick in 0..100 {
    for packet in ends.packets(50) {
      sent += 1
      if sent % 3 != 0 { ends.receiver.receive(packet) }
    }

    expect ends.receiver.acknowledgment().size <= 64
    if tick % 3 != 2 { ends.acknowledge() }
  }

  expect ends.holds(state) and ends.packets().is_empty()
}

test "a receiver whose base is wrong catches up once that has left the history" {
  var ends = Ends(history: 4), impostor = Ends(history: 4)
  ends.deliver(impostor.publish(noise(131_072, 1), allowance: 200))
  ends.sender.publish(world(1))
  ends.acknowledge()

  var refusals = 0
  for tick in 2..=130 {
    for packet in ends.publish(world(tick), allowance: 1) {
      _ = ends.receiver.receive(packet) catch _ { refusals += 1 }
    }

    ends.acknowledge()
  }

  expect refusals == 1 and ends.receiver.sequence == 5 and ends.holds(world(5))
}

test "an update that a bad piece spoiled is sent again, with nothing new published" {
  var ends = Ends(), state = noise(4096, 1)
  pieces = ends.publish(state)
  ends.deliver([plain_pieces(plain_update(7, 1, 0, state, zeros(4096)), 1200)[1]])
  ends.deliver(pieces[..3])
  expect ends.receiver.receive(pieces[3]) fails :bad_checksum
  ends.acknowledge()
  ends.round_trip()
  expect ends.holds(state) and ends.packets().is_empty()
}

test "states that end with their own checksum aren't joined" {
  var ends = Ends(), body = noise(3996, 1)
  first = concat([body, crc.crc32c(0, body).le_bytes()])
  body[3000] ^= 1
  second = concat([body, crc.crc32c(0, body).le_bytes()])

  (of_first, of_second) = (ends.publish(first), ends.publish(second))
  expect of_first.size == 4 and of_second.size == 4
  for piece in of_first[..1] + of_second[1..] { expect ends.receiver.receive(piece) == :incomplete }
  expect ends.receiver.receive(of_second[0]) == :applied
  expect ends.receiver.sequence == 2 and ends.holds(second)
}

// The receiver holds the world's first state, and has acknowledged one piece of the second.
fn Ends.repairing_second_state() -> Ends {
  var ends = Ends()
  ends.deliver(ends.publish(world(1), allowance: 200))
  ends.acknowledge()
  ends.deliver(ends.publish(world(2))[..1])
  ends.acknowledge()
  ends
}

test "an update that fits half the allowance goes out at once, beside the repairs" {
  var ends = Ends.repairing_second_state()
  allowance = each(5, 6, 16)
  packets = ends.publish(world(3), allowance)
  expect packets.size == if allowance == 5 { 2 } else { 5 }
  ends.deliver(packets)
  expect ends.holds(world(if allowance == 5 { 2 } else { 3 }))
}

test "an update that isn't known to need repairs takes at most one packet beside the newest" {
  var ends = Ends()
  ends.deliver(ends.publish(world(1), allowance: 200))
  ends.acknowledge()
  _ = ends.publish(world(2))
  third = ends.publish(world(3))
  expect third.size == 3

  ends.deliver(third[..1])
  ends.acknowledge()
  expect ends.publish(world(4)).size == 4
}

test "an update that fits one packet goes out in every call, even with an allowance of 1" {
  var ends = Ends.repairing_second_state()
  packets = ends.publish(world(1), allowance: 1)
  expect ends.packets(1) == packets
  ends.deliver(packets)
  expect ends.receiver.sequence == 3 and ends.holds(world(1))
}

test "a small update takes the place of one that has far to go" {
  var ends = Ends()
  _ = ends.publish(world(1), allowance: 1)
  ends.sender.publish(noise(3000, 1))
  for _ in 0..3 { ends.round_trip(allowance: 1) }
  expect ends.holds(noise(3000, 1)) and ends.packets().is_empty()
}

test "an update that has to wait isn't made again in every call" {
  var ends = Ends()
  for tick in 1..=2 { _ = ends.publish(world(tick), allowance: 1) }
  expect sim.bytes_allocated(() => _ = ends.packets(1)) < 10_000
}

test "a call that carries on with a first snapshot doesn't copy a state that's just published" {
  var ends = Ends()
  _ = ends.publish(world(1), allowance: 1)
  ends.sender.publish(world(2))
  expect sim.bytes_allocated(() => _ = ends.packets(1)) < 10_000
}

test "either end's limit can be set to any in the range, and to no other number" {
  var ends = Ends()
  for limit in [63, 65_508, 0, -1, Int.min_value(), Int.max_value()] {
    expect ends.receiver.set_limit(limit) fails LimitOutOfRange { .. }
    expect ends.peer.set_limit(limit) fails LimitOutOfRange { .. }
    expect ends.peer.limit == 1200 and ends.receiver.limit == 1200
  }

  for limit in [64, 65_507] {
    ends.set_limits(limit)
    expect ends.peer.limit == limit and ends.receiver.limit == limit
  }
}

test "a receiver whose limit falls keeps its pieces, and reports fewer of them" {
  var ends = Ends()
  pieces = ends.publish(zeros(1_048_576), allowance: 1000)
  ends.deliver(pieces[1..])
  expect ends.receiver.acknowledgment().size > 64

  ends.receiver.set_limit(64)
  ends.acknowledge()
  expect ends.packets(1000) == [pieces[0]]
  expect ends.receiver.receive(pieces[0]) == :applied and ends.holds(zeros(1_048_576))
}

test "a receiver takes pieces once it's given its first limit" {
  var ends = Ends()
  ends.receiver = Receiver(ends.sender.stream)
  expect ends.receiver.set_limit(63) fails LimitOutOfRange { limit: 63 }
  for piece in ends.publish(zeros(4096)) { expect ends.receiver.receive(piece) fails :malformed }

  ends.receiver.set_limit(64)
  ends.round_trip()
  expect ends.holds(zeros(4096)) and ends.packets().is_empty()
}

// Its changes from 4,096 zeros take 1,169 bytes.
fn edited() -> List<u8> { List.filled(1000, u8(1)) + zeros(3096) }

fn edit_update() -> List<u8> {
  plain_update(7, 2, 1, edited(), plain_changes(zeros(4096), edited()))
}

fn Ends.holding_zeros(limit: PacketLimit) -> Ends {
  var ends = Ends(limit)
  ends.deliver(ends.publish(zeros(4096)))
  ends.acknowledge()
  ends
}

test "after the limit falls, changes go in pieces" {
  var ends = Ends.holding_zeros(1200)
  ends.set_limits(500)
  pieces = ends.publish(edited())
  expect pieces.size == 3 and pieces == plain_pieces(edit_update(), 500)
  ends.deliver(pieces)
  expect ends.holds(edited())
}

test "after the limit rises, changes go whole" {
  var ends = Ends.holding_zeros(500)
  ends.set_limits(1200)
  packets = ends.publish(edited())
  expect packets == [edit_update()] and packets[0].size == 1169
  ends.deliver(packets)
  expect ends.holds(edited())
}

test "a connection can be given its first limit, and the sender's others go on without one" {
  var ends = Ends.without_limit(), other = Peer()
  ends.sender.publish(zeros(4096))
  ends.round_trip()
  ends.sender.acknowledge(edit other, ends.receiver.acknowledgment())

  ends.set_limits(500)
  pieces = ends.publish(edited())
  expect pieces.size == 3 and pieces == plain_pieces(edit_update(), 500)
  ends.deliver(pieces)
  expect ends.holds(edited())
  expect other.limit is none and ends.sender.packets_for(edit other, 16) == [edit_update()]
}

test "an unfinished update starts over in smaller pieces when the limit falls" {
  var ends = Ends()
  _ = ends.publish(zeros(131_072))
  ends.set_limits(576)
  for _ in 0..16 { ends.round_trip() }
  expect ends.holds(zeros(131_072)) and ends.packets().is_empty()
}

test "a late piece still completes an update that has started over" {
  var ends = Ends()
  lost = ends.send_world_but_two()
  ends.set_limits(576)
  ends.round_trip()
  ends.deliver(lost)
  ends.acknowledge()
  expect ends.holds(world(1)) and ends.packets().is_empty()
}

test "only the lost pieces are sent again, unless a call finds the limit lower" {
  var ends = Ends()
  pieces = ends.publish(zeros(4096))
  ends.deliver([pieces[0], pieces[2]])
  ends.acknowledge()
  for limit in each([1200][..], [1500][..], [64, 1200][..]) { ends.set_limits(limit) }

  packets = ends.packets()
  expect packets == [pieces[1], pieces[3]]
  ends.deliver(packets)
  expect ends.holds(zeros(4096))
}

test "an unfinished update goes as one packet for as long as it fits the limit" {
  var ends = Ends.holding_zeros(500)
  pieces = ends.publish(edited())
  ends.deliver(pieces[..1])
  ends.acknowledge()
  ends.set_limits(1169)
  for _ in 0..2 { expect ends.packets() == [edit_update()] }
  ends.set_limits(1168)
  expect ends.packets() == pieces[1..]
}

test "a change of limit copies neither the unfinished update nor the one that waits" {
  var ends = Ends()
  for tick in 1..=2 { _ = ends.publish(world(tick), allowance: 1) }
  ends.set_limits(each(500, 1500))
  expect sim.bytes_allocated(() => _ = ends.packets(1)) < 10_000
}

test "after the limit rises, a new update with fewer pieces takes the unfinished one's place" {
  var ends = Ends(limit: 64)
  _ = ends.publish(world(1))
  ends.set_limits(1200)
  ends.sender.publish(world(2))
  for _ in 0..8 { ends.round_trip() }
  expect ends.holds(world(2)) and ends.packets().is_empty()
}

test "a small update takes the place of one that has started over" {
  var ends = Ends()
  _ = ends.publish(world(1), allowance: 1)
  ends.set_limits(500)
  ends.sender.publish(noise(3000, 1))
  for _ in 0..7 { ends.round_trip(allowance: 1) }
  expect ends.holds(noise(3000, 1)) and ends.packets().is_empty()
}

test "a late piece of the old size doesn't let a new update push out the one being repaired" {
  var ends = Ends()
  large = ends.publish(List.filled(3000, u8(1)))
  ends.deliver(large[..1])
  ends.acknowledge()
  ends.peer.set_limit(500)
  small = ends.packets()
  expect large.size == 3 and small.size == 7
  ends.deliver(small[..6])
  ends.acknowledge()

  for n in 2..=8 {
    state = List.filled(3000, u8(n))
    first = plain_pieces(plain_update(7, n, 0, state, state), 500, is_kept: false)[0]
    expect ends.publish(state).has(first)
    if n == 8 { ends.deliver([large[1]]) }
    ends.deliver([first])
    ends.acknowledge()
  }

  expect ends.receiver.receive(small[6]) == :applied
  expect ends.receiver.sequence == 1 and ends.holds(List.filled(3000, u8(1)))
}

test "a late piece from an earlier Peer doesn't keep the next one's update from being repaired" {
  var ends = Ends(limit: 64)
  late = ends.publish(noise(3000, 1), allowance: 1)
  ends.peer = Peer.with_limit(1200)
  pieces = ends.packets()
  ends.deliver([pieces[0], late[0], pieces[1]])
  for n in 2..=20 {
    state = noise(3000, n)
    ends.deliver(plain_pieces(plain_update(7, n, 0, state, state), 1200, is_kept: false)[..1])
  }

  ends.acknowledge()
  expect ends.packets() == [pieces[2]]
  expect ends.receiver.receive(pieces[2]) == :applied
}
