// Which limits an end can have, and what happens when one changes.

import changedbytes { Allowance, LimitOutOfRange, PacketLimit, Peer, Receiver }
import sim
import ./ends { Ends, world, zeros }
import ./fields { outline_of }
import ./plain { plain_changes, plain_pieces, plain_update }

// Its changes from 4,096 zeros take 1,169 bytes.
fn edited() -> List<u8> { List.filled(1000, u8(1)) + zeros(3096) }

fn edit_update() -> List<u8> {
  plain_update(7, 2, 1, edited(), plain_changes(zeros(4096), edited()))
}

fn Ends.holding_zeros(limit: PacketLimit) -> Ends {
  var ends = Ends(limit)
  ends.deliver(ends.publish(zeros(4096)))
  ends.acknowledge()
  ends
}

test "limits run from 64 to 65,507, and allowances from 1" {
  expect PacketLimit.of(63) is none and PacketLimit.of(65_508) is none
  expect PacketLimit.of(64) == 64 and PacketLimit.of(65_507) == 65_507
  expect Allowance.of(0) is none
  var ends = Ends(limit: 65_507)
  expect ends.publish(world(1), allowance: Int.max_value()).size == 3
}

test "either end's limit can be set to any in the range, and to no other number" {
  var ends = Ends()
  for limit in [63, 65_508, 0, -1, Int.min_value(), Int.max_value()] {
    expect ends.receiver.set_limit(limit) fails LimitOutOfRange { .. }
    expect ends.peer.set_limit(limit) fails LimitOutOfRange { .. }
    expect ends.peer.limit == 1200 and ends.receiver.limit == 1200
  }

  for limit in [64, 65_507] {
    ends.set_limits(limit)
    expect ends.peer.limit == limit and ends.receiver.limit == limit
  }
}

test "a receiver whose limit falls keeps its pieces, and reports fewer of them" {
  var ends = Ends()
  pieces = ends.publish(zeros(1_048_576), allowance: 1000)
  ends.deliver(pieces[1..])
  expect ends.receiver.acknowledgment().size > 64

  ends.receiver.set_limit(64)
  ends.acknowledge()
  expect ends.packets(1000) == [pieces[0]]
  expect ends.receiver.receive(pieces[0]) == :applied and ends.holds(zeros(1_048_576))
}

test "a receiver takes pieces once it's given its first limit" {
  var ends = Ends()
  ends.receiver = Receiver(ends.sender.stream)
  expect ends.receiver.set_limit(63) fails LimitOutOfRange { limit: 63 }
  for piece in ends.publish(zeros(4096)) { expect ends.receiver.receive(piece) fails :malformed }

  ends.receiver.set_limit(64)
  ends.round_trip()
  expect ends.holds(zeros(4096)) and ends.packets().is_empty()
}

test "after the limit falls, changes go in pieces" {
  var ends = Ends.holding_zeros(1200)
  ends.set_limits(500)
  pieces = ends.publish(edited())
  expect pieces.size == 3 and pieces == plain_pieces(edit_update(), 500)
  ends.deliver(pieces)
  expect ends.holds(edited())
}

test "after the limit rises, changes go whole" {
  var ends = Ends.holding_zeros(500)
  ends.set_limits(1200)
  packets = ends.publish(edited())
  expect packets == [edit_update()] and packets[0].size == 1169
  ends.deliver(packets)
  expect ends.holds(edited())
}

test "a connection can be given its first limit, and the sender's others go on without one" {
  var ends = Ends.without_limit(), other = Peer()
  ends.sender.publish(zeros(4096))
  ends.round_trip()
  ends.sender.acknowledge(edit other, ends.receiver.acknowledgment())

  ends.set_limits(500)
  pieces = ends.publish(edited())
  expect pieces.size == 3 and pieces == plain_pieces(edit_update(), 500)
  ends.deliver(pieces)
  expect ends.holds(edited())
  expect other.limit is none and ends.sender.packets_for(edit other, 16) == [edit_update()]
}

test "an unfinished update starts over in smaller pieces when the limit falls" {
  var ends = Ends()
  _ = ends.publish(zeros(131_072))
  ends.set_limits(576)
  for _ in 0..16 { ends.round_trip() }
  expect ends.holds(zeros(131_072)) and ends.packets().is_empty()
}

test "once an update has started over, a further fall cuts it for an eighth less" {
  var ends = Ends()
  ends.sender.publish(zeros(131_072))
  for (limit, index, size) in [(1200, 0, 1168), (1000, 0, 968), (999, 0, 843), (900, 1, 843)] {
    ends.peer.set_limit(limit)
    expect ends.packets(1).map(outline_of) == [(1, index, size)]
  }
}

test "a late piece still completes an update that has started over" {
  var ends = Ends()
  lost = ends.send_world_but_two()
  ends.set_limits(576)
  ends.round_trip()
  ends.deliver(lost)
  ends.acknowledge()
  expect ends.holds(world(1)) and ends.packets().is_empty()
}

test "pieces of the first size outlast seven falls in the limit, but not eight" {
  var ends = Ends()
  pieces = ends.publish(zeros(131_072), allowance: 200)
  expect pieces.size == 113
  ends.deliver(pieces[1..])
  ends.acknowledge()

  falls = each(7, 8)
  for limit in [1000, 850, 700, 600, 500, 400, 340, 280][..falls] {
    ends.peer.set_limit(limit)
    ends.round_trip()
  }

  expect ends.receiver.receive(pieces[0]) == if falls == 7 { :applied } else { :incomplete }
}

test "only the lost pieces are sent again, unless a call finds the limit lower" {
  var ends = Ends()
  pieces = ends.publish(zeros(4096))
  ends.deliver([pieces[0], pieces[2]])
  ends.acknowledge()
  for limit in each([1200][..], [1500][..], [64, 1200][..]) { ends.set_limits(limit) }

  packets = ends.packets()
  expect packets == [pieces[1], pieces[3]]
  ends.deliver(packets)
  expect ends.holds(zeros(4096))
}

test "an unfinished update goes as one packet for as long as it fits the limit" {
  var ends = Ends.holding_zeros(500)
  pieces = ends.publish(edited())
  ends.deliver(pieces[..1])
  ends.acknowledge()
  ends.set_limits(1169)
  for _ in 0..2 { expect ends.packets() == [edit_update()] }
  ends.set_limits(1168)
  expect ends.packets() == pieces[1..]
}

test "a change of limit copies neither the unfinished update nor the one that waits" {
  var ends = Ends()
  for tick in 1..=2 { _ = ends.publish(world(tick), allowance: 1) }
  ends.set_limits(each(500, 1500))
  expect sim.bytes_allocated(() => _ = ends.packets(1)) < 10_000
}
