// While one update is being repaired, a newer one goes out beside it, takes its place or waits. A
// snapshot that has to wait should cost the sender nothing, whatever made it a snapshot.

import changedbytes { Peer, Receiver, Sender, Stream }
import random
import sim
import ./ends { Ends, world, zeros }
import ./fields { numbers_in, outline_of }
import ./plain { noise }

// The receiver holds the world's first state, and has acknowledged one piece of the second.
fn Ends.repairing_second_state() -> Ends {
  var ends = Ends()
  ends.deliver(ends.publish(world(1), allowance: 200))
  ends.acknowledge()
  ends.deliver(ends.publish(world(2))[..1])
  ends.acknowledge()
  ends
}

// Runs some ticks with nothing lost. Returns the tick and the number of each state that's applied.
fn Ends.applied_in(edit self, ticks: Int) -> List<(Int, Int)> {
  var applied = List<(Int, Int)>()
  for tick in 1..=ticks {
    if @round_trip() { applied.push((tick, @receiver.sequence else never)) }
  }

  applied
}

test "an update that fits half the allowance goes out at once, beside the repair" {
  var ends = Ends.repairing_second_state()
  allowance = each(5, 6, 16)
  packets = ends.publish(world(3), allowance)
  expect packets.size == if allowance == 5 { 2 } else { 5 }
  ends.deliver(packets)
  expect ends.holds(world(if allowance == 5 { 2 } else { 3 }))
}

test "an update that isn't known to need repairs takes at most one packet beside the newest" {
  var ends = Ends()
  ends.deliver(ends.publish(world(1), allowance: 200))
  ends.acknowledge()
  _ = ends.publish(world(2))
  third = ends.publish(world(3))
  expect third.size == 3

  ends.deliver(third[..1])
  ends.acknowledge()
  expect ends.publish(world(4)).size == 4
}

test "an update that fits one packet goes out in every call, even with an allowance of 1" {
  var ends = Ends.repairing_second_state()
  packets = ends.publish(world(1), allowance: 1)
  expect ends.packets(1) == packets
  ends.deliver(packets)
  expect ends.receiver.sequence == 3 and ends.holds(world(1))
}

test "a small update takes the place of one that has far to go" {
  var ends = Ends()
  _ = ends.publish(world(1), allowance: 1)
  ends.sender.publish(noise(3000, 1))
  for _ in 0..3 { ends.round_trip(allowance: 1) }
  expect ends.holds(noise(3000, 1)) and ends.packets().is_empty()
}

test "a small update takes the place of one that has started over" {
  var ends = Ends()
  _ = ends.publish(world(1), allowance: 1)
  ends.set_limits(500)
  ends.sender.publish(noise(3000, 1))
  for _ in 0..7 { ends.round_trip(allowance: 1) }
  expect ends.holds(noise(3000, 1)) and ends.packets().is_empty()
}

test "after the limit rises, a new update with fewer pieces takes the unfinished one's place" {
  var ends = Ends(limit: 64)
  _ = ends.publish(world(1))
  ends.set_limits(1200)
  ends.sender.publish(world(2))
  for _ in 0..8 { ends.round_trip() }
  expect ends.holds(world(2)) and ends.packets().is_empty()
}

test "an update in larger pieces only replaces one that has started over if it's under half" {
  var ends = Ends()
  _ = ends.publish(zeros(100_000), allowance: 1)
  ends.peer.set_limit(532)
  _ = ends.packets(1)
  ends.peer.set_limit(1200)

  (size, next) = each((49_490, (2, 0, 1168)), (49_491, (1, 1, 500)))
  expect ends.publish(zeros(size), allowance: 1).map(outline_of) == [next]
}

test "large updates wait for as long as acknowledgments are lost" {
  var ends = Ends()
  for tick in 1..=20 { ends.deliver(ends.publish(List.filled(131_072, u8(tick)))) }
  expect ends.receiver.sequence == 1
  ends.acknowledge()
  expect ends.applied_in(8) == [(8, 20)]
}

test "a large update from before an outage is finished before a smaller one" {
  var ends = Ends()
  ends.sender.publish(zeros(1_048_576))
  for _ in 0..60 { ends.round_trip(lost: 16) }
  ends.sender.publish(zeros(20_000))
  expect ends.applied_in(59) == [(57, 1), (59, 2)]
}

test "a snapshot that a late request started is finished, though changes would now do" {
  var ends = Ends(), state = zeros(1_048_576)
  request = ends.receiver.acknowledgment()
  ends.sender.publish(state)
  expect ends.applied_in(58) == [(57, 1)]

  is_delivered = each(false, true)
  if is_delivered { ends.sender.acknowledge(edit ends.peer, request) }
  state[0] = 1
  ends.sender.publish(state)
  expect ends.applied_in(57) == [(if is_delivered { 57 } else { 1 }, 2)]
}

test "an update that has to wait isn't made again in every call" {
  var ends = Ends()
  for tick in 1..=2 { _ = ends.publish(world(tick), allowance: 1) }
  expect sim.bytes_allocated(() => _ = ends.packets(1)) < 10_000
}

test "a call that carries on with a first snapshot doesn't copy a state that's just published" {
  var ends = Ends()
  _ = ends.publish(world(1), allowance: 1)
  ends.sender.publish(world(2))
  expect sim.bytes_allocated(() => _ = ends.packets(1)) < 10_000
}

test "a call that sends none of the newest snapshot only needs memory for its packets" {
  var rng = random.new(each(0..20))
  stream = Stream { id: 1, history: 1 + rng.below(8) }
  var sender = Sender(stream), peer = Peer.with_limit(1200)
  var receiver = Receiver.with_limit(stream, 1200)
  var size = 60_000, sizes = List<Int>(), waits = 0

  for tick in 1..=400 {
    match rng.below(100) {
      0 => receiver = Receiver.with_limit(stream, 1200)
      1..=2 => peer.set_limit(600 + rng.below(900))
      3..=12 => size = 40_000 + rng.below(40_000)
      else => {}
    }

    if tick == 1 or rng.below(3) > 0 {
      sender.publish(List.filled(size, u8.wrap(tick)))
      sizes.push(size)
    }

    sender.acknowledge(edit peer, receiver.acknowledgment())
    has_base = receiver.sequence is some(held)
      and sizes.size - held < stream.history
      and sizes[held - 1] == sizes.last()

    var packets = List<List<u8>>()
    asked = sim.bytes_allocated(() => packets = sender.packets_for(edit peer, 1 + rng.below(8)))
    if not has_base and packets.all(packet => numbers_in(packet, 1).0[0] < sizes.size) {
      expect asked <= 2 * packets.sum(packet => packet.size) + 2000
      waits += 1
    }

    for packet in packets {
      if rng.below(10) > 0 { receiver.receive(packet) }
    }
  }

  expect waits >= 100
}
