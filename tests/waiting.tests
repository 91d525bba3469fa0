// A snapshot that has to wait should cost the sender nothing, whatever made it a snapshot.

import changedbytes { Peer, Receiver, Sender, Stream }
import random
import sim
import ./fields { numbers_in }

test "a call that sends none of the newest snapshot only needs memory for its packets" {
  var rng = random.new(each(0..20))
  stream = Stream { id: 1, history: 1 + rng.below(8) }
  var sender = Sender(stream), peer = Peer.with_limit(1200)
  var receiver = Receiver.with_limit(stream, 1200)
  var size = 60_000, sizes = List<Int>(), waits = 0

  for tick in 1..=400 {
    match rng.below(100) {
      0 => receiver = Receiver.with_limit(stream, 1200)
      1..=2 => peer.set_limit(600 + rng.below(900))
      3..=12 => size = 40_000 + rng.below(40_000)
      else => {}
    }

    if tick == 1 or rng.below(3) > 0 {
      sender.publish(List.filled(size, u8.wrap(tick)))
      sizes.push(size)
    }

    sender.acknowledge(edit peer, receiver.acknowledgment())
    has_base = receiver.sequence is some(held)
      and sizes.size - held < stream.history
      and sizes[held - 1] == sizes.last()

    var packets = List<List<u8>>()
    asked = sim.bytes_allocated(() => packets = sender.packets_for(edit peer, 1 + rng.below(8)))
    if not has_base and packets.all(packet => numbers_in(packet, 1).0[0] < sizes.size) {
      expect asked <= 2 * packets.sum(packet => packet.size) + 2000
      waits += 1
    }

    for packet in packets {
      if rng.below(10) > 0 { receiver.receive(packet) }
    }
  }

  expect waits >= 100
}
