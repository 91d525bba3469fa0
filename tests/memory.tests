// A test can't see how much memory an end holds, but it can see when one asks for more. An end that
// takes a large state without asking must have had that much lying unused.

import changedbytes { Peer, Receiver, Sender, Stream }
import sim

data Ends { sender: Sender, peer: Peer, receiver: Receiver }

// The bytes that each end asked the heap for.
data Asked { by_sender: Int, by_receiver: Int }

fn Ends.new(history: Int) -> Ends {
  stream = Stream { id: 1, history }
  Ends { sender: Sender(stream), peer: Peer(), receiver: Receiver(stream) }
}

// Sends a state in which every byte is new.
fn Ends.send_fresh(edit self, size: Int) -> Asked {
  @send(List.filled(size, u8.wrap(@sender.sequence else 0)))
}

fn Ends.send(edit self, state: [u8]) -> Asked {
  by_sender = sim.bytes_allocated(() => @sender.publish(state))
  packet = @sender.update_for(@peer) else panic("there's no update to send")
  by_receiver = sim.bytes_allocated(() => @receiver.receive(packet))
  expect @receiver.state() == state
  @sender.acknowledge(edit @peer, @receiver.acknowledgment())
  Asked { by_sender, by_receiver }
}

test "a large state's memory isn't kept for the small states after it" {
  var ends = Ends(4)
  for _ in 0..6 {
    asked = ends.send_fresh(20_000)
    expect asked.by_sender >= 20_000 and asked.by_receiver >= 20_000
    for _ in 0..10 { _ = ends.send_fresh(100) }
  }
}
