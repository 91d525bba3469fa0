// Both ends of one connection, for tests that carry its packets by hand. It panics if a packet is
// over its end's limit, or a call is over its allowance.

import changedbytes { Allowance, PacketLimit, Peer, Receiver, Sender, Stream }

pub data Ends { sender: Sender, peer: Peer, receiver: Receiver }

pub fn Ends.new(limit: PacketLimit = 1200, history: Int = 32, id: u32 = 7) -> Ends {
  stream = Stream { id, history }
  receiver = Receiver.with_limit(stream, limit)
  Ends { sender: Sender(stream), peer: Peer.with_limit(limit), receiver }
}

pub fn Ends.without_limit(history: Int = 32) -> Ends {
  stream = Stream { id: 7, history }
  Ends { sender: Sender(stream), peer: Peer(), receiver: Receiver(stream) }
}

pub fn Ends.set_limits(edit self, limit: Int) {
  @peer.set_limit(limit)
  @receiver.set_limit(limit)
}

pub fn Ends.packets(edit self, allowance: Allowance = 16) -> List<List<u8>> {
  packets = @sender.packets_for(edit @peer, allowance)
  if packets.size > allowance { panic("a call is over its allowance") }
  for packet in packets { check_size(packet, @peer.limit) }
  packets
}

// Returns the next call's packets too.
pub fn Ends.publish(edit self, state: [u8], allowance: Allowance = 16) -> List<List<u8>> {
  @sender.publish(state)
  @packets(allowance)
}

pub fn Ends.deliver(edit self, packets: [List<u8>]) {
  for packet in packets { @receiver.receive(packet) }
}

pub fn Ends.acknowledge(edit self) {
  acknowledgment = @receiver.acknowledgment()
  check_size(acknowledgment, @receiver.limit)
  @sender.acknowledge(edit @peer, acknowledgment)
}

// The first `lost` packets don't arrive. Returns whether a state was applied.
pub fn Ends.round_trip(edit self, allowance: Allowance = 16, lost: Size = 0) -> ignorable Bool {
  held = @receiver.sequence
  @deliver(@packets(allowance)[lost..])
  @acknowledge()
  @receiver.sequence != held
}

pub fn Ends.holds(self, state: [u8]) -> Bool { @receiver.state() == state }

fn check_size(packet: [u8], limit: PacketLimit?) {
  if limit is some(most) and packet.size > most { panic("a packet is over its limit") }
}

pub fn zeros(size: Int) -> List<u8> { List.filled(size, u8(0)) }

// At a limit of 1,200, its snapshot takes 113 pieces, and the changes between two ticks take 3.
pub fn world(tick: Int) -> List<u8> {
  var state = zeros(131_072)
  for at in 0..state.size by 256 { state[at] = u8.wrap(tick) }
  state
}

// Loses two of the world's pieces, and acknowledges the rest. Returns the two.
pub fn Ends.send_world_but_two(edit self) -> List<List<u8>> {
  pieces = @publish(world(1), allowance: 200)
  if pieces.size != 113 or Set.of(pieces).size != 113 { panic("the world isn't in 113 pieces") }
  for index, piece in pieces {
    if index is 4 | 76 { continue }
    if @receiver.receive(piece) != :incomplete { panic("a piece wasn't gathered") }
  }

  @acknowledge()
  [pieces[4], pieces[76]]
}
