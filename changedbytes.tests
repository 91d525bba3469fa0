import ./tests/plain { disturbed, noise, plain_changes, plain_update }

const stream = Stream { id: 7, history: 4 }

fn acknowledgment_of(sequence: Sequence?, id: u32 = 7) -> List<u8> {
  wire.write_acknowledgment(Acknowledgment { stream: id, sequence })
}

fn Sender.packet_for(self, peer: Peer) -> List<u8> {
  @update_for(peer) else panic("there's no update to send")
}

fn Sender.base_for(self, peer: Peer) -> Sequence? {
  packet = @packet_for(peer)
  wire.read_update(packet).header.base
}

// States with nearby numbers differ in two bytes.
fn state_number(n: Int) -> List<u8> {
  var state = noise(100, 1)
  state[n % 100] ^= u8(1 + n / 100)
  state
}

fn sender_at(sequence: Int, settings: Stream = stream) -> Sender {
  var sender = Sender(settings)
  for n in 1..=sequence { sender.publish(state_number(n)) }
  sender
}

test "there's nothing to send before the first state, or once the newest is acknowledged" {
  var peer = Peer()
  expect sender_at(0).update_for(peer) is none
  sender = sender_at(2)
  sender.acknowledge(edit peer, acknowledgment_of(2))
  expect sender.update_for(peer) is none
}

test "each receiver's base is the newest snapshot that it acknowledged" {
  sender = sender_at(4)
  var ann = Peer(), bo = Peer()
  sender.acknowledge(edit ann, acknowledgment_of(3))
  sender.acknowledge(edit ann, acknowledgment_of(2))
  sender.acknowledge(edit bo, acknowledgment_of(1))
  expect sender.base_for(ann) == 3 and sender.base_for(bo) == 1
  expect sender.base_for(Peer()) is none
}

test "a late acknowledgment is only believed while there's no newer state to send" {
  var sender = sender_at(3), peer = Peer()
  for sequence in [3, 2] { sender.acknowledge(edit peer, acknowledgment_of(sequence)) }
  expect sender.base_for(peer) == 2

  var reassured = copy peer
  sender.acknowledge(edit reassured, acknowledgment_of(3))
  expect sender.update_for(reassured) is none

  sender.publish(state_number(4))
  expect sender.base_for(peer) == 3
}

test "an acknowledgment that's older than the history gets a full snapshot" {
  sender = sender_at(9)
  var peer = Peer()
  sender.acknowledge(edit peer, acknowledgment_of(5))
  expect sender.base_for(peer) is none
  sender.acknowledge(edit peer, acknowledgment_of(6))
  expect sender.base_for(peer) == 6
}

test "a new size gets a full snapshot" {
  var sender = sender_at(1), peer = Peer()
  sender.acknowledge(edit peer, acknowledgment_of(1))
  sender.publish(state_number(1) + [0])
  expect sender.base_for(peer) is none
}

// At 128, the age takes a second byte.
test "the smaller packet is sent, and the full snapshot in a tie" {
  age = each(1, 127, 128)
  changed = each(78..=88)
  base = List.filled(100, u8(0))
  state = List.filled_by(100, i => if i < changed { u8(1) } else { u8(0) })

  var sender = Sender(Stream { id: 7, history: 200 }), peer = Peer()
  sender.publish(base)
  sender.acknowledge(edit peer, acknowledgment_of(1))
  for _ in 0..age { sender.publish(state) }

  header_size = if age + 1 < 128 { 10 } else { 11 }
  full_size = header_size + 100
  changes_size = header_size + (if age < 128 { 1 } else { 2 }) + plain_changes(base, state).size
  expect sender.packet_for(peer).size == min(full_size, changes_size)
  expect (sender.base_for(peer) is none) == (full_size <= changes_size)
}

test "acknowledgments count on both sides of each step in their size" {
  var sender = Sender(stream), peer = Peer(), receiver = Receiver(stream)
  for sequence in 1..=16_385 {
    sender.publish([])
    if sequence.bit_width() == (sequence + 2).bit_width() and sequence % 128 > 1 { continue }
    expect exchange(sender, edit peer, edit receiver) == :applied
    expect sender.update_for(peer) is none
  }
}

test "an acknowledgment of something else is refused" {
  sender = sender_at(2)
  var peer = Peer()
  expect sender.acknowledge(edit peer, acknowledgment_of(3)) fails :never_published
  expect sender_at(0).acknowledge(edit peer, acknowledgment_of(1)) fails :never_published
  expect sender.acknowledge(edit peer, acknowledgment_of(1, id: 8)) fails :other_stream
  expect sender.acknowledge(edit peer, sender.packet_for(Peer())) fails :malformed
  expect peer == Peer()
}

test "what a peer acknowledged to one sender means nothing to the next" {
  var peer = Peer()
  sender_at(2).acknowledge(edit peer, acknowledgment_of(2))
  expect sender_at(each(1, 2, 3), Stream { id: 8 }).base_for(peer) is none
}

fn Receiver.holds(self, expected: [u8]) -> Bool { @state() is some(state) and state == expected }

// One round trip, with nothing lost.
fn exchange(sender: Sender, edit peer: Peer, edit receiver: Receiver) -> Outcome {
  outcome = receiver.receive(sender.packet_for(peer))
  sender.acknowledge(edit peer, receiver.acknowledgment())
  outcome
}

test "a receiver follows states that change, grow, shrink and empty" {
  var sender = Sender(Stream { id: 7, history: each(1, 2, 4) })
  var peer = Peer(), receiver = Receiver(sender.stream)
  expect receiver.state() is none
  for n, size in [50, 50, 50, 2100, 2100, 2100, 30, 30, 30, 30, 0, 0, 1, 1] {
    state = disturbed(noise(size, 1), 5, n)
    sender.publish(state)
    expect exchange(sender, edit peer, edit receiver) == :applied
    expect receiver.holds(state) and receiver.sequence == n + 1
  }
}

test "publishing the same bytes again makes a new state, with just a header and empty masks" {
  var sender = Sender(Stream { id: 7 }), peer = Peer(), receiver = Receiver(sender.stream)
  state = List.filled(65_536, u8(0))
  sender.publish(state)
  _ = exchange(sender, edit peer, edit receiver)

  sender.publish(state)
  packets = sender.packets_for(edit peer, 16)
  expect packets.size == 1 and packets[0].size == 523
  expect receiver.receive(packets[0]) == :applied and receiver.sequence == 2
}

test "late and repeated updates are ignored" {
  var sender = sender_at(1), peer = Peer(), receiver = Receiver(stream)
  first = sender.packet_for(peer)
  _ = exchange(sender, edit peer, edit receiver)
  sender.publish(state_number(2))
  second = sender.packet_for(peer)
  sender.publish(state_number(3))
  third = sender.packet_for(peer)

  expect receiver.receive(third) == :applied
  for packet in [first, second, third] { expect receiver.receive(packet) == :stale }
  expect receiver.holds(state_number(3)) and receiver.sequence == 3
}

test "a receiver that lacks the base asks for a full snapshot" {
  var sender = sender_at(1), peer = Peer(), receiver = Receiver(stream)
  oldest = sender.packet_for(peer)
  sender.publish(state_number(2))
  _ = exchange(sender, edit peer, edit receiver)

  // It restarts, and may first be reached by a packet that was meant for its earlier self.
  receiver = Receiver(stream)
  if each(false, true) { receiver.receive(oldest) }
  sender.publish(state_number(3))
  expect exchange(sender, edit peer, edit receiver) == :missing_base
  expect exchange(sender, edit peer, edit receiver) == :applied
  expect receiver.holds(state_number(3))

  sender.publish(state_number(4))
  expect sender.base_for(peer) == 3
}

test "a sender falls quiet after a damaged header has made a receiver ask for a snapshot" {
  var peer = Peer(), receiver = Receiver(stream)
  sender = sender_at(2)
  _ = exchange(sender, edit peer, edit receiver)
  expect receiver.receive(plain_update(7, 66, 1, [], [])) == :missing_base
  sender.acknowledge(edit peer, receiver.acknowledgment())

  expect exchange(sender, edit peer, edit receiver) == :stale
  expect sender.update_for(peer) is none and receiver.holds(state_number(2))
}

test "an update from another stream is refused" {
  var receiver = Receiver(stream)
  expect receiver.receive(sender_at(1, Stream { id: 8 }).packet_for(Peer())) fails :other_stream
  expect receiver.state() is none
}

test "changes against the wrong base are refused, even if a stream's id was reused" {
  var receiver = Receiver(stream), other = Sender(stream), peer = Peer()
  other.publish(state_number(50))
  receiver.receive(other.packet_for(Peer()))

  sender = sender_at(2)
  sender.acknowledge(edit peer, receiver.acknowledgment())
  expect receiver.receive(sender.packet_for(peer)) fails :bad_checksum
  expect receiver.holds(state_number(50))
}

test "no update is applied with a bit flipped or its end cut off" {
  var sender = sender_at(1), peer = Peer(), receiver = Receiver(stream)
  _ = exchange(sender, edit peer, edit receiver)
  sender.publish(state_number(2))
  packet = sender.packet_for(each(peer, Peer()))

  var damaged = List.filled_by(packet.size, size => copy packet[..size])
  for bit in 0..8 * packet.size {
    var flipped = copy packet
    flipped[bit / 8] ^= u8(1) << (bit % 8)
    damaged.push(flipped)
  }

  for bad in damaged {
    _ = receiver.receive(bad) catch _ { continue }
  }

  expect receiver.sequence == 1 and receiver.holds(state_number(1))
  expect receiver.receive(packet) == :applied and receiver.holds(state_number(2))
}

// These four bytes bring a CRC's register to 0, where more zeros would leave it.
test "a snapshot of -1 and then zeros is refused with zeros cut off or added" {
  var sender = Sender(stream), receiver = Receiver(stream)
  sender.publish([0xff, 0xff, 0xff, 0xff, 0, 0, 0, 0])
  packet = sender.packet_for(Peer())
  expect receiver.receive(packet[..packet.size - each(1..=4)]) fails :bad_checksum
  expect receiver.receive(packet + [0]) fails :bad_checksum
}

test "a receiver takes the largest sequence numbers" {
  var receiver = Receiver(stream)
  last = Int.max_value()
  receiver.receive(plain_update(7, last - 2, 0, state_number(1), state_number(1)))
  for n in [2, 3] {
    changes = plain_changes(state_number(1), state_number(n))
    receiver.receive(plain_update(7, last - 3 + n, n - 1, state_number(n), changes))
    expect receiver.holds(state_number(n)) and receiver.sequence == last - 3 + n
  }
}

// The checksum is right for the state's own bytes. The larger state is patched in place.
test "a change just past the end is refused, and leaves the state as it was" {
  base = noise(each(1001, 16_385), 1)
  var receiver = Receiver(stream)
  receiver.receive(plain_update(7, 1, 0, base, base))
  changes = plain_changes(base + [0], base + [1])
  expect receiver.receive(plain_update(7, 2, 1, base, changes)) fails :malformed
  expect receiver.holds(base) and receiver.sequence == 1
}
