import ./plain { noise, plain_changes }

const stream = Stream { id: 7, history: 4 }

fn acknowledgment_of(sequence: Sequence?, id: u32 = 7) -> List<u8> {
  wire.write_acknowledgment(Acknowledgment { stream: id, sequence })
}

fn Sender.packet_for(self, peer: Peer) -> List<u8> {
  @update_for(peer) else panic("there's no update to send")
}

fn Sender.base_for(self, peer: Peer) -> Sequence? {
  packet = @packet_for(peer)
  wire.read_update(packet).header.base
}

// States with nearby numbers differ in two bytes.
fn state_number(n: Int) -> List<u8> {
  var state = noise(100, 1)
  state[n % 100] ^= u8(1 + n / 100)
  state
}

fn sender_at(sequence: Int, settings: Stream = stream) -> Sender {
  var sender = Sender(settings)
  for n in 1..=sequence { sender.publish(state_number(n)) }
  sender
}

test "there's nothing to send before the first state, or once the newest is acknowledged" {
  var peer = Peer()
  expect sender_at(0).update_for(peer) is none
  sender = sender_at(2)
  sender.acknowledge(edit peer, acknowledgment_of(2))
  expect sender.update_for(peer) is none
}

test "each receiver's base is the newest snapshot that it acknowledged" {
  sender = sender_at(4)
  var ann = Peer(), bo = Peer()
  sender.acknowledge(edit ann, acknowledgment_of(3))
  sender.acknowledge(edit ann, acknowledgment_of(2))
  sender.acknowledge(edit bo, acknowledgment_of(1))
  expect sender.base_for(ann) == 3 and sender.base_for(bo) == 1
  expect sender.base_for(Peer()) is none
}

test "an acknowledgment that's older than the history gets a full snapshot" {
  sender = sender_at(9)
  var peer = Peer()
  sender.acknowledge(edit peer, acknowledgment_of(5))
  expect sender.base_for(peer) is none
  sender.acknowledge(edit peer, acknowledgment_of(6))
  expect sender.base_for(peer) == 6
}

test "a new size gets a full snapshot" {
  var sender = sender_at(1), peer = Peer()
  sender.acknowledge(edit peer, acknowledgment_of(1))
  sender.publish(state_number(1) + [0])
  expect sender.base_for(peer) is none
}

// At 128, the age takes a second byte.
test "the smaller packet is sent, and the full snapshot in a tie" {
  age = each(1, 127, 128)
  changed = each(78..=88)
  base = List.filled(100, u8(0))
  state = List.filled_by(100, i => if i < changed { u8(1) } else { u8(0) })

  var sender = Sender(Stream { id: 7, history: 200 }), peer = Peer()
  sender.publish(base)
  sender.acknowledge(edit peer, acknowledgment_of(1))
  for _ in 0..age { sender.publish(state) }

  header_size = if age + 1 < 128 { 10 } else { 11 }
  full_size = header_size + 100
  changes_size = header_size + (if age < 128 { 1 } else { 2 }) + plain_changes(base, state).size
  expect sender.packet_for(peer).size == min(full_size, changes_size)
  expect (sender.base_for(peer) is none) == (full_size <= changes_size)
}

test "an acknowledgment of something else is refused" {
  sender = sender_at(2)
  var peer = Peer()
  expect sender.acknowledge(edit peer, acknowledgment_of(3)) fails :never_published
  expect sender.acknowledge(edit peer, acknowledgment_of(1, id: 8)) fails :other_stream
  expect sender.acknowledge(edit peer, sender.packet_for(Peer())) fails :malformed
  expect peer == Peer()
}

test "what a peer acknowledged to one sender means nothing to the next" {
  var peer = Peer()
  sender_at(2).acknowledge(edit peer, acknowledgment_of(2))
  expect sender_at(each(1, 2, 3), Stream { id: 8 }).base_for(peer) is none
}
