// Sends every byte mask, every size of last page, and one very large block, as changes, and such a
// block in pieces. Then compares long generated runs with the plain version.

import changedbytes { PacketLimit, Peer, Receiver, Sender, Stream }
import ./compare { compare_with_plain }

fn send_changes(base: [u8], state: [u8], expected_body_size: Int) {
  stream = Stream { id: 1, history: 2 }
  var sender = Sender(stream), peer = Peer(), receiver = Receiver(stream)
  sender.publish(base)
  receiver.receive(sender.update_for(peer) else panic("there's no first update"))
  sender.acknowledge(edit peer, receiver.acknowledgment())

  sender.publish(state)
  packet = sender.update_for(peer) else panic("there's no second update")
  if packet.size != 11 + expected_body_size { panic("the update has {packet.size} bytes") }
  receiver.receive(packet)
  if not (receiver.state() is some(held) and held == state) { panic("the states differ") }
}

fn pattern(size: Int) -> List<u8> { List.filled_by(size, i => u8(i % 251)) }

fn send_every_mask() {
  base = pattern(65_536 * 16)
  state = List.filled_by(base.size, i => {
    if ((i / 16) >> (i % 16)) & 1 == 1 { ~base[i] } else { base[i] }
  })

  send_changes(base, state, base.size / 128 + 2 * 65_535 + base.size / 2)
}

fn send_first_and_last_bytes(size: Int) {
  base = pattern(size)
  var state = copy base
  state[0] = ~base[0]
  state[size - 1] = ~base[size - 1]
  send_changes(base, state, size.ceil_div(128) + 2 * 3)
}

// Half of some scattered bytes go back to what they were in the base, in a state of many spans.
fn send_reverted_bytes() {
  stream = Stream { id: 1, history: 8 }
  var sender = Sender(stream), peer = Peer(), receiver = Receiver(stream), state = pattern(16 << 20)
  for tick in 0..6 {
    for k in 0..50_000 {
      if k % 2 == 0 or k % 6 == tick { state[k * 331] ^= 1 }
    }

    sender.publish(state)
    receiver.receive(sender.update_for(peer) else panic("there's no update"))
    if not (receiver.state() is some(held) and held == state) { panic("the states differ") }
    if tick == 0 { sender.acknowledge(edit peer, receiver.acknowledgment()) }
  }
}

// Every twentieth packet is lost. Both ends get the later limit after the first round trip.
fn send_in_pieces(size: Int, first_limit: PacketLimit, later_limit: PacketLimit) {
  stream = Stream { id: 1, history: 1 }
  var sender = Sender(stream), peer = Peer.with_limit(first_limit)
  var receiver = Receiver.with_limit(stream, first_limit), limit = first_limit, sent = 0
  state = pattern(size)
  sender.publish(state)
  while receiver.sequence is none {
    packets = sender.packets_for(edit peer, 500)
    if packets.is_empty() { panic("the sender fell quiet") }
    for packet in packets {
      sent += 1
      if sent % 20 != 0 { receiver.receive(packet) }
    }

    reply = receiver.acknowledgment()
    if reply.size > limit or packets.any(packet => packet.size > limit) { panic("over the limit") }
    sender.acknowledge(edit peer, reply)

    limit = later_limit
    peer.set_limit(limit)
    receiver.set_limit(limit)
  }

  if receiver.state() != state[..] { panic("the states differ") }
  if sent > size / (min(first_limit, later_limit) - 32) * 3 / 2 { panic("it took {sent} packets") }
}

fn main() {
  send_every_mask()
  for size in 17..=3072 { send_first_and_last_bytes(size) }
  send_first_and_last_bytes((64 << 20) + 1001)
  send_reverted_bytes()
  for limit in [64, 1200, 65_507] { send_in_pieces(64 << 20, limit, limit) }
  send_in_pieces(64 << 20, 65_507, 64)
  send_in_pieces(64 << 20, 1200, 65_507)

  for seed in 0..1000 {
    compare_with_plain(seed, size: 33 * seed, history: 1 + seed % 9, ticks: 60)
  }

  for size in [20_000, 128 << 10, 300_001] {
    for history in [2, 5, 32] {
      compare_with_plain(size + history, size, history, ticks: 250)
    }
  }
}
