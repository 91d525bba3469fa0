// The rules that take both ends, proved on the real calls. `published` stands for every state that
// the sender has ever been given, in order.
//
// A new sender and receiver agree with an empty list, and each call keeps that so. Since a packet
// stays genuine as the list grows, that covers any run in which packets are lost, repeated or late.

part of changedbytes

type States = List<List<u8>>

spec fn has_published(sender: Sender, published: [List<u8>]) -> Bool {
  (sender.sequence else 0) == published.size and every n in 1..published.size + 1 {
    sender.snapshot(n) is none or sender.snapshot(n) == published[n - 1]
  }
}

// Each state that the receiver keeps is the one that was published with its number.
spec fn holds_only(receiver: Receiver, published: [List<u8>]) -> Bool {
  (receiver.sequence else 0) <= published.size and every n: Sequence {
    receiver.snapshot(n) is none
      or (n <= published.size and receiver.snapshot(n) == published[n - 1])
  }
}

spec fn knows_only(peer: Peer, sender: Sender) -> Bool {
  (peer.acknowledged(sender.stream) else 0) <= (sender.sequence else 0)
}

// It's an undamaged update to a state that was published.
spec fn is_genuine(packet: [u8], stream: Stream, published: [List<u8>]) -> Bool {
  sent = wire.try_read_update(packet) else return false
  if sent.header.stream != stream.id or sent.header.sequence > published.size { return false }
  state = published[sent.header.sequence - 1]
  if not sent.is_of(state) { return false }
  base = sent.header.base else return sent.body == state
  published[base - 1].size == state.size
    and sent.body == encoding.changes_between(published[base - 1], state)
}

internal fn start(stream: Stream) -> (Sender, Peer, Receiver) {
  claim are_paired(result.0, result.1, result.2, [])

  (Sender(stream), Peer(), Receiver(stream))
}

internal fn publish(edit sender: Sender, state: List<u8>, published: ProofOnly<States>) {
  proved require has_published(sender, published)
  claim has_published(sender, published + [state])

  sender.publish(state)
}

internal proof fn publishing_spoils_nothing(
  receiver: Receiver,
  packet: [u8],
  published: States,
  state: List<u8>,
) {
  claim if holds_only(receiver, published) { holds_only(receiver, published + [state]) }
  claim if is_genuine(packet, receiver.stream, published) {
    is_genuine(packet, receiver.stream, published + [state])
  }
}

// Whatever the peer has been told, its update is genuine.
internal fn send(sender: Sender, peer: Peer, published: ProofOnly<States>) -> List<u8>? {
  proved require has_published(sender, published)
  claim if result is some(packet) { is_genuine(packet, sender.stream, published) }

  sender.update_for(peer)
}

// Rule 1. A genuine update is never refused, and the receiver then has a state that was published,
// byte for byte.
internal fn deliver(edit receiver: Receiver, packet: [u8], published: ProofOnly<States>) -> Outcome
    fails Refusal {
  proved require holds_only(receiver, published), is_genuine(packet, receiver.stream, published)
  claim succeeds and holds_only(receiver, published)
  claim if receiver.sequence is some(n) { receiver.state() == published[n - 1] }

  proof if wire.try_read_update(packet) is some(sent) and sent.header.base is some(base) {
    encoding.changes_rebuild_state(published[base - 1], published[sent.header.sequence - 1])
  }

  receiver.receive(packet)
}

// No packet at all can make a peer know of a state that wasn't published.
internal fn hear(sender: Sender, edit peer: Peer, packet: [u8]) fails Refusal {
  claim if knows_only(old peer, sender) { knows_only(peer, sender) }

  sender.acknowledge(edit peer, packet)
}

// Rule 7. Whatever was lost, late or restarted before, two round trips bring a receiver to the
// newest state and leave the sender with nothing to send. Nothing new has to be published. This is
// for a peer with no limit, since no other may be given to `update_for`.
internal fn catch_up(
  sender: Sender,
  edit peer: Peer,
  edit receiver: Receiver,
  published: ProofOnly<States>,
) fails Refusal {
  proved require are_paired(sender, peer, receiver, published), published.size > 0
  claim succeeds and receiver.state() == published[published.size - 1]
  claim sender.update_for(peer) is none

  round_trip(sender, edit peer, edit receiver, published)
  round_trip(sender, edit peer, edit receiver, published)
}

// The next update will be a full snapshot, or start from the state that the receiver holds.
spec fn is_understood(sender: Sender, peer: Peer, receiver: Receiver) -> Bool {
  sender.start_for(peer) is none
    or (sender.start_for(peer) == receiver.sequence and not receiver.needs_snapshot)
}

spec fn are_paired(sender: Sender, peer: Peer, receiver: Receiver, published: [List<u8>]) -> Bool {
  has_published(sender, published)
    and holds_only(receiver, published)
    and receiver.stream == sender.stream
    and knows_only(peer, sender)
}

fn round_trip(
  sender: Sender,
  edit peer: Peer,
  edit receiver: Receiver,
  published: ProofOnly<States>,
) fails Refusal {
  proved require are_paired(sender, peer, receiver, published), published.size > 0
  claim succeeds and are_paired(sender, peer, receiver, published)
  claim is_understood(sender, peer, receiver)
  claim if is_understood(sender, old peer, old receiver) {
    receiver.sequence == sender.sequence and sender.start_for(peer) == sender.sequence
  }

  proof history.keeps_newest(receiver.snapshots)
  if sender.update_for(peer) is some(packet) {
    spec sent = wire.try_read_update(packet) else never
    proof if sent.header.base is some(base) {
      encoding.changes_rebuild_state(published[base - 1], published[sent.header.sequence - 1])
    }

    outcome = receiver.receive(packet)
    prove outcome == :missing_base or receiver.sequence == sender.sequence
  }

  sender.acknowledge(edit peer, receiver.acknowledgment())
}

// Rule 2, from the receiver's side: unless it restarts, it never lacks the base of an update.
//
// A new Peer expects nothing of it. Each call below keeps that, and every packet that's on its way,
// within what the receiver has held, however late those packets arrive.

// The receiver still has this snapshot, unless no newer update could start from it.
spec fn has_held(receiver: Receiver, sequence: Sequence?) -> Bool {
  n = sequence else return true
  receiver.snapshot(n) is not none or n <= (receiver.sequence else 0) - receiver.stream.history
}

spec fn expects_held(peer: Peer, receiver: Receiver) -> Bool {
  has_held(receiver, peer.acknowledged(receiver.stream)) and has_held(receiver, peer.last_heard)
}

spec fn names_held(acknowledgment: [u8], receiver: Receiver) -> Bool {
  wire.try_read_acknowledgment(acknowledgment) is not some(heard)
    or has_held(receiver, heard.sequence)
}

spec fn starts_from_held(update: [u8], receiver: Receiver) -> Bool {
  sent = wire.try_read_update(update) else return false
  base = sent.header.base else return true
  has_held(receiver, base) and sent.header.sequence - base < receiver.stream.history
}

internal fn connect(receiver: Receiver) -> Peer {
  claim expects_held(result, receiver)

  Peer()
}

internal fn acknowledge_held(receiver: Receiver) -> List<u8> {
  claim names_held(result, receiver)

  proof history.keeps_newest(receiver.snapshots)
  receiver.acknowledgment()
}

internal fn hear_held(sender: Sender, edit peer: Peer, packet: [u8], receiver: Receiver)
    fails Refusal {
  proved require receiver.stream == sender.stream
  proved require expects_held(peer, receiver), names_held(packet, receiver)
  claim expects_held(peer, receiver)

  sender.acknowledge(edit peer, packet)
}

internal fn send_from_held(sender: Sender, peer: Peer, receiver: Receiver) -> List<u8>? {
  proved require receiver.stream == sender.stream, expects_held(peer, receiver)
  claim if result is some(packet) { starts_from_held(packet, receiver) }

  sender.update_for(peer)
}

// The first claim is about any packet at all, and keeps the other terms true.
internal fn deliver_from_held(edit receiver: Receiver, packet: [u8]) -> Outcome fails Refusal {
  claim every n: Sequence { has_held(receiver, n) or not has_held(old receiver, n) }
  claim if succeeds and starts_from_held(packet, old receiver) { result != :missing_base }

  receiver.receive(packet)
}
