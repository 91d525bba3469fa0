// Rule 1 for updates in pieces, proved on the real calls as in laws.stet. A header names one
// update, byte for byte, so pieces that have the same header can only be joined into that one.
//
// New ends agree with an empty list, and each call keeps that so. That covers any run in which
// packets are lost, repeated or late, from any of a sender's connections, whatever their limits,
// and however those change.

part of changedbytes

// The only update that a sender writes with this header.
spec fn update_named(header: Header, published: [List<u8>]) -> [u8] {
  opaque

  if header.sequence > published.size { return [] }
  state = published[header.sequence - 1]
  fields = wire.header_fields(header)
  checksum = crc.crc32c_of(0, state + u64(min(state.size, 1 << 56)).le_bytes() + fields)
  base = header.base else return checksum.le_bytes() + fields + state
  if published[base - 1].size != state.size { return [] }
  checksum.le_bytes() + fields + encoding.changes_between(published[base - 1], state)
}

spec fn is_named_update(update: [u8], stream: Stream, published: [List<u8>]) -> Bool {
  is_genuine(update, stream, published)
    and wire.try_read_update(update) is some(sent)
    and update == update_named(sent.header, published)
}

// It's an undamaged update to a state that was published, or an undamaged piece of one.
spec fn is_genuine_packet(packet: [u8], stream: Stream, published: [List<u8>]) -> Bool {
  piece = wire.try_read_piece(packet) else return is_genuine(packet, stream, published)
  update = update_named(piece.cut.header, published)
  update.size <= Size.max_items()
    and is_genuine(update, stream, published)
    and wire.try_read_update(update) is some(sent)
    and sent.header == piece.cut.header
    and piece.is_of(update)
}

// Any repair that the peer has is genuine, and each later state will be new to it.
spec fn repairs_only(peer: Peer, stream: Stream, published: [List<u8>]) -> Bool {
  (peer.outbox.repair_update() is not some(repair) or is_named_update(repair, stream, published))
    and every n: Sequence { n <= published.size or peer.outbox.is_new(stream.id, n) }
}

// Each piece that the receiver holds is that part of the update which it names.
spec fn gathers_only(receiver: Receiver, published: [List<u8>]) -> Bool {
  every cut: Cut {
    every index: Int {
      receiver.inbox.piece(cut, index) is not some(body)
        or (cut.header.sequence <= published.size
          and body == cut.part(update_named(cut.header, published), index))
    }
  }
}

internal fn connect_with_limit(
  stream: Stream,
  limit: PacketLimit,
  published: ProofOnly<States>,
) -> (Peer, Receiver) {
  claim repairs_only(result.0, stream, published)
  claim holds_only(result.1, published) and gathers_only(result.1, published)

  (Peer.with_limit(limit), Receiver.with_limit(stream, limit))
}

internal proof fn publishing_spoils_no_piece(
  peer: Peer,
  receiver: Receiver,
  packet: [u8],
  published: States,
  state: List<u8>,
) {
  spec (stream, longer) = (receiver.stream, published + [state])

  claim if repairs_only(peer, stream, published) { repairs_only(peer, stream, longer) }
  claim if gathers_only(receiver, published) { gathers_only(receiver, longer) }
  claim if is_genuine_packet(packet, stream, published) {
    is_genuine_packet(packet, stream, longer)
  }

  prove every header: Header {
    header.sequence > published.size
      or update_named(header, longer) == update_named(header, published)
  }
}

// Rule 9. No new limit makes a sender forget what was acknowledged, or changes its base.
internal fn set_sender_limit(
  sender: Sender,
  edit peer: Peer,
  limit: Int,
  published: ProofOnly<States>,
) fails LimitOutOfRange {
  claim peer.acknowledged(sender.stream) == (old peer).acknowledged(sender.stream)
  claim sender.start_for(peer) == sender.start_for(old peer)
  claim if repairs_only(old peer, sender.stream, published) {
    repairs_only(peer, sender.stream, published)
  }

  peer.set_limit(limit)
}

// Nor does one cost a receiver its state, or any of its pieces.
internal fn set_receiver_limit(edit receiver: Receiver, limit: Int, published: ProofOnly<States>)
    fails LimitOutOfRange {
  claim receiver.sequence == old receiver.sequence and receiver.state() == (old receiver).state()
  claim every cut: Cut {
    every index: Int {
      receiver.inbox.piece(cut, index) == (old receiver).inbox.piece(cut, index)
    }
  }

  claim if holds_only(old receiver, published) { holds_only(receiver, published) }
  claim if gathers_only(old receiver, published) { gathers_only(receiver, published) }

  receiver.set_limit(limit)
}

internal fn hear_report(sender: Sender, edit peer: Peer, packet: [u8], published: ProofOnly<States>)
    fails Refusal {
  claim if repairs_only(old peer, sender.stream, published) {
    repairs_only(peer, sender.stream, published)
  }

  sender.acknowledge(edit peer, packet)
}

// Whatever the peer has been told, its packets are genuine, even if their state has left the
// history.
internal fn send_packets(
  sender: Sender,
  edit peer: Peer,
  allowance: Allowance,
  published: ProofOnly<States>,
) -> List<List<u8>> {
  proved require has_published(sender, published), repairs_only(peer, sender.stream, published)
  claim repairs_only(peer, sender.stream, published)
  claim every packet in result { is_genuine_packet(packet, sender.stream, published) }

  spec newest = sender.whole_update(peer)
  proof if newest is some(update) { names_update(update, sender.stream, published) }

  packets = sender.packets_for(edit peer, allowance)
  prove every packet in packets { is_genuine_packet(packet, sender.stream, published) } by {
    passes_on(packet, newest, sender.stream, published)
  }

  packets
}

// A genuine packet is never refused, and the receiver only ever has a state that was published with
// its number. No checksum is trusted to tell updates apart.
internal fn deliver_packet(
  edit receiver: Receiver,
  packet: [u8],
  published: ProofOnly<States>,
) -> Outcome fails Refusal {
  proved require holds_only(receiver, published), gathers_only(receiver, published)
  proved require receiver.limit is not none, is_genuine_packet(packet, receiver.stream, published)
  claim succeeds and holds_only(receiver, published) and gathers_only(receiver, published)
  claim if receiver.sequence is some(n) { receiver.state() == published[n - 1] }

  spec whole = receiver.update_in(packet)
  proof if receiver.completing_piece(packet) is some(piece) {
    joins_named(receiver, piece, piece.cut.count(), published)
    prove whole == update_named(piece.cut.header, published)
  }

  proof if wire.try_read_update(whole) is some(sent) and sent.header.base is some(base) {
    encoding.changes_rebuild_state(published[base - 1], published[sent.header.sequence - 1])
  }

  receiver.receive(packet)
}

proof fn names_update(update: [u8], stream: Stream, published: States) {
  spec sent = wire.try_read_update(update) else never

  require is_genuine(update, stream, published),
    sent.checked_fields == wire.header_fields(sent.header)

  claim is_named_update(update, stream, published)

  wire.covers_state(sent, published[sent.header.sequence - 1])
  prove update == sent.checksum.le_bytes() + sent.checked_fields + sent.body
}

proof fn passes_on(packet: [u8], update: List<u8>?, stream: Stream, published: States) {
  require update is not some(whole) or is_named_update(whole, stream, published)
  claim if outbox.is_from(packet, update) { is_genuine_packet(packet, stream, published) }
}

proof fn joins_named(receiver: Receiver, piece: Piece, count: Int, published: States) {
  spec update = update_named(piece.cut.header, published)

  require gathers_only(receiver, published),
    piece.is_of(update),
    receiver.inbox.is_completed_by(piece)
  require 0 <= count <= piece.cut.count()
  decreases count

  claim receiver.inbox.joined(piece, count) == update[..min(count * piece.cut.stride, update.size)]

  if count > 0 {
    joins_named(receiver, piece, count - 1, published)
    prove receiver.inbox.piece_with(piece, piece.cut, count - 1)
      == piece.cut.part(update, count - 1)
  }
}
