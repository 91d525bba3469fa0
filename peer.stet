// The sender's end of one connection.

part of changedbytes

// What a sender knows about one receiver. Keep one with each connection.
pub type Peer {
  pub readonly limit: PacketLimit?,
  known: Acknowledgment?,
  // What the last acknowledgment to arrive named, which may be older than `known`.
  last_heard: Sequence?,
  outbox: Outbox,
}

pub fn Peer.new() -> Peer {
  Peer { limit: none, known: none, last_heard: none, outbox: Outbox() }
}

// A connection whose packets come from `packets_for`. Its Receiver needs a limit too, in order to
// take pieces, but the two may differ.
pub fn Peer.with_limit(limit: PacketLimit) -> Peer {
  claim result.limit == limit

  Peer { ..Peer(), limit }
}

// Sets the limit for this connection's packets, which come from `packets_for` from now on.
pub fn Peer.set_limit(edit self, limit: Int) fails LimitOutOfRange {
  claim never panics
  claim succeeds == (64 <= limit <= 65_507)
  claim if succeeds { @limit == limit } else { @limit == old @limit }

  // What was acknowledged is left alone, like all else.
  claim identical(self, Peer { ..old self, limit: @limit })

  @limit = PacketLimit.of(limit) else fail LimitOutOfRange { limit }
}

// The newest state of this stream that the receiver is known to hold.
fn Peer.acknowledged(self, stream: Stream) -> Sequence? {
  known = try @known
  if known.stream == stream.id { known.sequence } else { none }
}
