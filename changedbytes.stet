// Sends a block of state to many receivers, as just the bytes that differ from a snapshot that each
// has acknowledged. The caller carries the packets, which may be lost, repeated or reordered.

pub module

part peer, sender, receiver, laws, piece_laws

import crc
import leb128
import ./encoding
import ./format
import ./history { History }
import ./inbox { Inbox }
import ./outbox { Choice, Outbox }
import ./wire { Acknowledgment, Cut, Header, Piece, Update }

// A number of snapshots, which is at least 1.
pub type Capacity = history.Capacity

// A sender numbers the states that it publishes from 1.
pub type Sequence = wire.Sequence

// The most bytes that a connection's packets may have, from 64 to 65,507.
pub type PacketLimit = wire.PacketLimit

// Why `set_limit` refused a number.
pub data LimitOutOfRange { limit: Int }

LimitOutOfRange is Shown {
  fn text(self) -> Text {
    "a packet limit has to be from 64 to 65,507 bytes, and not {@limit}"
  }
}

// The most packets that one call may give, which is at least 1.
pub type Allowance = outbox.Allowance

// Why a packet was refused. A refused packet changes nothing, except that when a whole update is
// refused, the pieces that it came in are dropped.
pub type Refusal = wire.Refusal

// What a sender and its receivers have to agree on.
pub data Stream {
  // Give each new Sender a new id, so that packets left over from an earlier one are refused.
  id: u32,
  // How many snapshots each end keeps, counting the newest. It should be more than the number of
  // states that are published in a round trip, or acknowledgments will come too late to be used.
  history: Capacity = 32,
}
