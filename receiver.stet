// Takes in updates and their pieces, and says what it holds.

part of changedbytes

pub type Outcome =
  // The receiver now holds the update's state.
  | applied
  // The receiver already holds that state or a newer one, so the update wasn't looked at further.
  | stale
  // The receiver doesn't have the update's base, as after a restart. Its acknowledgments now ask
  // for a full snapshot, so the caller needn't do anything.
  | missing_base
  // The packet is a piece of an update that isn't whole yet. Only a receiver with a limit says
  // this.
  | incomplete

pub type Receiver {
  pub readonly stream: Stream,
  pub readonly limit: PacketLimit?,
  // The number of the state that it holds, or none before the first update is applied.
  pub readonly sequence: Sequence?,
  snapshots: History,
  needs_snapshot: Bool,
  // A state that isn't patched is rebuilt in this memory, so that one that turns out to be damaged
  // spoils nothing.
  spare: List<u8>,
  inbox: Inbox,
}
  claim @snapshots.capacity() == @stream.history
  claim @snapshots.is_sound() and @snapshots.newest == (@sequence else 0)
  claim @inbox.is_for(@stream.id)
  claim every pub method { (@sequence else 0) >= (old @sequence else 0) }

// The state that was applied with this number, if it's still kept.
pub spec fn Receiver.snapshot(self, sequence: Int) -> [u8]? { @snapshots.snapshot(sequence) }

pub fn Receiver.new(stream: Stream) -> Receiver {
  claim result.stream == stream and result.sequence is none and result.limit is none
  claim every number: Sequence { result.snapshot(number) is none }

  Receiver {
    stream,
    limit: none,
    sequence: none,
    snapshots: History(stream.history),
    needs_snapshot: false,
    spare: [],
    inbox: Inbox(),
  }
}

// A receiver that also takes updates in pieces, of any size. The limit is for its acknowledgments.
pub fn Receiver.with_limit(stream: Stream, limit: PacketLimit) -> Receiver {
  claim result.stream == stream and result.sequence is none and result.limit == limit
  claim every number: Sequence { result.snapshot(number) is none }

  Receiver { ..Receiver(stream), limit }
}

// Sets the limit for acknowledgments from now on. Pieces of any size are taken, so the Peer's limit
// needn't change at the same moment.
pub fn Receiver.set_limit(edit self, limit: Int) fails LimitOutOfRange {
  claim never panics
  claim succeeds == (64 <= limit <= 65_507)
  claim if succeeds { @limit == limit } else { @limit == old @limit }

  // Its state and its pieces are left alone, like all else.
  claim identical(self, Receiver { ..old self, limit: @limit })

  @limit = PacketLimit.of(limit) else fail LimitOutOfRange { limit }
}

// The state from the newest update that was applied.
pub fn Receiver.state(self) -> [u8]? {
  claim never panics
  claim (result is none) == (@sequence is none)
  claim if @sequence is some(newest) { result == @snapshot(newest) }

  if @sequence is none { none } else { @snapshots.newest_state() }
}

// The state that an update describes. It's none if the base isn't kept, or the changes are
// malformed.
spec fn Receiver.state_in(self, update: Update) -> [u8]? {
  number = update.header.base else return update.body
  base = try @snapshot(number)
  if format.are_valid(update.body, base.size) { format.applied(base, update.body) } else { none }
}

// The packet as a piece, if it's the last that's missing of an update to a newer state.
spec fn Receiver.completing_piece(self, packet: [u8]) -> Piece? {
  piece = try wire.try_read_piece(packet)
  header = piece.cut.header
  if @limit is none or header.stream != @stream.id or header.sequence <= (@sequence else 0) {
    return none
  }

  if @inbox.is_completed_by(piece) { piece } else { none }
}

// The update that a packet completes, or else the packet itself.
spec fn Receiver.update_in(self, packet: [u8]) -> [u8] {
  piece = @completing_piece(packet) else return packet
  @inbox.joined(piece, piece.cut.count())
}

spec fn Receiver.outcome_of(self, packet: [u8]) -> Outcome fails Refusal {
  if @limit is not none and packet.get(4) == 4 and @completing_piece(packet) is none {
    header = wire.read_piece(packet).cut.header
    if header.stream != @stream.id { fail :other_stream }
    return if header.sequence <= (@sequence else 0) { :stale } else { :incomplete }
  }

  update = wire.try_read_update(@update_in(packet)) else fail :malformed
  if update.header.stream != @stream.id { fail :other_stream }
  if update.header.sequence <= (@sequence else 0) { return :stale }
  if update.header.base is some(base) and @snapshot(base) is none { return :missing_base }
  state = @state_in(update) else fail :malformed
  if update.is_of(state) { :applied } else { fail :bad_checksum }
}

// Whether a stale packet is a snapshot of the state that's held, or a piece of any snapshot.
spec fn Receiver.ends_request(self, packet: [u8]) -> Bool {
  if @completing_piece(packet) is none and wire.try_read_piece(packet) is some(piece) {
    return piece.cut.header.base is none
  }

  wire.try_read_update(@update_in(packet)) is some(sent)
    and sent.header.base is none
    and sent.header.sequence == @sequence
}

// Takes in a packet that the sender made.
pub fn Receiver.receive(edit self, packet: [u8]) -> ignorable Outcome fails Refusal {
  // A piece that completes an update is treated just as that update would be.
  spec whole = (old self).update_in(packet)

  claim never panics
  claim terminates
  claim @stream == old @stream and @limit == old @limit

  // Every packet gets the answer that the format gives it, whichever way its changes are applied.
  claim if (old self).outcome_of(packet) returns outcome { succeeds and result == outcome }
  claim if (old self).outcome_of(packet) fails refusal { fails refusal }

  // It then holds the state that the packet describes. No other snapshot changes, and only one
  // that's at least `history` states older can be lost.
  claim if succeeds and result == :applied and wire.try_read_update(whole) is some(sent) {
    @snapshot(sent.header.sequence) == (old self).state_in(sent) and every number: Sequence {
      number == sent.header.sequence
        or @snapshot(number) == (old self).snapshot(number)
        or (@snapshot(number) is none and number <= sent.header.sequence - @stream.history)
    }
  }

  // It only moves forward, and only to the packet's number.
  claim if succeeds and result == :applied {
    wire.try_read_update(whole) is some(sent)
      and @sequence == sent.header.sequence
      and sent.header.sequence > (old @sequence else 0)
  } else {
    @sequence == old @sequence and identical(@snapshots, old @snapshots)
  }

  // It starts to ask for a full snapshot when it lacks a base, and stops once it has a state again.
  claim @needs_snapshot
    == if fails {
      old @needs_snapshot
    } else {
      match result {
        :applied => false
        :missing_base => true
        :stale => old @needs_snapshot and not (old self).ends_request(packet)
        :incomplete => old @needs_snapshot
      }
    }

  // It holds no piece but those that it was given, each in its own place.
  claim every cut: Cut {
    every index: Int {
      @inbox.piece(cut, index) is none
        or @inbox.piece(cut, index) == (old @inbox).piece(cut, index)
        or (wire.try_read_piece(packet) is some(piece)
          and piece.cut == cut
          and piece.index == index
          and @inbox.piece(cut, index) == piece.body)
    }
  }

  // A piece is kept until its update is whole, and a bad packet costs none of those that were.
  claim if succeeds and result == :incomplete {
    wire.try_read_piece(packet) is some(piece) and every index: Int {
      @inbox.piece(piece.cut, index) == (old @inbox).piece_with(piece, piece.cut, index)
    }
  }

  claim if fails and (old self).completing_piece(packet) is none { identical(@inbox, old @inbox) }

  if @limit is none or not wire.is_piece(packet) { return @receive_update(packet) }

  piece = wire.read_piece(packet)
  header = piece.cut.header
  if header.stream != @stream.id { fail :other_stream }
  if header.sequence <= (@sequence else 0) {
    // The sender would repeat this snapshot for as long as it's asked for one.
    if header.base is none { @needs_snapshot = false }
    return :stale
  }

  update = @inbox.add(piece) else return :incomplete
  @receive_update(update)
}

fn Receiver.receive_update(edit self, packet: [u8]) -> Outcome fails Refusal {
  update = wire.read_update(packet)
  if update.header.stream != @stream.id { fail :other_stream }
  sequence = update.header.sequence

  // If a damaged header made it ask for a snapshot, the answer may be the state that it holds.
  if sequence == @sequence and update.header.base is none { @needs_snapshot = false }
  if sequence <= (@sequence else 0) { return :stale }

  if update.header.base is some(base) {
    size = @snapshots.size_of(base) else {
      @needs_snapshot = true
      return :missing_base
    }

    store_changes(edit @snapshots, update, base, size, edit @spare)
  } else {
    store_snapshot(edit @snapshots, update, edit @spare)
  }

  proof history.keeps_recent(old @snapshots, @snapshots, sequence, @snapshots.newest_state())
  @sequence = sequence
  @needs_snapshot = false
  @inbox.drop_stale(sequence)
  :applied
}

fn store_snapshot(edit snapshots: History, update: Update, edit spare: List<u8>) fails Refusal {
  proved require snapshots.is_sound(), update.header.sequence > snapshots.newest

  state_crc = checked_crc(update, update.body)
  if not snapshots.patch_in(update.header.sequence, update.body) {
    snapshots.copy_in(update.header.sequence, update.body, state_crc, edit spare)
  }
}

// Patches the newest snapshot in place if that's quicker, and otherwise rebuilds the whole state.
fn store_changes(
  edit snapshots: History,
  update: Update,
  base: Sequence,
  size: Size,
  edit spare: List<u8>,
) fails Refusal {
  proved require snapshots.is_sound(), update.header.sequence > snapshots.newest
  proved require snapshots.snapshot(base) is some(kept) and kept.size == size

  if snapshots.can_patch(base, update.body) { return snapshots.receive_patch(base, update) }

  var buffer = history.reusable(spare.take(), size)
  buffer.truncate(size)
  buffer.grow_to(size, 0)
  if not snapshots.unpack_onto(base, update.body, edit buffer) { fail :malformed }

  state_crc = checked_crc(update, buffer)
  if not snapshots.patch_in(update.header.sequence, buffer) {
    snapshots.swap_in(update.header.sequence, edit buffer, state_crc)
  }

  spare = buffer
}

// Returns the CRC-32C of a state, if it's the one that the update was made from.
fn checked_crc(update: Update, state: [u8]) -> u32 fails Refusal {
  state_crc = crc.crc32c(0, state)
  if not update.matches_crc(state_crc, state.size) { fail :bad_checksum }
  state_crc
}

// Returns the packet that tells the sender what this receiver holds. Any one of them may be lost,
// so send them regularly, and not just when an update is applied.
pub fn Receiver.acknowledgment(self) -> List<u8> {
  claim never panics

  // As a sender will read it, it names the state that's held, unless it asks for a full snapshot.
  claim wire.try_read_acknowledgment(result) is some(heard)
    and heard.stream == @stream.id
    and heard.sequence == if @needs_snapshot { none } else { @sequence }

  // It obeys the limit. As far as any report goes, that names just the pieces that are held.
  claim if @limit is some(limit) { result.size <= limit }
  claim if wire.try_read_report(result) is some(report) {
    every index in 0..report.end() {
      report.has(index) == (@inbox.piece(report.cut, index) is not none)
    }
  }

  sequence = if @needs_snapshot { none } else { @sequence }
  acknowledgment = Acknowledgment { stream: @stream.id, sequence }
  if @limit is some(limit) and @inbox.report(limit) is some(report) {
    return wire.write_report(acknowledgment, report, limit)
  }

  wire.write_acknowledgment(acknowledgment)
}
