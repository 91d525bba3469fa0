// Sends a block of state to many receivers, as just the bytes that differ from a snapshot that each
// has acknowledged. The caller carries the packets, which may be lost, repeated or reordered.

pub module

part laws, piece_laws

import crc
import leb128
import ./encoding
import ./format
import ./history { History }
import ./inbox { Inbox }
import ./outbox { Choice, Outbox }
import ./wire { Acknowledgment, Cut, Header, Piece, Update }

// A number of snapshots, which is at least 1.
pub type Capacity = history.Capacity

// A sender numbers the states that it publishes from 1.
pub type Sequence = wire.Sequence

// The most bytes that a connection's packets may have, from 64 to 65,507.
pub type PacketLimit = wire.PacketLimit

// Why `set_limit` refused a number.
pub data LimitOutOfRange { limit: Int }

LimitOutOfRange is Shown {
  fn text(self) -> Text {
    "a packet limit has to be from 64 to 65,507 bytes, and not {@limit}"
  }
}

// The most packets that one call may give, which is at least 1.
pub type Allowance = outbox.Allowance

// Why a packet was refused. A refused packet changes nothing, except that when a whole update is
// refused, the pieces that it came in are dropped.
pub type Refusal = wire.Refusal

// What a sender and its receivers have to agree on.
pub data Stream {
  // Give each new Sender a new id, so that packets left over from an earlier one are refused.
  id: u32,
  // How many snapshots each end keeps, counting the newest. It should be more than the number of
  // states that are published in a round trip, or acknowledgments will come too late to be used.
  history: Capacity = 32,
}

// What a sender knows about one receiver. Keep one with each connection.
pub type Peer {
  pub readonly limit: PacketLimit?,
  known: Acknowledgment?,
  // What the last acknowledgment to arrive named, which may be older than `known`.
  last_heard: Sequence?,
  outbox: Outbox,
}

pub fn Peer.new() -> Peer {
  Peer { limit: none, known: none, last_heard: none, outbox: Outbox() }
}

// A connection whose packets come from `packets_for`. Give its Receiver the same limit.
pub fn Peer.with_limit(limit: PacketLimit) -> Peer {
  claim result.limit == limit

  Peer { ..Peer(), limit }
}

// Sets the limit for this connection's packets, which come from `packets_for` from now on.
pub fn Peer.set_limit(edit self, limit: Int) fails LimitOutOfRange {
  claim never panics
  claim succeeds == (64 <= limit <= 65_507)
  claim if succeeds { @limit == limit } else { @limit == old @limit }

  // What was acknowledged is left alone, like all else.
  claim identical(self, Peer { ..old self, limit: @limit })

  @limit = PacketLimit.of(limit) else fail LimitOutOfRange { limit }
}

// The newest state of this stream that the receiver is known to hold.
fn Peer.acknowledged(self, stream: Stream) -> Sequence? {
  known = try @known
  if known.stream == stream.id { known.sequence } else { none }
}

pub type Sender {
  pub readonly stream: Stream,
  // The newest state's number, or none before the first is published.
  pub readonly sequence: Sequence?,
  snapshots: History,
  newest_checksum: u32,
  spare: List<u8>,
}
  claim @snapshots.capacity() == @stream.history
  claim @snapshots.is_sound() and @snapshots.newest == (@sequence else 0)
  claim @sequence is none
    or @newest_checksum == wire.state_checksum(@snapshots.crc, @snapshots.newest_state().size)

  // It keeps just the last `history` states.
  claim every number: Sequence {
    (@snapshots.snapshot(number) is not none)
      == (0 <= (@sequence else 0) - number < @stream.history)
  }

// The state that was published with this number, if it's still kept.
pub spec fn Sender.snapshot(self, sequence: Int) -> [u8]? { @snapshots.snapshot(sequence) }

pub fn Sender.new(stream: Stream) -> Sender {
  claim result.stream == stream and result.sequence is none

  snapshots = History(stream.history)
  Sender { stream, sequence: none, snapshots, newest_checksum: 0, spare: [] }
}

// Keeps a copy of `state`, as the one that updates will carry from now on.
pub fn Sender.publish(edit self, state: [u8]) {
  claim never panics except [has_no_more_numbers]
  claim terminates
  claim @sequence == (old @sequence else 0) + 1 and @stream == old @stream
  claim @sequence is some(newest) and @snapshot(newest) == state

  // Any other snapshot that's kept is as it was.
  claim every number: Sequence {
    number == @sequence
      or @snapshot(number) is none
      or @snapshot(number) == (old self).snapshot(number)
  }

  sequence = (@sequence else 0).checked_add(1) else has_no_more_numbers()
  if not @snapshots.patch_in(sequence, state) {
    @snapshots.copy_in(sequence, state, crc.crc32c(0, state), edit @spare)
  }

  proof history.keeps_recent(old @snapshots, @snapshots, sequence, state)
  @newest_checksum = wire.state_checksum(@snapshots.crc, state.size)
  @sequence = sequence
}

fn has_no_more_numbers() -> never { panic("a stream can't have 2^63 states") }

// The state that this peer's next update starts from. An acknowledgment that goes backward is
// usually just late, but it may come from a receiver that has restarted. With no newer state to
// send, nothing else would ever find that out, so then it's believed.
fn Sender.start_for(self, peer: Peer) -> Sequence? {
  // It's always one that was acknowledged, and the newest of those if there's a newer state to
  // send.
  claim result == peer.acknowledged(@stream)
    or (result == peer.last_heard and peer.acknowledged(@stream) == @sequence)
  claim (result is some(start) and start == @sequence)
    == (@sequence is some(last) and peer.acknowledged(@stream) == last and peer.last_heard == last)

  newest = try peer.acknowledged(@stream)
  if newest == @sequence { peer.last_heard } else { newest }
}

// That state, if changes can be made from it. Otherwise any update is a full snapshot.
fn Sender.usable_base(self, peer: Peer) -> Sequence? {
  (newest, start) = (try @sequence, try @start_for(peer))
  size = @snapshots.newest_state().size
  if start < newest and @snapshots.size_of(start) == size { start } else { none }
}

// The changes that this peer has to be sent, if any: those from a snapshot that's still kept, when
// they and its age take fewer bytes than the state.
spec fn Sender.changes_for(self, peer: Peer) -> [u8]? {
  (newest, start) = (try @sequence, try @start_for(peer))
  (state, base) = (try @snapshot(newest), try @snapshot(start))
  if start >= newest or base.size != state.size { return none }
  changes = encoding.changes_between(base, state)
  if leb128.encoding(newest - start).size + changes.size < state.size { changes } else { none }
}

// Returns the packet that brings this receiver to the newest state. It's none if nothing has been
// published, or if the receiver's last acknowledgment was of that state.
pub fn Sender.update_for(self, peer: Peer) -> List<u8>? {
  require peer.limit is none, "a Peer with a limit gets its packets from packets_for"
  claim never panics
  claim terminates
  claim result == @whole_update(peer)

  @whole_update(peer)
}

// Returns this tick's packets for a receiver, which are at most `allowance`. An update that's over
// the peer's limit goes in pieces. With no limit, it's just the packet from `update_for`.
pub fn Sender.packets_for(self, edit peer: Peer, allowance: Allowance) -> List<List<u8>> {
  spec newest = @whole_update(old peer)

  claim never panics
  claim terminates
  claim identical(peer, Peer { ..old peer, outbox: peer.outbox })
  claim result.size <= allowance and outbox.are_distinct(result)
  claim if @sequence is none or @sequence == @start_for(peer) { result.is_empty() }
  claim if peer.limit is some(limit) {
    every packet in result { packet.size <= limit and peer.outbox.may_send(packet) }
  } else if newest is some(update) {
    result == [update]
  }

  // Each packet comes from the newest update or the repair, which was once the newest.
  claim every packet in result {
    outbox.is_from(packet, newest) or outbox.is_from(packet, peer.outbox.repair_update())
  }

  claim peer.outbox.repair_update() is not some(repair)
    or (old peer).outbox.repair_update() == repair
    or newest == repair

  // A small update doesn't wait, in the first call after it's published.
  claim if peer.limit is some(limit)
      and @sequence is some(sequence)
      and newest is some(update)
      and (old peer).outbox.is_new(@stream.id, sequence) {
    peer.outbox.is_fresh(result, update, limit, allowance)
  }

  limit = peer.limit else {
    update = @whole_update(peer) else return []
    return [update]
  }

  sequence = @sequence else return []
  choice = Choice { stream: @stream.id, sequence, start: @start_for(peer) }
  needs_update = peer.outbox.prepare(choice, @snapshot_size_for(peer), limit, allowance)
  update = if needs_update { @whole_update(peer) } else { none }
  peer.outbox.packets(choice, update, limit, allowance)
}

// The newest update's size, if it has no base and so has to be a full snapshot.
fn Sender.snapshot_size_for(self, peer: Peer) -> Size? {
  if @usable_base(peer) is not none { return none }
  wire.snapshot_size(try @sequence, @snapshots.newest_state().size)
}

// The newest update, before it's cut up.
fn Sender.whole_update(self, peer: Peer) -> List<u8>? {
  claim never panics
  claim terminates
  claim (result is none) == (@sequence is none or @sequence == @start_for(peer))

  // The packet, as a receiver will read it, names no base but the one that was acknowledged.
  claim if result is some(packet) {
    wire.try_read_update(packet) is some(sent)
      and sent.header.sequence == @sequence
      and (sent.header.base is none or sent.header.base == @start_for(peer))
  }

  // It has the newest state's checksum, and its changes whenever they're smaller, or else all of
  // it.
  claim if result is some(packet) {
    wire.try_read_update(packet) is some(sent)
      and @snapshot(sent.header.sequence) is some(state)
      and sent.header.stream == @stream.id
      and sent.is_of(state)
      and sent.checked_fields == wire.header_fields(sent.header)
      and (sent.header.base is none) == (@changes_for(peer) is none)
      and sent.body == (@changes_for(peer) else state)
  }

  // It's never larger than a full snapshot.
  claim if result is some(packet) {
    @sequence is some(newest)
      and packet.size <= 9 + leb128.encoding(newest).size + @snapshots.newest_state().size
  }

  sequence = try @sequence
  if @start_for(peer) == sequence { return none }

  state = @snapshots.newest_state()
  proof history.keeps_newest(@snapshots)
  header = Header { stream: @stream.id, sequence, base: none }
  if @usable_base(peer) is some(base) {
    var changes = wire.write_header(Header { ..header, base }, @newest_checksum)
    if @snapshots.pack_since(base, wire.snapshot_size(sequence, state.size), edit changes) {
      return changes
    }
  }

  var full = wire.write_header(header, @newest_checksum)
  full.extend(state)
  full
}

// Takes in a packet that this peer's receiver made with `acknowledgment`.
pub fn Sender.acknowledge(self, edit peer: Peer, packet: [u8]) fails Refusal {
  claim never panics
  claim terminates

  // It takes every sound acknowledgment of a state that was published, and nothing else.
  claim succeeds
    == (wire.try_read_acknowledgment(packet) is some(heard)
      and heard.stream == @stream.id
      and (heard.sequence else 0) <= (@sequence else 0))
  claim if fails { peer == old peer }
  claim peer.limit == old peer.limit
    and peer.outbox.repair_update() == (old peer).outbox.repair_update()

  // Only this acknowledgment's report counts from now on.
  claim if succeeds { peer.outbox.report == wire.try_read_report(packet) }

  // The peer then knows of the newer state, or of none if a full snapshot was asked for.
  claim if succeeds and wire.try_read_acknowledgment(packet) is some(heard) {
    known = (old peer).acknowledged(@stream) else 0
    peer.last_heard == heard.sequence
      and (peer.acknowledged(@stream) else 0)
        == if heard.sequence is some(sequence) { max(sequence, known) } else { 0 }
  }

  // What it's told gives no base to a sender of any other stream.
  claim if succeeds {
    every other: Stream { other.id == @stream.id or peer.acknowledged(other) is none }
  }

  (acknowledgment, report) = wire.read_reply(packet)
  if acknowledgment.stream != @stream.id { fail :other_stream }
  if (acknowledgment.sequence else 0) > (@sequence else 0) { fail :never_published }
  peer.last_heard = acknowledgment.sequence
  peer.outbox.hear(report)

  // A late acknowledgment isn't an error, but a newer snapshot makes a better base.
  newest = peer.acknowledged(@stream) else 0
  if acknowledgment.sequence is some(sequence) and sequence < newest { return }
  peer.known = acknowledgment
}

pub type Outcome =
  // The receiver now holds the update's state.
  | applied
  // The receiver already holds that state or a newer one, so the update wasn't looked at further.
  | stale
  // The receiver doesn't have the update's base, as after a restart. Its acknowledgments now ask
  // for a full snapshot, so the caller needn't do anything.
  | missing_base
  // The packet is a piece of an update that isn't whole yet. Only a receiver with a limit says
  // this.
  | incomplete

pub type Receiver {
  pub readonly stream: Stream,
  pub readonly limit: PacketLimit?,
  // The number of the state that it holds, or none before the first update is applied.
  pub readonly sequence: Sequence?,
  snapshots: History,
  needs_snapshot: Bool,
  // A state that isn't patched is rebuilt in this memory, so that one that turns out to be damaged
  // spoils nothing.
  spare: List<u8>,
  inbox: Inbox,
}
  claim @snapshots.capacity() == @stream.history
  claim @snapshots.is_sound() and @snapshots.newest == (@sequence else 0)
  claim @inbox.is_for(@stream.id)
  claim every pub method { (@sequence else 0) >= (old @sequence else 0) }

// The state that was applied with this number, if it's still kept.
pub spec fn Receiver.snapshot(self, sequence: Int) -> [u8]? { @snapshots.snapshot(sequence) }

pub fn Receiver.new(stream: Stream) -> Receiver {
  claim result.stream == stream and result.sequence is none and result.limit is none
  claim every number: Sequence { result.snapshot(number) is none }

  Receiver {
    stream,
    limit: none,
    sequence: none,
    snapshots: History(stream.history),
    needs_snapshot: false,
    spare: [],
    inbox: Inbox(),
  }
}

// A receiver that also takes updates in pieces. Give its Peer the same limit.
pub fn Receiver.with_limit(stream: Stream, limit: PacketLimit) -> Receiver {
  claim result.stream == stream and result.sequence is none and result.limit == limit
  claim every number: Sequence { result.snapshot(number) is none }

  Receiver { ..Receiver(stream), limit }
}

// Sets the limit for acknowledgments from now on. Pieces of any size are taken, so the Peer's limit
// needn't change at the same moment.
pub fn Receiver.set_limit(edit self, limit: Int) fails LimitOutOfRange {
  claim never panics
  claim succeeds == (64 <= limit <= 65_507)
  claim if succeeds { @limit == limit } else { @limit == old @limit }

  // Its state and its pieces are left alone, like all else.
  claim identical(self, Receiver { ..old self, limit: @limit })

  @limit = PacketLimit.of(limit) else fail LimitOutOfRange { limit }
}

// The state from the newest update that was applied.
pub fn Receiver.state(self) -> [u8]? {
  claim never panics
  claim (result is none) == (@sequence is none)
  claim if @sequence is some(newest) { result == @snapshot(newest) }

  if @sequence is none { none } else { @snapshots.newest_state() }
}

// The state that an update describes. It's none if the base isn't kept, or the changes are
// malformed.
spec fn Receiver.state_in(self, update: Update) -> [u8]? {
  number = update.header.base else return update.body
  base = try @snapshot(number)
  if format.are_valid(update.body, base.size) { format.applied(base, update.body) } else { none }
}

// The packet as a piece, if it's the last that's missing of an update to a newer state.
spec fn Receiver.completing_piece(self, packet: [u8]) -> Piece? {
  piece = try wire.try_read_piece(packet)
  header = piece.cut.header
  if @limit is none or header.stream != @stream.id or header.sequence <= (@sequence else 0) {
    return none
  }

  if @inbox.is_completed_by(piece) { piece } else { none }
}

// The update that a packet completes, or else the packet itself.
spec fn Receiver.update_in(self, packet: [u8]) -> [u8] {
  piece = @completing_piece(packet) else return packet
  @inbox.joined(piece, piece.cut.count())
}

spec fn Receiver.outcome_of(self, packet: [u8]) -> Outcome fails Refusal {
  if @limit is not none and packet.get(4) == 4 and @completing_piece(packet) is none {
    header = wire.read_piece(packet).cut.header
    if header.stream != @stream.id { fail :other_stream }
    return if header.sequence <= (@sequence else 0) { :stale } else { :incomplete }
  }

  update = wire.try_read_update(@update_in(packet)) else fail :malformed
  if update.header.stream != @stream.id { fail :other_stream }
  if update.header.sequence <= (@sequence else 0) { return :stale }
  if update.header.base is some(base) and @snapshot(base) is none { return :missing_base }
  state = @state_in(update) else fail :malformed
  if update.is_of(state) { :applied } else { fail :bad_checksum }
}

// Takes in a packet that the sender made.
pub fn Receiver.receive(edit self, packet: [u8]) -> ignorable Outcome fails Refusal {
  // A piece that completes an update is treated just as that update would be.
  spec whole = (old self).update_in(packet)

  claim never panics
  claim terminates
  claim @stream == old @stream and @limit == old @limit

  // Every packet gets the answer that the format gives it, whichever way its changes are applied.
  claim if (old self).outcome_of(packet) returns outcome { succeeds and result == outcome }
  claim if (old self).outcome_of(packet) fails refusal { fails refusal }

  // It then holds the state that the packet describes. No other snapshot changes, and only one
  // that's at least `history` states older can be lost.
  claim if succeeds and result == :applied and wire.try_read_update(whole) is some(sent) {
    @snapshot(sent.header.sequence) == (old self).state_in(sent) and every number: Sequence {
      number == sent.header.sequence
        or @snapshot(number) == (old self).snapshot(number)
        or (@snapshot(number) is none and number <= sent.header.sequence - @stream.history)
    }
  }

  // It only moves forward, and only to the packet's number.
  claim if succeeds and result == :applied {
    wire.try_read_update(whole) is some(sent)
      and @sequence == sent.header.sequence
      and sent.header.sequence > (old @sequence else 0)
  } else {
    @sequence == old @sequence and identical(@snapshots, old @snapshots)
  }

  // It starts to ask for a full snapshot when it lacks a base, and stops once it has a state again.
  claim @needs_snapshot
    == if fails {
      old @needs_snapshot
    } else {
      match result {
        :applied => false
        :missing_base => true
        :stale => old @needs_snapshot and not (old self).ends_request(packet)
        :incomplete => old @needs_snapshot
      }
    }

  // The state that it applies has the packet's checksum.
  claim if succeeds and result == :applied {
    wire.try_read_update(whole) is some(sent) and @state() is some(state) and sent.matches(state)
  }

  // A sound full snapshot that's newer is always applied.
  claim if wire.try_read_update(whole) is some(sent)
      and sent.header.base is none
      and sent.header.stream == @stream.id
      and sent.header.sequence > (old @sequence else 0)
      and sent.matches(sent.body) {
    succeeds and result == :applied and @state() is some(state) and state == sent.body
  }

  // It holds no piece but those that it was given, each in its own place.
  claim every cut: Cut {
    every index: Int {
      @inbox.piece(cut, index) is none
        or @inbox.piece(cut, index) == (old @inbox).piece(cut, index)
        or (wire.try_read_piece(packet) is some(piece)
          and piece.cut == cut
          and piece.index == index
          and @inbox.piece(cut, index) == piece.body)
    }
  }

  // A piece is kept until its update is whole, and a bad packet costs none of those that were.
  claim if succeeds and result == :incomplete {
    wire.try_read_piece(packet) is some(piece) and every index: Int {
      @inbox.piece(piece.cut, index) == (old @inbox).piece_with(piece, piece.cut, index)
    }
  }

  claim if fails and (old self).completing_piece(packet) is none { identical(@inbox, old @inbox) }

  if @limit is none or not wire.is_piece(packet) { return @receive_update(packet) }

  piece = wire.read_piece(packet)
  header = piece.cut.header
  if header.stream != @stream.id { fail :other_stream }
  if header.sequence <= (@sequence else 0) {
    // The sender would repeat this snapshot for as long as it's asked for one.
    if header.base is none { @needs_snapshot = false }
    return :stale
  }

  update = @inbox.add(piece) else return :incomplete
  @receive_update(update)
}

fn Receiver.receive_update(edit self, packet: [u8]) -> Outcome fails Refusal {
  update = wire.read_update(packet)
  if update.header.stream != @stream.id { fail :other_stream }
  sequence = update.header.sequence

  // If a damaged header made it ask for a snapshot, the answer may be the state that it holds.
  if sequence == @sequence and update.header.base is none { @needs_snapshot = false }
  if sequence <= (@sequence else 0) { return :stale }

  if update.header.base is some(base) {
    size = @snapshots.size_of(base) else {
      @needs_snapshot = true
      return :missing_base
    }

    if @snapshots.can_patch(base, update.body) {
      @snapshots.receive_patch(base, update)
    } else {
      var buffer = history.reusable(@spare.take(), size)
      buffer.truncate(size)
      buffer.grow_to(size, 0)
      if not @snapshots.unpack_onto(base, update.body, edit buffer) { fail :malformed }

      state_crc = checked_crc(update, buffer)
      if not @snapshots.patch_in(sequence, buffer) {
        @snapshots.swap_in(sequence, edit buffer, state_crc)
      }

      @spare = buffer
    }
  } else {
    state_crc = checked_crc(update, update.body)
    if not @snapshots.patch_in(sequence, update.body) {
      @snapshots.copy_in(sequence, update.body, state_crc, edit @spare)
    }
  }

  proof history.keeps_recent(old @snapshots, @snapshots, sequence, @snapshots.newest_state())
  @sequence = sequence
  @needs_snapshot = false
  @inbox.drop_stale(sequence)
  :applied
}

// Whether a stale packet is a snapshot of the state that's held, or a piece of any snapshot.
spec fn Receiver.ends_request(self, packet: [u8]) -> Bool {
  if @completing_piece(packet) is none and wire.try_read_piece(packet) is some(piece) {
    return piece.cut.header.base is none
  }

  wire.try_read_update(@update_in(packet)) is some(sent)
    and sent.header.base is none
    and sent.header.sequence == @sequence
}

// Returns the CRC-32C of a state, if it's the one that the update was made from.
fn checked_crc(update: Update, state: [u8]) -> u32 fails Refusal {
  state_crc = crc.crc32c(0, state)
  if not update.matches_crc(state_crc, state.size) { fail :bad_checksum }
  state_crc
}

// Returns the packet that tells the sender what this receiver holds. Any one of them may be lost,
// so send them regularly, and not just when an update is applied.
pub fn Receiver.acknowledgment(self) -> List<u8> {
  claim never panics

  // As a sender will read it, it names the state that's held, unless it asks for a full snapshot.
  claim wire.try_read_acknowledgment(result) is some(heard)
    and heard.stream == @stream.id
    and heard.sequence == if @needs_snapshot { none } else { @sequence }

  // It obeys the limit. As far as any report goes, that names just the pieces that are held.
  claim if @limit is some(limit) { result.size <= limit }
  claim if wire.try_read_report(result) is some(report) {
    every index in 0..report.end() {
      report.has(index) == (@inbox.piece(report.cut, index) is not none)
    }
  }

  sequence = if @needs_snapshot { none } else { @sequence }
  acknowledgment = Acknowledgment { stream: @stream.id, sequence }
  if @limit is some(limit) and @inbox.report(limit) is some(report) {
    return wire.write_report(acknowledgment, report, limit)
  }

  wire.write_acknowledgment(acknowledgment)
}
