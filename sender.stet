// Publishes states, makes each receiver's packets, and takes in its acknowledgments.

part of changedbytes

pub type Sender {
  pub readonly stream: Stream,
  // The newest state's number, or none before the first is published.
  pub readonly sequence: Sequence?,
  snapshots: History,
  newest_checksum: u32,
  spare: List<u8>,
}
  claim @snapshots.capacity() == @stream.history
  claim @snapshots.is_sound() and @snapshots.newest == (@sequence else 0)
  claim @sequence is none
    or @newest_checksum == wire.state_checksum(@snapshots.crc, @snapshots.newest_state().size)

  // It keeps just the last `history` states.
  claim every number: Sequence {
    (@snapshots.snapshot(number) is not none)
      == (0 <= (@sequence else 0) - number < @stream.history)
  }

// The state that was published with this number, if it's still kept.
pub spec fn Sender.snapshot(self, sequence: Int) -> [u8]? { @snapshots.snapshot(sequence) }

pub fn Sender.new(stream: Stream) -> Sender {
  claim result.stream == stream and result.sequence is none

  snapshots = History(stream.history)
  Sender { stream, sequence: none, snapshots, newest_checksum: 0, spare: [] }
}

// Keeps a copy of `state`, as the one that updates will carry from now on.
pub fn Sender.publish(edit self, state: [u8]) {
  claim never panics except [has_no_more_numbers]
  claim terminates
  claim @sequence == (old @sequence else 0) + 1 and @stream == old @stream
  claim @sequence is some(newest) and @snapshot(newest) == state

  // Any other snapshot that's kept is as it was.
  claim every number: Sequence {
    number == @sequence
      or @snapshot(number) is none
      or @snapshot(number) == (old self).snapshot(number)
  }

  sequence = (@sequence else 0).checked_add(1) else has_no_more_numbers()
  if not @snapshots.patch_in(sequence, state) {
    @snapshots.copy_in(sequence, state, crc.crc32c(0, state), edit @spare)
  }

  proof history.keeps_recent(old @snapshots, @snapshots, sequence, state)
  @newest_checksum = wire.state_checksum(@snapshots.crc, state.size)
  @sequence = sequence
}

fn has_no_more_numbers() -> never { panic("a stream can't have 2^63 states") }

// The state that this peer's next update starts from. An acknowledgment that goes backward is
// usually just late, but it may come from a receiver that has restarted. With no newer state to
// send, nothing else would ever find that out, so then it's believed.
fn Sender.start_for(self, peer: Peer) -> Sequence? {
  // It's always one that was acknowledged, and the newest of those if there's a newer state to
  // send.
  claim result == peer.acknowledged(@stream)
    or (result == peer.last_heard and peer.acknowledged(@stream) == @sequence)
  claim (result is some(start) and start == @sequence)
    == (@sequence is some(last) and peer.acknowledged(@stream) == last and peer.last_heard == last)

  newest = try peer.acknowledged(@stream)
  if newest == @sequence { peer.last_heard } else { newest }
}

// That state, if changes can be made from it. Otherwise any update is a full snapshot.
fn Sender.usable_base(self, peer: Peer) -> Sequence? {
  (newest, start) = (try @sequence, try @start_for(peer))
  size = @snapshots.newest_state().size
  if start < newest and @snapshots.size_of(start) == size { start } else { none }
}

// The changes that this peer has to be sent, if any: those from a snapshot that's still kept, when
// they and its age take fewer bytes than the state.
spec fn Sender.changes_for(self, peer: Peer) -> [u8]? {
  (newest, start) = (try @sequence, try @start_for(peer))
  (state, base) = (try @snapshot(newest), try @snapshot(start))
  if start >= newest or base.size != state.size { return none }
  changes = encoding.changes_between(base, state)
  if leb128.encoding(newest - start).size + changes.size < state.size { changes } else { none }
}

// Returns the packet that brings this receiver to the newest state. It's none if nothing has been
// published, or if the receiver's last acknowledgment was of that state.
pub fn Sender.update_for(self, peer: Peer) -> List<u8>? {
  require peer.limit is none, "a Peer with a limit gets its packets from packets_for"
  claim never panics
  claim terminates
  claim result == @whole_update(peer)

  @whole_update(peer)
}

// Returns this tick's packets for a receiver, which are at most `allowance`. An update that's over
// the peer's limit goes in pieces. With no limit, it's just the packet from `update_for`.
pub fn Sender.packets_for(self, edit peer: Peer, allowance: Allowance) -> List<List<u8>> {
  spec newest = @whole_update(old peer)

  claim never panics
  claim terminates
  claim identical(peer, Peer { ..old peer, outbox: peer.outbox })
  claim result.size <= allowance and outbox.are_distinct(result)
  claim if @sequence is none or @sequence == @start_for(peer) { result.is_empty() }
  claim if peer.limit is some(limit) {
    every packet in result { packet.size <= limit and peer.outbox.may_send(packet) }
  } else if newest is some(update) {
    result == [update]
  }

  // Each packet comes from the newest update or the repair, which was once the newest.
  claim every packet in result {
    outbox.is_from(packet, newest) or outbox.is_from(packet, peer.outbox.repair_update())
  }

  claim peer.outbox.repair_update() is not some(repair)
    or (old peer).outbox.repair_update() == repair
    or newest == repair

  // A small update doesn't wait, in the first call after it's published.
  claim if peer.limit is some(limit)
      and @sequence is some(sequence)
      and newest is some(update)
      and (old peer).outbox.is_new(@stream.id, sequence) {
    peer.outbox.is_fresh(result, update, limit, allowance)
  }

  limit = peer.limit else {
    update = @whole_update(peer) else return []
    return [update]
  }

  sequence = @sequence else return []
  choice = Choice { stream: @stream.id, sequence, start: @start_for(peer) }
  needs_update = peer.outbox.prepare(choice, @snapshot_size_for(peer), limit, allowance)
  update = if needs_update { @whole_update(peer) } else { none }
  peer.outbox.packets(choice, update, limit, allowance)
}

// The newest update's size, if it has no base and so has to be a full snapshot.
fn Sender.snapshot_size_for(self, peer: Peer) -> Size? {
  if @usable_base(peer) is not none { return none }
  wire.snapshot_size(try @sequence, @snapshots.newest_state().size)
}

// The newest update, before it's cut up.
fn Sender.whole_update(self, peer: Peer) -> List<u8>? {
  claim never panics
  claim terminates
  claim (result is none) == (@sequence is none or @sequence == @start_for(peer))

  // The packet, as a receiver will read it, names no base but the one that was acknowledged.
  claim if result is some(packet) {
    wire.try_read_update(packet) is some(sent)
      and sent.header.sequence == @sequence
      and (sent.header.base is none or sent.header.base == @start_for(peer))
  }

  // It has the newest state's checksum, and its changes whenever they're smaller, or else all of
  // it.
  claim if result is some(packet) {
    wire.try_read_update(packet) is some(sent)
      and @snapshot(sent.header.sequence) is some(state)
      and sent.header.stream == @stream.id
      and sent.is_of(state)
      and sent.checked_fields == wire.header_fields(sent.header)
      and (sent.header.base is none) == (@changes_for(peer) is none)
      and sent.body == (@changes_for(peer) else state)
  }

  // It's never larger than a full snapshot.
  claim if result is some(packet) {
    @sequence is some(newest)
      and packet.size <= 9 + leb128.encoding(newest).size + @snapshots.newest_state().size
  }

  sequence = try @sequence
  if @start_for(peer) == sequence { return none }

  state = @snapshots.newest_state()
  proof history.keeps_newest(@snapshots)
  header = Header { stream: @stream.id, sequence, base: none }
  if @usable_base(peer) is some(base) {
    var changes = wire.write_header(Header { ..header, base }, @newest_checksum)
    if @snapshots.pack_since(base, wire.snapshot_size(sequence, state.size), edit changes) {
      return changes
    }
  }

  var full = wire.write_header(header, @newest_checksum)
  full.extend(state)
  full
}

// Takes in a packet that this peer's receiver made with `acknowledgment`.
pub fn Sender.acknowledge(self, edit peer: Peer, packet: [u8]) fails Refusal {
  claim never panics
  claim terminates

  // It takes every sound acknowledgment of a state that was published, and nothing else.
  claim succeeds
    == (wire.try_read_acknowledgment(packet) is some(heard)
      and heard.stream == @stream.id
      and (heard.sequence else 0) <= (@sequence else 0))
  claim if fails { peer == old peer }
  claim peer.limit == old peer.limit
    and peer.outbox.repair_update() == (old peer).outbox.repair_update()

  // Only this acknowledgment's report counts from now on.
  claim if succeeds { peer.outbox.report == wire.try_read_report(packet) }

  // The peer then knows of the newer state, or of none if a full snapshot was asked for.
  claim if succeeds and wire.try_read_acknowledgment(packet) is some(heard) {
    known = (old peer).acknowledged(@stream) else 0
    peer.last_heard == heard.sequence
      and (peer.acknowledged(@stream) else 0)
        == if heard.sequence is some(sequence) { max(sequence, known) } else { 0 }
  }

  // What it's told gives no base to a sender of any other stream.
  claim if succeeds {
    every other: Stream { other.id == @stream.id or peer.acknowledged(other) is none }
  }

  (acknowledgment, report) = wire.read_reply(packet)
  if acknowledgment.stream != @stream.id { fail :other_stream }
  if (acknowledgment.sequence else 0) > (@sequence else 0) { fail :never_published }
  peer.last_heard = acknowledgment.sequence
  peer.outbox.hear(report)

  // A late acknowledgment isn't an error, but a newer snapshot makes a better base.
  newest = peer.acknowledged(@stream) else 0
  if acknowledgment.sequence is some(sequence) and sequence < newest { return }
  peer.known = acknowledgment
}
