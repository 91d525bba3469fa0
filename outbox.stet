// Chooses the packets for a connection that has a limit.
//
// One update at a time is the repair, whose missing pieces are sent until it arrives. A newer one
// often has to wait for it, and making an update is costly. So a call has two halves: `prepare`
// says whether the newest update is needed, and `packets` is then given it.

import random
import ./wire { Cut, Header, PacketLimit, Report, Sequence }

// The most packets that one call may give.
pub type Allowance = Int where it >= 1

// An update that's sent in pieces. It has its own bytes, so it can outlive its state.
type Transfer {
  cut: Cut,
  update: List<u8>,
  // What it was cut for. The connection's limit may have changed since.
  limit: PacketLimit,
  // The pieces before this one have had their first turn.
  first_unsent: Size = 0,
  next_repeat: Size = 0,
  // A lower limit made it start over, or did that to one whose place it took.
  has_started_over: Bool = false,
}
  claim @update.size == @cut.size and @cut.fits(@limit)
  claim wire.try_read_update(@update) is some(whole) and whole.header == @cut.header

// What the newest update is chosen from: its state, and the one that the receiver is known to hold.
pub data Choice { stream: u32, sequence: Sequence, start: Sequence? }

fn Choice.has_same_state(self, other: Choice) -> Bool {
  @stream == other.stream and @sequence == other.sequence
}

// What becomes of the newest update, when it's over the limit.
type Plan = repair | send_once | wait

// An update that was given a Plan. A snapshot that has to wait gets one without being made.
type Planned { choice: Choice, size: Size }

pub type Outbox {
  // The update that's repaired until it arrives, however many newer states there are by then.
  repair: Transfer?,
  // From the last acknowledgment to arrive. Earlier ones don't count, since the receiver may have
  // restarted.
  pub readonly report: Report?,
  last_planned: Planned?,
}

pub fn Outbox.new() -> Outbox { Outbox { repair: none, report: none, last_planned: none } }

pub fn Outbox.hear(edit self, take report: Report?) { @report = report }

// Starts a call, and returns whether `packets` has to be given the newest update. One that's known
// to wait isn't made: a snapshot not even once, and changes not a second time. `snapshot_size` is
// that update's size, if it's sure to be a full snapshot.
pub fn Outbox.prepare(
  edit self,
  choice: Choice,
  snapshot_size: Size?,
  limit: PacketLimit,
  allowance: Allowance,
) -> Bool {
  // The newest update's plan depends on how far the repair has to go, so that's settled first.
  @drop_finished(choice)
  @fit_repair(limit)
  if @repair is none { return true }

  if snapshot_size is some(size) and size > limit {
    header = Header { stream: choice.stream, sequence: choice.sequence, base: none }
    if @plan_for(choice, Cut(header, size, limit), allowance) == :wait {
      @last_planned = Planned { choice, size }
      return false
    }
  }

  @last_planned is not some(last) or last.choice != choice or last.size <= limit
}

// Finishes the call that `prepare` started.
internal fn Outbox.packets(
  edit self,
  choice: Choice,
  take update: List<u8>?,
  limit: PacketLimit,
  allowance: Allowance,
) -> List<List<u8>> {
  spec given = old update

  proved require @fits(limit), update is not some(whole) or wire.try_read_update(whole) is not none
  claim never panics
  claim terminates
  claim @fits(limit) and identical(@report, old @report)
  claim @last_planned == old @last_planned or @last_planned?.choice == choice
  claim @repair_update() == (old self).repair_update() or @repair_update() == given
  claim result.size <= allowance and are_distinct(result)
  claim every packet in result { packet.size <= limit and @may_send(packet) }
  claim every packet in result { is_from(packet, given) or is_from(packet, @repair_update()) }
  claim if given is none and old @repair is none { result.is_empty() }
  claim if given is some(whole) and (old self).is_new(choice.stream, choice.sequence) {
    @is_fresh(result, whole, limit, allowance)
  }

  newest = if take update is some(whole) { @offer(choice, whole, limit, allowance) } else { [] }
  if newest.is_empty() { return @repair_pieces(allowance) }

  // Since the limit rose, the repair may be the very update that now goes whole.
  if @repair is some(repair) and repair.update == newest[0] { return newest }

  // If the receiver has nothing unfinished, new updates are either arriving whole or not at all.
  report = @report else return newest

  // If it reports on another update, the repair is probably still on its way. Just one piece is
  // enough to get a report on that.
  room = allowance - newest.size
  is_reported = @repair is some(repair) and repair.cut == report.cut
  mixed(newest, @repair_pieces(if is_reported { room } else { min(room, 1) }), choice.sequence)
}

// Drops the repair if the receiver no longer needs it, or can't use it.
fn Outbox.drop_finished(edit self, choice: Choice) {
  claim identical(self, old self) or identical(self, Outbox { ..old self, repair: none })
  claim if choice.start == choice.sequence { @repair is none }

  repair = @repair else return
  header = repair.cut.header
  was_turned_down = @report is some(report) and report.cut == repair.cut and report.was_turned_down
  if header.stream != choice.stream
      or (was_turned_down and header.sequence < choice.sequence)
      or not ((header.base else 0) <= (choice.start else 0) < header.sequence <= choice.sequence) {
    @repair = none
  }
}

// Starts the repair over in smaller pieces, if the limit has fallen. A higher limit leaves it as it
// is, so that the pieces which have arrived still count.
fn Outbox.fit_repair(edit self, limit: PacketLimit) {
  claim never panics
  claim @fits(limit) and @repair_update() == (old self).repair_update()
  claim identical(self, Outbox { ..old self, repair: @repair })
  claim if (old self).fits(limit) { identical(self, old self) }

  edit repair = @repair else return
  if repair.limit <= limit { return }

  // A limit that kept falling by a little would otherwise make it start over in every call.
  lower = if repair.has_started_over { min(limit, max(repair.limit * 7 / 8, 64)) } else { limit }
  repair = Transfer(repair.update.take(), lower)
  repair.has_started_over = true
}

// Either makes the newest update the repair, or returns all of its packets, or leaves it for later.
fn Outbox.offer(
  edit self,
  choice: Choice,
  take update: List<u8>,
  limit: PacketLimit,
  allowance: Allowance,
) -> List<List<u8>> {
  spec cut = Cut((wire.try_read_update(old update) else never).header, (old update).size, limit)

  proved require @fits(limit), wire.try_read_update(update) is not none
  claim never panics
  claim @fits(limit) and identical(@report, old @report)
  claim @last_planned == old @last_planned or @last_planned?.choice == choice
  claim @repair_update() == (old self).repair_update() or @repair_update() == old update
  claim result.size <= allowance and are_distinct(result)
  claim every packet in result {
    packet.size <= limit and not is_repair_piece(packet) and is_from(packet, old update)
  }

  claim if (old update).size <= limit {
    result == [old update]
  } else if (old self).is_new(choice.stream, choice.sequence) and 2 * cut.count() <= allowance {
    if result.is_empty() {
      @repair is some(repair) and repair.cut == cut and repair.first_unsent == 0
    } else {
      result.size == cut.count()
        and every index in 0..cut.count() { is_piece(result[index], cut, index) }
    }
  }

  if update.size <= limit { return [update] }

  var newest = Transfer(update, limit)
  plan = @plan_for(choice, newest.cut, allowance)
  @last_planned = Planned { choice, size: newest.cut.size }

  match plan {
    :repair => {
      newest.has_started_over = @repair is some(replaced) and replaced.has_started_over
      @repair = newest
      []
    }
    :send_once => List.filled_by(newest.cut.count(), index => {
      wire.write_piece(newest.cut, newest.update, index, is_repair: false)
    })
    :wait => []
  }
}

fn Outbox.plan_for(self, choice: Choice, cut: Cut, allowance: Allowance) -> Plan {
  repair = @repair else return :repair

  // Each state has one chance to get past the repair, and a new base doesn't give it another.
  if @last_planned is some(last) and last.choice.has_same_state(choice) { return :wait }
  if repair.gives_way_to(cut) { return :repair }
  if cut.count() <= allowance / 2 { :send_once } else { :wait }
}

fn Outbox.repair_pieces(edit self, room: Int) -> List<List<u8>> {
  proved require room >= 0
  claim never panics
  claim terminates
  claim identical(self, Outbox { ..old self, repair: @repair })
    and @repair_update() == (old self).repair_update()
  claim every limit: PacketLimit {
    not (old self).fits(limit) or (@fits(limit) and every packet in result { packet.size <= limit })
  }

  claim result.size <= room and are_distinct(result)
  claim every packet in result {
    is_repair_piece(packet) and @may_send(packet) and is_from(packet, @repair_update())
  }

  claim if old @repair is some(repair) {
    repair.first_unsent > 0 or room < repair.cut.count() or every index in 0..repair.cut.count() {
      @has_heard_of(repair.cut, index)
        or any packet in result { is_piece(packet, repair.cut, index) }
    }
  } else {
    result.is_empty()
  }

  edit repair = @repair else return []
  indexes = if @report is some(report) and report.cut == repair.cut {
    repair.next_indexes(report, room)
  } else {
    repair.next_indexes(Report.empty(repair.cut), room)
  }

  indexes.map(index => wire.write_piece(repair.cut, repair.update, index, is_repair: true))
}

// A link may lose the same places in every call, as a short queue does. If the repair always had
// those, and the newest update had one too, nothing would ever be finished.
fn mixed(take newest: List<List<u8>>, take repair: List<List<u8>>, seed: Int) -> List<List<u8>> {
  claim never panics
  claim terminates
  claim result.size == (old newest).size + (old repair).size
  claim every packet in result { (old newest).has(packet) or (old repair).has(packet) }
  claim every packet in old newest { result.has(packet) }
  claim if are_distinct(old newest)
      and are_distinct(old repair)
      and every packet in old newest { not (old repair).has(packet) } {
    are_distinct(result)
  }

  var rng = random.new(seed)
  rest = newest.split_off(rng.below(newest.size + 1))
  newest.append(repair)
  newest.append(rest)
  newest
}

fn Transfer.new(take update: List<u8>, limit: PacketLimit) -> Transfer {
  proved require wire.try_read_update(update) is not none

  header = (wire.read_update(update) catch _ { panic("the sender's update is malformed") }).header
  Transfer { cut: Cut(header, update.size, limit), update, limit }
}

// Each update that takes another's place has fewer pieces, so one of them is finished in the end.
// But larger pieces may have to be cut again, and a limit that went up and down would do that to
// each update in turn. So once it has fallen, they need to leave time for going out twice.
fn Transfer.gives_way_to(self, newer: Cut) -> Bool {
  claim if result and @has_started_over { newer.size < @cut.size }
  claim if result and @has_started_over and newer.stride > @cut.stride {
    2 * newer.size < @cut.size
  }

  is_at_risk = @has_started_over and newer.stride > @cut.stride
  count = if is_at_risk { 2 * newer.size.ceil_div(@cut.stride) } else { newer.count() }
  count < @cut.count() - @first_unsent
}

// The pieces that haven't had a turn come first. Those from earlier calls then take turns, but only
// as far as the report goes, so that each one that gets through is one that the receiver lacked.
fn Transfer.next_indexes(edit self, report: Report, room: Int) -> List<Size> {
  proved require room >= 0, report.cut == @cut
  claim never panics
  claim terminates
  claim @cut == old @cut and @update == old @update and result.size <= room
  claim every index in result { index < @cut.count() and not report.has(index) }
  claim every j in 0..result.size {
    every i in 0..j { result[i] != result[j] }
  }

  // No piece misses its first turn, and none has a second until all have had one.
  claim every index in old @first_unsent..min(@first_unsent, @cut.count()) {
    report.has(index) or result.has(index)
  }

  claim @first_unsent >= @cut.count()
    or (@first_unsent >= old @first_unsent + room
      and every index in result { index >= old @first_unsent })

  var indexes = List<Size>()
  end = min(@first_unsent, report.end())
  @first_unsent = add_indexes(edit indexes, @first_unsent, @cut.count(), report, room)

  middle = min(@next_repeat, end)
  @next_repeat = add_indexes(edit indexes, middle, end, report, room)
  if indexes.size < room {
    @next_repeat = add_indexes(edit indexes, 0, middle, report, room)
  }

  indexes
}

// Adds those in a range that aren't reported, until there are `room` in all. Returns where it
// stopped.
fn add_indexes(edit indexes: List<Size>, from: Size, to: Size, report: Report, room: Int) -> Size {
  proved require indexes.size <= room
  claim never panics
  claim terminates
  claim (old indexes).is_prefix_of(indexes) and indexes.size <= room
  claim result >= from + indexes.size - (old indexes).size
    and (result >= to or indexes.size == room)
  claim every k in (old indexes).size..indexes.size {
    from <= indexes[k] < to and not report.has(indexes[k])
  }

  claim every j in (old indexes).size..indexes.size {
    every i in (old indexes).size..j { indexes[i] < indexes[j] }
  }

  claim every index in from..result { report.has(index) or indexes.has(index) }

  var at = max(from, report.first_missing)
  while at < to and indexes.size < room {
    if not report.has(at) { indexes.push(at) }
    at += 1
  }

  at
}

// These terms are for claims.

pub spec fn Outbox.repair_update(self) -> List<u8>? { (try @repair).update }

pub spec fn Outbox.fits(self, limit: Int) -> Bool {
  @repair is not some(repair) or repair.limit <= limit
}

// No update to this state has been given a Plan yet.
pub spec fn Outbox.is_new(self, stream: u32, sequence: Int) -> Bool {
  @last_planned is not some(last)
    or last.choice.stream != stream
    or last.choice.sequence != sequence
}

pub spec fn Outbox.has_heard_of(self, cut: Cut, index: Size) -> Bool {
  @report is some(report) and report.cut == cut and report.has(index)
}

// The packet is all of this update, or one of its pieces.
pub spec fn is_from(packet: [u8], update: List<u8>?) -> Bool {
  opaque

  whole = update else return false
  piece = wire.try_read_piece(packet) else return packet == whole
  wire.try_read_update(whole) is some(sent)
    and piece.cut.header == sent.header
    and piece.is_of(whole)
}

spec fn is_piece(packet: [u8], cut: Cut, index: Int) -> Bool {
  wire.try_read_piece(packet) is some(piece) and piece.cut == cut and piece.index == index
}

spec fn is_repair_piece(packet: [u8]) -> Bool {
  wire.try_read_piece(packet) is some(piece) and piece.is_repair
}

// It isn't a piece of the repair that the last acknowledgment reports.
pub spec fn Outbox.may_send(self, packet: [u8]) -> Bool {
  wire.try_read_piece(packet) is not some(piece)
    or not (piece.is_repair and @has_heard_of(piece.cut, piece.index))
}

// If the update fits one packet or half the allowance, all of it is in these, or has arrived.
pub spec fn Outbox.is_fresh(
  self,
  packets: [List<u8>],
  update: [u8],
  limit: PacketLimit,
  allowance: Int,
) -> Bool {
  if update.size <= limit {
    return any packet in packets { packet == update }
  }

  sent = wire.try_read_update(update) else return false
  if update.size > 1 << 56 { return false }
  cut = Cut(sent.header, update.size, limit)
  2 * cut.count() > allowance or every index in 0..cut.count() {
    @has_heard_of(cut, index) or any packet in packets { is_piece(packet, cut, index) }
  }
}

pub spec fn are_distinct(packets: [List<u8>]) -> Bool {
  every j in 0..packets.size {
    every i in 0..j { packets[i] != packets[j] }
  }
}
