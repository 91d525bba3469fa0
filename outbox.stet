// Chooses the packets for a connection that has a limit.

import random
import ./wire { Cut, PacketLimit, Report, Sequence }

// The most packets that one call may give.
pub type Allowance = Int where it >= 1

// An update that's sent in pieces. It has its own bytes, so it can outlive its state.
type Transfer {
  cut: Cut,
  update: List<u8>,
  // The pieces before this one have had their first turn.
  first_unsent: Size = 0,
  next_repeat: Size = 0,
}

// What the newest update is chosen from: its state, and the one that the receiver is known to hold.
pub data Choice { stream: u32, sequence: Sequence, start: Sequence? }

pub type Outbox {
  // The update that's repaired until it arrives, however many newer states there are by then.
  kept: Transfer?,
  // From the last acknowledgment to arrive. Earlier ones don't count, since the receiver may have
  // restarted.
  report: Report?,
  // The last choice that gave an update which was over the limit.
  last_cut: Choice?,
}

pub fn Outbox.new() -> Outbox { Outbox { kept: none, report: none, last_cut: none } }

pub fn Outbox.hear(edit self, take report: Report?) { @report = report }

// Drops the kept update if the receiver no longer needs it, or can't use it.
pub fn Outbox.drop_finished(edit self, choice: Choice) {
  kept = @kept else return
  header = kept.cut.header
  was_turned_down = @report is some(report) and report.cut == kept.cut and report.was_turned_down
  if header.stream != choice.stream
      or (was_turned_down and header.sequence < choice.sequence)
      or not ((header.base else 0) <= (choice.start else 0) < header.sequence) {
    @kept = none
  }
}

// Whether `packets` has to be given the newest update. A large one isn't made over and over, just
// to find that it has to wait.
pub fn Outbox.needs_update(self, choice: Choice) -> Bool { @kept is none or @last_cut != choice }

pub fn Outbox.packets(
  edit self,
  choice: Choice,
  take update: List<u8>?,
  limit: PacketLimit,
  allowance: Allowance,
) -> List<List<u8>> {
  newest = if take update is some(whole) { @offer(choice, whole, limit, allowance) } else { [] }
  if newest.is_empty() { return @kept_pieces(allowance) }

  // If the receiver has nothing unfinished, new updates are either arriving whole or not at all.
  report = @report else return newest

  // If it reports on another update, the kept one is probably still on its way. Just one piece is
  // enough to get a report on that.
  room = allowance - newest.size
  is_reported = @kept is some(kept) and kept.cut == report.cut
  mixed(newest, @kept_pieces(if is_reported { room } else { min(room, 1) }), choice.sequence)
}

// Either keeps the newest update, or returns all of its packets, or leaves it for later.
fn Outbox.offer(
  edit self,
  choice: Choice,
  take update: List<u8>,
  limit: PacketLimit,
  allowance: Allowance,
) -> List<List<u8>> {
  if update.size <= limit { return [update] }

  is_new = not (@last_cut is some(last) and last == Choice { ..choice, start: last.start })
  @last_cut = choice
  newest = Transfer(update, limit)
  count = newest.cut.count()

  // Each update that takes another's place is smaller, so one of them is finished in the end.
  if @kept is not some(kept) or (is_new and count < kept.cut.count() - kept.first_unsent) {
    @kept = newest
    return []
  }

  if not is_new or count > allowance / 2 { return [] }
  List.filled_by(count, index => wire.write_piece(newest.cut, newest.update, index, is_kept: false))
}

fn Outbox.kept_pieces(edit self, room: Int) -> List<List<u8>> {
  edit kept = @kept else return []
  indexes = if @report is some(report) and report.cut == kept.cut {
    kept.next_indexes(report, room)
  } else {
    kept.next_indexes(Report.empty(kept.cut), room)
  }

  indexes.map(index => wire.write_piece(kept.cut, kept.update, index, is_kept: true))
}

// A link may lose the same places in every call, as a short queue does. If the repairs always had
// those, and the newest update had one too, nothing would ever be finished.
fn mixed(take newest: List<List<u8>>, take repairs: List<List<u8>>, seed: Int) -> List<List<u8>> {
  var rng = random.new(seed)
  rest = newest.split_off(rng.below(newest.size + 1))
  newest.append(repairs)
  newest.append(rest)
  newest
}

fn Transfer.new(take update: List<u8>, limit: PacketLimit) -> Transfer {
  header = (wire.read_update(update) catch _ { panic("the sender's update is malformed") }).header
  Transfer { cut: Cut(header, update.size, limit), update }
}

// The pieces that haven't had a turn come first. Those from earlier calls then take turns, but only
// as far as the report goes, so that each one that gets through is one that the receiver lacked.
fn Transfer.next_indexes(edit self, report: Report, room: Int) -> List<Size> {
  var indexes = List<Size>()
  end = min(@first_unsent, report.end())
  @first_unsent = add_indexes(edit indexes, @first_unsent, @cut.count(), report, room)

  middle = min(@next_repeat, end)
  @next_repeat = add_indexes(edit indexes, middle, end, report, room)
  if indexes.size < room {
    @next_repeat = add_indexes(edit indexes, 0, middle, report, room)
  }

  indexes
}

// Adds those in a range that aren't reported, until there are `room` in all. Returns where it
// stopped.
fn add_indexes(edit indexes: List<Size>, from: Size, to: Size, report: Report, room: Int) -> Size {
  var at = max(from, report.first_missing)
  while at < to and indexes.size < room {
    if not report.has(at) { indexes.push(at) }
    at += 1
  }

  at
}
