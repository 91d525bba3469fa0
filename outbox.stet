// Chooses the packets for a connection that has a limit.

import ./wire { Cut, PacketLimit, Sequence }

// The most packets that one call may give.
pub type Allowance = Int where it >= 1

// An update that's sent in pieces. It has its own bytes, so it can outlive its state.
type Transfer {
  cut: Cut,
  update: List<u8>,
  // The pieces before this one have had their first turn.
  first_unsent: Size = 0,
  next_repeat: Size = 0,
}

// What the newest update is chosen from: its state, and the one that the receiver is known to hold.
pub data Choice { stream: u32, sequence: Sequence, start: Sequence? }

pub type Outbox {
  // The update that's repaired until it arrives, however many newer states there are by then.
  kept: Transfer?,
}

pub fn Outbox.new() -> Outbox { Outbox { kept: none } }

// Drops the kept update if the receiver no longer needs it, or can't use it.
pub fn Outbox.drop_finished(edit self, choice: Choice) {
  kept = @kept else return
  header = kept.cut.header
  if header.stream != choice.stream
      or not ((header.base else 0) <= (choice.start else 0) < header.sequence) {
    @kept = none
  }
}

// Whether `packets` has to be given the newest update.
pub fn Outbox.needs_update(self) -> Bool { @kept is none }

pub fn Outbox.packets(
  edit self,
  take update: List<u8>?,
  limit: PacketLimit,
  allowance: Allowance,
) -> List<List<u8>> {
  if take update is some(newest) {
    if newest.size <= limit { return [newest] }
    @kept = Transfer(newest, limit)
  }

  edit kept = @kept else return []
  indexes = kept.next_indexes(allowance)
  indexes.map(index => wire.write_piece(kept.cut, kept.update, index, is_kept: true))
}

fn Transfer.new(take update: List<u8>, limit: PacketLimit) -> Transfer {
  header = (wire.read_update(update) catch _ { panic("the sender's update is malformed") }).header
  Transfer { cut: Cut(header, update.size, limit), update }
}

// The pieces that haven't had a turn come first. Those from earlier calls then take turns.
fn Transfer.next_indexes(edit self, room: Int) -> List<Size> {
  var indexes = List<Size>()
  end = @first_unsent
  @first_unsent = add_indexes(edit indexes, @first_unsent, @cut.count(), room)

  middle = min(@next_repeat, end)
  @next_repeat = add_indexes(edit indexes, middle, end, room)
  if indexes.size < room { @next_repeat = add_indexes(edit indexes, 0, middle, room) }
  indexes
}

// Adds those in a range, until there are `room` in all. Returns where it stopped.
fn add_indexes(edit indexes: List<Size>, from: Size, to: Size, room: Int) -> Size {
  var at = from
  while at < to and indexes.size < room {
    indexes.push(at)
    at += 1
  }

  at
}
