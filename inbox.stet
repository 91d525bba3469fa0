// The pieces that a receiver has of the updates that aren't whole yet.

import ./wire { Cut, PacketLimit, Piece, Report, Sequence }

const most_updates = 8

// Nothing here is sized by what a piece announces.
type Gathering {
  cut: Cut,
  pieces: Map<Int, List<u8>> = Map(),
  first_missing: Size = 0,
  // No piece from this one on has arrived.
  end: Size = 0,
  was_turned_down: Bool = false,
}

// The update that the sender is repairing comes first, and is never pushed out. Otherwise the new
// ones that arrive during a round trip would keep any from being finished.
pub type Inbox { updates: List<Gathering> }

pub fn Inbox.new() -> Inbox { Inbox { updates: [] } }

// Returns the whole update, if this piece completes it.
pub fn Inbox.add(edit self, piece: Piece) -> List<u8>? {
  var at = @updates.find_where(update => update.cut == piece.cut) else @start(piece.cut)
  if piece.is_kept {
    @updates.swap(0, at)
    at = 0
  }

  @updates[at].add(piece)
}

// Returns the new update's position.
fn Inbox.start(edit self, cut: Cut) -> Int {
  if @updates.size == most_updates { _ = @updates.remove(1) }
  @updates.push(Gathering { cut })
  @updates.size - 1
}

pub fn Inbox.drop_stale(edit self, held: Sequence) {
  @updates.retain(update => update.cut.header.sequence > held)
}

// Reports on the update that's being repaired, or on another if no piece of that one has arrived.
pub fn Inbox.report(self, limit: PacketLimit) -> Report? {
  update = try @updates.first()
  needed = (update.end - update.first_missing).ceil_div(8)
  Report {
    cut: update.cut,
    first_missing: update.first_missing,
    arrived: List.filled_by(min(needed, limit), i => update.mask_at(update.first_missing + 8 * i)),
    has_more: needed > limit,
    was_turned_down: update.was_turned_down,
  }
}

// A bit for each of eight pieces.
fn Gathering.mask_at(self, index: Int) -> u8 {
  var mask: u8 = 0
  for bit in 0..8 { mask |= u8(@pieces.has(index + bit)) << bit }
  mask
}

fn Gathering.add(edit self, piece: Piece) -> List<u8>? {
  if @pieces.has(piece.index) { return none }
  @pieces[piece.index] = copy piece.body
  @end = max(@end, piece.index + 1)
  while @pieces.has(@first_missing) { @first_missing += 1 }
  if @first_missing < @cut.count() { return none }

  var whole = List<u8>()
  whole.reserve_exact(@cut.size)
  for index in 0..@cut.count() { whole.extend(@pieces[index]) }

  // If the update is applied, this is dropped as stale. If not, nothing says which piece was at
  // fault, so none of them is kept.
  self = Gathering { cut: @cut, was_turned_down: true }
  whole
}
