// The pieces that a receiver has of the updates that aren't whole yet.

part proofs/inbox

import ./arrivals { Arrivals }
import ./wire { Cut, PacketLimit, Piece, Report, Sequence }

const most_updates = 8
const front = 0

// Nothing here is sized by what a piece announces.
type Gathering {
  cut: Cut,
  pieces: Map<Int, List<u8>> = Map(),
  arrivals: Arrivals = Arrivals(),
  first_missing: Size = 0,
  // No piece from this one on has arrived.
  end: Size = 0,
  was_turned_down: Bool = false,
  // One of its pieces said that the sender was repairing it.
  is_repair: Bool = false,
}
  claim @first_missing <= @end <= @cut.count() and @first_missing < @cut.count()
  claim every index: Int { not @pieces.has(index) or 0 <= index < @end }
  claim every index: Int { @arrivals.has(index) == @pieces.has(index) }
  claim not @pieces.has(@first_missing) and every index in 0..@first_missing { @pieces.has(index) }

// The updates stand in a line, which a new one joins at the back. The one at the front is reported,
// and a repair changes places with it whenever one of its pieces arrives. So the line is only
// roughly in order of age.
pub type Inbox { updates: List<Gathering> }
  claim @updates.size <= 8
  claim every i, a in @updates {
    every j, b in @updates { i == j or a.cut != b.cut }
  }

pub fn Inbox.new() -> Inbox {
  claim every cut: Cut {
    every index: Int { result.piece(cut, index) is none }
  }

  Inbox { updates: [] }
}

// Returns the whole update, if this piece completes it.
pub fn Inbox.add(edit self, piece: Piece) -> List<u8>? {
  claim never panics
  claim terminates
  claim (result is not none) == (old self).is_completed_by(piece)
  claim if result is some(whole) { whole == (old self).joined(piece, piece.cut.count()) }
  claim if (old self).is_for(piece.cut.header.stream) { @is_for(piece.cut.header.stream) }

  // A piece is only ever held in its own place.
  claim every cut: Cut {
    every index: Int {
      @piece(cut, index) is none or @piece(cut, index) == (old self).piece_with(piece, cut, index)
    }
  }

  // Until its update is whole, none of that one's pieces is lost.
  claim if result is none {
    every index: Int {
      @piece(piece.cut, index) == (old self).piece_with(piece, piece.cut, index)
    }
  }

  // No piece of another update or size costs the latest repair any of its own.
  claim every update in old @updates {
    update.cut == piece.cut or not (old self).is_latest_repair(update) or every index: Int {
      @piece(update.cut, index) == (old self).piece(update.cut, index)
    }
  }

  var at = @updates.find_where(update => update.cut == piece.cut) else @start(piece.cut)
  if piece.is_repair { at = @mark_repair(at) }

  spec gathering = @updates[at]
  proof finds_pieces(old self)
  prove every index: Int { gathering.piece(index) == (old self).piece(piece.cut, index) }

  whole = @updates[at].add(piece)
  proof { joins_same(old self, gathering, piece, piece.cut.count()) }

  whole
}

// Returns the new update's position.
fn Inbox.start(edit self, cut: Cut) -> Int {
  proved require every update in @updates { update.cut != cut }

  if @updates.size == most_updates { @push_out_one() }
  @updates.push(Gathering { cut })
  @updates.size - 1
}

// Returns the update's new position.
fn Inbox.mark_repair(edit self, at: Int) -> Int {
  @updates.swap(front, at)
  @updates[front].is_repair = true
  front
}

// Drops the first update in the line that isn't spared.
fn Inbox.push_out_one(edit self) {
  var at = front
  while @is_spared(at) {
    // No two are both the latest repair, so this stops well before the end.
    invariant at <= 2 and every earlier in 0..at { @is_spared(earlier) }

    at += 1
  }

  _ = @updates.remove(at)
}

// The sender's repair mustn't be pushed out, or the new updates that arrive during a round trip
// would keep any from being finished. It's usually at the front, but a late piece may have put
// another there, so the latest repair is spared too. That alone won't do, since a piece from before
// a restart could look like the latest for good.
fn Inbox.is_spared(self, at: Int) -> Bool { at == front or @is_latest_repair(@updates[at]) }

fn Inbox.is_latest_repair(self, update: Gathering) -> Bool {
  update.is_repair and @updates.all(other => {
    not other.is_repair or other.cut == update.cut or is_repaired_after(update.cut, other.cut)
  })
}

// A sender goes on to a newer state, or falls back on an older base or none, or cuts smaller
// pieces.
fn is_repaired_after(a: Cut, b: Cut) -> Bool {
  if a.header.sequence != b.header.sequence { return a.header.sequence > b.header.sequence }
  if a.header.base != b.header.base { return (a.header.base else 0) < (b.header.base else 0) }
  a.stride < b.stride
}

pub fn Inbox.drop_stale(edit self, held: Sequence) {
  claim every stream: u32 { @is_for(stream) or not (old self).is_for(stream) }
  claim every cut: Cut {
    every index: Int {
      @piece(cut, index)
        == if cut.header.sequence > held { (old self).piece(cut, index) } else { none }
    }
  }

  @updates.retain(update => update.cut.header.sequence > held)
}

// Reports on the repair whose piece arrived last, or on another update if that one isn't held.
pub fn Inbox.report(self, limit: PacketLimit) -> Report? {
  claim never panics
  claim every stream: u32 {
    result is not some(report) or report.cut.header.stream == stream or not @is_for(stream)
  }

  claim if result is some(report) {
    every index in 0..report.end() { report.has(index) == (@piece(report.cut, index) is not none) }
  }

  update = try @updates.get(front)
  needed = (update.end - update.first_missing).ceil_div(8)
  Report {
    cut: update.cut,
    first_missing: update.first_missing,
    arrived: update.arrivals.masks(update.first_missing, u16(min(needed, limit))),
    has_more: needed > limit,
    was_turned_down: update.was_turned_down,
  }
}

fn Gathering.add(edit self, piece: Piece) -> List<u8>? {
  proved require piece.cut == @cut
  claim never panics
  claim terminates
  claim @cut == old @cut
  claim (result is not none)
    == every index in 0..@cut.count() { (old self).piece_with(piece, index) is not none }
  claim if result is some(whole) { whole == (old self).joined(piece, @cut.count()) }
  claim every index: Int {
    @piece(index) == if result is none { (old self).piece_with(piece, index) } else { none }
  }

  if @pieces.has(piece.index) { return none }
  @pieces[piece.index] = copy piece.body
  @arrivals.add(piece.index)
  @end = max(@end, piece.index + 1)
  while @pieces.has(@first_missing) {
    invariant @first_missing <= @end and every index in 0..@first_missing { @pieces.has(index) }
    decreases @end - @first_missing

    @first_missing += 1
  }

  if @first_missing < @cut.count() { return none }

  var whole = List<u8>()
  whole.reserve_exact(@cut.size)
  for index in 0..@cut.count() {
    invariant whole == (old self).joined(piece, index)

    whole.extend(@pieces[index])
  }

  // If the update is applied, this is dropped as stale. If not, nothing says which piece was at
  // fault, so none of them is kept.
  self = Gathering { cut: @cut, was_turned_down: true, is_repair: @is_repair }
  whole
}

// These terms are for claims.

// The body of a piece that has arrived, and is still held.
pub spec fn Inbox.piece(self, cut: Cut, index: Int) -> [u8]? {
  opaque

  at = try @updates.find_where(update => update.cut == cut)
  (try @updates[at].pieces.get(index))[..]
}

// The same, once one more has arrived.
pub spec fn Inbox.piece_with(self, new: Piece, cut: Cut, index: Int) -> [u8]? {
  if @piece(cut, index) is some(body) { return body }
  if cut == new.cut and index == new.index { new.body } else { none }
}

// The first `count` pieces of a new one's update, end to end.
pub spec fn Inbox.joined(self, new: Piece, count: Int) -> [u8] {
  decreases count

  if count <= 0 { return [] }
  @joined(new, count - 1) + (@piece_with(new, new.cut, count - 1) else [])
}

pub spec fn Inbox.is_completed_by(self, new: Piece) -> Bool {
  every index in 0..new.cut.count() { @piece_with(new, new.cut, index) is not none }
}

pub spec fn Inbox.is_for(self, stream: u32) -> Bool {
  every update in @updates { update.cut.header.stream == stream }
}

spec fn Gathering.piece(self, index: Int) -> [u8]? { (try @pieces.get(index))[..] }

spec fn Gathering.piece_with(self, new: Piece, index: Int) -> [u8]? {
  if @piece(index) is some(body) { return body }
  if index == new.index { new.body } else { none }
}

spec fn Gathering.joined(self, new: Piece, count: Int) -> [u8] {
  decreases count

  if count <= 0 {
    []
  } else {
    @joined(new, count - 1) + (@piece_with(new, count - 1) else [])
  }
}
