// A fixed number of recent snapshots.
//
// A snapshot's slot follows from its sequence number, so only one that's at least `capacity` newer
// can replace it. That's why a receiver, whatever updates it missed, still has each snapshot that
// it acknowledged for as long as the sender does.
//
// The newest snapshot is kept whole. An older one is usually just the groups in which it differs
// from the next, and is rebuilt by undoing those steps from the newest back. Most groups that
// change in one step also changed in the step before, and undoing that one overwrites them anyway.
// So they are kept apart, and skipped in every step but the last to be undone.

import crc
import ./checksum
import ./delta
import ./groups { Saved, group_size, page_size }
import ./listing
import ./patch { Patch, Undo }
import ./sparse { Draft }
import ./wire { Refusal, Sequence, Update }

pub type Capacity = Int where it >= 1

// A state that can be patched is padded with zeros to a whole number of pages.
type Content = whole(List<u8>) | undo(Undo)

// A sequence number, or 0 for no snapshot.
type Link = Int where it >= 0

// The slots in use are linked in order of age.
type Slot {
  sequence: Link = 0,
  older: Link = 0,
  newer: Link = 0,
  size: Size = 0,
  content: Content = :undo(Undo {}),
}

pub type History {
  slots: List<Slot>,
  pub readonly newest: Link = 0,
  // The newest snapshot, padded. Its slot has nothing to undo.
  state: List<u8> = [],
  size: Size = 0,
  pub readonly crc: u32 = 0,
  // A bit for each group that changed in the last step. If the snapshot before the newest is whole,
  // it's only a guess, and no step is ever undone past that one.
  just_changed: List<u64> = [],
  // About how many groups changed in the last `capacity` steps, not counting repeats.
  churn: Int = 0,
} where slots.size >= 1

pub spec fn History.is_sound(self) -> Bool {
  @slot(@newest).sequence == @newest
    and @slot(@newest).size == @size
    and @slot(@newest).content == :undo(Undo {})
    and @state.size == padded_size(@size)
    and @crc == crc.crc32c(0, @newest_state())
    and @just_changed.size == mask_count(@size)
    and 0 <= @churn <= @capacity() * (1 << 28)
    and every i in 0..@slots.size { @slots[i] == Slot {} or @is_sound_slot(i) }
}

spec fn History.is_sound_slot(self, i: Int) -> Bool {
  slot = @slots[i]
  (older, newer) = (@slot(slot.older), @slot(slot.newer))
  slot.older < slot.sequence <= @newest
    and slot.sequence % @slots.size == i
    and (slot.older == 0 or (older.sequence == slot.older and older.newer == slot.sequence))
    and (slot.sequence == @newest
      or (newer.sequence == slot.newer and newer.older == slot.sequence))
    and match slot.content {
      :whole(state) => state.size == padded_size(slot.size)
      :undo(undo) => undo.repeats <= undo.saved.size
        and (slot.sequence == @newest or slot.size == newer.size)
        and undo.saved.all(group => group.number < slot.size.ceil_div(group_size))
    }
}

pub fn History.new(capacity: Capacity) -> History {
  History { slots: List.filled(capacity, Slot {}) }
}

pub spec fn History.capacity(self) -> Int { @slots.size }

fn History.slot(self, sequence: Link) -> edit Slot { @slots[sequence % @slots.size] }

pub fn History.newest_state(self) -> [u8] { @state[..@size] }

// Returns none if the snapshot isn't kept.
pub fn History.size_of(self, sequence: Sequence) -> Size? {
  slot = @slot(sequence)
  if slot.sequence == sequence { slot.size } else { none }
}

// Returns a copy of a snapshot.
pub fn History.get(self, sequence: Sequence) -> List<u8>? {
  size = try @size_of(sequence)
  var state = @rebuilt(sequence)
  state.truncate(size)
  state
}

// Lends `use` a snapshot that's kept, and only makes a copy if it has to be rebuilt.
pub fn History.with_snapshot<T: Owned>(self, sequence: Sequence, use: fn([u8]) -> T) -> T {
  size = @slot(sequence).size
  if @nearest_whole(sequence) == sequence { return use(@whole(sequence)[..size]) }
  use(@rebuilt(sequence)[..size])
}

// Does `delta.pack` from a snapshot that's kept to the newest, which has to be of the same size.
pub fn History.pack_since(self, base: Sequence, limit: Int, edit out: List<u8>) -> Bool {
  claim if result { out.size < limit and out.starts_with(old out) } else { out == old out }

  from = @nearest_whole(base)
  if from == base {
    return delta.pack(@whole(base)[..@size], @newest_state(), limit, edit out)
  }

  var byte_masks = List.filled(@state.size / 8, u8(0))
  if from != @newest { groups.compare_pages(@whole(from), @state, edit byte_masks) }
  @walk_back(from, base, saved => groups.compare_saved(saved, @state, edit byte_masks))
  delta.pack_masked(byte_masks, @newest_state(), limit, edit out)
}

// The first snapshot from this one on that's kept whole.
fn History.nearest_whole(self, sequence: Link) -> Link {
  var at: Link = sequence
  for _ in @slots {
    if at == @newest or @slot(at).content is :whole(_) { return at }
    at = @slot(at).newer
  }

  panic("the slots' links go round in a circle")
}

fn History.whole(self, sequence: Link) -> [u8] {
  if @slot(sequence).content is :whole(state) { state[..] } else { @state[..] }
}

fn History.rebuilt(self, sequence: Link) -> List<u8> {
  from = @nearest_whole(sequence)
  var state = copy @whole(from)
  @walk_back(from, sequence, saved => groups.restore(edit state, saved))
  state
}

// Passes `restore` the groups that take one snapshot back to an older one, with no whole one
// between.
fn History.walk_back(self, from: Link, to: Link, restore: fn([Saved])) {
  var at = from
  for _ in @slots {
    if at == to { return }
    at = @slot(at).older
    :undo(undo) = @slot(at).content else panic("there's a whole snapshot in between")
    restore(undo.saved[(if at == to { 0 } else { undo.repeats })..])
  }

  panic("the slots' links go round in a circle")
}

// Copying a small state is quicker than keeping track of its groups, and those of a huge one would
// outgrow the 32 bits that count their bytes.
fn is_patchable(size: Int) -> Bool { 16 << 10 <= size <= 1 << 31 }

fn padded_size(size: Size) -> Int {
  if is_patchable(size) { size.round_up(page_size) } else { size }
}

fn mask_count(size: Size) -> Int {
  if is_patchable(size) { listing.mask_count(size) } else { 0 }
}

// Where more than an eighth of a state's groups change, it's quicker to copy all of it.
fn most_saved(size: Int) -> Int { size / (8 * group_size) }

// Undoing many steps is only quick if they mostly change the same groups. While they don't, states
// are kept whole, so that rebuilding one never costs more than a few copies of it.
fn History.is_steady(self) -> Bool { @churn <= 2 * @size / group_size }

fn History.note_churn(edit self, count: Size) { @churn += count - @churn.ceil_div(@slots.size) }

// Adds `state` as the newest snapshot and returns true, if it's worth keeping as a step. Otherwise
// the caller has to add it whole.
pub fn History.patch_in(edit self, sequence: Sequence, state: [u8]) -> Bool {
  require sequence > @newest

  tested claim if (old self).is_sound() { @is_sound() and @keeps_recent(old self, sequence) }
  tested claim if result { @newest_state() == state } else { @newest == old @newest }

  if state.size != @size or not is_patchable(@size) { return false }
  pages = patch.group_masks(@state, state, most_saved(@size)) else return false
  if not @is_steady() {
    var count = 0
    for i, bits in pages { count += (bits & ~@just_changed[i]).count_ones() }
    @note_churn(count)
    @just_changed = pages
    return false
  }

  changes = Patch.between(@state, state, pages)
  room = changes.room_to_undo()
  new_crc = @crc ^ checksum.difference(changes, @size)
  @apply(sequence, changes, new_crc, room)
  true
}

// Whether `receive_patch` can be used for these changes against a snapshot that's kept, and is
// likely to be quicker than rebuilding the whole state.
pub fn History.can_patch(self, base: Sequence, changes: [u8]) -> Bool {
  is_patchable(@size)
    and @is_steady()
    and changes.size <= @size / 12
    and @nearest_whole(base) == @newest
}

// Adds the update's state as the newest snapshot.
pub fn History.receive_patch(edit self, base: Sequence, update: Update) fails Refusal {
  // The steps were written several updates ago, and can be on their way while the changes are read.
  @walk_back(@newest, base, saved => groups.prefetch_saved(saved, saved.size))
  var draft = Draft.of(update.body, @state, @size) else fail :malformed
  @walk_back(@newest, base, saved => draft.undo(saved))
  changes = draft.finish(@state)
  room = changes.room_to_undo()
  new_crc = @crc ^ checksum.difference(changes, @size)
  if not update.matches_crc(new_crc, @size) { fail :bad_checksum }
  @apply(update.header.sequence, changes, new_crc, room)
}

fn History.apply(
  edit self,
  sequence: Sequence,
  take changes: Patch,
  new_crc: u32,
  take room: List<Saved>,
) {
  @crc = new_crc
  undo = changes.apply(edit @state, edit @just_changed, room)
  @note_churn(undo.saved.size - undo.repeats)
  _ = @add_slot(sequence, :undo(undo))
}

pub fn History.copy_in(
  edit self,
  sequence: Sequence,
  state: [u8],
  state_crc: u32,
  edit spare: List<u8>,
) {
  spare.clear()
  spare.extend(state)
  @swap_in(sequence, edit spare, state_crc)
}

// Moves `buffer` into the history, and leaves any memory that's freed there for reuse.
pub fn History.swap_in(edit self, sequence: Sequence, edit buffer: List<u8>, buffer_crc: u32) {
  require sequence > @newest

  tested claim if (old self).is_sound() { @get(sequence) == old buffer }
  tested claim if (old self).is_sound() and buffer_crc == crc.crc32c(0, old buffer) {
    @is_sound() and @keeps_recent(old self, sequence)
  }

  if buffer.size != @size {
    (@just_changed, @churn) = (List.filled(mask_count(buffer.size), 0), 0)
  }

  (@size, @crc) = (buffer.size, buffer_crc)
  buffer.reserve_exact(padded_size(@size) - @size)
  buffer.grow_to(padded_size(@size), 0)
  buffer = @add_slot(sequence, :whole(replace(edit @state, buffer.take())))
}

// Nothing recent is lost.
spec fn History.keeps_recent(self, before: History, sequence: Int) -> Bool {
  every other in max(sequence - @capacity() + 1, 1)..sequence { @get(other) == before.get(other) }
}

// Gives the new state a slot, and keeps the one before it as `previous`. Returns the memory of a
// whole snapshot, if one was dropped.
fn History.add_slot(edit self, sequence: Sequence, take previous: Content) -> List<u8> {
  if @newest != 0 {
    edit slot = @slot(@newest)
    (slot.content, slot.newer) = (previous, sequence)
  }

  dropped = replace(edit @slot(sequence), Slot { sequence, older: @newest, size: @size })
  @newest = sequence
  if dropped.sequence == 0 { [] } else { @unlink(dropped) }
}

// After missed updates, a dropped snapshot may not be the oldest. The one before it then takes over
// whatever it needs to be rebuilt.
fn History.unlink(edit self, take dropped: Slot) -> List<u8> {
  @slot(dropped.newer).older = dropped.older
  if dropped.older != 0 { @slot(dropped.older).newer = dropped.newer }

  match take dropped.content {
    :whole(whole) => {
      if dropped.older == 0 { return whole }
      :undo(undo) = @slot(dropped.older).content else return whole
      var state = whole
      groups.restore(edit state, undo.saved)
      @slot(dropped.older).content = :whole(state)
    }
    :undo(step) => {
      if dropped.older != 0 and edit @slot(dropped.older).content is :undo(undo) {
        // Doubling the list's memory would waste most of it.
        more = step.saved[step.repeats..]
        undo.saved.reserve_exact((undo.saved.size + more.size).round_up(128) - undo.saved.size)
        undo.saved.extend(more)
        if undo.saved.size > 4 * most_saved(dropped.size) {
          @slot(dropped.older).content = :whole(@rebuilt(dropped.older))
        }
      }
    }
  }

  []
}
