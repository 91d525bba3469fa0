// A fixed number of recent snapshots.
//
// A snapshot's slot follows from its sequence number, so only one that's at least `capacity` newer
// can replace it. That's why a receiver, whatever updates it missed, still has each snapshot that
// it acknowledged for as long as the sender does.
//
// The newest snapshot is kept whole. An older one is usually just the groups in which it differs
// from the next, and is rebuilt by undoing those steps from the newest back. Most groups that
// change in one step also changed in the step before, and undoing that one overwrites them anyway.
// So they are kept apart, and skipped in every step but the last to be undone. copying.stet decides
// when an older one is kept whole instead.

part proofs/history

import crc
import ./bits
import ./checksum
import ./copying { Churn, is_patchable }
import ./delta
import ./encoding
import ./format
import ./groups { Saved, group_size, page_size, saved_byte }
import ./listing
import ./patch { Patch, Undo }
import ./sparse { Draft }
import ./wire { Refusal, Sequence, Update }

pub type Capacity = Int where it >= 1

// A state that can be patched is padded with zeros to a whole number of pages.
type Content = whole(List<u8>) | undo(Undo)

// A sequence number, or 0 for no snapshot.
type Link = Int where it >= 0

// The slots in use are linked in order of age.
type Slot {
  sequence: Link = 0,
  older: Link = 0,
  newer: Link = 0,
  size: Size = 0,
  content: Content = :undo(Undo {}),
  // The snapshot that its content stands for, padded.
  state: ProofOnly<List<u8>> = proof_only([]),
}

pub type History {
  slots: List<Slot>,
  pub readonly newest: Link = 0,
  // The newest snapshot, padded. Its slot has nothing to undo.
  state: List<u8> = [],
  size: Size = 0,
  pub readonly crc: u32 = 0,
  // A bit for each group that changed in the last step. If the snapshot before the newest is whole,
  // it's only a guess, and no step is ever undone past that one.
  just_changed: List<u64> = [],
  churn: Churn = Churn(),
} where slots.size >= 1

// What every method relies on, and leaves true.
pub spec fn History.is_sound(self) -> Bool {
  are_linked(@slots, @newest)
    and knows_last_step(@slots, @newest, @just_changed)
    and is_padded(@state, @size)
    and @crc == crc.crc32c_of(0, @state[..@size])
    and @just_changed.size == mask_count(@size)
    and if @newest == 0 {
      @size == 0
    } else {
      is_kept(@slots, @newest)
        and slot_in(@slots, @newest).state == @state
        and slot_in(@slots, @newest).size == @size
    }
}

// The state that was added with this number, if it's still kept. `size_of`, `unpack_onto` and
// `pack_since` are proved to work from it.
pub spec fn History.snapshot(self, sequence: Int) -> [u8]? {
  opaque

  slot = slot_in(@slots, sequence)
  if is_kept(@slots, sequence) { slot.state[..min(slot.size, slot.state.size)] } else { none }
}

// This is `before` with one more state, and without the snapshot whose slot that took.
pub spec fn History.follows(self, before: History, sequence: Int, state: [u8]) -> Bool {
  @is_sound()
    and @capacity() == before.capacity()
    and @newest == sequence
    and @newest_state() == state
    and @snapshot(sequence) == state
    and every other: Sequence {
      other == sequence
        or @snapshot(other)
          == if other % @capacity() == sequence % @capacity() {
            none
          } else {
            before.snapshot(other)
          }
    }
}

pub fn History.new(capacity: Capacity) -> History {
  claim result.is_sound() and result.capacity() == capacity and result.newest == 0
  claim every sequence: Sequence { result.snapshot(sequence) is none }

  History { slots: List.filled(capacity, Slot {}) }
}

pub spec fn History.capacity(self) -> Int { @slots.size }

fn History.slot(self, sequence: Link) -> edit Slot { @slots[sequence % @slots.size] }

pub fn History.newest_state(self) -> [u8] { @state[..@size] }

// Returns none if the snapshot isn't kept.
internal fn History.size_of(self, sequence: Sequence) -> Size? {
  proved require @is_sound()
  claim never panics
  claim if @snapshot(sequence) is some(state) {
    result is some(size) and size == state.size
  } else {
    result is none
  }

  slot = @slot(sequence)
  if slot.sequence == sequence { slot.size } else { none }
}

// Does `delta.unpack` on a snapshot that's kept, and only makes a copy if it has to be rebuilt.
internal fn History.unpack_onto(self, base: Sequence, changes: [u8], edit state: [u8]) -> Bool {
  spec kept = @snapshot(base) else []

  proved require @is_sound(), @snapshot(base) is not none, kept.size == state.size
  claim never panics
  claim result == format.are_valid(changes, kept.size)
  claim if result { state == format.applied(kept, changes) }

  if @nearest_whole(base) == base {
    return delta.unpack(@whole(base)[..state.size], changes, edit state)
  }

  delta.unpack(@rebuilt(base)[..state.size], changes, edit state)
}

// Does `delta.pack` from a snapshot that's kept to the newest, which has to be of the same size.
internal fn History.pack_since(self, base: Sequence, limit: Int, edit out: List<u8>) -> Bool {
  spec kept = @snapshot(base) else []

  proved require @is_sound(), @snapshot(base) is not none, kept.size == @newest_state().size
  claim never panics
  claim delta.is_appended(
    old out,
    encoding.changes_between(kept, @newest_state()),
    limit,
    out,
    result,
  )

  proof { reads_slot(@slots, @newest, base) }

  from = @nearest_whole(base)
  if from == base {
    return delta.pack(@whole(base)[..@size], @newest_state(), limit, edit out)
  }

  var byte_masks = List.filled(@state.size / 8, u8(0))
  if from != @newest { groups.compare_pages(@whole(from), @state, edit byte_masks) }

  var at = from
  spec var state = slot_in(@slots, from).state
  proof starts_walk(@slots, from, base)
  while at != base {
    invariant is_on_way(@slots, state, at, base) and groups.marks_changes(byte_masks, state, @state)
    decreases at

    proof walks_back(@slots, @newest, state, at, base)
    at = @slot(at).older
    groups.compare_saved(@step(at, base), @state, edit byte_masks)
    spec state = groups.restored(state, step_in(@slots, at, base))
  }

  proof {
    ends_walk(@slots, state, base)
    unfold is_padded(state, @size)
    unfold is_padded(@state, @size)
    encoding.shows_changes(kept, @newest_state())
    bits.same_bits(byte_masks, encoding.changed_bytes(kept, @newest_state()))
  }

  delta.pack_masked(byte_masks, @newest_state(), limit, edit out)
}

// The first snapshot from this one on that's kept whole.
fn History.nearest_whole(self, sequence: Link) -> Link {
  proved require @is_sound(), is_kept(@slots, sequence)
  claim never panics
  claim terminates
  claim is_kept(@slots, result) and undoes(@slots, result, sequence)
  claim result == @newest or slot_in(@slots, result).content is :whole(_)
  claim slot_in(@slots, result).size == slot_in(@slots, sequence).size
  claim is_padded(slot_in(@slots, result).state, slot_in(@slots, sequence).size)
  claim result == sequence or is_patchable(slot_in(@slots, sequence).size)

  var at: Link = sequence
  loop {
    decreases max(@newest - at, 0)

    proof reads_slot(@slots, @newest, at)
    if at == @newest or @slot(at).content is :whole(_) { return at }
    at = @slot(at).newer
  }
}

fn History.whole(self, sequence: Link) -> [u8] {
  proved require @is_sound(), is_kept(@slots, sequence)
  proved require sequence == @newest or slot_in(@slots, sequence).content is :whole(_)
  claim result == slot_in(@slots, sequence).state

  proof reads_slot(@slots, @newest, sequence)
  if @slot(sequence).content is :whole(state) { state[..] } else { @state[..] }
}

fn History.rebuilt(self, sequence: Link) -> List<u8> {
  proved require @is_sound(), is_kept(@slots, sequence)
  claim never panics
  claim result == slot_in(@slots, sequence).state

  var at = @nearest_whole(sequence)
  var state = copy @whole(at)
  proof starts_walk(@slots, at, sequence)
  while at != sequence {
    invariant is_on_way(@slots, state, at, sequence)
    decreases at

    proof walks_back(@slots, @newest, state, at, sequence)
    at = @slot(at).older
    groups.restore(edit state, @step(at, sequence))
  }

  proof ends_walk(@slots, state, sequence)
  state
}

// The groups that take the snapshot after this one back to it, on the way to `to`.
inline fn History.step(self, sequence: Link, to: Link) -> [Saved] {
  :undo(undo) = @slot(sequence).content else panic("there's a whole snapshot in between")
  undo.saved[(if sequence == to { 0 } else { undo.repeats })..]
}

fn padded_size(size: Size) -> Int {
  if is_patchable(size) { size.round_up(page_size) } else { size }
}

fn mask_count(size: Size) -> Int {
  if is_patchable(size) { listing.mask_count(size) } else { 0 }
}

// Adds `state` as the newest snapshot and returns true, if it's worth keeping as a step. Otherwise
// the caller has to add it whole.
internal fn History.patch_in(edit self, sequence: Sequence, state: [u8]) -> Bool {
  require sequence > @newest

  proved require @is_sound()
  claim never panics
  claim if result { @follows(old self, sequence, state) } else { identical(self, old self) }

  if state.size != @size or not is_patchable(@size) or @churn.is_due_whole(@size) { return false }
  pages = patch.group_masks(@state, state, copying.most_saved(@size)) else return false
  changes = Patch.between(@state, state, pages)
  room = changes.room_to_undo()
  new_crc = @crc_after(changes, proof_only(state))
  @apply(sequence, changes, new_crc, room, proof_only(state))
  true
}

// Whether `receive_patch` can be used for these changes against a snapshot that's kept, and is
// likely to be quicker than rebuilding the whole state.
internal fn History.can_patch(self, base: Sequence, changes: [u8]) -> Bool {
  proved require @is_sound(), @snapshot(base) is not none
  claim never panics
  claim if result { @has_steps_since(base) }

  is_patchable(@size)
    and copying.are_few(changes, @size)
    and @nearest_whole(base) == @newest
    and @churn.favors_patch(@newest - base, @size, @slots.size)
}

pub spec fn History.has_steps_since(self, base: Sequence) -> Bool {
  is_patchable(@size)
    and is_kept(@slots, base)
    and undoes(@slots, @newest, base)
    and slot_in(@slots, base).size == @size
}

// Adds the update's state as the newest snapshot.
internal fn History.receive_patch(edit self, base: Sequence, update: Update) fails Refusal {
  spec kept = (old self).snapshot(base) else []
  spec state = format.applied(kept, update.body)

  proved require @is_sound(), @has_steps_since(base), update.header.sequence > @newest
  claim never panics
  claim if not format.are_valid(update.body, kept.size) {
    fails :malformed
  } else if not update.is_of(state) {
    fails :bad_checksum
  } else {
    succeeds and @follows(old self, update.header.sequence, state)
  }

  claim if fails { identical(self, old self) }

  proof { reads_slot(@slots, @newest, base) }

  // The steps were written several updates ago, and can be on their way while the changes are read.
  @prefetch_steps(base)
  var draft = Draft.of(update.body, @state, @size) else fail :malformed
  @undo_steps(base, edit draft)

  changes = draft.finish(@state)
  room = changes.room_to_undo()
  new_crc = @crc_after(changes, proof_only(state))
  if not update.matches_crc(new_crc, @size) { fail :bad_checksum }
  @apply(update.header.sequence, changes, new_crc, room, proof_only(state))
}

fn History.prefetch_steps(self, base: Sequence) {
  proved require @is_sound(), @has_steps_since(base)
  claim never panics

  var at = @newest
  spec var state = @state
  while at != base {
    decreases at

    proof walks_back(@slots, @newest, state, at, base)
    at = @slot(at).older
    saved = @step(at, base)
    groups.prefetch_saved(saved, saved.size)
    spec state = groups.restored(state, saved)
  }
}

fn History.undo_steps(self, base: Sequence, edit draft: Draft) {
  proved require @is_sound(),
    @has_steps_since(base),
    draft.state == @state,
    draft.base_state() == @state
  claim never panics
  claim draft.changes == old draft.changes
    and draft.state == @state
    and draft.size == old draft.size
  claim draft.base_state() == slot_in(@slots, base).state

  var at = @newest
  proof starts_walk(@slots, at, base)
  while at != base {
    invariant draft.changes == old draft.changes
      and draft.state == @state
      and draft.size == old draft.size
    invariant is_on_way(@slots, draft.base_state(), at, base)
    decreases at

    proof walks_back(@slots, @newest, draft.base_state(), at, base)
    at = @slot(at).older
    draft.undo(@step(at, base))
  }

  proof ends_walk(@slots, draft.base_state(), base)
}

fn History.crc_after(self, changes: Patch, state: ProofOnly<List<u8>>) -> u32 {
  proved require @leads_to(changes, state)
  claim never panics
  claim result == crc.crc32c_of(0, state)

  proof { checksum.difference_is_right(changes, @state, @size) }

  prove changes.applied(@state)[..@size] == state
  @crc ^ checksum.difference(changes, @size)
}

fn History.apply(
  edit self,
  sequence: Sequence,
  take changes: Patch,
  new_crc: u32,
  take room: List<Saved>,
  state: ProofOnly<List<u8>>,
) {
  proved require @leads_to(changes, state),
    sequence > @newest,
    new_crc == crc.crc32c_of(0, state),
    room.size == 0
  claim never panics
  claim @follows(old self, sequence, state)

  proof patch.has_few_groups(changes, @size)
  @crc = new_crc
  undo = changes.apply(edit @state, edit @just_changed, room)
  @churn.note_step(undo.saved.size - undo.repeats, @slots.size)
  prove @state[..@size] == state
  proof can_add_step(old self, self, undo)
  _ = @add_slot(sequence, :undo(undo))
}

internal fn History.copy_in(
  edit self,
  sequence: Sequence,
  state: [u8],
  state_crc: u32,
  edit spare: List<u8>,
) {
  proved require @is_sound(), sequence > @newest, state_crc == crc.crc32c_of(0, state)
  claim never panics
  claim @follows(old self, sequence, state)

  spare = reusable(spare.take(), state.size)
  spare.clear()
  spare.reserve_exact(padded_size(state.size))
  spare.extend(state)
  @swap_in(sequence, edit spare, state_crc)
}

// A list's memory doesn't shrink, so a buffer is only reused for a state that needs as much.
// Otherwise every one of them would end up as large as the largest state.
pub fn reusable(take buffer: List<u8>, size: Size) -> List<u8> {
  if padded_size(buffer.size) == padded_size(size) { buffer } else { [] }
}

// Moves `buffer` into the history, and leaves any memory that's freed there, if it can be reused.
internal fn History.swap_in(edit self, sequence: Sequence, edit buffer: List<u8>, buffer_crc: u32) {
  require sequence > @newest

  proved require @is_sound(), buffer_crc == crc.crc32c_of(0, buffer)
  claim never panics
  claim @follows(old self, sequence, old buffer)

  if buffer.size != @size {
    (@just_changed, @churn) = (List.filled(mask_count(buffer.size), 0), Churn())
  }

  @churn.note_whole()
  (@size, @crc) = (buffer.size, buffer_crc)
  buffer.reserve_exact(padded_size(@size) - @size)
  buffer.grow_to(padded_size(@size), 0)
  previous = Content.whole(replace(edit @state, buffer.take()))

  buffer = reusable(@add_slot(sequence, previous), @size)
}

// Gives the new state a slot, and keeps the one before it as `previous`. Returns the memory of a
// whole snapshot, if one was dropped.
fn History.add_slot(edit self, sequence: Sequence, take previous: Content) -> List<u8> {
  proved require @is_ready_for(previous), sequence > @newest
  claim never panics
  claim @is_sound() and @newest == sequence and keeps_others(@slots, old @slots, sequence)
  claim @state == old @state and @size == old @size

  fresh = Slot { sequence, older: @newest, size: @size, state: proof_only(@state) }
  spec (slots, newest, content, added) = (@slots, @newest, previous, fresh)
  if @newest != 0 {
    edit slot = @slot(@newest)
    (slot.content, slot.newer) = (previous, sequence)
  }

  prove @slots == linked_on(slots, newest, content, sequence)
  dropped = replace(edit @slot(sequence), fresh)
  @newest = sequence
  heir = if dropped.sequence == 0 { 0 } else { dropped.older }
  proof can_unlink(@slots, slots, newest, content, added)
  spare = if dropped.sequence == 0 { [] } else { @unlink(dropped) }
  proof {
    adds_slot(@slots, slots, newest, content, added, @just_changed)
  }

  if heir != 0 { @make_whole_if_overgrown(heir) }
  spare
}

// After missed updates, a dropped snapshot may not be the oldest. The one before it then takes over
// whatever it needs to be rebuilt.
fn History.unlink(edit self, take dropped: Slot) -> List<u8> {
  proved require dropped.sequence != 0
  proved require dropped.older == 0
    or can_merge(slot_in(@slots, dropped.older).content, dropped.content)
  claim never panics
  claim is_unlinked(old @slots, @slots, dropped)
    and identical(self, History { ..old self, slots: @slots })

  @slot(dropped.newer).older = dropped.older
  if dropped.older == 0 {
    :whole(whole) = take dropped.content else return []
    return whole
  }

  edit heir = @slot(dropped.older)
  heir.newer = dropped.newer
  merge(edit heir.content, take dropped.content)
}

// Returns the dropped snapshot's memory, if it's whole and isn't needed.
fn merge(edit content: Content, take dropped: Content) -> List<u8> {
  proved require can_merge(content, dropped)
  claim never panics
  claim is_merged(content, old content, dropped)

  match take dropped {
    :whole(whole) => {
      :undo(undo) = content else return whole
      var state = whole
      groups.restore(edit state, undo.saved)
      content = :whole(state)
    }
    :undo(step) => {
      if edit content is :undo(undo) {
        // Doubling the list's memory would waste most of it.
        more = step.saved[step.repeats..]
        undo.saved.reserve_exact((undo.saved.size + more.size).round_up(128) - undo.saved.size)
        undo.saved.extend(more)
      }
    }
  }

  []
}

// A step that has taken over from too many others is replaced by the whole snapshot.
fn History.make_whole_if_overgrown(edit self, sequence: Link) {
  proved require @is_sound(), is_kept(@slots, sequence), sequence != @newest
  claim never panics
  claim @is_sound()
    and identical(self, History { ..old self, slots: @slots })
    and @slots.size == (old @slots).size
  claim every i in 0..@slots.size { is_same_snapshot(@slots[i], (old @slots)[i]) }

  slot = @slot(sequence)
  if slot.content is :undo(undo) and copying.is_overgrown(undo.saved.size, slot.size) {
    @slot(sequence).content = :whole(@rebuilt(sequence))
    proof makes_whole(@slots, old @slots, @newest, sequence, @just_changed)
  }
}
