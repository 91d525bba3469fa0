// What holds of a history's slots, and why adding a snapshot keeps it so.

part of history

spec fn slot_in(slots: [Slot], sequence: Int) -> Slot {
  if slots.size > 0 and sequence >= 0 { slots[sequence % slots.size] } else { Slot {} }
}

spec fn is_kept(slots: [Slot], sequence: Int) -> Bool {
  sequence >= 1 and slot_in(slots, sequence).sequence == sequence
}

// Each snapshot is in its own slot, and can be rebuilt from the next.
spec fn are_linked(slots: [Slot], newest: Int) -> Bool {
  opaque

  slots.size >= 1 and (newest == 0 or is_kept(slots, newest)) and every i in 0..slots.size {
    sequence = slots[i].sequence
    sequence == 0 or (sequence % slots.size == i and is_linked(slots, newest, sequence))
  }
}

spec fn is_linked(slots: [Slot], newest: Int, sequence: Int) -> Bool {
  opaque

  slot = slot_in(slots, sequence)
  (older, newer) = (slot_in(slots, slot.older), slot_in(slots, slot.newer))
  slot.older < sequence <= newest
    and is_padded(slot.state, slot.size)
    and (slot.older == 0 or (older.sequence == slot.older and older.newer == sequence))
    and if sequence == newest {
      slot.content is :undo(undo) and undo.repeats == 0
    } else {
      slot.newer > sequence
        and newer.sequence == slot.newer
        and newer.older == sequence
        and is_step(slot.content, slot.state, slot.size, newer.state, newer.size)
        and has_repeats(slot.content, newer.content, slot.state.size)
    }
}

spec fn is_padded(state: [u8], size: Size) -> Bool {
  opaque

  claim if result { size <= state.size and state.size == padded_size(size) }

  state.size == padded_size(size) and every at in size..state.size { state[at] == 0 }
}

// The content gives a snapshot, by itself or from the next.
spec fn is_step(content: Content, state: [u8], size: Int, next: [u8], next_size: Int) -> Bool {
  opaque

  match content {
    :whole(whole) => whole == state
    :undo(undo) => 16 << 10 <= size <= 1 << 31
      and size == next_size
      and undo.repeats <= undo.saved.size
      and groups.are_within(undo.saved, state.size)
      and groups.restored(next, undo.saved) == state
  }
}

spec fn overwrites(content: Content, at: Int) -> Bool {
  content is not :undo(undo) or saved_byte(undo.saved, at) is not none
}

spec fn is_repeat(content: Content, at: Int) -> Bool {
  content is :undo(undo)
    and undo.repeats <= undo.saved.size
    and saved_byte(undo.saved[..undo.repeats], at) is not none
}

// Undoing this step overwrites whatever may be skipped in the next.
spec fn has_repeats(content: Content, next: Content, size: Int) -> Bool {
  opaque

  every at in 0..size { not is_repeat(next, at) or overwrites(content, at) }
}

spec fn has_changed(content: Content, just_changed: [u64], size: Int) -> Bool {
  opaque

  every at in 0..size {
    not listing.is_listed(just_changed, at / group_size) or overwrites(content, at)
  }
}

// Following the links back from one snapshot to another only passes steps.
spec fn undoes(slots: [Slot], from: Int, to: Int) -> Bool {
  decreases from

  if from == to { return true }
  older = slot_in(slots, from).older
  1 <= to <= older < from and slot_in(slots, older).content is :undo(_) and undoes(slots, older, to)
}

// A copy that's been taken back to `at`, except for groups that a later step will overwrite.
spec fn is_on_way(slots: [Slot], state: [u8], at: Int, to: Int) -> Bool {
  opaque

  claim if result {
    is_kept(slots, at) and to <= at and state.size == slot_in(slots, at).state.size
  }

  slot = slot_in(slots, at)
  is_kept(slots, at)
    and undoes(slots, at, to)
    and state.size == slot.state.size
    and every i in 0..state.size {
      state[i] == slot.state[i] or (at != to and is_repeat(slot.content, i))
    }
}

spec fn step_in(slots: [Slot], at: Int, to: Int) -> [Saved] {
  :undo(undo) = slot_in(slots, at).content else return []
  if at == to { undo.saved } else { undo.saved[min(undo.repeats, undo.saved.size)..] }
}

proof fn finds_slot(slots: [Slot], newest: Int, sequence: Int) {
  require are_linked(slots, newest), sequence >= 0
  claim slots.size >= 1 and (newest == 0 or is_kept(slots, newest))
  claim if is_kept(slots, sequence) { is_linked(slots, newest, sequence) }
  claim slot_in(slots, sequence).sequence == 0
    or slot_in(slots, sequence).sequence % slots.size == sequence % slots.size
}

proof fn reads_slot(slots: [Slot], newest: Int, sequence: Int) {
  spec slot = slot_in(slots, sequence)

  require are_linked(slots, newest), is_kept(slots, sequence)

  claim sequence <= newest and is_padded(slot.state, slot.size)
  claim if slot.content is :whole(whole) { sequence != newest and whole == slot.state }
  claim if slot.content is :undo(_) and sequence != newest {
    newer = slot_in(slots, slot.newer)
    sequence < slot.newer <= newest
      and newer.sequence == slot.newer
      and newer.older == sequence
      and newer.size == slot.size
      and is_patchable(slot.size)
  }
}

proof fn starts_walk(slots: [Slot], from: Int, to: Int) {
  require is_kept(slots, from), undoes(slots, from, to)
  claim is_on_way(slots, slot_in(slots, from).state, from, to)
}

proof fn ends_walk(slots: [Slot], state: [u8], at: Int) {
  require is_on_way(slots, state, at, at)
  claim state == slot_in(slots, at).state
}

proof fn walks_back(slots: [Slot], newest: Int, state: [u8], at: Int, to: Int) {
  spec older = slot_in(slots, at).older
  spec saved = step_in(slots, older, to)

  require are_linked(slots, newest), is_on_way(slots, state, at, to), at != to

  claim older < at
    and slot_in(slots, older).content is :undo(undo)
    and undo.repeats <= undo.saved.size
  claim groups.are_within(saved, state.size) and state.size % page_size == 0
  claim is_on_way(slots, groups.restored(state, saved), older, to)

  (slot, next) = (slot_in(slots, older), slot_in(slots, at))
  unfold is_on_way(slots, state, at, to)
  finds_slot(slots, newest, at)
  finds_slot(slots, newest, older)
  unfold is_step(slot.content, slot.state, slot.size, next.state, next.size)
  if slot.content is :undo(undo) {
    (repeats, rest) = (undo.saved[..undo.repeats], undo.saved[undo.repeats..])
    prove every i in 0..state.size {
      groups.restored(state, saved)[i] == slot.state[i]
        or (older != to and is_repeat(slot.content, i))
    } by {
      groups.saved_join(repeats, rest, i)
    }
  }
}

// What a snapshot's content becomes when the next one is dropped.
spec fn is_merged(merged: Content, content: Content, dropped: Content) -> Bool {
  opaque

  :undo(undo) = content else return merged == content
  match dropped {
    :whole(whole) => merged is :whole(state) and state == groups.restored(whole, undo.saved)
    :undo(step) => merged is :undo(both)
      and step.repeats <= step.saved.size
      and both.repeats == undo.repeats
      and both.saved == undo.saved + step.saved[step.repeats..]
  }
}

proof fn merges_steps(merged: Content, older: Slot, dropped: Slot, newer: Slot) {
  require is_merged(merged, older.content, dropped.content)
  require is_step(older.content, older.state, older.size, dropped.state, dropped.size)
  require is_step(dropped.content, dropped.state, dropped.size, newer.state, newer.size)
  require has_repeats(older.content, dropped.content, older.state.size)
  claim is_step(merged, older.state, older.size, newer.state, newer.size)
  claim merged is :whole(_) or older.state.size == dropped.state.size
  claim every at in 0..older.state.size {
    not overwrites(dropped.content, at) or overwrites(merged, at)
  }

  claim every at: Size { not is_repeat(merged, at) or is_repeat(older.content, at) }

  if older.content is :undo(undo) and dropped.content is :undo(step) and merged is :undo(both) {
    (repeats, rest) = (step.saved[..step.repeats], step.saved[step.repeats..])
    prove repeats + rest == step.saved and both.saved[..both.repeats] == undo.saved[..undo.repeats]
  }
}

// Two slots are the same, but for their links and content.
spec fn is_same_snapshot(a: Slot, b: Slot) -> Bool {
  a.sequence == b.sequence and a.size == b.size and a.state == b.state
}

// `after` is `before` with the neighbors of a dropped slot linked to each other.
spec fn is_unlinked(before: [Slot], after: [Slot], dropped: Slot) -> Bool {
  after.size == before.size and every i in 0..before.size {
    is_newer = dropped.sequence != 0 and i == dropped.newer % before.size
    is_older = dropped.sequence != 0 and dropped.older != 0 and i == dropped.older % before.size
    is_same_snapshot(after[i], before[i])
      and after[i].older == (if is_newer { dropped.older } else { before[i].older })
      and after[i].newer == (if is_older { dropped.newer } else { before[i].newer })
      and if is_older {
        is_merged(after[i].content, before[i].content, dropped.content)
      } else {
        after[i].content == before[i].content
      }
  }
}

// The slots once the newest has been given its content, and a link to the one that's coming.
spec fn linked_on(slots: [Slot], newest: Link, previous: Content, sequence: Link) -> [Slot] {
  if newest == 0 or slots.size == 0 { return slots }
  slots.with_item_at(newest % slots.size, Slot {
    ..slot_in(slots, newest),
    content: previous,
    newer: sequence,
  })
}

// `added` can follow the newest snapshot, if that one is kept as `previous`.
spec fn can_add(slots: [Slot], newest: Link, previous: Content, added: Slot) -> Bool {
  last = slot_in(slots, newest)
  are_linked(slots, newest)
    and slots.size >= 1
    and added.older == newest
    and newest < added.sequence
    and is_padded(added.state, added.size)
    and (added.content is :undo(undo) and undo.repeats == 0)
    and (newest == 0 or is_step(previous, last.state, last.size, added.state, added.size))
    and (newest == 0
      or last.older == 0
      or has_repeats(
        slot_in(slots, last.older).content,
        previous,
        slot_in(slots, last.older).state.size,
      ))
}

// A snapshot's slot just before the one that's being added replaces another.
spec fn pending(
  slots: [Slot],
  newest: Link,
  previous: Content,
  added: Slot,
  sequence: Int,
) -> Slot {
  opaque

  if sequence == added.sequence { return added }
  if sequence != newest { return slot_in(slots, sequence) }
  Slot { ..slot_in(slots, newest), content: previous, newer: added.sequence }
}

// The links of any older snapshot are sound at that point.
proof fn links_pending(slots: [Slot], newest: Link, previous: Content, added: Slot, sequence: Int) {
  spec slot = pending(slots, newest, previous, added, sequence)
  spec older = pending(slots, newest, previous, added, slot.older)
  spec newer = pending(slots, newest, previous, added, slot.newer)

  require can_add(slots, newest, previous, added), is_kept(slots, sequence)

  claim slot.sequence == sequence
    and slot.older < sequence <= newest
    and is_padded(slot.state, slot.size)
  claim slot.older == 0 or (is_kept(slots, slot.older) and older.newer == sequence)
  claim slot.newer > sequence and newer.older == sequence
  claim slot.newer == added.sequence or is_kept(slots, slot.newer)
  claim is_step(slot.content, slot.state, slot.size, newer.state, newer.size)
  claim has_repeats(slot.content, newer.content, slot.state.size)

  unfold pending(slots, newest, previous, added, sequence)
  unfold pending(slots, newest, previous, added, slot.older)
  unfold pending(slots, newest, previous, added, slot.newer)
  finds_slot(slots, newest, sequence)
  finds_slot(slots, newest, slot.newer)
  unfold is_linked(slots, newest, sequence)
  unfold is_linked(slots, newest, slot.newer)
  if sequence == newest {
    unfold has_repeats(slot.content, newer.content, slot.state.size)
  }
}

// `after` has a slot added, in place of any snapshot that was there.
spec fn has_added(
  after: [Slot],
  slots: [Slot],
  newest: Link,
  previous: Content,
  added: Slot,
) -> Bool {
  opaque

  if slots.size == 0 { return false }
  linked = linked_on(slots, newest, previous, added.sequence)
  is_unlinked(
    linked.with_item_at(added.sequence % slots.size, added),
    after,
    slot_in(linked, added.sequence),
  )
}

// What then becomes of one snapshot that's still there.
proof fn moves_slot(
  after: [Slot],
  slots: [Slot],
  newest: Link,
  previous: Content,
  added: Slot,
  sequence: Int,
) {
  spec gone = slot_in(slots, added.sequence).sequence
  spec dropped = pending(slots, newest, previous, added, gone)
  spec (was, now) = (pending(slots, newest, previous, added, sequence), slot_in(after, sequence))

  require can_add(slots, newest, previous, added), has_added(after, slots, newest, previous, added)
  require sequence == added.sequence or (is_kept(slots, sequence) and sequence != gone)

  claim after.size == slots.size and (gone == 0 or is_kept(slots, gone))
  claim is_same_snapshot(now, was) and now.sequence == sequence
  claim now.older == if gone != 0 and sequence == dropped.newer { dropped.older } else { was.older }
  claim if gone != 0 and sequence == dropped.older {
    now.newer == dropped.newer and is_merged(now.content, was.content, dropped.content)
  } else {
    now.newer == was.newer and now.content == was.content
  }

  finds_slot(slots, newest, added.sequence)
  if gone != 0 { links_pending(slots, newest, previous, added, gone) }
  if sequence != added.sequence { links_pending(slots, newest, previous, added, sequence) }
  linked = linked_on(slots, newest, previous, added.sequence)
  prove slot_in(linked, added.sequence).sequence == gone
  prove linked.with_item_at(added.sequence % slots.size, added)[sequence % slots.size] == was
}

proof fn whole_has_all(content: Content, next: Content, just_changed: [u64], size: Int) {
  claim if content is :whole(_) {
    has_repeats(content, next, size) and has_changed(content, just_changed, size)
  }

  claim if next is :whole(_) { has_repeats(content, next, size) }
}

proof fn links_slot(
  after: [Slot],
  slots: [Slot],
  newest: Link,
  previous: Content,
  added: Slot,
  sequence: Int,
) {
  spec gone = slot_in(slots, added.sequence).sequence

  require can_add(slots, newest, previous, added), has_added(after, slots, newest, previous, added)
  require sequence == added.sequence or (is_kept(slots, sequence) and sequence != gone)

  claim is_linked(after, added.sequence, sequence)

  now = slot_in(after, sequence)
  dropped = pending(slots, newest, previous, added, gone)
  (heir, next) = (
    pending(slots, newest, previous, added, dropped.older),
    pending(slots, newest, previous, added, dropped.newer),
  )
  merged = slot_in(after, dropped.older).content
  moves_slot(after, slots, newest, previous, added, sequence)
  finds_slot(slots, newest, 0)
  if newest != 0 {
    links_pending(slots, newest, previous, added, newest)
    prove pending(slots, newest, previous, added, newest).newer == added.sequence
  }

  if gone != 0 { links_pending(slots, newest, previous, added, gone) }
  if gone != 0 and dropped.older != 0 {
    links_pending(slots, newest, previous, added, dropped.older)
    moves_slot(after, slots, newest, previous, added, dropped.older)
    merges_steps(merged, heir, dropped, next)
  }

  if sequence != added.sequence { links_pending(slots, newest, previous, added, sequence) }

  prove now.older == 0 or (is_kept(slots, now.older) and now.older != gone and now.older < sequence)
  if now.older != 0 { moves_slot(after, slots, newest, previous, added, now.older) }
  prove now.older == 0
    or (slot_in(after, now.older).sequence == now.older
      and slot_in(after, now.older).newer == sequence)

  if sequence != added.sequence {
    newer = slot_in(after, now.newer)
    prove now.newer > sequence
      and now.newer != gone
      and (now.newer == added.sequence or is_kept(slots, now.newer))
    moves_slot(after, slots, newest, previous, added, now.newer)
    prove newer.sequence == now.newer and newer.older == sequence
    prove is_step(now.content, now.state, now.size, newer.state, newer.size)
  }
}

// `after` has the snapshots of `before`, but for the one in this slot.
spec fn keeps_others(after: [Slot], before: [Slot], sequence: Int) -> Bool {
  after.size == before.size and every i in 0..before.size {
    i == sequence % before.size or is_same_snapshot(after[i], before[i])
  }
}

// The last step has each group that's marked as just changed.
spec fn knows_last_step(slots: [Slot], newest: Int, just_changed: [u64]) -> Bool {
  last = slot_in(slots, newest)
  newest == 0
    or last.older == 0
    or has_changed(slot_in(slots, last.older).content, just_changed, last.state.size)
}

proof fn adds_slot(
  after: [Slot],
  slots: [Slot],
  newest: Link,
  previous: Content,
  added: Slot,
  just_changed: [u64],
) {
  require can_add(slots, newest, previous, added), has_added(after, slots, newest, previous, added)
  require has_changed(previous, just_changed, added.state.size)
  claim keeps_others(after, slots, added.sequence)
    and is_same_snapshot(slot_in(after, added.sequence), added)
  claim are_linked(after, added.sequence)
  claim knows_last_step(after, added.sequence, just_changed)

  gone = slot_in(slots, added.sequence).sequence
  moves_slot(after, slots, newest, previous, added, added.sequence)
  unfold pending(slots, newest, previous, added, added.sequence)
  finds_slot(slots, newest, added.sequence)

  prove every i in 0..after.size {
    sequence = after[i].sequence
    sequence == 0 or (sequence % after.size == i and is_linked(after, added.sequence, sequence))
  } by {
    if after[i].sequence != 0 {
      links_slot(after, slots, newest, previous, added, after[i].sequence)
    }
  }

  if newest != 0 {
    last = pending(slots, newest, previous, added, newest)
    links_pending(slots, newest, previous, added, newest)
    if gone != 0 { links_pending(slots, newest, previous, added, gone) }
    if gone == newest and last.older != 0 {
      (heir, merged) =
        (pending(slots, newest, previous, added, last.older), slot_in(after, last.older).content)
      links_pending(slots, newest, previous, added, last.older)
      merges_steps(merged, heir, last, added)
    }
  }
}

// Any snapshot but the newest may be kept whole.
proof fn makes_whole(
  after: [Slot],
  slots: [Slot],
  newest: Int,
  sequence: Int,
  just_changed: [u64],
) {
  spec (slot, content) = (slot_in(slots, sequence), slot_in(after, sequence).content)

  require are_linked(slots, newest),
    is_kept(slots, sequence),
    sequence != newest,
    knows_last_step(slots, newest, just_changed)
  require content is :whole(state) and state == slot.state
  require slots.size >= 1,
    after == slots.with_item_at(sequence % slots.size, Slot { ..slot, content })

  claim are_linked(after, newest) and knows_last_step(after, newest, just_changed)

  finds_slot(slots, newest, sequence)
  prove every i in 0..after.size {
    after[i].sequence == 0
      or (after[i].sequence % after.size == i and is_linked(after, newest, after[i].sequence))
  } by {
    (now, newer) = (after[i], slot_in(after, after[i].newer))
    unfold is_step(content, now.state, now.size, newer.state, newer.size)
    whole_has_all(now.content, newer.content, just_changed, now.state.size)
  }
}

spec fn can_merge(content: Content, dropped: Content) -> Bool {
  :undo(undo) = content else return true
  match dropped {
    :whole(whole) => groups.are_within(undo.saved, whole.size) and whole.size % group_size == 0
    :undo(step) => step.repeats <= step.saved.size
  }
}

proof fn can_unlink(after: [Slot], slots: [Slot], newest: Link, previous: Content, added: Slot) {
  spec linked = linked_on(slots, newest, previous, added.sequence)
  spec dropped = slot_in(linked, added.sequence)

  require can_add(slots, newest, previous, added),
    after == linked.with_item_at(added.sequence % slots.size, added)

  claim if dropped.sequence != 0 and dropped.older != 0 {
    is_kept(slots, dropped.older)
      and dropped.older < added.sequence
      and dropped.older != slot_in(slots, added.sequence).sequence
      and can_merge(slot_in(after, dropped.older).content, dropped.content)
  }

  finds_slot(slots, newest, added.sequence)
  if dropped.sequence != 0 and dropped.older != 0 {
    links_pending(slots, newest, previous, added, dropped.sequence)
    prove dropped == pending(slots, newest, previous, added, dropped.sequence)

    links_pending(slots, newest, previous, added, dropped.older)
  }
}

// The state is the new one, but the slots don't have it yet.
spec fn History.is_ready_for(self, previous: Content) -> Bool {
  last = slot_in(@slots, @newest)
  older = slot_in(@slots, last.older)
  are_linked(@slots, @newest)
    and is_padded(@state, @size)
    and @crc == crc.crc32c_of(0, @state[..@size])
    and @just_changed.size == mask_count(@size)
    and has_changed(previous, @just_changed, @state.size)
    and (@newest == 0 or is_step(previous, last.state, last.size, @state, @size))
    and (@newest == 0 or last.older == 0 or has_repeats(older.content, previous, older.state.size))
}

proof fn can_add_step(before: History, after: History, undo: Undo) {
  spec previous = Content.undo(undo)
  spec last = slot_in(before.slots, before.newest)
  spec older = slot_in(before.slots, last.older)

  require before.is_sound(), is_patchable(before.size), after.size == before.size
  require after.state.size == before.state.size,
    every at in after.size..after.state.size { after.state[at] == 0 }
  require groups.restored(after.state, undo.saved) == before.state
  require groups.are_within(undo.saved, after.state.size), undo.repeats <= undo.saved.size
  require every at in 0..after.state.size {
    (not listing.is_listed(after.just_changed, at / group_size) or overwrites(previous, at))
      and (not is_repeat(previous, at) or listing.is_listed(before.just_changed, at / group_size))
  }

  claim is_padded(after.state, after.size)
    and has_changed(previous, after.just_changed, after.state.size)
  claim is_step(previous, last.state, last.size, after.state, after.size)
  claim last.older == 0 or has_repeats(older.content, previous, older.state.size)

  if last.older != 0 {
    finds_slot(before.slots, before.newest, before.newest)
    unfold is_linked(before.slots, before.newest, before.newest)
  }
}

pub proof fn keeps_newest(history: History) {
  require history.is_sound()
  claim history.newest == 0 or history.snapshot(history.newest) == history.newest_state()
}

// Nothing recent is lost, and the snapshot that's a whole history older goes.
pub proof fn keeps_recent(before: History, after: History, sequence: Sequence, state: [u8]) {
  require before.is_sound(), before.newest < sequence, after.follows(before, sequence, state)
  claim every other: Sequence {
    if other > sequence - after.capacity() and other != sequence {
      after.snapshot(other) == before.snapshot(other)
    }
  }

  claim sequence <= after.capacity() or after.snapshot(sequence - after.capacity()) is none
}

// The patch turns the newest snapshot into `state`.
spec fn History.leads_to(self, changes: Patch, state: [u8]) -> Bool {
  @is_sound()
    and is_patchable(@size)
    and state.size == @size
    and changes.fits(@size)
    and groups.pads(changes.applied(@state), state)
}
