// A fixed number of recent snapshots.
//
// A snapshot's slot follows from its sequence number, so only one that's at least `capacity` newer
// can replace it. That's why a receiver, whatever updates it missed, still has each snapshot that
// it acknowledged for as long as the sender does.

import ./wire { Sequence }

pub type Capacity = Int where it >= 1

// An unused slot has the sequence number 0.
type Slot { sequence: Int, state: List<u8> }

pub type History { slots: List<Slot> } where slots.size >= 1

pub fn History.new(capacity: Capacity) -> History {
  History { slots: List.filled(capacity, Slot { sequence: 0, state: [] }) }
}

pub spec fn History.capacity(self) -> Int { @slots.size }

pub fn History.get(self, sequence: Sequence) -> [u8]? {
  slot = @slots[sequence % @slots.size]
  if slot.sequence == sequence { slot.state[..] } else { none }
}

// Moves `buffer` into the history, and leaves the memory of the replaced snapshot there for reuse.
pub fn History.swap_in(edit self, sequence: Sequence, edit buffer: List<u8>) {
  claim @get(sequence) is some(kept) and kept == old buffer

  // Nothing recent is lost.
  claim every other: Sequence {
    if sequence - @capacity() < other < sequence { @get(other) == (old self).get(other) }
  }

  edit slot = @slots[sequence % @slots.size]
  slot.sequence = sequence
  swap(edit slot.state, edit buffer)
}
