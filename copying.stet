// When a history keeps a whole copy of a snapshot, and not just the step back to it. These choices
// only affect time and memory. A snapshot is kept whole if the next has another size, or if:
// - its size doesn't suit steps (`is_patchable`)
// - too much changes at once (`most_saved`)
// - the steps since the last whole copy would be slow to undo (`Churn.is_due_whole`)
// - its step has taken over too many others (`is_overgrown`).

import ./groups { group_size }

// Copying a small state is quicker than keeping track of its groups, and those of a huge one would
// outgrow the 32 bits that count their bytes.
pub fn is_patchable(size: Int) -> Bool { 16 << 10 <= size <= 1 << 31 }

// Where more than an eighth of a state's groups change, it's quicker to copy all of it.
pub fn most_saved(size: Int) -> Int { size / (8 * group_size) }

// A receiver has to judge that from the size of the changes, before it reads them. If half the
// bytes change in an eighth of the groups, they and the masks take about a twelfth of the state.
pub fn are_few(changes: [u8], size: Size) -> Bool { changes.size <= size / 12 }

// Four of the largest steps have half the state's groups. At 20 bytes each, that's five eighths of
// a whole copy, so a longer step would save little, and it could go on growing for good.
pub fn is_overgrown(saved_groups: Size, size: Size) -> Bool { saved_groups > 4 * most_saved(size) }

// Counts the groups that change, but not those that also changed in the step before, which cost
// nothing more to undo. `capacity` is always the history's, and `size` the state's.
pub type Churn {
  // About how many changed in the last `capacity` steps.
  recent: Size,
  // How many have changed since a snapshot was last kept whole.
  since_whole: Size,
}

pub fn Churn.new() -> Churn { Churn { recent: 0, since_whole: 0 } }

// The counts stop at the largest Size, far past the limits below, so that they can't overflow.
pub fn Churn.note_step(edit self, count: Size, capacity: Size) {
  @recent = min(@recent + count - @recent.ceil_div(capacity), 1 << 56)
  @since_whole = min(@since_whole + count, 1 << 56)
}

pub fn Churn.note_whole(edit self) { @since_whole = 0 }

// Undoing many steps is only quick if they mostly change the same groups.
fn Churn.is_steady(self, size: Size) -> Bool { @recent <= 2 * size / group_size }

// While they don't, a snapshot is kept whole now and then, so that rebuilding one never costs more
// than a few copies of it. Each takes about a quarter as much memory as the steps before it.
pub fn Churn.is_due_whole(self, size: Size) -> Bool {
  not @is_steady(size) and @since_whole > 3 * size / group_size
}

// Whether a receiver should patch in changes whose base is `age` states before its newest.
pub fn Churn.favors_patch(self, age: Int, size: Size, capacity: Size) -> Bool {
  @is_steady(size) or (@is_near(age, size, capacity) and not @is_due_whole(size))
}

// Going by the average step, few enough groups have changed since then to undo them in a patch.
fn Churn.is_near(self, age: Int, size: Size, capacity: Size) -> Bool {
  age <= 0 or @recent / capacity <= most_saved(size) / age
}
