// A test can't see how much memory an end holds, but it can see when one asks for more. An end that
// takes a large state without asking must have had that much lying unused.

import sim
import ./ends { Ends }
import ./plain { plain_changes, plain_update }

// The bytes that each end asked the heap for.
data Asked { by_sender: Int, by_receiver: Int }

// Sends a state in which every byte is new.
fn Ends.send_fresh(edit self, size: Int) -> Asked {
  @send(List.filled(size, u8.wrap(@sender.sequence else 0)))
}

fn Ends.send(edit self, state: [u8]) -> Asked {
  by_sender = sim.bytes_allocated(() => @sender.publish(state))
  packet = @sender.update_for(@peer) else panic("there's no update to send")
  by_receiver = sim.bytes_allocated(() => @receiver.receive(packet))
  expect @receiver.state() == state
  @acknowledge()
  Asked { by_sender, by_receiver }
}

test "a large state's memory isn't kept for the small states after it" {
  var ends = Ends.without_limit(4)
  for _ in 0..6 {
    asked = ends.send_fresh(20_000)
    expect asked.by_sender >= 20_000 and asked.by_receiver >= 20_000
    for _ in 0..10 { _ = ends.send_fresh(100) }
  }
}

type History = Int where 1 <= it <= 4

// With the last two, older snapshots may be kept as steps.
table Scale | size: Size {
  empty     | 0
  tiny      | 100
  small     | 4000
  large     | 17_000
  largest   | 21_000
}

type Step = send_fresh(Scale) | send_similar(Scale) | lose(Scale)

// Only its first byte differs from that of the others.
fn Ends.similar_state(self, size: Int) -> List<u8> {
  var state = List.filled(size, u8(0))
  if size > 0 { state[0] = u8.wrap(@sender.sequence else 0) }
  state
}

// It claims to follow the snapshot from `age` states ago, and to have this size.
fn Ends.send_damaged(edit self, age: Int, size: Int) {
  zeros = List.filled(size, u8(0))
  sequence = (@sender.sequence else 0) + 1
  packet = plain_update(@sender.stream.id, sequence, age, [1], plain_changes(zeros, zeros))
  expect (@receiver.receive(packet) catch _ { :stale }) != :applied
}

test "once no snapshot of a size is kept, nor is any memory for one" (
  history: History,
  steps: List<Step>,
  gone: Scale,
  last: Scale,
  is_damaged: Bool,
) {
  if last.size >= gone.size { return }

  var ends = Ends.without_limit(history)
  for step in steps.first_items(12) + [Step.send_fresh(gone)] {
    match step {
      :send_fresh(scale) => _ = ends.send_fresh(scale.size)
      :send_similar(scale) => _ = ends.send(ends.similar_state(scale.size))
      :lose(scale) => ends.sender.publish(ends.similar_state(scale.size))
    }
  }

  for age in 2..2 + history {
    _ = ends.send(ends.similar_state(last.size))
    if is_damaged { ends.send_damaged(age, gone.size) }
  }

  // These pass through every slot, and the spare buffer.
  for _ in 0..=history {
    asked = ends.send_fresh(gone.size)
    expect asked.by_sender >= gone.size and asked.by_receiver >= gone.size
  }
}

test "states of one size reuse the same memory" {
  var ends = Ends.without_limit(each(1, 4))
  size = each(4000, 17_000)
  for _ in 0..6 { _ = ends.send_fresh(size) }
  for _ in 0..6 {
    asked = ends.send_fresh(size)
    expect asked.by_sender < size / 4 and asked.by_receiver < size / 4
  }
}

// What the ends ask for while a history of 256 fills. On every `period`th tick, every 160th byte
// changes, in each of `sets` places by turns.
fn asked_for_history(period: Int, sets: Int) -> Asked {
  var ends = Ends.without_limit(256), state = List.filled(32 << 10, u8(0))
  var total = Asked { by_sender: 0, by_receiver: 0 }
  for tick in 1..=256 {
    if tick % period == 0 {
      for at in tick / period % sets * 32..state.size by 160 { state[at] +%= 1 }
    }

    asked = ends.send(state)
    total.by_sender += asked.by_sender
    total.by_receiver += asked.by_receiver
  }

  total
}

test "bytes that change every few ticks take about as little memory as those that always do" {
  (period, sets) = each((2, 1), (3, 1), (4, 1), (1, 2), (1, 3), (1, 4), (2, 2))
  (asked, usual) = (asked_for_history(period, sets), asked_for_history(1, 1))
  expect asked.by_sender <= usual.by_sender * 5 / 4
  expect asked.by_receiver <= usual.by_receiver * 5 / 4
}
