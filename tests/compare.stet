// Runs a sender and a receiver beside the plain version, and panics if any answer differs.

import changedbytes { Outcome, Peer, Receiver, Refusal, Sender, Stream }
import random
import ./plain {
  PlainReceiver, disturbed, noise, plain_acknowledgment, plain_changes, plain_update,
}

const id: u32 = 7

type Answer = took(Outcome) | refused(Refusal)

type Run {
  rng: random.Rng,
  sender: Sender,
  published: List<List<u8>>,
  // The bytes that change on most ticks.
  busy: List<Int>,
  receiver: Receiver,
  plain: PlainReceiver,
}

pub fn compare_with_plain(seed: Int, size: Int, history: Int, ticks: Int) {
  stream = Stream { id, history }
  var run = Run {
    rng: random.new(seed),
    sender: Sender(stream),
    published: [],
    busy: [],
    receiver: Receiver(stream),
    plain: PlainReceiver(stream),
  }

  // Some runs only deliver every second or third state, which leaves old snapshots in their slots.
  stride = 1 + run.rng.below(3)
  is_calm = run.rng.below(2) == 0
  for tick in 0..ticks {
    run.publish(if tick == 0 { noise(size, seed) } else { run.next_state(size, is_calm) })
    run.compare_update(run.rng.below(history + 1))
    if tick % stride == 0 or run.rng.below(20) == 0 { run.deliver() }
  }
}

fn Run.publish(edit self, take state: List<u8>) {
  @sender.publish(state)
  @published.push(state)
}

// Most states differ from the last in a few bytes, and those often get an earlier value back.
fn Run.next_state(edit self, size: Int, is_calm: Bool) -> List<u8> {
  var state = copy @published[@published.size - 1]
  match @rng.below(if is_calm { 300 } else { 30 }) {
    0 => return noise(max(size + @rng.below(3) - 1, 0), @published.size)
    1 => return disturbed(state, [1, 2, 5, 100][@rng.below(4)], @published.size)
    2 | 3 => return @published[max(@published.size - 1 - @rng.below(5), 0)]
    else => {}
  }

  if state.is_empty() { return state }
  for _ in 0..1 + @rng.below(1 + size / 1000) {
    // A run of bytes may fill several groups, or be cut short by the end of the state.
    start = if @rng.below(10) == 0 { state.size - 1 } else { @rng.below(state.size) }
    for at in start..start + (if @rng.below(30) == 0 { @rng.below(200) } else { 1 }) {
      @busy.push(at)
    }
  }

  while @busy.size > 2 + size / 100 { _ = @busy.swap_remove(@rng.below(@busy.size)) }
  for at in @busy {
    if at < state.size { state[at] ^= u8(@rng.below(4)) }
  }

  if @rng.below(10) == 0 {
    start = @rng.below(state.size)
    for edit byte in state[start..].first_items(@rng.below(1 + size / 10)) { byte +%= 1 }
  }

  state
}

// The newest state, as changes since `age` states ago if it had the same size then. They also name
// up to `extra` bytes that didn't change, which no sender does, but which a receiver accepts.
fn Run.plain_packet(self, age: Int, extra: Int = 0) -> List<u8> {
  sequence = @published.size
  state = @published[sequence - 1]
  if age > 0 and @published.get(sequence - 1 - age) is some(base) and base.size == state.size {
    var unlike = copy base
    for k in 0..min(extra, state.size) {
      at = (sequence + 997 * k) % state.size
      unlike[at] = ~state[at]
    }

    return plain_update(id, sequence, age, state, plain_changes(unlike, state))
  }

  plain_update(id, sequence, 0, state, state)
}

fn Run.compare_update(self, age: Int) {
  var peer = Peer()
  if 0 < age < @published.size {
    @sender.acknowledge(edit peer, plain_acknowledgment(id, @published.size - age))
  }

  full = @plain_packet(0)
  changes = if age < @sender.stream.history { @plain_packet(age) } else { copy full }
  if @sender.update_for(peer) != (if changes.size < full.size { changes } else { full }) {
    panic("the update from {age} before state {@published.size} differs")
  }
}

// The base may be any snapshot that the receiver should have, however old, or one that it may lack.
fn Run.deliver(edit self) {
  sequence = @published.size
  kept = @plain.kept()
  age = match @rng.below(10) {
    0 => 0
    1 => @rng.below(sequence)
    else => sequence - (@rng.choice(kept) else sequence)
  }

  packet = @plain_packet(age, extra: if @rng.below(5) == 0 { @rng.below(40) } else { 0 })
  if @rng.below(3) == 0 { @compare_receive(damaged(packet, edit @rng)) }
  @compare_receive(packet)
}

fn damaged(take packet: List<u8>, edit rng: random.Rng) -> List<u8> {
  match rng.below(5) {
    0 => packet.truncate(rng.below(packet.size))
    1 => packet.push(0)
    2 => packet[packet.size - 1 - rng.below(min(packet.size, 20))] ^= u8(1) << rng.below(8)
    else => packet[rng.below(packet.size)] ^= u8(1) << rng.below(8)
  }

  packet
}

fn Run.compare_receive(edit self, packet: [u8]) {
  answer = Answer.took(@receiver.receive(packet)) catch e { Answer.refused(e) }
  expected = Answer.took(@plain.receive(packet)) catch e { Answer.refused(e) }
  if answer != expected {
    panic("state {@published.size} got {answer}, and not {expected}")
  }

  acknowledged = if @plain.needs_snapshot { 0 } else { @plain.sequence }
  if (@receiver.sequence else 0) != @plain.sequence
      or @receiver.state() != @plain.snapshot(@plain.sequence)
      or @receiver.acknowledgment() != plain_acknowledgment(id, acknowledged) {
    panic("the receivers differ after state {@published.size}")
  }
}
