// Long runs with large states, which need the optimized build. Each argument names one.

import changedbytes { PacketLimit }
import random
import ./ends { Ends }

// The limit dips once a second, while the state shrinks.
fn shrink(size: Int, per_tick: Int, dip: PacketLimit, ticks: Int, longest_wait: Int) {
  var ends = Ends(1200), last_applied = 0
  zeros = List.filled(size, u8(0))
  for tick in 1..=ticks {
    limit = if tick % 60 == 0 { dip } else { 1200 }
    ends.peer.set_limit(limit)
    ends.receiver.set_limit(limit)
    if tick % 2 == 1 { ends.sender.publish(zeros[..size - per_tick * tick]) }
    if ends.round_trip() { last_applied = tick }
    if tick - last_applied >= longest_wait { panic("no state from tick {last_applied} to {tick}") }
  }
}

// A state is published on every tick, while a new receiver gets the first.
fn join() {
  var ends = Ends(1200), state = List.filled(32 << 20, u8(0)), sending = 0s
  for tick in 1..=1796 {
    state[0] +%= 1
    ends.sender.publish(state)
    started = Clock.monotonic()
    packets = ends.packets()
    sending += Clock.monotonic() - started
    ends.deliver(packets)
    ends.acknowledge()
    has_state = ends.receiver.sequence is not none
    if has_state != (tick == 1796) { panic("the first state is early or late") }
  }

  if ends.receiver.sequence != 1 { panic("another state came first") }
  Console.print("joining: {sending} in packets_for")
  if sending >= 300ms { panic("packets_for is slow") }
}

// The first of a million pieces is missing until all the others have had their turn.
fn lose_after_dip() {
  started = Clock.monotonic()
  var ends = Ends(65_507)
  ends.sender.publish(List.filled(32 << 20, u8(0)))
  ends.round_trip(lost: 1)
  ends.peer.set_limit(64)
  ends.round_trip(lost: 1)
  ends.peer.set_limit(65_507)
  while not ends.round_trip() {
    if Clock.monotonic() - started >= 10s { panic("the run is slow") }
  }

  Console.print("losing: {Clock.monotonic() - started} in all")
}

// The best of several tries leaves out whatever else the machine was doing.
fn best_time<E>(work: fn() fails E) -> Duration fails E {
  var best = 1h
  for _ in 0..20 {
    started = Clock.monotonic()
    work()
    best = min(best, Clock.monotonic() - started)
  }

  best
}

// To read an acknowledgment is just to checksum and copy it. Whichever pieces are missing, making
// one should cost a small multiple of that.
fn report_drawn_losses(seed: Int) {
  var rng = random.new(seed), ends = Ends(64 + rng.below(65_444))
  ends.peer.set_limit(64 + rng.below(64))
  ends.sender.publish(List.filled(16 << 20, u8(0)))
  for _ in 0..10 {
    loss_percent = [0, 1, 50, 99, 100][rng.below(5)]
    for packet in ends.sender.packets_for(edit ends.peer, 1 + rng.below(50_000)) {
      if rng.below(100) >= loss_percent { ends.receiver.receive(packet) }
    }

    var reply = List<u8>()
    making = best_time(() => reply = ends.receiver.acknowledgment())
    reading = best_time(() => ends.sender.acknowledge(edit ends.peer, reply))
    if making > reading * 30 + 20us { panic("an acknowledgment is slow for its size") }
  }
}

// Every `spacing`th byte changes. The ticks take turns at `starts`, and none changes nothing.
fn take_turns(size: Int, history: Int, spacing: Int, starts: [Int?]) {
  var ends = Ends.without_limit(history), state = List.filled(size, u8(0))
  for tick in 1..=1200 {
    if starts[tick % starts.size] is some(start) {
      for at in start..size by spacing { state[at] +%= 1 }
    }

    ends.sender.publish(state)
    if not ends.round_trip() { panic("a state wasn't applied") }
  }

  if ends.receiver.state() != state[..] { panic("the states differ") }
}

fn main() {
  for name in Env.args() {
    match name {
      "shrinking" => {
        shrink(4 << 20, per_tick: 400, dip: 1190, ticks: 7200, longest_wait: 600)
        shrink(2 << 20, per_tick: 10, dip: 64, ticks: 60_000, longest_wait: 9000)
      }
      "joining" => join()
      "losing" => lose_after_dip()
      "reporting" => for seed in 0..20 { report_drawn_losses(seed) }
      // Measure these two by hand. They should peak under 150 MB and 300 MB.
      "pausing" => take_turns(4 << 20, history: 256, spacing: 512, starts: [0, none])
      "alternating" => take_turns(16 << 20, history: 32, spacing: 160, starts: [0, 80])
      else => panic("there's no such run")
    }
  }
}
