// Times each call on blocks of several sizes, and checks every state that arrives.

import changedbytes { Peer, Receiver, Sender, Stream }
import random

// Each case sends this many bytes of state, in at least `min_ticks` ticks.
const bytes_per_case = 256 << 20
const min_ticks = 8

// Changes runs of four bytes, as a simulation's numbers would, until about `percent` have changed.
fn change(edit state: [u8], percent: Int, edit rng: random.Rng) {
  if percent == 100 {
    for edit byte in state { byte +%= 1 }
    return
  }

  for _ in 0..(state.size * percent).ceil_div(400) {
    at = 4 * rng.below(state.size / 4)
    state.store_le32(at, ~state.load_le32(at))
  }
}

fn micros(total: Duration, ticks: Int) -> Text {
  (total.float_seconds() * 1e6 / F64(ticks)).to_fixed(2).pad_start(11)
}

fn run_case(size: Int, percent: Int) {
  stream = Stream { id: 1, history: 4 }
  var sender = Sender(stream), peer = Peer(), receiver = Receiver(stream), rng = random.new(1)
  var state = List.filled_by(size, i => u8.wrap(i * 31))
  var publishing = 0s, updating = 0s, receiving = 0s, bytes_sent = 0

  // The first ticks only fill the histories, and aren't counted.
  ticks = max(bytes_per_case / size, min_ticks)
  for tick in -(stream.history + 1)..ticks {
    change(edit state, percent, edit rng)
    started = Clock.monotonic()
    sender.publish(state)
    published = Clock.monotonic()
    packet = sender.update_for(peer) else panic("a new state has no update")
    updated = Clock.monotonic()
    receiver.receive(packet)
    received = Clock.monotonic()

    sender.acknowledge(edit peer, receiver.acknowledgment())
    if not (receiver.state() is some(held) and held == state) { panic("the states differ") }
    if tick >= 0 {
      publishing += published - started
      updating += updated - published
      receiving += received - updated
      bytes_sent += packet.size
    }
  }

  sizes = "{size}".pad_start(10) + "{percent}%".pad_start(9) + "{bytes_sent / ticks}".pad_start(10)
  Console.print(
    sizes + micros(publishing, ticks) + micros(updating, ticks) + micros(receiving, ticks)
  )
}

fn main() {
  Console.print("Sizes are in bytes, and times in microseconds a call.")
  Console.print("     state  changed    packet    publish update_for    receive")
  for size in [1000, 64 << 10, 1 << 20, 64 << 20] {
    for percent in [0, 1, 10, 100] { run_case(size, percent) }
  }
}
