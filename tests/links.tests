// Keeps publishing, over links that are slow or lossy, to see how well a receiver keeps up.

import changedbytes { Allowance, Peer, Receiver, Sender, Stream }
import random

type Loss =
  | percent(Int)
  // The packets take turns at this pattern's bytes, and an x loses one.
  | pattern(Text)
  // Only this many of a tick's packets get through: the first ones, or the last.
  | after_first(Int)
  | before_last(Int)

data Setup {
  allowance: Allowance,
  // The limits that the ticks take turns at.
  limits: List<Int> = [1200],
  history: Int = 32,
  delay: Int = 0,
  loss: Loss = :percent(0),
  seed: Int = 0,
  // The sizes that the states take turns at.
  sizes: List<Int> = [131_072],
  ticks: Int = 1000,
  ticks_per_state: Int = 1,
}

// One direction of a link.
data Channel {
  setup: Setup,
  rng: random.Rng,
  sent: Int = 0,
  queue: Deque<List<List<u8>>> = Deque(),
}

// Takes this tick's packets, and returns those that arrive in it.
fn Channel.carry(edit self, take packets: List<List<u8>>) -> List<List<u8>> {
  var survivors = List<List<u8>>()
  for place, packet in packets {
    @sent += 1
    is_lost = match @setup.loss {
      :percent(percent) => @rng.below(100) < percent
      :pattern(pattern) => pattern[@sent % pattern.size] == 'x'
      :after_first(count) => place >= count
      :before_last(count) => place < packets.size - count
    }

    if not is_lost { survivors.push(packet) }
  }

  @queue.push_back(survivors)
  if @queue.size > @setup.delay { @queue.pop_front() else never } else { [] }
}

fn state_at(sequence: Int, setup: Setup) -> List<u8> {
  var state = List.filled(setup.sizes[sequence % setup.sizes.size], u8(0))
  for at in 0..state.size by 256 { state[at] = u8.wrap(sequence) }
  state
}

// Returns the tick in which each state was applied. Once publishing stops, the receiver has to
// reach the last state, and the sender to fall quiet.
fn play(setup: Setup) -> List<Int> {
  stream = Stream { id: 1, history: setup.history }
  var sender = Sender(stream), peer = Peer()
  var receiver = Receiver(stream), applied = List<Int>()
  var down = Channel { setup, rng: random.new(setup.seed) }
  var up = Channel { setup, rng: random.new(-1 - setup.seed) }
  last = setup.ticks.ceil_div(setup.ticks_per_state)

  for tick in 1..=2 * setup.ticks {
    limit = setup.limits[tick % setup.limits.size]
    peer.set_limit(limit)
    receiver.set_limit(limit)
    if tick <= setup.ticks and (tick - 1) % setup.ticks_per_state == 0 {
      sender.publish(state_at((sender.sequence else 0) + 1, setup))
    }

    packets = sender.packets_for(edit peer, setup.allowance)
    expect packets.size <= setup.allowance and packets.all(packet => packet.size <= limit)
    if packets.is_empty() and receiver.sequence == last { return applied }

    for packet in down.carry(packets) {
      if receiver.receive(packet) != :applied { continue }
      expect receiver.state() == state_at(receiver.sequence else never, setup)[..]
      if tick <= setup.ticks { applied.push(tick) }
    }

    reply = receiver.acknowledgment()
    expect reply.size <= limit
    for packet in up.carry([reply]) { sender.acknowledge(edit peer, packet) }
  }

  panic("the receiver never caught up")
}

fn longest_wait(setup: Setup) -> Int {
  ticks = [0] + play(setup) + [setup.ticks]
  List.filled_by(ticks.size - 1, i => ticks[i + 1] - ticks[i]).max() else never
}

test "with an allowance of 1 and a short history, a newer state arrives every 120 ticks" {
  expect longest_wait(Setup { allowance: 1, history: 4 }) <= 120
}

test "on a slow and lossy link, most states are applied" {
  applied = play(Setup { allowance: 16, delay: 3, loss: :percent(5), seed: each(0..5) })
  expect applied[0] <= 40 and applied.count(tick => tick > 100) >= 675
}

test "when every update is a full snapshot, a newer state arrives every 40 ticks" {
  setup = Setup { allowance: 256, history: 1, delay: 3, loss: :percent(5), seed: each(0..3) }
  expect longest_wait(setup) <= 40
}

// With a limit of 64, a state of 80 bytes takes three pieces, and one of 10 fits a packet.
test "no regular pattern of loss keeps a receiver from newer states" {
  setup = Setup {
    allowance: each(1, 2, 3, 6, 7),
    limits: each([64], [64, 100], [100, 64], [70, 200, 64]),
    history: 1,
    delay: each(0, 10),
    loss: each(
      Loss.pattern("x-"),
      :pattern("-x"),
      :pattern("x--"),
      :pattern("xx-"),
      :pattern("-xx-"),
      :after_first(1),
      :before_last(1),
    ),
    sizes: each([80], [80, 10], [80, 150, 10]),
    ticks: 300,
  }

  expect longest_wait(setup) <= 100
}

// At 500, a snapshot takes 18 calls, and at 1,200 a newer one has fewer pieces than are unsent.
test "a limit that goes back and forth doesn't keep a receiver from newer states" {
  limits: List<Int> = each([500, 1200], [1200, 1200, 1200, 500, 500], [65_507, 1200, 500])
  expect longest_wait(Setup { allowance: 16, limits, history: 1, ticks: 300 }) <= 25
}

// At 600, a snapshot takes 15 calls.
test "a limit that falls on every tick doesn't keep a receiver from newer states" {
  limits = List.filled_by(600, tick => 1200 - tick)
  expect longest_wait(Setup { allowance: 16, limits, history: 1, ticks: 300 }) <= 20
}

// A flight of stairs, which usually leads down, and may keep starting again.
fn drawn_sizes(largest: Int, states: Int, edit rng: random.Rng) -> List<Int> {
  count = if rng.below(2) == 0 { states + 1 } else { 1 + rng.below(states) }
  (fall, tread) = (rng.below(largest), 1 + rng.below(5))
  sizes = List.filled_by(count, i => largest - fall * (i - i % tread) / count)
  if rng.below(4) == 0 { sizes.reversed() } else { sizes }
}

// An update may be nearly through when the limit falls, so twice the time can't be avoided.
test "however the limit and the size move, a state takes at most thrice its time at the lowest" {
  var rng = random.new(each(0..1000))
  (low, allowance, slowest) = (64 + rng.below(100), 1 + rng.below(4), 10 + rng.below(60))
  high = low + 1 + rng.below(1 + rng.below(3 * low))
  limits = List.filled(1 + rng.below(3), low) + List.filled(1 + rng.below(slowest), high)
  (ticks, ticks_per_state) = (6 * slowest, 1 + rng.below(3))
  sizes = drawn_sizes(slowest * allowance * (low - 32), ticks / ticks_per_state, edit rng)
  setup = Setup { allowance, limits, history: 1, sizes, ticks, ticks_per_state }
  expect longest_wait(setup) <= 3 * slowest
}
