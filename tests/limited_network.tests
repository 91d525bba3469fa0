// Runs a connection that has a limit over a network that loses, repeats and reorders packets, and
// checks each packet against the rules in NOTES.md.

import changedbytes { Allowance, PacketLimit, Peer, Receiver, Sender, Stream }
import random
import ./fields { Name, is_repair, name_of, numbers_in, reported_in }
import ./plain { disturbed, noise, plain_acknowledgment, plain_pieces, plain_update }

type History = Int where 1 <= it <= 6
type Limit = Int where 64 <= it <= 100
type NewLimit = Int where 64 <= it <= 300
type Percent = Int where 0 <= it <= 100
type Few = Int where 1 <= it <= 24

// A packet stays in the network for good. A step picks one by counting back from the newest.
type Step =
  | publish(Percent)
  | resize(u8)
  | send(Few)
  | deliver(u8)
  | acknowledge
  | deliver_acknowledgment(u8)
  | restart
  | set_sender_limit(NewLimit)
  | set_receiver_limit(NewLimit)
  // A packet whose header is damaged, so that it names a base which nobody has.
  | deliver_stray

data World {
  sender_limit: PacketLimit,
  receiver_limit: PacketLimit,
  last_call_limit: PacketLimit,
  sender: Sender,
  peer: Peer,
  receiver: Receiver,
  // It's told all that `peer` is, so it says which update would go without a limit.
  unlimited: Peer,
  published: List<List<u8>> = [],
  packets: List<List<u8>> = [],
  acknowledgments: List<List<u8>> = [],
  // Every piece of each update that the sender could have chosen.
  possible: Set<List<u8>> = Set(),
  // Those updates by their sequence and age, and the ones from before the limit last fell.
  updates: Map<(Int, Int), List<u8>> = Map(),
  before_fall: Set<(Int, Int)> = Set(),
  is_new: Bool = false,
  reported: List<Name> = [],
  ever_reported: Set<Name> = Set(),
  delivered: Set<Name> = Set(),
  delivered_repair_pieces: Set<Name> = Set(),
  // The pieces that have had a turn, of the update that's being repaired.
  turns: Set<Name> = Set(),
  held: Int = 0,
  has_restarted: Bool = false,
  rejoined: Int = 0,
}

fn World.new(history: Int, limit: PacketLimit) -> World {
  stream = Stream { id: 1, history }
  var world = World {
    sender_limit: limit,
    receiver_limit: limit,
    last_call_limit: limit,
    sender: Sender(stream),
    peer: Peer.with_limit(limit),
    receiver: Receiver.with_limit(stream, limit),
    unlimited: Peer(),
  }

  world.publish(noise(150, 0))
  world
}

fn World.publish(edit self, take state: List<u8>) {
  @sender.publish(state)
  @published.push(state)
  @is_new = true
}

fn World.send(edit self, allowance: Allowance) {
  limit = @sender_limit
  if limit < replace(edit @last_call_limit, limit) { @before_fall = Set.of(@updates.keys()) }

  packets = @sender.packets_for(edit @peer, allowance)
  update = @sender.update_for(@unlimited) else {
    expect packets.is_empty()
    @turns.clear()
    return
  }

  expect 1 <= packets.size <= allowance and packets.all(packet => packet.size <= limit)
  pieces = packets.filter(packet => packet[4] == 4)
  expect Set.of(pieces.map(name_of)).size == pieces.size
  expect packets.filter(packet => packet[4] != 4)
    == if update.size <= limit { [update] } else { List<List<u8>>() }

  if update.size > limit {
    newest = plain_pieces(update, limit)
    @possible.extend(newest + plain_pieces(update, limit, is_repair: false))
    name = name_of(newest[0])
    @updates[(name.sequence, name.age)] = update
    if @is_new and 2 * newest.size <= allowance {
      expect Set.of(pieces.map(name_of)).has_all(Set.of(newest.map(name_of)))
    }
  }

  for piece in pieces {
    expect (@possible.has(piece) or @is_cut_again(piece)) and not @reported.has(name_of(piece))
    if is_repair(piece) { @take_turn(piece) }
  }

  @is_new = false
  @packets.extend(packets)
}

// It repairs an update from before the limit fell, and is cut for no more than the limit now.
fn World.is_cut_again(self, piece: [u8]) -> Bool {
  name = name_of(piece)
  key = (name.sequence, name.age)
  limit = name.stride + 32
  @before_fall.has(key)
    and limit <= @sender_limit
    and plain_pieces(@updates[key], limit)[name.index] == piece
}

// A piece is only repeated once all of the others have been sent, or reported.
fn World.take_turn(edit self, piece: [u8]) {
  name = name_of(piece)
  [_, _, size, stride] = numbers_in(piece, 4).0 else never
  @turns.retain(other => other == Name { ..name, index: other.index })
  if @turns.add(name) { return }
  for index in 0..size.ceil_div(stride) {
    expect @turns.has(Name { ..name, index }) or @ever_reported.has(Name { ..name, index })
  }
}

fn World.deliver(edit self, back: Int) {
  packet = @packets.get(@packets.size - 1 - back) else return
  sequence = numbers_in(packet, 1).0[0]
  is_piece = packet[4] == 4
  if is_piece { @delivered.add(name_of(packet)) }
  if is_piece and is_repair(packet) { @delivered_repair_pieces.add(name_of(packet)) }

  outcome = @receiver.receive(packet)
  expect (outcome == :stale) == (sequence <= @held) and (is_piece or outcome != :incomplete)
  expect outcome != :missing_base or @has_restarted
  if outcome == :applied {
    @held = sequence
    if is_piece { @rejoined += 1 }
  }
}

fn World.acknowledge(edit self) {
  packet = @receiver.acknowledgment()
  expect packet.size <= @receiver_limit and reported_in(packet).all(name => @delivered.has(name))
  @acknowledgments.push(packet)
}

fn World.deliver_acknowledgment(edit self, back: Int) {
  packet = @acknowledgments.get(@acknowledgments.size - 1 - back) else return
  @sender.acknowledge(edit @peer, packet)
  @sender.acknowledge(edit @unlimited, plain_acknowledgment(1, numbers_in(packet, 1).0[0]))
  @reported = reported_in(packet)
  @ever_reported.extend(@reported)
}

fn World.run(edit self, step: Step) {
  seed = @published.size
  match step {
    :publish(percent) => @publish(disturbed(@published[seed - 1], percent, seed))
    :resize(size) => @publish(noise(Int(size) * 2, seed))
    :send(allowance) => @send(allowance)
    :deliver(back) => @deliver(back)
    :acknowledge => @acknowledge()
    :deliver_acknowledgment(back) => @deliver_acknowledgment(back)
    :restart => {
      @receiver = Receiver.with_limit(@sender.stream, @receiver_limit)
      (@held, @has_restarted) = (0, true)
    }
    :set_sender_limit(limit) => {
      @peer.set_limit(limit)
      @sender_limit = limit
    }
    :set_receiver_limit(limit) => {
      @receiver.set_limit(limit)
      @receiver_limit = limit
    }
    :deliver_stray =>
      expect @receiver.receive(plain_update(1, seed + 64, 1, [], [])) == :missing_base
  }

  expect (@receiver.sequence else 0) == @held and (@receiver.state() is none) == (@held == 0)
  if @receiver.state() is some(state) { expect state == @published[@held - 1] }
}

// An update has at most 17 pieces, and at worst three are needed: one that lacks its base, a
// snapshot, and the newest.
fn World.expect_recovery(edit self, allowance: Allowance) {
  for _ in 0..3 * (17.ceil_div(allowance) + 1) {
    before = @packets.size
    @run(:send(allowance))
    for back in 0..@packets.size - before { @run(:deliver(u8(back))) }
    @run(:acknowledge)
    @run(:deliver_acknowledgment(0))
  }

  expect @held == @published.size and @sender.packets_for(edit @peer, allowance).is_empty()
}

test "a receiver that asks for a snapshot isn't left with one that's older than its state" {
  var world = World(1, 64)
  for step in [Step.send(1), :resize(5), :send(1), :deliver(0), :deliver_stray, :resize(100)] {
    world.run(step)
  }

  expect world.held == 2
  world.expect_recovery(each(1, 24))
}

test "any order of steps keeps the rules" (
  history: History,
  limit: Limit,
  steps: List<Step>,
  allowance: Few,
) {
  var world = World(history, limit)
  for step in steps { world.run(step) }
  world.expect_recovery(allowance)
}

// Generated steps seldom complete an update, so this run is long, and weighted toward that.
test "a long run over a bad network keeps the rules" {
  var world = World(each(1, 5, 32), each(64, 100)), rng = random.new(each(0..4))
  most = each(2, 24)
  (has_restarts, has_new_limits) = (each(false, true), each(false, true))
  for step in 1..=4000 {
    back = u8(rng.below(if rng.below(4) == 0 { 30 } else { most }))
    world.run(match rng.below(400) {
      0..=3 => :resize(u8(rng.below(256)))
      4 if has_restarts => :restart
      5 => :deliver_stray
      6..=9 => :publish(80 + rng.below(21))
      10..=29 => :publish(rng.below(30))
      30..=79 => :send(1 + rng.below(most))
      80..=119 => :acknowledge
      120..=159 => :deliver_acknowledgment(back / 4)
      160..=179 if has_new_limits => :set_sender_limit(64 + rng.below(rng.below(237) + 1))
      180..=184 if has_new_limits => :set_receiver_limit(64 + rng.below(237))
      else => :deliver(back)
    })

    if step % 250 == 0 {
      var trial = copy world
      trial.expect_recovery(most)
    }
  }

  expect world.rejoined >= 10
}

// The update that the sender is repairing is completed by just the pieces that haven't arrived.
fn World.expect_repair_held(self) {
  name = @turns.keys().first() else return
  var trial = copy @receiver
  for piece in plain_pieces(@updates[(name.sequence, name.age)], name.stride + 32) {
    if not @delivered_repair_pieces.has(name_of(piece)) { trial.receive(piece) }
  }

  expect (trial.sequence else 0) >= name.sequence
}

// Few packets arrive, and many of those are late, so the receiver is usually out of room.
test "no late piece or new update costs a receiver what has arrived of the repair" {
  var world = World(each(1, 32), 300), rng = random.new(each(0..20))
  for _ in 0..1500 {
    world.run(match rng.below(100) {
      0..=1 => :resize(u8(150 + rng.below(106)))
      2..=19 => :publish(rng.below(101))
      20..=39 => :send(24)
      40..=49 => :acknowledge
      50..=59 => :deliver_acknowledgment(u8(rng.below(3)))
      60..=64 => :set_sender_limit(64 + rng.below(100))
      65..=84 => :deliver(u8(rng.below(8)))
      else => :deliver(u8(rng.below(256)))
    })

    world.expect_repair_held()
  }
}
