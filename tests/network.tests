// Runs a sender and two receivers over a network that loses, repeats and reorders packets, and
// checks the rules in NOTES.md against a model that remembers everything.

import changedbytes { Peer, Receiver, Sender, Stream }
import random
import ./plain { disturbed, noise, plain_changes, plain_update }

type Who = ann | bo
type History = Int where 1 <= it <= 6
type Percent = Int where 0 <= it <= 100

// A packet stays in the network for good, so it can arrive any number of times, or never. A step
// picks one by counting back from the newest.
type Step =
  | publish(Percent)
  | resize(u8)
  | send(Who)
  | deliver(Who, u8)
  | acknowledge(Who)
  | deliver_acknowledgment(Who, u8)
  | restart(Who)
  // A packet whose header is damaged, so that it names a base which nobody has.
  | deliver_stray(Who)

data SentUpdate { packet: List<u8>, sequence: Int, base: Int? }

// A sequence number of 0 stands for no state, here and below.
data SentAcknowledgment { packet: List<u8>, sequence: Int }

data Link {
  peer: Peer,
  receiver: Receiver,
  updates: List<SentUpdate> = [],
  acknowledgments: List<SentAcknowledgment> = [],
  // What the sender has been told, and what the receiver should hold.
  acknowledged: Int = 0,
  last_heard: Int = 0,
  held: Int = 0,
  is_lost: Bool = false,
  has_restarted: Bool = false,
}

data World { sender: Sender, published: List<List<u8>>, links: List<Link>, deltas_applied: Int = 0 }

fn World.new(history: Int) -> World {
  stream = Stream { id: 1, history }
  link = Link { peer: Peer(), receiver: Receiver(stream) }
  var world = World { sender: Sender(stream), published: [], links: [link, link] }
  world.publish(noise(150, 0))
  world
}

fn World.publish(edit self, take state: List<u8>) {
  @sender.publish(state)
  @published.push(state)
}

fn number_size(n: Int) -> Int { n.bit_width().ceil_div(7) }

fn World.send(edit self, who: Who) {
  edit link = @links[Int(who)]
  sequence = @published.size
  update = @sender.update_for(link.peer)
  expect (update is none) == (link.last_heard == sequence)
  packet = update else return

  state = @published[sequence - 1]
  start = if link.acknowledged == sequence { link.last_heard } else { link.acknowledged }
  age = sequence - start
  var rest = copy state, base: Int? = none
  if start > 0 and age < @sender.stream.history {
    base_state = @published[start - 1]
    if base_state.size == state.size {
      changes = concat([[u8(age)], plain_changes(base_state, state)])
      if changes.size < state.size { (rest, base) = (changes, start) }
    }
  }

  expect packet[4] == if base is none { 1 } else { 2 }
  expect packet[9 + number_size(sequence)..] == rest
  link.updates.push(SentUpdate { packet, sequence, base })
}

fn World.deliver(edit self, who: Who, back: Int) {
  edit link = @links[Int(who)]
  update = link.updates.get(link.updates.size - 1 - back) else return
  outcome = link.receiver.receive(update.packet)
  expect (outcome == :stale) == (update.sequence <= link.held)
  match outcome {
    :applied => {
      (link.held, link.is_lost) = (update.sequence, false)
      if update.base is not none { @deltas_applied += 1 }
    }
    :missing_base => {
      expect link.has_restarted and update.base is not none
      link.is_lost = true
    }
    :stale => if update.sequence == link.held and update.base is none { link.is_lost = false }
    :incomplete => panic("a whole update was taken for a piece")
  }
}

fn World.acknowledge(edit self, who: Who) {
  edit link = @links[Int(who)]
  sequence = if link.is_lost { 0 } else { link.held }
  link.acknowledgments.push(SentAcknowledgment { packet: link.receiver.acknowledgment(), sequence })
}

fn World.deliver_acknowledgment(edit self, who: Who, back: Int) {
  edit link = @links[Int(who)]
  sent = link.acknowledgments.get(link.acknowledgments.size - 1 - back) else return
  @sender.acknowledge(edit link.peer, sent.packet)
  link.last_heard = sent.sequence
  link.acknowledged = if sent.sequence == 0 { 0 } else { max(link.acknowledged, sent.sequence) }
}

fn World.run(edit self, step: Step) {
  seed = @published.size
  match step {
    :publish(percent) => @publish(disturbed(@published[seed - 1], percent, seed))
    :resize(size) => @publish(noise(Int(size) * 5, seed))
    :send(who) => @send(who)
    :deliver(who, back) => @deliver(who, back)
    :acknowledge(who) => @acknowledge(who)
    :deliver_acknowledgment(who, back) => @deliver_acknowledgment(who, back)
    :restart(who) => {
      edit link = @links[Int(who)]
      link.receiver = Receiver(@sender.stream)
      (link.held, link.is_lost, link.has_restarted) = (0, false, true)
    }
    :deliver_stray(who) => {
      edit link = @links[Int(who)]
      expect link.receiver.receive(plain_update(1, seed + 64, 1, [], [])) == :missing_base
      link.is_lost = true
    }
  }

  for link in @links {
    expect (link.receiver.sequence else 0) == link.held
    expect (link.receiver.state() is none) == (link.held == 0)
    if link.receiver.state() is some(state) { expect state == @published[link.held - 1] }
  }
}

// After two clean round trips, everybody has to be up to date, and the sender has to fall quiet.
// That mustn't depend on whether anything new is published.
fn World.expect_recovery(edit self) {
  for is_publishing in [false, true] {
    if is_publishing { @run(:publish(2)) }
    var world = copy self
    for who in [Who.ann, :bo, :ann, :bo] { world.round_trip(who) }
    for link in world.links {
      expect link.held == @published.size and world.sender.update_for(link.peer) is none
    }
  }
}

fn World.round_trip(edit self, who: Who) {
  if @sender.update_for(@links[Int(who)].peer) is not none {
    @run(:send(who))
    @run(:deliver(who, 0))
  }

  @run(:acknowledge(who))
  @run(:deliver_acknowledgment(who, 0))
}

test "a restarted receiver that starts from a late snapshot catches up with an idle sender" {
  var world = World(each(1, 4))
  for _ in 0..2 {
    world.run(:publish(2))
    world.round_trip(:ann)
  }

  world.run(:restart(:ann))
  world.run(:deliver(:ann, 1))
  expect world.links[0].held == 2
  world.expect_recovery()
}

test "any order of steps keeps the rules" (history: History, steps: List<Step>) {
  var world = World(history)
  for step in steps { world.run(step) }
  world.expect_recovery()
}

// Generated steps seldom complete a round trip, so this run is long, and weighted toward them.
test "a long run over a bad network keeps the rules" {
  history = each(2, 5, 32)
  has_restarts = each(false, true)
  var world = World(history), rng = random.new(each(0..4))
  for _ in 0..4000 {
    who = Who.all[rng.below(2)]
    back = u8(if rng.below(4) == 0 { rng.below(12) } else { 0 })
    world.run(match rng.below(200) {
      0 => :resize(u8(rng.below(256)))
      1 if has_restarts => :restart(who)
      2..=4 => :publish(80 + rng.below(21))
      5..=19 => :publish(rng.below(6))
      20..=64 => :send(who)
      65..=109 => :deliver(who, back)
      110..=154 => :acknowledge(who)
      else => :deliver_acknowledgment(who, back)
    })
  }

  world.expect_recovery()
  expect world.deltas_applied >= 20
}
