// Two minutes of a game: one sender, a 128 KiB world, and 32 players on slow and lossy links.
//
// Each link has its own delay. With the argument `jitter`, each packet has, so many are reordered.
// With `check`, every packet and every state that's read goes into the digest, which is slow.

import changedbytes { Peer, Receiver, Sender, Stream }
import crc
import random

const ticks = 7200
const record_count = 2048
const record_size = 64
const player_count = 32
const ticks_between_joins = 600
const max_delay = 6
const loss_percent = 2

// A tenth of the records move, and on each tick a twentieth of those give way to others.
const mover_count = record_count / 10
const new_movers_per_tick = mover_count / 20
const position_at = 8
const stray_bytes_per_tick = 20

type Game { world: List<u8>, movers: List<Int> }

fn Game.new(edit rng: random.Rng) -> Game {
  Game {
    world: List.filled_by(record_count * record_size, _ => u8(rng.below(256))),
    movers: List.filled_by(mover_count, _ => rng.below(record_count)),
  }
}

fn Game.step(edit self, edit rng: random.Rng) {
  for _ in 0..new_movers_per_tick { @movers[rng.below(mover_count)] = rng.below(record_count) }
  for record in @movers {
    for axis in 0..3 {
      at = record * record_size + position_at + 4 * axis
      @world.store_le32(at, @world.load_le32(at) +% u32.wrap(rng.below(65) - 32))
    }
  }

  for _ in 0..stray_bytes_per_tick { @world[rng.below(@world.size)] ^= u8(1 + rng.below(255)) }
}

// One direction of a link. Packets wait in the slot of the tick when they arrive.
type Channel { fixed_delay: Int?, slots: List<List<List<u8>>> }

fn Channel.new(has_jitter: Bool, edit rng: random.Rng) -> Channel {
  fixed_delay = if has_jitter { none } else { 1 + rng.below(max_delay) }
  Channel { fixed_delay, slots: List.filled(max_delay + 1, []) }
}

fn Channel.send(edit self, take packet: List<u8>, now: Int, edit rng: random.Rng) {
  if rng.below(100) < loss_percent { return }
  delay = @fixed_delay else (1 + rng.below(max_delay))
  @slots[(now + delay) % (max_delay + 1)].push(packet)
}

fn Channel.deliver(edit self, now: Int, handle: fn([u8])) {
  edit arrived = @slots[now % (max_delay + 1)]
  for packet in arrived { handle(packet) }
  arrived.clear()
}

type Player { peer: Peer, receiver: Receiver, down: Channel, up: Channel }

fn Player.new(stream: Stream, has_jitter: Bool, edit rng: random.Rng) -> Player {
  down = Channel(has_jitter, edit rng)
  up = Channel(has_jitter, edit rng)
  Player { peer: Peer(), receiver: Receiver(stream), down, up }
}

fn main() {
  has_jitter = Env.args().any(arg => arg == "jitter")
  checks_all = Env.args().any(arg => arg == "check")

  stream = Stream { id: 1, history: 32 }
  var rng = random.new(1), sender = Sender(stream)
  var game = Game(edit rng)
  var players = List.filled_by(player_count, _ => Player(stream, has_jitter, edit rng))
  var bytes_sent = 0, applied = 0, digest: u32 = 0
  var publishing = 0s, updating = 0s, receiving = 0s

  for now in 0..ticks {
    if now > 0 and now % ticks_between_joins == 0 {
      players[rng.below(player_count)] = Player(stream, has_jitter, edit rng)
    }

    game.step(edit rng)
    started = Clock.monotonic()
    sender.publish(game.world)
    published = Clock.monotonic()

    for edit player in players {
      player.up.deliver(now, packet => {
        sender.acknowledge(edit player.peer, packet) catch e { panic("{e}") }
      })

      packet = sender.update_for(player.peer) else continue
      bytes_sent += packet.size
      if checks_all { digest = crc.crc32(digest, packet) }
      player.down.send(packet, now, edit rng)
    }

    updated = Clock.monotonic()
    for number, edit player in players {
      player.down.deliver(now, packet => {
        outcome = player.receiver.receive(packet) catch e { panic("{e}") }
        if outcome == :applied { applied += 1 }
      })

      if player.receiver.state() is some(state) {
        own_record = state.chunk(game.movers[number], record_size)
        digest = crc.crc32(digest, if checks_all { state } else { own_record })
      }

      player.up.send(player.receiver.acknowledgment(), now, edit rng)
    }

    publishing += published - started
    updating += updated - published
    receiving += Clock.monotonic() - updated
  }

  Console.print("{bytes_sent} bytes sent, {applied} updates applied, digest {digest}")
  Log.line("publish {publishing.ms()} ms, send {updating.ms()} ms, receive {receiving.ms()} ms")
}
