// A server moves some of its ships each tick, and sends the world to three players whose links are
// more or less slow and lossy. Two of those links only carry datagrams.

import changedbytes { PacketLimit, Peer, Receiver, Sender, Stream }
import random

const ship_count = 500
const ship_size = 32
const ticks = 600
const datagram_size = 1200

// A full snapshot takes 14 datagrams, so with twice that, no update waits for a round trip.
const allowance = 28

data InFlight { arrives: Int, packet: List<u8> }

// One direction of a link. It stands in for a UDP socket.
data Channel { delay: Int, loss_percent: Int, in_flight: List<InFlight> = [] }

fn Channel.send(edit self, take packet: List<u8>, now: Int, edit rng: random.Rng) {
  if rng.below(100) < @loss_percent { return }
  @in_flight.push(InFlight { arrives: now + @delay + rng.below(3), packet })
}

fn Channel.arrivals(edit self, now: Int) -> List<List<u8>> {
  arrived = @in_flight.filter(each => each.arrives <= now).map(each => each.packet)
  @in_flight.retain(each => each.arrives > now)
  arrived
}

// In a real game, the server would have the Peer, and the player's machine the Receiver.
data Player {
  name: Text,
  peer: Peer,
  receiver: Receiver,
  down: Channel,
  up: Channel,
  bytes_sent: Int = 0,
  longest_packet: Int = 0,
  applied: Int = 0,
}

fn Player.new(
  name: Str,
  stream: Stream,
  delay: Int,
  loss_percent: Int,
  limit: PacketLimit?,
) -> Player {
  channel = Channel { delay, loss_percent }
  (peer, receiver) = if limit is some(bytes) {
    (Peer.with_limit(bytes), Receiver.with_limit(stream, bytes))
  } else {
    (Peer(), Receiver(stream))
  }

  Player { name, peer, receiver, down: channel, up: channel }
}

// A ship starts with its position. The first tenth of the fleet is under way.
fn move_ships(edit world: [u8]) {
  for ship in 0..ship_count / 10 {
    at = ship * ship_size
    world.store_le32(at, world.load_le32(at) +% 300)
    world.store_le32(at + 4, world.load_le32(at + 4) +% u32(ship))
  }
}

fn main() {
  var rng = random.new(1)
  var world = List.filled_by(ship_count * ship_size, _ => u8(rng.below(256)))

  stream = Stream { id: 1, history: 32 }
  var sender = Sender(stream)
  var players = [
    Player("next door", stream, delay: 0, loss_percent: 0, limit: none),
    Player("bad wifi", stream, delay: 4, loss_percent: 25, limit: datagram_size),
    Player("on the moon", stream, delay: 80, loss_percent: 0, limit: datagram_size),
  ]

  for now in 0..ticks {
    move_ships(edit world)
    sender.publish(world)

    for edit player in players {
      // The server's side. A real one would log a refused packet and carry on.
      for packet in player.up.arrivals(now) { sender.acknowledge(edit player.peer, packet) }
      for packet in sender.packets_for(edit player.peer, allowance) {
        player.bytes_sent += packet.size
        player.longest_packet = max(player.longest_packet, packet.size)
        player.down.send(packet, now, edit rng)
      }

      // The player's side.
      for packet in player.down.arrivals(now) {
        if player.receiver.receive(packet) == :applied { player.applied += 1 }
      }

      player.up.send(player.receiver.acknowledgment(), now, edit rng)
    }
  }

  Console.print("{ticks} ticks of a {world.size}-byte world")
  for player in players {
    name = player.name.pad_end(12)
    sent = "{player.bytes_sent / ticks} bytes a tick in packets of up to {player.longest_packet}"
    Console.print("{name} {sent}, {player.applied} states applied")
  }
}
