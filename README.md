# changedbytes

A Stet package for sending a block of state many times a second. Each receiver gets only the bytes that differ from a snapshot that it has acknowledged, gathered by SIMD shuffles behind a two-level mask. If there's no such snapshot, or the changes wouldn't be smaller, it gets a full one. You carry the packets, and they may be lost, repeated or reordered.

Add it to your program with `stet add PATH/TO/THIS/FOLDER local/changedbytes`.

```stet
import local/changedbytes { Peer, Receiver, Sender, Stream }

fn main() {
  stream = Stream { id: 1, history: 32 }  // Both ends need the same one.
  var sender = Sender(stream), peer = Peer()  // Keep one Peer for each receiver.
  var receiver = Receiver(stream)
  var world = List.filled(4096, u8(0))

  for tick in 1..=3 {
    world[100] = u8(tick)
    sender.publish(world)

    if sender.update_for(peer) is some(packet) {
      Console.print("sending {packet.size} bytes")  // 4106, and then 46 each time
      _ = receiver.receive(packet) catch e { Log.line("dropped an update: {e}") }
    }

    // Acknowledge on every tick, even if nothing arrived.
    reply = receiver.acknowledgment()
    sender.acknowledge(edit peer, reply) catch e { Log.line("dropped an acknowledgment: {e}") }
  }

  if receiver.state() is some(state) { Console.print("byte 100 is {state[100]}") }
}
```

demo/main.stet does the same for three players on slow and lossy links. Build it with `stet build demo/main.stet -o tmp/demo`.

| Call | What it does |
|-|-|
| `sender.publish(state)` | Copies in the next state. |
| `sender.update_for(peer)` | Returns that receiver's packet, or none if its last acknowledgment was of the newest state or nothing is published. |
| `sender.acknowledge(edit peer, packet)` | Records what that receiver holds. |
| `receiver.receive(packet)` | Returns `:applied`, `:stale` or `:missing_base`. The last two need no action. |
| `receiver.state()`, `receiver.sequence` | The newest state that was applied, and its number. Both are none at first. |
| `receiver.acknowledgment()` | Returns the packet to send back. |

`receive` and `acknowledge` fail with a `Refusal` for a packet that's damaged or from another stream. Drop it and carry on.

## Choosing a stream
- **`id`.** Give each new Sender a new one, such as a random number, and tell it to receivers when they connect. A restarted sender counts from 1 again, so with its old id, its updates would look stale.
- **`history`.** Make it more than the number of states that you publish in a round trip, or every update will be a full snapshot. The sender, however many peers it has, and each receiver keep that many snapshots. Older ones usually take just 20 bytes for each 16-byte group that changed. They're whole copies if the state is under 16 KiB or over 2 GiB, if more than an eighth of its groups change at once, or while the changes keep landing in new places.

The package doesn't split packets to fit a datagram. Its checksum catches accidents and not forgers, so use an authenticated transport on an open network.

## Size and speed
A header is 10 to 14 bytes for the first 268 million states, with a history of up to 128. Changes cost 1 bit for each 16 bytes of state, 2 bytes for each of those groups that changed, and the changed bytes. wire.stet and delta.stet give the exact format.

bench/game.stet plays two minutes of a game: 7,200 ticks of a 128 KiB world with a tenth of its records moving, sent to 32 receivers over slow and lossy links. On one core of a shared 3 GHz EPYC, that takes 1.9 to 2.5 s, depending on how busy the machine is, or about a fifth longer without AVX-512. An `update_for` takes 2 to 3 µs, and a `receive` 6 to 8. Memory peaks at 20 MB in the first few ticks, when every packet on its way is a full snapshot.

Only `publish` reads the whole of such a state. The other calls work on the masks and the groups that changed, and the checksum is updated from those.

These are from bench/main.stet, on the same machine, with random four-byte fields changed and a history of 4. Runs vary by up to half, and the large blocks are limited by memory.

| State | Changed | Packet | `publish` | `update_for` | `receive` |
|-|-|-|-|-|-|
| 1,000 B | 1% | 38 B | 0.1 µs | 0.14 µs | 0.15 µs |
| 64 KiB | 1% | 1,493 B | 2.8 µs | 1.4 µs | 2.6 µs |
| 64 KiB | 10% | 9,057 B | 2.6 µs | 4.1 µs | 4.9 µs |
| 64 KiB | 100% | 65,546 B | 2.4 µs | 8.2 µs | 2.6 µs |
| 1 MiB | 1% | 23,696 B | 54 µs | 23 µs | 33 µs |
| 64 MiB | 1% | 1.5 MB | 9 ms | 5 ms | 5 ms |

## What's proved
- An update names no base but the one that its Peer has recorded. A Peer only records what a valid acknowledgment says, for a state that was published.
- An update is never larger than a full snapshot.
- A receiver's sequence number never goes down. A packet that's stale, refused or missing its base leaves its state alone.
- Each end has exactly `history` slots for snapshots.
- No packet makes `acknowledge` panic or hang. `receive` and `update_for` never hang: a walk along the history is checked on every call to end within its slots.

## What's only tested
- **That changes rebuild the state byte for byte.** The vector code is compared with a plain version on all 65,536 byte masks, on edge sizes and on generated blocks. Both ends are run beside a plain sender and receiver that keep whole snapshots, with lost, damaged and very old packets. A script does that on the optimized build, with and without AVX-512, and sends it every mask and a 64 MiB block. Another checks every packet and state of the game against a digest. At run time, a CRC-32C of the whole new state backs this up, and misses about one random corruption in four billion.
- **That no packet makes `receive` panic,** and that `update_for` doesn't.
- That a receiver only applies a state with the update's checksum. It compares them on every call, but usually works out its own from the last state's and the bytes that changed. That it always applies a newer, undamaged full snapshot of its own stream.
- That the history gives back the snapshots that it was given, and that storing one never displaces another that's fewer than `history` states older.
- That changes are sent whenever they're smaller, against the newest acknowledged snapshot.
- That a receiver acknowledges only what it holds, and catches up after losses, reordering or its own restart. A sender and two receivers are run against a model of the rules.
