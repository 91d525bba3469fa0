# changedbytes

This Stet package keeps many receivers up to date with a block of bytes that changes many times a second, such as a game's world. It sends each receiver only the bytes that differ from what that one is known to hold. It does no networking itself. You carry its packets, and they may be lost, repeated or reordered.

It's proved that undamaged packets only ever give a receiver the bytes that were published, and that no packet crashes it or moves it backward. That an update which is cut into pieces arrives in the end is only tested. [What's proved](#whats-proved) and [What's only tested](#whats-only-tested) give the full lists.

## How it works
You publish each new version of your block, called a **state**, to a `Sender`. It makes an **update** for each `Receiver`, which answers with an **acknowledgment** of the state that it holds. A `Peer` records what the sender knows about one receiver.

- A **snapshot** is a state as it was when it was published. Each end keeps a few recent ones, which are its **history**.
- An update's **base** is the snapshot that it starts from, which is always one that the receiver has acknowledged. The update carries just the **changes** since then.
- A **group** is 16 bytes of the state. Changes have one mask that says which groups differ, and another that says which of their bytes do. Those bytes follow, gathered by SIMD shuffles.
- A **full snapshot** is an update that carries the whole state. It's sent if the history has no base of the state's size, or if the changes wouldn't be smaller. So your block may change size, at the cost of full snapshots until one is acknowledged.

## A first program
Make a program, and add this package to it:

```sh
stet new hello tool empty
cd hello
stet add PATH/TO/THIS/FOLDER local/changedbytes
```

Put this in src/main.stet, and run it with `stet run`. It plays both ends of one connection.

```stet
import local/changedbytes { Peer, Receiver, Sender, Stream }

fn main() {
  // Each new Sender needs a new id, and its receivers need the same Stream.
  stream = Stream { id: u32(Random.below(1 << 32)), history: 32 }
  var sender = Sender(stream), peer = Peer()  // Keep one Peer for each receiver.
  var receiver = Receiver(stream)
  var world = List.filled(4096, u8(0))

  for tick in 1..=3 {
    world[100] = u8(tick)
    sender.publish(world)

    if sender.update_for(peer) is some(packet) {
      Console.print("sending {packet.size} bytes")
      _ = receiver.receive(packet) catch e { Log.line("dropped an update: {e}") }
    }

    // Acknowledge on every tick, even if nothing arrived.
    reply = receiver.acknowledgment()
    sender.acknowledge(edit peer, reply) catch e { Log.line("dropped an acknowledgment: {e}") }
  }

  if receiver.state() is some(state) { Console.print("byte 100 is {state[100]}") }
}
```

The first update is a full snapshot, and the other two are changes, so it prints:

```text
sending 4106 bytes
sending 46 bytes
sending 46 bytes
byte 100 is 3
```

For a larger example, run `stet run demo/main.stet` in this package's folder. It sends a world to three players on slow and lossy links, two of them in datagrams.

## The calls
| Call | What it does |
|-|-|
| `sender.publish(state)` | Copies in the next state. |
| `sender.update_for(peer)` | Returns that receiver's packet, or none if its last acknowledgment was of the newest state or nothing is published. The Peer mustn't have a packet limit. |
| `sender.packets_for(edit peer, allowance)` | Returns up to `allowance` packets that fit the Peer's [packet limit](#fitting-a-datagram). With no limit, it's just the one from `update_for`. |
| `sender.acknowledge(edit peer, packet)` | Records what that receiver holds. |
| `receiver.receive(packet)` | Returns `:applied`, `:stale`, `:missing_base` or, with a limit, `:incomplete`. The last three need no action. |
| `receiver.state()`, `receiver.sequence` | Give the newest state that was applied, and its number. Both are none at first. |
| `receiver.acknowledgment()` | Returns the packet to send back. |
| `peer.set_limit(n)`, `receiver.set_limit(n)` | Sets that end's packet limit. It fails with `LimitOutOfRange`, and changes nothing, unless n is from 64 to 65,507. |
| `peer.limit`, `receiver.limit` | Give that end's packet limit, or none. |

`receive` and `acknowledge` fail with a `Refusal` for a packet that's damaged or from another stream. Drop it and carry on. An uncut update with a damaged header may be reported as `:stale` or `:missing_base` instead.

The checksums catch accidents and not forgers, so use an authenticated transport on an open network.

## Choosing a stream
A sender and its receivers have to be given the same `Stream`, which has two fields.
- **Give each new Sender a new `id`,** such as a random number, and tell it to receivers when they connect. A restarted sender counts from 1 again, so with its old id, its updates would look stale, or it would take a receiver's old state for its own.
- **Make `history` more than the number of states that you publish in a round trip,** or every update will be a full snapshot. The sender, however many peers it has, and each receiver keep that many snapshots, most of them in [little memory](#memory). Their slots, of about 70 bytes each, are allocated at the start, so put a limit on a `history` that comes from the network.

## Fitting a datagram
If your packets have to fit a datagram, give each end of the connection a **packet limit**, from 64 to 65,507 bytes. Then call `packets_for` on every tick, with an **allowance**, which is the most packets that it may give. Each of a sender's connections can have its own limit, or none.

An update that doesn't fit goes in **pieces**, which the receiver rejoins. Its acknowledgments say which have arrived, and the sender repeats the others. The sender does that for one update at a time, which is called the **repair**.

```stet
import local/changedbytes { Peer, Receiver, Sender, Stream }

const limit = 1200    // For a number from outside, use PacketLimit.of(n), which checks its range.
const allowance = 16  // The most packets that one tick may send.

fn main() {
  stream = Stream { id: u32(Random.below(1 << 32)), history: 32 }
  var sender = Sender(stream), peer = Peer.with_limit(limit)
  var receiver = Receiver.with_limit(stream, limit)
  sender.publish(List.filled(4096, u8(7)))

  for tick in 1..=3 {
    packets = sender.packets_for(edit peer, allowance)
    Console.print("sending {packets.size}")  // 4, then the 1 that was lost, and then 0

    for place, packet in packets {
      if tick == 1 and place == 2 { continue }  // The network loses this one.
      _ = receiver.receive(packet) catch e { Log.line("dropped a packet: {e}") }
    }

    // Acknowledge on every tick, even if nothing arrived.
    reply = receiver.acknowledgment()
    sender.acknowledge(edit peer, reply) catch e { Log.line("dropped an acknowledgment: {e}") }
  }

  if receiver.state() is some(state) { Console.print("{state.size} bytes arrived") }
}
```

### Choosing an allowance
An update takes a piece for each `limit - 32` bytes, so at 1,200, changes of 2.5 KB take 3 and a 128 KiB snapshot takes 113. The allowance can differ from call to call, but **it has to be at least 1, and 0 panics.** If a tick has no room, skip the call.

Choose it by these, in this order:
1. **Keep it within what the link can carry in a tick.** More can all but stop a receiver. The sender doesn't know the round trip, so it may use all of the allowance to repeat pieces whose acknowledgment is still on its way.
2. **If the link has room, make it at least twice the pieces in an ordinary update.** An update that fits one packet, or half the allowance, goes out as soon as it's published, and the other half is for the repair. A larger one waits for the one before it to be acknowledged, so then the receiver gets at most one state in a round trip.
3. **Make it enough to deliver a full snapshot within the history.** That takes the snapshot's pieces divided by the allowance, in ticks, and a round trip or two. If more than `history` states are published meanwhile, the next update is a full snapshot too.

For the sizes above, with a history of 32 and a round trip of 6 ticks, 16 meets the last two.

### Changing a limit
Set either end's limit between any two calls. The receiver keeps its state and its pieces, and the sender still knows what was acknowledged.

```stet
import local/changedbytes { Peer, Receiver, Sender, Stream }

fn main() {
  stream = Stream { id: u32(Random.below(1 << 32)), history: 32 }
  var sender = Sender(stream), peer = Peer.with_limit(1200)
  var receiver = Receiver.with_limit(stream, 1200)
  var world = List.filled(4096, u8(0))

  for room in [1200, 500, 63, 1200] {
    // With 63, these fail, and the limits stay at 500.
    peer.set_limit(room) catch e { Log.line("kept the sender's limit: {e}") }
    receiver.set_limit(room) catch e { Log.line("kept the receiver's limit: {e}") }

    for at in 0..1000 { world[at] += 1 }
    sender.publish(world)
    packets = sender.packets_for(edit peer, 16)
    if peer.limit is some(limit) {
      Console.print("{packets.size} of up to {limit}")  // 4 for the snapshot, then 3, 3 and 1
    }

    for packet in packets {
      _ = receiver.receive(packet) catch e { Log.line("dropped a packet: {e}") }
    }

    reply = receiver.acknowledgment()
    sender.acknowledge(edit peer, reply) catch e { Log.line("dropped an acknowledgment: {e}") }
  }
}
```

- **The two ends needn't change together.** A Peer's limit is for the packets from `packets_for`, and a Receiver's is for its acknowledgments. A receiver that has any limit takes pieces of any size.
- **An end with no limit can be given one,** which can't be taken away. That Peer's packets then have to come from `packets_for`, since `update_for` panics. A receiver refuses pieces as malformed until it has a limit too, and catches up after that.
- **Lowering a Peer's limit makes the repair start over** in smaller pieces, if it was cut for a higher one. Late pieces of the old size can still complete it. Raising the limit leaves its pieces as they are. If your room differs from tick to tick, the lowest that it gets is the cheapest limit to set.

## Limits to know about
- **A large update that's under way is usually finished first,** even after an outage or a late request for a full snapshot, when a much smaller one would do. It goes on in pieces that fit the lowest packet limit that it met.
- **While acknowledgments are lost, a receiver of large updates gets no newer state.** Only an acknowledgment tells the sender that the repair is finished. Until then it repeats those pieces, and a newer update usually waits unless it fits one packet or half the allowance. With a very long history, calls also grow slower while acknowledgments are lost, with or without a packet limit.
- **A receiver that regularly skips states may keep some old snapshots for good,** though never more than `history`.

## What's proved
These hold for every state, packet and history size, on the vector code that's built. They assume std's claims, and that memory doesn't run out.
- **Changes rebuild the state byte for byte.** However undamaged updates are lost, repeated or reordered, a receiver refuses none of them, and only ever holds the state that was published with its sequence number. That covers both ways of making changes and both ways of applying them.
- **No packet makes `receive` or `acknowledge` panic or hang.** Nor do `packets_for` with an allowance of at least 1, `update_for` for a Peer with no limit, and `publish`, until a stream has had 2^63 - 1 states.
- Every packet is applied, ignored or refused just as the format says. An applied state has the packet's checksum, even where that's worked out from the changed groups alone, and an undamaged, newer full snapshot is always applied.
- Headers and acknowledgments are written and read with the layout that wire.stet gives. An update's checksum covers the whole state, its size and the header's fields, and an acknowledgment's covers all of its fields.
- A receiver's sequence number never goes down. A packet that's stale, refused or missing its base leaves its snapshots alone.
- The base of any changes is a state that was acknowledged. Whenever there's a newer state to send, that's the newest one acknowledged since a full snapshot was last asked for.
- Changes are chosen just when that base is kept, has the state's size, and gives a smaller packet. So before it's cut into pieces, an update is never larger than a full snapshot.
- A receiver that hasn't restarted never lacks the base of an undamaged update from `update_for`, if its Peer is given only its acknowledgments.
- `acknowledge` takes every undamaged acknowledgment of a published state, and nothing else. An acknowledgment names the state that its receiver holds, or asks for a full snapshot.
- **A receiver catches up, if its Peer has no limit.** After any losses, late packets or restart of its own, two round trips with nothing lost or late bring it to the newest state and leave the sender quiet, with nothing new published.
- Each end has exactly `history` slots, and the snapshots that it works from are the ones that it was given. The sender keeps just the last `history` states. A receiver only loses a snapshot by applying one that's at least `history` newer.

With a packet limit, however it changes:
- **No packet is over the limit that its end has at that call, and no call gives more than its allowance,** or the same packet twice. A call gives none if the last acknowledgment to arrive was of the newest state.
- **Pieces of different updates are never joined.** However undamaged pieces are lost, repeated or reordered, from any of a sender's connections, a receiver that has a limit refuses none of them, and only ever holds the state that was published with its number. That doesn't rely on a checksum.
- A piece of a newer state's update is `:incomplete` until it's the last one missing, and then it's treated just as the whole update would be. A piece that fails its own checksum, or is from another stream, is refused and costs none of the others.
- When an acknowledgment reports which of an update's pieces have arrived, it's right about all those that it has room for. The sender doesn't repeat a piece of its repair that the last acknowledgment reported as arrived.
- If the newest update fits one packet or half the allowance, the first call after it's published gives all of it that isn't already reported as arrived.
- A receiver gathers at most eight updates. One that comes in pieces of two sizes counts twice. Making room for a ninth never drops the one that it takes for the latest repair.
- **`set_limit` changes that end's limit and nothing else,** so the receiver still has its state and its pieces, and the sender knows what was acknowledged. It takes just the numbers from 64 to 65,507, and never panics.

The claims on each call are in peer.stet, sender.stet and receiver.stet, those about both ends are in laws.stet and piece_laws.stet, and those about headers are in wire.stet and pieces.stet. They describe changes by encoding.stet and format.stet, which share no code with what's built.

Where the proofs stop:
- **Nothing proves that an update in pieces is ever finished.** After a Peer's limit falls, the bytes of its gathered pieces are sent again.
- The choice of base, and between changes and a snapshot, is proved for the moment when an update is made. One that goes in pieces may carry on after an acknowledgment has made a much smaller one possible.
- A damaged packet that still has the right checksum is applied, as about one random corruption in four billion would be. If your state or its records end with their own CRC-32C, so may a packet that your own transport pieced together from two updates (see NOTES.md). What's proved of whole runs leaves out such a packet, and a stream id that's reused.
- A header that no sender here would write, such as one with a padded number, may be either taken or refused, as far as the claims say. That it isn't misread is proved for whole updates and for acknowledgments, but not for pieces or reports of them.

## What's only tested
- That the claims describe changes as delta.stet documents them. Whole packets are checked against fixed examples and a plain version that shares nothing with the package. A script checks every packet and state of the game against a digest.
- That packets with a flipped bit or a lost end aren't applied, and that such pieces are refused.
- **That a receiver with a limit keeps reaching newer states, and reaches the last.** Runs cover random and regular loss, delay, reordering, restarts, and limits and sizes that keep changing. They also check that each piece is sent once before any is repeated, that a new update's pieces carry `limit - 32` bytes, and that only a restarted receiver lacks their base.
- That a new limit only makes an unfinished update start over if it's lower, and that late pieces of the old size still complete it.
- That the update which a receiver takes for the latest repair is the one that the sender is repairing, however late pieces arrive, and that it reports on the repair whose piece arrived last.
- That a snapshot which has to wait isn't made, and that an acknowledgment's time follows its size, whichever pieces are missing.
- That a piece's memory doesn't follow the size that it announces.
- That older snapshots are kept as just their changed groups when that's worthwhile, that those stay small, that whole copies are as rare as is said above but keep rebuilding short, and that a large state's memory is freed once it leaves the history. The figures for time and memory are only measured.
- That the compiled vector instructions do what the code says. A script runs the optimized build beside the plain version, with and without AVX-512, and sends it every byte mask and a 64 MiB block, both whole and in pieces, and with a limit that changes partway.

## Size and speed
A header is 10 to 14 bytes for the first 268 million states, with a history of up to 128. Changes cost 1 bit for each 16 bytes of state, 2 bytes for each of those groups that changed, and the changed bytes. wire.stet, pieces.stet and delta.stet give the exact format.

bench/game.stet plays two minutes of a game: 7,200 ticks of a 128 KiB world with a tenth of its records moving, sent to 32 receivers over slow and lossy links. On one core of a shared 3 GHz EPYC, that takes 1.9 to 2.5 s, depending on how busy the machine is, or about a fifth longer without AVX-512. An `update_for` takes 2 to 3 µs, and a `receive` 6 to 8. Memory peaks at 20 MB in the first few ticks, when every packet on its way is a full snapshot.

Only `publish` reads the whole of such a state. The other calls work on the masks and the groups that changed, and the checksum is updated from those.

These are from bench/main.stet, on the same machine, with random four-byte fields changed and a history of 4. Runs vary by up to half, and the large blocks are limited by memory.

| State | Changed | Packet | `publish` | `update_for` | `receive` |
|-|-|-|-|-|-|
| 1,000 B | 1% | 38 B | 0.1 µs | 0.14 µs | 0.15 µs |
| 64 KiB | 1% | 1,493 B | 2.8 µs | 1.4 µs | 2.6 µs |
| 64 KiB | 10% | 9,057 B | 2.6 µs | 4.1 µs | 4.9 µs |
| 64 KiB | 100% | 65,546 B | 2.4 µs | 8.2 µs | 2.6 µs |
| 1 MiB | 1% | 23,696 B | 54 µs | 23 µs | 33 µs |
| 64 MiB | 1% | 1.5 MB | 9 ms | 5 ms | 5 ms |

Sending a 64 MiB snapshot in pieces and rejoining it, with 5% of them lost, takes about 0.2 s with a limit of 1,200, and 1 s with a limit of 64.

### Memory
Older snapshots usually take just 20 bytes for each group that changed. That holds wherever the changes land, and whatever rates the parts of your state change at. They're whole copies if the state is under 16 KiB or over 2 GiB, and usually if more than an eighth of its groups change at once.

Otherwise, **a whole copy is only kept once the changes since the last one add up to three times the state's groups,** not counting a group that also changed in the state before. That keeps old snapshots quick to rebuild. Those copies add at most about a quarter to what the changes take, and one more copy and a spare buffer. A receiver that misses updates can need more, since a snapshot then stays in its slot for longer, and takes over the changes of those after it. copying.stet has the exact rules.

Beyond the history, a Peer keeps a copy of its repair, and a Receiver keeps the pieces that have arrived of up to eight updates. A newer full snapshot that has to wait isn't made, so publishing doesn't slow the calls for a receiver that's joining. Changes are still worked out once for each new state, to see whether they're small enough to go first.

### Which pieces a receiver keeps
A receiver counts each size that an update is cut in as one of its eight. A ninth pushes out an earlier one. Each piece says whether it belongs to the sender's repair, so that these are never pushed out:
- the repair whose piece arrived last
- the latest repair, which is the one with the newest state, then the oldest base or none, then the smallest pieces.

That's the order that a sender goes in, so late pieces cost nothing of the real repair, once one of its pieces has arrived. The exception is a sender that starts on the same state afresh, in larger pieces or from a newer base. That takes a new Peer, a restarted receiver, or an acknowledgment that goes backward. A late piece of a repair from before then looks like the latest. Until the next real piece arrives, a ninth update can push out the real ones, which are then sent again.
