# Reviews

## 2027-01-07, of b088a7c
I called the optimized build from programs that aren't committed. In 100,000 random runs, with loss, repeats, reordering, receiver restarts, changing limits and states of 0 to 20,000 bytes, there was no wrong state, panic or oversized packet from the sender, and each receiver caught up once publishing stopped. I also ran the README's examples, timed states of up to 64 MiB while changing one thing at a time, and tried the gaps that are listed last.

Below, the history is 32 and the allowance 16, and states are zero bytes, unless a case says otherwise. A tick is one `packets_for`, delivery of its packets, and one acknowledgment. Nothing is lost or late unless it says so.

### Bugs, worst first
1. **A receiver gets no state at all on a perfect link, if the limit dips now and then while the state shrinks.**
   - Input: for each tick t from 1 to 7,200, set both limits to 1,190 if t is a multiple of 60, and otherwise to 1,200. Then, if t is odd, publish `4,194,304 - 400 * t` bytes.
   - Right: a newer state every few hundred ticks, by rule 10 and "A limit that keeps changing mustn't break rule 10" in NOTES.md. With the limit held at 1,190, 52 states are applied, the first in tick 227. With the same dips and a state that doesn't shrink, 29 are.
   - Seen: none was applied, though 137 MB were delivered. That's two minutes at 60 ticks a second. With dips to 64 and `2,097,152 - 10 * t` bytes, none was applied in 60,000 ticks, where a steady limit of 64 gives 17.
2. **`packets_for` takes minutes over a large snapshot, if states are published meanwhile.**
   - Input: eight new connections with a limit of 1,200, and a 64 MiB state. On every tick, change its first byte and publish it, until the receivers have their first state, in tick 3,592.
   - Right: about the 0.4 s that those calls take in all when the state is published just once, since they return the very same packets.
   - Seen: 122 s in `packets_for`, or 4 ms for each 19 KB that it returned. `publish` took 10 s. With 32 connections and 16 MiB, it was 16 s against 0.4 s.
3. **One lost piece makes `acknowledgment` take minutes, after the sender's limit has dipped.**
   - Input: with both limits at 65,507, publish 32 MiB once. Set the Peer to 64 for the second tick alone, and lose the first packet of each of the first two ticks.
   - Right: a few seconds at most. The same 65,538 ticks take 0.3 s with nothing lost, and 2.4 s with the same loss and the receiver's limit at 1,200.
   - Seen: 178 s, of which 177 were in `acknowledgment`. The state did arrive.
4. **The update that's being repaired can be pushed out, and its pieces lost.**
   - Input: with both limits at 1,200, publish 3,000 bytes of 1. Of the three pieces, deliver the first and hold back the second. Set the Peer to 500, and deliver all but the last of the next call's seven. Then for n from 2 to 8, publish 3,000 bytes of n, and deliver just the first piece of that update from its call. Just before the one for 8, deliver the old piece that was held back. Acknowledge after every call. Finally, deliver the last of the seven.
   - Right: `:applied`, as it is if the late piece never arrives. NOTES.md says that a ninth update pushes out "never the one that's being repaired".
   - Seen: `:incomplete`. The other six were gone, and the sender sent all seven again.

### For the owner to decide
README.md or NOTES.md allows each of these, but they could hurt a user. I saw them all.
- **A reused stream id gives a wrong state with no warning.** A receiver held state 1. A new Sender with the same id published a different state 1, and fell quiet while the receiver kept the old bytes. After one more `publish`, the receiver refused 1,000 updates in a row, and never got a full snapshot.
- **States that end with their own CRC-32C can be mixed up by the transport.** State 2's header on state 1's body was applied as state 2.
- **One call at a low limit slows all the rest of an update.** At 1,200, 1 MiB takes 57 ticks. With the Peer at 64 for just the second tick, it took 2,050.
- **Any fall in the limit sends an unfinished update again in full.** With one piece of 1 MiB missing, going from 1,200 to 1,199 cost 57 more ticks and 1.07 MB. This is the open question in NOTES.md.
- **With a limit, one late acknowledgment can cost a whole snapshot.** A receiver had acknowledged 64 MiB, at 1,200. A copy of its very first acknowledgment arrived just before a one-byte change, which was the last to be published. That took 3,592 ticks and 68 MB, and not 29 ticks and 0.5 MB, though the next acknowledgment came a tick later. NOTES.md's "until the next acknowledgment arrives" suggests much less.
- **A first limit at the Peer alone stalls the connection.** The receiver refuses every piece as malformed until it's given a limit too. The ticket's "the two ends needn't change at the same moment" could be read as covering this.
- **While acknowledgments are lost, a receiver of large updates stays where it is.** With a limit of 1,200, and 1,000 different states of 128 KiB, it got every packet and stayed at state 1.
