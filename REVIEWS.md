# Reviews
The five bugs below have been fixed. The points for the owner still stand, but for the two about gathered pieces after a fall in the limit, which rule 11 in NOTES.md settles.

## 2027-01-07, of b088a7c
I called the optimized build from programs that aren't committed. In 100,000 random runs, with loss, repeats, reordering, receiver restarts, changing limits and states of 0 to 20,000 bytes, there was no wrong state, panic or oversized packet from the sender, and each receiver caught up once publishing stopped. I also ran the README's examples, timed states of up to 64 MiB while changing one thing at a time, and tried the gaps that are listed last.

Below, the history is 32 and the allowance 16, and states are zero bytes, unless a case says otherwise. A tick is one `packets_for`, delivery of its packets, and one acknowledgment. Nothing is lost or late unless it says so.

### Bugs, worst first
1. **A receiver gets no state at all on a perfect link, if the limit dips now and then while the state shrinks.**
   - Input: for each tick t from 1 to 7,200, set both limits to 1,190 if t is a multiple of 60, and otherwise to 1,200. Then, if t is odd, publish `4,194,304 - 400 * t` bytes.
   - Right: a newer state every few hundred ticks, by rule 10 and "A limit that keeps changing mustn't break rule 10" in NOTES.md. With the limit held at 1,190, 52 states are applied, the first in tick 227. With the same dips and a state that doesn't shrink, 29 are.
   - Seen: none was applied, though 137 MB were delivered. That's two minutes at 60 ticks a second. With dips to 64 and `2,097,152 - 10 * t` bytes, none was applied in 60,000 ticks, where a steady limit of 64 gives 17.
2. **`packets_for` takes minutes over a large snapshot, if states are published meanwhile.**
   - Input: eight new connections with a limit of 1,200, and a 64 MiB state. On every tick, change its first byte and publish it, until the receivers have their first state, in tick 3,592.
   - Right: about the 0.4 s that those calls take in all when the state is published just once, since they return the very same packets.
   - Seen: 122 s in `packets_for`, or 4 ms for each 19 KB that it returned. `publish` took 10 s. With 32 connections and 16 MiB, it was 16 s against 0.4 s.
3. **One lost piece makes `acknowledgment` take minutes, after the sender's limit has dipped.**
   - Input: with both limits at 65,507, publish 32 MiB once. Set the Peer to 64 for the second tick alone, and lose the first packet of each of the first two ticks.
   - Right: a few seconds at most. The same 65,538 ticks take 0.3 s with nothing lost, and 2.4 s with the same loss and the receiver's limit at 1,200.
   - Seen: 178 s, of which 177 were in `acknowledgment`. The state did arrive.
4. **The update that's being repaired can be pushed out, and its pieces lost.**
   - Input: with both limits at 1,200, publish 3,000 bytes of 1. Of the three pieces, deliver the first and hold back the second. Set the Peer to 500, and deliver all but the last of the next call's seven. Then for n from 2 to 8, publish 3,000 bytes of n, and deliver just the first piece of that update from its call. Just before the one for 8, deliver the old piece that was held back. Acknowledge after every call. Finally, deliver the last of the seven.
   - Right: `:applied`, as it is if the late piece never arrives. NOTES.md says that a ninth update pushes out "never the one that's being repaired".
   - Seen: `:incomplete`. The other six were gone, and the sender sent all seven again.

### For the owner to decide
README.md or NOTES.md allows each of these, but they could hurt a user. I saw them all.
- **A reused stream id gives a wrong state with no warning.** A receiver held state 1. A new Sender with the same id published a different state 1, and fell quiet while the receiver kept the old bytes. After one more `publish`, the receiver refused 1,000 updates in a row, and never got a full snapshot.
- **States that end with their own CRC-32C can be mixed up by the transport.** State 2's header on state 1's body was applied as state 2.
- **One call at a low limit slows all the rest of an update.** At 1,200, 1 MiB takes 57 ticks. With the Peer at 64 for just the second tick, it took 2,050.
- **Any fall in the limit sends an unfinished update again in full.** With one piece of 1 MiB missing, going from 1,200 to 1,199 cost 57 more ticks and 1.07 MB. This is the open question in NOTES.md.
- **With a limit, one late acknowledgment can cost a whole snapshot.** A receiver had acknowledged 64 MiB, at 1,200. A copy of its very first acknowledgment arrived just before a one-byte change, which was the last to be published. That took 3,592 ticks and 68 MB, and not 29 ticks and 0.5 MB, though the next acknowledgment came a tick later. NOTES.md's "until the next acknowledgment arrives" suggests much less.
- **A first limit at the Peer alone stalls the connection.** The receiver refuses every piece as malformed until it's given a limit too. The ticket's "the two ends needn't change at the same moment" could be read as covering this.
- **While acknowledgments are lost, a receiver of large updates stays where it is.** With a limit of 1,200, and 1,000 different states of 128 KiB, it got every packet and stayed at state 1.

## 2027-01-07, a second look, of e73ed1e
The code hasn't changed since the review above, so its four bugs stand. I tried what it didn't, again by calling the optimized build from programs that aren't committed. None of these gave a wrong state, a panic or an oversized packet:
- 4,500 random runs of one sender and four receivers, with damaged, cut and padded packets both ways, restarts of either end, histories of 1 to 200, and states of up to 270 KB that revert and change size. 2,000 of them were without AVX-512. No damaged packet was taken, and every receiver caught up.
- 60,000 runs with repeating patterns of loss, delay, duplicates, limits, allowances and state sizes. A receiver only stalled for good where the link passed nothing.
- States of 2 GiB and a byte either side, one of them in pieces, and a whole snapshot of 4 GiB and a byte.
- 1,000 runs with fixed limits, whose sender's packets have the same digest as at d65cae8, before limits could change.
- Adding the package to a new program, which released, and passed `stet prove deps`.

Cases have the same defaults as above, and a limit of 1,200 unless they say otherwise.

### Bug
1. **The history takes gigabytes, as whole copies, if the same few bytes change on every second tick.** The states that arrive are right.
   - Input: no limit, a history of 256, and a 16 MiB state that's published on each of 1,200 ticks. On even ticks only, first add 1 to every 512th byte.
   - Right: no more than the 373 MB that both ends take together when those bytes change on every tick. README.md says that older snapshots take 20 bytes for each changed group, and lists when they're whole copies. None of that applies, since a 32nd of the groups change, and always the same ones.
   - Seen: a peak of 8,245 MB. Two fixed sets of bytes that take turns do it too, even with a history of 32. Changing bytes 0, 160, 320… on even ticks and 80, 240, 400… on odd ones took 1,095 MB, against 184 MB for one set on every tick.

### For the owner to decide
The documents allow each of these, or leave it open. I saw them all.
- **An allowance that's more than the link carries can all but stop a receiver.** A 1 MiB state changed wholly on every tick, and the link passed only the first 16 packets of each. In 7,200 ticks, an allowance of 16 or 1,700 gave 126 states, but 1,800 gave one, in tick 5,104. With 128 KiB, 225 gave 900 states and 226 gave 84. README.md says to stay within the link, but its first advice, twice an update's pieces, is just where this starts.
- **An allowance of 0 panics.** README.md says that it "can differ from call to call", and that `packets_for` doesn't panic, but never that it has to be at least 1. A caller who passes what's left of a tick's budget will meet this.
- **After an outage, a large old update holds up a small new one.** A 64 MiB state was published, and 3,600 ticks' packets were lost. Then the link came back, and 20,000 new bytes were published on each tick. Nothing was applied for 3,592 ticks, and then it was the old state. Without the outage, a new one is applied in 2.
- **A receiver that gets only every second state never frees some old snapshots.** It got 32 wholly different states of 64 MiB, and then the even ones of 4 KiB, up to state 100,000. The program still held 1,066 MB, against 31 MB when it got them all. That's within `history` snapshots, but "freed once it leaves the history" suggests otherwise.
- **Eight falls in the limit cost the receiver its gathered pieces,** which rule 11 says never happens, though NOTES.md counts each size as one of the eight updates. A receiver had all but the first piece of 128 KiB. The Peer went to 1,000, 850, 700, 600, 500, 400, 340 and 280, for a tick each. The first piece was then `:incomplete`. After seven falls, it's `:applied`.
- **With a very long history, lost acknowledgments make each call slower than the last.** With no limit, a history of 36,000, two bytes of 16 KiB changing on each of 36,000 ticks, and only the first acknowledgment delivered, one connection took 7.6 s in `update_for` and 12.7 s in `receive`. With all of them delivered, both took under 0.03 s.
