# Notes

## Rules that must always hold
1. When my receiver accepts an update, it has the state that was published with that number, byte for byte, and it never holds any other. Pieces of different updates are never joined, even where states end with their own checksum.
2. An update never depends on a snapshot that its receiver hasn't acknowledged.
3. No update, before it's cut into pieces, is larger than a full snapshot, and I send only the changes whenever that's smaller and the receiver's base is still kept.
4. A late or repeated update never moves my receiver backward.
5. Neither end keeps more snapshots than I allowed, however long the other stays silent. Beyond those, a sender keeps at most one unfinished update for each connection, and a receiver eight, in memory that follows the bytes that have arrived.
6. A bad packet never crashes my program, or spoils the state that it already has.
7. While packets get through in both directions, my receiver keeps reaching newer states, and reaches the last one when I stop. That holds whatever was lost before, however fast I publish, however small my allowance and history, and however the limit and the state's size change.
8. Neither end gives me a packet that's longer than the limit it has at that moment, and no call gives me more than my allowance.
9. Setting a limit never costs the receiver its state, and never makes the sender forget which state was acknowledged. Gathered pieces are kept, but their bytes may be sent again. Rule 5's bound of eight comes first, so pieces of an earlier size may be pushed out like those of any other update that isn't being repaired. A late piece of an earlier size never costs my receiver what it has gathered at the size that's being repaired. README.md gives the orders of arrival in which it can't tell which that is.
10. Changing the same bytes every two, three or four ticks takes about as little memory as changing them on every tick.

## Other rules
- Publishing the same bytes again makes a new state, whose update is just a header and empty masks.
- An acknowledgment that's older than one already received is ignored, unless that one was of the newest state. Then it may be from a restarted receiver, so the older one is the base, until another arrives or a state is published. On an idle stream, a late one therefore costs needless updates, which are full snapshots if it's older than the history. One that asks for a full snapshot always counts, so a late copy of it costs full snapshots until the next acknowledgment arrives. With a packet limit, one that has started by then is usually finished.
- A receiver asks for a full snapshot until its first update is applied, and again from `:missing_base` until the next is, or until it gets a full snapshot of the state that it holds, or a stale piece of any full snapshot.
- The checksum needs the rebuilt state, so it isn't tested for an update that's stale or lacks its base. An uncut update's header has no checksum of its own, so a damaged one may cost a full snapshot.
- Changes that fail the checksum don't make a receiver ask for a full snapshot. So one whose base is wrong, after a reused id or damage that went unnoticed, refuses updates until that base leaves the sender's history, which on an idle stream is never.
- All states of one size that end with their own CRC-32C have the same checksum. If the transport cuts packets up itself, and joins one's header to another's body, that's applied under the wrong number.
- A new Receiver remembers nothing, so a late full snapshot that was meant for its predecessor can be its first state.
- A snapshot's memory is freed when it leaves the history, except for one spare buffer of the newest state's size. A call may also allocate working memory, which it frees before it returns.

### With a packet limit
- When the newest update fits one packet, it's repeated in every call.
- An update stays the sender's repair until its state or a newer one is acknowledged, or the receiver turns out to lack its base. A newly published update only takes its place if it has fewer pieces than are still unsent. One that's given up and later chosen again starts afresh.
- A call that carries the newest update only repairs an older one if the last acknowledgment reported on that. If it reported on another, the call carries just one piece of the older one. The order of such a call's packets varies.
- An acknowledgment reports from the first missing piece on, as far as there's room. Pieces past that aren't repeated until a later one covers them. A late piece can make it report on another update, so the sender may then repeat pieces that have arrived, until the repair's next piece is acknowledged.
- Until an update is whole, each of its pieces is `:incomplete`, even if its base is missing. A piece that's damaged or from another stream is refused before it's tested for being stale.
- If a whole update is then refused or lacks its base, its pieces are dropped, and the sender gives it up as soon as there's a newer state.

### When a limit changes
- Only the limit that an end has when it's asked for packets or an acknowledgment counts. So setting the same one changes nothing, and nor does setting another and going back before the next call.
- An update that's chosen after the change goes whole or in pieces by the new limit. If a rise lets the newest update fit one packet, it goes as that, even if it was going in pieces.
- A limit that keeps changing mustn't break rule 7. So once an update has started over, a further fall cuts it for a limit that's at least an eighth lower than before, or for 64, and a new update only takes its place if it would have fewer pieces than are unsent at the size that those have, or fewer than half as many if its own would be larger. The one that takes its place counts as having started over too.
