# Notes

## Open questions
SPEC.md is silent on these, so each has a working answer that the owner may change.
- **May the block change size?** Yes. Changes are only sent against a snapshot of the same size, so a new size costs full snapshots until one of them is acknowledged.
- **Who catches damaged or stray packets?** The package does, since it promises an exact state. Each message names its stream and carries a checksum. Stopping a deliberate forger is left to the transport.
- **Is an acknowledgment that goes backward late, or from a restarted receiver?** The sender can't tell. If the newest state has been acknowledged, it assumes a restart, since otherwise that receiver would keep an old state until the next `publish`, against rule 7. So on an idle stream, a late acknowledgment costs needless updates until the next one arrives, and they're full snapshots if it's older than the history. A receiver's own id in each acknowledgment would settle it, but changes the format.
- **Must the checksum catch a packet that's pieced together from two updates?** It usually does. But all states of one size that end with their own CRC-32C have the same checksum, so one's header with another's body is applied, under the wrong number. That takes a fault in reassembly, which is left to the transport. Another kind of checksum would catch it, but changes the format.
- **May a damaged header cost a full snapshot?** Yes. A header has no checksum of its own, so one that names an unknown base makes the receiver ask for a snapshot. A second checksum would stop that, for a few more bytes in each update.
- **Should changes that fail the checksum make a receiver ask for a full snapshot?** They don't, since a refused packet changes nothing. So a receiver whose base is wrong, after a reused id or damage that went unnoticed, refuses updates until that base leaves the sender's history, which on an idle stream is never. Asking would mend that, but each damaged update would then cost a full snapshot.

## Rules that must always hold
1. When my receiver accepts an update, it has the state that the sender published, byte for byte.
2. An update never depends on a snapshot that its receiver hasn't acknowledged.
3. I never send more bytes than a full snapshot would take, and I send only the changes whenever that's smaller and the receiver's base is still kept.
4. A late or repeated update never moves my receiver backward.
5. Neither end keeps more snapshots than I allowed, however long the other stays silent.
6. A bad packet never crashes my program, or spoils the state that it already has.
7. Once packets get through again, my receiver catches up.

## Other rules
- When changes and a full snapshot are the same size, the full snapshot is sent.
- The base is the newest snapshot that was acknowledged since a full snapshot was last asked for. Older ones aren't searched for a closer match.
- Publishing the same bytes again makes a new state, whose update is just a header and empty masks.
- An acknowledgment that's older than one already received is ignored, unless that one was of the newest state. Then the older one is the base, until another arrives or a state is published. One that asks for a full snapshot always counts, so a late copy of it costs full snapshots until the next acknowledgment arrives.
- A receiver asks for a full snapshot until its first update is applied, and again from `:missing_base` until the next is, or until it gets a full snapshot of the state that it holds.
- The checksum needs the rebuilt state, so it isn't tested for an update that's stale or lacks its base. A damaged header may therefore be reported as one of those.
- A new Receiver remembers nothing, so a late full snapshot that was meant for its predecessor can be its first state.
- A snapshot's memory is freed when it leaves the history, except for one spare buffer of the newest state's size. A call may also allocate working memory, which it frees before it returns.
