# Notes

## Open questions
SPEC.md is silent on these, so each has a working answer that the owner may change.
- **May the block change size?** Yes. Changes are only sent against a snapshot of the same size, so a new size costs full snapshots until one of them is acknowledged.
- **Who catches damaged or stray packets?** The package does, since it promises an exact state. Each message names its stream and carries a checksum. Stopping a deliberate forger is left to the transport.
- **Is an acknowledgment that goes backward late, or from a restarted receiver?** The sender can't tell. If the newest state has been acknowledged, it assumes a restart, since otherwise that receiver would keep an old state until the next `publish`, against rule 7. So on an idle stream, a late acknowledgment costs needless updates until the next one arrives.

## Rules that must always hold
1. When my receiver accepts an update, it has the state that the sender published, byte for byte.
2. An update never depends on a snapshot that its receiver hasn't acknowledged.
3. I never send more bytes than a full snapshot would take, and I send only the changes whenever that's smaller and an acknowledged snapshot is still kept.
4. A late or repeated update never moves my receiver backward.
5. Neither end keeps more snapshots than I allowed, however long the other stays silent.
6. A bad packet never crashes my program, or spoils the state that it already has.
7. Once packets get through again, my receiver catches up.

## Other rules
- When changes and a full snapshot are the same size, the full snapshot is sent.
- The base is the newest snapshot that was acknowledged. Older ones aren't searched for a closer match.
- Publishing the same bytes again makes a new state, whose update is just a header and empty masks.
- An acknowledgment that's older than one already received is ignored, unless that one was of the newest state. Then the older one is the base, until another arrives or a state is published. One that asks for a full snapshot always counts, so a late copy of it costs full snapshots until the next acknowledgment arrives.
- A receiver asks for a full snapshot until its first update is applied, and again from `:missing_base` until the next is, or until it gets a full snapshot of the state that it holds.
- The checksum needs the rebuilt state, so it isn't tested for an update that's stale or lacks its base. A damaged header may therefore be reported as one of those.
- A new Receiver remembers nothing, so a late full snapshot that was meant for its predecessor can be its first state.
- A snapshot's memory is freed when it leaves the history, except for one spare buffer of the newest state's size. A call may also allocate working memory, which it frees before it returns.
