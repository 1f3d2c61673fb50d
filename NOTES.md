# Notes

## Rules that must always hold
1. No node is told about tick t+1 until every node has acknowledged tick t.
2. A bundle is only put on a link if, at the tick it's sent, the contact is open and both nodes are online. Otherwise the sender gets it back.
3. A bundle arrives exactly the link's delay after it was sent.
4. Every bundle ends as delivered, held by a node, or reported as dropped. None vanishes, and none is in two places.
5. A node stops the rehearsal, and the report names it, if it doesn't acknowledge a tick by the deadline, or prints a stray line before its acknowledgement of the last tick.
6. Nodes that give the same answers, one to each tick, get the same report, whichever of them answers first.
7. Nothing that a node prints after its own acknowledgement of the last tick changes the report or the exit code, whichever node answers first. It doesn't pile up in memory, or get another node blamed.
8. No link ever carries more than its rate, and an open link returns only what doesn't fit.
9. A rehearsal never goes on, or finishes, with a node's load above its storage.
10. Once the nodes have started, no single SIGINT, SIGTERM or SIGHUP loses the report or any bundle in it.
11. A node that keeps reading its messages is never stopped without SIGTERM and its second of grace.

## Other rules
These are the ones that neither SPEC.md nor README.md gives.

### The plan
- A plan with a delay of 0 is refused.
- Two contacts for one pair of nodes can't overlap even at ticks when one of the nodes is offline.

### Messages and answers
- A node's links are listed in the plan's order of contacts, and its arrivals in the order they were sent.
- Within an answer, creates are carried out first, then sends, then drops.
- An answer is malformed if it has an unknown field, such as `size` in a send, or a size that isn't a JSON integer, such as `600.0`, `6e2` or `"600"`.

### Bundles
- The plan makes no bundles, and the harness copies none. A node that wants a copy creates a bundle with a new id.
- A payload belongs to one hop, so a node passes it on itself, and may change it.
- A destination needn't be in the plan. Sending to oneself, or to a name that isn't in the plan, is sending over a closed link.
- A bundle that a node addresses to itself is only delivered if it comes back over a link. While the node holds it, it counts towards its load, as does one that reaches a relay that's offline.
- A bundle uses a link's room only in the tick that it's sent, however long the delay. A send that's refused, because the node doesn't hold the bundle, uses no room and doesn't count as FULL.
- When the rehearsal ends, a bundle that's on its way back is reported as held by its sender. One that's still on a link is reported as dropped, and counts as CARRIED. USED counts even the ticks that the rehearsal didn't reach.

### Faults
- A stall of the harness's own, as after Ctrl-Z, uses up at most a tenth of the deadline, or 2 ms if that's more, however long it lasts.
- When a node does wrong, the others still have until the deadline, and the report names every node that did wrong in that tick.
- In the tick that stops a rehearsal, each acknowledgement is still carried out, apart from the parts that are refused, and its node's load is still checked, even if a stray line followed it. A line that's late, too long, malformed, for another tick or extra isn't carried out, so it creates no bundles.
- A node that exits after acknowledging a tick is blamed at the next one. A line after the acknowledgement of any tick but the last is blamed at the tick in which it's read.

### Signals
- Nodes are stopped in three steps, and each signal also goes to what the node started.
  1. A node whose input pipe is full has a second to make room in it, and the others wait for that. If it makes none, and part of its message is still unwritten, it gets SIGKILL with no SIGTERM, so that it can't act on the part that it has. A pipe only gets room a page at a time, so that includes a node that reads less than about 4 KB a second.
  2. The others have a tenth of a second to get through their latest message. What they answer to it is ignored.
  3. They get SIGTERM, even partway through a long message, whose rest is still written during their second of grace.
- A signal that comes while the nodes are starting lets them all start, and then interrupts tick 0.
- A signal that comes once every node has acknowledged the last tick cuts short their time to exit. The rehearsal still counts as finished, and a node that's stopped for the signal isn't noted.
