# Notes

## Rules that must always hold
1. No node is told about tick t+1 until every node has acknowledged tick t.
2. A bundle only crosses a contact that was open at the tick it was sent. If the link is closed, the sender gets it back.
3. A bundle arrives exactly the link's delay after it was sent.
4. Every bundle ends as delivered, held by a node, or reported as dropped. None vanishes, and none is in two places.
5. A node that misses an acknowledgement deadline stops the rehearsal, and the report names it.
6. Nodes that give the same answers, one to each tick, get the same report, whichever of them answers first.
7. Nothing that a node prints after its own acknowledgement of the last tick changes the report or the exit code, whichever node answers first. It doesn't pile up in memory, or get another node blamed.
8. A node that prints a stray line before that acknowledgement, or gives none, stops the rehearsal and is named.
9. No link ever carries more than its rate, and an open link returns only what doesn't fit.
10. A rehearsal never goes on, or finishes, with a node's load above its storage.
11. Without sizes, rates or storage, a node's messages and the report say nothing of them.
12. No bundle is put on a link from or to a node that's offline at that tick.
13. In a plan without an `offline` line, the contacts alone decide which links are open.
14. Once the nodes have started, no single SIGINT, SIGTERM or SIGHUP loses the report or any bundle in it.
15. A node that keeps reading its messages is never stopped without SIGTERM and its second of grace.

## Other rules
- The clock runs on until a bundle sent at the last moment of any contact could arrive. If the rehearsal stops early, a bundle on a link is reported as dropped.
- A plan with a delay of 0 is refused.
- The nodes make the bundles, and the plan makes none.
- A bundle is never in two places, so a node that wants a copy creates a bundle with a new id.
- An answer may be 64,000,000 bytes long, unless `--max-answer` says otherwise.
- A bundle has arrived once it's in a node's message, even if that node has exited or fails in that tick. It's then delivered, or held by that node if it's a relay.
- A tick's answers are carried out in the plan's order of nodes. Within an answer, creates come first, then sends, then drops. Bundles that reach a node at one tick are listed in the order they were sent.
- A node's links are listed in the plan's order of contacts.
- A bundle that's on a link still arrives if the contact closes, or either node goes offline, meanwhile. It then counts towards an offline receiver's load like any other.
- A node that's offline still gets its returned sends back at the next tick.
- Two contacts for one pair of nodes can't overlap even at ticks when one of the nodes is offline.
- A bundle uses a link's room only in the tick that it's sent, however long the delay.
- A bundle counts as CARRIED once it's on the link, even if the clock stops before it arrives. USED counts all of a contact's ticks, even those that the rehearsal didn't reach.
- A send that's refused, because the node doesn't hold the bundle, uses no room and doesn't count as FULL.
- A size is written as a JSON integer, so `600.0`, `6e2`, `"600"` and `null` are malformed.
- A bundle that a node addresses to itself counts towards its load while it holds it.
- A node that acknowledges a tick and then prints a stray line is still blamed for its load.
- Sending to oneself, or to a name that isn't in the plan, is sending over a closed link.
- A destination needn't be in the plan. A bundle that a node addresses to itself is only delivered if it comes back over a link.
- A payload belongs to one hop, so a node passes it on itself, and may change it.
- A bundle that's on its way back to its sender when the rehearsal ends is reported as held by that sender.
- A stall of the harness's own, as after Ctrl-Z, uses up at most a tenth of the deadline, or 2 ms if that's more, however long it lasts.
- When a node does wrong, the others still have until the deadline, and the report names every node that did wrong in that tick.
- In the tick that stops a rehearsal, each acknowledgement is still carried out, apart from the parts that are refused. A line that's late, too long, malformed, for another tick or extra isn't carried out, so it creates no bundles.
- An unknown field makes an acknowledgement malformed. That includes `size` or `full` in a send.
- A node that exits after acknowledging a tick is blamed at the next one. A line after the acknowledgement of any tick but the last is blamed at the tick in which it's read.
- Once every node has acknowledged the last tick, they have the deadline's time to exit, even if they're still printing. One that fails after its last acknowledgement, or has to be stopped, is noted in the report, and the exit code is still 0.
- What a node started is killed as soon as the node exits.
- Stopping a node sends SIGTERM to it and what it started, and SIGKILL a second later. A node that has left its input pipe full gets SIGKILL with no SIGTERM, so that it can't act on part of a message.
- A node has left its pipe full if it makes no room in it for a second, once the harness begins to stop the nodes. A pipe only gets room a page at a time, so that includes a node that reads less than about 4 KB a second. The others get their SIGTERM after that second.
- Before SIGTERM, the nodes have a tenth of a second to get through their latest message. What they answer to it then is ignored.
- A node that's partway through reading a long message gets SIGTERM all the same. The rest is still written during its second of grace.
- A signal that comes while the nodes are starting lets them all start, and then interrupts tick 0.
- A signal that comes once every node has acknowledged the last tick cuts short their time to exit. The rehearsal still counts as finished, and a node that's stopped for the signal isn't noted.
