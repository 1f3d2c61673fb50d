# Notes

## Open questions about the spec
- **What becomes of a bundle that's still on a link at the end?** The spec's three fates have no place for one. The clock therefore runs on until a bundle sent at the last moment of any contact could arrive. If the rehearsal stops early, a bundle on a link is reported as dropped.
- **May a link's delay be 0?** A node hears from the harness once in each tick, so it couldn't get a bundle in the tick it was sent. A plan with a delay of 0 is refused.
- **Who makes the bundles?** The spec's plan lists only contacts, so the nodes do.
- **May a node copy a bundle, as epidemic routing does?** A bundle is in one place at a time here, so that it has one fate. A node that wants a copy creates a bundle with a new id.

## Rules that must always hold
1. No node is told about tick t+1 until every node has acknowledged tick t.
2. A bundle only crosses a contact that was open at the tick it was sent. If the link is closed, the sender gets it back.
3. A bundle arrives exactly the link's delay after it was sent.
4. Every bundle ends as delivered, held by a node, or reported as dropped. None vanishes, and none is in two places.
5. A node that misses an acknowledgement deadline stops the rehearsal, and the report names it.
6. Nodes that give the same answers get the same report, whichever of them answers first.
