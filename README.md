# rehearse
Rehearses delay-tolerant routing software for a satellite constellation. It runs each node's program as a process of its own, plays a contact plan on a shared virtual clock, carries bundles between the nodes, and reports what became of each.

    stet build
    tmp/main examples/relay.plan

That example needs Python 3, and prints:

    The rehearsal finished at tick 21.

    BUNDLE   SOURCE  DESTINATION  CREATED  FATE                 TOOK  RETURNS  ROUTE
    oslo-1   oslo    perth        0        delivered at 12      12    0        oslo [2-3] sat [10-12] perth
    oslo-2   oslo    perth        1        dropped by sat at 7  -     0        oslo [2-3] sat (expired)
    perth-1  perth   oslo         4        delivered at 19      15    0        perth [10-12] sat [18-19] oslo
    perth-2  perth   oslo         13       held by perth        -     0        perth

    Bundles: 4 created, 2 delivered, 1 held, 1 dropped
    Delivery time in ticks: shortest 12, mean 13.5, longest 15

TOOK is the ticks from creation to delivery, RETURNS counts sends over a closed link, and `[2-3]` is a hop that was sent at tick 2 and arrives at tick 3.

`--deadline 500ms` sets the real time that the nodes have to acknowledge each tick. It's 10s by default, and at tick 0 it includes their start-up. The exit code is 0 if the rehearsal finished, 1 if a node stopped it, 2 if the plan or an option is wrong, and 3 if the report couldn't be written. After Ctrl-C, the nodes are stopped and the report covers the ticks so far.

## The plan
    # node NAME PROGRAM [ARGUMENT...]
    node oslo python3 examples/router.py --send 0 sat 30
    node sat  python3 examples/router.py

    contact oslo sat from 2 to 4 delay 1

A contact works both ways, and includes its first and last ticks. Two contacts for one pair of nodes can't overlap. The clock runs from tick 0 to the latest tick at which a bundle could arrive, which here is 5.

Words are quoted as in a shell, but nothing is expanded. Programs start in the current folder with your rights, so **trust a plan as you would a script.**

## Writing a node
At each tick a node reads one line of JSON on standard input:

    {"tick":3,"node":"sat","links":[{"to":"oslo","delay":1}],"arrived":[{"id":"oslo-1","source":"oslo","destination":"perth","from":"oslo","payload":"30"}],"returned":[]}

It answers with one line on standard output, and flushes it. Only `ack` is required:

    {"ack":3,"create":[{"id":"sat-1","destination":"oslo"}],"send":[{"id":"sat-1","to":"oslo","payload":"33"}],"drop":[{"id":"oslo-1","reason":"expired"}]}

- `create` makes a bundle, which the node then holds. Its id is one word that no node has used, so begin it with the node's name.
- `send` hands over a bundle that the node holds, with any text as its `payload`. It's in the neighbor's `arrived` the link's delay later. If the link is closed, the same entry is in the sender's `returned` at the next tick, and the sender can't send or drop it before then.
- `drop` gives up a bundle that the node holds, with an optional `reason`.

A bundle is delivered when it arrives at its destination, and goes no further. A node should exit when its input ends. It can log to standard error, which is the harness's own.

The rehearsal stops, and the report names the node, if it misses the deadline, exits early, prints anything else on standard output, reuses an id, or sends or drops a bundle that it doesn't hold. An answer has no size limit, so a node that prints without ever ending its line takes the harness's memory until the deadline.

[examples/router.py](examples/router.py) is a whole node.

## What's proved, and what's tested
Proved, for every plan and whatever the nodes answer:
- No message for a tick is queued until an acknowledgement of the tick before has been recorded for every node. A rehearsal only counts as finished once that's so for its last tick.
- A bundle only crosses a contact that was open at the tick it was sent, and comes off the link exactly that contact's delay later. If no contact was open, it's due back at its sender at the next tick.
- The harness never loses its record of a bundle. One that's under way is bound for just one node at one tick, and none is still on a link at the last tick.
- A node that's recorded as late, or as giving a bad answer, stops the rehearsal and is listed among its faults.

Only tested:
- Reading the plan, the JSON and the pipes, timing the deadline, stopping the processes, and signals.
- Passing on each part of an answer, and putting each link and each bundle that's due in the right node's message.
- That a node can only send or drop what it holds, and the report's fates, times and words.
- That the report doesn't depend on which node answers first.

Simulated rehearsals, with random plans, random routing and failing processes, check the tick order and count the bundles at every step from the nodes' side. The scripts in test/ run real processes.
