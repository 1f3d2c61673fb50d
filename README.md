# rehearse
Rehearses delay-tolerant routing software for a satellite constellation. It runs each node's program as a process of its own, plays a contact plan on a shared virtual clock, carries bundles between the nodes, and reports what became of each.

    stet build
    tmp/main examples/relay.plan

That example needs Python 3, and prints:

    The rehearsal finished at tick 21.

    BUNDLE   SOURCE  DESTINATION  CREATED  FATE                 TOOK  RETURNS  ROUTE
    oslo-1   oslo    perth        0        delivered at 12      12    0        oslo [2-3] sat [10-12] perth
    oslo-2   oslo    perth        1        dropped by sat at 7  -     0        oslo [2-3] sat (expired)
    perth-1  perth   oslo         4        delivered at 19      15    0        perth [10-12] sat [18-19] oslo
    perth-2  perth   oslo         13       held by perth        -     0        perth

    Bundles: 4 created, 2 delivered, 1 held, 1 dropped
    Delivery time in ticks: shortest 12, mean 13.5, longest 15

TOOK is the ticks from creation to delivery, RETURNS counts sends over a closed or full link, and `[2-3]` is a hop that was sent at tick 2 and arrives at tick 3.

`--deadline 500ms` sets the real time that the nodes have to acknowledge each tick. It's 10s by default, and at tick 0 it includes their start-up. The exit code is 0 if the rehearsal finished, 1 if a node stopped it, 2 if the plan or an option is wrong, and 3 if the report couldn't be written.

**The harness's own reading takes real time.** So huge answers, or floods of output from many nodes, can use up a short deadline or the time to exit, and a node that did nothing wrong is then named.

After Ctrl-C, SIGTERM or SIGHUP, the nodes are stopped and the report covers the ticks so far, however long it takes to prepare or write. The harness then ends by that signal. **A second Ctrl-C may end it at once, without a report.**

## The plan
    # node NAME PROGRAM [ARGUMENT...]
    node oslo python3 examples/router.py --send 0 sat 30
    node sat  python3 examples/router.py

    contact oslo sat from 2 to 4 delay 1

A contact works both ways, and includes its first and last ticks. Two contacts for one pair of nodes can't overlap. A plan may also give [rates and storage](#congestion), and [take a node offline](#taking-a-node-offline). The clock runs from tick 0 to the latest tick at which a bundle could arrive, which here is 5.

Lines end in LF or CR LF. Any other carriage return makes the plan wrong, even in a comment or in quotes, unless it's the plan's last byte. Words are quoted as in a shell, but nothing is expanded. Programs start in the current folder with your rights, so **trust a plan as you would a script.**

## Writing a node
At each tick a node reads one line of JSON on standard input:

    {"tick":3,"node":"sat","links":[{"to":"oslo","delay":1}],"arrived":[{"id":"oslo-1","source":"oslo","destination":"perth","from":"oslo","payload":"30"}],"returned":[]}

It answers with one line on standard output, and flushes it. Only `ack` is required, and a field that isn't needed is left out, never `null`:

    {"ack":3,"create":[{"id":"sat-1","destination":"oslo"}],"send":[{"id":"sat-1","to":"oslo","payload":"33"}],"drop":[{"id":"oslo-1","reason":"expired"}]}

- `create` makes a bundle, which the node then holds. Its id is one word that no node has used, so begin it with the node's name.
- `send` hands over a bundle that the node holds, with any text as its `payload`. It's in the neighbor's `arrived` the link's delay later. If the link is closed or full, the same entry is in the sender's `returned` at the next tick, and the sender can't send or drop it before then.
- `drop` gives up a bundle that the node holds, with an optional `reason`.

A bundle is delivered when it arrives at its destination, and goes no further. It has arrived once it's in a node's message, even if that node has exited or fails in that tick.

A node should exit when its input ends. Whatever it prints after its own acknowledgement of the last tick, such as a summary, is ignored, however long it is and even if other nodes are still working. If it then fails, or hasn't exited within the deadline's time of the last tick's end, the report notes that under "After that", and the exit code is still 0.

Up to that acknowledgement, the rehearsal stops, and the report names the node, if it misses the deadline, exits early, prints anything else on standard output, reuses an id, sends or drops a bundle that it doesn't hold, or holds more than its storage. It also stops if a line, with its newline, is longer than `--max-answer BYTES`, which is 64,000,000 by default. The harness may hold that much for each node, so lower it for a constellation of hundreds.

When the harness stops a node, it sends SIGTERM, and SIGKILL a second later. Only a node that has stopped reading, and left its input pipe full, is killed without that warning.

A node can log to standard error, which is the harness's own. **A paused reader of standard error, such as a pager, holds up a node that logs,** which may then miss the deadline.

**What a node started is killed as soon as the node exits,** so a logger such as `2> >(tee log)` can lose a crashing node's last lines. Write the log straight to a file instead:

    node sat sh -c 'exec python3 examples/router.py 2> sat.log'

[examples/router.py](examples/router.py) is a whole node, which keeps within rates and storage.

## Congestion
Bundles can have sizes, contacts can have rates, and nodes can have storage. Each is a whole number of bytes from 1 to 1,000,000,000,000, written without commas. This is examples/congested.plan:

    # Oslo has more to send than its link carries in a tick, and more than the satellite can store.
    node oslo  python3 examples/router.py --via sat --size 600 --send 0 perth 30 --send 0 perth 30 --send 0 perth 30
    node sat   python3 examples/router.py
    node perth python3 examples/router.py

    contact oslo sat  from 2  to 4  delay 1 rate 1000
    contact sat perth from 10 to 12 delay 2 rate 800
    storage sat 1500

It prints:

    The rehearsal finished at tick 14.

    BUNDLE  SOURCE  DESTINATION  CREATED  FATE                 TOOK  RETURNS  ROUTE
    oslo-1  oslo    perth        0        delivered at 12      12    0        oslo [2-3] sat [10-12] perth
    oslo-2  oslo    perth        0        delivered at 13      13    0        oslo [3-4] sat [11-13] perth
    oslo-3  oslo    perth        0        dropped by sat at 5  -     0        oslo [4-5] sat (no room)

    Bundles: 3 created, 2 delivered, 0 held, 1 dropped
    Delivery time in ticks: shortest 12, mean 12.5, longest 13

    FROM   TO     TICKS  RATE  CARRIED  USED  FULL
    oslo   sat    2-4    1000  1800     60%   0
    sat    oslo   2-4    1000  0        0%    0
    sat    perth  10-12  800   1200     50%   0
    perth  sat    10-12  800   0        0%    0

    NODE  STORAGE  PEAK  AT
    sat   1500     1200  4

**Sizes.** A `create` entry may give `"size":600`, which the bundle's `arrived` entries then have too. It's 1 by default, and never changes. Payloads don't count.

**Rates.** Each direction of a contact carries at most its rate in each tick, and unused room isn't saved. Its `links` entries have `"rate":1000`. A contact without a rate is unlimited. Sends are taken in the order listed. One that doesn't fit comes back as from a closed link, but its `returned` entry also has `"full":true`, which has to be left out when it's sent again. It uses no room, so a later, smaller one may still cross. The harness never queues or splits a bundle, so one that's larger than the rate can't cross that contact.

**Storage.** A node may have one `storage` line, anywhere in the plan, and each of its messages then has `"storage":1500`. Other nodes are unlimited. Its load is the total size of the bundles that it holds at the end of a tick, including those on their way back to it. Arrivals and creates are never refused for lack of room, so the node has that tick's answer to send or drop the excess. If it acknowledges a tick, even the last, and its load is then above its storage, the rehearsal stops with exit code 1:

    Node sat holds 1800 bytes, but has storage for 1500.

**The last two tables** have each contact with a rate and each node with storage, however the rehearsal ends. CARRIED is the bytes put on the link, and USED is that as a percentage of the rate times all the contact's ticks, rounded down. FULL counts the sends that didn't fit. PEAK is the node's highest load, and AT is the first tick with that load.

## Taking a node offline
One line, anywhere in the plan, turns a node's radio off for a while:

    offline sat from 3 to 5

In those ticks, including the first and the last, all of the node's links are closed:
- Its `links` is empty, and it's in no other node's `links`. No message says why, or gives any warning.
- A send from it or to it comes back at the next tick. That counts under RETURNS, and never as full.
- Its program keeps running, and has to acknowledge every tick. It keeps its bundles and its storage, and may create and drop bundles.

**A bundle that's already on a link still arrives on time,** even if its receiver is offline by then, just as it does when a contact closes. To keep bundles from reaching a node at tick 3 over a link with a delay of 2, take it offline from tick 1.

Once the node is back, its contacts are as the plan gives them, even one that began meanwhile. A node may have several such lines, which may overlap, cover ticks at which it has no contact, or run past the end. They never change the rehearsal's last tick, or add anything to the report. In the table of links, a contact keeps its two rows and its TICKS, and USED still counts all of its ticks.

A line for an unknown node, one that ends before it begins, or one of any other form makes the plan wrong. Ticks are written as in a contact.

## What's proved, and what's tested
Proved, for every plan and whatever the nodes answer:
- **The plan.** A plan that's accepted has no two contacts that overlap, and each joins two of its nodes. So an open link has one delay and at most one rate, and those are both what a node is told and what its bundles get.
- **The clock.** Every node is told of every tick, once and in order, until the rehearsal ends. None is told of a tick until every node has acknowledged the one before. A rehearsal only counts as finished once every node has acknowledged its last tick.
- **Messages.** A node's message has its storage, if it has any, and the links that are open for it, and no others. Each bundle that's due is in just one message, the right node's, and no other bundle is in any. An arrival has the size that its create gave, or none if it gave none.
- **Delays.** A bundle only crosses a contact that was open at the tick it was sent. It's in the neighbor's message, with its payload, exactly the delay later. If the link was closed or full, it's back in its sender's at the next tick. Both hold unless the rehearsal ends first.
- **Rates.** The sizes of the bundles that are put on a link in one tick, in one direction, never add up to more than its rate. A send over an open link comes back just when it doesn't fit in the room that's left, and is then marked as full.
- **Offline nodes.** A link is open just when its nodes have a contact and both are online. So an offline node has no links, and is in no other node's. A send from it or to it is never put on a link, and comes back without being marked as full. A bundle that was already on a link still reaches it.
- **Storage.** A rehearsal never goes on to another tick, or finishes, with a node's load above its storage. A node is blamed for its load just when it acknowledged the tick and is then above its storage. That load is the total size of the bundles that it holds.
- **Requests.** Each create, send and drop in an acknowledgement is carried out, in the plan's order of nodes, or else is refused. It's refused just when the id is taken, or the node doesn't have the bundle. That stops the rehearsal, and the node is blamed. Nothing else creates, sends or drops a bundle.
- **No bundle vanishes.** However the rehearsal ends, each bundle that was created is still on record. Its route is unbroken, a delivery or a drop is final, and none is still on a link at the last tick.
- **Faults.** Unless the harness is interrupted, a node that doesn't acknowledge a tick, or whose answer is wrong, stops the rehearsal and is blamed. Only a fault or an interruption ends a rehearsal early. A node is only blamed for what the harness recorded of it, but whether it really was late, or had exited, is only tested.
- **The last tick.** A node's acknowledgement of it is final. After that, the node can only be blamed for a refused request in it, or for its load. If every node acknowledges it, no request is refused and no load is above its storage, the rehearsal finishes.
- **The report.** Its bundle table has one row for each bundle, with that bundle's id and fate, and the totals count each bundle under just one fate. Unless a signal ends the command first, it prints that report or else exits with 3. It exits with 0 after a rehearsal only if that finished.

The proofs stop at the pipes. A node counts as told once its line is queued for it, whether or not it reads it, and as having acknowledged once a line from it has been parsed. The proofs say nothing of speed, and don't rule out a panic, running out of memory, or a wait that never ends. These are only tested:
- That the plan is read as it was written, and the JSON in both directions.
- That rates and loads count a bundle at the size that its create gave, or at 1 if it gave none.
- Which tick is the last. It's only proved to be late enough for every bundle on a link to arrive.
- The pipes, the limit on a line's length, starting and stopping the processes, and noticing that one has exited.
- That a node that keeps reading gets SIGTERM and its second of grace, however the rehearsal ends.
- That there's a whole report after Ctrl-C, SIGTERM or SIGHUP. It's only proved that the harness asks to catch those, with no time limit, from before the nodes start until the report is written.
- That a send doesn't get much slower because other links are open.
- That the deadline is neither early nor late, and that suspending the harness doesn't get a node blamed.
- That what a node prints after its last acknowledgement isn't kept in memory, doesn't make another node's answer late, and leaves the report as it was.
- The report's words and layout: how each fate and total is written, the routes and times, and the lines that name the nodes that are blamed.
- The tables of links and storage, with all their figures.
- That messages and reports say nothing of congestion unless there are sizes, rates or storage.
- That `offline` lines add nothing to messages or reports, and don't change the last tick.
- That the whole report is the same whichever node answers first. It's only proved that one node's line can't affect another's answer, and that answers are carried out in the plan's order. If a node prints an extra line before its last acknowledgement, the report can depend on when that's read.

Simulated rehearsals run random plans with random sizes, rates, storage, outages and routing, with processes that fail, with stalls, and with several nodes that do wrong at once. They check the tick order and count the bundles at every step from the nodes' side, and compare the report with one that's worked out from what the nodes said. The scripts in test/ run real processes, and slow/busy.py runs the busiest plans, which take minutes.
