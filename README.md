# rehearse
This program lets you try out a satellite constellation's delay-tolerant routing software on the ground, before launch. You give it a *plan*, which lists the *nodes*, such as satellites and ground stations, and says when each pair of them can talk. It runs each node's program as a process of its own, and plays the plan on a shared virtual clock, one *tick* at a time. The nodes create *bundles* of data and pass them on. The harness carries those over the links, and at the end it reports what became of each.

## Running a rehearsal
In examples/relay.plan, Oslo and Perth send each other bundles by way of a satellite. All three nodes run a small router that's written in Python 3.

    # Two ground stations that can only reach each other through a passing satellite.
    node oslo  python3 examples/router.py --via sat --send 0 perth 30 --send 1 perth 5
    node sat   python3 examples/router.py
    node perth python3 examples/router.py --via sat --send 4 oslo 30 --send 13 oslo 30

    contact oslo sat  from 2  to 4  delay 1
    contact sat perth from 10 to 12 delay 2
    contact oslo sat  from 18 to 20 delay 1

From this folder, build the harness and run that plan:

    stet build
    tmp/main examples/relay.plan

It prints this report:

    The rehearsal finished at tick 21.

    BUNDLE   SOURCE  DESTINATION  CREATED  FATE                 TOOK  RETURNS  ROUTE
    oslo-1   oslo    perth        0        delivered at 12      12    0        oslo [2-3] sat [10-12] perth
    oslo-2   oslo    perth        1        dropped by sat at 7  -     0        oslo [2-3] sat (expired)
    perth-1  perth   oslo         4        delivered at 19      15    0        perth [10-12] sat [18-19] oslo
    perth-2  perth   oslo         13       held by perth        -     0        perth

    Bundles: 4 created, 2 delivered, 1 held, 1 dropped
    Delivery time in ticks: shortest 12, mean 13.5, longest 15

Each bundle has a row. TOOK is the ticks from its creation to its delivery, and RETURNS counts its sends over a closed or full link. In a route, `[2-3]` is a hop that was sent at tick 2 and arrives at tick 3.

There are two options:
- `--deadline 500ms` sets the real time that the nodes have to acknowledge each tick. It's 10s by default, and at tick 0 it includes their start-up.
- `--max-answer BYTES` sets the longest line that a node may print, with its newline. It's 64,000,000 by default. The harness may hold that much for each node, so lower it for a constellation of hundreds.

The exit code is 0 if the rehearsal finished, 1 if a node stopped it, 2 if the plan or an option is wrong, and 3 if the report couldn't be written.

## Writing a plan
A plan needs a line for each node, and one for each contact, which is a time when two nodes can talk:

    node NAME PROGRAM [ARGUMENT...]
    contact NODE NODE from TICK to TICK delay TICKS

A contact works both ways, and includes its first and last ticks. Two contacts for one pair of nodes can't overlap. The clock runs from tick 0 to the latest tick at which a bundle could arrive. In the example that's 21, since the last contact ends at 20 and has a delay of 1. A plan may also give [rates and storage](#congestion), and [take a node offline](#taking-a-node-offline).

Words are quoted as in a shell, but nothing is expanded, and `#` begins a comment. Lines end in LF or CR LF. Any other carriage return makes the plan wrong, even in a comment or in quotes, unless it's the plan's last byte.

Programs start in the current folder with your rights, so **trust a plan as you would a script.**

## Writing a node
At each tick a node reads one line of JSON on standard input:

    {"tick":3,"node":"sat","links":[{"to":"oslo","delay":1}],"arrived":[{"id":"oslo-1","source":"oslo","destination":"perth","from":"oslo","payload":"30"}],"returned":[]}

It answers with one line on standard output, and flushes it. Only `ack` is required, and a field that isn't needed is left out, never `null`:

    {"ack":3,"create":[{"id":"sat-1","destination":"oslo"}],"send":[{"id":"sat-1","to":"oslo","payload":"33"}],"drop":[{"id":"oslo-1","reason":"expired"}]}

- `create` makes a bundle, which the node then holds. Its id is one word that no node has used, so begin it with the node's name.
- `send` hands over a bundle that the node holds, with any text as its `payload`. It's in the neighbor's `arrived` the link's delay later. If the link is closed or full, the same entry is in the sender's `returned` at the next tick, and the sender can't send or drop it before then.
- `drop` gives up a bundle that the node holds, with an optional `reason`.

A bundle has arrived once it's in a node's message, even if that node has exited or fails in that tick. If the node is its destination, it's delivered and goes no further. Otherwise the node holds it. A tick's answers are carried out in the plan's order of nodes, whichever node answered first.

A node can log to standard error, which is the harness's own. [examples/router.py](examples/router.py) is a whole node, which keeps within rates and storage.

## How a rehearsal ends
**It finishes** once every node has acknowledged the last tick. The nodes' input then ends, and they should exit. Whatever a node prints after its own acknowledgement of the last tick, such as a summary, is ignored, however long it is and even if other nodes are still working. If it then fails, or hasn't exited within the deadline's time of the last tick's end, the report notes that under "After that", and the exit code is still 0.

**A node stops it,** and is named in the report, by doing any of these up to that acknowledgement:
- It misses the deadline, or exits early.
- It prints anything but its answers on standard output, or a line that's longer than `--max-answer`.
- It reuses an id, or sends or drops a bundle that it doesn't hold.
- It holds more than its storage.

**You interrupt it** with Ctrl-C, SIGTERM or SIGHUP. The report then covers the ticks so far, however long it takes to prepare or write, and the harness ends by that signal.

However it ends, the nodes that are still running get SIGTERM, and SIGKILL a second later. Only a node that has stopped reading, and left its input pipe full, is killed without that warning.

### Things to watch for
- **A second Ctrl-C may end the harness at once, without a report.**
- **The harness's own reading takes real time.** So huge answers, or floods of output from many nodes, can use up a short deadline or the time to exit, and a node that did nothing wrong is then named.
- **A paused reader of standard error, such as a pager, holds up a node that logs,** which may then miss the deadline.
- **What a node started is killed as soon as the node exits,** so a logger such as `2> >(tee log)` can lose a crashing node's last lines. Write the log straight to a file instead, as in `node sat sh -c 'exec python3 examples/router.py 2> sat.log'`.

## Congestion
Bundles can have sizes, contacts can have rates, and nodes can have storage. Each is a whole number of bytes from 1 to 1,000,000,000,000, written without commas. This is examples/congested.plan:

    # Oslo has more to send than its link carries in a tick, and more than the satellite can store.
    node oslo  python3 examples/router.py --via sat --size 600 --send 0 perth 30 --send 0 perth 30 --send 0 perth 30
    node sat   python3 examples/router.py
    node perth python3 examples/router.py

    contact oslo sat  from 2  to 4  delay 1 rate 1000
    contact sat perth from 10 to 12 delay 2 rate 800
    storage sat 1500

It prints:

    The rehearsal finished at tick 14.

    BUNDLE  SOURCE  DESTINATION  CREATED  FATE                 TOOK  RETURNS  ROUTE
    oslo-1  oslo    perth        0        delivered at 12      12    0        oslo [2-3] sat [10-12] perth
    oslo-2  oslo    perth        0        delivered at 13      13    0        oslo [3-4] sat [11-13] perth
    oslo-3  oslo    perth        0        dropped by sat at 5  -     0        oslo [4-5] sat (no room)

    Bundles: 3 created, 2 delivered, 0 held, 1 dropped
    Delivery time in ticks: shortest 12, mean 12.5, longest 13

    FROM   TO     TICKS  RATE  CARRIED  USED  FULL
    oslo   sat    2-4    1000  1800     60%   0
    sat    oslo   2-4    1000  0        0%    0
    sat    perth  10-12  800   1200     50%   0
    perth  sat    10-12  800   0        0%    0

    NODE  STORAGE  PEAK  AT
    sat   1500     1200  4

**Sizes.** A `create` entry may give `"size":600`, which the bundle's `arrived` entries then have too. It's 1 by default, and never changes. Payloads don't count.

**Rates.** Each direction of a contact carries at most its rate in each tick, and unused room isn't saved. Its `links` entries have `"rate":1000`. A contact without a rate is unlimited. Sends are taken in the order listed. One that doesn't fit comes back as from a closed link, but its `returned` entry also has `"full":true`, which has to be left out when it's sent again. It uses no room, so a later, smaller one may still cross. The harness never queues or splits a bundle, so one that's larger than the rate can't cross that contact.

**Storage.** A node may have one `storage` line, anywhere in the plan, and each of its messages then has `"storage":1500`. Other nodes are unlimited. Its load is the total size of the bundles that it holds at the end of a tick, including those on their way back to it. Arrivals and creates are never refused for lack of room, so the node has that tick's answer to send or drop the excess. If it acknowledges a tick, even the last, and its load is then above its storage, the rehearsal stops with exit code 1:

    Node sat holds 1800 bytes, but has storage for 1500.

**The last two tables** have each contact with a rate and each node with storage, however the rehearsal ends. CARRIED is the bytes put on the link, and USED is that as a percentage of the rate times all the contact's ticks, rounded down. FULL counts the sends that didn't fit. PEAK is the node's highest load, and AT is the first tick with that load.

## Taking a node offline
One line, anywhere in the plan, turns a node's radio off for a while:

    offline sat from 3 to 5

In those ticks, including the first and the last, all of the node's links are closed:
- Its `links` is empty, and it's in no other node's `links`. No message says why, or gives any warning.
- A send from it or to it comes back at the next tick. That counts under RETURNS, and never as full.
- Its program keeps running, and has to acknowledge every tick. It keeps its bundles and its storage, and may create and drop bundles.

**A bundle that's already on a link still arrives on time,** even if its receiver is offline by then, just as it does when a contact closes. To keep bundles from reaching a node at tick 3 over a link with a delay of 2, take it offline from tick 1.

Once the node is back, its contacts are as the plan gives them, even one that began meanwhile. A node may have several such lines, which may overlap, cover ticks at which it has no contact, or run past the end. They never change the rehearsal's last tick, or add anything to the report. In the table of links, a contact keeps its two rows and its TICKS, and USED still counts all of its ticks.

A line for an unknown node, one that ends before it begins, or one of any other form makes the plan wrong. Ticks are written as in a contact.

## What's proved, and what's only tested
What's proved holds for every plan, whatever the nodes answer. The proofs stop at the pipes: a node counts as told once its line is queued for it, whether or not it reads it, and as having acknowledged once a line from it has been parsed. They say nothing of speed, and don't rule out a panic, running out of memory, or a wait that never ends.

### Proved
- **The clock waits for every node.** Each node is told of each tick, once and in order, and only after they've all acknowledged the one before. A rehearsal only finishes once they've all acknowledged the last.
- **Each message has what it should.** It has the node's open links, its storage and the bundles that are due for it, and no other links or bundles.
- **Bundles follow the plan.** A bundle only crosses a contact that's open when it's sent, between two nodes that are online. It arrives exactly the delay later, with its payload and size, or comes back at the next tick if the link was closed or full. Only the rehearsal's end can prevent that.
- **No bundle vanishes.** Each one stays on record with an unbroken route, and has one row in the report. Only a node's own request creates, sends or drops one, and a delivery or a drop is final.
- **Limits are kept.** No link carries more than its rate, and an open link returns only what doesn't fit. A rehearsal never goes on, or finishes, with a node above its storage.
- **Requests are honored.** Each create, send and drop is carried out, unless the id is taken or the node doesn't have the bundle.
- **A fault stops the rehearsal, and only its node is blamed.** A fault is a wrong answer, a refused request, too high a load, or no answer in a tick that wasn't interrupted. Nothing else but an interruption ends a rehearsal early, and nothing that follows a node's acknowledgement of the last tick is a fault.
- **A failure never looks like a success.** After a rehearsal, the exit code is 0 only if it finished and its report was written.

### Only tested
- **Reading and writing.** Tests check that the plan and the JSON are read as they were written, that messages are written correctly, and that the clock stops at the right tick.
- **Processes and time.** Tests check starting and stopping the nodes, their second of grace, and the limit on a line. They also check that the deadline comes on time, and that a node that's blamed really was late or had exited, even if the harness was suspended.
- **The report.** Its wording, routes, times and tables of links and storage are only tested. So is that it's whole after a signal, and that it's the same whichever node answers first. If a node prints an extra line before its last acknowledgement, the report can depend on when that's read.
- **Sizes and outages.** Tests check that rates and loads count each bundle at its size, or at 1 if it has none. They also check that messages and reports only mention congestion if there are sizes, rates or storage, and never mention an `offline` line.
- **Speed and memory.** Tests check that a send isn't much slower because other links are open, and that what a node prints after the last tick isn't kept and doesn't make another node late.

Many of the tests are simulated rehearsals, with random plans and routing, failing processes, stalls, and several nodes that do wrong at once. They check the order of ticks, count the bundles at every step, and compare the report with one that's worked out from what the nodes said. The scripts in test/ run real processes.

`stet prove --thorough` checks the proofs, and `stet prove --list-claims` gives their exact terms. `stet test --thorough --scripts` runs every test but slow/busy.py, which has the busiest plans and takes minutes.
