# Reviews

## 2027-01-07, of 93c0c9a
I found two bugs, both on plans that have many links open at once. I found no wrong message, fate or figure.

### Bug 1: a busy rehearsal with many open links takes minutes where seconds would do
**Input.** 300 nodes that can all see each other for 100 ticks. In each tick, each sends 50 bundles to the next node. This is ring.py:

    import json, sys
    to = sys.argv[1]
    for line in sys.stdin:
        m = json.loads(line)
        ids = [f"{m['node']}-{m['tick']}-{i}" for i in range(50 if m["links"] else 0)]
        print(json.dumps({"ack": m["tick"], "create": [{"id": i, "destination": to} for i in ids],
                          "send": [{"id": i, "to": to} for i in ids]}), flush=True)

This is gen.py. With an argument, it writes the same lines, but puts the 300 contacts that get used first:

    import itertools, sys
    name = lambda i: f"sat{i % 300:03}"
    for i in range(300): print(f"node {name(i)} python3 ring.py {name(i + 1)}")
    pairs = list(itertools.combinations(range(300), 2))
    if sys.argv[1:]: pairs.sort(key=lambda p: p[1] - p[0] not in (1, 299))
    for a, b in pairs: print(f"contact {name(a)} {name(b)} from 0 to 99 delay 1")

Then run:

    python3 gen.py > slow.plan;       time tmp/main slow.plan > slow.out
    python3 gen.py first > fast.plan; time tmp/main fast.plan > fast.out

**The right answer.** Both take about as long, since they have the same nodes, contacts and traffic. README.md allows for a constellation of hundreds.

**What it did.** slow.plan took **4 min 31 s**, and fast.plan took **23 s**. The reports were the same, byte for byte. Other plans, with small nodes written in C:

| Plan | Sends | Time | For comparison |
|-|-|-|-|
| 200 nodes, all linked, 50 ticks | 1 million | 57 s | 2.6 s with only the contacts that are used |
| The same, but every send is over a closed link | 1 million | 73 s | 0.5 s with no sends |
| 66 nodes, all linked, 50 ticks | 340,000 | 2.3 s | 0.7 s with only the contacts that are used |
| 1,584 nodes with 4 links each, 100 ticks | 1.6 million | 19 s | 12 s with the contacts in another order |

### Bug 2: Ctrl-C or SIGTERM during a very busy tick loses the whole report
**Input.** slow.plan as above, with 500 in place of 50 in ring.py. Send the harness one SIGINT or one SIGTERM, 10 s after it starts.

**The right answer.** "The rehearsal was interrupted at tick …", and each bundle's fate. README.md says that after Ctrl-C "the report covers the ticks so far", and SPEC.md says that no bundle vanishes.

**What it did.** It ran for 11 s more, and died of the signal with **nothing on standard output**. Standard error had "stopped: the grace period after a signal ran out". That happened in all 3 runs with a signal at 8 or 10 s. With a signal at 35 s it did print the report, and so did fast.plan with a signal at 8 s. I only saw this on a plan that also shows bug 1.

### For the owner to decide
README.md or NOTES.md names each of these gaps, so I don't count them as bugs. I saw each one happen.
1. **A node that's offline still receives what was already on a link.** With `contact a b from 0 to 5 delay 3` and `offline b from 2 to 8`, a bundle that's sent at 0 is "delivered at 3", and the report gives no warning. The ticket says that an offline node "neither sends nor receives bundles", but SPEC.md says that a bundle arrives exactly the delay later. So a rehearsal of a power cut can look better than the real thing. This is the open question in NOTES.md.
2. **The time that the harness takes to read counts against the nodes.** 100 nodes that each answer at once with 20 MB are named for missing `--deadline 1s`. They pass with the default deadline.
3. **Other nodes' closing output can get a node noted for not exiting.** A node that prints 100 MB after its last acknowledgement exits in 0.1 s when it's alone. Beside 300 nodes that run `yes` after theirs, it "didn't exit in time, and was stopped". The exit code is still 0, and 10 MB was fine. Rule 7 in NOTES.md can be read as ruling this out.
4. **A node needn't read its messages.** One that prints each acknowledgement on a timer, and never reads after tick 0, finishes with exit code 0. A bundle that it never saw is reported as delivered to it.

### What else I tried
- 2,000 random plans with real processes, against a model that I wrote separately in Python. They had sizes, rates, storage, overlapping outages, contacts that touch, and refused requests. Every message, report and exit code agreed.
- Odd plans: comments, quotes, CR LF, NUL, other encodings, malformed `offline` lines, the largest ticks and rates, and a plan from a pipe.
- Odd answers: repeated keys, broken UTF-8, control characters in a reason, deep nesting, a line with no end, and the edges of `--max-answer` and `--deadline`.
- Nodes that crash, suspend themselves, leave a daemon, use the terminal, answer just before or after the deadline, or exit straight after a long answer. Also the harness as its own node.
- Signals, a full or closed output, too few file descriptors, a route of 80,000 hops, and 3 GB of closing output.
