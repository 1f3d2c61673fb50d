# Reviews

## 2027-01-07, of 93c0c9a
I found two bugs, both on plans that have many links open at once. I found no wrong message, fate or figure.

### Bug 1: a busy rehearsal with many open links takes minutes where seconds would do
**Input.** 300 nodes that can all see each other for 100 ticks. In each tick, each sends 50 bundles to the next node. This is ring.py:

    import json, sys
    to = sys.argv[1]
    for line in sys.stdin:
        m = json.loads(line)
        ids = [f"{m['node']}-{m['tick']}-{i}" for i in range(50 if m["links"] else 0)]
        print(json.dumps({"ack": m["tick"], "create": [{"id": i, "destination": to} for i in ids],
                          "send": [{"id": i, "to": to} for i in ids]}), flush=True)

This is gen.py. With an argument, it writes the same lines, but puts the 300 contacts that get used first:

    import itertools, sys
    name = lambda i: f"sat{i % 300:03}"
    for i in range(300): print(f"node {name(i)} python3 ring.py {name(i + 1)}")
    pairs = list(itertools.combinations(range(300), 2))
    if sys.argv[1:]: pairs.sort(key=lambda p: p[1] - p[0] not in (1, 299))
    for a, b in pairs: print(f"contact {name(a)} {name(b)} from 0 to 99 delay 1")

Then run:

    python3 gen.py > slow.plan;       time tmp/main slow.plan > slow.out
    python3 gen.py first > fast.plan; time tmp/main fast.plan > fast.out

**The right answer.** Both take about as long, since they have the same nodes, contacts and traffic. README.md allows for a constellation of hundreds.

**What it did.** slow.plan took **4 min 31 s**, and fast.plan took **23 s**. The reports were the same, byte for byte. Other plans, with small nodes written in C:

| Plan | Sends | Time | For comparison |
|-|-|-|-|
| 200 nodes, all linked, 50 ticks | 1 million | 57 s | 2.6 s with only the contacts that are used |
| The same, but every send is over a closed link | 1 million | 73 s | 0.5 s with no sends |
| 66 nodes, all linked, 50 ticks | 340,000 | 2.3 s | 0.7 s with only the contacts that are used |
| 1,584 nodes with 4 links each, 100 ticks | 1.6 million | 19 s | 12 s with the contacts in another order |

### Bug 2: Ctrl-C or SIGTERM during a very busy tick loses the whole report
**Input.** slow.plan as above, with 500 in place of 50 in ring.py. Send the harness one SIGINT or one SIGTERM, 10 s after it starts.

**The right answer.** "The rehearsal was interrupted at tick …", and each bundle's fate. README.md says that after Ctrl-C "the report covers the ticks so far", and SPEC.md says that no bundle vanishes.

**What it did.** It ran for 11 s more, and died of the signal with **nothing on standard output**. Standard error had "stopped: the grace period after a signal ran out". That happened in all 3 runs with a signal at 8 or 10 s. With a signal at 35 s it did print the report, and so did fast.plan with a signal at 8 s. I only saw this on a plan that also shows bug 1.

### For the owner to decide
README.md or NOTES.md names each of these gaps, so I don't count them as bugs. I saw each one happen.
1. **A node that's offline still receives what was already on a link.** With `contact a b from 0 to 5 delay 3` and `offline b from 2 to 8`, a bundle that's sent at 0 is "delivered at 3", and the report gives no warning. The ticket says that an offline node "neither sends nor receives bundles", but SPEC.md says that a bundle arrives exactly the delay later. So a rehearsal of a power cut can look better than the real thing. This is the open question in NOTES.md.
2. **The time that the harness takes to read counts against the nodes.** 100 nodes that each answer at once with 20 MB are named for missing `--deadline 1s`. They pass with the default deadline.
3. **Other nodes' closing output can get a node noted for not exiting.** A node that prints 100 MB after its last acknowledgement exits in 0.1 s when it's alone. Beside 300 nodes that run `yes` after theirs, it "didn't exit in time, and was stopped". The exit code is still 0, and 10 MB was fine. Rule 7 in NOTES.md can be read as ruling this out.
4. **A node needn't read its messages.** One that prints each acknowledgement on a timer, and never reads after tick 0, finishes with exit code 0. A bundle that it never saw is reported as delivered to it.

### What else I tried
- 2,000 random plans with real processes, against a model that I wrote separately in Python. They had sizes, rates, storage, overlapping outages, contacts that touch, and refused requests. Every message, report and exit code agreed.
- Odd plans: comments, quotes, CR LF, NUL, other encodings, malformed `offline` lines, the largest ticks and rates, and a plan from a pipe.
- Odd answers: repeated keys, broken UTF-8, control characters in a reason, deep nesting, a line with no end, and the edges of `--max-answer` and `--deadline`.
- Nodes that crash, suspend themselves, leave a daemon, use the terminal, answer just before or after the deadline, or exit straight after a long answer. Also the harness as its own node.
- Signals, a full or closed output, too few file descriptors, a route of 80,000 hops, and 3 GB of closing output.

## 2027-01-07, of dbb169e
This review looked where the one above didn't, and the code hasn't changed in between. I found two more bugs, both in how a signal ends a rehearsal, and neither needs many links. I saw no wrong fate or figure in a rehearsal that finished.

### Bug 3: Ctrl-C or SIGTERM often kills every node outright, with no SIGTERM first
**Input.** Two nodes that read every message at once, and save their state when they're stopped. This is saver.py:

    import json, signal, sys
    def save(*_):
        open(sys.argv[1] + ".saved", "w").close()
        sys.exit()
    signal.signal(signal.SIGTERM, save)
    for line in sys.stdin:
        print(json.dumps({"ack": json.loads(line)["tick"]}), flush=True)

This is the plan:

    node a python3 saver.py a
    node b python3 saver.py b
    contact a b from 0 to 9999999 delay 1

Then run:

    for i in $(seq 40); do
      rm -f *.saved; timeout --foreground -s INT 1 tmp/main plan > out; echo *.saved
    done | sort | uniq -c

**The right answer.** `a.saved b.saved`, all 40 times. NOTES.md says that stopping a node sends SIGTERM, "and SIGKILL a second later". Its one exception is a node that has left its input pipe full, and these never do.

**What it did.** In **11 of 40** runs neither node saved anything, and the report gave no hint of that. strace shows both getting SIGKILL, and no SIGTERM. So a node loses whatever it would have written out when stopped, such as its log or its statistics.

| How it was stopped | Runs in which no node saved |
|-|-|
| SIGINT, as above | 11 of 40 |
| SIGTERM | 13 of 40 |
| Ctrl-C typed at a terminal | 4 of 30 |
| SIGINT, with nodes that each send 2,000 bundles in a tick | 9 of 30 |
| SIGINT, with nodes that take 5 ms over each tick | 0 of 40 |
| A third node's fault, and no signal | 0 of 20 |

When the nodes were sending bundles, the reports of those runs also had bundles "delivered at" the final tick, although no node had read that tick's message. README.md counts a node as told once its line is queued, so that part may be meant.

### Bug 4: one signal just after the last tick loses the whole report
**Input.** ring.py from bug 1, and this plan, which has just one link:

    node a python3 ring.py b
    node b sh -c 'python3 ring.py a; touch done'
    contact a b from 0 to 29999 delay 1

Send one SIGTERM a second after the nodes have ended:

    rm -f done; tmp/main plan > out &
    until [ -e done ]; do sleep 0.1; done; sleep 1; kill $!

**The right answer.** The report. README.md says that after Ctrl-C "the report covers the ticks so far", and SPEC.md says that no bundle vanishes. The same signal 10 s into the run does give a whole report, of 1.9 million bundles.

**What it did.** It died at once, with **nothing on standard output or standard error**, in all 3 runs. A like plan did the same with SIGINT. Every tick had been acknowledged, and the fates of all 3 million bundles were lost. This is a smaller bug, since the signal has to come between the nodes' exit and the report, which here is 3 s of a 19 s run. It differs from bug 2, in that no tick is running and no grace period runs out.

### For the owner to decide
I saw each of these happen, and don't count them as bugs. They're numbered on from the list above.

5. **Nodes that have already done wrong can get a good node blamed too.** A node that answers at once with 10 MB meets `--deadline 1s`, even beside 100 nodes that each print one stray line. If those run `yes waiting` instead, it "missed the acknowledgement deadline", and its bundle isn't in the report (3 runs of 3). With the default deadline it took 300 of them and 20 MB. This is item 2 again, but the time goes on output that no longer matters.
6. **Pausing to read the nodes' logs stops the rehearsal.** With a node that logs each message to standard error, `tmp/main plan --deadline 1s 2>&1 | (sleep 3; cat)` blames it for missing the deadline. A pager would do the same. README.md says that standard error is the harness's own, but doesn't warn of this.
7. **With `stty tostop`, a node can't log to the terminal.** Its first line on standard error stops the rehearsal, with "it tried to use the terminal".
8. **A stray line's tick depends on the other nodes' speed,** as README.md says. A node that prints `debug` 50 ms after acknowledging tick 0 is blamed at tick 0 if its neighbor takes 200 ms, and at tick 1 if its neighbor is quick. It's named both times.
9. **One long id widens every row.** A 460 KB answer, with one id of 100,000 characters and 10,000 short ones, gave a 1 GB report and used 1.9 GB of memory. Ids have no limit of their own.
10. **A plan whose lines end in a lone CR is read as one line.** If it begins with a `node` line, the rest becomes that node's arguments, and the rehearsal "finished at tick 0" with exit code 0.

### What else I tried
- Ways of starting it: under `nohup` and `timeout`, with SIGINT or SIGCHLD ignored, with signals blocked, with standard input or error closed, and with a node that makes the shared output pipe non-blocking. Also options before the plan, and a plan behind links.
- Signals while 2,000 nodes are starting, while the nodes are exiting, twice over, and with a reader that leaves the report waiting for 15 s.
- Nodes behind a shell script, which do get their time after SIGTERM, one that runs `kill 0`, and one in Node.js.
- Every Unicode character in a payload, both delivered and returned, answers that end in CR LF, and ids in other scripts or with invisible characters.
- A node that's 0.1 s late while ten others give answers of 12 MB. It was named.
- Sizes: a million ticks (20 s, in 13 MB), 3,000 nodes (6 s), 5 million contacts (8 s, in 1.8 GB), and a message of 1 GB (8 s).
