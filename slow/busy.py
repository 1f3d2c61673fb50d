#!/usr/bin/env python3
"""Runs the busiest plans at their full size, which takes minutes and several GB of memory.

Run it in an empty folder, with the built program's path in PROGRAM.
"""
import itertools
import os
import signal
import subprocess
import time

NODES = 300

# In each tick with a link, it creates bundles and sends them to one node.
with open("ring.py", "w") as file:
    file.write("""
import json, sys
to, count = sys.argv[1], int(sys.argv[2])
for line in sys.stdin:
    message = json.loads(line)
    ids = [f"{message['node']}-{message['tick']}-{n}" for n in range(count if message["links"] else 0)]
    print(json.dumps({"ack": message["tick"], "create": [{"id": id, "destination": to} for id in ids],
                      "send": [{"id": id, "to": to} for id in ids]}), flush=True)
open("done", "w").close()
""")


def start(lines):
    with open("plan", "w") as file:
        file.writelines(f"{line}\n" for line in lines)

    return subprocess.Popen([os.environ["PROGRAM"], "plan", "--deadline", "60s"], stdout=subprocess.PIPE)


def start_ring(count, pairs):
    name = lambda at: f"sat{at % NODES:03}"
    return start([f"node {name(at)} python3 ring.py {name(at + 1)} {count}" for at in range(NODES)]
                 + [f"contact {name(a)} {name(b)} from 0 to 99 delay 1" for a, b in pairs])


def timed(pairs):
    began = time.monotonic()
    report = start_ring(50, pairs).communicate()[0]
    return report, time.monotonic() - began


def expect_report_after_sigterm(harness, ending):
    """Returns the number of bundles, each of which has to have its row."""
    harness.terminate()
    lines = harness.communicate()[0].decode().splitlines()
    assert lines[0].startswith(ending) and harness.returncode == -signal.SIGTERM, lines[:1]
    assert lines[-2].startswith(f"Bundles: {len(lines) - 6} created"), lines[-2:]
    return len(lines) - 6


# All the nodes see each other. It doesn't matter whether the contacts that they use come first.
pairs = list(itertools.combinations(range(NODES), 2))
report, seconds = timed(pairs)
sorted_report, sorted_seconds = timed(sorted(pairs, key=lambda pair: pair[1] - pair[0] not in (1, NODES - 1)))
print(f"{seconds:.0f} s, and {sorted_seconds:.0f} s with the used contacts first")
assert report == sorted_report and b"Bundles: 1500000 created, 1500000 delivered" in report
assert seconds < 1.5 * sorted_seconds

# A signal in a very busy tick.
harness = start_ring(500, pairs)
time.sleep(15)
expect_report_after_sigterm(harness, "The rehearsal was interrupted at tick ")

# A signal a second after the nodes have exited.
os.remove("done")
harness = start(["node a python3 ring.py b 50", "node b python3 ring.py a 50", "contact a b from 0 to 29999 delay 1"])
while not os.path.exists("done"):
    time.sleep(0.1)
time.sleep(1)
assert expect_report_after_sigterm(harness, "The rehearsal finished at tick 30000.") == 3_000_000
