#!/usr/bin/env python3
"""Runs congested plans with the built program, at the largest sizes and with many bundles."""
import os
import subprocess
import time

LARGEST = 1_000_000_000_000
BUNDLES, TICKS = 200_000, 20_000

# At tick 0 it creates bundles of one size and sends them all, and after that it only acknowledges.
NODE = """
import json, sys
count, size = map(int, sys.argv[1:])
for tick, line in enumerate(sys.stdin):
    ids = [f"x{number}" for number in range(count if tick == 0 else 0)]
    print(json.dumps({"ack": tick,
                      "create": [{"id": id, "destination": "far", "size": size} for id in ids],
                      "send": [{"id": id, "to": "b"} for id in ids]}), flush=True)
"""

with open("node.py", "w") as file:
    file.write(NODE)


def rehearse(size, plan, exit_code, timeout=None):
    """Returns the report's lines, without the spaces that align them."""
    with open("plan", "w") as file:
        file.write(f"node a python3 node.py {BUNDLES} {size}\nnode b python3 node.py 0 1\n{plan}")

    run = subprocess.run([os.environ["PROGRAM"], "plan", "--deadline", "60s"],
                         stdout=subprocess.PIPE, text=True, timeout=timeout)
    assert run.returncode == exit_code, run.stdout[:1000]
    return [" ".join(line.split()) for line in run.stdout.splitlines()]


# One bundle fills the link, and the rest are on their way back when the tick ends.
report = rehearse(LARGEST, f"contact a b from 0 to 1 delay 1 rate {LARGEST}\nstorage a {LARGEST}", 1)
load = (BUNDLES - 1) * LARGEST
assert report[1] == f"Node a holds {load} bytes, but has storage for {LARGEST}.", report[1]
assert report[-5:] == [f"a b 0-1 {LARGEST} {LARGEST} 50% {BUNDLES - 1}", f"b a 0-1 {LARGEST} 0 0% 0",
                       "", "NODE STORAGE PEAK AT", f"a {LARGEST} {load} 0"], report[-5:]

# A tick doesn't get slower for the bundles that a node with storage holds.
contact = f"contact a b from 0 to {TICKS - 1} delay 1"
began = time.monotonic()
rehearse(1, contact, 0)
limit = 5 * (time.monotonic() - began)

half = BUNDLES // 2
report = rehearse(1, f"{contact} rate {half}\nstorage a {half}\nstorage b {half}", 0, limit)
assert report[-6:] == [f"a b 0-{TICKS - 1} {half} {half} 0% {half}", f"b a 0-{TICKS - 1} {half} 0 0% 0",
                       "", "NODE STORAGE PEAK AT", f"a {half} {half} 0", f"b {half} {half} 1"], report[-6:]
