#!/usr/bin/env python3
"""Rehearses a ring of satellites with the built program, and checks every row of the report.

Each node creates a bundle in each of the first ticks, for the node that's HOPS ahead of it. To time
a larger run, pass the number of nodes and the number of those ticks.
"""
import sys
from pathlib import Path

from harness import rehearse

NODES, TICKS = map(int, sys.argv[1:]) if sys.argv[1:] else (66, 500)
HOPS, DELAY = 3, 2

# The first node's first payload is far larger than a pipe, and all payloads are checked on arrival.
Path("node.py").write_text("""
import json, sys
ahead, destination, ticks = sys.argv[1], sys.argv[2], int(sys.argv[3])
payload = lambda id: id * (1_000_000 if id == "n0-0" else 1)
for line in sys.stdin:
    message = json.loads(line)
    now, me = message["tick"], message["node"]
    assert all(bundle["payload"] == payload(bundle["id"]) for bundle in message["arrived"])
    create = [{"id": f"{me}-{now}", "destination": destination}] if now < ticks else []
    send = [{"id": bundle["id"], "to": ahead, "payload": payload(bundle["id"])}
            for bundle in message["arrived"] + create if bundle["destination"] != me]
    print(json.dumps({"ack": now, "create": create, "send": send}), flush=True)
""")


def name(position):
    return f"n{position % NODES}"


plan = []
for node in range(NODES):
    plan.append(f"node {name(node)} python3 node.py {name(node + 1)} {name(node + HOPS)} {TICKS}")
    plan += [f"contact {name(node)} {name(node + 1)} from {first} to {first + 9} delay {DELAY}"
             for first in range(0, TICKS + HOPS * DELAY, 10)]

report, _ = rehearse(plan)
rows = report.splitlines()[3:-3]
assert len(rows) == NODES * TICKS, len(rows)
for index, row in enumerate(rows):
    tick, node = divmod(index, NODES)
    route = "".join(f" [{tick + hop * DELAY}-{tick + (hop + 1) * DELAY}] {name(node + hop + 1)}"
                    for hop in range(HOPS))
    expected = (f"{name(node)}-{tick} {name(node)} {name(node + HOPS)} {tick} "
                f"delivered at {tick + HOPS * DELAY} {HOPS * DELAY} 0 {name(node)}{route}")
    assert row.split() == expected.split(), (row, expected)
