#!/usr/bin/env python3
"""Runs the busiest plans at their full size, which takes minutes and several GB of memory.

Run it in an empty folder, with the built program's path in PROGRAM.
"""
import itertools
import os
import shlex
import signal
import sys
import time
from pathlib import Path

sys.path.insert(0, str(Path(__file__).resolve().parent.parent / "test"))
from harness import SENDS, rehearse, start

NODES = 300


def ring(count, pairs):
    """In each tick of its contacts, each node sends `count` new bundles to the next."""
    name = lambda at: f"sat{at % NODES:03}"
    return ([f"node {name(at)} {SENDS} {count} {name(at + 1)} --ticks 100" for at in range(NODES)]
            + [f"contact {name(a)} {name(b)} from 0 to 99 delay 1" for a, b in pairs])


def expect_report_after_sigterm(harness, ending):
    """Returns the number of bundles, each of which has to have its row."""
    harness.terminate()
    lines = harness.communicate()[0].splitlines()
    assert lines[0].startswith(ending) and harness.returncode == -signal.SIGTERM, lines[:1]
    assert lines[-2].startswith(f"Bundles: {len(lines) - 6} created"), lines[-2:]
    return len(lines) - 6


# All the nodes see each other. It doesn't matter whether the contacts that they use come first.
pairs = list(itertools.combinations(range(NODES), 2))
report, seconds = rehearse(ring(50, pairs))
used_first = sorted(pairs, key=lambda pair: pair[1] - pair[0] not in (1, NODES - 1))
sorted_report, sorted_seconds = rehearse(ring(50, used_first))
print(f"{seconds:.0f} s, and {sorted_seconds:.0f} s with the used contacts first")
assert report == sorted_report and "Bundles: 1500000 created, 1500000 delivered" in report
assert seconds < 1.5 * sorted_seconds

# A signal in a very busy tick.
harness = start(ring(500, pairs), "--deadline", "60s")
time.sleep(15)
expect_report_after_sigterm(harness, "The rehearsal was interrupted at tick ")

# A signal a second after the nodes have exited.
then_done = shlex.quote(f"{SENDS} 50 a --ticks 30000; touch done")
harness = start([f"node a {SENDS} 50 b --ticks 30000", f"node b sh -c {then_done}",
                 "contact a b from 0 to 29999 delay 1"], "--deadline", "60s")
while not os.path.exists("done"):
    time.sleep(0.1)
time.sleep(1)
assert expect_report_after_sigterm(harness, "The rehearsal finished at tick 30000.") == 3_000_000
