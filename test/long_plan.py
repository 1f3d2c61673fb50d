#!/usr/bin/env python3
"""Checks that a tick doesn't get slower for the contacts that aren't open at it, or for outages.

Each plan is timed against one of the same length that has a single contact.
"""
import random

from harness import IDLE, rehearse

TICKS = 60_000
PAIRS = ["a b", "b c", "a c"]


def time_plan(contacts, timeout=None, outages=()):
    """Takes the nodes, first tick and last tick of each line, and returns the seconds that it took."""
    plan = [f"node {name} {IDLE}" for name in "abcd"]
    plan += [f"contact {pair} from {first} to {last} delay 1" for pair, first, last in contacts]
    plan += [f"offline {name} from {first} to {last}" for name, first, last in outages]
    report, seconds = rehearse(plan, timeout=timeout)
    assert report.startswith(f"The rehearsal finished at tick {TICKS}.\n"), report
    return seconds


limit = 5 * time_plan([("a b", 0, TICKS - 1)])

# A delay that changes as the satellites move takes a new contact each time.
time_plan([(pair, tick, tick) for tick in range(TICKS) for pair in PAIRS], limit)

# It doesn't matter whether the other contacts are over or still to come, or how they're listed.
for ticks in [range(TICKS // 2), range(TICKS // 2, TICKS)]:
    contacts = [(pair, tick, tick) for tick in ticks for pair in PAIRS] + [("c d", 0, TICKS - 1)]
    random.Random(0).shuffle(contacts)
    time_plan(contacts, limit)

# Nor do outages slow it, whether they're over, still to come, or all cover the same ticks.
outages = [(name, tick, tick) for tick in range(0, TICKS, 2) for name in "ab"]
outages += [(name, tick, TICKS + tick) for tick in range(TICKS) for name in "cd"]
random.Random(0).shuffle(outages)
time_plan([(pair, 0, TICKS - 1) for pair in PAIRS + ["c d"]], limit, outages)
