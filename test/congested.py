#!/usr/bin/env python3
"""Runs congested plans with the built program, at the largest sizes and with many bundles."""
from harness import SENDS, rehearse

LARGEST = 1_000_000_000_000
BUNDLES, TICKS = 200_000, 20_000


def congest(size, lines, exit_code=0, timeout=None):
    """Node a sends b its bundles. Returns the report's lines, unaligned, and the seconds that it took."""
    nodes = [f"node a {SENDS} {BUNDLES} b --destination far --size {size}", f"node b {SENDS} 0 a"]
    report, seconds = rehearse(nodes + lines, exit_code, timeout)
    return [" ".join(line.split()) for line in report.splitlines()], seconds


# One bundle fills the link, and the rest are on their way back when the tick ends.
report, _ = congest(LARGEST, [f"contact a b from 0 to 1 delay 1 rate {LARGEST}", f"storage a {LARGEST}"], exit_code=1)
load = (BUNDLES - 1) * LARGEST
assert report[1] == f"Node a holds {load} bytes, but has storage for {LARGEST}.", report[1]
assert report[-5:] == [f"a b 0-1 {LARGEST} {LARGEST} 50% {BUNDLES - 1}", f"b a 0-1 {LARGEST} 0 0% 0",
                       "", "NODE STORAGE PEAK AT", f"a {LARGEST} {load} 0"], report[-5:]

# A tick doesn't get slower for the bundles that a node with storage holds.
contact = f"contact a b from 0 to {TICKS - 1} delay 1"
_, seconds = congest(1, [contact])

half = BUNDLES // 2
report, _ = congest(1, [f"{contact} rate {half}", f"storage a {half}", f"storage b {half}"], timeout=5 * seconds)
assert report[-6:] == [f"a b 0-{TICKS - 1} {half} {half} 0% {half}", f"b a 0-{TICKS - 1} {half} 0 0% 0",
                       "", "NODE STORAGE PEAK AT", f"a {half} {half} 0", f"b {half} {half} 1"], report[-6:]
