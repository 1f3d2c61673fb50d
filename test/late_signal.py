#!/usr/bin/env python3
"""Checks, with real processes, that a signal after the last tick doesn't lose the report."""
import os
import select
import time
from pathlib import Path

from harness import SIGNALS, start

BUNDLES = 200_000

Path("node.py").write_text(f"""
import json, os, sys
input()
print(json.dumps({{"ack": 0, "create": [{{"id": f"x{{n}}", "destination": "b"}} for n in range({BUNDLES})]}}), flush=True)
sys.stdin.read()
open("done", "w").close()
os._exit(0)
""")


def start_creating():
    return start(["node a python3 node.py"], "--deadline", "60s")


def expect_whole_report(harness, kind):
    report = harness.stdout.read()
    assert report == whole_report, (kind, len(report), report[:100])
    assert harness.wait() == -kind, (kind, harness.returncode)


whole_report = start_creating().communicate()[0]
assert whole_report.startswith("The rehearsal finished at tick 0.\n\n")
assert whole_report.count("held by a") == BUNDLES

# The node has exited, and the report is being prepared.
for kind in SIGNALS:
    os.remove("done")
    harness = start_creating()
    while not os.path.exists("done"):
        time.sleep(0.01)
    time.sleep(0.1)
    harness.send_signal(kind)
    expect_whole_report(harness, kind)

# The report has filled its pipe, and its reader takes longer than any usual time for cleaning up.
harnesses = [start_creating() for _ in SIGNALS]
for harness, kind in zip(harnesses, SIGNALS):
    select.select([harness.stdout], [], [])
    harness.send_signal(kind)
time.sleep(12)
for harness, kind in zip(harnesses, SIGNALS):
    expect_whole_report(harness, kind)
