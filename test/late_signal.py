#!/usr/bin/env python3
"""Checks, with real processes, that a signal after the last tick doesn't lose the report."""
import os
import select
import signal
import subprocess
import time

BUNDLES = 200_000
SIGNALS = [signal.SIGINT, signal.SIGTERM, signal.SIGHUP]

with open("node.py", "w") as file:
    file.write(f"""
import json, os, sys
input()
print(json.dumps({{"ack": 0, "create": [{{"id": f"x{{n}}", "destination": "b"}} for n in range({BUNDLES})]}}), flush=True)
sys.stdin.read()
open("done", "w").close()
os._exit(0)
""")

with open("plan", "w") as file:
    file.write("node a python3 node.py\n")


def start():
    return subprocess.Popen([os.environ["PROGRAM"], "plan", "--deadline", "60s"], stdout=subprocess.PIPE,
                            bufsize=0, preexec_fn=restore_signals)


def restore_signals():
    """A signal that's ignored here, as under nohup, would be ignored by the harness too."""
    for kind in SIGNALS:
        signal.signal(kind, signal.SIG_DFL)


def expect_whole_report(harness, kind):
    report = harness.stdout.read()
    assert report == whole_report, (kind, len(report), report[:100])
    assert harness.wait() == -kind, (kind, harness.returncode)


whole_report = start().communicate()[0]
assert whole_report.startswith(b"The rehearsal finished at tick 0.\n\n")
assert whole_report.count(b"held by a") == BUNDLES

# The node has exited, and the report is being prepared.
for kind in SIGNALS:
    os.remove("done")
    harness = start()
    while not os.path.exists("done"):
        time.sleep(0.01)
    time.sleep(0.1)
    harness.send_signal(kind)
    expect_whole_report(harness, kind)

# The report has filled its pipe, and its reader takes longer than any usual time for cleaning up.
harnesses = [start() for _ in SIGNALS]
for harness, kind in zip(harnesses, SIGNALS):
    select.select([harness.stdout], [], [])
    harness.send_signal(kind)
time.sleep(12)
for harness, kind in zip(harnesses, SIGNALS):
    expect_whole_report(harness, kind)
