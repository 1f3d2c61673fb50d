#!/usr/bin/env python3
"""Checks, with real processes, that a node gets SIGTERM and a second before it's killed."""
import os
import signal
import time
from pathlib import Path

from harness import SIGNALS, start

Path("saver.py").write_text("""
import json, os, signal, sys
def save(*_):
    open(sys.argv[1] + ".saved", "w").close()
    os._exit(0)
signal.signal(signal.SIGTERM, save)
open(sys.argv[1] + ".ready", "w").close()
for line in sys.stdin:
    print(json.dumps({"ack": json.loads(line)["tick"]}), flush=True)
""")


def wait_until_ready(names):
    limit = time.monotonic() + 60
    for name in names:
        while not os.path.exists(f"{name}.ready"):
            assert time.monotonic() < limit, name
            time.sleep(0.01)
        os.remove(f"{name}.ready")


# Quick nodes save their state, whichever part of a tick the signal comes in.
for kind in SIGNALS * 20:
    harness = start(["node a python3 saver.py a", "node b python3 saver.py b", "contact a b from 0 to 9999999 delay 1"])
    wait_until_ready("ab")
    time.sleep(0.05)
    harness.send_signal(kind)
    report = harness.communicate()[0]
    assert report.startswith("The rehearsal was interrupted at tick ") and harness.returncode == -kind, report
    for name in "ab":
        assert os.path.exists(f"{name}.saved"), (kind, name)
        os.remove(f"{name}.saved")

# It begins to read tick 1's message, which is far larger than a pipe, and goes on as its name says.
Path("reader.py").write_text("""
import os, signal, sys, time
name, acknowledges = sys.argv[1], sys.argv[2] == "True"
def save(*_):
    if name == "wrapped": time.sleep(0.1)
    open(name + ".saved", "w").close()
    if name != "stubborn": os._exit(0)
signal.signal(signal.SIGTERM, save)
os.read(0, 65536)
os.write(1, b'{"ack":0}\\n')
os.read(0, 4096)
if acknowledges: os.write(1, b'{"ack":1}\\n')
open(name + ".ready", "w").close()
while name != "deaf" and (piece := os.read(0, 4096)) and not piece.endswith(b"\\n"):
    if name not in ("quick", "suspended"): time.sleep(0.05)
    if name == "talkative": os.write(1, b" " * 100_000)
if name == "suspended": os.kill(os.getpid(), signal.SIGSTOP)
time.sleep(100)
""")

Path("sender.py").write_text("""
import json, sys
input()
print(json.dumps({"ack": 0, "create": [{"id": to, "destination": to} for to in sys.argv[1:]],
                  "send": [{"id": to, "to": to, "payload": "y" * 4_000_000} for to in sys.argv[1:]]}), flush=True)
input()
print('{"ack":1}', flush=True)
""")

NAMES = ["quick", "slow", "talkative", "stubborn", "suspended", "wrapped", "deaf"]

# However a rehearsal ends, only the node that has stopped reading goes without SIGTERM.
for ending, acknowledges, kind in [("was interrupted", False, signal.SIGINT), ("stopped", False, None),
                                   ("finished", True, None), ("finished", True, signal.SIGTERM)]:
    plan = [f"node sender python3 sender.py {' '.join(NAMES)}"]
    for name in NAMES:
        command = f"python3 reader.py {name} {acknowledges}"
        plan.append(f"node {name} sh -c '{command}; :'" if name == "wrapped" else f"node {name} {command}")
        plan.append(f"contact sender {name} from 0 to 0 delay 1")

    harness = start(plan, "--deadline", "60s" if kind else "5s")
    wait_until_ready(NAMES)
    if kind:
        time.sleep(2 if acknowledges else 0)
        harness.send_signal(kind)

    report = harness.communicate(timeout=30)[0]
    assert report.startswith(f"The rehearsal {ending} at tick 1.\n"), report
    saved = [name for name in NAMES if os.path.exists(f"{name}.saved")]
    assert saved == NAMES[:-1], (ending, saved)
    for name in saved:
        os.remove(f"{name}.saved")
