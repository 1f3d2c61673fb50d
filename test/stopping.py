#!/usr/bin/env python3
"""Checks, with real processes, that a node gets SIGTERM and a second before it's killed."""
import os
import signal
import subprocess
import time

SIGNALS = [signal.SIGINT, signal.SIGTERM, signal.SIGHUP]

with open("saver.py", "w") as file:
    file.write("""
import json, os, signal, sys
def save(*_):
    open(sys.argv[1] + ".saved", "w").close()
    os._exit(0)
signal.signal(signal.SIGTERM, save)
open(sys.argv[1] + ".ready", "w").close()
for line in sys.stdin:
    print(json.dumps({"ack": json.loads(line)["tick"]}), flush=True)
""")


def start(plan, *options):
    with open("plan", "w") as file:
        file.write(plan)

    return subprocess.Popen([os.environ["PROGRAM"], "plan", *options], stdout=subprocess.PIPE, text=True,
                            preexec_fn=restore_signals)


def restore_signals():
    """A signal that's ignored here, as under nohup, would be ignored by the harness too."""
    for kind in SIGNALS:
        signal.signal(kind, signal.SIG_DFL)


def wait_until_ready(names):
    limit = time.monotonic() + 60
    for name in names:
        while not os.path.exists(f"{name}.ready"):
            assert time.monotonic() < limit, name
            time.sleep(0.01)
        os.remove(f"{name}.ready")


# Quick nodes save their state, whichever part of a tick the signal comes in.
for kind in SIGNALS * 20:
    harness = start("node a python3 saver.py a\nnode b python3 saver.py b\ncontact a b from 0 to 9999999 delay 1\n")
    wait_until_ready("ab")
    time.sleep(0.05)
    harness.send_signal(kind)
    report = harness.communicate()[0]
    assert report.startswith("The rehearsal was interrupted at tick ") and harness.returncode == -kind, report
    for name in "ab":
        assert os.path.exists(f"{name}.saved"), (kind, name)
        os.remove(f"{name}.saved")
