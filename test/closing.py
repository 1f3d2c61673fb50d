#!/usr/bin/env python3
"""Checks, with real processes, that what follows a node's last acknowledgement is ignored."""
import os
from pathlib import Path

from harness import start

FINISHED = "The rehearsal finished at tick 5.\n"

# It acknowledges ticks 0 to 5. It runs its first argument just before the last of those, and its
# second just after.
Path("node.sh").write_text("""
for tick in 0 1 2 3 4 5; do
  read -r message
  if [ $tick = 5 ]; then eval "$1"; fi
  echo "{\\"ack\\":$tick}"
done
eval "$2"
""")


def node(before=":", after=":"):
    return f"sh node.sh '{before}' '{after}'"


def expect_ending(commands, ending, *options):
    """Checks the report and the exit code, and returns the most memory that was used, in MB."""
    nodes = [f"node n{at} {command}" for at, command in enumerate(commands)]
    harness = start(nodes + ["contact n0 n1 from 0 to 4 delay 1"], *options)
    report = harness.stdout.read()
    _, status, usage = os.wait4(harness.pid, 0)
    assert report == ending + "\nNo bundles were created.\n", report
    assert os.waitstatus_to_exitcode(status) == (0 if ending.startswith(FINISHED) else 1), status
    return usage.ru_maxrss // 1024


# The two nodes race, and either may win.
for _ in range(200):
    expect_ending([node(after="echo summary: all done"), node()], FINISHED)

# The second node holds the last tick open until the first has printed 500 MB, in many lines or in
# one. None of it is kept, though a line of that length would be allowed.
for source in ["yes", "cat /dev/zero"]:
    talks = node(after=f"{source} | head -c 500000000; touch printed")
    waits = node(before="until [ -e printed ]; do sleep 0.1; done; rm printed")
    megabytes = expect_ending([talks, waits], FINISHED, "--deadline", "60s", "--max-answer", "1000000000")
    assert megabytes < 60, megabytes

# A node that never stops printing is only noted for not exiting, and doesn't put the deadline off.
endless = node(after="exec cat /dev/zero")
expect_ending([endless, node(before="sleep 0.5")],
         FINISHED + "  After that, node n0 didn't exit in time, and was stopped.\n", "--deadline", "4s")
expect_ending([endless, node(before="sleep 100")],
         "The rehearsal stopped at tick 5.\n  Node n1 missed the acknowledgement deadline.\n", "--deadline", "4s")

# However many nodes keep printing, another's long answer is read in time. They can then finish what
# they're printing, and exit.
Path("long_answer.py").write_text("""
for tick in range(6):
    input()
    print('{"ack":%d%s}' % (tick, " " * (300_000_000 if tick == 5 else 0)), flush=True)
""")

crowd = [node(after="yes & read -r message; kill $!; echo goodbye")] * 200
expect_ending(crowd + ["python3 long_answer.py"], FINISHED, "--deadline", "15s", "--max-answer", "1000000000")
