"""What the scripts share: running the built program, whose path is in PROGRAM, and some nodes."""
import os
import shlex
import signal
import subprocess
import time
from pathlib import Path

SIGNALS = [signal.SIGINT, signal.SIGTERM, signal.SIGHUP]

# The commands that run the nodes in nodes/, as they're written in a plan.
NODES_FOLDER = Path(__file__).resolve().parent / "nodes"
IDLE = shlex.join(["sh", str(NODES_FOLDER / "idle.sh")])
SENDS = shlex.join(["python3", str(NODES_FOLDER / "sender.py")])


def start(plan, *options):
    """Starts the harness on a plan, given as its lines. The report comes through a pipe, as text."""
    # The file is replaced whole, since a harness that was started earlier may have yet to read it.
    Path("plan.new").write_text("".join(f"{line}\n" for line in plan))
    os.replace("plan.new", "plan")
    return subprocess.Popen([os.environ["PROGRAM"], "plan", *options], stdout=subprocess.PIPE, text=True,
                            preexec_fn=restore_signals)


def restore_signals():
    """A signal that's ignored here, as under nohup, would be ignored by the harness too."""
    for kind in SIGNALS:
        signal.signal(kind, signal.SIG_DFL)


def rehearse(plan, exit_code=0, timeout=None):
    """Plays a plan with a generous deadline, and returns the report and the seconds that it took."""
    harness = start(plan, "--deadline", "60s")
    began = time.monotonic()
    try:
        report = harness.communicate(timeout=timeout)[0]
    finally:
        harness.kill()

    assert harness.returncode == exit_code, (harness.returncode, report[:1000])
    return report, time.monotonic() - began
