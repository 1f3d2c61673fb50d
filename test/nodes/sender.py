"""A node that creates bundles and sends them all at once, whether or not the link is open.

It only parses its first message, so that a timed rehearsal measures the harness and not the node.
"""
import argparse
import json
import sys

parser = argparse.ArgumentParser(description=__doc__)
parser.add_argument("count", type=int, help="how many bundles to create in a tick")
parser.add_argument("to", help="the neighbor to send them to")
parser.add_argument("--destination", help="their destination, if it isn't that neighbor")
parser.add_argument("--size", type=int, help="the size of each")
parser.add_argument("--ticks", type=int, default=1, help="how many ticks to do that for, from tick 0")
options = parser.parse_args()

details = {"destination": options.destination or options.to}
if options.size is not None:
    details["size"] = options.size

for tick, line in enumerate(sys.stdin):
    if tick == 0:
        me = json.loads(line)["node"]
    ids = [f"{me}-{tick}-{number}" for number in range(options.count if tick < options.ticks else 0)]
    print(json.dumps({"ack": tick, "create": [{"id": id, **details} for id in ids],
                      "send": [{"id": id, "to": options.to} for id in ids]}), flush=True)
