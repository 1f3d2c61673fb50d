"""A small store-and-forward node, to show the harness's protocol."""
import argparse
import json
import math
import sys

parser = argparse.ArgumentParser(description=__doc__)
parser.add_argument("--via", help="the neighbor to use when there's no link to the destination")
parser.add_argument("--send", nargs=3, action="append", default=[],
                    metavar=("TICK", "DESTINATION", "LIFETIME"), help="create a bundle")
parser.add_argument("--size", type=int, metavar="BYTES", help="the size of each bundle that it creates")
options = parser.parse_args()

held = {}  # For each bundle's id, its destination, its size and the last tick at which it's worth sending.

for line in sys.stdin:
    message = json.loads(line)
    now, me = message["tick"], message["node"]
    room = {link["to"]: link.get("rate", math.inf) for link in message["links"]}
    free_storage = message.get("storage", math.inf)
    answer = {"ack": now, "create": [], "send": [], "drop": []}

    # This node only sends what fits on an open link, so nothing is ever returned to it.
    for bundle in message["arrived"]:
        if bundle["destination"] != me:
            held[bundle["id"]] = (bundle["destination"], bundle.get("size", 1), int(bundle["payload"]))

    for number, (tick, destination, lifetime) in enumerate(options.send, start=1):
        if int(tick) == now:
            bundle_id = f"{me}-{number}"
            entry = {"id": bundle_id, "destination": destination}
            if options.size is not None:
                entry["size"] = options.size
            answer["create"].append(entry)
            held[bundle_id] = (destination, entry.get("size", 1), now + int(lifetime))

    # The bundles that have been here longest get the first turn at the links and the storage.
    for bundle_id, (destination, size, expires) in list(held.items()):
        next_hop = destination if destination in room else options.via
        if now > expires:
            answer["drop"].append({"id": bundle_id, "reason": "expired"})
        elif size <= room.get(next_hop, 0):
            room[next_hop] -= size
            answer["send"].append({"id": bundle_id, "to": next_hop, "payload": str(expires)})
        elif size <= free_storage:
            free_storage -= size
            continue
        else:
            answer["drop"].append({"id": bundle_id, "reason": "no room"})
        del held[bundle_id]

    print(json.dumps(answer), flush=True)
