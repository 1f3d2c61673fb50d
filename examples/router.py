"""A small store-and-forward node, to show the harness's protocol."""
import argparse
import json
import sys

parser = argparse.ArgumentParser(description=__doc__)
parser.add_argument("--via", help="the neighbor to use when there's no link to the destination")
parser.add_argument("--send", nargs=3, action="append", default=[],
                    metavar=("TICK", "DESTINATION", "LIFETIME"), help="create a bundle")
options = parser.parse_args()

held = {}  # For each bundle's id, its destination and the last tick at which it's worth sending.

for line in sys.stdin:
    message = json.loads(line)
    now, me = message["tick"], message["node"]
    neighbors = {link["to"] for link in message["links"]}
    answer = {"ack": now, "create": [], "send": [], "drop": []}

    # This node only uses links that are open, so nothing is ever returned to it.
    for bundle in message["arrived"]:
        if bundle["destination"] != me:
            held[bundle["id"]] = (bundle["destination"], int(bundle["payload"]))

    for number, (tick, destination, lifetime) in enumerate(options.send, start=1):
        if int(tick) == now:
            bundle_id = f"{me}-{number}"
            answer["create"].append({"id": bundle_id, "destination": destination})
            held[bundle_id] = (destination, now + int(lifetime))

    for bundle_id, (destination, expires) in list(held.items()):
        next_hop = destination if destination in neighbors else options.via
        if now > expires:
            answer["drop"].append({"id": bundle_id, "reason": "expired"})
        elif next_hop in neighbors:
            answer["send"].append({"id": bundle_id, "to": next_hop, "payload": str(expires)})
        else:
            continue
        del held[bundle_id]

    print(json.dumps(answer), flush=True)
