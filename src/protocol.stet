// What the harness and a node say to each other, which is one line of JSON each way in a tick.
import json { Json }
import ./network { Network, Parcel, Refusal }
import ./plan { Name, Tick, has_node }

pub data TickMessage {
  tick: Tick,
  node: Name,
  links: List<Link> = [],
  arrived: List<Arrival> = [],
  returned: List<Send> = [],
}

pub data Link { to: Name, delay: Int }
pub data Arrival { id: Name, source: Name, destination: Name, from: Name, payload: Text }

pub TickMessage is Json

pub data Ack { tick: Tick, create: List<Create> = [], send: List<Send> = [], drop: List<Drop> = [] }
pub data Create { id: Name, destination: Name }
pub data Send { id: Name, to: Name, payload: Text = "" }
pub data Drop { id: Name, reason: Text = "" }

pub Ack is Json { tick as "ack" }

pub fn TickMessage.line(self) -> Text { json.encode(self) + "\n" }

// It's strict, since a bundle under a misspelled field would otherwise be lost without a word.
pub fn parse_ack(line: [u8]) -> Ack { json.decode_strict<Ack>(line) }

// What to tell each node at the network's current tick, when `parcels` are due.
pub fn tick_messages(network: Network, take parcels: List<Parcel>) -> List<TickMessage> {
  claim every message in result { message.tick == network.now }

  var messages = Map.of(
    network.plan.nodes,
    node => (node.name, TickMessage { tick: network.now, node: node.name }),
  )
  for contact in network.open {
    messages[contact.a].links.push(Link { to: contact.b, delay: contact.delay })
    messages[contact.b].links.push(Link { to: contact.a, delay: contact.delay })
  }

  for parcel in take parcels {
    Parcel { id, from, to, payload, is_returned } = take parcel
    if is_returned {
      messages[from].returned.push(Send { id, to, payload })
    } else {
      bundle = network.bundles[id]
      messages[to].arrived.push(Arrival {
        id,
        source: bundle.source,
        destination: bundle.destination,
        from,
        payload,
      })
    }
  }

  messages.values()
}

// A part of an acknowledgement that couldn't be carried out.
pub data Refused { id: Name, verb: Text, refusal: Refusal }

// Does what `node` asked. A part that's refused doesn't hold up the rest, so every bundle that the
// node created is still in the report.
pub fn Ack.apply(self, node: Name, edit network: Network) -> List<Refused> {
  proved require has_node(network.plan.nodes, node)

  var refused = List<Refused>()
  for Create { id, destination } in @create {
    network.create(node, id, destination) catch refusal {
      refused.push(Refused { id, verb: "create", refusal })
    }
  }

  for Send { id, to, payload } in @send {
    network.send(node, id, to, payload) catch refusal {
      refused.push(Refused { id, verb: "send", refusal })
    }
  }

  for Drop { id, reason } in @drop {
    network.drop(node, id, reason) catch refusal {
      refused.push(Refused { id, verb: "drop", refusal })
    }
  }

  refused
}
