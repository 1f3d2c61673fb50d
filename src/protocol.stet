// What the harness and a node say to each other, which is one line of JSON each way in a tick.
import json { Json }
import ./network {
  Bundle, Network, Parcel, Refusal, are_due, due_at, ends_at, loses_nothing, may_use, recipient,
}
import ./plan { Contact, Name, Plan, Tick, can_talk, has_node }

pub data TickMessage {
  tick: Tick,
  node: Name,
  links: List<Link> = [],
  arrived: List<Arrival> = [],
  returned: List<Send> = [],
}

pub data Link { to: Name, delay: Int }
pub data Arrival { id: Name, source: Name, destination: Name, from: Name, payload: Text }

pub TickMessage is Json

pub data Ack { tick: Tick, create: List<Create> = [], send: List<Send> = [], drop: List<Drop> = [] }
pub data Create { id: Name, destination: Name }
pub data Send { id: Name, to: Name, payload: Text = "" }
pub data Drop { id: Name, reason: Text = "" }

pub Ack is Json { tick as "ack" }

pub fn TickMessage.line(self) -> Text { json.encode(self) + "\n" }

// It's strict, since a bundle under a misspelled field would otherwise be lost without a word.
pub fn parse_ack(line: [u8]) -> Ack { json.decode_strict<Ack>(line) }

// Whether the message lists each link that's open for its node, with its delay, and no other.
pub spec fn has_open_links(message: TickMessage, plan: Plan) -> Bool {
  every link: Link {
    message.links.has(link) == (plan.delay(message.node, link.to, message.tick) == link.delay)
  }
}

spec fn links_of(node: Name, contacts: [Contact]) -> [Link] {
  contacts.filter(contact => contact.a == node or contact.b == node).map(contact => Link {
    to: if contact.a == node { contact.b } else { contact.a },
    delay: contact.delay,
  })
}

spec fn arrival(parcel: Parcel, bundles: Map<Name, Bundle>) -> Arrival? {
  Parcel { id, from, payload, .. } = parcel
  bundle = try bundles.get(id)
  Arrival { id, source: bundle.source, destination: bundle.destination, from, payload }
}

spec fn arrivals(node: Name, parcels: [Parcel], bundles: Map<Name, Bundle>) -> [Arrival?] {
  parcels
    .filter(parcel => not parcel.is_returned and parcel.to == node)
    .map(parcel => arrival(parcel, bundles))
}

spec fn returns(node: Name, parcels: [Parcel]) -> [Send] {
  parcels
    .filter(parcel => parcel.is_returned and parcel.from == node)
    .map(parcel => Send { id: parcel.id, to: parcel.to, payload: parcel.payload })
}

// How many times the message hands over the bundle.
spec fn mentions(message: TickMessage, id: Name) -> Int {
  message.arrived.count(each => each.id == id) + message.returned.count(each => each.id == id)
}

spec fn times_due(id: Name, node: Name, network: Network) -> Int {
  Int(
    network.bundles.get(id) is some(bundle) and bundle.due == network.now and ends_at(bundle, node)
  )
}

// Whether the message is for the parcel's recipient, and has the parcel with its payload.
pub spec fn hands_over(message: TickMessage, parcel: Parcel) -> Bool {
  Parcel { id, from, to, payload, is_returned } = parcel
  if is_returned {
    message.node == from and message.returned.has(Send { id, to, payload })
  } else {
    message.node == to and any each in message.arrived {
      each.id == id and each.from == from and each.payload == payload
    }
  }
}

// What to tell each node at the network's current tick, when `parcels` are due.
pub fn tick_messages(network: Network, take parcels: List<Parcel>) -> List<TickMessage> {
  proved require are_due(parcels, network)

  // Each node has one message, in the plan's order.
  claim result.size == network.plan.nodes.size
  claim every at, message in result {
    message.tick == network.now and message.node == network.plan.nodes[at].name
  }

  claim every message in result { has_open_links(message, network.plan) }

  // A message has the parcels for its node, unchanged and in order.
  claim every message in result {
    message.arrived.map(each => some(each)) == arrivals(message.node, parcels, network.bundles)
      and message.returned == returns(message.node, parcels)
  }

  claim every parcel in parcels {
    any message in result { hands_over(message, parcel) }
  }

  // A bundle that's due is handed to the node that it was bound for, once, and to no other.
  claim every message in result {
    every id, _ in network.bundles {
      mentions(message, id) == times_due(id, message.node, network)
    }
  }

  var messages = Map.of(
    network.plan.nodes,
    node => (node.name, TickMessage { tick: network.now, node: node.name }),
  )
  spec blank = messages
  for at, contact in network.open {
    invariant messages.keys() == blank.keys()
    invariant every node, message in messages {
      message == TickMessage { tick: network.now, node, links: message.links }
        and message.links == links_of(node, network.open[..at])
    }

    messages[contact.a].links.push(Link { to: contact.b, delay: contact.delay })
    messages[contact.b].links.push(Link { to: contact.a, delay: contact.delay })
  }

  for at, parcel in take parcels {
    invariant messages.keys() == blank.keys()
    invariant every node, message in messages {
      message.tick == network.now
        and message.node == node
        and message.links == links_of(node, network.open)
    }

    invariant every node, message in messages {
      message.arrived.map(each => some(each))
        == arrivals(node, (old parcels)[..at], network.bundles)
    }

    invariant every node, message in messages {
      message.returned == returns(node, (old parcels)[..at])
    }

    invariant every node, message in messages {
      every id: Name {
        mentions(message, id)
          == (old parcels)[..at].count(each => each.id == id and recipient(each) == node)
      }
    }

    Parcel { id, from, to, payload, is_returned } = take parcel
    if is_returned {
      messages[from].returned.push(Send { id, to, payload })
    } else {
      bundle = network.bundles[id]
      messages[to].arrived.push(Arrival {
        id,
        source: bundle.source,
        destination: bundle.destination,
        from,
        payload,
      })
    }
  }

  in_order = messages.values()
  prove every message in in_order { has_open_links(message, network.plan) } by {
    links_are_the_open_ones(message, network)
  }

  prove every message in in_order {
    every id, _ in network.bundles {
      mentions(message, id) == times_due(id, message.node, network)
    }
  } by {
    is_due_once(old parcels, network, id, message.node)
  }

  prove every parcel in old parcels {
    every message in in_order {
      if message.node == recipient(parcel) { hands_over(message, parcel) }
    }
  } by {
    is_in_its_message(parcel, old parcels, message, network)
  }

  prove every parcel in old parcels { has_node(network.plan.nodes, recipient(parcel)) }

  in_order
}

proof fn is_in_its_message(
  parcel: Parcel,
  parcels: [Parcel],
  message: TickMessage,
  network: Network,
) {
  require parcels.has(parcel) and message.node == recipient(parcel)
  require message.arrived.map(each => some(each))
    == arrivals(message.node, parcels, network.bundles)
  require message.returned == returns(message.node, parcels)
  claim hands_over(message, parcel)
}

proof fn links_are_the_open_ones(message: TickMessage, network: Network) {
  require message.tick == network.now and message.links == links_of(message.node, network.open)
  claim has_open_links(message, network.plan)

  prove every link: Link {
    message.links.has(link) == any contact in network.open {
      can_talk(contact, message.node, link.to, message.tick) and contact.delay == link.delay
    }
  }
}

proof fn is_due_once(parcels: [Parcel], network: Network, id: Name, node: Name) {
  require are_due(parcels, network) and network.bundles.has(id)
  claim parcels.count(each => each.id == id and recipient(each) == node)
    == times_due(id, node, network)
}

// A part of an acknowledgement that couldn't be carried out.
pub data Refused { id: Name, verb: Text, refusal: Refusal }

// These say what it means for each request that `node` made at `tick` to have been carried out.
pub spec fn Create.is_done(self, node: Name, tick: Int, network: Network) -> Bool {
  network.bundles.get(@id) is some(bundle)
    and bundle.source == node
    and bundle.destination == @destination
    and bundle.created == tick
}

pub spec fn Send.is_done(self, node: Name, tick: Int, network: Network) -> Bool {
  bundle = network.bundles.get(@id) else return false
  due = @due(node, tick, network.plan)
  parcel = @parcel(node, tick, network.plan)
  (due <= network.now or (due <= Int.max_value() and due_at(network.parcels, due).has(parcel)))
    and (parcel.is_returned or any hop in bundle.hops {
      hop.from == node and hop.to == @to and hop.sent == tick and hop.arrives == due
    })
}

pub spec fn Drop.is_done(self, node: Name, tick: Int, network: Network) -> Bool {
  network.bundles.get(@id) is some(bundle)
    and ends_at(bundle, node)
    and bundle.drop is some(drop)
    and drop.tick == tick
    and drop.reason == @reason
}

// A bundle is due at the neighbor the link's delay later, or else back at `node` at the next tick.
pub spec fn Send.due(self, node: Name, tick: Int, plan: Plan) -> Int {
  tick + (plan.delay(node, @to, tick) else 1)
}

pub spec fn Send.parcel(self, node: Name, tick: Int, plan: Plan) -> Parcel {
  is_returned = plan.delay(node, @to, tick) is none
  Parcel { id: @id, from: node, to: @to, payload: @payload, is_returned }
}

pub spec fn Create.refused(self) -> Refused {
  Refused { id: @id, verb: "create", refusal: :id_taken }
}

pub spec fn Send.refused(self) -> Refused { Refused { id: @id, verb: "send", refusal: :not_held } }
pub spec fn Drop.refused(self) -> Refused { Refused { id: @id, verb: "drop", refusal: :not_held } }

// Does what `node` asked. A part that's refused doesn't hold up the rest, so every bundle that the
// node created is still in the report.
pub fn Ack.apply(self, node: Name, edit network: Network) -> List<Refused> {
  proved require has_node(network.plan.nodes, node)
  claim network.now == old network.now and loses_nothing(old network, network)

  // Each request is carried out, or else listed as refused.
  claim every create in @create {
    create.is_done(node, network.now, network) or result.has(create.refused())
  }

  claim every send in @send {
    send.is_done(node, network.now, network) or result.has(send.refused())
  }

  claim every drop in @drop {
    drop.is_done(node, network.now, network) or result.has(drop.refused())
  }

  // The network gets the requests and nothing else, in order: creates, then sends, then drops.
  claim before Network.create(_, source, id, destination) {
    source == node and @create.get(Network.create.calls.size) == Create { id, destination }
  }

  claim before Network.send(_, from, id, to, payload) {
    from == node
      and @send.get(Network.send.calls.size) == Send { id, to, payload }
      and Network.create.calls.size == @create.size
  }

  claim before Network.drop(_, holder, id, reason) {
    holder == node
      and @drop.get(Network.drop.calls.size) == Drop { id, reason }
      and Network.send.calls.size == @send.size
      and Network.create.calls.size == @create.size
  }

  claim Network.create.calls.size == @create.size
    and Network.send.calls.size == @send.size
    and Network.drop.calls.size == @drop.size

  // Something is listed as refused just when the network refused something.
  claim result.is_empty()
    == (Network.create never failed and Network.send never failed and Network.drop never failed)

  // Whatever a node says, it can't touch a bundle that it doesn't have.
  claim every id, bundle in old network.bundles {
    may_use(node, bundle, network.now) or network.bundles.get(id) == bundle
  }

  var refused = List<Refused>()
  for at, Create { id, destination } in @create {
    invariant every create in @create[..at] {
      create.is_done(node, network.now, network) or refused.has(create.refused())
    }

    network.create(node, id, destination) catch refusal {
      refused.push(Refused { id, verb: "create", refusal })
    }
  }

  spec created = network
  for at, Send { id, to, payload } in @send {
    invariant loses_nothing(created, network) and network.now == created.now
    invariant every create in @create {
      create.is_done(node, network.now, network) or refused.has(create.refused())
    }

    invariant every send in @send[..at] {
      send.is_done(node, network.now, network) or refused.has(send.refused())
    }

    spec before = network
    network.send(node, id, to, payload) catch refusal {
      refused.push(Refused { id, verb: "send", refusal })
    }

    prove loses_nothing(before, network)
    prove @send[at].is_done(node, network.now, network) or refused.has(@send[at].refused())
  }

  spec sent = network
  for at, Drop { id, reason } in @drop {
    invariant loses_nothing(sent, network) and network.now == sent.now
    invariant every create in @create {
      create.is_done(node, network.now, network) or refused.has(create.refused())
    }

    invariant every drop in @drop[..at] {
      drop.is_done(node, network.now, network) or refused.has(drop.refused())
    }

    network.drop(node, id, reason) catch refusal {
      refused.push(Refused { id, verb: "drop", refusal })
    }
  }

  refused
}

pub proof fn send_stays_done(send: Send, node: Name, tick: Int, before: Network, after: Network) {
  about send.is_done(node, tick, before), loses_nothing(before, after)

  require loses_nothing(before, after)

  claim if send.is_done(node, tick, before) { send.is_done(node, tick, after) }
}
