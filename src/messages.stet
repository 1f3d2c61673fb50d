// What each node is told at a tick.
part of protocol

// Whether the message lists each link that's open for its node, with its delay and rate, and no
// other.
pub spec fn has_open_links(message: TickMessage, plan: Plan) -> Bool {
  every link: Link {
    message.links.has(link)
      == (plan.delay(message.node, link.to, message.tick) == link.delay
        and plan.rate(message.node, link.to, message.tick) == link.rate)
  }
}

spec fn links_of(node: Name, contacts: [Contact]) -> [Link] {
  contacts.filter(contact => contact.a == node or contact.b == node).map(contact => Link {
    to: if contact.a == node { contact.b } else { contact.a },
    delay: contact.delay,
    rate: contact.rate,
  })
}

spec fn arrival(parcel: Parcel, bundles: Map<Name, Bundle>) -> Arrival? {
  Parcel { id, from, payload, .. } = parcel
  bundle = try bundles.get(id)
  Arrival {
    id,
    source: bundle.source,
    destination: bundle.destination,
    from,
    payload,
    size: bundle.given_size,
  }
}

spec fn arrivals(node: Name, parcels: [Parcel], bundles: Map<Name, Bundle>) -> [Arrival?] {
  parcels
    .filter(parcel => not parcel.is_returned and parcel.to == node)
    .map(parcel => arrival(parcel, bundles))
}

spec fn returns(node: Name, parcels: [Parcel]) -> [Return] {
  parcels.filter(parcel => parcel.is_returned and parcel.from == node).map(parcel => Return {
    id: parcel.id,
    to: parcel.to,
    payload: parcel.payload,
    is_full: parcel.is_full,
  })
}

// How many times the message hands over the bundle.
spec fn mentions(message: TickMessage, id: Name) -> Int {
  message.arrived.count(each => each.id == id) + message.returned.count(each => each.id == id)
}

spec fn times_due(id: Name, node: Name, network: Network) -> Int {
  Int(
    network.bundles.get(id) is some(bundle) and bundle.due == network.now and ends_at(bundle, node)
  )
}

// Whether the message is for the parcel's recipient, and has the parcel with its payload.
pub spec fn hands_over(message: TickMessage, parcel: Parcel) -> Bool {
  Parcel { id, from, to, payload, is_returned, is_full } = parcel
  if is_returned {
    message.node == from and message.returned.has(Return { id, to, payload, is_full })
  } else {
    message.node == to and any each in message.arrived {
      each.id == id and each.from == from and each.payload == payload
    }
  }
}

// What to tell each node at the network's current tick, when `parcels` are due.
pub fn tick_messages(network: Network, take parcels: List<Parcel>) -> List<TickMessage> {
  proved require are_due(parcels, network)

  // Each node has one message, in the plan's order.
  claim result.size == network.plan.nodes.size
  claim every at, message in result {
    message.tick == network.now
      and message.node == network.plan.nodes[at].name
      and message.storage == network.plan.nodes[at].storage
  }

  claim every message in result { has_open_links(message, network.plan) }

  // A node that's offline has no links, and is in no other node's.
  claim every message in result {
    every link in message.links {
      are_online(network.plan.outages, message.node, link.to, network.now)
    }
  }

  // A message has the parcels for its node, unchanged and in order.
  claim every message in result {
    message.arrived.map(each => some(each)) == arrivals(message.node, parcels, network.bundles)
      and message.returned == returns(message.node, parcels)
  }

  claim every parcel in parcels {
    any message in result { hands_over(message, parcel) }
  }

  // A bundle that's due is handed to the node that it was bound for, once, and to no other.
  claim every message in result {
    every id, _ in network.bundles {
      mentions(message, id) == times_due(id, message.node, network)
    }
  }

  var messages = Map.of(
    network.plan.nodes,
    node => (node.name, TickMessage { tick: network.now, node: node.name, storage: node.storage }),
  )
  spec blank = messages
  for at, contact in network.open {
    invariant messages.keys() == blank.keys()
    invariant every node, message in messages {
      message == TickMessage {
        tick: network.now,
        node,
        storage: blank[node].storage,
        links: message.links,
      } and message.links == links_of(node, network.open[..at])
    }

    messages[contact.a].links.push(Link { to: contact.b, delay: contact.delay, rate: contact.rate })
    messages[contact.b].links.push(Link { to: contact.a, delay: contact.delay, rate: contact.rate })
  }

  for at, parcel in take parcels {
    invariant messages.keys() == blank.keys()
    invariant every node, message in messages {
      message.tick == network.now
        and message.node == node
        and message.storage == blank[node].storage
        and message.links == links_of(node, network.open)
    }

    invariant every node, message in messages {
      message.arrived.map(each => some(each))
        == arrivals(node, (old parcels)[..at], network.bundles)
    }

    invariant every node, message in messages {
      message.returned == returns(node, (old parcels)[..at])
    }

    invariant every node, message in messages {
      every id: Name {
        mentions(message, id)
          == (old parcels)[..at].count(each => each.id == id and recipient(each) == node)
      }
    }

    Parcel { id, from, to, payload, is_returned, is_full } = take parcel
    if is_returned {
      messages[from].returned.push(Return { id, to, payload, is_full })
    } else {
      bundle = network.bundles[id]
      messages[to].arrived.push(Arrival {
        id,
        source: bundle.source,
        destination: bundle.destination,
        from,
        payload,
        size: bundle.given_size,
      })
    }
  }

  in_order = messages.values()
  prove every message in in_order { has_open_links(message, network.plan) } by {
    links_are_the_open_ones(message, network)
  }

  prove every message in in_order {
    every id, _ in network.bundles {
      mentions(message, id) == times_due(id, message.node, network)
    }
  } by {
    is_due_once(old parcels, network, id, message.node)
  }

  prove every parcel in old parcels {
    every message in in_order {
      if message.node == recipient(parcel) { hands_over(message, parcel) }
    }
  } by {
    is_in_its_message(parcel, old parcels, message, network)
  }

  prove every parcel in old parcels { has_node(network.plan.nodes, recipient(parcel)) }

  in_order
}
