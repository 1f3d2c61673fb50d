// Carries out what a node asked for in its acknowledgement.
part of protocol

// A part of an acknowledgement that couldn't be carried out.
pub data Refused { id: Name, verb: Text, refusal: Refusal }

// These say what it means for each request that `node` made at `tick` to have been carried out.
pub spec fn Create.is_done(self, node: Name, tick: Int, network: Network) -> Bool {
  network.bundles.get(@id) is some(bundle)
    and bundle.source == node
    and bundle.destination == @destination
    and bundle.created == tick
    and bundle.given_size == @size
}

pub spec fn Send.is_done(self, node: Name, tick: Int, network: Network) -> Bool {
  bundle = network.bundles.get(@id) else return false
  due = @due(node, tick, network)
  parcel = @parcel(node, tick, network)
  bundle.due > tick
    and (not parcel.is_full or lacks_room(network, node, @to, tick, bundle.size()))
    and (due <= network.now
      or (due <= Int.max_value() and due_at(network.parcels, due).has(parcel)))
    and (parcel.is_returned or any hop in bundle.hops {
      hop.from == node and hop.to == @to and hop.sent == tick and hop.arrives == due
    })
}

pub spec fn Drop.is_done(self, node: Name, tick: Int, network: Network) -> Bool {
  network.bundles.get(@id) is some(bundle)
    and ends_at(bundle, node)
    and bundle.drop is some(drop)
    and drop.tick == tick
    and drop.reason == @reason
}

// Whether the link was open and the bundle still didn't leave. `is_done` says when that may be.
pub spec fn Send.is_full(self, node: Name, tick: Int, network: Network) -> Bool {
  network.plan.delay(node, @to, tick) is not none
    and network.bundles.get(@id) is some(bundle)
    and every hop in bundle.hops { hop.sent != tick }
}

// A bundle is due at the neighbor the link's delay later, or else back at `node` at the next tick.
pub spec fn Send.due(self, node: Name, tick: Int, network: Network) -> Int {
  tick + if @is_full(node, tick, network) { 1 } else { network.plan.delay(node, @to, tick) else 1 }
}

pub spec fn Send.parcel(self, node: Name, tick: Int, network: Network) -> Parcel {
  is_full = @is_full(node, tick, network)
  is_returned = is_full or network.plan.delay(node, @to, tick) is none
  Parcel { id: @id, from: node, to: @to, payload: @payload, is_returned, is_full }
}

pub spec fn Create.refused(self) -> Refused {
  Refused { id: @id, verb: "create", refusal: :id_taken }
}

pub spec fn Send.refused(self) -> Refused { Refused { id: @id, verb: "send", refusal: :not_held } }
pub spec fn Drop.refused(self) -> Refused { Refused { id: @id, verb: "drop", refusal: :not_held } }

// Does what `node` asked. A part that's refused doesn't hold up the rest, so every bundle that the
// node created is still in the report.
pub fn Ack.apply(self, node: Name, edit network: Network) -> List<Refused> {
  proved require has_node(network.plan.nodes, node)
  claim network.now == old network.now and loses_nothing(old network, network)

  // Each request is carried out, or else listed as refused.
  claim every create in @create {
    create.is_done(node, network.now, network) or result.has(create.refused())
  }

  claim every send in @send {
    send.is_done(node, network.now, network) or result.has(send.refused())
  }

  claim every drop in @drop {
    drop.is_done(node, network.now, network) or result.has(drop.refused())
  }

  // The network gets the requests and nothing else, in order: creates, then sends, then drops.
  claim before Network.create(_, source, id, destination, size) {
    source == node and @create.get(Network.create.calls.size) == Create { id, destination, size }
  }

  claim before Network.send(_, from, id, to, payload) {
    from == node
      and @send.get(Network.send.calls.size) == Send { id, to, payload }
      and Network.create.calls.size == @create.size
  }

  claim before Network.drop(_, holder, id, reason) {
    holder == node
      and @drop.get(Network.drop.calls.size) == Drop { id, reason }
      and Network.send.calls.size == @send.size
      and Network.create.calls.size == @create.size
  }

  claim Network.create.calls.size == @create.size
    and Network.send.calls.size == @send.size
    and Network.drop.calls.size == @drop.size

  // Something is listed as refused just when the network refused something.
  claim result.is_empty()
    == (Network.create never failed and Network.send never failed and Network.drop never failed)

  // Whatever a node says, it can't touch a bundle that it doesn't have.
  claim every id, bundle in old network.bundles {
    may_use(node, bundle, network.now) or network.bundles.get(id) == bundle
  }

  // Nor can it change another node's load in this tick.
  claim differ_only_for(node, (old network).loads, network.loads)

  var refused = List<Refused>()
  for at, Create { id, destination, size } in @create {
    invariant differ_only_for(node, (old network).loads, network.loads)
    invariant every create in @create[..at] {
      create.is_done(node, network.now, network) or refused.has(create.refused())
    }

    network.create(node, id, destination, size) catch refusal {
      refused.push(Refused { id, verb: "create", refusal })
    }
  }

  spec created = network
  for at, Send { id, to, payload } in @send {
    invariant differ_only_for(node, (old network).loads, network.loads)
    invariant loses_nothing(created, network) and network.now == created.now
    invariant every create in @create {
      create.is_done(node, network.now, network) or refused.has(create.refused())
    }

    invariant every send in @send[..at] {
      send.is_done(node, network.now, network) or refused.has(send.refused())
    }

    spec before = network
    network.send(node, id, to, payload) catch refusal {
      refused.push(Refused { id, verb: "send", refusal })
    }

    prove loses_nothing(before, network)
    prove if before.bundles.get(id) is some(bundle) and may_use(node, bundle, network.now) {
      @send[at].is_done(node, network.now, network)
    } by {
      send_is_done(@send[at], node, before, network)
    }

    prove @send[at].is_done(node, network.now, network) or refused.has(@send[at].refused())
  }

  spec sent = network
  for at, Drop { id, reason } in @drop {
    invariant differ_only_for(node, (old network).loads, network.loads)
    invariant loses_nothing(sent, network) and network.now == sent.now
    invariant every create in @create {
      create.is_done(node, network.now, network) or refused.has(create.refused())
    }

    invariant every drop in @drop[..at] {
      drop.is_done(node, network.now, network) or refused.has(drop.refused())
    }

    network.drop(node, id, reason) catch refusal {
      refused.push(Refused { id, verb: "drop", refusal })
    }
  }

  refused
}
