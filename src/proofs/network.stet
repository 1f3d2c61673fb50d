// Lemmas for the claims in network.stet.
part of network

// What the parcel adds to the node's load when it's handed over.
spec fn bytes_brought(parcel: Parcel, bundles: Map<Name, Bundle>, node: Name) -> Int {
  bundle = bundles.get(parcel.id) else return 0
  is_kept = not parcel.is_returned and parcel.to == node and node != bundle.destination
  if is_kept { bundle.size() } else { 0 }
}

// The node's load at `now`, if only the bundles in `parcels` had moved on to the next tick.
spec fn load_with(parcels: [Parcel], bundles: Map<Name, Bundle>, node: Name, now: Int) -> Int {
  bundles.entry_list().sum(entry => bytes_held_with(parcels, entry, node, now))
}

spec fn bytes_held_with(
  parcels: [Parcel],
  entry: MapEntry<Name, Bundle>,
  node: Name,
  now: Int,
) -> Int {
  has_moved = any parcel in parcels { parcel.id == entry.key }
  bytes_held(entry.value, node, if has_moved { now + 1 } else { now })
}

proof fn parcels_add_up(parcels: [Parcel], bundles: Map<Name, Bundle>, node: Name, now: Int) {
  require every parcel in parcels {
    parcels.count(each => each.id == parcel.id) == 1
      and bundles.get(parcel.id) is some(bundle)
      and bytes_held(bundle, node, now + 1)
        == bytes_held(bundle, node, now) + bytes_brought(parcel, bundles, node)
  }

  claim load_with(parcels, bundles, node, now)
    == load_of(bundles, node, now) + parcels.sum(parcel => bytes_brought(parcel, bundles, node))
  decreases parcels.size

  last = parcels.last() else return
  earlier = parcels[..parcels.size - 1]
  parcels_add_up(earlier, bundles, node, now)
  at = bundles.position(last.id) else return
  sum_differs_at(
    bundles.entry_list(),
    at,
    entry => bytes_held_with(earlier, entry, node, now),
    entry => bytes_held_with(parcels, entry, node, now),
  )
}

// From one tick to the next, a load grows by just what the parcels bring.
proof fn only_parcels_change_loads(network: Network, parcels: [Parcel], node: Name) {
  require network.now < Int.max_value() and parcels == due_at(network.parcels, network.now + 1)
  claim load_of(network.bundles, node, network.now + 1)
    == load_of(network.bundles, node, network.now)
      + parcels.sum(parcel => bytes_brought(parcel, network.bundles, node))

  now = network.now
  parcels_add_up(parcels, network.bundles, node, now)
  prove every id, bundle in network.bundles {
    bytes_held(bundle, node, now + 1) == bytes_held(bundle, node, now)
      or any parcel in parcels { parcel.id == id }
  }

  sum_same(
    network.bundles.entry_list(),
    entry => bytes_held_with(parcels, entry, node, now),
    entry => bytes_held(entry.value, node, now + 1),
  )
}

// Whether `bundles` is what the network's have become by sending the parcel. The lemmas about a
// send take the fields that it has changed, which aren't a Network until its claims are proved.
spec fn shows_send(bundles: Map<Name, Bundle>, before: Network, parcel: Parcel) -> Bool {
  Parcel { id, from, to, is_returned, .. } = parcel
  held = before.bundles.get(id) else return false
  sent = bundles.get(id) else return false
  may_use(from, held, before.now)
    and identical(bundles.entry_list(), map_with_entry(before.bundles.entry_list(), id, sent))
    and continues(held, sent)
    and sent.drop is none
    and sent.due > before.now
    and if is_returned {
      sent.hops == held.hops
    } else {
      sent.hops == held.hops + [Hop { from, to, sent: before.now, arrives: sent.due }]
    }
}

// The bytes that a send takes away from its node, and puts on the link.
spec fn bytes_leaving(parcel: Parcel, before: Network) -> Int {
  if not parcel.is_returned and before.bundles.get(parcel.id) is some(held) {
    held.size()
  } else {
    0
  }
}

// Only the sender's load changes, and only if the bundle leaves.
proof fn send_changes_one_load(bundles: Map<Name, Bundle>, before: Network, parcel: Parcel) {
  require shows_send(bundles, before, parcel)
  claim every node: Name {
    load_of(bundles, node, before.now)
      == load_of(before.bundles, node, before.now)
        - if node == parcel.from { bytes_leaving(parcel, before) } else { 0 }
  }

  held = before.bundles[parcel.id]
  prove every node: Name {
    bytes_held(held, node, before.now) == if node == parcel.from { held.size() } else { 0 }
  }

  prove every node: Name {
    bytes_held(bundles[parcel.id], node, before.now)
      == if node == parcel.from and parcel.is_returned { held.size() } else { 0 }
  }
}

// Only its own link carries more, and only at this tick.
proof fn send_uses_one_link(bundles: Map<Name, Bundle>, before: Network, parcel: Parcel) {
  require shows_send(bundles, before, parcel)
  claim every from: Name, to: Name, tick: Int {
    carried(bundles, from, to, tick)
      == carried(before.bundles, from, to, tick)
        + if from == parcel.from and to == parcel.to and tick == before.now {
          bytes_leaving(parcel, before)
        } else {
          0
        }
  }

  held = before.bundles[parcel.id]
  prove every hop in held.hops { hop.sent < before.now }
  prove every from: Name, to: Name, tick: Int {
    bytes_sent(bundles[parcel.id], from, to, tick)
      == bytes_sent(held, from, to, tick)
        + if from == parcel.from and to == parcel.to and tick == before.now {
          bytes_leaving(parcel, before)
        } else {
          0
        }
  }
}

// A bundle that a node may send is in no parcel, so the send puts it in just one.
proof fn is_in_no_parcel(network: Network, id: Name, tick: Tick) {
  require network.bundles.get(id) is some(bundle) and bundle.due <= network.now
  claim due_at(network.parcels, tick).count(parcel => parcel.id == id) == 0
}
