// Lemmas for the claims in network.stet.
part of network

// What the parcel adds to the node's load when it's handed over.
spec fn bytes_brought(parcel: Parcel, bundles: Map<Name, Bundle>, node: Name) -> Int {
  bundle = bundles.get(parcel.id) else return 0
  is_kept = not parcel.is_returned and parcel.to == node and node != bundle.destination
  if is_kept { bundle.size() } else { 0 }
}

// The node's load at `now`, if only the bundles in `parcels` had moved on to the next tick.
spec fn load_with(parcels: [Parcel], bundles: Map<Name, Bundle>, node: Name, now: Int) -> Int {
  bundles.entry_list().sum(entry => bytes_held_with(parcels, entry, node, now))
}

spec fn bytes_held_with(
  parcels: [Parcel],
  entry: MapEntry<Name, Bundle>,
  node: Name,
  now: Int,
) -> Int {
  has_moved = any parcel in parcels { parcel.id == entry.key }
  bytes_held(entry.value, node, if has_moved { now + 1 } else { now })
}

proof fn parcels_add_up(parcels: [Parcel], bundles: Map<Name, Bundle>, node: Name, now: Int) {
  require every parcel in parcels {
    parcels.count(each => each.id == parcel.id) == 1
      and bundles.get(parcel.id) is some(bundle)
      and bytes_held(bundle, node, now + 1)
        == bytes_held(bundle, node, now) + bytes_brought(parcel, bundles, node)
  }

  claim load_with(parcels, bundles, node, now)
    == load_of(bundles, node, now) + parcels.sum(parcel => bytes_brought(parcel, bundles, node))
  decreases parcels.size

  last = parcels.last() else return
  earlier = parcels[..parcels.size - 1]
  parcels_add_up(earlier, bundles, node, now)
  at = bundles.position(last.id) else return
  sum_differs_at(
    bundles.entry_list(),
    at,
    entry => bytes_held_with(earlier, entry, node, now),
    entry => bytes_held_with(parcels, entry, node, now),
  )
}

// From one tick to the next, a load grows by just what the parcels bring.
proof fn only_parcels_change_loads(network: Network, parcels: [Parcel], node: Name) {
  require network.now < Int.max_value() and parcels == due_at(network.parcels, network.now + 1)
  claim load_of(network.bundles, node, network.now + 1)
    == load_of(network.bundles, node, network.now)
      + parcels.sum(parcel => bytes_brought(parcel, network.bundles, node))

  now = network.now
  parcels_add_up(parcels, network.bundles, node, now)
  prove every id, bundle in network.bundles {
    bytes_held(bundle, node, now + 1) == bytes_held(bundle, node, now)
      or any parcel in parcels { parcel.id == id }
  }

  sum_same(
    network.bundles.entry_list(),
    entry => bytes_held_with(parcels, entry, node, now),
    entry => bytes_held(entry.value, node, now + 1),
  )
}
