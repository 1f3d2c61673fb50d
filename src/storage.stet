// What each node holds, and whether that fits its storage. loads.stet keeps the running totals.
part of network

// The total size of the bundles that the node holds, with those on their way back to it.
pub spec fn load_of(bundles: Map<Name, Bundle>, node: Name, now: Int) -> Int {
  bundles.values().sum(bundle => bytes_held(bundle, node, now))
}

spec fn bytes_held(bundle: Bundle, node: Name, now: Int) -> Int {
  if is_held(bundle, now) and ends_at(bundle, node) { bundle.size() } else { 0 }
}

fn add_arrivals(edit loads: Loads, parcels: [Parcel], bundles: Map<Name, Bundle>) {
  claim every node: Name { loads.current.has(node) == (old loads).current.has(node) }
  claim every node, load in loads.current {
    load == (old loads).current[node] + parcels.sum(parcel => bytes_brought(parcel, bundles, node))
  }

  for parcel in parcels {
    invariant every node: Name { loads.current.has(node) == (old loads).current.has(node) }

    // A bundle that's returned never left its sender's load.
    bundle = bundles[parcel.id]
    if not parcel.is_returned and parcel.to != bundle.destination {
      loads.add(parcel.to, bundle.size())
    }
  }
}

pub data Overload { load: i128, storage: ByteCount }

// Whether the node holds more than its storage.
pub spec fn is_overloaded(node: Node, network: Network) -> Bool {
  node.storage is some(storage) and load_of(network.bundles, node.name, network.now) > storage
}

pub fn Network.overload(self, node: Node) -> Overload? {
  proved require @plan.nodes.has(node)
  claim (result is not none) == is_overloaded(node, self)
  claim if result is some(overload) {
    overload.load == load_of(@bundles, node.name, @now) and overload.storage == node.storage
  }

  storage = try node.storage
  load = @loads.current[node.name]
  if load > storage { Overload { load, storage } } else { none }
}
