// Keeps a running total of what each node with storage holds, so that a tick needn't look at every
// bundle. The total may be too large for an Int, since nothing is refused for lack of room.
import ./plan { Name, Node, Tick }

// A node's highest load at the end of a tick, and the first tick with that load.
pub data Peak { load: i128 = 0, tick: Tick = 0 }

pub type Loads {
  pub readonly current: Map<Name, i128>,
  earlier_peaks: Map<Name, Peak>,  // These leave out the current tick.
}

pub fn Loads.new(nodes: [Node]) -> Loads {
  claim every node in nodes { node.storage is none or result.current.has(node.name) }
  claim every _, load in result.current { load == 0 }

  limited = nodes.filter(node => node.storage is not none)
  Loads { current: Map.of(limited, node => (node.name, i128(0))), earlier_peaks: Map() }
}

pub spec fn differ_only_for(node: Name, before: Loads, after: Loads) -> Bool {
  every other: Name {
    other == node or after.current.get(other) == before.current.get(other)
  }
}

// `bytes` is negative for a bundle that leaves. A node without storage isn't followed.
pub fn Loads.add(edit self, node: Name, bytes: Int) {
  claim every name: Name { @current.has(name) == (old @current).has(name) }
  claim every name, load in @current {
    load == (old @current)[name] + if name == node { bytes } else { 0 }
  }

  if edit @current.get(node) is some(load) { load += bytes }
}

// The peak of a node with storage, if the current tick were to end here.
pub fn Loads.peak(self, node: Name, now: Tick) -> Peak {
  earlier = @earlier_peaks.get(node) else Peak {}
  load = @current[node]
  if load > earlier.load { Peak { load, tick: now } } else { earlier }
}

pub fn Loads.end_tick(edit self, now: Tick) {
  claim identical(@current, old @current)

  for node, _ in @current { @earlier_peaks[node] = @peak(node, now) }
}
