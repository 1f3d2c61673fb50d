// Keeps a running total of what each node with storage holds, so that a tick needn't look at every
// bundle. The total may be too large for an Int, since nothing is refused for lack of room.
import ./plan { Name, Node }

pub type Loads { pub readonly current: Map<Name, i128> }

pub fn Loads.new(nodes: [Node]) -> Loads {
  claim every node in nodes { node.storage is none or result.current.has(node.name) }
  claim every _, load in result.current { load == 0 }

  limited = nodes.filter(node => node.storage is not none)
  Loads { current: Map.of(limited, node => (node.name, i128(0))) }
}

// `bytes` is negative for a bundle that leaves. A node without storage isn't followed.
pub fn Loads.add(edit self, node: Name, bytes: Int) {
  if edit @current.get(node) is some(load) { load += bytes }
}
