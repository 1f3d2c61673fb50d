// Follows which nodes are offline as the clock runs. A plan may have many outages, so a tick only
// looks at those that begin at it.
import ./plan { Name, Outage, Tick }

pub type Radios {
  now: Tick,
  beginning: Map<Tick, List<Outage>>,  // By their first tick.
  off_until: Map<Name, Tick>,          // The latest end of a node's outages that have begun.
}

pub fn Radios.new(outages: [Outage]) -> Radios {
  beginning = outages.group_by(outage => outage.first)
  var off_until = Map<Name, Tick>()
  switch_off(edit off_until, at_tick(beginning, 0))
  Radios { now: 0, beginning, off_until }
}

pub fn Radios.advance(edit self) {
  @now += 1
  switch_off(edit @off_until, at_tick(@beginning, @now))
}

pub fn Radios.is_off(self, node: Name) -> Bool {
  @off_until.get(node) is some(last) and last >= @now
}

fn at_tick(beginning: Map<Tick, List<Outage>>, tick: Tick) -> [Outage] {
  if beginning.get(tick) is some(outages) { outages } else { [] }
}

fn switch_off(edit off_until: Map<Name, Tick>, outages: [Outage]) {
  for Outage { node, last, .. } in outages {
    // A short outage doesn't end a longer one that it's inside.
    off_until[node] = max(last, off_until.get(node) else last)
  }
}
