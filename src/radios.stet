// Follows which nodes are offline as the clock runs. A plan may have many outages, so a tick only
// looks at those that begin at it.
import ./plan { Name, Outage, Tick, is_offline }

pub type Radios {
  pub readonly outages: List<Outage>,
  pub readonly now: Tick,
  beginning: Map<Tick, List<Outage>>,  // By their first tick.
  off_until: Map<Name, Tick>,          // The latest end of a node's outages that have begun.
}
  claim every tick: Tick { lists_beginning(at_tick(@beginning, tick), @outages, tick) }
  claim has_latest_ends(@off_until, @outages, @now)

spec fn lists_beginning(listed: [Outage], outages: [Outage], tick: Int) -> Bool {
  every outage in listed { outage.first == tick and outages.has(outage) }
    and every outage in outages { outage.first != tick or listed.has(outage) }
}

spec fn has_latest_ends(off_until: Map<Name, Tick>, outages: [Outage], now: Int) -> Bool {
  every outage in outages {
    outage.first > now or (off_until.get(outage.node) is some(last) and last >= outage.last)
  }
    and every node, last in off_until {
      any outage in outages {
        outage.node == node and outage.first <= now and outage.last == last
      }
    }
}

pub fn Radios.new(take outages: List<Outage>) -> Radios {
  claim result.outages == old outages and result.now == 0

  beginning = outages.group_by(outage => outage.first)
  var off_until = Map<Name, Tick>()
  switch_off(edit off_until, at_tick(beginning, 0))
  Radios { outages, now: 0, beginning, off_until }
}

pub fn Radios.advance(edit self) {
  claim @outages == old @outages and @now == old @now + 1

  @now += 1
  switch_off(edit @off_until, at_tick(@beginning, @now))
}

pub fn Radios.is_off(self, node: Name) -> Bool {
  claim result == is_offline(@outages, node, @now)

  @off_until.get(node) is some(last) and last >= @now
}

fn at_tick(beginning: Map<Tick, List<Outage>>, tick: Tick) -> [Outage] {
  if beginning.get(tick) is some(outages) { outages } else { [] }
}

// Whether `after` has each node's latest end, of those in `before` and those of `outages`.
spec fn extends(before: Map<Name, Tick>, after: Map<Name, Tick>, outages: [Outage]) -> Bool {
  every node, last in before { after.get(node) is some(later) and later >= last }
    and every outage in outages { after.get(outage.node) is some(last) and last >= outage.last }
    and every node, last in after {
      before.get(node) == last
        or any outage in outages { outage.node == node and outage.last == last }
    }
}

fn switch_off(edit off_until: Map<Name, Tick>, outages: [Outage]) {
  claim extends(old off_until, off_until, outages)

  for Outage { node, last, .. } in outages {
    // A short outage doesn't end a longer one that it's inside.
    off_until[node] = max(last, off_until.get(node) else last)
  }
}
