// One bundle's route and fate. It's a part of the network so that nothing else can change one.
part of network

// One crossing of a link.
pub data Hop { from: Name, to: Name, sent: Tick, arrives: Tick }

pub data DropRecord { tick: Tick, reason: Text }

pub type Bundle {
  pub readonly source: Name,
  pub readonly destination: Name,
  pub readonly created: Tick,
  pub readonly given_size: ByteCount? = none,  // Nodes are only told a size that the create gave.
  pub readonly hops: List<Hop> = [],
  pub readonly due: Tick,  // Until this tick, it's on a link or on its way back to its sender.
  pub readonly return_count: Int = 0,  // How often it was sent over a closed or full link.
  pub readonly drop: DropRecord? = none,
}
  // It's never in two places: each hop leaves from where the one before arrived, and no earlier.
  claim if @hops.first() is some(hop) { hop.from == @source }
  claim every i in 1..@hops.size { @hops[i].from == @hops[i - 1].to }
  claim every i, hop in @hops {
    every earlier in 0..i { @hops[earlier].arrives <= hop.sent }
  }
  claim @created <= @due and every hop in @hops { @created <= hop.sent < hop.arrives <= @due }

  // Once it's on a link to its destination, it isn't sent again or dropped.
  claim every i, hop in @hops {
    if hop.to == @destination {
      i == @hops.size - 1 and @drop is none and hop.arrives == @due
    }
  }

pub fn Bundle.size(self) -> ByteCount { @given_size else 1 }

// These three say from the whole route what the code works out from its last hop. They don't call
// Bundle's methods, so that they check them.
pub spec fn is_delivered_at(bundle: Bundle, tick: Int) -> Bool {
  any hop in bundle.hops { hop.to == bundle.destination and hop.arrives == tick }
}

pub spec fn is_held(bundle: Bundle, now: Int) -> Bool {
  bundle.drop is none
    and every hop in bundle.hops { hop.arrives <= now and hop.to != bundle.destination }
}

pub spec fn ends_at(bundle: Bundle, node: Name) -> Bool {
  ([bundle.source] + bundle.hops.map(hop => hop.to))[bundle.hops.size] == node
}

// Whether `node` has the bundle itself, and isn't waiting to get it back.
pub spec fn may_use(node: Name, bundle: Bundle, now: Int) -> Bool {
  is_held(bundle, now) and ends_at(bundle, node) and bundle.due <= now
}

// Whether `after` is the same bundle as `before`, with nothing that has happened to it undone.
pub spec fn continues(before: Bundle, after: Bundle) -> Bool {
  after.source == before.source
    and after.destination == before.destination
    and after.created == before.created
    and after.given_size == before.given_size
    and before.hops.is_prefix_of(after.hops)
    and before.due <= after.due
    and every at, hop in after.hops { at < before.hops.size or hop.sent >= before.due }
    and (before.drop is none or after == before)
}

// The node that the bundle is at, or is on its way to.
pub fn Bundle.node(self) -> Name {
  claim ends_at(self, result)

  if @hops.last() is some(hop) { hop.to } else { @source }
}

pub type Fate = delivered(Tick) | held(Name) | dropped(Name, DropRecord) | on_link(Hop)

// What has become of the bundle by `now`. One that's being returned counts as its sender's.
pub fn Bundle.fate(self, now: Tick) -> Fate {
  claim match result {
    :delivered(tick) => is_delivered_at(self, tick) and tick <= now
    :held(node) => is_held(self, now) and ends_at(self, node)
    :dropped(node, drop) => @drop == drop and ends_at(self, node)
    :on_link(hop) => @drop is none and @hops.last() == hop and hop.arrives > now
  }

  if @drop is some(drop) { return :dropped(@node(), drop) }
  hop = @hops.last() else return :held(@source)
  if hop.arrives > now { return :on_link(hop) }
  if hop.to == @destination { :delivered(hop.arrives) } else { :held(hop.to) }
}

// Whether `node` may send or drop the bundle at `now`.
pub fn Bundle.is_in_hand(self, node: Name, now: Tick) -> Bool {
  claim result == may_use(node, self, now)

  @due <= now and @fate(now) == :held(node)
}

// A bundle that has been delivered stays delivered, at the same tick and by the same route.
pub proof fn delivery_is_final(before: Bundle, after: Bundle, tick: Tick, now: Tick) {
  require continues(before, after) and is_delivered_at(before, tick) and tick <= now
  claim after.hops == before.hops and after.fate(now) == :delivered(tick)
}
