// The virtual clock, the links that are open, and where every bundle is.
import ./plan { Contact, Name, Tick }

// One crossing of a link.
pub data Hop { from: Name, to: Name, sent: Tick, arrives: Tick }

pub data Drop { tick: Tick, reason: Text }

pub data Bundle {
  source: Name,
  destination: Name,
  created: Tick,
  hops: List<Hop> = [],
  due: Tick,              // Until this tick, it's on a link or on its way back to its sender.
  return_count: Int = 0,  // How often it was sent over a closed link.
  drop: Drop? = none,
}

// The node that the bundle is at, or is on its way to.
pub fn Bundle.node(self) -> Name {
  if @hops.last() is some(hop) { hop.to } else { @source }
}

pub type Fate = delivered(Tick) | held(Name) | dropped(Name, Drop) | on_link(Hop)

// What has become of the bundle by `now`. One that's being returned counts as its sender's.
pub fn Bundle.fate(self, now: Tick) -> Fate {
  if @drop is some(drop) { return :dropped(@node(), drop) }
  hop = @hops.last() else return :held(@source)
  if hop.arrives > now { return :on_link(hop) }
  if hop.to == @destination { :delivered(hop.arrives) } else { :held(hop.to) }
}

// Whether `node` may send or drop the bundle at `now`.
pub fn Bundle.is_in_hand(self, node: Name, now: Tick) -> Bool {
  @due <= now and @fate(now) == :held(node)
}

// A bundle as it was sent. It's handed to `to`, or back to `from` if the link was closed.
pub data Parcel { id: Name, from: Name, to: Name, payload: Text, is_returned: Bool }

// Why a node can't do what it asked with a bundle.
pub type Refusal = id_taken | not_held

pub type Network {
  pub readonly contacts: List<Contact>,
  pub readonly now: Tick,
  pub readonly open: List<Contact>,
  pub readonly bundles: Map<Name, Bundle>,  // In the order they were created. None is ever removed.
  pub readonly parcels: Map<Tick, List<Parcel>>,  // By the tick at which they're handed over.
}

pub fn Network.new(take contacts: List<Contact>) -> Network {
  open = contacts.filter(contact => contact.is_open(0))
  Network { contacts, now: 0, open, bundles: Map(), parcels: Map() }
}

// Moves the clock on by one tick, and returns the parcels that are due then, oldest first.
pub fn Network.advance(edit self) -> List<Parcel> {
  @now += 1
  @open = @contacts.filter(contact => contact.is_open(@now))
  @parcels.swap_remove(@now) else []
}

pub fn Network.create(edit self, source: Name, id: Name, destination: Name) {
  if @bundles.has(id) { fail Refusal.id_taken }
  @bundles[id] = Bundle { source, destination, created: @now, due: @now }
}

// Puts the bundle on the link to `to`. If that's closed, `from` gets it back at the next tick.
pub fn Network.send(edit self, from: Name, id: Name, to: Name, payload: Str) {
  edit bundle = @bundles.get(id) else fail Refusal.not_held
  if not bundle.is_in_hand(from, @now) { fail Refusal.not_held }

  link = @open.first_where(contact => contact.joins(from, to))
  if link is some(contact) {
    bundle.due = @now + contact.delay
    bundle.hops.push(Hop { from, to, sent: @now, arrives: bundle.due })
  } else {
    bundle.due = @now + 1
    bundle.return_count += 1
  }

  parcel = Parcel { id, from, to, payload, is_returned: link is none }
  @parcels.get_or_insert(bundle.due, []).push(parcel)
}

pub fn Network.drop(edit self, node: Name, id: Name, reason: Str) {
  edit bundle = @bundles.get(id) else fail Refusal.not_held
  if not bundle.is_in_hand(node, @now) { fail Refusal.not_held }
  bundle.drop = Drop { tick: @now, reason }
}
