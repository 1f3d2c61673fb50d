// The virtual clock, the links that are open, and where every bundle is.
part proofs/network

import ./loads { Loads, differ_only_for }
import ./plan {
  ByteCount, Contact, Name, Node, Outage, Plan, Tick, are_online, can_talk, has_node, is_offline,
  none_overlap,
}
import ./radios { Radios }
import ./timetable { Timetable }
import ./traffic { Traffic }

// One crossing of a link.
pub data Hop { from: Name, to: Name, sent: Tick, arrives: Tick }

pub data DropRecord { tick: Tick, reason: Text }

pub type Bundle {
  pub readonly source: Name,
  pub readonly destination: Name,
  pub readonly created: Tick,
  pub readonly given_size: ByteCount? = none,  // Nodes are only told a size that the create gave.
  pub readonly hops: List<Hop> = [],
  pub readonly due: Tick,  // Until this tick, it's on a link or on its way back to its sender.
  pub readonly return_count: Int = 0,  // How often it was sent over a closed or full link.
  pub readonly drop: DropRecord? = none,
}
  // It's never in two places: each hop leaves from where the one before arrived, and no earlier.
  claim if @hops.first() is some(hop) { hop.from == @source }
  claim every i in 1..@hops.size { @hops[i].from == @hops[i - 1].to }
  claim every i, hop in @hops {
    every earlier in 0..i { @hops[earlier].arrives <= hop.sent }
  }
  claim @created <= @due and every hop in @hops { @created <= hop.sent < hop.arrives <= @due }

  // Once it's on a link to its destination, it isn't sent again or dropped.
  claim every i, hop in @hops {
    if hop.to == @destination {
      i == @hops.size - 1 and @drop is none and hop.arrives == @due
    }
  }

pub fn Bundle.size(self) -> ByteCount { @given_size else 1 }

// These three say from the whole route what the code works out from its last hop. They don't call
// Bundle's methods, so that they check them.
pub spec fn is_delivered_at(bundle: Bundle, tick: Int) -> Bool {
  any hop in bundle.hops { hop.to == bundle.destination and hop.arrives == tick }
}

pub spec fn is_held(bundle: Bundle, now: Int) -> Bool {
  bundle.drop is none
    and every hop in bundle.hops { hop.arrives <= now and hop.to != bundle.destination }
}

pub spec fn ends_at(bundle: Bundle, node: Name) -> Bool {
  ([bundle.source] + bundle.hops.map(hop => hop.to))[bundle.hops.size] == node
}

// Whether `node` has the bundle itself, and isn't waiting to get it back.
pub spec fn may_use(node: Name, bundle: Bundle, now: Int) -> Bool {
  is_held(bundle, now) and ends_at(bundle, node) and bundle.due <= now
}

// Whether `after` is the same bundle as `before`, with nothing that has happened to it undone.
pub spec fn continues(before: Bundle, after: Bundle) -> Bool {
  after.source == before.source
    and after.destination == before.destination
    and after.created == before.created
    and after.given_size == before.given_size
    and before.hops.is_prefix_of(after.hops)
    and before.due <= after.due
    and every at, hop in after.hops { at < before.hops.size or hop.sent >= before.due }
    and (before.drop is none or after == before)
}

// The node that the bundle is at, or is on its way to.
pub fn Bundle.node(self) -> Name {
  claim ends_at(self, result)

  if @hops.last() is some(hop) { hop.to } else { @source }
}

pub type Fate = delivered(Tick) | held(Name) | dropped(Name, DropRecord) | on_link(Hop)

// What has become of the bundle by `now`. One that's being returned counts as its sender's.
pub fn Bundle.fate(self, now: Tick) -> Fate {
  claim match result {
    :delivered(tick) => is_delivered_at(self, tick) and tick <= now
    :held(node) => is_held(self, now) and ends_at(self, node)
    :dropped(node, drop) => @drop == drop and ends_at(self, node)
    :on_link(hop) => @drop is none and @hops.last() == hop and hop.arrives > now
  }

  if @drop is some(drop) { return :dropped(@node(), drop) }
  hop = @hops.last() else return :held(@source)
  if hop.arrives > now { return :on_link(hop) }
  if hop.to == @destination { :delivered(hop.arrives) } else { :held(hop.to) }
}

// Whether `node` may send or drop the bundle at `now`.
pub fn Bundle.is_in_hand(self, node: Name, now: Tick) -> Bool {
  claim result == may_use(node, self, now)

  @due <= now and @fate(now) == :held(node)
}

// A bundle as it was sent. It's handed to `to`, or back to `from` if the link was closed or full.
pub data Parcel {
  id: Name,
  from: Name,
  to: Name,
  payload: Text,
  is_returned: Bool,
  is_full: Bool = false,
}

pub spec fn recipient(parcel: Parcel) -> Name {
  if parcel.is_returned { parcel.from } else { parcel.to }
}

spec fn links_at(contacts: [Contact], outages: [Outage], tick: Tick) -> [Contact] {
  contacts
    .filter(contact => contact.is_open(tick))
    .filter(contact => are_online(outages, contact.a, contact.b, tick))
}

spec fn follows_plan(hop: Hop, plan: Plan) -> Bool {
  plan.delay(hop.from, hop.to, hop.sent) is some(delay) and hop.arrives == hop.sent + delay
}

// The bytes that were put on the link from one node to another at `tick`, going by the routes.
pub spec fn carried(bundles: Map<Name, Bundle>, from: Name, to: Name, tick: Int) -> Int {
  bundles.values().sum(bundle => bytes_sent(bundle, from, to, tick))
}

spec fn bytes_sent(bundle: Bundle, from: Name, to: Name, tick: Int) -> Int {
  was_put_on = any hop in bundle.hops { hop.from == from and hop.to == to and hop.sent == tick }
  if was_put_on { bundle.size() } else { 0 }
}

// Whether `size` more bytes would take the link over its rate at `tick`.
pub spec fn lacks_room(network: Network, from: Name, to: Name, tick: Int, size: Int) -> Bool {
  network.plan.rate(from, to, tick) is some(rate)
    and carried(network.bundles, from, to, tick) + size > rate
}

// The total size of the bundles that the node holds, with those on their way back to it.
pub spec fn load_of(bundles: Map<Name, Bundle>, node: Name, now: Int) -> Int {
  bundles.values().sum(bundle => bytes_held(bundle, node, now))
}

spec fn bytes_held(bundle: Bundle, node: Name, now: Int) -> Int {
  if is_held(bundle, now) and ends_at(bundle, node) { bundle.size() } else { 0 }
}

pub spec fn due_at(parcels: Map<Tick, List<Parcel>>, tick: Tick) -> [Parcel] {
  if parcels.get(tick) is some(due) { due } else { [] }
}

// Why a node can't do what it asked with a bundle.
pub type Refusal = id_taken | not_held

pub type Network {
  pub readonly plan: Plan,
  pub readonly now: Tick,
  pub readonly open: List<Contact>,  // The open contacts whose nodes are both online.
  pub readonly bundles: Map<Name, Bundle>,  // In the order they were created. None is ever removed.
  pub readonly parcels: Map<Tick, List<Parcel>>,  // By the tick at which they're handed over.
  pub readonly traffic: Traffic,
  pub readonly loads: Loads,
  timetable: Timetable,
  radios: Radios,
}
  claim @timetable.contacts == @plan.contacts and @timetable.now == @now
  claim @radios.outages == @plan.outages and @radios.now == @now
  claim @open == links_at(@plan.contacts, @plan.outages, @now)

  // A bundle only crosses a contact that was open when it was sent, and takes that contact's delay.
  claim every _, bundle in @bundles {
    every hop in bundle.hops { follows_plan(hop, @plan) }
  }

  // No bundle is put on a link from or to a node that's offline.
  claim every _, bundle in @bundles {
    every hop in bundle.hops {
      every outage in @plan.outages {
        (outage.node != hop.from and outage.node != hop.to)
          or hop.sent < outage.first
          or hop.sent > outage.last
      }
    }
  }

  // No hop is in the future, and a bundle that's on a link is due when it gets to the other end.
  claim every _, bundle in @bundles {
    every hop in bundle.hops {
      hop.sent <= @now and (hop.arrives <= @now or hop.arrives == bundle.due)
    }
  }

  // No link ever carries more than its rate.
  claim every from: Name, to: Name, tick: Int {
    if @plan.rate(from, to, tick) is some(rate) { carried(@bundles, from, to, tick) <= rate }
  }

  claim every from: Name, to: Name {
    @plan.rate(from, to, @now) is none
      or @traffic.used(from, to) == carried(@bundles, from, to, @now)
  }

  // Each node with storage has its load on record.
  claim every node in @plan.nodes { node.storage is none or @loads.current.has(node.name) }
  claim every node, load in @loads.current { load == load_of(@bundles, node, @now) }

  claim every _, bundle in @bundles { has_node(@plan.nodes, bundle.node()) }

  // A bundle that no node has is in exactly one parcel, which is due at the bundle's tick.
  claim every id, bundle in @bundles {
    bundle.due <= @now or due_at(@parcels, bundle.due).count(parcel => parcel.id == id) == 1
  }

  // No parcel is overdue, or would bring a bundle to a second node or at another tick.
  claim every tick, due in @parcels {
    every parcel in due {
      tick > @now
        and @bundles.get(parcel.id) is some(bundle)
        and bundle.due == tick
        and bundle.node() == recipient(parcel)
        and bundle.drop is none
        and parcel.is_returned == is_held(bundle, @now)
    }
  }

  claim every method { loses_nothing(old self, self) }

// No bundle vanishes, changes its size or where it's from or going, loses a hop or comes back from
// a drop. A parcel stays as it is, and keeps its turn, until it's due.
pub spec fn loses_nothing(before: Network, after: Network) -> Bool {
  after.plan == before.plan
    and after.now >= before.now
    and every id, bundle in before.bundles {
      after.bundles.get(id) is some(later) and continues(bundle, later)
    }
    and every tick, due in before.parcels {
      tick <= after.now or due.is_prefix_of(due_at(after.parcels, tick))
    }
    and every from: Name, to: Name, tick: Int {
      carried(before.bundles, from, to, tick) <= carried(after.bundles, from, to, tick)
    }
}

pub fn Network.new(take plan: Plan) -> Network {
  claim result.now == 0 and result.plan == old plan and result.bundles.is_empty()

  timetable = Timetable.new(plan.contacts)
  radios = Radios.new(plan.outages)
  open = list_open_links(timetable, radios)
  traffic = Traffic.new()
  loads = Loads.new(plan.nodes)
  Network { plan, now: 0, open, bundles: Map(), parcels: Map(), traffic, loads, timetable, radios }
}

// Every open link, in the plan's order, for the nodes' messages. It's worked out once in a tick. A
// contact that an outage interrupts stays whole, so that its traffic is counted together.
fn list_open_links(timetable: Timetable, radios: Radios) -> List<Contact> {
  proved require radios.now == timetable.now
  claim result == links_at(timetable.contacts, radios.outages, radios.now)

  var open = timetable.open_contacts()
  open.retain(contact => not radios.is_off(contact.a) and not radios.is_off(contact.b))
  open
}

// One open link, for a send. Searching the list of them all would make each send slower for every
// other link that's open, so this looks it up by its pair of nodes. A pair's contacts never
// overlap, so only the latest to have opened can still be open.
fn link_between(timetable: Timetable, radios: Radios, from: Name, to: Name) -> read Contact? {
  proved require radios.now == timetable.now and none_overlap(timetable.contacts)
  claim if result is some(link) {
    timetable.contacts.has(link) and can_talk(link, from, to, timetable.now)
  }

  claim (result is not none)
    == (are_online(radios.outages, from, to, radios.now)
      and any contact in timetable.contacts { can_talk(contact, from, to, timetable.now) })

  contact = try timetable.latest_contact(from, to)
  if not contact.is_open(timetable.now) or radios.is_off(from) or radios.is_off(to) { return none }
  contact
}

// Whether `parcels` has each bundle that's due now just once, for the right node, and no other.
pub spec fn are_due(parcels: [Parcel], network: Network) -> Bool {
  every parcel in parcels {
    network.bundles.get(parcel.id) is some(bundle)
      and bundle.due == network.now
      and ends_at(bundle, recipient(parcel))
  }
    and every id, bundle in network.bundles {
      bundle.due != network.now or parcels.count(parcel => parcel.id == id) == 1
    }
}

// Moves the clock on by one tick, and returns the parcels that are due then, oldest first.
pub fn Network.advance(edit self) -> List<Parcel> {
  claim @now == old @now + 1 and identical(@bundles, old @bundles)
  claim result == due_at(old @parcels, @now) and are_due(result, self)

  @traffic.end_tick()
  @loads.end_tick(@now)
  @now += 1
  @timetable.advance()
  @radios.advance()
  @open = list_open_links(@timetable, @radios)
  due = @parcels.swap_remove(@now) else []
  add_arrivals(edit @loads, due, @bundles)
  prove every node, load in @loads.current { load == load_of(@bundles, node, @now) } by {
    only_parcels_change_loads(old self, due, node)
  }

  due
}

fn add_arrivals(edit loads: Loads, parcels: [Parcel], bundles: Map<Name, Bundle>) {
  claim every node: Name { loads.current.has(node) == (old loads).current.has(node) }
  claim every node, load in loads.current {
    load == (old loads).current[node] + parcels.sum(parcel => bytes_brought(parcel, bundles, node))
  }

  for parcel in parcels {
    invariant every node: Name { loads.current.has(node) == (old loads).current.has(node) }

    // A bundle that's returned never left its sender's load.
    bundle = bundles[parcel.id]
    if not parcel.is_returned and parcel.to != bundle.destination {
      loads.add(parcel.to, bundle.size())
    }
  }
}

pub fn Network.create(
  edit self,
  source: Name,
  id: Name,
  destination: Name,
  size: ByteCount? = none,
) {
  proved require has_node(@plan.nodes, source)
  claim fails == (old @bundles).has(id)
  claim if succeeds {
    @bundles.get(id) == Bundle { source, destination, created: @now, given_size: size, due: @now }
      and may_use(source, @bundles[id], @now)
  }

  claim if fails { identical(self, old self) }
  claim every other: Name {
    other == id or @bundles.get(other) == (old @bundles).get(other)
  }

  claim differ_only_for(source, old @loads, @loads)

  if @bundles.has(id) { fail Refusal.id_taken }
  @bundles[id] = Bundle { source, destination, created: @now, given_size: size, due: @now }
  @loads.add(source, @bundles[id].size())
}

// The bundle crosses the link if any contact allows that and it fits the room that's left, and
// otherwise comes back at the next tick.
pub spec fn is_sent(
  from: Name,
  id: Name,
  to: Name,
  payload: Str,
  before: Network,
  after: Network,
) -> Bool {
  now = before.now
  held = before.bundles.get(id) else return false
  sent = after.bundles.get(id) else return false
  is_full = lacks_room(before, from, to, now, held.size())
  delay = if is_full { none } else { before.plan.delay(from, to, now) }
  parcel = Parcel { id, from, to, payload, is_returned: delay is none, is_full }
  sent.due == now + (delay else 1)
    and due_at(after.parcels, sent.due).last() == parcel
    and if delay is none {
      sent.hops == held.hops and sent.return_count == held.return_count + 1
    } else {
      sent.hops == held.hops + [Hop { from, to, sent: now, arrives: sent.due }]
        and sent.return_count == held.return_count
    }
}

// Puts the bundle on the link to `to`. If that's closed or full, `from` gets it back at the next
// tick.
pub fn Network.send(edit self, from: Name, id: Name, to: Name, payload: Str) {
  claim succeeds == ((old @bundles).get(id) is some(bundle) and may_use(from, bundle, @now))
  claim if fails { identical(self, old self) }
  claim every other: Name {
    other == id or @bundles.get(other) == (old @bundles).get(other)
  }

  claim if succeeds { is_sent(from, id, to, payload, old self, self) }
  claim differ_only_for(from, old @loads, @loads)

  edit bundle = @bundles.get(id) else fail Refusal.not_held
  if not bundle.is_in_hand(from, @now) { fail Refusal.not_held }

  link = link_between(@timetable, @radios, from, to)
  prove link?.delay == @plan.delay(from, to, @now) and link?.rate == @plan.rate(from, to, @now)
  is_full = link is some(open) and not @traffic.admit(open, from, to, bundle.size())
  if link is some(contact) and not is_full {
    bundle.due = @now + contact.delay
    bundle.hops.push(Hop { from, to, sent: @now, arrives: bundle.due })
    @loads.add(from, -bundle.size())
  } else {
    bundle.due = @now + 1
    bundle.return_count += 1
  }

  parcel = Parcel { id, from, to, payload, is_returned: link is none or is_full, is_full }
  spec due = bundle.due
  spec queued = parcel
  @parcels.get_or_insert(bundle.due, []).push(parcel)

  // Only the sender's load changes, and only if the bundle leaves.
  spec earlier = (old @bundles)[id]
  prove every node: Name {
    bytes_held(earlier, node, @now) == if node == from { earlier.size() } else { 0 }
  }

  prove every node: Name {
    bytes_held(@bundles[id], node, @now)
      == if node == from and queued.is_returned { earlier.size() } else { 0 }
  }

  prove every node: Name {
    load_of(@bundles, node, @now)
      == load_of(old @bundles, node, @now)
        - if node == from and not queued.is_returned { earlier.size() } else { 0 }
  }

  prove every node, load in @loads.current {
    (old @loads).current.has(node)
      and load
        == (old @loads).current[node]
          - if node == from and not queued.is_returned { earlier.size() } else { 0 }
  }

  prove every node, load in @loads.current { load == load_of(@bundles, node, @now) }

  // The bundle was in no parcel before, and no other bundle is in this one.
  prove due_at(old @parcels, due).count(each => each.id == id) == 0
  prove due_at(@parcels, due) == due_at(old @parcels, due) + [queued]
  prove every tick: Tick {
    tick == due or due_at(@parcels, tick) == due_at(old @parcels, tick)
  }
}

pub fn Network.drop(edit self, node: Name, id: Name, reason: Str) {
  claim succeeds == ((old @bundles).get(id) is some(bundle) and may_use(node, bundle, @now))
  claim if succeeds {
    @bundles[id] == Bundle { ..(old @bundles)[id], drop: DropRecord { tick: @now, reason } }
  }

  claim if fails { identical(self, old self) }
  claim every other: Name {
    other == id or @bundles.get(other) == (old @bundles).get(other)
  }

  claim differ_only_for(node, old @loads, @loads)

  edit bundle = @bundles.get(id) else fail Refusal.not_held
  if not bundle.is_in_hand(node, @now) { fail Refusal.not_held }
  bundle.drop = DropRecord { tick: @now, reason }
  @loads.add(node, -bundle.size())
}

pub data Overload { load: i128, storage: ByteCount }

// Whether the node holds more than its storage.
pub spec fn is_overloaded(node: Node, network: Network) -> Bool {
  node.storage is some(storage) and load_of(network.bundles, node.name, network.now) > storage
}

pub fn Network.overload(self, node: Node) -> Overload? {
  proved require @plan.nodes.has(node)
  claim (result is not none) == is_overloaded(node, self)
  claim if result is some(overload) {
    overload.load == load_of(@bundles, node.name, @now) and overload.storage == node.storage
  }

  storage = try node.storage
  load = @loads.current[node.name]
  if load > storage { Overload { load, storage } } else { none }
}

// A send from or to a node that's offline comes back at the next tick, and never as full.
pub proof fn offline_send_comes_back(
  from: Name,
  id: Name,
  to: Name,
  payload: Str,
  before: Network,
  after: Network,
) {
  require is_sent(from, id, to, payload, before, after)
  require is_offline(before.plan.outages, from, before.now)
    or is_offline(before.plan.outages, to, before.now)
  claim after.bundles[id].due == before.now + 1
    and after.bundles[id].return_count == before.bundles[id].return_count + 1
  claim due_at(after.parcels, after.bundles[id].due).last()
    == Parcel { id, from, to, payload, is_returned: true, is_full: false }
}

// A rehearsal that reaches its last tick leaves no bundle on a link.
pub proof fn links_are_empty_at_the_end(network: Network) {
  require network.now == network.plan.last_tick()
  claim every _, bundle in network.bundles {
    every hop in bundle.hops { hop.arrives <= network.now }
  }

  claim every _, bundle in network.bundles { bundle.fate(network.now) is not :on_link(_) }
}

// A bundle that has been delivered stays delivered, at the same tick and by the same route.
pub proof fn delivery_is_final(before: Bundle, after: Bundle, tick: Tick, now: Tick) {
  require continues(before, after) and is_delivered_at(before, tick) and tick <= now
  claim after.hops == before.hops and after.fate(now) == :delivered(tick)
}
