// The virtual clock, and all that moves a bundle: creates, sends, drops and the passing of a tick.
part bundle, links, storage, proofs/network

import ./loads { Loads, differ_only_for }
import ./plan {
  ByteCount, Contact, Name, Node, Outage, Plan, Tick, are_online, can_talk, has_node, is_offline,
  none_overlap,
}
import ./radios { Radios }
import ./timetable { Timetable }
import ./traffic { Traffic }

// A bundle as it was sent. It's handed to `to`, or back to `from` if the link was closed or full.
pub data Parcel {
  id: Name,
  from: Name,
  to: Name,
  payload: Text,
  is_returned: Bool,
  is_full: Bool = false,
}

pub spec fn recipient(parcel: Parcel) -> Name {
  if parcel.is_returned { parcel.from } else { parcel.to }
}

pub spec fn due_at(parcels: Map<Tick, List<Parcel>>, tick: Tick) -> [Parcel] {
  if parcels.get(tick) is some(due) { due } else { [] }
}

// Why a node can't do what it asked with a bundle.
pub type Refusal = id_taken | not_held

pub type Network {
  pub readonly plan: Plan,
  pub readonly now: Tick,
  pub readonly open: List<Contact>,  // The open contacts whose nodes are both online.
  pub readonly bundles: Map<Name, Bundle>,  // In the order they were created. None is ever removed.
  pub readonly parcels: Map<Tick, List<Parcel>>,  // By the tick at which they're handed over.
  pub readonly traffic: Traffic,
  pub readonly loads: Loads,
  timetable: Timetable,
  radios: Radios,
}
  claim @timetable.contacts == @plan.contacts and @timetable.now == @now
  claim @radios.outages == @plan.outages and @radios.now == @now
  claim @open == links_at(@plan.contacts, @plan.outages, @now)

  // A bundle only crosses a contact that was open when it was sent, and takes that contact's delay.
  claim every _, bundle in @bundles {
    every hop in bundle.hops { follows_plan(hop, @plan) }
  }

  // No bundle is put on a link from or to a node that's offline.
  claim every _, bundle in @bundles {
    every hop in bundle.hops {
      every outage in @plan.outages {
        (outage.node != hop.from and outage.node != hop.to)
          or hop.sent < outage.first
          or hop.sent > outage.last
      }
    }
  }

  // No hop is in the future, and a bundle that's on a link is due when it gets to the other end.
  claim every _, bundle in @bundles {
    every hop in bundle.hops {
      hop.sent <= @now and (hop.arrives <= @now or hop.arrives == bundle.due)
    }
  }

  // No link ever carries more than its rate.
  claim every from: Name, to: Name, tick: Int {
    if @plan.rate(from, to, tick) is some(rate) { carried(@bundles, from, to, tick) <= rate }
  }

  claim every from: Name, to: Name {
    @plan.rate(from, to, @now) is none
      or @traffic.used(from, to) == carried(@bundles, from, to, @now)
  }

  // Each node with storage has its load on record.
  claim every node in @plan.nodes { node.storage is none or @loads.current.has(node.name) }
  claim every node, load in @loads.current { load == load_of(@bundles, node, @now) }

  claim every _, bundle in @bundles { has_node(@plan.nodes, bundle.node()) }

  // A bundle that no node has is in exactly one parcel, which is due at the bundle's tick.
  claim every id, bundle in @bundles {
    bundle.due <= @now or due_at(@parcels, bundle.due).count(parcel => parcel.id == id) == 1
  }

  // No parcel is overdue, or would bring a bundle to a second node or at another tick.
  claim every tick, due in @parcels {
    every parcel in due {
      tick > @now
        and @bundles.get(parcel.id) is some(bundle)
        and bundle.due == tick
        and bundle.node() == recipient(parcel)
        and bundle.drop is none
        and parcel.is_returned == is_held(bundle, @now)
    }
  }

  claim every method { loses_nothing(old self, self) }

// No bundle vanishes, changes its size or where it's from or going, loses a hop or comes back from
// a drop. A parcel stays as it is, and keeps its turn, until it's due.
pub spec fn loses_nothing(before: Network, after: Network) -> Bool {
  after.plan == before.plan
    and after.now >= before.now
    and every id, bundle in before.bundles {
      after.bundles.get(id) is some(later) and continues(bundle, later)
    }
    and every tick, due in before.parcels {
      tick <= after.now or due.is_prefix_of(due_at(after.parcels, tick))
    }
    and every from: Name, to: Name, tick: Int {
      carried(before.bundles, from, to, tick) <= carried(after.bundles, from, to, tick)
    }
}

pub fn Network.new(take plan: Plan) -> Network {
  claim result.now == 0 and result.plan == old plan and result.bundles.is_empty()

  timetable = Timetable.new(plan.contacts)
  radios = Radios.new(plan.outages)
  open = list_open_links(timetable, radios)
  traffic = Traffic.new()
  loads = Loads.new(plan.nodes)
  Network { plan, now: 0, open, bundles: Map(), parcels: Map(), traffic, loads, timetable, radios }
}

// Whether `parcels` has each bundle that's due now just once, for the right node, and no other.
pub spec fn are_due(parcels: [Parcel], network: Network) -> Bool {
  every parcel in parcels {
    network.bundles.get(parcel.id) is some(bundle)
      and bundle.due == network.now
      and ends_at(bundle, recipient(parcel))
  }
    and every id, bundle in network.bundles {
      bundle.due != network.now or parcels.count(parcel => parcel.id == id) == 1
    }
}

// Moves the clock on by one tick, and returns the parcels that are due then, oldest first.
pub fn Network.advance(edit self) -> List<Parcel> {
  claim @now == old @now + 1 and identical(@bundles, old @bundles)
  claim result == due_at(old @parcels, @now) and are_due(result, self)

  @traffic.end_tick()
  @loads.end_tick(@now)
  @now += 1
  @timetable.advance()
  @radios.advance()
  @open = list_open_links(@timetable, @radios)
  due = @parcels.swap_remove(@now) else []
  add_arrivals(edit @loads, due, @bundles)
  prove every node, load in @loads.current { load == load_of(@bundles, node, @now) } by {
    only_parcels_change_loads(old self, due, node)
  }

  due
}

pub fn Network.create(
  edit self,
  source: Name,
  id: Name,
  destination: Name,
  size: ByteCount? = none,
) {
  proved require has_node(@plan.nodes, source)
  claim fails == (old @bundles).has(id)
  claim if succeeds {
    @bundles.get(id) == Bundle { source, destination, created: @now, given_size: size, due: @now }
      and may_use(source, @bundles[id], @now)
  }

  claim if fails { identical(self, old self) }
  claim every other: Name {
    other == id or @bundles.get(other) == (old @bundles).get(other)
  }

  claim differ_only_for(source, old @loads, @loads)

  if @bundles.has(id) { fail Refusal.id_taken }
  @bundles[id] = Bundle { source, destination, created: @now, given_size: size, due: @now }
  @loads.add(source, @bundles[id].size())
}

// The bundle crosses the link if any contact allows that and it fits the room that's left, and
// otherwise comes back at the next tick.
pub spec fn is_sent(
  from: Name,
  id: Name,
  to: Name,
  payload: Str,
  before: Network,
  after: Network,
) -> Bool {
  now = before.now
  held = before.bundles.get(id) else return false
  sent = after.bundles.get(id) else return false
  is_full = lacks_room(before, from, to, now, held.size())
  delay = if is_full { none } else { before.plan.delay(from, to, now) }
  parcel = Parcel { id, from, to, payload, is_returned: delay is none, is_full }
  sent.due == now + (delay else 1)
    and due_at(after.parcels, sent.due).last() == parcel
    and if delay is none {
      sent.hops == held.hops and sent.return_count == held.return_count + 1
    } else {
      sent.hops == held.hops + [Hop { from, to, sent: now, arrives: sent.due }]
        and sent.return_count == held.return_count
    }
}

// Puts the bundle on the link to `to`. If that's closed or full, `from` gets it back at the next
// tick.
pub fn Network.send(edit self, from: Name, id: Name, to: Name, payload: Str) {
  claim succeeds == ((old @bundles).get(id) is some(bundle) and may_use(from, bundle, @now))
  claim if fails { identical(self, old self) }
  claim every other: Name {
    other == id or @bundles.get(other) == (old @bundles).get(other)
  }

  claim if succeeds { is_sent(from, id, to, payload, old self, self) }
  claim differ_only_for(from, old @loads, @loads)

  edit bundle = @bundles.get(id) else fail Refusal.not_held
  if not bundle.is_in_hand(from, @now) { fail Refusal.not_held }

  link = link_between(@timetable, @radios, from, to)
  prove link?.delay == @plan.delay(from, to, @now) and link?.rate == @plan.rate(from, to, @now)
  is_full = link is some(open) and not @traffic.admit(open, from, to, bundle.size())
  if link is some(contact) and not is_full {
    bundle.due = @now + contact.delay
    bundle.hops.push(Hop { from, to, sent: @now, arrives: bundle.due })
    @loads.add(from, -bundle.size())
  } else {
    bundle.due = @now + 1
    bundle.return_count += 1
  }

  parcel = Parcel { id, from, to, payload, is_returned: link is none or is_full, is_full }
  spec queued = parcel
  @parcels.get_or_insert(bundle.due, []).push(parcel)

  proof send_changes_one_load(@bundles, old self, queued)
  proof send_uses_one_link(@bundles, old self, queued)
  proof is_in_no_parcel(old self, id, @bundles[id].due)
}

pub fn Network.drop(edit self, node: Name, id: Name, reason: Str) {
  claim succeeds == ((old @bundles).get(id) is some(bundle) and may_use(node, bundle, @now))
  claim if succeeds {
    @bundles[id] == Bundle { ..(old @bundles)[id], drop: DropRecord { tick: @now, reason } }
  }

  claim if fails { identical(self, old self) }
  claim every other: Name {
    other == id or @bundles.get(other) == (old @bundles).get(other)
  }

  claim differ_only_for(node, old @loads, @loads)

  edit bundle = @bundles.get(id) else fail Refusal.not_held
  if not bundle.is_in_hand(node, @now) { fail Refusal.not_held }
  bundle.drop = DropRecord { tick: @now, reason }
  @loads.add(node, -bundle.size())
}

// A send from or to a node that's offline comes back at the next tick, and never as full.
pub proof fn offline_send_comes_back(
  from: Name,
  id: Name,
  to: Name,
  payload: Str,
  before: Network,
  after: Network,
) {
  require is_sent(from, id, to, payload, before, after)
  require is_offline(before.plan.outages, from, before.now)
    or is_offline(before.plan.outages, to, before.now)
  claim after.bundles[id].due == before.now + 1
    and after.bundles[id].return_count == before.bundles[id].return_count + 1
  claim due_at(after.parcels, after.bundles[id].due).last()
    == Parcel { id, from, to, payload, is_returned: true, is_full: false }
}

// A rehearsal that reaches its last tick leaves no bundle on a link.
pub proof fn links_are_empty_at_the_end(network: Network) {
  require network.now == network.plan.last_tick()
  claim every _, bundle in network.bundles {
    every hop in bundle.hops { hop.arrives <= network.now }
  }

  claim every _, bundle in network.bundles { bundle.fate(network.now) is not :on_link(_) }
}
