// Which links are open, and what has crossed them.
part of network

spec fn links_at(contacts: [Contact], outages: [Outage], tick: Tick) -> [Contact] {
  contacts
    .filter(contact => contact.is_open(tick))
    .filter(contact => are_online(outages, contact.a, contact.b, tick))
}

// Every open link, in the plan's order, for the nodes' messages. It's worked out once in a tick. A
// contact that an outage interrupts stays whole, so that its traffic is counted together.
fn list_open_links(timetable: Timetable, radios: Radios) -> List<Contact> {
  proved require radios.now == timetable.now
  claim result == links_at(timetable.contacts, radios.outages, radios.now)

  var open = timetable.open_contacts()
  open.retain(contact => not radios.is_off(contact.a) and not radios.is_off(contact.b))
  open
}

// One open link, for a send. Searching the list of them all would make each send slower for every
// other link that's open, so this looks it up by its pair of nodes. A pair's contacts never
// overlap, so only the latest to have opened can still be open.
fn link_between(timetable: Timetable, radios: Radios, from: Name, to: Name) -> read Contact? {
  proved require radios.now == timetable.now and none_overlap(timetable.contacts)
  claim if result is some(link) {
    timetable.contacts.has(link) and can_talk(link, from, to, timetable.now)
  }

  claim (result is not none)
    == (are_online(radios.outages, from, to, radios.now)
      and any contact in timetable.contacts { can_talk(contact, from, to, timetable.now) })

  contact = try timetable.latest_contact(from, to)
  if not contact.is_open(timetable.now) or radios.is_off(from) or radios.is_off(to) { return none }
  contact
}

spec fn follows_plan(hop: Hop, plan: Plan) -> Bool {
  plan.delay(hop.from, hop.to, hop.sent) is some(delay) and hop.arrives == hop.sent + delay
}

// The bytes that were put on the link from one node to another at `tick`, going by the routes.
pub spec fn carried(bundles: Map<Name, Bundle>, from: Name, to: Name, tick: Int) -> Int {
  bundles.values().sum(bundle => bytes_sent(bundle, from, to, tick))
}

spec fn bytes_sent(bundle: Bundle, from: Name, to: Name, tick: Int) -> Int {
  was_put_on = any hop in bundle.hops { hop.from == from and hop.to == to and hop.sent == tick }
  if was_put_on { bundle.size() } else { 0 }
}

// Whether `size` more bytes would take the link over its rate at `tick`.
pub spec fn lacks_room(network: Network, from: Name, to: Name, tick: Int, size: Int) -> Bool {
  network.plan.rate(from, to, tick) is some(rate)
    and carried(network.bundles, from, to, tick) + size > rate
}
