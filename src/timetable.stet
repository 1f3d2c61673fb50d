// Follows which contacts are open as the clock runs. A plan may have far more contacts than are
// ever open together, so a tick only looks at those that are open or opening.
import ./plan { Contact, Name, Tick, pair_of }

// A contact is known here by its position in `contacts`.
pub type Timetable {
  pub readonly contacts: List<Contact>,
  pub readonly now: Tick,
  opening: Map<Tick, List<Int>>,  // By the tick at which they open.
  open: List<Int>,
  latest: Map<(Text, Text), Int>,  // Each pair of nodes' latest contact to have opened.
}
  claim every tick: Tick { lists_opening(at_tick(@opening, tick), @contacts, tick) }
  claim lists_open(@open, @contacts, @now)
  claim has_latest(@latest, @contacts, @now)

spec fn is_ascending(positions: [Int]) -> Bool {
  every i in 0..positions.size {
    every j in 0..i { positions[j] < positions[i] }
  }
}

spec fn lists_opening(positions: [Int], contacts: [Contact], tick: Int) -> Bool {
  is_ascending(positions)
    and every at in positions { 0 <= at < contacts.size and contacts[at].first == tick }
    and every at, contact in contacts { contact.first != tick or positions.has(at) }
}

spec fn lists_open(positions: [Int], contacts: [Contact], tick: Int) -> Bool {
  is_ascending(positions)
    and every at in positions { 0 <= at < contacts.size and contacts[at].is_open(tick) }
    and every at, contact in contacts { not contact.is_open(tick) or positions.has(at) }
}

// Whether each pair's entry is a contact of that pair's, which opened at `tick` or before.
spec fn has_opened(latest: Map<(Text, Text), Int>, contacts: [Contact], tick: Int) -> Bool {
  every pair, at in latest {
    0 <= at < contacts.size and contacts[at].pair() == pair and contacts[at].first <= tick
  }
}

// Whether the entry for the contact's pair opened no earlier than it does.
spec fn is_reached(contact: Contact, latest: Map<(Text, Text), Int>, contacts: [Contact]) -> Bool {
  latest.get(contact.pair()) is some(at)
    and contacts.get(at) is some(kept)
    and kept.first >= contact.first
}

spec fn has_latest(latest: Map<(Text, Text), Int>, contacts: [Contact], tick: Int) -> Bool {
  has_opened(latest, contacts, tick) and every contact in contacts {
    contact.first > tick or is_reached(contact, latest, contacts)
  }
}

fn at_tick(opening: Map<Tick, List<Int>>, tick: Tick) -> [Int] {
  if opening.get(tick) is some(positions) { positions } else { [] }
}

pub fn Timetable.new(take contacts: List<Contact>) -> Timetable {
  claim result.contacts == old contacts and result.now == 0

  var opening = Map<Tick, List<Int>>()
  for at, contact in contacts {
    invariant every tick: Tick { lists_opening(at_tick(opening, tick), contacts[..at], tick) }

    opening.get_or_insert(contact.first, []).push(at)
  }

  open = copy at_tick(opening, 0)
  var latest = Map<(Text, Text), Int>()
  record_openings(edit latest, open, contacts, 0)
  Timetable { contacts, now: 0, opening, open, latest }
}

pub fn Timetable.advance(edit self) {
  claim @contacts == old @contacts and @now == old @now + 1

  @now += 1
  @open.retain(at => @contacts[at].last >= @now)
  @open.extend(at_tick(@opening, @now))
  @open.sort()
  record_openings(edit @latest, at_tick(@opening, @now), @contacts, @now)
}

fn record_openings(
  edit latest: Map<(Text, Text), Int>,
  positions: [Int],
  contacts: [Contact],
  tick: Tick,
) {
  proved require lists_opening(positions, contacts, tick) and has_latest(latest, contacts, tick - 1)
  claim has_latest(latest, contacts, tick)

  for done, at in positions {
    invariant has_opened(latest, contacts, tick)
    invariant every contact in contacts {
      contact.first >= tick or is_reached(contact, latest, contacts)
    }

    invariant every each in positions[..done] { is_reached(contacts[each], latest, contacts) }

    latest[contacts[at].pair()] = at
  }
}

// The latest contact between two nodes to have opened, which may have closed again.
pub fn Timetable.latest_contact(self, one: Name, other: Name) -> read Contact? {
  claim if result is some(found) {
    @contacts.has(found) and found.pair() == pair_of(one, other) and found.first <= @now
  }

  claim every contact in @contacts {
    if contact.pair() == pair_of(one, other) and contact.first <= @now {
      result is some(found) and found.first >= contact.first
    }
  }

  @contacts[try @latest.get(pair_of(one, other))]
}

// The open contacts, in the plan's order.
pub fn Timetable.open_contacts(self) -> List<Contact> {
  claim result == @contacts.filter(contact => contact.is_open(@now))

  proof picks_the_open_ones(@open, @contacts, @now)
  @open.map(at => @contacts[at])
}

proof fn picks_the_open_ones(positions: [Int], contacts: [Contact], tick: Tick) {
  require lists_open(positions, contacts, tick)
  claim positions.map(at => contacts[at]) == contacts.filter(contact => contact.is_open(tick))
  decreases contacts.size

  last = contacts.last() else return
  earlier = contacts[..contacts.size - 1]
  if last.is_open(tick) {
    rest = positions[..positions.size - 1]
    picks_the_open_ones(rest, earlier, tick)
  } else {
    picks_the_open_ones(positions, earlier, tick)
  }
}
