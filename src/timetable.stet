// Follows which contacts are open as the clock runs. A plan may have far more contacts than are
// ever open together, so a tick only looks at those that are open or opening.
import ./plan { Contact, Tick }

// A contact is known here by its position in `contacts`.
pub type Timetable {
  pub readonly contacts: List<Contact>,
  pub readonly now: Tick,
  opening: Map<Tick, List<Int>>,  // By the tick at which they open.
  open: List<Int>,
}
  claim every tick: Tick { lists_opening(at_tick(@opening, tick), @contacts, tick) }
  claim lists_open(@open, @contacts, @now)

spec fn is_ascending(positions: [Int]) -> Bool {
  every i in 0..positions.size {
    every j in 0..i { positions[j] < positions[i] }
  }
}

spec fn lists_opening(positions: [Int], contacts: [Contact], tick: Int) -> Bool {
  is_ascending(positions)
    and every at in positions { 0 <= at < contacts.size and contacts[at].first == tick }
    and every at, contact in contacts { contact.first != tick or positions.has(at) }
}

spec fn lists_open(positions: [Int], contacts: [Contact], tick: Int) -> Bool {
  is_ascending(positions)
    and every at in positions { 0 <= at < contacts.size and contacts[at].is_open(tick) }
    and every at, contact in contacts { not contact.is_open(tick) or positions.has(at) }
}

fn at_tick(opening: Map<Tick, List<Int>>, tick: Tick) -> [Int] {
  if opening.get(tick) is some(positions) { positions } else { [] }
}

pub fn Timetable.new(take contacts: List<Contact>) -> Timetable {
  claim result.contacts == old contacts and result.now == 0

  var opening = Map<Tick, List<Int>>()
  for at, contact in contacts {
    invariant every tick: Tick { lists_opening(at_tick(opening, tick), contacts[..at], tick) }

    opening.get_or_insert(contact.first, []).push(at)
  }

  open = copy at_tick(opening, 0)
  Timetable { contacts, now: 0, opening, open }
}

pub fn Timetable.advance(edit self) {
  claim @contacts == old @contacts and @now == old @now + 1

  @now += 1
  @open.retain(at => @contacts[at].last >= @now)
  @open.extend(at_tick(@opening, @now))
  @open.sort()
}

// The open contacts, in the plan's order.
pub fn Timetable.open_contacts(self) -> List<Contact> {
  claim result == @contacts.filter(contact => contact.is_open(@now))

  proof picks_the_open_ones(@open, @contacts, @now)
  @open.map(at => @contacts[at])
}

proof fn picks_the_open_ones(positions: [Int], contacts: [Contact], tick: Tick) {
  require lists_open(positions, contacts, tick)
  claim positions.map(at => contacts[at]) == contacts.filter(contact => contact.is_open(tick))
  decreases contacts.size

  last = contacts.last() else return
  earlier = contacts[..contacts.size - 1]
  if last.is_open(tick) {
    rest = positions[..positions.size - 1]
    picks_the_open_ones(rest, earlier, tick)
  } else {
    picks_the_open_ones(positions, earlier, tick)
  }
}
