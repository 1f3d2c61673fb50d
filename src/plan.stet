// The contact plan: which nodes there are, and when each pair of them can talk.
part parsing

import shlex

// A time on the virtual clock.
pub type Tick = Int where it >= 0

// A bundle's size, a link's rate or a node's storage.
pub type ByteCount = Int where 1 <= it <= 1_000_000_000_000

// A node's name or a bundle's id. Being one word, it can't be misread in a report.
pub type Name = Text where is_word(it), "must be one word, with no spaces or control characters"

fn is_word(text: Str) -> Bool {
  not text.is_empty() and text.chars.all(c => not c.is_space() and not c.is_unsafe_to_print())
}

pub data Node { name: Name, program: Text, arguments: List<Text>, storage: ByteCount? = none }

// Nodes `a` and `b` can send to each other at every tick from `first` to `last`, inclusive. If
// there's a rate, each direction carries at most that much in each tick.
pub data Contact { a: Name, b: Name, first: Tick, last: Tick, delay: Int, rate: ByteCount? = none }
  where first <= last and 1 <= delay <= Int.max_value() - last

pub fn Contact.is_open(self, tick: Int) -> Bool { @first <= tick <= @last }

// Two nodes, in an order that doesn't depend on which was named first.
pub fn pair_of(one: Name, other: Name) -> (Text, Text) {
  if one < other { (one, other) } else { (other, one) }
}

pub fn Contact.pair(self) -> (Text, Text) { pair_of(@a, @b) }

// The node is offline at every tick from `first` to `last`, inclusive.
pub data Outage { node: Name, first: Tick, last: Tick } where first <= last

pub spec fn is_offline(outages: [Outage], node: Name, tick: Int) -> Bool {
  any outage in outages { outage.node == node and outage.first <= tick <= outage.last }
}

pub spec fn are_online(outages: [Outage], one: Name, other: Name, tick: Int) -> Bool {
  not is_offline(outages, one, tick) and not is_offline(outages, other, tick)
}

// The spec's words for an open contact. It doesn't call Contact's methods, so it checks those too.
pub spec fn can_talk(contact: Contact, from: Name, to: Name, tick: Int) -> Bool {
  contact.first <= tick
    and tick <= contact.last
    and ((from == contact.a and to == contact.b) or (from == contact.b and to == contact.a))
}

// Whether both contacts join the same two nodes at some tick.
spec fn overlap(one: Contact, other: Contact) -> Bool {
  ((one.a == other.a and one.b == other.b) or (one.a == other.b and one.b == other.a))
    and one.first <= other.last
    and other.first <= one.last
}

pub spec fn none_overlap(contacts: [Contact]) -> Bool {
  every i in 0..contacts.size {
    every j in 0..i { not overlap(contacts[i], contacts[j]) }
  }
}

pub spec fn has_node(nodes: [Node], name: Name) -> Bool {
  any node in nodes { node.name == name }
}

// Only `parse` makes a plan, so the rest of the harness can rely on these claims.
pub type Plan {
  pub readonly nodes: List<Node>,
  pub readonly contacts: List<Contact>,
  pub readonly outages: List<Outage>,
}
  claim not @nodes.is_empty() and @nodes.all_distinct(node => node.name)
  claim every contact in @contacts {
    contact.a != contact.b and has_node(@nodes, contact.a) and has_node(@nodes, contact.b)
  }

  // No two contacts overlap, so an open link has just one delay and one rate.
  claim none_overlap(@contacts)

// The delay of the link between two nodes at `tick`, which is none if it's closed. It's open just
// when they have a contact and both are online.
pub spec fn Plan.delay(self, from: Name, to: Name, tick: Int) -> Int? {
  claim (result is not none)
    == (are_online(@outages, from, to, tick)
      and any contact in @contacts { can_talk(contact, from, to, tick) })
  claim every contact in @contacts {
    if are_online(@outages, from, to, tick) and can_talk(contact, from, to, tick) {
      result == contact.delay
    }
  }

  if not are_online(@outages, from, to, tick) { return none }
  contact = try @contacts.first_where(contact => can_talk(contact, from, to, tick))
  contact.delay
}

// The rate of the link between two nodes at `tick`, which is none if it's closed or unlimited.
pub spec fn Plan.rate(self, from: Name, to: Name, tick: Int) -> ByteCount? {
  claim result is none or @delay(from, to, tick) is not none
  claim every contact in @contacts {
    if are_online(@outages, from, to, tick) and can_talk(contact, from, to, tick) {
      result == contact.rate
    }
  }

  if not are_online(@outages, from, to, tick) { return none }
  contact = try @contacts.first_where(contact => can_talk(contact, from, to, tick))
  contact.rate
}

// The rehearsal's last tick, which is the latest that a bundle could arrive.
pub fn Plan.last_tick(self) -> Tick {
  claim every contact in @contacts { contact.last + contact.delay <= result }

  @contacts.map(contact => contact.last + contact.delay).max() else 0
}
