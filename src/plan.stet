// The contact plan: which nodes there are, and when each pair of them can talk.
import shlex

// A time on the virtual clock.
pub type Tick = Int where it >= 0

// A bundle's size, a link's rate or a node's storage.
pub type ByteCount = Int where 1 <= it <= 1_000_000_000_000

// A node's name or a bundle's id. Being one word, it can't be misread in a report.
pub type Name = Text where is_word(it), "must be one word, with no spaces or control characters"

fn is_word(text: Str) -> Bool {
  not text.is_empty() and text.chars.all(c => not c.is_space() and not c.is_unsafe_to_print())
}

pub data Node { name: Name, program: Text, arguments: List<Text>, storage: ByteCount? = none }

// Nodes `a` and `b` can send to each other at every tick from `first` to `last`, inclusive. If
// there's a rate, each direction carries at most that much in each tick.
pub data Contact { a: Name, b: Name, first: Tick, last: Tick, delay: Int, rate: ByteCount? = none }
  where first <= last and 1 <= delay <= Int.max_value() - last

pub fn Contact.is_open(self, tick: Int) -> Bool { @first <= tick <= @last }

// Two nodes, in an order that doesn't depend on which was named first.
pub fn pair_of(one: Name, other: Name) -> (Text, Text) {
  if one < other { (one, other) } else { (other, one) }
}

pub fn Contact.pair(self) -> (Text, Text) { pair_of(@a, @b) }

// The node is offline at every tick from `first` to `last`, inclusive.
pub data Outage { node: Name, first: Tick, last: Tick } where first <= last

pub spec fn is_offline(outages: [Outage], node: Name, tick: Int) -> Bool {
  any outage in outages { outage.node == node and outage.first <= tick <= outage.last }
}

pub spec fn are_online(outages: [Outage], one: Name, other: Name, tick: Int) -> Bool {
  not is_offline(outages, one, tick) and not is_offline(outages, other, tick)
}

// The spec's words for an open contact. It doesn't call Contact's methods, so it checks those too.
pub spec fn can_talk(contact: Contact, from: Name, to: Name, tick: Int) -> Bool {
  contact.first <= tick
    and tick <= contact.last
    and ((from == contact.a and to == contact.b) or (from == contact.b and to == contact.a))
}

// Whether both contacts join the same two nodes at some tick.
spec fn overlap(one: Contact, other: Contact) -> Bool {
  ((one.a == other.a and one.b == other.b) or (one.a == other.b and one.b == other.a))
    and one.first <= other.last
    and other.first <= one.last
}

pub spec fn none_overlap(contacts: [Contact]) -> Bool {
  every i in 0..contacts.size {
    every j in 0..i { not overlap(contacts[i], contacts[j]) }
  }
}

pub spec fn has_node(nodes: [Node], name: Name) -> Bool {
  any node in nodes { node.name == name }
}

// Only `parse` makes a plan, so the rest of the harness can rely on these claims.
pub type Plan {
  pub readonly nodes: List<Node>,
  pub readonly contacts: List<Contact>,
  pub readonly outages: List<Outage>,
}
  claim not @nodes.is_empty() and @nodes.all_distinct(node => node.name)
  claim every contact in @contacts {
    contact.a != contact.b and has_node(@nodes, contact.a) and has_node(@nodes, contact.b)
  }

  // No two contacts overlap, so an open link has just one delay and one rate.
  claim none_overlap(@contacts)

// The delay of the link between two nodes at `tick`, which is none if it's closed. It's open just
// when they have a contact and both are online.
pub spec fn Plan.delay(self, from: Name, to: Name, tick: Int) -> Int? {
  claim (result is not none)
    == (are_online(@outages, from, to, tick)
      and any contact in @contacts { can_talk(contact, from, to, tick) })
  claim every contact in @contacts {
    if are_online(@outages, from, to, tick) and can_talk(contact, from, to, tick) {
      result == contact.delay
    }
  }

  if not are_online(@outages, from, to, tick) { return none }
  contact = try @contacts.first_where(contact => can_talk(contact, from, to, tick))
  contact.delay
}

// The rate of the link between two nodes at `tick`, which is none if it's closed or unlimited.
pub spec fn Plan.rate(self, from: Name, to: Name, tick: Int) -> ByteCount? {
  claim result is none or @delay(from, to, tick) is not none
  claim every contact in @contacts {
    if are_online(@outages, from, to, tick) and can_talk(contact, from, to, tick) {
      result == contact.rate
    }
  }

  if not are_online(@outages, from, to, tick) { return none }
  contact = try @contacts.first_where(contact => can_talk(contact, from, to, tick))
  contact.rate
}

// The rehearsal's last tick, which is the latest that a bundle could arrive.
pub fn Plan.last_tick(self) -> Tick {
  claim every contact in @contacts { contact.last + contact.delay <= result }

  @contacts.map(contact => contact.last + contact.delay).max() else 0
}

// `line` is none if the mistake is in the plan as a whole.
pub data InvalidPlan { line: Int?, reason: Text }

// Why a line is refused, before its number is known.
type Mistake { reason: Text }

type NumberedContact { line: Int, contact: Contact }
type NumberedOutage { line: Int, outage: Outage }
type StorageLine { line: Int, node: Name, bytes: ByteCount }

pub fn parse(text: Str) -> Plan {
  check_line_endings(text)

  var nodes = Map<Text, Node>(), contacts = List<NumberedContact>()
  var storage = List<StorageLine>(), outages = List<NumberedOutage>()
  for index, source in text.trim_prefix("\u{feff}").lines() {
    invariant every name, node in nodes { node.name == name }
    invariant every each in contacts { each.contact.a != each.contact.b }

    line = index + 1
    {
      words = shlex.split(source, skip_comments: true)
        else fail Mistake { reason: "a quote is left open, or the line ends with a backslash" }
      match words.first() else continue {
        "node" => add_node(edit nodes, parse_node(words))
        "contact" => contacts.push(NumberedContact { line, contact: parse_contact(words) })
        "storage" => storage.push(parse_storage(line, words))
        "offline" => outages.push(NumberedOutage { line, outage: parse_outage(words) })
        else => fail Mistake {
          reason: "expected a line that begins with `node`, `contact`, `storage` or `offline`",
        }
      }
    } catch mistake {
      fail InvalidPlan { line, reason: mistake.reason }
    }
  }

  set_storage(edit nodes, storage)
  check_offline_nodes_exist(nodes, outages)
  if nodes.is_empty() {
    fail InvalidPlan { line: none, reason: "the plan has no nodes" }
  }

  check_nodes_exist(nodes, contacts)
  check_no_overlap(contacts)
  Plan {
    nodes: nodes.values(),
    contacts: contacts.map(each => each.contact),
    outages: outages.map(each => each.outage),
  }
}

// An editor may show a lone carriage return as a line's end, but what follows would be read as more
// of the same line.
fn check_line_endings(text: Str) {
  for index, source in text.trim_suffix("\r").lines() {
    if source.has('\r') {
      fail InvalidPlan {
        line: index + 1,
        reason: "a carriage return has to be followed by a line feed",
      }
    }
  }
}

fn add_node(edit nodes: Map<Text, Node>, node: Node) {
  if nodes.has(node.name) {
    fail Mistake { reason: "there's already a node {node.name}" }
  }

  nodes[node.name] = node
}

fn parse_node(words: [Text]) -> Node {
  [_, name, program, ..] = words
    else fail Mistake { reason: "expected `node NAME PROGRAM [ARGUMENT...]`" }

  Node { name: parse_name(name), program, arguments: copy words[3..] }
}

fn parse_contact(words: [Text]) -> Contact {
  claim if succeeds { result.a != result.b }

  [_, a, b, "from", from, "to", to, "delay", after, ..] = words
    else fail Mistake { reason: "expected `contact NODE NODE from TICK to TICK delay TICKS`" }

  rate: ByteCount? = match words[9..] {
    [] => none
    ["rate", bytes] => parse_bytes(bytes)
    else => fail Mistake { reason: "expected `rate BYTES` or nothing after the delay" }
  }

  first = parse_ticks(from)
  last = parse_ticks(to)
  delay = parse_ticks(after)
  if a == b {
    fail Mistake { reason: "a contact has to join two different nodes" }
  }

  if first > last { fail Mistake { reason: "the contact ends before it begins" } }
  if delay == 0 { fail Mistake { reason: "a delay has to be at least 1 tick" } }
  if delay > Int.max_value() - last {
    fail Mistake { reason: "a bundle would arrive later than the clock can count" }
  }

  Contact { a: parse_name(a), b: parse_name(b), first, last, delay, rate }
}

fn parse_storage(line: Int, words: [Text]) -> StorageLine {
  [_, node, bytes] = words else fail Mistake { reason: "expected `storage NODE BYTES`" }
  StorageLine { line, node: parse_name(node), bytes: parse_bytes(bytes) }
}

fn parse_outage(words: [Text]) -> Outage {
  [_, node, "from", from, "to", to] = words
    else fail Mistake { reason: "expected `offline NODE from TICK to TICK`" }

  first = parse_ticks(from)
  last = parse_ticks(to)
  if first > last {
    fail Mistake { reason: "the time offline ends before it begins" }
  }

  Outage { node: parse_name(node), first, last }
}

fn parse_name(word: Text) -> Name {
  Name.of(word)
    else fail Mistake { reason: "a name has to be one word, with no spaces or control characters" }
}

fn parse_ticks(word: Str) -> Tick {
  if word.to_int() is some(number) and number >= 0 { return number }
  fail Mistake { reason: "expected a whole number of ticks, but found `{word}`" }
}

fn parse_bytes(word: Str) -> ByteCount {
  if word.to_int() is some(number) and ByteCount.of(number) is some(bytes) { return bytes }
  fail Mistake {
    reason: "expected a whole number of bytes from 1 to 1000000000000, but found `{word}`",
  }
}

// This waits until the whole plan is read, since a node's storage may come before the node.
fn set_storage(edit nodes: Map<Text, Node>, storage: [StorageLine]) {
  for StorageLine { line, node: name, bytes } in storage {
    edit node = nodes.get(name) else fail InvalidPlan { line, reason: "there's no node {name}" }
    if node.storage is not none {
      fail InvalidPlan { line, reason: "there's already a storage line for node {name}" }
    }

    node.storage = bytes
  }
}

fn check_nodes_exist(nodes: Map<Text, Node>, contacts: [NumberedContact]) {
  claim succeeds
    == every each in contacts { nodes.has(each.contact.a) and nodes.has(each.contact.b) }

  for NumberedContact { line, contact } in contacts {
    for name in [contact.a, contact.b] {
      if not nodes.has(name) { fail InvalidPlan { line, reason: "there's no node {name}" } }
    }
  }
}

fn check_offline_nodes_exist(nodes: Map<Text, Node>, outages: [NumberedOutage]) {
  for NumberedOutage { line, outage } in outages {
    if not nodes.has(outage.node) {
      fail InvalidPlan { line, reason: "there's no node {outage.node}" }
    }
  }
}

spec fn are_apart(contacts: [NumberedContact]) -> Bool {
  every i in 0..contacts.size {
    every j in 0..i { not overlap(contacts[i].contact, contacts[j].contact) }
  }
}

// Two contacts that joined the same nodes at the same tick would leave that link's delay in doubt.
fn check_no_overlap(contacts: [NumberedContact]) {
  claim succeeds == are_apart(contacts)

  var latest = Map<(Text, Text), NumberedContact>()
  in_order = contacts.sorted_by(each => each.contact.first)
  for at, each in in_order {
    invariant are_apart(in_order[..at])
    invariant every done in in_order[..at] {
      latest.get(done.contact.pair()) is some(kept) and kept.contact.last >= done.contact.last
    }

    invariant every pair, kept in latest {
      kept.contact.pair() == pair and in_order[..at].has(kept)
    }

    if latest.put(each.contact.pair(), each) is some(earlier)
        and earlier.contact.last >= each.contact.first {
      fail InvalidPlan {
        line: max(each.line, earlier.line),
        reason: "the contact overlaps the one on line {min(each.line, earlier.line)}",
      }
    }
  }
}
