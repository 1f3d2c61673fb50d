// Reads a plan's text, and says what's wrong with one that's refused.
part of plan

// `line` is none if the mistake is in the plan as a whole.
pub data InvalidPlan { line: Int?, reason: Text }

// Why a line is refused, before its number is known.
type Mistake { reason: Text }

type NumberedContact { line: Int, contact: Contact }
type NumberedOutage { line: Int, outage: Outage }
type StorageLine { line: Int, node: Name, bytes: ByteCount }

pub fn parse(text: Str) -> Plan {
  check_line_endings(text)

  var nodes = Map<Text, Node>(), contacts = List<NumberedContact>()
  var storage = List<StorageLine>(), outages = List<NumberedOutage>()
  for index, source in text.trim_prefix("\u{feff}").lines() {
    invariant every name, node in nodes { node.name == name }
    invariant every each in contacts { each.contact.a != each.contact.b }

    line = index + 1
    {
      words = shlex.split(source, skip_comments: true)
        else fail Mistake { reason: "a quote is left open, or the line ends with a backslash" }
      match words.first() else continue {
        "node" => add_node(edit nodes, parse_node(words))
        "contact" => contacts.push(NumberedContact { line, contact: parse_contact(words) })
        "storage" => storage.push(parse_storage(line, words))
        "offline" => outages.push(NumberedOutage { line, outage: parse_outage(words) })
        else => fail Mistake {
          reason: "expected a line that begins with `node`, `contact`, `storage` or `offline`",
        }
      }
    } catch mistake {
      fail InvalidPlan { line, reason: mistake.reason }
    }
  }

  set_storage(edit nodes, storage)
  check_offline_nodes_exist(nodes, outages)
  if nodes.is_empty() {
    fail InvalidPlan { line: none, reason: "the plan has no nodes" }
  }

  check_nodes_exist(nodes, contacts)
  check_no_overlap(contacts)
  Plan {
    nodes: nodes.values(),
    contacts: contacts.map(each => each.contact),
    outages: outages.map(each => each.outage),
  }
}

// An editor may show a lone carriage return as a line's end, but what follows would be read as more
// of the same line.
fn check_line_endings(text: Str) {
  for index, source in text.trim_suffix("\r").lines() {
    if source.has('\r') {
      fail InvalidPlan {
        line: index + 1,
        reason: "a carriage return has to be followed by a line feed",
      }
    }
  }
}

fn add_node(edit nodes: Map<Text, Node>, node: Node) {
  if nodes.has(node.name) {
    fail Mistake { reason: "there's already a node {node.name}" }
  }

  nodes[node.name] = node
}

fn parse_node(words: [Text]) -> Node {
  [_, name, program, ..] = words
    else fail Mistake { reason: "expected `node NAME PROGRAM [ARGUMENT...]`" }

  Node { name: parse_name(name), program, arguments: copy words[3..] }
}

fn parse_contact(words: [Text]) -> Contact {
  claim if succeeds { result.a != result.b }

  [_, a, b, "from", from, "to", to, "delay", after, ..] = words
    else fail Mistake { reason: "expected `contact NODE NODE from TICK to TICK delay TICKS`" }

  rate: ByteCount? = match words[9..] {
    [] => none
    ["rate", bytes] => parse_bytes(bytes)
    else => fail Mistake { reason: "expected `rate BYTES` or nothing after the delay" }
  }

  first = parse_ticks(from)
  last = parse_ticks(to)
  delay = parse_ticks(after)
  if a == b {
    fail Mistake { reason: "a contact has to join two different nodes" }
  }

  if first > last { fail Mistake { reason: "the contact ends before it begins" } }
  if delay == 0 { fail Mistake { reason: "a delay has to be at least 1 tick" } }
  if delay > Int.max_value() - last {
    fail Mistake { reason: "a bundle would arrive later than the clock can count" }
  }

  Contact { a: parse_name(a), b: parse_name(b), first, last, delay, rate }
}

fn parse_storage(line: Int, words: [Text]) -> StorageLine {
  [_, node, bytes] = words else fail Mistake { reason: "expected `storage NODE BYTES`" }
  StorageLine { line, node: parse_name(node), bytes: parse_bytes(bytes) }
}

fn parse_outage(words: [Text]) -> Outage {
  [_, node, "from", from, "to", to] = words
    else fail Mistake { reason: "expected `offline NODE from TICK to TICK`" }

  first = parse_ticks(from)
  last = parse_ticks(to)
  if first > last {
    fail Mistake { reason: "the time offline ends before it begins" }
  }

  Outage { node: parse_name(node), first, last }
}

fn parse_name(word: Text) -> Name {
  Name.of(word)
    else fail Mistake { reason: "a name has to be one word, with no spaces or control characters" }
}

fn parse_ticks(word: Str) -> Tick {
  if word.to_int() is some(number) and number >= 0 { return number }
  fail Mistake { reason: "expected a whole number of ticks, but found `{word}`" }
}

fn parse_bytes(word: Str) -> ByteCount {
  if word.to_int() is some(number) and ByteCount.of(number) is some(bytes) { return bytes }
  fail Mistake {
    reason: "expected a whole number of bytes from 1 to 1000000000000, but found `{word}`",
  }
}

// This waits until the whole plan is read, since a node's storage may come before the node.
fn set_storage(edit nodes: Map<Text, Node>, storage: [StorageLine]) {
  for StorageLine { line, node: name, bytes } in storage {
    edit node = nodes.get(name) else fail InvalidPlan { line, reason: "there's no node {name}" }
    if node.storage is not none {
      fail InvalidPlan { line, reason: "there's already a storage line for node {name}" }
    }

    node.storage = bytes
  }
}

fn check_nodes_exist(nodes: Map<Text, Node>, contacts: [NumberedContact]) {
  claim succeeds
    == every each in contacts { nodes.has(each.contact.a) and nodes.has(each.contact.b) }

  for NumberedContact { line, contact } in contacts {
    for name in [contact.a, contact.b] {
      if not nodes.has(name) { fail InvalidPlan { line, reason: "there's no node {name}" } }
    }
  }
}

fn check_offline_nodes_exist(nodes: Map<Text, Node>, outages: [NumberedOutage]) {
  for NumberedOutage { line, outage } in outages {
    if not nodes.has(outage.node) {
      fail InvalidPlan { line, reason: "there's no node {outage.node}" }
    }
  }
}

spec fn are_apart(contacts: [NumberedContact]) -> Bool {
  every i in 0..contacts.size {
    every j in 0..i { not overlap(contacts[i].contact, contacts[j].contact) }
  }
}

// Two contacts that joined the same nodes at the same tick would leave that link's delay in doubt.
fn check_no_overlap(contacts: [NumberedContact]) {
  claim succeeds == are_apart(contacts)

  var latest = Map<(Text, Text), NumberedContact>()
  in_order = contacts.sorted_by(each => each.contact.first)
  for at, each in in_order {
    invariant are_apart(in_order[..at])
    invariant every done in in_order[..at] {
      latest.get(done.contact.pair()) is some(kept) and kept.contact.last >= done.contact.last
    }

    invariant every pair, kept in latest {
      kept.contact.pair() == pair and in_order[..at].has(kept)
    }

    if latest.put(each.contact.pair(), each) is some(earlier)
        and earlier.contact.last >= each.contact.first {
      fail InvalidPlan {
        line: max(each.line, earlier.line),
        reason: "the contact overlaps the one on line {min(each.line, earlier.line)}",
      }
    }
  }
}
