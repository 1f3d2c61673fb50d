// Reads a plan's text, and says what's wrong with one that's refused.
part of plan

// `line` is none if the mistake is in the plan as a whole.
pub data InvalidPlan { line: Int?, reason: Text }

// Why a line is refused, before its number is known.
type Mistake { reason: Text }

// Something that the plan says, and the line that says it.
type Numbered<T> { line: Int, item: T }

type Storage { node: Name, bytes: ByteCount }

// What the lines say, before they're checked against each other. That has to wait until they've all
// been read, since a line may name a node that comes later.
type Draft {
  nodes: Map<Text, Node>,
  contacts: List<Numbered<Contact>>,
  storage: List<Numbered<Storage>>,
  outages: List<Numbered<Outage>>,
}

// Only the first mistake that's found is reported. So the order of these steps decides which one a
// user is told of, even if a later step would find one on an earlier line.
pub fn parse(text: Str) -> Plan {
  check_line_endings(text)
  var draft = read_lines(text)
  set_storage(edit draft.nodes, draft.storage)
  check_outages_name_nodes(draft.nodes, draft.outages)
  if draft.nodes.is_empty() {
    fail InvalidPlan { line: none, reason: "the plan has no nodes" }
  }

  check_contacts_name_nodes(draft.nodes, draft.contacts)
  check_no_overlap(draft.contacts)
  Plan {
    nodes: draft.nodes.values(),
    contacts: draft.contacts.map(each => each.item),
    outages: draft.outages.map(each => each.item),
  }
}

// An editor may show a lone carriage return as a line's end, but what follows would be read as more
// of the same line.
fn check_line_endings(text: Str) {
  for index, source in text.trim_suffix("\r").lines() {
    if source.has('\r') {
      fail InvalidPlan {
        line: index + 1,
        reason: "a carriage return has to be followed by a line feed",
      }
    }
  }
}

// Stops at the first line that's malformed, or that repeats a node's name.
fn read_lines(text: Str) -> Draft {
  claim if succeeds {
    every name, node in result.nodes { node.name == name }
      and every each in result.contacts { each.item.a != each.item.b }
  }

  var draft = Draft { nodes: Map(), contacts: [], storage: [], outages: [] }
  for index, source in text.trim_prefix("\u{feff}").lines() {
    invariant every name, node in draft.nodes { node.name == name }
    invariant every each in draft.contacts { each.item.a != each.item.b }

    line = index + 1
    {
      words = shlex.split(source, skip_comments: true)
        else fail Mistake { reason: "a quote is left open, or the line ends with a backslash" }
      match words.first() else continue {
        "node" => add_node(edit draft.nodes, parse_node(words))
        "contact" => draft.contacts.push(Numbered { line, item: parse_contact(words) })
        "storage" => draft.storage.push(Numbered { line, item: parse_storage(words) })
        "offline" => draft.outages.push(Numbered { line, item: parse_outage(words) })
        else => fail Mistake {
          reason: "expected a line that begins with `node`, `contact`, `storage` or `offline`",
        }
      }
    } catch mistake {
      fail InvalidPlan { line, reason: mistake.reason }
    }
  }

  draft
}

fn add_node(edit nodes: Map<Text, Node>, node: Node) {
  if nodes.has(node.name) {
    fail Mistake { reason: "there's already a node {node.name}" }
  }

  nodes[node.name] = node
}

fn parse_node(words: [Text]) -> Node {
  [_, name, program, ..] = words
    else fail Mistake { reason: "expected `node NAME PROGRAM [ARGUMENT...]`" }

  Node { name: parse_name(name), program, arguments: copy words[3..] }
}

fn parse_contact(words: [Text]) -> Contact {
  claim if succeeds { result.a != result.b }

  [_, a, b, "from", from, "to", to, "delay", after, ..] = words
    else fail Mistake { reason: "expected `contact NODE NODE from TICK to TICK delay TICKS`" }

  rate: ByteCount? = match words[9..] {
    [] => none
    ["rate", bytes] => parse_bytes(bytes)
    else => fail Mistake { reason: "expected `rate BYTES` or nothing after the delay" }
  }

  first = parse_ticks(from)
  last = parse_ticks(to)
  delay = parse_ticks(after)
  if a == b {
    fail Mistake { reason: "a contact has to join two different nodes" }
  }

  if first > last { fail Mistake { reason: "the contact ends before it begins" } }
  if delay == 0 { fail Mistake { reason: "a delay has to be at least 1 tick" } }
  if delay > Int.max_value() - last {
    fail Mistake { reason: "a bundle would arrive later than the clock can count" }
  }

  Contact { a: parse_name(a), b: parse_name(b), first, last, delay, rate }
}

fn parse_storage(words: [Text]) -> Storage {
  [_, node, bytes] = words else fail Mistake { reason: "expected `storage NODE BYTES`" }
  Storage { node: parse_name(node), bytes: parse_bytes(bytes) }
}

fn parse_outage(words: [Text]) -> Outage {
  [_, node, "from", from, "to", to] = words
    else fail Mistake { reason: "expected `offline NODE from TICK to TICK`" }

  first = parse_ticks(from)
  last = parse_ticks(to)
  if first > last {
    fail Mistake { reason: "the time offline ends before it begins" }
  }

  Outage { node: parse_name(node), first, last }
}

fn parse_name(word: Text) -> Name {
  Name.of(word)
    else fail Mistake { reason: "a name has to be one word, with no spaces or control characters" }
}

fn parse_ticks(word: Str) -> Tick {
  if word.to_int() is some(number) and number >= 0 { return number }
  fail Mistake { reason: "expected a whole number of ticks, but found `{word}`" }
}

fn parse_bytes(word: Str) -> ByteCount {
  if word.to_int() is some(number) and ByteCount.of(number) is some(bytes) { return bytes }
  fail Mistake {
    reason: "expected a whole number of bytes from 1 to 1000000000000, but found `{word}`",
  }
}

fn check_node_exists(nodes: Map<Text, Node>, name: Name, line: Int) {
  if not nodes.has(name) { fail InvalidPlan { line, reason: "there's no node {name}" } }
}

fn set_storage(edit nodes: Map<Text, Node>, storage: [Numbered<Storage>]) {
  for Numbered { line, item: Storage { node: name, bytes } } in storage {
    check_node_exists(nodes, name, line)
    if nodes[name].storage is not none {
      fail InvalidPlan { line, reason: "there's already a storage line for node {name}" }
    }

    nodes[name].storage = bytes
  }
}

fn check_outages_name_nodes(nodes: Map<Text, Node>, outages: [Numbered<Outage>]) {
  for Numbered { line, item: outage } in outages { check_node_exists(nodes, outage.node, line) }
}

fn check_contacts_name_nodes(nodes: Map<Text, Node>, contacts: [Numbered<Contact>]) {
  claim succeeds == every each in contacts { nodes.has(each.item.a) and nodes.has(each.item.b) }

  for Numbered { line, item: contact } in contacts {
    check_node_exists(nodes, contact.a, line)
    check_node_exists(nodes, contact.b, line)
  }
}

spec fn are_apart(contacts: [Numbered<Contact>]) -> Bool {
  every i in 0..contacts.size {
    every j in 0..i { not overlap(contacts[i].item, contacts[j].item) }
  }
}

// Two contacts that joined the same nodes at the same tick would leave that link's delay in doubt.
fn check_no_overlap(contacts: [Numbered<Contact>]) {
  claim succeeds == are_apart(contacts)

  var latest = Map<(Text, Text), Numbered<Contact>>()
  in_order = contacts.sorted_by(each => each.item.first)
  for at, each in in_order {
    invariant are_apart(in_order[..at])
    invariant every done in in_order[..at] {
      latest.get(done.item.pair()) is some(kept) and kept.item.last >= done.item.last
    }

    invariant every pair, kept in latest { kept.item.pair() == pair and in_order[..at].has(kept) }

    if latest.put(each.item.pair(), each) is some(earlier)
        and earlier.item.last >= each.item.first {
      fail InvalidPlan {
        line: max(each.line, earlier.line),
        reason: "the contact overlaps the one on line {min(each.line, earlier.line)}",
      }
    }
  }
}
