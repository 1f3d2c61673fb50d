const two_nodes = "node a router\nnode b router\n"

fn refusal(text: Str) -> Text {
  _ = parse(text) catch e { return "{e.line else 0}: {e.reason}" }
  "accepted"
}

test "a plan lists nodes and contacts, in any order, with comments and quotes" {
  plan = parse("""
    # One pass.
    contact ground sat from 2 to 5 delay 3  # It's a short one.

    node ground python3 'my router.py' --fast
    node sat ./router
    """)
  expect plan.nodes == [
    Node { name: "ground", program: "python3", arguments: ["my router.py", "--fast"] },
    Node { name: "sat", program: "./router", arguments: [] },
  ]
  expect plan.contacts == [Contact { a: "ground", b: "sat", first: 2, last: 5, delay: 3 }]
}

test "a plan may have a byte-order mark and CR LF" {
  expect parse("\u{feff}node a router\r\nnode b router\r\n") == parse(two_nodes)
}

table Break | text: Str {
  lf        | "\n"
  cr        | "\r"
}

// What follows a line: maybe a comment, and then one or more breaks.
data LineEnd { has_comment: Bool, first: Break, more: [Break?; 2] }

fn LineEnd.text(self) -> Text {
  comment = if @has_comment { " # A remark." } else { "" }
  "{comment}{@first.text}" + @more.filter_map(each => each.map(it => "{it.text}")).join("")
}

test "however its lines end, a plan is read in full, or refused at its first lone carriage return" (
  ends: [LineEnd; 4],
) {
  lines = [
    "node a router",
    "node b 'other router'",
    "contact a b from 0 to 5 delay 1",
    "storage a 9",
  ]
  var text = ""
  for at, line in lines { text += "{line}{ends[at].text()}" }

  var line = 1
  for at, byte in text.bytes {
    if byte == '\n' { line += 1 }
    if byte == '\r' and text.get(at + 1) is some(next) and next != '\n' {
      expect refusal(text).starts_with("{line}: ")
      return
    }
  }

  expect parse(text) == parse(lines.map(each => "{each}\n").join(""))
}

test refusal {
  "# nothing"            => "0: the plan has no nodes"
  "nodes a router"       => "1: expected a line that begins with `node`, `contact`, `storage` or `offline`"
  "node a"               => "1: expected `node NAME PROGRAM [ARGUMENT...]`"
  "node a 'router"       => "1: a quote is left open, or the line ends with a backslash"
  "node 'a b' router"    => "1: a name has to be one word, with no spaces or control characters"
  "node '' router"       => "1: a name has to be one word, with no spaces or control characters"
  "node a x\n\nnode a y" => "3: there's already a node a"
}

fn contact_refusal(words: Str) -> Text { refusal("{two_nodes}contact {words}") }

test contact_refusal {
  "a b from 4 to 4 delay 1"                   => "accepted"
  "a b 0 4 1"                                 => "3: expected `contact NODE NODE from TICK to TICK delay TICKS`"
  "a c from 0 to 4 delay 1"                   => "3: there's no node c"
  "c a from 0 to 4 delay 1"                   => "3: there's no node c"
  "a a from 0 to 4 delay 1"                   => "3: a contact has to join two different nodes"
  "a b from 5 to 4 delay 1"                   => "3: the contact ends before it begins"
  "a b from 0 to 4 delay 0"                   => "3: a delay has to be at least 1 tick"
  "a b from -1 to 4 delay 1"                  => "3: expected a whole number of ticks, but found `-1`"
  "a b from 0 to 4 delay 1.5"                 => "3: expected a whole number of ticks, but found `1.5`"
  "a b from 0 to 9223372036854775807 delay 1" => "3: a bundle would arrive later than the clock can count"
  "a b from 4 to 9 delay 1\ncontact b a from 0 to 4 delay 2" => "4: the contact overlaps the one on line 3"
}

fn rate_refusal(words: Str) -> Text { contact_refusal("a b from 0 to 4 delay 1 {words}") }

test rate_refusal {
  "rate 1"             => "accepted"
  "rate 1000000000000" => "accepted"
  "rate 0"             => "3: expected a whole number of bytes from 1 to 1000000000000, but found `0`"
  "rate -5"            => "3: expected a whole number of bytes from 1 to 1000000000000, but found `-5`"
  "rate 1,000"         => "3: expected a whole number of bytes from 1 to 1000000000000, but found `1,000`"
  "rate 1000000000001" => "3: expected a whole number of bytes from 1 to 1000000000000, but found `1000000000001`"
  "rate"               => "3: expected `rate BYTES` or nothing after the delay"
  "speed 5"            => "3: expected `rate BYTES` or nothing after the delay"
  "rate 5 rate 6"      => "3: expected `rate BYTES` or nothing after the delay"
}

test "a node's storage may come anywhere in the plan" {
  plan = parse("storage c 1\n{two_nodes}node c router\nstorage a 1000000000000")
  expect plan.nodes.map(node => node.storage) == [1_000_000_000_000, none, 1]
  expect refusal("storage a 5") == "1: there's no node a"
}

fn storage_refusal(words: Str) -> Text { refusal("{two_nodes}storage {words}") }

test storage_refusal {
  "a"                => "3: expected `storage NODE BYTES`"
  "a 5 bytes"        => "3: expected `storage NODE BYTES`"
  "c 5"              => "3: there's no node c"
  "a 0"              => "3: expected a whole number of bytes from 1 to 1000000000000, but found `0`"
  "a 1k"             => "3: expected a whole number of bytes from 1 to 1000000000000, but found `1k`"
  "a 1000000000001"  => "3: expected a whole number of bytes from 1 to 1000000000000, but found `1000000000001`"
  "a 5\nstorage b 5" => "accepted"
  "a 5\nstorage a 6" => "4: there's already a storage line for node a"
}

test "offline lines may come anywhere and overlap, and don't change the last tick" {
  plan = parse("""
    offline b from 1 to 9223372036854775807
    node a router
    node b router
    offline b from 0 to 1  # Safe mode.
    contact a b from 0 to 2 delay 2
    offline a from 7 to 7
    """)
  expect plan.outages == [
    Outage { node: "b", first: 1, last: Int.max_value() },
    Outage { node: "b", first: 0, last: 1 },
    Outage { node: "a", first: 7, last: 7 },
  ]
  expect plan.last_tick() == 4
}

test "an offline line for an unknown node is named, even in a plan with no nodes" {
  expect refusal("offline a from 0 to 1") == "1: there's no node a"
}

fn offline_refusal(words: Str) -> Text { refusal("{two_nodes}offline {words}") }

test offline_refusal {
  "a from 4 to 4"                   => "accepted"
  "c from 0 to 4"                   => "3: there's no node c"
  "a from 5 to 4"                   => "3: the time offline ends before it begins"
  "a"                               => "3: expected `offline NODE from TICK to TICK`"
  "a from 0"                        => "3: expected `offline NODE from TICK to TICK`"
  "a from 0 until 4"                => "3: expected `offline NODE from TICK to TICK`"
  "a b from 0 to 4"                 => "3: expected `offline NODE from TICK to TICK`"
  "a from 0 to 4 delay 1"           => "3: expected `offline NODE from TICK to TICK`"
  "a from -1 to 4"                  => "3: expected a whole number of ticks, but found `-1`"
  "a from 0 to 4.5"                 => "3: expected a whole number of ticks, but found `4.5`"
  "a from 0 to 9223372036854775808" => "3: expected a whole number of ticks, but found `9223372036854775808`"
}

test "two contacts can't overlap even while one of their nodes is offline" {
  lines = "contact a b from 5 to 9 delay 1\noffline b from 0 to 9\ncontact b a from 0 to 5 delay 2"
  expect refusal(two_nodes + lines) == "5: the contact overlaps the one on line 3"
}

test "an unknown node is reported for storage, then for an outage, then for a contact" {
  text = "node a router\ncontact a mars from 0 to 1 delay 1\noffline venus from 0 to 1\n"
  expect refusal(text + "storage pluto 10") == "4: there's no node pluto"
  expect refusal(text) == "3: there's no node venus"
}

test "a contact's unknown node is reported ahead of an overlap on an earlier line" {
  overlapping = "contact a b from 0 to 1 delay 1\ncontact a b from 1 to 2 delay 1\n"
  expect refusal(two_nodes + overlapping + "contact mars a from 0 to 1 delay 1")
    == "5: there's no node mars"
}

table Pair | words: Str | id: Int {
  ab       | "a b"      | 0
  ba       | "b a"      | 0
  ac       | "a c"      | 1
}

type Short = Int where 0 <= it <= 9
data Window { pair: Pair, first: Short, length: Short }

test "a plan is refused just when two contacts join the same nodes at one tick" (
  windows: List<Window>,
) {
  var text = two_nodes + "node c router\n", taken = Set<(Int, Int)>(), has_overlap = false
  for Window { pair, first, length } in windows {
    text += "contact {pair.words} from {first} to {first + length} delay 1\n"
    for tick in first..=first + length {
      if not taken.add((pair.id, tick)) { has_overlap = true }
    }
  }

  if has_overlap {
    expect refusal(text).contains("overlaps")
  } else {
    expect parse(text).contacts.size == windows.size
  }
}
