// Simulated rehearsals. The real main runs three simulated processes, which route at random. The
// rules are judged only by what those nodes hear and say, with none of the harness's own code.
import io
import json
import random
import sim
import tasks
import server/scenarios { CommandResult, run_command }
import ./main

const names: List<Text> = ["a", "b", "c"]

data Window { ends: List<Text>, first: Int, last: Int, delay: Int }

// A bundle that a node has sent, and the node that has to be handed it at tick `due`.
data Promise { id: Text, node: Text, due: Int }

// The nodes' routing software, and all that they know between them.
port Nodes {
  told(node: Str, tick: Int, line: Str)
  acknowledges(node: Str, tick: Int) -> Text
  thinking_time() -> Duration
}

shared type RandomNodes {
  windows: List<Window> = [],
  rng: random.Rng = random.new(0),
  latest_tick: Map<Text, Int> = Map(),
  created: Map<Text, Created> = Map(),
  held: List<(Text, Text)> = [],     // A node and a bundle.
  settled: List<(Text, Text)> = [],  // A bundle and its fate, in the report's words.
  promises: List<Promise> = [],
}

data Created { destination: Text, tick: Int }

with scenarios, Nodes = RandomNodes {}

// The seed decides the contacts, and all that the nodes go on to do.
fn RandomNodes.draw_plan(edit self, seed: u64) -> Text {
  @rng = random.new(seed)
  for (one, other) in [("a", "b"), ("c", "b"), ("a", "c")] {
    var first = @rng.below(3)
    for _ in 0..1 + @rng.below(2) {
      last = first + @rng.below(3)
      @windows.push(Window { ends: [one, other], first, last, delay: 1 + @rng.below(3) })
      first = last + 1 + @rng.below(2)
    }
  }

  nodes = names.map(name => "node {name} {name}\n")
  contacts = @windows.map(window => {
    "contact {window.ends.join(" ")} from {window.first} to {window.last} delay {window.delay}\n"
  })

  (nodes + contacts).join("")
}

fn RandomNodes.delay(self, from: Str, to: Str, tick: Int) -> Int? {
  for window in @windows {
    joins = from != to and window.ends.has(from) and window.ends.has(to)
    if joins and window.first <= tick <= window.last { return window.delay }
  }

  none
}

RandomNodes is Nodes {
  fn told(edit self, node: Str, tick: Int, line: Str) {
    expect tick == (@latest_tick.get(node) else -1) + 1
    @latest_tick[node] = tick
    @read_message(node, tick, line) catch e { panic("the message is malformed: {e}") }
  }

  fn acknowledges(edit self, node: Str, tick: Int) -> Text {
    var create = List<Text>(), send = List<Text>(), drop = List<Text>()
    if @rng.below(2) == 0 {
      id = "{node}{tick}"
      destination = names[@rng.below(3)]
      @created[id] = Created { destination, tick }
      @held.push((node, id))
      create.push(json.object().put("id", id).put("destination", destination).finish())
    }

    for (holder, id) in copy @held {
      if holder != node or @rng.below(4) == 0 { continue }
      @held.retain(each => each.1 != id)
      if @rng.below(8) == 0 {
        @settled.push((id, "dropped by {node} at {tick}"))
        drop.push(json.object().put("id", id).finish())
        continue
      }

      to = names[@rng.below(3)]
      @promises.push(match @delay(node, to, tick) {
        some(delay) => Promise { id, node: to, due: tick + delay }
        none => Promise { id, node, due: tick + 1 }
      })

      send.push(json.object().put("id", id).put("to", to).put("payload", "of {id}").finish())
    }

    lists =
      "\"create\":[{create.join(",")}],\"send\":[{send.join(",")}],\"drop\":[{drop.join(",")}]"
    "\{\"ack\":{tick},{lists}}"
  }

  fn thinking_time(edit self) -> Duration { 300ms * @rng.below(4) }
}

fn RandomNodes.read_message(edit self, node: Str, tick: Int, line: Str) fails json.Error {
  message = json.parse(line)
  var links = List<Text>()
  for link in message.at("links").items() {
    links.push("{link.at("to").text()} {link.at("delay").int()}")
  }

  expect links.sorted()
    == names.filter_map(to => @delay(node, to, tick).map(delay => "{to} {delay}"))

  for list in ["arrived", "returned"] {
    for bundle in message.at(list).items() {
      id = bundle.at("id").text()
      expect bundle.at("payload").text() == "of {id}"
      if list == "arrived" and @created[id].destination == node {
        @settled.push((id, "delivered at {tick}"))
      } else {
        @held.push((node, id))
      }
    }
  }
}

fn RandomNodes.is_pending(self, promise: Promise) -> Bool {
  (@latest_tick.get(promise.node) else -1) < promise.due
}

// A bundle that's late or handed to the wrong node is in no place. One that's early is in two.
fn RandomNodes.has_each_bundle_once(self) -> Bool {
  @created.all((id, _) => {
    held = @held.count(each => each.1 == id)
    settled = @settled.count(each => each.0 == id)
    held + settled + @promises.count(promise => promise.id == id and @is_pending(promise)) == 1
  })
}

// The bundle's fate once the last tick is over. One that was returned then is still its sender's.
fn RandomNodes.fate(self, id: Str) -> Text {
  if @settled.first_where(each => each.0 == id) is some((_, fate)) { return fate }
  if @held.first_where(each => each.1 == id) is some((node, _)) { return "held by {node}" }
  promise = @promises.last_where(promise => promise.id == id) else panic("it's somewhere")
  "held by {promise.node}"
}

fn run_node(name: Str) -> u8 {
  io.each_stdin_line(line => {
    tick = json.parse(line).at("tick").int()
    Nodes.told(name, tick, line.utf8_lossy())
    _ = tasks.sleep(Nodes.thinking_time())
    io.write_stdout("{Nodes.acknowledges(name, tick)}\n")
  }) catch _ {
    return 1
  }

  0
}

fn no_bundle_has_vanished() -> Bool { Nodes.has_each_bundle_once() }

// Plays the nodes' plan, and checks the rules that hold however the rehearsal ends.
fn rehearse(seed: u64, play: fn() -> CommandResult) -> CommandResult {
  var outcome = CommandResult {}
  files: [(Str, [u8])] = [("plan", Nodes.draw_plan(seed))]
  scenarios.run(main.main, autostart: false, files: files, other_programs: run_node, () => {
    outcome = always(no_bundle_has_vanished, play)
  })

  expect before Nodes.told(_, tick, _) {
    tick == 0 or every name in names { Nodes.acknowledges(name, tick - 1) returned _ }
  }

  outcome
}

fn rows_for(report: Str, id: Str) -> List<Str> {
  report.lines().filter(line => line.starts_with("{id} "))
}

fn expect_whole_report(report: Str) {
  expect report.contains("Bundles: {Nodes.created.size} created,") or Nodes.created.is_empty()
  for id, _ in Nodes.created {
    expect rows_for(report, id) is [row] and row.contains("  {Nodes.fate(id)}  ")
  }
}

test "the report agrees with what the nodes saw" (seed: u64) {
  outcome = rehearse(seed, () => run_command("plan"))
  expect outcome.exit_code == 0
  expect_whole_report(outcome.stdout)
}

test "the rules hold in whatever order the processes run" {
  outcome = rehearse(1, () => simulate(only: [], () => run_command("plan")))
  expect outcome.exit_code == 0
  expect_whole_report(outcome.stdout)
}

test "the rules hold whatever fails" {
  outcome = rehearse(1, () => simulate(() => run_command("plan")))
  if outcome.exit_code == 0 { expect_whole_report(outcome.stdout) }
  if outcome.exit_code == 1 {
    [ending, fault, ..] = outcome.stdout.lines() else panic("there's no report: {outcome.stderr}")
    stopped_at = ending.trim_prefix("The rehearsal stopped at tick ").trim_suffix(".").to_int()
      else panic("the report doesn't say when it stopped")
    expect names.any(name => fault.starts_with("  Node {name} "))

    // A node that failed in the last tick may never have told the harness of a new bundle.
    for id, created in Nodes.created {
      if created.tick < stopped_at { expect rows_for(outcome.stdout, id).size == 1 }
    }
  }
}
