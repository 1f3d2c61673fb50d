// Three nodes that route at random, and check each message that they get.
import io
import json
import random
import tasks
import server/scenarios
import ./random_plan { RandomPlan, draw_bytes, names }
import ./report_model { Action, ReportModel, Request }

// A bundle that a node has sent, and the node that has to be handed it at tick `due`.
data Promise { id: Text, node: Text, due: Int, is_full: Bool = false }

// What a node may be set to do wrong. After the first four, its answer isn't carried out.
pub table Misdeed | is_heard: Bool {
  is_late         | false
  exits           | false
  babbles         | false
  skips_a_tick    | false
  talks_on        | true
  reuses_an_id    | true
  sends_anothers  | true
  drops_anothers  | true
  hoards          | true
}

// The nodes' routing software, and all that they know between them.
pub port Nodes {
  told(node: Str, tick: Int, line: Str)
  acknowledges(node: Str, tick: Int) -> Text
  thinking_time() -> Duration
  misdeed(node: Str, tick: Int) -> Misdeed?
}

pub shared type RandomNodes {
  pub plan: RandomPlan = RandomPlan {},
  rng: random.Rng = random.new(0),
  pub latest_tick: Map<Text, Int> = Map(),
  created: Map<Text, Created> = Map(),
  held: List<(Text, Text)> = [],  // A node and a bundle.
  settled: List<Text> = [],       // The bundles that were delivered or dropped.
  promises: List<Promise> = [],
  requests: List<Request> = [],
  pub misdeeds: List<Misdeed?> = [none, none, none],  // What each node does wrong, at `bad_tick`.
  pub bad_tick: Int = 0,
  // The bundle that a node tried to send or drop, and didn't have.
  pub stolen: Map<Text, Text> = Map(),
}

data Created { destination: Text, tick: Int, size: Int? }

with scenarios, Nodes = RandomNodes.new()

pub fn RandomNodes.new() -> RandomNodes { RandomNodes {} }

// The seed decides the plan, and all that the nodes go on to do.
pub fn RandomNodes.draw_plan(edit self, seed: u64) -> Text {
  @rng = random.new(seed)
  @plan = RandomPlan.draw(edit @rng)
  @plan.text
}

pub fn RandomNodes.model(self) -> ReportModel {
  ReportModel {
    plan: @plan,
    requests: @requests,
    sizes: Map.of(@created.keys(), id => (id, @size(id))),
  }
}

fn RandomNodes.size(self, id: Str) -> Int { @created.get(id)?.size else 1 }

// Whether the link is open, and the bundle is too large for what this tick's sends have left of it.
fn RandomNodes.is_too_much(self, id: Str, from: Str, to: Str, tick: Int) -> Bool {
  rate = @plan.window(from, to, tick)?.rate else return false
  ahead =
    @requests.filter(each => each.node == from and each.tick == tick and each.action == :send(to))
  ahead.sum(request => @size(request.id)) + @size(id) > rate
}

pub RandomNodes is Nodes {
  fn told(edit self, node: Str, tick: Int, line: Str) {
    expect tick == (@latest_tick.get(node) else -1) + 1
    @latest_tick[node] = tick
    @read_message(node, tick, line) catch e { panic("the message is malformed: {e}") }
  }

  fn acknowledges(edit self, node: Str, tick: Int) -> Text {
    var answer = Answer { node, tick }
    @make_bad_requests(edit answer)
    @maybe_create(edit answer)
    @route_bundles(edit answer)
    answer.line()
  }

  fn thinking_time(edit self) -> Duration { 300ms * @rng.below(4) }

  fn misdeed(self, node: Str, tick: Int) -> Misdeed? {
    if tick == @bad_tick { @misdeeds[position(node)] } else { none }
  }
}

pub fn position(node: Str) -> Int { names.find(node) else panic("it's a node") }

// The misdeeds that are requests. `run_node` does those that are ways of answering.
fn RandomNodes.make_bad_requests(edit self, edit answer: Answer) {
  match @misdeed(answer.node, answer.tick) {
    some(:reuses_an_id) => {
      // Only the first such node in the plan gets the id, and only once.
      @record(answer, "prize", :create("a"))
      for _ in 0..2 { answer.create("prize", "a") }
    }
    some(:sends_anothers) => answer.send(@steal(answer.node), "b")
    some(:drops_anothers) => answer.drop(@steal(answer.node))
    else => {}
  }
}

// A node that hoards always creates a bundle, which is larger than any node's storage.
fn RandomNodes.maybe_create(edit self, edit answer: Answer) {
  Answer { node, tick, .. } = answer
  hoards = @misdeed(node, tick) == :hoards
  if not hoards and @rng.below(2) != 0 { return }

  id = "{node}{tick}"
  destination = names[@rng.below(3)]
  size: Int? = if hoards { 7 } else { draw_bytes(edit @rng, 3) }
  @created[id] = Created { destination, tick, size }
  @held.push((node, id))
  @record(answer, id, :create(destination))
  answer.create(id, destination, size)
}

// Keeps, sends or drops each bundle that the node holds.
fn RandomNodes.route_bundles(edit self, edit answer: Answer) {
  (node, tick) = (copy answer.node, answer.tick)
  var load = 0
  for (_, id) in @held.filter(each => each.0 == node) {
    to = names[@rng.below(3)]
    is_kept = @rng.below(4) == 0
    stays = is_kept or @is_too_much(id, node, to, tick) or @plan.window(node, to, tick) is none
    if (stays and @refuses_load(node, tick, load + @size(id))) or @rng.below(8) == 0 {
      @drop(edit answer, id)
      continue
    }

    if stays { load += @size(id) }
    if not is_kept { @send(edit answer, id, to) }
  }
}

// A node drops what it has no room for, unless it's about to stop the rehearsal anyway.
fn RandomNodes.refuses_load(self, node: Str, tick: Int, load: Int) -> Bool {
  is_careful = @misdeed(node, tick) is none | some(:talks_on)
  is_careful and @plan.storage.get(node) is some(storage) and load > storage
}

fn RandomNodes.drop(edit self, edit answer: Answer, id: Str) {
  @held.retain(each => each.1 != id)
  @settled.push(id)
  @record(answer, id, :drop)
  answer.drop(id)
}

fn RandomNodes.send(edit self, edit answer: Answer, id: Str, to: Str) {
  Answer { node, tick, .. } = answer
  is_full = @is_too_much(id, node, to, tick)
  @held.retain(each => each.1 != id)
  @promises.push(match @plan.window(node, to, tick) {
    some(window) if not is_full => Promise { id, node: to, due: tick + window.delay }
    else => Promise { id, node, due: tick + 1, is_full }
  })

  @record(answer, id, if is_full { :send_too_much(to) } else { :send(to) })
  answer.send(id, to, payload: "of {id}")
}

fn RandomNodes.record(edit self, answer: Answer, id: Str, action: Action) {
  @requests.push(Request { node: answer.node, tick: answer.tick, id, action })
}

// Picks a bundle that's with another node, under way, delivered or dropped, if there's one.
fn RandomNodes.steal(edit self, node: Str) -> Text {
  ids = @created.keys().filter(id => not @held.any(each => each.0 == node and each.1 == id))
  id: Text = @rng.choice(ids) else "nothing"
  @stolen[node] = id
  id
}

// An acknowledgement that's being written, with the JSON of each request.
data Answer {
  node: Text,
  tick: Int,
  creates: List<Text> = [],
  sends: List<Text> = [],
  drops: List<Text> = [],
}

fn Answer.create(edit self, id: Str, destination: Str, size: Int? = none) {
  entry = json.object().put("id", id).put("destination", destination)
  @creates.push(
    if size is some(bytes) { entry.put("size", bytes).finish() } else { entry.finish() }
  )
}

fn Answer.send(edit self, id: Str, to: Str, payload: Text? = none) {
  entry = json.object().put("id", id).put("to", to)
  @sends.push(
    if payload is some(text) { entry.put("payload", text).finish() } else { entry.finish() }
  )
}

fn Answer.drop(edit self, id: Str) { @drops.push(json.object().put("id", id).finish()) }

fn Answer.line(self) -> Text {
  lists =
    "\"create\":[{@creates.join(",")}],\"send\":[{@sends.join(",")}],\"drop\":[{@drops.join(",")}]"
  "{opening(@node, @tick)}{lists}}"
}

// How an answer begins. Its spaces tell the nodes apart in the record of what was written.
fn opening(node: Str, tick: Int) -> Text { "\{\"ack\":{" ".repeat(position(node))}{tick}," }

// A node that's killed during its write may or may not have got its answer into the pipe.
pub type Written = yes | no | maybe

pub fn written(node: Str, tick: Int) -> Written {
  start = opening(node, tick)
  writes = Stdout.write_unbuffered.calls
  write = writes.first_where(call => call.args.data.starts_with(start)) else return :no
  match write.result {
    some(:done) => :yes
    some(_) => :no
    none => :maybe
  }
}

fn RandomNodes.read_message(edit self, node: Str, tick: Int, line: Str) fails json.Error {
  message = json.parse(line)
  expect message.at("storage").opt_int() == @plan.storage.get(node)

  var links = List<(Text, Int, Int?)>()
  for link in message.at("links").items() {
    links.push((link.at("to").text(), link.at("delay").int(), link.at("rate").opt_int()))
  }

  expect links.sorted_by(link => link.0[..]) == names.filter_map(
    to => @plan.window(node, to, tick).map(window => (to, window.delay, window.rate))
  )

  for list in ["arrived", "returned"] {
    for bundle in message.at(list).items() {
      id = bundle.at("id").text()
      expect bundle.at("payload").text() == "of {id}"
      expect bundle.at("size").opt_int() == if list == "arrived" { @created[id].size } else { none }
      is_full = @promises.has(Promise { id, node, due: tick, is_full: true })
      expect bundle.at("full").opt_bool() == if is_full { true } else { none }
      if list == "arrived" and @created[id].destination == node {
        @settled.push(id)
      } else {
        @held.push((node, id))
      }
    }
  }
}

fn RandomNodes.is_pending(self, promise: Promise) -> Bool {
  (@latest_tick.get(promise.node) else -1) < promise.due
}

// A bundle that's late or handed to the wrong node is in no place. One that's early is in two.
pub fn RandomNodes.has_each_bundle_once(self) -> Bool {
  @created.all((id, _) => {
    held = @held.count(each => each.1 == id)
    settled = @settled.count(each => each == id)
    held + settled + @promises.count(promise => promise.id == id and @is_pending(promise)) == 1
  })
}

type GivesUp {}

// The program of each node's simulated process.
pub fn run_node(name: Str) -> u8 {
  io.each_stdin_line(line => {
    tick = json.parse(line).at("tick").int()
    Nodes.told(name, tick, line.utf8_lossy())
    _ = tasks.sleep(Nodes.thinking_time())
    misdeed = Nodes.misdeed(name, tick)
    if misdeed == :is_late { _ = tasks.sleep(11s) }
    if misdeed == :exits { fail GivesUp {} }
    answer = Nodes.acknowledges(name, tick)
    io.write_stdout(match misdeed {
      some(:babbles) => "hello\n{answer}\n"
      some(:skips_a_tick) => "{answer.replace(opening(name, tick), opening(name, tick + 1))}\n"
      some(:talks_on) => "{answer}\nhello\n"
      else => "{answer}\n"
    })
  }) catch _ {
    return 1
  }

  0
}
