// Simulated rehearsals. The real main runs three simulated processes, which route at random. The
// rules are judged only by what those nodes hear and say, with none of the harness's own code.
import io
import json
import random
import sim
import tasks
import unix
import server/scenarios { CommandResult, becomes_true, main_host, run_command, start_command, wait }
import ./main
import ./simulation/random_plan { RandomPlan, draw_bytes, names }
import ./simulation/report_model { Action, ReportModel, Request }

// A bundle that a node has sent, and the node that has to be handed it at tick `due`.
data Promise { id: Text, node: Text, due: Int, is_full: Bool = false }

// What a node may be set to do wrong. After the first four, its answer isn't carried out.
table Misdeed    | is_heard: Bool {
  is_late        | false
  exits          | false
  babbles        | false
  skips_a_tick   | false
  talks_on       | true
  reuses_an_id   | true
  sends_anothers | true
  drops_anothers | true
  hoards         | true
}

// The nodes' routing software, and all that they know between them.
port Nodes {
  told(node: Str, tick: Int, line: Str)
  acknowledges(node: Str, tick: Int) -> Text
  thinking_time() -> Duration
  misdeed(node: Str, tick: Int) -> Misdeed?
}

shared type RandomNodes {
  plan: RandomPlan = RandomPlan {},
  rng: random.Rng = random.new(0),
  latest_tick: Map<Text, Int> = Map(),
  created: Map<Text, Created> = Map(),
  held: List<(Text, Text)> = [],  // A node and a bundle.
  settled: List<Text> = [],       // The bundles that were delivered or dropped.
  promises: List<Promise> = [],
  requests: List<Request> = [],
  misdeeds: List<Misdeed?> = [none, none, none],  // What each node does wrong, at `bad_tick`.
  bad_tick: Int = 0,
  // The bundle that a node tried to send or drop, and didn't have.
  stolen: Map<Text, Text> = Map(),
}

data Created { destination: Text, tick: Int, size: Int? }

with scenarios, Nodes = RandomNodes {}

// The seed decides the plan, and all that the nodes go on to do.
fn RandomNodes.draw_plan(edit self, seed: u64) -> Text {
  @rng = random.new(seed)
  @plan = RandomPlan.draw(edit @rng)
  @plan.text
}

fn RandomNodes.model(self) -> ReportModel {
  ReportModel {
    plan: @plan,
    requests: @requests,
    sizes: Map.of(@created.keys(), id => (id, @size(id))),
  }
}

fn RandomNodes.size(self, id: Str) -> Int { @created.get(id)?.size else 1 }

// Whether the link is open, and the bundle is too large for what this tick's sends have left of it.
fn RandomNodes.is_too_much(self, id: Str, from: Str, to: Str, tick: Int) -> Bool {
  rate = @plan.window(from, to, tick)?.rate else return false
  ahead =
    @requests.filter(each => each.node == from and each.tick == tick and each.action == :send(to))
  ahead.sum(request => @size(request.id)) + @size(id) > rate
}

RandomNodes is Nodes {
  fn told(edit self, node: Str, tick: Int, line: Str) {
    expect tick == (@latest_tick.get(node) else -1) + 1
    @latest_tick[node] = tick
    @read_message(node, tick, line) catch e { panic("the message is malformed: {e}") }
  }

  fn acknowledges(edit self, node: Str, tick: Int) -> Text {
    var answer = Answer { node, tick }
    @make_bad_requests(edit answer)
    @maybe_create(edit answer)
    @route_bundles(edit answer)
    answer.line()
  }

  fn thinking_time(edit self) -> Duration { 300ms * @rng.below(4) }

  fn misdeed(self, node: Str, tick: Int) -> Misdeed? {
    if tick == @bad_tick { @misdeeds[position(node)] } else { none }
  }
}

fn position(node: Str) -> Int { names.find(node) else panic("it's a node") }

// The misdeeds that are requests. `run_node` does those that are ways of answering.
fn RandomNodes.make_bad_requests(edit self, edit answer: Answer) {
  match @misdeed(answer.node, answer.tick) {
    some(:reuses_an_id) => {
      // Only the first such node in the plan gets the id, and only once.
      @record(answer, "prize", :create("a"))
      for _ in 0..2 { answer.create("prize", "a") }
    }
    some(:sends_anothers) => answer.send(@steal(answer.node), "b")
    some(:drops_anothers) => answer.drop(@steal(answer.node))
    else => {}
  }
}

// A node that hoards always creates a bundle, which is larger than any node's storage.
fn RandomNodes.maybe_create(edit self, edit answer: Answer) {
  Answer { node, tick, .. } = answer
  hoards = @misdeed(node, tick) == :hoards
  if not hoards and @rng.below(2) != 0 { return }

  id = "{node}{tick}"
  destination = names[@rng.below(3)]
  size: Int? = if hoards { 7 } else { draw_bytes(edit @rng, 3) }
  @created[id] = Created { destination, tick, size }
  @held.push((node, id))
  @record(answer, id, :create(destination))
  answer.create(id, destination, size)
}

// Keeps, sends or drops each bundle that the node holds.
fn RandomNodes.route_bundles(edit self, edit answer: Answer) {
  (node, tick) = (copy answer.node, answer.tick)
  var load = 0
  for (_, id) in @held.filter(each => each.0 == node) {
    to = names[@rng.below(3)]
    is_kept = @rng.below(4) == 0
    stays = is_kept or @is_too_much(id, node, to, tick) or @plan.window(node, to, tick) is none
    if (stays and @refuses_load(node, tick, load + @size(id))) or @rng.below(8) == 0 {
      @drop(edit answer, id)
      continue
    }

    if stays { load += @size(id) }
    if not is_kept { @send(edit answer, id, to) }
  }
}

// A node drops what it has no room for, unless it's about to stop the rehearsal anyway.
fn RandomNodes.refuses_load(self, node: Str, tick: Int, load: Int) -> Bool {
  is_careful = @misdeed(node, tick) is none | some(:talks_on)
  is_careful and @plan.storage.get(node) is some(storage) and load > storage
}

fn RandomNodes.drop(edit self, edit answer: Answer, id: Str) {
  @held.retain(each => each.1 != id)
  @settled.push(id)
  @record(answer, id, :drop)
  answer.drop(id)
}

fn RandomNodes.send(edit self, edit answer: Answer, id: Str, to: Str) {
  Answer { node, tick, .. } = answer
  is_full = @is_too_much(id, node, to, tick)
  @held.retain(each => each.1 != id)
  @promises.push(match @plan.window(node, to, tick) {
    some(window) if not is_full => Promise { id, node: to, due: tick + window.delay }
    else => Promise { id, node, due: tick + 1, is_full }
  })

  @record(answer, id, if is_full { :send_too_much(to) } else { :send(to) })
  answer.send(id, to, payload: "of {id}")
}

fn RandomNodes.record(edit self, answer: Answer, id: Str, action: Action) {
  @requests.push(Request { node: answer.node, tick: answer.tick, id, action })
}

// Picks a bundle that's with another node, under way, delivered or dropped, if there's one.
fn RandomNodes.steal(edit self, node: Str) -> Text {
  ids = @created.keys().filter(id => not @held.any(each => each.0 == node and each.1 == id))
  id: Text = @rng.choice(ids) else "nothing"
  @stolen[node] = id
  id
}

// An acknowledgement that's being written, with the JSON of each request.
data Answer {
  node: Text,
  tick: Int,
  creates: List<Text> = [],
  sends: List<Text> = [],
  drops: List<Text> = [],
}

fn Answer.create(edit self, id: Str, destination: Str, size: Int? = none) {
  entry = json.object().put("id", id).put("destination", destination)
  @creates.push(
    if size is some(bytes) { entry.put("size", bytes).finish() } else { entry.finish() }
  )
}

fn Answer.send(edit self, id: Str, to: Str, payload: Text? = none) {
  entry = json.object().put("id", id).put("to", to)
  @sends.push(
    if payload is some(text) { entry.put("payload", text).finish() } else { entry.finish() }
  )
}

fn Answer.drop(edit self, id: Str) { @drops.push(json.object().put("id", id).finish()) }

fn Answer.line(self) -> Text {
  lists =
    "\"create\":[{@creates.join(",")}],\"send\":[{@sends.join(",")}],\"drop\":[{@drops.join(",")}]"
  "{opening(@node, @tick)}{lists}}"
}

// How an answer begins. Its spaces tell the nodes apart in the record of what was written.
fn opening(node: Str, tick: Int) -> Text { "\{\"ack\":{" ".repeat(position(node))}{tick}," }

// A node that's killed during its write may or may not have got its answer into the pipe.
type Written = yes | no | maybe

fn written(node: Str, tick: Int) -> Written {
  start = opening(node, tick)
  writes = Stdout.write_unbuffered.calls
  write = writes.first_where(call => call.args.data.starts_with(start)) else return :no
  match write.result {
    some(:done) => :yes
    some(_) => :no
    none => :maybe
  }
}

fn RandomNodes.read_message(edit self, node: Str, tick: Int, line: Str) fails json.Error {
  message = json.parse(line)
  expect message.at("storage").opt_int() == @plan.storage.get(node)

  var links = List<(Text, Int, Int?)>()
  for link in message.at("links").items() {
    links.push((link.at("to").text(), link.at("delay").int(), link.at("rate").opt_int()))
  }

  expect links.sorted_by(link => link.0[..]) == names.filter_map(
    to => @plan.window(node, to, tick).map(window => (to, window.delay, window.rate))
  )

  for list in ["arrived", "returned"] {
    for bundle in message.at(list).items() {
      id = bundle.at("id").text()
      expect bundle.at("payload").text() == "of {id}"
      expect bundle.at("size").opt_int() == if list == "arrived" { @created[id].size } else { none }
      is_full = @promises.has(Promise { id, node, due: tick, is_full: true })
      expect bundle.at("full").opt_bool() == if is_full { true } else { none }
      if list == "arrived" and @created[id].destination == node {
        @settled.push(id)
      } else {
        @held.push((node, id))
      }
    }
  }
}

fn RandomNodes.is_pending(self, promise: Promise) -> Bool {
  (@latest_tick.get(promise.node) else -1) < promise.due
}

// A bundle that's late or handed to the wrong node is in no place. One that's early is in two.
fn RandomNodes.has_each_bundle_once(self) -> Bool {
  @created.all((id, _) => {
    held = @held.count(each => each.1 == id)
    settled = @settled.count(each => each == id)
    held + settled + @promises.count(promise => promise.id == id and @is_pending(promise)) == 1
  })
}

type GivesUp {}

fn run_node(name: Str) -> u8 {
  io.each_stdin_line(line => {
    tick = json.parse(line).at("tick").int()
    Nodes.told(name, tick, line.utf8_lossy())
    _ = tasks.sleep(Nodes.thinking_time())
    misdeed = Nodes.misdeed(name, tick)
    if misdeed == :is_late { _ = tasks.sleep(11s) }
    if misdeed == :exits { fail GivesUp {} }
    answer = Nodes.acknowledges(name, tick)
    io.write_stdout(match misdeed {
      some(:babbles) => "hello\n{answer}\n"
      some(:skips_a_tick) => "{answer.replace(opening(name, tick), opening(name, tick + 1))}\n"
      some(:talks_on) => "{answer}\nhello\n"
      else => "{answer}\n"
    })
  }) catch _ {
    return 1
  }

  0
}

fn no_bundle_has_vanished() -> Bool { Nodes.has_each_bundle_once() }

// Plays the nodes' plan, and checks the rules that hold however the rehearsal ends.
fn rehearse(seed: u64, play: fn() -> CommandResult) -> CommandResult {
  var outcome = CommandResult {}
  files: [(Str, [u8])] = [("plan", Nodes.draw_plan(seed))]
  scenarios.run(main.main, autostart: false, files: files, other_programs: run_node, () => {
    outcome = always(no_bundle_has_vanished, play)
  })

  expect before Nodes.told(_, tick, _) {
    tick == 0 or every name in names { Nodes.acknowledges(name, tick - 1) returned _ }
  }

  outcome
}

// The report's lines, without the spaces that align them.
fn lines_of(report: Str) -> List<Text> { report.lines().map(line => line.words().list().join(" ")) }

// The lines that say how the rehearsal ended, and all that follow them.
fn parts_of(report: Str) -> (List<Text>, List<Text>) {
  (ending, some(tables)) = report.cut_text("\n\n") else panic("there's no report")
  (lines_of(ending), lines_of(tables))
}

fn expect_finished(outcome: CommandResult) {
  now = Nodes.plan.last_tick()
  expect outcome.exit_code == 0
  expect names.all(name => Nodes.latest_tick.get(name) == now)
  (ending, tables) = parts_of(outcome.stdout)
  expect ending == ["The rehearsal finished at tick {now}."]
  expect tables == Nodes.model().table_lines(now, heard: names)
}

test "the report agrees with what the nodes saw" (seed: u64) {
  expect_finished(rehearse(seed, () => run_command("plan")))
}

test "the rules hold in whatever order the processes run" {
  expect_finished(rehearse(1, () => simulate(only: [], () => run_command("plan"))))
}

// The tick that the report's first line gives. Every earlier one has to have been answered by all.
fn check_final_tick(line: Str) -> Int {
  now = line.cut_last(' ').1?.trim_suffix(".").to_int() else panic("it doesn't give the tick")
  expect names.all(name => now == 0 or written(name, now - 1) != :no)
  expect Nodes.latest_tick.all((_, tick) => tick <= now)
  now
}

// The report has to name each node that didn't answer its last tick, and none that did.
fn expect_report_after_failures(outcome: CommandResult) {
  (ending, tables) = parts_of(outcome.stdout)
  now = check_final_tick(ending[0])
  heard = names.filter(name => not ending.any(line => line.starts_with("Node {name} ")))
  for name in names {
    expect written(name, now) != if heard.has(name) { :no } else { :yes }
  }

  expect tables == Nodes.model().table_lines(now, heard)

  if heard == names {
    expect outcome.exit_code == 0
    expect ending[0] == "The rehearsal finished at tick {Nodes.plan.last_tick()}."
    expect ending[1..].all(line => line.starts_with("After that, node "))
  } else {
    expect outcome.exit_code == 1 and ending[0] == "The rehearsal stopped at tick {now}."
    expect ending.size == 1 + names.size - heard.size
  }
}

// After a signal, any of the answers to the last tick may still have been in their pipes.
fn expect_report_after_signal(report: Str) {
  (ending, tables) = parts_of(report)
  now = check_final_tick(ending[0])
  var groups: List<List<Text>> = [[]]
  for name in names.filter(name => written(name, now) != :no) {
    groups += groups.map(group => group + [name])
  }

  expect groups.any(heard => tables == Nodes.model().table_lines(now, heard))
}

fn rehearse_with_failures(seed: u64) {
  outcome = rehearse(seed, () => simulate(() => run_command("plan")))
  match outcome.exit_code {
    2 => expect outcome.stderr.starts_with("rehearse: plan: ") and Nodes.latest_tick.is_empty()
    3 => expect outcome.stderr.starts_with("rehearse: the report was lost: ")
    137 => {}  // The harness itself was killed.
    143 => if not Nodes.latest_tick.is_empty() { expect_report_after_signal(outcome.stdout) }
    else => expect_report_after_failures(outcome)
  }
}

// With one plan, there's time to try every single fault.
test "the rules hold whatever fails" { rehearse_with_failures(1) }

test "the rules hold whatever fails, on any plan" (seed: u64) { rehearse_with_failures(seed) }

// The report's lines about the node, which is the first to reuse an id if `is_first`.
fn complaints(node: Str, misdeed: Misdeed, is_first: Bool) -> List<Text> {
  stolen = Nodes.stolen.get(node) else ""
  complaint = match misdeed {
    :hoards => return []  // That's only wrong if it ends up above its storage.
    :is_late => "missed the acknowledgement deadline"
    :exits => "didn't acknowledge: it exited with code 1"
    :babbles => "printed `hello`, which isn't an acknowledgement: must be JSON, but has a syntax error at byte 0"
    :skips_a_tick => "acknowledged tick {Nodes.bad_tick + 1} instead"
    :talks_on => "printed `hello` after its acknowledgement"
    :reuses_an_id => "tried to create bundle prize, but that id is taken"
    :sends_anothers => "tried to send bundle {stolen}, but doesn't hold it"
    :drops_anothers => "tried to drop bundle {stolen}, but doesn't hold it"
  }

  List.filled(
    if misdeed == :reuses_an_id and not is_first { 2 } else { 1 },
    "Node {node} {complaint}.",
  )
}

// What's expected depends only on what the nodes said, and not on who said it first.
fn rehearse_with_misdeeds(seed: u64, tick: u8, misdeeds: [Misdeed?], play: fn() -> CommandResult) {
  Nodes.misdeeds = misdeeds
  outcome = rehearse(seed, () => {
    Nodes.bad_tick = Int(tick) % (Nodes.plan.last_tick() + 1)
    play()
  })

  // A node may talk on after the last tick.
  now = Nodes.bad_tick
  wrongs = misdeeds.map(misdeed => {
    if misdeed == :talks_on and now == Nodes.plan.last_tick() { none } else { misdeed }
  })

  heard = names.filter(name => misdeeds[position(name)]?.is_heard else true)
  var faults = List<Text>()
  for at, name in names {
    misdeed = wrongs[at] else continue
    faults += complaints(name, misdeed, is_first: not misdeeds[..at].has(:reuses_an_id))
    load = Nodes.model().final_load(name, now, heard)
    if misdeed.is_heard and Nodes.plan.storage.get(name) is some(storage) and load > storage {
      faults.push("Node {name} holds {load} bytes, but has storage for {storage}.")
    }
  }

  if faults.is_empty() { return expect_finished(outcome) }

  (ending, tables) = parts_of(outcome.stdout)
  expect outcome.exit_code == 1 and ending == ["The rehearsal stopped at tick {now}."] + faults
  expect names.all(name => Nodes.latest_tick.get(name) == now)
  expect tables == Nodes.model().table_lines(now, heard)
}

test "every node that does wrong is named, and every bundle is accounted for" (
  seed: u64,
  tick: u8,
  misdeeds: [Misdeed?; 3],
) {
  rehearse_with_misdeeds(seed, tick, misdeeds, () => run_command("plan"))
}

test "wrongdoing is reported alike in whatever order the processes run" (
  seed: u64,
  tick: u8,
  misdeeds: [Misdeed?; 3],
) {
  rehearse_with_misdeeds(seed, tick, misdeeds, () => simulate(only: [], () => run_command("plan")))
}

test "nodes may talk on after the last tick, in whatever order the processes run" (seed: u64) {
  Nodes.misdeeds = [:talks_on, none, :talks_on]
  expect_finished(rehearse(seed, () => {
    Nodes.bad_tick = Nodes.plan.last_tick()
    simulate(only: [], () => run_command("plan"))
  }))
}

// Holds up the whole machine for `length`, once the rehearsal has run for `after`.
data Stall { after: Tenths, length: Seconds }

type Tenths = Int where 0 <= it <= 30
type Seconds = Int where 0 <= it <= 60

fn run_with_stalls(stalls: [Stall]) -> CommandResult {
  harness = start_command("plan")
  for stall in stalls {
    wait(100ms * stall.after)
    main_host().pause(1s * stall.length)
    wait(1s * stall.length)
  }

  exit_code = harness.wait_for_exit(1m) else panic("the rehearsal doesn't end")
  CommandResult { exit_code, stdout: harness.stdout(), stderr: harness.stderr() }
}

test "stalls don't change the report, whenever they come and however long they last" (
  seed: u64,
  stalls: [Stall; 3],
) {
  expect_finished(rehearse(seed, () => run_with_stalls(stalls)))
}

table Interruption | signal: unix.SignalKind | exit_code: Int {
  ctrl_c           | :int                    | 130
  kill_command     | :term                   | 143
  hang_up          | :hup                    | 129
}

// Sends the signal once a node has been told of a tick and `after` has passed, and then stalls.
fn run_with_signal(interruption: Interruption, after: Duration, stall: Stall) -> CommandResult {
  harness = start_command("plan")
  expect becomes_true(1s, () => not Nodes.latest_tick.is_empty())
  wait(after)
  is_running = harness.exit_code() is none
  if is_running { harness.signal(interruption.signal) }
  wait(1ms * stall.after)
  main_host().pause(1s * stall.length)

  exit_code = harness.wait_for_exit(2m) else panic("the rehearsal doesn't end")
  expect exit_code == if is_running { interruption.exit_code } else { 0 }
  CommandResult { exit_code, stdout: harness.stdout(), stderr: harness.stderr() }
}

test "a signal loses no bundle, whenever it comes and however long the harness then takes" (
  seed: u64,
  interruption: Interruption,
  after: u8,
  stall: Stall,
) {
  outcome = rehearse(seed, () => run_with_signal(interruption, 25ms * Int(after), stall))
  expect outcome.stderr == ""
  expect_report_after_signal(outcome.stdout)
}
