// Simulated rehearsals. The real main runs three simulated processes, which route at random. The
// rules are judged only by what those nodes hear and say, with none of the harness's own code.
import sim
import unix
import server/scenarios { CommandResult, becomes_true, main_host, run_command, start_command, wait }
import ./main
import ./simulation/random_nodes { Misdeed, Nodes, RandomNodes, position, run_node, written }
import ./simulation/random_plan { names }

with scenarios, Nodes = RandomNodes.new()

fn no_bundle_has_vanished() -> Bool { Nodes.has_each_bundle_once() }

// Plays the nodes' plan, and checks the rules that hold however the rehearsal ends.
fn rehearse(seed: u64, play: fn() -> CommandResult) -> CommandResult {
  var outcome = CommandResult {}
  files: [(Str, [u8])] = [("plan", Nodes.draw_plan(seed))]
  scenarios.run(main.main, autostart: false, files: files, other_programs: run_node, () => {
    outcome = always(no_bundle_has_vanished, play)
  })

  expect before Nodes.told(_, tick, _) {
    tick == 0 or every name in names { Nodes.acknowledges(name, tick - 1) returned _ }
  }

  outcome
}

// The report's lines, without the spaces that align them.
fn lines_of(report: Str) -> List<Text> { report.lines().map(line => line.words().list().join(" ")) }

// The lines that say how the rehearsal ended, and all that follow them.
fn parts_of(report: Str) -> (List<Text>, List<Text>) {
  (ending, some(tables)) = report.cut_text("\n\n") else panic("there's no report")
  (lines_of(ending), lines_of(tables))
}

fn expect_finished(outcome: CommandResult) {
  now = Nodes.plan.last_tick()
  expect outcome.exit_code == 0
  expect names.all(name => Nodes.latest_tick.get(name) == now)
  (ending, tables) = parts_of(outcome.stdout)
  expect ending == ["The rehearsal finished at tick {now}."]
  expect tables == Nodes.model().table_lines(now, heard: names)
}

test "the report agrees with what the nodes saw" (seed: u64) {
  expect_finished(rehearse(seed, () => run_command("plan")))
}

test "the rules hold in whatever order the processes run" {
  expect_finished(rehearse(1, () => simulate(only: [], () => run_command("plan"))))
}

// The tick that the report's first line gives. Every earlier one has to have been answered by all.
fn check_final_tick(line: Str) -> Int {
  now = line.cut_last(' ').1?.trim_suffix(".").to_int() else panic("it doesn't give the tick")
  expect names.all(name => now == 0 or written(name, now - 1) != :no)
  expect Nodes.latest_tick.all((_, tick) => tick <= now)
  now
}

// The report has to name each node that didn't answer its last tick, and none that did.
fn expect_report_after_failures(outcome: CommandResult) {
  (ending, tables) = parts_of(outcome.stdout)
  now = check_final_tick(ending[0])
  heard = names.filter(name => not ending.any(line => line.starts_with("Node {name} ")))
  for name in names {
    expect written(name, now) != if heard.has(name) { :no } else { :yes }
  }

  expect tables == Nodes.model().table_lines(now, heard)

  if heard == names {
    expect outcome.exit_code == 0
    expect ending[0] == "The rehearsal finished at tick {Nodes.plan.last_tick()}."
    expect ending[1..].all(line => line.starts_with("After that, node "))
  } else {
    expect outcome.exit_code == 1 and ending[0] == "The rehearsal stopped at tick {now}."
    expect ending.size == 1 + names.size - heard.size
  }
}

// After a signal, any of the answers to the last tick may still have been in their pipes.
fn expect_report_after_signal(report: Str) {
  (ending, tables) = parts_of(report)
  now = check_final_tick(ending[0])
  var groups: List<List<Text>> = [[]]
  for name in names.filter(name => written(name, now) != :no) {
    groups += groups.map(group => group + [name])
  }

  expect groups.any(heard => tables == Nodes.model().table_lines(now, heard))
}

fn rehearse_with_failures(seed: u64) {
  outcome = rehearse(seed, () => simulate(() => run_command("plan")))
  match outcome.exit_code {
    2 => expect outcome.stderr.starts_with("rehearse: plan: ") and Nodes.latest_tick.is_empty()
    3 => expect outcome.stderr.starts_with("rehearse: the report was lost: ")
    137 => {}  // The harness itself was killed.
    143 => if not Nodes.latest_tick.is_empty() { expect_report_after_signal(outcome.stdout) }
    else => expect_report_after_failures(outcome)
  }
}

// With one plan, there's time to try every single fault.
test "the rules hold whatever fails" { rehearse_with_failures(1) }

test "the rules hold whatever fails, on any plan" (seed: u64) { rehearse_with_failures(seed) }

// The report's lines about the node, which is the first to reuse an id if `is_first`.
fn complaints(node: Str, misdeed: Misdeed, is_first: Bool) -> List<Text> {
  stolen = Nodes.stolen.get(node) else ""
  complaint = match misdeed {
    :hoards => return []  // That's only wrong if it ends up above its storage.
    :is_late => "missed the acknowledgement deadline"
    :exits => "didn't acknowledge: it exited with code 1"
    :babbles => "printed `hello`, which isn't an acknowledgement: must be JSON, but has a syntax error at byte 0"
    :skips_a_tick => "acknowledged tick {Nodes.bad_tick + 1} instead"
    :talks_on => "printed `hello` after its acknowledgement"
    :reuses_an_id => "tried to create bundle prize, but that id is taken"
    :sends_anothers => "tried to send bundle {stolen}, but doesn't hold it"
    :drops_anothers => "tried to drop bundle {stolen}, but doesn't hold it"
  }

  List.filled(
    if misdeed == :reuses_an_id and not is_first { 2 } else { 1 },
    "Node {node} {complaint}.",
  )
}

// What's expected depends only on what the nodes said, and not on who said it first.
fn rehearse_with_misdeeds(seed: u64, tick: u8, misdeeds: [Misdeed?], play: fn() -> CommandResult) {
  Nodes.misdeeds = misdeeds
  outcome = rehearse(seed, () => {
    Nodes.bad_tick = Int(tick) % (Nodes.plan.last_tick() + 1)
    play()
  })

  // A node may talk on after the last tick.
  now = Nodes.bad_tick
  wrongs = misdeeds.map(misdeed => {
    if misdeed == :talks_on and now == Nodes.plan.last_tick() { none } else { misdeed }
  })

  heard = names.filter(name => misdeeds[position(name)]?.is_heard else true)
  var faults = List<Text>()
  for at, name in names {
    misdeed = wrongs[at] else continue
    faults += complaints(name, misdeed, is_first: not misdeeds[..at].has(:reuses_an_id))
    load = Nodes.model().final_load(name, now, heard)
    if misdeed.is_heard and Nodes.plan.storage.get(name) is some(storage) and load > storage {
      faults.push("Node {name} holds {load} bytes, but has storage for {storage}.")
    }
  }

  if faults.is_empty() { return expect_finished(outcome) }

  (ending, tables) = parts_of(outcome.stdout)
  expect outcome.exit_code == 1 and ending == ["The rehearsal stopped at tick {now}."] + faults
  expect names.all(name => Nodes.latest_tick.get(name) == now)
  expect tables == Nodes.model().table_lines(now, heard)
}

test "every node that does wrong is named, and every bundle is accounted for" (
  seed: u64,
  tick: u8,
  misdeeds: [Misdeed?; 3],
) {
  rehearse_with_misdeeds(seed, tick, misdeeds, () => run_command("plan"))
}

test "wrongdoing is reported alike in whatever order the processes run" (
  seed: u64,
  tick: u8,
  misdeeds: [Misdeed?; 3],
) {
  rehearse_with_misdeeds(seed, tick, misdeeds, () => simulate(only: [], () => run_command("plan")))
}

test "nodes may talk on after the last tick, in whatever order the processes run" (seed: u64) {
  Nodes.misdeeds = [:talks_on, none, :talks_on]
  expect_finished(rehearse(seed, () => {
    Nodes.bad_tick = Nodes.plan.last_tick()
    simulate(only: [], () => run_command("plan"))
  }))
}

// Holds up the whole machine for `length`, once the rehearsal has run for `after`.
data Stall { after: Tenths, length: Seconds }

type Tenths = Int where 0 <= it <= 30
type Seconds = Int where 0 <= it <= 60

fn run_with_stalls(stalls: [Stall]) -> CommandResult {
  harness = start_command("plan")
  for stall in stalls {
    wait(100ms * stall.after)
    main_host().pause(1s * stall.length)
    wait(1s * stall.length)
  }

  exit_code = harness.wait_for_exit(1m) else panic("the rehearsal doesn't end")
  CommandResult { exit_code, stdout: harness.stdout(), stderr: harness.stderr() }
}

test "stalls don't change the report, whenever they come and however long they last" (
  seed: u64,
  stalls: [Stall; 3],
) {
  expect_finished(rehearse(seed, () => run_with_stalls(stalls)))
}

table Interruption | signal: unix.SignalKind | exit_code: Int {
  ctrl_c           | :int                    | 130
  kill_command     | :term                   | 143
  hang_up          | :hup                    | 129
}

// Sends the signal once a node has been told of a tick and `after` has passed, and then stalls.
fn run_with_signal(interruption: Interruption, after: Duration, stall: Stall) -> CommandResult {
  harness = start_command("plan")
  expect becomes_true(1s, () => not Nodes.latest_tick.is_empty())
  wait(after)
  is_running = harness.exit_code() is none
  if is_running { harness.signal(interruption.signal) }
  wait(1ms * stall.after)
  main_host().pause(1s * stall.length)

  exit_code = harness.wait_for_exit(2m) else panic("the rehearsal doesn't end")
  expect exit_code == if is_running { interruption.exit_code } else { 0 }
  CommandResult { exit_code, stdout: harness.stdout(), stderr: harness.stderr() }
}

test "a signal loses no bundle, whenever it comes and however long the harness then takes" (
  seed: u64,
  interruption: Interruption,
  after: u8,
  stall: Stall,
) {
  outcome = rehearse(seed, () => run_with_signal(interruption, 25ms * Int(after), stall))
  expect outcome.stderr == ""
  expect_report_after_signal(outcome.stdout)
}
