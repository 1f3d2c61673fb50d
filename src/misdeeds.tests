// Simulated rehearsals in which any of the random nodes do wrong, at the same tick.
import sim
import server/scenarios { CommandResult, run_command }
import ./simulation/random_nodes { Misdeed, Nodes, RandomNodes, position }
import ./simulation/random_plan { names }
import ./simulation/random_rehearsal { expect_finished, parts_of, rehearse }

with scenarios, Nodes = RandomNodes.new()

// The report's lines about the node, which is the first to reuse an id if `is_first`.
fn complaints(node: Str, misdeed: Misdeed, is_first: Bool) -> List<Text> {
  stolen = Nodes.stolen.get(node) else ""
  complaint = match misdeed {
    :hoards => return []  // That's only wrong if it ends up above its storage.
    :is_late => "missed the acknowledgement deadline"
    :exits => "didn't acknowledge: it exited with code 1"
    :babbles => "printed `hello`, which isn't an acknowledgement: must be JSON, but has a syntax error at byte 0"
    :skips_a_tick => "acknowledged tick {Nodes.bad_tick + 1} instead"
    :talks_on => "printed `hello` after its acknowledgement"
    :reuses_an_id => "tried to create bundle prize, but that id is taken"
    :sends_anothers => "tried to send bundle {stolen}, but doesn't hold it"
    :drops_anothers => "tried to drop bundle {stolen}, but doesn't hold it"
  }

  List.filled(
    if misdeed == :reuses_an_id and not is_first { 2 } else { 1 },
    "Node {node} {complaint}.",
  )
}

// What's expected depends only on what the nodes said, and not on who said it first.
fn rehearse_with_misdeeds(seed: u64, tick: u8, misdeeds: [Misdeed?], play: fn() -> CommandResult) {
  Nodes.misdeeds = misdeeds
  outcome = rehearse(seed, () => {
    Nodes.bad_tick = Int(tick) % (Nodes.plan.last_tick() + 1)
    play()
  })

  // A node may talk on after the last tick.
  now = Nodes.bad_tick
  wrongs = misdeeds.map(misdeed => {
    if misdeed == :talks_on and now == Nodes.plan.last_tick() { none } else { misdeed }
  })

  heard = names.filter(name => misdeeds[position(name)]?.is_heard else true)
  var faults = List<Text>()
  for at, name in names {
    misdeed = wrongs[at] else continue
    faults += complaints(name, misdeed, is_first: not misdeeds[..at].has(:reuses_an_id))
    load = Nodes.model().final_load(name, now, heard)
    if misdeed.is_heard and Nodes.plan.storage.get(name) is some(storage) and load > storage {
      faults.push("Node {name} holds {load} bytes, but has storage for {storage}.")
    }
  }

  if faults.is_empty() { return expect_finished(outcome) }

  (ending, tables) = parts_of(outcome.stdout)
  expect outcome.exit_code == 1 and ending == ["The rehearsal stopped at tick {now}."] + faults
  expect names.all(name => Nodes.latest_tick.get(name) == now)
  expect tables == Nodes.model().table_lines(now, heard)
}

test "every node that does wrong is named, and every bundle is accounted for" (
  seed: u64,
  tick: u8,
  misdeeds: [Misdeed?; 3],
) {
  rehearse_with_misdeeds(seed, tick, misdeeds, () => run_command("plan"))
}

test "wrongdoing is reported alike in whatever order the processes run" (
  seed: u64,
  tick: u8,
  misdeeds: [Misdeed?; 3],
) {
  rehearse_with_misdeeds(seed, tick, misdeeds, () => simulate(only: [], () => run_command("plan")))
}

test "nodes may talk on after the last tick, in whatever order the processes run" (seed: u64) {
  Nodes.misdeeds = [:talks_on, none, :talks_on]
  expect_finished(rehearse(seed, () => {
    Nodes.bad_tick = Nodes.plan.last_tick()
    simulate(only: [], () => run_command("plan"))
  }))
}
