import exec { FakeExec, FakeStreams, Script, ScriptStep, Scripts }
import ./round { Problem }

with Exec, Scripts = FakeExec.new(), Net = FakeStreams.new()

const told: ScriptStep = :read_until("\n")

fn ack(tick: Int) -> ScriptStep { :stdout("\{\"ack\":{tick}}\n") }

// Starts a node for each script.
fn fleet_of(scripts: [Script]) -> Fleet {
  var nodes = List<Node>()
  for at, script in scripts {
    Exec.register("program{at}", script)
    nodes.push(Node { name: "n{at}", program: "program{at}", arguments: [] })
  }

  Fleet.start(nodes)
}

// Plays one tick with a deadline of 10 s, and returns each node's problem.
fn Fleet.play(edit self, tick: Tick) -> List<Problem?> {
  for node in 0..@members.size { @tell(node, TickMessage { tick, node: "n{node}" }) }
  round = @collect(tick, 10s)
  expect not round.is_waiting()
  round.answers.map(answer => answer.problem)
}

test "nodes work at the same time, and each tick has a deadline of its own" {
  slow = Script { steps: [told, :sleep(9s), ack(0), told, :sleep(9s), ack(1), :read_to_end] }
  var fleet = fleet_of([slow, slow])
  expect fleet.play(0) == [none, none] and fleet.play(1) == [none, none]
  expect fleet.finish(10s) == [:exited(0), :exited(0)]
}

test "a node that answers after the deadline has missed it" {
  var fleet = fleet_of([
    Script { steps: [told, :sleep(10_100ms), ack(0), :read_to_end] },
    Script { steps: [told, :sleep(9_900ms), ack(0), :read_to_end] },
  ])
  expect fleet.play(0) == [:missed_deadline, none]
}

test "an answer may come in pieces, but they don't put the deadline off" {
  pieces: List<ScriptStep> = [told, :stdout(`{"ack"`), :sleep(6s), :stdout(":0")]
  var fleet = fleet_of([
    Script { steps: pieces + [:stdout("}\r\n"), :read_to_end] },
    Script { steps: pieces + [:sleep(6s), :stdout("}\n"), :read_to_end] },
  ])
  expect fleet.play(0) == [none, :missed_deadline]
}

test "a node that acknowledges and then exits fails the next tick, however soon that's noticed" {
  var fleet = fleet_of([
    Script { steps: [told, ack(0), :sleep(each(0s, 5s))], code: 3 },
    Script { steps: [told, :sleep(1s), ack(0), told, ack(1), :read_to_end] },
  ])
  expect fleet.play(0) == [none, none]
  expect fleet.play(1) == [:ended(:exited(3)), none]
}

test "a program that can't be run fails the first tick" {
  var fleet = fleet_of([Script { runnable: false }])
  expect fleet.play(0) == [:ended(:not_runnable)]
}

test "a node that won't exit is killed" {
  var fleet = fleet_of([Script { steps: [told, ack(0), :sleep(24h)], ignores_signals: true }])
  expect fleet.play(0) == [none]
  expect fleet.finish(10s) == [:timed_out]
  expect Exec.signals.has(:kill)
}
