import exec { FakeExec, FakeStreams, Scripts }
import tasks
import ./network { Fate }
import ./scripted { idle, register, sends_x, three_ticks }

with Exec, Scripts = FakeExec.new(), Net = FakeStreams.new()

fn rehearse() -> Outcome { run(plan.parse(three_ticks), 10s, max_line_bytes: 1000) }

fn Outcome.fate_of(self, id: Name) -> Fate { @network.bundles[id].fate(@network.now) }

test "the clock runs until the last bundle could arrive" {
  register("a", [sends_x] + idle(3)[1..])
  register("b", idle(3))
  outcome = rehearse()
  expect outcome.ending == :finished([]) and outcome.network.now == 2
  expect outcome.fate_of("x") == :delivered(2)
  expect Exec.stdin_of(1).lines().map(line => line.contains(`"id":"x"`)) == [false, false, true]
}

test "a missed deadline stops the clock, and what the others asked in that tick still counts" {
  register("a", [sends_x] + idle(3)[1..])
  register("b", [])
  outcome = rehearse()
  expect outcome.ending == :stopped([:bad_answer("b", :missed_deadline)])
  expect outcome.fate_of("x") is :on_link(_)
  expect Exec.stdin_of(0).lines().size == 1
  expect Exec.signals.count(signal => signal == :term) == 2
}

test "when two nodes create one id, it goes to the first in the plan, whichever is quicker" {
  creates_x = `{"ack":0,"create":[{"id":"x","destination":"c"}]}`
  register("a", [creates_x], pause: each(0s, 2s))
  register("b", [creates_x], pause: 1s)
  outcome = rehearse()
  expect outcome.ending
    == :stopped([:bad_request("b", Refused { id: "x", verb: "create", refusal: :id_taken })])
  expect outcome.fate_of("x") == :held("a")
}

test "a node that fails after the last tick is noted" {
  register("a", idle(3))
  register("b", idle(3), code: 4)
  expect rehearse().ending == :finished([BadExit { node: "b", status: :exited(4) }])
}

test "a rehearsal that's canceled blames no node" {
  register("a", [sends_x] + idle(3)[1..], pause: 2s)
  register("b", idle(3), pause: 2s)
  outcome = tasks.cancel_when(() => rehearse(), () => { _ = tasks.sleep(3s) })
  expect outcome.ending == :interrupted and outcome.network.now == 1
}
