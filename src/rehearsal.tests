import exec { FakeExec, FakeStreams, Script, Scripts }
import sim
import tasks
import unix
import ./network { Fate }
import ./scripted { answering, idle, register, sends_x }

with Exec, Scripts = FakeExec.new(), Net = FakeStreams.new()

const three_ticks = "node a a\nnode b b\ncontact a b from 0 to 0 delay 2"

fn rehearse() -> Outcome { run(plan.parse(three_ticks), 10s, max_line_bytes: 1000) }

fn Outcome.fate_of(self, id: Name) -> Fate { @network.bundles[id].fate(@network.now) }

test "the clock runs until the last bundle could arrive" {
  register("a", [sends_x] + idle(3)[1..])
  register("b", idle(3))
  outcome = rehearse()
  expect outcome.ending == :finished([]) and outcome.network.now == 2
  expect outcome.fate_of("x") == :delivered(2)
  expect Exec.stdin_of(1).lines().map(line => line.contains(`"id":"x"`)) == [false, false, true]
}

test "a missed deadline stops the clock, and what the others asked in that tick still counts" {
  register("a", [sends_x] + idle(3)[1..])
  register("b", [])
  outcome = rehearse()
  expect outcome.ending == :stopped([:bad_answer("b", :missed_deadline)])
  expect outcome.fate_of("x") is :on_link(_)
  expect Exec.stdin_of(0).lines().size == 1
  expect Exec.signals.count(signal => signal == :term) == 2
}

test "when two nodes create one id, it goes to the first in the plan, whichever is quicker" {
  creates_x = `{"ack":0,"create":[{"id":"x","destination":"c"}]}`
  register("a", [creates_x], pause: each(0s, 2s))
  register("b", [creates_x], pause: 1s)
  outcome = rehearse()
  expect outcome.ending
    == :stopped([:bad_request("b", Refused { id: "x", verb: "create", refusal: :id_taken })])
  expect outcome.fate_of("x") == :held("a")
}

test "a node that fails after the last tick is noted" {
  register("a", idle(3))
  register("b", idle(3), code: 4)
  expect rehearse().ending == :finished([BadExit { node: "b", status: :exited(4) }])
}

test "a rehearsal that's canceled blames no node" {
  register("a", [sends_x] + idle(3)[1..], pause: 2s)
  register("b", idle(3), pause: 2s)
  outcome = tasks.cancel_when(() => rehearse(), () => { _ = tasks.sleep(3s) })
  expect outcome.ending == :interrupted and outcome.network.now == 1
}

type Short = Int where 0 <= it <= 3

// It answers some ticks, each after a pause, and reads its messages until it's killed.
data Stubborn { answer_count: Short, pause: Short }

fn Stubborn.script(self) -> Script {
  steps = answering(idle(@answer_count), 1s * @pause) + [:read_to_end, :sleep(24h)]
  Script { steps, ignores_signals: true }
}

fn count_of(kind: unix.SignalKind) -> Int { Exec.signals.count(signal => signal == kind) }

// Watches for longer than the rehearsal can last, and judges each node that it started.
fn expect_grace() {
  for _ in 0..600 {
    if Exec.signals.is_empty() { _ = tasks.sleep(50ms) }
  }

  started = Exec.calls.size
  _ = tasks.sleep(940ms)
  expect count_of(:term) == started and count_of(:kill) == 0
  _ = tasks.sleep(200ms)
  expect count_of(:term) == started and count_of(:kill) >= started
}

type HalfSeconds = Int where 0 <= it <= 42

test "however and whenever a rehearsal ends, each node gets SIGTERM, and SIGKILL a second later" (
  nodes: [Stubborn; 2],
  canceled_after: HalfSeconds,
) {
  sim.set_max_delay(1ms)  // The watcher times the grace period, so it has to wake on time.
  Exec.register("a", nodes[0].script())
  Exec.register("b", nodes[1].script())
  _ = simulate(
    only: [],
    () => tasks.all(
      () => tasks.cancel_when(
        () => rehearse().ending,
        () => { _ = tasks.sleep(500ms * canceled_after) },
      ),
      () => expect_grace(),
    ),
  )
}
