import exec { FakeExec, FakeStreams, Script, ScriptStep, Scripts }
import sim
import tasks
import unix
import ./network { Fate }

with Exec, Scripts = FakeExec.new(), Net = FakeStreams.new()

// Its ticks are 0 to 2.
const one_contact = "node a a\nnode b b\ncontact a b from 0 to 0 delay 2"

const sends_x = `{"ack":0,"create":[{"id":"x","destination":"b"}],"send":[{"id":"x","to":"b"}]}`
const quiet: List<Text> = [`{"ack":0}`, `{"ack":1}`, `{"ack":2}`]

// The node gives one answer to each tick, `pause` after it's told, and then falls silent.
fn script(node: Str, answers: [Text], pause: Duration = 0s, code: Int = 0) {
  var steps = List<ScriptStep>()
  for answer in answers {
    steps += [:read_until("\n"), :sleep(pause), :stdout("{answer}\n")]
  }

  Exec.register(node, Script { steps: steps + [:read_to_end], code })
}

fn rehearse() -> Outcome { run(plan.parse(one_contact), 10s, max_line_bytes: 1000) }

fn Outcome.fate_of(self, id: Name) -> Fate { @network.bundles[id].fate(@network.now) }

test "the clock runs until the last bundle could arrive" {
  script("a", [sends_x] + quiet[1..])
  script("b", quiet)
  outcome = rehearse()
  expect outcome.ending == :finished([]) and outcome.network.now == 2
  expect outcome.fate_of("x") == :delivered(2)
  expect Exec.stdin_of(1).lines().map(line => line.contains(`"id":"x"`)) == [false, false, true]
}

test "a missed deadline stops the clock, and what the others asked in that tick still counts" {
  script("a", [sends_x] + quiet[1..])
  script("b", [])
  outcome = rehearse()
  expect outcome.ending == :stopped([:bad_answer("b", :missed_deadline)])
  expect outcome.fate_of("x") is :on_link(_)
  expect Exec.stdin_of(0).lines().size == 1
  expect Exec.signals.count(signal => signal == :term) == 2
}

test "when two nodes create one id, it goes to the first in the plan, whichever is quicker" {
  creates_x = `{"ack":0,"create":[{"id":"x","destination":"c"}]}`
  script("a", [creates_x], pause: each(0s, 2s))
  script("b", [creates_x], pause: 1s)
  outcome = rehearse()
  expect outcome.ending
    == :stopped([:bad_request("b", Refused { id: "x", verb: "create", refusal: :id_taken })])
  expect outcome.fate_of("x") == :held("a")
}

test "a node that fails after the last tick is noted" {
  script("a", quiet)
  script("b", quiet, code: 4)
  expect rehearse().ending == :finished([BadExit { node: "b", status: :exited(4) }])
}

test "a rehearsal that's canceled blames no node" {
  script("a", [sends_x] + quiet[1..], pause: 2s)
  script("b", quiet, pause: 2s)
  outcome = tasks.cancel_when(() => rehearse(), () => { _ = tasks.sleep(3s) })
  expect outcome.ending == :interrupted and outcome.network.now == 1
}

type Short = Int where 0 <= it <= 3

// It answers some ticks, each after a pause, and reads its messages until it's killed.
data Stubborn { answer_count: Short, pause: Short }

fn Stubborn.register(self, node: Str) {
  steps = quiet[..@answer_count].flat_map(answer => {
    [ScriptStep.read_until("\n"), :sleep(1s * @pause), :stdout("{answer}\n")]
  })

  Exec.register(node, Script { steps: steps + [:read_to_end, :sleep(24h)], ignores_signals: true })
}

fn count_of(kind: unix.SignalKind) -> Int { Exec.signals.count(signal => signal == kind) }

// Watches for longer than the rehearsal can last, and judges each node that it started.
fn expect_grace() {
  for _ in 0..600 {
    if Exec.signals.is_empty() { _ = tasks.sleep(50ms) }
  }

  started = Exec.calls.size
  _ = tasks.sleep(940ms)
  expect count_of(:term) == started and count_of(:kill) == 0
  _ = tasks.sleep(200ms)
  expect count_of(:term) == started and count_of(:kill) >= started
}

type HalfSeconds = Int where 0 <= it <= 42

test "however and whenever a rehearsal ends, each node gets SIGTERM, and SIGKILL a second later" (
  nodes: [Stubborn; 2],
  canceled_after: HalfSeconds,
) {
  sim.set_max_delay(1ms)  // The watcher times the grace period, so it has to wake on time.
  nodes[0].register("a")
  nodes[1].register("b")
  _ = simulate(
    only: [],
    () => tasks.all(
      () => tasks.cancel_when(
        () => rehearse().ending,
        () => { _ = tasks.sleep(500ms * canceled_after) },
      ),
      () => expect_grace(),
    ),
  )
}
