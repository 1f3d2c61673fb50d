import exec { FakeExec, FakeStreams, Script, Scripts }
import sim
import ./rehearsal
import ./scripted { answering, idle, three_ticks }

with Exec, Scripts = FakeExec.new(), Net = FakeStreams.new()

test "a node that won't exit is killed" {
  var fleet =
    fleet_of([Script { steps: answering(idle(1)) + [:sleep(24h)], ignores_signals: true }])
  expect fleet.play(0) == [none]
  expect fleet.finish(10s) == [:timed_out]
  fleet.stop()
  expect Exec.signals.has(:kill)
}

test "a node gets SIGTERM even if its message is still waiting to be written" {
  var fleet = fleet_of([Script { steps: [:read_to_end, :sleep(24h)] }])
  fleet.tell(0, TickMessage { tick: 0, node: "n0" })
  fleet.stop()
  expect Exec.signals.first() == :term
}

test "a quick node gets through its latest message before it's signaled" {
  var fleet = fleet_of([Script { steps: answering(idle(1), pause: 50ms), code: 7 }])
  fleet.tell(0, TickMessage { tick: 0, node: "n0" })
  fleet.stop()
  expect fleet.members[0].exit == :exited(7) and not Exec.signals.has(:term)
}

type Short = Int where 0 <= it <= 3

// It answers some ticks, each after a pause, and reads its messages until it's killed.
data Stubborn { answer_count: Short, pause: Short }

fn Stubborn.script(self) -> Script {
  steps = answering(idle(@answer_count), 1s * @pause) + [:read_to_end, :sleep(24h)]
  Script { steps, ignores_signals: true }
}

fn count_of(kind: unix.SignalKind) -> Int { Exec.signals.count(signal => signal == kind) }

// Watches for longer than the rehearsal can last, and judges each node that it started.
fn expect_grace() {
  for _ in 0..600 {
    if Exec.signals.is_empty() { _ = tasks.sleep(50ms) }
  }

  started = Exec.calls.size
  _ = tasks.sleep(940ms)
  expect count_of(:term) == started and count_of(:kill) == 0
  _ = tasks.sleep(200ms)
  expect count_of(:term) == started and count_of(:kill) >= started
}

type HalfSeconds = Int where 0 <= it <= 42

test "however and whenever a rehearsal ends, each node gets SIGTERM, and SIGKILL a second later" (
  nodes: [Stubborn; 2],
  canceled_after: HalfSeconds,
) {
  sim.set_max_delay(1ms)  // The watcher times the grace period, so it has to wake on time.
  Exec.register("a", nodes[0].script())
  Exec.register("b", nodes[1].script())
  _ = simulate(
    only: [],
    () => tasks.all(
      () => tasks.cancel_when(
        () => rehearsal.run(plan.parse(three_ticks), 10s, max_line_bytes: 1000).ending,
        () => { _ = tasks.sleep(500ms * canceled_after) },
      ),
      () => expect_grace(),
    ),
  )
}
