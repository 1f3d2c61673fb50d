// Rehearsals that are ended by a signal, on a simulated machine with scripted or random nodes.
import exec { Script }
import unix
import server/scenarios { CommandResult, becomes_true, main_host, start_command, wait }
import ./scripted { answering, one_contact, register_nodes, sends_x, with_plan }
import ./simulation/random_nodes { Nodes, RandomNodes }
import ./simulation/random_rehearsal { Stall, expect_report_after_signal, rehearse }

with scenarios, Nodes = RandomNodes.new()

test "Ctrl-C stops the nodes, and the report still comes" {
  with_plan(one_contact, () => {
    register_nodes(pause: 1h)
    harness = start_command("plan")
    wait(2s)
    harness.signal(:int)
    expect harness.wait_for_exit(5s) == 130
    expect harness.stdout().starts_with("The rehearsal was interrupted at tick 0.\n\n")
    expect harness.stdout().contains("1 created, 0 delivered, 0 held, 1 dropped")
    expect Exec.signals.count(signal => signal == :term) == 2
  })
}

// The machine's pause stands for a busy tick, since work takes no time here.
test "the report comes however long the harness takes after a signal" {
  with_plan(one_contact, () => {
    Exec.register("a", Script { steps: answering([sends_x]) + [:sleep(24h)] })
    Exec.register("b", Script { steps: [:sleep(24h)], ignores_signals: true })
    harness = start_command("plan")
    wait(2s)
    harness.signal(:int)
    wait(10ms)
    main_host().pause(1h)
    expect harness.wait_for_exit(2h) == 130 and harness.stderr() == ""
    expect harness.stdout().starts_with("The rehearsal was interrupted at tick 0.\n\n")
    expect harness.stdout().ends_with("Bundles: 1 created, 0 delivered, 0 held, 1 dropped\n")
  })
}

table Interruption | signal: unix.SignalKind | exit_code: Int {
  ctrl_c           | :int                    | 130
  kill_command     | :term                   | 143
  hang_up          | :hup                    | 129
}

// Sends the signal once a node has been told of a tick and `after` has passed, and then stalls.
fn run_with_signal(interruption: Interruption, after: Duration, stall: Stall) -> CommandResult {
  harness = start_command("plan")
  expect becomes_true(1s, () => not Nodes.latest_tick.is_empty())
  wait(after)
  is_running = harness.exit_code() is none
  if is_running { harness.signal(interruption.signal) }
  wait(1ms * stall.after)
  main_host().pause(1s * stall.length)

  exit_code = harness.wait_for_exit(2m) else panic("the rehearsal doesn't end")
  expect exit_code == if is_running { interruption.exit_code } else { 0 }
  CommandResult { exit_code, stdout: harness.stdout(), stderr: harness.stderr() }
}

test "a signal loses no bundle, whenever it comes and however long the harness then takes" (
  seed: u64,
  interruption: Interruption,
  after: u8,
  stall: Stall,
) {
  outcome = rehearse(seed, () => run_with_signal(interruption, 25ms * Int(after), stall))
  expect outcome.stderr == ""
  expect_report_after_signal(outcome.stdout)
}
