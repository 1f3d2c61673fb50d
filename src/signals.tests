// Rehearsals that are ended by a signal, on a simulated machine with scripted nodes.
import exec { Script }
import server/scenarios { main_host, start_command, wait }
import ./scripted { answering, one_contact, register_nodes, sends_x, with_plan }

with scenarios

test "Ctrl-C stops the nodes, and the report still comes" {
  with_plan(one_contact, () => {
    register_nodes(pause: 1h)
    harness = start_command("plan")
    wait(2s)
    harness.signal(:int)
    expect harness.wait_for_exit(5s) == 130
    expect harness.stdout().starts_with("The rehearsal was interrupted at tick 0.\n\n")
    expect harness.stdout().contains("1 created, 0 delivered, 0 held, 1 dropped")
    expect Exec.signals.count(signal => signal == :term) == 2
  })
}

// The machine's pause stands for a busy tick, since work takes no time here.
test "the report comes however long the harness takes after a signal" {
  with_plan(one_contact, () => {
    Exec.register("a", Script { steps: answering([sends_x]) + [:sleep(24h)] })
    Exec.register("b", Script { steps: [:sleep(24h)], ignores_signals: true })
    harness = start_command("plan")
    wait(2s)
    harness.signal(:int)
    wait(10ms)
    main_host().pause(1h)
    expect harness.wait_for_exit(2h) == 130 and harness.stderr() == ""
    expect harness.stdout().starts_with("The rehearsal was interrupted at tick 0.\n\n")
    expect harness.stdout().ends_with("Bundles: 1 created, 0 delivered, 0 held, 1 dropped\n")
  })
}
