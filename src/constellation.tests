// Simulated rehearsals. The real main runs three simulated processes, which route at random. The
// rules are judged only by what those nodes hear and say, with none of the harness's own code.
import sim
import server/scenarios { CommandResult, main_host, run_command, start_command, wait }
import ./simulation/random_nodes { Nodes, RandomNodes, written }
import ./simulation/random_plan { names }
import ./simulation/random_rehearsal {
  Stall, check_final_tick, expect_finished, expect_report_after_signal, parts_of, rehearse,
}

with scenarios, Nodes = RandomNodes.new()

test "the report agrees with what the nodes saw" (seed: u64) {
  expect_finished(rehearse(seed, () => run_command("plan")))
}

test "the rules hold in whatever order the processes run" {
  expect_finished(rehearse(1, () => simulate(only: [], () => run_command("plan"))))
}

// The report has to name each node that didn't answer its last tick, and none that did.
fn expect_report_after_failures(outcome: CommandResult) {
  (ending, tables) = parts_of(outcome.stdout)
  now = check_final_tick(ending[0])
  heard = names.filter(name => not ending.any(line => line.starts_with("Node {name} ")))
  for name in names {
    expect written(name, now) != if heard.has(name) { :no } else { :yes }
  }

  expect tables == Nodes.model().table_lines(now, heard)

  if heard == names {
    expect outcome.exit_code == 0
    expect ending[0] == "The rehearsal finished at tick {Nodes.plan.last_tick()}."
    expect ending[1..].all(line => line.starts_with("After that, node "))
  } else {
    expect outcome.exit_code == 1 and ending[0] == "The rehearsal stopped at tick {now}."
    expect ending.size == 1 + names.size - heard.size
  }
}

fn rehearse_with_failures(seed: u64) {
  outcome = rehearse(seed, () => simulate(() => run_command("plan")))
  match outcome.exit_code {
    2 => expect outcome.stderr.starts_with("rehearse: plan: ") and Nodes.latest_tick.is_empty()
    3 => expect outcome.stderr.starts_with("rehearse: the report was lost: ")
    137 => {}  // The harness itself was killed.
    143 => if not Nodes.latest_tick.is_empty() { expect_report_after_signal(outcome.stdout) }
    else => expect_report_after_failures(outcome)
  }
}

// With one plan, there's time to try every single fault.
test "the rules hold whatever fails" { rehearse_with_failures(1) }

test "the rules hold whatever fails, on any plan" (seed: u64) { rehearse_with_failures(seed) }

fn run_with_stalls(stalls: [Stall]) -> CommandResult {
  harness = start_command("plan")
  for stall in stalls {
    wait(100ms * stall.after)
    main_host().pause(1s * stall.length)
    wait(1s * stall.length)
  }

  exit_code = harness.wait_for_exit(1m) else panic("the rehearsal doesn't end")
  CommandResult { exit_code, stdout: harness.stdout(), stderr: harness.stderr() }
}

test "stalls don't change the report, whenever they come and however long they last" (
  seed: u64,
  stalls: [Stall; 3],
) {
  expect_finished(rehearse(seed, () => run_with_stalls(stalls)))
}
