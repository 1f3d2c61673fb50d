// These tests run the real main on a simulated machine.
import server/scenarios { CommandResult, run_command }

with scenarios

fn rehearse(text: Str) -> CommandResult {
  var outcome = CommandResult {}
  scenarios.run(main, autostart: false, files: [("plan", text)], () => {
    outcome = run_command("plan")
  })

  outcome
}

test "a plan is read" {
  expect rehearse("node a x\nnode b x\ncontact a b from 0 to 3 delay 2")
    == CommandResult { stdout: "The plan runs from tick 0 to tick 5.\n" }
}

test "a mistake in the plan is reported with its line" {
  expect rehearse("node a x\ncontact a b from 0 to 3 delay 2")
    == CommandResult { exit_code: 2, stderr: "rehearse: plan:2: there's no node b\n" }
}

test "a plan with no nodes is refused" {
  expect rehearse("")
    == CommandResult { exit_code: 2, stderr: "rehearse: plan: the plan has no nodes\n" }
}
