// These tests run the real main on a simulated machine, with nodes that follow scripts.
import exec { Script, ScriptStep }
import server/scenarios { CommandResult, run_command, start_command, wait }
import ./scripted {
  ack, answering, idle, one_contact, reads_message, register, register_nodes, sends_x, was_told,
  with_plan,
}

with scenarios

test "a rehearsal that finishes prints its report and exits with 0" {
  with_plan(one_contact, () => {
    register_nodes(pause: 9s)
    stdout = """
      The rehearsal finished at tick 1.

      BUNDLE  SOURCE  DESTINATION  CREATED  FATE            TOOK  RETURNS  ROUTE
      x       a       b            0        delivered at 1  1     0        a [0-1] b

      Bundles: 1 created, 1 delivered, 0 held, 0 dropped
      Delivery time in ticks: shortest 1, mean 1.0, longest 1

      """
    expect run_command("plan") == CommandResult { stdout }
  })
}

test "each node's program is started once, with its arguments" {
  with_plan("node a router --name a\nnode b 'other router'", () => {
    register("router", idle(1))
    register("other router", idle(1))
    expect run_command("plan").exit_code == 0
    expect Exec.calls == [["router", "--name", "a"], ["other router"]]
  })
}

test "a bundle that a node addresses to itself is only delivered if it comes back over a link" {
  with_plan("node a a\nnode b b\ncontact a b from 0 to 1 delay 1", () => {
    sends = `{"ack":0,"create":[{"id":"x","destination":"a"},{"id":"y","destination":"a"}],"send":[{"id":"x","to":"b","payload":"out"},{"id":"y","to":"a"}]}`
    sends_back = `{"ack":1,"send":[{"id":"x","to":"a","payload":"back"}]}`
    register("a", [sends, ack(1), ack(2)])
    register("b", [ack(0), sends_back, ack(2)])
    stdout = """
      The rehearsal finished at tick 2.

      BUNDLE  SOURCE  DESTINATION  CREATED  FATE            TOOK  RETURNS  ROUTE
      x       a       a            0        delivered at 2  2     0        a [0-1] b [1-2] a
      y       a       a            0        held by a       -     1        a

      Bundles: 2 created, 1 delivered, 1 held, 0 dropped
      Delivery time in ticks: shortest 2, mean 2.0, longest 2

      """
    expect run_command("plan") == CommandResult { stdout }
    expect was_told(0, 1, `"returned":[{"id":"y","to":"a","payload":""}]`)
    expect was_told(1, 1, `"from":"a","payload":"out"`)
    expect was_told(0, 2, `"from":"b","payload":"back"`)
  })
}

test "in the tick that stops a rehearsal, all is carried out but what's refused or mistimed" {
  with_plan("node a a\nnode b b\nnode c c\ncontact a b from 0 to 1 delay 1", () => {
    register("a", [`{"ack":0,"create":[{"id":"x","destination":"c"}]}`], pause: 300ms)
    register("b", [
      `{"ack":0,"create":[{"id":"x","destination":"a"},{"id":"w","destination":"a"}]}`,
    ])
    register("c", [`{"ack":1,"create":[{"id":"v","destination":"a"}]}`])
    stdout = """
      The rehearsal stopped at tick 0.
        Node b tried to create bundle x, but that id is taken.
        Node c acknowledged tick 1 instead.

      BUNDLE  SOURCE  DESTINATION  CREATED  FATE       TOOK  RETURNS  ROUTE
      x       a       c            0        held by a  -     0        a
      w       b       a            0        held by b  -     0        b

      Bundles: 2 created, 0 delivered, 2 held, 0 dropped

      """
    expect run_command("plan") == CommandResult { exit_code: 1, stdout }
  })
}

test "a node that misses the deadline is named, and the exit code is 1" {
  with_plan(one_contact, () => {
    register_nodes(pause: 3s)
    stdout = """
      The rehearsal stopped at tick 0.
        Node b missed the acknowledgement deadline.

      BUNDLE  SOURCE  DESTINATION  CREATED  FATE               TOOK  RETURNS  ROUTE
      x       a       b            0        dropped in flight  -     0        a [0-1] b (the clock stopped first)

      Bundles: 1 created, 0 delivered, 0 held, 1 dropped

      """
    expect run_command("plan --deadline 2s") == CommandResult { exit_code: 1, stdout }
  })
}

test "a silent node is still named after the harness has been suspended" {
  with_plan(one_contact, () => {
    register_nodes(pause: 1h)
    harness = start_command("plan")
    wait(2s)
    harness.signal(:stop)
    wait(1m)
    harness.signal(:cont)
    expect harness.wait_for_exit(6s) is none and harness.wait_for_exit(3s) == 1
    expect harness.stdout().lines()[1] == "  Node b missed the acknowledgement deadline."
  })
}

test "--max-answer limits a node's line, with its newline" {
  with_plan(one_contact, () => {
    register_nodes(pause: 1s)
    expect run_command("plan --max-answer 79").exit_code == 0
    expect run_command("plan --max-answer 78").stdout.lines()[1]
      == "  Node a printed a line of more than 78 bytes (see --max-answer)."
    expect run_command("plan --max-answer 0").exit_code == 2
  })
}

test "--max-answer counts the spaces in a line" {
  with_plan("node a a\nnode b b", () => {
    register("a", [`{"ack":0}`])
    register("b", [`{"ack": 0}`])
    stdout = """
      The rehearsal stopped at tick 0.
        Node b printed a line of more than 10 bytes (see --max-answer).

      No bundles were created.

      """
    expect run_command("plan --max-answer 10") == CommandResult { exit_code: 1, stdout }
  })
}

test "a report that can't be written is an error" {
  with_plan(one_contact, () => {
    register_nodes(pause: 1s)
    harness = start_command("plan")
    harness.close_output()
    expect harness.wait_for_exit(1m) == 3
  })
}

test "a mistake in the plan is reported with its line, and no node is started" {
  with_plan("node a x\ncontact a b from 0 to 3 delay 2", () => {
    expect run_command("plan")
      == CommandResult { exit_code: 2, stderr: "rehearse: plan:2: there's no node b\n" }
    expect Exec.calls == []
  })
}

test "a lone carriage return makes the plan wrong, even in a comment or in quotes" {
  plans: List<(Text, Int)> = [
    ("node a sh idle.sh\rnode b sh idle.sh\rcontact a b from 0 to 5 delay 1\r", 1),
    (
      "node a sh idle.sh\r\nnode b sh idle.sh\r\n# The first pass.\rcontact a b from 0 to 5 delay 1\r\n",
      3,
    ),
    ("node a sh idle.sh\nnode b sh idle.sh \"x\ry\"\ncontact a b from 0 to 5 delay 1\n", 2),
  ]
  (text, line) = plans[each(0..3)]
  with_plan(text, () => {
    register("sh", idle(1))
    stderr = "rehearse: plan:{line}: a carriage return has to be followed by a line feed\n"
    expect run_command("plan") == CommandResult { exit_code: 2, stderr }
    expect Exec.calls == []
  })
}

test "a plan's lines may end in CR LF, and its last byte may be a carriage return" {
  text = "# Two nodes.\r\nnode a router\r\n\r\nnode b idle\r\ncontact a b from 0 to 5 delay 2\r"
  with_plan(text, () => {
    register("router", [sends_x] + idle(8)[1..])
    register("idle", idle(8))
    stdout = """
      The rehearsal finished at tick 7.

      BUNDLE  SOURCE  DESTINATION  CREATED  FATE            TOOK  RETURNS  ROUTE
      x       a       b            0        delivered at 2  2     0        a [0-2] b

      Bundles: 1 created, 1 delivered, 0 held, 0 dropped
      Delivery time in ticks: shortest 2, mean 2.0, longest 2

      """
    expect run_command("plan") == CommandResult { stdout }
  })
}

test "a plan with no nodes is refused" {
  with_plan("", () => {
    expect run_command("plan")
      == CommandResult { exit_code: 2, stderr: "rehearse: plan: the plan has no nodes\n" }
  })
}

test "a deadline of no time is refused" {
  with_plan(one_contact, () => {
    refusal = run_command("plan --deadline 0s")
    expect refusal.exit_code == 2 and refusal.stderr.contains("has to be more than 0s")
  })
}

test "a line after the acknowledgement of an earlier tick is a fault" {
  with_plan(one_contact, () => {
    register_nodes(pause: 500ms)
    Exec.register("a", Script { steps: answering(["{ack(0)}\ndebug", ack(1)]) })
    stdout = """
      The rehearsal stopped at tick 0.
        Node a printed `debug` after its acknowledgement.

      No bundles were created.

      """
    expect run_command("plan") == CommandResult { exit_code: 1, stdout }
  })
}

type Conduct = behaves | sends_x | drops_x | talks_on | babbles | breaks_off | leaves | is_silent

// A node that does that `pause` after it's told of tick 0, and acknowledges tick 1 if it can.
fn node_that(conduct: Conduct, pause: Duration) -> Script {
  output: Text = match conduct {
    :behaves => ack(0) + "\n"
    :sends_x | :leaves => sends_x + "\n"
    :drops_x => `{"ack":0,"drop":[{"id":"x"}]}` + "\n"
    :talks_on => sends_x + "\nhello\n"
    :babbles => "hello\n"
    :breaks_off => sends_x
    :is_silent => ""
  }

  steps: List<ScriptStep> = [reads_message, :sleep(pause), :stdout(output)]
  if conduct is :breaks_off | :leaves { return Script { steps, code: 3 } }
  Script { steps: steps + answering([ack(1)]) + [:read_to_end] }
}

test "whatever two nodes do, the report is the same whichever does it first" {
  first = each(Conduct.all)
  second = each(Conduct.all)
  with_plan(one_contact, () => {
    outcomes = [(1s, 2s), (2s, 1s), (0s, 0s)].map(pauses => {
      Exec.register("a", node_that(first, pauses.0))
      Exec.register("b", node_that(second, pauses.1))
      run_command("plan")
    })

    is_right = first is :behaves | :sends_x
      and second is :behaves | :sends_x
      and (first, second) != (:sends_x, :sends_x)
    expect outcomes[0].exit_code == if is_right { 0 } else { 1 }
    expect outcomes[1] == outcomes[0] and outcomes[2] == outcomes[0]
  })
}
