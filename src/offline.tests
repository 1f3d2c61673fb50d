// Whole rehearsals with nodes that go offline, on a simulated machine with scripted nodes.
import exec { Script }
import server/scenarios { CommandResult, run_command }
import ./scripted { answering, idle, reads_message, register, sends_x, was_told, with_plan }

with scenarios

const no_links = `"links":[]`

test "a send to an offline node comes back, and the contact is open again afterwards" {
  plan = """
    node a a
    node b b
    contact a b from 0 to 3 delay 1
    offline b from 1 to 2
    """
  with_plan(plan, () => {
    register("a", [
      `{"ack":0}`,
      `{"ack":1,"create":[{"id":"x","destination":"b"}],"send":[{"id":"x","to":"b","payload":"p"}]}`,
      `{"ack":2,"send":[{"id":"x","to":"b"}]}`,
      `{"ack":3,"send":[{"id":"x","to":"b"}]}`,
      `{"ack":4}`,
    ])
    register("b", idle(5))
    stdout = """
      The rehearsal finished at tick 4.

      BUNDLE  SOURCE  DESTINATION  CREATED  FATE            TOOK  RETURNS  ROUTE
      x       a       b            1        delivered at 4  3     2        a [3-4] b

      Bundles: 1 created, 1 delivered, 0 held, 0 dropped
      Delivery time in ticks: shortest 3, mean 3.0, longest 3

      """
    expect run_command("plan") == CommandResult { stdout }
    for tick in 1..=2 {
      for node in 0..2 { expect was_told(node, tick, no_links) }
    }

    expect was_told(0, 2, `"returned":[{"id":"x","to":"b","payload":"p"}]`)
    expect was_told(0, 3, `"links":[{"to":"b","delay":1}]`) and was_told(0, 3, `"id":"x"`)
    expect was_told(1, 4, `"id":"x"`)

    // Nothing warns of the outage, or says why there are no links.
    expect Exec.stdin_of(1).lines()[..4] == [
      `{"tick":0,"node":"b","links":[{"to":"a","delay":1}],"arrived":[],"returned":[]}`,
      `{"tick":1,"node":"b","links":[],"arrived":[],"returned":[]}`,
      `{"tick":2,"node":"b","links":[],"arrived":[],"returned":[]}`,
      `{"tick":3,"node":"b","links":[{"to":"a","delay":1}],"arrived":[],"returned":[]}`,
    ]
    expect not Exec.stdin_of(0).contains("offline")
  })
}

test "an offline node keeps, creates and drops bundles, and gets its sends back" {
  plan = """
    node a a
    node b b
    contact a b from 0 to 3 delay 1
    offline a from 1 to 2
    """
  with_plan(plan, () => {
    register("a", [
      `{"ack":0,"create":[{"id":"w","destination":"b"}]}`,
      `{"ack":1,"create":[{"id":"y","destination":"b"}],"send":[{"id":"y","to":"b"}]}`,
      `{"ack":2,"create":[{"id":"z","destination":"b"}],"drop":[{"id":"z","reason":"stale"}]}`,
      `{"ack":3,"send":[{"id":"w","to":"b"},{"id":"y","to":"b"}]}`,
      `{"ack":4}`,
    ])
    register("b", idle(5))
    stdout = """
      The rehearsal finished at tick 4.

      BUNDLE  SOURCE  DESTINATION  CREATED  FATE               TOOK  RETURNS  ROUTE
      w       a       b            0        delivered at 4     4     0        a [3-4] b
      y       a       b            1        delivered at 4     3     1        a [3-4] b
      z       a       b            2        dropped by a at 2  -     0        a (stale)

      Bundles: 3 created, 2 delivered, 0 held, 1 dropped
      Delivery time in ticks: shortest 3, mean 3.5, longest 4

      """
    expect run_command("plan") == CommandResult { stdout }
    expect was_told(0, 2, no_links) and was_told(0, 2, `"returned":[{"id":"y"`)
  })
}

test "only the offline node's links close, and it comes back to a contact that began meanwhile" {
  plan = """
    node a a
    node b b
    node c c
    contact a b from 0 to 1 delay 1
    contact a c from 0 to 0 delay 1
    contact b c from 1 to 2 delay 2
    offline b from 0 to 1
    """
  with_plan(plan, () => {
    register("a", [
      `{"ack":0,"create":[{"id":"x","destination":"b"}],"send":[{"id":"x","to":"c"}]}`,
      `{"ack":1}`,
      `{"ack":2}`,
      `{"ack":3}`,
      `{"ack":4}`,
    ])
    register("b", idle(5))
    register("c", [
      `{"ack":0}`,
      `{"ack":1}`,
      `{"ack":2,"send":[{"id":"x","to":"b"}]}`,
      `{"ack":3}`,
      `{"ack":4}`,
    ])
    stdout = """
      The rehearsal finished at tick 4.

      BUNDLE  SOURCE  DESTINATION  CREATED  FATE            TOOK  RETURNS  ROUTE
      x       a       b            0        delivered at 4  4     0        a [0-1] c [2-4] b

      Bundles: 1 created, 1 delivered, 0 held, 0 dropped
      Delivery time in ticks: shortest 4, mean 4.0, longest 4

      """
    expect run_command("plan") == CommandResult { stdout }
    expect was_told(0, 0, `"links":[{"to":"c","delay":1}]`)
    expect was_told(1, 0, no_links) and was_told(1, 1, no_links)
    expect was_told(2, 1, no_links) and was_told(2, 1, `"id":"x"`)
    expect was_told(1, 2, `"links":[{"to":"c","delay":2}]`)
    expect was_told(2, 2, `"links":[{"to":"b","delay":2}]`)
  })
}

test "a send to an offline node is never full, and USED counts all of the contact's ticks" {
  plan = """
    node a a
    node b b
    contact a b from 0 to 3 delay 1 rate 1000
    offline b from 0 to 1
    """
  with_plan(plan, () => {
    register("a", [
      `{"ack":0,"create":[{"id":"big","destination":"b","size":5000},{"id":"x","destination":"b","size":1000}],"send":[{"id":"big","to":"b"},{"id":"x","to":"b"}]}`,
      `{"ack":1}`,
      `{"ack":2,"send":[{"id":"big","to":"b"},{"id":"x","to":"b"}]}`,
      `{"ack":3}`,
      `{"ack":4}`,
    ])
    register("b", idle(5))
    stdout = """
      The rehearsal finished at tick 4.

      BUNDLE  SOURCE  DESTINATION  CREATED  FATE            TOOK  RETURNS  ROUTE
      big     a       b            0        held by a       -     2        a
      x       a       b            0        delivered at 3  3     1        a [2-3] b

      Bundles: 2 created, 1 delivered, 1 held, 0 dropped
      Delivery time in ticks: shortest 3, mean 3.0, longest 3

      FROM  TO  TICKS  RATE  CARRIED  USED  FULL
      a     b   0-3    1000  1000     25%   1
      b     a   0-3    1000  0        0%    0

      """
    expect run_command("plan") == CommandResult { stdout }
    expect was_told(0, 1, `"id":"big"`)
      and was_told(0, 1, `"id":"x"`)
      and not was_told(0, 1, "full")
    expect was_told(0, 2, `"rate":1000`) and was_told(0, 3, `"full":true`)
  })
}

test "offline lines may come first, overlap and run past the end" {
  plan = """
    offline a from 1 to 9223372036854775807
    offline a from 0 to 1
    offline a from 1 to 1
    node a a
    node b b
    contact a b from 0 to 2 delay 2
    """
  with_plan(plan, () => {
    register("a", idle(5))
    register("b", [
      `{"ack":0,"create":[{"id":"x","destination":"a"}],"send":[{"id":"x","to":"a"}]}`,
      `{"ack":1,"send":[{"id":"x","to":"a"}]}`,
      `{"ack":2,"send":[{"id":"x","to":"a"}]}`,
      `{"ack":3}`,
      `{"ack":4}`,
    ])
    stdout = """
      The rehearsal finished at tick 4.

      BUNDLE  SOURCE  DESTINATION  CREATED  FATE       TOOK  RETURNS  ROUTE
      x       b       a            0        held by b  -     3        b

      Bundles: 1 created, 0 delivered, 1 held, 0 dropped

      """
    expect run_command("plan") == CommandResult { stdout }
    for tick in 0..=2 { expect was_told(0, tick, no_links) }
  })
}

test "an offline node still has to acknowledge each tick" {
  plan = """
    node a a
    node b b
    contact a b from 0 to 3 delay 1
    offline b from 0 to 2
    """
  with_plan(plan, () => {
    register("a", idle(5))
    creates = `{"ack":0,"create":[{"id":"x","destination":"a"}]}`
    Exec.register("b", Script { steps: answering([creates]) + [reads_message], code: 3 })
    stdout = """
      The rehearsal stopped at tick 1.
        Node b didn't acknowledge: it exited with code 3.

      BUNDLE  SOURCE  DESTINATION  CREATED  FATE       TOOK  RETURNS  ROUTE
      x       b       a            0        held by b  -     0        b

      Bundles: 1 created, 0 delivered, 1 held, 0 dropped

      """
    expect run_command("plan") == CommandResult { exit_code: 1, stdout }
  })
}

test "an offline line for an unknown node is a wrong plan" {
  with_plan("node a true\noffline a from 0 to 1\noffline mars from 0 to 1", () => {
    stderr = "rehearse: plan:3: there's no node mars\n"
    expect run_command("plan") == CommandResult { exit_code: 2, stderr }
  })
}

test "an offline line that ends before it begins is a wrong plan" {
  with_plan("node a true\noffline a from 4 to 4\n\noffline a from 5 to 4", () => {
    stderr = "rehearse: plan:4: the time offline ends before it begins\n"
    expect run_command("plan") == CommandResult { exit_code: 2, stderr }
  })
}

test "a bundle that's already on a link is delivered to a node that has gone offline" {
  with_plan("node a a\nnode b b\ncontact a b from 0 to 5 delay 3\noffline b from 2 to 8", () => {
    register("a", [sends_x] + idle(9)[1..])
    register("b", idle(9))
    stdout = """
      The rehearsal finished at tick 8.

      BUNDLE  SOURCE  DESTINATION  CREATED  FATE            TOOK  RETURNS  ROUTE
      x       a       b            0        delivered at 3  3     0        a [0-3] b

      Bundles: 1 created, 1 delivered, 0 held, 0 dropped
      Delivery time in ticks: shortest 3, mean 3.0, longest 3

      """
    expect run_command("plan") == CommandResult { stdout }
    expect was_told(1, 3, no_links) and was_told(1, 3, `"id":"x"`)
  })
}

test "a bundle that's already on a link arrives on time, though both ends have gone offline" {
  plan = """
    node a a
    node b b
    contact a b from 0 to 1 delay 2 rate 10
    offline a from 1 to 3
    offline b from 1 to 3
    storage b 5
    """
  with_plan(plan, () => {
    sends = `{"ack":0,"create":[{"id":"x","destination":"b"},{"id":"y","destination":"c","size":5}],"send":[{"id":"x","to":"b"},{"id":"y","to":"b"}]}`
    register("a", [sends] + idle(4)[1..])
    register("b", idle(4))
    stdout = """
      The rehearsal finished at tick 3.

      BUNDLE  SOURCE  DESTINATION  CREATED  FATE            TOOK  RETURNS  ROUTE
      x       a       b            0        delivered at 2  2     0        a [0-2] b
      y       a       c            0        held by b       -     0        a [0-2] b

      Bundles: 2 created, 1 delivered, 1 held, 0 dropped
      Delivery time in ticks: shortest 2, mean 2.0, longest 2

      FROM  TO  TICKS  RATE  CARRIED  USED  FULL
      a     b   0-1    10    6        30%   0
      b     a   0-1    10    0        0%    0

      NODE  STORAGE  PEAK  AT
      b     5        5     2

      """
    expect run_command("plan") == CommandResult { stdout }
    expect was_told(1, 2, no_links) and was_told(1, 2, `"id":"x"`) and was_told(1, 2, `"id":"y"`)
    expect was_told(1, 2, `"storage":5`)
  })
}
