// Which links a node is told of and sends over, in a whole rehearsal with scripted nodes.
import server/scenarios { CommandResult, run_command }
import ./scripted { idle, register, was_told, with_plan }

with scenarios

test "a node's links stay in the plan's order, and each send finds its own" {
  plan = """
    node a a
    node b idle
    node c idle
    node d idle
    contact c d from 0 to 2 delay 1
    contact d a from 0 to 2 delay 2
    contact b c from 0 to 2 delay 1
    contact b a from 1 to 2 delay 1 rate 1
    contact a c from 0 to 0 delay 1
    contact a b from 0 to 0 delay 3
    """
  with_plan(plan, () => {
    register("a", [
      `{"ack":0,"create":[{"id":"p","destination":"b"},{"id":"q","destination":"c"},{"id":"r","destination":"d"}],"send":[{"id":"p","to":"b"},{"id":"q","to":"c"},{"id":"r","to":"d"}]}`,
      `{"ack":1,"create":[{"id":"s","destination":"b"},{"id":"t","destination":"b"},{"id":"u","destination":"c"}],"send":[{"id":"s","to":"b"},{"id":"t","to":"b"},{"id":"u","to":"c"}]}`,
      `{"ack":2,"send":[{"id":"t","to":"b"}]}`,
      `{"ack":3}`,
      `{"ack":4}`,
    ])
    register("idle", idle(5))
    stdout = """
      The rehearsal finished at tick 4.

      BUNDLE  SOURCE  DESTINATION  CREATED  FATE            TOOK  RETURNS  ROUTE
      p       a       b            0        delivered at 3  3     0        a [0-3] b
      q       a       c            0        delivered at 1  1     0        a [0-1] c
      r       a       d            0        delivered at 2  2     0        a [0-2] d
      s       a       b            1        delivered at 2  1     0        a [1-2] b
      t       a       b            1        delivered at 3  2     1        a [2-3] b
      u       a       c            1        held by a       -     1        a

      Bundles: 6 created, 5 delivered, 1 held, 0 dropped
      Delivery time in ticks: shortest 1, mean 1.8, longest 3

      FROM  TO  TICKS  RATE  CARRIED  USED  FULL
      b     a   1-2    1     0        0%    0
      a     b   1-2    1     2        100%  1

      """
    expect run_command("plan") == CommandResult { stdout }
    expect was_told(
      0,
      0,
      `"links":[{"to":"d","delay":2},{"to":"c","delay":1},{"to":"b","delay":3}]`,
    )
    expect was_told(0, 1, `"links":[{"to":"d","delay":2},{"to":"b","delay":1,"rate":1}]`)
  })
}
