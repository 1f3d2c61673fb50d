// Whole rehearsals with sizes, rates and storage, on a simulated machine with scripted nodes.
import exec { Script }
import server/scenarios { CommandResult, run_command }
import ./scripted { answering, idle, one_contact, reads_message, register, was_told, with_plan }

with scenarios

test "a send that doesn't fit comes back, and a later, smaller one still crosses" {
  plan = """
    node a a
    node b b
    contact a b from 0 to 1 delay 2 rate 1000
    """
  with_plan(plan, () => {
    register("a", [
      `{"ack":0,"create":[{"id":"x","destination":"b","size":600},{"id":"y","destination":"b","size":500},{"id":"z","destination":"b","size":400}],"send":[{"id":"x","to":"b"},{"id":"y","to":"b"},{"id":"z","to":"b"}]}`,
      `{"ack":1,"send":[{"id":"y","to":"b"}]}`,
      `{"ack":2}`,
      `{"ack":3}`,
    ])
    register("b", idle(4))
    stdout = """
      The rehearsal finished at tick 3.

      BUNDLE  SOURCE  DESTINATION  CREATED  FATE            TOOK  RETURNS  ROUTE
      x       a       b            0        delivered at 2  2     0        a [0-2] b
      y       a       b            0        delivered at 3  3     1        a [1-3] b
      z       a       b            0        delivered at 2  2     0        a [0-2] b

      Bundles: 3 created, 3 delivered, 0 held, 0 dropped
      Delivery time in ticks: shortest 2, mean 2.3, longest 3

      FROM  TO  TICKS  RATE  CARRIED  USED  FULL
      a     b   0-1    1000  1500     75%   1
      b     a   0-1    1000  0        0%    0

      """
    expect run_command("plan") == CommandResult { stdout }
    expect was_told(0, 0, `"rate":1000`) and not was_told(0, 0, "storage")
    expect was_told(0, 1, `"returned":[{"id":"y","to":"b","payload":"","full":true}]`)
    expect was_told(1, 2, `"size":600`) and was_told(1, 2, `"size":400`)
    expect was_told(1, 3, `"size":500`)
  })
}

test "a bundle's size is 1 by default, and each direction has its own room and row" {
  plan = """
    node a a
    node b b
    contact b a from 0 to 2 delay 1 rate 2
    """
  with_plan(plan, () => {
    register("a", [
      `{"ack":0}`,
      `{"ack":1,"create":[{"id":"p","destination":"b"},{"id":"q","destination":"b"},{"id":"r","destination":"b"}],"send":[{"id":"r","to":"b","payload":"a payload does not count"},{"id":"p","to":"b"},{"id":"q","to":"b"}]}`,
      `{"ack":2}`,
      `{"ack":3}`,
    ])
    register("b", [
      `{"ack":0}`,
      `{"ack":1,"create":[{"id":"u","destination":"a","size":2}],"send":[{"id":"u","to":"a"}]}`,
      `{"ack":2,"create":[{"id":"v","destination":"a","size":2}],"send":[{"id":"v","to":"a"}]}`,
      `{"ack":3}`,
    ])
    stdout = """
      The rehearsal finished at tick 3.

      BUNDLE  SOURCE  DESTINATION  CREATED  FATE            TOOK  RETURNS  ROUTE
      p       a       b            1        delivered at 2  1     0        a [1-2] b
      q       a       b            1        held by a       -     1        a
      r       a       b            1        delivered at 2  1     0        a [1-2] b
      u       b       a            1        delivered at 2  1     0        b [1-2] a
      v       b       a            2        delivered at 3  1     0        b [2-3] a

      Bundles: 5 created, 4 delivered, 1 held, 0 dropped
      Delivery time in ticks: shortest 1, mean 1.0, longest 1

      FROM  TO  TICKS  RATE  CARRIED  USED  FULL
      b     a   0-2    2     4        66%   0
      a     b   0-2    2     2        33%   1

      """
    expect run_command("plan") == CommandResult { stdout }
    expect not was_told(1, 2, "size")
  })
}

test "a bundle that's larger than the rate has to wait for another contact" {
  plan = """
    node a a
    node b b
    contact a b from 0 to 0 delay 1 rate 100
    contact a b from 2 to 2 delay 1
    """
  with_plan(plan, () => {
    register("a", [
      `{"ack":0,"create":[{"id":"x","destination":"b","size":101}],"send":[{"id":"x","to":"b"}]}`,
      `{"ack":1,"send":[{"id":"x","to":"b"}]}`,
      `{"ack":2,"send":[{"id":"x","to":"b"}]}`,
      `{"ack":3}`,
    ])
    register("b", idle(4))
    stdout = """
      The rehearsal finished at tick 3.

      BUNDLE  SOURCE  DESTINATION  CREATED  FATE            TOOK  RETURNS  ROUTE
      x       a       b            0        delivered at 3  3     2        a [2-3] b

      Bundles: 1 created, 1 delivered, 0 held, 0 dropped
      Delivery time in ticks: shortest 3, mean 3.0, longest 3

      FROM  TO  TICKS  RATE  CARRIED  USED  FULL
      a     b   0-0    100   0        0%    1
      b     a   0-0    100   0        0%    0

      """
    expect run_command("plan") == CommandResult { stdout }
    expect was_told(0, 1, `"full":true`)
    expect was_told(0, 2, `"id":"x"`) and not was_told(0, 2, "full") and not was_told(0, 2, "rate")
  })
}

test "a second storage line for one node is a wrong plan" {
  plan = """
    node a a
    node b b
    storage a 10
    contact a b from 0 to 0 delay 1 rate 5
    storage a 10
    """
  with_plan(plan, () => {
    stderr = "rehearse: plan:5: there's already a storage line for node a\n"
    expect run_command("plan") == CommandResult { exit_code: 2, stderr }
  })
}

test "a load above the storage stops even the last tick, and is reported after a stray line" {
  plan = "{one_contact}\nstorage a 1000"
  creates = `"create":[{"id":"x","destination":"a","size":1001}]`
  overloaded = "  Node a holds 1001 bytes, but has storage for 1000.\n\n"
  with_plan(plan, () => {
    register("b", idle(2))
    register("a", idle(1) + ["\{\"ack\":1,{creates}}\nsummary"])
    at_the_end = run_command("plan")
    expect at_the_end.exit_code == 1
    expect at_the_end.stdout.starts_with("The rehearsal stopped at tick 1.\n{overloaded}")

    register("a", ["\{\"ack\":0,{creates}}\ndebug"])
    stray = "  Node a printed `debug` after its acknowledgement.\n"
    expect run_command("plan").stdout
      .starts_with("The rehearsal stopped at tick 0.\n{stray}{overloaded}")
  })
}

test "a node has a tick's answer to send or drop what it has no room for" {
  plan = """
    storage b 1
    node a a
    node sat sat
    node b b
    contact a sat from 0 to 0 delay 1
    contact sat b from 1 to 3 delay 1
    storage sat 600
    """
  with_plan(plan, () => {
    register("a", [
      `{"ack":0,"create":[{"id":"x","destination":"b","size":700},{"id":"y","destination":"b","size":200},{"id":"z","destination":"b","size":600}],"send":[{"id":"x","to":"sat"},{"id":"y","to":"sat"},{"id":"z","to":"sat"}]}`,
      `{"ack":1}`,
      `{"ack":2}`,
      `{"ack":3}`,
      `{"ack":4}`,
    ])
    register("sat", [
      `{"ack":0}`,
      `{"ack":1,"send":[{"id":"x","to":"b"}],"drop":[{"id":"y","reason":"no room"}]}`,
      `{"ack":2}`,
      `{"ack":3,"send":[{"id":"z","to":"b"}]}`,
      `{"ack":4}`,
    ])
    register("b", idle(5))
    stdout = """
      The rehearsal finished at tick 4.

      BUNDLE  SOURCE  DESTINATION  CREATED  FATE                 TOOK  RETURNS  ROUTE
      x       a       b            0        delivered at 2       2     0        a [0-1] sat [1-2] b
      y       a       b            0        dropped by sat at 1  -     0        a [0-1] sat (no room)
      z       a       b            0        delivered at 4       4     0        a [0-1] sat [3-4] b

      Bundles: 3 created, 2 delivered, 0 held, 1 dropped
      Delivery time in ticks: shortest 2, mean 3.0, longest 4

      NODE  STORAGE  PEAK  AT
      sat   600      600   1
      b     1        0     0

      """
    expect run_command("plan") == CommandResult { stdout }
    expect not was_told(0, 0, "storage")
    expect was_told(1, 0, `"storage":600`) and was_told(1, 1, `"storage":600`)
    expect was_told(1, 1, `"size":700`) and was_told(2, 2, `"size":700`)
  })
}

test "bundles that are on their way back count towards a load" {
  plan = """
    node a a
    node b b
    contact a b from 0 to 3 delay 2 rate 1000
    storage a 1000
    """
  with_plan(plan, () => {
    register("a", [
      `{"ack":0,"create":[{"id":"x","destination":"b","size":900}]}`,
      `{"ack":1,"create":[{"id":"y","destination":"b","size":700},{"id":"z","destination":"b","size":500}],"send":[{"id":"x","to":"b"},{"id":"y","to":"b"},{"id":"z","to":"mars"}]}`,
    ])
    register("b", idle(2))
    stdout = """
      The rehearsal stopped at tick 1.
        Node a holds 1200 bytes, but has storage for 1000.

      BUNDLE  SOURCE  DESTINATION  CREATED  FATE               TOOK  RETURNS  ROUTE
      x       a       b            0        dropped in flight  -     0        a [1-3] b (the clock stopped first)
      y       a       b            1        held by a          -     1        a
      z       a       b            1        held by a          -     1        a

      Bundles: 3 created, 0 delivered, 2 held, 1 dropped

      FROM  TO  TICKS  RATE  CARRIED  USED  FULL
      a     b   0-3    1000  900      22%   1
      b     a   0-3    1000  0        0%    0

      NODE  STORAGE  PEAK  AT
      a     1000     1200  1

      """
    expect run_command("plan") == CommandResult { exit_code: 1, stdout }
  })
}

test "a load is reported after the node's other faults, and only if it acknowledged" {
  plan = """
    node a a
    node b b
    node c c
    contact a b from 0 to 0 delay 1
    contact a c from 0 to 0 delay 1
    storage c 10
    storage b 10
    storage a 10
    """
  with_plan(plan, () => {
    register("a", [
      `{"ack":0,"create":[{"id":"x","destination":"c","size":20},{"id":"y","destination":"b","size":30}],"send":[{"id":"x","to":"b"},{"id":"y","to":"c"}]}`,
      `{"ack":1,"create":[{"id":"z","destination":"a","size":11}],"drop":[{"id":"x"}]}`,
    ])
    Exec.register("b", Script { steps: answering(idle(1)) + [reads_message], code: 5 })
    register("c", idle(2))
    stdout = """
      The rehearsal stopped at tick 1.
        Node a tried to drop bundle x, but doesn't hold it.
        Node a holds 11 bytes, but has storage for 10.
        Node b didn't acknowledge: it exited with code 5.
        Node c holds 30 bytes, but has storage for 10.

      BUNDLE  SOURCE  DESTINATION  CREATED  FATE       TOOK  RETURNS  ROUTE
      x       a       c            0        held by b  -     0        a [0-1] b
      y       a       b            0        held by c  -     0        a [0-1] c
      z       a       a            1        held by a  -     0        a

      Bundles: 3 created, 0 delivered, 3 held, 0 dropped

      NODE  STORAGE  PEAK  AT
      a     10       11    1
      b     10       20    1
      c     10       30    1

      """
    expect run_command("plan") == CommandResult { exit_code: 1, stdout }
  })
}

test "both tables come in the plan's order, even if no bundles were created" {
  plan = """
    node a a
    node b b
    contact a b from 1 to 1 delay 1 rate 1000000000000
    contact a b from 0 to 0 delay 1 rate 1
    storage b 1000000000000
    """
  with_plan(plan, () => {
    register("a", idle(3))
    register("b", idle(3))
    stdout = """
      The rehearsal finished at tick 2.

      No bundles were created.

      FROM  TO  TICKS  RATE           CARRIED  USED  FULL
      a     b   1-1    1000000000000  0        0%    0
      b     a   1-1    1000000000000  0        0%    0
      a     b   0-0    1              0        0%    0
      b     a   0-0    1              0        0%    0

      NODE  STORAGE        PEAK  AT
      b     1000000000000  0     0

      """
    expect run_command("plan") == CommandResult { stdout }
  })
}
