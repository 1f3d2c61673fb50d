import ./rehearsal { BadExit, Ending }

test "each bundle has a row with its fate, its delivery time and its route" {
  var network = Network.new(plan.parse("""
    node a router
    node b router
    node c router
    contact a b from 0 to 9 delay 1
    contact b c from 1 to 9 delay 2
    """))
  for id in ["far", "stale", "stuck"] { network.create("a", id, "c") }
  network.send("a", "far", "b", "")
  network.send("a", "stale", "b", "")
  network.send("a", "stuck", "c", "")
  _ = network.advance()
  network.send("b", "far", "c", "")
  network.drop("b", "stale", "too\nold")
  network.create("b", "near", "c")
  network.send("b", "near", "c", "")
  _ = network.advance()
  network.create("c", "late", "a")
  network.send("c", "late", "b", "")
  _ = network.advance()

  expect text(Outcome { ending: :stopped([:bad_answer("a", :missed_deadline)]), network }) == """
    The rehearsal stopped at tick 3.
      Node a missed the acknowledgement deadline.

    BUNDLE  SOURCE  DESTINATION  CREATED  FATE               TOOK  RETURNS  ROUTE
    far     a       c            0        delivered at 3     3     0        a [0-1] b [1-3] c
    stale   a       c            0        dropped by b at 1  -     0        a [0-1] b (too\u{fffd}old)
    stuck   a       c            0        held by a          -     1        a
    near    b       c            1        delivered at 3     2     0        b [1-3] c
    late    c       a            2        dropped in flight  -     0        c [2-4] b (the clock stopped first)

    Bundles: 5 created, 2 delivered, 1 held, 2 dropped
    Delivery time in ticks: shortest 2, mean 2.5, longest 3

    """
}

fn lines_for(ending: Ending) -> List<Text> {
  text(Outcome { ending, network: Network.new(plan.parse("node a router")) })
    .lines()
    .map(line => "{line}")
}

test "the report says how the rehearsal ended, even with no bundles" {
  expect lines_for(:interrupted)
    == ["The rehearsal was interrupted at tick 0.", "", "No bundles were created."]
  expect lines_for(:finished([BadExit { node: "a", status: :timed_out }]))[..2] == [
    "The rehearsal finished at tick 0.",
    "  After that, node a didn't exit in time, and was stopped.",
  ]
}

test "every fault names its node, and a node's own text can't add a line" {
  faults: List<Fault> = [
    :bad_answer("a", :ended(:killed(9))),
    :bad_answer("b", :ended(:failed(:missing))),
    :bad_answer("c", :wrong_tick(7)),
    :bad_answer("d", :unreadable("hi\rthere", "not JSON")),
    :bad_answer("e", :extra_line("x".repeat(81))),
    :bad_request("f", Refused { id: "x", verb: "create", refusal: :id_taken }),
    :bad_request("g", Refused { id: "x", verb: "send", refusal: :not_held }),
  ]

  expect lines_for(:stopped(faults))[1..8] == [
    "  Node a didn't acknowledge: it was killed by signal 9.",
    "  Node b didn't acknowledge: it couldn't be started (no such file or folder).",
    "  Node c acknowledged tick 7 instead.",
    "  Node d printed `hi\u{fffd}there`, which isn't an acknowledgement: not JSON.",
    "  Node e printed `{"x".repeat(80)}...` after its acknowledgement.",
    "  Node f tried to create bundle x, but that id is taken.",
    "  Node g tried to send bundle x, but doesn't hold it.",
  ]
}

test "USED is right for the longest contact at the highest rate, even after an interruption" {
  var network = Network.new(plan.parse("""
    node a router
    node b router
    contact a b from 0 to 9223372036854775806 delay 1 rate 1000000000000
    """))
  network.create("b", "x", "a", size: 1_000_000_000_000)
  network.send("b", "x", "a", "")
  expect text(Outcome { ending: :interrupted, network }).ends_with("""
    1 dropped

    FROM  TO  TICKS                  RATE           CARRIED        USED  FULL
    a     b   0-9223372036854775806  1000000000000  0              0%    0
    b     a   0-9223372036854775806  1000000000000  1000000000000  0%    0

    """)
}
