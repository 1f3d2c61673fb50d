// What a node prints after its acknowledgement of the last tick, with the real main and scripted
// nodes.
import exec { Script, ScriptStep }
import server/scenarios { CommandResult, run_command }
import ./scripted { ack, answering, one_contact, reads_message, sends_x, with_plan }

with scenarios

const last_ack = "\{\"ack\":1}\n"
const summary = "summary: all done\n"
const finished = "The rehearsal finished at tick 1.\n"
const stopped = "The rehearsal stopped at tick 1.\n"

// Node a sends x to b. At the last tick it prints `writes` and exits, while b takes `pause`.
fn register_closing_nodes(writes: [Text], pause: Duration, code: Int = 0) {
  steps = answering([sends_x]) + [reads_message] + writes.map(text => ScriptStep.stdout(text))
  Exec.register("a", Script { steps, code })
  Exec.register("b", Script { steps: answering([ack(0)]) + answering([ack(1)], pause) })
}

fn report_of_delivery(exit_code: Int, ending: Str) -> CommandResult {
  bundles = """
    BUNDLE  SOURCE  DESTINATION  CREATED  FATE            TOOK  RETURNS  ROUTE
    x       a       b            0        delivered at 1  1     0        a [0-1] b

    Bundles: 1 created, 1 delivered, 0 held, 0 dropped
    Delivery time in ticks: shortest 1, mean 1.0, longest 1
    """
  CommandResult { exit_code, stdout: "{ending}\n{bundles}\n" }
}

test "what follows a node's last acknowledgement is ignored while another node is working" {
  second_ack = `{"ack":1,"create":[{"id":"y","destination":"b"}]}` + "\n"
  rest = each(summary, second_ack, "0".repeat(500))
  writes: List<Text> = if each(false, true) { [last_ack, rest] } else { [last_ack + rest] }
  with_plan(one_contact, () => {
    register_closing_nodes(writes, pause: 500ms)
    expect run_command("plan --max-answer 100") == report_of_delivery(0, finished)
  })
}

test "a node isn't named for its summary when another stops the last tick" {
  with_plan(one_contact, () => {
    register_closing_nodes([last_ack, summary], pause: 5s)
    expect run_command("plan --deadline 1s")
      == report_of_delivery(1, stopped + "  Node b missed the acknowledgement deadline.\n")

    Exec.register("b", Script { steps: answering([ack(0)]), code: 5 })
    expect run_command("plan")
      == report_of_delivery(1, stopped + "  Node b didn't acknowledge: it exited with code 5.\n")
  })
}

test "a summary doesn't hide a wrong last acknowledgement, or a failure after it" {
  with_plan(one_contact, () => {
    register_closing_nodes([`{"ack":1,"drop":[{"id":"x"}]}` + "\n", summary], pause: 500ms)
    expect run_command("plan")
      == report_of_delivery(1, stopped + "  Node a tried to drop bundle x, but doesn't hold it.\n")

    register_closing_nodes([last_ack, summary], pause: 500ms, code: 3)
    expect run_command("plan")
      == report_of_delivery(0, finished + "  After that, node a exited with code 3.\n")
  })
}

// Something that a node prints once it has answered the last tick.
type Remark = line(Text) | unended(Text) | second_ack | long_line | long_unended

fn Remark.printed(self) -> Text {
  match self {
    :line(text) => "{text}\n"
    :unended(text) => text
    :second_ack => `{"ack":1,"create":[{"id":"y","destination":"b"}],"drop":[{"id":"z"}]}` + "\n"
    :long_line => "y".repeat(101) + "\n"
    :long_unended => "y".repeat(101)
  }
}

// How a node answers the last tick, and whether that lets the rehearsal finish.
table LastAnswer | line: Str                       | is_right: Bool {
  plain          | `{"ack":1}`                     | true
  creates        | `{"ack":1,"create":[{"id":"NAME","destination":"b"}]}` | true
  refused        | `{"ack":1,"drop":[{"id":"z"}]}` | false
  wrong_tick     | `{"ack":0}`                     | false
  stray_first    | "hello\n\{\"ack\":1}"           | false
  missing        | ""                              | false
}

type PieceSize = Int where 1 <= it <= 200

data Closing { answer: LastAnswer, remarks: [Remark?; 3], piece_size: PieceSize, code: u8 }

// The node begins its answer to the last tick after `pause`, and prints it all in pieces.
fn Closing.script(self, name: Str, pause: Duration) -> Script {
  var steps = answering([ack(0)]) + [reads_message, :sleep(pause)]
  if @answer != :missing {
    remarks = @remarks.filter_map(remark => remark?.printed())
    var rest = @answer.line.replace("NAME", name) + "\n" + remarks.join("")
    while not rest.is_empty() {
      piece: Text = rest.first_bytes(@piece_size + 3)  // There's always room for a character.
      steps += [:stdout(piece), :sleep(1ms)]
      rest = rest[piece.size..]
    }
  }

  Script { steps: steps + [:read_to_end], code: Int(@code) }
}

fn rehearse_closings(closings: [Closing], pauses: (Duration, Duration)) -> CommandResult {
  Exec.register("a", closings[0].script("a", pauses.0))
  Exec.register("b", closings[1].script("b", pauses.1))
  run_command("plan --max-answer 100")
}

test "nothing after a last answer changes the report or the exit code, whoever is first" (
  closings: [Closing; 2],
) {
  with_plan(one_contact, () => {
    without_remarks = closings.map(closing => Closing { ..closing, remarks: [none, none, none] })
    expected = rehearse_closings(without_remarks, (0s, 0s))
    expect expected.exit_code == if closings.all(each => each.answer.is_right) { 0 } else { 1 }
    for at, name in ["a", "b"] {
      expect expected.stdout.contains("  Node {name} ") == not closings[at].answer.is_right
    }

    for pauses in [(1s, 2s), (2s, 1s), (0s, 0s)] {
      expect rehearse_closings(closings, pauses) == expected
    }
  })
}
