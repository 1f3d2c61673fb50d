import exec { FakeExec, FakeStreams, Script, ScriptStep, Scripts }
import ./round { Problem }
import ./scripted { ack, answering, idle, reads_message }

with Exec, Scripts = FakeExec.new(), Net = FakeStreams.new()

const max_line_bytes = 40

// Starts a node for each script.
fn fleet_of(scripts: [Script]) -> Fleet {
  var nodes = List<Node>()
  for at, script in scripts {
    Exec.register("program{at}", script)
    nodes.push(Node { name: "n{at}", program: "program{at}", arguments: [] })
  }

  Fleet.start(nodes, max_line_bytes)
}

// Plays one tick with a deadline of 10 s, and returns each node's problem.
fn Fleet.play(edit self, tick: Tick) -> List<Problem?> {
  for node in 0..@members.size { @tell(node, TickMessage { tick, node: "n{node}" }) }
  round = @collect(tick, 10s, is_last: false)
  expect not round.is_waiting()
  round.answers.map(answer => answer.problem)
}

test "nodes work at the same time, and each tick has a deadline of its own" {
  slow = Script { steps: answering(idle(2), pause: 9s) + [:read_to_end] }
  var fleet = fleet_of([slow, slow])
  expect fleet.play(0) == [none, none] and fleet.play(1) == [none, none]
  expect fleet.finish(10s) == [:exited(0), :exited(0)]
}

test "a node that answers after the deadline has missed it" {
  var fleet = fleet_of([
    Script { steps: answering(idle(1), pause: 10_100ms) + [:read_to_end] },
    Script { steps: answering(idle(1), pause: 9_900ms) + [:read_to_end] },
  ])
  expect fleet.play(0) == [:missed_deadline, none]
}

test "an answer may come in pieces, but they don't put the deadline off" {
  pieces: List<ScriptStep> = [reads_message, :stdout(`{"ack"`), :sleep(6s), :stdout(":0")]
  var fleet = fleet_of([
    Script { steps: pieces + [:stdout("}\r\n"), :read_to_end] },
    Script { steps: pieces + [:sleep(6s), :stdout("}\n"), :read_to_end] },
  ])
  expect fleet.play(0) == [none, :missed_deadline]
}

test "a node that acknowledges and then exits fails the next tick, however soon that's noticed" {
  var fleet = fleet_of([
    Script { steps: answering(idle(1)) + [:sleep(each(0s, 5s))], code: 3 },
    Script { steps: answering([ack(0)], pause: 1s) + answering([ack(1)]) + [:read_to_end] },
  ])
  expect fleet.play(0) == [none, none]
  expect fleet.play(1) == [:ended(:exited(3)), none]
}

test "a program that can't be run fails the first tick" {
  var fleet = fleet_of([Script { runnable: false }])
  expect fleet.play(0) == [:ended(:not_runnable)]
}

type Padding = Int where 0 <= it <= 60
type PieceSize = Int where 1 <= it <= 100

// A node's acknowledgement, its newline if `is_ended`, and then `extra` spaces with no newline.
data Output { padding: Padding, is_ended: Bool, extra: Padding, piece_size: PieceSize }

fn Output.first_line(self) -> Text {
  ack(0) + " ".repeat(@padding) + if @is_ended { "\n" } else { " ".repeat(@extra) }
}

fn Output.script(self) -> Script {
  text = @first_line() + if @is_ended { " ".repeat(@extra) } else { "" }
  var steps: List<ScriptStep> = [reads_message]
  for piece in text.bytes.chunks(@piece_size) {
    steps += [:stdout(piece.utf8_lossy()), :sleep(1ms)]
  }

  Script { steps: steps + [:read_to_end] }
}

test "a line is refused just when it's too long, ended or not, however it's split up" (
  outputs: [Output; 2],
) {
  // The silent node keeps the round open until the others have printed everything.
  var fleet = fleet_of(outputs.map(output => output.script()) + [Script { steps: [:read_to_end] }])
  for node in 0..2 { fleet.tell(node, TickMessage { tick: 0, node: "n{node}" }) }
  round = fleet.collect(0, 10s, is_last: false)

  for node, output in outputs {
    fits = output.first_line().size <= max_line_bytes
    answer = round.answers[node]
    expect (answer.ack is not none) == (fits and output.is_ended)
    if not fits or output.extra > max_line_bytes {
      expect answer.problem == :long_line(max_line_bytes)
    } else {
      expect answer.problem == if output.is_ended { none } else { :missed_deadline }
    }
  }
}
