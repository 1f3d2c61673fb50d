// Helpers for every test whose nodes give set answers.
import exec { Script, ScriptStep }
import server/scenarios
import ./main

with scenarios

// Its ticks are 0 and 1, and each node's program has the node's name.
pub const one_contact = "node a a\nnode b b\ncontact a b from 0 to 0 delay 1"

// The same nodes, with ticks 0 to 2.
pub const three_ticks = "node a a\nnode b b\ncontact a b from 0 to 0 delay 2"

// Node a's answer to tick 0, in which it sends b a new bundle.
pub const sends_x = `{"ack":0,"create":[{"id":"x","destination":"b"}],"send":[{"id":"x","to":"b"}]}`

// An answer that asks for nothing.
pub fn ack(tick: Int) -> Text { "\{\"ack\":{tick}}" }

pub fn idle(tick_count: Int) -> List<Text> { List.filled_by(tick_count, tick => ack(tick)) }

pub const reads_message: ScriptStep = :read_until("\n")

// Reads a message before each answer, and then thinks for `pause`.
pub fn answering(answers: [Text], pause: Duration = 0s) -> List<ScriptStep> {
  answers.flat_map(line => [reads_message, :sleep(pause), :stdout("{line}\n")])
}

// The program gives its answers, falls silent, and exits with `code` when its input ends.
pub fn register(program: Str, answers: [Text], pause: Duration = 0s, code: Int = 0) {
  Exec.register(program, Script { steps: answering(answers, pause) + [:read_to_end], code })
}

// The nodes of `one_contact`. Node a sends a bundle to b, which takes `pause` to start.
pub fn register_nodes(pause: Duration) {
  starting: List<ScriptStep> = [:sleep(pause)]
  register("a", [sends_x, ack(1)])
  Exec.register("b", Script { steps: starting + answering(idle(2)) + [:read_to_end] })
}

// Runs the scene on a simulated machine that has the real main, and `text` in the file "plan".
pub fn with_plan(text: Str, scene: fn()) {
  scenarios.run(main.main, autostart: false, files: [("plan", text)], scene)
}

// Whether `text` is in the message for `tick` of the node at that position in the plan.
pub fn was_told(node: Int, tick: Int, text: Str) -> Bool {
  Exec.stdin_of(node).lines()[tick].contains(text)
}
