// Helpers for whole rehearsals on a simulated machine, with nodes that give set answers.
import exec { Script, ScriptStep }
import server/scenarios
import ./main

with scenarios

pub fn with_plan(text: Str, scene: fn()) {
  scenarios.run(main.main, autostart: false, files: [("plan", text)], scene)
}

pub fn answering(answers: [Text]) -> List<ScriptStep> {
  answers.flat_map(line => [ScriptStep.read_until("\n"), :stdout("{line}\n")])
}

pub fn register(program: Str, answers: [Text]) {
  Exec.register(program, Script { steps: answering(answers) + [:read_to_end] })
}

pub fn idle(tick_count: Int) -> List<Text> {
  List.filled_by(tick_count, tick => "\{\"ack\":{tick}}")
}

// Whether `text` is in the message for `tick` of the node at that position in the plan.
pub fn was_told(node: Int, tick: Int, text: Str) -> Bool {
  Exec.stdin_of(node).lines()[tick].contains(text)
}
