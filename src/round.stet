// The nodes' answers to one tick. A node is known here by its position in the plan.
import exec { ExitStatus }
import ./plan { Tick }
import ./protocol { Ack }

// Why a node's answer stops the rehearsal.
pub type Problem =
  | missed_deadline
  | ended(ExitStatus)
  | unreadable(line: Text, reason: Text)
  | wrong_tick(Tick)
  | extra_line(Text)
  | long_line(max_bytes: Size)

// A node has both if it went on talking after acknowledging a tick other than the last.
pub data Answer { ack: Ack? = none, problem: Problem? = none }

pub fn Answer.is_awaited(self) -> Bool { @ack is none and @problem is none }

pub type Round {
  pub readonly tick: Tick,
  pub readonly is_last: Bool,
  pub readonly answers: List<Answer>,
}
  claim every answer in @answers {
    if answer.ack is some(ack) { ack.tick == @tick }
  }

  // Nothing is held against a node that has acknowledged the last tick.
  claim if @is_last {
    every answer in @answers { answer.ack is none or answer.problem is none }
  }

  // An acknowledgement or a problem that's recorded is never lost or replaced.
  claim every method {
    @answers.size == old @answers.size and every node, before in old @answers {
      (before.ack is none or @answers[node].ack == before.ack)
        and (before.problem is none or @answers[node].problem == before.problem)
    }
  }

pub fn Round.new(tick: Tick, node_count: Size, is_last: Bool) -> Round {
  claim result.answers.size == node_count and result.answers.all(answer => answer == Answer {})

  Round { tick, is_last, answers: List.filled(node_count, Answer {}) }
}

// Once a node has acknowledged the last tick, whatever it prints is ignored.
pub fn Round.is_done_with(self, node: Int) -> Bool { @is_last and @answers[node].ack is not none }

// Takes a line that the node printed. Only a node's first problem is kept.
pub fn Round.hear(edit self, node: Int, line: [u8]) {
  proved require not @is_done_with(node)

  // No node can answer for another, or affect what another's line means. So the order in which
  // different nodes are heard doesn't matter.
  claim every other, answer in old @answers { other == node or @answers[other] == answer }
  claim @answers[node] == answered((old @answers)[node], @tick, line)

  // A node's first line is recorded as it was read if it acknowledges this tick. Any other line is
  // a problem, and records nothing else.
  claim if (old @answers)[node] == Answer {}
      and protocol.parse_ack(line) returns ack
      and ack.tick == @tick {
    @answers[node] == Answer { ack }
  } else {
    @answers[node].ack == (old @answers)[node].ack and @answers[node].problem is not none
  }

  @answers[node].hear(@tick, line)
}

fn Answer.hear(edit self, tick: Tick, line: [u8]) {
  if @problem is not none { return }
  if @ack is not none {
    @problem = :extra_line(line.utf8_lossy())
    return
  }

  ack = protocol.parse_ack(line) catch e {
    @problem = :unreadable(line.utf8_lossy(), "{e}")
    return
  }

  if ack.tick == tick { @ack = ack } else { @problem = :wrong_tick(ack.tick) }
}

// `Answer.hear` as a value, for claims.
fn answered(answer: Answer, tick: Tick, line: [u8]) -> Answer {
  var next = copy answer
  next.hear(tick, line)
  next
}

// Takes the place of `hear` for a line that's too long to keep.
pub fn Round.cut_off(edit self, node: Int, max_bytes: Size) {
  proved require not @is_done_with(node)
  claim every other, answer in old @answers { other == node or @answers[other] == answer }
  claim @answers[node].ack == (old @answers)[node].ack and @answers[node].problem is not none

  if @answers[node].problem is none { @answers[node].problem = :long_line(max_bytes) }
}

// Stops waiting for the node, unless it has answered already.
pub fn Round.give_up_on(edit self, node: Int, problem: Problem) {
  claim every other, answer in old @answers {
    @answers[other]
      == if other == node and answer == Answer {} { Answer { problem } } else { answer }
  }

  if @answers[node].is_awaited() { @answers[node].problem = problem }
}

pub fn Round.expire(edit self) {
  // Every node that has said nothing is blamed, and no other.
  claim every node, answer in old @answers {
    @answers[node]
      == if answer == Answer {} { Answer { problem: :missed_deadline } } else { answer }
  }

  for node in 0..@answers.size { @give_up_on(node, :missed_deadline) }
}

pub fn Round.is_waiting(self) -> Bool { @answers.any(answer => answer.is_awaited()) }

// Whether the clock may move on.
pub fn Round.is_acknowledged(self) -> Bool {
  @answers.all(answer => answer.ack is not none and answer.problem is none)
}
