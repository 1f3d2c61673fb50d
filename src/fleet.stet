// The nodes' processes. A node is known here by its position in the plan.
part stopping

import children { Children }
import exec { ExitStatus }
import streams { LineReader }
import system
import tasks
import unix
import ./countdown { Countdown }
import ./plan { Node, Tick }
import ./protocol { TickMessage }
import ./round { Round }

type Member { output: LineReader, exit: ExitStatus? = none }

pub type Fleet {
  processes: Children<Int>,
  members: List<Member>,
  max_line_bytes: Size,
  // Nodes whose output is ignored, and is waiting its turn to be read.
  paused: Deque<Int> = Deque(),
}

// A node that can't be started shows up in the first round, as one that has ended.
pub fn Fleet.start(nodes: [Node], max_line_bytes: Size) -> Fleet {
  claim result.size() == nodes.size

  options = exec.Start {
    input: :pipe,
    output: :pipe,
    error: :inherit,
    group: :tree(0s),  // A node may be a script, and what it starts has to end with it.
  }

  var processes = Children<Int>.new(system.no_limit)

  // A start that was canceled partway would kill its node without warning.
  starts = tasks.uncanceled(forever, () => {
    tasks.map(nodes, node => exec.start(exec.any_program(node.program, node.arguments), options))
  })

  for node, started in take starts {
    if not processes.add(node, started, stop: fallback_stop) {
      panic("each node has a position of its own")
    }
  }

  members = nodes.map(_ => Member { output: LineReader.new_fail_fast(max_line_bytes) })
  Fleet { processes, members, max_line_bytes }
}

pub fn Fleet.size(self) -> Size { @members.size }

// Queues the message. It's written by `listen`, whether that's for `collect` or to stop the nodes.
pub fn Fleet.tell(edit self, node: Int, message: TickMessage) {
  claim before Children<Int>.send(_, to, bytes) { to == node and bytes == message.line().bytes }
  claim Children<Int>.send.calls.size == 1

  match @processes.send(node, message.line()) {
    :queued => {}
    :closed => {}  // The node can't read it, so `collect` reports its exit or its silence.
    :full => panic("a node's queue has no limit")
  }
}

// Waits until each node has answered `tick`, has ended or has missed the deadline. One bad answer
// doesn't end the wait, so the round doesn't depend on who answers first. If the task is canceled,
// the round may still be waiting.
pub fn Fleet.collect(edit self, tick: Tick, deadline: Duration, is_last: Bool) -> Round {
  claim result.tick == tick and result.answers.size == @size() and @size() == (old self).size()
  claim result.is_last == is_last

  // Unless the task is canceled, a node that hasn't acknowledged has a problem on record.
  claim was_canceled()
    or every answer in result.answers { answer.ack is not none or answer.problem is not none }

  // No node is called late until the clock has shown that the whole deadline has passed.
  claim before Round.expire(_) {
    any Clock.monotonic returned start {
      any Clock.monotonic returned now { now - start >= deadline }
    }
  }

  var round = Round.new(tick, @members.size, is_last)
  for node, member in @members {
    if member.exit is some(status) { round.give_up_on(node, :ended(status)) }
  }

  var countdown = Countdown.new(deadline, Clock.monotonic())
  while round.is_waiting() and not is_canceled() {
    // The pipes are read once more after time is up, so an answer that's waiting there counts.
    countdown.advance_to(Clock.monotonic())
    time = if @paused.is_empty() { countdown.next_wait() } else { 0s }
    for event in take @listen(time) { @handle(event, edit round) }

    // Ignored output is still read, so that its node can carry on. But it's read from one node at a
    // time, with a look at the answers in between, or a flood of it would make those late.
    if @paused.pop_front() is some(node) {
      @processes.pause(node, :output, false)
      for event in take @listen(0s) { @handle(event, edit round) }
    }

    if countdown.is_over() { round.expire() }
  }

  while @paused.pop_front() is some(node) { @processes.pause(node, :output, false) }
  round
}

// Claims can't ask about calls into `tasks`, but they can about this.
fn is_canceled() -> Bool { tasks.is_canceled() }

pub spec fn was_canceled() -> Bool { is_canceled returned true }

// Writes what fits of the queued messages, and waits up to `time` for news of the nodes. An exit is
// put on record here, so a caller that doesn't care what they print can ignore the result.
fn Fleet.listen(edit self, time: Duration) -> List<children.Event<Int>> {
  tasks.limit_waits(time, () => @processes.wait())

  var events = List<children.Event<Int>>()
  while @processes.next() is some(event) {
    if event is :exited(node, result) { @members[node].exit = result.status }
    events.push(event)
  }

  events
}

fn Fleet.handle(edit self, take event: children.Event<Int>, edit round: Round) {
  // A line counts for the node that printed it.
  claim before Round.hear(_, speaker, _) { event is :output(node, _) and speaker == node }

  match take event {
    :output(node, _) if round.is_done_with(node) => {
      @processes.pause(node, :output, true)
      @paused.push_back(node)
    }
    :output(node, chunk) => {
      var unread = chunk
      edit output = @members[node].output
      {
        // The rest of a chunk is ignored too, once it has given the last acknowledgement.
        while not round.is_done_with(node) and output.next_from_buffer(edit unread, false) {
          round.hear(node, output.line())
        }
      } catch _ {
        round.cut_off(node, @max_line_bytes)
      }
    }
    :exited(node, result) => round.give_up_on(node, :ended(result.status))
    :error(_, _) | :writable(_) => {}  // Errors aren't piped, and a queue is never full.
  }
}
