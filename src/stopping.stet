// Ends the nodes' processes, once there are no more ticks to play.
part of fleet

// How long a node has to make room in its input pipe, if that's full.
const time_to_read = 1s

// How long a node has to get through its latest message before SIGTERM. A Python program doesn't
// act on a signal that comes just as it goes back to waiting for input.
const time_to_settle = 100ms

// How long a node has between SIGTERM and SIGKILL.
const grace = 1s

// How long SIGKILL has to take effect, which it only needs for a node that's stuck in the kernel.
const time_to_die = 1s

// How `Children` stops the nodes that `Fleet.stop` leaves to it. It skips SIGTERM and the grace if
// any of a node's input is unwritten, however fast it's reading, so it can't be used for them all.
const fallback_stop = exec.StopOptions { grace }

// Ends each node's input, which asks it to exit, and waits up to `time` for that. Returns how each
// node ended. One that's still running has timed out, or is none if the task was canceled first,
// and is left for `stop`.
pub fn Fleet.finish(edit self, time: Duration) -> List<ExitStatus?> {
  for node in 0..@members.size { @processes.close(node) }
  @wait_for_exits(time)

  exits = @members.map(member => member.exit)
  if is_canceled() { exits } else { exits.map(exit => some(exit else :timed_out)) }
}

// Stops the nodes that are still running, and waits until they're gone, even in a canceled task.
pub fn Fleet.stop(edit self) {
  tasks.uncanceled(forever, () => {
    stuck = @find_stuck_nodes()
    for node in stuck { @processes.stop(node) }
    @wait_for_exits(time_to_settle)

    @signal(:term, except: stuck)
    @signal(:cont, except: stuck)  // A node that's suspended can't act on SIGTERM.
    @wait_for_exits(grace)

    @signal(:kill, except: stuck)
    @wait_for_exits(time_to_die)
    @processes.stop_all()  // This gives up in the end on one that can't be killed.
  })
}

// Waits up to `time` for every node to exit, and ignores what they print.
fn Fleet.wait_for_exits(edit self, time: Duration) {
  var countdown = Countdown.new(time, Clock.monotonic())
  while not @processes.is_empty() and not is_canceled() and not countdown.is_over() {
    countdown.advance_to(Clock.monotonic())
    _ = @listen(countdown.next_wait())
  }
}

// The nodes whose input pipes are full, and stay so for `time_to_read`.
fn Fleet.find_stuck_nodes(edit self) -> List<Int> {
  // A node is a suspect until its pipe has been seen with room in it.
  var suspects = List.filled_by(@members.size, node => Int(node))
  var countdown = Countdown.new(time_to_read, Clock.monotonic())
  while not suspects.is_empty() and not countdown.is_over() {
    countdown.advance_to(Clock.monotonic())

    // This writes what fits. It also reads, since a node may have to print before it reads on.
    _ = @listen(0s)
    suspects = @still_full_after(max(countdown.next_wait(), 1ms), suspects)
  }

  suspects
}

// Waits up to `time` for room in any of these nodes' input pipes, and returns those that have none.
// A node that has exited, or whose input is closed, has no pipe to be full.
fn Fleet.still_full_after(self, time: Duration, nodes: [Int]) -> List<Int> {
  var full = List<Int>(), pipes = List<exec.Awaited>()
  for node in nodes {
    child = @processes.child(node) else continue
    pipes.push(:writable(Exec.stream(child, :input) else continue))
    full.push(node)
  }

  if full.is_empty() { return [] }
  match tasks.limit_waits(time, () => Exec.wait_for_any(pipes)) {
    :ready(with_room) => for at in reverse with_room { _ = full.remove(at) }
    :timed_out | :canceled => {}
    :unknown | :malformed => full.clear()  // The nodes get the benefit of the doubt.
  }

  full
}

// Signals the nodes that are still running, along with what they started.
fn Fleet.signal(self, kind: unix.SignalKind, except: [Int]) {
  for node in 0..@members.size {
    if @processes.child(node) is some(child) and not except.has(node) {
      _ = Exec.signal(child, kind, group: true)  // It fails if the node has just exited.
    }
  }
}
