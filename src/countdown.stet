// Times the nodes, without holding a stall of the harness's own against them.
//
// While the harness is suspended or busy, a node can't get its message or finish a long answer. The
// harness looks at the clock often, so a long gap between two looks is such a stall.

pub type Countdown {
  pub readonly limit: Duration,
  pub readonly began: MonotonicTime,
  pub readonly latest: MonotonicTime,  // The last look at the clock.
  counted: Duration = 0s,
}
  // It never runs ahead of the clock.
  claim @counted <= @latest - @began

pub fn Countdown.new(limit: Duration, now: MonotonicTime) -> Countdown {
  Countdown { limit, began: now, latest: now }
}

fn Countdown.interval(self) -> Duration { max(@limit / 20, 1ms) }

// How long the harness may wait before its next look at the clock.
pub fn Countdown.next_wait(self) -> Duration { (@limit - @counted).clamp(0s, @interval()) }

// A wait may end a little late, so a gap of up to two intervals counts in full. A stall counts for
// that much too, so a node that keeps the harness busy still runs out of time.
pub fn Countdown.advance_to(edit self, now: MonotonicTime) {
  @counted += min(now - @latest, @interval() * 2)
  @latest = now
}

pub fn Countdown.is_over(self) -> Bool { @counted >= @limit }
