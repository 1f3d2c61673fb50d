// A plan that's drawn at random, and what it means, worked out with none of the harness's own code.
import random

pub const names: List<Text> = ["a", "b", "c"]

pub data Window { ends: List<Text>, first: Int, last: Int, delay: Int, rate: Int? }

pub data RandomPlan {
  text: Text = "",
  windows: List<Window> = [],
  storage: Map<Text, Int> = Map(),
  offline: List<(Text, Int)> = [],  // A node and a tick.
}

pub fn RandomPlan.draw(edit rng: random.Rng) -> RandomPlan {
  var plan = RandomPlan {}
  contacts = plan.draw_contacts(edit rng)
  storage = plan.draw_storage(edit rng)
  outages = plan.draw_outages(edit rng)
  nodes = names.map(name => "node {name} {name}\n")
  plan.text = (storage.reversed() + outages + nodes + contacts).join("")
  plan
}

// These three each add to the plan, and return the lines that say so.
fn RandomPlan.draw_contacts(edit self, edit rng: random.Rng) -> List<Text> {
  for (one, other) in [("a", "b"), ("c", "b"), ("a", "c")] {
    var first = rng.below(3)
    for _ in 0..1 + rng.below(2) {
      last = first + rng.below(3)
      delay = 1 + rng.below(3)
      rate = draw_bytes(edit rng, 3)
      @windows.push(Window { ends: [one, other], first, last, delay, rate })
      first = last + 1 + rng.below(2)
    }
  }

  @windows.map(window => {
    Window { ends, first, last, delay, .. } = window
    rate = window.rate.map(bytes => " rate {bytes}") else ""
    "contact {ends.join(" ")} from {first} to {last} delay {delay}{rate}\n"
  })
}

fn RandomPlan.draw_storage(edit self, edit rng: random.Rng) -> List<Text> {
  for name in names {
    if draw_bytes(edit rng, 6) is some(bytes) { @storage[name] = bytes }
  }

  @storage.map((name, bytes) => "storage {name} {bytes}\n")
}

// They may overlap, miss every contact or run past the end. Some plans have none.
fn RandomPlan.draw_outages(edit self, edit rng: random.Rng) -> List<Text> {
  List.filled_by(rng.below(4), _ => {
    node = names[rng.below(3)]
    first = rng.below(8)
    last = first + rng.below(4)
    for tick in first..=last { @offline.push((node, tick)) }
    "offline {node} from {first} to {last}\n"
  })
}

// A size or a limit, which is sometimes left out.
pub fn draw_bytes(edit rng: random.Rng, most: Int) -> Int? {
  if rng.below(3) == 0 { none } else { 1 + rng.below(most) }
}

pub fn RandomPlan.are_online(self, one: Str, other: Str, tick: Int) -> Bool {
  not @offline.has((one, tick)) and not @offline.has((other, tick))
}

// The contact that a send at `tick` would cross, which is none if the link is closed.
pub fn RandomPlan.window(self, from: Str, to: Str, tick: Int) -> Window? {
  if not @are_online(from, to, tick) { return none }
  for window in @windows {
    joins = from != to and window.ends.has(from) and window.ends.has(to)
    if joins and window.first <= tick <= window.last { return window }
  }

  none
}

pub fn RandomPlan.last_tick(self) -> Int {
  @windows.map(window => window.last + window.delay).max() else 0
}
