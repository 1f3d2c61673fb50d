// Plays a plan, one tick at a time.
import exec { ExitStatus }
import ./fleet { Fleet }
import ./network { Network, Parcel }
import ./plan { Name, Node, Plan }
import ./protocol { Refused, has_open_links }
import ./round { Problem, Round }

// What a node did that stopped the rehearsal.
pub type Fault = bad_answer(Name, Problem) | bad_request(Name, Refused)

// A node that acknowledged every tick, and then didn't exit cleanly.
pub data BadExit { node: Name, status: ExitStatus }

pub type Ending = finished(List<BadExit>) | stopped(List<Fault>) | interrupted

pub data Outcome { ending: Ending, network: Network }

// `deadline` is the real time that the nodes have to acknowledge each tick, and to exit at the end.
pub fn run(plan: Plan, deadline: Duration) -> Outcome {
  // The plan is played once, so `play`'s claims are about the whole rehearsal.
  claim before play(played, _, _) { played == plan and not play called }
  claim last play returned outcome and identical(outcome, result)
  claim never uses Fleet.tell except [play]

  var fleet = Fleet.start(plan.nodes)
  outcome = play(plan, edit fleet, deadline)
  fleet.stop()
  outcome
}

spec fn is_acknowledged_by(node_count: Int, tick: Int) -> Bool {
  any Fleet.collect(_, _, _) returned round {
    round.answers.size == node_count
      and every answer in round.answers { answer.ack is some(ack) and ack.tick == tick }
  }
}

spec fn is_told(node: Int, tick: Int) -> Bool {
  any Fleet.tell(_, to, message) returned _ { to == node and message.tick == tick }
}

fn play(plan: Plan, edit fleet: Fleet, deadline: Duration) -> Outcome {
  proved require fleet.size() == plan.nodes.size
  claim result.network.plan == plan

  // Every node is told of every tick, once, before its answer is awaited.
  claim before Fleet.collect(_, tick, _) {
    tick == Fleet.collect.calls.size and every node in 0..plan.nodes.size { is_told(node, tick) }
  }

  claim Fleet.collect.calls.size == result.network.now + 1
  claim Fleet.tell.calls.size == plan.nodes.size * Fleet.collect.calls.size

  // What a node is told is its own message, whose contents `tick_messages` makes claims about.
  claim before Fleet.tell(_, node, message) {
    last protocol.tick_messages returned messages
      and messages.get(node) == message
      and plan.nodes.get(node)?.name == message.node
      and has_open_links(message, plan)
  }

  // No node is told about a tick until every node has acknowledged the one before.
  claim before Fleet.tell(_, _, message) {
    message.tick == 0 or is_acknowledged_by(plan.nodes.size, message.tick - 1)
  }

  // A rehearsal only counts as finished once every node has acknowledged the plan's last tick.
  claim if result.ending is :finished(_) {
    result.network.now == plan.last_tick() and is_acknowledged_by(plan.nodes.size, plan.last_tick())
  }

  // A node whose answer was late or wrong stops the rehearsal, and is named.
  claim every Fleet.collect(_, _, _) returned round {
    every node, answer in round.answers {
      if answer.problem is some(problem) {
        result.ending is :stopped(faults)
          and faults.has(:bad_answer(plan.nodes[node].name, problem))
      }
    }
  }

  last_tick = plan.last_tick()
  var network = Network.new(plan), due = List<Parcel>()
  loop {
    invariant network.now == 0 or is_acknowledged_by(plan.nodes.size, network.now - 1)
    invariant every Fleet.collect(_, _, _) returned round { round.is_acknowledged() }
    invariant Fleet.collect.calls.size == network.now
    invariant Fleet.tell.calls.size == plan.nodes.size * network.now

    for node, message in protocol.tick_messages(network, due) {
      invariant every done in 0..node { is_told(done, network.now) }
      invariant Fleet.tell.calls.size == plan.nodes.size * network.now + node

      fleet.tell(node, message)
    }

    round = fleet.collect(network.now, deadline)
    faults = carry_out(round, edit network)
    if not faults.is_empty() { return Outcome { ending: :stopped(faults), network } }
    if not round.is_acknowledged() { return Outcome { ending: :interrupted, network } }
    if network.now == last_tick {
      return Outcome { ending: :finished(bad_exits(plan.nodes, fleet.finish(deadline))), network }
    }

    due = network.advance()
  }
}

// Does what the nodes asked, in the plan's order and not the order in which they answered. That
// includes a tick that stops the rehearsal, so the bundles that were created in it are reported.
fn carry_out(round: Round, edit network: Network) -> List<Fault> {
  proved require network.plan.nodes.size == round.answers.size
  claim network.now == old network.now and network.plan == old network.plan
  claim every node, answer in round.answers {
    if answer.problem is some(problem) {
      result.has(:bad_answer(network.plan.nodes[node].name, problem))
    }
  }

  var faults = List<Fault>()
  for node, answer in round.answers {
    name = network.plan.nodes[node].name
    if answer.ack is some(ack) {
      for refused in ack.apply(name, edit network) { faults.push(:bad_request(name, refused)) }
    }

    if answer.problem is some(problem) { faults.push(:bad_answer(name, problem)) }
  }

  faults
}

fn bad_exits(nodes: [Node], exits: [ExitStatus?]) -> List<BadExit> {
  var bad = List<BadExit>()
  for node, exit in exits {
    if exit is some(status) and status != :exited(0) {
      bad.push(BadExit { node: nodes[node].name, status })
    }
  }

  bad
}
