// Plays a plan, one tick at a time.
import exec { ExitStatus }
import ./fleet { Fleet }
import ./network { Network, Parcel }
import ./plan { Name, Node, Plan }
import ./protocol { Refused }
import ./round { Problem, Round }

// What a node did that stopped the rehearsal.
pub type Fault = bad_answer(Name, Problem) | bad_request(Name, Refused)

// A node that acknowledged every tick, and then didn't exit cleanly.
pub data BadExit { node: Name, status: ExitStatus }

pub type Ending = finished(List<BadExit>) | stopped(List<Fault>) | interrupted

pub data Outcome { ending: Ending, network: Network }

// `deadline` is the real time that the nodes have to acknowledge each tick, and to exit at the end.
pub fn run(plan: Plan, deadline: Duration) -> Outcome {
  var fleet = Fleet.start(plan.nodes), network = Network.new(plan)
  ending = play(plan, edit fleet, edit network, deadline)
  fleet.stop()
  Outcome { ending, network }
}

spec fn is_acknowledged_by(node_count: Int, tick: Int) -> Bool {
  any Fleet.collect(_, _, _) returned round {
    round.answers.size == node_count
      and every answer in round.answers { answer.ack is some(ack) and ack.tick == tick }
  }
}

fn play(plan: Plan, edit fleet: Fleet, edit network: Network, deadline: Duration) -> Ending {
  proved require fleet.size() == plan.nodes.size
  proved require network.now == 0 and network.plan == plan and network.bundles.is_empty()

  // No node is told about a tick until every node has acknowledged the one before.
  claim before Fleet.tell(_, _, message) {
    message.tick == 0 or is_acknowledged_by(plan.nodes.size, message.tick - 1)
  }

  // A rehearsal only counts as finished once every node has acknowledged the plan's last tick.
  claim if result is :finished(_) {
    network.plan == plan
      and network.now == plan.last_tick()
      and is_acknowledged_by(plan.nodes.size, network.now)
  }

  // A node whose answer was late or wrong stops the rehearsal, and is named.
  claim every Fleet.collect(_, _, _) returned round {
    every node, answer in round.answers {
      if answer.problem is some(problem) {
        result is :stopped(faults) and faults.has(:bad_answer(plan.nodes[node].name, problem))
      }
    }
  }

  last_tick = plan.last_tick()
  var due = List<Parcel>()
  loop {
    invariant network.now == 0 or is_acknowledged_by(plan.nodes.size, network.now - 1)
    invariant every Fleet.collect(_, _, _) returned round { round.is_acknowledged() }

    for node, message in protocol.tick_messages(network, due) { fleet.tell(node, message) }
    round = fleet.collect(network.now, deadline)
    faults = carry_out(round, edit network)
    if not faults.is_empty() { return :stopped(faults) }
    if not round.is_acknowledged() { return :interrupted }
    if network.now == last_tick {
      return :finished(bad_exits(plan.nodes, fleet.finish(deadline)))
    }

    due = network.advance()
  }
}

// Does what the nodes asked, in the plan's order and not the order in which they answered. That
// includes a tick that stops the rehearsal, so the bundles that were created in it are reported.
fn carry_out(round: Round, edit network: Network) -> List<Fault> {
  proved require network.plan.nodes.size == round.answers.size
  claim network.now == old network.now and network.plan == old network.plan
  claim every node, answer in round.answers {
    if answer.problem is some(problem) {
      result.has(:bad_answer(network.plan.nodes[node].name, problem))
    }
  }

  var faults = List<Fault>()
  for node, answer in round.answers {
    name = network.plan.nodes[node].name
    if answer.ack is some(ack) {
      for refused in ack.apply(name, edit network) { faults.push(:bad_request(name, refused)) }
    }

    if answer.problem is some(problem) { faults.push(:bad_answer(name, problem)) }
  }

  faults
}

fn bad_exits(nodes: [Node], exits: [ExitStatus?]) -> List<BadExit> {
  var bad = List<BadExit>()
  for node, exit in exits {
    if exit is some(status) and status != :exited(0) {
      bad.push(BadExit { node: nodes[node].name, status })
    }
  }

  bad
}
