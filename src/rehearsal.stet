// Plays a plan, one tick at a time.
part proofs/rehearsal

import children { Children }
import exec { ExitStatus }
import ./fleet { Fleet, was_canceled }
import ./network { Network, Overload, Parcel, due_at, is_overloaded, load_of, loses_nothing }
import ./plan { Name, Node, Plan, has_node }
import ./protocol { Ack, Refused, hands_over, has_open_links }
import ./round { Answer, Problem, Round }

// What a node did that stopped the rehearsal.
pub type Fault = bad_answer(Name, Problem) | bad_request(Name, Refused) | overloaded(Name, Overload)

// A node that acknowledged every tick, and then didn't exit cleanly.
pub data BadExit { node: Name, status: ExitStatus }

pub type Ending = finished(List<BadExit>) | stopped(List<Fault>) | interrupted

pub data Outcome { ending: Ending, network: Network }

// `deadline` is the real time that the nodes have to acknowledge each tick, and to exit at the end.
// `max_line_bytes` limits each line that they print, with its ending.
pub fn run(plan: Plan, deadline: Duration, max_line_bytes: Size) -> Outcome {
  // The plan is played once, so `play`'s claims are about the whole rehearsal.
  claim before play(played, _, _) { played == plan and not play called }
  claim last play returned outcome and identical(outcome, result)
  claim never uses Fleet.tell except [play]
  claim never uses Children.send except [Fleet.tell]

  // Only a node's own request creates, sends or drops a bundle.
  claim never uses Network.create except [Ack.apply]
  claim never uses Network.send except [Ack.apply]
  claim never uses Network.drop except [Ack.apply]
  claim never uses Ack.apply except [carry_out]

  var fleet = Fleet.start(plan.nodes, max_line_bytes)
  outcome = play(plan, edit fleet, deadline)
  fleet.stop()  // However the rehearsal ended, some nodes may still be running.
  outcome
}

spec fn is_acknowledged_by(node_count: Int, tick: Int) -> Bool {
  any Fleet.collect(_, _, _, _) returned round {
    round.answers.size == node_count
      and every answer in round.answers { answer.ack is some(ack) and ack.tick == tick }
  }
}

spec fn is_told(node: Int, tick: Int) -> Bool {
  any Fleet.tell(_, to, message) returned _ { to == node and message.tick == tick }
}

// Whether each of the node's requests has been carried out, or else is among the faults.
spec fn is_accounted_for(ack: Ack, node: Name, network: Network, faults: [Fault]) -> Bool {
  every create in ack.create {
    create.is_done(node, ack.tick, network) or faults.has(:bad_request(node, create.refused()))
  }
    and every send in ack.send {
      send.is_done(node, ack.tick, network) or faults.has(:bad_request(node, send.refused()))
    }
    and every drop in ack.drop {
      drop.is_done(node, ack.tick, network) or faults.has(:bad_request(node, drop.refused()))
    }
}

spec fn accounts_for(round: Round, network: Network, faults: [Fault]) -> Bool {
  round.answers.size == network.plan.nodes.size and every node, answer in round.answers {
    if answer.ack is some(ack) {
      is_accounted_for(ack, network.plan.nodes[node].name, network, faults)
    }
  }
}

spec fn was_handed_over(parcel: Parcel, tick: Int) -> Bool {
  any Fleet.tell(_, _, message) returned _ { message.tick == tick and hands_over(message, parcel) }
}

// Whether each send that's due now has been handed over in a message for this tick.
spec fn sends_were_handed_over(network: Network) -> Bool {
  every Fleet.collect(_, _, _, _) returned round {
    every node, answer in round.answers {
      if answer.ack is some(ack) and network.plan.nodes.get(node) is some(sender) {
        every send in ack.send {
          send.due(sender.name, round.tick, network) != network.now
            or was_handed_over(send.parcel(sender.name, round.tick, network), network.now)
        }
      }
    }
  }
}

// Whether the node that the fault names really did that.
spec fn is_deserved(fault: Fault, network: Network, round: Round) -> Bool {
  match fault {
    :bad_answer(name, problem) => any node, answer in round.answers {
      network.plan.nodes.get(node)?.name == name and answer.problem == problem
    }
    :bad_request(name, refused) => any Ack.apply(_, node, _) returned refusals {
      node == name and refusals.has(refused)
    }
    :overloaded(name, overload) => any at, answer in round.answers {
      network.plan.nodes.get(at) is some(node)
        and node.name == name
        and answer.ack is not none
        and node.storage == overload.storage
        and overload.load == load_of(network.bundles, name, network.now)
        and overload.load > overload.storage
    }
  }
}

// Whether each node that acknowledged, and holds more than its storage, is among the faults.
spec fn lists_overloads(answers: [Answer], network: Network, faults: [Fault]) -> Bool {
  every at, node in network.plan.nodes {
    if answers.get(at)?.ack is not none and is_overloaded(node, network) {
      any fault in faults { fault is :overloaded(name, _) and name == node.name }
    }
  }
}

spec fn is_within_storage(network: Network) -> Bool {
  every node in network.plan.nodes { not is_overloaded(node, network) }
}

spec fn Ending.faults(self) -> [Fault] {
  if self is :stopped(faults) { faults } else { [] }
}

fn play(plan: Plan, edit fleet: Fleet, deadline: Duration) -> Outcome {
  proved require fleet.size() == plan.nodes.size
  claim result.network.plan == plan

  // Every node is told of every tick, once, before its answer is awaited.
  claim before Fleet.collect(_, tick, _, _) {
    tick == Fleet.collect.calls.size and every node in 0..plan.nodes.size { is_told(node, tick) }
  }

  claim Fleet.collect.calls.size == result.network.now + 1
  claim Fleet.tell.calls.size == plan.nodes.size * Fleet.collect.calls.size

  // What a node is told is its own message, whose contents `tick_messages` makes claims about.
  claim before Fleet.tell(_, node, message) {
    last protocol.tick_messages returned messages
      and messages.get(node) == message
      and plan.nodes.get(node)?.name == message.node
      and has_open_links(message, plan)
  }

  // No node is told about a tick until every node has acknowledged the one before.
  claim before Fleet.tell(_, _, message) {
    message.tick == 0 or is_acknowledged_by(plan.nodes.size, message.tick - 1)
  }

  // A rehearsal only counts as finished once every node has acknowledged the plan's last tick.
  claim if result.ending is :finished(_) {
    result.network.now == plan.last_tick() and is_acknowledged_by(plan.nodes.size, plan.last_tick())
  }

  // Once a node has acknowledged the last tick, only its requests and load can be held against it.
  claim every Fleet.collect(_, _, _, _) returned round {
    round.tick != plan.last_tick()
      or every answer in round.answers { answer.ack is none or answer.problem is none }
  }

  // If every node acknowledges the last tick, the rehearsal finishes unless a request is refused or
  // a load is above its storage.
  claim if is_acknowledged_by(plan.nodes.size, plan.last_tick()) {
    result.ending is not :interrupted
      and every fault in result.ending.faults() { fault is :bad_request(_, _) | :overloaded(_, _) }
  }

  // At no earlier tick is what follows an acknowledgement ignored.
  claim every Fleet.collect(_, _, _, _) returned round {
    round.is_last == (round.tick == plan.last_tick())
  }

  // A node whose answer was late or wrong stops the rehearsal, and is named.
  claim every Fleet.collect(_, _, _, _) returned round {
    every node, answer in round.answers {
      if answer.problem is some(problem) {
        result.ending is :stopped(faults)
          and faults.has(:bad_answer(plan.nodes[node].name, problem))
      }
    }
  }

  // However the rehearsal ends, each request that any node made at any tick is in the final
  // records, unless it stopped the rehearsal and is listed. So no bundle vanishes.
  claim every Fleet.collect(_, _, _, _) returned round {
    accounts_for(round, result.network, result.ending.faults())
  }

  // What a node sends is in its neighbor's message exactly the link's delay later, or back in its
  // own at the next tick if the link was closed or full, unless the clock stops first.
  claim before Fleet.collect(_, tick, _, _) {
    last protocol.tick_messages(state, _) returned _
      and state.plan == plan
      and state.now == tick
      and sends_were_handed_over(state)
  }

  // A refused request stops the rehearsal, and its node is named.
  claim every Ack.apply(_, node, _) returned refusals {
    every refused in refusals { result.ending.faults().has(:bad_request(node, refused)) }
  }

  // A rehearsal never goes on, or finishes, with a node's load above its storage.
  claim before Network.advance(state) { is_within_storage(state) }
  claim if result.ending is :finished(_) { is_within_storage(result.network) }

  // A node that acknowledges a tick, and is then above its storage, is named.
  claim last Fleet.collect returned round
    and lists_overloads(round.answers, result.network, result.ending.faults())

  // Only a fault or a cancellation ends a rehearsal early, and no other node is blamed.
  claim if result.ending is :stopped(faults) {
    not faults.is_empty()
      and last Fleet.collect returned round
      and every fault in faults { is_deserved(fault, result.network, round) }
  }

  claim if result.ending is :interrupted { was_canceled() }

  last_tick = plan.last_tick()
  var network = Network.new(plan), due = List<Parcel>()
  loop {
    invariant network.now == 0 or is_acknowledged_by(plan.nodes.size, network.now - 1)
    invariant network.now <= last_tick
    invariant every Fleet.collect(_, _, _, _) returned round { round.tick < network.now }
    invariant every Fleet.collect(_, _, _, _) returned round { round.is_acknowledged() }
    invariant every Fleet.collect(_, _, _, _) returned round { accounts_for(round, network, []) }
    invariant every Ack.apply(_, _, _) returned refusals { refusals.is_empty() }
    invariant every Fleet.collect(_, _, _, _) returned round { has_due_sends(round, network, due) }

    invariant Fleet.collect.calls.size == network.now
    invariant Fleet.tell.calls.size == plan.nodes.size * network.now

    spec parcels = due
    messages = protocol.tick_messages(network, due)
    for node, message in messages {
      invariant every done in 0..node {
        any Fleet.tell(_, _, told) returned _ { told == messages[done] }
      }

      invariant every done in 0..node { is_told(done, network.now) }
      invariant Fleet.tell.calls.size == plan.nodes.size * network.now + node

      fleet.tell(node, message)
    }

    prove every parcel in parcels { was_handed_over(parcel, network.now) }
    prove sends_were_handed_over(network)
    prove last protocol.tick_messages(state, _) returned _ and identical(state, network)
    is_last = network.now == last_tick
    round = fleet.collect(network.now, deadline, is_last)
    spec before = network
    faults = carry_out(round, edit network)
    proof rounds_stay_accounted_for(before, network, faults)

    // Only this round can be the one in which every node acknowledged the last tick.
    prove if is_acknowledged_by(plan.nodes.size, last_tick) {
      is_last and every answer in round.answers { answer.ack is not none }
    }

    prove if is_acknowledged_by(plan.nodes.size, last_tick) { round.is_acknowledged() }
    prove if round.is_acknowledged() {
      every fault in faults { fault is not :bad_answer(_, _) }
    }

    if not faults.is_empty() { return Outcome { ending: :stopped(faults), network } }
    if not round.is_acknowledged() { return Outcome { ending: :interrupted, network } }
    if is_last {
      return Outcome { ending: :finished(bad_exits(plan.nodes, fleet.finish(deadline))), network }
    }

    spec settled = network
    due = network.advance()
    proof rounds_stay_accounted_for(settled, network, [])
    proof sends_come_due(settled, network, due)
  }
}

// Does what the nodes asked, in the plan's order and not the order in which they answered. That
// includes a tick that stops the rehearsal, so the bundles that were created in it are reported.
fn carry_out(round: Round, edit network: Network) -> List<Fault> {
  proved require network.plan.nodes.size == round.answers.size and network.now == round.tick
  claim network.now == old network.now and loses_nothing(old network, network)

  // Each acknowledgement is carried out once, for the node that gave it, in the plan's order.
  claim before Ack.apply(ack, name, _) {
    any node, answer in round.answers {
      answer.ack == ack
        and (old network).plan.nodes.get(node)?.name == name
        and Ack.apply.calls.size == round.answers[..node].count(each => each.ack is not none)
    }
  }

  claim accounts_for(round, network, result)
  claim every fault in result { is_deserved(fault, network, round) }
  claim lists_overloads(round.answers, network, result)
  claim every Ack.apply(_, _, _) returned refusals { refusals.is_empty() or not result.is_empty() }
  claim every Ack.apply(_, node, _) returned refusals {
    every refused in refusals { result.has(:bad_request(node, refused)) }
  }

  claim every node, answer in round.answers {
    if answer.problem is some(problem) {
      result.has(:bad_answer(network.plan.nodes[node].name, problem))
    }
  }

  var faults = List<Fault>()
  for node, answer in round.answers {
    invariant Ack.apply.calls.size == round.answers[..node].count(each => each.ack is not none)
    invariant every done in 0..node {
      if round.answers[done].ack is some(ack) {
        is_accounted_for(ack, network.plan.nodes[done].name, network, faults)
      }
    }

    invariant every fault in faults { is_deserved(fault, network, round) }
    invariant every fault in faults {
      if fault is :overloaded(name, _) { has_node(network.plan.nodes[..node], name) }
    }

    invariant lists_overloads(round.answers[..node], network, faults)

    spec before = network
    spec earlier = faults
    name = network.plan.nodes[node].name
    if answer.ack is some(ack) {
      faults.append(ack.apply(name, edit network).map(refused => :bad_request(name, refused)))
      prove is_accounted_for(ack, name, network, faults)
    }

    prove every done in network.plan.nodes[..node] {
      done.storage is none
        or load_of(network.bundles, done.name, network.now)
          == load_of(before.bundles, done.name, before.now)
    }

    prove every fault in faults { is_deserved(fault, network, round) }
    prove lists_overloads(round.answers[..node], network, faults)

    if answer.problem is some(problem) { faults.push(:bad_answer(name, problem)) }

    // This is the load that the node ends the tick with, as nothing that's sent now arrives now.
    if answer.ack is not none and network.overload(network.plan.nodes[node]) is some(overload) {
      faults.push(:overloaded(name, overload))
    }

    prove every done in 0..node {
      if round.answers[done].ack is some(ack) {
        is_accounted_for(ack, network.plan.nodes[done].name, network, faults)
      }
    } by {
      if round.answers[done].ack is some(theirs) {
        ack_stays_accounted_for(
          theirs,
          network.plan.nodes[done].name,
          before,
          network,
          earlier,
          faults,
        )
      }
    }
  }

  faults
}

fn bad_exits(nodes: [Node], exits: [ExitStatus?]) -> List<BadExit> {
  var bad = List<BadExit>()
  for node, exit in exits {
    if exit is some(status) and status != :exited(0) {
      bad.push(BadExit { node: nodes[node].name, status })
    }
  }

  bad
}
