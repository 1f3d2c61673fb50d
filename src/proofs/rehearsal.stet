// Lemmas for the claims in rehearsal.stet.
part of rehearsal

proof fn ack_stays_accounted_for(
  ack: Ack,
  node: Name,
  before: Network,
  after: Network,
  earlier: [Fault],
  faults: [Fault],
) {
  require loses_nothing(before, after) and earlier.is_prefix_of(faults)
  claim if is_accounted_for(ack, node, before, earlier) {
    is_accounted_for(ack, node, after, faults)
  }
}

proof fn rounds_stay_accounted_for(before: Network, after: Network, faults: [Fault]) {
  require loses_nothing(before, after)
  claim every round: Round {
    if accounts_for(round, before, []) { accounts_for(round, after, faults) }
  }
}

// Whether `parcels` has each of the round's sends that's due at `now`.
spec fn has_due_sends(round: Round, plan: Plan, now: Int, parcels: [Parcel]) -> Bool {
  every node, answer in round.answers {
    if answer.ack is some(ack) and plan.nodes.get(node) is some(sender) {
      every send in ack.send {
        send.due(sender.name, round.tick, plan) != now
          or parcels.has(send.parcel(sender.name, round.tick, plan))
      }
    }
  }
}

proof fn sends_come_due(network: Network, parcels: [Parcel]) {
  require network.now < Int.max_value() and parcels == due_at(network.parcels, network.now + 1)
  claim every round: Round {
    if accounts_for(round, network, []) {
      has_due_sends(round, network.plan, network.now + 1, parcels)
    }
  }
}
