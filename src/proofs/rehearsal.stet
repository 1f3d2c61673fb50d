// Lemmas for the claims in rehearsal.stet.
part of rehearsal

proof fn ack_stays_accounted_for(
  ack: Ack,
  node: Name,
  before: Network,
  after: Network,
  earlier: [Fault],
  faults: [Fault],
) {
  require loses_nothing(before, after) and earlier.is_prefix_of(faults)
  claim if is_accounted_for(ack, node, before, earlier) {
    is_accounted_for(ack, node, after, faults)
  }
}

proof fn rounds_stay_accounted_for(before: Network, after: Network, faults: [Fault]) {
  require loses_nothing(before, after)
  claim every round: Round {
    if accounts_for(round, before, []) { accounts_for(round, after, faults) }
  }
}

// Whether `parcels` has each of the round's sends that's due now.
spec fn has_due_sends(round: Round, network: Network, parcels: [Parcel]) -> Bool {
  every node, answer in round.answers {
    if answer.ack is some(ack) and network.plan.nodes.get(node) is some(sender) {
      every send in ack.send {
        send.due(sender.name, round.tick, network) != network.now
          or parcels.has(send.parcel(sender.name, round.tick, network))
      }
    }
  }
}

proof fn sends_come_due(before: Network, after: Network, parcels: [Parcel]) {
  require after.plan == before.plan and identical(after.bundles, before.bundles)
  require after.now == before.now + 1 and parcels == due_at(before.parcels, after.now)
  claim every round: Round {
    if accounts_for(round, before, []) { has_due_sends(round, after, parcels) }
  }
}
