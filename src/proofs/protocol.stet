// Lemmas for the claims in messages.stet and requests.stet.
part of protocol

proof fn is_in_its_message(
  parcel: Parcel,
  parcels: [Parcel],
  message: TickMessage,
  network: Network,
) {
  require parcels.has(parcel) and message.node == recipient(parcel)
  require message.arrived.map(each => some(each))
    == arrivals(message.node, parcels, network.bundles)
  require message.returned == returns(message.node, parcels)
  claim hands_over(message, parcel)
}

proof fn links_are_the_open_ones(message: TickMessage, network: Network) {
  require message.tick == network.now and message.links == links_of(message.node, network.open)
  claim has_open_links(message, network.plan)

  prove every link: Link {
    message.links.has(link) == any contact in network.open {
      can_talk(contact, message.node, link.to, message.tick)
        and contact.delay == link.delay
        and contact.rate == link.rate
    }
  }
}

proof fn is_due_once(parcels: [Parcel], network: Network, id: Name, node: Name) {
  require are_due(parcels, network) and network.bundles.has(id)
  claim parcels.count(each => each.id == id and recipient(each) == node)
    == times_due(id, node, network)
}

pub proof fn send_stays_done(send: Send, node: Name, tick: Int, before: Network, after: Network) {
  about send.is_done(node, tick, before), loses_nothing(before, after)

  require loses_nothing(before, after)

  claim if send.is_done(node, tick, before) { send.is_done(node, tick, after) }
}

proof fn send_is_done(send: Send, node: Name, before: Network, after: Network) {
  require loses_nothing(before, after) and after.now == before.now
  require before.bundles.get(send.id) is some(bundle) and may_use(node, bundle, before.now)
  require is_sent(node, send.id, send.to, send.payload, before, after)
  claim send.is_done(node, after.now, after)

  bundle = before.bundles[send.id]
  prove every hop in bundle.hops { hop.sent < after.now }
  prove send.is_full(node, after.now, after)
    == lacks_room(before, node, send.to, after.now, bundle.size())
  prove send.due(node, after.now, after) == after.bundles[send.id].due
  prove due_at(after.parcels, after.bundles[send.id].due).last()
    == send.parcel(node, after.now, after)
}
