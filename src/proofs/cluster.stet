// Why a step of one server keeps the claims on Cluster.
part of cluster

// Server `id` has taken a step, and the others are as they were.
spec fn is_step(was: [Server], now: [Server], id: ServerId) -> Bool {
  now.size == was.size
    and id < was.size
    and now[id].keeps_its_word(was[id])
    and every other in 0..was.size { other == id or identical(now[other], was[other]) }
}

spec fn is_sound(servers: [Server]) -> Bool {
  has_no_doubles(servers) and has_fresh_serials(servers)
}

spec fn loses_nothing(was: [Server], now: [Server]) -> Bool {
  every asset: Asset {
    if has_asset(was, asset) { has_asset(now, asset) }
  }
}

proof fn step_keeps_assets(was: [Server], now: [Server], id: ServerId, input: Input) {
  require is_closed(was), is_sound(was), is_step(was, now, id), now[id].follows(was[id], input)
  require if input is :message(_, ticket, message) { is_genuine(was, id, ticket, message) }
  claim stays_genuine(was, now)
  claim is_closed(now)
  claim is_sound(now) and loses_nothing(was, now)

  messages_stay_genuine(was, now, id)
  if input is :message(_, ticket, :verdict(verdict)) {
    prove ticket.issuer < was.size and was[ticket.issuer].verdict(ticket) == verdict
    if verdict is :commit {
      taking_moves_assets(was, now, id, ticket)
    } else {
      creating_adds_assets(was, now, id)
    }
  } else if input is :message(_, ticket, _) and now[id].gives(ticket, was[id]) {
    giving_moves_assets(was, now, id, ticket)
  } else {
    creating_adds_assets(was, now, id)
  }
}

spec fn brings(input: Input, folder: EntryId) -> Bool {
  input is :message(_, _, :parcel(parcel)) and parcel.folders.has(folder)
}

// A server gains a folder only by creating it, or from a parcel.
proof fn step_gains_folder(was: Server, now: Server, input: Input, folder: EntryId) {
  require now.follows(was, input)
  claim if now.may_own(folder) {
    was.may_own(folder) or folder.birthplace == now.id or brings(input, folder)
  }

  slot = Slot { folder, name: none }
  prove now.disk.store.folders.has(folder) == (now.kept(slot) == :folder(folder))
}

proof fn step_keeps_track(
  was: [Server],
  now: [Server],
  id: ServerId,
  input: Input,
  receivers: Receivers,
) {
  require is_step(was, now, id), was[id].id == id, now[id].follows(was[id], input)
  require is_tracked(was, receivers)
  require every folder: EntryId {
    if brings(input, folder) { is_listed(receivers, folder, id) }
  }

  claim is_tracked(now, receivers)

  prove every folder: EntryId {
    if now[id].may_own(folder) { id == folder.birthplace or is_listed(receivers, folder, id) }
  } by {
    step_gains_folder(was[id], now[id], input, folder)
  }
}

spec fn stays_genuine(was: [Server], now: [Server]) -> Bool {
  every to: ServerId {
    every ticket: Ticket {
      every message: Message {
        if is_genuine(was, to, ticket, message) { is_genuine(now, to, ticket, message) }
      }
    }
  }
}

proof fn messages_stay_genuine(was: [Server], now: [Server], id: ServerId) {
  require is_step(was, now, id)
  claim stays_genuine(was, now)
}

// What a peer has staged or reserved is what the ticket's issuer proposed to it.
proof fn promise_matches_proposal(servers: [Server], id: ServerId, ticket: Ticket) {
  require is_closed(servers), id < servers.size, servers[id].is_ready(ticket)
  claim ticket.issuer < servers.size
    and servers[ticket.issuer].proposal(ticket) is some(proposal)
    and proposal.peer() == id
    and every slot: Slot { servers[id].promised(ticket, slot) == proposal.asset(slot) }

  if servers[id].disk.staged(ticket) is some(parcel) { staged_is_shipped(servers, id, ticket) }
}

// A staged parcel has just the folders that its sender packed, with their names and receipts.
pub proof fn staged_is_shipped(servers: [Server], id: ServerId, ticket: Ticket) {
  require is_closed(servers), id < servers.size
  claim if servers[id].disk.staged(ticket) is some(parcel) {
    ticket.issuer < servers.size
      and servers[ticket.issuer].proposal(ticket) is some(:shipment(shipment))
      and shipment.receiver == id
      and shipment.is_in(parcel)
  }
}

// Whatever has been given has a receiver that's ready for it, or that has taken it.
proof fn gift_has_receiver(servers: [Server], ticket: Ticket) {
  require is_closed(servers), ticket.issuer < servers.size, servers[ticket.issuer].has_given(ticket)
  claim servers[ticket.issuer].proposal(ticket) is some(proposal)
    and proposal.peer() < servers.size
    and (servers[proposal.peer()].is_ready(ticket) or servers[proposal.peer()].has_settled(ticket))

  // The issuer has heard that some server was ready.
  prove any peer in servers {
    peer.was_asked(ticket) and (peer.is_ready(ticket) or peer.has_settled(ticket))
  }

  // And it only ever asked one.
  prove every id, peer in servers {
    if peer.was_asked(ticket) {
      servers[ticket.issuer].proposal(ticket) is some(proposal) and proposal.peer() == id
    }
  }
}

// This covers an abort too, which settles a ticket under which nothing was given.
proof fn creating_adds_assets(was: [Server], now: [Server], id: ServerId) {
  require is_sound(was), is_step(was, now, id), was[id].id == id
  require now[id].only_creates(was[id]), now[id].gives_nothing(was[id])
  require every ticket: Ticket {
    if ticket.issuer < was.size and was[ticket.issuer].has_given(ticket) {
      now[id].has_settled(ticket) == was[id].has_settled(ticket)
    }
  }

  claim has_no_doubles(now)
  claim has_fresh_serials(now)
  claim loses_nothing(was, now)

  prove every site: Site {
    (site is :kept(at, _) and at == id) or asset_at(now, site) == asset_at(was, site)
  }

  prove every site: Site {
    asset_at(now, site) == asset_at(was, site)
      or (asset_at(was, site) is none
        and asset_at(now, site) is some(asset)
        and now[id].has_created(asset.entry(), was[id]))
  }
}

// What a commit does at one of its two ends.
data Move { server: ServerId, ticket: Ticket, proposal: Proposal, is_departure: Bool }

spec fn Move.counterpart(self, slot: Slot) -> Slot {
  if @is_departure { @proposal.counterpart(slot) } else { slot }
}

// Exchanges each moving asset's site in the store with its site on the way.
spec fn Move.swap(self, site: Site) -> Site {
  match site {
    :kept(id, slot) if id == @server and @proposal.asset(@counterpart(slot)) is not none =>
      :sent(@ticket, @counterpart(slot))
    :sent(ticket, slot) if ticket == @ticket and @proposal.asset(slot) is not none =>
      :kept(@server, @counterpart(slot))
    else => site
  }
}

proof fn moving_keeps_assets(was: [Server], now: [Server], move: Move) {
  require is_sound(was), is_step(was, now, move.server)
  require every site: Site { asset_at(now, site) == asset_at(was, move.swap(site)) }
  claim has_no_doubles(now)
  claim has_fresh_serials(now)
  claim loses_nothing(was, now)

  prove every site: Site { move.swap(move.swap(site)) == site }
}

proof fn giving_moves_assets(was: [Server], now: [Server], id: ServerId, ticket: Ticket) {
  require is_closed(was), is_sound(was), is_step(was, now, id), now[id].gives(ticket, was[id])
  require every other: Ticket { now[id].has_settled(other) == was[id].has_settled(other) }
  claim is_sound(now) and loses_nothing(was, now)

  proposal = was[id].proposal(ticket) else return
  prove ticket.issuer == id
  prove every peer in was { not peer.has_settled(ticket) }
  moving_keeps_assets(was, now, Move { server: id, ticket, proposal, is_departure: true })
}

proof fn taking_moves_assets(was: [Server], now: [Server], id: ServerId, ticket: Ticket) {
  require is_closed(was), is_sound(was), is_step(was, now, id)
  require ticket.issuer < was.size, was[ticket.issuer].verdict(ticket) == :commit
  require now[id].takes(ticket, was[id]), now[id].gives_nothing(was[id])
  require every other: Ticket {
    now[id].has_settled(other) == (other == ticket or was[id].has_settled(other))
  }

  claim is_sound(now) and loses_nothing(was, now)

  if was[id].is_ready(ticket) { promise_matches_proposal(was, id, ticket) }
  if was[ticket.issuer].has_given(ticket) { gift_has_receiver(was, ticket) }
  if was[id].is_ready(ticket) and was[ticket.issuer].proposal(ticket) is some(proposal) {
    moving_keeps_assets(was, now, Move { server: id, ticket, proposal, is_departure: false })
  } else {
    prove every site: Site { asset_at(now, site) == asset_at(was, site) }
  }
}

proof fn gifts_are_awaited(servers: [Server]) {
  require is_closed(servers)
  claim every site: Site {
    if site is :sent(ticket, _) and asset_at(servers, site) is not none {
      any peer in servers { peer.is_ready(ticket) }
    }
  } by {
    if site is :sent(given, _) { gift_has_receiver(servers, given) }
  }
}

spec fn site_of(place: Place) -> Site {
  :kept(place.server, Slot { folder: place.folder, name: place.name })
}

proof fn starts_sound(servers: [Server], stores: [Store], next_serial: Int) {
  require census.has_sole_owners(stores), census.has_sole_names(stores), servers.size == stores.size
  require every id, server in servers {
    identical(server.disk.store, stores[id])
      and stores[id].has_serials_below(next_serial)
      and server.disk.next_serial == next_serial
      and server.heard.is_empty()
  }

  claim has_no_doubles(servers)
  claim has_fresh_serials(servers)

  prove every site: Site {
    if asset_at(servers, site) is some(asset) {
      site is :kept(server, slot)
        and server < stores.size
        and stores[server].folders.has(slot.folder)
        and if slot.name is some(name) {
          Place { server, folder: slot.folder, name }.link(stores) is some(link)
            and asset == :name(link.id)
        } else {
          asset == :folder(slot.folder)
        }
    }
  }
}

proof fn stores_have_no_doubles(servers: [Server], stores: [Store]) {
  require has_no_doubles(servers), servers.size == stores.size, servers.size <= 1 << 48
  require every id, server in servers { identical(server.disk.store, stores[id]) }
  claim census.has_sole_owners(stores)
  claim census.has_sole_names(stores)

  prove every server, store in stores {
    every folder, _ in store.folders {
      asset_at(servers, :kept(server, Slot { folder, name: none })) == :folder(folder)
    }
  }

  prove every place: Place {
    if place.link(stores) is some(link) { asset_at(servers, site_of(place)) == :name(link.id) }
  }
}
