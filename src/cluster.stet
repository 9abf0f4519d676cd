// All the servers together, and the proof of rules 1 and 3: no folder or name is ever in two
// places, or in none. That holds whichever server steps or crashes next, whatever clients ask, and
// however packets are lost, repeated or overtaken. The network just can't make a packet up.
part proofs/cluster

import ./agreement { Ticket }
import ./census { Place }
import ./line { Cost }
import ./names { EntryId, ServerId }
import ./protocol { Broadcast, Message, Packet, Time }
import ./server/server { Asset, Effect, Input, Proposal, Server, Slot }
import ./store { Store }

// Where an asset can be.
pub type Site =
  | kept(ServerId, Slot)  // in a server's store
  | sent(Ticket, Slot)    // given by a commit that its receiver hasn't yet heard of

pub spec fn asset_at(servers: [Server], site: Site) -> Asset? {
  match site {
    :kept(id, slot) => if id < servers.size { servers[id].kept(slot) } else { none }
    :sent(ticket, slot) => {
      if ticket.issuer < servers.size
          and servers[ticket.issuer].has_given(ticket)
          and servers[ticket.issuer].proposal(ticket) is some(proposal)
          and not (proposal.peer() < servers.size
            and servers[proposal.peer()].has_settled(ticket)) {
        proposal.asset(slot)
      } else {
        none
      }
    }
  }
}

pub spec fn has_asset(servers: [Server], asset: Asset) -> Bool {
  any site: Site { asset_at(servers, site) == asset }
}

pub spec fn has_no_doubles(servers: [Server]) -> Bool {
  every a: Site {
    every b: Site {
      a == b or asset_at(servers, a) is none or asset_at(servers, a) != asset_at(servers, b)
    }
  }
}

// No server will give a new entry an id that's in use.
pub spec fn has_fresh_serials(servers: [Server]) -> Bool {
  every site: Site {
    if asset_at(servers, site) is some(asset) and asset.entry().birthplace < servers.size {
      asset.entry().serial < servers[asset.entry().birthplace].disk.next_serial
    }
  }
}

// One of the servers could have sent this message.
pub spec fn is_genuine(servers: [Server], to: ServerId, ticket: Ticket, message: Message) -> Bool {
  any sender in servers { sender.stands_by(to, ticket, message) }
}

// The servers are in order, and have heard only from each other.
pub spec fn is_closed(servers: [Server]) -> Bool {
  every id, server in servers {
    server.id == id and every letter in server.heard {
      is_genuine(servers, server.id, letter.ticket, letter.message)
    }
  }
}

pub spec fn is_only_on(servers: [Server], folder: EntryId, owner: ServerId) -> Bool {
  every id, server in servers { id == owner or not server.disk.store.folders.has(folder) }
}

pub type Cluster {
  pub readonly servers: List<Server>,

  // The server that last imported each folder. No client or server can see this.
  importers: Map<EntryId, ServerId> = Map(),
}
  claim is_closed(@servers)
  claim has_fresh_serials(@servers)
  claim every folder, _ in @importers { has_asset(@servers, :folder(folder)) }
  claim every folder: EntryId {
    is_only_on(@servers, folder, @importers.get(folder) else folder.birthplace)
  }

  // No folder has two owners, and no entry has two names, even counting those on their way.
  claim has_no_doubles(@servers)

  // And none is ever lost.
  claim every method {
    every asset: Asset {
      if has_asset(old @servers, asset) { has_asset(@servers, asset) }
    }
  }

// The asset is in one slot of one server's store, and nowhere else.
pub spec fn Cluster.keeps_once(self, asset: Asset) -> Bool {
  any site: Site {
    site is :kept(_, _)
      and asset_at(@servers, site) == asset
      and every other: Site { other == site or asset_at(@servers, other) != asset }
  }
}

pub spec fn Cluster.may_deliver(self, packet: Packet) -> Bool {
  if packet is :peer(_, to, ticket, message) {
    is_genuine(@servers, to, ticket, message)
  } else {
    true
  }
}

pub spec fn Cluster.has_stores(self, stores: [Store]) -> Bool {
  stores.size == @servers.size
    and every id, server in @servers { identical(server.disk.store, stores[id]) }
}

// Every serial in the stores has to be below `next_serial`.
pub fn Cluster.new(
  take stores: List<Store>,
  root: EntryId,
  next_serial: Int,
  cost: Cost?,
) -> Cluster {
  proved require census.has_sole_owners(stores) and census.has_sole_names(stores)
  proved require every store in stores { store.has_serials_below(next_serial) }
  proved require every id, store in stores { store.was_born_on(id) }
  claim result.has_stores(old stores)

  count = stores.size
  var servers = List<Server>()
  for id, store in take stores {
    invariant servers.size == id

    servers.push(Server.new(id, count, root, store, next_serial, cost))
  }

  proof starts_sound(servers, old stores, next_serial)
  Cluster { servers }
}

// Has one server take one step.
pub fn Cluster.step(edit self, id: ServerId, now: Time, take input: Input) -> List<Effect> {
  proved require if input is :message(_, ticket, message) {
    is_genuine(@servers, id, ticket, message)
  }

  // What has been sent may be delivered from then on.
  claim every effect in result {
    if effect is :send(packet) { @may_deliver(packet) }
  }

  claim every packet: Packet {
    if (old self).may_deliver(packet) { @may_deliver(packet) }
  }

  record_imports(edit @importers, @servers[id].imports_on(input), id)
  effects = @servers[id].step(now, input)
  proof step_keeps_assets(old @servers, @servers, id, old input)
  prove every folder: EntryId {
    is_only_on(@servers, folder, @importers.get(folder) else folder.birthplace)
      and if @importers.has(folder) { has_asset(@servers, :folder(folder)) }
  } by {
    step_gains_folder(old @servers, @servers, id, old input, folder)
  }

  effects
}

fn record_imports(edit importers: Map<EntryId, ServerId>, folders: [EntryId], server: ServerId) {
  claim every id: EntryId {
    importers.get(id) == if folders.has(id) { some(server) } else { (old importers).get(id) }
  }

  for id in folders { importers[id] = server }
}

// Returns the only server that might act on a broadcast, so that it takes one step to simulate.
pub fn Cluster.listener(self, broadcast: Broadcast) -> ServerId {
  // To hand it to the others too would change nothing.
  claim every id, server in @servers { id == result or server.ignores(broadcast) }

  @importers.get(broadcast.folder()) else broadcast.folder().birthplace
}

pub fn Cluster.stores(self) -> List<Store> {
  claim @has_stores(result)
  claim census.has_sole_owners(result) and census.has_sole_names(result)

  stores = @servers.map(server => server.disk.store)
  proof stores_have_no_doubles(@servers, stores)
  stores
}

// Says whether no server has any part in a change that's under way.
pub fn Cluster.is_idle(self) -> Bool {
  // Once recovery ends, nothing is on its way, so each asset is in a store.
  claim if result {
    every site: Site { site is :kept(_, _) or asset_at(@servers, site) is none }
  }

  proof gifts_are_awaited(@servers)
  @servers.all(server => server.is_idle())
}
