// All the servers together, and the proof of rules 1 and 3: no folder or name is ever in two
// places, or in none. That holds whichever server steps or crashes next, whatever clients ask, and
// however packets are lost, repeated or overtaken. The network just can't make a packet up.
part proofs/cluster

import ./agreement { Ticket }
import ./census { Place }
import ./line { Cost }
import ./names { EntryId, ServerId }
import ./protocol { Broadcast, Message, Packet, Time }
import ./server/server { Asset, Effect, Input, Proposal, Server, Slot }
import ./store { Store }

// Where an asset can be.
pub type Site =
  | kept(ServerId, Slot)  // in a server's store
  | sent(Ticket, Slot)    // given by a commit that its receiver hasn't yet heard of

pub spec fn asset_at(servers: [Server], site: Site) -> Asset? {
  match site {
    :kept(id, slot) => if id < servers.size { servers[id].kept(slot) } else { none }
    :sent(ticket, slot) => {
      if ticket.issuer < servers.size
          and servers[ticket.issuer].has_given(ticket)
          and servers[ticket.issuer].proposal(ticket) is some(proposal)
          and not (proposal.peer() < servers.size
            and servers[proposal.peer()].has_settled(ticket)) {
        proposal.asset(slot)
      } else {
        none
      }
    }
  }
}

pub spec fn has_asset(servers: [Server], asset: Asset) -> Bool {
  any site: Site { asset_at(servers, site) == asset }
}

pub spec fn has_no_doubles(servers: [Server]) -> Bool {
  every a: Site {
    every b: Site {
      a == b or asset_at(servers, a) is none or asset_at(servers, a) != asset_at(servers, b)
    }
  }
}

// No server will give a new entry an id that's in use.
pub spec fn has_fresh_serials(servers: [Server]) -> Bool {
  every site: Site {
    if asset_at(servers, site) is some(asset) and asset.entry().birthplace < servers.size {
      asset.entry().serial < servers[asset.entry().birthplace].disk.next_serial
    }
  }
}

// One of the servers could have sent this message.
pub spec fn is_genuine(servers: [Server], to: ServerId, ticket: Ticket, message: Message) -> Bool {
  any sender in servers { sender.stands_by(to, ticket, message) }
}

// The servers are in order, and have heard only from each other.
pub spec fn is_closed(servers: [Server]) -> Bool {
  every id, server in servers {
    server.id == id and every letter in server.heard {
      is_genuine(servers, server.id, letter.ticket, letter.message)
    }
  }
}

// The servers that each folder has ever been sent to.
type Receivers = Map<EntryId, Set<ServerId>>

spec fn is_listed(receivers: Receivers, folder: EntryId, id: ServerId) -> Bool {
  receivers.get(folder) is some(ids) and ids.has(id)
}

// A folder can only be at its birthplace, or on one of its receivers.
spec fn is_tracked(servers: [Server], receivers: Receivers) -> Bool {
  every id, server in servers {
    every folder: EntryId {
      if server.may_own(folder) {
        id == folder.birthplace or is_listed(receivers, folder, server.id)
      }
    }
  }
}

pub type Cluster {
  pub readonly servers: List<Server>,

  // No client or server can see this.
  receivers: Receivers = Map(),
}
  claim is_closed(@servers)
  claim has_fresh_serials(@servers)
  claim is_tracked(@servers, @receivers)

  // No folder has two owners, and no entry has two names, even counting those on their way.
  claim has_no_doubles(@servers)

  // And none is ever lost.
  claim every method {
    every asset: Asset {
      if has_asset(old @servers, asset) { has_asset(@servers, asset) }
    }
  }

// The asset is in one slot of one server's store, and nowhere else.
pub spec fn Cluster.keeps_once(self, asset: Asset) -> Bool {
  any site: Site {
    site is :kept(_, _)
      and asset_at(@servers, site) == asset
      and every other: Site { other == site or asset_at(@servers, other) != asset }
  }
}

pub spec fn Cluster.may_deliver(self, packet: Packet) -> Bool {
  if packet is :peer(_, to, ticket, message) {
    is_genuine(@servers, to, ticket, message)
  } else {
    true
  }
}

pub spec fn Cluster.has_stores(self, stores: [Store]) -> Bool {
  stores.size == @servers.size
    and every id, server in @servers { identical(server.disk.store, stores[id]) }
}

// Every serial in the stores has to be below `next_serial`.
pub fn Cluster.new(
  take stores: List<Store>,
  root: EntryId,
  next_serial: Int,
  cost: Cost?,
  has_listings: Bool,
) -> Cluster {
  proved require census.has_sole_owners(stores) and census.has_sole_names(stores)
  proved require every store in stores { store.has_serials_below(next_serial) }
  proved require every id, store in stores { store.was_born_on(id) }
  claim result.has_stores(old stores)

  count = stores.size
  var servers = List<Server>()
  for id, store in take stores {
    invariant servers.size == id

    servers.push(Server.new(id, count, root, store, next_serial, cost, has_listings))
  }

  proof starts_sound(servers, old stores, next_serial)
  Cluster { servers }
}

// Has one server take one step.
pub fn Cluster.step(edit self, id: ServerId, now: Time, take input: Input) -> List<Effect> {
  proved require if input is :message(_, ticket, message) {
    is_genuine(@servers, id, ticket, message)
  }

  // What has been sent may be delivered from then on.
  claim every effect in result {
    if effect is :send(packet) { @may_deliver(packet) }
  }

  claim every packet: Packet {
    if (old self).may_deliver(packet) { @may_deliver(packet) }
  }

  if input is :message(_, _, :parcel(parcel)) {
    record_receiver(edit @receivers, parcel.folders.keys(), id)
  }

  effects = @servers[id].step(now, input)
  proof step_keeps_assets(old @servers, @servers, id, old input)
  proof step_keeps_track(old @servers, @servers, id, old input, @receivers)
  effects
}

fn record_receiver(edit receivers: Receivers, folders: [EntryId], server: ServerId) {
  claim every folder in folders { is_listed(receivers, folder, server) }
  claim every folder, ids in old receivers {
    every id in ids { is_listed(receivers, folder, id) }
  }

  for folder in folders { receivers.get_or_insert(folder, Set()).add(server) }
}

// Returns the only servers that might act on a broadcast, so that it takes few steps to simulate.
pub fn Cluster.listeners(self, broadcast: Broadcast) -> List<ServerId> {
  // To hand it to the others too would change nothing.
  claim every server in @servers { result.has(server.id) or server.ignores(broadcast) }

  folder = broadcast.folder()
  var ids = if @receivers.get(folder) is some(receivers) {
    receivers.keys()
  } else {
    List<ServerId>()
  }

  ids.push_unique(folder.birthplace)
  ids.retain(id => not @servers[id].ignores(broadcast))
  ids
}

pub fn Cluster.stores(self) -> List<Store> {
  claim @has_stores(result)
  claim census.has_sole_owners(result) and census.has_sole_names(result)

  stores = @servers.map(server => server.disk.store)
  proof stores_have_no_doubles(@servers, stores)
  stores
}

// Says whether no server has any part in a change that's under way.
pub fn Cluster.is_idle(self) -> Bool {
  // Once recovery ends, nothing is on its way, so each asset is in a store.
  claim if result {
    every site: Site { site is :kept(_, _) or asset_at(@servers, site) is none }
  }

  proof gifts_are_awaited(@servers)
  @servers.all(server => server.is_idle())
}
