// The folders that one server owns. A folder's owner answers for the folder and the files in it.
import ./names { EntryId, Link, Name, ServerId }
import ./protocol { ClientId, Outcome, Request }

pub data Receipt { number: Int, outcome: Outcome }

// What a folder's receipts say of a request.
pub type Standing =
  | unanswered
  | answered(Outcome)
  | overtaken  // its client has gone on to a later request

pub data Folder {
  links: Map<Name, Link> = Map(),

  // Each client's latest request here, so that a repeat isn't carried out again.
  receipts: Map<ClientId, Receipt> = Map(),

  // The number of each client's latest rename from here that ran out of tries for a hold. It's kept
  // with the folder, since the rename goes on starting again through exports and crashes. See
  // server/queries.stet.
  stuck_renames: Map<ClientId, Int> = Map(),

  // Its line in the tree named an owner, so it moves only if an export chooses it.
  is_delegated: Bool = false,
}

pub fn Folder.subfolders(self) -> List<EntryId> {
  @links.filter_map((_, link) => if link.kind is :folder { some(link.id) } else { none })
}

pub type Store {
  pub readonly folders: Map<EntryId, Folder> = Map(),

  // Where each folder that left was sent. Following these leads to its present owner.
  pub readonly forwarding: Map<EntryId, ServerId> = Map(),

  // For each subfolder of a folder here, that folder.
  parents: Map<EntryId, EntryId> = Map(),
}
  // Nobody is sent elsewhere for a folder that's here.
  claim every id, _ in @forwarding { not @folders.has(id) }

  // And a folder that was ever here can be traced from here.
  claim every method {
    every id: EntryId {
      if (old self).knows(id) { @knows(id) }
    }
  }

  // No folder gains or loses a delegation.
  claim every method except [release] { @keeps_delegations(old self) }

spec fn Store.knows(self, id: EntryId) -> Bool { @folders.has(id) or @forwarding.has(id) }

// Says that every folder is still here, and is delegated just if it was.
pub spec fn Store.keeps_delegations(self, before: Store) -> Bool {
  every id, folder in before.folders {
    @folders.has(id) and @folders[id].is_delegated == folder.is_delegated
  }
}

// What a name stands for. It's none if the name is free, or its folder isn't here.
pub spec fn Store.link(self, folder: EntryId, name: Name) -> Link? {
  if @folders.has(folder) { @folders[folder].links.get(name) } else { none }
}

// Says that no other folder has come, gone or changed.
pub spec fn Store.differs_only_in(self, folder: EntryId, before: Store) -> Bool {
  every id: EntryId {
    id == folder or identical(@folders.get(id), before.folders.get(id))
  }
}

pub spec fn Store.has_serials_below(self, limit: Int) -> Bool {
  every id, folder in @folders {
    id.serial < limit and every _, link in folder.links { link.id.serial < limit }
  }
}

pub spec fn Store.was_born_on(self, server: Int) -> Bool {
  every id, _ in @folders { id.birthplace == server }
}

pub fn Store.new() -> Store { Store {} }

// Becomes the owner of a folder.
pub fn Store.adopt(edit self, id: EntryId, take folder: Folder) {
  require not @folders.has(id)
  claim @folders.has(id) and identical(@folders[id], old folder)
  claim @differs_only_in(id, old self)

  for child in folder.subfolders() { @parents[child] = id }
  @forwarding.swap_remove(id)
  @folders[id] = folder
}

// Says that these folders are new here, and that every other is as it was.
pub spec fn Store.has_adopted(self, folders: Map<EntryId, Folder>, before: Store) -> Bool {
  every id: EntryId {
    if folders.has(id) {
      not before.folders.has(id) and identical(@folders.get(id), folders.get(id))
    } else {
      identical(@folders.get(id), before.folders.get(id))
    }
  }
}

pub fn Store.adopt_all(edit self, folders: Map<EntryId, Folder>) {
  claim @has_adopted(folders, old self)

  for id, folder in folders { @adopt(id, folder) }
}

// Stops being the owner of these folders.
pub fn Store.release(edit self, ids: Set<EntryId>, receiver: ServerId) {
  claim every id in ids { (old @folders).has(id) }
  claim every id in ids { not @folders.has(id) and @forwarding.get(id) == receiver }
  claim every id: EntryId {
    ids.has(id) or identical(@folders.get(id), (old @folders).get(id))
  }

  for id in ids {
    folder = @folders.swap_remove(id) else panic("only the owner releases a folder")
    for child in folder.subfolders() { @parents.swap_remove(child) }
    @forwarding[id] = receiver
  }
}

pub fn Store.add_link(edit self, folder: EntryId, name: Name, link: Link) {
  require not @folders[folder].links.has(name)
  claim @link(folder, name) == link
  claim every other: Name {
    other == name or @link(folder, other) == (old self).link(folder, other)
  }

  claim identical(@folders[folder].receipts, (old @folders)[folder].receipts)
  claim @differs_only_in(folder, old self)

  @folders[folder].links[name] = link
  if link.kind is :folder { @parents[link.id] = folder }
}

pub fn Store.remove_link(edit self, folder: EntryId, name: Name) {
  claim (old self).link(folder, name) is not none and @link(folder, name) is none
  claim every other: Name {
    other == name or @link(folder, other) == (old self).link(folder, other)
  }

  claim @folders.has(folder)
    and identical(@folders[folder].receipts, (old @folders)[folder].receipts)
  claim @differs_only_in(folder, old self)

  link = @folders[folder].links.swap_remove(name) else panic("a name that's leaving stays put")
  @parents.swap_remove(link.id)
}

pub fn Store.add_receipt(edit self, request: Request, outcome: Outcome) {
  claim @folders.get(request.folder) is some(now)
    and (old @folders).get(request.folder) is some(was)
    and now.receipts.get(request.client) == Receipt { number: request.number, outcome }
    and every other: ClientId {
      other == request.client or now.receipts.get(other) == was.receipts.get(other)
    }
    and identical(now.links, was.links)
  claim @differs_only_in(request.folder, old self)

  @folders[request.folder].receipts[request.client] = Receipt { number: request.number, outcome }
}

pub fn Store.standing(self, request: Request) -> Standing {
  receipt = @folders[request.folder].receipts.get(request.client) else return :unanswered
  if request.number > receipt.number { return :unanswered }
  if request.number == receipt.number { :answered(receipt.outcome) } else { :overtaken }
}

pub fn Store.mark_stuck(edit self, rename: Request) {
  claim @folders.get(rename.folder) is some(now)
    and (old @folders).get(rename.folder) is some(was)
    and identical(now.links, was.links)
    and identical(now.receipts, was.receipts)
  claim @differs_only_in(rename.folder, old self)

  @folders[rename.folder].stuck_renames[rename.client] = rename.number
}

pub fn Store.is_stuck(self, rename: Request) -> Bool {
  @folders[rename.folder].stuck_renames.get(rename.client) == rename.number
}

// Returns the tops of the branches that a folder here is in, nearest first: itself and those above
// it, for as long as they're owned here, and no further than a delegated one.
pub fn Store.lineage(self, folder: EntryId) -> List<EntryId> {
  var lineage: List<EntryId> = [folder], at = folder
  while @parents.get(at) is some(parent) and not @folders[at].is_delegated {
    lineage.push(parent)
    at = parent
  }

  lineage
}

spec fn Store.is_parent(self, parent: EntryId, child: EntryId) -> Bool {
  @folders.get(parent) is some(folder) and any _, link in folder.links { link.id == child }
}

// Returns the tops and the folders below them, down to wherever one is separately delegated.
pub fn Store.branches(self, tops: [EntryId]) -> List<EntryId> {
  require every top in tops { @folders.has(top) }

  // Each folder is owned here, and is reached from a top through folders that are too. Only a top
  // may be delegated. So nothing at or below a separately delegated descendant is included.
  claim every id in result { @folders.has(id) }
  claim every id in result { tops.has(id) or not @folders[id].is_delegated }
  claim result.size >= tops.size and result[..tops.size] == tops
  claim every at in tops.size..result.size {
    any earlier in 0..at { @is_parent(result[earlier], result[at]) }
  }

  // And no undelegated subfolder that's owned here is left behind.
  claim every id in result {
    every _, link in @folders[id].links {
      not @folders.has(link.id) or @folders[link.id].is_delegated or result.has(link.id)
    }
  }

  var found = copy tops, next = 0
  while next < found.size {
    for _, link in @folders[found[next]].links {
      if @folders.get(link.id) is some(child) and not child.is_delegated { found.push(link.id) }
    }

    next += 1
  }

  found
}
