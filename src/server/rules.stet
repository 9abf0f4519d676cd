// The terms in which the claims on Server are written.
part of server

// What an export set out to send: these folders, as they were in this store.
pub data Shipment { receiver: ServerId, allowance: Load, ids: Set<EntryId>, store: Store }

pub spec fn Shipment.is_in(self, parcel: Parcel) -> Bool {
  every id: EntryId {
    if @ids.has(id) {
      parcel.folders.has(id) and identical(parcel.folders.get(id), @store.folders.get(id))
    } else {
      not parcel.folders.has(id)
    }
  }
}

// The handover that's been sent, and is waiting for its receiver.
spec fn Memory.sent(self) -> Handover? {
  if @export is some(export) and export.stage is :sending(handover) { handover } else { none }
}

spec fn Memory.is_sealed(self, folder: EntryId) -> Bool {
  @sent() is some(handover) and handover.frozen.has(folder)
}

pub spec fn Disk.hold(self, ticket: Ticket) -> Hold? {
  if @promises.pending.get(ticket) is some(:hold(hold)) { hold } else { none }
}

pub spec fn Disk.intake(self, ticket: Ticket) -> Intake? {
  if @promises.pending.get(ticket) is some(:intake(intake)) { intake } else { none }
}

pub spec fn Disk.staged(self, ticket: Ticket) -> Parcel? {
  if @intake(ticket) is some(intake) { intake.parcel } else { none }
}

// A reserved name is free for its entry, and a passage leads to a folder.
spec fn can_keep(store: Store, hold: Hold) -> Bool {
  store.folders.has(hold.folder) and match hold.purpose {
    :arrival(_) => store.link(hold.folder, hold.name) is none
    :passage => store.link(hold.folder, hold.name) is some(link) and link.kind is :folder
  }
}

spec fn Rename.is_from(self, folder: EntryId, name: Name) -> Bool {
  @request.folder == folder and @name == name
}

// The old name stands for the entry that's moving, and no other rename holds it.
spec fn Disk.can_move(self, rename: Rename) -> Bool {
  @store.link(rename.request.folder, rename.name) == rename.link and every ticket: Ticket {
    if @hold(ticket) is some(hold) { not rename.is_from(hold.folder, hold.name) }
  }
}

spec fn Memory.is_leaving(self, folder: EntryId, name: Name) -> Bool {
  any _, awaited in @renames { awaited.rename.is_from(folder, name) }
}

// What's true of a rename in the middle of a step, when it's out of `memory.renames`.
spec fn Server.can_lead(self, rename: Rename) -> Bool {
  @disk.can_move(rename)
    and not @memory.is_leaving(rename.request.folder, rename.name)
    and not @memory.is_sealed(rename.request.folder)
}

// No name has come, gone or changed.
pub spec fn keeps_names(now: Store, was: Store) -> Bool {
  every folder: EntryId {
    every name: Name { now.link(folder, name) == was.link(folder, name) }
  }
}

// This name now stands for `link`, and every other is as it was.
pub spec fn sets_one_name(
  now: Store,
  was: Store,
  folder: EntryId,
  name: Name,
  link: Link?,
) -> Bool {
  every id: EntryId {
    every other: Name {
      now.link(id, other) == if id == folder and other == name { link } else { was.link(id, other) }
    }
  }
}

// No name is lost, and any new one is for an entry that has just been created.
spec fn Server.only_creates(self, was: Server) -> Bool {
  every folder: EntryId {
    every name: Name {
      now = @disk.store.link(folder, name)
      before = was.disk.store.link(folder, name)
      now == before or (before is none and now is some(link) and @has_created(link.id, was))
    }
  }
}

pub spec fn Server.has_created(self, id: EntryId, was: Server) -> Bool {
  id.birthplace == @id and was.disk.next_serial <= id.serial < @disk.next_serial
}

pub spec fn latest_receipt(store: Store, request: Request) -> Receipt? {
  if store.folders.get(request.folder) is some(folder) {
    folder.receipts.get(request.client)
  } else {
    none
  }
}

spec fn has_receipt(store: Store, request: Request, outcome: Outcome) -> Bool {
  latest_receipt(store, request) == Receipt { number: request.number, outcome }
}
