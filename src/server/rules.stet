// The terms in which the claims on Server are written.
part of server

// What an export set out to send: these folders, as they were in this store.
pub data Shipment { receiver: ServerId, allowance: Load, ids: Set<EntryId>, store: Store }

pub spec fn Shipment.is_in(self, parcel: Parcel) -> Bool {
  every id: EntryId {
    if @ids.has(id) {
      parcel.folders.has(id) and identical(parcel.folders.get(id), @store.folders.get(id))
    } else {
      not parcel.folders.has(id)
    }
  }
}

// The handover that's been sent, and is waiting for its receiver.
spec fn Memory.sent(self) -> Handover? {
  if @export is some(export) and export.stage is :sending(handover) { handover } else { none }
}

spec fn Memory.is_sealed(self, folder: EntryId) -> Bool {
  @sent() is some(handover) and handover.frozen.has(folder)
}

pub spec fn Disk.hold(self, ticket: Ticket) -> Hold? {
  if @promises.pending.get(ticket) is some(:hold(hold)) { hold } else { none }
}

pub spec fn Disk.intake(self, ticket: Ticket) -> Intake? {
  if @promises.pending.get(ticket) is some(:intake(intake)) { intake } else { none }
}

pub spec fn Disk.staged(self, ticket: Ticket) -> Parcel? {
  if @intake(ticket) is some(intake) { intake.parcel } else { none }
}
