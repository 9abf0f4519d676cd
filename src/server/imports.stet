// Receiving an export, and pointing the way to folders that have left.
part of server

// The load that this server has, and what it has agreed to take besides.
fn Server.expected_load(self) -> Load {
  agreed = @disk.promises.pending.filter_map((_, promise) => {
    if promise is :intake(intake) { some(intake.allowance) } else { none }
  })

  @memory.activity.total() + agreed.sum()
}

fn Server.consider_offer(edit self, ticket: Ticket, sender_load: Load) {
  if @disk.promises.settled.has(ticket) { return }

  if @disk.promises.pending.get(ticket) is some(:intake(intake)) {
    return @tell(ticket.issuer, ticket, :grant(intake.allowance))
  }

  allowance = balance.allowance(sender_load, @expected_load())
  @promise(ticket, :intake(Intake.new(allowance)))
  @tell(ticket.issuer, ticket, :grant(allowance))
}

// Saves the parcel, but doesn't serve its folders until the verdict.
fn Server.stage(edit self, ticket: Ticket, take parcel: Parcel) {
  proved require @has_heard(ticket, :parcel(parcel))

  some(:intake(intake)) = @disk.promises.pending.get(ticket) else return
  filled = intake.filled(parcel) else return
  @disk.promises.put(ticket, :intake(filled))
  @tell(ticket.issuer, ticket, :staged)
}

fn Promise.brings(self, folder: EntryId) -> Bool {
  self is :intake(intake) and intake.parcel is some(parcel) and parcel.folders.has(folder)
}

fn Server.has_staged(self, folder: EntryId) -> Bool {
  @disk.promises.pending.any((_, promise) => promise.brings(folder))
}

fn Server.unpack(edit self, take intake: Intake) {
  claim @memory.activity.exact_total()
    <= (old @memory.activity).exact_total() + (old intake).allowance

  parcel = intake.parcel else panic("an export commits only after it's staged")
  @disk.store.adopt_all(parcel.folders)
  @memory.activity.absorb(parcel.activity)
  @watch_load()
}

// Says where to look for a folder that isn't here. Returns none if it's staged, since only the
// export's verdict can tell whose it is.
fn Server.next_stop(self, folder: EntryId) -> ServerId? {
  if @has_staged(folder) { return none }
  @disk.store.forwarding.get(folder) else panic("a search only visits the folder's past owners")
}

// Answers a rename that's searching for a folder which is either here or staged.
fn Server.answer_search(edit self, ticket: Ticket, folder: EntryId, asked: ServerId) {
  // Until the export's verdict, this server can't say that it's the owner.
  if not @disk.store.folders.has(folder) { return @query_stranded_imports(folder) }

  if asked != @id { @tell(ticket.issuer, ticket, :owns(folder)) }
}
