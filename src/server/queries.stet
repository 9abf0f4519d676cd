// Being held up by an outage, and asking for verdicts.
//
// An outage can hold up either end of a ticket, and each end notices for itself:
// - A promise is *stranded* if its verdict is long in coming, so the ticket's issuer may be out of
//   reach. The server that made the promise keeps that in `Memory.stranded`.
// - A rename is *stuck* once it has run out of tries for a hold, so a server on its target path may
//   be out of reach. Its leader saves that in `Folder.stuck_renames`, and copies it to
//   `Hold.is_stuck` in each later hold, which is how other servers learn of it.
// Neither implies the other. They meet only in `held_up_folders`, since an export avoids both.
// README.md and NOTES.md call a rename stuck in either case.
//
// A verdict is sent only once, so whoever has made a promise keeps asking, with `keep_querying`.
// That slows down, to keep a long outage cheap, and a server can't tell when the outage has ended.
// So it sends an extra query whenever the answer would let something go on:
//
//   When                                        Call
//   an operation joins a queue, or gives way    query_stranded_hold
//   someone asks for a folder that's staged     query_stranded_imports
//   an export is about to choose its branches   query_stranded_issuers
//   a stranded promise gets a prompt verdict    query_all_stranded
//   a reservation is aborted                    query_queued_holds
part of server

// A promise that has had no verdict for this long counts as stranded, from its next query on.
const stranded_after = 500

// Returns the folders in which a freeze would have to wait for an outage to end.
fn Server.held_up_folders(self) -> Set<EntryId> {
  var folders = Set<EntryId>()
  for ticket, promise in @disk.promises.pending {
    if promise is :hold(hold) and (hold.is_stuck or @memory.stranded.has(ticket)) {
      folders.add(hold.folder)
    }
  }

  for _, awaited in @memory.renames {
    if awaited.hold.is_stuck { folders.add(awaited.rename.request.folder) }
  }

  folders
}

fn Server.keep_querying(edit self, ticket: Ticket, since: Time) {
  if not @disk.promises.pending.has(ticket) { return }
  if @now - since >= stranded_after { @memory.stranded[ticket] = @now }
  @tell(ticket.issuer, ticket, :query)
  @set_alarm(protocol.retry_delay(@now - since), :query(ticket, since))
}

// One query is enough, since the resource isn't free until it's answered, and then the rest follow.
fn Server.query_stranded_hold(edit self, resource: Resource) {
  if @memory.stranded.is_empty() { return }

  for ticket, promise in @disk.promises.pending {
    if promise is :hold(hold) and resource.is_held_by(hold) and @memory.stranded.has(ticket) {
      return @query_if_stranded(ticket)
    }
  }
}

// There may be several, if it hasn't yet heard that earlier ones were given up.
fn Server.query_stranded_imports(edit self, folder: EntryId) {
  imports = @disk.promises.pending.filter_map((ticket, promise) => {
    if promise.brings(folder) { some(ticket) } else { none }
  })

  for ticket in imports { @query_if_stranded(ticket) }
}

// Any stranded hold may be in an export's way. One query to each issuer is enough.
fn Server.query_stranded_issuers(edit self) {
  one_each = Map.of(@memory.stranded.keys(), ticket => (ticket.issuer, ticket))
  for _, ticket in one_each { @query_if_stranded(ticket) }
}

fn Server.query_all_stranded(edit self) {
  for ticket in @memory.stranded.keys() { @query_if_stranded(ticket) }
}

// Whatever aborted a reservation may have ended the renames that wait for its name too. To find
// that out as each gets the name would take a round trip apiece.
fn Server.query_queued_holds(edit self, resource: Resource) {
  queue = @memory.queues.get(resource) else return
  tickets = queue.filter_map(waiter => if waiter is :hold(ticket, _) { some(ticket) } else { none })
  for ticket in tickets {
    if not @disk.promises.settled.has(ticket) { @tell(ticket.issuer, ticket, :query) }
  }
}

fn Server.query_if_stranded(edit self, ticket: Ticket) {
  asked = @memory.stranded.get(ticket) else return
  if @is_recent(asked) { return }  // The answer may be on its way.

  @memory.stranded[ticket] = @now
  @tell(ticket.issuer, ticket, :query)
}

fn Server.is_recent(self, asked: Time) -> Bool { @now - asked < protocol.reply_timeout }
