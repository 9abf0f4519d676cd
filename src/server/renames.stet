// Leading a rename, which is the job of the server that has the old name.
//
// It walks the target path from the root, and has each name on it held by whoever owns that name.
// With the whole path held, no other rename can move the target inside the entry that's moving, so
// two renames can't make a ring of folders between them. The commit removes the old name in the
// same step, and the new name is out of everyone's reach until its server has heard of that.
part of server

// How often to ask for a hold before giving up. The client's next try starts the rename again.
const hold_tries = 5

data Rename {
  request: Request,
  name: Name,
  link: Link,
  target: EntryPath,

  // The holds that have been given, in the order of the target's names.
  held: List<(ServerId, Ticket)> = [],
}

// A rename that's waiting for a server to give its next hold.
data AwaitedHold { rename: Rename, server: ServerId, hold: Hold, tries_left: Int = hold_tries }

fn Server.begin_rename(edit self, request: Request, name: Name, target: EntryPath) {
  proved require not @memory.is_sealed(request.folder)
  proved require if @disk.store.link(request.folder, name) is some(link) {
    @can_lead(Rename { request, name, link, target })
  }

  link = @disk.store.folders[request.folder].links.get(name) else return @finish(request, :missing)
  @hold_next(Rename { request, name, link, target }, @root)
}

fn Server.hold_next(edit self, take rename: Rename, folder: EntryId) {
  proved require @can_lead(rename)
  claim keeps_names(@disk.store, old @disk.store)

  name = rename.target[rename.held.size]
  is_last = rename.held.size == rename.target.size - 1
  if folder == rename.request.folder
      and name == rename.name
      and rename.link.kind is :folder
      and not is_last {
    return @abort_rename(rename, :into_itself)
  }

  purpose: Purpose = if is_last { :arrival(rename.link) } else { :passage }
  hold = Hold { folder, name, purpose, turn: rename.request.turn() }
  ticket = @issue_ticket()
  server = @memory.hints.get(folder) else folder.birthplace
  @proposals = proof_only(@proposals.with_entry(ticket.number, :hold(server, hold)))
  @memory.renames[ticket] = AwaitedHold { rename, server, hold }
  @ask_for_hold(ticket)
}

fn Server.ask_for_hold(edit self, ticket: Ticket) {
  claim keeps_names(@disk.store, old @disk.store)

  edit awaited = @memory.renames.get(ticket) else return
  if awaited.tries_left == 0 { return @on_hold_answer(ticket, :busy) }

  awaited.tries_left -= 1
  @tell(awaited.server, ticket, :hold(awaited.hold))
  @set_alarm(protocol.reply_timeout, :ask_for_hold(ticket))
}

fn Server.on_hold_answer(edit self, ticket: Ticket, answer: HoldAnswer) {
  // The old name goes when the new one has been reserved, and not otherwise.
  claim if answer is :reserved and (old @memory.renames).get(ticket) is some(awaited) {
    @disk.ledger.verdict(ticket.number) == :commit
      and sets_one_name(
        @disk.store,
        old @disk.store,
        awaited.rename.request.folder,
        awaited.rename.name,
        none,
      )
  } else {
    keeps_names(@disk.store, old @disk.store)
  }

  AwaitedHold { rename: paused, server, hold, .. } = @memory.renames.swap_remove(ticket) else return
  var rename = paused

  // Even a hold that wasn't given needs its verdict, since a repeat of it may have been.
  if answer is :leads_to(_) | :reserved {
    rename.held.push((server, ticket))
  } else {
    @decide(server, ticket, :abort)
  }

  match answer {
    :leads_to(folder) => @hold_next(rename, folder)
    :reserved => @commit_rename(rename, hold)
    :refused(outcome) => @abort_rename(rename, outcome)
    :moved(owner) => {
      @memory.hints[hold.folder] = owner
      @hold_next(rename, hold.folder)
    }
    :busy => @abort_rename(rename, none)
  }
}

fn Server.commit_rename(edit self, rename: Rename, arrival: Hold) {
  proved require @can_lead(rename)

  // The old name goes in the same step that commits the new one.
  claim sets_one_name(@disk.store, old @disk.store, rename.request.folder, rename.name, none)
  claim every (_, ticket) in rename.held { @disk.ledger.verdict(ticket.number) == :commit }
  claim has_receipt(@disk.store, rename.request, :ok)

  for (server, ticket) in rename.held { @decide(server, ticket, :commit) }
  @disk.store.remove_link(rename.request.folder, rename.name)
  @notify(:named(arrival.folder, arrival.name, rename.link))
  @finish(rename.request, :ok)
  @wake_queue(:name(rename.request.folder, rename.name))
}

// With no outcome, the client is left to ask again.
fn Server.abort_rename(edit self, rename: Rename, outcome: Outcome?) {
  proved require @can_lead(rename)
  claim keeps_names(@disk.store, old @disk.store)
  claim every (_, ticket) in rename.held { @disk.ledger.verdict(ticket.number) == :abort }
  claim if outcome is some(refusal) { has_receipt(@disk.store, rename.request, refusal) }

  for (server, ticket) in rename.held { @decide(server, ticket, :abort) }
  if outcome is some(refusal) { @finish(rename.request, refusal) }
  @wake_queue(:name(rename.request.folder, rename.name))
}

// Returns the turn of the rename that's taking this name away, if there is one.
fn Server.leaving_turn(self, folder: EntryId, name: Name) -> Turn? {
  claim (result is not none) == @memory.is_leaving(folder, name)

  for _, awaited in @memory.renames {
    rename = awaited.rename
    if rename.request.folder == folder and rename.name == name { return rename.request.turn() }
  }

  none
}
