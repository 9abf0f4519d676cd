// Leading a rename, which is the job of the server that has the old name.
//
// It walks the target path from the root, and has each name on it held by whoever owns that name.
// With the whole path held, no other rename can move the target inside the entry that's moving, so
// two renames can't make a ring of folders between them. The commit removes the old name in the
// same step, and the new name is out of everyone's reach until its server has heard of that.
//
// Once it has begun, a rename ends in `commit_rename`, in `abort_rename` or in this server's crash.
part of server

// Why a rename is aborted. Only a refusal has an outcome. After the others, the client asks again,
// which starts the rename anew or gets `timed out`.
type AbortReason =
  | refused(Outcome)  // the entry can't have its target path
  | gave_way          // an earlier operation or freeze is in its way
  | out_of_tries      // a hold got no answer, so the rename is now stuck (see queries.stet)
  | overdue           // its deadline has passed, and its client has to be able to give up safely

// How often to ask for a hold before giving up. The client's next try starts the rename again.
// The tries have to last long enough for a search, and for its answer.
const hold_tries = 5

data Rename {
  request: Request,
  name: Name,
  link: Link,
  target: EntryPath,

  // The passages that are held, in the order of the target's names.
  held: List<(ServerId, Ticket)> = [],
}

// A rename that's waiting for a server to give its next hold.
data AwaitedHold {
  rename: Rename,
  server: ServerId,
  hold: Hold,
  since: Time,  // when it began to look for the folder's owner, or last heard from it
  tries_left: Int = hold_tries,
}

// The hold itself can't go to all, since just one server may promise anything under a ticket.
fn AwaitedHold.search(self, ticket: Ticket) -> Effect {
  :send(:broadcast(:search(ticket, @hold.folder, @server)))
}

fn Server.begin_rename(edit self, request: Request, name: Name, target: EntryPath) {
  proved require request.action == :rename(name, target)
  proved require @memory.line is none or @memory.has_worked(request)
  proved require not @memory.is_sealed(request.folder)
  proved require not @has_earlier_rival(request.folder, name, request.turn())
  proved require if @disk.store.link(request.folder, name) is some(link) {
    @can_lead(Rename { request, name, link, target })
  }

  claim @memory.has_same_line(old @memory)

  link = @disk.store.folders[request.folder].links.get(name) else return @finish(request, :missing)
  @hold_next(Rename { request, name, link, target }, @root, since: @now)
}

fn Server.hold_next(edit self, take rename: Rename, folder: EntryId, since: Time) {
  proved require @can_lead(rename) and rename.is_as_asked()
  claim @memory.has_same_line(old @memory)

  name = rename.target[rename.held.size]
  is_last = rename.held.size == rename.target.size - 1
  if folder == rename.request.folder
      and name == rename.name
      and rename.link.kind is :folder
      and not is_last {
    return @abort_rename(rename, :refused(:into_itself))
  }

  purpose: Purpose = if is_last { :arrival(rename.link) } else { :passage }
  is_stuck = @disk.store.is_stuck(rename.request)
  hold = Hold { folder, name, purpose, turn: rename.request.turn(), is_stuck }
  ticket = @issue_ticket()
  server = @likely_owner(folder)
  @proposals =
    proof_only(@proposals.with_entry(ticket.number, :hold(server, hold, rename.source())))
  @memory.renames[ticket] = AwaitedHold { rename, server, hold, since }
  @ask_for_hold(ticket)
}

// An isolated server can't ask around, even for a folder that turns out to be its own.
fn Server.likely_owner(self, folder: EntryId) -> ServerId {
  if @disk.store.folders.has(folder) {
    @id
  } else {
    @memory.hints.get(folder) else folder.birthplace
  }
}

fn Server.ask_for_hold(edit self, ticket: Ticket) {
  claim @memory.has_same_line(old @memory)

  edit awaited = @memory.renames.get(ticket) else return
  if awaited.rename.request.turn().is_over(@now) { return @expire_rename(ticket) }
  if awaited.tries_left == 0 { return @abort_rename(@withdraw_hold(ticket), :out_of_tries) }

  awaited.tries_left -= 1

  if protocol.should_broadcast(@now - awaited.since) { @effects.push(awaited.search(ticket)) }

  @tell(awaited.server, ticket, :hold(awaited.hold))
  @set_alarm(protocol.reply_timeout, :ask_for_hold(ticket))
}

// This goes by the folder, since a rename that was sent on during its search has a new ticket.
fn Server.on_owner_found(edit self, folder: EntryId, owner: ServerId) {
  @memory.hints[folder] = owner
  astray = @memory.renames.filter_map((ticket, awaited) => {
    if awaited.hold.folder == folder and awaited.server != owner { some(ticket) } else { none }
  })

  for ticket in astray {
    if @memory.renames[ticket].rename.request.turn().is_over(@now) {
      @expire_rename(ticket)
    } else {
      @redirect_rename(ticket, owner)
    }
  }
}

// A rename along a long path outlasts the tries, and to give up would be to lose the turn.
fn Server.on_queued(edit self, ticket: Ticket) {
  edit awaited = @memory.renames.get(ticket) else return
  awaited.tries_left = hold_tries
  awaited.since = @now
}

fn Server.on_hold_answer(edit self, ticket: Ticket, answer: HoldAnswer) {
  proved require answer is not :reserved or @has_heard_ready(ticket)

  // The old name goes when the new one has been reserved in time, and not otherwise.
  claim if answer is :reserved
      and (old @memory.renames).get(ticket) is some(waiting)
      and not @is_late(waiting.rename.request.deadline) {
    @gives(ticket, old self)
  } else {
    @only_creates(old self) and @gives_nothing(old self)
  }

  claim @memory.has_same_line(old @memory)

  awaited = @memory.renames.get(ticket) else return

  // Not even a refusal is saved, since its receipt could replace that of the client's next request.
  if awaited.rename.request.turn().is_over(@now) {
    return @expire_rename(ticket, should_search: answer is :busy | :moved(_))
  }

  match answer {
    :reserved => @commit_rename(ticket, @memory.take_awaited(ticket))
    :leads_to(folder) => @advance_rename(ticket, folder)
    :moved(owner) => @redirect_rename(ticket, owner)
    :refused(outcome) => @abort_rename(@withdraw_hold(ticket), :refused(outcome))
    :busy => @abort_rename(@withdraw_hold(ticket), :gave_way)
  }
}

fn Memory.take_awaited(edit self, ticket: Ticket) -> AwaitedHold {
  @renames.swap_remove(ticket) else panic("a rename is waiting for this hold")
}

// Stops waiting for a hold, and returns the rename, which has to ask for another or be aborted.
// Even a hold that wasn't given needs its verdict, since a repeat of it may have been.
fn Server.withdraw_hold(edit self, ticket: Ticket) -> Rename {
  AwaitedHold { rename, server, .. } = @memory.take_awaited(ticket)
  @decide(server, ticket, :abort)
  rename
}

// A passage is held, so the rename goes on to the next name, in the folder that it leads to.
fn Server.advance_rename(edit self, ticket: Ticket, folder: EntryId) {
  var awaited = @memory.take_awaited(ticket)
  if awaited.hold.purpose is not :passage { panic("only a passage leads anywhere") }
  awaited.rename.held.push((awaited.server, ticket))
  @hold_next(take awaited.rename, folder, since: @now)
}

// Asks another server for the same hold, under a new ticket.
fn Server.redirect_rename(edit self, ticket: Ticket, owner: ServerId) {
  folder = @memory.renames[ticket].hold.folder
  since = @memory.renames[ticket].since
  @memory.hints[folder] = owner
  @hold_next(@withdraw_hold(ticket), folder, since)
}

fn Server.commit_rename(edit self, ticket: Ticket, awaited: AwaitedHold) {
  require awaited.hold.purpose is :arrival(_)
  proved require @can_lead(awaited.rename) and @has_proposed(ticket, awaited)
  proved require @has_heard_ready(ticket) and awaited.is_as_asked()

  // Once its client may have been told `timed out`, a rename can't commit.
  proved require if awaited.rename.request.deadline is some(deadline) { @now < deadline }

  // The old name goes in the same step that commits the new one, and that saves the answer.
  claim @gives(ticket, old self)
  claim has_receipt(@disk.store, awaited.rename.request, :ok)

  AwaitedHold { rename, server, hold: arrival, .. } = awaited
  @release_passages(rename, :commit)
  @decide(server, ticket, :commit)
  @disk.store.remove_link(rename.request.folder, rename.name)
  @notify(:named(arrival.folder, arrival.name, rename.link))
  @finish(rename.request, :ok)
  @wake_queue(:name(rename.request.folder, rename.name))
}

// Has an overdue rename let go of its names, if it's still under way.
fn Server.expire_request(edit self, request: Request) {
  claim @memory.has_same_line(old @memory)

  for ticket, awaited in @memory.renames {
    if awaited.rename.request == request { return @expire_rename(ticket) }
  }
}

fn Server.expire_rename(edit self, ticket: Ticket, should_search: Bool = true) {
  claim @memory.has_same_line(old @memory)

  // A limit may be too short for any one rename to search, so this one does it for the next.
  if should_search { @effects.push(@memory.renames[ticket].search(ticket)) }
  @abort_rename(@withdraw_hold(ticket), :overdue)
}

fn Server.abort_rename(edit self, rename: Rename, reason: AbortReason) {
  proved require @can_lead(rename)
  claim keeps_names(@disk.store, old @disk.store)
  claim if reason is :refused(outcome) { has_receipt(@disk.store, rename.request, outcome) }

  @release_passages(rename, :abort)
  match reason {
    :refused(outcome) => @finish(rename.request, outcome)
    :out_of_tries => @disk.store.mark_stuck(rename.request)
    :gave_way | :overdue => {}
  }

  @wake_queue(:name(rename.request.folder, rename.name))
}

fn Server.release_passages(edit self, rename: Rename, verdict: Verdict) {
  proved require @can_lead(rename)
  claim every (_, ticket) in rename.held { @verdict(ticket) == verdict }

  for (server, ticket) in rename.held { @decide(server, ticket, verdict) }
}

// Returns the turn of the rename that's taking this name away, if there is one.
fn Server.leaving_turn(self, folder: EntryId, name: Name) -> Turn? {
  claim (result is not none) == @memory.is_leaving(folder, name)

  for _, awaited in @memory.renames {
    rename = awaited.rename
    if rename.request.folder == folder and rename.name == name { return rename.request.turn() }
  }

  none
}
