// Answering clients.
part of server

// Decides what to do with a request, in this order:
// - Only the folder's owner has its receipts, so any other server sends the client on.
// - The receipt comes before the deadline, since a rename that committed in time is `ok` however
//   late its client asks. It comes before the line too, so that a repeat costs no work.
// - The deadline comes before the line and any other wait, since that client is due its answer.
// - The line comes before the waits in `carry_out`, so even a frozen folder's operations join it.
//
// A request that has to wait gets no reply for now. It comes here again when its work ends, when
// its queue calls it, or when its client repeats it.
fn Server.serve(edit self, request: Request) {
  // A request that has been answered, or overtaken by its client's next, isn't carried out again.
  claim if latest_receipt(old @disk.store, request) is some(receipt)
      and request.number <= receipt.number {
    keeps_names(@disk.store, old @disk.store) and identical(@memory.renames, old @memory.renames)
  }

  // A copy of a request that's in line, worked on or answered takes no place, and nor does a
  // lookup or a rename that's past its deadline.
  claim if (old @memory).is_in_line(request)
      or (old self).is_paid(request)
      or (request.action is :rename(_, _) and @is_late(request.deadline))
      or request.action is :look_up(_) {
    @memory.has_same_line(old @memory)
  } else {
    @memory.is_in_line(request) == @disk.store.folders.has(request.folder)
  }

  if not @disk.store.folders.has(request.folder) {
    // If the folder is staged, the request gets no answer until that export's verdict.
    server = @next_stop(request.folder) else return @query_stranded_imports(request.folder)
    return @reply(request, :moved(server))
  }

  match @disk.store.standing(request) {
    // Nobody is waiting for this one.
    :overtaken => {}

    // A list changes nothing, so a repeat of one just reads the folder again.
    :answered(_) if request.action is :list => @carry_out(request)
    :answered(outcome) => @reply(request, :done(outcome))
    :unanswered if request.turn().is_over(@now) => {
      @turn_away(request)
      @expire_request(request)
    }
    :unanswered if @needs_work(request) => @join_line(request)
    :unanswered => @carry_out(request)
  }
}

// Does what the request asks, unless a freeze or a rename is in its way.
fn Server.carry_out(edit self, request: Request) {
  proved require @disk.store.folders.has(request.folder)
  proved require match request.action {
    :look_up(_) => true
    :list => @is_paid(request)
    :create(_, _) | :rename(_, _) => @memory.line is none or @memory.has_worked(request)
  }

  // A freeze has no queue for requests, since the folder may leave. A lookup changes nothing, so it
  // can go on.
  if @frozen_since(request.folder) is not none and request.action is not :look_up(_) { return }

  // A rename goes behind those that are queued for its name, but not behind one that has timed out.
  if request.action is :rename(name, _) { @drop_overdue(:name(request.folder, name)) }
  if @awaited_by(request) is some(resource) { return @enqueue(resource, :request(request)) }

  match request.action {
    :look_up(name) => @look_up(request, name)
    :create(name, kind) => @create(request, name, kind)
    :list => @list(request)
    :rename(name, target) => @begin_rename(request, name, target)
  }
}

// The rename has no receipt, so it didn't commit in time, and now it never will. Its client is
// waiting to hear just that, so the answer waits for neither the line nor a freeze.
fn Server.turn_away(edit self, request: Request) {
  proved require @has_lapsed(request)
  claim keeps_names(@disk.store, old @disk.store)

  if @needs_work(request) or @frozen_since(request.folder) is not none {
    @reply(request, :done(:timed_out))
  } else {
    @finish(request, :timed_out)
  }
}

// Returns what the request has to wait for, if a rename is in its way.
fn Server.awaited_by(self, request: Request) -> Resource? {
  folder = request.folder
  match request.action {
    :look_up(name) | :create(name, _) => if @is_arriving(folder, name) {
      return :name(folder, name)
    }
    :list => if @has_hold(hold => hold.blocks_listing(folder)) { return :listing(folder) }
    :rename(name, _) => {
      is_in_use = @leaving_turn(folder, name) is not none
        or @has_hold(hold => hold.blocks_rename(folder, name))
      if is_in_use or @is_behind(:name(folder, name), request.turn()) { return :name(folder, name) }
    }
  }

  none
}

fn Server.look_up(edit self, request: Request, name: Name) {
  proved require request.action == :look_up(name)

  link = @disk.store.folders[request.folder].links.get(name)
  @reply(request, if link is some(found) { :found(found) } else { :done(:missing) })
}

fn Server.create(edit self, request: Request, name: Name, kind: Kind) {
  proved require not @memory.is_sealed(request.folder) and not @is_arriving(request.folder, name)
  proved require @memory.line is none or @memory.has_worked(request)
  claim if (old @disk.store).link(request.folder, name) is none {
    link = Link { id: EntryId { birthplace: @id, serial: old @disk.next_serial }, kind }
    sets_one_name(@disk.store, old @disk.store, request.folder, name, link)
      and (kind is :file
        or (@disk.store.folders.get(link.id) is some(made) and not made.is_delegated))
      and has_receipt(@disk.store, request, :ok)
  } else {
    keeps_names(@disk.store, old @disk.store) and has_receipt(@disk.store, request, :exists)
  }

  if @disk.store.folders[request.folder].links.has(name) { return @finish(request, :exists) }

  id = EntryId { birthplace: @id, serial: @disk.next_serial }
  @disk.next_serial += 1
  @disk.store.add_link(request.folder, name, Link { id, kind })
  if kind is :folder { @disk.store.adopt(id, Folder {}) }
  @notify(:named(request.folder, name, Link { id, kind }))
  @finish(request, :ok)
}

fn Server.list(edit self, request: Request) {
  proved require @is_paid(request)
  proved require not @memory.is_sealed(request.folder)

  @record(request, :ok)
  if not @has_listings { return @reply(request, :listing([])) }

  links = @disk.store.folders[request.folder].links
  @reply(request, :listing(links.map((name, link) => (name, link.kind))))
}

// A refusal gets a receipt too, or a late repeat could succeed after the client was told no.
fn Server.finish(edit self, request: Request, outcome: Outcome) {
  proved require not @memory.is_sealed(request.folder)
  claim has_receipt(@disk.store, request, outcome)

  @record(request, outcome)
  @reply(request, :done(outcome))
}

// Saves a receipt, and counts the operation unless it's a repeat.
fn Server.record(edit self, request: Request, outcome: Outcome) {
  proved require not @memory.is_sealed(request.folder)

  if @disk.store.standing(request) is not :answered(_) { @count_operation(request.folder) }
  @disk.store.add_receipt(request, outcome)
  if edit @memory.line is some(line) { line.forget(request) }
}

fn Server.count_operation(edit self, folder: EntryId) {
  @memory.activity.count_operation(folder)
  @watch_load()
}

fn Server.reply(edit self, request: Request, take answer: Answer) {
  // A client is told only what's on the disk, or follows from the disk and the clock, so that no
  // repeat or crash can make it untrue.
  proved require if answer is :done(outcome) and request.action is not :look_up(_) {
    has_receipt(@disk.store, request, outcome) or (outcome is :timed_out and @has_lapsed(request))
  }

  @effects.push(:send(:reply(@id, request.client, Reply { number: request.number, answer })))
}
