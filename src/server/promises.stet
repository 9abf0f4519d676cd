// Taking part in a change that another server decides: making a promise, and then keeping it.
part of server

pub type Promise = hold(Hold) | intake(Intake)

fn Server.consider_hold(edit self, ticket: Ticket, hold: Hold) {
  proved require @has_heard(ticket, :hold(hold))

  if @disk.promises.settled.has(ticket) { return }

  if not @disk.store.folders.has(hold.folder) {
    // If the folder is staged, the hold gets no answer until that export's verdict.
    server = @next_stop(hold.folder) else return @query_stranded_imports(hold.folder)
    return @tell(ticket.issuer, ticket, :hold_answer(:moved(server)))
  }

  if not @disk.promises.pending.has(ticket) {
    if hold.turn.is_over(@now) { return }

    @drop_overdue(:name(hold.folder, hold.name))
    if @obstacle(hold) is some(answer) {
      if answer is :busy { @query_stranded_hold(:name(hold.folder, hold.name)) }
      return @tell(ticket.issuer, ticket, :hold_answer(answer))
    }

    if @queue_for(hold) is some(resource) {
      // A wait for a verdict is left to time out, since that server may be down.
      if resource is :export or @leaving_turn(hold.folder, hold.name) is not none {
        @tell(ticket.issuer, ticket, :queued)
      }

      return @enqueue(resource, :hold(ticket, hold))
    }

    @promise(ticket, :hold(hold))
  }

  :hold(saved) = @disk.promises.pending[ticket] else panic("a hold's ticket is for nothing else")
  answer: HoldAnswer = match saved.purpose {
    :passage => :leads_to(@disk.store.folders[saved.folder].links[saved.name].id)
    :arrival(_) => :reserved
  }

  @tell(ticket.issuer, ticket, :hold_answer(answer))
}

// Returns the reason why the hold can't be given, if there is one.
fn Server.obstacle(self, hold: Hold) -> HoldAnswer? {
  proved require @has_live_front(:name(hold.folder, hold.name))

  // A rename is told to start again only for an earlier freeze, or an earlier turn that isn't over.
  claim if result == :busy {
    @has_live_rival(hold.folder, hold.name, hold.turn)
      or @has_earlier_freeze(hold.folder, hold.turn)
  }

  if @frozen_since(hold.folder) is some(since) and since <= hold.turn.since { return :busy }

  link = @disk.store.folders[hold.folder].links.get(hold.name)
  if hold.purpose is :arrival(_) { return link.map(_ => HoldAnswer.refused(:exists)) }

  if link is none and @is_arriving(hold.folder, hold.name) { return none }  // It may exist soon.
  passage = link else return :refused(:missing)
  if passage.kind is :file { return :refused(:not_folder) }

  // A rename gives way to an earlier one, and waits only for a later one. So no two wait for each
  // other.
  gives_way = @is_behind(:name(hold.folder, hold.name), hold.turn)
    or (@leaving_turn(hold.folder, hold.name) is some(turn)
      and turn.is_before(hold.turn)
      and not turn.is_over(@now))
  if gives_way { :busy } else { none }
}

// Returns what a hold that has no obstacle must still wait for.
fn Server.queue_for(self, hold: Hold) -> Resource? {
  if @is_sending(hold.folder) { return :export }

  // Stuck renames could take turns at holding the folder for the whole freeze.
  if hold.is_stuck and @frozen_since(hold.folder) is not none { return :export }

  name = Resource.name(hold.folder, hold.name)
  is_in_use =
    @is_arriving(hold.folder, hold.name) or @leaving_turn(hold.folder, hold.name) is not none
  if is_in_use or @is_behind(name, hold.turn) { return name }

  listing = Resource.listing(hold.folder)
  if hold.purpose is :arrival(_) and @is_behind(listing, hold.turn) { listing } else { none }
}

fn Server.promise(edit self, ticket: Ticket, take promise: Promise) {
  require not @disk.promises.pending.has(ticket)
  proved require if promise is :intake(intake) { intake.parcel is none }
  proved require if promise is :hold(hold) {
    @has_heard(ticket, :hold(hold))
      and can_keep(@disk.store, hold)
      and not @is_arriving(hold.folder, hold.name)
      and not @memory.is_leaving(hold.folder, hold.name)
      and not @memory.is_sealed(hold.folder)
  }

  // No rename gets a name ahead of an earlier operation that's waiting for it, or past its
  // deadline.
  proved require if promise is :hold(hold) {
    not @has_earlier_rival(hold.folder, hold.name, hold.turn) and @is_live(hold.turn)
  }

  @disk.promises.put(ticket, promise)
  @set_alarm(protocol.retry_delay(0), :query(ticket, @now))
}

fn Server.settle(edit self, ticket: Ticket, verdict: Verdict) {
  proved require @has_heard(ticket, :verdict(verdict))
  claim if verdict is :commit { @takes(ticket, old self) }
  claim every other: Ticket {
    @has_settled(other) == (other == ticket or (old self).has_settled(other))
  }

  // A commit does just what was promised, and an abort does nothing.
  claim if verdict is :commit
      and (old @disk).hold(ticket) is some(hold)
      and hold.purpose is :arrival(link) {
    sets_one_name(@disk.store, old @disk.store, hold.folder, hold.name, link)
  } else if verdict is :commit and (old @disk).staged(ticket) is some(parcel) {
    @disk.store.has_adopted(parcel.folders, old @disk.store)
  } else {
    identical(@disk.store, old @disk.store)
  }

  // An export adds no more load than was granted under its own ticket.
  claim if (old @disk).intake(ticket) is some(intake) {
    @memory.activity.exact_total() <= (old @memory.activity).exact_total() + intake.allowance
  }

  promise = @disk.promises.settle(ticket) else return

  // A prompt verdict on a stranded promise is a sign that an outage is over.
  if @memory.stranded.swap_remove(ticket) is some(asked) and @is_recent(asked) {
    @query_all_stranded()
  }

  if promise is :hold(ended) {
    @wake_queue(:listing(ended.folder))
    @wake_queue(:name(ended.folder, ended.name))
    if verdict is :abort and ended.purpose is :arrival(_) {
      @query_queued_holds(:name(ended.folder, ended.name))
    }
  }

  if verdict is :abort { return }
  match take promise {
    :hold(hold) => if hold.purpose is :arrival(link) {
      @disk.store.add_link(hold.folder, hold.name, link)
      @count_operation(hold.folder)
    }
    :intake(intake) => {
      @unpack(intake)
      @notify(:imported(ticket))
      if @memory.backlogs.swap_remove(ticket) is some(requests) { @on_backlog(ticket, requests) }
    }
  }
}

fn Server.has_hold(self, matches: fn(Hold) -> Bool) -> Bool {
  @disk.promises.pending.any((_, promise) => promise is :hold(hold) and matches(hold))
}

// Says whether a rename has reserved this name.
fn Server.is_arriving(self, folder: EntryId, name: Str) -> Bool {
  @has_hold(hold => hold.blocks_any_use(folder, name))
}
