// Leading an export. A busy server asks its peers for their loads and makes the quietest an offer.
// It freezes the branches that fit the grant, waits for their renames to end, and sends them. They
// stay its own until it commits, so it can give up and thaw them at any time before that.
part of server

// An export has this many reply timeouts after its survey, which bounds the freeze.
const export_tries = 10

// After a freeze that came to nothing, clients get this long before the next.
const rest_after_thaw = 5 * activity.round_length

data Export { ticket: Ticket, stage: Stage, tries_left: Int = export_tries }

type Stage =
  | surveying(Map<ServerId, Load>)
  | offering(ServerId)
  | draining(Handover)
  | sending(Handover)

data Handover {
  receiver: ServerId,
  allowance: Load,
  tops: List<EntryId>,
  frozen: Set<EntryId>,
  since: Time,  // when the freeze began
}

// Returns none if the folder isn't frozen.
fn Server.frozen_since(self, folder: EntryId) -> Time? {
  some(:draining(handover) | :sending(handover)) = @memory.export?.stage else return none
  if handover.frozen.has(folder) { handover.since } else { none }
}

fn Server.is_sending(self, folder: EntryId) -> Bool {
  @memory.export?.stage is some(:sending(handover)) and handover.frozen.has(folder)
}

// A server looks at its load after each fading of its counts, for as long as it's busy or working.
fn Server.watch_load(edit self) {
  if @memory.is_watching { return }
  @memory.is_watching = true
  @set_alarm(activity.round_length - @now % activity.round_length, :review_load)
}

fn Server.review_load(edit self) {
  @memory.is_watching = false
  is_busy = @memory.activity.total() >= balance.busy_load
  if is_busy or @is_working() { @watch_load() }
  if not is_busy or @memory.export is not none or @now < @memory.resting_until { return }

  @query_stranded_issuers()
  ticket = @issue_ticket()
  @memory.export = Export { ticket, stage: :surveying(Map()) }
  for peer in 0..@server_count {
    if peer != @id { @tell(peer, ticket, :survey) }
  }

  @set_alarm(protocol.reply_timeout, :advance_export(ticket))
}

// Returns none if that export is over.
fn Memory.stage_of(self, ticket: Ticket) -> edit Stage? {
  edit export = @export else return none
  if export.ticket == ticket { export.stage } else { none }
}

// Runs after each reply timeout, to go on or to ask again.
fn Server.advance_export(edit self, ticket: Ticket) {
  edit export = @memory.export else return
  if export.ticket != ticket { return }
  if export.tries_left == 0 { return @abort_export() }

  export.tries_left -= 1
  @set_alarm(protocol.reply_timeout, :advance_export(ticket))
  match @memory.open_export().stage {
    :surveying(loads) => {
      receiver =
        balance.choose_receiver(@memory.activity.total(), loads) else return @abort_export()
      @offer(receiver)
    }
    :offering(receiver) => @offer(receiver)
    :draining(handover) => @drain(handover)
    :sending(handover) => @send_parcel(handover)
  }
}

fn Memory.open_export(self) -> edit Export { @export else panic("an export is under way") }

fn Server.on_load(edit self, peer: ServerId, ticket: Ticket, load: Load) {
  if edit @memory.stage_of(ticket) is some(:surveying(loads)) { loads[peer] = load }
}

fn Server.offer(edit self, receiver: ServerId) {
  proved require @memory.sent() is none

  @memory.open_export().stage = :offering(receiver)
  @tell(receiver, @memory.open_export().ticket, :offer(@memory.activity.total()))
}

fn Server.on_grant(edit self, ticket: Ticket, allowance: Load) {
  proved require @has_heard(ticket, :grant(allowance))

  some(:offering(receiver)) = @memory.stage_of(ticket) else return
  tops = balance.choose_branches(@disk.store, @memory.activity, allowance, @held_up_folders())
  if tops.is_empty() { return @abort_export() }
  @drain(Handover { receiver, allowance, tops, frozen: Set(), since: @now })
}

// A rename that ends during the freeze may move a folder into a branch or out of one, so the
// branches are found anew each time, until they're sent.
fn Server.drain(edit self, take handover: Handover) {
  proved require @was_granted(handover)
  proved require @memory.sent() is none

  handover.frozen = Set.of(@disk.store.branches(handover.tops))
  is_renaming = @has_hold(hold => handover.frozen.has(hold.folder))
    or @memory.renames.any((_, awaited) => handover.frozen.has(awaited.rename.request.folder))
  if is_renaming {
    @memory.open_export().stage = :draining(handover)
    return
  }

  // Those renames may also have added load. If so, the lightest branch stays behind.
  if @memory.activity.only(handover.frozen).total() <= handover.allowance {
    @seal(handover)
    @send_parcel(handover)
  } else if handover.tops.size > 1 {
    _ = handover.tops.pop()
    @drain(handover)
  } else {
    @abort_export()
  }
}

// Fixes what the export carries: whole branches as they are now, with no rename in them.
fn Server.seal(edit self, handover: Handover) {
  proved require @was_granted(handover)
  proved require @memory.activity.only(handover.frozen).exact_total() <= handover.allowance
  proved require @memory.sent() is none
  proved require every top in handover.tops { @disk.store.folders.has(top) }
  proved require every id in handover.frozen { @disk.store.folders.has(id) }
  proved require handover.respects_delegations(@disk.store)
  proved require every id: EntryId {
    handover.frozen.has(id) == @disk.store.branches(handover.tops).has(id)
  }

  proved require every ticket: Ticket {
    if @disk.hold(ticket) is some(hold) { not handover.frozen.has(hold.folder) }
  }

  proved require every _, awaited in @memory.renames {
    not handover.frozen.has(awaited.rename.request.folder)
  }

  spec shipment = Shipment {
    receiver: handover.receiver,
    allowance: handover.allowance,
    ids: handover.frozen,
    store: @disk.store,
  }

  edit export = @memory.open_export()
  export.stage = :sending(handover)
  @proposals = proof_only(@proposals.with_entry(export.ticket.number, :shipment(shipment)))
  @notify(:sealed(@memory.open_export().ticket, handover.tops))
}

fn Server.send_parcel(edit self, handover: Handover) {
  proved require identical(@memory.sent(), some(handover))

  parcel = parcels.pack(@disk.store, @memory.activity, handover.frozen, handover.allowance)
    else panic("a frozen folder's count only fades")
  @tell(handover.receiver, @memory.open_export().ticket, :parcel(parcel))
}

fn Server.on_staged(edit self, ticket: Ticket) {
  proved require @has_heard_ready(ticket)
  claim @gives(ticket, old self) or identical(self, old self)
  claim honors_delegations(@disk.store, old @disk.store, @effects)
  claim @works_in_turn(old self, @now)

  // The folders that are given up are those in every copy of the parcel, and haven't changed.
  claim if (old self).verdict(ticket) is none and @verdict(ticket) == :commit {
    @proposal(ticket) is some(:shipment(shipment))
      and shipment.has_left(@disk.store, old @disk.store)
  } else {
    identical(self, old self)
  }

  // Their counts go with them.
  claim every id: EntryId {
    has_left = (old @disk.store).folders.has(id) and not @disk.store.folders.has(id)
    @memory.activity.of(id) == if has_left { 0 } else { (old @memory.activity).of(id) }
  }

  some(:sending(handover)) = @memory.stage_of(ticket) else return
  Handover { receiver, allowance, tops, frozen, .. } = copy handover
  @memory.export = none
  @decide(receiver, ticket, :commit)
  @send_backlog(receiver, ticket, frozen)
  @disk.store.release(frozen, receiver)

  load = @memory.activity.only(frozen).total()
  @memory.activity.forget(frozen)
  @notify(:exported(Transfer { receiver, tops, load, allowance }))
  @wake_queue(:export)
}

fn Server.abort_export(edit self) {
  export = @memory.export.take() else panic("an export is under way")
  match export.stage {
    :surveying(_) => @disk.ledger.decide(export.ticket.number, :abort)
    :offering(receiver) => @decide(receiver, export.ticket, :abort)
    :draining(handover) | :sending(handover) => {
      @decide(handover.receiver, export.ticket, :abort)
      @memory.resting_until = @now + rest_after_thaw
      @notify(:thawed(handover.receiver, handover.tops))
      @wake_queue(:export)
    }
  }
}
