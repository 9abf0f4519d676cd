// The terms in which the claims on Server are written.
part of server

// What a ticket's issuer has asked one peer to promise.
pub type Proposal = hold(ServerId, Hold, old_name: Slot) | shipment(Shipment)

// What an export set out to send: these folders, as they were in this store.
pub data Shipment { receiver: ServerId, allowance: Load, ids: Set<EntryId>, store: Store }

pub spec fn Shipment.is_in(self, parcel: Parcel) -> Bool {
  every id: EntryId {
    if @ids.has(id) {
      parcel.folders.has(id) and identical(parcel.folders.get(id), @store.folders.get(id))
    } else {
      not parcel.folders.has(id)
    }
  }
}

// Says that just these folders have gone from the store, that they went as they were packed, and
// that anyone who asks for them is sent to the receiver.
pub spec fn Shipment.has_left(self, now: Store, was: Store) -> Bool {
  every id: EntryId {
    if @ids.has(id) {
      identical(was.folders.get(id), @store.folders.get(id))
        and not now.folders.has(id)
        and now.forwarding.get(id) == @receiver
    } else {
      identical(now.folders.get(id), was.folders.get(id))
    }
  }
}

// Says that no folder has gained or lost a delegation, and that a delegated one has left only if an
// export's line in the log names it.
pub spec fn honors_delegations(now: Store, was: Store, effects: [Effect]) -> Bool {
  every id, folder in was.folders {
    if now.folders.has(id) {
      now.folders[id].is_delegated == folder.is_delegated
    } else {
      not folder.is_delegated or any effect in effects {
        effect is :notify(:exported(transfer)) and transfer.tops.has(id)
      }
    }
  }
}

spec fn Handover.respects_delegations(self, store: Store) -> Bool {
  every id in @frozen {
    @tops.has(id) or (store.folders.has(id) and not store.folders[id].is_delegated)
  }
}

// The handover that's been sent, and is waiting for its receiver.
spec fn Memory.sent(self) -> Handover? {
  if @export is some(export) and export.stage is :sending(handover) { handover } else { none }
}

spec fn Server.was_granted(self, handover: Handover) -> Bool {
  @memory.export is some(export) and @has_heard(export.ticket, :grant(handover.allowance))
}

spec fn Memory.is_sealed(self, folder: EntryId) -> Bool {
  @sent() is some(handover) and handover.frozen.has(folder)
}

pub spec fn Disk.hold(self, ticket: Ticket) -> Hold? {
  if @promises.pending.get(ticket) is some(:hold(hold)) { hold } else { none }
}

pub spec fn Disk.intake(self, ticket: Ticket) -> Intake? {
  if @promises.pending.get(ticket) is some(:intake(intake)) { intake } else { none }
}

pub spec fn Disk.staged(self, ticket: Ticket) -> Parcel? {
  if @intake(ticket) is some(intake) { intake.parcel } else { none }
}

// A reserved name is free for its entry, and a passage leads to a folder.
spec fn can_keep(store: Store, hold: Hold) -> Bool {
  store.folders.has(hold.folder) and match hold.purpose {
    :arrival(_) => store.link(hold.folder, hold.name) is none
    :passage => store.link(hold.folder, hold.name) is some(link) and link.kind is :folder
  }
}

spec fn Rename.is_from(self, folder: EntryId, name: Name) -> Bool {
  @request.folder == folder and @name == name
}

// The old name stands for the entry that's moving, and no other rename holds it.
spec fn Disk.can_move(self, rename: Rename) -> Bool {
  @store.link(rename.request.folder, rename.name) == rename.link and every ticket: Ticket {
    if @hold(ticket) is some(hold) { not rename.is_from(hold.folder, hold.name) }
  }
}

spec fn Memory.is_leaving(self, folder: EntryId, name: Name) -> Bool {
  any _, awaited in @renames { awaited.rename.is_from(folder, name) }
}

// The operation with this turn is first in the name's queue, or is renaming it.
spec fn Memory.is_contending(self, folder: EntryId, name: Name, turn: Turn) -> Bool {
  (@queues.get(:name(folder, name)) is some(queue)
      and queue.first() is some(first)
      and first.turn() == turn)
    or any _, awaited in @renames {
      awaited.rename.is_from(folder, name) and awaited.rename.request.turn() == turn
    }
}

// Renames go last, and otherwise the older goes first, and then the client with the lower number.
spec fn is_ahead(one: Turn, other: Turn) -> Bool {
  if one.is_rename != other.is_rename { return other.is_rename }
  if one.since != other.since { one.since < other.since } else { one.client < other.client }
}

spec fn Server.has_earlier_rival(self, folder: EntryId, name: Name, turn: Turn) -> Bool {
  any rival: Turn {
    @memory.is_contending(folder, name, rival) and is_ahead(rival, turn)
  }
}

spec fn Server.has_live_rival(self, folder: EntryId, name: Name, turn: Turn) -> Bool {
  any rival: Turn {
    @memory.is_contending(folder, name, rival) and is_ahead(rival, turn) and @is_live(rival)
  }
}

// The claims use this, and not `has_passed`, so that a slip there can't change them too.
spec fn Server.is_late(self, deadline: Deadline) -> Bool { deadline is some(at) and @now >= at }

spec fn Server.is_live(self, turn: Turn) -> Bool {
  not (turn.is_rename and @is_late(turn.deadline))
}

spec fn Server.has_live_front(self, resource: Resource) -> Bool {
  if @memory.queues.get(resource) is some(queue) and queue.first() is some(first) {
    @is_live(first.turn())
  } else {
    true
  }
}

spec fn Memory.waiters(self, resource: Resource) -> [Waiter] {
  if @queues.get(resource) is some(queue) { queue.items() } else { [] }
}

spec fn Server.has_earlier_freeze(self, folder: EntryId, turn: Turn) -> Bool {
  @memory.export?.stage is some(:draining(handover) | :sending(handover))
    and handover.frozen.has(folder)
    and handover.since <= turn.since
}

spec fn Server.has_proposed(self, ticket: Ticket, awaited: AwaitedHold) -> Bool {
  @proposal(ticket) is some(:hold(peer, hold, source))
    and (peer, hold, source) == (awaited.server, awaited.hold, awaited.rename.source())
    and if hold.purpose is :arrival(link) { link == awaited.rename.link }
}

spec fn Rename.is_as_asked(self) -> Bool { @request.action == :rename(@name, @target) }

// Each name on the target path is held in turn, and only the last is reserved.
spec fn AwaitedHold.is_as_asked(self) -> Bool {
  @rename.is_as_asked()
    and @rename.target.get(@rename.held.size) == @hold.name
    and (@hold.purpose is :arrival(_)) == (@rename.held.size == @rename.target.size - 1)
}

// What's true of a rename in the middle of a step, when it's out of `memory.renames`.
spec fn Server.can_lead(self, rename: Rename) -> Bool {
  @disk.can_move(rename)
    and not @memory.is_leaving(rename.request.folder, rename.name)
    and not @memory.is_sealed(rename.request.folder)
    and every (_, ticket) in rename.held { @is_for_passage(ticket) }
}

// No name has come, gone or changed.
pub spec fn keeps_names(now: Store, was: Store) -> Bool {
  every folder: EntryId {
    every name: Name { now.link(folder, name) == was.link(folder, name) }
  }
}

// This name now stands for `link`, and every other is as it was.
pub spec fn sets_one_name(
  now: Store,
  was: Store,
  folder: EntryId,
  name: Name,
  link: Link?,
) -> Bool {
  every id: EntryId {
    every other: Name {
      now.link(id, other) == if id == folder and other == name { link } else { was.link(id, other) }
    }
  }
}

pub spec fn latest_receipt(store: Store, request: Request) -> Receipt? {
  if store.folders.get(request.folder) is some(folder) {
    folder.receipts.get(request.client)
  } else {
    none
  }
}

spec fn has_receipt(store: Store, request: Request, outcome: Outcome) -> Bool {
  latest_receipt(store, request) == Receipt { number: request.number, outcome }
}

// The rename's folder is here, and has no receipt for it or a later request, though its time is up.
spec fn Server.has_lapsed(self, request: Request) -> Bool {
  request.action is :rename(_, _)
    and @is_late(request.deadline)
    and @disk.store.folders.has(request.folder)
    and if latest_receipt(@disk.store, request) is some(receipt) { receipt.number < request.number }
}

pub spec fn Server.has_issued(self, ticket: Ticket) -> Bool {
  ticket.issuer == @id and ticket.number < @disk.ledger.issued
}

pub spec fn Server.proposal(self, ticket: Ticket) -> Proposal? {
  if @has_issued(ticket) { @proposals.get(ticket.number) } else { none }
}

pub spec fn Server.verdict(self, ticket: Ticket) -> Verdict? {
  if @has_issued(ticket) { @disk.ledger.verdict(ticket.number) } else { none }
}

// The server has saved all that it needs to carry out a commit.
pub spec fn Server.is_ready(self, ticket: Ticket) -> Bool {
  @disk.hold(ticket) is not none or @disk.staged(ticket) is not none
}

pub spec fn Server.has_settled(self, ticket: Ticket) -> Bool { @disk.promises.settled.has(ticket) }

pub data Letter { ticket: Ticket, message: Message }

pub spec fn Server.has_heard(self, ticket: Ticket, message: Message) -> Bool {
  any letter in @heard {
    letter.ticket == ticket and identical(letter.message, message)
  }
}

pub spec fn Server.has_heard_ready(self, ticket: Ticket) -> Bool {
  @has_heard(ticket, :hold_answer(:reserved)) or @has_heard(ticket, :staged)
}

pub spec fn Server.was_asked(self, ticket: Ticket) -> Bool {
  any letter in @heard {
    letter.ticket == ticket and letter.message is :hold(_) | :parcel(_)
  }
}

// The server has the folder, or has ever been sent it.
pub spec fn Server.may_own(self, folder: EntryId) -> Bool {
  @disk.store.folders.has(folder) or any letter in @heard {
    letter.message is :parcel(parcel) and parcel.folders.has(folder)
  }
}

// What a message tells its receiver about the sender. Once true it stays true, so it doesn't matter
// how late or how often the message arrives.
pub spec fn Server.stands_by(self, to: ServerId, ticket: Ticket, message: Message) -> Bool {
  match message {
    :hold(hold) =>
      @proposal(ticket) is some(:hold(asked, terms, _)) and asked == to and terms == hold
    :parcel(parcel) => {
      @proposal(ticket) is some(:shipment(shipment))
        and shipment.receiver == to
        and shipment.is_in(parcel)
    }
    :hold_answer(:reserved | :leads_to(_)) | :staged =>
      @was_asked(ticket) and (@is_ready(ticket) or @has_settled(ticket))
    :hold_answer(:refused(outcome)) => outcome is not :ok
    :grant(allowance) => {
      (@disk.intake(ticket) is some(intake) and intake.allowance == allowance)
        or @has_settled(ticket)
    }
    :verdict(verdict) => @verdict(ticket) == verdict
    :hold_answer(:moved(_) | :busy)
      | :queued
      | :owns(_)
      | :survey
      | :load(_)
      | :offer(_)
      | :backlog(_)
      | :query => true
  }
}

// Nothing that was proposed, decided or settled is taken back, and a promise lasts until it's
// settled.
pub spec fn Server.keeps_its_word(self, was: Server) -> Bool {
  @id == was.id
    and @disk.next_serial >= was.disk.next_serial
    and @disk.ledger.issued >= was.disk.ledger.issued
    and (every ticket: Ticket {
      if was.proposal(ticket) is not none { identical(@proposal(ticket), was.proposal(ticket)) }
    })
    and (every ticket: Ticket {
      if was.verdict(ticket) is some(verdict) { @verdict(ticket) == verdict }
    })
    and (every ticket: Ticket {
      if was.was_asked(ticket) { @was_asked(ticket) }
    })
    and (every ticket: Ticket {
      if was.has_settled(ticket) { @has_settled(ticket) }
    })
    and every ticket: Ticket {
      @has_settled(ticket) or @disk.keeps_promise(ticket, was.disk)
    }
}

spec fn Disk.keeps_promise(self, ticket: Ticket, was: Disk) -> Bool {
  match was.promises.pending.get(ticket) {
    none => true
    some(:hold(hold)) => @hold(ticket) == hold
    some(:intake(before)) => {
      @intake(ticket) is some(now)
        and now.allowance == before.allowance
        and (before.parcel is none or now.parcel is not none)
    }
  }
}

spec fn Memory.in_hand(self) -> Work? {
  if @line is some(line) { line.in_hand } else { none }
}

spec fn Memory.is_in_line(self, request: Request) -> Bool {
  @line is some(line) and line.has(request)
}

spec fn Memory.has_same_line(self, was: Memory) -> Bool {
  every request: Request { @is_in_line(request) == was.is_in_line(request) }
}

spec fn Memory.has_worked(self, request: Request) -> Bool {
  @line is some(line) and line.worked.has(request)
}

// The request costs nothing more: work is free, or is done, or the request is a repeat.
spec fn Server.is_paid(self, request: Request) -> Bool {
  @memory.line is none
    or @memory.has_worked(request)
    or (latest_receipt(@disk.store, request) is some(receipt) and request.number <= receipt.number)
}

// Operations may have joined the line, but none has left it or been interrupted.
spec fn Server.only_joins(self, was: Server) -> Bool {
  (@memory.in_hand() == was.memory.in_hand()
      or (was.memory.in_hand() is none and @memory.in_hand()?.began == @now))
    and (every request: Request {
      if was.memory.is_in_line(request) { @memory.is_in_line(request) }
    })
    and every request: Request {
      if @memory.has_worked(request) { was.memory.has_worked(request) }
    }
}

// The request is in hand, and has been for its full cost.
spec fn Memory.is_due(self, request: Request, now: Time) -> Bool {
  @line is some(line)
    and line.in_hand is some(work)
    and work.request == request
    and now >= work.began + line.cost
}

spec fn Server.may_drop(self, request: Request, was: Server, now: Time) -> Bool {
  was.memory.is_due(request, now) or not @disk.store.folders.has(request.folder)
}

// What a step may do to the line, short of a crash. Work is never backdated, and is done only when
// it's due. An operation stays in hand, and in line, until then or until its folder leaves.
pub spec fn Server.works_in_turn(self, was: Server, now: Time) -> Bool {
  (if @memory.in_hand() is some(work) {
    was.memory.in_hand() == work or work.began == now
  } else {
    true
  })
    and (if was.memory.in_hand() is some(earlier) {
      @memory.in_hand() == earlier or @may_drop(earlier.request, was, now)
    } else {
      true
    })
    and (every request: Request {
      if was.memory.is_in_line(request) {
        @memory.is_in_line(request) or @may_drop(request, was, now)
      }
    })
    and every request: Request {
      if @memory.has_worked(request) {
        was.memory.has_worked(request) or was.memory.is_due(request, now)
      }
    }
}
