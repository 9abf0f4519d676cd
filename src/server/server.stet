// The rules that each server follows. A server sees only its own state and what's delivered to it,
// and acts by leaving effects for the world to carry out.
part requests, work, promises, queries, renames, queues, exports, imports, rules, assets

import ../activity { Activity, Load }
import ../agreement { Ledger, Promises, Ticket, Verdict }
import ../balance
import ../line { Cost, Line, Work }
import ../names { EntryId, EntryPath, Kind, Link, Name, ServerId }
import ../parcels { Intake, Parcel }
import ../protocol {
  Answer, Broadcast, Deadline, Hold, HoldAnswer, Message, Outcome, Packet, Purpose, Reply, Request,
  Time, Turn,
}
import ../store { Folder, Receipt, Store }

pub type Input =
  | request(Request)
  | message(from: ServerId, Ticket, Message)
  | broadcast(Broadcast)
  | alarm(Alarm)
  | restart

pub type Effect = send(Packet) | set_alarm(Time, Alarm) | notify(Notice)

// What a server reports, for the log and for the tests' models.
pub type Notice =
  | named(folder: EntryId, Name, Link)   // an entry was created or renamed
  | sealed(Ticket, tops: List<EntryId>)  // an export's folders were fixed
  | exported(Transfer)
  | imported(Ticket)
  | thawed(receiver: ServerId, tops: List<EntryId>)
  | joined(Request, length: Int)  // an operation made the line this long
  | worked(Request)

pub data Transfer { receiver: ServerId, tops: List<EntryId>, load: Load, allowance: Load }

// A crash cancels a server's alarms.
pub type Alarm =
  | query(Ticket, since: Time)
  | ask_for_hold(Ticket)
  | call_next(Resource)
  | finish_work
  | review_load
  | advance_export(Ticket)

// What survives a crash. A step's changes are saved together, before any of its packets leave.
pub data Disk {
  store: Store,
  next_serial: Int,
  ledger: Ledger = Ledger.new(),
  promises: Promises<Promise> = Promises.new(),
}

// What a crash loses.
data Memory {
  line: Line?,  // none if servers take no time
  activity: Activity = Activity.new(),
  renames: Map<Ticket, AwaitedHold> = Map(),
  queues: Map<Resource, Deque<Waiter>> = Map(),  // each is in order of turns, and none is empty
  backlogs: Map<Ticket, List<Request>> = Map(),  // these came ahead of their exports' verdicts
  export: Export? = none,
  is_watching: Bool = false,  // whether the alarm to review the load is set
  resting_until: Time = 0,

  // The promises whose verdicts are long in coming, and when each was last asked about. See
  // queries.stet.
  stranded: Map<Ticket, Time> = Map(),

  // Where other servers' folders were last heard to be.
  hints: Map<EntryId, ServerId> = Map(),
}

fn Memory.new(cost: Cost?) -> Memory { Memory { line: cost.map(each => Line.new(each)) } }

pub type Server {
  pub readonly id: ServerId,
  server_count: Size,
  root: EntryId,
  has_listings: Bool,  // if not, a list is answered as if its folder were empty
  pub readonly disk: Disk,
  memory: Memory,
  now: Time = 0,
  effects: List<Effect> = [],

  // Every hold and export that it has ever sent, by its ticket's number.
  pub readonly proposals: ProofOnly<SpecMap<Int, Proposal>> = proof_only(SpecMap<Int, Proposal>()),

  // Every message that it has ever had from a peer.
  pub readonly heard: ProofOnly<List<Letter>> = proof_only([]),
}
  // Once an export is sent, its folders stay exactly as they were packed.
  claim if @memory.export is some(export) {
    @has_issued(export.ticket)
      and @verdict(export.ticket) is none
      and if export.stage is :sending(handover) {
        @proposals.get(export.ticket.number) is some(:shipment(shipment))
          and shipment.receiver == handover.receiver
          and shipment.allowance == handover.allowance
          and identical(shipment.ids, handover.frozen)
          and handover.respects_delegations(shipment.store)
          and every id in handover.frozen {
            @disk.store.folders.has(id)
              and identical(@disk.store.folders.get(id), shipment.store.folders.get(id))
          }
      } else {
        not @proposals.has(export.ticket.number)
      }
  }
  claim every number: Int {
    if @proposals.has(number) { number < @disk.ledger.issued }
  }

  // No rename has any part in them, so none can change them when it ends.
  claim every ticket: Ticket {
    if @disk.hold(ticket) is some(hold) { not @memory.is_sealed(hold.folder) }
  }
  claim every _, awaited in @memory.renames { not @memory.is_sealed(awaited.rename.request.folder) }

  // An export's allowance is one that was granted under its ticket.
  claim if @memory.export?.stage is some(:draining(handover) | :sending(handover)) {
    @was_granted(handover)
  }

  // A hold can always be kept, and a reserved name is held for nobody else.
  claim every ticket: Ticket {
    if @disk.hold(ticket) is some(hold) { can_keep(@disk.store, hold) }
  }
  claim every a: Ticket {
    every b: Ticket {
      if @disk.hold(a) is some(one)
          and @disk.hold(b) is some(other)
          and one.purpose is :arrival(_) {
        a == b or one.folder != other.folder or one.name != other.name
      }
    }
  }

  // A rename has its old name to itself, and reserves the new one for the entry that has the old.
  claim every ticket, awaited in @memory.renames {
    @disk.can_move(awaited.rename)
      and @has_proposed(ticket, awaited)
      and every (_, earlier) in awaited.rename.held { @is_for_passage(earlier) }
  }
  claim every _, awaited in @memory.renames { awaited.is_as_asked() }
  claim every a, one in @memory.renames {
    every b, other in @memory.renames {
      a == b or not one.rename.is_from(other.rename.request.folder, other.rename.name)
    }
  }

  // A server promises only what it was asked to, settles only on a verdict, and gives nothing away
  // until it has heard that the peer is ready.
  claim every ticket: Ticket {
    if @disk.hold(ticket) is some(hold) { @has_heard(ticket, :hold(hold)) }
  }
  claim every ticket: Ticket {
    if @disk.staged(ticket) is some(parcel) { @has_heard(ticket, :parcel(parcel)) }
  }
  claim every ticket: Ticket {
    if @has_settled(ticket) {
      @has_heard(ticket, :verdict(:commit)) or @has_heard(ticket, :verdict(:abort))
    }
  }
  claim every ticket: Ticket {
    if @has_given(ticket) { @has_heard_ready(ticket) }
  }
  claim every _, queue in @memory.queues {
    every waiter in queue.items() {
      if waiter is :hold(ticket, hold) { @has_heard(ticket, :hold(hold)) }
    }
  }

  // What a server tells its peers of its proposals, promises and verdicts is true, and stays true
  // through any step or crash.
  claim every effect in @effects {
    if effect is :send(:peer(from, to, ticket, message)) {
      from == @id and @stands_by(to, ticket, message)
    }
  }
  claim every method { @keeps_its_word(old self) }

  // It has no operation for a folder that has left, so an export leaves none behind.
  claim every request: Request {
    if @memory.is_in_line(request) or @memory.has_worked(request) {
      @disk.store.folders.has(request.folder)
    }
  }

  // Only the end of its work, a crash or an export takes an operation out of line.
  claim every method { @memory.line?.cost == (old @memory).line?.cost }
  claim every method except [step, ring, finish_work, restart, receive, on_staged, send_backlog] {
    @only_joins(old self)
  }

  // Only a commit moves a folder or a name.
  claim every method except [
    step,
    receive,
    on_hold_answer,
    commit_rename,
    on_staged,
    settle,
    unpack,
  ] { @only_creates(old self) }
  claim every method except [step, receive, on_hold_answer, commit_rename, on_staged, decide] {
    @gives_nothing(old self)
  }
  claim every method except [step, receive, on_staged] {
    @disk.store.keeps_delegations(old @disk.store)
  }
  claim every method except [step, receive] { identical(@heard, old @heard) }
  claim every method except [step, receive, settle] {
    identical(@disk.promises.settled, old @disk.promises.settled)
  }

// No entry in any server's first store may have a serial of `next_serial` or more.
pub fn Server.new(
  id: ServerId,
  server_count: Size,
  root: EntryId,
  take store: Store,
  next_serial: Int,
  cost: Cost? = none,
  has_listings: Bool = true,
) -> Server {
  Server {
    id,
    server_count,
    root,
    has_listings,
    disk: Disk { store, next_serial },
    memory: Memory.new(cost),
  }
}

fn Server.take_effects(edit self) -> List<Effect> { replace(edit @effects, []) }

// Says whether the server has no part in any change that's under way.
pub fn Server.is_idle(self) -> Bool {
  @disk.promises.pending.is_empty()
    and @memory.renames.is_empty()
    and @memory.queues.is_empty()
    and @memory.export is none
    and not @is_working()
}

pub fn Server.step(edit self, now: Time, take input: Input) -> List<Effect> {
  claim @follows(old self, old input)
  claim honors_delegations(@disk.store, old @disk.store, result)
  claim every effect in result {
    if effect is :send(:peer(_, to, ticket, message)) { @stands_by(to, ticket, message) }
  }

  claim (old input) is :restart or @works_in_turn(old self, now)

  // A server that neither has the folder nor has staged it does nothing at all about a broadcast.
  claim if (old input) is :broadcast(broadcast) and (old self).ignores(broadcast) {
    identical(self, old self) and result.is_empty()
  }

  if input is :broadcast(broadcast) and @ignores(broadcast) { return [] }

  is_new_round = now / activity.round_length > @now / activity.round_length
  @now = now
  @memory.activity.fade_until(now)
  if is_new_round { @count_line() }

  match take input {
    :request(request) | :broadcast(:request(request)) => @serve(request)
    :broadcast(:search(ticket, folder, asked)) => @answer_search(ticket, folder, asked)
    :message(from, ticket, message) => @receive(from, ticket, message)
    :alarm(alarm) => @ring(alarm)
    :restart => @restart()
  }

  @take_effects()
}

pub fn Server.ignores(self, broadcast: Broadcast) -> Bool {
  claim result or @may_own(broadcast.folder())

  not @disk.store.folders.has(broadcast.folder()) and not @has_staged(broadcast.folder())
}

pub fn Server.activity(self) -> read Activity { @memory.activity }

fn Server.receive(edit self, from: ServerId, ticket: Ticket, take message: Message) {
  claim @follows(old self, :message(from, ticket, old message))
  claim honors_delegations(@disk.store, old @disk.store, @effects)
  claim @works_in_turn(old self, @now)

  // An export adds no load before its verdict.
  claim if (old message) is :offer(_) | :parcel(_) {
    identical(@memory.activity, old @memory.activity)
  }

  @heard = proof_only(@heard + [Letter { ticket, message }])
  match take message {
    :hold(hold) => @consider_hold(ticket, hold)
    :hold_answer(answer) => @on_hold_answer(ticket, answer)
    :queued => @on_queued(ticket)
    :owns(folder) => @on_owner_found(folder, from)
    :survey => @tell(from, ticket, :load(@expected_load()))
    :load(load) => @on_load(from, ticket, load)
    :offer(sender_load) => @consider_offer(ticket, sender_load)
    :grant(allowance) => @on_grant(ticket, allowance)
    :parcel(parcel) => @stage(ticket, parcel)
    :staged => @on_staged(ticket)
    :query => @answer_query(from, ticket)
    :verdict(verdict) => @settle(ticket, verdict)
    :backlog(requests) => @on_backlog(ticket, requests)
  }
}

fn Server.ring(edit self, alarm: Alarm) {
  claim @works_in_turn(old self, @now)

  match alarm {
    :query(ticket, since) => @keep_querying(ticket, since)
    :ask_for_hold(ticket) => @ask_for_hold(ticket)
    :call_next(resource) => @call_next(resource)
    :finish_work => @finish_work()
    :review_load => @review_load()
    :advance_export(ticket) => @advance_export(ticket)
  }
}

// Starts again after a crash, from the disk alone.
fn Server.restart(edit self) {
  @memory = Memory.new(@memory.line?.cost)
  @disk.ledger.abort_open()
  for ticket in @disk.promises.pending.keys() {
    @memory.stranded[ticket] = @now  // It may have waited for any length of time.
    @keep_querying(ticket, @now)
  }
}

fn Server.issue_ticket(edit self) -> Ticket { Ticket { issuer: @id, number: @disk.ledger.issue() } }

fn Server.decide(edit self, peer: ServerId, ticket: Ticket, verdict: Verdict) {
  require ticket.issuer == @id
  proved require @memory.export?.ticket != ticket
  proved require verdict is :abort or @is_for_passage(ticket) or @has_heard_ready(ticket)

  @disk.ledger.decide(ticket.number, verdict)
  @tell(peer, ticket, :verdict(verdict))
}

fn Server.answer_query(edit self, peer: ServerId, ticket: Ticket) {
  require ticket.issuer == @id and ticket.number < @disk.ledger.issued

  if @disk.ledger.verdict(ticket.number) is some(verdict) { @tell(peer, ticket, :verdict(verdict)) }
}

fn Server.tell(edit self, to: ServerId, ticket: Ticket, take message: Message) {
  proved require @stands_by(to, ticket, message)

  // A parcel can't hide load from its receiver.
  proved require if message is :parcel(parcel) {
    every id, _ in parcel.folders { parcel.activity.of(id) == @memory.activity.of(id) }
  }

  @effects.push(:send(:peer(@id, to, ticket, message)))
}

fn Server.notify(edit self, take notice: Notice) { @effects.push(:notify(notice)) }

fn Server.set_alarm(edit self, delay: Time, alarm: Alarm) {
  @effects.push(:set_alarm(@now + delay, alarm))
}
