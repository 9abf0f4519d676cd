// The rules that each client follows. It does one operation at a time: it looks up each name on the
// path, and then asks the last folder's owner to act.
//
// With a timeout it gives up at the deadline, unless it has sent a rename. That may have committed,
// and any answer but `ok` promises the old name. So the client goes on asking until it knows.
import random
import ./names { EntryId, Kind, Name, ServerId }
import ./protocol { ClientId, Outcome, Reply, Request, Time, Timeout, has_passed }
import ./workload { Job, Operation }

// `listing` is empty unless the operation is a list, in a run that has listings.
pub data Completion {
  client: ClientId,
  operation: Operation,
  outcome: Outcome,
  listing: List<(Name, Kind)>,
  wait: Time,
}

pub type Effect =
  | send(to: ServerId, Request)
  | broadcast(Request)
  | wake_at(Time)
  | completed(Completion)

// The request that's waiting for an answer. `depth` names of the path lead to its folder.
data Pending { request: Request, depth: Size }

fn Pending.gives_up(self, now: Time) -> Bool {
  @request.action is not :rename(_, _) and has_passed(@request.deadline, now)
}

pub type Client {
  id: ClientId,
  root: EntryId,
  jobs: Deque<Job>,
  rng: random.Rng,
  timeout: Timeout?,
  hints: Map<EntryId, ServerId> = Map(),  // where folders were last heard to be

  // The folders where it gave up. A limit may be too short for any one request to be broadcast.
  silent: Set<EntryId> = Set(),
  pending: Pending? = none,
  began: Time = 0,  // when it began its present operation
  last_number: Int = 0,
  alarm: Time = 0,
  effects: List<Effect> = [],
}
  // An answer uses up one operation, and nothing else does.
  claim every method except [take_effects] { @operations() == (old self).operations() }

  // No number is used twice, so a reply fits only the request that it was for.
  claim every method {
    @last_number >= old @last_number
      and if @pending is some(now) {
        now.request == (old @pending)?.request or now.request.number > old @last_number
      }
  }
  claim if @pending is some(pending) { pending.request.number == @last_number }

  // One limit covers all of an operation's requests.
  claim if @pending is some(pending) {
    pending.request.deadline == if @timeout is some(limit) { some(@began + limit) } else { none }
  }

  // Nothing times out early, or without a limit.
  claim every effect in @effects {
    if effect is :completed(done) and done.outcome is :timed_out {
      @timeout is some(limit) and done.wait >= limit
    }
  }

// Those that are answered in `effects`, and those that are still to be.
spec fn Client.operations(self) -> Int {
  @effects.count(effect => effect is :completed(_)) + @jobs.items().sum(job => job.times)
}

// The first thing that it has done since then is to give this answer.
spec fn Client.has_answered(self, outcome: Outcome, was: Client) -> Bool {
  @effects.get(was.effects.size) is some(:completed(done)) and done.outcome == outcome
}

spec fn Client.awaits_rename(self) -> Bool { @pending?.request.action is some(:rename(_, _)) }

spec fn Client.is_out_of_time(self, now: Time) -> Bool {
  @pending is not none and @timeout is some(limit) and now - @began >= limit
}

// Wake a new client at time 0.
pub fn Client.new(
  id: ClientId,
  root: EntryId,
  jobs: [Job],
  seed: Int,
  timeout: Timeout? = none,
) -> Client {
  var queue = Deque<Job>()
  for job in jobs {
    if job.times > 0 { queue.push_back(job) }
  }

  Client { id, root, jobs: queue, rng: random.stream(seed, id), timeout }
}

pub fn Client.is_done(self) -> Bool { @jobs.is_empty() }

pub fn Client.take_effects(edit self) -> List<Effect> { replace(edit @effects, []) }

pub fn Client.wake(edit self, now: Time) {
  // It never gives up a rename that it has sent just because time has passed.
  claim if (old self).awaits_rename() {
    @pending == old @pending and @jobs == old @jobs
  } else if (old self).is_out_of_time(now) and now == old @alarm {
    @has_answered(:timed_out, old self)
  }

  if now != @alarm { return }  // A newer alarm has replaced this one.
  pending = @pending else return @begin_job(now)
  if pending.gives_up(now) { @give_up(now) } else { @send(now) }
}

pub fn Client.receive(edit self, now: Time, from: ServerId, take reply: Reply) {
  // A reply to any other request changes nothing.
  claim if (old @pending)?.request.number != (old reply).number { identical(self, old self) }

  // An answer at the limit is too late, except that a rename's `ok` never is.
  claim if (old @pending)?.request.number == (old reply).number {
    if (old self).awaits_rename() {
      if (old reply).answer == :done(:ok) { @has_answered(:ok, old self) }
    } else if (old self).is_out_of_time(now) {
      @has_answered(:timed_out, old self)
    }
  }

  pending = @pending else return
  if reply.number != pending.request.number { return }
  if pending.gives_up(now) { return @give_up(now) }

  folder = pending.request.folder
  if from != @likely_owner(folder) {
    // Following each copy of a redirection would multiply the requests at every hop.
    if reply.answer is :moved(_) { return }
    @hints[folder] = from
  }

  if reply.answer is not :moved(_) { @silent.swap_remove(folder) }

  match take reply.answer {
    :found(link) => match link.kind {
      :folder => @enter(now, link.id, pending.depth + 1)
      :file => @complete(now, :not_folder, [])
    }
    :listing(listing) => @complete(now, :ok, listing)
    :done(outcome) if outcome is not :ok and has_passed(pending.request.deadline, now) =>
      @give_up(now)
    :done(:timed_out) => panic("a server says this only after the deadline")
    :done(outcome) => @complete(now, outcome, [])
    :moved(owner) => {
      @hints[folder] = owner
      @send(now)
    }
  }
}

fn Client.begin_job(edit self, now: Time) {
  proved require @pending is none

  job = @jobs.first() else return
  if job.at > now { return @set_alarm(job.at) }

  @began = now
  @enter(now, @root, 0)
}

fn Client.enter(edit self, now: Time, folder: EntryId, depth: Size) {
  operation = @jobs[0].operation
  action = if operation.folder.get(depth) is some(name) { :look_up(name) } else { operation.action }
  @last_number += 1
  deadline = @timeout.map(limit => @began + limit)
  request = Request { client: @id, number: @last_number, since: now, folder, action, deadline }
  @pending = Pending { request, depth }
  @send(now)
}

fn Client.likely_owner(self, folder: EntryId) -> ServerId {
  @hints.get(folder) else folder.birthplace
}

fn Client.send(edit self, now: Time) {
  // It wakes at the limit, if its next retry would be later.
  claim if @timeout is some(limit) and now < @began + limit { @alarm <= @began + limit }

  pending = @pending else panic("only a pending request is sent")
  waited = now - pending.request.since
  if protocol.should_broadcast(waited) or @silent.has(pending.request.folder) {
    @effects.push(:broadcast(pending.request))
  } else {
    @effects.push(:send(@likely_owner(pending.request.folder), pending.request))
  }

  deadline = pending.request.deadline
  alarm = match deadline {
    none => @retry_time(now, waited)

    // Past its deadline a rename has a new question, whether it happened, so its retries restart.
    some(at) if has_passed(deadline, now) => @retry_time(now, waited: now - at)
    some(at) => min(@retry_time(now, waited), at)
  }

  @set_alarm(alarm)
}

// The random part keeps clients that get in each other's way from trying again in step.
fn Client.retry_time(edit self, now: Time, waited: Time) -> Time {
  delay = protocol.retry_delay(waited)
  now + delay + @rng.below(delay)
}

fn Client.give_up(edit self, now: Time) {
  proved require @is_out_of_time(now)

  pending = @pending else panic("only a pending request is given up")
  @silent.add(pending.request.folder)
  @complete(now, :timed_out, [])
}

fn Client.complete(edit self, now: Time, outcome: Outcome, take listing: List<(Name, Kind)>) {
  proved require if outcome is :timed_out { @is_out_of_time(now) }

  operation = @jobs[0].operation
  wait = now - @began
  @effects.push(:completed(Completion { client: @id, operation, outcome, listing, wait }))
  @pending = none
  @jobs[0].times -= 1
  prove @operations() == (old self).operations()
  if @jobs[0].times == 0 { _ = @jobs.pop_front() }
  @begin_job(now)
}

fn Client.set_alarm(edit self, at: Time) {
  @alarm = at
  @effects.push(:wake_at(at))
}
