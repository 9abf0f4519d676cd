// Taking turns. Renames can overlap without a break, so an operation that only asked again might
// never find its way clear. It waits in a queue instead, and later renames can't pass it.
//
// A queue only delivers a request or a hold once more, as the network might. So it decides nothing,
// and a crash may lose it.
part of server

// What a rename or an export can keep others from using.
pub type Resource =
  | listing(EntryId)     // lists wait for arrivals, and new arrivals wait behind those lists
  | name(EntryId, Name)  // anyone may wait for a name that a rename moves, reserves or passes
  | export               // renames from before a freeze wait if they're stuck, or it's being sent

fn Resource.is_held_by(self, hold: Hold) -> Bool {
  match self {
    :listing(folder) => hold.blocks_listing(folder)
    :name(folder, name) => hold.blocks_rename(folder, name)
    :export => false
  }
}

type Waiter = request(Request) | hold(Ticket, Hold)

fn Waiter.turn(self) -> Turn {
  match self {
    :request(request) => request.turn()
    :hold(_, hold) => hold.turn
  }
}

// A repeat takes the place of what it repeats.
fn Server.enqueue(edit self, resource: Resource, take waiter: Waiter) {
  proved require if waiter is :hold(ticket, hold) { @has_heard(ticket, :hold(hold)) }

  turn = waiter.turn()
  edit queue = @memory.queues.get_or_insert(resource, Deque())
  at = queue.size.partition_point(place => queue[place].turn().is_before(turn))
  if queue.get(at)?.turn() == turn { queue[at] = waiter } else { queue.insert(at, waiter) }
  @query_stranded_hold(resource)
}

// A rename's turn ends at its deadline. Only the first in a queue holds anyone up, so it's enough
// to drop those at the front before looking there.
fn Server.drop_overdue(edit self, resource: Resource) {
  claim @has_live_front(resource)

  // Nobody else loses a turn.
  claim every waiter in (old @memory).waiters(resource) {
    if @is_live(waiter.turn()) { @memory.waiters(resource).has(waiter) }
  }

  edit queue = @memory.queues.get(resource) else return
  while queue.first() is some(first) and first.turn().is_over(@now) { queue.pop_front() }
  if queue.is_empty() { @memory.queues.swap_remove(resource) }
}

// Says whether someone with an earlier turn is waiting.
fn Server.is_behind(self, resource: Resource, turn: Turn) -> Bool {
  @memory.queues.get(resource) is some(queue) and queue[0].turn().is_before(turn)
}

// Call this whenever the resource may have come free.
fn Server.wake_queue(edit self, resource: Resource) {
  if @memory.queues.has(resource) { @set_alarm(0, :call_next(resource)) }
}

fn Server.call_next(edit self, resource: Resource) {
  edit queue = @memory.queues.get(resource) else return
  next = queue.remove(0)
  @drop_overdue(resource)
  others = @memory.queues.get(resource)?.size

  match next {
    :request(request) => @serve(request)
    :hold(ticket, hold) => @consider_hold(ticket, hold)
  }

  // If it's back in the queue, the others have to go on waiting too.
  if @memory.queues.get(resource)?.size == others { @wake_queue(resource) }
}
