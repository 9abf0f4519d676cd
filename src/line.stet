// The line of a server that takes time. It works on one operation at a time, oldest first.
import ./names { EntryId }
import ./protocol { Request, Time }

// How long a server works on each operation.
pub type Cost = Time where 1 <= it <= 100

pub data Work { request: Request, began: Time }

pub type Line {
  pub readonly cost: Cost,
  pub readonly in_hand: Work? = none,
  waiting: Heap<Request> = Heap(),

  // Each folder's operations in line, including the one in hand.
  pub readonly folders: Map<EntryId, Set<Request>> = Map(),

  // The operations that have left the line with their work done, and have no outcome yet.
  pub readonly worked: Set<Request> = Set(),
}
  // It never idles while an operation waits.
  claim @in_hand is not none or @waiting.items().is_empty()
  claim is_heap(@waiting.items(), is_older)

  // No request has two places, or has one after its work is done.
  claim every request: Request { @places(request) == Int(@has(request)) }
  claim every request in @worked { not @has(request) }

spec fn Line.places(self, request: Request) -> Int {
  @waiting.items().count_of(request) + Int(@in_hand?.request == request)
}

// Says that work has just begun on the oldest operation, if there is any.
spec fn Line.has_taken_oldest(self, now: Time) -> Bool {
  if @in_hand is some(work) {
    work.began == now and every other in @waiting.items() { work.request.since <= other.since }
  } else {
    true
  }
}

fn is_older(a: Request, b: Request) -> Bool { (a.since, a.client) < (b.since, b.client) }

pub fn Line.new(cost: Cost) -> Line { Line { cost } }

pub fn Line.length(self) -> Int {
  if @in_hand is none { 0 } else { @waiting.size + 1 }
}

pub fn Line.has(self, request: Request) -> Bool {
  @folders.get(request.folder) is some(requests) and requests.has(request)
}

// Returns false for a copy of a request that's in line, or that has been worked on.
pub fn Line.join(edit self, request: Request, now: Time) -> Bool {
  claim result == not ((old self).has(request) or (old @worked).has(request))
  claim result or identical(self, old self)
  claim every other: Request {
    @has(other) == ((old self).has(other) or (result and other == request))
  }

  claim if result {
    @in_hand == ((old @in_hand) else Work { request, began: now })
  }

  if @has(request) or @worked.has(request) { return false }

  @folders.get_or_insert(request.folder, Set()).add(request)
  if @in_hand is none {
    @in_hand = Work { request, began: now }
  } else {
    @waiting.push(request, is_older)
  }

  true
}

// Returns the operation in hand if its work is done, and begins on the next.
pub fn Line.finish(edit self, now: Time) -> Request? {
  claim if (old @in_hand) is some(work) and now >= work.began + @cost {
    result == work.request and @has_taken_oldest(now)
  } else {
    result is none and identical(self, old self)
  }

  claim every other: Request { @has(other) == ((old self).has(other) and result != other) }
  claim every other: Request {
    @worked.has(other) == ((old @worked).has(other) or result == other)
  }

  work = try @in_hand
  if now < work.began + @cost { return none }

  request = copy work.request
  @folders[request.folder].swap_remove(request)
  if @folders[request.folder].is_empty() { @folders.swap_remove(request.folder) }
  @worked.add(request)
  @in_hand = begin_oldest(edit @waiting, now)
  request
}

// Gives up these folders' operations, whether in line or worked on, and returns them oldest first.
pub fn Line.withdraw(edit self, folders: Set<EntryId>, now: Time) -> List<Request> {
  claim every request: Request {
    if folders.has(request.folder) {
      result.has(request) == ((old self).has(request) or (old @worked).has(request))
        and not @has(request)
        and not @worked.has(request)
    } else {
      not result.has(request)
        and @has(request) == (old self).has(request)
        and @worked.has(request) == (old @worked).has(request)
    }
  }

  claim if (old @in_hand) is some(work) and folders.has(work.request.folder) {
    @has_taken_oldest(now)
  } else {
    @in_hand == old @in_hand
  }

  var leaving = @waiting.unordered().filter(request => folders.has(request.folder))
  leaving.append(@worked.keys().filter(request => folders.has(request.folder)))
  @waiting.retain(request => not folders.has(request.folder), is_older)
  prove every request: Request {
    @waiting.items().count_of(request)
      == if folders.has(request.folder) { 0 } else { (old @waiting).items().count_of(request) }
  }

  @worked.retain(request => not folders.has(request.folder))
  @folders.retain((folder, _) => not folders.has(folder))
  if @in_hand is some(work) and folders.has(work.request.folder) {
    leaving.push(work.request)
    @in_hand = begin_oldest(edit @waiting, now)
  }

  prove every request: Request {
    leaving.has(request)
      == (folders.has(request.folder) and ((old self).has(request) or (old @worked).has(request)))
  } by {
    count_of_positive((old @waiting).items(), request)
  }

  leaving.sort_with(is_older)
  leaving
}

fn begin_oldest(edit waiting: Heap<Request>, now: Time) -> Work? {
  Work { request: try waiting.pop(is_older), began: now }
}

// Call this once the operation has a receipt, which keeps its copies out of line from then on.
pub fn Line.forget(edit self, request: Request) { @worked.swap_remove(request) }
