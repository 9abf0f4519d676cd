// The line of a server that takes time. It works on one operation at a time, oldest first.
import ./names { EntryId }
import ./protocol { Request, Time }

// How long a server works on each operation.
pub type Cost = Time where 1 <= it <= 100

pub data Work { request: Request, began: Time }

pub type Line {
  pub readonly cost: Cost,
  pub readonly in_hand: Work? = none,
  waiting: Heap<Request> = Heap(),

  // Each folder's operations in line, including the one in hand.
  pub readonly folders: Map<EntryId, Set<Request>> = Map(),

  // The operations that have left the line with their work done, and have no outcome yet.
  pub readonly worked: Set<Request> = Set(),
}

fn is_older(a: Request, b: Request) -> Bool { (a.since, a.client) < (b.since, b.client) }

pub fn Line.new(cost: Cost) -> Line { Line { cost } }

pub fn Line.length(self) -> Int {
  if @in_hand is none { 0 } else { @waiting.size + 1 }
}

pub fn Line.has(self, request: Request) -> Bool {
  @folders.get(request.folder) is some(requests) and requests.has(request)
}

// Returns false for a copy of a request that's in line, or that has been worked on.
pub fn Line.join(edit self, request: Request, now: Time) -> Bool {
  if @has(request) or @worked.has(request) { return false }

  @folders.get_or_insert(request.folder, Set()).add(request)
  if @in_hand is none {
    @in_hand = Work { request, began: now }
  } else {
    @waiting.push(request, is_older)
  }

  true
}

// Returns the operation in hand if its work is done, and begins on the next.
pub fn Line.finish(edit self, now: Time) -> Request? {
  work = try @in_hand
  if now < work.began + @cost { return none }

  request = copy work.request
  @folders[request.folder].swap_remove(request)
  if @folders[request.folder].is_empty() { @folders.swap_remove(request.folder) }
  @worked.add(request)
  @in_hand = begin_oldest(edit @waiting, now)
  request
}

// Gives up these folders' operations, whether in line or worked on, and returns them oldest first.
pub fn Line.withdraw(edit self, folders: Set<EntryId>, now: Time) -> List<Request> {
  var leaving = @waiting.unordered().filter(request => folders.has(request.folder))
  leaving.append(@worked.keys().filter(request => folders.has(request.folder)))
  @waiting.retain(request => not folders.has(request.folder), is_older)
  @worked.retain(request => not folders.has(request.folder))
  @folders.retain((folder, _) => not folders.has(folder))
  if @in_hand is some(work) and folders.has(work.request.folder) {
    leaving.push(work.request)
    @in_hand = begin_oldest(edit @waiting, now)
  }

  leaving.sort_with(is_older)
  leaving
}

fn begin_oldest(edit waiting: Heap<Request>, now: Time) -> Work? {
  Work { request: try waiting.pop(is_older), began: now }
}

// Call this once the operation has a receipt, which keeps its copies out of line from then on.
pub fn Line.forget(edit self, request: Request) { @worked.swap_remove(request) }
