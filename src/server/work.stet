// Taking time. With a cost, each create, list and rename goes through the line before it's served.
part of server

// Says whether an unanswered request has yet to go through the line.
fn Server.needs_work(self, request: Request) -> Bool {
  @memory.line is some(line) and request.action is not :look_up(_) and not line.worked.has(request)
}

fn Server.join_line(edit self, request: Request) {
  proved require @disk.store.folders.has(request.folder)
  proved require not @is_paid(request) and request.action is not :look_up(_)

  edit line = @memory.line else panic("only a server with a line has work to do")
  if not line.join(request, @now) { return }

  length = line.length()
  @notify(:joined(request, length))
  if length == 1 { @await_work() }
  @watch_load()
}

fn Server.is_working(self) -> Bool { @memory.line is some(line) and line.in_hand is not none }

// Call this whenever other work may have come in hand. An alarm too many does no harm.
fn Server.await_work(edit self) {
  if @memory.line is some(line) and line.in_hand is some(work) {
    @set_alarm(work.began + line.cost - @now, :finish_work)
  }
}

fn Server.finish_work(edit self) {
  edit line = @memory.line else panic("only a server with a line has work to do")
  request = line.finish(@now) else return
  @notify(:worked(request))
  @await_work()
  @serve(request)
}

// The operations go straight to the new owner, since a client that has waited long seldom asks.
fn Server.send_backlog(edit self, receiver: ServerId, ticket: Ticket, folders: Set<EntryId>) {
  edit line = @memory.line else return
  requests = line.withdraw(folders, @now)
  if requests.is_empty() { return }

  @tell(receiver, ticket, :backlog(requests))
  @await_work()
}

fn Server.on_backlog(edit self, ticket: Ticket, take requests: List<Request>) {
  if @disk.promises.pending.has(ticket) {
    @memory.backlogs[ticket] = requests
    return
  }

  // If the packet is late, an operation may have been answered, or its folder may have moved again.
  for request in requests {
    if @disk.store.folders.has(request.folder)
        and @disk.store.standing(request) is :unanswered
        and @needs_work(request) {
      @join_line(request)
    }
  }
}

// Waiting is load. A server that's working watches its load, so it steps at every fading.
fn Server.count_line(edit self) {
  line = @memory.line else return
  for folder, requests in line.folders {
    if @frozen_since(folder) is none { @memory.activity.count_operation(folder, requests.size) }
  }
}
