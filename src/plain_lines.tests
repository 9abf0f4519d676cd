// A plain model of the servers' lines, written from NOTES.md. It's told when each operation joins a
// line, and works out for itself whether it may, and which work has to end when.
import ./ownership { Ownership }
import ./protocol { ClientId, Request, Time, Timeout }
import ./storms
import ./world { Event }

// The first request has been in hand since `began`.
data PlainLine { requests: List<Request> = [], began: Time = 0, worked: List<Request> = [] }

fn PlainLine.remove(edit self, now: Time, leaves: fn(Request) -> Bool) {
  is_free = @requests.first() is some(first) and leaves(first)
  @requests.retain(request => not leaves(request))
  if is_free {
    @requests.sort_by(request => (request.since, request.client))
    @began = now
  }
}

data Lines {
  cost: Time,
  timeout: Timeout?,
  ownership: Ownership,
  servers: List<PlainLine>,
  unanswered: List<Request> = [],  // these have been worked on in full
  answered: Set<Request> = Set(),
  given_up: Set<(ClientId, Time?)> = Set(),
  exported: Int = 0,  // how many operations were in line at their folder's export
  crashed: Int = 0,   // and at a crash
}

fn Lines.follow(edit self, now: Time, event: Event) {
  expect @servers.all(line => line.requests.is_empty() or now <= line.began + @cost)

  if event is :notice(server, notice) { @ownership.follow(server, notice) }
  match event {
    :notice(server, :joined(request, length)) => {
      expect @ownership.owner_of(request.folder) == server and request.action is not :look_up(_)
      expect not @answered.has(request)
      expect not @servers.any(line => line.requests.has(request) or line.worked.has(request))

      edit line = @servers[server]
      if line.requests.is_empty() { line.began = now }
      line.requests.push(request)
      expect length == line.requests.size
    }
    :notice(server, :worked(request)) => {
      edit line = @servers[server]
      expect line.requests.first() == request and now == line.began + @cost
      line.remove(now, other => other == request)
      line.worked.push(request)
      @unanswered.push_unique(request)
    }
    :notice(server, :named(_, name, _)) => {
      expect @unanswered.any(request => {
        @servers[server].worked.has(request) and match request.action {
          :create(created, _) => created == name
          :rename(_, target) => target.last() == name and now < (request.deadline else now + 1)
          else => false
        }
      })
    }
    :notice(server, :exported(_)) => {
      edit line = @servers[server]
      @exported += line.requests.count(request => @ownership.owner_of(request.folder) != server)
      line.remove(now, request => @ownership.owner_of(request.folder) != server)
      line.worked.retain(request => @ownership.owner_of(request.folder) == server)
    }
    :began(:crash(server)) => {
      @crashed += @servers[server].requests.size
      @servers[server] = PlainLine {}
    }
    :completed(done) => {
      // A deadline tells a client's operations apart. One that times out changes no line.
      key = (done.client, @timeout.map(limit => now - done.wait + limit))
      if done.outcome is :timed_out {
        @given_up.add(key)
      } else if @unanswered.find_where(request => (request.client, request.deadline) == key)
          is some(at) {
        expect @unanswered[at].action == done.operation.action and done.wait > @cost
        @answered.add(@unanswered.remove(at))
      } else {
        expect done.outcome is :missing | :not_folder  // It was refused on the way.
      }
    }
    else => {}
  }
}

fn check_lines(seed: Int, timeout: Timeout? = none) -> Lines {
  storm = storms.draw(seed)
  cost = storms.cost(seed)
  ownership = Ownership.new(storm.tree, storm.first_rows())
  var lines = Lines { cost, timeout, ownership, servers: List.filled(storm.servers, PlainLine {}) }
  for (now, event) in storm.run(cost, timeout).events { lines.follow(now, event) }

  expect lines.unanswered.all(request => lines.given_up.has((request.client, request.deadline)))
  expect lines.servers.all(line => line.requests.is_empty())
  lines
}

test "servers work as plain lines do, through any exports and faults" (seed: Int) {
  _ = check_lines(seed)
}

test "an operation that times out keeps its place in a plain line" (seed: Int) {
  _ = check_lines(seed, storms.timeout(seed))
}

test "in the runs compared with plain lines, exports and crashes find operations in line" {
  ends = List.filled_by(20, seed => check_lines(seed))
  expect ends.sum(lines => lines.exported) >= 20 and ends.sum(lines => lines.crashed) >= 20
}
