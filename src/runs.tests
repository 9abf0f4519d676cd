// Helpers for the tests that run a whole world.
import ./activity { Load }
import ./census { Row }
import ./client { Completion }
import ./layout
import ./line { Cost }
import ./names { ServerId, show_path }
import ./protocol { Outcome, Time, Timeout }
import ./workload
import ./world { Event, Setup, World }

pub data Run { events: List<(Time, Event)>, rows: List<Row>, loads: List<Load> }

// Runs a trace. The census at the end fails if the tree breaks a rule.
pub fn run(
  tree: Str,
  lines: Str,
  seed: Int = 1,
  servers: Size = 3,
  cost: Cost? = none,
  timeout: Timeout? = none,
) -> Run {
  start = layout.parse(tree, servers)
  var world = World.new(start, workload.parse(lines, servers), Setup {
    server_count: servers,
    seed,
    cost,
    timeout,
  })

  var events = List<(Time, Event)>()
  world.run((at, event) => events.push((at, event)))
  rows = census.list_entries(world.cluster.stores(), start.root())
  Run { events, rows, loads: world.activities().map(activity => activity.total()) }
}

// Returns what one client was told, in order. Clients are numbered as the trace first names them.
pub fn Run.completions(self, client: Int) -> List<Completion> {
  @events.filter_map(((_, event)) => {
    if event is :completed(done) and done.client == client { some(done) } else { none }
  })
}

pub fn Run.outcomes(self, client: Int = 0) -> List<Outcome> {
  @completions(client).map(done => done.outcome)
}

// Returns when the first client got its last answer.
pub fn Run.finished_at(self) -> Time {
  last = @events.last_where(((_, event)) => event is :completed(done) and done.client == 0)
  last?.0 else panic("the trace has an operation")
}

// Returns each entry below the root with its owner, as in "/a/=1 /a/f=1".
pub fn Run.owners(self) -> Text {
  @rows[1..].map(row => "{show_path(row.path, row.link.kind)}={row.owner}").join(" ")
}

// Returns the receiver of each export, in order.
pub fn Run.receivers(self) -> List<ServerId> {
  @events.filter_map(((_, event)) => {
    if event is :notice(_, :exported(transfer)) { some(transfer.receiver) } else { none }
  })
}

// Returns each time at which the server finished work on an operation, and whose that was.
pub fn Run.work(self, server: ServerId) -> List<(Time, Int)> {
  @events.filter_map(((at, event)) => {
    :notice(id, :worked(request)) = event else return none
    if id == server { some((at, Int(request.client))) } else { none }
  })
}
