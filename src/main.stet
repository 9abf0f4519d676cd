// The command: reads the input, and prints the outcome. Only this module uses ports.
import cli
import io
import ./census
import ./input
import ./journal { Journal }
import ./layout
import ./line { Cost }
import ./protocol { Timeout }
import ./report
import ./waits { Waits }
import ./workload
import ./world { Setup, World }

type ServerCount = Int where 1 <= it <= 1000

// Simulates file catalog servers that hand busy subtrees to quieter peers.
data Options {
  tree: cli.File,            // the entries at the start, one path on each line
  trace: cli.File,           // the operations and the faults, one on each line
  servers: ServerCount = 3,  // how many servers there are
  seed: Int = 1,             // the same seed gives the same run
  cost: Cost?,               // how long a server works on each operation
  timeout: Timeout?,         // how long a client waits before it gives an operation up
  log: Bool,                 // also print each thing that happens
  waits: Bool,               // also print how long operations waited
}

Options is cli.Cli {
  tree as "TREE", trace as "TRACE", cost as "--cost MS", timeout as "--timeout MS"
}

type BadInput { message: LogLine }

fn read_input<T: Owned>(file: cli.File, parse: fn(Str) -> T fails input.InvalidLine) -> T {
  text = io.read_text(file.path()) catch e { fail BadInput { message: "{e}" } }
  parse(text) catch line {
    fail BadInput { message: "{file.path()}, line {line.number}: {line.problem.message}" }
  }
}

fn run(options: Options) {
  tree = read_input(options.tree, text => layout.parse(text, options.servers))
  work = read_input(options.trace, text => workload.parse(text, options.servers))
  setup = Setup {
    server_count: options.servers,
    seed: options.seed,
    cost: options.cost,
    timeout: options.timeout,
    has_listings: options.log,
  }

  var world = World.new(tree, work, setup)
  var journal = Journal.new(
    work.jobs.keys(),
    census.list_entries(world.cluster.stores(), tree.root()),
    options.servers,
  )
  var waited = Waits.new()
  io.with_stdout(add => {
    world.run((at, event) => {
      journal.record(event)
      if options.waits and event is :completed(done) {
        waited.record(done.operation.action, done.wait)
      }

      if options.log and journal.line(at, event) is some(line) { add(line) }
    })

    rows = census.list_entries(world.cluster.stores(), tree.root())
    if options.log { add("\n") }
    activities = world.activities()
    services = if options.cost is none { none } else { some(journal.services[..]) }
    add("{report.tree(rows, activities)}\n{report.servers(rows, activities, services)}\n")
    summaries = waited.summaries()
    if not summaries.is_empty() { add("{report.wait_times(summaries)}\n") }
    add(journal.summary(world.now, has_timeout: options.timeout is not none))
  })
}

fn main() -> u8 {
  options = cli.read<Options>("catalog") catch e { return cli.report(e) }
  run(options) catch e {
    return match e {
      BadInput(bad) => io.report(2, "catalog: {bad.message}")
      census.Violation(broken) => io.report(1, "catalog: a rule was broken: {broken.message}")
      io.Error(lost) => io.report(3, "catalog: the output is incomplete: {lost}")
    }
  }

  0
}
