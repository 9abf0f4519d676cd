// The text that the command prints.
import shlex
import unicode
import ./activity { Activity, show_load }
import ./census { Row }
import ./client { Completion }
import ./faults { Trouble }
import ./names { show_name, show_path }
import ./protocol { Time }
import ./workload { Operation }
import ./world { Event }

// A folder's `load` is its own count, and `branch` adds everything below it, whoever owns that.
pub fn tree(rows: [Row], activities: [Activity]) -> Text {
  own = rows.map(row => activities[row.owner].of(row.link.id))
  var branch = copy own
  for at, row in reverse rows {
    if row.parent is some(parent) { branch[parent] += branch[at] }
  }

  var cells: List<List<Text>> = [["server", "load", "branch", "entry"]]
  for at, row in rows {
    path = show_path(row.path, row.link.kind)
    cells.push(match row.link.kind {
      :file => ["{row.owner}", "", "", path]
      :folder => ["{row.owner}", show_load(own[at]), show_load(branch[at]), path]
    })
  }

  unicode.format_table(cells, [:right, :right, :right])
}

pub fn servers(rows: [Row], activities: [Activity]) -> Text {
  var entries = List.filled(activities.size, 0)
  for row in rows { entries[row.owner] += 1 }

  var cells: List<List<Text>> = [["server", "load", "entries"]]
  for id, activity in activities {
    cells.push(["{id}", show_load(activity.total()), "{entries[id]}"])
  }

  unicode.format_table(cells, [:right, :right, :right])
}

// Follows a run's events, to count them and to describe them.
pub type Journal {
  clients: List<Text>,
  succeeded: Int = 0,
  refused: Int = 0,
  exported: Int = 0,
  thawed: Int = 0,
}

pub fn Journal.new(take clients: List<Text>) -> Journal { Journal { clients } }

pub fn Journal.record(edit self, event: Event) {
  match event {
    :completed(done) => if done.outcome is :ok { @succeeded += 1 } else { @refused += 1 }
    :notice(_, :exported(_)) => @exported += 1
    :notice(_, :thawed(_, _)) => @thawed += 1
    :began(_) | :ended(_) => {}
  }
}

pub fn Journal.summary(self, end: Time) -> Text {
  """
    operations: {@succeeded} ok, {@refused} refused
    exports: {@exported} done, {@thawed} given up
    settled at: {end} ms

    """
}

pub fn Journal.line(self, at: Time, event: Event) -> Text {
  description = match event {
    :completed(done) => @describe_completion(done)
    :notice(server, :exported(transfer)) => "server {server} exports to {transfer.receiver}"
    :notice(server, :thawed(receiver, _)) => "server {server} gives up exporting to {receiver}"
    :began(trouble) => "{describe_trouble(trouble)} begins"
    :ended(trouble) => "{describe_trouble(trouble)} ends"
  }

  "{"{at}".pad_start(6)}  {description}\n"
}

fn Journal.describe_completion(self, done: Completion) -> Text {
  client = shlex.quote(@clients[done.client])
  var text = "{client} {describe_operation(done.operation)}: {done.outcome.text}"
  for (name, kind) in done.listing.sorted_by(entry => entry.0) {
    text.add(" {shlex.quote(show_name(name, kind))}")
  }

  text
}

fn describe_operation(operation: Operation) -> Text {
  folder = operation.folder
  match operation.action {
    :look_up(name) => "look up {show_path(folder + [name], :file)}"
    :create(name, kind) => "create {show_path(folder + [name], kind)}"
    :list => "list {show_path(folder, :folder)}"
    :rename(name, target) => "rename {show_path(folder + [name], :file)} {show_path(target, :file)}"
  }
}

fn describe_trouble(trouble: Trouble) -> Text {
  match trouble {
    :crash(server) => "crash of server {server}"
    :isolate(server) => "isolation of server {server}"
    :drop(percent) => "dropping {percent}% of packets"
    :duplicate(percent) => "duplicating {percent}% of packets"
    :delay(extra) => "delaying packets by up to {extra} ms"
  }
}
