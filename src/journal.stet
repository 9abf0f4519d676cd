// Follows a run's events, to count them and to describe them.
import shlex
import ./activity { show_load }
import ./census { Row }
import ./client { Completion }
import ./faults { Trouble }
import ./names { EntryId, EntryPath, Name, ServerId, show_name, show_path }
import ./protocol { Time }
import ./workload { Operation }
import ./world { Event }

// What a server's line has done in the whole run. It's kept here, where no crash can lose it.
pub data Service { served: Int = 0, peak: Int = 0 }

pub type Journal {
  clients: List<Text>,

  // Each folder's parent and name. Servers speak of folders by id, and none knows a whole path.
  places: Map<EntryId, (EntryId, Name)>,
  succeeded: Int = 0,
  refused: Int = 0,
  timed_out: Int = 0,
  exported: Int = 0,
  thawed: Int = 0,
  pub readonly services: List<Service>,
}

// `rows` is the tree at the start.
pub fn Journal.new(take clients: List<Text>, rows: [Row], server_count: Size) -> Journal {
  var places = Map<EntryId, (EntryId, Name)>()
  for row in rows {
    if row.link.kind is :folder and row.parent is some(parent) {
      places[row.link.id] = (rows[parent].link.id, row.path[row.path.size - 1])
    }
  }

  Journal { clients, places, services: List.filled(server_count, Service {}) }
}

pub fn Journal.record(edit self, event: Event) {
  match event {
    :completed(done) => match done.outcome {
      :ok => @succeeded += 1
      :missing | :exists | :not_folder | :into_itself => @refused += 1
      :timed_out => @timed_out += 1
    }
    :notice(_, :named(parent, name, link)) => {
      if link.kind is :folder { @places[link.id] = (parent, name) }
    }
    :notice(_, :exported(_)) => @exported += 1
    :notice(_, :thawed(_, _)) => @thawed += 1
    :notice(id, :joined(_, length)) => @services[id].peak = max(@services[id].peak, length)
    :notice(id, :worked(_)) => @services[id].served += 1
    :notice(_, :sealed(_, _) | :imported(_)) | :began(_) | :ended(_) => {}
  }
}

pub fn Journal.summary(self, end: Time, has_timeout: Bool) -> Text {
  timed_out = if has_timeout { ", {@timed_out} timed out" } else { "" }
  """
    operations: {@succeeded} ok, {@refused} refused{timed_out}
    exports: {@exported} done, {@thawed} given up
    settled at: {end} ms

    """
}

// Returns the event's line in the log, if it has one.
pub fn Journal.line(self, at: Time, event: Event) -> Text? {
  description = match event {
    :completed(done) => @describe_completion(done)
    :notice(_, :named(_, _, _) | :sealed(_, _) | :imported(_) | :joined(_, _) | :worked(_)) =>
      return none
    :notice(server, :exported(transfer)) => {
      loads = "load {show_load(transfer.load)} of {show_load(transfer.allowance)} agreed"
      "server {server} exports {@paths(transfer.tops)} to server {transfer.receiver}: {loads}"
    }
    :notice(server, :thawed(receiver, tops)) => {
      "server {server} gives up exporting {@paths(tops)} to server {receiver}"
    }
    :began(trouble) => "{describe_trouble(trouble)} begins"
    :ended(trouble) => "{describe_trouble(trouble)} ends"
  }

  "{"{at}".pad_start(6)}  {description}\n"
}

fn Journal.paths(self, folders: [EntryId]) -> Text {
  folders.map(folder => show_path(@path(folder), :folder)).join(" ")
}

fn Journal.path(self, folder: EntryId) -> EntryPath {
  var path = EntryPath(), at = folder
  while @places.get(at) is some((parent, name)) {
    path.push(name)
    at = parent
  }

  path.reversed()
}

fn Journal.describe_completion(self, done: Completion) -> Text {
  client = shlex.quote(@clients[done.client])
  var text = "{client} {describe_operation(done.operation)}: {done.outcome.text}"
  for (name, kind) in done.listing.sorted_by(entry => entry.0) {
    text.add(" {shlex.quote(show_name(name, kind))}")
  }

  text
}

fn describe_operation(operation: Operation) -> Text {
  folder = operation.folder
  match operation.action {
    :look_up(name) => "look up {show_path(folder + [name], :file)}"
    :create(name, kind) => "create {show_path(folder + [name], kind)}"
    :list => "list {show_path(folder, :folder)}"
    :rename(name, target) => "rename {show_path(folder + [name], :file)} {show_path(target, :file)}"
  }
}

fn describe_trouble(trouble: Trouble) -> Text {
  match trouble {
    :crash(server) => "crash of server {server}"
    :isolate(server) => "isolation of server {server}"
    :drop(percent) => "dropping {percent}% of packets"
    :duplicate(percent) => "duplicating {percent}% of packets"
    :delay(extra) => "delaying packets by up to {extra} ms"
  }
}
