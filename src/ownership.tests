// A plain model of who owns what, written from README.md and NOTES.md. It's told when each create,
// rename and export happens and which tops were chosen, and works out the rest for itself.
import ./agreement { Ticket }
import ./census { Row }
import ./names { EntryId, ServerId, show_name, show_path }
import ./server/server { Notice }

// A folder has no owner between its export's commit and its import.
data Folder { path: Text, owner: ServerId?, is_delegated: Bool = false, parcel: Ticket? = none }

pub type Ownership { folders: Map<EntryId, Folder>, sending: Map<ServerId, Ticket> = Map() }

// Returns "" for the root.
fn parent(path: Str) -> Text {
  if path == "/" { "" } else { "{path.trim_suffix("/").cut_last('/').0}/" }
}

fn first_owner(tree: Str, path: Str) -> ServerId {
  if path == "" { return 0 }
  for line in tree.lines() {
    if line.strip_prefix("{path} on ") is some(server) {
      return server.to_int() else panic("a number")
    }
  }

  first_owner(tree, parent(path))
}

// Only the folders' ids are taken from the rows.
pub fn Ownership.new(tree: Str, rows: [Row]) -> Ownership {
  folders = Map.of(rows.filter(row => row.link.kind is :folder), row => {
    path = show_path(row.path, :folder)
    is_delegated = tree.lines().any(line => line.starts_with("{path} on "))
    (row.link.id, Folder { path, owner: first_owner(tree, path), is_delegated })
  })

  Ownership { folders }
}

pub fn Ownership.owner(self, path: Str) -> ServerId? {
  home = if path.ends_with("/") { "{path}" } else { parent(path) }
  @folders.values().first_where(folder => folder.path == home)?.owner
}

pub fn Ownership.owner_of(self, folder: EntryId) -> ServerId? { @folders[folder].owner }

fn Ownership.is_delegated(self, path: Str) -> Bool {
  @folders.any((_, folder) => folder.path == path and folder.is_delegated)
}

// Says whether the path is a top, or leads down from one through this server's undelegated folders.
fn Ownership.is_in_branch(self, path: Str, tops: [Text], server: ServerId) -> Bool {
  path != ""
    and @owner(path) == server
    and (tops.has(path) or (not @is_delegated(path) and @is_in_branch(parent(path), tops, server)))
}

pub fn Ownership.follow(edit self, server: ServerId, notice: Notice) {
  match notice {
    :named(folder, name, link) => if link.kind is :folder {
      @name(link.id, @folders[folder].path + show_name(name, :folder))
    }
    :sealed(ticket, tops) => {
      @sending[server] = ticket
      paths = tops.map(top => copy @folders[top].path)
      for id in @folders.keys() {
        if @is_in_branch(@folders[id].path, paths, server) { @folders[id].parcel = ticket }
      }
    }
    :exported(_) => @hand_over(@sending[server], none)
    :imported(ticket) => @hand_over(ticket, server)
    :thawed(_, _) | :joined(_, _) | :worked(_) => {}
  }
}

// A new folder has its parent's owner, and a renamed one keeps its own.
fn Ownership.name(edit self, id: EntryId, path: Text) {
  from = copy @folders.get_or_insert(id, Folder { path, owner: @owner(parent(path)) }).path
  for _, edit folder in @folders {
    if folder.path.starts_with(from) { folder.path = "{path}{folder.path[from.size..]}" }
  }
}

fn Ownership.hand_over(edit self, parcel: Ticket, owner: ServerId?) {
  for _, edit folder in @folders {
    if folder.parcel == parcel { folder.owner = owner }
  }
}
