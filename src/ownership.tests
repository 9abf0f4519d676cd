// A plain model of who owns what, written from README.md and NOTES.md. It's told when each create,
// rename and export happens and which tops were chosen, and works out the rest for itself.
import ./agreement { Ticket }
import ./census { Row }
import ./names { EntryId, ServerId, show_name, show_path }
import ./server/server { Notice }

// A folder has no owner between its export's commit and its import.
data Folder { path: Text, owner: ServerId?, parcel: Ticket? = none }

pub type Ownership { folders: Map<EntryId, Folder>, sending: Map<ServerId, Ticket> = Map() }

// Returns "" for the root.
fn parent(path: Str) -> Text {
  if path == "/" { "" } else { "{path.trim_suffix("/").cut_last('/').0}/" }
}

fn first_owner(tree: Str, path: Str) -> ServerId {
  if path == "" { return 0 }
  for line in tree.lines() {
    if line.strip_prefix("{path} on ") is some(server) {
      return server.to_int() else panic("a number")
    }
  }

  first_owner(tree, parent(path))
}

// Only the folders' ids are taken from the rows.
pub fn Ownership.new(tree: Str, rows: [Row]) -> Ownership {
  folders = Map.of(rows.filter(row => row.link.kind is :folder), row => {
    path = show_path(row.path, :folder)
    (row.link.id, Folder { path, owner: first_owner(tree, path) })
  })

  Ownership { folders }
}

pub fn Ownership.owner(self, path: Str) -> ServerId? {
  home = if path.ends_with("/") { "{path}" } else { parent(path) }
  @folders.values().first_where(folder => folder.path == home)?.owner
}

// Says whether the path is at or below a top, with only this server's folders in between.
fn Ownership.is_in_branch(self, path: Str, tops: [Text], server: ServerId) -> Bool {
  path != ""
    and @owner(path) == server
    and (tops.has(path) or @is_in_branch(parent(path), tops, server))
}

pub fn Ownership.follow(edit self, server: ServerId, notice: Notice) {
  match notice {
    :named(folder, name, link) => if link.kind is :folder {
      @name(link.id, @folders[folder].path + show_name(name, :folder))
    }
    :sealed(ticket, tops) => {
      @sending[server] = ticket
      paths = tops.map(top => copy @folders[top].path)
      for id in @folders.keys() {
        if @is_in_branch(@folders[id].path, paths, server) { @folders[id].parcel = ticket }
      }
    }
    :exported(_) => @hand_over(@sending[server], none)
    :imported(ticket) => @hand_over(ticket, server)
    :thawed(_, _) => {}
  }
}

// A new folder has its parent's owner, and a renamed one keeps its own.
fn Ownership.name(edit self, id: EntryId, path: Text) {
  from = copy @folders.get_or_insert(id, Folder { path, owner: @owner(parent(path)) }).path
  for _, edit folder in @folders {
    if folder.path.starts_with(from) { folder.path = "{path}{folder.path[from.size..]}" }
  }
}

fn Ownership.hand_over(edit self, parcel: Ticket, owner: ServerId?) {
  for _, edit folder in @folders {
    if folder.parcel == parcel { folder.owner = owner }
  }
}
