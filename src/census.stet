// Looks at all the servers at once, as none of them can, and puts the one tree back together.
// It refuses to if that tree breaks a rule.
import ./names { EntryId, EntryPath, Link, Name, ServerId }
import ./store { Store }

// `parent` is the position of the parent's row.
pub data Row { path: EntryPath, link: Link, owner: ServerId, parent: Size? = none }

pub table Violation | message: LogLine {
  two_owners        | "a folder has two owners"
  no_owner          | "a folder has no owner"
  two_names         | "an entry has two names"
  cut_off           | "a folder can't be reached from the root"
}

// No folder is in two stores.
pub spec fn has_sole_owners(stores: [Store]) -> Bool {
  every a, store in stores {
    every b, other in stores {
      a == b or every id, _ in store.folders { not other.folders.has(id) }
    }
  }
}

// No two names, on any servers, stand for the same entry.
pub spec fn has_sole_names(stores: [Store]) -> Bool {
  every a: Place {
    every b: Place {
      if a.link(stores) is some(one) and b.link(stores) is some(other) and one.id == other.id {
        a == b
      }
    }
  }
}

pub data Place { server: ServerId, folder: EntryId, name: Name }

pub spec fn Place.link(self, stores: [Store]) -> Link? {
  if @server < stores.size { stores[@server].link(@folder, @name) } else { none }
}

spec fn Row.is_folder(self, id: EntryId, owner: Int) -> Bool {
  @link.kind is :folder and @link.id == id and @owner == owner
}

// A folder's row names the server that has it.
spec fn Row.has_real_owner(self, stores: [Store]) -> Bool {
  @owner < stores.size and (@link.kind is :file or stores[@owner].folders.has(@link.id))
}

// The parent's folder has this entry under the last name of its path, and a file has its owner.
spec fn Row.is_in(self, parent: Row, stores: [Store]) -> Bool {
  parent.link.kind is :folder
    and parent.owner < stores.size
    and @path.size == parent.path.size + 1
    and parent.path.is_prefix_of(@path)
    and stores[parent.owner].link(parent.link.id, @path[parent.path.size]) == @link
    and (@link.kind is :folder or @owner == parent.owner)
}

spec fn has_child(rows: [Row], parent: Int, name: Name) -> Bool {
  any row in rows {
    row.parent is some(at) and at == parent and row.path.last() == name
  }
}

// Returns every entry, with each folder before its contents, and those in order of their names.
pub fn list_entries(stores: [Store], root: EntryId) -> List<Row> {
  claim if succeeds { has_sole_owners(stores) }
  claim if succeeds { has_sole_names(stores) }

  // Each row is true to the stores, and is reached from the root. No entry has two.
  claim if succeeds {
    result.size > 0
      and result[0].link.id == root
      and result[0].path.is_empty()
      and every at, row in result {
        row.has_real_owner(stores)
          and (at == 0
            or (row.parent is some(parent) and parent < at and row.is_in(result[parent], stores)))
          and every earlier in 0..at { result[earlier].link.id != row.link.id }
      }
  }

  // No folder is left out, and nor is any name in one.
  claim if succeeds {
    every server, store in stores {
      every id, _ in store.folders {
        any row in result { row.is_folder(id, server) }
      }
    }
  }

  claim if succeeds {
    every at, row in result {
      every name: Name {
        if row.has_name(name, stores) { has_child(result, at, name) }
      }
    }
  }

  owners = find_owners(stores)
  root_owner = owners.get(root) else fail Violation.no_owner
  var rows = List<Row>(), positions = Map<EntryId, Size>()
  var stack: List<Row> = [
    Row { path: [], link: Link { id: root, kind: :folder }, owner: root_owner },
  ]
  while stack.pop() is some(row) {
    invariant if rows.is_empty() {
      stack.size == 1
        and stack[0].link.id == root
        and stack[0].path.is_empty()
        and stack[0].parent is none
    } else {
      rows[0].link.id == root and rows[0].path.is_empty() and rows[0].parent is none
    }

    invariant every next in stack {
      next.has_real_owner(stores)
        and (rows.is_empty()
          or (next.parent is some(parent)
            and parent < rows.size
            and next.is_in(rows[parent], stores)))
    }

    invariant every at, done in rows {
      done.has_real_owner(stores)
        and (at == 0
          or (done.parent is some(parent) and parent < at and done.is_in(rows[parent], stores)))
    }

    invariant every at, done in rows {
      positions.get(done.link.id) is some(position) and position == at
    }

    invariant every id, at in positions { at < rows.size and rows[at].link.id == id }
    invariant every at, done in rows {
      every name: Name {
        if done.has_name(name, stores) { has_child(rows, at, name) or has_child(stack, at, name) }
      }
    }

    if positions.put(row.link.id, rows.size) is not none { fail Violation.two_names }
    if row.link.kind is :folder { stack.append(contents(stores, owners, row, rows.size)) }
    rows.push(row)
  }

  // A file's name doesn't lead into a folder, even one that has the same id.
  if not owners.all((id, _) => positions.get(id) is some(at) and rows[at].link.kind is :folder) {
    fail Violation.cut_off
  }

  // An entry's one row tells where its name is, so it can't have a name anywhere else.
  prove every place: Place {
    if place.link(stores) is some(link) {
      positions.get(link.id) is some(at)
        and rows[at].parent is some(parent)
        and parent < rows.size
        and rows[parent].is_folder(place.folder, place.server)
        and rows[at].path.last() == place.name
    }
  } by {
    prove rows[positions[place.folder]].is_folder(place.folder, place.server)
  }

  rows
}

spec fn Row.has_name(self, name: Name, stores: [Store]) -> Bool {
  @link.kind is :folder and @owner < stores.size and stores[@owner].link(@link.id, name) is not none
}

// Returns a row for each name in the folder whose row is at `at`, last name first.
fn contents(stores: [Store], owners: Map<EntryId, ServerId>, folder: Row, at: Size) -> List<Row> {
  proved require folder.link.kind is :folder and folder.has_real_owner(stores)
  proved require every id, owner in owners { owner < stores.size and stores[owner].folders.has(id) }
  claim if succeeds {
    every row in result {
      row.parent == at and row.has_real_owner(stores) and row.is_in(folder, stores)
    }
  }

  claim if succeeds {
    every name: Name {
      if folder.has_name(name, stores) { has_child(result, at, name) }
    }
  }

  links = stores[folder.owner].folders[folder.link.id].links
  var rows = List<Row>()
  for name in reverse links.keys().sorted() {
    link = links[name]
    owner = match link.kind {
      :file => folder.owner
      :folder => owners.get(link.id) else fail Violation.no_owner
    }

    rows.push(Row { path: folder.path + [name], link, owner, parent: at })
  }

  rows
}

fn find_owners(stores: [Store]) -> Map<EntryId, ServerId> {
  claim if succeeds {
    every server, store in stores {
      every id, _ in store.folders { result.get(id) is some(owner) and owner == server }
    } and every id, owner in result { owner < stores.size and stores[owner].folders.has(id) }
  }

  var owners = Map<EntryId, ServerId>()
  for server, store in stores {
    for id, _ in store.folders {
      if owners.has(id) { fail Violation.two_owners }
      owners[id] = server
    }
  }

  owners
}
