// Looks at all the servers at once, as none of them can, and puts the one tree back together.
// It refuses to if that tree breaks a rule.
import ./names { EntryId, EntryPath, Link, ServerId }
import ./store { Store }

// `parent` is the position of the parent's row.
pub data Row { path: EntryPath, link: Link, owner: ServerId, parent: Size? = none }

pub table Violation | message: LogLine {
  two_owners        | "a folder has two owners"
  no_owner          | "a folder has no owner"
  two_names         | "an entry has two names"
  cut_off           | "a folder can't be reached from the root"
}

// Returns every entry, with each folder before its contents, and those in order of their names.
pub fn list_entries(stores: [Store], root: EntryId) -> List<Row> {
  owners = find_owners(stores)
  root_owner = owners.get(root) else fail Violation.no_owner
  var rows = List<Row>(), seen = Set<EntryId>()
  var stack: List<Row> = [
    Row { path: [], link: Link { id: root, kind: :folder }, owner: root_owner },
  ]
  while stack.pop() is some(row) {
    if not seen.add(row.link.id) { fail Violation.two_names }
    if row.link.kind is :folder {
      links = stores[row.owner].folders[row.link.id].links
      for name in reverse links.keys().sorted() {
        link = links[name]
        owner = match link.kind {
          :file => row.owner
          :folder => owners.get(link.id) else fail Violation.no_owner
        }

        stack.push(Row { path: row.path + [name], link, owner, parent: rows.size })
      }
    }

    rows.push(row)
  }

  if owners.any((id, _) => not seen.has(id)) { fail Violation.cut_off }
  rows
}

fn find_owners(stores: [Store]) -> Map<EntryId, ServerId> {
  var owners = Map<EntryId, ServerId>()
  for server, store in stores {
    for id, _ in store.folders {
      if owners.has(id) { fail Violation.two_owners }
      owners[id] = server
    }
  }

  owners
}
