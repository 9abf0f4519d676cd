// The tree that the administrators supply, and who owns each part of it at the start.
import ./census
import ./input { Problem }
import ./names { EntryId, EntryPath, Kind, Link, Name, ServerId }
import ./store { Folder, Store }

pub data Entry { kind: Kind, owner: ServerId? = none, children: Map<Name, Size> = Map() }

// The root is the first entry, and a folder comes before its children, which it finds by position.
// An entry that has no owner of its own belongs to its parent's.
pub type Layout { pub readonly entries: List<Entry> }
  claim every entry in @entries {
    every _, child in entry.children { child < @entries.size }
  }

  // No entry has two names.
  claim every a, one in @entries {
    every b, other in @entries {
      every name, child in one.children {
        every other_name, other_child in other.children {
          child != other_child or (a == b and name == other_name)
        }
      }
    }
  }

pub fn parse(text: Str, server_count: Int) -> Layout {
  var layout = Layout { entries: [Entry { kind: :folder }] }
  input.each_line(text, words => {
    (path, kind) = input.path(words[0])
    owner = match words {
      [_] => none
      [_, "on", server] if kind is :folder => some(input.server(server, server_count))
      else => fail Problem.bad_tree_line
    }

    layout.add(path, kind, owner)
  })

  layout
}

fn Layout.add(edit self, path: EntryPath, kind: Kind, owner: ServerId?) {
  var at: Size = 0
  for depth, name in path {
    at = @find_or_add(at, name, if depth == path.size - 1 { kind } else { :folder })
  }

  server = owner else return
  if @entries[at].owner is some(earlier) and earlier != server { fail Problem.two_owners }
  @entries[at].owner = server
}

fn Layout.find_or_add(edit self, parent: Size, name: Name, kind: Kind) -> Size {
  next = @entries.size
  child = @entries[parent].children.get_or_insert(name, next)
  if child == next { @entries.push(Entry { kind }) }
  if @entries[child].kind != kind { fail Problem.file_and_folder }
  child
}

pub fn Layout.root(self) -> EntryId { EntryId { birthplace: @entries[0].owner else 0, serial: 0 } }

// Gives each server the folders that it starts with.
pub fn Layout.deal(self, server_count: Size) -> List<Store> {
  claim census.has_sole_owners(result)
  claim census.has_sole_names(result)
  claim every store in result { store.has_serials_below(@entries.size) }
  claim every server, store in result { store.was_born_on(server) }
  claim every store in result {
    every id, folder in store.folders {
      @entries.get(id.serial) is some(entry) and folder.is_delegated == (entry.owner is not none)
    }
  }

  var stores = List.filled(server_count, Store.new())
  var owners = List.filled(@entries.size, @root().birthplace)
  spec var homes = SpecMap<Int, ServerId>()
  for serial, entry in @entries {
    invariant every server, store in stores {
      every id, dealt in store.folders {
        id.birthplace == server
          and 0 <= id.serial < serial
          and homes.get(id.serial) == id.birthplace
          and dealt.is_delegated == (@entries[id.serial].owner is not none)
          and every name, link in dealt.links {
            @entries[id.serial].children.get(name) is some(child) and child == link.id.serial
          }
      }
    }

    if entry.kind is :file { continue }
    owner = owners[serial]
    var folder = Folder { is_delegated: entry.owner is not none }
    for name, child in entry.children {
      invariant every done, link in folder.links {
        entry.children.get(done) is some(at) and at == link.id.serial
      }

      owners[child] = @entries[child].owner else owner
      id = EntryId { birthplace: owners[child], serial: child }
      folder.links[name] = Link { id, kind: @entries[child].kind }
    }

    spec homes = homes.with_entry(serial, owner)
    stores[owner].adopt(EntryId { birthplace: owner, serial }, folder)
  }

  stores
}
