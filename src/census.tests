import ./layout
import ./names { Name }
import ./store { Folder }

fn id(serial: Int) -> EntryId { EntryId { birthplace: 0, serial } }

// Makes a store of numbered folders, each with its named subfolders.
fn store_of(folders: [(Int, List<(Name, Int)>)]) -> Store {
  var store = Store.new()
  for (serial, children) in folders {
    links = Map.of(children, ((name, child)) => (name, Link { id: id(child), kind: :folder }))
    store.adopt(id(serial), Folder { links })
  }

  store
}

test "an entry belongs to the nearest folder above it that has an owner" {
  tree = layout.parse("/ on 1\n/b/c/f\n/b/ on 0\n/b/c/d/ on 1\n/a\n", 2)
  rows = list_entries(tree.deal(2), tree.root())
  expect rows.map(row => "{names.show_path(row.path, row.link.kind)} {row.owner}")
    == ["/ 1", "/a 1", "/b/ 0", "/b/c/ 0", "/b/c/d/ 1", "/b/c/f 0"]
}

test "each kind of broken tree is noticed" {
  top = store_of([(0, [("a", 1)])])
  below = store_of([(1, [])])
  expect list_entries([top, below], id(0)).size == 2
  expect list_entries([top, below, below], id(0)) fails :two_owners
  expect list_entries([top], id(0)) fails :no_owner
  expect list_entries([below], id(0)) fails :no_owner
  expect list_entries([store_of([(0, [("a", 1), ("b", 1)])]), below], id(0)) fails :two_names

  ring = store_of([(2, [("x", 3)]), (3, [("y", 2)])])
  expect list_entries([top, below, ring], id(0)) fails :cut_off
}

test "a file with a name on each of two servers is noticed" {
  var top = store_of([(0, [("a", 1)])]), below = store_of([(1, [])])
  top.add_link(id(0), "f", Link { id: id(2), kind: :file })
  below.add_link(id(1), "g", Link { id: id(2), kind: :file })
  expect list_entries([top, below], id(0)) fails :two_names
}

test "a folder isn't reached through a file that has its id" {
  var store = store_of([(0, []), (1, [])])
  store.add_link(id(0), "f", Link { id: id(1), kind: :file })
  expect list_entries([store], id(0)) fails :cut_off
}
