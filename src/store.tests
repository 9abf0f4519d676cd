import ./layout

// The folders' serials count up in the order that they're first named, and the root's is 0.
const nested = "/a/b/\n/a/theirs/ on 1\n/a/theirs/ours/ on 0\n/a/b/c/\n/z/\n/a/f"

fn ours(serial: Int) -> EntryId { EntryId { birthplace: 0, serial } }

fn first_store() -> Store { layout.parse(nested, 2).deal(2)[0] }

test "a branch stops at a delegated folder, and doesn't resume below it" {
  expect first_store().branches([ours(1)]) == [ours(1), ours(2), ours(5)]
  expect first_store().branches([ours(4), ours(6)]) == [ours(4), ours(6)]
}

test "a lineage follows renames and exports, and stops at another owner" {
  var store = first_store()
  expect store.lineage(ours(5)) == [ours(5), ours(2), ours(1), ours(0)]
  expect store.lineage(ours(4)) == [ours(4)]

  store.remove_link(ours(2), "c")
  expect store.lineage(ours(5)) == [ours(5)]
  store.add_link(ours(6), "c", Link { id: ours(5), kind: :folder })
  expect store.lineage(ours(5)) == [ours(5), ours(6), ours(0)]

  store.release(Set.of([ours(6)]), 1)
  expect store.lineage(ours(5)) == [ours(5)] and store.forwarding[ours(6)] == 1
}
