import ./layout

test "a server looks to its quietest peer, and only if it's well above the average" {
  expect choose_receiver(900, Map.of_pairs([(1, 300), (2, 100), (3, 200)])) == 2
  expect choose_receiver(125, Map.of_pairs([(1, 75)])) is none
  expect choose_receiver(126, Map.of_pairs([(1, 74)])) == 1
  expect choose_receiver(900, Map()) is none
}

// The serials are / 0, /a 1, /a/b 2, /a/c 3, /d 4 and /d/e 5.
const tree = "/a/b/\n/a/c/\n/d/e/"

fn folder(serial: Int) -> EntryId { EntryId { birthplace: 0, serial } }

fn activity_of(operations: [u8; 6]) -> Activity {
  var activity = Activity.new()
  for serial, count in operations {
    for _ in 0..count { activity.count_operation(folder(serial)) }
  }

  activity
}

fn chosen(operations: [u8; 6], room: u8) -> List<Int> {
  store = layout.parse(tree, 1).deal(1)[0]
  choose_branches(store, activity_of(operations), Int(room) * one_operation).map(top => top.serial)
}

test chosen {
  [9, 1, 2, 3, 0, 0], 6  => [1]
  [9, 1, 2, 3, 0, 0], 5  => [3, 2]
  [9, 1, 2, 3, 0, 0], 12 => [1]
  [9, 0, 0, 3, 0, 4], 14 => [5, 3]
  [9, 0, 0, 0, 0, 0], 8  => []
  [0, 0, 0, 0, 0, 0], 8  => []
}

test "a branch whose load has faded below a half stays where it is" {
  store = layout.parse(tree, 1).deal(1)[0]
  var activity = activity_of([0, 0, 1, 0, 0, 0])
  activity.fade_until(1000)
  expect choose_branches(store, activity, 1000) == [folder(2)]
  activity.fade_until(1200)
  expect choose_branches(store, activity, 1000).is_empty()
}

test "a delegated folder's load doesn't count toward its parent's, and each may be chosen" {
  store = layout.parse("{tree}\n/a/b/ on 0", 1).deal(1)[0]
  activity = activity_of([20, 1, 9, 3, 0, 0])
  expect choose_branches(store, activity, 4000) == [folder(1)]
  expect choose_branches(store, activity, 13_000) == [folder(2), folder(1)]
}

test "the chosen branches don't overlap, and fit" (operations: [u8; 6], room: u8) {
  store = layout.parse("{tree}\n{each("", "/a/b/ on 0\n/d/ on 0")}", 1).deal(1)[0]
  tops = choose_branches(store, activity_of(operations), Int(room) * one_operation)
  leaving = store.branches(tops)
  expect Set.of(leaving).size == leaving.size
  expect leaving.sum(id => Int(operations[id.serial])) <= room
}

test "no chosen branch has a folder that's staying" (operations: [u8; 6], room: u8) {
  store = layout.parse("{tree}\n{each("", "/a/b/ on 0\n/d/ on 0")}", 1).deal(1)[0]
  staying = folder(each(0..6))
  tops =
    choose_branches(store, activity_of(operations), Int(room) * one_operation, Set.of([staying]))
  expect not store.branches(tops).has(staying)
}

test "the branches below and beside a folder that's staying may be chosen" {
  store = layout.parse(tree, 1).deal(1)[0]
  expect choose_branches(store, activity_of([9, 5, 3, 0, 2, 0]), 10_000, Set.of([folder(1)]))
    == [folder(2), folder(4)]
}
