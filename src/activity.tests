fn folder(serial: Int) -> EntryId { EntryId { birthplace: 0, serial } }

test "a count fades by an eighth in each round, until it's gone" {
  var activity = Activity.new()
  for serial in [1, 1, 2] { activity.count_operation(folder(serial)) }
  activity.fade_until(199)
  expect activity.of(folder(1)) == 2000 and activity.total() == 3000
  activity.fade_until(400)
  expect activity.of(folder(1)) == 1531 and activity.of(folder(3)) == 0
  activity.fade_until(1_000_000_000_000)
  expect activity.counts.is_empty()
}
