fn folder(serial: Int) -> EntryId { EntryId { birthplace: 0, serial } }

test "a count fades by an eighth in each round, until it's gone" {
  var activity = Activity.new()
  for serial in [1, 1, 2] { activity.count_operation(folder(serial)) }
  activity.fade_until(199)
  expect activity.of(folder(1)) == 2000 and activity.total() == 3000
  activity.fade_until(400)
  expect activity.of(folder(1)) == 1531 and activity.of(folder(3)) == 0
  activity.fade_until(1_000_000_000_000)
  expect activity.counts.is_empty()
}

test "counts that move to another server go on fading on the way" {
  var sender = Activity.new(), receiver = Activity.new()
  for serial in [1, 1, 2] { sender.count_operation(folder(serial)) }
  receiver.count_operation(folder(3))
  receiver.fade_until(200)

  moving = Set.of([folder(1)])
  receiver.absorb(sender.only(moving))
  sender.forget(moving)
  expect receiver.counts == Map.of_pairs([(folder(1), 1750), (folder(3), 875)])
  expect sender.counts == Map.of_pairs([(folder(2), 1000)])
}
