fn folder(serial: Int) -> EntryId { EntryId { birthplace: 0, serial } }

fn list(client: Size, since: Time, serial: Int = 0) -> Request {
  Request { client, number: 1, since, folder: folder(serial), action: :list }
}

test "a line finishes the work in hand, and then takes the oldest" {
  var line = Line.new(10)
  for client, since in [50, 40, 20, 30, 20] { expect line.join(list(client, since), 100) }
  expect line.length() == 5

  var finished = List<(Time, Int)>()
  for now in 100..200 {
    if line.finish(now) is some(request) { finished.push((now, request.client)) }
  }

  expect finished == [(110, 0), (120, 2), (130, 4), (140, 3), (150, 1)]
  expect line.length() == 0 and line.folders.is_empty()
}

test "a copy changes nothing, whether its operation is done, in hand or waiting" {
  var line = Line.new(10)
  for client in 0..3 { _ = line.join(list(client, 0), 0) }
  expect line.finish(10) == list(0, 0)

  expect not line.join(list(each(0..3), 0), 15)
  expect line.finish(20) == list(1, 0) and line.finish(30) == list(2, 0) and line.length() == 0
}

test "an export takes just its folders' operations, and the next work begins at once" {
  var line = Line.new(10)
  for client, serial in [1, 1, 2, 1, 1] { _ = line.join(list(client, client, serial), 5) }
  expect line.finish(15) == list(0, 0, 1)

  expect line.withdraw(Set.of([folder(3)]), 17).is_empty() and line.in_hand?.began == 15
  expect line.withdraw(Set.of([folder(1)]), 18).map(request => request.since) == [0, 1, 3, 4]
  expect line.length() == 1 and line.folders.keys() == [folder(2)] and line.worked.is_empty()
  expect line.finish(25) is none and line.finish(28) == list(2, 2, 2)
}
