fn folder(serial: Int) -> EntryId { EntryId { birthplace: 0, serial } }

fn list(client: Size, since: Time, serial: Int = 0) -> Request {
  Request { client, number: 1, since, folder: folder(serial), action: :list }
}

test "a line finishes the work in hand, and then takes the oldest" {
  var line = Line.new(10)
  for client, since in [50, 40, 20, 30, 20] { expect line.join(list(client, since), 100) }
  expect line.length() == 5

  var finished = List<(Time, Int)>()
  for now in 100..200 {
    if line.finish(now) is some(request) { finished.push((now, request.client)) }
  }

  expect finished == [(110, 0), (120, 2), (130, 4), (140, 3), (150, 1)]
  expect line.length() == 0 and line.folders.is_empty()
}

test "a copy changes nothing, whether its operation is done, in hand or waiting" {
  var line = Line.new(10)
  for client in 0..3 { _ = line.join(list(client, 0), 0) }
  expect line.finish(10) == list(0, 0)

  expect not line.join(list(each(0..3), 0), 15)
  expect line.finish(20) == list(1, 0) and line.finish(30) == list(2, 0) and line.length() == 0
}
