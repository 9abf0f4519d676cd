test "a client follows only the first copy of a reply that sends it elsewhere" {
  job = Job { at: 0, operation: Operation { folder: [], action: :list }, times: 1 }
  var client = Client.new(0, EntryId { birthplace: 0, serial: 0 }, [job], 1)
  client.wake(0)
  expect client.take_effects() is [:send(0, _), :wake_at(_)]

  for _ in 0..2 { client.receive(5, 0, Reply { number: 1, answer: :moved(2) }) }
  expect client.take_effects() is [:send(2, _), :wake_at(_)]
}

test "a client that gets no answer asks all servers, and remembers which one answered" {
  job = Job { at: 0, operation: Operation { folder: [], action: :list }, times: 2 }
  var client = Client.new(0, EntryId { birthplace: 0, serial: 0 }, [job], 1)
  while client.alarm < 60 {
    client.wake(client.alarm)
    expect client.take_effects() is [:send(0, _), :wake_at(_)]
  }

  now = client.alarm
  client.wake(now)
  expect client.take_effects() is [:broadcast(Request { number: 1, .. }), :wake_at(_)]
  client.receive(now + 5, 2, Reply { number: 1, answer: :listing([]) })
  expect client.take_effects() is [:completed(_), :send(2, _), :wake_at(_)]
}
