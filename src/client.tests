test "a client follows only the first copy of a reply that sends it elsewhere" {
  job = Job { at: 0, operation: Operation { folder: [], action: :list }, times: 1 }
  var client = Client.new(0, EntryId { birthplace: 0, serial: 0 }, [job], 1)
  client.wake(0)
  expect client.take_effects() is [:send(0, _), :wake_at(_)]

  for _ in 0..2 { client.receive(5, 0, Reply { number: 1, answer: :moved(2) }) }
  expect client.take_effects() is [:send(2, _), :wake_at(_)]
}
