test "a client follows only the first copy of a reply that sends it elsewhere" {
  job = Job { at: 0, operation: Operation { folder: [], action: :list }, times: 1 }
  var client = Client.new(0, EntryId { birthplace: 0, serial: 0 }, [job], 1)
  client.wake(0)
  expect client.take_effects() is [:send(0, _), :wake_at(_)]

  for _ in 0..2 { client.receive(5, 0, Reply { number: 1, answer: :moved(2) }) }
  expect client.take_effects() is [:send(2, _), :wake_at(_)]
}

test "a client that gets no answer asks all servers, and remembers which one answered" {
  job = Job { at: 0, operation: Operation { folder: [], action: :list }, times: 2 }
  var client = Client.new(0, EntryId { birthplace: 0, serial: 0 }, [job], 1)
  while client.alarm < 60 {
    client.wake(client.alarm)
    expect client.take_effects() is [:send(0, _), :wake_at(_)]
  }

  now = client.alarm
  client.wake(now)
  expect client.take_effects() is [:broadcast(Request { number: 1, .. }), :wake_at(_)]
  client.receive(now + 5, 2, Reply { number: 1, answer: :listing([]) })
  expect client.take_effects() is [:completed(_), :send(2, _), :wake_at(_)]
}

// A client that has sent its first request, at time 0.
fn hurried(action: protocol.Action, timeout: Timeout) -> Client {
  job = Job { at: 0, operation: Operation { folder: [], action }, times: 2 }
  var client = Client.new(0, EntryId { birthplace: 0, serial: 0 }, [job], 1, timeout)
  client.wake(0)
  _ = client.take_effects()
  client
}

test "a late answer isn't taken for the answer to the next operation" {
  var client = hurried(:create("f", :file), 10)
  late = Reply { number: 1, answer: :done(:ok) }
  if each(true, false) { client.receive(10, 0, late) }
  client.wake(10)
  expect client.take_effects()
    is [:completed(Completion { outcome: :timed_out, wait: 10, .. }), _, :wake_at(20)]

  client.receive(11, 0, late)
  expect client.take_effects().is_empty()
}

// What a client makes of the answer to a rename whose limit is 10 ms.
fn rename_outcome(at: Time, answer: Outcome) -> Outcome? {
  var client = hurried(:rename("f", ["g"]), 10)
  while client.alarm < at { client.wake(client.alarm) }
  client.receive(at, 0, Reply { number: 1, answer: :done(answer) })
  client.take_effects()
    .filter_map(effect => if effect is :completed(done) { some(done.outcome) } else { none })
    .first()
}

test rename_outcome {
  9, :ok       => :ok
  10, :ok      => :ok
  900, :ok     => :ok
  9, :exists   => :exists
  10, :exists  => :timed_out
  900, :exists => :timed_out
}

test "after a timeout, a client asks all servers for that folder until one answers" {
  var client = hurried(:list, 10)
  client.jobs[0].times = 3
  client.wake(10)
  expect client.take_effects() is [:completed(_), :broadcast(_), :wake_at(_)]
  client.receive(15, 2, Reply { number: 2, answer: :listing([]) })
  expect client.take_effects() is [:completed(_), :send(2, _), :wake_at(_)]
}
