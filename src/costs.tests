// Whole runs in which servers take time.
import ./runs { run }
import ./traces { crowd }

test "a server works through its line without a break, oldest first" (seed: Int) {
  work = run("", crowd(8, "list /", gap: 6), seed, 1, cost: 100).work(0)
  expect 101 <= work[0].0 <= 105
  expect work == List.filled_by(8, client => (work[0].0 + 100 * client, client))
}

test "a lookup doesn't wait in line, so a refusal on the way costs nothing" {
  end = run("/f", "50 ann list {each("/none", "/f/x")}\n{crowd(5, "list /")}", cost: 100)
  expect end.finished_at() <= 60 and end.work(0).size == 5
}

test "a crash loses the work in hand, and after it the oldest still goes first" (seed: Int) {
  work = run("", "{crowd(8, "list /", gap: 6)}150 crash 0 for 1", seed, 1, cost: 100).work(0)
  expect work.size == 8 and work[1].0 >= 251

  // The first to ask again finds the server idle.
  expect work[2..].map(((_, client)) => client).is_sorted()
}

test "a rename that keeps starting again through a very long crash is worked on once" {
  end = run("/f\n/b/ on 2", "0 ann rename /f /b/f\n0 crash 2 for 1000000000000", cost: 100)
  expect end.outcomes() == [:ok] and end.work(0).size == 1 and end.work(2).is_empty()
}

// Five have joined the line by 15 ms. Four wait at 200 ms, and two at 400 ms.
test "a line counts at every fading, even on a server that's far from busy" {
  lines = crowd(5, "list /", start: 10)
  at_200 = 875 + 4000
  at_400 = (at_200 + 2000) * 7 / 8 + 2000
  expect run("", lines, servers: 1, cost: 100).loads == [at_400 + 2000]
}

// By the time that server 1 can be reached, these clients ask only every second or so.
test "operations go on at their new owner at once, without waiting for a retry" (seed: Int) {
  few = List.filled_by(5, id => "{50 + 20 * id} a{id} list /a\n").join("")
  end = run("/a/\n/x/", "{few}{crowd(100, "list /x")}0 isolate 1 for 5000", seed, 2, cost: 100)
  (exported_at, _) = end.events.first_where(((_, event)) => event is :notice(0, :exported(_)))
    else panic("an export")
  work = end.work(1)
  expect 5000 < exported_at and 101 <= work[0].0 - exported_at <= 105
  expect work.map(((at, _)) => at) == List.filled_by(5, place => work[0].0 + 100 * place)

  // A retry may overtake the backlog, and find the new owner idle. The rest go oldest first.
  clients = work.map(((_, client)) => client)
  expect clients.sorted() == [0, 1, 2, 3, 4] and clients[1..].is_sorted()
}
