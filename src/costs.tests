// Whole runs in which servers take time.
import server/scenarios
import ./main { output }
import ./runs { run }
import ./traces { crowd, idle_until, probe }

test "a server works through its line without a break, oldest first" (seed: Int) {
  work = run("", crowd(8, "list /", gap: 6), seed, 1, cost: 100).work(0)
  expect 101 <= work[0].0 <= 105
  expect work == List.filled_by(8, client => (work[0].0 + 100 * client, client))
}

test "operations in one line take effect in the order that they were sent" with scenarios {
  lines = """
    0 di list /a
    20 cy create /a/f
    40 bo rename /a/f /a/g
    60 ann create /a/f
    {idle_until(60_000)}
    """
  expect output("/a/ on 1\n", lines, "--servers 2 --cost 100") == """
    server  load  branch  entry
         0   0.0     0.0  /
         1   0.0     0.0  /a/
         1                /a/f
         1                /a/g

    server  load  entries  served  peak
         0   0.0        1       0     0
         1   0.0        3       4     4

    operations: 4 ok, 0 refused
    exports: 0 done, 0 given up
    settled at: 60001 ms

    """
}

test "two clients that share a server take longer than one that has its own" with scenarios {
  lines = """
    0 ann list /a 10 times
    0 ann create /ann
    0 bo list /a 10 times
    0 cy list /b 10 times
    0 cy create /cy
    {probe(1450, "/cy", "/cy-in-time")}
    {probe(1450, "/ann", "/ann-in-time")}
    {idle_until(60_000)}
    """
  expect output("/a/ on 1\n/b/ on 2\n", lines, "--servers 3 --cost 100") == """
    server  load  branch  entry
         0   0.0     0.0  /
         1   0.0     0.0  /a/
         0                /ann
         2   0.0     0.0  /b/
         0                /cy-in-time

    server  load  entries  served  peak
         0   0.0        3       4     1
         1   0.0        1      20     2
         2   0.0        1      10     1

    operations: 33 ok, 1 refused
    exports: 0 done, 0 given up
    settled at: 60001 ms

    """
}

test "lost, repeated and late packets cost no more work" with scenarios {
  lines = """
    0 drop 30% for 20000
    0 duplicate 60% for 20000
    0 delay 300 for 20000
    0 ann list /a 8 times
    0 ann create /a/g 2 times
    0 ann rename /a/g /a/h
    0 ann rename /a/h /none/h
    0 ann list /none
    0 ann create /a/f/x
    {idle_until(60_000)}
    """
  expect output("/a/f\n", lines, "--servers 1 --cost 100") == """
    server  load  branch  entry
         0   0.0     0.0  /
         0   0.0     0.0  /a/
         0                /a/f
         0                /a/h

    server  load  entries  served  peak
         0   0.0        4      12     1

    operations: 10 ok, 4 refused
    exports: 0 done, 0 given up
    settled at: 60001 ms

    """
}

test "a lookup doesn't wait in line, so a refusal on the way costs nothing" {
  end = run("/f", "50 ann list {each("/none", "/f/x")}\n{crowd(5, "list /")}", cost: 100)
  expect end.finished_at() <= 60 and end.work(0).size == 5
}

test "lookups and holds pass a long line" with scenarios {
  lines = """
    {crowd(20, "list /")}
    100 ann create /a/f
    100 ann rename /a/f /a/g
    100 ann create /a/done
    {probe(700, "/a/done", "/a/in-time")}
    {idle_until(60_000)}
    """
  expect output("/a/ on 1\n", lines, "--servers 2 --cost 100") == """
    server  load  branch  entry
         0   0.0     0.0  /
         1   0.0     0.0  /a/
         1                /a/g
         1                /a/in-time

    server  load  entries  served  peak
         0   0.0        1      20    20
         1   0.0        3       4     1

    operations: 24 ok, 0 refused
    exports: 0 done, 0 given up
    settled at: 60001 ms

    """
}

test "a crash loses the work in hand, and after it the oldest still goes first" (seed: Int) {
  work = run("", "{crowd(8, "list /", gap: 6)}150 crash 0 for 1", seed, 1, cost: 100).work(0)
  expect work.size == 8 and work[1].0 >= 251

  // The first to ask again finds the server idle.
  expect work[2..].map(((_, client)) => client).is_sorted()
}

test "served and peak count through a crash" with scenarios {
  lines = """
    {crowd(5, "create /a/f#")}
    260 crash 1 for 1000
    {idle_until(60_000)}
    """
  expect output("/a/ on 1\n", lines, "--servers 2 --cost 100") == """
    server  load  branch  entry
         0   0.0     0.0  /
         1   0.0     0.0  /a/
         1                /a/f0
         1                /a/f1
         1                /a/f2
         1                /a/f3
         1                /a/f4

    server  load  entries  served  peak
         0   0.0        1       0     0
         1   0.0        6       5     5

    operations: 5 ok, 0 refused
    exports: 0 done, 0 given up
    settled at: 60001 ms

    """
}

test "a rename that keeps starting again through a very long crash is worked on once" {
  end = run("/f\n/b/ on 2", "0 ann rename /f /b/f\n0 crash 2 for 1000000000000", cost: 100)
  expect end.outcomes() == [:ok] and end.work(0).size == 1 and end.work(2).is_empty()
}

test "a rename that waits for another server doesn't hold up the line" with scenarios {
  lines = """
    0 crash 2 for 5000
    10 ann rename /a/f /b/f
    300 bo create /a/done
    {probe(1000, "/a/done", "/a/in-time")}
    {idle_until(60_000)}
    """
  expect output("/a/ on 1\n/a/f\n/b/ on 2\n", lines, "--servers 3 --cost 100") == """
    server  load  branch  entry
         0   0.0     0.0  /
         1   0.0     0.0  /a/
         1                /a/in-time
         2   0.0     0.0  /b/
         2                /b/f

    server  load  entries  served  peak
         0   0.0        1       0     0
         1   0.0        2       3     1
         2   0.0        2       0     0

    operations: 3 ok, 0 refused
    exports: 0 done, 0 given up
    settled at: 60001 ms

    """
}

// Five have joined the line by 15 ms. Four wait at 200 ms, and two at 400 ms.
test "a line counts at every fading, even on a server that's far from busy" {
  lines = crowd(5, "list /", start: 10)
  at_200 = 875 + 4000
  at_400 = (at_200 + 2000) * 7 / 8 + 2000
  expect run("", lines, servers: 1, cost: 100).loads == [at_400 + 2000]
}

test "a long line makes a server export, though it has finished little" with scenarios {
  lines = """
    {crowd(12, "list /x")}
    50 ann list /a 3 times
    {idle_until(60_000)}
    """
  expect output("/a/\n/x/\n", lines, "--servers 2 --cost 100") == """
    server  load  branch  entry
         0   0.0     0.0  /
         1   0.0     0.0  /a/
         0   0.0     0.0  /x/

    server  load  entries  served  peak
         0   0.0        2      12    13
         1   0.0        1       3     1

    operations: 15 ok, 0 refused
    exports: 1 done, 0 given up
    settled at: 60001 ms

    """
}

// By the time that server 1 can be reached, these clients ask only every second or so.
test "operations go on at their new owner at once, without waiting for a retry" (seed: Int) {
  few = List.filled_by(5, id => "{50 + 20 * id} a{id} list /a\n").join("")
  end = run("/a/\n/x/", "{few}{crowd(100, "list /x")}0 isolate 1 for 5000", seed, 2, cost: 100)
  (exported_at, _) = end.events.first_where(((_, event)) => event is :notice(0, :exported(_)))
    else panic("an export")
  work = end.work(1)
  expect 5000 < exported_at and 101 <= work[0].0 - exported_at <= 105
  expect work.map(((at, _)) => at) == List.filled_by(5, place => work[0].0 + 100 * place)

  // A retry may overtake the backlog, and find the new owner idle. The rest go oldest first.
  clients = work.map(((_, client)) => client)
  expect clients.sorted() == [0, 1, 2, 3, 4] and clients[1..].is_sorted()
}
