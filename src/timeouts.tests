// Whole runs in which clients give up.
import random
import server/scenarios
import ./main { output }
import ./protocol { Outcome }
import ./runs { run }
import ./storms
import ./traces { burst, crowd, idle_until, probe }

test "each repeat times out by itself, and the log and the waits show it" with scenarios {
  lines = """
    0 crash 0 for 5000
    100 ann list /a 3 times
    """
  expect output("/a/\n", lines, "--servers 1 --timeout 1000 --log --waits") == """
         0  crash of server 0 begins
      1100  ann list /a/: timed out
      2100  ann list /a/: timed out
      3100  ann list /a/: timed out
      5000  crash of server 0 ends

    server  load  branch  entry
         0   0.0     0.0  /
         0   0.0     0.0  /a/

    server  load  entries
         0   0.0        2

    wait (ms)  count  median   p99  longest
    list           3    1000  1000     1000
    all            3    1000  1000     1000

    operations: 0 ok, 0 refused, 3 timed out
    exports: 0 done, 0 given up
    settled at: 5000 ms

    """
}

test "one limit covers an operation's lookups and retries" with scenarios {
  lines = """
    0 crash 1 for 400
    5 crash 2 for 5000
    10 ann list /a/b
    """
  expect output("/a/ on 1\n/a/b/ on 2\n", lines, "--timeout 1000 --log") == """
         0  crash of server 1 begins
         5  crash of server 2 begins
       400  crash of server 1 ends
      1010  ann list /a/b/: timed out
      5005  crash of server 2 ends

    server  load  branch  entry
         0   0.0     0.0  /
         1   0.0     0.0  /a/
         2   0.0     0.0  /a/b/

    server  load  entries
         0   0.0        1
         1   0.0        1
         2   0.0        1

    operations: 0 ok, 0 refused, 1 timed out
    exports: 0 done, 0 given up
    settled at: 5005 ms

    """
}

test "an answer in the millisecond of the limit is too late" with scenarios {
  lines = """
    0 ann list / 200 times
    {idle_until(60_000)}
    """
  expect output("/f\n", lines, "--servers 1 --timeout 2 --waits") == """
    server  load  branch  entry
         0   0.0     0.0  /
         0                /f

    server  load  entries
         0   0.0        2

    wait (ms)  count  median  p99  longest
    list         200       2    2        2
    all          200       2    2        2

    operations: 0 ok, 0 refused, 200 timed out
    exports: 0 done, 0 given up
    settled at: 60001 ms

    """
}

test "a client that times out goes on to its next operation" with scenarios {
  lines = """
    0 crash 1 for 5000
    10 ann create /a/f
    10 ann create /done
    10 ann list /none
    {probe(1500, "/done", "/in-time")}
    {idle_until(60_000)}
    """
  expect output("/a/ on 1\n", lines, "--servers 2 --timeout 1000") == """
    server  load  branch  entry
         0   0.0     0.0  /
         1   0.0     0.0  /a/
         0                /in-time

    server  load  entries
         0   0.0        2
         1   0.0        1

    operations: 2 ok, 1 refused, 1 timed out
    exports: 0 done, 0 given up
    settled at: 60001 ms

    """
}

test "the summary counts timeouts even if there are none" with scenarios {
  lines = """
    0 crash 1 for 3000
    10 ann rename /a/f /b/g
    10 ann create /b/g
    {idle_until(60_000)}
    """
  expect output("/a/ on 1\n/a/f\n/b/\n", lines, "--servers 2 --timeout 1000000000000") == """
    server  load  branch  entry
         0   0.0     0.0  /
         1   0.0     0.0  /a/
         0   0.0     0.0  /b/
         0                /b/g

    server  load  entries
         0   0.0        3
         1   0.0        1

    operations: 1 ok, 1 refused, 0 timed out
    exports: 0 done, 0 given up
    settled at: 60001 ms

    """
}

const source_and_target = "/a/ on 1\n/a/f\n/b/ on 2"
const with_old_name = "/a/=1 /a/f=1 /b/=2"
const with_new_name = "/a/=1 /b/=2 /b/f=2"

test "a rename has its new name just if it's ok, wherever its limit and a fault fall" {
  trouble = each("crash 1", "crash 2", "isolate 1", "drop 100%", "delay 90")
  lines = "0 ann rename /a/f /b/f\n{each(0..30)} {trouble} for 300"
  limit = each(10, 15, 20, 25, 100)
  end = run(source_and_target, lines, timeout: limit)
  [done] = end.completions(0) else panic("one answer")
  if done.outcome is :ok {
    expect end.owners() == with_new_name
  } else {
    expect done.outcome is :timed_out and done.wait >= limit and end.owners() == with_old_name
  }
}

test "a rename that times out on the way to its folder never happens" with scenarios {
  lines = """
    0 crash 0 for 5000
    10 ann create /a/new
    10 ann rename /a/f /a/g
    6000 ann rename /a/f /a/h
    {idle_until(60_000)}
    """
  expect output("/a/ on 1\n/a/f\n", lines, "--servers 2 --timeout 2000") == """
    server  load  branch  entry
         0   0.0     0.0  /
         1   0.0     0.0  /a/
         1                /a/h

    server  load  entries
         0   0.0        1
         1   0.0        2

    operations: 1 ok, 0 refused, 2 timed out
    exports: 0 done, 0 given up
    settled at: 60001 ms

    """
}

// A retry that's on its way at the limit may fetch the answer sooner.
test "a rename into a server that's down is given up within a round trip of its limit" (seed: Int) {
  lines = "0 ann rename /a/f /b/f\n0 crash 2 for 60000"
  end = run(source_and_target, lines, seed, cost: each(none, some(100)), timeout: 5000)
  expect end.outcomes() == [:timed_out] and 5000 < end.finished_at() <= 5010
  expect end.owners() == with_old_name
}

test "if a rename's request at its limit is lost, the client soon asks again" (seed: Int) {
  lines = "0 ann rename /a/f /b/f\n0 crash 2 for 60000\n5000 drop 100% for 1"
  end = run(source_and_target, lines, seed, timeout: 5000)
  expect end.outcomes() == [:timed_out] and 5000 < end.finished_at() <= 5050
}

test "a rename that was sent to a server that's down waits for it, and costs it nothing" {
  end = run(
    source_and_target,
    "0 ann rename /a/f /b/f\n0 crash 1 for 5000",
    cost: 100,
    timeout: 1000,
  )
  expect end.outcomes() == [:timed_out] and end.finished_at() > 5000
  expect end.owners() == with_old_name and end.work(1).is_empty()
}

test "a rename whose ok is lost until after its limit is still ok" (seed: Int) {
  end = run("/f", "0 ann rename /f /g\n1 drop 100% for 5000", seed, timeout: 1000)
  expect end.outcomes() == [:ok] and end.finished_at() > 5000 and end.owners() == "/g=0"
}

test "an operation that times out in line is still served" with scenarios {
  lines = """
    {crowd(5, "list /", gap: 10)}
    {idle_until(60_000)}
    """
  expect output("/f\n", lines, "--servers 1 --cost 100 --timeout 250") == """
    server  load  branch  entry
         0   0.0     0.0  /
         0                /f

    server  load  entries  served  peak
         0   0.0        2       5     5

    operations: 2 ok, 0 refused, 3 timed out
    exports: 0 done, 0 given up
    settled at: 60001 ms

    """
}

// The lists take until some 300 ms, and so ann's operation is worked on from then.
const three_lists = "0 bo list /\n0 cy list /\n0 di list /"

test "a rename that times out in line is worked on, and changes nothing" (seed: Int) {
  end = run("/f", "10 ann rename /f /g\n{three_lists}", seed, 1, cost: 100, timeout: 150)
  expect end.outcomes() == [:timed_out] and end.finished_at() <= 170
  expect end.work(0)[3] is (401..=405, 0) and end.owners() == "/f=0"
}

test "a create that times out in line is worked on, and carried out" (seed: Int) {
  end = run("", "10 ann create /f\n{three_lists}", seed, 1, cost: 100, timeout: 150)
  expect end.outcomes() == [:timed_out] and end.finished_at() == 160
  expect end.work(0)[3] is (401..=405, 0) and end.owners() == "/f=0"
}

test "of a create and a rename that time out in one line, only the create happens" with scenarios {
  lines = """
    0 bo list /
    10 cy list /
    20 ann create /late
    30 di rename /f /g
    {idle_until(60_000)}
    """
  expect output("/f\n", lines, "--servers 1 --cost 100 --timeout 250") == """
    server  load  branch  entry
         0   0.0     0.0  /
         0                /f
         0                /late

    server  load  entries  served  peak
         0   0.0        3       4     4

    operations: 2 ok, 0 refused, 2 timed out
    exports: 0 done, 0 given up
    settled at: 60001 ms

    """
}

// Server 1 has exported /a by then. A limit of 50 ms is up before a request is broadcast.
test "a short limit doesn't tie a client to a former owner that's down" (seed: Int) {
  lines = "20100 me list /a 20 times\n20000 crash 1 for 9000\n{burst(0, "/a", "/x")}"
  end = run("/a/ on 1\n/x/ on 1", lines, seed, 2, timeout: 50)
  expect end.owners() == "/a/=0 /x/=1"
  expect end.outcomes() == [Outcome.timed_out] + List.filled(19, Outcome.ok)
}

test "a short limit doesn't tie a repeated rename to its target's former owner" {
  lines = """
    0 p list /x 100 times
    0 q list /y 100 times
    5000 crash 1 for 60000
    7000 ann list /y 3 times
    8000 ann rename /s/f /y/f 1000 times
    """
  end = run("/x/ on 1\n/y/ on 1\n/s/ on 2\n/s/f", lines, timeout: each(50..130))
  expect end.outcomes(2)[3..8].has(:ok) and end.owners().ends_with(" /y/=0 /y/f=0")
}

test "a limit that's never reached changes nothing, through any exports and faults" (seed: Int) {
  storm = storms.draw(seed)
  cost = each(none, some(storms.cost(seed)))
  patient = storm.run(cost)
  limited = storm.run(cost, timeout: 1_000_000_000_000)
  expect limited.rows == patient.rows and limited.loads == patient.loads
  for client in 0..16 {
    expect limited.completions(client) == patient.completions(client)
  }
}

// Cy's rename is cut off with some of its names held, and ann's may wait for any of them. Her own
// server is cut off too, so it can't take back what it has asked for.
test "a rename that timed out while it waited changes no answer of mine" (seed: Int) {
  var rng = random.new(seed)
  tree = "/a/\n/b/ on 1\n/b/d/ on 0\n/c/ on 2\n/c/f\n/g"
  scenes: List<(Text, Text, List<Text>)> = [
    ("/a/d", "/a /z", ["rename /g /a/g"]),
    ("/d", "/c/f /d", ["rename /g /d", "create /d", "list /"]),
    ("/d", "/c/f /d/f", ["rename /d /e"]),
  ]

  for (target, paths, errands) in scenes {
    for at in 5..25 {
      limit = 200 + rng.below(3000)
      lines = """
        {5000 + rng.below(9000)} me {storms.pick(edit rng, errands)}
        0 cy rename /b/d {target}
        {at} isolate 1 for {if target == "/d" { 4000 } else { 60_000 }}
        150 isolate 2 for 60000
        """
      alone = run(tree, lines, seed, timeout: limit)
      end = run(tree, "{lines}\n100 ann rename {paths}", seed, timeout: limit)
      if end.outcomes(2) == [:timed_out] { expect end.outcomes() == alone.outcomes() }
    }
  }
}

test "a rename that has timed out doesn't fail later ones" with scenarios {
  lines = """
    0 cy rename /b/f /a/f
    14 crash 1 for 60000
    100 ann rename /a /z
    5000 bo rename /g /a/g
    50000 di rename /g /a/g
    {idle_until(2_000_000)}
    """
  expect output("/a/\n/b/ on 1\n/b/f\n/g\n", lines, "--timeout 3000") == """
    server  load  branch  entry
         0   0.0     0.0  /
         0   0.0     0.0  /a/
         0                /a/g
         1   0.0     0.0  /b/
         1                /b/f

    server  load  entries
         0   0.0        3
         1   0.0        2
         2   0.0        0

    operations: 1 ok, 1 refused, 2 timed out
    exports: 0 done, 0 given up
    settled at: 2000001 ms

    """
}

test "a rename that hasn't timed out keeps its turn" with scenarios {
  lines = """
    0 cy rename /b/f /a/f
    18 isolate 1 for 60000
    100 ann rename /a /z
    5000 bo rename /g /a/g
    50000 di rename /g /a/g
    {idle_until(2_000_000)}
    """
  expect output("/a/\n/b/ on 1\n/b/f\n/g\n", lines, "--timeout 1000000") == """
    server  load  branch  entry
         0   0.0     0.0  /
         1   0.0     0.0  /b/
         0                /g
         0   0.0     0.0  /z/
         0                /z/f

    server  load  entries
         0   0.0        4
         1   0.0        1
         2   0.0        0

    operations: 2 ok, 2 refused, 0 timed out
    exports: 0 done, 0 given up
    settled at: 2000001 ms

    """
}
