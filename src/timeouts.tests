// Whole runs in which clients give up.
import random
import ./protocol { Outcome }
import ./runs { run }
import ./storms
import ./traces { burst }

const source_and_target = "/a/ on 1\n/a/f\n/b/ on 2"
const with_old_name = "/a/=1 /a/f=1 /b/=2"
const with_new_name = "/a/=1 /b/=2 /b/f=2"

test "a rename has its new name just if it's ok, wherever its limit and a fault fall" {
  trouble = each("crash 1", "crash 2", "isolate 1", "drop 100%", "delay 90")
  lines = "0 ann rename /a/f /b/f\n{each(0..30)} {trouble} for 300"
  limit = each(10, 15, 20, 25, 100)
  end = run(source_and_target, lines, timeout: limit)
  [done] = end.completions(0) else panic("one answer")
  if done.outcome is :ok {
    expect end.owners() == with_new_name
  } else {
    expect done.outcome is :timed_out and done.wait >= limit and end.owners() == with_old_name
  }
}

// A retry that's on its way at the limit may fetch the answer sooner.
test "a rename into a server that's down is given up within a round trip of its limit" (seed: Int) {
  lines = "0 ann rename /a/f /b/f\n0 crash 2 for 60000"
  end = run(source_and_target, lines, seed, cost: each(none, some(100)), timeout: 5000)
  expect end.outcomes() == [:timed_out] and 5000 < end.finished_at() <= 5010
  expect end.owners() == with_old_name
}

test "if the question at the limit is lost, the client soon asks again" (seed: Int) {
  lines = "0 ann rename /a/f /b/f\n0 crash 2 for 60000\n5000 drop 100% for 1"
  end = run(source_and_target, lines, seed, timeout: 5000)
  expect end.outcomes() == [:timed_out] and 5000 < end.finished_at() <= 5050
}

test "a rename that was sent to a server that's down waits for it, and costs it nothing" {
  end = run(
    source_and_target,
    "0 ann rename /a/f /b/f\n0 crash 1 for 5000",
    cost: 100,
    timeout: 1000,
  )
  expect end.outcomes() == [:timed_out] and end.finished_at() > 5000
  expect end.owners() == with_old_name and end.work(1).is_empty()
}

test "a rename whose ok is lost until after its limit is still ok" (seed: Int) {
  end = run("/f", "0 ann rename /f /g\n1 drop 100% for 5000", seed, timeout: 1000)
  expect end.outcomes() == [:ok] and end.finished_at() > 5000 and end.owners() == "/g=0"
}

// The lists take until some 300 ms, and so ann's operation is worked on from then.
const three_lists = "0 bo list /\n0 cy list /\n0 di list /"

test "a rename that times out in line is worked on, and changes nothing" (seed: Int) {
  end = run("/f", "10 ann rename /f /g\n{three_lists}", seed, 1, cost: 100, timeout: 150)
  expect end.outcomes() == [:timed_out] and end.finished_at() <= 170
  expect end.work(0)[3] is (401..=405, 0) and end.owners() == "/f=0"
}

test "a create that times out in line is worked on, and carried out" (seed: Int) {
  end = run("", "10 ann create /f\n{three_lists}", seed, 1, cost: 100, timeout: 150)
  expect end.outcomes() == [:timed_out] and end.finished_at() == 160
  expect end.work(0)[3] is (401..=405, 0) and end.owners() == "/f=0"
}

// Server 1 has exported /a by then. A limit of 50 ms is up before a request is broadcast.
test "a short limit doesn't tie a client to a former owner that's down" (seed: Int) {
  lines = "20100 me list /a 20 times\n20000 crash 1 for 9000\n{burst(0, "/a", "/x")}"
  end = run("/a/ on 1\n/x/ on 1", lines, seed, 2, timeout: 50)
  expect end.owners() == "/a/=0 /x/=1"
  expect end.outcomes() == [Outcome.timed_out] + List.filled(19, Outcome.ok)
}

test "nor does it tie a repeated rename to its target's former owner" {
  lines = """
    0 p list /x 100 times
    0 q list /y 100 times
    5000 crash 1 for 60000
    7000 ann list /y 3 times
    8000 ann rename /s/f /y/f 1000 times
    """
  end = run("/x/ on 1\n/y/ on 1\n/s/ on 2\n/s/f", lines, timeout: each(50..130))
  expect end.outcomes(2)[3..8].has(:ok) and end.owners().ends_with(" /y/=0 /y/f=0")
}

test "a limit that's never reached changes nothing, through any exports and faults" (seed: Int) {
  var rng = random.new(seed)
  servers = storms.server_count(edit rng)
  tree = storms.tree(edit rng, servers)
  lines = storms.writers(edit rng) + storms.readers(edit rng) + storms.faults(edit rng, servers)
  cost = each(none, some(storms.cost(seed)))
  patient = run(tree, lines, seed, servers, cost)
  limited = run(tree, lines, seed, servers, cost, timeout: 1_000_000_000_000)
  expect limited.rows == patient.rows and limited.loads == patient.loads
  for client in 0..16 {
    expect limited.completions(client) == patient.completions(client)
  }
}

// Cy's rename is cut off with some of its names held, and ann's may wait for any of them. Her own
// server is cut off too, so it can't take back what it has asked for.
test "a rename that timed out while it waited changes no answer of mine" (seed: Int) {
  var rng = random.new(seed)
  tree = "/a/\n/b/ on 1\n/b/d/ on 0\n/c/ on 2\n/c/f\n/g"
  scenes: List<(Text, Text, List<Text>)> = [
    ("/a/d", "/a /z", ["rename /g /a/g"]),
    ("/d", "/c/f /d", ["rename /g /d", "create /d", "list /"]),
    ("/d", "/c/f /d/f", ["rename /d /e"]),
  ]

  for (target, paths, errands) in scenes {
    for at in 5..25 {
      limit = 200 + rng.below(3000)
      lines = """
        {5000 + rng.below(9000)} me {storms.pick(edit rng, errands)}
        0 cy rename /b/d {target}
        {at} isolate 1 for {if target == "/d" { 4000 } else { 60_000 }}
        150 isolate 2 for 60000
        """
      alone = run(tree, lines, seed, timeout: limit)
      end = run(tree, "{lines}\n100 ann rename {paths}", seed, timeout: limit)
      if end.outcomes(2) == [:timed_out] { expect end.outcomes() == alone.outcomes() }
    }
  }
}
