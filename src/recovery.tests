// How long an outage lasted doesn't decide how long I wait, if I begin after it.
import random { Rng }
import server/scenarios
import ./main { output }
import ./protocol { Time }
import ./runs { run }
import ./storms
import ./traces { idle_until, probe }

// From under a second to over a decade.
fn outage_length(edit rng: Rng) -> Time { 500 * 10.pow(rng.below(10)) + rng.below(500) }

fn trouble(edit rng: Rng, servers: Size) -> Text {
  server = rng.below(servers)
  storms.pick(edit rng, ["crash {server}", "isolate {server}", "drop 100%", "delay 1000000000000"])
}

// Each operation, and the number of folders on its paths.
const errands: List<(Text, Int)> = [
  ("list /a/b", 3),
  ("list /a/b/0", 4),
  ("create /a/b/1", 3),
  ("rename /a /z", 1),
  ("rename /f /a/b/2", 3),
  ("rename /f /a/b/3/f", 4),
  ("rename /f /a/b/f", 3),
]

test "renames that an outage cut short add at most 500 ms a folder afterwards" (seed: Int) {
  var rng = random.new(seed)
  at = rng.below(50)
  length = outage_length(edit rng)
  var tree = "/f\n/a/ on {rng.below(4)}\n/a/b/ on {rng.below(4)}\n", lines = ""
  for _ in 0..=rng.below(2) { lines.add("{at} {trouble(edit rng, 4)} for {length}\n") }
  for id in 0..=rng.below(12) {
    tree.add("/from{id}/ on {rng.below(4)}\n/from{id}/d/\n")
    lines.add("{rng.below(20)} c{id} rename /from{id}/d /a/b/{id}\n")
  }

  // These may join a queue, and so stand between me and the rename.
  if rng.chance(0.5) { lines.add("100 ann list /a/b\n") }
  if rng.chance(0.5) { lines.add("100 bo rename /a /f\n") }

  timeout = if rng.chance(0.5) { some(protocol.Timeout(3000)) } else { none }
  start = at + length + 1 + rng.below(2) * rng.below(1000)
  for (operation, folders) in errands {
    end = run(tree, "{start} me {operation}\n{lines}", seed, 4, timeout: timeout)
    expect end.completions(0)[0].wait <= 500 * folders
  }
}

test "lists that begin after an isolation don't wait for the rename that it cut short"
    with scenarios {
  lines = """
    0 cy rename /b/f /a/f
    18 isolate 1 for 600000
    630000 bo list /a 20 times
    {idle_until(2_000_000)}
    """
  expect output("/a/\n/b/ on 1\n/b/f\n", lines, "--timeout 3000") == """
    server  load  branch  entry
         0   0.0     0.0  /
         0   0.0     0.0  /a/
         0                /a/f
         1   0.0     0.0  /b/

    server  load  entries
         0   0.0        3
         1   0.0        1
         2   0.0        0

    operations: 21 ok, 0 refused, 0 timed out
    exports: 0 done, 0 given up
    settled at: 2000001 ms

    """
}

test "a list that begins after a very long crash doesn't wait for the rename that it cut short"
    with scenarios {
  lines = """
    0 cy rename /b/f /a/f
    18 crash 1 for 100000000000
    100000001000 bo list /a
    100000001000 bo create /done
    {probe(100_000_003_000, "/done", "/in-time")}
    {idle_until(900_000_000_000)}
    """
  expect output("/a/\n/b/ on 1\n/b/f\n", lines) == """
    server  load  branch  entry
         0   0.0     0.0  /
         0   0.0     0.0  /a/
         0                /a/f
         1   0.0     0.0  /b/
         0                /in-time

    server  load  entries
         0   0.0        4
         1   0.0        1
         2   0.0        0

    operations: 4 ok, 0 refused
    exports: 0 done, 0 given up
    settled at: 900000000001 ms

    """
}

// Server 1 exports /y/ to server 0 at about 230 ms.
const sender_tree = "/f\n/x/ on 1\n/y/ on 1\n/y/g"
const export = "0 p list /x 18 times\n0 r list /x 18 times\n0 q list /y 18 times\n"

test "an export that an outage cut short adds at most 500 ms afterwards" (seed: Int) {
  var rng = random.new(seed)
  for at in 224..240 {
    length = outage_length(edit rng)
    operation =
      storms.pick(edit rng, ["list /y", "create /y/f", "rename /f /y/f", "rename /y/g /g"])

    // If I time out during the outage, I only ask by broadcast afterwards.
    lines = """
      240 me list /y {rng.below(2)} times
      {at + length + 1001} me {operation}
      {at} {trouble(edit rng, 2)} for {length + 1000}
      {export}
      """
    end = run(sender_tree, lines, seed, 2, timeout: 950)
    expect end.completions(0).last() is some(done) and done.outcome is :ok and done.wait <= 500
  }
}

test "a list that begins after an isolation doesn't wait for the export that it cut short"
    with scenarios {
  lines = """
    0 p list /x 18 times
    0 r list /x 18 times
    0 q list /y 18 times
    234 isolate 1 for 600000
    601000 bo list /y
    601000 bo create /done
    {probe(603_000, "/done", "/in-time")}
    {idle_until(2_000_000)}
    """
  expect output("/x/ on 1\n/y/ on 1\n", lines, "--servers 2") == """
    server  load  branch  entry
         0   0.0     0.0  /
         0                /in-time
         1   0.0     0.0  /x/
         0   0.0     0.0  /y/

    server  load  entries
         0   0.0        3
         1   0.0        1

    operations: 57 ok, 0 refused
    exports: 1 done, 0 given up
    settled at: 2000001 ms

    """
}

test "the waits for many renames that an outage cut short don't add up" (seed: Int) {
  var tree = "/a/\n", lines = "600019 me list /a\n18 isolate 0 for 600000\n"
  for id in 0..500 {
    tree.add("/{id}/ on {1 + id % 250}\n/{id}/f\n")
    lines.add("0 c{id} rename /{id}/f /a/{id}\n")
  }

  done = run(tree, lines, seed, 251, timeout: 200).completions(0)[0]
  expect done.outcome is :ok
}

test "many renames that a crash left queued for my name add at most 500 ms" {
  var tree = "/f\n/b/ on 1\n", lines = "600030 me rename /f /x\n{each(4..7)} crash 1 for 600000\n"
  for id in 0..1000 {
    tree.add("/b/{id}\n")
    lines.add("0 c{id} rename /b/{id} /x\n")
  }

  expect run(tree, lines, each(1..4)).completions(0)[0].wait <= 500
}

test "after one server's outage, I don't wait for another's that goes on" {
  lines = """
    600019 me list /a
    0 ann rename /c/f /a/d/f
    0 bo rename /b/f /a/f
    {each(10..25)} isolate 1 for 599990
    {each(10..25)} isolate 2 for 1000000000
    """
  expect run("/a/d/\n/b/ on 1\n/b/f\n/c/ on 2\n/c/f", lines).completions(0)[0].wait <= 500
}
