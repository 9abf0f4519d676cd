import server/scenarios
import ./main { output }
import ./runs { run }
import ./traces { idle_until }

test "a client creates and lists across the boundaries of ownership" {
  end = run(
    "/a/ on 1\n/a/b/ on 2",
    """
      0 ann create /a/b/c/
      0 ann create /a/b/c/f
      0 ann create /a/b/c/f
      0 ann create /a/b/c/f/g
      0 ann list /a/x
      0 ann list /a/b 2 times
      0 ann create /never 0 times
      """,
  )
  expect end.outcomes() == [:ok, :ok, :exists, :not_folder, :missing, :ok, :ok]
  expect end.completions(0)[5].listing == [("c", :folder)]
  expect end.owners() == "/a/=1 /a/b/=2 /a/b/c/=2 /a/b/c/f=2"
}

test "of three clients that create one name at once, one succeeds" (seed: Int) {
  end = run("/a/ on 1", "0 ann create /a/f\n0 bo create /a/f\n0 cy create /a/f", seed)
  expect (end.outcomes(0) + end.outcomes(1) + end.outcomes(2)).count(it => it is :ok) == 1
  expect end.owners() == "/a/=1 /a/f=1"
}

test "an operation waits for its time" {
  [(at, _)] = run("", "1000000000000 ann list /").events else panic("one event")
  expect 1_000_000_000_000 < at <= 1_000_000_000_010
}

test "a client's lines run in order of time, and then in the file's order" with scenarios {
  lines = """
    900 ann rename /d/g /d/h
    500 ann create /d/f
    500 ann rename /d/f /d/g
    0 ann create /d/
    0 ann create /never 0 times
    {idle_until(60_000)}
    """
  expect output("", lines, "--servers 1") == """
    server  load  branch  entry
         0   0.0     0.0  /
         0   0.0     0.0  /d/
         0                /d/h

    server  load  entries
         0   0.0        3

    operations: 4 ok, 0 refused
    exports: 0 done, 0 given up
    settled at: 60001 ms

    """
}

test "a create takes effect once, whatever happens to its packets" (seed: Int) {
  end = run(
    "/a/ on 1",
    """
      0 drop 50% for 2000
      0 duplicate 100% for 2000
      0 delay 100 for 2000
      100 crash 1 for 200
      0 ann create /a/f
      0 ann create /a/g
      0 ann create /a/f
      """,
    seed,
  )
  expect end.outcomes() == [:ok, :ok, :exists]
  expect end.owners() == "/a/=1 /a/f=1 /a/g=1"
}

test "an operation outlasts a very long crash" {
  end = run("", "0 crash 0 for 1000000000000\n0 ann create /f")
  expect end.events
    is [(0, :began(_)), (1_000_000_000_000, :ended(_)), (_, :notice(_, _)), (_, :completed(_))]
  expect end.owners() == "/f=0"
}

test "a run waits for a packet that arrives long after its operation was answered" {
  work = workload.parse("0 delay 1000000 for 1\n0 ann create /f", 1)
  var world = World.new(layout.parse("", 1), work, Setup { server_count: 1, seed: 1 })
  var last_event = 0
  world.run((at, _) => { last_event = at })
  expect last_event < 100 and world.now > 1000
}

const two_homes = "/a/ on 1\n/a/f\n/a/d/g\n/b/ on 2\n/b/h"

test "a renamed file goes to its new folder's owner, and a renamed folder keeps its own" {
  end = run(two_homes, "0 ann rename /a/f /b/f\n0 ann rename /a/d /b/e\n0 ann list /b/e")
  expect end.outcomes() == [:ok, :ok, :ok]
  expect end.owners() == "/a/=1 /b/=2 /b/e/=1 /b/e/g=1 /b/f=2 /b/h=2"
}

test "a new folder has its parent's owner, even if that parent was renamed" with scenarios {
  lines = """
    0 ann rename /a/d/ /b/e/
    0 ann rename /a/f /b/f
    0 ann create /b/e/new/
    0 ann create /b/new/
    {idle_until(60_000)}
    """
  expect output("/ on 2\n/a/ on 1\n/a/d/g\n/a/f\n/b/ on 0\n", lines) == """
    server  load  branch  entry
         2   0.0     0.0  /
         1   0.0     0.0  /a/
         0   0.0     0.0  /b/
         1   0.0     0.0  /b/e/
         1                /b/e/g
         1   0.0     0.0  /b/e/new/
         0                /b/f
         0   0.0     0.0  /b/new/

    server  load  entries
         0   0.0        3
         1   0.0        4
         2   0.0        1

    operations: 4 ok, 0 refused
    exports: 0 done, 0 given up
    settled at: 60001 ms

    """
}

fn refusal(paths: Str) -> protocol.Outcome {
  end = run(two_homes, "0 ann rename {paths}")
  expect end.owners() == run(two_homes, "").owners()
  end.outcomes()[0]
}

test refusal {
  "/a/x /b/x"   => :missing
  "/a/f /x/f"   => :missing
  "/a/f /b/h"   => :exists
  "/a/d /a/d"   => :exists
  "/a/f /b/h/f" => :not_folder
  "/a/f /a/f/f" => :not_folder
  "/a /a/d/a"   => :into_itself
}

test "refused renames leave the tree as it was" with scenarios {
  lines = """
    0 ann rename /a /a/b/a
    0 ann rename /a/f /a/f
    0 ann rename /a/f /g
    0 ann rename /g /a/f/g
    0 ann rename /x /a/b/x
    0 ann rename /g /x/g
    {idle_until(60_000)}
    """
  expect output("/a/b/ on 1\n/a/f\n/g\n", lines, "--servers 2") == """
    server  load  branch  entry
         0   0.0     0.0  /
         0   0.0     0.0  /a/
         1   0.0     0.0  /a/b/
         0                /a/f
         0                /g

    server  load  entries
         0   0.0        4
         1   0.0        1

    operations: 0 ok, 6 refused
    exports: 0 done, 0 given up
    settled at: 60001 ms

    """
}

test "a rename leaves one name, whenever either server crashes or is cut off" {
  fault = "{each(0..30)} {each("crash", "isolate")} {each(0..3)} for {each(1, 300)}"
  end = run(two_homes, "0 ann rename /a/f /b/f\n{fault}")
  expect end.outcomes() == [:ok]
  expect end.owners() == "/a/=1 /a/d/=1 /a/d/g=1 /b/=2 /b/f=2 /b/h=2"
}

test "of two folders that are renamed into each other at once, one moves" (seed: Int) {
  end = run(
    "/p/ on 1\n/p/a/\n/q/ on 2\n/q/b/",
    "0 ann rename /p/a /q/b/a\n0 bo rename /q/b /p/a/b",
    seed,
  )
  expect end.outcomes(0) + end.outcomes(1) is [:ok, :missing] | [:missing, :ok]
  expect end.rows.size == 5
}

test "of two renames to one name, one succeeds and neither entry is lost" (seed: Int) {
  end = run(two_homes, "0 ann rename /a/f /x\n0 bo rename /b/h /x", seed)
  expect end.outcomes(0) + end.outcomes(1) is [:ok, :exists] | [:exists, :ok]
  expect end.rows.size == run(two_homes, "").rows.size
}

test "a rename within a folder moves the entry out, if that folder is replaced meanwhile"
    with scenarios {
  lines = """
    0 crash 1 for 5000
    10 ann rename /a/f /a/g
    100 bo rename /a /old
    100 bo create /a/
    {idle_until(60_000)}
    """
  expect output("/a/ on 1\n/a/f\n", lines, "--servers 2") == """
    server  load  branch  entry
         0   0.0     0.0  /
         0   0.0     0.0  /a/
         0                /a/g
         1   0.0     0.0  /old/

    server  load  entries
         0   0.0        3
         1   0.0        1

    operations: 3 ok, 0 refused
    exports: 0 done, 0 given up
    settled at: 60001 ms

    """
}

test "an operation counts once in each folder that it acts on" (seed: Int) {
  lines = "0 duplicate 100% for 100\n0 ann list /a\n0 ann create /a/f\n0 ann rename /a/f /b/f"
  expect run(two_homes, lines, seed).loads == [0, 3000, 1000]
}

test "loads fade, and a rename within one folder counts twice there" with scenarios {
  lines = """
    0 ann list /a 4 times
    0 bo create /a/b/f
    0 bo rename /a/b/f /a/b/g
    {idle_until(299)}
    """
  expect output("/a/b/ on 1\n", lines, "--servers 2") == """
    server  load  branch  entry
         0   0.0     6.1  /
         0   3.5     6.1  /a/
         1   2.6     2.6  /a/b/
         1                /a/b/g

    server  load  entries
         0   3.5        2
         1   2.6        2

    operations: 6 ok, 0 refused
    exports: 0 done, 0 given up
    settled at: 300 ms

    """
}

test "a crash loses a server's counts" {
  expect run(two_homes, "0 ann list /a\n0 ann list /b\n50 crash 1 for 1").loads == [0, 0, 1000]
}

test "a crash cancels the alarms that were set before it" {
  lines = "0 ann list / 200 times\n50 crash 0 for 1"
  var world =
    World.new(layout.parse("", 1), workload.parse(lines, 1), Setup { server_count: 1, seed: 1 })
  while world.now < 500 { _ = world.step() }
  expect world.agenda.unordered().count(next => next.task is :ring(0, :review_load)) == 1
}

const three_projects = "/w/a/f\n/w/b/f\n/w/c/f"

const three_busy_clients =
  "0 ann list /w/a 400 times\n0 bo list /w/b 400 times\n0 cy list /w/c 400 times"

test "three equally busy folders end up on three servers" (seed: Int) {
  end = run(three_projects, three_busy_clients, seed)
  expect Set.of(end.rows.filter(row => row.path.size == 2).map(row => row.owner)).size == 3
}

test "a quiet system, or one busy folder, exports nothing" {
  end = run(
    three_projects,
    each("0 ann list /w/a 5 times\n0 bo list /w/b 4 times", "0 ann list /w/a 400 times"),
  )
  expect end.rows.all(row => row.owner == 0)
}

// Server 0 is busy at the root and in /a, and at 200 ms it finds server 2 the quietest.
const nested = "/a/b/f\n/a/theirs/ on 1\n/a/theirs/ours/ on 0"

const busy_above =
  "0 ann list / 30 times\n0 bo list /a 4 times\n0 cy list /a/b 4 times\n0 di list /a/theirs"

const after_export = "/a/=2 /a/b/=2 /a/b/f=2 /a/theirs/=1 /a/theirs/ours/=0"

test "an export leaves delegated descendants with their owners, and clients find it" {
  end = run(nested, "{busy_above}\n300 ann list /a/b\n300 ann list /a/theirs/ours")
  expect end.owners() == after_export
  expect end.outcomes().all(outcome => outcome is :ok)
}

test "an export happens whole or not at all, whenever either end crashes or is cut off" {
  fault = "{each(215..245)} {each("crash", "isolate")} {each(0, 2)} for {each(1, 300)}"
  end = run(nested, "{busy_above}\n{fault}\n900 ann list /a/b")
  is_exported = end.events.any(((_, event)) => event is :notice(0, :exported(_)))
  expect end.owners() == if is_exported { after_export } else { run(nested, "").owners() }
}

test "a rename into or out of a branch is kept, whenever it meets the export" {
  (paths, renamed) =
    each(("/a/b/f /a/theirs/f", "/a/theirs/f"), ("/a/theirs/ours /a/b/o", "/a/b/o/"))
  end = run(nested, "{busy_above}\n{each(190..250)} ed rename {paths}\n300 ann list /")
  expect end.outcomes(4) == [:ok]
  expect end.owners().contains(" {renamed}=") and end.rows.size == 6
}

test "a wait runs from the later of an operation's time and the previous answer" (seed: Int) {
  end = run(two_homes, "5 ann list /a/d 2 times\n6 ann list /x\n900 ann rename /a/f /b/f", seed)
  answers = end.events.filter(((_, event)) => event is :completed(_)).map(((at, _)) => at)
  expect end.completions(0).map(done => done.wait)
    == [answers[0] - 5, answers[1] - answers[0], answers[2] - answers[1], answers[3] - 900]
}
