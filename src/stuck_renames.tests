// A stuck rename costs no freeze, and holds back no branch that it doesn't touch.
import random
import server/scenarios
import ./line
import ./main { output }
import ./protocol { Time }
import ./runs { Run, run }
import ./storms
import ./traces { burst, idle_until }

// The quiet server 1 is never out of reach, and server 2 is the one that will be.
const tree = "/a/old/\n/b/\n/c/\n/d/\n/s/ on 1\n/t/ on 2\n/a/old/t/ on 2\n"

// These make server 0 busy, and /a/ is the first branch that it would choose.
fn lists(at: Time) -> Text {
  folders = ["/a", "/a", "/b", "/c", "/d"]
  List.filled_by(5, id => "{at} ls{id} list {folders[id]} 200 times\n").join("")
}

fn Run.thaws(self) -> List<Time> {
  @events.filter(((_, event)) => event is :notice(_, :thawed(_, _))).map(((at, _)) => at)
}

fn Run.exports_within_two_seconds(self, start: Time) -> Bool {
  @events.any(((at, event)) => start < at <= start + 2000 and event is :notice(0, :exported(_)))
}

test "after a second, stuck renames cost no freeze, and other branches move" (seed: Int) {
  set_time_limit(120s)
  var rng = random.new(seed)

  // Server 2 has the old name or the new. Server 0 has the other, or just a part of the path.
  (from, to) = each(("/t", "/a/old"), ("/a/old", "/t"), ("/b", "/a/old/t"), ("/s", "/a/old/t"))
  at = 5 + rng.below(30)
  start = 1100 + rng.below(2000)
  var files = ""
  var lines = "{at} {storms.pick(edit rng, ["crash", "isolate"])} 2 for 8000\n{lists(start)}"
  for id in 0..=rng.below(2) * rng.below(30) {
    files.add("{from}/{id}\n")
    lines.add("{rng.below(10)} c{id} rename {from}/{id} {to}/{id}\n")
  }

  // A server may have forgotten how long it has waited.
  if rng.chance(0.5) { lines.add("{start - 10} crash {rng.below(2)} for 5\n") }

  cost = if rng.chance(0.5) { some(line.Cost(2)) } else { none }
  end = run(tree + files, lines, seed, cost: cost)
  expect end.thaws().all(thaw => thaw < start)
  expect end.exports_within_two_seconds(start)
}

test "a stuck rename doesn't stop a server from exporting another branch" with scenarios {
  lines = """
    0 cy rename /t/f /a/old/f
    21 crash 2 for 600000
    5000 p list /a 1000 times
    5000 q list /a 1000 times
    5000 r list /b 1000 times
    5000 s list / 1000 times
    5000 t list / 1000 times
    5000 u list / 1000 times
    5000 v list / 1000 times
    5000 w list / 1000 times
    {idle_until(2_000_000)}
    """
  expect output("/t/ on 2\n/t/f\n/a/old/\n/b/\n", lines, "--timeout 150") == """
    server  load  branch  entry
         0   0.0     0.0  /
         0   0.0     0.0  /a/
         0   0.0     0.0  /a/old/
         1   0.0     0.0  /b/
         2   0.0     0.0  /t/
         2                /t/f

    server  load  entries
         0   0.0        3
         1   0.0        1
         2   0.0        2

    operations: 8000 ok, 0 refused, 1 timed out
    exports: 1 done, 0 given up
    settled at: 2000001 ms

    """
}

// Only /a/ is light enough to move, and nobody asks for the names that the rename held.
test "when the outage is over, the rename's branches can be exported again" {
  (from, to) = each(("/t", "/a/old"), ("/a/old", "/t"))
  lines = """
    0 mv rename {from}/f {to}/f
    {each(10..35)} {each("crash", "isolate")} 2 for 600000
    {burst(601_000, "/a", "/b")}
    """
  end = run("{tree}{from}/f", lines)
  expect end.thaws().is_empty() and end.exports_within_two_seconds(601_000)
}
