// Nobody waits for a server just because it once owned a folder.
import random { Rng }
import ./names { ServerId, show_path }
import ./protocol { Time, Timeout }
import ./runs { Run, run }
import ./storms
import ./traces { burst, idle_until }

test "a list doesn't wait for a former owner that's down" {
  lines = "20100 me list /a\n20000 crash 1 for 9000\n"
  end = run("/a/ on 1\n/x/ on 1", lines + burst(0, "/a", "/x"), servers: 2)
  expect end.owners() == "/a/=0 /x/=1"
  expect end.outcomes() == [:ok] and end.finished_at() < 20_600
}

// Server 1 exports /a to server 2, and long afterwards these lines begin.
fn after_export(lines: Str) -> Run {
  run("/a/ on 1\n/x/ on 1\n/f", "{lines}\n0 ed list / 3 times\n{burst(0, "/a", "/x")}")
}

test "a rename doesn't wait for its target's former owner that's cut off" {
  end = after_export("20100 me rename /f /a/f\n20000 isolate 1 for 9000")
  expect end.owners() == "/a/=2 /a/f=2 /x/=1"
  expect end.outcomes() == [:ok] and end.finished_at() < 20_600
}

test "an operation waits for a present owner that's down" {
  end = after_export("20100 me {each("create", "rename /f")} /a/f\n20000 crash 2 for 9000")
  expect end.owners().starts_with("/a/=2 /a/f=2 ")
  expect end.outcomes() == [:ok] and end.finished_at() > 29_000
}

// A tree and a trace that have moved some folders about. All is quiet again by `now`.
data History {
  servers: Size,
  seed: Int,
  tree: Text,
  lines: Text = "",
  now: Time = 0,
  moves: Int = 0,
  timeout: Timeout? = none,
}

// Each server gets a home, in which it can be made busy.
fn History.new(tree: Str, servers: Size, seed: Int) -> History {
  homes = List.filled_by(servers, id => "/home{id}/ on {id}\n").join("")
  History { servers, seed, tree: homes + tree }
}

// The client "me" comes first, so that lines for it don't renumber the others and change the past.
fn History.go_on(self, lines: Str) -> Run {
  run(@tree, "0 me list / 0 times\n{@lines}{lines}", @seed, @servers, timeout: @timeout)
}

fn History.owners(self, folders: [Text]) -> List<ServerId> {
  @go_on("").rows.filter(row => folders.has(show_path(row.path, :file))).map(row => row.owner)
}

// Every count has faded away by then.
const time_per_move = 20_000

// Gives the folder's owner a reason to export it.
fn History.move(edit self, folder: Text) {
  home = "/home{@owners([folder])[0]}"
  @lines.add("{@now} ann list {folder}\n")
  for client in ["bo", "cy"] { @lines.add("{@now} {client} list {home} 6 times\n") }
  @lines.add(idle_until(@now + 1000))  // Or the run could end before the export.
  @now += time_per_move
  @moves += 1
}

// Draws up to 15 moves of the folders that the errands use.
fn History.draw(edit rng: Rng, seed: Int, has_short_limit: Bool = false) -> History {
  servers = 2 + rng.below(12)
  folders: List<Text> = ["/", "/a", "/a/b", "/c", "/c/d"]
  var history = History("/f\n/a/b/f\n/c/d/\n/c/ on {rng.below(servers)}", servers, seed)

  // The longest errand takes at most 55 ms to commit.
  if has_short_limit { history.timeout = 56 + rng.below(60) }
  for _ in 0..rng.below(16) { history.move(storms.pick(edit rng, folders)) }
  history
}

const outage = 1_000_000_000

// Each operation, and the folders on its paths.
const errands: List<(Text, List<Text>)> = [
  ("list /", ["/"]),
  ("list /a/b", ["/", "/a", "/a/b"]),
  ("create /c/d/g", ["/", "/c", "/c/d"]),
  ("rename /f /g", ["/"]),
  ("rename /f /c/g", ["/", "/c"]),
  ("rename /a/b/f /c/d/g", ["/", "/a", "/a/b", "/c", "/c/d"]),
]

test "an operation needs only the present owners of its folders" (seed: Int) {
  var rng = random.new(seed)
  history = History.draw(edit rng, seed)
  for (operation, path) in errands {
    needed = Set.of(history.owners(path))
    var lines = "{history.now} me {operation}\n"
    for server in 0..history.servers {
      // Owners have to reach each other only for a rename that's across servers.
      troubles: List<Text> = if not needed.has(server) {
        ["crash", "isolate"]
      } else if needed.size == 1 or not operation.starts_with("rename") {
        ["isolate"]
      } else {
        continue
      }

      if rng.chance(0.8) {
        lines.add("{history.now} {storms.pick(edit rng, troubles)} {server} for {outage}\n")
      }
    }

    end = history.go_on(lines)
    expect end.receivers().size == history.moves and end.outcomes() == [:ok]
    expect end.finished_at() - history.now <= 500 * path.size
  }
}

test "with a short limit, former owners fail a repeated operation at most once a folder" (
  seed: Int,
) {
  var rng = random.new(seed)
  history = History.draw(edit rng, seed, has_short_limit: true)
  for (operation, path) in errands {
    needed = history.owners(path)

    // The root is on both of a rename's paths.
    var lines = "{history.now} me {operation} {path.size + 2} times\n"
    for server in 0..history.servers {
      if not needed.has(server) and rng.chance(0.8) {
        trouble = storms.pick(edit rng, ["crash", "isolate"])
        lines.add("{history.now} {trouble} {server} for {outage}\n")
      }
    }

    // A create that timed out may have happened.
    outcomes = history.go_on(lines).outcomes()
    is_made = operation.starts_with("create") and outcomes is [:timed_out, .., :exists]
    expect outcomes.has(:ok) or is_made
  }
}

test "a hundred former owners, each of which points to the next, don't add up" {
  var history = History("/ on 101\n/f\n/a/ on 0", 102, 1)
  history.lines.add("0 isolate 101 for {100 * time_per_move}\n")  // So that it never gets /a.
  for _ in 0..100 {
    former = history.owners(["/a"])[0]
    history.move("/a")
    history.lines.add("{history.now} isolate {former} for {outage}\n")
  }

  expect Set.of(history.go_on("").receivers()).size == 100
  for at in [history.now, history.now + outage] {
    for operation in ["list /a", "rename /f /a/f"] {
      end = history.go_on("{at} me {operation}")
      expect end.outcomes() == [:ok] and end.finished_at() - at <= 500
    }
  }
}

test "an operation goes on when the present owner is back, though a former one isn't" {
  faults = "20000 crash 1 for {outage}\n20000 crash 2 for 9000"
  end = after_export("20100 me {each("create", "rename /f")} /a/f\n{faults}")
  expect end.outcomes() == [:ok] and 29_000 < end.finished_at() < 32_000
}

// Packets are quick only at the start of each round, when exports are made. So requests go to all
// servers, and their late copies reach one owner after another.
test "a request that all servers get takes effect once, while its folder moves" (seed: Int) {
  var lines = ""
  for file in 0..30 { lines.add("0 me create /a/f\n0 me rename /a/f /a/{file}\n") }
  for at in 0..6000 by 200 { lines.add("{at + 60} delay 2000 for 140\n") }
  lines.add("0 duplicate 100% for 6000\n{burst(1000, "/a", "/x")}")

  end = run("/a/\n/x/", lines, seed)
  expect not end.receivers().is_empty()
  expect end.outcomes() == List.filled(60, protocol.Outcome.ok)
  expect end.rows.size == 3 + 30 and not end.owners().contains("/a/f")
}

test "renames that search at the same time each find their own folder's owner" (seed: Int) {
  targets: List<Text> = ["/a", "/b", "/c"]
  var history = History(targets.map(path => "{path}/ on 1\n{path}.f\n").join(""), 8, seed)
  for path in targets { history.move(path) }

  var lines = "{history.now} crash 1 for {outage}\n"
  for at, path in targets { lines.add("{history.now} mv{at} rename {path}.f {path}/f\n") }
  answers = history.go_on(lines).events.filter_map(((at, event)) => {
    if at > history.now and event is :completed(done) { some((at, done.outcome)) } else { none }
  })

  expect answers.size == 3
  for (at, outcome) in answers { expect outcome is :ok and at - history.now <= 500 }
}
