// Rule 7 has to hold while the other clients go on working, and not just because the trace ends.
import ./protocol { Time }
import ./runs { Run, run }
import ./traces { crowd }

const tree = "/tmp/\n/f\n/new/ on 1\n/new/d/x\n/far/ on 2\n/far/e/x\n/far/x"

// Returns the longest time that an operation took, of clients that work without a break.
fn longest_wait(end: Run, first_client_starts: Time = 0) -> Time {
  var latest = Map.of_pairs([(0, first_client_starts)]), longest = 0
  for (at, event) in end.events {
    :completed(done) = event else continue
    longest = max(longest, at - (latest.put(done.client, at) else 0))
  }

  longest
}

fn length(end: Run) -> Time { end.events[end.events.size - 1].0 }

// Clients that each create files in /tmp, and rename them into /new as they go, for about 3 s.
fn deliveries(clients: Int) -> Text {
  var lines = ""
  for client in 0..clients {
    for file in 0..100 {
      name = "{client}-{file}"
      lines.add("0 c{client} create /tmp/{name}\n0 c{client} rename /tmp/{name} /new/{name}\n")
    }
  }

  lines
}

test "a stream of renames into a folder doesn't keep a list of it waiting" {
  end = run(tree, "500 ls list /new\n{deliveries(each(8, 16, 64))}")
  expect end.outcomes() == [:ok]
  expect longest_wait(end, 500) < 100 and length(end) > 2500
}

test "a stream of lists of a folder doesn't keep renames into it waiting" {
  lists = List.filled_by(8, client => "0 ls{client} list /new 150 times\n").join("")
  end = run(tree, lists + deliveries(16))
  expect longest_wait(end) < 100 and length(end) > 2500
}

test "a stream of renames through a folder doesn't keep a rename of it waiting" {
  end = run(tree, "500 mv rename /new /old\n{deliveries(64)}")
  expect end.outcomes() == [:ok]
  expect longest_wait(end, 500) < 200 and length(end) > 2000
}

// Half of 32 clients repeat each of these renames. A refused rename holds its names as any other
// does, and can be repeated.
fn repeated_renames(even: Str, odd: Str) -> Text {
  List
    .filled_by(32, id => "0 c{id} rename {if id % 2 == 0 { even } else { odd }} 40 times\n")
    .join("")
}

test "renames of one name take turns, with each other and with one that passes through it" (
  seed: Int,
) {
  end = run(tree, "500 mv rename /f /new/f\n{repeated_renames("/new /far/x", "/new /far/x")}", seed)
  expect end.outcomes() == [:ok]
  expect longest_wait(end, 500) < 1000 and length(end) > 5000
}

test "renames that each pass through the others' old name take turns" (seed: Int) {
  end = run(tree, repeated_renames("/new/d /far/e/x", "/far/e /new/d/x"), seed)
  expect longest_wait(end) < 3000 and length(end) > 15_000
}

test "a rename keeps its turn while it waits for slow ones" (seed: Int) {
  deep = "/far{"/d".repeat(60)}/x"
  slow = crowd(4, "rename /new {deep} 15 times")
  end = run("{tree}\n{deep}", "0 mv rename /f /new/d 5 times\n{slow}", seed)
  expect longest_wait(end) < 3000 and length(end) > 15_000
}

test "renames to one name take turns, while other clients keep freeing it" {
  var files = "/in/ on 1\n", lines = ""
  for file in 0..640 {
    files.add("/in/{file}\n")
    lines.add("0 put{file % 32} rename /in/{file} /slot\n")
  }

  for file in 0..12_000 { lines.add("0 get{file % 16} rename /slot /{file}\n") }
  end = run(files, lines)
  expect longest_wait(end) < 600 and length(end) > 4000
}

// Slow renames keep /a too busy to export, so it's frozen and thawed again and again.
test "one freeze after another doesn't keep a long rename from ending" {
  deep = "/a{"/d".repeat(250)}"
  far = "/far{"/d".repeat(120)}/x"
  slow = crowd(4, "rename /a/# {far} 12 times", gap: 180)
  end = run(
    "{tree}\n{deep}/\n{far}\n/a/0\n/a/1\n/a/2\n/a/3",
    "1000 mv rename /new/d {deep}/d\n0 ls list / 1500 times\n{slow}",
  )
  expect end.outcomes() == [:ok]
  expect end.events.count(((_, event)) => event is :notice(_, :thawed(_, _))) >= 5
  expect longest_wait(end, 1000) < 3000 and length(end) > 8000
}

test "a queue outlasts a very long crash of either server" {
  lines = "0 ann rename /far/x /new/x\n20 bo list /new\n30 cy rename /f /new/f"
  end = run(tree, "{lines}\n{each(10..30)} crash {each(1, 2)} for 1000000000000")
  for client in 0..3 { expect end.outcomes(client) == [:ok] }
}

test "a queue for a reserved name outlasts a very long crash of either server" {
  lines = "0 ann rename /far/e /new/e\n15 bo rename /f /new/e/f\n15 cy rename /tmp /new/e"
  end = run(tree, "{lines}\n{each(10..30)} crash {each(1, 2)} for 1000000000000")
  expect (end.outcomes(0) + end.outcomes(2)) is [:ok, :exists] | [:exists, :ok]
  expect end.outcomes(1) == [if end.owners().contains("/new/e/f=") { :ok } else { :missing }]
}
