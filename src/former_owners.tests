// Nobody waits for a server just because it once owned a folder.
import ./runs { burst, run }

test "a list doesn't wait for a former owner that's down" {
  lines = "20100 me list /a\n20000 crash 1 for 9000\n"
  end = run("/a/ on 1\n/x/ on 1", lines + burst(0, "/a", "/x"), servers: 2)
  expect end.owners() == "/a/=0 /x/=1"
  expect end.outcomes() == [:ok] and end.finished_at() < 20_600
}

// Server 1 exports /a to server 2, and long afterwards these lines begin.
fn after_export(lines: Str) -> runs.Run {
  run("/a/ on 1\n/x/ on 1\n/f", "{lines}\n0 ed list / 3 times\n{burst(0, "/a", "/x")}")
}

test "a rename doesn't wait for its target's former owner that's cut off" {
  end = after_export("20100 me rename /f /a/f\n20000 isolate 1 for 9000")
  expect end.owners() == "/a/=2 /a/f=2 /x/=1"
  expect end.outcomes() == [:ok] and end.finished_at() < 20_600
}

test "an operation waits for a present owner that's down" {
  end = after_export("20100 me {each("create", "rename /f")} /a/f\n20000 crash 2 for 9000")
  expect end.owners().starts_with("/a/=2 /a/f=2 ")
  expect end.outcomes() == [:ok] and end.finished_at() > 29_000
}
