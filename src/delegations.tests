// A folder that the tree delegates changes owner only in an export that chose it.
import ./runs { Run, run }
import ./traces { burst }

fn run_on_two(tree: Str, lines: Str) -> Run {
  end = run(tree, lines, servers: 2)
  expect not end.events.any(((_, event)) => event is :completed(done) and done.outcome is not :ok)
  end
}

test "a delegated folder stays when its parent comes to its server and leaves again" {
  end = run_on_two("/a/b/ on 1\n/x/\n/y/ on 1", burst(0, "/a", "/x") + burst(15_000, "/a", "/y"))
  expect end.receivers() == [1, 0]
  expect end.owners() == "/a/=0 /a/b/=1 /x/=0 /y/=1"
}

test "a folder that's delegated to its parent's owner stays, with all that's below it" {
  end = run_on_two("/a/b/ on 0\n/a/b/c/f\n/a/d/\n/x/", burst(0, "/a", "/x"))
  expect end.receivers() == [1]
  expect end.owners() == "/a/=1 /a/b/=0 /a/b/c/=0 /a/b/c/f=0 /a/d/=1 /x/=0"
}

test "a delegation survives a rename and a crash, and doesn't go with the old name" {
  lines = "0 ed rename /a/b /a/c\n0 ed create /a/b/\n1000 crash 0 for 100\n"
  end = run_on_two("/a/b/ on 0\n/x/", lines + burst(2000, "/a", "/x"))
  expect end.receivers() == [1]
  expect end.owners() == "/a/=1 /a/b/=1 /a/c/=0 /x/=0"
}

// /a/b is exported to server 1, /a follows it, and then /a goes back.
fn owners_after_reunion(line: Str) -> Text {
  end = run_on_two(
    "{line}\n/x/z/\n/y/ on 1",
    burst(0, "/a/b", "/x/z") + burst(15_000, "/a", "/x") + burst(30_000, "/a", "/y"),
  )
  expect end.receivers() == [1, 1, 0]
  end.owners()
}

test owners_after_reunion {
  "/a/b/ on 0" => "/a/=0 /a/b/=1 /x/=0 /x/z/=0 /y/=1"
  "/a/b/"      => "/a/=0 /a/b/=0 /x/=0 /x/z/=0 /y/=1"
}
