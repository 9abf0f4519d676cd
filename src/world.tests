import ./runs { run }

test "a client creates and lists across the boundaries of ownership" {
  end = run(
    "/a/ on 1\n/a/b/ on 2",
    """
      0 ann create /a/b/c/
      0 ann create /a/b/c/f
      0 ann create /a/b/c/f
      0 ann create /a/b/c/f/g
      0 ann list /a/x
      0 ann list /a/b 2 times
      0 ann create /never 0 times
      """,
  )
  expect end.outcomes() == [:ok, :ok, :exists, :not_folder, :missing, :ok, :ok]
  expect end.completions(0)[5].listing == [("c", :folder)]
  expect end.owners() == "/a/=1 /a/b/=2 /a/b/c/=2 /a/b/c/f=2"
}

test "of three clients that create one name at once, one succeeds" (seed: Int) {
  end = run("/a/ on 1", "0 ann create /a/f\n0 bo create /a/f\n0 cy create /a/f", seed)
  expect (end.outcomes(0) + end.outcomes(1) + end.outcomes(2)).count(it => it is :ok) == 1
  expect end.owners() == "/a/=1 /a/f=1"
}

test "an operation waits for its time" {
  [(at, _)] = run("", "1000000000000 ann list /").events else panic("one event")
  expect 1_000_000_000_000 < at <= 1_000_000_000_010
}

test "a create takes effect once, whatever happens to its packets" (seed: Int) {
  end = run(
    "/a/ on 1",
    """
      0 drop 50% for 2000
      0 duplicate 100% for 2000
      0 delay 100 for 2000
      100 crash 1 for 200
      0 ann create /a/f
      0 ann create /a/g
      0 ann create /a/f
      """,
    seed,
  )
  expect end.outcomes() == [:ok, :ok, :exists]
  expect end.owners() == "/a/=1 /a/f=1 /a/g=1"
}

test "an operation outlasts a very long crash" {
  end = run("", "0 crash 0 for 1000000000000\n0 ann create /f")
  expect end.events is [(0, :began(_)), (1_000_000_000_000, :ended(_)), (_, :completed(_))]
  expect end.owners() == "/f=0"
}
