import ./input { InvalidLine }

test "each client's jobs are put in order of time" {
  jobs = parse("9 ann list /a 3 times\n5 bo create /f\n2 ann create /a/b/\n2 ann list /\n", 3).jobs
  expect jobs.keys() == ["ann", "bo"]
  expect jobs["ann"] == [
    Job { at: 2, operation: Operation { folder: ["a"], action: :create("b", :folder) }, times: 1 },
    Job { at: 2, operation: Operation { folder: [], action: :list }, times: 1 },
    Job { at: 9, operation: Operation { folder: ["a"], action: :list }, times: 3 },
  ]
}

test "a fault has a start and a length" {
  expect parse("5 crash 2 for 10\n0 drop 30% for 7\n1 delay 80 for 2", 3).faults == [
    Fault { at: 5, length: 10, trouble: :crash(2) },
    Fault { at: 0, length: 7, trouble: :drop(30) },
    Fault { at: 1, length: 2, trouble: :delay(80) },
  ]
}

fn problem_with(line: Str) -> Problem? {
  _ = parse(line, 3) catch InvalidLine(invalid) { return invalid.problem }
  none
}

test problem_with {
  "0 ann list /"             => none
  "0 ann list"               => :bad_trace_line
  "0 ann remove /a"          => :bad_trace_line
  "0 ann 3 times"            => :bad_trace_line
  "-1 ann list /"            => :bad_number
  "1000000000001 ann list /" => :bad_number
  "0 ann list / many times"  => :bad_number
  "0 ann list a"             => :bad_path
  "0 '' list /"              => :bad_client
  "0 ann create /"           => :root_is_fixed
  "0 ann rename / /a"        => :root_is_fixed
  "0 ann rename /a /"        => :root_is_fixed
  "0 crash 3 for 1"          => :no_such_server
  "0 crash 1"                => :bad_trace_line
  "0 flood 1 for 1"          => :bad_trace_line
  "0 drop 101% for 1"        => :bad_percent
  "0 duplicate 5 for 1"      => :bad_percent
}
