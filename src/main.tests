// The command's options, input and output, tested by running the real main on a simulated machine.
// A case about one subject, such as costs or timeouts, goes in that subject's file, with `output`.
import server/scenarios { CommandResult, run_command }
import ./traces { idle_until }

fn with_files(tree: Str, lines: Str, scene: fn()) {
  scenarios.run(main, autostart: false, files: [("tree", tree), ("trace", lines)], scene)
}

// Returns what the command prints, and expects it to succeed. The test needs `with scenarios`.
pub fn output(tree: Str, lines: Str, options: Str = "") -> Text {
  var printed = ""
  with_files(tree, lines, () => {
    result = run_command("tree trace {options}")
    expect result.exit_code == 0
    printed = result.stdout
  })

  printed
}

test "prints the log, and then the tree with its owners and loads" with scenarios {
  lines = "0 ann create '/a/my notes'\n50 bo list /a\n90 bo list /x\n"
  expect output("/a/z/\n/a/ on 2\n", lines, "--log") == """
        12  ann create '/a/my notes': ok
        58  bo list /a/: ok 'my notes' z/
        98  bo list /x/: missing

    server  load  branch  entry
         0   0.0     2.0  /
         2   2.0     2.0  /a/
         2                '/a/my notes'
         2   0.0     0.0  /a/z/

    server  load  entries
         0   0.0        1
         1   0.0        0
         2   2.0        3

    operations: 2 ok, 1 refused
    exports: 0 done, 0 given up
    settled at: 98 ms

    """
}

test "the log names an exported folder by its latest path" with scenarios {
  lines = "0 ann list / 40 times\n0 bo create /a/\n0 bo rename /a /b\n0 bo list /b 5 times\n"
  with_files("", lines, () => {
    expect run_command("tree trace --log --servers 2").stdout
      .contains("server 0 exports /b/ to server 1: load 4.4 of")
  })
}

test "the log shows faults, and an export that's given up" with scenarios {
  with_files("/a/", "0 ann list / 30 times\n0 bo list /a 5 times\n226 isolate 1 for 500\n", () => {
    lines = run_command("tree trace --log --servers 2").stdout.lines().map(line => "{line}")
    expect lines.has("   226  isolation of server 1 begins")
    expect lines.has("   420  server 0 gives up exporting /a/ to server 1")
    expect lines.has("exports: 0 done, 1 given up")
  })
}

const office_tree: [u8] = embed "../examples/office.tree"
const office_trace: [u8] = embed "../examples/office.trace"

test "the example in README.md" with scenarios {
  expect output(office_tree.utf8_lossy(), office_trace.utf8_lossy()) == """
    server   load  branch  entry
         0    0.0   204.8  /
         0    0.0   204.8  /work/
         1   51.4    51.7  /work/app/
         1                 /work/app/main.c
         1                 /work/app/manual.md
         1    0.3     0.3  /work/app/vendor/
         1                 /work/app/vendor/png.c
         1                 /work/app/vendor/zlib.c
         0   49.2    49.2  /work/docs/
         2  104.0   104.0  /work/site/
         0    0.0     0.0  /work/site/archive/
         2                 /work/site/index.html

    server   load  entries
         0   49.2        4
         1   51.7        6
         2  104.0        2

    operations: 404 ok, 0 refused
    exports: 2 done, 0 given up
    settled at: 2274 ms

    """
}

const readme: [u8] = embed "../README.md"

test "README.md shows its example's files and output as they are" with scenarios {
  tree = office_tree.utf8_lossy()
  lines = office_trace.utf8_lossy()
  for text in [tree, lines, output(tree, lines)] {
    indented = text.lines().map(line => if line.is_empty() { "" } else { "    {line}" })
    expect readme.contains("\n\n{indented.join("\n")}\n\n")
  }
}

test "another seed gives another run" with scenarios {
  with_files(office_tree.utf8_lossy(), office_trace.utf8_lossy(), () => {
    other = run_command("tree trace --seed 2")
    expect other.exit_code == 0 and other.stdout != run_command("tree trace").stdout
  })
}

test "--log only adds its lines" with scenarios {
  with_files(office_tree.utf8_lossy(), office_trace.utf8_lossy(), () => {
    command = "tree trace{each("", " --cost 5 --timeout 100 --waits")}"
    expect run_command("{command} --log").stdout.ends_with("\n\n{run_command(command).stdout}")
  })
}

test "quotes and comments work in both files as in a shell" with scenarios {
  lines = """
    # tidy up
    0 'ann b' rename '/my notes/a b' /plain
    0 'ann b' create '/my notes/c d'
    {idle_until(60_000)}
    """
  expect output(
    "# homes\n'/my notes/' on 1  # delegated\n\n\"/my notes/a b\"\n",
    lines,
    "--servers 2",
  ) == """
    server  load  branch  entry
         0   0.0     0.0  /
         1   0.0     0.0  '/my notes/'
         1                '/my notes/c d'
         0                /plain

    server  load  entries
         0   0.0        2
         1   0.0        2

    operations: 2 ok, 0 refused
    exports: 0 done, 0 given up
    settled at: 60001 ms

    """
}

test "bad input ends with 2, and says where it is" with scenarios {
  with_files("/a/\n", "\n0 ann list a\n", () => {
    expect run_command("tree trace") == CommandResult {
      exit_code: 2,
      stderr: "catalog: \"trace\", line 2: expected a path such as /home/ann\n",
    }

    expect run_command("x trace")
      == CommandResult { exit_code: 2, stderr: "catalog: \"x\": no such file or folder\n" }
    expect run_command("tree trace --servers 0").exit_code == 2
  })
}

test "a folder can't be given two owners" with scenarios {
  with_files("/a/ on 1\n/b/\n/a/ on 2\n", "0 ann list /a\n", () => {
    refusal = run_command("tree trace")
    expect refusal.exit_code == 2 and refusal.stdout == "" and refusal.stderr.contains("line 3")
  })
}

test "--waits prints a row for each kind of operation that occurred" with scenarios {
  lines = """
    0 crash 1 for 300
    0 ann list /a
    0 ann list / 100 times
    0 ann list /none
    200 bo create /a/f 2 times
    {idle_until(60_000)}
    """
  expect output("/a/ on 1\n/f\n", lines, "--servers 2 --waits") == """
    server  load  branch  entry
         0   0.0     0.0  /
         1   0.0     0.0  /a/
         1                /a/f
         0                /f

    server  load  entries
         0   0.0        2
         1   0.0        2

    wait (ms)  count  median  p99  longest
    create         2      11  128      128
    list         102       6   10      332
    all          104       6  128      332

    operations: 102 ok, 2 refused
    exports: 0 done, 0 given up
    settled at: 60001 ms

    """
}

test "--waits only adds its table" with scenarios {
  with_files(office_tree.utf8_lossy(), office_trace.utf8_lossy(), () => {
    printed = run_command("tree trace --log --waits").stdout
    var parts = printed.split_text("\n\n").map(part => "{part}")
    expect parts.remove(3).starts_with("wait (ms)")
    expect parts.join("\n\n") == run_command("tree trace --log").stdout
  })
}

test "with no operations, there's no table of waits" with scenarios {
  with_files("", "0 ann list / 0 times\n0 crash 0 for 5\n", () => {
    expect run_command("tree trace --waits") == run_command("tree trace")
  })
}

test "--cost is a whole number from 1 to 100" with scenarios {
  with_files("", "", () => {
    for cost in ["1", "100"] {
      expect run_command("tree trace --cost {cost}").exit_code == 0
    }

    for cost in ["0", "101", "-1", "2.5", "5ms", "x", "''", ""] {
      refusal = run_command("tree trace --cost {cost}")
      expect refusal.exit_code == 2 and refusal.stdout == "" and refusal.stderr.contains("--cost")
    }
  })
}

test "--timeout is a whole number from 1 to 10^12" with scenarios {
  with_files("/a/\n", "0 ann list /a\n", () => {
    for limit in ["1", "1000000000000"] {
      expect run_command("tree trace --timeout {limit}").exit_code == 0
    }

    for limit in ["0", "1000000000001", "-1", "2.5", "5ms", "x", "''", ""] {
      refusal = run_command("tree trace --timeout {limit}")
      expect refusal.exit_code == 2
        and refusal.stdout == ""
        and refusal.stderr.contains("--timeout")
    }
  })
}
