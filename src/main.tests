// These tests run the real main on a simulated machine.
import server/scenarios { CommandResult, run_command }

fn with_files(tree: Str, lines: Str, scene: fn()) {
  scenarios.run(main, autostart: false, files: [("tree", tree), ("trace", lines)], scene)
}

test "prints the log, and then the tree with its owners and loads" with scenarios {
  lines = "0 ann create '/a/my notes'\n50 bo list /a\n90 bo list /x\n"
  with_files("/a/z/\n/a/ on 2\n", lines, () => {
    expect run_command("tree trace --log").stdout == """
          12  ann create '/a/my notes': ok
          58  bo list /a/: ok 'my notes' z/
          98  bo list /x/: missing

      server  load  branch  entry
           0   0.0     2.0  /
           2   2.0     2.0  /a/
           2                '/a/my notes'
           2   0.0     0.0  /a/z/

      server  load  entries
           0   0.0        1
           1   0.0        0
           2   2.0        3

      operations: 2 ok, 1 refused
      exports: 0 done, 0 given up
      settled at: 98 ms

      """
  })
}

test "the log names an exported folder by its latest path" with scenarios {
  lines = "0 ann list / 40 times\n0 bo create /a/\n0 bo rename /a /b\n0 bo list /b 5 times\n"
  with_files("", lines, () => {
    expect run_command("tree trace --log --servers 2").stdout
      .contains("server 0 exports /b/ to server 1: load 4.4 of")
  })
}

test "bad input ends with 2, and says where it is" with scenarios {
  with_files("/a/\n", "\n0 ann list a\n", () => {
    expect run_command("tree trace") == CommandResult {
      exit_code: 2,
      stderr: "catalog: \"trace\", line 2: expected a path such as /home/ann\n",
    }

    expect run_command("x trace")
      == CommandResult { exit_code: 2, stderr: "catalog: \"x\": no such file or folder\n" }
    expect run_command("tree trace --servers 0").exit_code == 2
  })
}
