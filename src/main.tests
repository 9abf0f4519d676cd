// These tests run the real main on a simulated machine.
import server/scenarios { CommandResult, run_command }

fn with_tree(tree: Str, scene: fn()) {
  scenarios.run(main, autostart: false, files: [("tree", tree)], scene)
}

test "prints the tree with its owners" with scenarios {
  with_tree("/a/b\n/a/ on 2\n", () => {
    expect run_command("tree").stdout == """
      server  entry
           0  /
           2  /a/
           2  /a/b

      """
  })
}

test "bad input ends with 2, and says where it is" with scenarios {
  with_tree("/a/\nb\n", () => {
    expect run_command("tree") == CommandResult {
      exit_code: 2,
      stderr: "catalog: \"tree\", line 2: expected a path such as /home/ann\n",
    }

    expect run_command("x")
      == CommandResult { exit_code: 2, stderr: "catalog: \"x\": no such file or folder\n" }
    expect run_command("tree --servers 0").exit_code == 2
  })
}
