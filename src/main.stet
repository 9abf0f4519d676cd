// The command: reads the input, and prints the outcome. Only this module uses ports.
import cli
import io
import ./census
import ./input
import ./layout
import ./report

type ServerCount = Int where 1 <= it <= 1000

// Simulates file catalog servers that hand busy subtrees to quieter peers.
data Options {
  tree: cli.File,            // the entries at the start, one path on each line
  servers: ServerCount = 3,  // how many servers there are
}

Options is cli.Cli { tree as "TREE" }

type BadInput { message: LogLine }

fn read_input<T: Owned>(file: cli.File, parse: fn(Str) -> T fails input.InvalidLine) -> T {
  text = io.read_text(file.path()) catch e { fail BadInput { message: "{e}" } }
  parse(text) catch line {
    fail BadInput { message: "{file.path()}, line {line.number}: {line.problem.message}" }
  }
}

fn run(options: Options) {
  tree = read_input(options.tree, text => layout.parse(text, options.servers))
  rows = census.list_entries(tree.deal(options.servers), tree.root())
  Console.print(report.tree(rows).trim_end())
}

fn main() -> u8 {
  options = cli.read<Options>("catalog") catch e { return cli.report(e) }
  run(options) catch e {
    return match e {
      BadInput(bad) => io.report(2, "catalog: {bad.message}")
      census.Violation(broken) => io.report(1, "catalog: a rule was broken: {broken.message}")
    }
  }

  0
}
