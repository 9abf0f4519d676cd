// The trace that the administrators supply: what each client does, what goes wrong, and when.
import ./faults { Fault, Percent, Trouble }
import ./input { Problem }
import ./names { EntryPath, Kind, Name }
import ./protocol { Action, Time }

// A client follows the path to `folder`, and then asks for the action there.
pub data Operation { folder: EntryPath, action: Action }

// The client begins no earlier than `at`, and does the operation `times` times in a row.
pub data Job { at: Time, operation: Operation, times: Int }

// Each client's jobs are in order of time, and those at the same time are as in the file.
pub data Workload { jobs: Map<Text, List<Job>> = Map(), faults: List<Fault> = [] }

pub fn parse(text: Str, server_count: Int) -> Workload {
  var workload = Workload {}
  input.each_line(text, words => {
    if words is [time, kind, amount, "for", length] {
      trouble = parse_trouble(kind, amount, server_count)
      workload.faults.push(Fault { at: input.number(time), length: input.number(length), trouble })
      return
    }

    [time, client, _, _, ..] = words else fail Problem.bad_trace_line
    name = Name.of(client) else fail Problem.bad_client
    job = parse_job(input.number(time), words[2..])
    workload.jobs.get_or_insert(name, []).push(job)
  })

  for _, edit jobs in workload.jobs { jobs.sort_by(job => job.at) }
  workload
}

fn parse_trouble(kind: Str, amount: Str, server_count: Int) -> Trouble {
  match kind {
    "crash" => :crash(input.server(amount, server_count))
    "isolate" => :isolate(input.server(amount, server_count))
    "drop" => :drop(parse_percent(amount) else fail Problem.bad_percent)
    "duplicate" => :duplicate(parse_percent(amount) else fail Problem.bad_percent)
    "delay" => :delay(input.number(amount))
    else => fail Problem.bad_trace_line
  }
}

fn parse_percent(word: Str) -> Percent? {
  digits = try word.strip_suffix("%")
  Percent.of(try digits.parse_digits(10))
}

fn parse_job(at: Time, words: [Str]) -> Job {
  if words is [.., count, "times"] {
    operation = parse_operation(words[..words.size - 2])
    return Job { at, operation, times: input.number(count) }
  }

  Job { at, operation: parse_operation(words), times: 1 }
}

fn parse_operation(words: [Str]) -> Operation {
  match words {
    ["list", path] => Operation { folder: input.path(path).0, action: :list }
    ["create", path] => {
      (folder, name, kind) = parse_entry(path)
      Operation { folder, action: :create(name, kind) }
    }
    ["rename", from, to] => {
      (folder, name, _) = parse_entry(from)
      (target_folder, target_name, _) = parse_entry(to)
      Operation { folder, action: :rename(name, target_folder + [target_name]) }
    }
    else => fail Problem.bad_trace_line
  }
}

// Splits the path of an entry other than the root into its folder and its name.
fn parse_entry(word: Str) -> (EntryPath, Name, Kind) {
  (path, kind) = input.path(word)
  name = path.last() else fail Problem.root_is_fixed
  (path[..path.size - 1], name, kind)
}
