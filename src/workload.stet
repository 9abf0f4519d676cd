// The trace that the administrators supply: what each client does, and when.
import ./input { Problem }
import ./names { EntryPath, Kind, Name }
import ./protocol { Action, Time }

// A client follows the path to `folder`, and then asks for the action there.
pub data Operation { folder: EntryPath, action: Action }

// The client begins no earlier than `at`, and does the operation `times` times in a row.
pub data Job { at: Time, operation: Operation, times: Int }

// Each client's jobs are in order of time, and those at the same time are as in the file.
pub data Workload { jobs: Map<Text, List<Job>> = Map() }

pub fn parse(text: Str) -> Workload {
  var workload = Workload {}
  input.each_line(text, words => {
    [time, client, _, _, ..] = words else fail Problem.bad_trace_line
    name = Name.of(client) else fail Problem.bad_client
    job = parse_job(input.number(time), words[2..])
    workload.jobs.get_or_insert(name, []).push(job)
  })

  for _, edit jobs in workload.jobs { jobs.sort_by(job => job.at) }
  workload
}

fn parse_job(at: Time, words: [Str]) -> Job {
  if words is [.., count, "times"] {
    operation = parse_operation(words[..words.size - 2])
    return Job { at, operation, times: input.number(count) }
  }

  Job { at, operation: parse_operation(words), times: 1 }
}

fn parse_operation(words: [Str]) -> Operation {
  match words {
    ["list", path] => Operation { folder: input.path(path).0, action: :list }
    ["create", path] => {
      (folder, name, kind) = parse_entry(path)
      Operation { folder, action: :create(name, kind) }
    }
    else => fail Problem.bad_trace_line
  }
}

// Splits the path of an entry other than the root into its folder and its name.
fn parse_entry(word: Str) -> (EntryPath, Name, Kind) {
  (path, kind) = input.path(word)
  name = path.last() else fail Problem.root_is_fixed
  (path[..path.size - 1], name, kind)
}
