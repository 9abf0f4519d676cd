// What the two input files have in common: lines of words, and what can be wrong with one.
import shlex
import ./names { EntryPath, Kind, ServerId }

pub table Problem | message: LogLine {
  bad_quotes      | "a quote isn't closed, or an escape isn't valid"
  bad_path        | "expected a path such as /home/ann"
  no_such_server  | "there's no such server (they count from 0, and --servers says how many)"
  bad_tree_line   | "expected FILE, FOLDER/ or FOLDER/ on SERVER"
  file_and_folder | "the same name is used for a file and a folder"
  two_owners      | "this folder already has another owner"
  bad_number      | "expected a whole number from 0 to 1,000,000,000,000"
  bad_percent     | "expected a share from 0% to 100%"
  bad_trace_line  | "expected a time, and then an operation or a fault"
  bad_client      | "a client's name can't be empty, or have a slash or a control character"
  root_is_fixed   | "the root can't be created or renamed"
}

// As a time this is over 30 years, and it leaves the clock plenty of room to run on.
pub type Number = Int where 0 <= it <= 1_000_000_000_000

pub data InvalidLine { number: Int, problem: Problem }

// Calls `handle` with the words of each line that has any. Quotes and # work as in a shell.
pub fn each_line(text: Str, handle: fn([Str]) fails Problem) {
  for index, line in text.lines() {
    line_number = index + 1
    words = shlex.split(line, skip_comments: true)
      else fail InvalidLine { number: line_number, problem: :bad_quotes }
    if words.is_empty() { continue }
    handle(words.map(word => word[..])) catch problem {
      fail InvalidLine { number: line_number, problem }
    }
  }
}

pub fn path(word: Str) -> (EntryPath, Kind) { names.parse_path(word) else fail Problem.bad_path }

pub fn server(word: Str, server_count: Int) -> ServerId {
  claim if succeeds { result < server_count }

  value = word.parse_digits(10) else fail Problem.no_such_server
  if value >= server_count { fail Problem.no_such_server }
  ServerId.of(value) else fail Problem.no_such_server
}

pub fn number(word: Str) -> Number {
  value = word.parse_digits(10) else fail Problem.bad_number
  Number.of(value) else fail Problem.bad_number
}
