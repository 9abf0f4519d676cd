// A plain catalog on one machine, written from README.md, to compare the servers with.
import ./protocol { Outcome }

pub type Step = create(Text) | list(Text) | rename(Text, Text)

pub fn Step.words(self) -> Text {
  match self {
    :create(path) => "create {path}"
    :list(path) => "list {path}"
    :rename(from, to) => "rename {from} {to}"
  }
}

// Every entry's whole path. A folder's ends with a slash, but those in a list or a rename don't.
pub data Model { paths: Set<Text> }

// Returns the outcome, and for a list the sorted names.
pub fn Model.apply(edit self, step: Step) -> (Outcome, List<Text>) {
  match step {
    :create(path) => (@create(path), [])
    :rename(from, to) => (@rename(from, to), [])
    :list(path) => {
      if @blocked("{path}/") is some(outcome) { return (outcome, []) }
      below = @paths.keys().filter_map(other => other.strip_prefix("{path}/").map(rest => "{rest}"))
      (:ok, below.filter(rest => rest != "" and not rest.trim_suffix("/").has('/')).sorted())
    }
  }
}

fn Model.has(self, path: Str) -> Bool { @paths.has(path) or @paths.has("{path}/") }

// Says why the folders on the way to `path` can't be entered, if they can't.
fn Model.blocked(self, path: Str) -> Outcome? {
  for end in 1..path.size {
    if path[end] != '/' { continue }
    if @paths.has(path[..end]) { return :not_folder }
    if not @has(path[..end]) { return :missing }
  }

  none
}

fn Model.create(edit self, path: Str) -> Outcome {
  bare = path.trim_suffix("/")
  if @blocked(bare) is some(outcome) { return outcome }
  if @has(bare) { return :exists }
  @paths.add(path)
  :ok
}

fn Model.rename(edit self, from: Str, to: Str) -> Outcome {
  if @blocked(from) is some(outcome) { return outcome }
  if not @has(from) { return :missing }
  if @paths.has("{from}/") and to.starts_with("{from}/") { return :into_itself }
  if @blocked(to) is some(outcome) { return outcome }
  if @has(to) { return :exists }

  @paths = Set.of(@paths.map(path => {
    if path == from or path.starts_with("{from}/") { "{to}{path[from.size..]}" } else { "{path}" }
  }))

  :ok
}
