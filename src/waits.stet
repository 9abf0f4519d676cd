// How long clients waited for their answers.
import ./protocol { Action, Time }

// The rows of the table, in order.
pub type Group = create | list | rename | all

pub data Summary { group: Group, count: Int, median: Time, p99: Time, longest: Time }

// How many operations had each wait. A long run repeats the same few, so this stays small.
type Histogram = Map<Time, Int>

pub type Waits { groups: Map<Group, Histogram> = Map() }

pub fn Waits.new() -> Waits { Waits {} }

pub fn Waits.record(edit self, action: Action, wait: Time) {
  own: Group = match action {
    :create(_, _) => :create
    :list => :list
    :rename(_, _) => :rename
    :look_up(_) => panic("a lookup is only a part of an operation")
  }

  for group in [own, :all] { @groups.get_or_insert(group, Map()).increment(wait) }
}

// Leaves out the groups that have no operation.
pub fn Waits.summaries(self) -> List<Summary> {
  @groups.map((group, waits) => summarize(group, waits)).sorted_by(summary => Int(summary.group))
}

fn summarize(group: Group, waits: Histogram) -> Summary {
  Summary {
    group,
    count: waits.values().sum(),
    median: percentile(waits, 50),
    p99: percentile(waits, 99),
    longest: percentile(waits, 100),
  }
}

// Returns the smallest wait that at least this share of the operations don't exceed.
fn percentile(waits: Histogram, percent: Int) -> Time {
  total = waits.values().sum()
  var covered = 0
  for wait in waits.keys().sorted() {
    covered += waits[wait]
    if 100 * covered >= percent * total { return wait }
  }

  panic("a group has an operation, and its longest wait covers them all")
}
