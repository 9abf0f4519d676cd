fn summary_of(times: [Time]) -> Summary {
  var waits = Waits.new()
  for time in times { waits.record(:list, time) }
  waits.summaries()[0]
}

// The median and the p99 of the waits from 1 to `count`.
fn percentiles_up_to(count: Size) -> (Time, Time) {
  summary = summary_of(List.filled_by(count, at => count - at))
  (summary.median, summary.p99)
}

test percentiles_up_to {
  1   => (1, 1)
  2   => (1, 2)
  3   => (2, 3)
  99  => (50, 99)
  100 => (50, 99)
  101 => (51, 100)
  200 => (100, 198)
}

fn smallest_covering(times: [Time], percent: Int) -> Time? {
  times.filter(time => 100 * times.count(other => other <= time) >= percent * times.size).min()
}

test "a summary follows the definitions, for any waits" (first: u8, others: List<u8>) {
  times = (others + [first]).map(time => Int(time))
  summary = summary_of(times)
  expect summary.count == times.size and summary.longest == times.max()
  expect summary.median == smallest_covering(times, 50)
  expect summary.p99 == smallest_covering(times, 99)
}

test "the groups are in a fixed order, whichever came first" {
  var waits = Waits.new()
  waits.record(:rename("a", ["b"]), 7)
  waits.record(:list, 9)
  waits.record(:create("a", :file), 3)
  expect waits.summaries().map(row => (row.group, row.count, row.median))
    == [(:create, 1, 3), (:list, 1, 9), (:rename, 1, 7), (:all, 3, 7)]
}
