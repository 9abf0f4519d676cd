// Compares what clients are told, and the tree at the end, with the plain models.
import random { Rng }
import ./census { Row }
import ./client { Completion }
import ./line { Cost }
import ./model { Model, Step }
import ./names { show_name, show_path }
import ./ownership { Ownership }
import ./protocol { Outcome, Time, Timeout }
import ./runs { Run }
import ./storms { Storm, Writer }

fn paths_of(rows: [Row]) -> Set<Text> {
  Set.of(rows.map(row => show_path(row.path, row.link.kind)))
}

fn answer(done: Completion) -> (Outcome, List<Text>) {
  (done.outcome, done.listing.map(((name, kind)) => show_name(name, kind)).sorted())
}

fn check_owners(storm: Storm, end: Run) {
  var ownership = Ownership.new(storm.tree, storm.first_rows())
  for (_, event) in end.events {
    if event is :notice(server, notice) { ownership.follow(server, notice) }
  }

  for row in end.rows {
    expect ownership.owner(show_path(row.path, row.link.kind)) == row.owner
  }
}

test "one writer sees a plain catalog, through any exports and faults" (seed: Int) {
  storm = storms.draw(seed, (edit rng) => {
    [Writer { start: 0, steps: List.filled_by(60, _ => storms.any_step(edit rng)) }]
  })

  steps = storm.writers[0].steps
  end = storm.run(each(none, some(storms.cost(seed))))
  var model = Model { paths: paths_of(storm.first_rows()) }
  expect end.completions(0).map(done => answer(done)) == steps.map(step => model.apply(step))
  expect paths_of(end.rows) == model.paths
  check_owners(storm, end)
}

test "one writer's renames that time out never happen, and the rest are as in the model" (
  seed: Int,
) {
  storm = storms.draw(seed, (edit rng) => {
    drawn = List.filled_by(90, _ => storms.any_step(edit rng))
    [Writer { start: 0, steps: drawn.filter(step => step is not :create(_)) }]
  })

  steps = storm.writers[0].steps
  end = storm.run(each(none, some(storms.cost(seed))), storms.timeout(seed))
  var model = Model { paths: paths_of(storm.first_rows()) }
  expect end.completions(0).size == steps.size
  for at, done in end.completions(0) {
    if done.outcome is not :timed_out { expect answer(done) == model.apply(steps[at]) }
  }

  expect paths_of(end.rows) == model.paths
  check_owners(storm, end)
}

test "each entry ends with the model's owner, while four writers move folders about" (seed: Int) {
  storm = storms.draw(seed)
  check_owners(storm, storm.run(each(none, some(storms.cost(seed)))))
}

// One operation as its client saw it.
data Call { step: Step, began: Time, ended: Time, answer: (Outcome, List<Text>) }

// How many calls each client has left, and the model's sorted paths.
type Position = (List<Int>, List<Text>)

// Searches for an order of all the clients' calls that respects their times, in which the model
// gives the same answers and ends with the same paths. A call that timed out may be left out, or
// come at any time after it began.
fn has_serial_order(
  model: Model,
  calls: [List<Call>],
  paths: Set<Text>,
  edit tried: Set<Position>,
) -> Bool {
  answered =
    calls.filter_map(own => own.first_where(call => call.answer.0 is not :timed_out)?.ended)
  if answered.is_empty() and model.paths == paths { return true }
  deadline = answered.min() else Int.max_value()
  if not tried.add((calls.map(own => Int(own.size)), model.paths.keys().sorted())) { return false }

  for client, own in calls {
    call = own.first() else continue
    var after = copy model, rest = copy calls
    _ = rest[client].remove(0)
    if call.began <= deadline
        and (after.apply(call.step) == call.answer or call.answer.0 is :timed_out)
        and has_serial_order(after, rest, paths, edit tried) {
      return true
    }
  }

  false
}

fn file_step(edit rng: Rng) -> Step {
  files: List<Text> = ["/a/x", "/b/x", "/b/y", "/a/a/x"]
  match rng.below(6) {
    0 => :create(storms.pick(edit rng, files))
    1 | 2 => :list(storms.pick(edit rng, ["/a", "/b"]))
    else => :rename(storms.pick(edit rng, files), storms.pick(edit rng, files))
  }
}

fn three_file_writers(edit rng: Rng) -> List<Writer> {
  scripts = List.filled_by(3, _ => List.filled_by(12, _ => file_step(edit rng)))
  start = rng.below(1000)
  scripts.map(steps => Writer { start, steps })
}

fn check_turns(seed: Int, cost: Cost?, timeout: Timeout? = none) {
  var storm = storms.draw(seed, three_file_writers)
  storm.tree.add("\n/a/x")
  end = storm.run(cost, timeout)
  var calls = List.filled(3, List<Call>())
  for (ended, event) in end.events {
    if event is :completed(done) and done.client < 3 {
      edit own = calls[done.client]
      writer = storm.writers[done.client]
      began = own.last()?.ended else writer.start
      own.push(Call { step: writer.steps[own.size], began, ended, answer: answer(done) })
    }
  }

  expect calls.all(own => own.size == 12)

  // Of the calls that timed out, only a create can have an effect, and nothing waits for it.
  strays = calls.flat_map(
    own => own.filter(call => call.answer.0 is :timed_out and call.step is :create(_))
  )
  for edit own in calls { own.retain(call => call.answer.0 is not :timed_out) }
  for call in strays { calls.push([call]) }

  var tried = Set<Position>()
  expect has_serial_order(
    Model { paths: paths_of(storm.first_rows()) },
    calls,
    paths_of(end.rows),
    edit tried,
  )
}

test "three writers of the same files act as if they took turns" (seed: Int) {
  check_turns(seed, each(none, some(storms.cost(seed))))
}

test "three writers act as if they took turns when some operations time out" (seed: Int) {
  check_turns(seed, each(none, some(storms.cost(seed))), storms.timeout(seed))
}
