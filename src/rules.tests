// Watches the servers' disks and counts through every step of a random run, for the rules in
// NOTES.md.
import ./activity { Activity }
import ./agreement { Ticket }
import ./census
import ./client { Completion }
import ./layout
import ./line { Cost }
import ./names { EntryId }
import ./parcels { Intake }
import ./protocol { Time, Timeout }
import ./server/server { Transfer }
import ./storms { Storm }
import ./store { Folder, Store }
import ./workload { Operation }
import ./world { Event, Setup, World }

data View { store: Store, activity: Activity, intakes: Map<Ticket, Intake> }

fn views(world: World) -> List<View> {
  activities = world.activities()
  world.cluster.servers.map(server => {
    var intakes = Map<Ticket, Intake>()
    for ticket, promise in server.disk.promises.pending {
      if promise is :intake(intake) { intakes[ticket] = intake }
    }

    View { store: server.disk.store, activity: activities[server.id], intakes }
  })
}

fn expect_no_doubles(now: [View]) {
  var owned = Set<EntryId>(), named = Set<EntryId>()
  for view in now {
    for id, folder in view.store.folders {
      expect owned.add(id)
      for _, link in folder.links { expect named.add(link.id) }
    }
  }
}

// What a sender gave up when it committed an export.
data Departure { transfer: Transfer, folders: Map<EntryId, Folder>, activity: Activity }

fn find_departures(before: [View], now: [View], events: [Event]) -> List<Departure> {
  events.filter_map(event => {
    :notice(sender, :exported(transfer)) = event else return none
    folders = before[sender].store.folders.filter((id, _) => not now[sender].store.folders.has(id))
    some(Departure { transfer, folders, activity: before[sender].activity })
  })
}

// Checks any parcel that has just been unpacked against what its sender gave up, and against the
// allowance of that export alone.
fn check_handovers(
  before: [View],
  now: [View],
  time: Time,
  edit on_the_way: List<Departure>,
  edit tally: Tally,
) {
  for server, view in now {
    was = before[server]
    gained = view.store.folders.filter((id, _) => not was.store.folders.has(id))
    at = on_the_way.find_where(sent => gained.any((id, _) => sent.folders.has(id))) else continue
    var sent = on_the_way.remove(at)
    expect server == sent.transfer.receiver and gained == sent.folders

    kept = was.intakes.filter((ticket, _) => not view.intakes.has(ticket)).values()
    expect kept is [intake] and intake.allowance == sent.transfer.allowance

    var own = copy was.activity
    own.fade_until(time)
    sent.activity.fade_until(time)
    expect view.activity.total() - own.total() <= sent.transfer.load <= sent.transfer.allowance
    for id, _ in view.store.folders {
      expect view.activity.of(id) == if gained.has(id) { sent.activity.of(id) } else { own.of(id) }
    }

    tally.handovers += 1
    if was.intakes.size > 1 { tally.overlaps += 1 }
  }
}

// The choice of branches relies on a server's counts and lineages being about its own folders.
fn check_counts(view: View) {
  for id, _ in view.activity.counts {
    expect view.store.folders.has(id)
    parents = view.store.folders.filter_map((other, folder) => if folder.subfolders().has(id) {
      some(other)
    } else {
      none
    })

    expect view.store.lineage(id).get(1)
      == if view.store.folders[id].is_delegated { none } else { parents.first() }
  }
}

// Whatever leaves a server is a chosen top, or leaves together with its parent.
fn check_departures(before: [View], now: [View], events: [Event]) {
  for server, view in before {
    gone = view.store.folders.filter((id, _) => not now[server].store.folders.has(id))
    for id, _ in gone {
      is_top = events.any(event => event is :notice(_, :exported(sent)) and sent.tops.has(id))
      expect is_top or gone.any((_, parent) => parent.links.any((_, link) => link.id == id))
    }
  }
}

// If a receipt gave way to an older one, a repeat of its request would be carried out again.
fn check_receipts(before: [View], now: [View]) {
  for server, view in before {
    for id, folder in view.store.folders {
      kept = now[server].store.folders.get(id) else continue
      for client, receipt in folder.receipts {
        expect kept.receipts[client] == receipt or kept.receipts[client].number > receipt.number
      }
    }
  }
}

// Only a rename is answered after its limit, and then it's either ok or timed out.
fn check_wait(done: Completion, timeout: Timeout?) {
  if timeout is some(limit) and done.wait >= limit {
    if done.operation.action is :rename(_, _) {
      expect done.outcome is :ok | :timed_out
    } else {
      expect done.outcome is :timed_out and done.wait == limit
    }
  } else {
    expect done.outcome is not :timed_out
  }
}

data Tally {
  handovers: Int = 0,
  overlaps: Int = 0,  // the handovers whose receiver had agreed to another export too
  renames: Int = 0,
  late_renames: Int = 0,  // those of them that were ok after their limit
  timeouts: Int = 0,
}

fn watch(seed: Int, cost: Cost? = none, timeout: Timeout? = none) -> Tally {
  Storm { servers, tree: paths, lines, .. } = storms.draw(seed)
  tree = layout.parse(paths, servers)
  work = workload.parse(lines, servers)
  var world = World.new(tree, work, Setup { server_count: servers, seed, cost, timeout })
  var before = views(world), tally = Tally {}, created = 0, maybe_created = 0
  var answered = List.filled(work.jobs.size, List<Operation>())
  var on_the_way = List<Departure>()
  while not world.is_settled() {
    expect world.now < 60_000
    events = world.step()
    for event in events {
      :completed(done) = event else continue
      answered[done.client].push(done.operation)
      check_wait(done, timeout)
      if done.outcome is :timed_out {
        tally.timeouts += 1
        if done.operation.action is :create(_, _) { maybe_created += 1 }
      }

      if done.outcome is not :ok { continue }
      if done.operation.action is :create(_, _) { created += 1 }
      if done.operation.action is :rename(_, _) { tally.renames += 1 }
      if timeout is some(limit) and done.wait >= limit { tally.late_renames += 1 }
    }

    now = views(world)
    expect_no_doubles(now)
    check_receipts(before, now)
    check_departures(before, now, events)
    on_the_way.append(find_departures(before, now, events))
    check_handovers(before, now, world.now, edit on_the_way, edit tally)
    for view in now { check_counts(view) }
    before = now
  }

  expect on_the_way.is_empty()
  expect answered == work.jobs.values()
    .map(jobs => jobs.flat_map(job => List.filled_by(job.times, _ => copy job.operation)))
  added = census.list_entries(world.cluster.stores(), tree.root()).size - tree.entries.size
  expect created <= added <= created + maybe_created
  tally
}

test "the rules hold at every step, while four writers move folders about" (seed: Int) {
  _ = watch(seed)
}

test "the rules hold at every step when servers take time" (seed: Int) {
  set_time_limit(120s)
  _ = watch(seed, storms.cost(seed))
}

test "the rules hold at every step when clients give up" (seed: Int, has_cost: Bool) {
  set_time_limit(120s)
  _ = watch(seed, if has_cost { some(storms.cost(seed)) } else { none }, storms.timeout(seed))
}

test "the watched runs with a limit have timeouts, exports and renames that are ok late" {
  tallies = List.filled_by(10, seed => watch(seed, timeout: storms.timeout(seed)))
  expect tallies.sum(tally => tally.timeouts) >= 100
  expect tallies.any(tally => tally.late_renames > 0)
  expect tallies.any(tally => tally.handovers > 0)
}

test "the watched runs have exports, overlapping grants and renames" {
  tallies = List.filled_by(10, seed => watch(seed))
  expect tallies.sum(tally => tally.handovers) >= 10
  expect tallies.any(tally => tally.overlaps > 0)
  expect tallies.sum(tally => tally.renames) >= 30
}
