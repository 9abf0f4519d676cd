// Watches the servers' disks and counts through every step of a random run, for the rules in
// NOTES.md.
import random
import ./activity { Load }
import ./census
import ./layout
import ./names { EntryId }
import ./storms
import ./store { Store }
import ./workload
import ./world { Event, Setup, World }

// `agreed` is the largest load that the server has agreed to take in any one export.
data View { store: Store, load: Load, agreed: Load }

fn views(world: World) -> List<View> {
  activities = world.activities()
  world.cluster.servers.map(server => {
    allowances = server.disk.promises.pending.filter_map((_, promise) => {
      if promise is :intake(intake) { some(intake.allowance) } else { none }
    })

    View {
      store: server.disk.store,
      load: activities[server.id].total(),
      agreed: allowances.max() else 0,
    }
  })
}

fn expect_no_doubles(now: [View]) {
  var owned = Set<EntryId>(), named = Set<EntryId>()
  for view in now {
    for id, folder in view.store.folders {
      expect owned.add(id)
      for _, link in folder.links { expect named.add(link.id) }
    }
  }
}

// Checks the load of any parcel that has just been unpacked, and returns how many were.
fn check_handovers(before: [View], now: [View]) -> Int {
  var handovers = 0
  for server, view in now {
    had = before[server].store.folders
    gained = view.store.folders.keys().filter(id => not had.has(id))
    is_create = gained is [id] and not before.any(other => other.store.forwarding.has(id))
    if gained.is_empty() or is_create { continue }

    handovers += 1
    expect view.load - before[server].load <= before[server].agreed
  }

  handovers
}

// Whatever leaves a server is a chosen top, or leaves together with its parent.
fn check_departures(before: [View], now: [View], events: [Event]) {
  for server, view in before {
    gone = view.store.folders.filter((id, _) => not now[server].store.folders.has(id))
    for id, _ in gone {
      is_top = events.any(event => event is :notice(_, :exported(sent)) and sent.tops.has(id))
      expect is_top or gone.any((_, parent) => parent.links.any((_, link) => link.id == id))
    }
  }
}

data Tally { handovers: Int = 0, renames: Int = 0 }

fn watch(seed: Int) -> Tally {
  var rng = random.new(seed)
  servers = storms.server_count(edit rng)
  tree = layout.parse(storms.tree(edit rng, servers), servers)
  lines = storms.writers(edit rng) + storms.readers(edit rng) + storms.faults(edit rng, servers)
  work = workload.parse(lines, servers)
  var world = World.new(tree, work, Setup { server_count: servers, seed })
  var before = views(world), tally = Tally {}, created = 0, answered = 0
  while not world.is_settled() {
    expect world.now < 60_000
    events = world.step()
    for event in events {
      :completed(done) = event else continue
      answered += 1
      if done.outcome is not :ok { continue }
      if done.operation.action is :create(_, _) { created += 1 }
      if done.operation.action is :rename(_, _) { tally.renames += 1 }
    }

    now = views(world)
    expect_no_doubles(now)
    check_departures(before, now, events)
    tally.handovers += check_handovers(before, now)
    before = now
  }

  expect answered == work.jobs.values().sum(jobs => jobs.sum(job => job.times))
  expect census.list_entries(world.cluster.stores(), tree.root()).size
    == tree.entries.size + created
  tally
}

test "the rules hold at every step, while four writers move folders about" (seed: Int) {
  _ = watch(seed)
}

test "these runs do export and rename" {
  tallies = List.filled_by(10, seed => watch(seed))
  expect tallies.sum(tally => tally.handovers) >= 10
  expect tallies.sum(tally => tally.renames) >= 30
}
