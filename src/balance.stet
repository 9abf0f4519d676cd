// The policy for sharing out load: who exports, to whom, how much and which branches.
import ./activity { Activity, Load, one_operation }
import ./names { EntryId, ServerId }
import ./store { Store }

// A server with less load than this isn't busy, however idle its peers are.
pub const busy_load = 10 * one_operation

// A branch with less load than this isn't worth freezing.
const least_branch_load = one_operation / 2

// Returns the quietest peer, if this server is over a quarter above the average.
pub fn choose_receiver(own: Load, peers: Map<ServerId, Load>) -> ServerId? {
  average = (own + peers.values().sum()) / (peers.size + 1)
  if own <= average + average / 4 { return none }
  peers.entry_list().min_by(peer => peer.value)?.key
}

// How much a receiver agrees to take. `own` includes what it has already agreed to take from
// others.
pub fn allowance(sender: Load, own: Load) -> Load {
  // Taking all of it evens the two out, and never makes the receiver the busier one.
  claim result == 0 or own + result <= sender - result
  claim (sender - result) - (own + result) <= 1

  if sender > own { (sender - own) / 2 } else { 0 }
}

// Returns the tops of separate branches, heaviest first, whose loads together fit the allowance.
// None of them has a folder that's `staying`.
pub fn choose_branches(
  store: Store,
  activity: Activity,
  allowance: Load,
  staying: Set<EntryId> = Set(),
) -> List<EntryId> {
  // The sort is stable, so of a folder and its parent with the same load, the smaller branch wins.
  candidates = branch_loads(store, activity).into_list().sorted_by(((_, load)) => -load)
  var tops = Set<EntryId>(), ruled_out = Set<EntryId>(), room = allowance
  for folder in staying { ruled_out.extend(store.lineage(folder)) }
  for (top, load) in candidates {
    if not least_branch_load <= load <= room or ruled_out.has(top) { continue }
    lineage = store.lineage(top)
    if lineage.any(folder => tops.has(folder)) { continue }

    tops.add(top)
    ruled_out.extend(lineage)
    room -= load
  }

  tops.into_list()
}

// Returns the load that would leave with each active branch, which leaves out delegated folders.
fn branch_loads(store: Store, activity: Activity) -> Map<EntryId, Load> {
  var loads = Map<EntryId, Load>()
  for folder, count in activity.counts {
    for top in store.lineage(folder) { loads.get_or_insert(top, 0) += count }
  }

  loads
}
