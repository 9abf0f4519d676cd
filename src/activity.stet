// Fading counts of the operations in each folder.
import ./names { EntryId }
import ./protocol { Time }

// Loads are in thousandths of an operation.
pub type Load = Int where it >= 0

pub const one_operation = 1000

// Counts fade by an eighth at the end of each round, so they halve in about a second.
pub const round_length = 200

// Only folders with some load are listed, so an idle server has nothing to do.
pub type Activity { pub readonly counts: Map<EntryId, Load> = Map(), round: Int = 0 }

pub fn Activity.new() -> Activity { Activity {} }

pub fn Activity.of(self, folder: EntryId) -> Load { @counts.get(folder) else 0 }

pub fn Activity.total(self) -> Load {
  claim result == @exact_total()

  @counts.values().sum()
}

// The total, for claims, where it can't overflow.
pub spec fn Activity.exact_total(self) -> Int { @counts.values().sum() }

pub fn Activity.count_operation(edit self, folder: EntryId, times: Size = 1) {
  @counts.get_or_insert(folder, 0) += times * one_operation
}

pub fn Activity.fade_until(edit self, now: Time) {
  claim every folder, count in @counts { (old @counts).get(folder) is some(was) and count <= was }
  claim @exact_total() <= (old self).exact_total()
  claim if now / round_length <= old @round { identical(@counts, old @counts) }

  round = now / round_length
  while @round < round and not @counts.is_empty() {
    for _, edit count in @counts { count = faded(count) }
    @counts.retain((_, count) => count > 0)
    @round += 1
  }

  @round = round
}

// Returns the counts of just these folders.
pub fn Activity.only(self, folders: Set<EntryId>) -> Activity {
  claim every folder: EntryId {
    result.of(folder) == if folders.has(folder) { @of(folder) } else { 0 }
  }

  Activity { counts: @counts.filter((folder, _) => folders.has(folder)), round: @round }
}

pub fn Activity.forget(edit self, folders: Set<EntryId>) {
  claim every folder: EntryId {
    @of(folder) == if folders.has(folder) { 0 } else { (old self).of(folder) }
  }

  @counts.retain((folder, _) => not folders.has(folder))
}

// Takes over another server's counts, which have gone on fading on their way here.
pub fn Activity.absorb(edit self, take other: Activity) {
  // The load grows by no more than what came.
  claim @exact_total() <= (old self).exact_total() + (old other).exact_total()
  claim every folder: EntryId {
    if (old other).counts.get(folder) is some(count) {
      // Unless a round has ended on the way, each count arrives whole.
      (old other).round < @round or @of(folder) == count
    } else {
      @of(folder) == (old self).of(folder)
    }
  }

  other.fade_until(@round * round_length)
  for folder, count in other.counts {
    invariant @exact_total() + _rest.entry_list().sum(entry => entry.value)
      <= (old self).exact_total() + other.exact_total()
    invariant every id: EntryId {
      @of(id)
        == if other.counts.has(id) and not _rest.has(id) { other.of(id) } else { (old self).of(id) }
    }

    @counts[folder] = count
  }
}

fn faded(count: Load) -> Load {
  // Every count reaches zero in the end.
  claim count == 0 or result < count

  count - count.ceil_div(8)
}

pub fn show_load(load: Load) -> Text { (F64(load) / F64(one_operation)).to_fixed(1) }
