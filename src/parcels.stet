// What an export carries, and the limit on its load, which both ends enforce.
import ./activity { Activity, Load }
import ./names { EntryId }
import ./store { Folder, Store }

pub data Parcel { folders: Map<EntryId, Folder>, activity: Activity }

// Copies the folders and their counts, unless their load is over the allowance.
pub fn pack(store: Store, activity: Activity, ids: Set<EntryId>, allowance: Load) -> Parcel? {
  claim (result is not none) == (activity.only(ids).exact_total() <= allowance)
  claim if result is some(parcel) { parcel.activity.exact_total() <= allowance }

  // The parcel has just these folders, as they are in the store.
  claim if result is some(parcel) {
    every id in ids { identical(parcel.folders.get(id), store.folders.get(id)) }
      and every id, _ in parcel.folders { ids.has(id) }
  }

  // And it has their counts, and no others.
  claim if result is some(parcel) {
    every id: EntryId {
      parcel.activity.of(id) == if ids.has(id) { activity.of(id) } else { 0 }
    }
  }

  leaving = activity.only(ids)
  if leaving.total() > allowance { return none }

  var folders = Map<EntryId, Folder>()
  for id in ids { folders[id] = store.folders[id] }
  Parcel { folders, activity: leaving }
}

// A receiver's agreement to take some load, and the parcel once that has come.
pub type Intake { pub readonly allowance: Load, pub readonly parcel: Parcel? = none }
  claim if @parcel is some(parcel) { parcel.activity.exact_total() <= @allowance }

pub fn Intake.new(allowance: Load) -> Intake { Intake { allowance } }

// Returns none if the parcel is heavier than was agreed.
pub fn Intake.filled(self, take parcel: Parcel) -> Intake? {
  claim (result is not none) == ((old parcel).activity.exact_total() <= @allowance)
  claim if result is some(intake) {
    intake.allowance == @allowance and identical(intake.parcel, some(old parcel))
  }

  if parcel.activity.total() > @allowance { return none }
  Intake { allowance: @allowance, parcel }
}
