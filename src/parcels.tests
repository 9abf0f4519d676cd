import ./layout

test "neither end lets a parcel exceed its allowance" {
  tree = layout.parse("/a/", 1)
  store = tree.deal(1)[0]
  a = store.folders[tree.root()].links["a"].id
  var activity = Activity.new()
  for folder in [a, a, tree.root()] { activity.count_operation(folder) }

  expect pack(store, activity, Set.of([a]), 1999) is none
  parcel = pack(store, activity, Set.of([a]), 2000) else panic("it fits")
  expect parcel.folders.keys() == [a] and parcel.activity.total() == 2000
  expect Intake.new(1999).filled(parcel) is none
  expect Intake.new(2000).filled(parcel) is not none
}
