import ./input { InvalidLine }

test "parents are implied, and a line may be repeated" {
  entries = parse("# homes\n/home/ann/notes\n\n/home/ on 1\n/home/ann/notes\n", 2).entries
  expect entries.map(entry => entry.kind) == [:folder, :folder, :folder, :file]
  expect entries.map(entry => entry.owner) == [none, 1, none, none]
  expect entries[2].children["notes"] == 3
}

test "a mistake is reported with its line" {
  expect parse("/a\n/a/b", 2) fails InvalidLine { number: 2, problem: :file_and_folder }
  expect parse("/a/b\n/a", 2) fails InvalidLine { number: 2, problem: :file_and_folder }
  expect parse("/a/ on 0\n/a/ on 1", 2) fails InvalidLine { number: 2, problem: :two_owners }
  expect parse("/a/ on 2", 2) fails InvalidLine { number: 1, problem: :no_such_server }
  expect parse("/a on 1", 2) fails InvalidLine { number: 1, problem: :bad_tree_line }
  expect parse("a/", 2) fails InvalidLine { number: 1, problem: :bad_path }
  expect parse("'/a", 2) fails InvalidLine { number: 1, problem: :bad_quotes }
}
