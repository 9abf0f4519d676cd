// The words that the whole program shares: servers, entries and their paths.
import shlex

// Servers are numbered from 0.
pub type ServerId = Size

pub type Kind = file | folder

// An entry keeps its id through renames and exports. Its birthplace is its first owner, so that's
// where a search for a folder can always begin.
pub data EntryId { birthplace: ServerId, serial: Int }

// What a name in a folder stands for.
pub data Link { id: EntryId, kind: Kind }

pub type Name = Text where is_name(it)

// The names that lead from the root to an entry. The root's own path is empty.
pub type EntryPath = List<Name>

fn is_name(text: Str) -> Bool {
  text is not "" | "." | ".."
    and not text.has('/')
    and not text.char_list().any(char => char.is_unsafe_to_print())
}

// Reads a path such as /home/ann. A slash at its end marks a folder.
pub fn parse_path(text: Str) -> (EntryPath, Kind)? {
  if text == "/" { return ([], :folder) }
  below_root = try text.strip_prefix("/")
  var path = EntryPath()
  for part in below_root.trim_suffix("/").split('/') { path.push(try Name.of(part)) }
  (path, if text.ends_with("/") { :folder } else { :file })
}

// Writes a path as one word, which the input files would read back.
pub fn show_path(path: [Name], kind: Kind) -> Text {
  if path.is_empty() { return "/" }
  shlex.quote("/{show_name(path.join("/"), kind)}")
}

pub fn show_name(name: Str, kind: Kind) -> Text {
  match kind {
    :file => name
    :folder => "{name}/"
  }
}

test "a path starts at the root, and has only real names" {
  expect parse_path("/") == ([], :folder)
  expect parse_path("/a/b") == (["a", "b"], :file)
  expect parse_path("/a/b/") == (["a", "b"], :folder)
  expect parse_path(each("", "a", "//", "/a//b", "/a//", "/.", "/a/..", "/a\tb")) is none
}

test "a path is quoted if it needs to be" {
  expect show_path(["a", "b"], :folder) == "/a/b/"
  expect show_path(["my notes"], :file) == "'/my notes'"
}
