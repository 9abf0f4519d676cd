// The folders that one server owns. A folder's owner answers for the folder and the files in it.
import ./names { EntryId, Link, Name }

pub data Folder { links: Map<Name, Link> = Map() }

pub type Store { pub readonly folders: Map<EntryId, Folder> = Map() }

pub fn Store.new() -> Store { Store {} }

// Becomes the owner of a folder.
pub fn Store.adopt(edit self, id: EntryId, take folder: Folder) {
  require not @folders.has(id)

  @folders[id] = folder
}
