// The folders that one server owns. A folder's owner answers for the folder and the files in it.
import ./names { EntryId, Link, Name }
import ./protocol { ClientId, Outcome, Request }

pub data Receipt { number: Int, outcome: Outcome }

pub data Folder {
  links: Map<Name, Link> = Map(),

  // Each client's latest request here, so that a repeat isn't carried out again.
  receipts: Map<ClientId, Receipt> = Map(),
}

pub type Store { pub readonly folders: Map<EntryId, Folder> = Map() }

pub fn Store.new() -> Store { Store {} }

// Becomes the owner of a folder.
pub fn Store.adopt(edit self, id: EntryId, take folder: Folder) {
  require not @folders.has(id)

  @folders[id] = folder
}

pub fn Store.add_link(edit self, folder: EntryId, name: Name, link: Link) {
  require not @folders[folder].links.has(name)

  @folders[folder].links[name] = link
}

pub fn Store.remove_link(edit self, folder: EntryId, name: Name) {
  require @folders[folder].links.has(name)

  @folders[folder].links.swap_remove(name)
}

pub fn Store.add_receipt(edit self, request: Request, outcome: Outcome) {
  @folders[request.folder].receipts[request.client] = Receipt { number: request.number, outcome }
}
