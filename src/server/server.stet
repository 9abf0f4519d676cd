// The rules that each server follows. A server sees only its own state and what's delivered to it,
// and acts by leaving effects for the world to carry out.
part requests

import ../names { EntryId, Kind, Link, Name, ServerId }
import ../protocol { Answer, Outcome, Packet, Reply, Request }
import ../store { Folder, Store }

pub type Effect = | send(Packet)

// What survives a crash. A step's changes are saved together, before any of its packets leave.
pub data Disk { store: Store, next_serial: Int }

pub type Server { pub readonly id: ServerId, pub readonly disk: Disk, effects: List<Effect> = [] }

// No entry in any server's first store may have a serial of `next_serial` or more.
pub fn Server.new(id: ServerId, take store: Store, next_serial: Int) -> Server {
  Server { id, disk: Disk { store, next_serial } }
}

pub fn Server.take_effects(edit self) -> List<Effect> { replace(edit @effects, []) }
