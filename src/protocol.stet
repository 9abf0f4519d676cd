// What clients and servers say to each other. Any packet may be lost, repeated or overtaken.
import ./activity { Load }
import ./agreement { Ticket, Verdict }
import ./names { EntryId, EntryPath, Kind, Link, Name, ServerId }
import ./parcels { Parcel }

// Simulated milliseconds since the start.
pub type Time = Int

// How long a client waits for an operation before it gives up.
pub type Timeout = Time where 1 <= it <= 1_000_000_000_000

pub type ClientId = Size

pub type Packet =
  | request(to: ServerId, Request)
  | reply(from: ServerId, to: ClientId, Reply)
  | peer(from: ServerId, to: ServerId, Ticket, Message)
  | broadcast(Broadcast)

// One packet to all servers, about one folder. Only that folder's present owner answers it.
pub type Broadcast =
  | request(Request)
  | search(Ticket, folder: EntryId, asked: ServerId)  // a hold may have gone to a former owner

pub fn Broadcast.folder(self) -> EntryId {
  match self {
    :request(request) => request.folder
    :search(_, folder, _) => folder
  }
}

// A client numbers its requests in rising order, and repeats each until it has the answer or gives
// up. A request names a folder by its id, so a repeat reaches the same folder even after a rename.
pub data Request {
  client: ClientId,
  number: Int,
  since: Time,  // when it was first sent
  folder: EntryId,
  action: Action,
  deadline: Deadline = none,
}

// When an operation will have waited the limit, or none if there's no limit.
pub type Deadline = Time?

// An answer or a commit in the very millisecond of the deadline is too late.
pub fn has_passed(deadline: Deadline, now: Time) -> Bool { deadline is some(at) and now >= at }

// An operation's place among those that wait for the same thing.
pub data Turn { is_rename: Bool, since: Time, client: ClientId, deadline: Deadline = none }

// Renames go last, since the others hold nothing. A client begins no two requests in one
// millisecond, so there are no ties.
pub fn Turn.is_before(self, other: Turn) -> Bool {
  (@is_rename, @since, @client) < (other.is_rename, other.since, other.client)
}

// Servers hold only renames to their deadlines. A client gives up any other operation by itself.
pub fn Turn.is_over(self, now: Time) -> Bool { @is_rename and has_passed(@deadline, now) }

pub fn Request.turn(self) -> Turn {
  Turn { is_rename: @action is :rename(_, _), since: @since, client: @client, deadline: @deadline }
}

pub type Action = look_up(Name) | create(Name, Kind) | list | rename(Name, target: EntryPath)

pub data Reply { number: Int, answer: Answer }

pub type Answer = found(Link) | listing(List<(Name, Kind)>) | done(Outcome) | moved(ServerId)

pub table Outcome | text: Str {
  ok              | "ok"
  missing         | "missing"
  exists          | "exists"
  not_folder      | "not a folder"
  into_itself     | "into itself"
  timed_out       | "timed out"
}

// What one server tells another about a ticket.
pub type Message =
  | hold(Hold)
  | hold_answer(HoldAnswer)
  | queued         // the hold is waiting for a later rename or export to end
  | owns(EntryId)  // answers a search
  | survey         // asks for a peer's load
  | load(Load)
  | offer(sender_load: Load)
  | grant(allowance: Load)
  | parcel(Parcel)
  | staged  // the receiver has saved the parcel
  | query   // asks the ticket's issuer for its verdict
  | verdict(Verdict)
  | backlog(List<Request>)  // follows an export's commit, with its unanswered operations

// A rename holds each name on its target path until the verdict.
pub data Hold {
  folder: EntryId,
  name: Name,
  purpose: Purpose,
  turn: Turn,
  is_stuck: Bool = false,  // whether its rename is in `Folder.stuck_renames`
}

// What a hold keeps waiting. Nobody may rename a held name.
pub fn Hold.blocks_rename(self, folder: EntryId, name: Str) -> Bool {
  @folder == folder and @name == name
}

// Until the verdict comes, a server can't tell whether a reserved name exists, and the entry's old
// name may already be gone. So nobody may list its folder, or use the name in any way.
pub fn Hold.blocks_listing(self, folder: EntryId) -> Bool {
  @folder == folder and @purpose is :arrival(_)
}

pub fn Hold.blocks_any_use(self, folder: EntryId, name: Str) -> Bool {
  @blocks_listing(folder) and @name == name
}

pub type Purpose =
  | passage        // the name has to go on leading to the same folder
  | arrival(Link)  // the name has to stay free, and a commit gives it to this entry

pub type HoldAnswer =
  | leads_to(EntryId)  // a passage is held
  | reserved           // an arrival is held
  | refused(Outcome)
  | moved(ServerId)
  | busy

// On a healthy network, a reply comes well within this time.
pub const reply_timeout = 20

// How long to wait before asking again. It grows with the time spent waiting, so a long outage
// costs few packets, and recovery from it takes only a fraction of its length.
pub fn retry_delay(waited: Time) -> Time { reply_timeout + waited / 8 }

// Says whether it's time to ask all servers about a folder. A silent server may be a former owner,
// and a line of former owners may be long, so being sent elsewhere doesn't restart the wait.
pub fn should_broadcast(waited: Time) -> Bool { waited >= 3 * reply_timeout }
