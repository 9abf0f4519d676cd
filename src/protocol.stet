// What clients and servers say to each other. Any packet may be lost, repeated or overtaken.
import ./names { EntryId, Kind, Link, Name, ServerId }

// Simulated milliseconds since the start.
pub type Time = Int

pub type ClientId = Size

pub type Packet = request(to: ServerId, Request) | reply(from: ServerId, to: ClientId, Reply)

// A client numbers its requests in rising order, and repeats each until it has the answer. A
// request names a folder by its id, so a repeat reaches the same folder even after a rename.
pub data Request { client: ClientId, number: Int, folder: EntryId, action: Action }

pub type Action = look_up(Name) | create(Name, Kind) | list

pub data Reply { number: Int, answer: Answer }

pub type Answer = found(Link) | listing(List<(Name, Kind)>) | done(Outcome)

pub table Outcome | text: Str {
  ok              | "ok"
  missing         | "missing"
  exists          | "exists"
  not_folder      | "not a folder"
}

// On a healthy network, a reply comes well within this time.
pub const reply_timeout = 20

// How long to wait before asking again. It grows with the time spent waiting, so a long outage
// costs few packets, and recovery from it takes only a fraction of its length.
pub fn retry_delay(waited: Time) -> Time { reply_timeout + waited / 8 }
