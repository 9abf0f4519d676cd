// The simulated network, which decides whether each packet arrives, how often and when.
import random
import ./faults { Trouble }
import ./names { ServerId }
import ./protocol { Broadcast, Packet, Time }

const longest_trip = 5

pub type Network { rng: random.Rng, troubles: List<Trouble> = [] }

pub fn Network.new(seed: Int) -> Network { Network { rng: random.new(seed) } }

pub fn Network.begin(edit self, trouble: Trouble) { @troubles.push(trouble) }

pub fn Network.end(edit self, trouble: Trouble) {
  at = @troubles.find(trouble) else panic("a trouble ends only after it has begun")
  _ = @troubles.remove(at)
}

pub fn Network.is_down(self, server: ServerId) -> Bool { @troubles.has(:crash(server)) }

// Says whether a broadcast that's arriving gets through to this server.
pub fn Network.reaches(self, broadcast: Broadcast, server: ServerId) -> Bool {
  broadcast is :request(_) or not @troubles.has(:isolate(server))
}

// Says whether isolating this server keeps the packet from being sent.
fn is_cut_off(packet: Packet, server: ServerId) -> Bool {
  match packet {
    :peer(from, to, _, _) => from == server or to == server
    :broadcast(:search(ticket, _, _)) => ticket.issuer == server
    :request(_, _) | :reply(_, _, _) | :broadcast(:request(_)) => false
  }
}

// Returns the time at which each copy of a packet arrives.
pub fn Network.arrivals(edit self, now: Time, packet: Packet) -> List<Time> {
  // What a server tells itself never reaches the network.
  if packet is :peer(from, to, _, _) and from == to { return [now] }

  var copies = 1, longest = longest_trip
  for trouble in @troubles {
    match trouble {
      :crash(_) => {}  // What matters is whether the server is down when the packet arrives.
      :isolate(server) => if is_cut_off(packet, server) { return [] }
      :drop(percent) => if @rng.below(100) < percent { return [] }
      :duplicate(percent) => if @rng.below(100) < percent { copies = 2 }
      :delay(extra) => longest = max(longest, longest_trip + extra)
    }
  }

  List.filled_by(copies, _ => now + 1 + @rng.below(longest))
}
