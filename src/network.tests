import ./agreement { Ticket }

fn packet(from: ServerId, to: ServerId) -> Packet {
  :peer(from, to, Ticket { issuer: to, number: 0 }, :query)
}

test "each trouble affects packets until it ends" {
  var network = Network.new(1)
  network.begin(:drop(100))
  expect network.arrivals(0, packet(0, 1)).is_empty()
  network.end(:drop(100))
  network.begin(:duplicate(100))
  expect network.arrivals(0, packet(0, 1)).size == 2
  network.begin(:delay(1_000_000))
  expect network.arrivals(0, packet(0, 1)).all(at => 5 < at <= 1_000_005)
  network.end(:duplicate(100))
  network.end(:delay(1_000_000))
  expect network.arrivals(10, packet(0, 1)) is [at] and 10 < at <= 15
}

test "a server is down until the last of its crashes ends" {
  var network = Network.new(1)
  network.begin(:crash(1))
  network.begin(:crash(1))
  network.end(:crash(1))
  expect network.is_down(1) and not network.is_down(0)
  network.end(:crash(1))
  expect not network.is_down(1)
}

test "an isolated server reaches only itself" {
  var network = Network.new(1)
  network.begin(:isolate(1))
  expect network.arrivals(0, each(packet(0, 1), packet(1, 2))).is_empty()
  expect network.arrivals(0, each(packet(1, 1), packet(0, 2))).size == 1
}

test "an isolated server hears clients' broadcasts, but neither sends nor hears a search" {
  var network = Network.new(1)
  network.begin(:isolate(1))
  folder = names.EntryId { birthplace: 0, serial: 0 }
  server = each(0, 1)
  search = Broadcast.search(Ticket { issuer: server, number: 0 }, folder, 2)
  expect network.arrivals(0, :broadcast(search)).is_empty() == (server == 1)
  expect network.reaches(search, 2) and not network.reaches(search, 1)

  request = protocol.Request { client: 0, number: 1, since: 0, folder, action: :list }
  expect network.reaches(:request(request), server)
}
