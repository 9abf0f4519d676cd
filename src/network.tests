test "each trouble affects packets until it ends" {
  var network = Network.new(1)
  network.begin(:drop(100))
  expect network.arrivals(0).is_empty()
  network.end(:drop(100))
  network.begin(:duplicate(100))
  expect network.arrivals(0).size == 2
  network.begin(:delay(1_000_000))
  expect network.arrivals(0).all(at => 5 < at <= 1_000_005)
  network.end(:duplicate(100))
  network.end(:delay(1_000_000))
  expect network.arrivals(10) is [at] and 10 < at <= 15
}

test "a server is down until the last of its crashes ends" {
  var network = Network.new(1)
  network.begin(:crash(1))
  network.begin(:crash(1))
  network.end(:crash(1))
  expect network.is_down(1) and not network.is_down(0)
  network.end(:crash(1))
  expect not network.is_down(1)
}
