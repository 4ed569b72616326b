import system { FakeLog, FakeStdout }

test "the road saves trips to the pool" {
  var network = Reserve(pool: 2000), places = List<Place>()
  for _ in depots { places.push(network.add_store(costs, level: 100)) }
  var with_road = copy network
  with_road.connect(places[0], places[1], road)

  without = run_year(edit network, places)
  paired = run_year(edit with_road, places)
  expect without.direct_trips == 0 and paired.direct_trips > 0
  expect paired.pool_trips + paired.direct_trips < without.pool_trips
}

test "it reports both years and every depot" {
  var stdout = FakeStdout.new()
  code = with Console = edit stdout, Log = FakeLog.new() { main() }
  expect code == 0 and stdout.out.utf8_lossy().lines().size == 2 + depots.size
}
