import ./helpers { Corner, Sketch, map_from, map_of, outline, shortest }

test "takes the shortest way, and not the one with the fewest junctions" {
  network = map_of(["1 <-> 3: 301 m", "1 <-> 2: 100 m", "3 <-> 2: 200 m"])
  expect outline(plan(network, 1, [], 3)) == "1@0 2@100 3@300"
}

test "never rides against a one-way link" {
  network = map_of(["1 -> 2: 100 m", "2 <-> 3: 200 m", "3 <-> 1: 400 m", "3 -> 4: 1 m"])
  expect outline(plan(network, 1, [], 2)) == "1@0 2@100"
  expect outline(plan(network, 2, [], 1)) == "2@0 3@200 1@600"
  expect plan(network, 1, [4], 2) fails NoRoute { from: 4, to: 2 }
}

test "passing a stop before its turn doesn't count" {
  network = map_of(["1 <-> 2: 1 m", "2 <-> 3: 10 m", "2 <-> 4: 100 m"])
  expect outline(plan(network, 1, [3, 2], 4)) == "1@0 2@1 3*@11 2*@21 4@121"
}

test "the start, the stops and the end can be the same junction" {
  network = map_of(["1 <-> 2: 5 m"])
  expect outline(plan(network, 1, [], 1)) == "1@0"
  expect outline(plan(network, 1, [1, 2, 2], 1)) == "1*@0 2*@5 1@10"
}

test "a tie goes to the link that comes first on the map" {
  network = map_of(["1 <-> 3: 2 m", "1 <-> 2: 1 m", "2 <-> 4: 2 m", "3 <-> 4: 1 m"])
  expect outline(plan(network, 1, [], 4)) == "1@0 3@2 4@3"
}

test "the longest links add up exactly" {
  network = map_of(["1 -> 2: 4294967295 m", "2 -> 3: 4294967295 m"])
  expect end_of(plan(network, 1, [], 3)).meters == 8_589_934_590
}

test "reaches each stop as soon as a slow model does" (
  sketches: List<Sketch>,
  start: Corner,
  stops: List<Corner>,
  end: Corner,
) {
  network = map_from(sketches)
  var at: Int = start, meters = 0, expected = List<(Int, Int)>()
  for goal in stops + [end] {
    meters += shortest(network.links, at, goal) else {
      expect plan(network, start, stops.map(stop => JunctionId(stop)), end) fails NoRoute { .. }
      return
    }

    expected.push((goal, meters))
    at = goal
  }

  route = plan(network, start, stops.map(stop => JunctionId(stop)), end)
  expect expected.pop() == (end_of(route).junction, end_of(route).meters)
  expected.dedup()
  expect route.filter(visit => visit.is_stop).map(visit => (Int(visit.junction), visit.meters))
    == expected
}
