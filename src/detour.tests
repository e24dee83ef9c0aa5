import ./helpers { map_of, outline }

// The detour for each time that the ride from 1 to 9 takes the map's first crossing.
fn detours(links: [Str], stops: [JunctionId] = []) -> List<Text> {
  network = map_of(links)
  usual = route.plan(network, 1, stops, 9)
  var found = List<Text>()
  for far_side, visit in usual {
    if visit.crossing(network) != 0 { continue }
    found.push(match find(network, usual, far_side, 0) {
      none => "none"
      some(detour) if detour.skipped_stops.is_empty() => outline(detour.route)
      some(detour) => "{outline(detour.route)} skips {detour.skipped_stops}"
    })
  }

  found
}

// The ferry runs from 3 to 4.
fn river(more: [Str]) -> List<Str> {
  var links: List<Str> = [
    "1 <-> 2: 10 m",
    "2 <-> 3: 10 m",
    "3 <-> 4: 10 m, ferry Pont",
    "4 <-> 5: 10 m",
    "5 <-> 9: 10 m",
  ]
  links.extend(more)
  links
}

test "turns off at the fork and not at the dead-end ramp, and ends where it rejoins" {
  expect detours(river(["2 <-> 6: 50 m", "6 <-> 5: 50 m"])) == ["2@10 6@60 5@110"]
}

test "turns off as late as it can without going back, even if sooner would be shorter" {
  expect detours(river(["1 <-> 5: 85 m", "3 <-> 5: 100 m"])) == ["3@20 5@120"]
  expect detours(river(["1 <-> 5: 80 m", "3 <-> 5: 100 m"])) == ["3@20 5@120"]
  expect detours(river(["1 <-> 5: 79 m", "3 <-> 5: 100 m"])) == ["1@0 5@79"]
}

test "has none if the crossing is the only way, or the other is one-way against the rider" {
  expect detours(river([])) == ["none"]
  expect detours(river(["5 -> 2: 99 m"])) == ["none"]
}

test "every link of a crossing closes with it, but another crossing stays open" {
  expect detours(river(["2 <-> 5: 40 m, ferry Pont", "2 <-> 9: 90 m, bridge Brug"]))
    == ["2@10 9@100"]
}

test "keeps the stops on both banks" {
  links = river(["2 <-> 5: 100 m"])
  expect detours(links, [3]) == ["3@20 2@30 5@130"]
  expect detours(links, [4]) == ["2@10 5@110 4*@120"]
}

test "skips a stop on an island, and has no way off it" {
  expect detours(["1 <-> 2: 10 m", "2 <-> 3: 10 m, ferry Pont", "2 <-> 9: 10 m"], [3])
    == ["2@10 skips [3]", "none"]
}

test "turns off before a stop from which the ferry is the only way on" {
  links: List<Str> = ["1 <-> 2: 10 m", "2 -> 3: 10 m", "3 <-> 9: 10 m, ferry Pont", "2 <-> 9: 99 m"]
  expect detours(links, [3]) == ["2@10 9@109 skips [3]"]
}

test "doesn't rejoin a route that comes back over the same ferry" {
  expect detours(["1 <-> 2: 10 m, ferry Pont", "1 <-> 9: 5 m", "1 <-> 2: 99 m"], [2])
    == ["1@0 2*@99 1@198", "2@10 1@109"]
}

test "ends early if the ride passes its destination on the way to a stop that's cut off" {
  expect detours(["1 <-> 9: 10 m", "9 <-> 2: 10 m", "2 <-> 3: 10 m, ferry Pont"], [3])
    == ["9@10 skips [3]", "none"]
}
