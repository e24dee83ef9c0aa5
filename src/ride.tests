import random
import ./helpers { Corner, Sketch, Surface, corners, map_from, map_of, outline, shortest }
import ./network { JunctionId, Link }
import ./route { end_of }

fn far_sides(links: [Str], stops: List<JunctionId> = []) -> List<Size> {
  plan(map_of(links), Itinerary { start: 1, stops, end: 9 }).passages
    .map(passage => passage.far_side)
}

test "a bridge of two spans is one passage, but a ferry there and back is two" {
  expect far_sides(["1 <-> 2: 5 m, bridge B", "2 <-> 9: 5 m, bridge B"]) == [1]
  expect far_sides(["1 <-> 2: 5 m, bridge B", "2 <-> 9: 5 m, ferry F"]) == [1, 2]
  expect far_sides(["1 <-> 2: 5 m, ferry F", "1 <-> 9: 5 m"], [2]) == [1, 2]
}

test "the detour for an island's second ferry turns off before its first" {
  network = map_of(["1 <-> 2: 5 m, ferry A", "2 <-> 9: 5 m, ferry B", "1 <-> 9: 50 m"])
  ride = plan(network, Itinerary { start: 1, stops: [], end: 9 })
  expect ride.passages.filter_map(passage => passage.detour.map(around => outline(around.route)))
    == ["1@0 9@50", "1@0 9@50"]
}

// What a rider does when a crossing is closed: where they turn off, each stop that they make from
// there on and how far they've come by then, the stops that they miss, and their total distance.
data Outcome { leaves_at: Int, stops: List<(Int, Int)>, skipped: List<Int>, meters: Int }

fn outcome_of(usual: [Visit], around: Detour) -> Outcome {
  extra = end_of(around.route).meters - usual[around.rejoins_at].meters
  rest =
    usual[around.rejoins_at + 1..].map(visit => Visit { ..visit, meters: visit.meters + extra })
  whole = around.route + rest
  Outcome {
    leaves_at: around.leaves_at,
    stops: whole.filter(visit => visit.is_stop).map(visit => (Int(visit.junction), visit.meters)),
    skipped: around.skipped_stops.map(stop => Int(stop)),
    meters: end_of(whole).meters,
  }
}

// The rules of NOTES.md, worked out slowly on a copy of the map that lacks the crossing.
fn model(links: [Link], usual: [Visit], passage: Passage) -> Outcome? {
  open = links.filter(link => link.crossing != passage.crossing)
  end = usual[usual.size - 1].junction
  last_use = usual[..passage.far_side].find_last_where(visit => {
    visit.link is some(id) and links[id].crossing == passage.crossing
  })

  var since = last_use else 0
  _ = try shortest(open, usual[since].junction, end)
  for at, visit in usual[..passage.far_side] {
    if at > since and visit.is_stop and shortest(open, visit.junction, end) is not none {
      since = at
    }
  }

  var goals = List<Int>(), skipped = List<Int>()
  for visit in usual[since + 1..] {
    if not visit.is_stop { continue }
    there = shortest(open, goals.last() else Int(usual[since].junction), visit.junction)
    if there is none or shortest(open, visit.junction, end) is none {
      skipped.push(visit.junction)
    } else {
      goals.push(visit.junction)
    }
  }

  // A junction is useful if wiping the ones before it off the map makes its way no longer.
  goal = goals.first() else Int(end)
  var leaves_at = since
  for at in since..passage.far_side {
    behind = usual[since..at].map(visit => visit.junction)
    ahead = open.filter(link => not behind.has(link.from) and not behind.has(link.to))
    meters = shortest(open, usual[at].junction, goal) else continue
    if not behind.has(usual[at].junction) and shortest(ahead, usual[at].junction, goal) == meters {
      leaves_at = at
    }
  }

  var at: Int = usual[leaves_at].junction, meters = usual[leaves_at].meters
  var stops = List<(Int, Int)>()
  for stop in goals {
    meters += shortest(open, at, stop) else panic("a kept stop is within reach")
    stops.push_unique((stop, meters))
    at = stop
  }

  meters += shortest(open, at, end) else panic("the end is within reach")
  Outcome { leaves_at, stops, skipped, meters }
}

// Returns the outcomes, so that a test can see which kinds it has covered.
fn compare_with_model(network: Network, itinerary: Itinerary) -> List<Outcome?> {
  ride = plan(network, itinerary) catch _ { return [] }
  compare_detours(network, ride)
}

fn compare_detours(network: Network, ride: Ride) -> List<Outcome?> {
  for at, visit in ride.route {
    crossing = network.links[visit.link else continue].crossing else continue
    passage =
      ride.passages.last_where(each => each.far_side <= at) else panic("a crossing was missed")
    expect ride.route[passage.far_side..at + 1].all(each => each.crossing(network) == crossing)
  }

  ride.passages.map(passage => {
    outcome = passage.detour.map(around => outcome_of(ride.route, around))
    expect outcome == model(network.links, ride.route, passage)
    outcome
  })
}

test "detours match a slow model" (
  sketches: List<Sketch>,
  start: Corner,
  stops: List<Corner>,
  end: Corner,
) {
  _ = compare_with_model(map_from(sketches), Itinerary {
    start,
    stops: stops.map(stop => JunctionId(stop)),
    end,
  })
}

// Generated maps are often too sparse for a ride, so these have enough links for every outcome.
fn well_connected(edit rng: random.Rng) -> List<Sketch> {
  List.filled_by(8 + rng.below(8), _ => Sketch {
    from: rng.below(corners),
    to: rng.below(corners),
    meters: u32(1 + rng.below(3)),
    is_one_way: rng.below(3) == 0,
    surface: Surface.all[rng.below(4)],
  })
}

test "detours match a slow model on well-connected maps" {
  var rng = random.new(7), outcomes = List<Outcome?>()
  for _ in 0..1500 {
    sketches = well_connected(edit rng)
    stops = List.filled_by(rng.below(4), _ => JunctionId(rng.below(corners)))
    outcomes.append(compare_with_model(map_from(sketches), Itinerary { start: 0, stops, end: 1 }))
  }

  expect outcomes.count(each => each is none) > 100
  expect outcomes.count(each => each is some(found) and found.skipped.size > 0) > 100
  expect outcomes.count(each => each is some(found) and found.stops.size > 0) > 100
  expect outcomes.count(each => each is some(found) and found.leaves_at > 0) > 100
}

// The ride from 1 to 9, when the map's first crossing is closed.
fn diverted(links: [Str], stops: List<JunctionId>) -> Text {
  open = map_of(links).without(Set.of([CrossingId(0)]))
  diversion = divert(open, Itinerary { start: 1, stops, end: 9 }) else return "none"
  "{outline(diversion.route)} skips {diversion.skipped_stops}"
}

test "a diversion skips a stop on an island, once for each of its turns" {
  links: List<Str> = ["1 <-> 2: 10 m", "2 <-> 3: 10 m, ferry Pont", "2 <-> 9: 10 m"]
  expect diverted(links, [3, 3]) == "1@0 2@10 9@20 skips [3]"
  expect diverted(links, [3, 2, 3]) == "1@0 2*@10 9@20 skips [3, 3]"
  expect diverted(links, [2, 3, 2]) == "1@0 2*@10 9@20 skips [3]"
}

test "a diversion skips a stop that would strand the rider, and has no way to an island" {
  expect diverted(["1 -> 2: 10 m", "2 <-> 9: 10 m, ferry Pont", "1 <-> 9: 99 m"], [2])
    == "1@0 9@99 skips [2]"
  expect diverted(["1 <-> 2: 10 m", "2 <-> 9: 10 m, ferry Pont"], [2]) == "none"
}

test "on a diversion, an earlier stop wins over later ones" {
  links: List<Str> = [
    "1 <-> 2: 1 m, ferry Pont",
    "1 -> 3: 1 m",
    "3 -> 4: 1 m",
    "4 -> 2: 1 m",
    "2 -> 9: 1 m",
  ]
  expect diverted(links, [2, 3, 4]) == "1@0 3@1 4@2 2*@3 9@4 skips [3, 4]"
}

// Checks a diversion against the rules of NOTES.md, worked out slowly on a map that never had the
// closed links.
fn compare_diversion(sketches: [Sketch], closed: [CrossingId], itinerary: Itinerary) -> Ride? {
  surfaces = closed.map(id => [Surface.ferry, Surface.bridge][id])
  bare = map_from(sketches.filter(sketch => not surfaces.has(sketch.surface)))
  found = divert(map_from(sketches).without(Set.of(closed)), itinerary)
  expect (found is none) == (shortest(bare.links, itinerary.start, itinerary.end) is none)
  diversion = try found

  var kept = List<JunctionId>(), skipped = List<JunctionId>(), meters = 0
  for turn, stop in itinerary.stops {
    if turn > 0 and itinerary.stops[turn - 1] == stop { continue }
    there = shortest(bare.links, kept.last() else itinerary.start, stop)
    if there is some(leg) and shortest(bare.links, stop, itinerary.end) is not none {
      kept.push(stop)
      meters += leg
    } else {
      skipped.push(stop)
    }
  }

  expect shortest(bare.links, kept.last() else itinerary.start, itinerary.end)
    == end_of(diversion.route).meters - meters
  expect diversion
    == Ride { ..plan(bare, Itinerary { ..itinerary, stops: kept }), skipped_stops: skipped }
  _ = compare_detours(bare, diversion)
  diversion
}

test "diversions match a slow model" (
  sketches: List<Sketch>,
  start: Corner,
  stops: List<Corner>,
  end: Corner,
) {
  closed: List<CrossingId> = each([0], [1], [0, 1])
  _ = compare_diversion(sketches, closed, Itinerary {
    start,
    stops: stops.map(stop => JunctionId(stop)),
    end,
  })
}

test "diversions match a slow model on well-connected maps" {
  var rng = random.new(8), found = List<Ride?>()
  for _ in 0..1500 {
    sketches = well_connected(edit rng)
    closed = List.filled_by(1 + rng.below(2), _ => CrossingId(rng.below(2)))
    stops = List.filled_by(rng.below(5), _ => JunctionId(rng.below(corners)))
    found.push(compare_diversion(sketches, closed, Itinerary { start: 0, stops, end: 1 }))
  }

  diversions = found.filter_map(each => each)
  expect found.size - diversions.size > 100
  expect diversions.count(each => each.skipped_stops.size > 0) > 100
  expect diversions.count(each => each.passages.any(passage => passage.detour is not none)) > 100
}
