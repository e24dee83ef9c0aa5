import ./helpers { map_of }
import ./map_file
import ./network { JunctionId }

fn ann() -> Rider { Rider { name: "Ann", number: 1, home: 1, work: 9 } }

// Ann's ride to work and its detours.
fn strips(
  day: Day,
  start: JunctionId,
  stops: List<JunctionId>,
  end: JunctionId,
  skipped_stops: List<JunctionId> = [],
  everyday_meters: Int = 0,
) -> List<Strip> {
  planned = Ride { ..ride.along(day.open, route.plan(day.open, start, stops, end)), skipped_stops }
  rider = ann()
  for_ride(
    RideContext { day, rider, direction: :to_work, letters_used: 0 },
    planned,
    everyday_meters,
  )
}

// A day on a map with these links, on which what's `closed` is out of Ann's way.
fn day_with(links: List<Str>, closed: [Text]) -> Day {
  Day.new(map_of(links + ["5 <-> 6: 1 m, ferry Ice", "5 <-> 6: 1 m, bridge Brug"]), closed)
}

fn texts(notes: [Note]) -> List<Text> { notes.map(note => note.text) }

test "a place is named at the ends, at a stop, and if its number is used elsewhere on the map" {
  network = map_file.read("""
    junction 1 A
    junction 2 B
    junction 3 C
    junction 4 D
    junction 5 E
    junction 3 Far away
    link 1 -> 2: 1 m
    link 2 -> 3 C: 10 m
    link 3 C -> 4: 100 m
    link 4 -> 5: 1000 m
    """)
  entries = strips(Day.new(network), 0, [3], 4)[0].entries
  expect entries.map(entry => entry.place else "") == ["A", "", "C", "D", "E"]
  expect entries.map(entry => (entry.leg else 0, entry.meters))
    == [(0, 0), (1, 1), (10, 11), (100, 111), (1000, 1111)]
}

test "the rider is told of a detour where it turns off, and how to rejoin" {
  network = map_of([
    "1 <-> 2: 10 m",
    "2 <-> 3: 10 m",
    "3 <-> 4: 10 m, ferry Pont",
    "4 <-> 5: 10 m, bridge Brug",
    "5 <-> 9: 10 m, ferry Veer",
    "2 <-> 4: 50 m",
    "5 <-> 9: 15 m",
  ])
  [usual, first, second] =
    strips(Day.new(network), 1, [], 9) else panic("two crossings have a detour")
  expect usual.entries.map(entry => entry.alerts.join("; ")) == [
    "",
    "Pont closed? Take detour A",
    "",
    "No detour if Brug is closed",
    "Veer closed? Take detour B",
    "",
  ]
  expect usual.entries.map(entry => entry.crossing else "")
    == ["", "", "", "ferry Pont", "bridge Brug", "ferry Veer"]
  expect texts(first.heading) == ["Ann: detour A", "On the ride to work, if ferry Pont is closed"]
  expect texts(first.ending) == ["Rejoin the ride to work at 30 m", "80 m in all, 30 m more"]
  expect texts(second.ending) == ["Arrive at work", "55 m in all, 5 m more"]
}

test "a detour names the stop that it skips, and can be the shorter ride" {
  network = map_of(["1 <-> 2: 10 m, ferry Pont", "1 <-> 9: 5 m"])
  island = strips(Day.new(network), 1, [2], 9)[1]
  expect texts(island.heading).last() == "Skips the stop at 2 Place 2"

  // The usual ride is back at junction 1 after 20 m, and the rest is the same.
  expect texts(island.ending) == ["Rejoin the ride to work at 20 m", "5 m in all, 20 m less"]
}

test "on a day with closures, a ride and its detour have a star and say what's changed" {
  day = day_with(["1 <-> 2: 10 m, ferry Pont", "1 <-> 9: 5 m"], ["Ice", "Brug"])
  [ride, around] = strips(day, 1, [2], 9, skipped_stops: [7, 3], everyday_meters: 20)
    else panic("the first trip has a detour")
  expect (ride.label, around.label) == ("work*", "A*")
  expect texts(ride.heading) == [
    "Ann: ride to work, 25 m",
    "Closed: Ice, Brug",
    "Skips the stop at 7 Place 7",
    "Skips the stop at 3 Place 3",
  ]
  expect ride.entries[0].alerts == ["Pont closed? Take detour A*"]
  expect texts(around.heading) == [
    "Ann: detour A*",
    "Closed: Ice, Brug",
    "On the ride to work, if ferry Pont is closed",
    "Skips the stop at 2 Place 2",
  ]
  expect texts(around.ending) == ["Rejoin the ride to work at 20 m", "5 m in all, 20 m less"]
}

test "a ride on a day with closures is compared with the everyday one" {
  (everyday_meters, difference) = each((4, "1 m more"), (5, "0 m more"), (6, "1 m less"))
  day = day_with(["1 <-> 9: 5 m"], ["Ice"])
  expect texts(strips(day, 1, [], 9, everyday_meters: everyday_meters)[0].ending)
    == ["Arrive at work", "{difference} than usual"]
}

test "a strip for no ride has only its title and what's closed" {
  day = day_with([], ["Ice"])
  rider = ann()
  strip = for_no_ride(RideContext { day, rider, direction: :to_home, letters_used: 0 })
  expect strip.label == "home*" and texts(strip.heading) == ["Ann: no ride home", "Closed: Ice"]
  expect strip.entries.is_empty() and strip.ending.is_empty()
}

expect [0, 25, 26, 27, 701, 702].map(index => letter(index)) == ["A", "Z", "AA", "AB", "ZZ", "AAA"]
