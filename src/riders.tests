import ./helpers { map_of }
import ./riders_file

test "the ride home visits its own stops, last first" {
  text = "rider A\nhome 1\nstop 2\nstop-to-work 3\nstop-to-home 4\nstop 5\nwork 6"
  rider = riders_file.read(text, map_of([]))[0]
  expect rider.itinerary(:to_work) == Itinerary { start: 1, stops: [2, 3, 5], end: 6 }
  expect rider.itinerary(:to_home) == Itinerary { start: 6, stops: [5, 4, 2], end: 1 }
}

test "a name from the command line is spaced like one from the file" {
  rider = riders_file.read("rider Anneke  de Wit\nhome 1\nwork 2", map_of([]))[0]
  expect rider.is_named("anneke  de wit") and not rider.is_named("Anneke")
}
