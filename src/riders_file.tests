import ./helpers { complaint, map_of }
import ./map_file

fn complaint_about(file: Str) -> Text {
  complaint(() => { _ = read(file, map_of([])) })
}

test "reads several riders" {
  text = "rider Anneke de Wit\n home 1\n stop 2\n work 3\nrider Bram\n work 4 Place 4\n home 5"
  expect read(text, map_of([])) == [
    Rider { name: "Anneke de Wit", number: 1, home: 1, work: 3, stops: [Stop { junction: 2 }] },
    Rider { name: "Bram", number: 2, home: 5, work: 4 },
  ]
}

table StopLine | keyword: Str   | is_on_ride_to_work: Bool | is_on_ride_home: Bool {
  both         | "stop"         | true                     | true
  to_work      | "stop-to-work" | true                     | false
  to_home      | "stop-to-home" | false                    | true
}

// Each has a junction of its own.
type StopLines = List<StopLine> where it.size <= 6

test "stops are taken from home to work, unless they could be in the order of the ride home" (
  stops: StopLines,
  work_at: u8,
  home_at: u8,
) {
  var lines = List.filled_by(stops.size, at => "{stops[at].keyword} {at}")
  above_work = Int(work_at) % (stops.size + 1)
  lines.insert(above_work, "work 8")
  lines.insert(Int(home_at) % (lines.size + 1), "home 7")

  // The first rider's lines have no bearing on the second's.
  all = "rider A\nhome 1\nwork 2\nstop-to-home 3\nrider B".lines().map(line => "{line}") + lines
  positions = List.filled_by(stops.size, at => at)
  homeward = positions.filter(at => stops[at].is_on_ride_home)
  late = positions.filter(at => at >= above_work and stops[at] == :to_home)
  if late.first() is some(first) and homeward.size > 1 {
    index = all.find_last_where(line => line == "stop-to-home {first}") else panic("it's listed")
    expect complaint_about(all.join("\n")).starts_with("{index + 1}: B's stops go above 'work'")
  } else {
    rider = read(all.join("\n"), map_of([]))[1]
    expect rider.itinerary(:to_work).stops == positions.filter(at => stops[at].is_on_ride_to_work)
    expect rider.itinerary(:to_home).stops == homeward.reversed()
  }
}

test "a day that's written in riding order is ridden in that order, or else it's refused" (
  outward: StopLines,
  count: u8,
) {
  var text = "rider A\nhome 0\n"
  for stop in outward {
    if stop.is_on_ride_to_work { text.add("{stop.keyword} 1\n") }
  }

  text.add("work 9\n")
  homeward = List.filled_by(Int(count) % 4, at => 8 - at)
  for junction in homeward { text.add("stop-to-home {junction}\n") }
  everyone = read(text, map_of([])) catch _ { return }
  expect everyone[0].itinerary(:to_home).stops.first_items(homeward.size) == homeward
}

test "a shared number needs its place name" {
  network = map_file.read("junction 1 A\njunction 1 B")
  expect read("rider R\nhome 1 b\nwork 1 a", network)
    == [Rider { name: "R", number: 1, home: 1, work: 0 }]
  expect read("rider R\nhome 1\nwork 1 A", network) fails statements.Mistake {
    line: 2,
    message: "several junctions are numbered 1, so write one of: 1 A, 1 B",
  }
}

test "mistakes" {
  expect complaint_about(each("home 1", "rider"))
    == "1: expected a rider's name, as in 'rider Anneke'"
  expect complaint_about("rider A\nwork 1\nrider B\nhome 2") == "1: A needs a 'home' line"
  expect complaint_about("rider A\nhome 1") == "1: A needs a 'work' line"
  expect complaint_about("rider A\nhome 1\nwork 2\nhome 3") == "4: A already has a 'home' line"
  expect complaint_about("rider A\nhome 1\nwork 2\nrider a") == "4: there's already a rider named a"
  expect complaint_about("rider A\nvia 1").starts_with("2: expected 'rider', 'home'")
  expect complaint_about("rider A\nstop 77") == "2: the map has no junction 77"
  expect complaint_about("rider A\nstop 1 2") == "2: the map has no junction 1 2, only: 1 Place 1"
}

test "of several mistakes in a rider, the kind decides which is reported, and not the line" {
  rider = "rider A\nstop 1\nwork 2\nstop-to-home 3"
  expect complaint_about("{rider}\nshort\nstop 99\nvia 5") == "6: the map has no junction 99"
  expect complaint_about("{rider}\nshort\nvia 5\nstop 99").starts_with("6: expected 'rider'")
  expect complaint_about("{rider}\nhome 88\nshort").starts_with("6: expected a short name")
  expect complaint_about("{rider}\nwork 4\nhome 88\nhome 4") == "7: A already has a 'home' line"
  expect complaint_about("{rider}\nwork 4\nhome 88") == "6: the map has no junction 88"
  expect complaint_about("{rider}\nwork 4") == "1: A needs a 'home' line"
  expect complaint_about("{rider}\nwork 4\nhome 4") == "5: A already has a 'work' line"
  expect complaint_about("{rider}\nhome 4").starts_with("4: A's stops go above 'work'")
}

test "a comment ends at a line separator, such as a word processor's soft return" {
  text = "rider Bram\nhome 1 # by the church\u{2028}stop 2\nwork 3"
  expect read(text, map_of([]))[0].stops == [Stop { junction: 2 }]
}

test "a short name can be anywhere among a rider's lines, and is only that rider's" {
  var lines: List<Text> = ["home 1", "stop 2", "work 3"]
  lines.insert(each(0..4), "short   piet \t B  # as on his bell")
  expect read("rider Pieter\n{lines.join("\n")}\nrider Bo\nhome 4\nwork 5", map_of([])) == [
    Rider {
      name: "Pieter",
      short_name: "piet B",
      number: 1,
      home: 1,
      work: 3,
      stops: [Stop { junction: 2 }],
    },
    Rider { name: "Bo", number: 2, home: 4, work: 5 },
  ]
}

test "mistakes in a short name" {
  rider = "rider A\nhome 1\nwork 2"
  expect complaint_about("{rider}\nshort{each("", " \u{a0}", " # 1", "\nshort B")}")
    == "4: expected a short name for A, as in 'short Jan'"
  expect complaint_about("{rider}\nshort #1").starts_with("4: a name can't contain '#'")
  expect complaint_about("{rider}\nshort B\nshort {each("B", "C", "")}")
    == "5: A already has a 'short' line"
  expect complaint_about("{rider}\nshort B\u{200b}")
    == "4: the line has a control character or an invisible one"
  expect complaint_about("short B\n{rider}") == "1: expected a rider's name, as in 'rider Anneke'"
  expect complaint_about("{rider}\nshrot B").ends_with(" or 'short', but found 'shrot'")
}
