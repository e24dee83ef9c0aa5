// Reads the riders' commutes, which look like this:
//
//     rider Anneke de Wit
//       short Anneke
//       home 12 Zaandam
//       stop 34
//       work 46
import unicode
import ./network { JunctionId, Network }
import ./statements { Statement }

pub table Direction | destination: Str | title: Str     | arrival: Str {
  to_work           | "work"           | "ride to work" | "at work"
  to_home           | "home"           | "ride home"    | "home"
}

pub data Stop { junction: JunctionId, only: Direction? = none }

// `number` is the rider's position in the file, from 1. The stops are in order from home to work,
// even those that are only for the ride home.
pub data Rider {
  name: Text,
  short_name: Text? = none,
  shares_short_name: Bool = false,  // another rider in the file goes by it too
  number: Int,
  home: JunctionId,
  work: JunctionId,
  stops: List<Stop> = [],
}

pub fn Rider.is_named(self, name: Str) -> Bool {
  unicode.name_key(@name) == unicode.name_key(unicode.words(name).join(" "))
}

pub fn Rider.caption_name(self) -> Str { @short_name else @name }

// Where one of a rider's two rides has to go, with its stops in the order that they're visited.
pub data Itinerary { start: JunctionId, stops: List<JunctionId>, end: JunctionId }

// The ride home has the ends the other way round, and takes its own stops last first.
pub spec fn is_asked_for(rider: Rider, direction: Direction, itinerary: Itinerary) -> Bool {
  match direction {
    :to_work => itinerary.start == rider.home
      and itinerary.stops == stops_not_for(rider, :to_home)
      and itinerary.end == rider.work
    :to_home => itinerary.start == rider.work
      and itinerary.stops == stops_not_for(rider, :to_work).reversed()
      and itinerary.end == rider.home
  }
}

spec fn stops_not_for(rider: Rider, other: Direction) -> [JunctionId] {
  rider.stops.filter(stop => stop.only != other).map(stop => stop.junction)
}

pub fn Rider.itinerary(self, direction: Direction) -> Itinerary {
  claim is_asked_for(self, direction, result)

  stops = @stops.filter(stop => (stop.only else direction) == direction).map(stop => stop.junction)
  match direction {
    :to_work => Itinerary { start: @home, stops, end: @work }
    :to_home => Itinerary { start: @work, stops: stops.reversed(), end: @home }
  }
}

spec fn goes_by(rider: Rider) -> Str { rider.short_name else rider.name }

// The rider at `at` has a short name, and another rider goes by one that's the same in print.
spec fn has_namesake(riders: [Rider], at: Int) -> Bool {
  rider = riders.get(at) else return false
  short_name = rider.short_name else return false
  any i, other in riders {
    i != at and unicode.nfc(goes_by(other)) == unicode.nfc(short_name)
  }
}

pub fn read(text: Str, network: Network) -> List<Rider> {
  claim if succeeds {
    every i, rider in result { rider.number == i + 1 }
  }

  claim if succeeds {
    every i, rider in result { rider.shares_short_name == has_namesake(result, i) }
  }

  // No two riders are left with just the same name to tell their panels apart.
  claim if succeeds {
    every i, later in result {
      every earlier in result[..i] {
        goes_by(earlier) != goes_by(later) or earlier.shares_short_name or later.shares_short_name
      }
    }
  }

  all = statements.read(text)
  var riders = List<Rider>(), names = Set<Text>(), at = 0
  while at < all.size {
    invariant every i, rider in riders {
      rider.number == i + 1
        and names.has(unicode.name_key(rider.name))
        and every earlier in riders[..i] { earlier.name != rider.name }
    }

    heading = all[at]
    if heading.keyword != "rider" or heading.rest.is_empty() {
      fail heading.mistake("expected a rider's name, as in 'rider Anneke'")
    }

    if not names.add(unicode.name_key(heading.rest)) {
      fail heading.mistake("there's already a rider named {heading.rest}")
    }

    rest = all[at + 1..]
    count = rest.find_where(statement => statement.keyword == "rider") else rest.size
    riders.push(read_rider(riders.size + 1, heading, rest[..count], network))
    at += 1 + count
  }

  mark_shared_short_names(edit riders)
  riders
}

// Names are compared as they look in print, so it doesn't matter how an accent was typed.
fn mark_shared_short_names(edit riders: List<Rider>) {
  claim riders.size == old riders.size and every i, rider in riders {
    rider == Rider { ..(old riders)[i], shares_short_name: has_namesake(old riders, i) }
  }

  names = riders.map(rider => unicode.nfc(rider.caption_name()))
  shared_names = repeated(names)
  for at, edit rider in riders {
    rider.shares_short_name = rider.short_name is not none and shared_names.has(names[at])
  }
}

fn repeated(names: [Text]) -> Set<Text> {
  claim every at, name in names {
    result.has(name) == any i, other in names { i != at and other == name }
  }

  var seen = Set<Text>(), seen_again = Set<Text>()
  for done, name in names {
    invariant every each: Text {
      seen.has(each) == any i in 0..done { names[i] == each }
    }

    invariant every each: Text {
      seen_again.has(each) == any i in 0..done {
        names[i] == each and any j in 0..i { names[j] == each }
      }
    }

    if not seen.add(name) { seen_again.add(name) }
  }

  seen_again
}

fn read_rider(number: Int, heading: Statement, details: [Statement], network: Network) -> Rider {
  var stops = List<Stop>()
  for statement in details {
    only: Direction? = match statement.keyword {
      "home" | "work" | "short" => continue
      "stop" => none
      "stop-to-work" => :to_work
      "stop-to-home" => :to_home
      else => fail statement.mistake("expected {keywords}, but found '{statement.keyword}'")
    }

    stops.push(Stop { junction: statement.find_junction(network, statement.rest), only })
  }

  short_name = read_short_name(heading, details)
  home = read_endpoint("home", heading, details, network)
  work = read_endpoint("work", heading, details, network)
  if stop_in_doubtful_order(details) is some(stop) {
    order = "in order from home to work, and the ride home takes them last first"
    fail stop.mistake("{heading.rest}'s stops go above 'work', {order}")
  }

  Rider { name: heading.rest, short_name, number, home, work, stops }
}

// A stop for the ride home that's below `work` may have been listed in riding order, which is the
// wrong way round. That can't matter if it's that ride's only stop.
fn stop_in_doubtful_order(details: [Statement]) -> read Statement? {
  if details.count(statement => statement.keyword is "stop" | "stop-to-home") < 2 { return none }

  work_at = try details.find_where(statement => statement.keyword == "work")
  details[work_at..].first_where(statement => statement.keyword == "stop-to-home")
}

const keywords = "'rider', 'home', 'work', 'stop', 'stop-to-work', 'stop-to-home' or 'short'"

fn read_short_name(heading: Statement, details: [Statement]) -> Text? {
  var name: Text? = none
  for statement in details {
    if statement.keyword != "short" { continue }
    if name is not none {
      fail statement.mistake("{heading.rest} already has a 'short' line")
    }

    if statement.rest.is_empty() {
      fail statement.mistake("expected a short name for {heading.rest}, as in 'short Jan'")
    }

    name = statement.rest
  }

  name
}

fn read_endpoint(
  keyword: Str,
  heading: Statement,
  details: [Statement],
  network: Network,
) -> JunctionId {
  found = details.filter(statement => statement.keyword == keyword)
  if found.get(1) is some(second) {
    fail second.mistake("{heading.rest} already has a '{keyword}' line")
  }

  statement = found.first() else fail heading.mistake("{heading.rest} needs a '{keyword}' line")
  statement.find_junction(network, statement.rest)
}
