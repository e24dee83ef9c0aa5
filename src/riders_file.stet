// Reads the riders' commutes, which look like this:
//
//     rider Anneke de Wit
//       short Anneke
//       home 12 Zaandam
//       stop 34
//       work 46
import unicode
import ./names { key_of }
import ./network { JunctionId, Network }
import ./riders { Direction, Rider, Stop }
import ./short_names { goes_by, has_namesake }
import ./statements { Statement }

pub fn read(text: Str, network: Network) -> List<Rider> {
  claim if succeeds {
    every i, rider in result { rider.number == i + 1 }
  }

  claim if succeeds {
    every i, rider in result { rider.shares_short_name == has_namesake(result, i) }
  }

  // No two riders are left with just the same name to tell their panels apart.
  claim if succeeds {
    every i, later in result {
      every earlier in result[..i] {
        goes_by(earlier) != goes_by(later) or earlier.shares_short_name or later.shares_short_name
      }
    }
  }

  all = statements.read(text)
  var riders = List<Rider>(), keys = Set<Text>(), at = 0
  while at < all.size {
    invariant every i, rider in riders {
      rider.number == i + 1
        and keys.has(unicode.name_key(rider.name))
        and every earlier in riders[..i] { earlier.name != rider.name }
    }

    heading = all[at]
    if heading.keyword != "rider" or heading.rest.is_empty() {
      fail heading.mistake("expected a rider's name, as in 'rider Anneke'")
    }

    if not keys.add(key_of(heading.rest)) {
      fail heading.mistake("there's already a rider named {heading.rest}")
    }

    rest = all[at + 1..]
    count = rest.find_where(statement => statement.keyword == "rider") else rest.size
    riders.push(read_rider(riders.size + 1, heading, rest[..count], network))
    at += 1 + count
  }

  short_names.mark_shared(edit riders)
  riders
}

// The order of the checks decides which of several mistakes is reported.
fn read_rider(number: Int, heading: Statement, details: [Statement], network: Network) -> Rider {
  lines = sort_lines(details, network)
  short_name = read_short_name(heading, lines.short)
  home = read_endpoint("home", heading, lines.home, network)
  work = read_endpoint("work", heading, lines.work, network)

  // A stop for the ride home that's below `work` may have been listed in riding order, which is the
  // wrong way round. That can't matter if it's that ride's only stop.
  if lines.late_stop is some(late) and lines.stops.count(stop => stop.only != :to_work) > 1 {
    order = "in order from home to work, and the ride home takes them last first"
    fail late.mistake("{heading.rest}'s stops go above 'work', {order}")
  }

  Rider { name: heading.rest, short_name, number, home, work, stops: lines.stops }
}

// One rider's lines, by their keywords.
data Lines {
  short: List<read Statement> = [],
  home: List<read Statement> = [],
  work: List<read Statement> = [],
  stops: List<Stop> = [],
  late_stop: read Statement? = none,  // the first `stop-to-home` below `work`
}

fn sort_lines(details: [Statement], network: Network) -> Lines {
  var lines = Lines {}
  for statement in details {
    match statement.keyword {
      "short" => lines.short.push(statement)
      "home" => lines.home.push(statement)
      "work" => lines.work.push(statement)
      "stop" => lines.stops.push(read_stop(statement, none, network))
      "stop-to-work" => lines.stops.push(read_stop(statement, :to_work, network))
      "stop-to-home" => {
        lines.stops.push(read_stop(statement, :to_home, network))
        if lines.late_stop is none and not lines.work.is_empty() { lines.late_stop = statement }
      }
      else => fail statement.mistake("expected {keywords}, but found '{statement.keyword}'")
    }
  }

  lines
}

const keywords = "'rider', 'home', 'work', 'stop', 'stop-to-work', 'stop-to-home' or 'short'"

fn read_stop(statement: Statement, only: Direction?, network: Network) -> Stop {
  Stop { junction: statement.find_junction(network, statement.rest), only }
}

fn read_short_name(heading: Statement, found: [read Statement]) -> Text? {
  statement = try found.first()
  if statement.rest.is_empty() {
    fail statement.mistake("expected a short name for {heading.rest}, as in 'short Jan'")
  }

  refuse_a_second(heading, found)
  statement.rest
}

fn read_endpoint(
  keyword: Str,
  heading: Statement,
  found: [read Statement],
  network: Network,
) -> JunctionId {
  statement = found.first() else fail heading.mistake("{heading.rest} needs a '{keyword}' line")
  refuse_a_second(heading, found)
  statement.find_junction(network, statement.rest)
}

fn refuse_a_second(heading: Statement, found: [read Statement]) {
  if found.get(1) is some(second) {
    fail second.mistake("{heading.rest} already has a '{second.keyword}' line")
  }
}
