// Reads the riders' commutes, which look like this:
//
//     rider Anneke de Wit
//       short Anneke
//       home 12 Zaandam
//       stop 34
//       work 46
import unicode
import ./network { JunctionId, Network }
import ./riders { Direction, Rider, Stop }
import ./short_names { goes_by, has_namesake }
import ./statements { Statement }

pub fn read(text: Str, network: Network) -> List<Rider> {
  claim if succeeds {
    every i, rider in result { rider.number == i + 1 }
  }

  claim if succeeds {
    every i, rider in result { rider.shares_short_name == has_namesake(result, i) }
  }

  // No two riders are left with just the same name to tell their panels apart.
  claim if succeeds {
    every i, later in result {
      every earlier in result[..i] {
        goes_by(earlier) != goes_by(later) or earlier.shares_short_name or later.shares_short_name
      }
    }
  }

  all = statements.read(text)
  var riders = List<Rider>(), names = Set<Text>(), at = 0
  while at < all.size {
    invariant every i, rider in riders {
      rider.number == i + 1
        and names.has(unicode.name_key(rider.name))
        and every earlier in riders[..i] { earlier.name != rider.name }
    }

    heading = all[at]
    if heading.keyword != "rider" or heading.rest.is_empty() {
      fail heading.mistake("expected a rider's name, as in 'rider Anneke'")
    }

    if not names.add(unicode.name_key(heading.rest)) {
      fail heading.mistake("there's already a rider named {heading.rest}")
    }

    rest = all[at + 1..]
    count = rest.find_where(statement => statement.keyword == "rider") else rest.size
    riders.push(read_rider(riders.size + 1, heading, rest[..count], network))
    at += 1 + count
  }

  short_names.mark_shared(edit riders)
  riders
}

fn read_rider(number: Int, heading: Statement, details: [Statement], network: Network) -> Rider {
  var stops = List<Stop>()
  for statement in details {
    only: Direction? = match statement.keyword {
      "home" | "work" | "short" => continue
      "stop" => none
      "stop-to-work" => :to_work
      "stop-to-home" => :to_home
      else => fail statement.mistake("expected {keywords}, but found '{statement.keyword}'")
    }

    stops.push(Stop { junction: statement.find_junction(network, statement.rest), only })
  }

  short_name = read_short_name(heading, details)
  home = read_endpoint("home", heading, details, network)
  work = read_endpoint("work", heading, details, network)
  if stop_in_doubtful_order(details) is some(stop) {
    order = "in order from home to work, and the ride home takes them last first"
    fail stop.mistake("{heading.rest}'s stops go above 'work', {order}")
  }

  Rider { name: heading.rest, short_name, number, home, work, stops }
}

// A stop for the ride home that's below `work` may have been listed in riding order, which is the
// wrong way round. That can't matter if it's that ride's only stop.
fn stop_in_doubtful_order(details: [Statement]) -> read Statement? {
  if details.count(statement => statement.keyword is "stop" | "stop-to-home") < 2 { return none }

  work_at = try details.find_where(statement => statement.keyword == "work")
  details[work_at..].first_where(statement => statement.keyword == "stop-to-home")
}

const keywords = "'rider', 'home', 'work', 'stop', 'stop-to-work', 'stop-to-home' or 'short'"

fn read_short_name(heading: Statement, details: [Statement]) -> Text? {
  var name: Text? = none
  for statement in details {
    if statement.keyword != "short" { continue }
    if name is not none {
      fail statement.mistake("{heading.rest} already has a 'short' line")
    }

    if statement.rest.is_empty() {
      fail statement.mistake("expected a short name for {heading.rest}, as in 'short Jan'")
    }

    name = statement.rest
  }

  name
}

fn read_endpoint(
  keyword: Str,
  heading: Statement,
  details: [Statement],
  network: Network,
) -> JunctionId {
  found = details.filter(statement => statement.keyword == keyword)
  if found.get(1) is some(second) {
    fail second.mistake("{heading.rest} already has a '{keyword}' line")
  }

  statement = found.first() else fail heading.mistake("{heading.rest} needs a '{keyword}' line")
  statement.find_junction(network, statement.rest)
}
