// What each of a rider's strips says, before it's fitted to a width.
import ./day { Day }
import ./detour { Detour }
import ./network { JunctionId, Network }
import ./ride { Passage, Ride, is_prepared }
import ./riders { Direction, Rider }
import ./route { Visit, end_of, is_true_to_map }
import ./strip_rules {
  adds_up, alert_position, alert_text, describe, is_detour_strip, is_no_ride_strip, is_usual_strip,
  letter_for, letter_of, shows, shows_visit, skip_text, star_for, with_detours,
}

pub type Style = title | plain | place | crossing | alert
pub data Note { style: Style, text: Text }

// One junction on a strip. `leg` is the distance from the one before, and `meters` from the start
// of the ride.
pub data Entry {
  crossing: Text?,  // the crossing on the way here
  number: Int,
  place: Text?,
  leg: Int?,
  meters: Int,
  is_stop: Bool,
  alerts: List<Text>,
}

// `rider` is the name for the captions. `label` tells a rider's strips apart, in a few letters.
pub data Strip {
  rider: Text,
  rider_number: Int,
  needs_number: Bool = false,  // even the whole name doesn't say whose strip this is
  label: Text,
  heading: List<Note>,
  entries: List<Entry>,
  ending: List<Note>,
}

// Which ride a set of strips is for. The letters of its detours go on after `letters_used`, so that
// no two of a rider's match.
pub data RideContext { day: read Day, rider: read Rider, direction: Direction, letters_used: Size }

fn entries_of(network: Network, route: [Visit], alerts_at: fn(Size) -> List<Text>) -> List<Entry> {
  claim shows(network, route, result)
  claim if is_true_to_map(network, route) { adds_up(result) }
  claim every at, entry in result { entry.alerts == alerts_at(at) }

  var entries = List<Entry>()
  for at, visit in route {
    invariant entries.size == at
    invariant every i, entry in entries { shows_visit(network, route[i], entry) }
    invariant every i, entry in entries {
      if i == 0 or i == route.size - 1 or entry.is_stop { entry.place is not none }
    }

    junction = network.junctions[visit.junction]
    is_landmark = at == 0 or at == route.size - 1 or visit.is_stop
    entries.push(Entry {
      crossing: visit.crossing(network).map(id => "{network.crossings[id]}"),
      number: junction.number,
      place: if is_landmark or network.shares_number(visit.junction) {
        junction.place
      } else {
        none
      },
      leg: visit.link.map(id => Int(network.links[id].meters)),
      meters: visit.meters,
      is_stop: visit.is_stop,
      alerts: alerts_at(at),
    })
  }

  entries
}

// The strip for a ride, followed by one for each of its detours. Those have letters, which can't be
// mistaken for junctions. `everyday_meters` is the length of the same ride with nothing closed.
pub fn for_ride(context: RideContext, ride: Ride, everyday_meters: Int) -> List<Strip> {
  proved require is_true_to_map(context.day.open, ride.route)
  proved require every passage in ride.passages {
    is_prepared(context.day.open, ride.route, passage)
  }

  claim describe(context, ride, everyday_meters, result)

  var lettered = List<(Passage, Text)>(), detours = List<Strip>()
  for done, passage in ride.passages {
    invariant lettered.size == done and every i, (each, name) in lettered {
      each == ride.passages[i] and name == letter_of(context, ride.passages, i)
    }

    invariant detours.size == with_detours(ride.passages[..done]).size
    invariant every i, each in with_detours(ride.passages[..done]) {
      detours[i].label == letter_for(context.letters_used + i) + star_for(context.day)
        and is_detour_strip(context, ride.route, each, detours[i])
    }

    name = starred(letter(context.letters_used + detours.size), context.day)
    lettered.push((passage, name))
    if passage.detour is some(around) {
      detours.push(detour_strip(context, ride.route, passage, around, name))
    }
  }

  [usual_strip(context, ride, everyday_meters, lettered)] + detours
}

fn usual_strip(
  context: RideContext,
  ride: Ride,
  everyday_meters: Int,
  lettered: [(Passage, Text)],
) -> Strip {
  proved require is_true_to_map(context.day.open, ride.route)
  claim is_usual_strip(context, ride, everyday_meters, result)
  claim every (passage, name) in lettered {
    if result.entries.get(alert_position(passage)) is some(entry) {
      any text in entry.alerts { text == alert_text(context.day.open, passage, name) }
    }
  }

  claim every at, entry in result.entries {
    every text in entry.alerts {
      any (passage, name) in lettered {
        at == alert_position(passage) and text == alert_text(context.day.open, passage, name)
      }
    }
  }

  RideContext { day, direction, .. } = context
  meters = end_of(ride.route).meters
  var strip =
    begin_strip(context, starred(direction.destination, day), "{direction.title}, {meters} m")
  strip.entries = entries_of(day.open, ride.route, at => {
    lettered.filter_map(((passage, name)) => alert(day.open, passage, name, at))
  })

  strip.ending.push(Note { style: :title, text: "Arrive {direction.arrival}" })
  if not day.is_ordinary() {
    strip.heading.append(skip_notes(day.open, ride.skipped_stops))
    strip.ending.push(Note {
      style: :plain,
      text: "{difference(meters - everyday_meters)} than usual",
    })
  }

  strip
}

// The strip for a ride that the closures leave no way for.
pub fn for_no_ride(context: RideContext) -> Strip {
  proved require not context.day.is_ordinary()
  claim is_no_ride_strip(context, result)

  direction = context.direction
  begin_strip(context, starred(direction.destination, context.day), "no {direction.title}")
}

// Every strip says whose it is, and then its title and what's closed.
fn begin_strip(context: RideContext, take label: Text, title: Str) -> Strip {
  RideContext { day, rider, .. } = context
  var heading: List<Note> = [Note { style: :title, text: "{rider.name}: {title}" }]
  if not day.is_ordinary() {
    heading.push(Note { style: :alert, text: "Closed: {day.closed.join(", ")}" })
  }

  Strip {
    rider: rider.caption_name(),
    rider_number: rider.number,
    needs_number: rider.shares_short_name,
    label,
    heading,
    entries: [],
    ending: [],
  }
}

// What to say about a passage at this position of the usual route, if anything.
fn alert(network: Network, passage: Passage, name: Str, at: Size) -> Text? {
  claim (result is not none) == (at == alert_position(passage))
  claim if result is some(text) { text == alert_text(network, passage, name) }

  crossing = network.crossings[passage.crossing].name
  match passage.detour {
    some(around) if around.leaves_at == at => "{crossing} closed? Take detour {name}"
    none if passage.far_side == at + 1 => "No detour if {crossing} is closed"
    else => none
  }
}

fn detour_strip(
  context: RideContext,
  usual: [Visit],
  passage: Passage,
  around: Detour,
  name: Str,
) -> Strip {
  proved require passage.detour == around and is_true_to_map(context.day.open, around.route)
  claim result.label == name and is_detour_strip(context, usual, passage, result)

  RideContext { day, direction, .. } = context
  crossing = day.open.crossings[passage.crossing]
  var strip = begin_strip(context, name, "detour {name}")
  strip.heading.push(Note {
    style: :plain,
    text: "On the {direction.title}, if {crossing} is closed",
  })

  strip.heading.append(skip_notes(day.open, around.skipped_stops))
  strip.entries = entries_of(day.open, around.route, _ => [])

  rejoined = usual[around.rejoins_at].meters
  extra = end_of(around.route).meters - rejoined
  next = if around.rejoins_at == usual.size - 1 {
    "Arrive {direction.arrival}"
  } else {
    "Rejoin the {direction.title} at {rejoined} m"
  }

  strip.ending = [
    Note { style: :title, text: next },
    Note { style: :plain, text: "{end_of(usual).meters + extra} m in all, {difference(extra)}" },
  ]
  strip
}

fn skip_notes(network: Network, stops: [JunctionId]) -> List<Note> {
  stops.map(stop => Note { style: :alert, text: "Skips the stop at {network.junctions[stop]}" })
}

fn difference(extra: Int) -> Text {
  if extra < 0 { "{-extra} m less" } else { "{extra} m more" }
}

// The star keeps a strip for a day with closures from being taken for an everyday one.
fn starred(label: Str, day: Day) -> Text {
  if day.is_ordinary() { label } else { "{label}*" }
}

// A, B and so on to Z, and then AA, AB and so on.
fn letter(index: Size) -> Text {
  claim result == letter_for(index)

  last = "{Char(u8(65 + index % 26))}"
  if index < 26 { last } else { letter(index / 26 - 1) + last }
}
