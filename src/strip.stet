// What each of a rider's strips says, before it's fitted to a width.
import ./detour { Detour }
import ./network { JunctionId, Network }
import ./ride { Passage, Ride, is_prepared }
import ./riders { Direction, Rider }
import ./route { Visit, end_of, is_true_to_map }
import ./strip_rules {
  adds_up, alert_position, alert_text, describe, is_detour_strip, is_no_ride_strip, is_usual_strip,
  letter_for, letter_of, shows, shows_visit, skip_text, star_for, with_detours,
}

pub type Style = title | plain | place | crossing | alert
pub data Note { style: Style, text: Text }

// One junction on a strip. `leg` is the distance from the one before, and `meters` from the start
// of the ride.
pub data Entry {
  crossing: Text?,  // the crossing on the way here
  number: Int,
  place: Text?,
  leg: Int?,
  meters: Int,
  is_stop: Bool,
  alerts: List<Text>,
}

// `rider` is the name for the captions. `label` tells a rider's strips apart, in a few letters.
pub data Strip {
  rider: Text,
  rider_number: Int,
  needs_number: Bool = false,  // even the whole name doesn't say whose strip this is
  label: Text,
  heading: List<Note>,
  entries: List<Entry>,
  ending: List<Note>,
}

// What a ride's strips add on a day with closures. `everyday_meters` is the length of the same ride
// with nothing closed.
pub data Notice { closed: List<Text>, skipped_stops: List<JunctionId>, everyday_meters: Int }

fn entries_of(network: Network, route: [Visit], alerts_at: fn(Size) -> List<Text>) -> List<Entry> {
  claim shows(network, route, result)
  claim if is_true_to_map(network, route) { adds_up(result) }
  claim every at, entry in result { entry.alerts == alerts_at(at) }

  var entries = List<Entry>()
  for at, visit in route {
    invariant entries.size == at
    invariant every i, entry in entries { shows_visit(network, route[i], entry) }
    invariant every i, entry in entries {
      if i == 0 or i == route.size - 1 or entry.is_stop { entry.place is not none }
    }

    junction = network.junctions[visit.junction]
    is_landmark = at == 0 or at == route.size - 1 or visit.is_stop
    entries.push(Entry {
      crossing: visit.crossing(network).map(id => "{network.crossings[id]}"),
      number: junction.number,
      place: if is_landmark or network.shares_number(visit.junction) {
        junction.place
      } else {
        none
      },
      leg: visit.link.map(id => Int(network.links[id].meters)),
      meters: visit.meters,
      is_stop: visit.is_stop,
      alerts: alerts_at(at),
    })
  }

  entries
}

// The strip for a ride, followed by one for each of its detours. Those have letters, which can't be
// mistaken for junctions. The letters go on after `letters_used`, so that no two of a rider's
// match.
pub fn for_ride(
  network: Network,
  rider: Rider,
  direction: Direction,
  ride: Ride,
  letters_used: Size,
  notice: Notice? = none,
) -> List<Strip> {
  proved require is_true_to_map(network, ride.route)
  proved require every passage in ride.passages { is_prepared(network, ride.route, passage) }
  claim describe(network, rider, direction, ride, letters_used, notice, result)

  var lettered = List<(Passage, Text)>(), detours = List<Strip>()
  for done, passage in ride.passages {
    invariant lettered.size == done and every i, (each, name) in lettered {
      each == ride.passages[i] and name == letter_of(ride.passages, letters_used, notice, i)
    }

    invariant detours.size == with_detours(ride.passages[..done]).size
    invariant every i, each in with_detours(ride.passages[..done]) {
      detours[i].label == letter_for(letters_used + i) + star_for(notice)
        and is_detour_strip(network, rider, direction, ride.route, each, notice, detours[i])
    }

    name = starred(letter(letters_used + detours.size), notice)
    lettered.push((passage, name))
    if passage.detour is some(around) {
      detours.push(
        detour_strip(network, rider, direction, ride.route, passage, around, name, notice)
      )
    }
  }

  [usual_strip(network, rider, direction, ride.route, lettered, notice)] + detours
}

fn usual_strip(
  network: Network,
  rider: Rider,
  direction: Direction,
  usual: [Visit],
  lettered: [(Passage, Text)],
  notice: Notice?,
) -> Strip {
  proved require is_true_to_map(network, usual)
  claim is_usual_strip(network, rider, direction, usual, notice, result)
  claim every (passage, name) in lettered {
    if result.entries.get(alert_position(passage)) is some(entry) {
      any text in entry.alerts { text == alert_text(network, passage, name) }
    }
  }

  claim every at, entry in result.entries {
    every text in entry.alerts {
      any (passage, name) in lettered {
        at == alert_position(passage) and text == alert_text(network, passage, name)
      }
    }
  }

  meters = end_of(usual).meters
  var heading: List<Note> = [
    Note { style: :title, text: "{rider.name}: {direction.title}, {meters} m" },
  ]
  var ending: List<Note> = [Note { style: :title, text: "Arrive {direction.arrival}" }]
  if notice is some(changes) {
    heading.push(closed_note(changes.closed))
    heading.append(skip_notes(network, changes.skipped_stops))
    ending.push(Note {
      style: :plain,
      text: "{difference(meters - changes.everyday_meters)} than usual",
    })
  }

  Strip {
    rider: rider.caption_name(),
    rider_number: rider.number,
    needs_number: rider.shares_short_name,
    label: starred(direction.destination, notice),
    heading,
    entries: entries_of(network, usual, at => {
      lettered.filter_map(((passage, name)) => alert(network, passage, name, at))
    }),
    ending,
  }
}

// The strip for a ride that the closures leave no way for.
pub fn for_no_ride(rider: Rider, direction: Direction, closed: [Text]) -> Strip {
  claim is_no_ride_strip(rider, direction, closed, result)

  Strip {
    rider: rider.caption_name(),
    rider_number: rider.number,
    needs_number: rider.shares_short_name,
    label: "{direction.destination}*",
    heading: [
      Note { style: :title, text: "{rider.name}: no {direction.title}" },
      closed_note(closed),
    ],
    entries: [],
    ending: [],
  }
}

// What to say about a passage at this position of the usual route, if anything.
fn alert(network: Network, passage: Passage, name: Str, at: Size) -> Text? {
  claim (result is not none) == (at == alert_position(passage))
  claim if result is some(text) { text == alert_text(network, passage, name) }

  crossing = network.crossings[passage.crossing].name
  match passage.detour {
    some(around) if around.leaves_at == at => "{crossing} closed? Take detour {name}"
    none if passage.far_side == at + 1 => "No detour if {crossing} is closed"
    else => none
  }
}

fn detour_strip(
  network: Network,
  rider: Rider,
  direction: Direction,
  usual: [Visit],
  passage: Passage,
  around: Detour,
  name: Str,
  notice: Notice?,
) -> Strip {
  proved require passage.detour == around and is_true_to_map(network, around.route)
  claim result.label == name
    and is_detour_strip(network, rider, direction, usual, passage, notice, result)

  crossing = network.crossings[passage.crossing]
  var heading: List<Note> = [Note { style: :title, text: "{rider.name}: detour {name}" }]
  if notice is some(changes) { heading.push(closed_note(changes.closed)) }
  heading.push(Note { style: :plain, text: "On the {direction.title}, if {crossing} is closed" })
  heading.append(skip_notes(network, around.skipped_stops))

  rejoined = usual[around.rejoins_at].meters
  extra = end_of(around.route).meters - rejoined
  next = if around.rejoins_at == usual.size - 1 {
    "Arrive {direction.arrival}"
  } else {
    "Rejoin the {direction.title} at {rejoined} m"
  }

  Strip {
    rider: rider.caption_name(),
    rider_number: rider.number,
    needs_number: rider.shares_short_name,
    label: name,
    heading,
    entries: entries_of(network, around.route, _ => []),
    ending: [
      Note { style: :title, text: next },
      Note { style: :plain, text: "{end_of(usual).meters + extra} m in all, {difference(extra)}" },
    ],
  }
}

fn closed_note(closed: [Text]) -> Note {
  Note { style: :alert, text: "Closed: {closed.join(", ")}" }
}

fn skip_notes(network: Network, stops: [JunctionId]) -> List<Note> {
  stops.map(stop => Note { style: :alert, text: "Skips the stop at {network.junctions[stop]}" })
}

fn difference(extra: Int) -> Text {
  if extra < 0 { "{-extra} m less" } else { "{extra} m more" }
}

// The star keeps a strip for a day with closures from being taken for an everyday one.
fn starred(label: Str, notice: Notice?) -> Text {
  if notice is none { label } else { "{label}*" }
}

// A, B and so on to Z, and then AA, AB and so on.
fn letter(index: Size) -> Text {
  claim result == letter_for(index)

  last = "{Char(u8(65 + index % 26))}"
  if index < 26 { last } else { letter(index / 26 - 1) + last }
}
