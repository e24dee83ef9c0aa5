// What each of a rider's strips says, before it's fitted to a width.
import ./detour { Detour }
import ./network { Network }
import ./ride { Passage, Ride }
import ./riders { Direction }
import ./route { Visit, end_of, is_true_to_map }

pub type Style = title | plain | place | crossing | alert
pub data Note { style: Style, text: Text }

// One junction on a strip. `leg` is the distance from the one before, and `meters` from the start
// of the ride.
pub data Entry {
  crossing: Text?,  // the crossing on the way here
  number: Int,
  place: Text?,
  leg: Int?,
  meters: Int,
  is_stop: Bool,
  alerts: List<Text>,
}

// `label` tells a rider's strips apart, in a few letters.
pub data Strip {
  rider: Text,
  label: Text,
  heading: List<Note>,
  entries: List<Entry>,
  ending: List<Note>,
}

// The entries have the route's numbers and distances, and a place name wherever any other junction
// on the map has the same number.
pub spec fn shows(network: Network, route: [Visit], entries: [Entry]) -> Bool {
  entries.size == route.size and every i, entry in entries { shows_visit(network, route[i], entry) }
}

spec fn shows_visit(network: Network, visit: Visit, entry: Entry) -> Bool {
  junction = network.junctions.get(visit.junction) else return false
  is_shared = any id, other in network.junctions {
    id != visit.junction and other.number == junction.number
  }

  entry.number == junction.number
    and entry.meters == visit.meters
    and entry.is_stop == visit.is_stop
    and (entry.place == junction.place or (entry.place is none and not is_shared))
}

pub spec fn adds_up(entries: [Entry]) -> Bool {
  every i in 1..entries.size {
    entries[i].leg is some(leg) and entries[i].meters == entries[i - 1].meters + leg
  }
}

fn entries_of(network: Network, route: [Visit], alerts_at: fn(Size) -> List<Text>) -> List<Entry> {
  claim shows(network, route, result)
  claim if is_true_to_map(network, route) { adds_up(result) }

  var entries = List<Entry>()
  for at, visit in route {
    junction = network.junctions[visit.junction]
    is_landmark = at == 0 or at == route.size - 1 or visit.is_stop
    entries.push(Entry {
      crossing: visit.crossing(network).map(id => "{network.crossings[id]}"),
      number: junction.number,
      place: if is_landmark or network.shares_number(visit.junction) {
        junction.place
      } else {
        none
      },
      leg: visit.link.map(id => Int(network.links[id].meters)),
      meters: visit.meters,
      is_stop: visit.is_stop,
      alerts: alerts_at(at),
    })
  }

  entries
}

// The strip for a ride, followed by one for each of its detours. Those have letters, which can't be
// mistaken for junctions. The letters go on after `letters_used`, so that no two of a rider's
// match.
pub fn for_ride(
  network: Network,
  rider: Str,
  direction: Direction,
  ride: Ride,
  letters_used: Size,
) -> List<Strip> {
  var lettered = List<(Passage, Text)>(), detours = List<Strip>()
  for passage in ride.passages {
    name = letter(letters_used + detours.size)
    lettered.push((passage, name))
    if passage.detour is some(around) {
      detours.push(detour_strip(network, rider, direction, ride.route, passage, around, name))
    }
  }

  [usual_strip(network, rider, direction, ride.route, lettered)] + detours
}

fn usual_strip(
  network: Network,
  rider: Str,
  direction: Direction,
  usual: [Visit],
  lettered: [(Passage, Text)],
) -> Strip {
  claim shows(network, usual, result.entries)
  claim if is_true_to_map(network, usual) { adds_up(result.entries) }

  Strip {
    rider,
    label: direction.destination,
    heading: [Note { style: :title, text: "{rider}: {direction.title}, {end_of(usual).meters} m" }],
    entries: entries_of(network, usual, at => {
      lettered.filter_map(((passage, name)) => alert(network, passage, name, at))
    }),
    ending: [Note { style: :title, text: "Arrive {direction.arrival}" }],
  }
}

// What to say about a passage at this position of the usual route, if anything.
fn alert(network: Network, passage: Passage, name: Str, at: Size) -> Text? {
  crossing = network.crossings[passage.crossing].name
  match passage.detour {
    some(around) if around.leaves_at == at => "{crossing} closed? Take detour {name}"
    none if passage.far_side == at + 1 => "No detour if {crossing} is closed"
    else => none
  }
}

fn detour_strip(
  network: Network,
  rider: Str,
  direction: Direction,
  usual: [Visit],
  passage: Passage,
  around: Detour,
  name: Str,
) -> Strip {
  claim shows(network, around.route, result.entries)
  claim if is_true_to_map(network, around.route) { adds_up(result.entries) }

  crossing = network.crossings[passage.crossing]
  var heading: List<Note> = [
    Note { style: :title, text: "{rider}: detour {name}" },
    Note { style: :plain, text: "On the {direction.title}, if {crossing} is closed" },
  ]
  for stop in around.skipped_stops {
    heading.push(Note { style: :alert, text: "Skips the stop at {network.junctions[stop]}" })
  }

  rejoined = usual[around.rejoins_at].meters
  extra = end_of(around.route).meters - rejoined
  next = if around.rejoins_at == usual.size - 1 {
    "Arrive {direction.arrival}"
  } else {
    "Rejoin the {direction.title} at {rejoined} m"
  }

  difference = if extra < 0 { "{-extra} m less" } else { "{extra} m more" }
  Strip {
    rider,
    label: name,
    heading,
    entries: entries_of(network, around.route, _ => []),
    ending: [
      Note { style: :title, text: next },
      Note { style: :plain, text: "{end_of(usual).meters + extra} m in all, {difference}" },
    ],
  }
}

// A, B and so on to Z, and then AA, AB and so on.
fn letter(index: Size) -> Text {
  last = "{Char(u8(65 + index % 26))}"
  if index < 26 { last } else { letter(index / 26 - 1) + last }
}
