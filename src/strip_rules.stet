// What a ride's strips have to say, word for word. Only claims use this, and it shares no code with
// strip.stet, so that one slip can't change both.
import ./day { Day }
import ./detour { Detour }
import ./network { CrossingId, JunctionId, Network }
import ./ride { Passage, Ride }
import ./riders { Direction, Rider }
import ./route { Visit }
import ./strip { Entry, Note, RideContext, Strip }

// The first strip is the usual ride's. Then each detour has one, and they're lettered in order.
pub spec fn describe(
  context: RideContext,
  ride: Ride,
  everyday_meters: Int,
  strips: [Strip],
) -> Bool {
  detoured = with_detours(ride.passages)
  strips.size == 1 + detoured.size
    and is_usual_strip(context, ride, everyday_meters, strips[0])
    and has_alerts(context, ride.passages, strips[0].entries)
    and every i, passage in detoured {
      strips[i + 1].label == letter_for(context.letters_used + i) + star_for(context.day)
        and is_detour_strip(context, ride.route, passage, strips[i + 1])
    }
}

pub spec fn with_detours(passages: [Passage]) -> [Passage] {
  passages.filter(passage => passage.detour is not none)
}

// The strip has what its captions need to say whose it is.
spec fn belongs_to(rider: Rider, strip: Strip) -> Bool {
  strip.rider == (rider.short_name else rider.name)
    and strip.rider_number == rider.number
    and strip.needs_number == rider.shares_short_name
}

pub spec fn is_usual_strip(
  context: RideContext,
  ride: Ride,
  everyday_meters: Int,
  strip: Strip,
) -> Bool {
  RideContext { day, rider, direction, .. } = context
  end = ride.route.last() else return false
  belongs_to(rider, strip)
    and strip.label == direction.destination.bytes + star_for(day)
    and (if day.closed.is_empty() {
      strip.heading.size == 1 and strip.ending.size == 1
    } else {
      says_what_has_changed(day, ride.skipped_stops, end.meters - everyday_meters, strip)
    })
    and strip.heading[0].text == "{rider.name}: {direction.title}, {end.meters} m"
    and shows(day.open, ride.route, strip.entries)
    and adds_up(strip.entries)
    and strip.ending[0].text == "Arrive {direction.arrival}"
}

pub spec fn star_for(day: Day) -> [u8] {
  if day.closed.is_empty() { [] } else { ['*'] }
}

// What's closed and what's skipped come after the title, and the difference after the arrival.
spec fn says_what_has_changed(
  day: Day,
  skipped_stops: [JunctionId],
  extra_meters: Int,
  strip: Strip,
) -> Bool {
  strip.heading.size == 2 + skipped_stops.size
    and says_closed(day.closed, strip.heading[1])
    and (every i, stop in skipped_stops { strip.heading[2 + i].text == skip_text(day.open, stop) })
    and strip.ending.size == 2
    and (if extra_meters < 0 {
      strip.ending[1].text == "{-extra_meters} m less than usual"
    } else {
      strip.ending[1].text == "{extra_meters} m more than usual"
    })
}

pub spec fn says_closed(closed: [Text], note: Note) -> Bool {
  note.style == :alert and note.text == "Closed: " + closed.join(", ")
}

pub spec fn is_no_ride_strip(context: RideContext, strip: Strip) -> Bool {
  RideContext { day, rider, direction, .. } = context
  belongs_to(rider, strip)
    and strip.label == "{direction.destination}*"
    and strip.heading.size == 2
    and strip.heading[0].text == "{rider.name}: no {direction.title}"
    and says_closed(day.closed, strip.heading[1])
    and strip.entries.size == 0
    and strip.ending.size == 0
}

// Each passage has its alert, and there are no others.
pub spec fn has_alerts(context: RideContext, passages: [Passage], entries: [Entry]) -> Bool {
  network = context.day.open
  (every i, passage in passages {
    entries.get(alert_position(passage)) is some(entry) and any text in entry.alerts {
      text == alert_text(network, passage, letter_of(context, passages, i))
    }
  })
    and every at, entry in entries {
      every text in entry.alerts {
        any i, passage in passages {
          at == alert_position(passage)
            and text == alert_text(network, passage, letter_of(context, passages, i))
        }
      }
    }
}

// An alert is where its detour starts, or else at the last junction before the crossing.
pub spec fn alert_position(passage: Passage) -> Int {
  if passage.detour is some(around) { around.leaves_at } else { passage.far_side - 1 }
}

pub spec fn alert_text(network: Network, passage: Passage, letter: [u8]) -> [u8] {
  crossing = network.crossings.get(passage.crossing) else return []
  if passage.detour is none { return "No detour if {crossing.name} is closed" }
  "{crossing.name} closed? Take detour " + letter
}

// The letter for the detour of `passages[i]`.
pub spec fn letter_of(context: RideContext, passages: [Passage], i: Int) -> [u8] {
  if 0 <= i <= passages.size {
    letter_for(context.letters_used + with_detours(passages[..i]).size) + star_for(context.day)
  } else {
    []
  }
}

// A, B and so on to Z, and then AA, AB and so on.
pub spec fn letter_for(index: Int) -> [u8] {
  // No two detours get the same letters, and none gets a word such as "home".
  claim if index >= 0 { alphabet_position(result) == index + 1 }
  claim result.size > 0 and every letter in result { 'A' <= letter <= 'Z' }

  last = u8(65 + index.floor_mod(26))
  if index < 26 { [last] } else { letter_for(index / 26 - 1) + [last] }
}

// A is 1, Z is 26 and AA is 27.
pub spec fn alphabet_position(letters: [u8]) -> Int {
  last = letters.last() else return 0
  26 * alphabet_position(letters[..letters.size - 1]) + Int(last) - 64
}

pub spec fn is_detour_strip(
  context: RideContext,
  usual: [Visit],
  passage: Passage,
  strip: Strip,
) -> Bool {
  RideContext { day, rider, direction, .. } = context
  around = passage.detour else return false
  reason_at = if day.closed.is_empty() { 1 } else { 2 }
  belongs_to(rider, strip)
    and strip.heading.size == reason_at + 1 + around.skipped_stops.size
    and strip.heading[0].text == "{rider.name}: detour {strip.label}"
    and (if not day.closed.is_empty() { says_closed(day.closed, strip.heading[1]) })
    and strip.heading[reason_at].text
      == "On the {direction.title}, if " + full_name(day.open, passage.crossing) + " is closed"
    and (every i, stop in around.skipped_stops {
      strip.heading[reason_at + 1 + i].text == skip_text(day.open, stop)
    })
    and shows(day.open, around.route, strip.entries)
    and adds_up(strip.entries)
    and (every entry in strip.entries { entry.alerts.size == 0 })
    and says_how_to_go_on(direction, usual, around, strip)
}

pub spec fn skip_text(network: Network, stop: JunctionId) -> [u8] {
  junction = network.junctions.get(stop) else return []
  "Skips the stop at {junction.number} {junction.place}"
}

// The total is the distance to the detour's end, and then all that's left of the usual ride.
spec fn says_how_to_go_on(
  direction: Direction,
  usual: [Visit],
  around: Detour,
  strip: Strip,
) -> Bool {
  detour_end = around.route.last() else return false
  rejoined = usual.get(around.rejoins_at) else return false
  usual_total = usual[usual.size - 1].meters
  total = detour_end.meters + (usual_total - rejoined.meters)
  strip.ending.size == 2
    and (if around.rejoins_at == usual.size - 1 {
      strip.ending[0].text == "Arrive {direction.arrival}"
    } else {
      strip.ending[0].text == "Rejoin the {direction.title} at {rejoined.meters} m"
    })
    and (if total < usual_total {
      strip.ending[1].text == "{total} m in all, {usual_total - total} m less"
    } else {
      strip.ending[1].text == "{total} m in all, {total - usual_total} m more"
    })
}

// The entries have the route's numbers, distances, stops and crossings. They have a place name at
// each end, at each stop, and wherever any other junction on the map has the same number.
pub spec fn shows(network: Network, route: [Visit], entries: [Entry]) -> Bool {
  entries.size == route.size and every i, entry in entries {
    shows_visit(network, route[i], entry)
      and if i == 0 or i == entries.size - 1 or entry.is_stop { entry.place is not none }
  }
}

pub spec fn shows_visit(network: Network, visit: Visit, entry: Entry) -> Bool {
  junction = network.junctions.get(visit.junction) else return false
  is_shared = any id, other in network.junctions {
    id != visit.junction and other.number == junction.number
  }

  entry.number == junction.number
    and entry.meters == visit.meters
    and entry.is_stop == visit.is_stop
    and (entry.place == junction.place or (entry.place is none and not is_shared))
    and shows_link(network, visit, entry)
}

// The entry has the length of the link that leads to it, and a mark just if that's on a crossing.
spec fn shows_link(network: Network, visit: Visit, entry: Entry) -> Bool {
  id = visit.link else return entry.leg is none and entry.crossing is none
  link = network.links.get(id) else return false
  entry.leg == Int(link.meters) and match link.crossing {
    some(crossing) => crossing < network.crossings.size
      and entry.crossing is some(mark)
      and mark == full_name(network, crossing)
    none => entry.crossing is none
  }
}

// As in "ferry Hempont".
pub spec fn full_name(network: Network, id: CrossingId) -> [u8] {
  crossing = network.crossings.get(id) else return []
  match crossing.kind {
    :ferry => "ferry {crossing.name}"
    :bridge => "bridge {crossing.name}"
  }
}

pub spec fn adds_up(entries: [Entry]) -> Bool {
  every i in 1..entries.size {
    entries[i].leg is some(leg) and entries[i].meters == entries[i - 1].meters + leg
  }
}
