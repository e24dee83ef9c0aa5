// One ride of a commute: its usual route, and what to do at each crossing if that's closed.
import ./detour { Detour, accounts_for_stops, gets_around }
import ./network { CrossingId, JunctionId, Network }
import ./riders { Itinerary }
import ./route { Visit, crosses, is_split, is_true_to_map, stops_of, without_repeats }
import ./search

// One trip over a crossing, whose first link leads to the position `far_side` of the usual route.
pub data Passage { crossing: CrossingId, far_side: Size, detour: Detour? }

// A ride only skips stops on a day with closures.
pub data Ride { route: List<Visit>, passages: List<Passage>, skipped_stops: List<JunctionId> = [] }

// All that a planned ride promises. It takes the route that the itinerary asks for, and each trip
// over a crossing has one passage.
pub spec fn is_planned(network: Network, itinerary: Itinerary, ride: Ride) -> Bool {
  keeps_to(network, itinerary, ride.route)
    and (every passage in ride.passages { is_prepared(network, ride.route, passage) })
    and (every at in 0..ride.route.size { is_covered(network, ride.route, ride.passages, at) })
    and every i in 1..ride.passages.size {
      ride.passages[i - 1].far_side < ride.passages[i].far_side
    }
}

pub spec fn keeps_to(network: Network, itinerary: Itinerary, usual: [Visit]) -> Bool {
  is_true_to_map(network, usual)
    and usual[0].junction == itinerary.start
    and usual[0].meters == 0
    and usual[0].link is none
    and usual[usual.size - 1].junction == itinerary.end
    and stops_of(usual) == without_repeats(itinerary.stops)
}

// The passage is the start of a trip over its crossing. Its detour turns off before that trip and
// after any earlier one, gets around the crossing, and loses no stop without saying so.
pub spec fn is_prepared(network: Network, usual: [Visit], passage: Passage) -> Bool {
  0 < passage.far_side < usual.size
    and crosses(network, usual[passage.far_side], passage.crossing)
    and not rides_on(network, usual[passage.far_side - 1], passage.crossing)
    and if passage.detour is some(around) {
      gets_around(network, usual, passage.crossing, around)
        and accounts_for_stops(usual, around)
        and around.leaves_at < passage.far_side <= around.rejoins_at
        and every i in around.leaves_at + 1..passage.far_side {
          not crosses(network, usual[i], passage.crossing)
        }
    }
}

// If the link that leads to `usual[at]` is on a crossing, it's part of one of the passages.
pub spec fn is_covered(network: Network, usual: [Visit], passages: [Passage], at: Size) -> Bool {
  visit = usual.get(at) else return false
  id = visit.link else return true
  link = network.links.get(id) else return false
  crossing = link.crossing else return true
  any passage in passages {
    passage.crossing == crossing
      and passage.far_side <= at
      and every i in passage.far_side..at { rides_on(network, usual[i], crossing) }
  }
}

// The rider comes here over the crossing, and doesn't stop.
spec fn rides_on(network: Network, visit: Visit, crossing: CrossingId) -> Bool {
  crosses(network, visit, crossing) and not visit.is_stop
}

// The ride along this route, with a passage for each trip over a crossing.
pub fn along(network: Network, take usual: List<Visit>) -> Ride {
  proved require is_true_to_map(network, usual) and usual[0].link is none
  claim every itinerary: Itinerary {
    if keeps_to(network, itinerary, usual) { is_planned(network, itinerary, result) }
  }

  claim result.skipped_stops.is_empty()

  var passages = List<Passage>()
  for far_side in 1..usual.size {
    invariant every passage in passages {
      passage.far_side < far_side and is_prepared(network, usual, passage)
    }

    invariant every at in 0..far_side { is_covered(network, usual, passages, at) }

    crossing = usual[far_side].crossing(network) else continue

    // A bridge with a junction halfway is crossed once, but a ferry to a stop and back is two
    // trips.
    near_side = usual[far_side - 1]
    if near_side.crossing(network) == crossing and not near_side.is_stop { continue }

    passages.push(Passage {
      crossing,
      far_side,
      detour: detour.find(network, usual, far_side, crossing),
    })
  }

  Ride { route: usual, passages }
}

fn plan(network: Network, itinerary: Itinerary) -> Ride {
  claim if succeeds { is_planned(network, itinerary, result) }

  along(network, route.plan(network, itinerary.start, itinerary.stops, itinerary.end))
}

// The ride has the itinerary's ends, and each stop is either made in its turn or skipped.
pub spec fn is_diverted(open: Network, itinerary: Itinerary, ride: Ride) -> Bool {
  any reduced: Itinerary {
    reduced.start == itinerary.start
      and reduced.end == itinerary.end
      and is_split(without_repeats(itinerary.stops), reduced.stops, ride.skipped_stops)
      and is_planned(open, reduced, ride)
  }
}

// Plans the ride on what's left of the map, without the stops that are cut off. Returns none if
// there's no way from its start to its end.
pub fn divert(open: Network, itinerary: Itinerary) -> Ride? {
  claim if result is some(found) { is_diverted(open, itinerary, found) }

  start = itinerary.start
  end = itinerary.end
  if not search.can_reach(open, start, end) { return none }

  // A junction that's listed twice in a row is one stop, so it mustn't be named twice as skipped.
  var stops = copy itinerary.stops
  stops.dedup()
  proof dedup_drops_repeats(itinerary.stops)
  (kept, skipped_stops) = route.sort_out_stops(open, start, stops, end)
  reduced = Itinerary { start, stops: kept, end }
  ride = plan(open, reduced) catch _ { panic("each of these stops was found to be within reach") }

  Ride { ..ride, skipped_stops }
}

proof fn dedup_drops_repeats(stops: [JunctionId]) {
  decreases stops.size
  claim stops.deduped() == without_repeats(stops)

  if stops.size > 0 { dedup_drops_repeats(stops[..stops.size - 1]) }
}
