// One ride of a commute: its usual route, and what to do at each crossing if that's closed.
import ./detour { Detour, gets_around }
import ./network { CrossingId, Network }
import ./riders { Itinerary }
import ./route { Visit, crosses, end_of, is_true_to_map, stops_at, stops_of, without_repeats }

// One trip over a crossing, whose first link leads to the position `far_side` of the usual route.
pub data Passage { crossing: CrossingId, far_side: Size, detour: Detour? }

pub data Ride { route: List<Visit>, passages: List<Passage> }

// Every detour gets around its crossing, from a junction that comes before it.
pub spec fn is_prepared(network: Network, usual: [Visit], passage: Passage) -> Bool {
  passage.far_side < usual.size
    and crosses(network, usual[passage.far_side], passage.crossing)
    and if passage.detour is some(around) {
      gets_around(network, usual, passage.crossing, around) and around.leaves_at < passage.far_side
    }
}

pub fn plan(network: Network, itinerary: Itinerary) -> Ride {
  claim if succeeds {
    is_true_to_map(network, result.route)
      and result.route[0].junction == itinerary.start
      and result.route[0].meters == 0
      and end_of(result.route).junction == itinerary.end
      and stops_of(result.route) == without_repeats(itinerary.stops)
      and every stop in itinerary.stops { stops_at(result.route, stop) }
  }

  claim if succeeds {
    every passage in result.passages { is_prepared(network, result.route, passage) }
  }

  usual = route.plan(network, itinerary.start, itinerary.stops, itinerary.end)
  var passages = List<Passage>()
  for far_side in 1..usual.size {
    crossing = usual[far_side].crossing(network) else continue

    // A bridge with a junction halfway is crossed once, but a ferry to a stop and back is two
    // trips.
    near_side = usual[far_side - 1]
    if near_side.crossing(network) == crossing and not near_side.is_stop { continue }

    passages.push(Passage {
      crossing,
      far_side,
      detour: detour.find(network, usual, far_side, crossing),
    })
  }

  Ride { route: usual, passages }
}
