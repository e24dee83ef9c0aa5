// A route is a list of the junctions that a rider passes, in order.
import ./network { CrossingId, JunctionId, LinkId, Network }
import ./search { Obstacles, can_reach }

pub data Visit {
  junction: JunctionId,
  link: LinkId? = none,   // the link that leads here, which a route's first visit doesn't have
  meters: Int = 0,        // the distance since the start of the ride
  is_stop: Bool = false,  // whether the rider stops here this time
}

pub data NoRoute { from: JunctionId, to: JunctionId }

// Each junction is joined to the one before by a link that's rideable in that direction, and is
// further along by exactly that link's length.
pub spec fn is_true_to_map(network: Network, route: [Visit]) -> Bool {
  route.size > 0 and every i in 1..route.size { follows(network, route[i - 1], route[i]) }
}

pub spec fn follows(network: Network, before: Visit, visit: Visit) -> Bool {
  id = visit.link else return false
  link = network.links.get(id) else return false
  is_forward = link.from == before.junction and link.to == visit.junction
  is_backward = link.to == before.junction and link.from == visit.junction
  (is_forward or (is_backward and not link.is_one_way))
    and visit.meters == before.meters + link.meters
}

// Whether the link that leads to this visit is on the crossing.
pub spec fn crosses(network: Network, visit: Visit, crossing: CrossingId) -> Bool {
  visit.link is some(id) and network.links.get(id) is some(link) and link.crossing == crossing
}

pub spec fn avoids(network: Network, route: [Visit], crossing: CrossingId) -> Bool {
  every visit in route { not crosses(network, visit, crossing) }
}

// The junctions at which the rider stops, in order.
pub spec fn stops_of(route: [Visit]) -> [JunctionId] {
  route.filter(visit => visit.is_stop).map(visit => visit.junction)
}

// A junction that's listed twice in a row is one stop.
pub spec fn without_repeats(stops: [JunctionId]) -> [JunctionId] {
  claim every stop in stops { result.has(stop) }

  last = stops.last() else return []
  earlier = stops[..stops.size - 1]
  if earlier.last() == last { without_repeats(earlier) } else { without_repeats(earlier) + [last] }
}

// Whether dealing out the stops, each to one of two piles, can give these piles.
pub spec fn is_split(stops: [JunctionId], kept: [JunctionId], skipped: [JunctionId]) -> Bool {
  // No stop is lost.
  claim if result {
    every stop in stops { kept.has(stop) or skipped.has(stop) }
  }

  claim if result { stops.size == kept.size + skipped.size }

  last = stops.last() else return kept.size == 0 and skipped.size == 0
  earlier = stops[..stops.size - 1]
  (kept.last() == last and is_split(earlier, kept[..kept.size - 1], skipped))
    or (skipped.last() == last and is_split(earlier, kept, skipped[..skipped.size - 1]))
}

// The route makes just these stops, in this order, and has ridden no further than the last of them.
spec fn has_made(route: [Visit], stops: [JunctionId]) -> Bool {
  end = route.last() else return false
  stops_of(route) == without_repeats(stops)
    and if stops.last() is some(last) {
      end.is_stop and end.junction == last
    } else {
      not end.is_stop
    }
}

// The crossing that leads to this visit, if any.
pub fn Visit.crossing(self, network: Network) -> CrossingId? { network.links[try @link].crossing }

pub fn end_of(route: [Visit]) -> Visit { route[route.size - 1] }

// Returns the stops to keep and those to skip. They're kept in order, as long as the rider can get
// to each, and from there to the end.
pub fn sort_out_stops(
  network: Network,
  start: JunctionId,
  stops: [JunctionId],
  end: JunctionId,
  closed: CrossingId? = none,
) -> (List<JunctionId>, List<JunctionId>) {
  claim is_split(stops, result.0, result.1)

  var kept = List<JunctionId>(), skipped = List<JunctionId>()
  for stop in stops {
    previous = kept.last() else start
    if can_reach(network, previous, stop, closed) and can_reach(network, stop, end, closed) {
      kept.push(stop)
    } else {
      skipped.push(stop)
    }
  }

  (kept, skipped)
}

// The shortest route that visits the stops in this order.
pub fn plan(
  network: Network,
  start: JunctionId,
  stops: [JunctionId],
  end: JunctionId,
) -> List<Visit> {
  claim if succeeds { is_true_to_map(network, result) }
  claim if succeeds { result[0].junction == start and result[0].meters == 0 }
  claim if succeeds { result[0].link is none }
  claim if succeeds { end_of(result).junction == end }
  claim if succeeds { stops_of(result) == without_repeats(stops) }

  plan_from(network, Visit { junction: start }, stops, end)
}

// The same, for a route that may start partway through a ride. The closed crossing is avoided
// throughout, but the barred junctions only on the way to the first stop, or to the end if there's
// none.
pub fn plan_from(
  network: Network,
  start: Visit,
  stops: [JunctionId],
  end: JunctionId,
  take obstacles: Obstacles = Obstacles {},
) -> List<Visit> {
  proved require start.link is none and not start.is_stop
  claim if succeeds {
    is_true_to_map(network, result)
      and result[0].junction == start.junction
      and result[0].meters == start.meters
      and result[0].link is none
      and end_of(result).junction == end
      and stops_of(result) == without_repeats(stops)
  }

  claim if succeeds and obstacles.closed is some(closed) { avoids(network, result, closed) }

  var route: List<Visit> = [start], ahead = obstacles
  for done, stop in stops {
    invariant has_made(route, stops[..done])

    ride_to(edit route, network, stop, ahead)
    mark_stop(edit route)
    ahead.barred = Set()
  }

  ride_to(edit route, network, end, ahead)
  route
}

fn mark_stop(edit route: List<Visit>) {
  claim stops_of(route)
    == stops_of(old route) + if end_of(old route).is_stop { [] } else { [end_of(route).junction] }

  route[route.size - 1].is_stop = true
}

// Extends the route to the goal, by the shortest way that the obstacles allow.
fn ride_to(edit route: List<Visit>, network: Network, goal: JunctionId, obstacles: Obstacles) {
  proved require is_true_to_map(network, route)
  claim is_true_to_map(network, route)
  claim if succeeds { end_of(route).junction == goal }
  claim route.size >= old route.size and every i, visit in old route { route[i] == visit }
  claim stops_of(route) == stops_of(old route)
  claim if end_of(old route).junction == goal { route.size == old route.size }
  claim if route.size > old route.size { not end_of(route).is_stop }
  claim if obstacles.closed is some(closed) and avoids(network, old route, closed) {
    avoids(network, route, closed)
  }

  from = end_of(route).junction
  directions = search.toward(network, goal, [from], obstacles)
  if directions.meters_from(from) is none { fail NoRoute { from, to: goal } }

  while end_of(route).junction != goal {
    here = end_of(route)
    id = directions.next_link(network, here.junction)
    link = network.links[id]
    route.push(Visit {
      junction: link.other_end(here.junction),
      link: id,
      meters: here.meters + link.meters,
    })
  }
}
