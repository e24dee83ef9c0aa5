// Finds the way around a closed crossing.
import ./network { CrossingId, JunctionId, Network }
import ./route { Visit, avoids, crosses, end_of, is_true_to_map }
import ./search { Obstacles }

// `leaves_at` and `rejoins_at` are positions in the usual route.
pub data Detour {
  leaves_at: Size,
  rejoins_at: Size,
  route: List<Visit>,
  skipped_stops: List<JunctionId>,
}

// A rider who follows the usual route, then the detour, and then the rest of the usual route makes
// one unbroken ride, which never uses the crossing once it has turned off.
pub spec fn gets_around(
  network: Network,
  usual: [Visit],
  crossing: CrossingId,
  detour: Detour,
) -> Bool {
  detour.leaves_at < detour.rejoins_at < usual.size
    and is_true_to_map(network, detour.route)
    and detour.route[0].junction == usual[detour.leaves_at].junction
    and detour.route[0].meters == usual[detour.leaves_at].meters
    and detour.route[detour.route.size - 1].junction == usual[detour.rejoins_at].junction
    and avoids(network, detour.route, crossing)
    and every i in detour.rejoins_at + 1..usual.size { not crosses(network, usual[i], crossing) }
}

// Plans for the closure of `crossing`, which leads to `usual[far_side]`. Returns none if there's no
// other way to the end of the ride.
pub fn find(network: Network, usual: [Visit], far_side: Size, crossing: CrossingId) -> Detour? {
  require 0 < far_side < usual.size
  claim if result is some(detour) {
    gets_around(network, usual, crossing, detour)
      and detour.leaves_at < far_side <= detour.rejoins_at
  }

  closure = Obstacles { closed: crossing }
  end = end_of(usual).junction
  earliest = try earliest_turn_off(network, usual, far_side, closure)

  // The stops are kept in order, as long as the rider can get to each, and from there to the end.
  var kept = List<JunctionId>(), skipped_stops = List<JunctionId>()
  for stop in usual[earliest + 1..].filter(visit => visit.is_stop) {
    previous = kept.last() else usual[earliest].junction
    if can_reach(network, previous, stop.junction, closure)
        and can_reach(network, stop.junction, end, closure) {
      kept.push(stop.junction)
    } else {
      skipped_stops.push(stop.junction)
    }
  }

  approach = usual[earliest..far_side].map(visit => visit.junction)
  leaves_at = earliest + last_useful(network, approach, kept.first() else end, crossing)
  turn_off = Visit { junction: usual[leaves_at].junction, meters: usual[leaves_at].meters }
  var around = ride_around(network, turn_off, kept, end, crossing, approach) catch _ {
    panic("each of these stops was found to be within reach")
  }

  rejoins_at = trim_shared_ending(edit around, usual, far_side)
  Detour { leaves_at, rejoins_at, route: around, skipped_stops }
}

fn can_reach(network: Network, from: JunctionId, to: JunctionId, obstacles: Obstacles) -> Bool {
  search.toward(network, to, [from], obstacles).meters_from(from) is not none
}

// Turning off any sooner than this position would miss a stop for no reason. It's the last stop
// before the crossing that doesn't depend on it, or else the start of the ride. If the ride has
// used this crossing before, it was open then, so only the part since then counts.
fn earliest_turn_off(
  network: Network,
  usual: [Visit],
  far_side: Size,
  closure: Obstacles,
) -> Size? {
  claim if result is some(position) { position < far_side }

  for position in reverse 0..far_side {
    visit = usual[position]
    is_first = position == 0 or visit.crossing(network) == closure.closed
    if (is_first or visit.is_stop)
        and can_reach(network, visit.junction, end_of(usual).junction, closure) {
      return position
    }

    if is_first { break }
  }

  none
}

// The position of the last junction in `approach` from which a shortest way to the goal leaves the
// approach at once, and for good. Any later one would only send the rider back again.
fn last_useful(
  network: Network,
  approach: [JunctionId],
  goal: JunctionId,
  closed: CrossingId,
) -> Size {
  claim result < approach.size

  shortest = search.toward(network, goal, approach, Obstacles { closed })
  onward = search.toward(network, goal, approach, Obstacles { closed, barred: Set.of(approach) })
  approach.find_last_where(junction => {
    onward.meters_from(junction) is some(meters) and shortest.meters_from(junction) == meters
  }) else panic("a shortest way from the first junction leaves the approach somewhere")
}

// The whole of the rest of the ride, from where it turns off.
fn ride_around(
  network: Network,
  turn_off: Visit,
  stops: [JunctionId],
  end: JunctionId,
  closed: CrossingId,
  approach: [JunctionId],
) -> List<Visit> {
  proved require turn_off.link is none
  claim if succeeds {
    is_true_to_map(network, result)
      and avoids(network, result, closed)
      and result[0].junction == turn_off.junction
      and result[0].meters == turn_off.meters
      and end_of(result).junction == end
  }

  // Only the way to the first goal has to keep off the approach.
  var around: List<Visit> = [turn_off], barred = Set.of(approach)
  for stop in stops {
    route.ride_to(edit around, network, stop, Obstacles { closed, barred })
    route.mark_stop(edit around)
    barred = Set()
  }

  route.ride_to(edit around, network, end, Obstacles { closed, barred })
  around
}

// Cuts the detour off where the usual route takes over, and returns that position in the latter.
fn trim_shared_ending(edit around: List<Visit>, usual: [Visit], far_side: Size) -> Size {
  var rejoins_at: Size = usual.size - 1
  while around.size > 1 and rejoins_at > far_side {
    last = end_of(around)
    is_shared = last.link == usual[rejoins_at].link
      and last.is_stop == usual[rejoins_at].is_stop
      and around[around.size - 2].junction == usual[rejoins_at - 1].junction
    if not is_shared { break }

    _ = around.pop()
    rejoins_at -= 1
  }

  rejoins_at
}
