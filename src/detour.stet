// Finds the way around a closed crossing.
import ./network { CrossingId, JunctionId, Network }
import ./route {
  Visit, avoids, crosses, end_of, is_split, is_true_to_map, stops_of, without_repeats,
}
import ./search { Obstacles }

// `leaves_at` and `rejoins_at` are positions in the usual route.
pub data Detour {
  leaves_at: Size,
  rejoins_at: Size,
  route: List<Visit>,
  skipped_stops: List<JunctionId>,
}

// A rider who follows the usual route, then the detour, and then the rest of the usual route makes
// one unbroken ride, which never uses the crossing once it has turned off.
pub spec fn gets_around(
  network: Network,
  usual: [Visit],
  crossing: CrossingId,
  detour: Detour,
) -> Bool {
  detour.leaves_at < detour.rejoins_at < usual.size
    and is_true_to_map(network, detour.route)
    and detour.route[0].junction == usual[detour.leaves_at].junction
    and detour.route[0].meters == usual[detour.leaves_at].meters
    and detour.route[detour.route.size - 1].junction == usual[detour.rejoins_at].junction
    and avoids(network, detour.route, crossing)
    and every i in detour.rejoins_at + 1..usual.size { not crosses(network, usual[i], crossing) }
}

// Each stop that's still ahead at the turn-off is either named as skipped, or made in its turn, on
// the detour or after it. The rider makes no other stop.
pub spec fn accounts_for_stops(usual: [Visit], detour: Detour) -> Bool {
  if not (detour.leaves_at < usual.size and detour.rejoins_at < usual.size) { return false }

  ahead = stops_of(usual[detour.leaves_at + 1..])
  made = stops_of(detour.route) + stops_of(usual[detour.rejoins_at + 1..])
  any kept: List<JunctionId> {
    is_split(ahead, kept, detour.skipped_stops) and made == without_repeats(kept)
  }
}

// Plans for the closure of `crossing`, which leads to `usual[far_side]`. Returns none if there's no
// other way to the end of the ride.
pub fn find(network: Network, usual: [Visit], far_side: Size, crossing: CrossingId) -> Detour? {
  require 0 < far_side < usual.size
  claim if result is some(detour) {
    gets_around(network, usual, crossing, detour)
      and detour.leaves_at < far_side <= detour.rejoins_at
      and every i in detour.leaves_at + 1..far_side { not crosses(network, usual[i], crossing) }
  }

  claim if result is some(detour) { accounts_for_stops(usual, detour) }

  end = end_of(usual).junction
  earliest = try earliest_turn_off(network, usual, far_side, crossing)

  ahead = usual[earliest + 1..].filter(visit => visit.is_stop).map(visit => visit.junction)
  (kept, skipped_stops) =
    route.sort_out_stops(network, usual[earliest].junction, ahead, end, closed: crossing)

  // A stop between here and the crossing would strand the rider, so the turn-off comes before it.
  stretch = usual[earliest + 1..far_side]
  last_chance = earliest + (stretch.find_where(visit => visit.is_stop) else stretch.size)
  approach = usual[earliest..last_chance + 1].map(visit => visit.junction)
  leaves_at = earliest + last_useful(network, approach, kept.first() else end, crossing)
  prove stops_of(usual[leaves_at + 1..]) == ahead by {
    prove usual[earliest + 1..] == usual[earliest + 1..leaves_at + 1] + usual[leaves_at + 1..]
    prove stops_of(usual[earliest + 1..leaves_at + 1]).size == 0
  }

  turn_off = Visit { junction: usual[leaves_at].junction, meters: usual[leaves_at].meters }
  obstacles = Obstacles { closed: crossing, barred: Set.of(approach) }
  var around = route.plan_from(network, turn_off, kept, end, obstacles) catch _ {
    panic("each of these stops was found to be within reach")
  }

  rejoins_at = trim_shared_ending(edit around, usual, far_side)
  prove is_true_to_map(network, around) and avoids(network, around, crossing)
  prove every i in rejoins_at + 1..usual.size { not crosses(network, usual[i], crossing) }
  Detour { leaves_at, rejoins_at, route: around, skipped_stops }
}

// Turning off any sooner than this position would miss a stop for no reason. It's the last stop
// before the crossing that doesn't depend on it, or else the start of the ride. If the ride has
// used this crossing before, it was open then, so only the part since then counts.
fn earliest_turn_off(
  network: Network,
  usual: [Visit],
  far_side: Size,
  closed: CrossingId,
) -> Size? {
  proved require far_side < usual.size
  claim if result is some(position) { position < far_side }
  claim if result is some(position) {
    every i in position + 1..far_side { not crosses(network, usual[i], closed) }
  }

  for position in reverse 0..far_side {
    visit = usual[position]
    is_first = position == 0 or visit.crossing(network) == closed
    if (is_first or visit.is_stop)
        and search.can_reach(network, visit.junction, end_of(usual).junction, closed) {
      return position
    }

    if is_first { break }
  }

  none
}

// The position of the last junction in `approach` from which a shortest way to the goal leaves the
// approach at once, and for good. Any later one would only send the rider back again.
fn last_useful(
  network: Network,
  approach: [JunctionId],
  goal: JunctionId,
  closed: CrossingId,
) -> Size {
  claim result < approach.size

  shortest = search.toward(network, goal, approach, Obstacles { closed })
  onward = search.toward(network, goal, approach, Obstacles { closed, barred: Set.of(approach) })
  approach.find_last_where(junction => {
    onward.meters_from(junction) is some(meters) and shortest.meters_from(junction) == meters
  }) else panic("a shortest way from the first junction leaves the approach somewhere")
}

// Cuts the detour off where the usual route takes over, and returns that position in the latter.
fn trim_shared_ending(edit around: List<Visit>, usual: [Visit], far_side: Size) -> Size {
  proved require far_side < usual.size and around.size > 0
  proved require end_of(around).junction == end_of(usual).junction
  claim far_side <= result < usual.size
  claim 0 < around.size <= old around.size and around == (old around)[..around.size]
  claim end_of(around).junction == usual[result].junction
  claim every i in result + 1..usual.size { (old around).any(visit => visit.link == usual[i].link) }
  claim stops_of(around) + stops_of(usual[result + 1..]) == stops_of(old around)

  var rejoins_at: Size = usual.size - 1
  while around.size > 1 and rejoins_at > far_side {
    invariant end_of(around).junction == usual[rejoins_at].junction
    invariant stops_of(around) + stops_of(usual[rejoins_at + 1..]) == stops_of(old around)

    last = end_of(around)
    is_shared = last.link == usual[rejoins_at].link
      and last.is_stop == usual[rejoins_at].is_stop
      and around[around.size - 2].junction == usual[rejoins_at - 1].junction
    if not is_shared { break }

    _ = around.pop()
    rejoins_at -= 1
  }

  rejoins_at
}
