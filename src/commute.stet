// Makes all the strips for one rider: to work, home again, and the detours for both.
import ./day { Day }
import ./harm { keep_off, rider_is_kept_off, rider_is_warned, stays_warned, warns_in_time }
import ./network { Network }
import ./ride { Diversion, Ride, is_diverted, is_planned, keeps_to }
import ./riders { Direction, Itinerary, Rider, is_asked_for }
import ./route { Visit, end_of }
import ./strip { Notice, Strip }
import ./strip_rules { describe, is_no_ride_strip }

// The strips for one of a rider's rides, or for both. There's a warning for each crossing that has
// no detour, and for each ride that the closures leave no way for.
pub data Commute { strips: List<Strip>, warnings: List<Text> }

pub data Unrideable { message: Text }

// The strips describe the rider's ride to work, and then their ride home.
pub spec fn is_commute(day: Day, rider: Rider, strips: [Strip]) -> Bool {
  any split in 1..strips.size {
    are_for_ride(day, rider, :to_work, 0, strips[..split])
      and are_for_ride(day, rider, :to_home, split - 1, strips[split..])
  }
}

spec fn are_for_ride(
  day: Day,
  rider: Rider,
  direction: Direction,
  letters_used: Int,
  strips: [Strip],
) -> Bool {
  if day.closed.is_empty() {
    are_everyday(day.everyday, rider, direction, letters_used, strips)
  } else {
    are_diverted(day, rider, direction, letters_used, strips)
  }
}

spec fn are_everyday(
  network: Network,
  rider: Rider,
  direction: Direction,
  letters_used: Int,
  strips: [Strip],
) -> Bool {
  any itinerary: Itinerary, planned: Ride {
    is_asked_for(rider, direction, itinerary)
      and is_planned(network, itinerary, planned)
      and describe(network, rider, direction, planned, letters_used, none, strips)
  }
}

// The ride is possible with nothing closed. The strips either say that now there's none, or
// describe its diversion on what's left of the map.
spec fn are_diverted(
  day: Day,
  rider: Rider,
  direction: Direction,
  letters_used: Int,
  strips: [Strip],
) -> Bool {
  any itinerary: Itinerary, everyday: List<Visit> {
    is_asked_for(rider, direction, itinerary)
      and keeps_to(day.everyday, itinerary, everyday)
      and ((strips.size == 1 and is_no_ride_strip(rider, direction, day.closed, strips[0]))
        or any diversion: Diversion, notice: Notice {
          is_diverted(day.open, itinerary, diversion)
            and notice.closed == day.closed
            and notice.skipped_stops == diversion.skipped_stops
            and notice.everyday_meters == everyday[everyday.size - 1].meters
            and describe(day.open, rider, direction, diversion.ride, letters_used, notice, strips)
        })
  }
}

pub fn plan(day: Day, rider: Rider) -> Commute {
  claim if succeeds { is_commute(day, rider, result.strips) }

  // A letter names one detour, and no other strip of the rider's.
  claim if succeeds {
    every i, later in result.strips {
      every earlier in result.strips[..i] { earlier.label != later.label }
    }
  }

  claim if succeeds {
    every usual in result.strips {
      if usual.label is "work" | "home" | "work*" | "home*" {
        warns_in_time(day.open, usual, result.strips)
      }
    }
  }

  claim if succeeds { keep_off(day, result.strips) }

  there = plan_ride(day, rider, :to_work, 0)
  back = plan_ride(day, rider, :to_home, there.strips.size - 1)
  proof stays_warned(day.open, there.strips[0], there.strips, there.strips + back.strips)
  proof stays_warned(day.open, back.strips[0], back.strips, there.strips + back.strips)

  Commute { strips: there.strips + back.strips, warnings: there.warnings + back.warnings }
}

fn plan_ride(day: Day, rider: Rider, direction: Direction, letters_used: Size) -> Commute {
  claim if succeeds {
    are_for_ride(day, rider, direction, letters_used, result.strips)
      and warns_in_time(day.open, result.strips[0], result.strips)
  }

  claim if succeeds { keep_off(day, result.strips) }

  {
    if day.is_ordinary() {
      plan_everyday(day.everyday, rider, direction, letters_used)
    } else {
      plan_diverted(day, rider, direction, letters_used)
    }
  } catch gap {
    from = day.everyday.junctions[gap.from]
    to = day.everyday.junctions[gap.to]
    fail Unrideable { message: "{subject(rider, direction)} has no way from {from} to {to}" }
  }
}

fn plan_everyday(
  network: Network,
  rider: Rider,
  direction: Direction,
  letters_used: Size,
) -> Commute {
  claim if succeeds {
    are_everyday(network, rider, direction, letters_used, result.strips)
      and warns_in_time(network, result.strips[0], result.strips)
  }

  planned = ride.plan(network, rider.itinerary(direction))
  strips = strip.for_ride(network, rider, direction, planned, letters_used)
  proof rider_is_warned(network, rider, direction, planned, letters_used, none, strips)
  Commute { strips, warnings: warnings(network, rider, direction, planned) }
}

// It only fails if the ride is impossible with nothing closed.
fn plan_diverted(day: Day, rider: Rider, direction: Direction, letters_used: Size) -> Commute {
  claim if succeeds {
    are_diverted(day, rider, direction, letters_used, result.strips)
      and warns_in_time(day.open, result.strips[0], result.strips)
  }

  claim if succeeds { keep_off(day, result.strips) }

  itinerary = rider.itinerary(direction)
  everyday = route.plan(day.everyday, itinerary.start, itinerary.stops, itinerary.end)
  Diversion { ride: planned, skipped_stops } = ride.divert(day.open, itinerary)
    else return Commute {
      strips: [strip.for_no_ride(rider, direction, day.closed)],
      warnings: ["the closures leave no way for {subject(rider, direction)}"],
    }

  notice: Notice? = Notice {
    closed: day.closed,
    skipped_stops,
    everyday_meters: end_of(everyday).meters,
  }

  strips = strip.for_ride(day.open, rider, direction, planned, letters_used, notice)
  proof rider_is_warned(day.open, rider, direction, planned, letters_used, notice, strips)
  proof rider_is_kept_off(day, rider, direction, planned, letters_used, notice, strips)
  Commute { strips, warnings: warnings(day.open, rider, direction, planned) }
}

fn warnings(network: Network, rider: Rider, direction: Direction, planned: Ride) -> List<Text> {
  planned.passages.filter(passage => passage.detour is none).map(passage => {
    crossing = network.crossings[passage.crossing]
    near_side = network.junctions[planned.route[passage.far_side - 1].junction]
    "{subject(rider, direction)} has no detour from {near_side} if {crossing} is closed"
  })
}

fn subject(rider: Rider, direction: Direction) -> Text { "{rider.name}'s {direction.title}" }
