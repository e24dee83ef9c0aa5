// Makes all the strips for one rider: to work, home again, and the detours for both.
import ./day { Day }
import ./harm { keep_off, rider_is_kept_off, rider_is_warned, stays_warned, warns_in_time }
import ./ride { Ride, is_diverted, is_planned, keeps_to }
import ./riders { Direction, Itinerary, Rider, is_asked_for }
import ./route { Visit, end_of }
import ./strip { RideContext, Strip }
import ./strip_rules { describe, is_no_ride_strip }

// There's a warning for each crossing that has no detour, and for each ride that the closures leave
// no way for.
pub data Printout { strips: List<Strip>, warnings: List<Text> }

pub data Unrideable { message: Text }

// The strips describe the rider's ride to work, and then their ride home.
pub spec fn is_commute(day: Day, rider: Rider, strips: [Strip]) -> Bool {
  any letters_used: Size {
    letters_used + 1 < strips.size
      and are_for_ride(
        RideContext { day, rider, direction: :to_work, letters_used: 0 },
        strips[..letters_used + 1],
      )
      and are_for_ride(
        RideContext { day, rider, direction: :to_home, letters_used },
        strips[letters_used + 1..],
      )
  }
}

// The ride is possible with nothing closed. The strips describe it as it is on that day, or else
// say that the closures leave none.
spec fn are_for_ride(context: RideContext, strips: [Strip]) -> Bool {
  day = context.day
  any itinerary: Itinerary, everyday: List<Visit> {
    is_asked_for(context.rider, context.direction, itinerary)
      and keeps_to(day.everyday, itinerary, everyday)
      and ((not day.closed.is_empty() and strips.size == 1 and is_no_ride_strip(context, strips[0]))
        or any planned: Ride {
          is_ride_of_the_day(day, itinerary, planned)
            and describe(context, planned, everyday[everyday.size - 1].meters, strips)
        })
  }
}

spec fn is_ride_of_the_day(day: Day, itinerary: Itinerary, planned: Ride) -> Bool {
  if day.closed.is_empty() {
    is_planned(day.everyday, itinerary, planned)
  } else {
    is_diverted(day.open, itinerary, planned)
  }
}

pub fn plan(day: Day, rider: Rider) -> Printout {
  claim if succeeds { is_commute(day, rider, result.strips) }

  // A letter names one detour, and no other strip of the rider's.
  claim if succeeds {
    every i, later in result.strips {
      every earlier in result.strips[..i] { earlier.label != later.label }
    }
  }

  claim if succeeds {
    every usual in result.strips {
      if usual.label is "work" | "home" | "work*" | "home*" {
        warns_in_time(day.open, usual, result.strips)
      }
    }
  }

  claim if succeeds { keep_off(day, result.strips) }

  there = plan_ride(RideContext { day, rider, direction: :to_work, letters_used: 0 })
  letters_used = there.strips.size - 1
  back = plan_ride(RideContext { day, rider, direction: :to_home, letters_used })
  proof stays_warned(day.open, there.strips[0], there.strips, there.strips + back.strips)
  proof stays_warned(day.open, back.strips[0], back.strips, there.strips + back.strips)

  Printout { strips: there.strips + back.strips, warnings: there.warnings + back.warnings }
}

// It only fails if the ride is impossible with nothing closed.
fn plan_ride(context: RideContext) -> Printout {
  claim if succeeds {
    are_for_ride(context, result.strips)
      and warns_in_time(context.day.open, result.strips[0], result.strips)
  }

  claim if succeeds { keep_off(context.day, result.strips) }

  day = context.day
  itinerary = context.rider.itinerary(context.direction)
  everyday = route.plan(day.everyday, itinerary.start, itinerary.stops, itinerary.end) catch gap {
    from = day.everyday.junctions[gap.from]
    to = day.everyday.junctions[gap.to]
    fail Unrideable { message: "{subject(context)} has no way from {from} to {to}" }
  }

  everyday_meters = end_of(everyday).meters
  planned = if day.is_ordinary() {
    ride.along(day.open, everyday)
  } else {
    ride.divert(day.open, itinerary) else return Printout {
      strips: [strip.for_no_ride(context)],
      warnings: ["the closures leave no way for {subject(context)}"],
    }
  }

  strips = strip.for_ride(context, planned, everyday_meters)
  proof rider_is_warned(context, planned, everyday_meters, strips)
  proof rider_is_kept_off(context, planned, everyday_meters, strips)
  Printout { strips, warnings: warnings(context, planned) }
}

fn warnings(context: RideContext, planned: Ride) -> List<Text> {
  network = context.day.open
  planned.passages.filter(passage => passage.detour is none).map(passage => {
    crossing = network.crossings[passage.crossing]
    near_side = network.junctions[planned.route[passage.far_side - 1].junction]
    "{subject(context)} has no detour from {near_side} if {crossing} is closed"
  })
}

fn subject(context: RideContext) -> Text { "{context.rider.name}'s {context.direction.title}" }
