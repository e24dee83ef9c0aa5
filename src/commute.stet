// Makes all the strips for one rider: to work, home again, and the detours for both.
import ./harm { rider_is_warned, warns_in_time }
import ./network { Network }
import ./ride { Ride, is_planned }
import ./riders { Direction, Itinerary, Rider, is_asked_for }
import ./strip { Strip }
import ./strip_rules { describe, with_detours }

// There's a warning for each crossing that has no detour.
pub data Commute { strips: List<Strip>, warnings: List<Text> }

pub data Unrideable { message: Text }

// The strips describe the rider's ride to work, and then their ride home.
pub spec fn is_commute(network: Network, rider: Rider, strips: [Strip]) -> Bool {
  any to_work: Ride, to_home: Ride { describe_both(network, rider, to_work, to_home, strips) }
}

spec fn describe_both(
  network: Network,
  rider: Rider,
  to_work: Ride,
  to_home: Ride,
  strips: [Strip],
) -> Bool {
  letters_used = with_detours(to_work.passages).size
  is_ride_of(network, rider, :to_work, to_work)
    and is_ride_of(network, rider, :to_home, to_home)
    and letters_used < strips.size
    and describe(network, rider, :to_work, to_work, 0, none, strips[..letters_used + 1])
    and describe(network, rider, :to_home, to_home, letters_used, none, strips[letters_used + 1..])
}

spec fn is_ride_of(network: Network, rider: Rider, direction: Direction, planned: Ride) -> Bool {
  any itinerary: Itinerary {
    is_asked_for(rider, direction, itinerary) and is_planned(network, itinerary, planned)
  }
}

pub fn plan(network: Network, rider: Rider) -> Commute {
  claim if succeeds { is_commute(network, rider, result.strips) }

  // A letter names one detour, and no other strip of the rider's.
  claim if succeeds {
    every i, later in result.strips {
      every earlier in result.strips[..i] { earlier.label != later.label }
    }
  }

  claim if succeeds {
    every usual in result.strips {
      if usual.label == "work" or usual.label == "home" {
        warns_in_time(network, usual, result.strips)
      }
    }
  }

  to_work = plan_ride(network, rider, :to_work)
  to_home = plan_ride(network, rider, :to_home)
  there = strip.for_ride(network, rider, :to_work, to_work, 0)
  back = strip.for_ride(network, rider, :to_home, to_home, there.size - 1)

  // These are the two rides that is_commute asks for.
  prove describe_both(network, rider, to_work, to_home, there + back)
  proof rider_is_warned(
    network,
    rider,
    :to_work,
    rider.itinerary(:to_work),
    to_work,
    0,
    none,
    there,
    there + back,
  )
  proof rider_is_warned(
    network,
    rider,
    :to_home,
    rider.itinerary(:to_home),
    to_home,
    there.size - 1,
    none,
    back,
    there + back,
  )

  Commute {
    strips: there + back,
    warnings: warnings(network, rider, :to_work, to_work)
      + warnings(network, rider, :to_home, to_home),
  }
}

fn plan_ride(network: Network, rider: Rider, direction: Direction) -> Ride {
  claim if succeeds { is_ride_of(network, rider, direction, result) }

  ride.plan(network, rider.itinerary(direction)) catch gap {
    from = network.junctions[gap.from]
    to = network.junctions[gap.to]
    fail Unrideable { message: "{subject(rider, direction)} has no way from {from} to {to}" }
  }
}

fn warnings(network: Network, rider: Rider, direction: Direction, planned: Ride) -> List<Text> {
  planned.passages.filter(passage => passage.detour is none).map(passage => {
    crossing = network.crossings[passage.crossing]
    near_side = network.junctions[planned.route[passage.far_side - 1].junction]
    "{subject(rider, direction)} has no detour from {near_side} if {crossing} is closed"
  })
}

fn subject(rider: Rider, direction: Direction) -> Text { "{rider.name}'s {direction.title}" }
