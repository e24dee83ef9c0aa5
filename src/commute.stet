// Makes all the strips for one rider: to work, home again, and the detours for both.
import ./network { Network }
import ./ride
import ./riders { Direction, Rider }
import ./strip { Strip }

// There's a warning for each crossing that has no detour.
pub data Commute { strips: List<Strip>, warnings: List<Text> }

pub data Unrideable { message: Text }

pub fn plan(network: Network, rider: Rider) -> Commute {
  var strips = List<Strip>(), warnings = List<Text>(), letters_used: Size = 0
  for direction in Direction.all {
    subject = "{rider.name}'s {direction.title}"
    planned = ride.plan(network, rider.itinerary(direction)) catch gap {
      from = network.junctions[gap.from]
      to = network.junctions[gap.to]
      fail Unrideable { message: "{subject} has no way from {from} to {to}" }
    }

    strips.append(strip.for_ride(network, rider.name, direction, planned, letters_used))
    for passage in planned.passages {
      if passage.detour is none {
        warnings.push("{subject} has no detour if {network.crossings[passage.crossing]} is closed")
      } else {
        letters_used += 1
      }
    }
  }

  Commute { strips, warnings }
}
