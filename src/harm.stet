// What mustn't happen to a rider who has only the strips to go by: coming to a closed ferry or
// bridge unwarned, taking its detour and ending up at that same crossing, or being sent over one
// that was known to be closed. Only claims use this.
import ./day { Day, is_closed }
import ./network { CrossingId, Network, crossing_names_differ }
import ./ride { Ride, is_planned }
import ./riders { Itinerary }
import ./route { Visit, avoids }
import ./strip { Entry, RideContext, Strip }
import ./strip_rules { alert_position, describe, full_name, letter_of, shows, with_detours }

// Every crossing that's marked on `usual` has an alert at an earlier junction.
pub spec fn warns_in_time(network: Network, usual: Strip, strips: [Strip]) -> Bool {
  every at, entry in usual.entries {
    if entry.crossing is some(mark) {
      any earlier in 0..at { warns_of(network, usual.entries[earlier], mark, strips) }
    }
  }
}

// An alert here says that the crossing has no detour, or gives the letter of a way around it.
spec fn warns_of(network: Network, here: Entry, mark: [u8], strips: [Strip]) -> Bool {
  any id, crossing in network.crossings {
    full_name(network, id) == mark and any text in here.alerts {
      text == "No detour if {crossing.name} is closed" or any other in strips {
        text == "{crossing.name} closed? Take detour {other.label}"
          and leads_around(other, here, mark)
      }
    }
  }
}

// The strip starts at this junction and this distance, and never has the mark.
spec fn leads_around(detour: Strip, here: Entry, mark: [u8]) -> Bool {
  first = detour.entries.first() else return false
  first.number == here.number and first.meters == here.meters and lacks(detour.entries, mark)
}

spec fn lacks(entries: [Entry], mark: [u8]) -> Bool {
  every entry in entries {
    if entry.crossing is some(other) { other != mark }
  }
}

// No strip has the mark of a crossing that's closed that day, by itself or in a group.
pub spec fn keep_off(day: Day, strips: [Strip]) -> Bool {
  every id in 0..day.everyday.crossings.size {
    if is_closed(day.everyday, day.closed, id) {
      every strip in strips { lacks(strip.entries, full_name(day.everyday, id)) }
    }
  }
}

// `own` are the strips of one ride.
pub proof fn rider_is_warned(
  context: RideContext,
  planned: Ride,
  everyday_meters: Int,
  own: [Strip],
) {
  require any itinerary: Itinerary { is_planned(context.day.open, itinerary, planned) }
  require describe(context, planned, everyday_meters, own)
  claim warns_in_time(context.day.open, own[0], own)

  spec network = context.day.open
  prove every i, passage in planned.passages {
    warns_of(
      network,
      own[0].entries[alert_position(passage)],
      full_name(network, passage.crossing),
      own,
    )
  } by {
    if passage.detour is some(around) {
      // The detour's strip comes after one for each earlier detour.
      spec earlier = with_detours(planned.passages[..i]).size
      prove with_detours(planned.passages)
        == with_detours(planned.passages[..i]) + [passage] + with_detours(planned.passages[i + 1..])
      prove with_detours(planned.passages).get(earlier) == passage
      spec lettered = own[earlier + 1]
      prove lettered.label == letter_of(context, planned.passages, i)
      mark_is_absent(network, around.route, lettered.entries, passage.crossing)
      prove leads_around(
        lettered,
        own[0].entries[around.leaves_at],
        full_name(network, passage.crossing),
      )
    }
  }
}

// The other ride's strips take nothing away.
pub proof fn stays_warned(network: Network, usual: Strip, own: [Strip], all: [Strip]) {
  require warns_in_time(network, usual, own)
  require every each in own { all.has(each) }
  claim warns_in_time(network, usual, all)
}

pub proof fn rider_is_kept_off(
  context: RideContext,
  planned: Ride,
  everyday_meters: Int,
  own: [Strip],
) {
  require describe(context, planned, everyday_meters, own)
  claim keep_off(context.day, own)

  spec day = context.day
  prove every id in 0..day.everyday.crossings.size {
    if is_closed(day.everyday, day.closed, id) {
      every strip in own { lacks(strip.entries, full_name(day.everyday, id)) }
    }
  } by {
    mark_is_absent(day.open, planned.route, own[0].entries, id)
    prove every i, passage in with_detours(planned.passages) {
      lacks(own[i + 1].entries, full_name(day.open, id))
    } by {
      if passage.detour is some(around) {
        mark_is_absent(day.open, around.route, own[i + 1].entries, id)
      }
    }
  }
}

proof fn mark_is_absent(network: Network, route: [Visit], entries: [Entry], closed: CrossingId) {
  require shows(network, route, entries), avoids(network, route, closed)
  require closed < network.crossings.size
  claim lacks(entries, full_name(network, closed))

  // Any mark that's left is another crossing's, and that has another name.
  prove every other in 0..network.crossings.size {
    if other != closed { full_name(network, other) != full_name(network, closed) }
  } by {
    crossing_names_differ(network, other, closed)  // This is why its name is another.
  }
}
