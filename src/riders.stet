// A rider, and where each of their two rides has to go.
import ./names { key_of, tidy }
import ./network { JunctionId }

pub table Direction | destination: Str | title: Str     | arrival: Str {
  to_work           | "work"           | "ride to work" | "at work"
  to_home           | "home"           | "ride home"    | "home"
}

pub data Stop { junction: JunctionId, only: Direction? = none }

// `number` is the rider's position in the file, from 1. The stops are in order from home to work,
// even those that are only for the ride home.
pub data Rider {
  name: Text,
  short_name: Text? = none,
  shares_short_name: Bool = false,  // another rider in the file goes by it too
  number: Int,
  home: JunctionId,
  work: JunctionId,
  stops: List<Stop> = [],
}

pub fn Rider.is_named(self, name: Str) -> Bool { key_of(@name) == key_of(tidy(name)) }

pub fn Rider.caption_name(self) -> Str { @short_name else @name }

// Where one of a rider's two rides has to go, with its stops in the order that they're visited.
pub data Itinerary { start: JunctionId, stops: List<JunctionId>, end: JunctionId }

// The ride home has the ends the other way round, and takes its own stops last first.
pub spec fn is_asked_for(rider: Rider, direction: Direction, itinerary: Itinerary) -> Bool {
  match direction {
    :to_work => itinerary.start == rider.home
      and itinerary.stops == stops_not_for(rider, :to_home)
      and itinerary.end == rider.work
    :to_home => itinerary.start == rider.work
      and itinerary.stops == stops_not_for(rider, :to_work).reversed()
      and itinerary.end == rider.home
  }
}

spec fn stops_not_for(rider: Rider, other: Direction) -> [JunctionId] {
  rider.stops.filter(stop => stop.only != other).map(stop => stop.junction)
}

pub fn Rider.itinerary(self, direction: Direction) -> Itinerary {
  claim is_asked_for(self, direction, result)

  stops = @stops.filter(stop => (stop.only else direction) == direction).map(stop => stop.junction)
  match direction {
    :to_work => Itinerary { start: @home, stops, end: @work }
    :to_home => Itinerary { start: @work, stops: stops.reversed(), end: @home }
  }
}
