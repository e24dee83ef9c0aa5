// What's known to be closed on the day that the strips are for, and what that leaves of the map.
import unicode
import ./network { CrossingId, Group, Link, Network }

// `names` are spelled as the map defines them. `open` is the map without the closed links. It keeps
// every junction and crossing, so their ids mean the same on both maps.
pub data Closures { names: List<Text>, open: Network }

pub data UnknownName { name: Text }

// Closes each crossing or group that's named. No names means an ordinary day.
pub fn of(network: Network, names: [Text]) -> Closures? {
  if names.is_empty() { return none }

  var spelled = List<Text>(), closed = Set<CrossingId>()
  for name in names {
    group = look_up(network, unicode.words(name).join(" ")) else fail UnknownName { name }
    spelled.push_unique(group.name)
    closed.extend(group.members)
  }

  Closures { names: spelled, open: network.without(closed) }
}

// A crossing counts as a group of one.
fn look_up(network: Network, name: Str) -> Group? {
  id = network.find_crossing(name) else return network.find_group(name)
  Group { name: network.crossings[id].name, members: [id] }
}
