// What's known to be closed on the day that the strips are for, and what that leaves of the map.
import unicode
import ./names { tidy }
import ./network { CrossingId, Group, Network }

// `names` are spelled as the map defines them. `open` is the map without the closed links. It keeps
// every junction and crossing, so their ids mean the same on both maps.
pub data Closures { names: List<Text>, open: Network }

pub data UnknownName { name: Text }

// The map has lost the links of each crossing that's named, and nothing else.
pub spec fn apply_to(network: Network, closures: Closures) -> Bool {
  closures.open.junctions == network.junctions
    and closures.open.crossings == network.crossings
    and closures.open.links == network.links.filter(link => {
      not (link.crossing is some(id) and is_closed(network, closures.names, id))
    })
}

pub spec fn is_closed(network: Network, names: [Text], id: CrossingId) -> Bool {
  any name in names { covers(network, name, id) }
}

// The name is the crossing's own, or that of a group that it's in.
spec fn covers(network: Network, name: Text, id: CrossingId) -> Bool {
  (network.crossings.get(id) is some(crossing) and crossing.name == name)
    or any group in network.groups { group.name == name and group.members.has(id) }
}

spec fn is_on_map(network: Network, name: Text) -> Bool {
  (any crossing in network.crossings { crossing.name == name })
    or any group in network.groups { group.name == name }
}

// Closes each crossing or group that's named. No names means an ordinary day.
pub fn of(network: Network, names: [Text]) -> Closures? {
  claim if succeeds { (result is none) == names.is_empty() }
  claim if succeeds and result is some(closures) { apply_to(network, closures) }

  claim if succeeds and result is some(closures) {
    every each in closures.names { is_on_map(network, each) }
  }

  // It has each name that was given, and no other.
  claim if succeeds and result is some(closures) {
    (every name in names {
      any each in closures.names { unicode.name_key(each) == unicode.name_key(tidy(name)) }
    })
      and every each in closures.names {
        any name in names { unicode.name_key(each) == unicode.name_key(tidy(name)) }
      }
  }

  if names.is_empty() { return none }

  var spelled = List<Text>(), closed = Set<CrossingId>()
  for done, name in names {
    invariant every id: CrossingId { closed.has(id) == is_closed(network, spelled, id) }
    invariant every given in names[..done] {
      any each in spelled { unicode.name_key(each) == unicode.name_key(tidy(given)) }
    }

    invariant every each in spelled {
      any given in names[..done] { unicode.name_key(each) == unicode.name_key(tidy(given)) }
    }

    group = look_up(network, tidy(name)) else fail UnknownName { name }
    spelled.push_unique(group.name)
    closed.extend(group.members)
  }

  Closures { names: spelled, open: network.without(closed) }
}

// A crossing counts as a group of one.
fn look_up(network: Network, name: Str) -> Group? {
  claim if result is some(found) {
    unicode.name_key(found.name) == unicode.name_key(name)
      and is_on_map(network, found.name)
      and every id: CrossingId { found.members.has(id) == covers(network, found.name, id) }
  }

  id = network.find_crossing(name) else return network.find_group(name)
  Group { name: network.crossings[id].name, members: [id] }
}
