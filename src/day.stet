// The day that the strips are for: what's known to be closed, and what that leaves of the map.
import unicode
import ./names { tidy }
import ./network { CrossingId, Group, Network }

// `open` keeps every junction and crossing, so their ids mean the same on both maps. On an ordinary
// day nothing is closed, and the two share one map.
pub type Day {
  pub readonly closed: List<Text>,         // crossings and groups, spelled as the map defines them
  pub readonly everyday: Frozen<Network>,  // the whole map
  pub readonly open: Frozen<Network>,      // the map without the closed links
}
  claim is_left_of(@everyday, @closed, @open)
  claim if @closed.is_empty() { identical(@open, @everyday) }

pub data UnknownName { name: Text }

// The map has lost the links of each crossing that's named, and nothing else.
spec fn is_left_of(network: Network, closed: [Text], open: Network) -> Bool {
  open.junctions == network.junctions
    and open.crossings == network.crossings
    and open.links == network.links.filter(link => {
      not (link.crossing is some(id) and is_closed(network, closed, id))
    })
}

pub spec fn is_closed(network: Network, names: [Text], id: CrossingId) -> Bool {
  any name in names { covers(network, name, id) }
}

// The name is the crossing's own, or that of a group that it's in.
spec fn covers(network: Network, name: Text, id: CrossingId) -> Bool {
  (network.crossings.get(id) is some(crossing) and crossing.name == name)
    or any group in network.groups { group.name == name and group.members.has(id) }
}

spec fn is_on_map(network: Network, name: Text) -> Bool {
  (any crossing in network.crossings { crossing.name == name })
    or any group in network.groups { group.name == name }
}

// Closes each crossing or group that's named. No names means an ordinary day.
pub fn Day.new(take network: Network, names: [Text] = []) -> Day {
  claim if succeeds { identical(result.everyday.value, network) }
  claim if succeeds { result.closed.is_empty() == names.is_empty() }
  claim if succeeds {
    every each in result.closed { is_on_map(network, each) }
  }

  // It has each name that was given, and no other.
  claim if succeeds {
    (every name in names {
      any each in result.closed { unicode.name_key(each) == unicode.name_key(tidy(name)) }
    })
      and every each in result.closed {
        any name in names { unicode.name_key(each) == unicode.name_key(tidy(name)) }
      }
  }

  everyday = Frozen.of(network)
  if names.is_empty() { return Day { closed: [], everyday, open: everyday } }

  var spelled = List<Text>(), closed = Set<CrossingId>()
  for done, name in names {
    invariant every id: CrossingId { closed.has(id) == is_closed(everyday, spelled, id) }
    invariant every given in names[..done] {
      any each in spelled { unicode.name_key(each) == unicode.name_key(tidy(given)) }
    }

    invariant every each in spelled {
      any given in names[..done] { unicode.name_key(each) == unicode.name_key(tidy(given)) }
    }

    group = look_up(everyday, tidy(name)) else fail UnknownName { name }
    spelled.push_unique(group.name)
    closed.extend(group.members)
  }

  open = Frozen.of(everyday.without(closed))
  Day { closed: spelled, everyday, open }
}

pub fn Day.is_ordinary(self) -> Bool { @closed.is_empty() }

// A crossing counts as a group of one.
fn look_up(network: Network, name: Str) -> Group? {
  claim if result is some(found) {
    unicode.name_key(found.name) == unicode.name_key(name)
      and is_on_map(network, found.name)
      and every id: CrossingId { found.members.has(id) == covers(network, found.name, id) }
  }

  id = network.find_crossing(name) else return network.find_group(name)
  Group { name: network.crossings[id].name, members: [id] }
}
