// Finds the shortest ways to a goal, by searching backward from it.
import graph
import ./network { CrossingId, JunctionId, Link, LinkId, Network }

// A way can start at a barred junction, but can't lead to one.
pub data Obstacles { closed: CrossingId? = none, barred: Set<JunctionId> = Set() }

fn Obstacles.allow(self, link: Link, from: JunctionId) -> Bool {
  is_closed = link.crossing is not none and link.crossing == @closed
  link.can_be_ridden_from(from) and not is_closed and not @barred.has(link.other_end(from))
}

// How far the goal is from each junction that the search reached.
pub type Directions { pub readonly obstacles: Obstacles, paths: graph.ShortestPaths }

// The search ends once it has reached all the `origins`, so only their distances can be relied on.
pub fn toward(
  network: Network,
  goal: JunctionId,
  origins: [JunctionId],
  obstacles: Obstacles = Obstacles {},
) -> Directions {
  claim result.obstacles.closed == obstacles.closed

  var search = graph.Search.new(network.junctions.size), waiting = Set.of(origins)

  // allow(slow-guard): the list that's checked has one item.
  search.start([graph.Step { to: goal, cost: 0 }])
  while search.next() is some((at, _)) {
    _ = waiting.swap_remove(at)
    if waiting.is_empty() { break }

    for id in network.links_at(at) {
      link = network.links[id]
      before = link.other_end(at)
      if obstacles.allow(link, before) {
        _ = search.relax(graph.Step { to: before, cost: link.meters })
      }
    }
  }

  Directions { obstacles, paths: search.paths }
}

pub fn can_reach(
  network: Network,
  from: JunctionId,
  to: JunctionId,
  closed: CrossingId? = none,
) -> Bool {
  toward(network, to, [from], Obstacles { closed }).meters_from(from) is not none
}

// Returns none if the goal can't be reached from there.
pub fn Directions.meters_from(self, origin: JunctionId) -> Int? { @paths.cost(origin) }

// The link to take from a junction on the way to the goal. Of equally short ways, it takes the link
// that comes first on the map.
pub fn Directions.next_link(self, network: Network, at: JunctionId) -> LinkId {
  claim result < network.links.size and network.links[result].can_be_ridden_from(at)
  claim if @obstacles.closed is some(closed) { network.links[result].crossing != closed }

  for id in network.links_at(at) {
    link = network.links[id]
    remaining = @meters_from(link.other_end(at)) else continue
    if @obstacles.allow(link, at) and @meters_from(at) == remaining + link.meters { return id }
  }

  panic("the search reached this junction by one of its links")
}
