// The group's map: its junctions, the links between them, and the unreliable crossings.
import unicode
import ./names { key_of, letters_of }

// Positions in a Network's lists. A JunctionId isn't the number on the sign, which can be shared.
pub type JunctionId = Size
pub type LinkId = Size
pub type CrossingId = Size

// Routing relies on every link having some length.
pub type Length = u32 where it >= 1

// `key` is the place name in the form in which names are compared.
pub data Junction { number: Int, place: Text, key: Text }

pub data Link {
  from: JunctionId,
  to: JunctionId,
  meters: Length,
  is_one_way: Bool = false,
  crossing: CrossingId? = none,
}

pub type CrossingKind = ferry | bridge

// A crossing can carry several links, such as a bridge's two one-way lanes. They close together.
pub data Crossing { kind: CrossingKind, name: Text }

// Crossings that can close together, such as all the ferries at high water.
pub data Group { name: Text, members: List<CrossingId> }

// Which junctions have a number.
type Owner = only(JunctionId) | several

pub type Network {
  pub readonly junctions: List<Junction> = [],
  pub readonly links: List<Link> = [],
  pub readonly crossings: List<Crossing> = [],
  pub readonly groups: List<Group> = [],
  links_by_junction: List<List<LinkId>> = [],
  by_name: Map<(Int, Text), JunctionId> = Map(),
  by_number: Map<Int, Owner> = Map(),
  crossings_by_letters: Map<Text, CrossingId> = Map(),
  groups_by_letters: Map<Text, Size> = Map(),
}
  claim every id, junction in @junctions { @by_name.get((junction.number, junction.key)) == id }
  claim every name, id in @by_name {
    id < @junctions.size and @junctions[id].number == name.0 and @junctions[id].key == name.1
  }
  claim every id, junction in @junctions {
    @by_number.get(junction.number) is some(owner) and (owner == :several or owner == :only(id))
  }
  claim every number, owner in @by_number {
    if owner is :only(id) { id < @junctions.size and @junctions[id].number == number }
  }
  claim every junction in @junctions { junction.key == unicode.name_key(junction.place) }
  claim every id, crossing in @crossings {
    @crossings_by_letters.get(letters_of(crossing.name)) == id
  }
  claim every letters, id in @crossings_by_letters {
    id < @crossings.size and letters_of(@crossings[id].name) == letters
  }
  claim every at, group in @groups { @groups_by_letters.get(letters_of(group.name)) == at }
  claim every letters, at in @groups_by_letters {
    at < @groups.size and letters_of(@groups[at].name) == letters
  }
  claim every group in @groups { not @crossings_by_letters.has(letters_of(group.name)) }

pub type LookupError = unknown | ambiguous
pub type EditError = same_junction_twice | other_kind_of_crossing | too_like(CrossingId)
pub type NameClash = crossing(Crossing) | group(Group)

pub fn Network.new() -> Network { Network {} }

pub fn Network.add_junction(edit self, number: Int, place: Str) {
  key = key_of(place)
  if @by_name.has((number, key)) { fail EditError.same_junction_twice }

  id = @junctions.size
  @by_number[number] = if @by_number.has(number) { :several } else { :only(id) }
  @by_name[(number, key)] = id
  @junctions.push(Junction { number, place, key })
  @links_by_junction.push([])
}

// Returns the crossing with this name, which is added if it's new. A new name can't have the same
// letters and digits as another, since it may be a second spelling of that one.
pub fn Network.add_crossing(edit self, kind: CrossingKind, name: Str) -> CrossingId {
  require @groups.is_empty()  // A group's name has to be compared with every crossing's.
  claim if succeeds {
    result < @crossings.size
      and @crossings[result].kind == kind
      and unicode.name_key(@crossings[result].name) == unicode.name_key(name)
  }

  claim (old @crossings).is_prefix_of(@crossings)
  claim if fails EditError.too_like(other) {
    other < (old @crossings).size
      and letters_of(@crossings[other].name) == letters_of(name)
      and unicode.name_key(@crossings[other].name) != unicode.name_key(name)
  }

  id = @crossings_by_letters.get_or_insert(letters_of(name), @crossings.size)
  if id == @crossings.size { @crossings.push(Crossing { kind, name }) }
  if key_of(@crossings[id].name) != key_of(name) { fail EditError.too_like(id) }
  if @crossings[id].kind != kind { fail EditError.other_kind_of_crossing }
  id
}

// A group's name can't have the same letters and digits as a crossing's or another group's.
pub fn Network.add_group(edit self, group: Group) {
  claim if succeeds { @groups == old @groups + [group] }

  letters = letters_of(group.name)
  if @crossings_by_letters.get(letters) is some(id) { fail NameClash.crossing(@crossings[id]) }
  if @groups_by_letters.get(letters) is some(at) { fail NameClash.group(@groups[at]) }

  @groups_by_letters[letters] = @groups.size
  @groups.push(group)
}

pub fn Network.find_crossing(self, name: Str) -> CrossingId? {
  claim if result is some(id) {
    id < @crossings.size and unicode.name_key(@crossings[id].name) == unicode.name_key(name)
  }

  id = try @crossings_by_letters.get(letters_of(name))
  if key_of(@crossings[id].name) == key_of(name) { id } else { none }
}

pub fn Network.find_group(self, name: Str) -> Group? {
  claim if result is some(found) {
    @groups.has(found) and unicode.name_key(found.name) == unicode.name_key(name)
  }

  group = @groups[try @groups_by_letters.get(letters_of(name))]
  if key_of(group.name) == key_of(name) { group } else { none }
}

pub fn Network.add_link(edit self, link: Link) {
  @links_by_junction[link.from].push(@links.size)
  @links_by_junction[link.to].push(@links.size)
  @links.push(link)
}

// The map as though these crossings' links weren't on it. The other links keep their order, which
// settles ties between routes.
pub fn Network.without(self, closed: Set<CrossingId>) -> Network {
  claim result.junctions == @junctions and result.crossings == @crossings
  claim result.links == @links.filter(link => not link.is_on(closed))

  var open = Network { ..self, links: [], links_by_junction: List.filled(@junctions.size, []) }
  for link in @links {
    if not link.is_on(closed) { open.add_link(link) }
  }

  open
}

// The links that start or end at a junction, in the order in which they were added.
pub fn Network.links_at(self, junction: JunctionId) -> [LinkId] { @links_by_junction[junction] }

// Finds the one junction that a number means, with or without a place name.
pub fn Network.find(self, number: Int, place: Str?) -> JunctionId {
  // It never picks one of several junctions that fit.
  claim if succeeds {
    result < @junctions.size
      and every id, junction in @junctions { fits(junction, number, place) == (id == result) }
  }

  claim if fails LookupError.unknown {
    every junction in @junctions { not fits(junction, number, place) }
  }

  if place is some(name) {
    return @by_name.get((number, key_of(name))) else fail LookupError.unknown
  }

  match @by_number.get(number) else fail LookupError.unknown {
    :only(id) => id
    :several => fail LookupError.ambiguous
  }
}

spec fn fits(junction: Junction, number: Int, place: Str?) -> Bool {
  junction.number == number and if place is some(name) { junction.key == unicode.name_key(name) }
}

// Whether another junction, anywhere on the map, has this one's number.
pub fn Network.shares_number(self, id: JunctionId) -> Bool {
  claim every other, junction in @junctions {
    if other != id and junction.number == @junctions[id].number { result }
  }

  @by_number.get(@junctions[id].number) == :several
}

// The number and the place name together always tell two junctions apart.
pub proof fn names_differ(network: Network, a: JunctionId, b: JunctionId) {
  require a < b < network.junctions.size
  claim network.junctions[a].number != network.junctions[b].number
    or network.junctions[a].key != network.junctions[b].key
  claim network.junctions[a].number != network.junctions[b].number
    or network.junctions[a].place != network.junctions[b].place
}

// A name on a strip means one crossing, so all the links that have it close together. No other
// crossing has that name under another spelling.
pub proof fn crossing_names_differ(network: Network, a: CrossingId, b: CrossingId) {
  require a < network.crossings.size, b < network.crossings.size, a != b
  claim network.crossings[a].name != network.crossings[b].name
  claim letters_of(network.crossings[a].name) != letters_of(network.crossings[b].name)
}

// A group's name means just that group, and no other group or crossing has it under any spelling.
pub proof fn group_name_is_its_own(network: Network, at: Size) {
  require at < network.groups.size
  claim every other, group in network.groups {
    if other != at {
      group.name != network.groups[at].name
        and letters_of(group.name) != letters_of(network.groups[at].name)
    }
  }

  claim every crossing in network.crossings {
    crossing.name != network.groups[at].name
      and letters_of(crossing.name) != letters_of(network.groups[at].name)
  }
}

pub Junction is Shown {
  fn text(self) -> Text { "{@number} {@place}" }
}

pub Crossing is Shown {
  fn text(self) -> Text { "{@kind.name} {@name}" }
}

pub fn Link.other_end(self, end: JunctionId) -> JunctionId {
  if end == @from { @to } else { @from }
}

pub fn Link.can_be_ridden_from(self, end: JunctionId) -> Bool {
  end == @from or (end == @to and not @is_one_way)
}

pub fn Link.is_on(self, crossings: Set<CrossingId>) -> Bool {
  @crossing is some(id) and crossings.has(id)
}
