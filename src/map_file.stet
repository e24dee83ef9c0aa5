// Reads the group's map, whose lines look like these:
//
//     junction 12 Zaandam
//     link 12 Zaandam <-> 34: 1200 m
//     link 34 -> 35: 300 m, ferry Hempont
//     group High water: Hempont, IJveer
import ./network { CrossingId, CrossingKind, Group, Length, Link, Network }
import ./spelling
import ./statements { Statement }

pub fn read(text: Str) -> Network {
  var network = Network.new(), links = List<Statement>(), groups = List<Statement>()
  for statement in statements.read(text) {
    match statement.keyword {
      "junction" => add_junction(edit network, statement)
      "link" => links.push(statement)
      "group" => groups.push(statement)
      else => fail statement.mistake("expected {keywords}, but found '{statement.keyword}'")
    }
  }

  // Links wait for all the junctions, since one further down can make a bare number ambiguous.
  for statement in links { add_link(edit network, statement) }

  // Groups wait for the links, which name the crossings.
  for statement in groups { add_group(edit network, statement) }

  network
}

const keywords = "'junction', 'link' or 'group'"

// A link's line has ':' and "->", and a group's has ':'. So this catches one that has run into the
// name before it.
fn refuse_signs_of_a_line(statement: Statement, subject: Str, name: Str, advice: Str = "") {
  if name.has(':') or name.contains("->") {
    fail statement.mistake("{subject} can't contain ':' or '->'{advice}")
  }
}

fn add_junction(edit network: Network, statement: Statement) {
  (number, some(place)) = statement.split_junction(statement.rest)
    else fail statement.mistake("a junction needs a place name, as in 'junction 12 Zaandam'")
  refuse_signs_of_a_line(statement, "a place name", place)
  network.add_junction(number, place) catch _ {
    fail statement.mistake("junction {number} {place} is already on the map")
  }
}

fn add_link(edit network: Network, statement: Statement) {
  malformed = statement.mistake("expected a link such as '12 <-> 34: 1200 m' or '12 -> 34: 1200 m'")
  (ends, some(details)) = statement.rest.cut(':') else fail malformed
  is_one_way = not ends.contains("<->")
  (first, some(second)) = ends.cut_text(if is_one_way { "->" } else { "<->" }) else fail malformed
  from = statement.find_junction(network, first)
  to = statement.find_junction(network, second)
  if from == to {
    fail statement.mistake("a link has to join two different junctions")
  }

  (distance, crossing_text) = details.cut(',')
  meters = parse_length(distance)
    else fail statement.mistake("expected whole meters from 1 to {u32.max_value()}, as in '1200 m'")
  crossing = crossing_text.map(text => add_crossing(edit network, statement, text))
  network.add_link(Link { from, to, meters, is_one_way, crossing })
}

// The unit is required, so that "1,200 m" isn't taken for one meter.
fn parse_length(text: Str) -> Length? {
  digits = try text.trim().strip_suffix("m")
  Length.of(try digits.trim().parse_digits(10))
}

fn add_crossing(edit network: Network, statement: Statement, text: Str) -> CrossingId {
  malformed = statement.mistake("expected 'ferry NAME' or 'bridge NAME' after the comma")
  (word, some(name)) = text.trim().cut(' ') else fail malformed
  kind = CrossingKind.from_name(word) else fail malformed
  check_crossing_name(statement, name)
  network.add_crossing(kind, name) catch e {
    :too_like(other) = e else fail statement.mistake("{name} can't be both a ferry and a bridge")
    advice = "spell them the same, or rename one if they're different crossings"
    fail statement.mistake("{word} {name} is too like {network.crossings[other]}, so {advice}")
  }
}

// With anything tacked on, a name would be another crossing's, and wouldn't close with this one.
//
// The order of these checks decides the message. Each fault often brings the later ones with it: a
// link that has run into the name may have a crossing, and a second crossing often follows a comma.
fn check_crossing_name(statement: Statement, name: Str) {
  advice = ", so rename it, or split the line if two have run together"
  refuse_signs_of_a_line(statement, "a crossing's name", name, advice)
  if names_another_crossing(name) {
    fail statement.mistake("a link can only have one crossing, so put a junction between them")
  }

  if name.has(',') {
    fail statement.mistake("a crossing's name can't contain a comma")
  }
}

// Whether the word "ferry" or "bridge" begins another crossing inside the name. It does if another
// word follows, or if it's an item of what reads as a list, such as "Pont + bridge ?".
fn names_another_crossing(name: Str) -> Bool {
  words = spelling.words(name)
  at = words.find_where(word => CrossingKind.from_name(word) is not none) else return false
  at < words.size - 1 or is_list_item(name, words[at])
}

const list_signs = ascii_set(" ,;/+&")

// Whether the name's last word has a list's sign after it, and one or nothing before it.
fn is_list_item(name: Str, last_word: Str) -> Bool {
  (before, after) = name.cut_last_text(last_word)
  next = after?.bytes.first() else return false
  list_signs.has(next) and (before.is_empty() or list_signs.has(before[before.size - 1]))
}

fn add_group(edit network: Network, statement: Statement) {
  malformed = statement.mistake("expected a group such as 'group High water: Hempont, IJveer'")
  (heading, some(listed)) = statement.rest.cut(':') else fail malformed
  name = heading.trim()
  if name.is_empty() { fail malformed }

  // The name ends at the first ':', so only "->" can be found here. Any other ':' is in a member.
  refuse_signs_of_a_line(statement, "a group's name", name)
  if listed.is_empty() {
    fail statement.mistake("group {name} needs at least one crossing")
  }

  var members = List<CrossingId>()
  for member in listed.split(',') {
    id = network.find_crossing(member.trim())
      else fail statement.mistake("the map has no crossing named '{member.trim()}'")
    members.push(id)
  }

  network.add_group(Group { name, members }) catch clash {
    other = match clash {
      :crossing(crossing) => "{crossing}"
      :group(group) => "group {group.name}"
    }

    fail statement.mistake("group {name} needs a name that's less like {other}")
  }
}
