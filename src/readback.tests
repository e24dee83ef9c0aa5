// Reads back what's drawn, as text and as a page, at any size and with awkward names. What it
// should say is worked out from the road itself, without any of the program's code.
import unicode
import ./closures
import ./commute
import ./helpers { captions_in, map_of }
import ./html_strips
import ./layout { Format }
import ./map_file
import ./network { Length }
import ./riders
import ./strip { Strip }
import ./text_strips

// With so few numbers, a road has some that are shared and some that aren't.
table Sign | number: Int {
  seven    | 7
  nine     | 9
  twelve   | 12
  forty    | 40
  long     | 345
  longest  | 9_223_372_036_854_775_807
}

table Part | text: Str {
  space    | " "
  short    | "Den"
  long     | "Gasselternijveenschemond"
  accented | "Su\u{301}dwest-Fryslân"
  wide     | "北京市"
  initials | "\u{1100}\u{1100}\u{1100}\u{1100}\u{1100}"
  unit     | " m "
  markup   | "<b&b>"
}

type Name = List<Part> where it.size <= 8

// A junction on a road that has no forks. `meters` and `has_ferry` are for the link to the next.
data Spot { sign: Sign, name: Name, meters: Length, has_ferry: Bool = false, is_stop: Bool = false }

type Road = List<Spot> where 1 <= it.size <= 8

// Two names may differ only at their very ends.
fn place(road: Road, at: Int) -> Text { "{road[at].name.map(part => part.text).join("")}x{at}" }

// The map and the riders file. Ann makes any `first_stops` before those on the road.
fn files_for(road: Road, first_stops: Str = "") -> (Text, Text) {
  names = List.filled_by(road.size, at => "{road[at].sign.number} {place(road, at)}")
  var map = "", rider = "rider Ann\nhome {names[0]}\nwork {names[road.size - 1]}\n{first_stops}"
  for at, spot in road {
    map.add("junction {names[at]}\n")
    if spot.is_stop { rider.add("stop {names[at]}\n") }
    if at + 1 == road.size { break }

    ferry = if spot.has_ferry { ", ferry {place(road, at)}" } else { "" }
    map.add("link {names[at]} <-> {names[at + 1]}: {spot.meters} m{ferry}\n")
  }

  (map, rider)
}

fn strips_for(road: Road) -> List<Strip> {
  (map, rider) = files_for(road)
  network = map_file.read(map)
  commute.plan(network, riders.read(rider, network)[0]).strips
}

fn wording(road: Road) -> Text {
  there = List.filled_by(road.size, at => Int(at))
  total = road[..road.size - 1].sum(spot => Int(spot.meters))
  """
    Ann: ride to work, {total} m {ride_wording(road, there)} Arrive at work
    Ann: ride home, {total} m {ride_wording(road, there.reversed())} Arrive home
    """.words()
    .list()
    .join("")
}

fn ride_wording(road: Road, order: [Int]) -> Text {
  var text = "", meters = 0
  for step, at in order {
    spot = road[at]
    text.add("({spot.sign.number}) {meters} m ")
    is_shared = road.count(other => other.sign == spot.sign) > 1
    if is_shared or spot.is_stop or step == 0 or step == order.size - 1 {
      text.add(place(road, at))
    }

    if spot.is_stop { text.add("* Stop here") }

    link = min(at, order.get(step + 1) else break)
    if road[link].has_ferry {
      text.add("! No detour if {place(road, link)} is closed ~ ferry {place(road, link)}")
    }

    text.add("+{road[link].meters} m")
    meters += road[link].meters
  }

  text
}

// In millimeters: a character of a 3 mm typewriter font, a line, and the blank border of a panel.
const character = 1.806
const line_height = 4
const border = 2

// Returns the words, without spaces or captions, and checks that each line is inside its panel.
fn read_text(text: Str, format: Format) -> Text {
  frame = text.lines()[0].size
  expect F64(frame - 4) * character <= F64(format.width - 2 * border)

  var words = "", lines_used = 0
  for line in text.lines() {
    if line.is_empty() { continue }
    expect unicode.display_width(line) == frame
    inside = line.strip_prefix("| ")?.strip_suffix(" |") else {
      lines_used = 0
      continue
    }

    lines_used += 1
    expect lines_used * line_height <= format.panel_length - 2 * border
    if lines_used > 1 { words.add(inside.trim_prefix(" : ").replace(" ", "")) }
  }

  words
}

fn between(text: Str, before: Str, after: Str) -> Str {
  (text.cut_text(before).1 else panic("there's no {before} in {text}")).cut_text(after).0
}

fn content(element: Str) -> Text {
  between(element, ">", "<").replace("&lt;", "<").replace("&gt;", ">").replace("&amp;", "&")
}

fn attribute(element: Str, name: Str) -> F64 {
  between(element, " {name}='", "'").to_float() else panic("{name} isn't a number")
}

// The same for a page, where a distance also has to be clear of the ring around its number.
fn read_page(page: Str, format: Format) -> Text {
  var words = "", number = "", ring_end = 0.0
  for piece in page.replace("\"", "'").split_text("<g ").list()[1..] {
    var panel_top = -F64(format.panel_length), last_baseline = 0.0
    for element in piece.cut_text("</g>").0.split('<') {
      if element.starts_with("rect class='sign'") {
        ring_end = attribute(element, "x") + attribute(element, "width")
      }

      if not element.starts_with("text") { continue }
      class = between(element, "class='", "'")
      if class == "caption" { continue }  // This is on a tab.
      if class == "caption right" { panel_top += F64(format.panel_length) }

      text = content(element)
      if class == "number middle" {
        number = text
        continue
      }

      length = F64(unicode.display_width(text)) * character
      left = attribute(element, "x") - if class.ends_with("right") { length } else { 0.0 }
      baseline = attribute(element, "y")
      expect F64(border) <= left and left + length <= F64(format.width - border)
      expect panel_top + F64(border) < baseline < panel_top + F64(format.panel_length - border)
      expect baseline >= last_baseline + F64(line_height)
      last_baseline = baseline

      if class == "leg right" or class == "distance right" { expect ring_end < left }
      if class == "distance right" { words.add("({number})") }
      if class != "caption right" { words.add(text.replace(" ", "")) }
    }
  }

  words
}

fn check(road: Road, format: Format) {
  strips = strips_for(road)
  expect read_text(text_strips.draw(strips, format), format) == wording(road)
  expect read_page(html_strips.draw(strips, format), format) == wording(road)
}

test "the text and the page say all of a ride, inside their panels" (road: Road, format: Format) {
  set_time_limit(120s)
  check(road, format)
}

test "long names, long numbers and long distances fit at the extreme sizes" {
  road: Road = [
    Spot { sign: :twelve, name: [:long, :long, :space, :short], meters: 1, has_ferry: true },
    Spot { sign: :forty, name: [:short], meters: 99_999_999 },
    Spot { sign: :seven, name: [:markup, :unit, :accented], meters: 4_294_967_295, is_stop: true },
    Spot { sign: :longest, name: [:initials, :initials, :wide], meters: 5, has_ferry: true },
    Spot { sign: :twelve, name: List.filled(8, Part.long), meters: 1200 },
    Spot { sign: :long, name: [], meters: 1 },
  ]
  check(road, Format { width: each(32, 33, 34, 36, 190), panel_length: each(40, 43, 80, 240) })
}

// A group closes the ferry to a stop on an island, and with `has_all` every other ferry too.
fn check_closed(road: Road, group: Name, has_all: Bool, format: Format) {
  name = "{group.map(part => part.text).join("")}y"
  var (map, rider) = files_for(road, "stop 1\n"), is_cut = false
  map.add("junction 1 Eiland\nlink 1 <-> {road[0].sign.number} {place(road, 0)}: 5 m, ferry Pont\n")
  map.add("group {name}: Pont")
  for at, spot in road[..road.size - 1] {
    if has_all and spot.has_ferry {
      map.add(", {place(road, at)}")
      is_cut = true
    }
  }

  there = List.filled_by(road.size, at => Int(at))
  total = road[..road.size - 1].sum(spot => Int(spot.meters))
  heading = "{total} m ! Closed: {name} ! Skips the stop at 1 Eiland"
  expected = if is_cut {
    "Ann: no ride to work ! Closed: {name} Ann: no ride home ! Closed: {name}"
  } else {
    "Ann: ride to work, {heading} {ride_wording(road, there)} Arrive at work 10 m less than usual"
      + "Ann: ride home, {heading} {ride_wording(road, there.reversed())} Arrive home 10 m less than usual"
  }

  network = map_file.read(map)
  strips =
    commute.plan(network, riders.read(rider, network)[0], closures.of(network, [name])).strips
  expect read_text(text_strips.draw(strips, format), format) == expected.replace(" ", "")
  expect read_page(html_strips.draw(strips, format), format) == expected.replace(" ", "")
}

test "with closures, the text and the page say all of a ride, or that there's none" (
  road: Road,
  group: Name,
  has_all: Bool,
  format: Format,
) {
  set_time_limit(120s)
  check_closed(road, group, has_all, format)
}

test "what's closed can be longer than a panel, with a ride or without" {
  spot = Spot { sign: :twelve, name: [:short], meters: 1200, has_ferry: true }
  format = Format { width: 32, panel_length: 40 }
  check_closed([spot, spot], List.filled(8, Part.long), each(false, true), format)
}

// A rider who's listed after `others` that aren't chosen, and rides to and fro `laps` times.
data Member { name: Name, short: Alias? = none, others: Others, laps: Laps }

// Short names are often the same as each other, or as some member's full name.
type Alias = jan | spelled(Name) | full_name_of(u8)

type Others = Int where 0 <= it <= 1000
type Laps = Int where 0 <= it <= 12
type Group = List<Member> where it.size <= 4

fn spell(name: Name, ending: Str) -> Text {
  "{name.map(part => part.text).join("")}{ending}".words().list().join(" ")
}

// Two names may differ only at their very ends.
fn full_name(group: Group, at: Int) -> Text { spell(group[at].name, "x{at}") }

fn goes_by(group: Group, at: Int) -> Text {
  match group[at].short {
    none => full_name(group, at)
    some(:jan) => "Jan"
    some(:spelled(name)) => spell(name, "y")
    some(:full_name_of(other)) => full_name(group, Int(other) % group.size)
  }
}

// Each member's everyday strips, and then their set for a closure.
fn strips_of(group: Group) -> List<List<Strip>> {
  var file = "", numbers = List<Int>(), listed = 0
  for at, member in group {
    for other in 0..member.others { file.add("rider R{listed + other}\nhome 1\nwork 1\n") }
    listed += member.others + 1
    numbers.push(listed)

    stops = "stop 2\nstop 1\n".repeat(member.laps)
    file.add("rider {full_name(group, at)}\nhome 1\n{stops}work 3\n")
    if member.short is not none { file.add("short {goes_by(group, at)}\n") }
  }

  network = map_of([
    "1 <-> 2: 5 m",
    "2 <-> 3: 5 m, ferry Pont",
    "2 <-> 3: 9 m",
    "3 <-> 4: 5 m, bridge Brug",
  ])
  days = [none, closures.of(network, ["Brug"])]
  everyone = riders.read(file, network)
  numbers.map(
    number => days.flat_map(day => commute.plan(network, everyone[number - 1], day).strips)
  )
}

// The everyday strips and a set for a closure are checked together.
fn check_captions(group: Group, format: Format) {
  names = List.filled_by(group.size, at => goes_by(group, at))
  var seen = Set<Text>(), number = 0
  for index, strips in strips_of(group) {
    name = names[index]
    number += group[index].others + 1
    is_shared = group[index].short is not none and names.count(other => other == name) > 1
    for strip in strips {
      captions = captions_in(text_strips.draw([strip], format))
      on_page = html_strips.draw([strip], format).split_text("<text class='caption right'").list()
      expect on_page[1..].map(element => content(element)) == captions

      longest = "{name} {strip.label} {captions.size}/{captions.size}"
      is_numbered = is_shared or unicode.display_width(longest) > format.columns()
      start = if is_numbered { "#{number} " } else { "{name} " }
      expect captions.all(caption => caption.starts_with(start))

      for at, caption in captions {
        expect seen.add(caption)
        expect unicode.display_width(caption) <= format.columns()
        expect caption.trim_suffix("/{captions.size}").ends_with(" {strip.label} {at + 1}")
      }
    }
  }
}

test "a caption fits, says whose panel it is and which, and is like no other" (
  group: Group,
  format: Format,
) {
  set_time_limit(120s)
  check_captions(group, format)
}

test "captions tell thousands of riders apart on the smallest strips" {
  name: Name = each([], [Part.short], [Part.long], [Part.wide, Part.wide], [Part.accented])
  group: Group = [0, 8, 88, 1000].map(others => Member { name, others, laps: 12 })
  check_captions(group, Format { width: each(32, 34, 36), panel_length: 40 })
}

// The lines of the text and of the page, apart from the panels' captions.
fn all_but_captions(group: Group, format: Format) -> List<Text> {
  strips = strips_of(group).flatten()
  var kept = List<Text>(), is_in_panel = false
  for line in text_strips.draw(strips, format).lines() {
    if is_in_panel or not line.starts_with("|") { kept.push(line) }
    is_in_panel = line.starts_with("|")
  }

  for line in html_strips.draw(strips, format).lines() {
    if not line.starts_with("<text class='caption right'") { kept.push(line) }
  }

  kept
}

test "short names change nothing but the captions" (group: Group, format: Format) {
  set_time_limit(120s)
  without: Group = group.map(member => Member { ..member, short: none })
  expect all_but_captions(group, format) == all_but_captions(without, format)
}
