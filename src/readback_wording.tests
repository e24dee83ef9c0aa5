// Reads back what's drawn, as text and as a page, at any size and with awkward names. What it
// should say is worked out from the road itself, without any of the program's code.
import unicode
import ./commute
import ./day { Day }
import ./drawn { Name, Part, between, content, text_of }
import ./html_strips
import ./layout { Format }
import ./map_file
import ./network { Length }
import ./riders_file
import ./text_strips

// With so few numbers, a road has some that are shared and some that aren't.
table Sign | number: Int {
  seven    | 7
  nine     | 9
  twelve   | 12
  forty    | 40
  long     | 345
  longest  | 9_223_372_036_854_775_807
}

// A junction on a road that has no forks. `meters` and `has_ferry` are for the link to the next.
data Spot { sign: Sign, name: Name, meters: Length, has_ferry: Bool = false, is_stop: Bool = false }

type Road = List<Spot> where 1 <= it.size <= 8

// Two names may differ only at their very ends.
fn place(road: Road, at: Int) -> Text { "{text_of(road[at].name)}x{at}" }

// The map and the riders file. Ann makes any `first_stops` before those on the road.
fn files_for(road: Road, first_stops: Str = "") -> (Text, Text) {
  names = List.filled_by(road.size, at => "{road[at].sign.number} {place(road, at)}")
  var map = "", rider = "rider Ann\nhome {names[0]}\nwork {names[road.size - 1]}\n{first_stops}"
  for at, spot in road {
    map.add("junction {names[at]}\n")
    if spot.is_stop { rider.add("stop {names[at]}\n") }
    if at + 1 == road.size { break }

    ferry = if spot.has_ferry { ", ferry {place(road, at)}" } else { "" }
    map.add("link {names[at]} <-> {names[at + 1]}: {spot.meters} m{ferry}\n")
  }

  (map, rider)
}

// Both rides, each with these notes after its title and after its arrival.
fn wording(road: Road, heading: Str = "", ending: Str = "") -> Text {
  there = List.filled_by(road.size, at => Int(at))
  back = there.reversed()
  total = road[..road.size - 1].sum(spot => Int(spot.meters))
  "Ann: ride to work, {total} m {heading} {ride_wording(road, there)} Arrive at work {ending}"
    + "Ann: ride home, {total} m {heading} {ride_wording(road, back)} Arrive home {ending}"
}

fn ride_wording(road: Road, order: [Int]) -> Text {
  var text = "", meters = 0
  for step, at in order {
    spot = road[at]
    text.add("({spot.sign.number}) {meters} m ")
    is_shared = road.count(other => other.sign == spot.sign) > 1
    if is_shared or spot.is_stop or step == 0 or step == order.size - 1 {
      text.add(place(road, at))
    }

    if spot.is_stop { text.add("* Stop here") }

    link = min(at, order.get(step + 1) else break)
    if road[link].has_ferry {
      text.add("! No detour if {place(road, link)} is closed ~ ferry {place(road, link)}")
    }

    text.add("+{road[link].meters} m")
    meters += road[link].meters
  }

  text
}

// In millimeters: a character of a 3 mm typewriter font, a line, and the blank border of a panel.
const character = 1.806
const line_height = 4
const border = 2

// Returns the words, without spaces or captions, and checks that each line is inside its panel.
fn read_text(text: Str, format: Format) -> Text {
  frame = text.lines()[0].size
  expect F64(frame - 4) * character <= F64(format.width - 2 * border)

  var words = "", lines_used = 0
  for line in text.lines() {
    if line.is_empty() { continue }
    expect unicode.display_width(line) == frame
    inside = line.strip_prefix("| ")?.strip_suffix(" |") else {
      lines_used = 0
      continue
    }

    lines_used += 1
    expect lines_used * line_height <= format.panel_length - 2 * border
    if lines_used > 1 { words.add(inside.trim_prefix(" : ").replace(" ", "")) }
  }

  words
}

fn attribute(element: Str, name: Str) -> F64 {
  between(element, " {name}='", "'").to_float() else panic("{name} isn't a number")
}

// The same for a page, where a distance also has to be clear of the ring around its number.
fn read_page(page: Str, format: Format) -> Text {
  var words = "", number = "", ring_end = 0.0
  for piece in page.replace("\"", "'").split_text("<g ").list()[1..] {
    var panel_top = -F64(format.panel_length), last_baseline = 0.0
    for element in piece.cut_text("</g>").0.split('<') {
      if element.starts_with("rect class='sign'") {
        ring_end = attribute(element, "x") + attribute(element, "width")
      }

      if not element.starts_with("text") { continue }
      class = between(element, "class='", "'")
      if class == "caption" { continue }  // This is on a tab.
      if class == "caption right" { panel_top += F64(format.panel_length) }

      text = content(element)
      if class == "number middle" {
        number = text
        continue
      }

      length = F64(unicode.display_width(text)) * character
      left = attribute(element, "x") - if class.ends_with("right") { length } else { 0.0 }
      baseline = attribute(element, "y")
      expect F64(border) <= left and left + length <= F64(format.width - border)
      expect panel_top + F64(border) < baseline < panel_top + F64(format.panel_length - border)
      expect baseline >= last_baseline + F64(line_height)
      last_baseline = baseline

      if class == "leg right" or class == "distance right" { expect ring_end < left }
      if class == "distance right" { words.add("({number})") }
      if class != "caption right" { words.add(text.replace(" ", "")) }
    }
  }

  words
}

// Both drawings of Ann's strips have the `expected` words, apart from spaces.
fn check_drawings(map: Str, rider: Str, closed: [Text], format: Format, expected: Str) {
  network = map_file.read(map)
  ann = riders_file.read(rider, network)[0]
  strips = commute.plan(Day.new(network, closed), ann).strips
  words = expected.replace(" ", "")
  expect read_text(text_strips.draw(strips, format), format) == words
  expect read_page(html_strips.draw(strips, format), format) == words
}

fn check_everyday(road: Road, format: Format) {
  (map, rider) = files_for(road)
  check_drawings(map, rider, [], format, wording(road))
}

test "the text and the page say all of a ride, inside their panels" (road: Road, format: Format) {
  set_time_limit(120s)
  check_everyday(road, format)
}

test "long names, long numbers and long distances fit at the extreme sizes" {
  road: Road = [
    Spot { sign: :twelve, name: [:long, :long, :space, :short], meters: 1, has_ferry: true },
    Spot { sign: :forty, name: [:short], meters: 99_999_999 },
    Spot { sign: :seven, name: [:markup, :unit, :accented], meters: 4_294_967_295, is_stop: true },
    Spot { sign: :longest, name: [:initials, :initials, :wide], meters: 5, has_ferry: true },
    Spot { sign: :twelve, name: List.filled(8, Part.long), meters: 1200 },
    Spot { sign: :long, name: [], meters: 1 },
  ]
  check_everyday(road, Format {
    width: each(32, 33, 34, 36, 190),
    panel_length: each(40, 43, 80, 240),
  })
}

// A group closes the ferry to a stop on an island, and with `has_all` every other ferry too.
fn check_closed(road: Road, group: Name, has_all: Bool, format: Format) {
  name = "{text_of(group)}y"
  var (map, rider) = files_for(road, "stop 1\n"), is_cut = false
  map.add("junction 1 Eiland\nlink 1 <-> {road[0].sign.number} {place(road, 0)}: 5 m, ferry Pont\n")
  map.add("group {name}: Pont")
  for at, spot in road[..road.size - 1] {
    if has_all and spot.has_ferry {
      map.add(", {place(road, at)}")
      is_cut = true
    }
  }

  expected = if is_cut {
    "Ann: no ride to work ! Closed: {name} Ann: no ride home ! Closed: {name}"
  } else {
    wording(road, "! Closed: {name} ! Skips the stop at 1 Eiland", "10 m less than usual")
  }

  check_drawings(map, rider, [name], format, expected)
}

test "with closures, the text and the page say all of a ride, or that there's none" (
  road: Road,
  group: Name,
  has_all: Bool,
  format: Format,
) {
  set_time_limit(120s)
  check_closed(road, group, has_all, format)
}

test "what's closed can be longer than a panel, with a ride or without" {
  spot = Spot { sign: :twelve, name: [:short], meters: 1200, has_ferry: true }
  format = Format { width: 32, panel_length: 40 }
  check_closed([spot, spot], List.filled(8, Part.long), each(false, true), format)
}
