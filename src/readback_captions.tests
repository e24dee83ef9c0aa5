// Reads back the panels' captions, from the text and the page, at any size and with awkward names.
import unicode
import ./commute
import ./day { Day }
import ./drawn { Name, Part, captions_in, content, split_off_captions, text_of }
import ./helpers { map_of }
import ./html_strips
import ./layout { Format }
import ./riders_file
import ./strip { Strip }
import ./text_strips

const caption_tag = "<text class='caption right'"

// A rider who's listed after `others` that aren't chosen, and rides to and fro `laps` times.
data Member { name: Name, short: Alias? = none, others: Others, laps: Laps }

// Short names are often the same as each other, or as some member's full name.
type Alias = jan | spelled(Name) | full_name_of(u8)

type Others = Int where 0 <= it <= 1000
type Laps = Int where 0 <= it <= 12
type Roster = List<Member> where it.size <= 4

fn spell(name: Name, ending: Str) -> Text { "{text_of(name)}{ending}".words().list().join(" ") }

// Two names may differ only at their very ends.
fn full_name(roster: Roster, at: Int) -> Text { spell(roster[at].name, "x{at}") }

fn goes_by(roster: Roster, at: Int) -> Text {
  match roster[at].short {
    none => full_name(roster, at)
    some(:jan) => "Jan"
    some(:spelled(name)) => spell(name, "y")
    some(:full_name_of(other)) => full_name(roster, Int(other) % roster.size)
  }
}

// Each member's everyday strips, and then their set for a closure.
fn strips_of(roster: Roster) -> List<List<Strip>> {
  var file = "", numbers = List<Int>(), listed = 0
  for at, member in roster {
    for other in 0..member.others { file.add("rider R{listed + other}\nhome 1\nwork 1\n") }
    listed += member.others + 1
    numbers.push(listed)

    stops = "stop 2\nstop 1\n".repeat(member.laps)
    file.add("rider {full_name(roster, at)}\nhome 1\n{stops}work 3\n")
    if member.short is not none { file.add("short {goes_by(roster, at)}\n") }
  }

  network = map_of([
    "1 <-> 2: 5 m",
    "2 <-> 3: 5 m, ferry Pont",
    "2 <-> 3: 9 m",
    "3 <-> 4: 5 m, bridge Brug",
  ])
  days = [Day.new(network), Day.new(network, ["Brug"])]
  everyone = riders_file.read(file, network)
  numbers.map(number => days.flat_map(day => commute.plan(day, everyone[number - 1]).strips))
}

// The everyday strips and a set for a closure are checked together.
fn check_captions(roster: Roster, format: Format) {
  names = List.filled_by(roster.size, at => goes_by(roster, at))
  var seen = Set<Text>(), number = 0
  for index, strips in strips_of(roster) {
    name = names[index]
    number += roster[index].others + 1
    is_shared = roster[index].short is not none and names.count(other => other == name) > 1
    for strip in strips {
      captions = captions_in(text_strips.draw([strip], format))
      on_page = html_strips.draw([strip], format).split_text(caption_tag).list()
      expect on_page[1..].map(element => content(element)) == captions

      longest = "{name} {strip.label} {captions.size}/{captions.size}"
      is_numbered = is_shared or unicode.display_width(longest) > format.columns()
      start = if is_numbered { "#{number} " } else { "{name} " }
      expect captions.all(caption => caption.starts_with(start))

      for at, caption in captions {
        expect seen.add(caption)
        expect unicode.display_width(caption) <= format.columns()
        expect caption.trim_suffix("/{captions.size}").ends_with(" {strip.label} {at + 1}")
      }
    }
  }
}

test "a caption fits, says whose panel it is and which, and is like no other" (
  roster: Roster,
  format: Format,
) {
  set_time_limit(120s)
  check_captions(roster, format)
}

test "captions tell thousands of riders apart on the smallest strips" {
  name: Name = each([], [Part.short], [Part.long], [Part.wide, Part.wide], [Part.accented])
  roster: Roster = [0, 8, 88, 1000].map(others => Member { name, others, laps: 12 })
  check_captions(roster, Format { width: each(32, 34, 36), panel_length: 40 })
}

// The lines of the text and of the page, apart from the panels' captions.
fn all_but_captions(roster: Roster, format: Format) -> List<Text> {
  strips = strips_of(roster).flatten()
  (_, in_text) = split_off_captions(text_strips.draw(strips, format))
  page = html_strips.draw(strips, format)
  in_text + page.lines().filter(line => not line.starts_with(caption_tag)).map(line => "{line}")
}

test "short names change nothing but the captions" (roster: Roster, format: Format) {
  set_time_limit(120s)
  without: Roster = roster.map(member => Member { ..member, short: none })
  expect all_but_captions(roster, format) == all_but_captions(without, format)
}
