import unicode
import ./helpers { complaint }
import ./statements { Mistake }

const junctions = "junction 12 Zaandam\njunction 34 Oostzaan\njunction 12 Den Ilp\n"

// The line comes after `junctions`, so it's line 4.
fn complaint_about(line: Str) -> Text {
  complaint(() => { _ = read(junctions + line) })
}

test "reads two-way links, one-way links and crossings" {
  network = read(
    junctions + """
      link 12 Zaandam <-> 34: 1200 m
      link 34->12 den ilp:300m, ferry Het Schouw
      link 12 Den Ilp -> 34: 310 m, ferry het schouw
      """
  )
  expect network.links == [
    Link { from: 0, to: 1, meters: 1200 },
    Link { from: 1, to: 2, meters: 300, is_one_way: true, crossing: 0 },
    Link { from: 2, to: 1, meters: 310, is_one_way: true, crossing: 0 },
  ]
  expect network.crossings.map(crossing => "{crossing}") == ["ferry Het Schouw"]
}

test "comments, spacing, leading zeros and the order of the lines don't matter" {
  network =
    read("\u{feff}link 7 <-> 08: 5 m # short\r\n\r\n\tjunction 07  Den\u{a0}Ilp\njunction 8 B")
  expect network.junctions.map(junction => "{junction}") == ["7 Den Ilp", "8 B"]
  expect network.links == [Link { from: 0, to: 1, meters: 5 }]
}

test "a junction further down makes a bare number ambiguous" {
  expect read("junction 1 A\njunction 2 B\nlink 1 <-> 2: 5 m\njunction 2 C") fails Mistake {
    line: 3,
    message: "several junctions are numbered 2, so write one of: 2 B, 2 C",
  }
}

test "mistakes in a junction" {
  expect complaint_about("junktion 5 A")
    == "4: expected 'junction', 'link' or 'group', but found 'junktion'"
  expect complaint_about("junction 5").starts_with("4: a junction needs a place name")
  expect complaint_about("junction -5 A") == "4: expected a junction's number, but found '-5'"
  expect complaint_about("junction 012 den  ILP") == "4: junction 12 den ILP is already on the map"
  expect complaint_about(each("junction 5 A: B", "junction 5 A->B"))
    .starts_with("4: a place name can't")
  expect complaint_about(each("junction 12 Zaan\u{200b}dam", "junction 5 \u{1b}[2J"))
    == "4: the line has a control character or an invisible one"
}

test "mistakes in a link" {
  expect complaint_about("link 34 <-> 56: 5 m") == "4: the map has no junction 56"
  expect complaint_about("link 34 <-> 12 Ilp: 5 m")
    == "4: the map has no junction 12 Ilp, only: 12 Zaandam, 12 Den Ilp"
  expect complaint_about("link 34 <-> 34 Oostzaan: 5 m")
    == "4: a link has to join two different junctions"
  expect complaint_about(each("link", "link 34 <- 12 Zaandam: 5 m", "link 34 -> 12 Zaandam 5 m"))
    .starts_with("4: expected a link")

  link = "link 34 -> 12 Zaandam:"
  distance = each("", "5", "0 m", "-5 m", "1.200 m", "1,200 m", "2 km", "4294967296 m")
  expect complaint_about("{link} {distance}").starts_with("4: expected whole meters")
  expect complaint_about("{link} 5 m, {each("", "ferry", "tunnel X")}")
    .starts_with("4: expected 'ferry NAME'")
}

test "a crossing has one kind" {
  link = "link 34 -> 12 Zaandam: 5 m"
  expect read("{junctions}{link}, ferry X\n{link}, bridge X") fails Mistake {
    line: 5,
    message: "X can't be both a ferry and a bridge",
  }
}

test "a second crossing on a link isn't taken for more of the first one's name" {
  expect complaint_about("link 34 -> 12 Zaandam: 900 m, ferry Pont, bridge Brug")
    == "4: a link can only have one crossing, so put a junction between them"
}

const crossings: List<Text> = ["ferry Pont", "ferry Het Schouw", "bridge Cambridge Road bridge"]

// The map has a link for each of these crossings, from line 4 on.
fn read_crossings(texts: [Text]) -> Network {
  read(junctions + texts.map(text => "link 34 -> 12 Zaandam: 5 m, {text}\n").join(""))
}

test "a link closes with each crossing that its line names, or else the line is refused" {
  separator = each(",", ", ", " ", "; ", " and ", "/", "+")
  text = each(crossings) + each("", ",", ", weekdays only", separator + each(crossings))
  network = read_crossings(crossings + [text]) catch e {
    expect e.line == 7 and not crossings.has(text)
    return
  }

  for id, crossing in crossings {
    if text.contains(crossing) { expect network.links[3].crossing == id }
  }
}

test "no space, punctuation or symbol in all of Unicode hides a second crossing" {
  for code in 0..=0x10ffff {
    c = Char.of(u32(code)) else continue
    if unicode.category(c).label[0] is not 'Z' | 'P' | 'S' { continue }
    expect read_crossings(["ferry Pont{c}bridge{c}Brug"]) fails Mistake { .. }
  }
}

type Role = kind | letters | accent | gap

table Token | text: Str | role: Role {
  ferry     | "ferry"   | :kind
  bridge    | "bridge"  | :kind
  capital   | "Bridge"  | :letters
  foreign   | "北"      | :letters
  digit     | "1"       | :letters
  accent    | "\u{301}" | :accent
  opening   | "("       | :gap
  closing   | ")"       | :gap
  hyphen    | "-"       | :gap
  modifier  | "\u{2bc}" | :gap
}

test "a name is refused just if it has the word ferry or bridge, and a letter or a digit later" {
  tokens: List<Token> = [each(Token.all), each(Token.all), each(Token.all), each(Token.all)]
  var names_another = false
  for at, token in tokens {
    is_word = token.role == :kind
      and (at == 0 or tokens[at - 1].role == :gap)
      and tokens.get(at + 1)?.role == :gap
    if is_word and tokens[at + 1..].any(later => later.role is :kind | :letters) {
      names_another = true
    }
  }

  name = tokens.map(token => token.text).join("")
  expect complaint_about("link 34 -> 12 Zaandam: 5 m, ferry Pont {name}")
    == if names_another {
      "4: a link can only have one crossing, so put a junction between them"
    } else {
      "no mistake"
    }
}

test "a second crossing whose name is missing or has no letters is refused" {
  text = "ferry Pont{each(" ", ";", "/", "+", "&")}bridge{each(" ?", " )", ";", "/", "+", "&")}"
  expect read_crossings([text]) fails Mistake { line: 4, .. }
}

test "at the end of a name, ferry or bridge is refused just if it has a list's signs on both sides" {
  before = each("", "Pont ", "Pont;", "Pont + ", "Pont (", "Pont &(", "Cambridge/", "Cambridge-")
  kind = each("ferry", "bridge")
  after = each("", " ?", "/", "&?", ")", ") ?", "?+")
  is_listed =
    before is "" | "Pont " | "Pont;" | "Pont + " | "Cambridge/" and after is " ?" | "/" | "&?"
  expect complaint_about("link 34 -> 12 Zaandam: 5 m, ferry {before}{kind}{after}")
    == if is_listed {
      "4: a link can only have one crossing, so put a junction between them"
    } else {
      "no mistake"
    }
}

test "of several faults in a crossing's name, the one that explains the others is reported" {
  link = "link 34 -> 12 Zaandam: 5 m, ferry Pont"
  expect complaint_about("{link}{link}").starts_with("4: a crossing's name can't contain ':' or")
  expect complaint_about("{link}, bridge Brug").starts_with("4: a link can only have one crossing")
  expect complaint_about("{link}, weekdays") == "4: a crossing's name can't contain a comma"
  expect complaint_about("{link}\n{link},") == "5: a crossing's name can't contain a comma"
}

test "no name on the map can contain ':' or '->'" {
  sign = each(":", "->", "<->")
  name = each("{sign}Pont", "Zuid{sign}Pont", "Zuid {sign} Pont", "Pont{sign}")
  line = each(
    "junction 5 {name}",
    "link 34 -> 12 Zaandam: 5 m, {each("ferry", "bridge")} {name}",
    "group {name}: Veer",
  )
  expect read("{junctions}{line}\nlink 34 -> 12 Zaandam: 5 m, ferry Veer") fails Mistake {
    line: 4,
    ..,
  }
}

const links_and_groups: List<Text> = [
  "link 34 <-> 12 Zaandam: 5 m",
  "link 34->12 Zaandam:5m",
  "link 34 -> 12 Zaandam: 5 m, ferry Pont",
  "link 34 -> 12 Zaandam: 5 m, bridge Cambridge Road bridge",
  "group Storm: Veer",
]

test "a link or a group is never lost in the line before it, unless that has a comment" {
  first = each(links_and_groups + ["junction 5 Dam"])
  joined = first + each("", " ") + each(links_and_groups)
  expect read("{junctions}{joined}\nlink 34 -> 12 Zaandam: 5 m, ferry Veer") fails Mistake {
    line: 4,
    ..,
  }
}

// What someone may type in a name, and the letters and digits that a reader sees in it.
table Typed        | text: Str  | letters: Str {
  plain            | "e"        | "e"
  capital          | "E"        | "e"
  accented         | "ë"        | "e"
  loose_accent     | "e\u{308}" | "e"
  accented_capital | "É"        | "e"
  vowel            | "o"        | "o"
  stroked          | "Ø"        | "o"
  pair             | "ij"       | "ij"
  ligature         | "Ĳ"        | "ij"
  one              | "1"        | "1"
  two              | "2"        | "2"
  north            | "北"       | "北"
  south            | "南"       | "南"
  space            | " "        | ""
  hyphen           | "-"        | ""
  apostrophe       | "'"        | ""
  curly_apostrophe | "’"        | ""
  modifier         | "\u{2bc}"  | ""
  symbol           | "™"        | ""
}

// Short names are often alike.
type Spelling = List<Typed> where it.size <= 3

test "two spellings close together or are refused, unless their letters or digits differ" (
  spellings: List<Spelling>,
) {
  names = spellings.map(spelling => "ferry P{spelling.map(typed => typed.text).join("")}")
  tidy = names.map(name => unicode.words(name).join(" "))
  keys = tidy.map(name => unicode.name_key(name))
  letters = spellings.map(spelling => spelling.map(typed => typed.letters).join(""))
  for second in 0..names.size {
    if letters.find(letters[second]) is some(first) and keys[first] != keys[second] {
      expect read_crossings(names) fails Mistake {
        line: 4 + second,
        message: "{tidy[second]} is too like {tidy[first]}, so spell them the same, "
          + "or rename one if they're different crossings",
      }

      return
    }
  }

  links = read_crossings(names).links
  for second, link in links {
    for first in 0..second {
      expect (links[first].crossing == link.crossing) == (letters[first] == letters[second])
    }
  }
}

test "no accent, space, punctuation or symbol in all of Unicode makes another crossing" {
  for code in 0..=0x10ffff {
    c = Char.of(u32(code)) else continue
    if unicode.category(c).label[0] is not 'M' | 'Z' | 'P' | 'S' { continue }

    // This is the letter iota, written below its vowel.
    if c == '\u{345}' { continue }
    expect read_crossings(["ferry Zuidpont", "ferry Zuid{c}pont"]) fails Mistake { .. }
  }
}

test "a typing error isn't guessed at" {
  names: List<Text> = ["Hempont", "Hempond", "Hemptno", "Hemmpont", "Pont 1", "Pont 2", "Pont 01"]
  expect read_crossings(names.map(name => "ferry {name}")).crossings.size == names.size
}

const river = """
  link 34 <-> 12 Zaandam: 5 m, ferry Zuid Pont
  link 34 <-> 12 Zaandam: 5 m, bridge Brug A-B
  """

test "a group can be anywhere, and its members are compared like any name" {
  network = read("""
    group High  water, or ice : zuid   PONT,Brug A-B , Zuid Pont  # a comment
    {junctions}{river}
    group Storm:Zuid Pont
    """)
  expect network.groups == [
    Group { name: "High water, or ice", members: [0, 1, 0] },
    Group { name: "Storm", members: [0] },
  ]
}

// The group's line comes before the links that name the crossings.
fn complaint_about_group(rest: Str) -> Text { complaint_about("group {rest}\n{river}") }

test "mistakes in a group" {
  expect complaint_about_group(each("", "Ice", "Ice Zuid Pont", ": Zuid Pont"))
    .starts_with("4: expected a group such as")
  expect complaint_about_group("A->B: Zuid Pont") == "4: a group's name can't contain ':' or '->'"
  expect complaint_about_group("I\u{200b}ce: Zuid Pont")
    == "4: the line has a control character or an invisible one"
  expect complaint_about_group(each("Ice:", "Ice:  # later"))
    == "4: group Ice needs at least one crossing"
}

test "a group's members have to be crossings on the map" {
  member = each("", "Zuid Pond", "Zuid-Pont", "ferry Zuid Pont", "Ice", "Oostzaan", "x: Zuid Pont")
  expect complaint_about_group("Ice: Zuid Pont, {member}")
    == "4: the map has no crossing named '{member}'"
}

test "a group's name can't be the same as or like a crossing's or an earlier group's" {
  name = each("Zuid Pont", "ZUID PONT", "Zuid-Pont", "Züidpont")
  expect complaint_about_group("{name}: Zuid Pont")
    == "4: group {name} needs a name that's less like ferry Zuid Pont"

  second = each("High water", "high WATER", "High-water")
  expect read(
    "{junctions}group High water: Zuid Pont\ngroup {second}: Zuid Pont\n{river}"
  ) fails Mistake {
    line: 5,
    message: "group {second} needs a name that's less like group High water",
  }

  expect complaint_about_group("Oostzaan: Zuid Pont") == "no mistake"
}
