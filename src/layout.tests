import ./helpers { entry, strip_of }

fn wrapped(text: Str, columns: Int, style: Style = :plain) -> List<Text> {
  wrap(style, text, columns).filter_map(row => if row is :words(_, line) { line } else { none })
}

test "wraps at spaces, and keeps a distance with its unit" {
  expect wrapped("Rejoin the ride at 1200 m", 12) == ["Rejoin the", "ride at", "1200 m"]
  expect wrapped("Pont closed?", 12, :alert) == ["! Pont", "  closed?"]
}

test "splits a long word, but not a letter from its accent" {
  expect wrapped("Gasselternijveenschemond", 15) == ["Gasselternijvee", "nschemond"]
  expect wrapped("Su\u{301}dwest", 2) == ["Su\u{301}", "dw", "es", "t"]
}

// Unicode counts any run of Korean initials as one letter.
test "splits a letter that's wider than the strip" {
  initial = "\u{1100}"
  expect wrapped("a{initial.repeat(9)}b", 15) == ["a", initial.repeat(7), "{initial.repeat(2)}b"]
}

test "wrapping loses nothing and stays within the width" (words: List<Text>, width: Width) {
  text = words.join(" ")
  columns = Format { width }.columns()
  lines = wrapped(text, columns)
  expect lines.join("").replace(" ", "") == text.words().list().join("")
  expect lines.all(line => unicode.display_width(line) <= columns)
}

// The claims leave spaces out, but "Den Ilp" and "DenIlp" could be two places.
test "words that fit on a line are neither split nor joined" (lengths: List<u8>, width: Width) {
  text = lengths.map(length => "x".repeat(1 + length % 15)).join(" ")
  expect wrapped(text, Format { width }.columns()).join(" ") == text
}

test "a fold doesn't come between a junction and its name" {
  folded = panels(strip_of(List.filled(5, entry(12, 5, "Zaandam"))), Format { panel_length: 40 })
  expect folded.map(panel => panel.rows.size) == [4, 4, 2]
  expect folded.map(panel => panel.caption)
    == ["#7 Anne… home 1/3", "#7 Anne… home 2/3", "#7 Anne… home 3/3"]
}

test "a long ending doesn't put a fold through the last junction" {
  last = Entry { ..entry(2, 1350, "Noord"), crossing: "bridge Schellingwouderbrug" }
  ending: List<Note> = [
    Note { style: :title, text: "Rejoin the ride to work at 330 m" },
    Note { style: :plain, text: "2250 m in all, 1020 m more" },
  ]
  detour = Strip { ..strip_of([entry(1, 0, "Zeeburg"), last]), ending }
  expect panels(detour, Format { panel_length: 40 }).filter_map(panel => panel.rows.last())
    == [:words(:place, "Zeeburg"), :words(:place, "Noord"), :words(:plain, "1020 m more")]
}

type LineCount = Int where 1 <= it <= 9

// Each line is filled with one digit, to show which part of the strip it belongs to.
fn filler(digit: Int, lines: Int) -> Text { "{digit}".repeat(lines * Format {}.columns()) }

fn panels_with(folded: [Panel], digits: [Int]) -> Int {
  folded.count(panel => panel.rows.any(row => digits.any(digit => match row {
    :junction(number, _, _) => number == "{digit}"
    :words(_, text) => text == filler(digit, 1)
  })))
}

test "a fold only goes through a part of a strip that's longer than a panel" (
  heading: LineCount,
  places: [LineCount; 3],
  ending: LineCount,
) {
  format = Format { panel_length: each(40, 48, 60, 80) }
  strip = Strip {
    ..strip_of(List.filled_by(3, at => entry(at + 1, 5, filler(at + 1, places[at])))),
    heading: [Note { style: :title, text: filler(0, heading) }],
    ending: [Note { style: :title, text: filler(4, ending) }],
  }

  folded = panels(strip, format)
  heights: List<Int> = [heading, 2 + places[0], 2 + places[1], 2 + places[2], ending]
  for digit, height in heights {
    if height <= format.lines() { expect panels_with(folded, [digit]) == 1 }
  }

  if heights[3] + heights[4] <= format.lines() { expect panels_with(folded, [3, 4]) == 1 }
}

test "a name that's longer than a panel goes on over the fold" {
  folded = panels(strip_of([entry(12, 5, "x".repeat(17 * 10))]), Format { panel_length: 40 })
  expect folded.map(panel => panel.rows.size) == [7, 4]
}

test "numbers that are too wide for one row get a line each" {
  expect entry_rows(entry(12, 1_234_567), 15) == [:junction("12", "+5 m", "1234567 m")]
  expect entry_rows(entry(12, 12_345_678), 15)
    == [:words(:title, "+5 m"), :words(:title, "(12)"), :words(:title, "12345678 m")]
}

test "a number of one digit needs as much room for its ring as one of two" {
  expect entry_rows(entry(7, 1_234_567), 15) == [:junction("7", "+5 m", "1234567 m")]
  expect entry_rows(entry(7, 123_456_789), 15)
    == [:words(:title, "+5 m"), :words(:title, "(7)"), :words(:title, "123456789 m")]
}

test "a caption stays within the width even if there are thousands of panels" {
  folded =
    panels(strip_of(List.filled(40_000, entry(1, 5))), Format { width: 32, panel_length: 40 })
  expect folded[0].caption == "#7 home 1/10000"
  expect folded[9999].caption == "#7 home 10000"
}

test "a caption gives up the name, then the count of panels, and only then is cut" {
  captions = [1, 20, 200, 2000, 200_000, 2_000_000].map(rider_number => {
    caption(Strip { ..strip_of([]), rider_number }, 11, 12, 15)
  })

  expect captions == [
    "#1 home 12/12",
    "#20 home 12/12",
    "#200 home 12/12",
    "#2000 home 12",
    "#200000 home 12",
    "…000000 home 12",
  ]
  expect caption(strip_of([]), 8, 12, 15) == "#7 A… home 9/12"
  expect caption(Strip { ..strip_of([]), rider_number: 2000 }, 8, 12, 15) == "#2000 home 9/12"
}

test "a star takes the room of one digit, and is kept even if the caption is cut" {
  captions = [20, 200, 20_000, 200_000].map(rider_number => {
    caption(Strip { ..strip_of([]), rider_number, label: "home*" }, 11, 12, 15)
  })

  expect captions == ["#20 home* 12/12", "#200 home* 12", "#20000 home* 12", "…00000 home* 12"]
}

test "a name in a caption is measured in columns" {
  names: List<Text> = ["Rene\u{301}e Ée", "北京北京", "北京北京市"]
  expect names.map(rider => caption(Strip { ..strip_of([]), rider }, 0, 1, 17))
    == ["Rene\u{301}e Ée home 1/1", "北京北京 home 1/1", "#7 北京… home 1/1"]
}

test "no caption is wider than its strip" (
  rider: Text,
  rider_number: Size,
  index: u16,
  more: u16,
  width: Width,
) {
  columns = Format { width }.columns()
  text =
    caption(Strip { ..strip_of([]), rider, rider_number }, index, Int(index) + 1 + more, columns)
  expect unicode.display_width(text) <= columns
}
