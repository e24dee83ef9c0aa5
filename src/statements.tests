// Everything after which Unicode requires a new line.
table Ending          | text: Str {
  lf                  | "\n"
  cr_lf               | "\r\n"
  cr                  | "\r"
  vertical_tab        | "\u{b}"
  form_feed           | "\u{c}"
  next_line           | "\u{85}"
  line_separator      | "\u{2028}"
  paragraph_separator | "\u{2029}"
}

data Line { number: u8?, has_comment: Bool, ending: Ending }

test "each line is a statement of its own, however it ends" (lines: List<Line>) {
  var text = "", expected = List<Statement>()
  for index, line in lines {
    text.add("  ")
    if line.number is some(number) {
      text.add("stop {number}")
      expected.push(Statement { line: index + 1, keyword: "stop", rest: "{number}" })
    }

    if line.has_comment { text.add(" # the school") }
    text.add(line.ending.text)
  }

  expect read(text) == expected
}

table Piece | text: Str | is_space: Bool {
  word      | "Pont"    | false
  digit     | "1"       | false
  accented  | "é"       | false
  bracket   | "("       | false
  hash      | "#"       | false
  space     | " "       | true
  tab       | "\t"      | true
  no_break  | "\u{a0}"  | true
}

fn spell(pieces: [Piece]) -> Text { pieces.map(piece => piece.text).join("") }

test "a line loses nothing but a comment that's plainly one, or else it's refused" (
  pieces: List<Piece>,
  ending: Ending?,
) {
  text = "\u{feff}#Our file\n{spell(pieces)}{ending?.text else ""}"
  at = pieces.find(:hash) else pieces.size
  words = unicode.words(spell(pieces[..at]))
  if words.is_empty() {
    expect read(text) == []
  } else if pieces.get(at + 1) is some(next) and not next.is_space {
    expect read(text) fails Mistake { line: 2, .. }
  } else {
    expect read(text) == [Statement { line: 2, keyword: words[0], rest: words[1..].join(" ") }]
  }
}

test "after other text, only space can follow the '#' that starts a comment" {
  for code in 0..=0xffff {
    c = Char.of(u32(code)) else continue
    if c.is_space() {
      expect read("short Jan#{c}") == [Statement { line: 1, keyword: "short", rest: "Jan" }]
    } else {
      expect read("short Jan#{c}") fails Mistake { line: 1, .. }
    }
  }
}
