// Everything after which Unicode requires a new line.
table Ending          | text: Str {
  lf                  | "\n"
  cr_lf               | "\r\n"
  cr                  | "\r"
  vertical_tab        | "\u{b}"
  form_feed           | "\u{c}"
  next_line           | "\u{85}"
  line_separator      | "\u{2028}"
  paragraph_separator | "\u{2029}"
}

data Line { number: u8?, has_comment: Bool, ending: Ending }

test "each line is a statement of its own, however it ends" (lines: List<Line>) {
  var text = "", expected = List<Statement>()
  for index, line in lines {
    text.add("  ")
    if line.number is some(number) {
      text.add("stop {number}")
      expected.push(Statement { line: index + 1, keyword: "stop", rest: "{number}" })
    }

    if line.has_comment { text.add(" # the school") }
    text.add(line.ending.text)
  }

  expect read(text) == expected
}
