// What the map file and the riders file have in common: each line is a keyword and the rest, and
// both name junctions in the same way.
import unicode
import ./names
import ./network { JunctionId, Network }

pub data Statement { line: Int, keyword: Text, rest: Text }

// Something in a file that its author has to mend.
pub data Mistake { line: Int, message: Text }

pub fn Statement.mistake(self, message: Str) -> Mistake { Mistake { line: @line, message } }

// Leaves out comments and blank lines, and makes each run of whitespace one space.
pub fn read(text: Str) -> List<Statement> {
  var statements = List<Statement>()
  for index, whole_line in with_plain_endings(text).trim_prefix("\u{feff}").lines() {
    line = index + 1
    (content, comment) = whole_line.cut('#')
    tidy = names.tidy(content)
    if tidy.is_empty() { continue }

    // These could make two different place names look the same on a strip.
    if tidy.chars.any(c => c.is_unsafe_to_print() or unicode.is_default_ignorable(c)) {
      fail Mistake { line, message: "the line has a control character or an invisible one" }
    }

    // In "Pont #1", what looks like a comment may be the rest of a name.
    if comment?.chars.first() is some(next) and not next.is_space() {
      advice = "leave it out, or put a space after it if it starts a comment"
      fail Mistake { line, message: "a name can't contain '#', so {advice}" }
    }

    (keyword, rest) = tidy.cut(' ')
    statements.push(Statement { line, keyword, rest: rest else "" })
  }

  statements
}

// An editor may show any of these as a new line. CR LF has to come before CR.
const line_endings: List<Text> = ["\r\n", "\r", "\u{b}", "\u{c}", "\u{85}", "\u{2028}", "\u{2029}"]

fn with_plain_endings(text: Str) -> Text {
  var plain: Text = text
  for ending in line_endings { plain = plain.replace(ending, "\n") }

  plain
}

// Splits "12 Zaandam" into its number and its place name, which may be missing.
pub fn Statement.split_junction(self, text: Str) -> (Int, Str?) {
  (digits, place) = text.trim().cut(' ')
  number =
    digits.parse_digits(10) else fail @mistake("expected a junction's number, but found '{digits}'")
  (number, place)
}

pub fn Statement.find_junction(self, network: Network, text: Str) -> JunctionId {
  (number, place) = @split_junction(text)
  network.find(number, place) catch e {
    namesakes = network.junctions.filter(junction => junction.number == number)
    choices = namesakes.map(junction => "{junction}").join(", ")
    fail @mistake(match e {
      :ambiguous => "several junctions are numbered {number}, so write one of: {choices}"
      :unknown if namesakes.is_empty() => "the map has no junction {text.trim()}"
      :unknown => "the map has no junction {text.trim()}, only: {choices}"
    })
  }
}
