// Fits a strip to a handlebar: it wraps the text, and cuts the rows into panels between folds. The
// text and the printed page share this layout, in which a row is a whole number of lines.
import unicode
import ./strip { Entry, Strip, Style }

// In millimeters. The smallest sizes hold a junction and its name, and the largest fit on a page.
pub type Width = Int where 32 <= it <= 190
pub type PanelLength = Int where 40 <= it <= 240

pub data Format { width: Width = 36, panel_length: PanelLength = 80 }

pub const margin_mm = 2
pub const line_mm = 4
const column_micrometers = 1810  // a character of a 3 mm typewriter font

pub fn Format.columns(self) -> Int { (@width - 2 * margin_mm) * 1000 / column_micrometers }

// The lines that are left for rows, below a panel's caption.
pub fn Format.lines(self) -> Int { (@panel_length - 2 * margin_mm) / line_mm - 1 }

// A junction's row has the leg's distance above the running one.
pub type Row = junction(number: Text, leg: Text, distance: Text) | words(Style, Text)

pub fn Row.height(self) -> Int {
  if self is :junction(_, _, _) { 2 } else { 1 }
}

pub data Panel { caption: Text, rows: List<Row> }

pub fn panels(strip: Strip, format: Format) -> List<Panel> {
  columns = format.columns()
  var blocks: List<List<Row>> = [
    strip.heading.flat_map(note => wrap(note.style, note.text, columns)),
  ]
  for entry in strip.entries { blocks.push(entry_rows(entry, columns)) }

  // The ending stays with the last junction.
  blocks[blocks.size - 1].append(
    strip.ending.flat_map(note => wrap(note.style, note.text, columns))
  )

  folded = fold(blocks, format.lines())
  List.filled_by(folded.size, index => {
    position = " {strip.label} {index + 1}/{folded.size}"
    name = unicode.truncate(strip.rider, columns - position.size)
    Panel { caption: unicode.truncate_start(name + position, columns), rows: folded[index] }
  })
}

fn entry_rows(entry: Entry, columns: Int) -> List<Row> {
  var rows = List<Row>()
  if entry.crossing is some(crossing) { rows.append(wrap(:crossing, crossing, columns)) }

  number = "{entry.number}"
  leg = entry.leg.map(meters => "+{meters} m") else ""
  distance = "{entry.meters} m"

  // A junction's number is printed at up to twice the size of the rest.
  if 2 * number.size + 2 + max(leg.size, distance.size) <= columns {
    rows.push(:junction(number, leg, distance))
  } else {
    for text in [leg, "({number})", distance] { rows.append(wrap(:title, text, columns)) }
  }

  if entry.place is some(place) { rows.append(wrap(:place, place, columns)) }
  if entry.is_stop { rows.append(wrap(:title, "* Stop here", columns)) }
  for alert in entry.alerts { rows.append(wrap(:alert, alert, columns)) }
  rows
}

// Nothing is cut off, since the end of a place name may be all that tells two junctions apart.
fn wrap(style: Style, text: Str, columns: Int) -> List<Row> {
  marker = match style {
    :crossing => "~ "
    :alert => "! "
    :title | :plain | :place => ""
  }

  room = columns - marker.size
  var lines = List<Text>()
  for word in words_with_units(text) {
    if edit lines.last() is some(line) and unicode.display_width("{line} {word}") <= room {
      line.add(" {word}")
    } else {
      lines.append(split_word(word, room))
    }
  }

  indent = " ".repeat(marker.size)
  List.filled_by(
    lines.size,
    at => :words(style, "{if at == 0 { marker } else { indent }}{lines[at]}"),
  )
}

// Splits at spaces, but keeps a distance such as "1200 m" in one piece.
fn words_with_units(text: Str) -> List<Text> {
  var words = List<Text>()
  for word in text.words() {
    if word == "m" and edit words.last() is some(number) {
      number.add(" m")
    } else {
      words.push(word)
    }
  }

  words
}

fn split_word(word: Str, room: Int) -> List<Text> {
  var pieces = List<Text>()
  for letter in unicode.graphemes(word) {
    if edit pieces.last() is some(piece) and unicode.display_width(piece + letter) <= room {
      piece.add(letter)
    } else {
      pieces.push(letter)
    }
  }

  pieces
}

// Fills each panel with at most `lines` lines. A block is only split by a fold if it's too long for
// a panel of its own.
fn fold(blocks: [List<Row>], lines: Int) -> List<List<Row>> {
  require lines >= 2
  claim result.flat_map(rows => rows) == blocks.flat_map(rows => rows)
  claim every rows in result { rows.sum(row => row.height()) <= lines }

  var full = List<List<Row>>(), panel = List<Row>(), used = 0
  for done, block in blocks {
    invariant used == panel.sum(row => row.height()) and used <= lines

    block_height = block.sum(row => row.height())
    for index, row in block {
      invariant full.flat_map(rows => rows) + panel
        == blocks[..done].flat_map(rows => rows) + block[..index]
      invariant used == panel.sum(row => row.height()) and used <= lines

      needed = if index == 0 and block_height <= lines { block_height } else { row.height() }
      if used + needed > lines {
        full.push(replace(edit panel, []))
        used = 0
      }

      panel.push(row)
      used += row.height()
    }
  }

  full.push(panel)
  full
}
