// Fits a strip to a handlebar: it wraps the text, and cuts the rows into panels between folds. The
// text and the printed page share this layout, in which a row is a whole number of lines.
import unicode
import ./layout_rules {
  all_ink, carry, entry_wording, ink, notes_wording, numbers_wording, reading, strip_wording,
  words_have_all_ink, wording,
}
import ./strip { Entry, Note, Strip, Style }

// In millimeters. The smallest sizes hold a junction and its name, and the largest fit on a page.
pub type Width = Int where 32 <= it <= 190
pub type PanelLength = Int where 40 <= it <= 240

pub data Format { width: Width = 36, panel_length: PanelLength = 80 }

pub const margin_mm = 2
pub const line_mm = 4
const column_micrometers = 1810  // a character of a 3 mm typewriter font

pub fn Format.columns(self) -> Int { (@width - 2 * margin_mm) * 1000 / column_micrometers }

// The lines that are left for rows, below a panel's caption.
pub fn Format.lines(self) -> Int { (@panel_length - 2 * margin_mm) / line_mm - 1 }

// A junction's row has the leg's distance above the running one.
pub type Row = junction(number: Text, leg: Text, distance: Text) | words(Style, Text)

pub fn Row.height(self) -> Int {
  if self is :junction(_, _, _) { 2 } else { 1 }
}

pub data Panel { caption: Text, rows: List<Row> }

pub fn panels(strip: Strip, format: Format) -> List<Panel> {
  claim carry(result, strip)
  claim every panel in result { panel.rows.sum(row => row.height()) <= format.lines() }

  columns = format.columns()
  folded = fold(blocks_of(strip, columns, format.lines()), format.lines())
  captioned = List.filled_by(folded.size, index => {
    Panel { caption: caption(strip, index, folded.size, columns), rows: folded[index] }
  })

  proof flat_map_same(captioned, panel => panel.rows, folded, rows => rows)
  captioned
}

// A shortened name could be another rider's too. So unless the whole name fits in the strip's last
// caption, which is its longest, each one begins with the rider's number. So does each one with a
// short name that's shared.
fn caption(strip: Strip, index: Int, count: Int, columns: Int) -> Text {
  position = "{strip.label} {index + 1}/{count}"
  name_fits = unicode.display_width("{strip.rider} {strip.label} {count}/{count}") <= columns
  if name_fits and not strip.needs_number { return "{strip.rider} {position}" }

  number = "#{strip.rider_number}"
  nameless = "{number} {position}"
  room = columns - nameless.size - 1
  if room >= 2 {
    return "{number} {unicode.truncate(strip.rider, room)} {position}"
  }

  if nameless.size <= columns { return nameless }
  unicode.truncate_start("{number} {strip.label} {index + 1}", columns)
}

// The strip's rows, in the groups that a fold shouldn't split.
fn blocks_of(strip: Strip, columns: Int, lines: Int) -> List<List<Row>> {
  claim reading(result.flat_map(rows => rows)) == strip_wording(strip)

  var blocks = List<List<Row>>(), block = note_rows(strip.heading, columns)
  for done, entry in strip.entries {
    invariant reading(blocks.flat_map(rows => rows)) + reading(block)
      == notes_wording(strip.heading) + strip.entries[..done].flat_map(each => entry_wording(each))

    blocks.push(replace(edit block, entry_rows(entry, columns)))
  }

  // The ending stays with the last junction, if there's room for both on a panel.
  ending = note_rows(strip.ending, columns)
  if (block + ending).sum(row => row.height()) > lines { blocks.push(replace(edit block, [])) }
  block.append(ending)
  blocks.push(block)
  blocks
}

fn note_rows(notes: [Note], columns: Int) -> List<Row> {
  claim reading(result) == notes_wording(notes)

  var rows = List<Row>()
  for note in notes { rows.append(wrap(note.style, note.text, columns)) }

  rows
}

fn entry_rows(entry: Entry, columns: Int) -> List<Row> {
  claim reading(result) == entry_wording(entry)

  var rows = List<Row>()
  if entry.crossing is some(crossing) { rows.append(wrap(:crossing, crossing, columns)) }
  rows.append(number_rows(entry, columns))
  if entry.place is some(place) { rows.append(wrap(:place, place, columns)) }
  if entry.is_stop { rows.append(wrap(:title, "* Stop here", columns)) }

  spec before_alerts = reading(rows)
  for done, alert in entry.alerts {
    invariant reading(rows)
      == before_alerts + entry.alerts[..done].flat_map(each => wording(:alert, each))

    rows.append(wrap(:alert, alert, columns))
  }

  rows
}

fn number_rows(entry: Entry, columns: Int) -> List<Row> {
  claim reading(result) == numbers_wording(entry)

  number = "{entry.number}"
  leg = entry.leg.map(meters => "+{meters} m") else ""
  distance = "{entry.meters} m"

  // A junction's number is printed at up to twice the size of the rest, in a ring for two digits or
  // more.
  if 2 * max(number.size, 2) + 2 + max(leg.size, distance.size) <= columns {
    return [:junction(number, leg, distance)]
  }

  prove ink("({number})") == "(" + ink(number) + ")"
  prove every text: Text { wording(:title, text) == ink(text) }
  wrap(:title, leg, columns) + wrap(:title, "({number})", columns) + wrap(:title, distance, columns)
}

// Nothing is cut off, since the end of a place name may be all that tells two junctions apart.
fn wrap(style: Style, text: Str, columns: Int) -> List<Row> {
  claim reading(result) == wording(style, text)

  marker = match style {
    :crossing => "~ "
    :alert => "! "
    :title | :plain | :place => ""
  }

  lines = break_lines(text, columns - marker.size)
  indent = " ".repeat(marker.size)
  prove ink(indent).size == 0

  var rows = List<Row>()
  for at, line in lines {
    invariant reading(rows) == (if at == 0 { [] } else { ink(marker) }) + all_ink(lines[..at])

    rows.push(:words(style, "{if at == 0 { marker } else { indent }}{line}"))
  }

  rows
}

fn break_lines(text: Str, room: Int) -> List<Text> {
  claim all_ink(result) == ink(text)
  claim if ink(text).size == 0 { result.size == 0 }

  var lines = List<Text>()
  for word in words_with_units(text) {
    if lines.last() is some(line) and unicode.display_width("{line} {word}") <= room {
      add_to_last(edit lines, word)
    } else {
      lines.append(split_word(word, room))
    }
  }

  lines
}

// Splits at spaces, but keeps a distance such as "1200 m" in one piece.
fn words_with_units(text: Str) -> List<Text> {
  claim all_ink(result) == ink(text)
  claim if ink(text).size == 0 { result.size == 0 }

  proof words_have_all_ink(text)
  var words = List<Text>()
  for word in text.words() {
    invariant all_ink(words) + _rest.remaining().flat_map(each => ink(each)) == ink(text)

    if word == "m" and not words.is_empty() {
      add_to_last(edit words, word)
    } else {
      words.push(word)
    }
  }

  words
}

fn add_to_last(edit texts: List<Text>, word: Str) {
  claim all_ink(texts) == all_ink(old texts) + ink(word)

  spec last = texts.size - 1
  texts[texts.size - 1].add(" {word}")
  prove texts == (old texts)[..last] + [texts[last]]
  prove old texts == (old texts)[..last] + [(old texts)[last]]
}

fn split_word(word: Str, room: Int) -> List<Text> {
  claim all_ink(result) == ink(word)
  claim if word.size == 0 { result.size == 0 }

  var pieces = List<Text>(), start = 0
  while start < word.size {
    end = start + size_that_fits(word[start..], room)
    pieces.push(word[start..end])
    start = end
  }

  pieces
}

// The size in bytes of as many of the first letters as there's room for. A letter is only split
// from its accents if it's too wide for a line of its own.
fn size_that_fits(word: Str, room: Int) -> Size {
  var size: Size = 0
  for letter in unicode.graphemes(word) {
    if unicode.display_width(word[..size + letter.size]) > room { break }
    size += letter.size
  }

  if size > 0 { return size }
  for c in word.chars {
    if size > 0 and unicode.display_width(word[..size + c.utf8_size()]) > room { break }
    size += c.utf8_size()
  }

  size
}

// Fills each panel with at most `lines` lines. A block is only split by a fold if it's too long for
// a panel of its own.
fn fold(blocks: [List<Row>], lines: Int) -> List<List<Row>> {
  require lines >= 2
  claim result.flat_map(rows => rows) == blocks.flat_map(rows => rows)
  claim every rows in result { rows.sum(row => row.height()) <= lines }

  var full = List<List<Row>>(), panel = List<Row>(), used = 0
  for done, block in blocks {
    invariant used == panel.sum(row => row.height()) and used <= lines

    block_height = block.sum(row => row.height())
    for index, row in block {
      invariant full.flat_map(rows => rows) + panel
        == blocks[..done].flat_map(rows => rows) + block[..index]
      invariant used == panel.sum(row => row.height()) and used <= lines

      needed = if index == 0 and block_height <= lines { block_height } else { row.height() }
      if used + needed > lines {
        full.push(replace(edit panel, []))
        used = 0
      }

      panel.push(row)
      used += row.height()
    }
  }

  full.push(panel)
  full
}
