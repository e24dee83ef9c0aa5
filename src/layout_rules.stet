// What a strip's rows have to say. Only claims use this. Wrapping moves spaces about, so the texts
// are compared without theirs.
import ./layout { Panel, Row }
import ./strip { Entry, Note, Strip, Style }

// Read from the first panel to the last, the rows say all that the strip does, and nothing else.
pub spec fn carry(panels: [Panel], strip: Strip) -> Bool {
  reading(panels.flat_map(panel => panel.rows)) == strip_wording(strip)
}

pub spec fn strip_wording(strip: Strip) -> [u8] {
  notes_wording(strip.heading)
    + strip.entries.flat_map(entry => entry_wording(entry))
    + notes_wording(strip.ending)
}

pub spec fn reading(rows: [Row]) -> [u8] { rows.flat_map(row => row_reading(row)) }

pub spec fn row_reading(row: Row) -> [u8] {
  match row {
    :junction(number, leg, distance) => ink(leg) + "(" + ink(number) + ")" + ink(distance)
    :words(_, text) => ink(text)
  }
}

pub spec fn entry_wording(entry: Entry) -> [u8] {
  (if entry.crossing is some(crossing) { wording(:crossing, crossing) } else { [] })
    + numbers_wording(entry)
    + (if entry.place is some(place) { ink(place) } else { [] })
    + (if entry.is_stop { ink("* Stop here") } else { [] })
    + entry.alerts.flat_map(alert => wording(:alert, alert))
}

pub spec fn numbers_wording(entry: Entry) -> [u8] {
  (if entry.leg is some(leg) { ink("+{leg} m") } else { [] })
    + "("
    + ink("{entry.number}")
    + ")"
    + ink("{entry.meters} m")
}

pub spec fn notes_wording(notes: [Note]) -> [u8] {
  notes.flat_map(note => wording(note.style, note.text))
}

// A crossing and an alert each begin with a sign.
pub spec fn wording(style: Style, text: [u8]) -> [u8] {
  if ink(text).size == 0 { return [] }
  match style {
    :crossing => "~" + ink(text)
    :alert => "!" + ink(text)
    :title | :plain | :place => ink(text)
  }
}

pub spec fn ink(text: [u8]) -> [u8] { text.filter(byte => not byte.is_space()) }

pub spec fn all_ink(texts: [Text]) -> [u8] { texts.flat_map(text => ink(text)) }

pub proof fn words_have_all_ink(text: [u8]) {
  decreases text.size
  claim text.word_list().flat_map(word => ink(word)) == ink(text)

  spec start = text.word_start(0)
  prove ink(text[..start]).size == 0
  if start < text.size {
    spec end = text.word_end(start + 1)
    words_have_all_ink(text[end..])
  }
}
