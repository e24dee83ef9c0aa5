// For the tests that read back what's drawn: awkward names to draw, and ways to take a drawing
// apart.

pub table Part | text: Str {
  space        | " "
  short        | "Den"
  long         | "Gasselternijveenschemond"
  accented     | "Su\u{301}dwest-Fryslân"
  wide         | "北京市"
  initials     | "\u{1100}\u{1100}\u{1100}\u{1100}\u{1100}"
  unit         | " m "
  markup       | "<b&b>"
}

pub type Name = List<Part> where it.size <= 8

pub fn text_of(name: Name) -> Text { name.map(part => part.text).join("") }

// Returns the captions in the text, and all its other lines. A caption is the line below a strip's
// top edge or a fold.
pub fn split_off_captions(text: Str) -> (List<Text>, List<Text>) {
  var captions = List<Text>(), others = List<Text>(), is_in_panel = false
  for line in text.lines() {
    inside = line.strip_prefix("| ")?.strip_suffix(" |")
    if not is_in_panel and inside is some(caption) {
      captions.push(caption.trim())
    } else {
      others.push(line)
    }

    is_in_panel = inside is not none
  }

  (captions, others)
}

pub fn captions_in(text: Str) -> List<Text> { split_off_captions(text).0 }

pub fn between(text: Str, before: Str, after: Str) -> Str {
  (text.cut_text(before).1 else panic("there's no {before} in {text}")).cut_text(after).0
}

// The text of an element of the page.
pub fn content(element: Str) -> Text {
  between(element, ">", "<").replace("&lt;", "<").replace("&gt;", ">").replace("&amp;", "&")
}
