// What's left of a name without the details that people type differently.
import text_search
import unicode

// The name's letters and digits, in lower case and without accents.
pub fn bare(name: Str) -> Text {
  // Symbols have to go first, or ™ would be spelled out as TM.
  decomposed = unicode.nfkd(letters_and_digits(name))
  letters_and_digits(text_search.fold(decomposed))
}

fn letters_and_digits(text: Str) -> Text {
  var kept = ""
  for c in text.chars {
    if is_letter_or_digit(c) { kept.push_char(c) }
  }

  kept
}

fn is_letter_or_digit(c: Char) -> Bool {
  match unicode.category(c) {
    :decimal_number | :letter_number | :other_number => true
    // Unicode files some apostrophes and loose accents here, such as ʼ and ˆ.
    :modifier_letter => unicode.script(c) != :common
    else => unicode.is_letter(c)
  }
}
