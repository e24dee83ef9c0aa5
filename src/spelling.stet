// What's left of a name without the details that people type differently.
import text_search
import unicode

// The name's letters and digits, in lower case and without accents.
pub fn bare(name: Str) -> Text {
  // Symbols have to go first, or ™ would be spelled out as TM.
  decomposed = unicode.nfkd(letters_and_digits(name))
  letters_and_digits(text_search.fold(decomposed))
}

// The runs of letters, digits and accents in a name, apart from any that are only accents.
pub fn words(name: Str) -> List<Str> {
  runs = unicode.split_where(name, c => not is_letter_or_digit(c) and not is_accent(c))
  runs.filter(run => run.chars.any(is_letter_or_digit))
}

fn is_accent(c: Char) -> Bool {
  unicode.category(c) is :nonspacing_mark | :spacing_mark | :enclosing_mark
}

fn letters_and_digits(text: Str) -> Text {
  var kept = ""
  for c in text.chars {
    if is_letter_or_digit(c) { kept.push_char(c) }
  }

  kept
}

fn is_letter_or_digit(c: Char) -> Bool {
  match unicode.category(c) {
    :decimal_number | :letter_number | :other_number => true
    // Unicode files some apostrophes and loose accents here, such as ʼ and ˆ.
    :modifier_letter => unicode.script(c) != :common
    else => unicode.is_letter(c)
  }
}
