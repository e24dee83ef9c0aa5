// What's left of a name without the details that people type differently.
import text_search
import unicode

// The name's letters and digits, in lower case and without accents.
pub fn bare(name: Str) -> Text {
  // Symbols have to go first, or ™ would be spelled out as TM.
  decomposed = unicode.nfkd(letters_and_digits(name))
  var plain = ""
  for c in letters_and_digits(text_search.fold(decomposed)).chars {
    plain.push_char(plain_letters.get(c) else c)
  }

  plain
}

// The runs of letters, digits and accents in a name, apart from any that are only accents.
pub fn words(name: Str) -> List<Str> {
  runs = unicode.split_where(name, c => not is_letter_or_digit(c) and not is_accent(c))
  runs.filter(run => run.chars.any(is_letter_or_digit))
}

fn is_accent(c: Char) -> Bool {
  unicode.category(c) is :nonspacing_mark | :spacing_mark | :enclosing_mark
}

fn letters_and_digits(text: Str) -> Text {
  var kept = ""
  for c in text.chars {
    if is_letter_or_digit(c) { kept.push_char(c) }
  }

  kept
}

fn is_letter_or_digit(c: Char) -> Bool {
  match unicode.category(c) {
    :decimal_number | :letter_number | :other_number => true
    // Unicode files some apostrophes and loose accents here, such as ʼ and ˆ.
    :modifier_letter => unicode.script(c) != :common
    else => unicode.is_letter(c)
  }
}

// The small letters that Unicode 17 names as one of a to z "with" a mark, but that keep it when
// they're decomposed and folded. test/letters.py checks this list against those names.
const marked_forms: List<(Char, Text)> = [
  ('a', "ᶏ"),
  ('b', "ᵬᶀꞗ"),
  ('c', "ɕꞓꞔ\u{1df1d}"),
  ('d', "ȡᵭᶁᶑꟈ\u{1df25}"),
  ('e', "ᶒⱸꬴ"),
  ('f', "ᵮᶂꞙ"),
  ('g', "ᶃꞡ"),
  ('h', "ɦⱨꞕ"),
  ('i', "ᶖ\u{1df1a}"),
  ('j', "ʝ"),
  ('k', "ᶄⱪꝁꝃꝅꞣ"),
  ('l', "ȴɫɬɭᶅⱡꝉꞎꬷꬸꬹ\u{1df11}\u{1df13}\u{1df26}"),
  ('m', "ɱᵯᶆꬺ"),
  ('n', "ȵɳᵰᶇꞑꞥꬻ\u{1df27}"),
  ('o', "ⱺꝋꝍ\u{1df1b}"),
  ('p', "ᵱᵽᶈꝑꝓꝕ"),
  ('q', "ʠꝗꝙ"),
  ('r', "ɼɽɾᵲᵳᶉꞧꭉ\u{1df16}\u{1df28}"),
  ('s', "ȿʂᵴᶊꞩꟊ\u{a7cd}\u{1df1e}\u{1df29}"),
  ('t', "ƫȶᵵ\u{1df09}\u{1df2a}"),
  ('u', "ᶙꞹꭎꭒ"),
  ('v', "ᶌⱱⱴꝟ"),
  ('w', "ⱳ"),
  ('x', "ᶍꭖꭗꭘꭙ"),
  ('y', "ỿꭚ"),
  ('z', "ɀʐʑᵶᶎⱬ"),
]

const plain_letters: Map<Char, Char> =
  Map.of_pairs(marked_forms.flat_map(((plain, forms)) => forms.chars.map(form => (form, plain))))
