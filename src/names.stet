// How names are compared. Each is first made `tidy`, whether it's from a file or the command line.
// Then it's put in one of three forms, depending on the question:
//
//     Are these two...     Compare      Which ignores
//     the same in print?   as_printed   how an accent was typed
//     the same name?       key_of       that, and case
//     too alike?           letters_of   all but the plain letters and digits
//
// Claims call `unicode.nfc` and `unicode.name_key` themselves, so that a slip in the first two
// forms can't change them too.
//
// What a name can't contain depends on the line that it's in, so statements.stet and map_file.stet
// have those rules.
import unicode
import ./spelling

// One space between words, and none at either end. It's inline since every line of a file is
// tidied.
pub inline fn tidy(text: Str) -> Text { unicode.words(text).join(" ") }

// For the names in captions, where a reader can tell "Jan" from "jan".
pub fn as_printed(name: Str) -> Text { unicode.nfc(name) }

// For looking up a place, a crossing, a group or a rider, and for seeing that one is listed twice.
pub fn key_of(name: Str) -> Text { unicode.name_key(name) }

// For refusing a crossing or a group whose name may be a second spelling of another's. Starting
// from the key gives the same letters to all the names that count as the same.
pub fn letters_of(name: Str) -> Text { spelling.bare(key_of(name)) }
