expect tidy(" Het\t\u{a0} Schouw ") == "Het Schouw"

// Whether the two are the same in print, the same name, and too alike.
fn compare(a: Str, b: Str) -> (Bool, Bool, Bool) {
  (as_printed(a) == as_printed(b), key_of(a) == key_of(b), letters_of(a) == letters_of(b))
}

test "each form of a name ignores more than the one before" {
  expect compare("Ren\u{e9} 1", "Rene\u{301} 1") == (true, true, true)
  expect compare("René 1", "RENÉ 1") == (false, true, true)
  expect compare("René 1", each("Rene 1", "René-1", "René1")) == (false, false, true)
  expect compare("René 1", each("René 2", "Renée 1")) == (false, false, false)
}
