// Compares names as someone who reads them on a sheet would.

import unicode

// Returns what a reader can make out of the name. Spaces at its ends, the number of spaces in a
// row, and characters that are invisible or are printed as a mark of replacement don't count.
pub fn appearance(name: Str) -> Text {
  var legible = ""
  for c in name.chars {
    if c.is_unsafe_to_print() or c == '\u{fffd}' or unicode.is_default_ignorable(c) { continue }
    legible.push_char(c)
  }

  unicode.nfc(unicode.words(legible).join(" "))
}

// No name is blank, and no two look the same.
pub spec fn are_clear(names: [Text]) -> Bool {
  every i in 0..names.size {
    appearance(names[i]) != "" and every j in 0..i { appearance(names[i]) != appearance(names[j]) }
  }
}

// Each holds the name's index.
pub type Unclear = blank(Size) | repeated(Size)

// Returns the first name that's blank or looks like an earlier one.
pub fn find_unclear(names: [Text]) -> Unclear? {
  claim (result is none) == are_clear(names)

  var seen = Set<Text>()
  for index, name in names {
    invariant every i in 0..index { seen.has(appearance(names[i])) }
    invariant every shown in seen {
      any i in 0..index { appearance(names[i]) == shown }
    }

    shown = appearance(name)
    if shown == "" { return :blank(index) }
    if seen.has(shown) { return :repeated(index) }
    seen.add(shown)
  }

  none
}
