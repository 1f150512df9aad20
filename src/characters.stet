// Asks Python's unicodedata about characters. characters.py answers the port. It's never asked
// about capitals or order, which only the supplied alphabets decide.

// A mark is an accent that sits on the character before it. Spaces count as invisible.
// `other_script` is a capital or a small letter, so the apostrophe ʼ and the º of Nº are `other`.
pub type Kind = cyrillic | latin | other_script | mark | invisible | other

pub data Character { kind: Kind, name: Text? }

// A Latin letter in a Cyrillic word, and the Cyrillic letter that it looks like, if any.
pub data Lookalike { typed: Char, resembles: Char? }

pub port UnicodeData {
  // Joins each letter and its accents into one character, where Unicode has one (NFC).
  normalize(text: Str) readonly -> Text

  look_up(character: Char) readonly -> Character

  // Lists each Latin letter that shares a word with a Cyrillic one, once.
  lookalikes(text: Str) readonly -> List<Lookalike>
}

// Names a character so that it can be told from those that look the same.
pub fn describe(character: Char) -> Text {
  Character { kind, name } = UnicodeData.look_up(character)
  code = "U+{Int(character).hex(4).upper_ascii()}"
  label = if name is some(known) { "{code} {known}" } else { code }
  if kind is :mark | :invisible { label } else { "{character} ({label})" }
}
