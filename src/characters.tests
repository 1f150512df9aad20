import unicode

test "an accent typed apart joins its letter" {
  expect UnicodeData.normalize("Абаи\u{306}") == "Абай"
  expect UnicodeData.normalize("I\u{307}le") == "İle"
}

test "normalizing leaves dotless letters and signs alone" {
  expect UnicodeData.normalize("ı I №5") == "ı I №5"
}

test "a Latin letter in a Cyrillic word is spotted, once" {
  expect UnicodeData.lookalikes("Тaрaз") == [Lookalike { typed: 'a', resembles: '\u{430}' }]
  expect UnicodeData.lookalikes("Есiл") == [Lookalike { typed: 'i', resembles: '\u{456}' }]
  expect UnicodeData.lookalikes("Ор\u{eb}л") == [Lookalike { typed: 'ë', resembles: '\u{451}' }]
  expect UnicodeData.lookalikes("Тара\u{ad}z") == [Lookalike { typed: 'z', resembles: none }]
}

test "a word in one script has no lookalikes" {
  expect UnicodeData.lookalikes(each("Тараз", "Алматы-II", "Expo даңғылы", "")).is_empty()
}

test "each suggestion is a Cyrillic letter" {
  for typed in "AaBCcEeHhIiKkMOoPpTXxYyƏəǝƟɵF".chars {
    expect UnicodeData.lookalikes("ж{typed}")[0].resembles is some(suggested)
      and unicode.script(suggested) is :cyrillic
  }
}

test "a character is described by its name, and shown if it can stand alone" {
  expect describe('ь') == "ь (U+044C CYRILLIC SMALL LETTER SOFT SIGN)"
  expect describe('\u{301}') == "U+0301 COMBINING ACUTE ACCENT"
  expect describe('\u{a0}') == "U+00A0 NO-BREAK SPACE"
  expect describe('\u{1b}') == "U+001B"
}
