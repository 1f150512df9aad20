import unicode

fn source_mistake(text: Str) -> Text {
  _ = read_source(text) catch e { return "{e.line else 0}: {e.message}" }
  "none"
}

pub fn latin_letters(rows: Str) -> List<Letter> {
  source = read_source("[signs]\n- '\n[letters]\nА а")
  read_latin(sections.read("[letters]\n{rows}", [:letters]), source).letters
}

test "a source alphabet is read in order, with its accents joined" {
  source =
    read_source("\u{feff}# Kazakh\r\n[letters]\r\n\r\n И\u{306}\tи\u{306} \r\nь\r\n[signs]\r\n[ ]")
  expect source.letters == [Letter { capital: "Й", small: "й" }, Letter.caseless("ь")]
  expect source.signs.map(sign => sign.small) == [" ", "[", "]"]
}

test "a mistake in a source alphabet is refused, with its line" {
  expect source_mistake("") == "0: there's nothing under [letters]"
  expect source_mistake("А а") == "1: expected the heading [letters] or [signs]"
  expect source_mistake("[letters]\n[spellings]") == "2: expected the heading [letters] or [signs]"
  expect source_mistake("[letters]\nА а Б") == "2: expected a capital and then its small letter"
  expect source_mistake("[letters]\nАа") == "2: Аа is more than one character"
  expect source_mistake("[letters]\nА а\nБ а") == "3: а is listed twice"
  expect source_mistake("[letters]\nА а\nа б") == "3: а is listed twice"
  expect source_mistake("[letters]\nА а\nА б") == "3: А is listed twice"
  expect source_mistake("[letters]\nА а\nБ А") == "3: А is listed twice"
  expect source_mistake("[signs]\n- . -") == "2: - is listed twice"
}

test "a lookalike in an alphabet is refused" {
  expect source_mistake("[letters]\nІ i")
    == "2: i (U+0069 LATIN SMALL LETTER I) isn't a Cyrillic letter"
  expect source_mistake("[signs]\nI") == "2: I (U+0049 LATIN CAPITAL LETTER I) isn't a sign"
  expect latin_letters("Ə \u{4d9}") fails Invalid {
    message: "ә (U+04D9 CYRILLIC SMALL LETTER SCHWA) isn't a Latin letter",
    ..,
  }
}

test "a Greek lookalike in an alphabet is refused too" {
  expect latin_letters("O o\n\u{39f} \u{3bf}") fails Invalid {
    message: "\u{39f} (U+039F GREEK CAPITAL LETTER OMICRON) isn't a Latin letter",
    ..,
  }
}

test "a letter is accepted just in an alphabet of its own script, and never as a sign" {
  // These are the Latin, Greek, Coptic, Cyrillic and Armenian letters that have a capital.
  for code in 0x41..0x587 {
    letter = Char.of(u32(code)) else panic("it isn't a surrogate")
    if not unicode.is_letter(letter) or unicode.upper_char(letter) == letter { continue }
    script = unicode.script(letter)
    is_accepted = (latin_letters("{letter}").size > 0) catch _ { false }
    expect is_accepted == (script is :latin)
    expect (source_mistake("[letters]\n{letter}") == "none") == (script is :cyrillic)
    expect source_mistake("[signs]\n{letter}").ends_with("isn't a sign")
  }
}

test "a Latin letter may have an accent, but can't start with one" {
  expect latin_letters("N\u{304} n\u{304}").last()?.small == "n\u{304}"
  expect latin_letters("A\u{2bc} a\u{2bc}").last()?.small == "a\u{2bc}"
  expect latin_letters("\u{304}") fails Invalid { line: some(2), .. }
}

test "Latin letters may share a capital, and may be signs" {
  expect latin_letters("I i\nI ı\n'").map(letter => letter.small) == [" ", "-", "i", "ı", "'"]
  expect latin_letters("I i\nİ i") fails Invalid { message: "i is listed twice", .. }
}
