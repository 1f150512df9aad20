// Reads a file's letter order and capitalization pairs.
import unicode
import ./alphabet { Alphabet, Letter }
import ./characters { Kind, UnicodeData }
import ./sections { Invalid, Row }

// The register's alphabet. Its signs are kept as they are by every table, and sort before letters.
pub type Source { pub readonly signs: List<Letter>, pub readonly letters: List<Letter> }
  claim every letter in @signs + @letters {
    is_one_character(letter.small) and is_one_character(letter.capital)
  }

spec fn is_one_character(text: [u8]) -> Bool { utf8_chars(text).size == 1 }

pub fn Source.alphabet(self) -> Alphabet {
  claim result.letters == @signs + @letters

  Alphabet(@signs + @letters)
}

pub spec fn Source.pairs(self, small: Char, capital: Char) -> Bool {
  any letter in @letters { letter.small == "{small}" and letter.capital == "{capital}" }
}

// Returns none if it isn't one of the small letters.
pub fn Source.capital_of(self, small: Char) -> Char? {
  claim if result is some(capital) { @pairs(small, capital) }

  text = "{small}"
  only_character((try @letters.first_where(letter => letter.small == text)).capital)
}

pub fn only_character(text: Str) -> Char {
  proved require utf8_chars(text).size == 1
  claim never panics
  claim text == "{result}"

  [only] = text.char_list() else panic("a source letter is one character")
  only
}

// What a row lists.
table Listed      | label: Str {
  sign            | "a sign"
  cyrillic_letter | "a Cyrillic letter"
  latin_letter    | "a Latin letter"
}

// A Latin letter may include an accent, an apostrophe or the like.
table may_contain(listed: Listed, kind: Kind) -> Bool {
  :sign            | :other                    => true
  :cyrillic_letter | :cyrillic                 => true
  :latin_letter    | :latin or :mark or :other => true
  _                | _                         => false
}

// The signs are the space, and then the words under [signs], in order.
spec fn are_signs_of(signs: [Letter], rows: [Row]) -> Bool {
  are_signs_for(signs, rows.filter(row => row.section is :signs).flat_map(row => row.words))
}

spec fn are_signs_for(signs: [Letter], words: [Text]) -> Bool {
  signs
    == [Letter { capital: " ", small: " " }]
      + words.map(word => Letter { capital: word, small: word })
}

spec fn is_letter_of(letter: Letter, row: Row) -> Bool {
  match row.words {
    [only] => letter == Letter { capital: only, small: only }
    [capital, small] => letter == Letter { capital, small }
    [capital, small, all_caps] => letter == Letter { capital, small, all_caps }
    else => false
  }
}

// There's one letter for each row under [letters], in order.
spec fn are_letters_of(letters: [Letter], rows: [Row]) -> Bool {
  listed = rows.filter(row => row.section is :letters)
  letters.size == listed.size and every at, row in listed { is_letter_of(letters[at], row) }
}

pub fn read_source(text: Str) -> Source {
  claim if succeeds {
    any sections.read(from, _) returned rows {
      from == text and are_signs_of(result.signs, rows) and are_letters_of(result.letters, rows)
    }
  }

  rows = sections.read(text, [:letters, :signs])
  for row in rows {
    if row.words.first_where(word => word.char_count() != 1) is some(word) {
      fail row.invalid("{word} is more than one character")
    }
  }

  prove every row in rows {
    every word in row.words { is_one_character(word) }
  }

  signs = read_signs(rows)
  letters = read_letters(rows, :cyrillic_letter)
  prove every word in rows.filter(row => row.section is :signs).flat_map(row => row.words) {
    is_one_character(word)
  }

  prove every sign in signs {
    is_one_character(sign.small) and is_one_character(sign.capital)
  }

  Source { signs, letters }
}

// Whether it's given or follows from the pairs, an all-caps form has no small letter that its
// capital lacks.
spec fn adds_no_small_letter(all_caps: Str, capital: Str) -> Bool {
  every character in all_caps.char_list() {
    if unicode.is_lower(character) { capital.contains("{character}") }
  }
}

// The source's signs come first. If one is a letter here, it's filed where this alphabet puts it.
pub spec fn is_latin_of(alphabet: Alphabet, rows: [Row], source: Source) -> Bool {
  letters = alphabet.letters.last_items(rows.filter(row => row.section is :letters).size)
  signs = source.signs.filter(sign => not letters.any(letter => letter.small == sign.small))
  are_letters_of(letters, rows)
    and alphabet.letters == signs + letters
    and every forms in alphabet.written.last_items(letters.size) {
      adds_no_small_letter(forms.all_caps, forms.capitalized)
    }
}

pub fn read_latin(rows: [Row], source: Source) -> Alphabet {
  claim if succeeds { is_latin_of(result, rows, source) }

  letters = read_letters(rows, :latin_letter)
  signs = source.signs.filter(sign => not letters.any(letter => letter.small == sign.small))
  alphabet = Alphabet(signs + letters)
  written = alphabet.written.last_items(letters.size)
  for at, row in rows.filter(row => row.section is :letters) {
    invariant every forms in written[..at] {
      adds_no_small_letter(forms.all_caps, forms.capitalized)
    }

    mistake = all_caps_mistake(letters[at], written[at].all_caps, letters)
    if mistake is some(message) { fail row.invalid(message) }
  }

  alphabet
}

// Either the row or the other pairs have to say how a letter is written among capitals.
fn all_caps_mistake(letter: Letter, form: Str, letters: [Letter]) -> Text? {
  claim if result is none { adds_no_small_letter(form, letter.capital) }

  added = form.char_list().filter(character => not letter.capital.contains("{character}"))
  adds_small = added.any(character => has_small_letter(character))
  if letter.all_caps is not none {
    is_valid = not adds_small and added.all(character => may_be_capital(character, letters))
    return if is_valid { none } else { "{form} isn't an all-caps form of {letter.capital}" }
  }

  if adds_small {
    return "{letter.capital} needs its all-caps form, since the pairs give {form}"
  }

  if not letter.has_capital() { return none }
  unpaired = try letter.capital.char_list().first_where(character => {
    letter.small.contains("{character}")
      and UnicodeData.look_up(character).kind is :latin
      and not letters.any(other => other.small == "{character}")
  })

  "{letter.capital} needs its all-caps form, since no pair gives the capital of {unpaired}"
}

// A titlecase character, such as ǅ, is a capital and a small letter in one.
fn has_small_letter(character: Char) -> Bool {
  unicode.is_lower(character) or unicode.category(character) is :titlecase_letter
}

// A character is also small if some letter has it, and that letter's capital doesn't.
fn may_be_capital(character: Char, letters: [Letter]) -> Bool {
  alone = "{character}"
  UnicodeData.look_up(character).kind is :latin | :mark
    and not letters.any(
      letter => letter.small.contains(alone) and not letter.capital.contains(alone)
    )
}

fn read_signs(rows: [Row]) -> List<Letter> {
  claim if succeeds { are_signs_of(result, rows) }

  var signs: List<Letter> = [Letter.caseless(" ")]
  sign_rows = rows.filter(row => row.section is :signs)
  for done, row in sign_rows {
    check_characters(row, :sign)
    for at, word in row.words {
      invariant are_signs_for(
        signs,
        sign_rows[..done].flat_map(earlier => earlier.words) + row.words[..at],
      )

      if signs.has(Letter.caseless(word)) { fail row.invalid("{word} is listed twice") }
      signs.push(Letter.caseless(word))
    }
  }

  signs
}

fn read_letters(rows: [Row], listed: Listed) -> List<Letter> {
  claim if succeeds { are_letters_of(result, rows) }

  var letters = List<Letter>()
  for row in rows.filter(row => row.section is :letters) {
    check_characters(row, listed)
    letter = match row.words {
      [only] => Letter.caseless(only)
      [capital, small] => Letter { capital, small }
      [capital, small, all_caps] if listed is :latin_letter => Letter { capital, small, all_caps }
      else => fail row.invalid("expected a capital and then its small letter")
    }

    // Latin letters may share a capital, as i and ı did in the alphabet of 2018.
    for earlier in letters {
      if row.words.has(earlier.small) { fail row.invalid("{earlier.small} is listed twice") }
      shares_capital = earlier.capital == letter.capital and listed is :cyrillic_letter
      if earlier.capital == letter.small or shares_capital {
        fail row.invalid("{earlier.capital} is listed twice")
      }
    }

    letters.push(letter)
  }

  if letters.is_empty() {
    fail Invalid { line: none, message: "there's nothing under [letters]" }
  }

  letters
}

// A lookalike in an alphabet would hold good names, or hide a collision. So would a letter that
// starts with an accent, which joins whatever is written before it.
fn check_characters(row: Row, listed: Listed) {
  for word in row.words {
    for at, character in word.char_list() {
      kind = UnicodeData.look_up(character).kind
      if not may_contain(listed, kind) or (at == 0 and kind is :mark) {
        fail row.invalid("{characters.describe(character)} isn't {listed.label}")
      }
    }
  }
}
