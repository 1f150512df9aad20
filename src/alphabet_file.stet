// Reads a file's letter order and capitalization pairs.
import ./all_caps { adds_no_small_letter }
import ./alphabet { Alphabet, Letter }
import ./characters { Kind, UnicodeData }
import ./sections { Invalid, Row }

// The register's alphabet. Its signs are kept as they are by every table, and sort before letters.
pub type Source { pub readonly signs: List<Letter>, pub readonly letters: List<Letter> }
  claim every letter in @signs + @letters {
    is_one_character(letter.small) and is_one_character(letter.capital)
  }

spec fn is_one_character(text: [u8]) -> Bool { utf8_chars(text).size == 1 }

pub fn Source.alphabet(self) -> Alphabet {
  claim result.letters == @signs + @letters

  Alphabet(@signs + @letters)
}

pub spec fn Source.pairs(self, small: Char, capital: Char) -> Bool {
  any letter in @letters { letter.small == "{small}" and letter.capital == "{capital}" }
}

// Returns none if it isn't one of the small letters.
pub fn Source.capital_of(self, small: Char) -> Char? {
  claim if result is some(capital) { @pairs(small, capital) }

  text = "{small}"
  only_character((try @letters.first_where(letter => letter.small == text)).capital)
}

pub fn only_character(text: Str) -> Char {
  proved require utf8_chars(text).size == 1
  claim never panics
  claim text == "{result}"

  [only] = text.char_list() else panic("a source letter is one character")
  only
}

// What a row lists.
table Listed      | label: Str {
  sign            | "a sign"
  cyrillic_letter | "a Cyrillic letter"
  latin_letter    | "a Latin letter"
}

// A Latin letter may include an accent, an apostrophe or the like.
table may_contain(listed: Listed, kind: Kind) -> Bool {
  :sign            | :other                    => true
  :cyrillic_letter | :cyrillic                 => true
  :latin_letter    | :latin or :mark or :other => true
  _                | _                         => false
}

// The signs are the space, and then the words under [signs], in order.
spec fn are_signs_of(signs: [Letter], rows: [Row]) -> Bool {
  are_signs_for(signs, rows.filter(row => row.section is :signs).flat_map(row => row.words))
}

spec fn are_signs_for(signs: [Letter], words: [Text]) -> Bool {
  signs
    == [Letter { capital: " ", small: " " }]
      + words.map(word => Letter { capital: word, small: word })
}

spec fn is_letter_of(letter: Letter, row: Row) -> Bool {
  match row.words {
    [only] => letter == Letter { capital: only, small: only }
    [capital, small] => letter == Letter { capital, small }
    [capital, small, all_caps] => letter == Letter { capital, small, all_caps }
    else => false
  }
}

// There's one letter for each row under [letters], in order.
spec fn are_letters_of(letters: [Letter], rows: [Row]) -> Bool {
  listed = rows.filter(row => row.section is :letters)
  letters.size == listed.size and every at, row in listed { is_letter_of(letters[at], row) }
}

pub fn read_source(text: Str) -> Source {
  claim if succeeds {
    any sections.read(from, _) returned rows {
      from == text and are_signs_of(result.signs, rows) and are_letters_of(result.letters, rows)
    }
  }

  rows = sections.read(text, [:letters, :signs])
  for row in rows {
    if row.words.first_where(word => word.char_count() != 1) is some(word) {
      fail row.invalid("{word} is more than one character")
    }
  }

  prove every row in rows {
    every word in row.words { is_one_character(word) }
  }

  signs = read_signs(rows)
  letters = read_letters(rows, :cyrillic_letter)
  prove every word in rows.filter(row => row.section is :signs).flat_map(row => row.words) {
    is_one_character(word)
  }

  prove every sign in signs {
    is_one_character(sign.small) and is_one_character(sign.capital)
  }

  Source { signs, letters }
}

// The alphabet has the source's signs, and then the rows' letters in order. A sign that's also one
// of those letters is only filed where its row puts it.
pub spec fn is_latin_of(alphabet: Alphabet, rows: [Row], source: Source) -> Bool {
  letters = alphabet.letters.last_items(rows.filter(row => row.section is :letters).size)
  signs = source.signs.filter(sign => not letters.any(letter => letter.small == sign.small))
  are_letters_of(letters, rows) and alphabet.letters == signs + letters
}

// None of the rows' letters has an all-caps form that adds a small letter to its capital.
pub spec fn has_valid_all_caps(alphabet: Alphabet, rows: [Row]) -> Bool {
  every forms in alphabet.written.last_items(rows.filter(row => row.section is :letters).size) {
    adds_no_small_letter(forms.all_caps, forms.capitalized)
  }
}

pub fn read_latin(rows: [Row], source: Source) -> Alphabet {
  claim if succeeds {
    is_latin_of(result, rows, source) and has_valid_all_caps(result, rows)
  }

  letters = read_letters(rows, :latin_letter)
  signs = source.signs.filter(sign => not letters.any(letter => letter.small == sign.small))
  alphabet = Alphabet(signs + letters)
  written = alphabet.written.last_items(letters.size)
  for at, row in rows.filter(row => row.section is :letters) {
    invariant every forms in written[..at] {
      adds_no_small_letter(forms.all_caps, forms.capitalized)
    }

    mistake = all_caps.mistake(letters[at], written[at].all_caps, letters)
    if mistake is some(message) { fail row.invalid(message) }
  }

  alphabet
}

fn read_signs(rows: [Row]) -> List<Letter> {
  claim if succeeds { are_signs_of(result, rows) }

  var signs: List<Letter> = [Letter.caseless(" ")]
  sign_rows = rows.filter(row => row.section is :signs)
  for done, row in sign_rows {
    check_characters(row, :sign)
    for at, word in row.words {
      invariant are_signs_for(
        signs,
        sign_rows[..done].flat_map(earlier => earlier.words) + row.words[..at],
      )

      if signs.has(Letter.caseless(word)) { fail row.invalid("{word} is listed twice") }
      signs.push(Letter.caseless(word))
    }
  }

  signs
}

fn read_letters(rows: [Row], listed: Listed) -> List<Letter> {
  claim if succeeds { are_letters_of(result, rows) }

  var letters = List<Letter>()
  for row in rows.filter(row => row.section is :letters) {
    check_characters(row, listed)
    letter = match row.words {
      [only] => Letter.caseless(only)
      [capital, small] => Letter { capital, small }
      [capital, small, all_caps] if listed is :latin_letter => Letter { capital, small, all_caps }
      else => fail row.invalid("expected a capital and then its small letter")
    }

    // Latin letters may share a capital, as i and ı did in the alphabet of 2018.
    for earlier in letters {
      if row.words.has(earlier.small) { fail row.invalid("{earlier.small} is listed twice") }
      shares_capital = earlier.capital == letter.capital and listed is :cyrillic_letter
      if earlier.capital == letter.small or shares_capital {
        fail row.invalid("{earlier.capital} is listed twice")
      }
    }

    letters.push(letter)
  }

  if letters.is_empty() {
    fail Invalid { line: none, message: "there's nothing under [letters]" }
  }

  letters
}

// A lookalike in an alphabet would hold good names, or hide a collision. So would a letter that
// starts with an accent, which joins whatever is written before it.
fn check_characters(row: Row, listed: Listed) {
  for word in row.words {
    for at, character in word.char_list() {
      kind = UnicodeData.look_up(character).kind
      if not may_contain(listed, kind) or (at == 0 and kind is :mark) {
        fail row.invalid("{characters.describe(character)} isn't {listed.label}")
      }
    }
  }
}
