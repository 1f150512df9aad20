// A supplied alphabet, which alone decides order and capitals.
part proofs/alphabet

import ./characters { UnicodeData }
import ./readings { Piece }

// A letter may be several characters, as Sh is. `all_caps` is its form in a word that's written
// in capitals, and only has to be given if the other letters' pairs don't lead to it.
pub data Letter { small: Text, capital: Text, all_caps: Text? = none }

// A sign, such as a space or a digit, is filed as a letter that is its own capital.
pub fn Letter.caseless(text: Str) -> Letter { Letter { small: text, capital: text } }

pub fn Letter.has_capital(self) -> Bool { @capital != @small }

// The three ways to write a row of letters, such as ts, Ts and TS.
pub data Forms { small: Text = "", capitalized: Text = "", all_caps: Text = "" }

pub spec fn Forms.has(self, text: [u8]) -> Bool {
  text == @small or text == @capitalized or text == @all_caps
}

pub type Alphabet {
  pub readonly letters: List<Letter>,
  pub readonly written: List<Forms>,  // For each letter.
  // Every form of every letter, longest first, with the letter's place in the order.
  places: List<Piece<Int>>,
}
  claim @written.size == @letters.size and every at, letter in @letters {
    @written[at].small == letter.small and @written[at].capitalized == letter.capital
  }
  claim lists_each_form(@places, @written)

// A form that several letters share is filed under the earliest.
pub spec fn place_of(written: [Forms], text: [u8]) -> Int? {
  written.find_where(forms => forms.has(text))
}

// Whether the text is a row of this alphabet's letters.
pub spec fn Alphabet.can_write(self, text: [u8]) -> Bool {
  decreases text.size

  text.size == 0 or any size in 1..=text.size {
    place_of(@written, text[..size]) is not none and @can_write(text[size..])
  }
}

// Whether the first `size` bytes are a letter, and only letters follow.
spec fn Alphabet.fits(self, text: [u8], size: Int) -> Bool {
  0 < size <= text.size
    and place_of(@written, text[..size]) is not none
    and @can_write(text[size..])
}

// The size of the longest letter that fits, up to `most` bytes, or 0 if none does.
spec fn Alphabet.longest_fit(self, text: [u8], most: Int) -> Int {
  decreases most
  claim result == 0 or @fits(text, result)
  claim every size in result + 1..=most { not @fits(text, size) }

  if most <= 0 { 0 } else if @fits(text, most) { most } else { @longest_fit(text, most - 1) }
}

// The place of each of the text's letters in the supplied order. As a reader would, this takes the
// longest letter that fits, so sh is one letter if it can be.
pub spec fn Alphabet.filing(self, text: [u8]) -> [Int] {
  decreases text.size

  size = @longest_fit(text, text.size)
  if size == 0 { return [] }
  place = place_of(@written, text[..size]) else return []
  [place] + @filing(text[size..])
}

pub fn Alphabet.new(take letters: List<Letter>) -> Alphabet {
  claim result.letters == old letters

  written = letters.map(letter => Forms {
    small: letter.small,
    capitalized: letter.capital,
    all_caps: all_caps(letter, letters),
  })

  Alphabet { letters, places: places_of(written), written }
}

fn places_of(written: [Forms]) -> List<Piece<Int>> {
  claim lists_each_form(result, written)

  var places = List<Piece<Int>>()
  for place, forms in written {
    invariant every piece in places { place_of(written, piece.text) == piece.meaning }
    invariant every done in 0..place { has_forms(places, written[done]) }

    for text in [forms.small, forms.capitalized, forms.all_caps] {
      if not places.any(known => known.text == text) { places.push(Piece { text, meaning: place }) }
    }
  }

  places.sort_by(piece => -piece.text.size)
  places
}

fn all_caps(letter: Letter, letters: [Letter]) -> Text {
  if letter.all_caps is some(given) { return given }
  var text = ""
  for character in letter.capital.chars {
    alone = "{character}"
    text.add(letters.first_where(other => other.small == alone)?.capital else alone)
  }

  // A capital may join an accent that its small letter can't.
  UnicodeData.normalize(text)
}

pub fn Alphabet.sort_key(self, text: Str) -> List<Int>? {
  claim never panics
  claim terminates
  claim (result is not none) == @can_write(text)
  claim if result is some(key) { key == @filing(text) }

  proof counts_what_it_can_write(self, text)
  proof reads_longest_first(self, text)
  var found = readings.list(@places, text, 1)
  found.pop()
}

// Whether the text is the letters at these places, each in one of its forms.
pub spec fn Alphabet.spells(self, key: [Int], text: [u8]) -> Bool {
  decreases key.size

  if key.size == 0 { return text.size == 0 }
  forms = @written.get(key[0]) else return false
  any size in 1..=text.size { forms.has(text[..size]) and @spells(key[1..], text[size..]) }
}

// No letter of a name is skipped, added or mistaken for another when it's filed.
pub proof fn filing_spells_text(alphabet: Alphabet, text: [u8]) {
  require alphabet.can_write(text)
  decreases text.size
  claim alphabet.spells(alphabet.filing(text), text)

  size = alphabet.longest_fit(text, text.size)
  if size > 0 { filing_spells_text(alphabet, text[size..]) }
}

// Returns none unless the text is a row of this alphabet's small letters.
pub fn Alphabet.forms(self, small: Str) -> Forms? {
  var forms = Forms {}, needs_capital = true
  for place in try @sort_key(small) {
    letter = @letters[place]
    forms.small.add(letter.small)
    forms.capitalized.add(if needs_capital { letter.capital } else { letter.small })
    forms.all_caps.add(@written[place].all_caps)
    if letter.has_capital() { needs_capital = false }
  }

  if forms.small == small { forms } else { none }
}
