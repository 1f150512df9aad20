// A supplied alphabet, which alone decides order and capitals.
part proofs/alphabet

import ./characters { UnicodeData }
import ./letter_split { Piece }

// A letter may be several characters, as Sh is. `all_caps` is its form in a word that's written
// in capitals, and only has to be given if the other letters' pairs don't lead to it.
pub data Letter { small: Text, capital: Text, all_caps: Text? = none }

// A sign, such as a space or a digit, is filed as a letter that is its own capital.
pub fn Letter.caseless(text: Str) -> Letter { Letter { small: text, capital: text } }

pub fn Letter.has_capital(self) -> Bool { @capital != @small }

// The three ways to write a row of letters, such as ts, Ts and TS.
pub data Forms { small: Text = "", capitalized: Text = "", all_caps: Text = "" }

pub spec fn Forms.has(self, text: [u8]) -> Bool {
  text == @small or text == @capitalized or text == @all_caps
}

pub type Alphabet {
  pub readonly letters: List<Letter>,
  pub readonly written: List<Forms>,  // For each letter.
  // Every form of every letter, longest first, with the letter's place in the order.
  places: List<Piece>,
}
  claim @written.size == @letters.size and every at, letter in @letters {
    @written[at].small == letter.small and @written[at].capitalized == letter.capital
  }
  claim lists_each_form(@places, @written)

// A form that several letters share is filed under the earliest.
pub spec fn place_of(written: [Forms], text: [u8]) -> Int? {
  written.find_where(forms => forms.has(text))
}

// Whether the text is a row of this alphabet's letters.
pub spec fn Alphabet.can_write(self, text: [u8]) -> Bool {
  decreases text.size

  text.size == 0 or any size in 1..=text.size {
    place_of(@written, text[..size]) is not none and @can_write(text[size..])
  }
}

// Whether the first `size` bytes are a letter, and only letters follow.
spec fn Alphabet.fits(self, text: [u8], size: Int) -> Bool {
  0 < size <= text.size
    and place_of(@written, text[..size]) is not none
    and @can_write(text[size..])
}

// The size of the longest letter that fits, up to `most` bytes, or 0 if none does.
spec fn Alphabet.longest_fit(self, text: [u8], most: Int) -> Int {
  decreases most
  claim result == 0 or @fits(text, result)
  claim every size in result + 1..=most { not @fits(text, size) }

  if most <= 0 { 0 } else if @fits(text, most) { most } else { @longest_fit(text, most - 1) }
}

// The place of each of the text's letters in the supplied order. As a reader would, this takes the
// longest letter that fits, so sh is one letter if it can be.
pub spec fn Alphabet.filing(self, text: [u8]) -> [Int] {
  decreases text.size

  size = @longest_fit(text, text.size)
  if size == 0 { return [] }
  place = place_of(@written, text[..size]) else return []
  [place] + @filing(text[size..])
}

pub fn Alphabet.new(take letters: List<Letter>) -> Alphabet {
  claim result.letters == old letters
  claim every at, letter in result.letters {
    is_all_caps(result.written[at].all_caps, letter, result.letters)
  }

  written = letters.map(letter => Forms {
    small: letter.small,
    capitalized: letter.capital,
    all_caps: all_caps(letter, letters),
  })

  Alphabet { letters, places: places_of(written), written }
}

fn places_of(written: [Forms]) -> List<Piece> {
  claim lists_each_form(result, written)

  var places = List<Piece>()
  for place, forms in written {
    invariant every piece in places { place_of(written, piece.text) == piece.place }

    invariant every done in 0..place { has_forms(places, written[done]) }

    for text in [forms.small, forms.capitalized, forms.all_caps] {
      if not places.any(known => known.text == text) { places.push(Piece { text, place }) }
    }
  }

  places.sort_by(piece => -piece.text.size)
  places
}

// Each small letter in the text is replaced by the capital that it's paired with.
spec fn raised(text: [Char], letters: [Letter]) -> [u8] {
  text.flat_map(character => match letters.first_where(letter => letter.small == "{character}") {
    some(letter) => letter.capital.bytes
    none => "{character}".bytes
  })
}

spec fn is_all_caps(form: Str, letter: Letter, letters: [Letter]) -> Bool {
  if letter.all_caps is some(given) {
    form == given
  } else {
    any UnicodeData.normalize(text) returned joined {
      text == raised(letter.capital.chars.remaining(), letters) and joined == form
    }
  }
}

fn all_caps(letter: Letter, letters: [Letter]) -> Text {
  claim is_all_caps(result, letter, letters)

  if letter.all_caps is some(given) { return given }
  var text = ""
  capital = letter.capital.char_list()
  for at, character in capital {
    invariant text == raised(capital[..at], letters)

    alone = "{character}"
    text.add(letters.first_where(other => other.small == alone)?.capital else alone)
  }

  // A capital may join an accent that its small letter can't.
  UnicodeData.normalize(text)
}

pub fn Alphabet.has_letter(self, text: Str) -> Bool { @places.any(piece => piece.text == text) }

pub fn Alphabet.sort_key(self, text: Str) -> List<Int>? {
  claim never panics
  claim terminates
  claim (result is not none) == @can_write(text)
  claim if result is some(key) { key == @filing(text) }

  // These say that splitting by `places` succeeds just when it should, and finds the right letters.
  proof splits_what_it_can_write(self, text)
  proof splits_longest_first(self, text)
  letter_split.split(@places, text)
}

// Whether the key is what's left of the whole when just the spaces at its ends are removed.
pub spec fn Alphabet.is_trimmed(self, key: [Int], whole: [Int]) -> Bool {
  space = @letters.find(Letter { small: " ", capital: " " })
  (every place in key.first_items(1) + key.last_items(1) { place != space })
    and any start in 0..=whole.size - key.size {
      whole[start..start + key.size] == key
        and every at, place in whole { start <= at < start + key.size or place == space }
    }
}

pub fn Alphabet.trim(self, key: [Int]) -> List<Int> {
  claim never panics
  claim @is_trimmed(result, key)

  space = @letters.find(Letter.caseless(" "))
  first = key.find_where(place => place != space) else return []
  last = key.find_last_where(place => place != space) else panic("there's a first")
  copy key[first..last + 1]
}

// Whether the text is the letters at these places, each in one of its forms.
pub spec fn Alphabet.spells(self, key: [Int], text: [u8]) -> Bool {
  decreases key.size

  if key.size == 0 { return text.size == 0 }
  forms = @written.get(key[0]) else return false
  any size in 1..=text.size { forms.has(text[..size]) and @spells(key[1..], text[size..]) }
}

// No letter of a name is skipped, added or mistaken for another when it's filed.
pub proof fn filing_spells_text(alphabet: Alphabet, text: [u8]) {
  require alphabet.can_write(text)
  decreases text.size
  claim alphabet.spells(alphabet.filing(text), text)

  size = alphabet.longest_fit(text, text.size)
  if size > 0 { filing_spells_text(alphabet, text[size..]) }
}

spec fn Alphabet.forms_at(self, place: Int) -> Forms { @written.get(place) else Forms {} }

spec fn Alphabet.in_small(self, key: [Int]) -> [u8] {
  key.flat_map(place => @forms_at(place).small.bytes)
}

spec fn Alphabet.in_all_caps(self, key: [Int]) -> [u8] {
  key.flat_map(place => @forms_at(place).all_caps.bytes)
}

spec fn Alphabet.first_with_capital(self, key: [Int]) -> Int? {
  key.find_where(place => @forms_at(place).capitalized != @forms_at(place).small)
}

spec fn Alphabet.capitalized(self, key: [Int]) -> [u8] {
  first = @first_with_capital(key) else return @in_small(key)
  @in_small(key[..first]) + @forms_at(key[first]).capitalized.bytes + @in_small(key[first + 1..])
}

// Whether the text is a row of this alphabet's small letters.
pub spec fn Alphabet.is_small(self, text: [u8]) -> Bool {
  @can_write(text) and @in_small(@filing(text)) == text
}

// Whether these are the forms that the supplied pairs give a row of small letters.
pub spec fn Alphabet.gives(self, small: [u8], forms: Forms) -> Bool {
  @is_small(small)
    and forms.small == small
    and forms.capitalized == @capitalized(@filing(small))
    and forms.all_caps == @in_all_caps(@filing(small))
}

pub spec fn Alphabet.can_write_each(self, forms: Forms) -> Bool {
  @can_write(forms.small) and @can_write(forms.capitalized) and @can_write(forms.all_caps)
}

pub fn Alphabet.forms(self, small: Str) -> Forms? {
  claim (result is not none) == @is_small(small)
  claim if result is some(forms) { @gives(small, forms) and @can_write_each(forms) }

  key = try @sort_key(small)
  var forms = Forms {}, needs_capital = true
  for at, place in key {
    invariant forms.small == @in_small(key[..at])
    invariant forms.capitalized == @capitalized(key[..at])
    invariant forms.all_caps == @in_all_caps(key[..at])
    invariant needs_capital
      == key[..at].all(done => @forms_at(done).capitalized == @forms_at(done).small)

    letter = @letters[place]
    forms.small.add(letter.small)
    forms.capitalized.add(if needs_capital { letter.capital } else { letter.small })
    forms.all_caps.add(@written[place].all_caps)
    if letter.has_capital() { needs_capital = false }
  }

  proof writes_row(self, key)
  proof writes_capitalized(self, key)
  if forms.small == small { forms } else { none }
}
