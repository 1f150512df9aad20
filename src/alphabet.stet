// A supplied alphabet, which alone decides order and capitals.
import ./characters { UnicodeData }
import ./readings { Piece }

// A letter may be several characters, as Sh is. `all_caps` is its form in a word that's written
// in capitals, and only has to be given if the other letters' pairs don't lead to it.
pub data Letter { small: Text, capital: Text, all_caps: Text? = none }

// A sign, such as a space or a digit, is filed as a letter that is its own capital.
pub fn Letter.caseless(text: Str) -> Letter { Letter { small: text, capital: text } }

pub fn Letter.has_capital(self) -> Bool { @capital != @small }

// The three ways to write a row of letters, such as ts, Ts and TS.
pub data Forms { small: Text = "", capitalized: Text = "", all_caps: Text = "" }

pub type Alphabet {
  pub readonly letters: List<Letter>,
  // Every form of every letter, longest first, with the letter's place in the order.
  places: List<Piece<Int>>,
}

pub fn Alphabet.new(take letters: List<Letter>) -> Alphabet {
  var places = List<Piece<Int>>()
  for place, letter in letters {
    for text in [letter.small, letter.capital, all_caps(letter, letters)] {
      if not places.any(known => known.text == text) { places.push(Piece { text, meaning: place }) }
    }
  }

  places.sort_by(piece => -piece.text.size)
  Alphabet { letters, places }
}

fn all_caps(letter: Letter, letters: [Letter]) -> Text {
  if letter.all_caps is some(given) { return given }
  var text = ""
  for character in letter.capital.chars {
    alone = "{character}"
    text.add(letters.first_where(other => other.small == alone)?.capital else alone)
  }

  // A capital may join an accent that its small letter can't.
  UnicodeData.normalize(text)
}

// Returns the place of each of the text's letters, or none if it isn't written in this alphabet.
// As a reader would, this takes the longest letter that fits, so sh is one letter if it can be.
pub fn Alphabet.sort_key(self, text: Str) -> List<Int>? {
  var found = readings.list(@places, text, 1)
  found.pop()
}

// Returns none unless the text is a row of this alphabet's small letters.
pub fn Alphabet.forms(self, small: Str) -> Forms? {
  var forms = Forms {}, needs_capital = true
  for place in try @sort_key(small) {
    letter = @letters[place]
    forms.small.add(letter.small)
    forms.capitalized.add(if needs_capital { letter.capital } else { letter.small })
    forms.all_caps.add(all_caps(letter, @letters))
    if letter.has_capital() { needs_capital = false }
  }

  if forms.small == small { forms } else { none }
}
