// Shows that searching an alphabet's `places` finds what its letters alone define, and that
// whatever is put together from its letters can be filed.
part of alphabet

spec fn has_text(places: [Piece], text: [u8]) -> Bool {
  any piece in places { piece.text == text }
}

spec fn has_forms(places: [Piece], forms: Forms) -> Bool {
  has_text(places, forms.small)
    and has_text(places, forms.capitalized)
    and has_text(places, forms.all_caps)
}

spec fn lists_each_form(places: [Piece], written: [Forms]) -> Bool {
  (every piece in places { place_of(written, piece.text) == piece.place })
    and (every forms in written { has_forms(places, forms) })
    and every j in 0..places.size {
      every i in 0..j { places[i].text.size >= places[j].text.size }
    }
}

proof fn splits_what_it_can_write(alphabet: Alphabet, text: [u8]) {
  decreases text.size
  claim alphabet.can_write(text) == letter_split.can_split(alphabet.places, text)

  prove every size in 1..=text.size {
    alphabet.can_write(text[size..]) == letter_split.can_split(alphabet.places, text[size..])
  } by {
    splits_what_it_can_write(alphabet, text[size..])
  }
}

proof fn opens_if_it_fits(alphabet: Alphabet, piece: Piece, text: [u8]) {
  require alphabet.places.has(piece), text.starts_with(piece.text)
  claim letter_split.opens(alphabet.places, piece, text) == alphabet.fits(text, piece.text.size)

  splits_what_it_can_write(alphabet, text[piece.text.size..])
}

proof fn splits_longest_first(alphabet: Alphabet, text: [u8]) {
  decreases text.size
  claim letter_split.first_split(alphabet.places, text) == alphabet.filing(text)

  places = alphabet.places
  size = alphabet.longest_fit(text, text.size)
  first = places.find_where(piece => letter_split.opens(places, piece, text))
  if first is some(at) { opens_if_it_fits(alphabet, places[at], text) }

  if size > 0 {
    if places.find_where(piece => piece.text == text[..size]) is some(longest) {
      // Longer forms are listed earlier, so the first that opens a split is the longest.
      prove first is some(at) and at <= longest and places[at].text == text[..size]
      splits_longest_first(alphabet, text[size..])
    }
  }
}

pub proof fn writes_joined(alphabet: Alphabet, left: [u8], right: [u8]) {
  require alphabet.can_write(left), alphabet.can_write(right)
  decreases left.size
  claim alphabet.can_write(left + right)

  size = alphabet.longest_fit(left, left.size)
  if size > 0 {
    writes_joined(alphabet, left[size..], right)
    prove (left + right)[..size] == left[..size] and (left + right)[size..] == left[size..] + right
  }
}

proof fn writes_form(alphabet: Alphabet, place: Int, text: [u8]) {
  require alphabet.forms_at(place).has(text)
  claim alphabet.can_write(text)

  if text.size > 0 { prove alphabet.fits(text, text.size) }
}

pub proof fn writes_letter(alphabet: Alphabet, letter: Letter) {
  require alphabet.letters.has(letter)
  claim alphabet.can_write(letter.small) and alphabet.can_write(letter.capital)

  if alphabet.letters.find(letter) is some(place) {
    writes_form(alphabet, place, letter.small)
    writes_form(alphabet, place, letter.capital)
  }
}

proof fn writes_row(alphabet: Alphabet, key: [Int]) {
  decreases key.size
  claim alphabet.can_write(alphabet.in_small(key)) and alphabet.can_write(alphabet.in_all_caps(key))

  if key.last() is some(place) {
    earlier = key[..key.size - 1]
    forms = alphabet.forms_at(place)
    writes_row(alphabet, earlier)
    writes_form(alphabet, place, forms.small)
    writes_form(alphabet, place, forms.all_caps)
    writes_joined(alphabet, alphabet.in_small(earlier), forms.small)
  }
}

proof fn writes_capitalized(alphabet: Alphabet, key: [Int]) {
  claim alphabet.can_write(alphabet.capitalized(key))

  writes_row(alphabet, key)
  if alphabet.first_with_capital(key) is some(first) {
    before = alphabet.in_small(key[..first])
    capital = alphabet.forms_at(key[first]).capitalized.bytes
    writes_form(alphabet, key[first], capital)
    writes_joined(alphabet, before, capital)
  }
}
