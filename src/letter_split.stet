// Splits a text into an alphabet's letters, so that it can be filed. If the letters are s, h and
// sh, then "sh" can be split in two ways.

// One form of a letter, and that letter's place in the order. One with no text is never used.
pub data Piece { text: Text, place: Int }

pub spec fn can_split(pieces: [Piece], text: [u8]) -> Bool {
  decreases text.size

  text.size == 0 or any piece in pieces {
    piece.text.size > 0
      and text.starts_with(piece.text)
      and can_split(pieces, text[piece.text.size..])
  }
}

// Whether some split of the text starts with this piece.
pub spec fn opens(pieces: [Piece], piece: Piece, text: [u8]) -> Bool {
  piece.text.size > 0
    and text.starts_with(piece.text)
    and can_split(pieces, text[piece.text.size..])
}

// The split that takes the earliest piece it can at each step.
pub spec fn first_split(pieces: [Piece], text: [u8]) -> [Int] {
  decreases text.size

  first = pieces.first_where(piece => opens(pieces, piece, text)) else return []
  [first.place] + first_split(pieces, text[first.text.size..])
}

// Most pieces differ in their first byte, which is much quicker to test.
fn Piece.begins(self, text: [u8]) -> Bool {
  0 < @text.size <= text.size and @text[0] == text[0] and text.starts_with(@text)
}

// For each position in the text, finds the earliest piece that starts a split of the rest.
fn find_openers(pieces: [Piece], text: [u8]) -> List<Size?> {
  claim result.size == text.size
  claim every at, opener in result {
    opener == pieces.find_where(piece => opens(pieces, piece, text[at..]))
  }

  var openers: List<Size?> = List.filled(text.size, none)
  for at in reverse 0..text.size {
    invariant every done in at..text.size {
      openers[done] == pieces.find_where(piece => opens(pieces, piece, text[done..]))
    }

    openers[at] = pieces.find_where(piece => {
      end = at + piece.text.size
      piece.begins(text[at..]) and (end == text.size or openers[end] is not none)
    })
  }

  openers
}

// Returns the place of each letter in one split. Earlier pieces are preferred.
pub fn split(pieces: [Piece], text: [u8]) -> List<Int>? {
  claim never panics
  claim terminates
  claim (result is not none) == can_split(pieces, text)
  claim if result is some(places) { places == first_split(pieces, text) }

  openers = find_openers(pieces, text)
  var places = List<Int>(), at = 0
  while at < text.size {
    decreases text.size - at
    invariant can_split(pieces, text[at..]) == can_split(pieces, text)
    invariant places + first_split(pieces, text[at..]) == first_split(pieces, text)

    piece = pieces[try openers[at]]
    places.push(piece.place)
    at += piece.text.size
  }

  places
}
