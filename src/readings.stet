// Reads a text as a row of known pieces. If the pieces are s, h and sh, then "sh" has two readings.
// A piece with no text is never part of a reading.

pub data Piece<T> { text: Text, meaning: T }

pub spec fn can_read<T>(pieces: [Piece<T>], text: [u8]) -> Bool {
  decreases text.size

  text.size == 0 or any piece in pieces {
    piece.text.size > 0
      and text.starts_with(piece.text)
      and can_read(pieces, text[piece.text.size..])
  }
}

// Whether some reading of the text starts with this piece.
pub spec fn opens<T>(pieces: [Piece<T>], piece: Piece<T>, text: [u8]) -> Bool {
  piece.text.size > 0 and text.starts_with(piece.text) and can_read(pieces, text[piece.text.size..])
}

// The reading that takes the earliest piece it can at each step.
pub spec fn first_reading<T: Copy>(pieces: [Piece<T>], text: [u8]) -> [T] {
  decreases text.size

  first = pieces.first_where(piece => opens(pieces, piece, text)) else return []
  [first.meaning] + first_reading(pieces, text[first.text.size..])
}

// Most pieces differ in their first byte, which is much quicker to test.
fn Piece.begins(self, text: [u8]) -> Bool {
  0 < @text.size <= text.size and @text[0] == text[0] and text.starts_with(@text)
}

// For each position in the text, finds the earliest piece that starts a reading of the rest.
fn find_openers<T>(pieces: [Piece<T>], text: [u8]) -> List<Size?> {
  claim result.size == text.size
  claim every at, opener in result {
    opener == pieces.find_where(piece => opens(pieces, piece, text[at..]))
  }

  var openers: List<Size?> = List.filled(text.size, none)
  for at in reverse 0..text.size {
    invariant every done in at..text.size {
      openers[done] == pieces.find_where(piece => opens(pieces, piece, text[done..]))
    }

    openers[at] = pieces.find_where(piece => {
      end = at + piece.text.size
      piece.begins(text[at..]) and (end == text.size or openers[end] is not none)
    })
  }

  openers
}

// Returns the meanings of one reading. Earlier pieces are preferred.
pub fn read<T: Copy + Equal>(pieces: [Piece<T>], text: [u8]) -> List<T>? {
  claim never panics
  claim terminates
  claim (result is not none) == can_read(pieces, text)
  claim if result is some(meanings) { meanings == first_reading(pieces, text) }

  openers = find_openers(pieces, text)
  var meanings = List<T>(), at = 0
  while at < text.size {
    decreases text.size - at
    invariant can_read(pieces, text[at..]) == can_read(pieces, text)
    invariant meanings + first_reading(pieces, text[at..]) == first_reading(pieces, text)

    piece = pieces[try openers[at]]
    meanings.push(piece.meaning)
    at += piece.text.size
  }

  meanings
}
