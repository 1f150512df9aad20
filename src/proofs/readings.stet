// Shows that `true_count` misses no way of spelling a text.
part of readings

pub proof fn spells_one_more<T: Equal>(
  pieces: [Piece<T>],
  meanings: [T],
  text: [u8],
  last: Piece<T>,
) {
  require spells(pieces, meanings, text), pieces.has(last)
  decreases meanings.size
  claim spells(pieces, meanings + [last.meaning], text + last.text.bytes)

  if meanings.size > 0 {
    first = pieces[first_piece(pieces, meanings, text)]
    spells_one_more(pieces, meanings[1..], text[first.text.size..], last)
  }
}

spec fn leads<T: Equal>(pieces: [Piece<T>], piece: Piece<T>, meanings: [T], text: [u8]) -> Bool {
  meanings.size > 0
    and piece.meaning == meanings[0]
    and text.starts_with(piece.text)
    and spells(pieces, meanings[1..], text[piece.text.size..])
}

// Names the piece that `spells` says exists.
spec fn first_piece<T: Equal>(pieces: [Piece<T>], meanings: [T], text: [u8]) -> Int {
  claim if meanings.size > 0 and spells(pieces, meanings, text) {
    0 <= result < pieces.size and leads(pieces, pieces[result], meanings, text)
  }

  pieces.find_where(piece => leads(pieces, piece, meanings, text)) else 0
}

proof fn one_is_counted<T: Equal>(pieces: [Piece<T>], meanings: [T], text: [u8]) {
  require every piece in pieces { piece.text.size > 0 }
  require spells(pieces, meanings, text)
  decreases meanings.size
  claim true_count(pieces, text) >= 1

  if meanings.size > 0 {
    index = first_piece(pieces, meanings, text)
    one_is_counted(pieces, meanings[1..], text[pieces[index].text.size..])
  }
}

// Two spellings either start with different pieces, which are counted apart, or differ later.
pub proof fn two_are_counted<T: Equal>(pieces: [Piece<T>], one: [T], other: [T], text: [u8]) {
  require every piece in pieces { piece.text.size > 0 }
  require spells(pieces, one, text), spells(pieces, other, text), one != other
  decreases one.size
  claim true_count(pieces, text) >= 2

  i = first_piece(pieces, one, text)
  j = first_piece(pieces, other, text)
  if i == j {
    two_are_counted(pieces, one[1..], other[1..], text[pieces[i].text.size..])
  } else {
    one_is_counted(pieces, one[1..], text[pieces[i].text.size..])
    one_is_counted(pieces, other[1..], text[pieces[j].text.size..])
  }
}

pub proof fn counted_if_opened<T>(pieces: [Piece<T>], text: [u8]) {
  claim (true_count(pieces, text) > 0)
    == (text.size == 0 or any piece in pieces { opens(pieces, piece, text) })
}
