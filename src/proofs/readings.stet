// Shows that `true_count` misses no way of spelling a text.
part of readings

pub proof fn spells_one_more<T: Equal>(
  pieces: [Piece<T>],
  meanings: [T],
  text: [u8],
  start: Context,
  end: Context,
  last: Piece<T>,
) {
  require spells(pieces, meanings, text, start, end), pieces.has(last)
  decreases meanings.size
  claim if end.after(last.form) is some(new_end) {
    spells(pieces, meanings + [last.meaning], text + last.text.bytes, start, new_end)
  }

  if pieces.first_where(piece => leads(pieces, piece, meanings, text, start, end)) is some(first)
      and start.after(first.form) is some(next) {
    spells_one_more(pieces, meanings[1..], text[first.text.size..], next, end, last)
  }
}

spec fn leads<T: Equal>(
  pieces: [Piece<T>],
  piece: Piece<T>,
  meanings: [T],
  text: [u8],
  start: Context,
  end: Context,
) -> Bool {
  meanings.size > 0
    and piece.meaning == meanings[0]
    and text.starts_with(piece.text)
    and start.after(piece.form) is some(next)
    and spells(pieces, meanings[1..], text[piece.text.size..], next, end)
}

// Names the piece that a reading starts with.
pub spec fn first_piece<T: Equal>(
  pieces: [Piece<T>],
  meanings: [T],
  text: [u8],
  start: Context,
) -> Int {
  claim if meanings.size > 0 and is_reading(pieces, meanings, text, start) {
    pieces.get(result) is some(first)
      and first.meaning == meanings[0]
      and text.starts_with(first.text)
      and start.after(first.form) is some(next)
      and is_reading(pieces, meanings[1..], text[first.text.size..], next)
  }

  pieces.find_where(piece => any end: Context {
    end.can_end() and leads(pieces, piece, meanings, text, start, end)
  }) else 0
}

proof fn one_is_counted<T: Equal>(pieces: [Piece<T>], meanings: [T], text: [u8], start: Context) {
  require every piece in pieces { piece.text.size > 0 }
  require is_reading(pieces, meanings, text, start)
  decreases meanings.size
  claim true_count(pieces, text, start) >= 1

  if meanings.size > 0 {
    first = pieces[first_piece(pieces, meanings, text, start)]
    if start.after(first.form) is some(next) {
      one_is_counted(pieces, meanings[1..], text[first.text.size..], next)
    }
  }
}

// Two spellings either start with different pieces, which are counted apart, or differ later.
pub proof fn two_are_counted<T: Equal>(
  pieces: [Piece<T>],
  one: [T],
  other: [T],
  text: [u8],
  start: Context,
) {
  require every piece in pieces { piece.text.size > 0 }
  require is_reading(pieces, one, text, start), is_reading(pieces, other, text, start), one != other
  decreases one.size
  claim true_count(pieces, text, start) >= 2

  i = first_piece(pieces, one, text, start)
  j = first_piece(pieces, other, text, start)
  if start.after(pieces[i].form) is some(after_i) and start.after(pieces[j].form) is some(after_j) {
    if i == j {
      two_are_counted(pieces, one[1..], other[1..], text[pieces[i].text.size..], after_i)
    } else {
      one_is_counted(pieces, one[1..], text[pieces[i].text.size..], after_i)
      one_is_counted(pieces, other[1..], text[pieces[j].text.size..], after_j)
    }
  }
}

pub proof fn counted_if_opened<T>(pieces: [Piece<T>], text: [u8]) {
  claim (true_count(pieces, text, :open) > 0)
    == (text.size == 0 or any piece in pieces { opens(pieces, piece, text, :open) })
}
