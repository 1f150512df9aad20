// Finds the ways to read a text as a row of known pieces. If the pieces are s, h and sh, then
// "sh" has two readings. A piece with no text is never part of a reading.
part proofs/readings

pub data Piece<T> { text: Text, meaning: T }

// How many readings to look for. There can be exponentially many, so every search has a limit.
pub type Limit = Int where 1 <= it <= 1 << 32

// The number of readings of a text whose first piece is among the first `tried` pieces.
spec fn count_starting_with<T>(pieces: [Piece<T>], text: [u8], tried: Int) -> Int {
  decreases (text.size, tried)
  claim result >= 0

  if text.size == 0 { return 1 }
  if not (0 < tried <= pieces.size) { return 0 }
  first = pieces[tried - 1].text.bytes
  others = count_starting_with(pieces, text, tried - 1)
  if first.size == 0 or not text.starts_with(first) { return others }
  others + count_starting_with(pieces, text[first.size..], pieces.size)
}

pub spec fn true_count<T>(pieces: [Piece<T>], text: [u8]) -> Int {
  count_starting_with(pieces, text, pieces.size)
}

// Whether the text can be made by writing one piece for each of the meanings, in order.
pub spec fn spells<T: Equal>(pieces: [Piece<T>], meanings: [T], text: [u8]) -> Bool {
  decreases meanings.size

  if meanings.size == 0 { return text.size == 0 }
  any piece in pieces {
    piece.meaning == meanings[0]
      and text.starts_with(piece.text)
      and spells(pieces, meanings[1..], text[piece.text.size..])
  }
}

// Whether some reading of the text starts with this piece.
pub spec fn opens<T>(pieces: [Piece<T>], piece: Piece<T>, text: [u8]) -> Bool {
  piece.text.size > 0
    and text.starts_with(piece.text)
    and true_count(pieces, text[piece.text.size..]) > 0
}

// The reading that takes the earliest piece it can at each step.
pub spec fn first_reading<T: Copy>(pieces: [Piece<T>], text: [u8]) -> [T] {
  decreases text.size

  first = pieces.first_where(piece => opens(pieces, piece, text)) else return []
  [first.meaning] + first_reading(pieces, text[first.text.size..])
}

// Most pieces differ in their first byte, which is much quicker to test.
fn Piece.begins(self, text: [u8]) -> Bool {
  0 < @text.size <= text.size and @text[0] == text[0] and text.starts_with(@text)
}

// For each position in the text, counts the readings of what follows it, up to the limit.
fn count_suffixes<T>(pieces: [Piece<T>], text: [u8], limit: Limit) -> List<Int> {
  claim result.size == text.size + 1
  claim every at in 0..=text.size { result[at] == min(true_count(pieces, text[at..]), limit) }

  var counts = List.filled(text.size + 1, 1)
  for at in reverse 0..text.size {
    invariant every done in at..=text.size {
      counts[done] == min(true_count(pieces, text[done..]), limit)
    }

    var total = 0
    for tried, piece in pieces {
      invariant total == min(count_starting_with(pieces, text[at..], tried), limit)

      if piece.begins(text[at..]) { total = min(total + counts[at + piece.text.size], limit) }
    }

    counts[at] = total
  }

  counts
}

pub fn count<T>(pieces: [Piece<T>], text: [u8], limit: Limit) -> Int {
  claim result == min(true_count(pieces, text), limit)

  count_suffixes(pieces, text, limit)[0]
}

// Returns the meanings of the first readings, up to the limit. Earlier pieces are preferred.
pub fn list<T: Copy + Equal>(pieces: [Piece<T>], text: [u8], limit: Limit) -> List<List<T>> {
  claim never panics
  claim terminates
  claim result.size == min(true_count(pieces, text), limit)
  claim every meanings in result { spells(pieces, meanings, text) }
  claim if result.size > 0 { result[0] == first_reading(pieces, text) }

  counts = count_suffixes(pieces, text, limit)
  List.filled_by(counts[0], number => nth_reading(pieces, text, counts, number))
}

// The counts say how many readings each piece leads to, so this never has to backtrack.
fn nth_reading<T: Copy + Equal>(
  pieces: [Piece<T>],
  text: [u8],
  counts: [Int],
  number: Int,
) -> List<T> {
  proved require counts.size == text.size + 1 and 0 <= number < counts[0]

  // A count only has to be exact as far as `number`.
  proved require every at in 0..=text.size {
    min(counts[at], number + 1) == min(true_count(pieces, text[at..]), number + 1)
  }

  claim never panics
  claim terminates
  claim spells(pieces, result, text)
  claim if number == 0 { result == first_reading(pieces, text) }

  var meanings = List<T>(), at = 0, to_skip = number
  while at < text.size {
    decreases text.size - at
    invariant 0 <= to_skip <= number and to_skip < true_count(pieces, text[at..])

    // The meanings so far spell the text so far.
    invariant spells(pieces, meanings, text[..at])
    invariant if number == 0 {
      meanings + first_reading(pieces, text[at..]) == first_reading(pieces, text)
    }

    spec wanted = to_skip
    var chosen: Int? = none
    for index, piece in pieces {
      invariant 0 <= to_skip and to_skip == wanted - count_starting_with(pieces, text[at..], index)
      invariant if number == 0 {
        every earlier in 0..index { not opens(pieces, pieces[earlier], text[at..]) }
      }

      if not piece.begins(text[at..]) { continue }
      onward = counts[at + piece.text.size]
      if to_skip < onward {
        chosen = index
        break
      }

      to_skip -= onward
    }

    next = pieces[chosen else panic("a reading that was counted can be found")]
    proof spells_one_more(pieces, meanings, text[..at], next)

    meanings.push(next.meaning)
    at += next.text.size
  }

  meanings
}
