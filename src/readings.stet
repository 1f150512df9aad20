// Finds the ways to read a text as a row of known pieces. If the pieces are s, h and sh, then
// "sh" has two readings. A piece with no text is never part of a reading.
part proofs/readings

pub data Piece<T> { text: Text, meaning: T }

// How many readings to look for. There can be exponentially many, so every search has a limit.
pub type Limit = Int where 1 <= it <= 1 << 32

// The number of readings of a text whose first piece is among the first `tried` pieces.
spec fn count_starting_with<T>(pieces: [Piece<T>], text: [u8], tried: Int) -> Int {
  decreases (text.size, tried)
  claim result >= 0

  if text.size == 0 { return 1 }
  if not (0 < tried <= pieces.size) { return 0 }
  first = pieces[tried - 1].text.bytes
  others = count_starting_with(pieces, text, tried - 1)
  if first.size == 0 or not text.starts_with(first) { return others }
  others + count_starting_with(pieces, text[first.size..], pieces.size)
}

pub spec fn true_count<T>(pieces: [Piece<T>], text: [u8]) -> Int {
  count_starting_with(pieces, text, pieces.size)
}

// Whether the text can be made by writing one piece for each of the meanings, in order.
pub spec fn spells<T: Equal>(pieces: [Piece<T>], meanings: [T], text: [u8]) -> Bool {
  decreases meanings.size

  if meanings.size == 0 { return text.size == 0 }
  any piece in pieces {
    piece.meaning == meanings[0]
      and text.starts_with(piece.text)
      and spells(pieces, meanings[1..], text[piece.text.size..])
  }
}

// Most pieces differ in their first byte, which is much quicker to test.
fn Piece.begins(self, text: [u8]) -> Bool {
  0 < @text.size <= text.size and @text[0] == text[0] and text.starts_with(@text)
}

// For each position in the text, counts the readings of what follows it, up to the limit.
fn count_suffixes<T>(pieces: [Piece<T>], text: [u8], limit: Limit) -> List<Int> {
  claim result.size == text.size + 1
  claim every at in 0..=text.size { result[at] == min(true_count(pieces, text[at..]), limit) }

  var counts = List.filled(text.size + 1, 1)
  for at in reverse 0..text.size {
    invariant every done in at..=text.size {
      counts[done] == min(true_count(pieces, text[done..]), limit)
    }

    var total = 0
    for tried, piece in pieces {
      invariant total == min(count_starting_with(pieces, text[at..], tried), limit)

      if piece.begins(text[at..]) { total = min(total + counts[at + piece.text.size], limit) }
    }

    counts[at] = total
  }

  counts
}

pub fn count<T>(pieces: [Piece<T>], text: [u8], limit: Limit) -> Int {
  claim result == min(true_count(pieces, text), limit)

  count_suffixes(pieces, text, limit)[0]
}

// Returns the meanings of the first readings, up to the limit. Earlier pieces are preferred.
pub fn list<T: Copy>(pieces: [Piece<T>], text: [u8], limit: Limit) -> List<List<T>> {
  counts = count_suffixes(pieces, text, limit)
  List.filled_by(counts[0], number => nth_reading(pieces, text, counts, number))
}

// The counts say how many readings each piece leads to, so this never has to backtrack.
fn nth_reading<T: Copy>(pieces: [Piece<T>], text: [u8], counts: [Int], number: Int) -> List<T> {
  var meanings = List<T>(), at = 0, to_skip = number
  while at < text.size {
    var chosen: Int? = none
    for index, piece in pieces {
      if not piece.begins(text[at..]) { continue }
      onward = counts[at + piece.text.size]
      if to_skip < onward {
        chosen = index
        break
      }

      to_skip -= onward
    }

    next = pieces[chosen else panic("a reading that was counted can be found")]
    meanings.push(next.meaning)
    at += next.text.size
  }

  meanings
}
