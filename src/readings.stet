// Finds the ways to read a text as a row of known pieces. If the pieces are s, h and sh, then
// "sh" has two readings. A piece with no text is never part of a reading.
part proofs/readings

import ./context { Context, Form }

// A piece's form limits its neighbors. Caseless pieces can follow each other freely.
pub data Piece<T> { text: Text, meaning: T, form: Form = :caseless }

// How many readings to look for. There can be exponentially many, so every search has a limit.
pub type Limit = Int where 1 <= it <= 1 << 32

// A count for each Context.
type Counts = [Int; 6]

// The number of readings of a text whose first piece is among the first `tried` pieces.
spec fn count_starting_with<T>(pieces: [Piece<T>], text: [u8], start: Context, tried: Int) -> Int {
  decreases (text.size, tried)
  claim result >= 0

  if text.size == 0 { return Int(start.can_end()) }
  if not (0 < tried <= pieces.size) { return 0 }
  first = pieces[tried - 1]
  others = count_starting_with(pieces, text, start, tried - 1)
  if first.text.size == 0 or not text.starts_with(first.text) { return others }
  next = start.after(first.form) else return others
  others + count_starting_with(pieces, text[first.text.size..], next, pieces.size)
}

pub spec fn true_count<T>(pieces: [Piece<T>], text: [u8], start: Context) -> Int {
  count_starting_with(pieces, text, start, pieces.size)
}

// Whether the text can be made by writing one piece for each of the meanings, in order, and that
// leads from one context to the other.
pub spec fn spells<T: Equal>(
  pieces: [Piece<T>],
  meanings: [T],
  text: [u8],
  start: Context,
  end: Context,
) -> Bool {
  decreases meanings.size

  if meanings.size == 0 { return text.size == 0 and start == end }
  any piece in pieces {
    piece.meaning == meanings[0]
      and text.starts_with(piece.text)
      and start.after(piece.form) is some(next)
      and spells(pieces, meanings[1..], text[piece.text.size..], next, end)
  }
}

pub spec fn is_reading<T: Equal>(
  pieces: [Piece<T>],
  meanings: [T],
  text: [u8],
  start: Context,
) -> Bool {
  any end: Context { end.can_end() and spells(pieces, meanings, text, start, end) }
}

// Whether some reading of the text starts with this piece.
pub spec fn opens<T>(pieces: [Piece<T>], piece: Piece<T>, text: [u8], start: Context) -> Bool {
  piece.text.size > 0
    and text.starts_with(piece.text)
    and start.after(piece.form) is some(next)
    and true_count(pieces, text[piece.text.size..], next) > 0
}

// The reading that takes the earliest piece it can at each step.
pub spec fn first_reading<T: Copy>(pieces: [Piece<T>], text: [u8], start: Context) -> [T] {
  decreases text.size

  first = pieces.first_where(piece => opens(pieces, piece, text, start)) else return []
  next = start.after(first.form) else return []
  [first.meaning] + first_reading(pieces, text[first.text.size..], next)
}

// Most pieces differ in their first byte, which is much quicker to test.
fn Piece.begins(self, text: [u8]) -> Bool {
  0 < @text.size <= text.size and @text[0] == text[0] and text.starts_with(@text)
}

// For each position in the text, counts the readings of what follows it, up to the limit.
fn count_suffixes<T>(pieces: [Piece<T>], text: [u8], limit: Limit) -> List<Counts> {
  claim result.size == text.size + 1
  claim every at in 0..=text.size {
    every start: Context {
      result[at][Int(start)] == min(true_count(pieces, text[at..], start), limit)
    }
  }

  var at_end: Counts = [0; 6]
  for end in Context.all { at_end[Int(end)] = Int(end.can_end()) }
  var counts = List.filled(text.size + 1, at_end)
  for at in reverse 0..text.size {
    invariant every done in at..=text.size {
      every start: Context {
        counts[done][Int(start)] == min(true_count(pieces, text[done..], start), limit)
      }
    }

    var totals: Counts = [0; 6]
    for tried, piece in pieces {
      invariant every start: Context {
        totals[Int(start)] == min(count_starting_with(pieces, text[at..], start, tried), limit)
      }

      if piece.begins(text[at..]) {
        add_readings(edit totals, piece.form, counts[at + piece.text.size], limit)
      }
    }

    counts[at] = totals
  }

  counts
}

// Adds the readings that start with a piece of this form, in each context that allows it.
fn add_readings(edit totals: Counts, form: Form, onward: Counts, limit: Limit) {
  for start in Context.all {
    next = start.after(form) else continue
    totals[Int(start)] = min(totals[Int(start)] + onward[Int(next)], limit)
  }
}

pub fn count<T>(pieces: [Piece<T>], text: [u8], limit: Limit) -> Int {
  claim result == min(true_count(pieces, text, :open), limit)

  count_suffixes(pieces, text, limit)[0][Int(Context.open)]
}

// Returns the meanings of the first readings, up to the limit. Earlier pieces are preferred.
pub fn list<T: Copy + Equal>(pieces: [Piece<T>], text: [u8], limit: Limit) -> List<List<T>> {
  claim never panics
  claim terminates
  claim result.size == min(true_count(pieces, text, :open), limit)
  claim every meanings in result { is_reading(pieces, meanings, text, :open) }
  claim if result.size > 0 { result[0] == first_reading(pieces, text, :open) }

  counts = count_suffixes(pieces, text, limit)
  List.filled_by(counts[0][Int(Context.open)], number => nth_reading(pieces, text, counts, number))
}

// The counts say how many readings each piece leads to, so this never has to backtrack.
fn nth_reading<T: Copy + Equal>(
  pieces: [Piece<T>],
  text: [u8],
  counts: [Counts],
  number: Int,
) -> List<T> {
  proved require counts.size == text.size + 1 and 0 <= number < true_count(pieces, text, :open)

  // A count only has to be exact as far as `number`.
  proved require every at in 0..=text.size {
    every start: Context {
      min(counts[at][Int(start)], number + 1)
        == min(true_count(pieces, text[at..], start), number + 1)
    }
  }

  claim never panics
  claim terminates
  claim is_reading(pieces, result, text, :open)
  claim if number == 0 { result == first_reading(pieces, text, :open) }

  var meanings = List<T>(), at = 0, here = Context.open, to_skip = number
  while at < text.size {
    decreases text.size - at
    invariant 0 <= to_skip <= number and to_skip < true_count(pieces, text[at..], here)

    // The meanings so far spell the text so far.
    invariant spells(pieces, meanings, text[..at], :open, here)
    invariant if number == 0 {
      meanings + first_reading(pieces, text[at..], here) == first_reading(pieces, text, :open)
    }

    spec wanted = to_skip
    var chosen: (Int, Context)? = none
    for index, piece in pieces {
      invariant 0 <= to_skip
        and to_skip == wanted - count_starting_with(pieces, text[at..], here, index)
      invariant if number == 0 {
        every earlier in 0..index { not opens(pieces, pieces[earlier], text[at..], here) }
      }

      if not piece.begins(text[at..]) { continue }
      next = here.after(piece.form) else continue
      onward = counts[at + piece.text.size][Int(next)]
      if to_skip < onward {
        chosen = (index, next)
        break
      }

      to_skip -= onward
    }

    (index, next) = chosen else panic("a reading that was counted can be found")
    proof spells_one_more(pieces, meanings, text[..at], :open, here, pieces[index])

    meanings.push(pieces[index].meaning)
    at += pieces[index].text.size
    here = next
  }

  meanings
}
