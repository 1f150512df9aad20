// A conversion table, which spells a name in Latin one character at a time, and finds the ways
// back from the Latin.
import ./readings { Limit, Piece }

pub type Case = small | capital | caseless

// How one source character is written. `case` is that character's own. The two texts differ for
// a capital such as Ш, which is Sh in Шу and SH in ШУ. Both are empty for a dropped letter.
pub data Spelling { case: Case, usual: Text, among_capitals: Text }

pub type Table { pub readonly spellings: Map<Char, Spelling>, pieces: List<Piece<Char>> }
  // The way back knows every spelling that the way forward can write.
  claim every source, spelling in @spellings { covers(@pieces, source, spelling) }
  // And it knows no other.
  claim every piece in @pieces {
    @spellings.get(piece.meaning) is some(spelling)
      and (piece.text == spelling.usual or piece.text == spelling.among_capitals)
  }

spec fn covers(pieces: [Piece<Char>], source: Char, spelling: Spelling) -> Bool {
  pieces.has(Piece { text: spelling.usual, meaning: source })
    and pieces.has(Piece { text: spelling.among_capitals, meaning: source })
}

pub fn Table.new(spellings: Map<Char, Spelling>) -> Table {
  claim identical(result.spellings, spellings)

  var pieces = List<Piece<Char>>()
  for source, spelling in spellings {
    pieces.push(Piece { text: spelling.usual, meaning: source })
    if spelling.among_capitals != spelling.usual {
      pieces.push(Piece { text: spelling.among_capitals, meaning: source })
    }
  }

  Table { spellings, pieces }
}

pub fn Table.maps(self, character: Char) -> Bool { @spellings.has(character) }

fn Table.case_at(self, name: [Char], at: Int) -> Case? { @spellings.get(try name.get(at))?.case }

fn Table.is_among_capitals(self, name: [Char], at: Size) -> Bool {
  match @case_at(name, at + 1) {
    some(:capital) => true
    some(:small) => false
    some(:caseless) | none => @case_at(name, at - 1) == :capital
  }
}

spec fn Table.has_case(self, name: [Char], at: Int, case: Case) -> Bool {
  0 <= at < name.size and @spellings.get(name[at]) is some(spelling) and spelling.case == case
}

// It's SH if a capital follows, or if one comes before and no small letter follows. Else it's Sh.
pub spec fn Table.latin_at(self, name: [Char], at: Int) -> [u8] {
  character = name.get(at) else return []
  spelling = @spellings.get(character) else return []
  is_all_caps = @has_case(name, at + 1, :capital)
    or (@has_case(name, at - 1, :capital) and not @has_case(name, at + 1, :small))
  if is_all_caps { spelling.among_capitals.bytes } else { spelling.usual.bytes }
}

pub spec fn Table.latin_before(self, name: [Char], end: Int) -> [u8] {
  range_list(0, end).flat_map(at => @latin_at(name, at))
}

pub spec fn Table.latin_of(self, name: [Char]) -> [u8] { @latin_before(name, name.size) }

pub fn Table.convert(self, name: [Char]) -> Text? {
  // A name is converted exactly when all of it is mapped.
  claim (result is not none) == every character in name { @spellings.has(character) }
  claim if result is some(text) { text == @latin_of(name) }
  claim if result is some(text) { readings.spells(@pieces, name, text) }

  var latin = ""
  for at, character in name {
    // What's written so far is one piece for each character so far.
    invariant readings.spells(@pieces, name[..at], latin)
    invariant latin == @latin_before(name, at)

    spelling = try @spellings.get(character)
    written = if @is_among_capitals(name, at) { spelling.among_capitals } else { spelling.usual }
    proof readings.spells_one_more(@pieces, name[..at], latin, Piece {
      text: written,
      meaning: character,
    })

    latin.add(written)
  }

  latin
}

pub type Reversibility =
  | reversible
  | loses_letter       // The table drops one of the name's own letters.
  | ambiguous          // Its Latin letters can be read in several ways.
  | could_hide_letter  // They can be read in one way, but a dropped letter would leave no trace.

spec fn Spelling.is_dropped(self) -> Bool { @usual.size == 0 or @among_capitals.size == 0 }

pub spec fn Table.verdict_on(self, name: [Char], latin: [u8]) -> Reversibility {
  if any letter in name {
    @spellings.get(letter) is some(spelling) and spelling.is_dropped()
  } {
    return :loses_letter
  }

  if readings.true_count(@pieces, latin) != 1 { return :ambiguous }
  if any _, spelling in @spellings { spelling.is_dropped() } {
    :could_hide_letter
  } else {
    :reversible
  }
}

// `latin` is what the name converts to.
pub fn Table.reversibility(self, name: [Char], latin: Str) -> Reversibility {
  claim result == @verdict_on(name, latin)
  claim (result is :reversible)
    == (readings.true_count(@pieces, latin) == 1 and every piece in @pieces { piece.text.size > 0 })

  if @pieces.any(piece => piece.text.is_empty() and name.has(piece.meaning)) {
    return :loses_letter
  }

  if readings.count(@pieces, latin, 2) != 1 { return :ambiguous }
  if @pieces.any(piece => piece.text.is_empty()) { :could_hide_letter } else { :reversible }
}

// No other source spelling, in the register or out of it, converts to a reversible name's Latin.
pub proof fn reversible_has_one_source(table: Table, name: [Char], other: [Char]) {
  claim if table.convert(name) is some(latin) and table.reversibility(name, latin) is :reversible {
    if table.convert(other) == latin { other == name }
  }

  if table.convert(name) is some(latin) and table.reversibility(name, latin) is :reversible {
    if table.convert(other) == latin and other != name {
      readings.two_are_counted(table.pieces, name, other, latin)
    }
  }
}

// The same, for the Latin and the verdict that an entry is known to have.
pub proof fn verdict_has_one_source(table: Table, name: [Char], other: [Char]) {
  require every character in name + other { table.spellings.has(character) }
  require table.verdict_on(name, table.latin_of(name)) is :reversible
  claim if table.latin_of(other) == table.latin_of(name) { other == name }

  // Both are readings of the Latin, so if they differed it would have two.
  start_is_spelled(table, name, name.size)
  start_is_spelled(table, other, other.size)
  if table.latin_of(other) == table.latin_of(name) and other != name {
    readings.two_are_counted(table.pieces, name, other, table.latin_of(name))
  }
}

proof fn start_is_spelled(table: Table, name: [Char], size: Int) {
  require 0 <= size <= name.size, every character in name { table.spellings.has(character) }
  decreases size
  claim readings.spells(table.pieces, name[..size], table.latin_before(name, size))

  if size > 0 {
    last = size - 1
    start_is_spelled(table, name, last)
    found = table.pieces.first_where(
      piece => piece.meaning == name[last] and piece.text == table.latin_at(name, last)
    )
    if found is some(piece) {
      readings.spells_one_more(table.pieces, name[..last], table.latin_before(name, last), piece)
    }
  }
}

// Lists source spellings of the Latin, apart from those that have a dropped letter. A capital is
// recognized in either of its forms, wherever it stands.
pub fn Table.ways_back(self, latin: Str, limit: Limit) -> List<List<Char>> {
  // Whoever converts a way back gets this very Latin.
  claim every way in result {
    (every character in way { @spellings.has(character) }) and @latin_of(way) == latin
  }

  readings.list(@pieces, latin, limit)
}
