// A conversion table, which spells a name in Latin one character at a time, and finds the ways
// back from the Latin.
part proofs/conversion

import ./context { Context, Form }
import ./readings { Limit, Piece }

pub type Case = small | capital | caseless

// How one source character is written. `case` is that character's own. The two texts differ for
// a capital such as Ш, which is Sh in Шу and SH in ШУ. Both are empty for a dropped letter.
pub data Spelling { case: Case, usual: Text, among_capitals: Text }
  where case is :capital or usual == among_capitals

fn Spelling.piece(self, source: Char, is_all_caps: Bool) -> Piece<Char> {
  form: Form = match @case {
    :caseless => :caseless
    :small => :small
    :capital if @usual == @among_capitals => :capital
    :capital => if is_all_caps { :all_caps } else { :capitalized }
  }

  Piece { text: if is_all_caps { @among_capitals } else { @usual }, meaning: source, form }
}

pub type Table { pub readonly spellings: Map<Char, Spelling>, pieces: List<Piece<Char>> }
  // The way back knows every spelling that the way forward can write.
  claim every source, spelling in @spellings {
    @pieces.has(spelling.piece(source, false)) and @pieces.has(spelling.piece(source, true))
  }
  // And it knows no other.
  claim every piece in @pieces {
    @spellings.get(piece.meaning) is some(spelling)
      and piece == spelling.piece(piece.meaning, piece.form is :all_caps)
  }

pub fn Table.new(spellings: Map<Char, Spelling>) -> Table {
  claim identical(result.spellings, spellings)

  var pieces = List<Piece<Char>>()
  for source, spelling in spellings {
    pieces.push(spelling.piece(source, is_all_caps: false))
    if spelling.among_capitals != spelling.usual {
      pieces.push(spelling.piece(source, is_all_caps: true))
    }
  }

  Table { spellings, pieces }
}

pub fn Table.maps(self, character: Char) -> Bool { @spellings.has(character) }

fn Table.case_at(self, name: [Char], at: Int) -> Case? { @spellings.get(try name.get(at))?.case }

fn Table.is_among_capitals(self, name: [Char], at: Size) -> Bool {
  match @case_at(name, at + 1) {
    some(:capital) => true
    some(:small) => false
    some(:caseless) | none => @case_at(name, at - 1) == :capital
  }
}

spec fn Table.has_case(self, name: [Char], at: Int, case: Case) -> Bool {
  0 <= at < name.size and @spellings.get(name[at]) is some(spelling) and spelling.case == case
}

// It's SH if a capital follows, or if one comes before and no small letter follows. Else it's Sh.
spec fn Table.is_all_caps_at(self, name: [Char], at: Int) -> Bool {
  @has_case(name, at + 1, :capital)
    or (@has_case(name, at - 1, :capital) and not @has_case(name, at + 1, :small))
}

pub spec fn Table.latin_at(self, name: [Char], at: Int) -> [u8] {
  character = name.get(at) else return []
  spelling = @spellings.get(character) else return []
  if @is_all_caps_at(name, at) { spelling.among_capitals.bytes } else { spelling.usual.bytes }
}

pub spec fn Table.latin_before(self, name: [Char], end: Int) -> [u8] {
  range_list(0, end).flat_map(at => @latin_at(name, at))
}

pub spec fn Table.latin_of(self, name: [Char]) -> [u8] { @latin_before(name, name.size) }

pub fn Table.convert(self, name: [Char]) -> Text? {
  // A name is converted exactly when all of it is mapped.
  claim (result is not none) == every character in name { @spellings.has(character) }
  claim if result is some(text) { text == @latin_of(name) }

  var latin = ""
  for at, character in name {
    invariant latin == @latin_before(name, at)

    spelling = try @spellings.get(character)
    latin.add(if @is_among_capitals(name, at) { spelling.among_capitals } else { spelling.usual })
  }

  latin
}

pub type Reversibility =
  | reversible
  | loses_letter       // The table drops one of the name's own letters.
  | ambiguous          // Its Latin letters can be read in several ways.
  | could_hide_letter  // They can be read in one way, but a dropped letter would leave no trace.

spec fn Spelling.is_dropped(self) -> Bool { @usual.size == 0 or @among_capitals.size == 0 }

pub spec fn Table.verdict_on(self, name: [Char], latin: [u8]) -> Reversibility {
  if any letter in name {
    @spellings.get(letter) is some(spelling) and spelling.is_dropped()
  } {
    return :loses_letter
  }

  if readings.true_count(@pieces, latin, :open) != 1 { return :ambiguous }
  if any _, spelling in @spellings { spelling.is_dropped() } {
    :could_hide_letter
  } else {
    :reversible
  }
}

// `latin` is what the name converts to.
pub fn Table.reversibility(self, name: [Char], latin: Str) -> Reversibility {
  claim result == @verdict_on(name, latin)
  claim (result is :reversible)
    == (readings.true_count(@pieces, latin, :open) == 1
      and every piece in @pieces { piece.text.size > 0 })

  if @pieces.any(piece => piece.text.is_empty() and name.has(piece.meaning)) {
    return :loses_letter
  }

  if readings.count(@pieces, latin, 2) != 1 { return :ambiguous }
  if @pieces.any(piece => piece.text.is_empty()) { :could_hide_letter } else { :reversible }
}

// No other source spelling, in the register or out of it, converts to a reversible name's Latin.
pub proof fn reversible_has_one_source(table: Table, name: [Char], other: [Char]) {
  claim if table.convert(name) is some(latin) and table.reversibility(name, latin) is :reversible {
    if table.convert(other) == latin { other == name }
  }

  if table.convert(name) is some(latin) and table.reversibility(name, latin) is :reversible {
    if table.convert(other) == latin { verdict_has_one_source(table, name, other) }
  }
}

// The same, for the Latin and the verdict that an entry is known to have.
pub proof fn verdict_has_one_source(table: Table, name: [Char], other: [Char]) {
  require every character in name + other { table.spellings.has(character) }
  require table.verdict_on(name, table.latin_of(name)) is :reversible
  claim if table.latin_of(other) == table.latin_of(name) { other == name }

  // Both are readings of the Latin, so if they differed it would have two.
  name_is_reading(table, name)
  name_is_reading(table, other)
  if table.latin_of(other) == table.latin_of(name) and other != name {
    readings.two_are_counted(table.pieces, name, other, table.latin_of(name), :open)
  }
}

// Lists source spellings of the Latin, apart from those that have a dropped letter.
pub fn Table.ways_back(self, latin: Str, limit: Limit) -> List<List<Char>> {
  claim result.size == min(readings.true_count(@pieces, latin, :open), limit)

  // Whoever converts a way back gets this very Latin.
  claim every way in result {
    (every character in way { @spellings.has(character) }) and @latin_of(way) == latin
  }

  ways = readings.list(@pieces, latin, limit)
  prove every way in ways {
    (every character in way { @spellings.has(character) }) and @latin_of(way) == latin
  } by {
    rest_converts(self, way, 0, latin, :open)
  }

  ways
}
