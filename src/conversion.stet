// A conversion table, which spells a name in Latin one character at a time.

pub type Case = small | capital | caseless

// How one source character is written. `case` is that character's own. The two texts differ for
// a capital such as Ш, which is Sh in Шу and SH in ШУ. Both are empty for a dropped letter.
pub data Spelling { case: Case, usual: Text, among_capitals: Text }

pub type Table { pub readonly spellings: Map<Char, Spelling> }

pub fn Table.new(take spellings: Map<Char, Spelling>) -> Table { Table { spellings } }

pub fn Table.maps(self, character: Char) -> Bool { @spellings.has(character) }

fn Table.case_at(self, name: [Char], at: Int) -> Case? { @spellings.get(try name.get(at))?.case }

fn Table.is_among_capitals(self, name: [Char], at: Size) -> Bool {
  match @case_at(name, at + 1) {
    some(:capital) => true
    some(:small) => false
    some(:caseless) | none => @case_at(name, at - 1) == :capital
  }
}

pub fn Table.convert(self, name: [Char]) -> Text? {
  // A name is converted exactly when all of it is mapped.
  claim (result is not none) == every character in name { @spellings.has(character) }

  var latin = ""
  for at, character in name {
    spelling = try @spellings.get(character)
    written = if @is_among_capitals(name, at) { spelling.among_capitals } else { spelling.usual }
    latin.add(written)
  }

  latin
}
