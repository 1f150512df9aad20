// A row under [spellings], and the spellings that it stands for.
import ./alphabet { Alphabet, Forms }
import ./alphabet_file { Source, only_character }
import ./characters
import ./dropping
import ./sections { Row }
import ./spelling { Letters, Marks, Spelling }

const max_letters = 4

pub data Rule { left: LeftSide, latin: Forms }

// A letter that has no capital stands for itself among the `capitals`.
pub data LeftSide { small: Letters, capitals: Letters, marks: Marks }
  where capitals.size == small.size

pub fn LeftSide.is_one_unmarked_letter(self) -> Bool { @small.size == 1 and @marks == Marks {} }

spec fn LeftSide.is_read_from(self, word: [Char], source: Source) -> Bool {
  start: [Char] = if @marks.starts_word { ['^'] } else { [] }
  end: [Char] = if @marks.ends_word { ['$'] } else { [] }
  word == start + @small + end
    and @small.size <= 4
    and every at, small in @small { source.pairs(small, @capitals[at]) }
}

fn LeftSide.read(word: Str, row: Row, source: Source) -> LeftSide {
  claim if succeeds { result.is_read_from(word.char_list(), source) }

  typed = word.char_list()
  marks = Marks { starts_word: typed.first() == '^', ends_word: typed.last() == '$' }
  small = typed[Int(marks.starts_word)..typed.size - Int(marks.ends_word)]
  if small.has('^') or small.has('$') {
    fail row.invalid("{word} has a misplaced mark: ^ goes before the letters, and $ after them")
  }

  capitals = small.map(letter => source.capital_of(letter) else {
    described = characters.describe(letter)
    fail row.invalid("{described} isn't one small letter of the source alphabet")
  })

  if not (1 <= small.size <= max_letters) {
    fail row.invalid("{word} has to have 1 to {max_letters} letters")
  }

  LeftSide { small, capitals, marks }
}

// Whether it has the row's letters, marks and Latin, with their capitals by each alphabet's pairs.
pub spec fn Rule.is_read_from(self, row: Row, source: Source, alphabet: Alphabet) -> Bool {
  row.words is [cyrillic, latin]
    and @left.is_read_from(cyrillic.char_list(), source)
    and alphabet.gives(if latin == dropping.keyword { "" } else { latin }, @latin)
    and alphabet.can_write_each(@latin)
}

pub fn Rule.read(row: Row, source: Source, alphabet: Alphabet) -> Rule {
  claim if succeeds { result.is_read_from(row, source, alphabet) }

  [cyrillic, word] = row.words else fail row.invalid(
    "expected a small Cyrillic letter, and then its spelling or {dropping.keyword}"
  )

  left = LeftSide.read(cyrillic, row, source)
  latin = if dropping.is_asked_for(row, left) { "" } else { word }
  forms = alphabet.forms(latin)
    else fail row.invalid("{identify(latin)} isn't written in this alphabet's small letters")

  Rule { left, latin: forms }
}

fn identify(word: Str) -> Text {
  if word.char_list() is [only] { characters.describe(only) } else { word }
}

// A rule gives up to three forms: small, with just its first letter a capital, and all capitals.
// For one letter, the last two are a single spelling if they're written alike.
pub spec fn Rule.gives(self, spelling: Spelling) -> Bool {
  (small, capitals) = (@left.small, @left.capitals)
  is_small = spelling.letters == small and spelling.latin == @latin.small
  is_capitalized = capitals[0] != small[0]
    and spelling.letters == capitals[..1] + small[1..]
    and spelling.latin == @latin.capitalized
  is_all_caps =
    capitals != small and spelling.letters == capitals and spelling.latin == @latin.all_caps
  are_alike = small.size == 1 and @latin.capitalized == @latin.all_caps
  spelling.marks == @left.marks and match spelling.usage {
    :general => is_small or (is_capitalized and are_alike)
    :capitalized => is_capitalized and not are_alike
    :all_caps => is_all_caps and not are_alike
  }
}

pub fn Rule.spellings(self) -> List<Spelling> {
  claim every spelling in result { @gives(spelling) }
  claim every spelling: Spelling {
    if @gives(spelling) { result.has(spelling) }
  }

  marks = @left.marks
  small = Spelling { letters: @left.small, latin: @latin.small, marks }
  capitalized = Spelling {
    letters: @left.capitals[..1] + @left.small[1..],
    latin: @latin.capitalized,
    usage: :capitalized,
    marks,
  }

  all_caps = Spelling { letters: @left.capitals, latin: @latin.all_caps, usage: :all_caps, marks }

  if all_caps.letters == small.letters { return [small] }
  if capitalized.letters == small.letters { return [small, all_caps] }
  if small.is_group() or capitalized.latin != all_caps.latin {
    return [small, capitalized, all_caps]
  }

  [small, Spelling { ..capitalized, usage: :general }]
}
