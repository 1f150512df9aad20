// A proposed Latin alphabet, with the table that converts to it.
part proofs/proposal

import ./alphabet { Alphabet, Forms, Letter }
import ./alphabet_file { Source }
import ./characters
import ./conversion { Table }
import ./sections { Invalid, Row }
import ./spelling { Case, Spelling }

// Dropping a letter has to be asked for, so that a row that was left unfinished can't lose one.
const dropped = "(dropped)"

pub type Proposal {
  pub readonly source: Alphabet,
  pub readonly alphabet: Alphabet,
  pub readonly table: Table,
}
  // The table only reads the source's letters, and only writes its own alphabet's.
  claim every spelling in @table.spellings {
    (every character in spelling.letters { @source.can_write("{character}") })
      and @alphabet.can_write(spelling.latin)
  }

// Every name that's converted can be filed, in the old index and in the new one.
pub proof fn converted_can_be_filed(proposal: Proposal, name: Str) {
  require proposal.table.maps(name.char_list())
  claim proposal.source.can_write(name)
  claim proposal.alphabet.can_write(proposal.table.latin_of(name.char_list()))

  characters_rejoin(name)
  rest_can_be_filed(proposal, name.char_list(), :gap)
}

spec fn is_row_for(row: Row, small: [u8]) -> Bool {
  row.section is :spellings and row.words is [cyrillic, _] and cyrillic == small
}

// Whether these are the row's Latin and its capitals, by the alphabet's pairs.
spec fn row_gives(row: Row, alphabet: Alphabet, forms: Forms) -> Bool {
  row.words is [_, latin] and alphabet.gives(if latin == dropped { "" } else { latin }, forms)
}

spec fn keeps_sign(sign: Letter, spelling: Spelling) -> Bool {
  joined(spelling.letters) == sign.small and spelling.latin == sign.small and spelling.form is :only
}

spec fn spells_letter(letter: Letter, forms: Forms, spelling: Spelling) -> Bool {
  if joined(spelling.letters) == letter.small {
    spelling.form is :only and spelling.latin == forms.small
  } else {
    joined(spelling.letters) == letter.capital
      and (spelling.form is :all_caps or spelling.latin == forms.capitalized)
      and (spelling.form is :capitalized or spelling.latin == forms.all_caps)
  }
}

spec fn maps(spellings: [Spelling], text: [u8]) -> Bool {
  any spelling in spellings { joined(spelling.letters) == text }
}

// The table only keeps signs, and spells letters as their rows and the pairs say.
spec fn Proposal.adds_nothing(self, rows: [Row], source: Source) -> Bool {
  every spelling in @table.spellings {
    (any sign in source.signs { keeps_sign(sign, spelling) }) or any letter in source.letters {
      any row in rows {
        is_row_for(row, letter.small) and any forms: Forms {
          row_gives(row, @alphabet, forms) and spells_letter(letter, forms, spelling)
        }
      }
    }
  }
}

// It maps every sign, and both forms of every letter that has a row.
spec fn Proposal.omits_nothing(self, rows: [Row], source: Source) -> Bool {
  (every sign in source.signs { maps(@table.spellings, sign.small) })
    and every letter in source.letters {
      if any row in rows { is_row_for(row, letter.small) } {
        maps(@table.spellings, letter.small) and maps(@table.spellings, letter.capital)
      }
    }
}

pub fn Proposal.read(text: Str, source: Source) -> Proposal {
  claim if succeeds { result.source.letters == source.signs + source.letters }
  claim if succeeds {
    any sections.read(from, _) returned rows {
      from == text
        and alphabet_file.is_latin_of(result.alphabet, rows, source)
        and result.adds_nothing(rows, source)
        and result.omits_nothing(rows, source)
    }
  }

  rows = sections.read(text, [:letters, :spellings])
  cyrillic = source.alphabet()
  latin = alphabet_file.read_latin(rows, source)
  prove every letter in cyrillic.letters {
    cyrillic.can_write(letter.small) and cyrillic.can_write(letter.capital)
  } by {
    alphabet.writes_letter(cyrillic, letter)
  }

  prove every letter in latin.letters { latin.can_write(letter.small) } by {
    alphabet.writes_letter(latin, letter)
  }

  Proposal {
    source: cyrillic,
    table: table_for(source, read_spellings(rows, source, latin)),
    alphabet: latin,
  }
}

pub fn Proposal.dropped_letters(self) -> List<Text> {
  @table.spellings.filter_map(spelling => {
    letter = spelling.letters[0]
    if spelling.is_dropped() and @table.case_of(letter) is not :capital { "{letter}" } else { none }
  })
}

// Returns the Latin for each small source letter that has a row.
fn read_spellings(rows: [Row], source: Source, alphabet: Alphabet) -> Map<Text, Forms> {
  claim if succeeds {
    every small, forms in result {
      any row in rows { is_row_for(row, small) and row_gives(row, alphabet, forms) }
    }
  }

  claim if succeeds {
    every row in rows {
      if row.section is :spellings { row.words is [small, _] and result.has(small) }
    }
  }

  claim if succeeds {
    every _, forms in result { alphabet.can_write_each(forms) }
  }

  var spelled = Map<Text, Forms>()
  for row in rows.filter(row => row.section is :spellings) {
    [cyrillic, latin] = row.words
      else fail row.invalid("expected a small Cyrillic letter, and then its spelling or {dropped}")

    if not source.letters.any(letter => letter.small == cyrillic) {
      fail row.invalid("{identify(cyrillic)} isn't one small letter of the source alphabet")
    }

    if spelled.has(cyrillic) { fail row.invalid("{cyrillic} is spelled twice") }
    forms = alphabet.forms(if latin == dropped { "" } else { latin })
      else fail row.invalid("{identify(latin)} isn't written in this alphabet's small letters")

    spelled[cyrillic] = forms
  }

  if spelled.is_empty() {
    fail Invalid { line: none, message: "there's nothing under [spellings]" }
  }

  spelled
}

fn identify(word: Str) -> Text {
  if word.char_list() is [only] { characters.describe(only) } else { word }
}

// Signs are kept, and a capital's spelling follows from its small letter's.
fn table_for(source: Source, spelled: Map<Text, Forms>) -> Table {
  claim every spelling in result.spellings {
    (any sign in source.signs { keeps_sign(sign, spelling) }) or any letter in source.letters {
      spelled.get(letter.small) is some(forms) and spells_letter(letter, forms, spelling)
    }
  }

  claim every sign in source.signs { maps(result.spellings, sign.small) }
  claim every letter in source.letters {
    if spelled.has(letter.small) {
      maps(result.spellings, letter.small) and maps(result.spellings, letter.capital)
    }
  }

  var spellings =
    source.signs.map(sign => Spelling { letters: [only_character(sign.small)], latin: sign.small })
  for letter in source.letters {
    forms = spelled.get(letter.small) else continue
    spellings.push(Spelling { letters: [only_character(letter.small)], latin: forms.small })
    if not letter.has_capital() { continue }
    capital = Spelling { letters: [only_character(letter.capital)], latin: forms.capitalized }
    if forms.all_caps == forms.capitalized {
      spellings.push(capital)
    } else {
      spellings.push(Spelling { ..capital, form: :capitalized })
      spellings.push(Spelling { ..capital, latin: forms.all_caps, form: :all_caps })
    }
  }

  Table(cases_of(source), spellings)
}

fn cases_of(source: Source) -> Map<Char, Case> {
  var cases = Map<Char, Case>()
  for letter in source.letters {
    if letter.has_capital() {
      cases[only_character(letter.small)] = :small
      cases[only_character(letter.capital)] = :capital
    } else {
      cases[only_character(letter.small)] = :caseless
    }
  }

  cases
}

fn only_character(text: Str) -> Char {
  proved require utf8_chars(text).size == 1
  claim never panics
  claim text == "{result}"

  [only] = text.char_list() else panic("a source letter is one character")
  only
}
