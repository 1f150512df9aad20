// A proposed Latin alphabet, with the table that converts to it.
part proofs/proposal

import ./alphabet { Alphabet, Forms, Letter }
import ./alphabet_file { Source }
import ./characters
import ./conversion { Spelling, Table }
import ./sections { Invalid, Row }

// Dropping a letter has to be asked for, so that a row that was left unfinished can't lose one.
const dropped = "(dropped)"

pub type Proposal {
  pub readonly source: Alphabet,
  pub readonly alphabet: Alphabet,
  pub readonly table: Table,
}
  // The table only reads the source's letters, and only writes its own alphabet's.
  claim every character, spelling in @table.spellings {
    @source.can_write("{character}")
      and @alphabet.can_write(spelling.usual)
      and @alphabet.can_write(spelling.among_capitals)
  }

// Every name that's converted can be filed, in the old index and in the new one.
pub proof fn converted_can_be_filed(proposal: Proposal, name: Str) {
  require every character in name.char_list() { proposal.table.spellings.has(character) }
  claim proposal.source.can_write(name)
  claim proposal.alphabet.can_write(proposal.table.latin_of(name.char_list()))

  characters_rejoin(name)
  start_can_be_filed(proposal, name.char_list(), name.char_list().size)
}

spec fn is_row_for(row: Row, small: [u8]) -> Bool {
  row.section is :spellings and row.words is [cyrillic, _] and cyrillic == small
}

// Whether these are the row's Latin and its capitals, by the alphabet's pairs.
spec fn row_gives(row: Row, alphabet: Alphabet, forms: Forms) -> Bool {
  row.words is [_, latin] and alphabet.gives(if latin == dropped { "" } else { latin }, forms)
}

spec fn keeps_sign(sign: Letter, character: Char, spelling: Spelling) -> Bool {
  sign.small == "{character}"
    and spelling == Spelling { case: :caseless, usual: sign.small, among_capitals: sign.small }
}

spec fn spells_letter(letter: Letter, forms: Forms, character: Char, spelling: Spelling) -> Bool {
  if letter.small == "{character}" {
    case: conversion.Case = if letter.capital == letter.small { :caseless } else { :small }
    spelling == Spelling { case, usual: forms.small, among_capitals: forms.small }
  } else {
    letter.capital == "{character}"
      and spelling
        == Spelling { case: :capital, usual: forms.capitalized, among_capitals: forms.all_caps }
  }
}

spec fn maps(spellings: Map<Char, Spelling>, text: [u8]) -> Bool {
  any character, _ in spellings { text == "{character}" }
}

// The table only keeps signs, and spells letters as their rows and the pairs say.
spec fn Proposal.adds_nothing(self, rows: [Row], source: Source) -> Bool {
  every character, spelling in @table.spellings {
    (any sign in source.signs { keeps_sign(sign, character, spelling) })
      or any letter in source.letters {
        any row in rows {
          is_row_for(row, letter.small) and any forms: Forms {
            row_gives(row, @alphabet, forms) and spells_letter(letter, forms, character, spelling)
          }
        }
      }
  }
}

// It maps every sign, and both forms of every letter that has a row.
spec fn Proposal.omits_nothing(self, rows: [Row], source: Source) -> Bool {
  (every sign in source.signs { maps(@table.spellings, sign.small) })
    and every letter in source.letters {
      if any row in rows { is_row_for(row, letter.small) } {
        maps(@table.spellings, letter.small) and maps(@table.spellings, letter.capital)
      }
    }
}

pub fn Proposal.read(text: Str, source: Source) -> Proposal {
  claim if succeeds { result.source.letters == source.signs + source.letters }
  claim if succeeds {
    any sections.read(from, _) returned rows {
      from == text
        and alphabet_file.is_latin_of(result.alphabet, rows, source)
        and result.adds_nothing(rows, source)
        and result.omits_nothing(rows, source)
    }
  }

  rows = sections.read(text, [:letters, :spellings])
  cyrillic = source.alphabet()
  latin = alphabet_file.read_latin(rows, source)
  prove every letter in cyrillic.letters {
    cyrillic.can_write(letter.small) and cyrillic.can_write(letter.capital)
  } by {
    alphabet.writes_letter(cyrillic, letter)
  }

  prove every letter in latin.letters { latin.can_write(letter.small) } by {
    alphabet.writes_letter(latin, letter)
  }

  Proposal {
    source: cyrillic,
    table: table_for(source, read_spellings(rows, source, latin)),
    alphabet: latin,
  }
}

pub fn Proposal.dropped_letters(self) -> List<Text> {
  @table.spellings.filter_map((letter, spelling) => {
    if spelling.usual.is_empty() and spelling.case is not :capital { "{letter}" } else { none }
  })
}

// Returns the Latin for each small source letter that has a row.
fn read_spellings(rows: [Row], source: Source, alphabet: Alphabet) -> Map<Text, Forms> {
  claim if succeeds {
    every small, forms in result {
      any row in rows { is_row_for(row, small) and row_gives(row, alphabet, forms) }
    }
  }

  claim if succeeds {
    every row in rows {
      if row.section is :spellings { row.words is [small, _] and result.has(small) }
    }
  }

  claim if succeeds {
    every _, forms in result { alphabet.can_write_each(forms) }
  }

  var spelled = Map<Text, Forms>()
  for row in rows.filter(row => row.section is :spellings) {
    [cyrillic, latin] = row.words
      else fail row.invalid("expected a small Cyrillic letter, and then its spelling or {dropped}")

    if not source.letters.any(letter => letter.small == cyrillic) {
      fail row.invalid("{identify(cyrillic)} isn't one small letter of the source alphabet")
    }

    if spelled.has(cyrillic) { fail row.invalid("{cyrillic} is spelled twice") }
    forms = alphabet.forms(if latin == dropped { "" } else { latin })
      else fail row.invalid("{identify(latin)} isn't written in this alphabet's small letters")

    spelled[cyrillic] = forms
  }

  if spelled.is_empty() {
    fail Invalid { line: none, message: "there's nothing under [spellings]" }
  }

  spelled
}

fn identify(word: Str) -> Text {
  if word.char_list() is [only] { characters.describe(only) } else { word }
}

// Signs are kept, and a capital's spelling follows from its small letter's.
fn table_for(source: Source, spelled: Map<Text, Forms>) -> Table {
  claim every character, spelling in result.spellings {
    (any sign in source.signs { keeps_sign(sign, character, spelling) })
      or any letter in source.letters {
        spelled.get(letter.small) is some(forms)
          and spells_letter(letter, forms, character, spelling)
      }
  }

  claim every sign in source.signs { maps(result.spellings, sign.small) }
  claim every letter in source.letters {
    if spelled.has(letter.small) {
      maps(result.spellings, letter.small) and maps(result.spellings, letter.capital)
    }
  }

  var spellings = Map<Char, Spelling>()
  for sign in source.signs {
    spellings[only_character(sign.small)] = Spelling {
      case: :caseless,
      usual: sign.small,
      among_capitals: sign.small,
    }
  }

  for at, letter in source.letters {
    invariant every done in source.letters[..at] {
      if spelled.has(done.small) {
        maps(spellings, done.small) and maps(spellings, done.capital)
      }
    }

    forms = spelled.get(letter.small) else continue
    case: conversion.Case = if letter.has_capital() { :small } else { :caseless }
    spellings[only_character(letter.small)] = Spelling {
      case,
      usual: forms.small,
      among_capitals: forms.small,
    }

    if letter.has_capital() {
      spellings[only_character(letter.capital)] = Spelling {
        case: :capital,
        usual: forms.capitalized,
        among_capitals: forms.all_caps,
      }
    }
  }

  Table(spellings)
}

fn only_character(text: Str) -> Char {
  proved require utf8_chars(text).size == 1
  claim never panics
  claim text == "{result}"

  [only] = text.char_list() else panic("a source letter is one character")
  only
}
