// A proposed Latin alphabet, with the table that converts to it.
import ./alphabet { Alphabet, Forms }
import ./alphabet_file { Source }
import ./characters
import ./conversion { Spelling, Table }
import ./sections { Invalid, Row }

// Dropping a letter has to be asked for, so that a row that was left unfinished can't lose one.
const dropped = "(dropped)"

pub type Proposal { pub readonly alphabet: Alphabet, pub readonly table: Table }

pub fn Proposal.read(text: Str, source: Source) -> Proposal {
  rows = sections.read(text, [:letters, :spellings])
  alphabet = alphabet_file.read_latin(rows, source)
  Proposal { alphabet, table: table_for(source, read_spellings(rows, source, alphabet)) }
}

pub fn Proposal.dropped_letters(self) -> List<Text> {
  @table.spellings.filter_map((letter, spelling) => {
    if spelling.usual.is_empty() and spelling.case is not :capital { "{letter}" } else { none }
  })
}

// Returns the Latin for each small source letter that has a row.
fn read_spellings(rows: [Row], source: Source, alphabet: Alphabet) -> Map<Text, Forms> {
  var spelled = Map<Text, Forms>()
  for row in rows.filter(row => row.section is :spellings) {
    [cyrillic, latin] = row.words
      else fail row.invalid("expected a small Cyrillic letter, and then its spelling or {dropped}")

    if not source.letters.any(letter => letter.small == cyrillic) {
      fail row.invalid("{identify(cyrillic)} isn't one small letter of the source alphabet")
    }

    if spelled.has(cyrillic) { fail row.invalid("{cyrillic} is spelled twice") }
    forms = alphabet.forms(if latin == dropped { "" } else { latin })
      else fail row.invalid("{identify(latin)} isn't written in this alphabet's small letters")

    spelled[cyrillic] = forms
  }

  if spelled.is_empty() {
    fail Invalid { line: none, message: "there's nothing under [spellings]" }
  }

  spelled
}

fn identify(word: Str) -> Text {
  if word.char_list() is [only] { characters.describe(only) } else { word }
}

// Signs are kept, and a capital's spelling follows from its small letter's.
fn table_for(source: Source, spelled: Map<Text, Forms>) -> Table {
  var spellings = Map<Char, Spelling>()
  for sign in source.signs {
    spellings[only_character(sign.small)] = Spelling {
      case: :caseless,
      usual: sign.small,
      among_capitals: sign.small,
    }
  }

  for letter in source.letters {
    forms = spelled.get(letter.small) else continue
    case: conversion.Case = if letter.has_capital() { :small } else { :caseless }
    spellings[only_character(letter.small)] = Spelling {
      case,
      usual: forms.small,
      among_capitals: forms.small,
    }

    if letter.has_capital() {
      spellings[only_character(letter.capital)] = Spelling {
        case: :capital,
        usual: forms.capitalized,
        among_capitals: forms.all_caps,
      }
    }
  }

  Table(spellings)
}

fn only_character(text: Str) -> Char {
  [only] = text.char_list() else panic("a source letter is one character")
  only
}
