// The files in samples/, and tables for their source alphabet, for other tests to use.
import ./alphabet_file { Source }
import ./proposal { Proposal }
import ./register { Place }

pub const kazakh_text: Str = embed "../samples/kazakh.txt"
pub const text_2017: Str = embed "../samples/2017.txt"
pub const text_2018: Str = embed "../samples/2018.txt"
pub const text_2021: Str = embed "../samples/2021.txt"

pub fn kazakh() -> Source { alphabet_file.read_source(kazakh_text) }

pub fn proposed(text: Str) -> Proposal { Proposal.read(text, kazakh()) }

pub fn converted(text: Str, name: Str) -> Text? { proposed(text).table.convert(name.char_list()) }

// The line and message with which these rows are refused. The first of them is on line 4.
pub fn mistake(spellings: Str) -> Text {
  _ = proposed("[letters]\nA a\n[spellings]\n{spellings}") catch e {
    return "{e.line else 0}: {e.message}"
  }

  "none"
}

// Takes rows with commas between them, and lists them both forward and backward.
pub fn with_rows(rows: Str) -> Text {
  var listed = rows.split(',').list()
  if each(false, true) { listed.reverse() }
  (letters, _) = text_2021.cut_text("[spellings]")
  "{letters}'\n[spellings]\n{listed.join("\n")}"
}

// Takes names with spaces between them, and numbers them from 1.
pub fn places_named(names: Str) -> List<Place> {
  words = names.words().list()
  List.filled_by(words.size, at => Place { id: "{at + 1}", name: words[at] })
}
