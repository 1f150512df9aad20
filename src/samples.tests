// The files in samples/, for other tests to use.
import ./alphabet_file { Source }
import ./proposal { Proposal }
import ./register { Place }

pub const kazakh_text: Str = embed "../samples/kazakh.txt"
pub const text_2017: Str = embed "../samples/2017.txt"
pub const text_2018: Str = embed "../samples/2018.txt"
pub const text_2021: Str = embed "../samples/2021.txt"

pub fn kazakh() -> Source { alphabet_file.read_source(kazakh_text) }

pub fn proposed(text: Str) -> Proposal { Proposal.read(text, kazakh()) }

// Takes names with spaces between them, and numbers them from 1.
pub fn places_named(names: Str) -> List<Place> {
  words = names.words().list()
  List.filled_by(words.size, at => Place { id: "{at + 1}", name: words[at] })
}
