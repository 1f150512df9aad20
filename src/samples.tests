// The files in samples/, for other tests to use.
import ./alphabet_file { Source }
import ./proposal { Proposal }

pub const kazakh_text: Str = embed "../samples/kazakh.txt"
pub const text_2017: Str = embed "../samples/2017.txt"
pub const text_2018: Str = embed "../samples/2018.txt"
pub const text_2021: Str = embed "../samples/2021.txt"

pub fn kazakh() -> Source { alphabet_file.read_source(kazakh_text) }

pub fn proposed(text: Str) -> Proposal { Proposal.read(text, kazakh()) }
