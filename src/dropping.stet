// Dropping a letter: how a row asks for it, and which letters a table drops. To the rest of the
// program, a dropped letter is just a spelling whose Latin is empty.
import ./conversion { Table }
import ./rule { LeftSide }
import ./sections { Row }
import ./spelling { Spelling }

// Dropping a letter has to be asked for, so that a row that was left unfinished can't lose one.
pub const keyword = "(dropped)"

// Whether the row drops its letter. It fails if the row can't, or seems to have meant to.
pub fn is_asked_for(row: Row, left: LeftSide) -> Bool {
  proved require row.words.size == 2
  claim if succeeds { result == (row.words[1] == keyword) }

  (cyrillic, latin) = (row.words[0], row.words[1])
  if latin == keyword {
    if left.is_one_unmarked_letter() { return true }
    fail row.invalid("{cyrillic} can't be dropped, since it isn't one unmarked letter")
  }

  // Brackets may be signs, so an alphabet can often write these words.
  if latin.has('(') or latin.has(')') or latin == "dropped" {
    fail row.invalid("{latin} isn't a spelling: to drop a letter, write {keyword}")
  }

  false
}

// The letters that these spellings drop, in both their small and their capital forms.
pub fn letters_dropped_by(spellings: [Spelling]) -> List<Char> {
  claim (result.size == 0) == every spelling in spellings { spelling.latin.size > 0 }

  spellings.filter(spelling => spelling.is_dropped()).map(spelling => spelling.letters[0])
}

// Names each dropped letter once, by its small form, with the conjunction between them.
pub fn name_letters(table: Table, conjunction: Str) -> Text {
  table.dropped
    .filter(letter => table.case_of(letter) is not :capital)
    .map(letter => "{letter}")
    .join(" {conjunction} ")
}
