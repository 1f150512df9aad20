// One way to write some source characters, and the neighbors that it needs.

// What a character is in the source alphabet. A sign, any other character that isn't one of its
// letters and the end of a name are all a `gap`.
pub type Case = small | capital | caseless | gap

// Which capitals a spelling is meant for.
pub type Usage =
  | general      // It's written this way beside any letter.
  | capitalized  // Ш as Sh, or Ия as Ia.
  | all_caps     // Ш as SH, or ИЯ as IA.

pub type Letters = List<Char> where it.size > 0

// Whether a row has ^ before its letters, and $ after them.
pub data Marks { starts_word: Bool = false, ends_word: Bool = false }

pub data Spelling {
  letters: Letters,
  latin: Text,
  usage: Usage = :general,
  marks: Marks = Marks {},
}

pub fn Spelling.is_dropped(self) -> Bool { @latin.is_empty() }

pub fn Spelling.is_group(self) -> Bool { @letters.size > 1 }

// Whether it may be used between characters of these cases.
pub spec fn Spelling.allows(self, before: Case, after: Case) -> Bool {
  if @marks.starts_word and before is not :gap { return false }
  if @marks.ends_word and after is not :gap { return false }
  if @usage is :general { return true }

  // Ия can't have a capital beside it, and ИЯ can't have a small letter.
  barred: Case = if @usage is :capitalized { :capital } else { :small }
  if @letters.size > 1 { return before != barred and after != barred }

  // It's SH if a capital follows, or if one comes before and no small letter follows. Else it's Sh.
  (@usage is :all_caps) == (after is :capital or (before is :capital and after is not :small))
}

pub fn Spelling.suits(self, before: Case, after: Case) -> Bool {
  claim result == @allows(before, after)

  if @marks.starts_word and before is not :gap { return false }
  if @marks.ends_word and after is not :gap { return false }
  match @usage {
    :general => true
    :capitalized if @is_group() => before is not :capital and after is not :capital
    :all_caps if @is_group() => before is not :small and after is not :small
    :capitalized => not is_among_capitals(before, after)
    :all_caps => is_among_capitals(before, after)
  }
}

fn is_among_capitals(before: Case, after: Case) -> Bool {
  match after {
    :capital => true
    :small => false
    :caseless | :gap => before is :capital
  }
}

// Whether it takes more than these letters to tell if it fits at the first of them.
pub fn Spelling.looks_past(self, letters: [Char]) -> Bool {
  (@letters.size > letters.size or @usage is not :general or @marks.ends_word)
    and @letters.starts_with(letters)
}

// The one with most letters wins. Among equals, both marks come first, then ^, then $, then
// neither.
pub spec fn Spelling.beats(self, other: Spelling) -> Bool {
  if @letters.size != other.letters.size { return @letters.size > other.letters.size }
  if @marks.starts_word != other.marks.starts_word { return @marks.starts_word }
  @marks.ends_word and not other.marks.ends_word
}

// Of the spellings that fit, the one with the lowest rank is used.
pub fn Spelling.rank(self) -> (Int, Bool, Bool) {
  (-@letters.size, not @marks.starts_word, not @marks.ends_word)
}
