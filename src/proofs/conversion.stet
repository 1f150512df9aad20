// Shows that the search for ways back finds just the names that convert to a Latin text.
part of conversion

spec fn Table.letters_of(self, numbers: [Int]) -> [Char] {
  numbers.flat_map(number => if @spellings.get(number) is some(spelling) {
    spelling.letters[..]
  } else {
    []
  })
}

// Whether converting the letters of these spellings would choose just these.
spec fn Table.confirms(self, before: Case, numbers: [Int]) -> Bool {
  decreases numbers.size

  first = numbers.first() else return true
  @choice(before, @letters_of(numbers)) == first
    and @confirms(@last_case(@spellings[first]), numbers[1..])
}

spec fn Table.guesses_for(self, text: [u8]) -> [Int] {
  first = text.first() else return []
  numbers = @by_first_byte.get(first) else return []
  numbers
}

// The ways to read the text after some guesses, if the first `tried` of the next are left out.
spec fn Table.endings(self, before: Case, guessed: [Int], text: [u8], tried: Int) -> [[Char]] {
  decreases (text.size, @guesses_for(text).size - tried)

  if text.size == 0 {
    return if @confirms(before, guessed) { [[]] } else { [] }
  }

  guess = @guesses_for(text).get(tried) else return []
  others = @endings(before, guessed, text, tried + 1)
  spelling = @spellings.get(guess) else return others
  if spelling.latin.size == 0 or not text.starts_with(spelling.latin) { return others }
  @endings(before, guessed + [guess], text[spelling.latin.size..], 0)
      .map(ending => spelling.letters[..] + ending)
    + others
}
