// Shows that the search for ways back finds just the names that convert to a Latin text.
part of conversion

spec fn Table.are_spellings(self, numbers: [Int]) -> Bool {
  every number in numbers { 0 <= number < @spellings.size }
}

spec fn Table.letters_for(self, number: Int) -> [Char] {
  spelling = @spellings.get(number) else return []
  spelling.letters
}

spec fn Table.letters_of(self, numbers: [Int]) -> [Char] {
  numbers.flat_map(number => @letters_for(number))
}

// Whether converting would choose just these spellings for their letters, if the rest followed.
spec fn Table.confirms(self, before: Case, guessed: [Int], rest: [Char]) -> Bool {
  decreases guessed.size

  first = guessed.first() else return true
  @choice(before, @letters_of(guessed) + rest) == first
    and @confirms(@last_case(@spellings[first]), guessed[1..], rest)
}

spec fn Table.case_after(self, before: Case, guessed: [Int]) -> Case {
  last = guessed.last() else return before
  spelling = @spellings.get(last) else return :gap
  @last_case(spelling)
}

spec fn Table.guesses_for(self, text: [u8]) -> [Int] {
  claim every j, guess in result {
    0 <= guess < @spellings.size
      and @spellings[guess].latin.size > 0
      and every i in 0..j { result[i] < guess }
  }

  first = text.first() else return []
  numbers = @by_first_byte.get(first) else return []
  numbers
}

spec fn prefixed(start: [Char], endings: [[Char]]) -> [[Char]] {
  endings.map(ending => start + ending)
}

// The ways to read the text after some guesses, if the first `tried` of the next are left out.
// This tries every row of guesses, and checks none of them until the text ends.
spec fn Table.endings(self, before: Case, guessed: [Int], text: [u8], tried: Int) -> [[Char]] {
  decreases (text.size, @guesses_for(text).size - tried)

  if text.size == 0 {
    return if @confirms(before, guessed, []) { [[]] } else { [] }
  }

  guess = @guesses_for(text).get(tried) else return []
  others = @endings(before, guessed, text, tried + 1)
  spelling = @spellings[guess]
  if not text.starts_with(spelling.latin) { return others }
  prefixed(spelling.letters, @endings(before, guessed + [guess], text[spelling.latin.size..], 0))
    + others
}

proof fn confirms_one_more(table: Table, before: Case, guessed: [Int], guess: Int, rest: [Char]) {
  decreases guessed.size
  claim table.confirms(before, guessed + [guess], rest)
    == (table.confirms(before, guessed, table.letters_for(guess) + rest)
      and table.choice(table.case_after(before, guessed), table.letters_for(guess) + rest) == guess)

  prove table.letters_of(guessed + [guess]) + rest
    == table.letters_of(guessed) + (table.letters_for(guess) + rest)

  if guessed.first() is some(first) and table.spellings.get(first) is some(spelling) {
    confirms_one_more(table, table.last_case(spelling), guessed[1..], guess, rest)
  }
}

proof fn count_prefixed(start: [Char], endings: [[Char]], way: [Char]) {
  decreases endings.size
  claim prefixed(start, endings).count_of(way)
    == if start.is_prefix_of(way) { endings.count_of(way[start.size..]) } else { 0 }

  if endings.last() is some(last) {
    earlier = endings[..endings.size - 1]
    count_prefixed(start, earlier, way)
  }
}

// A way back is the spelling that's chosen first, which is among the guesses, and then a way back.
proof fn way_starts_with_guess(table: Table, before: Case, way: [Char], text: [u8]) {
  claim table.is_way_after(before, way, text)
    == if table.choice(before, way) is some(number) {
      used = table.spellings[number]
      table.guesses_for(text).has(number)
        and text.starts_with(used.latin)
        and table.is_way_after(
          table.last_case(used),
          way[used.letters.size..],
          text[used.latin.size..],
        )
    } else {
      way.size == 0 and text.size == 0
    }
}

proof fn endings_are_exact(
  table: Table,
  before: Case,
  guessed: [Int],
  text: [u8],
  tried: Int,
  way: [Char],
) {
  require 0 <= tried <= table.guesses_for(text).size
  decreases (text.size, table.guesses_for(text).size - tried)
  claim table.endings(before, guessed, text, tried).count_of(way) == Int(
    table.confirms(before, guessed, way)
      and table.is_way_after(table.case_after(before, guessed), way, text)
      and every skipped in table.guesses_for(text)[..tried] {
        table.choice(table.case_after(before, guessed), way) != skipped
      }
  )

  way_starts_with_guess(table, table.case_after(before, guessed), way, text)
  if table.guesses_for(text).get(tried) is some(guess) {
    used = table.spellings[guess]
    endings_are_exact(table, before, guessed, text, tried + 1, way)
    if text.starts_with(used.latin) {
      unread = text[used.latin.size..]
      count_prefixed(used.letters, table.endings(before, guessed + [guess], unread, 0), way)
      if used.letters.is_prefix_of(way) {
        rest = way[used.letters.size..]
        confirms_one_more(table, before, guessed, guess, rest)
        endings_are_exact(table, before, guessed + [guess], unread, 0, rest)
      }
    }
  }
}

spec fn Table.can_split(self, text: [u8]) -> Bool {
  decreases text.size

  text.size == 0 or any guess in @guesses_for(text) {
    written = @spellings[guess].latin
    text.starts_with(written) and @can_split(text[written.size..])
  }
}

proof fn no_split_no_endings(table: Table, before: Case, guessed: [Int], text: [u8], tried: Int) {
  decreases (text.size, table.guesses_for(text).size - tried)
  claim table.can_split(text) or table.endings(before, guessed, text, tried).size == 0

  if table.guesses_for(text).get(tried) is some(guess) {
    written = table.spellings[guess].latin
    no_split_no_endings(table, before, guessed, text, tried + 1)
    if text.starts_with(written) {
      no_split_no_endings(table, before, guessed + [guess], text[written.size..], 0)
    }
  }
}

// Whether nothing that follows these letters can affect the choice at the first of them.
spec fn Table.decides(self, letters: [Char]) -> Bool {
  every spelling in @spellings {
    if letters.is_prefix_of(spelling.letters) {
      letters.size == spelling.letters.size
        and spelling.usage is :general
        and not spelling.marks.ends_word
    }
  }
}

proof fn choice_is_final(table: Table, before: Case, letters: [Char], more: [Char]) {
  require table.decides(letters)
  claim table.decides(letters + more)
  claim table.choice(before, letters + more) == table.choice(before, letters)
}

// Once its letters decide it, the oldest guess can be checked and forgotten.
proof fn oldest_is_decided(table: Table, before: Case, guessed: [Int], text: [u8], tried: Int) {
  require guessed.size > 0, text.size == 0 or table.decides(table.letters_of(guessed))
  decreases (text.size, table.guesses_for(text).size - tried)
  claim table.endings(before, guessed, text, tried)
    == if table.choice(before, table.letters_of(guessed)) == guessed[0] {
      table.endings(table.last_case(table.spellings[guessed[0]]), guessed[1..], text, tried)
    } else {
      []
    }

  if table.guesses_for(text).get(tried) is some(guess) {
    used = table.spellings[guess]
    oldest_is_decided(table, before, guessed, text, tried + 1)
    if text.starts_with(used.latin) {
      prove table.letters_of(guessed + [guess]) == table.letters_of(guessed) + used.letters
      choice_is_final(table, before, table.letters_of(guessed), used.letters)
      oldest_is_decided(table, before, guessed + [guess], text[used.latin.size..], 0)
    }
  }
}

// At the end of the Latin, every guess has been confirmed.
spec fn Position.is_in(self, latin: [u8]) -> Bool {
  @at < latin.size or (@at == latin.size and @unconfirmed.size == 0)
}

spec fn Table.endings_at(self, from: Position, latin: [u8], tried: Int) -> [[Char]] {
  if from.at > latin.size { return [] }
  @endings(from.before, from.unconfirmed, latin[from.at..], tried)
}

spec fn Table.endings_after(self, from: Position, guess: Int, latin: [u8]) -> [[Char]] {
  spelling = @spellings.get(guess) else return []
  if from.at > latin.size or not latin[from.at..].starts_with(spelling.latin) { return [] }
  @endings(from.before, from.unconfirmed + [guess], latin[from.at + spelling.latin.size..], 0)
}

// Finishing each visit on the path, from the last to the first, would find all the ways back.
spec fn Table.is_on_course(self, latin: [u8], path: [Visit], way: [Char], found: [[Char]]) -> Bool {
  decreases path.size
  claim if result { found.is_prefix_of(@all_ways(latin)) }

  visit = path.last() else return found == @all_ways(latin)
  if visit.way_size > way.size or not visit.position.is_in(latin) { return false }
  start = way[..visit.way_size]
  finished = found + prefixed(start, @endings_at(visit.position, latin, visit.tried))
  finished.size == visit.found_size + @endings_at(visit.position, latin, 0).size
    and @is_on_course(latin, path[..path.size - 1], start, finished)
}

proof fn resumes_visit(
  table: Table,
  latin: [u8],
  path: [Visit],
  visit: Visit,
  way: [Char],
  found: [[Char]],
) {
  require table.is_on_course(latin, path + [visit], way, found)
  claim visit.way_size <= way.size and visit.position.at <= latin.size
  claim table.is_on_course(latin, path + [visit], way[..visit.way_size], found)
}

proof fn finishes_visit(
  table: Table,
  latin: [u8],
  path: [Visit],
  visit: Visit,
  way: [Char],
  found: [[Char]],
) {
  require table.is_on_course(latin, path + [visit], way, found), visit.way_size == way.size
  require visit.position.at <= latin.size,
    visit.tried >= table.guesses_for(latin[visit.position.at..]).size
  claim if visit.position.at == latin.size {
    table.is_on_course(latin, path, way, found + [way]) and found.size == visit.found_size
  } else {
    table.is_on_course(latin, path, way, found)
      and found.size == visit.found_size + table.endings_at(visit.position, latin, 0).size
  }
}

proof fn tries_guess(
  table: Table,
  latin: [u8],
  path: [Visit],
  visit: Visit,
  resumed: Visit,
  guess: Int,
  way: [Char],
  found: [[Char]],
) {
  require table.is_on_course(latin, path + [visit], way, found), visit.way_size == way.size
  require visit.position.at <= latin.size,
    table.guesses_for(latin[visit.position.at..]).get(visit.tried) == guess
  require resumed.tried == visit.tried + 1, Visit { ..resumed, tried: visit.tried } == visit
  claim table.is_on_course(
    latin,
    path + [resumed],
    way + table.letters_for(guess),
    found
      + prefixed(way + table.letters_for(guess), table.endings_after(visit.position, guess, latin)),
  )
  claim if table.endings_after(visit.position, guess, latin).size == 0 {
    table.is_on_course(latin, path + [resumed], way, found)
  }

  (letters, onward) = (table.letters_for(guess), table.endings_after(visit.position, guess, latin))
  others = table.endings_at(visit.position, latin, resumed.tried)
  prove found + prefixed(way, prefixed(letters, onward) + others)
    == found + prefixed(way + letters, onward) + prefixed(way, others)
}

// A limit on the iterations that it takes to finish a visit, which only shows that the search ends.
spec fn Table.work_left(self, latin: [u8], at: Int, tried: Int) -> Int {
  decreases (latin.size - at, @guesses_for(latin.last_items(max(latin.size - at, 0))).size - tried)
  claim result > 0

  if not (0 <= at < latin.size) { return 1 }
  guess = @guesses_for(latin[at..]).get(tried) else return 1
  next = min(at + @spellings[guess].latin.size, latin.size)
  1 + @work_left(latin, at, tried + 1) + @work_left(latin, next, 0)
}
