// Finds the ways back from a Latin text. The search guesses which spelling wrote each part of it,
// and keeps a guess only if converting would choose that spelling. So it has no rules of its own.
// The lemmas that its proofs use are in proofs/ways_back.stet.
part of conversion

pub type Reversibility =
  | reversible
  | loses_letter       // Converting the name drops one of its letters.
  | ambiguous          // Its Latin letters can be read in several ways.
  | could_hide_letter  // They can be read in one way, but a dropped letter would leave no trace.

// How many ways back to look for. There can be exponentially many, so every search has a limit.
pub type Limit = Int where 1 <= it <= 1 << 32

// Whether it converts to this very Latin, with no letter dropped.
pub spec fn Table.is_way_back(self, way: [Char], latin: [u8]) -> Bool {
  @is_way_after(:gap, way, latin)
}

spec fn Table.is_way_after(self, before: Case, way: [Char], latin: [u8]) -> Bool {
  @maps_after(before, way) and @latin_after(before, way) == latin and not @drops_after(before, way)
}

// Every way back, once each, as `all_ways_are_exact` shows.
pub spec fn Table.all_ways(self, latin: [u8]) -> [[Char]] { @endings(:gap, [], latin, 0) }

pub spec fn Table.verdict_on(self, name: [Char], latin: [u8]) -> Reversibility {
  if @drops_after(:gap, name) { return :loses_letter }
  if @all_ways(latin).size != 1 { return :ambiguous }
  if any spelling in @spellings { spelling.latin.size == 0 } {
    :could_hide_letter
  } else {
    :reversible
  }
}

// `latin` is what the name converts to.
pub fn Table.reversibility(self, name: [Char], latin: Str) -> Reversibility {
  claim result == @verdict_on(name, latin)
  claim (result is :reversible)
    == (@all_ways(latin).size == 1 and every spelling in @spellings { spelling.latin.size > 0 })

  drops = @drops_letters()
  if drops
      and @steps(name).any(step => step is :spelled(number) and @spellings[number].is_dropped()) {
    return :loses_letter
  }

  if @ways_back(latin, 2).size != 1 { return :ambiguous }
  if drops { :could_hide_letter } else { :reversible }
}

// No other source spelling, in the register or out of it, converts to a reversible name's Latin.
// `index_list.reversible_row_has_one_source` uses this to promise the same of a printed row.
pub proof fn verdict_has_one_source(table: Table, name: [Char], other: [Char]) {
  require table.maps(name), table.maps(other)
  require table.verdict_on(name, table.latin_of(name)) is :reversible
  claim if table.latin_of(other) == table.latin_of(name) { other == name }

  all_ways_are_exact(table, name, table.latin_of(name))
  all_ways_are_exact(table, other, table.latin_of(name))
}

// If the table drops nothing, a name is only denied that verdict when it has another source.
pub proof fn one_source_is_reversible(table: Table, name: [Char]) {
  require table.maps(name), every spelling in table.spellings { spelling.latin.size > 0 }
  claim table.verdict_on(name, table.latin_of(name)) is :reversible
    or any other in table.all_ways(table.latin_of(name)) {
      other != name and table.is_way_back(other, table.latin_of(name))
    }

  latin = table.latin_of(name)
  all_ways_are_exact(table, name, latin)
  if table.all_ways(latin).first_where(way => way != name) is some(other) {
    all_ways_are_exact(table, other, latin)
  }
}

pub proof fn all_ways_are_exact(table: Table, way: [Char], latin: [u8]) {
  claim table.all_ways(latin).count_of(way) == Int(table.is_way_back(way, latin))

  endings_are_exact(table, :gap, [], latin, 0, way)
}

// All that matters about the guesses that have spelled the Latin up to `at`. The latest few are
// `unconfirmed`, since the letters that come next could still call for another spelling.
data Position { at: Size = 0, before: Case = :gap, unconfirmed: List<Int> = [] }

// A position on the search's path, with the sizes that the way and the result had on reaching it.
data Visit { position: Position, way_size: Size, found_size: Size, tried: Size = 0 }

// Lists source spellings of the Latin, apart from those that lose a letter.
pub fn Table.ways_back(self, latin: Str, limit: Limit) -> List<List<Char>> {
  claim never panics
  claim terminates
  claim result == @all_ways(latin).first_items(limit)

  // Whoever converts a way back gets this very Latin.
  claim every way in result { @is_way_back(way, latin) }

  var found = List<List<Char>>(), way = List<Char>()
  var path: List<Visit> = [Visit { position: Position {}, way_size: 0, found_size: 0 }]

  // Exponentially many guesses can lead to one dead end, so each is only searched once.
  var dead_ends = Set<Position>()
  can_finish = @splittable_suffixes(latin)
  while found.size < limit {
    decreases path.sum(waiting => @work_left(latin, waiting.position.at, waiting.tried))
    invariant found.size <= limit and @is_on_course(latin, path, way, found)
    invariant every waiting in path { @are_spellings(waiting.position.unconfirmed) }
    invariant every dead_end in dead_ends { @endings_at(dead_end, latin, 0).size == 0 }

    visit = path.pop() else break
    proof resumes_visit(self, latin, path, visit, way, found)
    way.truncate(visit.way_size)
    guess = @guesses(latin.bytes[visit.position.at..]).get(visit.tried) else {
      proof finishes_visit(self, latin, path, visit, way, found)
      if visit.position.at == latin.size { found.push(way) }
      if found.size == visit.found_size { dead_ends.add(visit.position) }
      continue
    }

    next = @advance(visit.position, guess, latin)
    spec paused = visit
    resumed = Visit { ..visit, tried: visit.tried + 1 }
    proof tries_guess(self, latin, path, paused, resumed, guess, way, found)
    path.push(resumed)
    position = next else continue
    proof no_split_no_endings(
      self,
      position.before,
      position.unconfirmed,
      latin.bytes[position.at..],
      0,
    )
    if can_finish[position.at] and not dead_ends.has(position) {
      way.extend(@spellings[guess].letters)
      path.push(Visit { position, way_size: way.size, found_size: found.size })
    }
  }

  prove every listed in @all_ways(latin) { @is_way_back(listed, latin) } by {
    all_ways_are_exact(self, listed, latin)
  }

  found
}

// The spellings that could have written the start of the text, going by its first byte.
fn Table.guesses(self, text: [u8]) -> [Int] {
  claim result == @guesses_for(text)

  first = text.first() else return []
  @by_first_byte.get(first) else return []
}

// For each position, whether the rest is a row of spellings at all, whatever their neighbors.
// Groups can make many dead ends at one position, and this rules them out together.
fn Table.splittable_suffixes(self, latin: [u8]) -> List<Bool> {
  claim result.size == latin.size + 1
  claim every at, is_splittable in result { is_splittable == @can_split(latin[at..]) }

  var splittable = List.filled(latin.size + 1, true)
  for at in reverse 0..latin.size {
    // Each position only depends on later ones, which are done.
    invariant every done in at..=latin.size { splittable[done] == @can_split(latin[done..]) }

    splittable[at] = @guesses(latin[at..]).any(guess => {
      written = @spellings[guess].latin
      latin[at..].starts_with(written) and splittable[at + written.size]
    })
  }

  splittable
}

// Returns none if this guess, or an unconfirmed one, turns out to be wrong.
fn Table.advance(self, from: Position, guess: Int, latin: [u8]) -> Position? {
  proved require from.at <= latin.size and @guesses_for(latin[from.at..]).has(guess)
  proved require @are_spellings(from.unconfirmed)
  claim never panics
  claim terminates
  claim if result is some(next) {
    next.is_in(latin)
      and next.at == from.at + @spellings[guess].latin.size
      and @are_spellings(next.unconfirmed)
  }

  claim @endings_after(from, guess, latin)
    == if result is some(next) { @endings_at(next, latin, 0) } else { [] }

  written = @spellings[guess].latin
  if not latin[from.at..].starts_with(written) { return none }
  at = from.at + written.size
  var before = from.before, unconfirmed = from.unconfirmed + [guess]
  while unconfirmed.first() is some(oldest) {
    decreases unconfirmed.size
    invariant @are_spellings(unconfirmed)
    invariant @endings(before, unconfirmed, latin[at..], 0) == @endings_after(from, guess, latin)

    letters = unconfirmed.flat_map(number => @spellings[number].letters[..])
    if at < latin.size and @is_undecided(letters) { break }
    prove letters == @letters_of(unconfirmed)
    proof oldest_is_decided(self, before, unconfirmed, latin[at..], 0)
    if @choose(before, letters) != oldest { return none }
    before = @last_case(@spellings[unconfirmed.remove(0)])
  }

  Position { at, before, unconfirmed }
}

// Whether the choice at the first of these letters could depend on what follows the last.
fn Table.is_undecided(self, letters: [Char]) -> Bool {
  proved require letters.size > 0
  claim never panics
  claim result or @decides(letters)

  numbers = @by_first_letter.get(letters[0]) else return false
  numbers.any(number => @spellings[number].looks_past(letters))
}
