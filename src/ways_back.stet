// Finds the ways back from a Latin text. The search guesses which spelling wrote each part of it,
// and keeps a guess only if converting would choose that spelling. So it has no rules of its own.
part of conversion

pub type Reversibility =
  | reversible
  | loses_letter       // Converting the name drops one of its letters.
  | ambiguous          // Its Latin letters can be read in several ways.
  | could_hide_letter  // They can be read in one way, but a dropped letter would leave no trace.

// How many ways back to look for. There can be exponentially many, so every search has a limit.
pub type Limit = Int where 1 <= it <= 1 << 32

// Whether it converts to this very Latin, with no letter dropped.
pub spec fn Table.is_way_back(self, way: [Char], latin: [u8]) -> Bool {
  @maps(way) and @latin_of(way) == latin and not @drops_after(:gap, way)
}

// Every way back, once each, as `all_ways_are_exact` shows.
pub spec fn Table.all_ways(self, latin: [u8]) -> [[Char]] { @endings(:gap, [], latin, 0) }

pub spec fn Table.verdict_on(self, name: [Char], latin: [u8]) -> Reversibility {
  if @drops_after(:gap, name) { return :loses_letter }
  if @all_ways(latin).size != 1 { return :ambiguous }
  if any spelling in @spellings { spelling.latin.size == 0 } {
    :could_hide_letter
  } else {
    :reversible
  }
}

// `latin` is what the name converts to.
pub fn Table.reversibility(self, name: [Char], latin: Str) -> Reversibility {
  claim result == @verdict_on(name, latin)

  drops = @by_first_byte.has(none)
  if drops
      and @steps(name).any(step => step is :spelled(number) and @spellings[number].is_dropped()) {
    return :loses_letter
  }

  if @ways_back(latin, 2).size != 1 { return :ambiguous }
  if drops { :could_hide_letter } else { :reversible }
}

// No other source spelling, in the register or out of it, converts to a reversible name's Latin.
pub proof fn reversible_has_one_source(table: Table, name: [Char], other: [Char]) {
  claim if table.convert(name) is some(latin) and table.reversibility(name, latin) is :reversible {
    if table.convert(other) == latin { other == name }
  }

  if table.convert(name) is some(latin) and table.reversibility(name, latin) is :reversible {
    if table.convert(other) == latin { verdict_has_one_source(table, name, other) }
  }
}

// The same, for the Latin and the verdict that an entry is known to have.
pub proof fn verdict_has_one_source(table: Table, name: [Char], other: [Char]) {
  require table.maps(name), table.maps(other)
  require table.verdict_on(name, table.latin_of(name)) is :reversible
  claim if table.latin_of(other) == table.latin_of(name) { other == name }

  all_ways_are_exact(table, name, table.latin_of(name))
  all_ways_are_exact(table, other, table.latin_of(name))
}

pub proof fn all_ways_are_exact(table: Table, way: [Char], latin: [u8]) {
  claim table.all_ways(latin).count_of(way) == Int(table.is_way_back(way, latin))
}

// All that matters about the guesses that have spelled the Latin up to `at`. The latest few are
// `unconfirmed`, since the letters that come next could still call for another spelling.
data Position { at: Size = 0, before: Case = :gap, unconfirmed: List<Int> = [] }

// A position on the search's path, with the sizes that the way and the result had on reaching it.
data Visit { position: Position, way_size: Size, found_size: Size, tried: Size = 0 }

// Lists source spellings of the Latin, apart from those that lose a letter.
pub fn Table.ways_back(self, latin: Str, limit: Limit) -> List<List<Char>> {
  claim result == @all_ways(latin).first_items(limit)

  // Whoever converts a way back gets this very Latin.
  claim every way in result { @is_way_back(way, latin) }

  var found = List<List<Char>>(), way = List<Char>()
  var path: List<Visit> = [Visit { position: Position {}, way_size: 0, found_size: 0 }]

  // Exponentially many guesses can lead to one dead end, so each is only searched once.
  var dead_ends = Set<Position>()
  while found.size < limit and path.pop() is some(visit) {
    way.truncate(visit.way_size)
    guess = @guesses(latin.bytes[visit.position.at..]).get(visit.tried) else {
      if visit.position.at == latin.size { found.push(way) }
      if found.size == visit.found_size { dead_ends.add(visit.position) }
      continue
    }

    next = @advance(visit.position, guess, latin)
    path.push(Visit { ..visit, tried: visit.tried + 1 })
    if next is some(position) and not dead_ends.has(position) {
      way.extend(@spellings[guess].letters)
      path.push(Visit { position, way_size: way.size, found_size: found.size })
    }
  }

  found
}

// The spellings that could have written the start of the text, going by its first byte.
fn Table.guesses(self, text: [u8]) -> [Int] {
  first = text.first() else return []
  @by_first_byte.get(first) else return []
}

// Returns none if this guess, or an unconfirmed one, turns out to be wrong.
fn Table.advance(self, from: Position, guess: Int, latin: [u8]) -> Position? {
  written = @spellings[guess].latin
  if not latin[from.at..].starts_with(written) { return none }
  at = from.at + written.size
  var before = from.before, unconfirmed = from.unconfirmed + [guess]
  while unconfirmed.first() is some(oldest) {
    letters = unconfirmed.flat_map(number => @spellings[number].letters[..])
    if at < latin.size and @is_undecided(letters) { break }
    if @choose(before, letters) != oldest { return none }
    before = @last_case(@spellings[unconfirmed.remove(0)])
  }

  Position { at, before, unconfirmed }
}

// Whether the choice at the first of these letters could depend on what follows the last.
fn Table.is_undecided(self, letters: [Char]) -> Bool {
  numbers = @by_first_letter.get(letters[0]) else return false
  numbers.any(number => @spellings[number].looks_past(letters))
}
