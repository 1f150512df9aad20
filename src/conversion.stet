// A conversion table, which spells a name in Latin from left to right.
part ways_back, proofs/ways_back

import ./dropping
import ./spelling { Case, Spelling }

pub type Table {
  pub readonly cases: Map<Char, Case>,  // For each letter of the source alphabet.
  // Each is known by its number, which is its position here.
  pub readonly spellings: List<Spelling>,
  pub readonly dropped: List<Char>,  // Both the small letters and their capitals.
  by_first_letter: Map<Char, List<Int>>,
  by_first_byte: Map<u8?, List<Int>>,  // Of the Latin, if it has one.
}
  claim every j, later in @spellings {
    every i in 0..j { not later.beats(@spellings[i]) }
  }
  claim (@dropped.size == 0) == every spelling in @spellings { spelling.latin.size > 0 }
  claim is_index(@by_first_letter, @spellings.map(spelling => spelling.letters[0]))
  claim is_index(@by_first_byte, @spellings.map(spelling => spelling.latin.get(0)))

pub fn Table.new(cases: Map<Char, Case>, spellings: [Spelling]) -> Table {
  claim identical(result.cases, cases) and is_permutation(result.spellings, spellings)

  ranked = spellings.sorted_by(spelling => spelling.rank())
  Table {
    cases,
    dropped: dropping.letters_dropped_by(ranked),
    by_first_letter: index_of(ranked.map(spelling => spelling.letters[0])),
    by_first_byte: index_of(ranked.map(spelling => spelling.latin.get(0))),
    spellings: ranked,
  }
}

// Whether the index lists just the positions that have each key, in order.
spec fn is_index<K: Key>(index: Map<K, List<Int>>, keys: [K]) -> Bool {
  (every at, key in keys { index.get(key) is some(found) and found.has(at) })
    and every key, found in index {
      found.size > 0 and every j, at in found {
        0 <= at < keys.size and keys[at] == key and every i in 0..j { found[i] < at }
      }
    }
}

fn index_of<K: Key + Copy>(keys: [K]) -> Map<K, List<Int>> {
  claim is_index(result, keys)

  var index = Map<K, List<Int>>()
  for at, key in keys {
    invariant is_index(index, keys[..at])

    index.get_or_insert(key, []).push(at)
  }

  index
}

pub fn Table.drops_letters(self) -> Bool {
  claim result == any spelling in @spellings { spelling.latin.size == 0 }

  not @dropped.is_empty()
}

pub fn Table.case_of(self, character: Char) -> Case {
  // The claims call this, so a change here would otherwise change them too.
  claim @cases.get(character) == result or (result is :gap and not @cases.has(character))

  @cases.get(character) else :gap
}

pub fn Table.last_case(self, spelling: Spelling) -> Case {
  @case_of(spelling.letters[spelling.letters.size - 1])
}

// Whether the spelling fits at the start of `rest`, which follows a character of this case.
pub spec fn Table.fits(self, spelling: Spelling, before: Case, rest: [Char]) -> Bool {
  size = spelling.letters.size
  spelling.letters.is_prefix_of(rest)
    and spelling.allows(before, if size < rest.size { @case_of(rest[size]) } else { :gap })
}

// The number of the spelling that's used there.
pub spec fn Table.choice(self, before: Case, rest: [Char]) -> Int? {
  claim if result is some(number) {
    0 <= number < @spellings.size and @fits(@spellings[number], before, rest)
  }

  @spellings.find_where(spelling => @fits(spelling, before, rest))
}

// If any spelling fits then one is used, and none that fits should have been used in its place.
pub proof fn best_is_chosen(table: Table, other: Spelling, before: Case, rest: [Char]) {
  claim if table.spellings.has(other) and table.fits(other, before, rest) {
    table.choice(before, rest) is some(number) and not other.beats(table.spellings[number])
  }
}

fn Table.choose(self, before: Case, rest: [Char]) -> Int? {
  claim result == @choice(before, rest)

  for number in try @by_first_letter.get(try rest.first()) {
    spelling = @spellings[number]
    if not rest.starts_with(spelling.letters) { continue }
    after = rest.get(spelling.letters.size).map(next => @case_of(next)) else Case.gap
    if spelling.suits(before, after) { return number }
  }

  none
}

// Conversion either uses the spelling with this number, or passes over one character.
type Step = spelled(Int) | unmapped(Char)

spec fn Table.steps_for(self, before: Case, rest: [Char]) -> [Step] {
  decreases rest.size
  claim every step in result {
    if step is :spelled(number) { 0 <= number < @spellings.size }
  }

  first = rest.first() else return []
  number = @choice(before, rest)
    else return [Step.unmapped(first)] + @steps_for(@case_of(first), rest[1..])

  spelling = @spellings[number]
  [Step.spelled(number)] + @steps_for(@last_case(spelling), rest[spelling.letters.size..])
}

fn Table.steps(self, name: [Char]) -> List<Step> {
  claim result == @steps_for(:gap, name)

  var steps = List<Step>(), at = 0, before = Case.gap
  while at < name.size {
    invariant steps + @steps_for(before, name[at..]) == @steps_for(:gap, name)

    if @choose(before, name[at..]) is some(number) {
      steps.push(:spelled(number))
      at += @spellings[number].letters.size
    } else {
      steps.push(:unmapped(name[at]))
      at += 1
    }

    before = @case_of(name[at - 1])
  }

  steps
}

spec fn Table.latin_for(self, step: Step) -> [u8] {
  :spelled(number) = step else return []
  spelling = @spellings.get(number) else return []
  spelling.latin.bytes
}

pub spec fn Table.latin_after(self, before: Case, rest: [Char]) -> [u8] {
  @steps_for(before, rest).flat_map(step => @latin_for(step))
}

pub spec fn Table.maps_after(self, before: Case, rest: [Char]) -> Bool {
  every step in @steps_for(before, rest) { step is :spelled(_) }
}

pub spec fn Table.drops_after(self, before: Case, rest: [Char]) -> Bool {
  any step in @steps_for(before, rest) { step is :spelled(_) and @latin_for(step).size == 0 }
}

pub spec fn Table.latin_of(self, name: [Char]) -> [u8] { @latin_after(:gap, name) }

pub spec fn Table.maps(self, name: [Char]) -> Bool { @maps_after(:gap, name) }

pub fn Table.convert(self, name: [Char]) -> Text? {
  // A name is converted exactly when all of it is mapped.
  claim (result is not none) == @maps(name)
  claim if result is some(text) { text == @latin_of(name) }

  var latin = ""
  steps = @steps(name)
  for step in steps {
    :spelled(number) = step else return none
    latin.add(@spellings[number].latin)
  }

  latin
}

// The characters at which conversion finds no spelling that fits.
pub fn Table.unmapped(self, name: [Char]) -> List<Char> {
  claim (result.size == 0) == @maps(name)
  claim every character: Char {
    result.has(character) == @steps_for(:gap, name).has(:unmapped(character))
  }

  @steps(name).filter_map(step => if step is :unmapped(character) { character } else { none })
}
