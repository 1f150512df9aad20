// Works out what one proposal does to the register.
import ./alphabet { Alphabet }
import ./conversion { Reversibility, Table }
import ./proposal { Proposal, converted_can_be_filed }
import ./register { Place }

pub data Entry { place: Place, latin: Text, sort_key: List<Int>, reversibility: Reversibility }

// Spaces around a name don't count, and a word that's dropped whole can leave one there.
pub fn Entry.trimmed_latin(self) -> Str {
  // The claims on collisions call this, so a change here would otherwise change them too.
  claim @latin.contains(result) and not result.starts_with(" ") and not result.ends_with(" ")
  claim result.bytes.filter(byte => byte > ' ') == @latin.bytes.filter(byte => byte > ' ')

  @latin.trim()
}

pub type Impact {
  pub readonly proposal: Proposal,
  pub readonly held: List<Place>,
  // The converted names, in the source alphabet's order.
  pub readonly entries: List<Entry>,
  // The Latin index, as positions in `entries`.
  pub readonly index: List<Int>,
}
  claim every place in @held { needs_review(place, @proposal.table) }
  claim every entry in @entries { entry.follows(@proposal) }
  claim is_old_index(@entries, @proposal.source)
  claim is_new_index(@index, @entries)

spec fn needs_review(place: Place, table: Table) -> Bool {
  place.name.size == 0 or not table.maps(place.name.char_list())
}

// The entry has its own name's spelling, verdict and place in the proposed order.
spec fn Entry.follows(self, proposal: Proposal) -> Bool {
  name = @place.name.char_list()
  not needs_review(@place, proposal.table)
    and @latin == proposal.table.latin_of(name)
    and @reversibility == proposal.table.verdict_on(name, @latin)
    and proposal.source.can_write(@place.name)
    and proposal.alphabet.can_write(@latin)
    and proposal.alphabet.is_trimmed(@sort_key, proposal.alphabet.filing(@latin))
}

spec fn is_old_index(entries: [Entry], source: Alphabet) -> Bool {
  every at in 1..entries.size {
    source.filing(entries[at - 1].place.name) <= source.filing(entries[at].place.name)
  }
}

// It has each entry once, in the proposed order. Names that tie keep their old order.
spec fn is_new_index(index: [Int], entries: [Entry]) -> Bool {
  is_permutation(index, range_list(0, entries.size))
    and (every was in index { 0 <= was < entries.size })
    and every at in 1..index.size {
      (earlier, later) = (entries[index[at - 1]].sort_key, entries[index[at]].sort_key)
      earlier <= later and (earlier != later or index[at - 1] < index[at])
    }
}

pub fn assess(places: [Place], proposal: Proposal) -> Impact {
  claim identical(result.proposal, proposal)

  // No name goes missing or is repeated, and a name is held exactly when it needs review.
  claim result.held == places.filter(place => needs_review(place, proposal.table))
  claim is_permutation(
    result.entries.map(entry => entry.place),
    places.filter(place => not needs_review(place, proposal.table)),
  )

  // Names that tie in the old index keep their order from the register.
  claim every j, later in result.entries {
    every earlier in result.entries[..j] {
      if proposal.source.filing(earlier.place.name) == proposal.source.filing(later.place.name) {
        appears_before(
          places.filter(place => not needs_review(place, proposal.table)),
          earlier.place,
          later.place,
        )
      }
    }
  }

  var held = List<Place>(), entries = List<Entry>()
  for at, place in places {
    invariant held == places[..at].filter(done => needs_review(done, proposal.table))
    invariant entries.map(entry => entry.place)
      == places[..at].filter(done => not needs_review(done, proposal.table))

    match entry_for(place, proposal) {
      some(entry) => entries.push(entry)
      none => held.push(place)
    }
  }

  sort_by_name(edit entries, proposal.source)
  Impact { proposal, held, index: latin_order(entries), entries }
}

// The converted places, in the proposed order.
pub spec fn Impact.indexed(self) -> [Place] { @index.map(was => @entries[was].place) }

pub proof fn no_place_goes_missing(places: [Place], proposal: Proposal) {
  claim if assess(places, proposal) returns impact {
    is_permutation(impact.indexed() + impact.held, places)
  }

  if assess(places, proposal) returns impact {
    converted = impact.entries.map(entry => entry.place)
    numbers = range_list(0, impact.entries.size)
    permutation_map(impact.index, numbers, was => impact.entries[was].place)
    prove numbers.map(was => impact.entries[was].place) == converted
  }
}

fn sort_by_name(edit entries: List<Entry>, source: Alphabet) {
  proved require every entry in entries { source.can_write(entry.place.name) }
  claim is_permutation(entries, old entries) and is_old_index(entries, source)
  claim every j in 0..entries.size {
    every i in 0..j {
      if source.filing(entries[i].place.name) == source.filing(entries[j].place.name) {
        appears_before((old entries).map(entry => entry.place), entries[i].place, entries[j].place)
      }
    }
  }

  spec unsorted = entries
  entries.sort_by(entry => key(source, entry.place.name))
  prove keeps_ties(
    entries,
    unsorted,
    (a, b) => source.filing(a.place.name) < source.filing(b.place.name),
  )

  // The sort is stable, so entries that tie are in the order that they came in.
  prove every j in 0..entries.size {
    every i in 0..j {
      if source.filing(entries[i].place.name) == source.filing(entries[j].place.name) {
        appears_before(unsorted, entries[i], entries[j])
      }
    }
  }
}

// The sort is stable, so names that tie in Latin don't seem to have changed places.
fn latin_order(entries: [Entry]) -> List<Int> {
  claim is_new_index(result, entries)

  var index = List.filled_by(entries.size, at => at)
  index.sort_by(at => entries[at].sort_key[..])
  index
}

fn entry_for(place: Place, proposal: Proposal) -> Entry? {
  claim (result is none) == needs_review(place, proposal.table)
  claim if result is some(entry) { entry.place == place and entry.follows(proposal) }

  if place.name.is_empty() { return none }
  name = place.name.char_list()
  latin = try proposal.table.convert(name)
  proof converted_can_be_filed(proposal, place.name)
  reversibility = proposal.table.reversibility(name, latin)
  sort_key = proposal.alphabet.trim(key(proposal.alphabet, latin))
  Entry { place, sort_key, latin, reversibility }
}

fn key(alphabet: Alphabet, text: Str) -> List<Int> {
  proved require alphabet.can_write(text)
  claim never panics
  claim result == alphabet.filing(text)

  alphabet.sort_key(text) else panic("a table only reads and writes its alphabets' letters")
}
