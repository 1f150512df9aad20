// Works out what one proposal does to the register.
import ./alphabet { Alphabet }
import ./conversion { Reversibility, Table }
import ./proposal { Proposal, converted_can_be_filed }
import ./register { Place }

pub data Entry { place: Place, latin: Text, sort_key: List<Int>, reversibility: Reversibility }

// Spaces around a name don't count, and a word that's dropped whole can leave one there.
pub fn Entry.new_name(self) -> Text { @latin.trim() }

pub type Impact {
  pub readonly held: List<Place>,
  // The converted names, in the source alphabet's order.
  pub readonly entries: List<Entry>,
  // The Latin index, as positions in `entries`.
  pub readonly index: List<Int>,
}

spec fn needs_review(place: Place, table: Table) -> Bool {
  place.name.size == 0 or any letter in place.name.char_list() { not table.spellings.has(letter) }
}

pub fn assess(places: [Place], proposal: Proposal) -> Impact {
  // No name goes missing, and a name is held exactly when it needs review.
  claim result.held.size + result.entries.size == places.size
  claim every place in places {
    if needs_review(place, proposal.table) {
      result.held.has(place)
    } else {
      any entry in result.entries { entry.place == place }
    }
  }

  claim every place in result.held { needs_review(place, proposal.table) }
  claim is_permutation(result.index, range_list(0, result.entries.size))

  // Each entry has its own name's spelling and verdict.
  claim every entry in result.entries {
    proposal.table.convert(entry.place.name.char_list()) == entry.latin
      and proposal.table.reversibility(entry.place.name.char_list(), entry.latin)
        == entry.reversibility
  }

  // The index is in the proposed alphabet's order.
  claim every entry in result.entries {
    proposal.alphabet.can_write(entry.latin)
      and proposal.alphabet.filing(entry.latin) == entry.sort_key
  }

  claim every at in 1..result.index.size {
    result.entries[result.index[at - 1]].sort_key <= result.entries[result.index[at]].sort_key
  }

  var held = List<Place>(), entries = List<Entry>()
  for place in places {
    invariant every entry in entries { proposal.source.can_write(entry.place.name) }

    match entry_for(place, proposal) {
      some(entry) => entries.push(entry)
      none => held.push(place)
    }
  }

  // Both sorts are stable, so names that tie in Latin don't seem to have changed places.
  entries.sort_by(entry => key(proposal.source, entry.place.name))
  var index = List.filled_by(entries.size, at => at)
  index.sort_by(at => entries[at].sort_key[..])
  Impact { held, entries, index }
}

fn entry_for(place: Place, proposal: Proposal) -> Entry? {
  claim if result is some(entry) { proposal.source.can_write(entry.place.name) }
  claim if result is some(entry) { entry.sort_key == proposal.alphabet.filing(entry.latin) }

  if place.name.is_empty() { return none }
  name = place.name.char_list()
  latin = try proposal.table.convert(name)
  proof converted_can_be_filed(proposal, place.name)
  reversibility = proposal.table.reversibility(name, latin)
  Entry { place, sort_key: key(proposal.alphabet, latin), latin, reversibility }
}

fn key(alphabet: Alphabet, text: Str) -> List<Int> {
  proved require alphabet.can_write(text)
  claim never panics
  claim result == alphabet.filing(text)

  alphabet.sort_key(text) else panic("a table only reads and writes its alphabets' letters")
}
