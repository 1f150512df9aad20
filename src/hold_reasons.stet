// Works out why a name is held for review.
import ./alphabet { Alphabet }
import ./characters { Lookalike, UnicodeData }
import ./proposal { Proposal }

// A source alphabet can't have a Latin letter, so every lookalike is among the unmapped characters.
pub fn for_name(name: Str, proposal: Proposal) -> List<Text> {
  // A held name that had no reason would have no row.
  claim result.size > 0 or (name.size > 0 and proposal.table.maps(name.char_list()))

  if name.is_empty() { return ["the name is blank"] }
  lookalikes = UnicodeData.lookalikes(name)
  unmapped = Set.of(proposal.table.unmapped(name.char_list()))
  unmapped.map(character => match lookalikes.first_where(found => found.typed == character) {
    some(lookalike) => explain(lookalike, proposal.source)
    none => "unmapped {characters.describe(character)}"
  })
}

fn explain(lookalike: Lookalike, source: Alphabet) -> Text {
  typed = characters.describe(lookalike.typed)
  if lookalike.resembles is some(cyrillic) and source.has_letter("{cyrillic}") {
    "lookalike {typed}, perhaps for the Cyrillic {cyrillic}"
  } else {
    "{typed} in a Cyrillic word"
  }
}
