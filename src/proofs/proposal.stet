// Shows that a name can be filed if each of its characters can.
part of proposal

spec fn joined(characters: [Char]) -> [u8] { characters.flat_map(character => "{character}".bytes) }

proof fn characters_rejoin(text: Str) {
  claim joined(text.char_list()) == text

  joined_reads_back(text.char_list())
  utf8_back(joined(text.char_list()), text)
}

proof fn joined_reads_back(characters: [Char]) {
  decreases characters.size
  claim is_utf8(joined(characters))
    and utf8_chars(joined(characters)) == characters.map(character => Int(u32(character)))

  if characters.last() is some(last) {
    earlier = characters[..characters.size - 1]
    joined_reads_back(earlier)
    utf8_push(joined(earlier), Int(last))
  }
}

proof fn rest_can_be_filed(proposal: Proposal, rest: [Char], before: Case) {
  require proposal.table.maps_after(before, rest)
  claim proposal.source.can_write(joined(rest))
  claim proposal.alphabet.can_write(proposal.table.latin_after(before, rest))
}
