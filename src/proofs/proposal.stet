// Shows that a name can be filed if each of its characters can.
part of proposal

spec fn joined(characters: [Char]) -> [u8] { characters.flat_map(character => "{character}".bytes) }

proof fn characters_rejoin(text: Str) {
  claim joined(text.char_list()) == text

  joined_reads_back(text.char_list())
  utf8_back(joined(text.char_list()), text)
}

proof fn joined_reads_back(characters: [Char]) {
  decreases characters.size
  claim is_utf8(joined(characters))
    and utf8_chars(joined(characters)) == characters.map(character => Int(u32(character)))

  if characters.last() is some(last) {
    earlier = characters[..characters.size - 1]
    joined_reads_back(earlier)
    utf8_push(joined(earlier), Int(last))
  }
}

proof fn start_can_be_filed(proposal: Proposal, name: [Char], size: Int) {
  require 0 <= size <= name.size,
    every character in name { proposal.table.spellings.has(character) }
  decreases size
  claim proposal.source.can_write(joined(name[..size]))
  claim proposal.alphabet.can_write(proposal.table.latin_before(name, size))

  if size > 0 {
    last = size - 1
    earlier = proposal.table.latin_before(name, last)
    start_can_be_filed(proposal, name, last)
    alphabet.writes_joined(proposal.source, joined(name[..last]), "{name[last]}")

    // The Latin grows by one of the table's spellings, which its alphabet can write.
    alphabet.writes_joined(proposal.alphabet, earlier, proposal.table.latin_at(name, last))
  }
}
