// A proposed Latin alphabet, with the table that converts to it.
part proofs/proposal

import ./alphabet { Alphabet, Letter }
import ./alphabet_file { Source, only_character }
import ./conversion { Table }
import ./rule { Rule }
import ./sections { Invalid, Row }
import ./spelling { Case, Spelling }

pub type Proposal {
  pub readonly source: Alphabet,
  pub readonly alphabet: Alphabet,
  pub readonly table: Table,
}
  // The table only reads the source's letters, and only writes its own alphabet's.
  claim every spelling in @table.spellings {
    (every character in spelling.letters { @source.can_write("{character}") })
      and @alphabet.can_write(spelling.latin)
  }

// Every name that's converted can be filed, in the old index and in the new one.
pub proof fn converted_can_be_filed(proposal: Proposal, name: Str) {
  require proposal.table.maps(name.char_list())
  claim proposal.source.can_write(name)
  claim proposal.alphabet.can_write(proposal.table.latin_of(name.char_list()))

  characters_rejoin(name)
  rest_can_be_filed(proposal, name.char_list(), :gap)
  writes_characters(proposal.source, name.char_list())
}

spec fn keeps_sign(sign: Letter, spelling: Spelling) -> Bool {
  spelling.letters is [character]
    and sign.small == "{character}"
    and spelling == Spelling { letters: spelling.letters, latin: sign.small }
}

// The table only keeps signs, and spells letters as their rows and the pairs say.
spec fn Proposal.adds_nothing(self, rows: [Row], source: Source) -> Bool {
  every spelling in @table.spellings {
    (any sign in source.signs { keeps_sign(sign, spelling) }) or any row in rows {
      row.section is :spellings and any rule: Rule {
        rule.is_read_from(row, source, @alphabet) and rule.gives(spelling)
      }
    }
  }
}

spec fn has_signs(spellings: [Spelling], source: Source) -> Bool {
  every sign in source.signs {
    any spelling in spellings { keeps_sign(sign, spelling) }
  }
}

spec fn has_rule(spellings: [Spelling], rule: Rule) -> Bool {
  every spelling: Spelling {
    if rule.gives(spelling) { spellings.has(spelling) }
  }
}

// It keeps every sign, and has every form of every row.
spec fn Proposal.omits_nothing(self, rows: [Row], source: Source) -> Bool {
  has_signs(@table.spellings, source) and every row in rows {
    if row.section is :spellings {
      any rule: Rule {
        rule.is_read_from(row, source, @alphabet) and has_rule(@table.spellings, rule)
      }
    }
  }
}

spec fn is_case_of(case: Case, character: Char, letter: Letter) -> Bool {
  is_small = letter.small == "{character}"
  is_capital = letter.capital == "{character}"
  match case {
    :small => is_small and not is_capital
    :capital => is_capital and not is_small
    :caseless => is_small and is_capital
    :gap => false
  }
}

spec fn has_case(cases: Map<Char, Case>, text: [u8]) -> Bool {
  any character, _ in cases { text == "{character}" }
}

// Just the source's letters have a case, which their pairs give, whether or not they have a row.
spec fn are_cases_of(cases: Map<Char, Case>, letters: [Letter]) -> Bool {
  (every character, case in cases {
    any letter in letters { is_case_of(case, character, letter) }
  })
    and every letter in letters {
      has_case(cases, letter.small) and has_case(cases, letter.capital)
    }
}

pub fn Proposal.read(text: Str, source: Source) -> Proposal {
  claim if succeeds { result.source.letters == source.signs + source.letters }
  claim if succeeds { are_cases_of(result.table.cases, source.letters) }
  claim if succeeds {
    any sections.read(from, _) returned rows {
      from == text
        and alphabet_file.is_latin_of(result.alphabet, rows, source)
        and alphabet_file.has_valid_all_caps(result.alphabet, rows)
        and result.adds_nothing(rows, source)
        and result.omits_nothing(rows, source)
    }
  }

  rows = sections.read(text, [:letters, :spellings])
  cyrillic = source.alphabet()
  latin = alphabet_file.read_latin(rows, source)
  prove every letter in cyrillic.letters {
    cyrillic.can_write(letter.small) and cyrillic.can_write(letter.capital)
  } by {
    alphabet.writes_letter(cyrillic, letter)
  }

  prove every letter in latin.letters { latin.can_write(letter.small) } by {
    alphabet.writes_letter(latin, letter)
  }

  Proposal {
    source: cyrillic,
    table: table_for(source, read_rules(rows, source, latin)),
    alphabet: latin,
  }
}

// Returns them in the source alphabet's order, so that the rows' order can't show in a report.
fn read_rules(rows: [Row], source: Source, alphabet: Alphabet) -> List<Rule> {
  claim if succeeds {
    every rule in result {
      any row in rows {
        row.section is :spellings and rule.is_read_from(row, source, alphabet)
      }
    }
  }

  claim if succeeds {
    every row in rows {
      if row.section is :spellings {
        any rule in result { rule.is_read_from(row, source, alphabet) }
      }
    }
  }

  var rules = List<Rule>(), spelled = Set<Text>()
  for row in rows.filter(row => row.section is :spellings) {
    if row.words is [cyrillic, _] {
      if spelled.has(cyrillic) { fail row.invalid("{cyrillic} is spelled twice") }
      spelled.add(cyrillic)
    }

    rules.push(Rule.read(row, source, alphabet))
  }

  if rules.is_empty() {
    fail Invalid { line: none, message: "there's nothing under [spellings]" }
  }

  order = source.letters.map(letter => only_character(letter.small))
  rules.sort_by(rule => rule.left.small.filter_map(letter => order.find(letter)))
  rules
}

fn table_for(source: Source, rules: [Rule]) -> Table {
  claim every spelling in result.spellings {
    (any sign in source.signs { keeps_sign(sign, spelling) })
      or any rule in rules { rule.gives(spelling) }
  }

  claim has_signs(result.spellings, source)
  claim every rule in rules { has_rule(result.spellings, rule) }
  claim are_cases_of(result.cases, source.letters)

  var spellings =
    source.signs.map(sign => Spelling { letters: [only_character(sign.small)], latin: sign.small })
  for rule in rules { spellings.append(rule.spellings()) }
  Table(cases_of(source), spellings)
}

fn cases_of(source: Source) -> Map<Char, Case> {
  claim are_cases_of(result, source.letters)

  var cases = Map<Char, Case>()
  for letter in source.letters {
    if letter.has_capital() {
      cases[only_character(letter.small)] = :small
      cases[only_character(letter.capital)] = :capital
    } else {
      cases[only_character(letter.small)] = :caseless
    }
  }

  cases
}
