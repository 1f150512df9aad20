import ./samples { converted, proposed, with_rows }

// Takes rows such as "Шш/sh/Sh/SH". A space is kept as it is.
pub fn table_of(rows: Str) -> Table {
  var cases = Map<Char, Case>()
  var spellings: List<Spelling> = [Spelling { letters: [' '], latin: " " }]
  for row in rows.words() {
    [pair, small, usual, among_capitals] = row.split('/').list() else panic("a row has four parts")
    letters = pair.char_list()
    cases[letters[0]] = :capital
    cases[letters[1]] = :small
    spellings.push(Spelling { letters: [letters[0]], latin: usual, usage: :capitalized })
    spellings.push(Spelling { letters: [letters[0]], latin: among_capitals, usage: :all_caps })
    spellings.push(Spelling { letters: [letters[1]], latin: small })
  }

  Table(cases, spellings)
}

pub const digraphs = "Сс/s/S/S Уу/u/U/U Хх/h/H/H Шш/sh/Sh/SH"

pub fn latin(rows: Str, name: Str) -> Text? { table_of(rows).convert(name.char_list()) }

test "a digraph is all capitals only among capitals" {
  expect latin(digraphs, "шу Шу ШУ УШ УШу") == "shu Shu SHU USH UShu"
  expect latin(digraphs, "Ш") == "Sh"
  expect latin(digraphs, "У Ш У") == "U Sh U"
}

test "a name with an unmapped character isn't converted" {
  expect latin(digraphs, each("ьШу", "Шьу", "Шуь", "Шy", "Шу-")) is none
}

test "a dropped letter is mapped" { expect latin("{digraphs} Ьь///", "Шьу") == "Shu" }

test "the longest group that fits at the next letter is used" {
  text = with_rows("а a, б b, д d, аб e, абб f, бдд g")
  expect converted(text, "аб абб аббб абдд бдд а-б") == "e f fb edd g a-b"
}

test "among equals, both marks come first, then ^, then $, then neither" {
  expect converted(with_rows("а a, а$ b, ^а d, ^а$ e"), "а ааа") == "e dab"
}

test "^ beats $, but a longer row beats both" {
  expect converted(with_rows("а$ b, ^а d, аа f"), "а аа ааа") == "d f fb"
}

test "a letter is only unmapped where no row fits" {
  table = proposed(with_rows("а a, қ q, ия ia")).table
  expect table.convert("Қия".char_list()) == "Qia"
  expect table.unmapped("Қияаяиия".char_list()) == ['я', 'и']

  // A source letter with no row is still a capital, but a Latin one isn't.
  expect table.unmapped("СИя".char_list()) == ['С', 'И', 'я']
  expect table.unmapped("ZИя".char_list()) == ['Z']
}

test "a space or a sign ends a word, but a dropped or unmapped letter doesn't" {
  table = proposed(with_rows("е e, ^е ye, й$ y, ь (dropped)")).table
  expect table.convert("е-е ей2е ье".char_list()) == "ye-ye yey2ye e"
  expect table.unmapped("йь йс йz".char_list()) == ['й', 'й', 'с', 'z']
}
