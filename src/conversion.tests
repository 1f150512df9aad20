// Takes rows such as "Шш/sh/Sh/SH". A space is kept as it is.
fn table_of(rows: Str) -> Table {
  var spellings = Map<Char, Spelling>()
  spellings[' '] = Spelling { case: :caseless, usual: " ", among_capitals: " " }
  for row in rows.words() {
    [pair, small, usual, among_capitals] = row.split('/').list() else panic("a row has four parts")
    letters = pair.char_list()
    spellings[letters[0]] = Spelling { case: :capital, usual, among_capitals }
    spellings[letters[1]] = Spelling { case: :small, usual: small, among_capitals: small }
  }

  Table(spellings)
}

const digraphs = "Сс/s/S/S Уу/u/U/U Хх/h/H/H Шш/sh/Sh/SH"

fn latin(rows: Str, name: Str) -> Text? { table_of(rows).convert(name.char_list()) }

test "a digraph is all capitals only among capitals" {
  expect latin(digraphs, "шу Шу ШУ УШ УШу") == "shu Shu SHU USH UShu"
  expect latin(digraphs, "Ш") == "Sh"
  expect latin(digraphs, "У Ш У") == "U Sh U"
}

test "a name with an unmapped character isn't converted" {
  expect latin(digraphs, each("ьШу", "Шьу", "Шуь", "Шy", "Шу-")) is none
}

test "a dropped letter is mapped" { expect latin("{digraphs} Ьь///", "Шьу") == "Shu" }
