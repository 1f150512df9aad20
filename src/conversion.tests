// Takes rows such as "Шш/sh/Sh/SH". A space is kept as it is.
fn table_of(rows: Str) -> Table {
  var cases = Map<Char, Case>()
  var spellings: List<Spelling> = [Spelling { letters: [' '], latin: " " }]
  for row in rows.words() {
    [pair, small, usual, among_capitals] = row.split('/').list() else panic("a row has four parts")
    letters = pair.char_list()
    cases[letters[0]] = :capital
    cases[letters[1]] = :small
    spellings.push(Spelling { letters: [letters[0]], latin: usual, form: :capitalized })
    spellings.push(Spelling { letters: [letters[0]], latin: among_capitals, form: :all_caps })
    spellings.push(Spelling { letters: [letters[1]], latin: small })
  }

  Table(cases, spellings)
}

const digraphs = "Сс/s/S/S Уу/u/U/U Хх/h/H/H Шш/sh/Sh/SH"

fn latin(rows: Str, name: Str) -> Text? { table_of(rows).convert(name.char_list()) }

test "a digraph is all capitals only among capitals" {
  expect latin(digraphs, "шу Шу ШУ УШ УШу") == "shu Shu SHU USH UShu"
  expect latin(digraphs, "Ш") == "Sh"
  expect latin(digraphs, "У Ш У") == "U Sh U"
}

test "a name with an unmapped character isn't converted" {
  expect latin(digraphs, each("ьШу", "Шьу", "Шуь", "Шy", "Шу-")) is none
}

test "a dropped letter is mapped" { expect latin("{digraphs} Ьь///", "Шьу") == "Shu" }

fn verdict(rows: Str, name: Str) -> Reversibility {
  table_of(rows).reversibility(name.char_list(), latin(rows, name) else panic("it's mapped"))
}

test "a digraph that two letters also make has two ways back" {
  expect verdict(digraphs, "Шу") == :ambiguous
  expect table_of(digraphs).ways_back("Shu", 9) == ["Сху".char_list(), "Шу".char_list()]
  expect table_of(digraphs).ways_back("SHU", 9) == ["СХУ".char_list(), "ШУ".char_list()]
  expect verdict(digraphs, "Су") == :reversible
}

test "a digraph that nothing else makes is reversible" {
  expect verdict("Сс/s/S/S Уу/u/U/U Шш/sh/Sh/SH", each("Шу", "ШУ")) == :reversible
}

test "two letters that share a capital are ambiguous only as capitals" {
  expect verdict("Іі/i/I/I Ии/ı/I/I", "Іи") == :ambiguous
  expect verdict("Іі/i/I/I Ии/ı/I/I", "іи") == :reversible
}

test "a spelling with no capital doesn't say whether its source was one" {
  expect verdict("Сс/s/S/S Ьь/'/'/'", "Сь") == :ambiguous
}

test "no name is reversible if the table drops a letter" {
  expect verdict("{digraphs} Ьь///", "Сьу") == :loses_letter
  expect verdict("{digraphs} Ьь///", "Шу") == :ambiguous
  expect verdict("{digraphs} Ьь///", "Су") == :could_hide_letter
}

// Every name of at most three of these letters.
fn short_names(letters: Str) -> List<Text> {
  var names: List<Text> = [""]
  for _ in 0..3 {
    names = [""] + names.flat_map(name => letters.char_list().map(letter => "{name}{letter}"))
  }

  names
}

const choices: List<Text> = ["a/A/A", "b/B/B", "ab/Ab/AB", "aa/Aa/AA", "ı/A/A", "'/'/'"]

// Nothing is dropped, so a Latin text of three characters has no source that's longer.
test "the ways back agree with converting every short name" {
  table = table_of("Бб/{each(choices)} Гг/{each(choices)} Дд/{each(choices)}")
  sources = short_names("БбГгДд")
    .group_by(name => table.convert(name.char_list()) else panic("it's mapped"))
  for written, names in sources {
    is_reversible = table.reversibility(names[0].char_list(), written) is :reversible
    if is_reversible { expect names.size == 1 }
    if written.char_count() > 3 { continue }
    expect is_reversible == (names.size == 1)
    expect table.ways_back(written, 1000).sorted() == names.map(name => name.char_list()).sorted()
  }
}

test "a text with 2^5000 ways back stops at the limit" {
  expect table_of("Ии/i/I/I Йй/i/I/I").ways_back("i".repeat(5000), 3).size == 3
}

test "2^5000 guesses that only fail at the last letter don't hold up the search" {
  table = table_of("Бб/b/B/B Вв/ba/Ba/BA Гг/aa/Aa/AA Дд/aa/Aa/AA")
  expect table.ways_back("Ba" + "aa".repeat(5000), 1) == [("В" + "г".repeat(5000)).char_list()]
}
