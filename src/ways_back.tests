import ./conversion { Reversibility, digraphs, latin, table_of }
import ./samples { proposed, with_rows }

fn verdict(rows: Str, name: Str) -> Reversibility {
  table_of(rows).reversibility(name.char_list(), latin(rows, name) else panic("it's mapped"))
}

fn ways_back(text: Str, latin: Str) -> Text {
  ways = proposed(text).table.ways_back(latin, 9)
  ways.map(way => way.map(letter => "{letter}").join("")).join(" | ")
}

// Every name of at most three of these letters.
fn short_names(letters: Str) -> List<Text> {
  var names: List<Text> = [""]
  for _ in 0..3 {
    names = [""] + names.flat_map(name => letters.char_list().map(letter => "{name}{letter}"))
  }

  names
}

const choices: List<Text> = ["a/A/A", "b/B/B", "ab/Ab/AB", "aa/Aa/AA", "ı/A/A", "'/'/'"]

test "a digraph that two letters also make has two ways back" {
  expect verdict(digraphs, "Шу") == :ambiguous
  expect table_of(digraphs).ways_back("Shu", 9) == ["Сху".char_list(), "Шу".char_list()]
  expect table_of(digraphs).ways_back("SHU", 9) == ["СХУ".char_list(), "ШУ".char_list()]
  expect verdict(digraphs, "Су") == :reversible
}

test "a digraph that nothing else makes is reversible" {
  expect verdict("Сс/s/S/S Уу/u/U/U Шш/sh/Sh/SH", each("Шу", "ШУ")) == :reversible
}

test "two letters that share a capital are ambiguous only as capitals" {
  expect verdict("Іі/i/I/I Ии/ı/I/I", "Іи") == :ambiguous
  expect verdict("Іі/i/I/I Ии/ı/I/I", "іи") == :reversible
}

test "a spelling with no capital doesn't say whether its source was one" {
  expect verdict("Сс/s/S/S Ьь/'/'/'", "Сь") == :ambiguous
}

test "no name is reversible if the table drops a letter" {
  expect verdict("{digraphs} Ьь///", "Сьу") == :loses_letter
  expect verdict("{digraphs} Ьь///", "Шу") == :ambiguous
  expect verdict("{digraphs} Ьь///", "Су") == :could_hide_letter
}

// Nothing is dropped, so a Latin text of three characters has no source that's longer.
test "the ways back agree with converting every short name" {
  table = table_of("Бб/{each(choices)} Гг/{each(choices)} Дд/{each(choices)}")
  sources = short_names("БбГгДд")
    .group_by(name => table.convert(name.char_list()) else panic("it's mapped"))
  for written, names in sources {
    is_reversible = table.reversibility(names[0].char_list(), written) is :reversible
    if is_reversible { expect names.size == 1 }
    if written.char_count() > 3 { continue }
    expect is_reversible == (names.size == 1)
    expect table.ways_back(written, 1000).sorted() == names.map(name => name.char_list()).sorted()
  }
}

test "a text with 2^5000 ways back stops at the limit" {
  expect table_of("Ии/i/I/I Йй/i/I/I").ways_back("i".repeat(5000), 3).size == 3
}

test "2^5000 guesses that only fail at the last letter don't hold up the search" {
  table = table_of("Бб/b/B/B Вв/ba/Ba/BA Гг/aa/Aa/AA Дд/aa/Aa/AA")
  expect table.ways_back("Ba" + "aa".repeat(5000), 1) == [("В" + "г".repeat(5000)).char_list()]
}

test "letters that a group would take aren't a way back on their own" {
  text = with_rows("а a, с s, х h, ш sh, сх s'h")
  expect ways_back(text, "Asha") == "Аша" and ways_back(text, "As'ha") == "Асха"
  expect ways_back(text, "AsHa") == "АсХа"
}

test "a way back may have a dropped letter, in a group" {
  text = with_rows("д d, е e, и i, ъ (dropped), ъе ie")
  expect ways_back(text, "Die") == "Дъе | Дие"
}

test "a way back has to fit the edges of its words" {
  text = with_rows("л l, е e, ^е ye, э e, ы y, й$ y")
  expect ways_back(text, "El") == "Эл"
  expect ways_back(text, "Yely") == "Елй | Елы | Ыелй | Ыелы | Ыэлй | Ыэлы"
}

test "a sign in the Latin only ends a word if its source was a sign" {
  text = with_rows("л l, е e, ^е a, ь -")
  expect ways_back(text, "l-a") == "л-е" and ways_back(text, "l-e") == "лье | лЬе"
}

test "2^3000 guesses that a mark only rules out at the end don't hold up the search" {
  text = with_rows("б b, в ba, г aa, д aa, ^а a")
  expect ways_back(text, "Ba" + "aa".repeat(3000)).starts_with("В{"г".repeat(3000)} | ")
}
