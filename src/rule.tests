import ./proposal { Proposal }
import ./samples { converted, mistake, with_rows }

test "a mistake in a row is refused, with its line" {
  expect mistake("ь") == "4: expected a small Cyrillic letter, and then its spelling or (dropped)"
  expect mistake("a a")
    == "4: a (U+0061 LATIN SMALL LETTER A) isn't one small letter of the source alphabet"
  expect mistake("а ab") == "4: ab isn't written in this alphabet's small letters"
  expect mistake("а Aa") == "4: Aa isn't written in this alphabet's small letters"
}

test "a mistake in a group is refused, with its line" {
  expect mistake("ияия a") == "none"
  expect mistake("ияияи a") == "4: ияияи has to have 1 to 4 letters"
  expect mistake("ия (dropped)") == "4: ия can't be dropped, since it isn't one unmarked letter"
  expect mistake("иЯ a")
    == "4: Я (U+042F CYRILLIC CAPITAL LETTER YA) isn't one small letter of the source alphabet"
  expect mistake("и-я a")
    == "4: - (U+002D HYPHEN-MINUS) isn't one small letter of the source alphabet"
}

test "a mistake in a row's marks is refused, with its line" {
  expect mistake("а a\n^а a\nа$ a\n^а$ a\n^ияия$ a") == "none"
  for left in ["^", "$", "^$", "^ияияи$"] {
    expect mistake("{left} a") == "4: {left} has to have 1 to 4 letters"
  }

  for left in ["а^", "$а", "^^а", "а$$", "и^я", "и$я", "$^"] {
    expect mistake("{left} a")
      == "4: {left} has a misplaced mark: ^ goes before the letters, and $ after them"
  }

  for left in ["^ь", "ь$", "^ь$"] {
    expect mistake("{left} (dropped)")
      == "4: {left} can't be dropped, since it isn't one unmarked letter"
  }
}

test "a group fits when it's small, capitalized or all capitals, if its neighbors agree" {
  text = with_rows("а a, и i, я ä, ия iı")
  expect converted(text, "ия Ия ИЯ иЯ") == "iı İı İI iÄ"
  expect converted(text, "АияА аИяа АИЯА") == "AiıA aİıa AİIA"
  expect converted(text, "АИя ИяА аИЯ ИЯа") == "Aİä İäA aİÄ İÄa"
}

test "a letter with no capital stands unchanged in each form of a group" {
  source = alphabet_file.read_source("[letters]\nА а\nЛ л\nь")
  table = Proposal.read(with_rows("а a, л l, ь ', ль lj, ьа ya, ьь h"), source).table
  expect table.convert("Ль Льа АЛьА АЛьа ьа ьА ьь".char_list()) == "Lj Lja ALJA ALya ya YA h"
}

test "a marked letter keeps the rule for Sh and SH" {
  expect converted(with_rows("л l, ^е ye, я$ ya"), "Е Ел ЕЛ ЛЯ лЯ") == "Ye Yel YEL LYA lYa"
}
