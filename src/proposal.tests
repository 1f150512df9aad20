import ./samples { proposed, text_2017, text_2018, text_2021 }

fn converted(text: Str, name: Str) -> Text? { proposed(text).table.convert(name.char_list()) }

fn mistake(spellings: Str) -> Text {
  _ = proposed("[letters]\nA a\n[spellings]\n{spellings}") catch e {
    return "{e.line else 0}: {e.message}"
  }

  "none"
}

test "dotted and dotless letters follow each table's pairs" {
  names = "Іле Индер Есіл Абай ЕСІЛ АБАЙ"
  expect converted(text_2017, names) == "Ile I'nder Esil Abai' ESIL ABAI'"
  expect converted(text_2018, names) == "Ile Inder Esil Abaı ESIL ABAI"
  expect converted(text_2021, names) == "Ile İnder Esıl Abai ESIL ABAİ"
}

test "a spelling of several letters is capitalized to suit its word" {
  expect converted(text_2018, "Щучье ЩУЧЬЕ ТЭЦ-2 кенті") == "Shshýche SHSHÝCHE TETS-2 kenti"
}

test "a table is accepted just when it can write a name in capitals" {
  pairs = [each("", "S s"), each("", "C c"), each("", "H h")].join("\n")
  (capital, small) = each(("Sh", "sh"), ("Sch", "sch"), ("Ss", "ss"), ("X'", "x'"), ("X", "x"))
  in_capitals = small.upper_ascii()
  third = each("", in_capitals, "({small})", "#{in_capitals}", "u")
  text = "[letters]\n{capital} {small} {third}\n{pairs}\nU u\n[spellings]\nш {small}\nу u"
  has_pairs = small.bytes[1..].all(byte => not byte.is_letter() or pairs.bytes.has(byte))
  if third == in_capitals or (third == "" and has_pairs) {
    expect converted(text, "ШУ Шу") == "{in_capitals}U {capital}u"
  } else {
    expect proposed(text) fails Invalid { line: some(2), .. }
  }
}

test "only the source alphabet's signs are kept" {
  expect converted(text_2021, "№5 (Ақ-су)") == "№5 (Aq-su)"
  expect converted(text_2021, "Ақ/су") is none
}

test "a letter with no row is unmapped, and so is its capital" {
  expect converted(text_2021, each("Аягөз", "Явленка")) is none
}

test "a table's accents may be typed apart" {
  text = "[letters]\nI\u{307} i\nÄ ä\n[spellings]\nи\u{306} i\nә a\u{308}"
  expect converted(text, "Йә") == "İä"
}

test "a mistake in a table is refused, with its line" {
  expect mistake("") == "0: there's nothing under [spellings]"
  expect mistake("ь") == "4: expected a small Cyrillic letter, and then its spelling or (dropped)"
  expect mistake("а a\nа aa") == "5: а is spelled twice"
  expect mistake("a a")
    == "4: a (U+0061 LATIN SMALL LETTER A) isn't one small letter of the source alphabet"
  expect mistake("а ab") == "4: ab isn't written in this alphabet's small letters"
  expect mistake("а Aa") == "4: Aa isn't written in this alphabet's small letters"
}

test "a mistake in a group is refused, with its line" {
  expect mistake("ияия a") == "none"
  expect mistake("ияияи a") == "4: ияияи has to have 1 to 4 letters"
  expect mistake("ия a\nяи a\nия aa") == "6: ия is spelled twice"
  expect mistake("ия (dropped)") == "4: ия can't be dropped, since it isn't one unmarked letter"
  expect mistake("иЯ a")
    == "4: Я (U+042F CYRILLIC CAPITAL LETTER YA) isn't one small letter of the source alphabet"
  expect mistake("и-я a")
    == "4: - (U+002D HYPHEN-MINUS) isn't one small letter of the source alphabet"
}

// Takes rows with commas between them, and lists them both forward and backward.
fn with_rows(rows: Str) -> Text {
  var listed = rows.split(',').list()
  if each(false, true) { listed.reverse() }
  (letters, _) = text_2021.cut_text("[spellings]")
  "{letters}'\n[spellings]\n{listed.join("\n")}"
}

test "the longest group that fits at the next letter is used" {
  text = with_rows("а a, б b, д d, аб e, абб f, бдд g")
  expect converted(text, "аб абб аббб абдд бдд а-б") == "e f fb edd g a-b"
}

test "a group fits when it's small, capitalized or all capitals, if its neighbors agree" {
  text = with_rows("а a, и i, я ä, ия iı")
  expect converted(text, "ия Ия ИЯ иЯ") == "iı İı İI iÄ"
  expect converted(text, "АияА аИяа АИЯА") == "AiıA aİıa AİIA"
  expect converted(text, "АИя ИяА аИЯ ИЯа") == "Aİä İäA aİÄ İÄa"
}

test "a letter is only unmapped where no row fits" {
  table = proposed(with_rows("а a, қ q, ия ia")).table
  expect table.convert("Қия".char_list()) == "Qia"
  expect table.unmapped("Қияаяиия".char_list()) == ['я', 'и']

  // A source letter with no row is still a capital, but a Latin one isn't.
  expect table.unmapped("СИя".char_list()) == ['С', 'И', 'я']
  expect table.unmapped("ZИя".char_list()) == ['Z']
}

test "a letter with no capital stands unchanged in each form of a group" {
  source = alphabet_file.read_source("[letters]\nА а\nЛ л\nь")
  table = Proposal.read(with_rows("а a, л l, ь ', ль lj, ьа ya, ьь h"), source).table
  expect table.convert("Ль Льа АЛьА АЛьа ьа ьА ьь".char_list()) == "Lj Lja ALJA ALya ya YA h"
}

fn ways_back(text: Str, latin: Str) -> Text {
  ways = proposed(text).table.ways_back(latin, 9)
  ways.map(way => way.map(letter => "{letter}").join("")).join(" | ")
}

test "letters that a group would take aren't a way back on their own" {
  text = with_rows("а a, с s, х h, ш sh, сх s'h")
  expect ways_back(text, "Asha") == "Аша" and ways_back(text, "As'ha") == "Асха"
  expect ways_back(text, "AsHa") == "АсХа"
}

test "a way back may have a dropped letter, in a group" {
  text = with_rows("д d, е e, и i, ъ (dropped), ъе ie")
  expect ways_back(text, "Die") == "Дъе | Дие"
}

test "a mistake in a row's marks is refused, with its line" {
  expect mistake("а a\n^а a\nа$ a\n^а$ a\n^ияия$ a") == "none"
  expect mistake("^а a\nа a\n^а aa") == "6: ^а is spelled twice"
  for left in ["^", "$", "^$", "^ияияи$"] {
    expect mistake("{left} a") == "4: {left} has to have 1 to 4 letters"
  }

  for left in ["а^", "$а", "^^а", "а$$", "и^я", "и$я", "$^"] {
    expect mistake("{left} a")
      == "4: {left} has a misplaced mark: ^ goes before the letters, and $ after them"
  }

  for left in ["^ь", "ь$", "^ь$"] {
    expect mistake("{left} (dropped)")
      == "4: {left} can't be dropped, since it isn't one unmarked letter"
  }
}

test "among equals, both marks come first, then ^, then $, then neither" {
  expect converted(with_rows("а a, а$ b, ^а d, ^а$ e"), "а ааа") == "e dab"
}

test "^ beats $, but a longer row beats both" {
  expect converted(with_rows("а$ b, ^а d, аа f"), "а аа ааа") == "d f fb"
}

test "a space or a sign ends a word, but a dropped or unmapped letter doesn't" {
  table = proposed(with_rows("е e, ^е ye, й$ y, ь (dropped)")).table
  expect table.convert("е-е ей2е ье".char_list()) == "ye-ye yey2ye e"
  expect table.unmapped("йь йс йz".char_list()) == ['й', 'й', 'с', 'z']
}

test "a marked letter keeps the rule for Sh and SH" {
  expect converted(with_rows("л l, ^е ye, я$ ya"), "Е Ел ЕЛ ЛЯ лЯ") == "Ye Yel YEL LYA lYa"
}

test "a way back has to fit the edges of its words" {
  text = with_rows("л l, е e, ^е ye, э e, ы y, й$ y")
  expect ways_back(text, "El") == "Эл"
  expect ways_back(text, "Yely") == "Елй | Елы | Ыелй | Ыелы | Ыэлй | Ыэлы"
}

test "a sign in the Latin only ends a word if its source was a sign" {
  text = with_rows("л l, е e, ^е a, ь -")
  expect ways_back(text, "l-a") == "л-е" and ways_back(text, "l-e") == "лье | лЬе"
}

test "2^3000 guesses that a mark only rules out at the end don't hold up the search" {
  text = with_rows("б b, в ba, г aa, д aa, ^а a")
  expect ways_back(text, "Ba" + "aa".repeat(3000)).starts_with("В{"г".repeat(3000)} | ")
}

// Returns none if the table is refused. The 2018 sample can write every word that's tried here.
fn soft_sign_spelled(word: Str) -> Text? {
  text = text_2018.replace("ь (dropped)", "ь {word}")
  converted(text, "ь") catch e {
    expect e.line == (text.lines().find("ь {word}") else panic("it has the row")) + 1
    none
  }
}

test "no slip in typing (dropped) turns it into a spelling" {
  right = "(dropped)"
  at = each(0..right.size)
  (before, key, after) = (right[..at], right[at..at + 1], right[at + 1..])
  for typed in ["", "{key}{key}", "s", "s{key}", "{key}s", "{key}.", "9", "0", "(", ")"] {
    word = "{before}{typed}{after}"
    expect soft_sign_spelled(word) == if word == right { some("") } else { none }
  }
}

test "any other word is a spelling, unless it has a bracket or is just dropped" {
  word = [
    each("", "(", ")", "s-"),
    each("dropped", "droped", "none", "1"),
    each("", ")", "(", "-h"),
  ].join("")
  spelled = soft_sign_spelled(word)
  if word == "(dropped)" {
    expect spelled == ""
  } else if word == "dropped" or word.find_in(ascii_set("()")) is not none {
    expect spelled is none
  } else {
    expect spelled == word
  }
}
