import ./samples { proposed, text_2017, text_2018, text_2021 }

fn converted(text: Str, name: Str) -> Text? { proposed(text).table.convert(name.char_list()) }

fn mistake(spellings: Str) -> Text {
  _ = proposed("[letters]\nA a\n[spellings]\n{spellings}") catch e {
    return "{e.line else 0}: {e.message}"
  }

  "none"
}

test "dotted and dotless letters follow each table's pairs" {
  names = "Іле Индер Есіл Абай ЕСІЛ АБАЙ"
  expect converted(text_2017, names) == "Ile I'nder Esil Abai' ESIL ABAI'"
  expect converted(text_2018, names) == "Ile Inder Esil Abaı ESIL ABAI"
  expect converted(text_2021, names) == "Ile İnder Esıl Abai ESIL ABAİ"
}

test "a spelling of several letters is capitalized to suit its word" {
  expect converted(text_2018, "Щучье ЩУЧЬЕ ТЭЦ-2 кенті") == "Shshýche SHSHÝCHE TETS-2 kenti"
}

test "only the source alphabet's signs are kept" {
  expect converted(text_2021, "№5 (Ақ-су)") == "№5 (Aq-su)"
  expect converted(text_2021, "Ақ/су") is none
}

test "a letter with no row is unmapped, and so is its capital" {
  expect converted(text_2021, each("Аягөз", "Явленка")) is none
}

test "a table's accents may be typed apart" {
  text = "[letters]\nI\u{307} i\nÄ ä\n[spellings]\nи\u{306} i\nә a\u{308}"
  expect converted(text, "Йә") == "İä"
}

test "a mistake in a table is refused, with its line" {
  expect mistake("") == "0: there's nothing under [spellings]"
  expect mistake("ь") == "4: expected a small Cyrillic letter, and then its spelling or (dropped)"
  expect mistake("а a\nа aa") == "5: а is spelled twice"
  expect mistake("ия a") == "4: ия isn't one small letter of the source alphabet"
  expect mistake("a a")
    == "4: a (U+0061 LATIN SMALL LETTER A) isn't one small letter of the source alphabet"
  expect mistake("а ab") == "4: ab isn't written in this alphabet's small letters"
  expect mistake("а Aa") == "4: Aa isn't written in this alphabet's small letters"
}
