import ./samples { converted, mistake, proposed, text_2017, text_2018, text_2021 }

test "dotted and dotless letters follow each table's pairs" {
  names = "Іле Индер Есіл Абай ЕСІЛ АБАЙ"
  expect converted(text_2017, names) == "Ile I'nder Esil Abai' ESIL ABAI'"
  expect converted(text_2018, names) == "Ile Inder Esil Abaı ESIL ABAI"
  expect converted(text_2021, names) == "Ile İnder Esıl Abai ESIL ABAİ"
}

test "a spelling of several letters is capitalized to suit its word" {
  expect converted(text_2018, "Щучье ЩУЧЬЕ ТЭЦ-2 кенті") == "Shshýche SHSHÝCHE TETS-2 kenti"
}

test "a table is accepted just when it can write a name in capitals" {
  pairs = [each("", "S s"), each("", "C c"), each("", "H h")].join("\n")
  (capital, small) = each(("Sh", "sh"), ("Sch", "sch"), ("Ss", "ss"), ("X'", "x'"), ("X", "x"))
  in_capitals = small.upper_ascii()
  third = each("", in_capitals, "({small})", "#{in_capitals}", "u")
  text = "[letters]\n{capital} {small} {third}\n{pairs}\nU u\n[spellings]\nш {small}\nу u"
  has_pairs = small.bytes[1..].all(byte => not byte.is_letter() or pairs.bytes.has(byte))
  if third == in_capitals or (third == "" and has_pairs) {
    expect converted(text, "ШУ Шу") == "{in_capitals}U {capital}u"
  } else {
    expect proposed(text) fails Invalid { line: some(2), .. }
  }
}

test "only the source alphabet's signs are kept" {
  expect converted(text_2021, "№5 (Ақ-су)") == "№5 (Aq-su)"
  expect converted(text_2021, "Ақ/су") is none
}

test "a letter with no row is unmapped, and so is its capital" {
  expect converted(text_2021, each("Аягөз", "Явленка")) is none
}

test "a table's accents may be typed apart" {
  text = "[letters]\nI\u{307} i\nÄ ä\n[spellings]\nи\u{306} i\nә a\u{308}"
  expect converted(text, "Йә") == "İä"
}

test "a table with no rows, or with a left side twice, is refused" {
  expect mistake("") == "0: there's nothing under [spellings]"
  expect mistake("а a\nа aa") == "5: а is spelled twice"
  expect mistake("ия a\nяи a\nия aa") == "6: ия is spelled twice"
  expect mistake("^а a\nа a\n^а aa") == "6: ^а is spelled twice"
}
