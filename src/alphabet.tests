// Takes pairs such as "A/a Sh/sh", in order. A word with no slash has no capital.
fn alphabet_of(pairs: Str) -> Alphabet {
  Alphabet(pairs.words().map(pair => {
    (capital, small) = pair.cut('/')
    Letter { capital, small: small else capital }
  }))
}

fn sorted(pairs: Str, words: Str) -> Text {
  alphabet = alphabet_of(pairs)
  words.words()
    .list()
    .sorted_by(word => alphabet.sort_key(word) else panic("it's readable"))
    .join(" ")
}

fn capitals(pairs: Str, small: Str) -> Text? {
  alphabet_of(pairs).forms(small).map(forms => "{forms.capitalized} {forms.all_caps}")
}

test "order is the supplied one, whatever the code points or capitals" {
  expect sorted("- Z/z Ä/ä A/a", "a Az ä zz Z z-a") == "Z z-a zz ä a Az"
}

test "dotted and dotless letters are filed by their pairs" {
  expect sorted("A/a I/ı İ/i", "İ ia Ia ı") == "ı Ia İ ia"
  expect sorted("A/a İ/i I/ı", "İ ia Ia ı") == "İ ia ı Ia"
}

test "a capital that two letters share is filed under the first" {
  expect alphabet_of("I/i I/ı").sort_key("Iıi") == [0, 1, 0]
}

test "a digraph is filed as one letter only if the alphabet has it" {
  expect sorted("H/h S/s U/u Z/z Sh/sh", "Shu SHUZ Zu Su") == "Su Zu Shu SHUZ"
  expect sorted("H/h S/s U/u Z/z", "Shu SHUZ Zu Su") == "Shu SHUZ Su Zu"
}

test "the capital of i is whatever the alphabet says" {
  expect capitals("I/ı İ/i", "i") == "İ İ"
  expect capitals("I/ı İ/i", "ı") == "I I"
  expect capitals("I/i İ/ı", "i") == "I I"
  expect capitals("I/ı İ/i Ii/ıi", "ıi") == "Ii Iİ"
}

test "the capital goes on the first letter that has one" {
  expect capitals("H/h Ch/ch Sh/sh", "shch") == "Shch SHCH"
  expect capitals("' E/e", "'ee") == "'Ee 'EE"
}

test "an all-caps form may be given" {
  alphabet = Alphabet([Letter { small: "ch", capital: "Ch", all_caps: "CH" }])
  expect alphabet.forms("ch")?.all_caps == "CH" and alphabet.sort_key("CH") == [0]
}

test "only a row of small letters has forms" {
  expect capitals("A/a", each("b", "A", "aA")) is none
}

test "an all-caps form has its accents joined, so that it can't hide a collision" {
  expect capitals("I/ı Aı\u{301}/aı\u{301}", "aı\u{301}") == "Aı\u{301} A\u{cd}"
}
