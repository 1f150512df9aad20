import ./samples { converted, text_2018 }

// Returns none if the table is refused. The 2018 sample can write every word that's tried here.
fn soft_sign_spelled(word: Str) -> Text? {
  text = text_2018.replace("ь (dropped)", "ь {word}")
  converted(text, "ь") catch e {
    expect e.line == (text.lines().find("ь {word}") else panic("it has the row")) + 1
    none
  }
}

test "no slip in typing (dropped) turns it into a spelling" {
  right = "(dropped)"
  at = each(0..right.size)
  (before, key, after) = (right[..at], right[at..at + 1], right[at + 1..])
  for typed in ["", "{key}{key}", "s", "s{key}", "{key}s", "{key}.", "9", "0", "(", ")"] {
    word = "{before}{typed}{after}"
    expect soft_sign_spelled(word) == if word == right { some("") } else { none }
  }
}

test "any other word is a spelling, unless it has a bracket or is just dropped" {
  word = [
    each("", "(", ")", "s-"),
    each("dropped", "droped", "none", "1"),
    each("", ")", "(", "-h"),
  ].join("")
  spelled = soft_sign_spelled(word)
  if word == "(dropped)" {
    expect spelled == ""
  } else if word == "dropped" or word.find_in(ascii_set("()")) is not none {
    expect spelled is none
  } else {
    expect spelled == word
  }
}
