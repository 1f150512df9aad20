import ./alphabet_file { latin_letters }
import ./sections { Invalid }

expect latin_letters("Ch ch CH").last()?.all_caps == "CH"

test "a digraph needs its all-caps form if the pairs don't give it" {
  expect latin_letters("S s\nSh sh") fails Invalid {
    line: some(3),
    message: "Sh needs its all-caps form, since no pair gives the capital of h",
  }
}

test "a remark after a pair isn't taken for its all-caps form" {
  expect latin_letters("S s\nH h\nŞ ş {each("(sh)", "#new", "sh")}") fails Invalid {
    line: some(4),
    ..,
  }
}

expect latin_letters("S s\nH h\nSh sh Sh").last()?.all_caps == "Sh"

test "a Latin letter is an all-caps form just when it has no small letter, listed or not" {
  // These blocks have the Latin letters, with and without accents.
  (first, last) = each((0x41, 0x2af), (0x1d62, 0x1d65), (0x1e00, 0x1eff), (0xff21, 0xff5a))
  for code in first..=last {
    added = Char.of(u32(code)) else panic("it isn't a surrogate")
    if UnicodeData.look_up(added).kind is not :latin or added is 'Ñ' | 'ñ' { continue }

    // Letters with no case, such as ʔ, are allowed. ǅ has a small letter, and ᵢ is one.
    has_no_small = unicode.category(added) is :uppercase_letter | :other_letter
    for rows in ["Ñ ñ {added}", "Ñ ñ N{added}", "Ñ ñ {added}\n{added}"] {
      is_accepted = (latin_letters(rows).size > 0) catch _ { false }
      expect is_accepted == has_no_small
    }
  }
}

test "a digraph needs its all-caps form if the pairs would add a small letter" {
  expect latin_letters("Sc sc\nCh c\nH h") fails Invalid {
    line: some(2),
    message: "Sc needs its all-caps form, since the pairs give SCh",
  }

  expect latin_letters("Sc sc SCH\nCh c\nH h").size == 6
}

test "a letter that only the pairs make small can follow from them, but can't be given" {
  // Unicode gives ʔ no case.
  expect latin_letters("Q ʔ\nXʔ c\nSc sc").size == 6
  expect latin_letters("Q ʔ\nXʔ c\nSc sc SXʔ") fails Invalid {
    line: some(4),
    message: "SXʔ isn't an all-caps form of Sc",
  }
}
