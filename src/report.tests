import ./samples { kazakh, places_named, proposed, text_2018, text_2021 }

test "a lookalike gets a suggestion just when it resembles one of the source's letters" {
  proposal = proposed(text_2021)
  source_letters = kazakh().letters.map(letter => letter.capital + letter.small).join("")

  // These blocks have the Latin letters, with and without accents.
  (first, last) = each((0x41, 0x2af), (0x1e00, 0x1eff), (0xff21, 0xff5a))
  for code in first..=last {
    name = "ж{Char.of(u32(code)) else panic("it isn't a surrogate")}"
    resembled = UnicodeData.lookalikes(name).first()?.resembles else continue
    (_, suggested) = reasons_to_hold(name, proposal)[0].cut_text("perhaps for the Cyrillic ")
    if source_letters.contains("{resembled}") {
      expect suggested == "{resembled}"
    } else {
      expect suggested is none
    }
  }
}

test "whatever is under Also reads as gives that Latin, unless it says perhaps" {
  rows = [each("", "^шу$ chý"), each("", "сх s-h\nсһ s-h"), each("", "^с z\nьу ý")]
  proposal = proposed(text_2018 + rows.join("\n"))
  letters: List<Text> = ["", "ш", "у", "с", "х", "ь"]
  names = ["Ш", "С", "Ь"].flat_map(first => {
    letters.flat_map(second => letters.map(third => "{first}{second}{third}"))
  })

  findings = Extract(impact.assess(places_named(names.join(" ")), proposal))
  doubted = ways_back_rows(findings, 1000)
  expect doubted.size == names.size
  for row in doubted {
    [latin, name, _, others] = row else panic("a row has four cells")
    if others.starts_with("perhaps ") { continue }
    for other in others.split_text(" | ") {
      expect other != name and proposal.table.convert(other.char_list()) == latin
    }
  }
}
