import ./samples { kazakh, proposed, text_2021 }

test "a lookalike gets a suggestion just when it resembles one of the source's letters" {
  proposal = proposed(text_2021)
  source_letters = kazakh().letters.map(letter => letter.capital + letter.small).join("")

  // These blocks have the Latin letters, with and without accents.
  (first, last) = each((0x41, 0x2af), (0x1e00, 0x1eff), (0xff21, 0xff5a))
  for code in first..=last {
    name = "ж{Char.of(u32(code)) else panic("it isn't a surrogate")}"
    resembled = UnicodeData.lookalikes(name).first()?.resembles else continue
    (_, suggested) = for_name(name, proposal)[0].cut_text("perhaps for the Cyrillic ")
    if source_letters.contains("{resembled}") {
      expect suggested == "{resembled}"
    } else {
      expect suggested is none
    }
  }
}
