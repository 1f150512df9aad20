import ../impact
import ../samples { places_named, proposed, text_2018 }

test "whatever is under Also reads as gives that Latin, unless it says perhaps" {
  rows = [each("", "^шу$ chý"), each("", "сх s-h\nсһ s-h"), each("", "^с z\nьу ý")]
  proposal = proposed(text_2018 + rows.join("\n"))
  letters: List<Text> = ["", "ш", "у", "с", "х", "ь"]
  names = ["Ш", "С", "Ь"].flat_map(first => {
    letters.flat_map(second => letters.map(third => "{first}{second}{third}"))
  })

  findings = Extract(impact.assess(places_named(names.join(" ")), proposal))
  doubted = ways_back_rows(findings, 1000)
  expect doubted.size == names.size
  for row in doubted {
    [latin, name, _, others] = row else panic("a row has four cells")
    if others.starts_with("perhaps ") { continue }
    for other in others.split_text(" | ") {
      expect other != name and proposal.table.convert(other.char_list()) == latin
    }
  }
}
