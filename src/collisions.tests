import ./samples { places_named, proposed, text_2017, text_2018, text_2021 }

fn merged_ids(text: Str, names: Str) -> List<Text> {
  entries = impact.assess(places_named(names), proposed(text)).entries
  find(entries).map(group => group.map(entry => entry.place.id).sorted().join(" "))
}

test "names that merge are reported together, with every place that has them" {
  expect merged_ids(text_2021, "Хай Шу Хаи Һай Хай Ии Ий") == ["6 7", "1 3 4 5"]
}

test "a name that's repeated hasn't merged" {
  expect merged_ids(text_2021, "Ақсу Ақсу АҚСУ").is_empty()
}

test "a digraph, a dropped letter and a shared capital can each merge names" {
  pair = each("Асхат Ашат", "Ульба Улба", "Іле Иле")
  expect merged_ids(text_2018, pair) == ["1 2"]
  expect merged_ids(text_2017, pair).is_empty()
}
