import ./samples { places_named, proposed, text_2017, text_2018, text_2021 }

fn impact_of(text: Str, names: Str) -> Impact { assess(places_named(names), proposed(text)) }

fn Impact.latin_index(self) -> Text { @index.map(at => @entries[at].latin).join(" ") }

test "the old index is in the Kazakh order, which isn't Unicode's" {
  impact = impact_of(text_2021, "Шу Қазалы Балқаш Әйет Мерке")
  expect impact.entries.map(entry => entry.place.name).join(" ") == "Әйет Балқаш Қазалы Мерке Шу"
}

test "each proposal's index is in its own order" {
  names = "Зайсан Индер Семей Тараз Шу Іле"
  expect impact_of(text_2017, names).latin_index() == "Ile I'nder Semei' S'y' Taraz Zai'san"
  expect impact_of(text_2018, names).latin_index() == "Ile Inder Semeı Taraz Zaısan Shý"
  expect impact_of(text_2021, names).latin_index() == "Ile İnder Semei Şu Taraz Zaisan"
}

test "names that tie in Latin keep their old order" {
  expect impact_of(text_2021, "Ай Аи Ай").index == [0, 1, 2]
}

test "an unmapped letter, a lookalike or a stray accent holds the name" {
  impact = impact_of(text_2021, "Аягөз Шу Есiл Тара\u{301}з")
  expect impact.held.map(place => place.id) == ["1", "3", "4"] and impact.latin_index() == "Şu"
}

test "a blank name is held" {
  blank = Place { id: "1", name: "" }
  expect assess([blank], proposed(text_2021)).held == [blank]
}
