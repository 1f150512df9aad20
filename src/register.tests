fn summary(text: Str) -> List<Text> { read(text).map(place => "{place.id}={place.name}") }

test "columns are found by name, however a spreadsheet saved them" {
  expect summary("id,name\n7,Шу\n8,\"Ақсу, 2\"\n") == ["7=Шу", "8=Ақсу, 2"]
  expect summary("\u{feff}Name;Region; ID\r\n Шу ;Жамбыл;7\r\n") == ["7=Шу"]
}

test "the separator is found whatever the other headings are" {
  expect summary("\tname\n0\tШу") == ["line 2=Шу"]
  expect summary("\"Region or\ncity\";name\nЖамбыл;Шу") == ["line 3=Шу"]
  expect summary("name;region, district, village\nШу;Жамбыл") == ["line 2=Шу"]
  expect summary("\u{feff}\nid;name\n7;Шу") == ["7=Шу"]
}

const other_headings: List<Text> = ["", "a, b, c, d", "a;b;c;d", "a|b|c|d", "a\tb", "a\nb", `a "b"`]

test "any register that a CSV writer saves is read back" {
  separator: csv.Separator = each(',', ';', '\t', '|')
  (start, has_id) = (each("", "\u{feff}", "\u{feff}\r\n"), each(true, false))
  last_heading = other_headings.get(each(0..=other_headings.size))
  for other in other_headings {
    for position in 0..2 {
      var columns: List<(Text, Text)> = [("name", "Шу, 1; 2|3")]
      if has_id { columns.push(("id", "7")) }
      columns.insert(position, (other, "Іле"))
      if last_heading is some(heading) { columns.push((heading, "Орал")) }
      var writer = csv.Writer.for_programs(separator)
      writer.write_row(columns.map(column => column.0))
      writer.write_row(columns.map(column => column.1))
      expect read("{start}{writer.take_text()}") is [place]
        and place.name == "Шу, 1; 2|3"
        and (place.id == "7") == has_id
    }
  }
}

test "columns that are ignored may share a heading" {
  expect summary("id,name,note,Note\n7,Шу,a,b") == ["7=Шу"]
}

test "a place with no id is known by its line" {
  expect summary("name\nШу;1\n\nІле;2") == ["line 2=Шу;1", "line 4=Іле;2"]
  expect summary("id,name\n,Шу\n7,") == ["line 2=Шу", "7="]
}

test "no-break spaces around any cell are ignored" {
  expect summary("id\u{a0},name\n7\u{a0},Шу\u{a0}\n\u{a0},Іле") == ["7=Шу", "line 3=Іле"]
}

test "an accent typed apart gives the same name" {
  expect read("name\nАбаи\u{306}") == read("name\nАбай")
}

test "a damaged register is refused" {
  expect read(each("", "Шу\nІле", "name,Name\nШу,Іле")) fails Invalid { .. }
  expect read("id,name\n1,Шу\n2,Ақсу,2") fails Invalid { line: some(3), .. }
  expect read("id,name,note\n1,Шу") fails Invalid { line: some(2), .. }
  expect read("id,name,ID\n1,Шу,2") fails Invalid { line: some(1), .. }
  expect read("id,name\n1,\"Шу") fails Invalid { line: some(2), .. }
}

fn regions(text: Str) -> List<RegionCell> {
  read(text, needs_regions: true).map(place => place.region)
}

test "a region's heading and cell are read as a name's are" {
  expect regions("name; REGION\u{a0}\nШу;\u{a0}Абаи\u{306} \nІле;абай")
    == [:named("Абай"), :named("абай")]
}

test "a blank cell is in no region" {
  expect regions("name,region\nШу,\nІле, \u{a0}") == [:blank, :blank]
}

test "just one region column will do, but only if it's needed" {
  text = each("name,oblast\nШу,Жамбыл", "region,name,Region \nЖамбыл,Шу,31")
  expect regions(text) fails Invalid { .. }
  expect read(text) == [Place { id: "line 2", name: "Шу", region: :not_read }]
}

test "a column that wasn't read has no unclear cells" {
  text = "name,region\nШу,"
  expect with_unclear_region(read(text)).is_empty()
  expect with_unclear_region(read(text, needs_regions: true)).size == 1
}
