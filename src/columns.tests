fn formatted(take rows: List<List<Text>>) -> Text { format([left("Name"), right("No.")], rows) }

test "columns line up by what's seen, and not by bytes" {
  expect formatted([["Шу", "1"], ["n\u{304}", "20"]]) == "Name  No.\nШу      1\nn\u{304}      20\n"
}

test "an overlong cell doesn't widen the other rows" {
  long = "a".repeat(100)
  expect formatted([[long, "1"], ["b", "2"]]) == "Name  No.\n{long}    1\nb       2\n"
}

test "a cell can't add a line or control the terminal" {
  expect formatted([["a\n\u{1b}b", "1"]]) == "Name  No.\na\u{fffd}\u{fffd}b    1\n"
}
