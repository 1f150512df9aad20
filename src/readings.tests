fn numbered(texts: [Text]) -> List<Piece<Int>> {
  List.filled_by(texts.size, at => Piece { text: texts[at], meaning: at })
}

expect list(numbered(["sh", "s", "h"]), "sh", 5) == [[0], [1, 2]]
expect list(numbered(["sh", "s", "h"]), "sh", 1) == [[0]]
expect list(numbered(["s", "h"]), "x", 5).is_empty()
expect list(numbered(["", "s"]), "s", 5) == [[1]]

test "a piece that leads to a dead end is passed over" {
  expect list(numbered(["ia", "a'", "i"]), "ia'", 5) == [[2, 1]]
}

test "a text with 2^5000 readings stops at the limit" {
  expect count(numbered(["i", "i"]), "i".repeat(5000), 3) == 3
  expect list(numbered(["i", "i"]), "i".repeat(5000), 3).size == 3
}

type Chunk = a | b | aa | ab | ba | aba

fn all_readings(texts: [Text], text: Str) -> List<List<Int>> {
  if text.is_empty() { return [[]] }
  var found = List<List<Int>>()
  for at, first in texts {
    rest = text.strip_prefix(first) else continue
    for reading in all_readings(texts, rest) { found.push([at] + reading) }
  }

  found
}

test "agrees with trying everything" (known: List<Chunk>, chunks: List<Chunk>, extra: u8) {
  texts: List<Text> = known.first_items(5).map(chunk => "{chunk.name}")
  text = chunks.map(chunk => chunk.name).join("").first_bytes(6)
  limit = Int(extra) + 1
  expected = all_readings(texts, text)
  expect list(numbered(texts), text, limit) == expected.first_items(limit)
  expect count(numbered(texts), text, limit) == min(expected.size, limit)
}
