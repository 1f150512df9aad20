fn numbered(texts: [Text]) -> List<Piece> {
  List.filled_by(texts.size, at => Piece { text: texts[at], place: at })
}

expect split(numbered(["sh", "s", "h"]), "sh") == [0]
expect split(numbered(["s", "h", "sh"]), "sh") == [0, 1]
expect split(numbered(["s", "h"]), "x") is none
expect split(numbered(["", "s"]), "s") == [1]

test "a piece that leads to a dead end is passed over" {
  expect split(numbered(["ia", "a'", "i"]), "ia'") == [2, 1]
}

test "a text with 2^5000 splits is split at once" {
  expect split(numbered(["i", "i"]), "i".repeat(5000)) == List.filled(5000, 0)
}

type Chunk = a | b | aa | ab | ba | aba

fn all_splits(texts: [Text], text: Str) -> List<List<Int>> {
  if text.is_empty() { return [[]] }
  var found = List<List<Int>>()
  for at, first in texts {
    rest = text.strip_prefix(first) else continue
    for split in all_splits(texts, rest) { found.push([at] + split) }
  }

  found
}

test "agrees with trying everything" (known: List<Chunk>, chunks: List<Chunk>) {
  texts: List<Text> = known.first_items(5).map(chunk => "{chunk.name}")
  text = chunks.map(chunk => chunk.name).join("").first_bytes(6)
  expect split(numbered(texts), text) == all_splits(texts, text).first()
}
