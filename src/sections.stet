// The layout that alphabet and table files share: rows of words, under headings such as [letters].
import unicode
import ./characters { UnicodeData }

// A mistake in a supplied file. It has no line if it's about the whole file.
pub data Invalid { line: Int?, message: Text }

pub type Section = letters | signs | spellings
pub data Row { section: Section, line: Int, words: List<Text> }

pub fn Row.invalid(self, take message: Text) -> Invalid { Invalid { line: @line, message } }

fn Section.heading(self) -> Text { "[{@name}]" }

// Normalizes the text's accents, and skips blank lines and those that start with #.
pub fn read(text: Str, allowed: [Section]) -> List<Row> {
  var rows = List<Row>(), current: Section? = none
  normal = UnicodeData.normalize(text)
  for index, untrimmed in normal.lines() {
    content = unicode.trim(untrimmed)
    if content.is_empty() or content.starts_with("#") { continue }
    is_heading = content.starts_with("[") and content.ends_with("]") and not content.has(' ')
    if is_heading {
      current = allowed.first_where(section => section.heading() == content)
    }

    section = current else {
      headings = allowed.map(known => known.heading()).join(" or ")
      fail Invalid { line: index + 1, message: "expected the heading {headings}" }
    }

    if not is_heading {
      rows.push(Row {
        section,
        line: index + 1,
        words: unicode.words(content).map(word => copy word),
      })
    }
  }

  rows
}
