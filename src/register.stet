// Reads the register of place names, which is a CSV file.
import csv
import unicode
import ./characters { UnicodeData }
import ./sections { Invalid }

pub data Place { id: Text, name: Text }

// Normalizes each name's accents. A place that has no id is known by its line.
pub fn read(text: Str) -> List<Place> {
  read_rows(text) catch csv.ParseError(e) {
    fail Invalid { line: e.line, message: "{e.kind.message()}" }
  }
}

const separators: List<csv.Separator> = [',', ';', '\t', '|']

fn column_name(heading: Str) -> Text { heading.trim().lower_ascii() }

fn read_header(edit rows: csv.Reader) -> List<Text> {
  if rows.next() { rows.row.map(heading => column_name(heading)) } else { [] }
}

// Only the header chooses the separator, since a name may have any punctuation in it. So may
// another column's heading, so this prefers the separator that finds the columns that are used.
fn separator_of(text: Str) -> csv.Separator {
  best = separators.max_by(separator => {
    var rows = csv.reader(text, separator)
    columns = read_header(edit rows) catch _ { [] }  // Its quotes don't suit this separator.
    (columns.has("name"), columns.has("id"), columns.size)
  })

  best else panic("there are separators")
}

fn read_rows(text: Str) -> List<Place> {
  var rows = csv.named_reader(text, separator_of(text))
  rows.rename_columns(column_name)
  if rows.names.count(column => column == "name") != 1 {
    fail Invalid { line: none, message: "the first row needs one column called name" }
  }

  var places = List<Place>()
  while rows.next() {
    name = rows.get("name") else panic("every row has the header's columns")
    id = (rows.get("id") else "").trim()
    places.push(Place {
      id: if id.is_empty() { "line {rows.line}" } else { id },
      name: UnicodeData.normalize(unicode.trim(name)),
    })
  }

  places
}
