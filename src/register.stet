// Reads the register of place names, which is a CSV file.
import csv
import unicode
import ./characters { UnicodeData }
import ./sections { Invalid }

pub data Place { id: Text, name: Text }

// Normalizes each name's accents. A place that has no id is known by its line.
pub fn read(text: Str) -> List<Place> {
  read_rows(text) catch csv.ParseError(e) {
    fail Invalid { line: e.line, message: "{e.kind.message()}" }
  }
}

fn read_rows(text: Str) -> List<Place> {
  // Only the header chooses the separator, since a name may have any punctuation in it.
  (header, _) = text.trim_start().cut('\n')
  var rows = csv.named_reader(text, csv.guess_separator(header))
  rows.rename_columns(column => column.trim().lower_ascii())
  if rows.names.count(column => column == "name") != 1 {
    fail Invalid { line: none, message: "the first row needs one column called name" }
  }

  var places = List<Place>()
  while rows.next() {
    name = rows.get("name") else panic("every row has the header's columns")
    id = (rows.get("id") else "").trim()
    places.push(Place {
      id: if id.is_empty() { "line {rows.line}" } else { id },
      name: UnicodeData.normalize(unicode.trim(name)),
    })
  }

  places
}
