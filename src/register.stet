// Reads the register of place names, which is a CSV file.
import csv
import unicode
import ./characters { UnicodeData }
import ./sections { Invalid }

pub data Place { id: Text, name: Text, region: RegionCell = :not_read } where id.size > 0

// The column is only read if a region was asked for.
pub type RegionCell = not_read | blank | named(Text)

// Neither the spaces around a name or a region count, nor how its accents were typed.
fn normalize(typed: Str) -> Text { UnicodeData.normalize(unicode.trim(typed)) }

// Inside a region, unlike a name, a run of spaces of any kind is one ordinary space.
pub fn normalize_region(typed: Str) -> Text {
  words = unicode.split_where(typed, character => unicode.category(character) is :space_separator)
  normalize(words.filter(word => not word.is_empty()).join(" "))
}

// A place that has no id is known by its line. Region columns are ignored unless they're needed.
pub fn read(text: Str, needs_regions: Bool = false) -> List<Place> {
  read_rows(text, needs_regions) catch csv.ParseError(e) {
    fail Invalid { line: e.line, message: "{e.kind.message()}" }
  }
}

// A cell that's blank or has a lookalike may be meant for a region that it doesn't match.
pub fn with_unclear_region(places: [Place]) -> List<Place> {
  // A register has few regions, so Python is only asked once about each.
  var is_unclear = Map<Text, Bool>()
  places.filter(place => match place.region {
    :not_read => false
    :blank => true
    :named(region) =>
      is_unclear.get_or_insert_by(region, () => not UnicodeData.lookalikes(region).is_empty())
  })
}

const separators: List<csv.Separator> = [',', ';', '\t', '|']

fn read_header(edit rows: csv.Reader) -> List<Text> {
  if rows.next() { rows.row.map(heading => unicode.trim(heading).lower_ascii()) } else { [] }
}

// Only the header chooses the separator, since a name may have any punctuation in it. So may
// another column's heading, so this prefers the separator that finds the columns that are used.
fn separator_of(text: Str) -> csv.Separator {
  best = separators.max_by(separator => {
    var rows = csv.reader(text, separator)
    columns = read_header(edit rows) catch _ { [] }  // Its quotes don't suit this separator.
    (columns.has("name"), columns.has("id"), columns.size)
  })

  best else panic("there are separators")
}

fn find_region_column(columns: [Text]) -> Int {
  found = columns.find("region")
  if found is some(at) and not columns[at + 1..].has("region") { return at }
  fail Invalid { line: none, message: "the first row needs just one column called region" }
}

fn read_region(cell: Str) -> RegionCell {
  region = normalize_region(cell)
  if region.is_empty() { :blank } else { :named(region) }
}

fn read_rows(text: Str, needs_regions: Bool) -> List<Place> {
  var rows = csv.reader(text, separator_of(text))
  columns = read_header(edit rows)
  name_column = columns.find("name")
    else fail Invalid { line: none, message: "the first row needs one column called name" }

  // csv.named_reader would also refuse a repeat among the columns that are ignored.
  if ["name", "id"].any(used => columns.count(column => column == used) > 1) {
    fail csv.ParseError { line: rows.line, kind: :duplicate_column }
  }

  id_column = columns.find("id")
  region_column = if needs_regions { some(find_region_column(columns)) } else { none }
  var places = List<Place>()
  while rows.next() {
    if rows.row.size != columns.size {
      fail csv.ParseError { line: rows.line, kind: :wrong_cell_count }
    }

    name = rows.row[name_column]
    id = if id_column is some(at) { unicode.trim(rows.row[at]) } else { "" }
    places.push(Place {
      id: if id.is_empty() { "line {rows.line}" } else { id },
      name: normalize(name),
      region: if region_column is some(at) { read_region(rows.row[at]) } else { :not_read },
    })
  }

  places
}
