// The Collisions, which list together the names that become identical.
import ../columns { left }
import ../extract { Extract }
import ../impact { Entry }

pub fn section(extract: Extract) -> Text {
  layout = [left("Latin"), left("Name"), left("ID")]
  columns.section("Collisions", layout, collision_rows(extract))
}

fn collision_rows(extract: Extract) -> List<List<Text>> {
  // Each collision's places are in consecutive rows, of which just the first has a label.
  claim result.map(row => read_collision_row(row))
    == extract.collisions.flat_map(group => group_as_read(group))

  var rows = List<List<Text>>()
  for done, group in extract.collisions {
    invariant rows.map(row => read_collision_row(row))
      == extract.collisions[..done].flat_map(earlier => group_as_read(earlier))

    spec above = rows.map(row => read_collision_row(row))
    for at, entry in group {
      invariant rows.map(row => read_collision_row(row)) == above + group_as_read(group)[..at]

      rows.push([if at == 0 { group_label(entry) } else { "" }, entry.place.name, entry.place.id])
    }
  }

  rows
}

// An empty cell would seem to continue the group above it.
fn group_label(first: Entry) -> Text {
  if first.trimmed_latin().is_empty() { "(blank)" } else { first.trimmed_latin() }
}

// What a reader takes from a row: whether a new group starts there, and the name and its id.
spec fn read_collision_row(row: [Text]) -> (Bool, Text, Text)? {
  if row is [label, name, id] { (label.size > 0, name, id) } else { none }
}

spec fn group_as_read(group: [Entry]) -> [(Bool, Text, Text)?] {
  range_list(0, group.size).map(at => some((at == 0, group[at].place.name, group[at].place.id)))
}
