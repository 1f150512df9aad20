// The names that are held for review, with a row for each reason.
import ../columns { left }
import ../extract { Extract }
import ../hold_reasons
import ../register { Place }

pub fn section(extract: Extract) -> Text {
  layout = [left("Name"), left("ID"), left("Reason")]
  columns.section("Held for review", layout, held_rows(extract))
}

fn held_rows(extract: Extract) -> List<List<Text>> {
  // Every held place is listed once, in the register's order, and no other.
  claim result.flat_map(row => place_in(row)) == names_and_ids(extract.held)
  claim every row in result { place_in(row).size == 1 or row is ["", "", _] }

  var rows = List<List<Text>>()
  for done, place in extract.held {
    invariant rows.flat_map(row => place_in(row)) == names_and_ids(extract.held[..done])

    for at, reason in hold_reasons.for_name(place.name, extract.whole.proposal) {
      invariant rows.flat_map(row => place_in(row))
        == names_and_ids(extract.held[..done + min(at, 1)])

      rows.push(if at == 0 { [place.name, place.id, reason] } else { ["", "", reason] })
    }
  }

  rows
}

// A row with no id gives another reason for the place above it.
spec fn place_in(row: [Text]) -> [(Text, Text)] {
  if row is [name, id, _] and id.size > 0 { [(name, id)] } else { [] }
}

pub spec fn names_and_ids(places: [Place]) -> [(Text, Text)] {
  places.map(place => (place.name, place.id))
}
