// The names with more than one way back, and what else their Latin reads as.
import ../columns { left }
import ../conversion { Table }
import ../dropping
import ../extract { Extract, Listing }
import ../impact { Entry }

// How many other ways back to list for a name.
pub type WayCount = Int where 1 <= it <= 1_000_000_000

pub fn section(extract: Extract, max_ways: WayCount) -> Text {
  layout = [left("Latin"), left("Name"), left("ID"), left("Also reads as")]
  columns.section("More than one way back", layout, ways_back_rows(extract, max_ways))
}

fn ways_back_rows(extract: Extract, max_ways: WayCount) -> List<List<Text>> {
  claim never panics

  // There's one row for each name that isn't reversible, in the index's order.
  claim result.map(row => row.first_items(3))
    == extract.index.flat_map(listing => cells_if_doubted(listing, extract))

  table = extract.whole.proposal.table
  dropped = dropping.name_letters(table, "or")
  var rows = List<List<Text>>()
  for at, listing in extract.index {
    invariant rows.map(row => row.first_items(3))
      == extract.index[..at].flat_map(done => cells_if_doubted(done, extract))

    entry = extract.entry(listing)
    if entry.reversibility is :reversible { continue }
    others = other_ways_back(entry, table, max_ways) else "perhaps another spelling with {dropped}"
    rows.push([entry.latin, entry.place.name, entry.place.id, others])
  }

  rows
}

// Returns none if all the others have a dropped letter.
fn other_ways_back(entry: Entry, table: Table, max_ways: WayCount) -> Text? {
  // One may be the name itself, and one more shows whether the list is complete.
  found =
    table.ways_back(entry.latin, max_ways + 2).map(way => way.map(letter => "{letter}").join(""))
  others = found.filter(way => way != entry.place.name and not way.is_blank())
  if others.is_empty() { return none }
  listed = others.first_items(max_ways).join(" | ")
  if others.size > max_ways { "{listed} | and more" } else { listed }
}

spec fn cells_if_doubted(listing: Listing, extract: Extract) -> [[Text]] {
  entry = extract.whole.entries.get(listing.was) else return []
  if entry.reversibility is :reversible { return [] }
  [[entry.latin, entry.place.name, entry.place.id]]
}
