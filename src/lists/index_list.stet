// The Index, which lists the converted names in their new order, each with its verdict.
import ../columns { left, right }
import ../conversion { Reversibility }
import ../extract { Extract, Listing, index_is_whole }
import ../impact { Entry, Impact }

pub fn section(extract: Extract) -> Text {
  layout = [right("No."), right("Was"), left("Latin"), left("Name"), left("ID"), left("Notes")]
  columns.section("Index", layout, index_rows(extract))
}

pub fn index_rows(extract: Extract) -> List<List<Text>> {
  claim result.size == extract.index.size
  claim every at, row in result { is_index_row(row, extract.index[at], extract) }

  var rows = List<List<Text>>()
  for at, listing in extract.index {
    invariant rows.size == at
      and every done, row in rows { is_index_row(row, extract.index[done], extract) }

    Entry { latin, place, reversibility, .. } = extract.entry(listing)
    notes = notes_on(reversibility, listing.merges, listing.is_refiled)
    rows.push(["{listing.position + 1}", "{listing.was + 1}", latin, place.name, place.id, notes])
  }

  rows
}

fn notes_on(reversibility: Reversibility, merges: Bool, is_refiled: Bool) -> Text {
  claim are_notes(result, reversibility, merges, is_refiled)

  var notes = copy verdict(reversibility)
  if merges { notes.add(", merges") }
  if is_refiled { notes.add(", refile") }
  notes
}

table verdict(reversibility: Reversibility) -> Str {
  :reversible        => "reversible"
  :loses_letter      => "loses a letter"
  :ambiguous         => "ambiguous"
  :could_hide_letter => "could hide a letter"
}

spec fn are_notes(
  notes: [u8],
  reversibility: Reversibility,
  merges: Bool,
  is_refiled: Bool,
) -> Bool {
  notes
      == verdict(reversibility).bytes
        + (if merges { ", merges" } else { "" }).bytes
        + (if is_refiled { ", refile" } else { "" }).bytes
    and notes.starts_with("reversible") == (reversibility is :reversible)
}

spec fn is_index_row(row: [Text], listing: Listing, extract: Extract) -> Bool {
  entry = extract.whole.entries.get(listing.was) else return false
  row is [number, old_number, latin, name, id, notes]
    and number == "{listing.position + 1}"
    and old_number == "{listing.was + 1}"
    and latin == entry.latin
    and name == entry.place.name
    and id == entry.place.id
    and are_notes(notes, entry.reversibility, listing.merges, listing.is_refiled)
}

// The name and id in each row of the index.
pub spec fn places_in_index(rows: [List<Text>]) -> [(Text, Text)] {
  rows.flat_map(row => if row is [_, _, _, name, id, _] { [(name, id)] } else { [] })
}

// If a row's notes say "reversible", no spelling but the name in that row gives the row's Latin.
pub proof fn reversible_row_has_one_source(extract: Extract, at: Int, other: [Char]) {
  claim if index_rows(extract).get(at) is some([_, _, latin, name, _, notes]) {
    if notes.starts_with("reversible") and extract.whole.proposal.table.convert(other) == latin {
      other == name.char_list()
    }
  }

  table = extract.whole.proposal.table
  if extract.index.get(at) is some(listing) {
    entry = extract.whole.entries[listing.was]
    if entry.reversibility is :reversible and table.maps(other) {
      conversion.verdict_has_one_source(table, entry.place.name.char_list(), other)
    }
  }
}

// A place's row in a region's index says just what it says in the whole report.
pub proof fn row_is_unchanged(findings: Impact, region: Text, at: Int) {
  claim if Extract(findings, region) returns regional
      and Extract(findings) returns whole
      and index_rows(regional) returns rows
      and index_rows(whole) returns all_rows {
    if rows.get(at) is some(row) { all_rows.get(regional.index[at].position) == row }
  }

  if Extract(findings) returns whole { index_is_whole(whole) }
}
