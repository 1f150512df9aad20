// Words the findings.
import printf
import ./collisions
import ./columns { left, right }
import ./conversion { Reversibility, Table }
import ./extract { Extract, Listing, covers, index_is_whole, keeps_each_place }
import ./hold_reasons
import ./impact { Entry, Impact }
import ./proposal { Proposal }
import ./register { Place }

// How many other ways back to list for a name.
pub type WayCount = Int where 1 <= it <= 1_000_000_000

// What's reported about one proposal.
pub type Report { pub readonly title: Text, pub readonly extract: Extract }

pub fn Report.new(title: Str, take extract: Extract) -> Report {
  claim identical(result.extract, old extract)

  Report { title: printf.replace_control_chars(title), extract }
}

pub fn Report.details(self, max_ways: WayCount) -> Text {
  [
    "== {@title} ==\n",
    @index_section(),
    @collisions_section(),
    @ways_back_section(max_ways),
    @held_section(),
  ].join("\n")
}

table verdict(reversibility: Reversibility) -> Str {
  :reversible        => "reversible"
  :loses_letter      => "loses a letter"
  :ambiguous         => "ambiguous"
  :could_hide_letter => "could hide a letter"
}

fn Report.index_section(self) -> Text {
  layout = [right("No."), right("Was"), left("Latin"), left("Name"), left("ID"), left("Notes")]
  columns.section("Index", layout, index_rows(@extract))
}

spec fn are_notes(
  notes: [u8],
  reversibility: Reversibility,
  merges: Bool,
  is_refiled: Bool,
) -> Bool {
  notes
      == verdict(reversibility).bytes
        + (if merges { ", merges" } else { "" }).bytes
        + (if is_refiled { ", refile" } else { "" }).bytes
    and notes.starts_with("reversible") == (reversibility is :reversible)
}

spec fn is_index_row(row: [Text], listing: Listing, extract: Extract) -> Bool {
  entry = extract.whole.entries.get(listing.was) else return false
  row is [number, old_number, latin, name, id, notes]
    and number == "{listing.position + 1}"
    and old_number == "{listing.was + 1}"
    and latin == entry.latin
    and name == entry.place.name
    and id == entry.place.id
    and are_notes(notes, entry.reversibility, listing.merges, listing.is_refiled)
}

fn index_rows(extract: Extract) -> List<List<Text>> {
  claim result.size == extract.index.size
  claim every at, row in result { is_index_row(row, extract.index[at], extract) }

  var rows = List<List<Text>>()
  for at, listing in extract.index {
    invariant rows.size == at
      and every done, row in rows { is_index_row(row, extract.index[done], extract) }

    Entry { latin, place, reversibility, .. } = extract.entry(listing)
    notes = notes_on(reversibility, listing.merges, listing.is_refiled)
    rows.push(["{listing.position + 1}", "{listing.was + 1}", latin, place.name, place.id, notes])
  }

  rows
}

// If a row's notes say "reversible", no spelling but the name in that row gives the row's Latin.
pub proof fn reversible_row_has_one_source(extract: Extract, at: Int, other: [Char]) {
  claim if index_rows(extract).get(at) is some([_, _, latin, name, _, notes]) {
    if notes.starts_with("reversible") and extract.whole.proposal.table.convert(other) == latin {
      other == name.char_list()
    }
  }

  table = extract.whole.proposal.table
  if extract.index.get(at) is some(listing) {
    entry = extract.whole.entries[listing.was]
    if entry.reversibility is :reversible and table.maps(other) {
      conversion.verdict_has_one_source(table, entry.place.name.char_list(), other)
    }
  }
}

// A place's row in a region's index says just what it says in the whole report.
pub proof fn row_is_unchanged(findings: Impact, region: Text, at: Int) {
  claim if Extract(findings, region) returns regional
      and Extract(findings) returns whole
      and index_rows(regional) returns rows
      and index_rows(whole) returns all_rows {
    if rows.get(at) is some(row) { all_rows.get(regional.index[at].position) == row }
  }

  if Extract(findings) returns whole { index_is_whole(whole) }
}

fn notes_on(reversibility: Reversibility, merges: Bool, is_refiled: Bool) -> Text {
  claim are_notes(result, reversibility, merges, is_refiled)

  var notes = copy verdict(reversibility)
  if merges { notes.add(", merges") }
  if is_refiled { notes.add(", refile") }
  notes
}

fn Report.collisions_section(self) -> Text {
  columns.section(
    "Collisions",
    [left("Latin"), left("Name"), left("ID")],
    collision_rows(@extract.collisions),
  )
}

// What a reader takes from a row: whether a new group starts there, and the name and its id.
spec fn read_collision_row(row: [Text]) -> (Bool, Text, Text)? {
  if row is [label, name, id] { (label.size > 0, name, id) } else { none }
}

spec fn group_as_read(group: [Entry]) -> [(Bool, Text, Text)?] {
  range_list(0, group.size).map(at => some((at == 0, group[at].place.name, group[at].place.id)))
}

fn collision_rows(groups: [List<Entry>]) -> List<List<Text>> {
  // Each collision's places are in consecutive rows, of which just the first has a label.
  claim result.map(row => read_collision_row(row)) == groups.flat_map(group => group_as_read(group))

  var rows = List<List<Text>>()
  for done, group in groups {
    invariant rows.map(row => read_collision_row(row))
      == groups[..done].flat_map(earlier => group_as_read(earlier))

    spec above = rows.map(row => read_collision_row(row))
    for at, entry in group {
      invariant rows.map(row => read_collision_row(row)) == above + group_as_read(group)[..at]

      rows.push([if at == 0 { group_label(entry) } else { "" }, entry.place.name, entry.place.id])
    }
  }

  rows
}

// An empty cell would seem to continue the group above it.
fn group_label(first: Entry) -> Text {
  if first.new_name().is_empty() { "(blank)" } else { first.new_name() }
}

fn Report.ways_back_section(self, max_ways: WayCount) -> Text {
  layout = [left("Latin"), left("Name"), left("ID"), left("Also reads as")]
  columns.section("More than one way back", layout, ways_back_rows(@extract, max_ways))
}

spec fn cells_if_doubted(listing: Listing, extract: Extract) -> [[Text]] {
  entry = extract.whole.entries.get(listing.was) else return []
  if entry.reversibility is :reversible { return [] }
  [[entry.latin, entry.place.name, entry.place.id]]
}

fn ways_back_rows(extract: Extract, max_ways: WayCount) -> List<List<Text>> {
  claim never panics

  // There's one row for each name that isn't reversible, in the index's order.
  claim result.map(row => row.first_items(3))
    == extract.index.flat_map(listing => cells_if_doubted(listing, extract))

  proposal = extract.whole.proposal
  dropped = proposal.dropped_letters().join(" or ")
  var rows = List<List<Text>>()
  for at, listing in extract.index {
    invariant rows.map(row => row.first_items(3))
      == extract.index[..at].flat_map(done => cells_if_doubted(done, extract))

    entry = extract.entry(listing)
    if entry.reversibility is :reversible { continue }
    others = other_ways_back(entry, proposal.table, max_ways)
      else "perhaps another spelling with {dropped}"
    rows.push([entry.latin, entry.place.name, entry.place.id, others])
  }

  rows
}

// Returns none if all the others have a dropped letter.
fn other_ways_back(entry: Entry, table: Table, max_ways: WayCount) -> Text? {
  // One may be the name itself, and one more shows whether the list is complete.
  found =
    table.ways_back(entry.latin, max_ways + 2).map(way => way.map(letter => "{letter}").join(""))
  others = found.filter(way => way != entry.place.name and not way.is_blank())
  if others.is_empty() { return none }
  listed = others.first_items(max_ways).join(" | ")
  if others.size > max_ways { "{listed} | and more" } else { listed }
}

fn Report.held_section(self) -> Text {
  columns.section(
    "Held for review",
    [left("Name"), left("ID"), left("Reason")],
    held_rows(@extract.held, @extract.whole.proposal),
  )
}

// A row with no id gives another reason for the place above it.
spec fn place_in(row: [Text]) -> [(Text, Text)] {
  if row is [name, id, _] and id.size > 0 { [(name, id)] } else { [] }
}

spec fn names_and_ids(places: [Place]) -> [(Text, Text)] {
  places.map(place => (place.name, place.id))
}

fn held_rows(held: [Place], proposal: Proposal) -> List<List<Text>> {
  proved require every place in held { impact.needs_review(place, proposal.table) }

  // Every held place is listed once, in the register's order, and no other.
  claim result.flat_map(row => place_in(row)) == names_and_ids(held)
  claim every row in result { place_in(row).size == 1 or row is ["", "", _] }

  var rows = List<List<Text>>()
  for done, place in held {
    invariant rows.flat_map(row => place_in(row)) == names_and_ids(held[..done])

    for at, reason in hold_reasons.for_name(place.name, proposal) {
      invariant rows.flat_map(row => place_in(row)) == names_and_ids(held[..done + min(at, 1)])

      rows.push(if at == 0 { [place.name, place.id, reason] } else { ["", "", reason] })
    }
  }

  rows
}

// The name and id in each row of the index.
spec fn places_in_index(rows: [List<Text>]) -> [(Text, Text)] {
  rows.flat_map(row => if row is [_, _, _, name, id, _] { [(name, id)] } else { [] })
}

// Every place of the region is either in the index or held for review, and only once. The held
// ones are written as `held_rows` claims them, since it asks Python for its reasons.
pub proof fn each_place_is_listed_once(extract: Extract, places: [Place], proposal: Proposal) {
  claim if impact.assess(places, proposal) returns whole
      and identical(extract.whole, whole)
      and index_rows(extract) returns rows {
    is_permutation(
      places_in_index(rows) + names_and_ids(extract.held),
      names_and_ids(places.filter(place => covers(extract.region, place))),
    )
  }

  if impact.assess(places, proposal) returns whole
      and identical(extract.whole, whole)
      and index_rows(extract) returns rows {
    impact.no_place_goes_missing(places, proposal)
    keeps_each_place(extract, places)
    indexed = extract.indexed().map(entry => entry.place)
    prove places_in_index(rows) == names_and_ids(indexed)
    permutation_map(
      indexed + extract.held,
      places.filter(place => covers(extract.region, place)),
      place => (place.name, place.id),
    )
  }
}
