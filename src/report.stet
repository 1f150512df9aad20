// Words the findings.
import printf
import ./alphabet { Alphabet }
import ./characters { Lookalike, UnicodeData }
import ./collisions
import ./columns { Column, left, right }
import ./conversion { Reversibility }
import ./impact { Entry, Impact }
import ./movement
import ./register { Place }

// How many other ways back to list for a name.
pub type WayCount = Int where 1 <= it <= 1_000_000_000

// What's reported about one proposal.
pub type Report {
  title: Text,
  impact: Impact,
  collisions: List<List<Entry>>,
  is_refiled: List<Bool>,  // For each position in the index.
}
  claim collisions.are_collisions(@collisions, @impact.entries)
  claim movement.is_fewest(@is_refiled, @impact.index)

spec fn Report.merges(self, entry: Entry) -> Bool { collisions.merges(entry, @impact.entries) }

pub fn Report.new(title: Str, take impact: Impact) -> Report {
  claim identical(result.impact, old impact)

  is_refiled = movement.to_refile(impact.index)
  Report {
    title: printf.replace_control_chars(title),
    collisions: collisions.find(impact.entries),
    impact,
    is_refiled,
  }
}

// Sets the proposals side by side.
pub fn comparison(reports: [Report]) -> Text {
  layout = [
    left("Table"),
    right("Converted"),
    right("Held"),
    right("Merged"),
    right("Reversible"),
    right("Not reversible"),
    right("Moved"),
    right("To refile"),
  ]
  section("Comparison", layout, reports.map(report => report.totals()))
    + reports.filter_map(report => report.note_on_dropped()).join("")
}

fn Report.totals(self) -> List<Text> {
  // Each number counts the rows of the register that its heading describes.
  claim result == [
    @title,
    "{@impact.index.size}",
    "{@impact.held.size}",
    "{@impact.entries.count(entry => @merges(entry))}",
    "{@impact.entries.count(entry => entry.reversibility is :reversible)}",
    "{@impact.entries.count(entry => entry.reversibility is not :reversible)}",
    "{range_list(0, @impact.index.size).count(position => @impact.index[position] != position)}",
    "{@is_refiled.count_of(true)}",
  ]

  converted = @impact.entries.size
  reversible = @impact.entries.count(entry => entry.reversibility is :reversible)
  merged = @collisions.sum(group => group.size)
  refiled = @is_refiled.count(is_refiled => is_refiled)
  var moved = 0
  for position, was in @impact.index {
    invariant moved == range_list(0, position).count(done => @impact.index[done] != done)

    if position != was { moved += 1 }
  }

  prove converted == @impact.index.size and refiled == @is_refiled.count_of(true)
  prove merged == @impact.entries.count(entry => @merges(entry))
  prove converted - reversible
    == @impact.entries.count(entry => entry.reversibility is not :reversible)

  counts = [
    converted,
    @impact.held.size,
    merged,
    reversible,
    converted - reversible,
    moved,
    refiled,
  ]
  [@title] + counts.map(count => "{count}")
}

fn Report.note_on_dropped(self) -> Text? {
  dropped = @impact.proposal.dropped_letters()
  if dropped.is_empty() { return none }
  only_doubt = @impact.entries.count(entry => entry.reversibility is :could_hide_letter)
  "{@title} drops {dropped.join(" and ")}, so no name is reversible. "
    + "For {only_doubt.with_noun("name", "names")}, that is the only doubt.\n"
}

pub fn Report.details(self, max_ways: WayCount) -> Text {
  [
    "== {@title} ==\n",
    @index_section(),
    @collisions_section(),
    @ways_back_section(max_ways),
    @held_section(),
  ].join("\n")
}

fn section(title: Str, layout: [Column], take rows: List<List<Text>>) -> Text {
  if rows.is_empty() { "{title}: none\n" } else { "{title}\n{columns.format(layout, rows)}" }
}

table verdict(reversibility: Reversibility) -> Str {
  :reversible        => "reversible"
  :loses_letter      => "loses a letter"
  :ambiguous         => "ambiguous"
  :could_hide_letter => "could hide a letter"
}

fn Report.index_section(self) -> Text {
  layout = [right("No."), right("Was"), left("Latin"), left("Name"), left("ID"), left("Notes")]
  section("Index", layout, @index_rows())
}

spec fn are_notes(
  notes: [u8],
  reversibility: Reversibility,
  merges: Bool,
  is_refiled: Bool,
) -> Bool {
  notes
      == verdict(reversibility).bytes
        + (if merges { ", merges" } else { "" }).bytes
        + (if is_refiled { ", refile" } else { "" }).bytes
    and notes.starts_with("reversible") == (reversibility is :reversible)
}

spec fn Report.is_index_row(self, row: [Text], position: Int) -> Bool {
  was = @impact.index.get(position) else return false
  entry = @impact.entries.get(was) else return false
  row is [number, old_number, latin, name, id, notes]
    and number == "{position + 1}"
    and old_number == "{was + 1}"
    and latin == entry.latin
    and name == entry.place.name
    and id == entry.place.id
    and are_notes(notes, entry.reversibility, @merges(entry), @is_refiled.get(position) == true)
}

fn Report.index_rows(self) -> List<List<Text>> {
  claim result.size == @impact.index.size
  claim every position, row in result { @is_index_row(row, position) }

  merged = Set.of(@collisions.map(group => copy group[0].new_name()))
  var rows = List<List<Text>>()
  for position, was in @impact.index {
    invariant rows.size == position and every done, row in rows { @is_index_row(row, done) }

    entry = @impact.entries[was]
    notes = notes_on(entry.reversibility, merged.has(entry.new_name()), @is_refiled[position])
    rows.push(["{position + 1}", "{was + 1}", entry.latin, entry.place.name, entry.place.id, notes])
  }

  rows
}

// If a row's notes say "reversible", no spelling but the name in that row gives the row's Latin.
pub proof fn reversible_row_has_one_source(report: Report, position: Int, other: [Char]) {
  claim if report.index_rows().get(position) is some([_, _, latin, name, _, notes]) {
    if notes.starts_with("reversible") and report.impact.proposal.table.convert(other) == latin {
      other == name.char_list()
    }
  }

  table = report.impact.proposal.table
  if report.impact.index.get(position) is some(was) {
    entry = report.impact.entries[was]
    if entry.reversibility is :reversible and table.maps(other) {
      conversion.verdict_has_one_source(table, entry.place.name.char_list(), other)
    }
  }
}

fn notes_on(reversibility: Reversibility, merges: Bool, is_refiled: Bool) -> Text {
  claim are_notes(result, reversibility, merges, is_refiled)

  var notes = copy verdict(reversibility)
  if merges { notes.add(", merges") }
  if is_refiled { notes.add(", refile") }
  notes
}

fn Report.collisions_section(self) -> Text {
  section("Collisions", [left("Latin"), left("Name"), left("ID")], @collision_rows())
}

// What a reader takes from a row: whether a new group starts there, and the name and its id.
spec fn read_collision_row(row: [Text]) -> (Bool, Text, Text)? {
  if row is [label, name, id] { (label.size > 0, name, id) } else { none }
}

spec fn group_as_read(group: [Entry]) -> [(Bool, Text, Text)?] {
  range_list(0, group.size).map(at => some((at == 0, group[at].place.name, group[at].place.id)))
}

fn Report.collision_rows(self) -> List<List<Text>> {
  // Each collision's places are in consecutive rows, of which just the first has a label.
  claim result.map(row => read_collision_row(row))
    == @collisions.flat_map(group => group_as_read(group))

  var rows = List<List<Text>>()
  for done, group in @collisions {
    invariant rows.map(row => read_collision_row(row))
      == @collisions[..done].flat_map(earlier => group_as_read(earlier))

    spec above = rows.map(row => read_collision_row(row))
    for at, entry in group {
      invariant rows.map(row => read_collision_row(row)) == above + group_as_read(group)[..at]

      rows.push([if at == 0 { group_label(entry) } else { "" }, entry.place.name, entry.place.id])
    }
  }

  rows
}

// An empty cell would seem to continue the group above it.
fn group_label(first: Entry) -> Text {
  if first.new_name().is_empty() { "(blank)" } else { first.new_name() }
}

fn Report.ways_back_section(self, max_ways: WayCount) -> Text {
  layout = [left("Latin"), left("Name"), left("ID"), left("Also reads as")]
  section("More than one way back", layout, @ways_back_rows(max_ways))
}

spec fn Report.cells_if_doubted(self, was: Int) -> [[Text]] {
  entry = @impact.entries.get(was) else return []
  if entry.reversibility is :reversible {
    []
  } else {
    [[entry.latin, entry.place.name, entry.place.id]]
  }
}

fn Report.ways_back_rows(self, max_ways: WayCount) -> List<List<Text>> {
  claim never panics

  // There's one row for each name that isn't reversible, in the index's order.
  claim result.map(row => row.first_items(3))
    == @impact.index.flat_map(was => @cells_if_doubted(was))

  dropped = @impact.proposal.dropped_letters().join(" or ")
  var rows = List<List<Text>>()
  for position, was in @impact.index {
    invariant rows.map(row => row.first_items(3))
      == @impact.index[..position].flat_map(done => @cells_if_doubted(done))

    entry = @impact.entries[was]
    if entry.reversibility is :reversible { continue }
    others = @other_ways_back(entry, max_ways) else "the same, with {dropped} added"
    rows.push([entry.latin, entry.place.name, entry.place.id, others])
  }

  rows
}

// Returns none if all the others have a dropped letter.
fn Report.other_ways_back(self, entry: Entry, max_ways: WayCount) -> Text? {
  // One may be the name itself, and one more shows whether the list is complete.
  found = @impact.proposal.table.ways_back(entry.latin, max_ways + 2)
    .map(way => way.map(letter => "{letter}").join(""))
  others = found.filter(way => way != entry.place.name and not way.is_blank())
  if others.is_empty() { return none }
  listed = others.first_items(max_ways).join(" | ")
  if others.size > max_ways { "{listed} | and more" } else { listed }
}

fn Report.held_section(self) -> Text {
  section("Held for review", [left("Name"), left("ID"), left("Reason")], @held_rows())
}

// A row with no id gives another reason for the place above it.
spec fn place_in(row: [Text]) -> [Place] {
  if row is [name, id, _] and id.size > 0 { [Place { id, name }] } else { [] }
}

fn Report.held_rows(self) -> List<List<Text>> {
  // Every held place is listed once, in the register's order, and no other.
  claim result.flat_map(row => place_in(row)) == @impact.held
  claim every row in result { place_in(row).size == 1 or row is ["", "", _] }

  var rows = List<List<Text>>()
  for done, place in @impact.held {
    for at, reason in @reasons_to_hold(place.name) {
      invariant rows.flat_map(row => place_in(row)) == @impact.held[..done + min(at, 1)]

      rows.push(if at == 0 { [place.name, place.id, reason] } else { ["", "", reason] })
    }
  }

  rows
}

// A source alphabet can't have a Latin letter, so every lookalike is among the unmapped characters.
fn Report.reasons_to_hold(self, name: Str) -> List<Text> {
  // A held name that had no reason would have no row.
  claim result.size > 0 or (name.size > 0 and @impact.proposal.table.maps(name.char_list()))

  if name.is_empty() { return ["the name is blank"] }
  lookalikes = UnicodeData.lookalikes(name)
  unmapped = Set.of(@impact.proposal.table.unmapped(name.char_list()))
  unmapped.map(character => match lookalikes.first_where(found => found.typed == character) {
    some(lookalike) => explain(lookalike, @impact.proposal.source)
    none => "unmapped {characters.describe(character)}"
  })
}

fn explain(lookalike: Lookalike, source: Alphabet) -> Text {
  typed = characters.describe(lookalike.typed)
  if lookalike.resembles is some(cyrillic) and source.has_letter("{cyrillic}") {
    "lookalike {typed}, perhaps for the Cyrillic {cyrillic}"
  } else {
    "{typed} in a Cyrillic word"
  }
}
